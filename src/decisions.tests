import tasks
import server/scenarios { wait }
import ./scenes {
  clear, event_count, moment, move_start, new_token, quarantined, rebuild, report_leak, responder,
  with_server, withdraw_clearance, withdraw_rebuild,
}

test "clearing one chain doesn't free a file that another reaches" with scenarios {
  with_server(() => {
    (stolen, one, both) = (new_token("laptop"), new_token("one"), new_token("both"))
    since = moment()
    (left, right) = (stolen.upload("left"), stolen.upload("right"))
    expect one.fetch(left) == 200 and both.fetch(left) == 200 and both.fetch(right) == 200
    (from_one, from_both) = (one.upload("from-one"), both.upload("from-both"))
    leak = report_leak(stolen, since)

    expect clear(leak, left) == 204
    expect quarantined(leak) == [right, from_both]
    expect one.fetch(from_one) == 200 and one.fetch(from_both) == 423
    expect responder().get("{leak}/quarantine/{from_both}").int_at("chain.1.file") == right
    expect responder().get(leak).json_at("cleared") == "[{left}]"

    expect clear(leak, right) == 204
    expect quarantined(leak) == []
  })
}

test "a file that two leaks reach is held until it's cleared under both" with scenarios {
  with_server(() => {
    (first, second, builder) = (new_token("one"), new_token("two"), new_token("builder"))
    since = moment()
    expect builder.fetch(first.upload("a")) == 200 and builder.fetch(second.upload("b")) == 200
    built = builder.upload("built")
    leaks = [report_leak(first, since), report_leak(second, since)]

    order = each(0, 1)
    expect clear(leaks[order], built) == 204 and builder.fetch(built) == 423
    expect clear(leaks[1 - order], built) == 204 and builder.fetch(built) == 200
  })
}

test "a rebuild frees the machine's later uploads, and what was built from them" with scenarios {
  with_server(() => {
    (stolen, linker, packer) = (new_token("laptop"), new_token("linker"), new_token("packer"))
    since = moment()
    planted = stolen.upload("planted")
    expect linker.fetch(planted) == 200
    before = linker.upload("before")
    wiped = moment()
    after = linker.upload("after")
    expect packer.fetch(after) == 200
    packed = packer.upload("packed")
    leak = report_leak(stolen, since)
    expect quarantined(leak) == [planted, before, after, packed]

    expect rebuild(leak, "linker", wiped) == 204
    expect quarantined(leak) == [planted, before]
    expect packer.fetch(linker.upload("new")) == 200
    expect responder().get("{leak}/machines").int_at("machines.size") == 0
    expect responder().get(leak).text_at("rebuilds.0.at") == "{wiped}"

    expect withdraw_rebuild(leak, "linker", wiped) == 204
    expect quarantined(leak).size == 5 and packer.fetch(packed) == 423
    expect withdraw_rebuild(leak, "linker", wiped) == 404
  })
}

test "a rebuild doesn't free an upload that had already begun" with scenarios {
  with_server(() => {
    (stolen, builder) = (new_token("laptop"), new_token("builder"))
    since = moment()
    expect builder.fetch(stolen.upload("planted")) == 200
    leak = report_leak(stolen, since)
    (reply, status) = tasks.all(
      () => builder.client.with_slow_body(10s)
        .call_with_bytes("POST", "/files?name=a", "0123456789"),
      () => rebuild(leak, "builder", moment()),
    )

    expect status == 204 and reply.json_at("quarantined") == "true"
  })
}

test "a withdrawn clearance is followed to those who fetched the file meanwhile" with scenarios {
  with_server(() => {
    (stolen, builder) = (new_token("laptop"), new_token("builder"))
    since = moment()
    planted = stolen.upload("planted")
    leak = report_leak(stolen, since)
    expect clear(leak, planted) == 204 and builder.fetch(planted) == 200
    built = builder.upload("built")

    expect withdraw_clearance(leak, planted) == 204
    expect quarantined(leak) == [planted, built]
  })
}

test "withdrawing a clearance that was never made succeeds, and does nothing" with scenarios {
  with_server(() => {
    (laptop, b) = (new_token("laptop"), new_token("b"))
    since = moment()
    lib = laptop.upload("lib")
    leak = report_leak(laptop, since)
    expect withdraw_clearance(leak, lib) == 204 and withdraw_clearance(leak, 999) == 204
    expect event_count() == 2 and b.fetch(lib) == 423
  })
}

test "a leak's starting time can be moved either way" with scenarios {
  with_server(() => {
    stolen = new_token("laptop")
    (early, first) = (moment(), stolen.upload("first"))
    (late, second) = (moment(), stolen.upload("second"))
    leak = report_leak(stolen, late)
    expect move_start(leak, early) == 204 and quarantined(leak) == [first, second]
    expect move_start(leak, late) == 204 and quarantined(leak) == [second]
  })
}

test "nothing can be vouched for in advance, or under a leak that wasn't reported" with scenarios {
  with_server(() => {
    (stolen, builder) = (new_token("laptop"), new_token("builder"))
    file = builder.upload("app")
    leak = report_leak(stolen, moment())
    expect clear(leak, file + 1) == 404
    expect rebuild(leak, "builder", moment() + 1m) == 400
    expect rebuild(leak, "unknown", moment()) == 404
    expect responder().patch(leak, `{"since":"2100-01-01T00:00:00Z"}`).status() == 400
    expect clear("/leaks/{builder.id}", file) == 404 and builder.fetch(file) == 200
  })
}

test "responders who decide at the same time don't undo each other" with scenarios {
  with_server(() => {
    stolen = new_token("laptop")
    since = moment()
    files = List.filled_by(4, _ => stolen.upload("planted"))
    leak = report_leak(stolen, since)
    statuses = simulate(only: [], () => tasks.map_index(3, i => clear(leak, files[i])))
    expect statuses == [204, 204, 204] and quarantined(leak) == [files[3]]
  })
}

test "each decision is recorded once, with who made it" with scenarios {
  with_server(() => {
    stolen = new_token("laptop")
    since = moment()
    planted = stolen.upload("planted")
    leak = report_leak(stolen, since)
    for _ in 0..2 {
      expect clear(leak, planted) == 204 and rebuild(leak, "laptop", since) == 204
    }

    expect withdraw_clearance(leak, planted) == 204
    expect withdraw_rebuild(leak, "laptop", since) == 204

    recorded = responder().get("/events")
    kinds = ["start_set", "cleared", "rebuild_recorded", "clearance_withdrawn", "rebuild_withdrawn"]
    expect recorded.int_at("events.size") == 1 + kinds.size
    for i, kind in kinds {
      expect recorded.text_at("events.{i + 1}.kind") == kind
      expect recorded.text_at("events.{i + 1}.responder") == "rita"
      expect recorded.text_at("events.{i + 1}.leak") == stolen.id
    }
  })
}
