// When reproductions count, as responders and machines see it.
import tasks
import server/scenarios
import server/scenarios { power_loss, start }
import ./scenes {
  clear, event_count, listed_machines, moment, new_token, quarantined, rebuild, report_leak,
  reproduce, reproductions, responder, send_token, with_server, withdraw_rebuild,
  withdraw_reproduction,
}

test "reproducing one file doesn't free another that a different chain reaches" with scenarios {
  with_server(() => {
    (laptop, b1, v) = (new_token("laptop"), new_token("b1"), new_token("v"))
    since = moment()
    (lib, tool) = (laptop.upload("lib"), laptop.upload("tool"))
    expect b1.fetch(lib) == 200 and b1.fetch(tool) == 200
    app = b1.upload("app")
    leak = report_leak(laptop, since)

    new_lib = v.upload("lib")
    expect reproduce(leak, v) == [(lib, new_lib)] and quarantined(leak) == [tool, app]
    expect responder().get("{leak}/quarantine/{app}").int_at("chain.1.file") == tool

    new_app = v.upload("app")
    expect reproduce(leak, v) == [(app, new_app)]
    expect quarantined(leak) == [tool] and listed_machines(leak) == ["b1"]
  })
}

test "a file can't vouch for itself once its builder's rebuild is withdrawn" with scenarios {
  with_server(() => {
    (laptop, b1) = (new_token("laptop"), new_token("b1"))
    since = moment()
    lib = laptop.upload("lib")
    expect b1.fetch(lib) == 200
    (leak, wiped) = (report_leak(laptop, since), moment())
    expect rebuild(leak, "b1", wiped) == 204
    again = b1.upload("lib")
    expect reproduce(leak, b1) == [(lib, again)] and quarantined(leak) == []

    before = event_count()
    expect withdraw_rebuild(leak, "b1", wiped) == 204
    expect quarantined(leak) == [lib, again] and reproductions(leak) == [(lib, again, false)]
    expect reproduce(leak, b1) == []

    expect rebuild(leak, "b1", wiped) == 204
    expect quarantined(leak) == [] and reproductions(leak) == [(lib, again, true)]
    expect event_count() == before + 2
  })
}

test "a download that's repeated after a rebuild stands between a file and its copy"
    with scenarios {
  with_server(() => {
    (laptop, ci) = (new_token("laptop"), new_token("ci"))
    since = moment()
    expect laptop.upload("lib") == 0 and ci.fetch(0) == 200
    first_wipe = moment()
    expect ci.fetch(0) == 200
    second_wipe = moment()
    expect ci.upload("lib") == 3
    leak = report_leak(laptop, since)
    expect rebuild(leak, "ci", first_wipe) == 204 and rebuild(leak, "ci", second_wipe) == 204
    expect reproduce(leak, ci) == [(0, 3)]

    expect withdraw_rebuild(leak, "ci", second_wipe) == 204
    expect reproductions(leak) == [(0, 3, false)] and quarantined(leak) == [0, 3]
    expect responder().get("{leak}/quarantine/3").int_at("chain.0.after_download.number") == 2
  })
}

test "a reproduction that rests on another stops and starts along with it" with scenarios {
  with_server(() => {
    (laptop, v, w) = (new_token("laptop"), new_token("v"), new_token("w"))
    since = moment()
    (lib, tool) = (laptop.upload("lib"), laptop.upload("tool"))
    leak = report_leak(laptop, since)
    new_lib = v.upload("lib")
    expect reproduce(leak, v) == [(lib, new_lib)] and w.fetch(lib) == 200
    new_tool = w.upload("tool")
    expect reproduce(leak, w) == [(tool, new_tool)] and quarantined(leak) == []

    expect withdraw_reproduction(leak, lib) == 204
    expect quarantined(leak) == [lib, tool, new_tool]
    expect reproductions(leak) == [(tool, new_tool, false)]
    expect reproduce(leak, v) == [(lib, new_lib)] and quarantined(leak) == []
  })
}

test "two files can't vouch for each other" with scenarios {
  with_server(() => {
    (laptop, b1, b2) = (new_token("laptop"), new_token("b1"), new_token("b2"))
    since = moment()
    (lib, tool) = (laptop.upload("lib"), laptop.upload("tool"))
    expect b1.fetch(tool) == 200 and b2.fetch(lib) == 200
    (leak, wiped) = (report_leak(laptop, since), moment())
    expect rebuild(leak, "b1", wiped) == 204 and rebuild(leak, "b2", wiped) == 204
    (new_lib, new_tool) = (b1.upload("lib"), b2.upload("tool"))
    expect reproduce(leak, b1) == [(lib, new_lib)] and reproduce(leak, b2) == [(tool, new_tool)]

    expect withdraw_rebuild(leak, "b1", wiped) == 204 and quarantined(leak) == []
    expect reproductions(leak) == [(lib, new_lib, true), (tool, new_tool, true)]

    expect withdraw_rebuild(leak, "b2", wiped) == 204
    expect quarantined(leak) == [lib, tool, new_lib, new_tool]
    expect reproductions(leak) == [(lib, new_lib, false), (tool, new_tool, false)]

    // One that doesn't count can still be withdrawn.
    expect withdraw_reproduction(leak, lib) == 204
    expect reproductions(leak) == [(tool, new_tool, false)]
  })
}

test "a file that two leaks reach is held until it's reproduced under both" with scenarios {
  with_server(() => {
    (laptop, b1, v) = (new_token("laptop"), new_token("b1"), new_token("v"))
    since = moment()
    lib = laptop.upload("lib")
    expect b1.fetch(lib) == 200
    app = b1.upload("app")
    (first, second) = (report_leak(laptop, since), report_leak(b1, since))
    again = v.upload("app")

    expect reproduce(first, v) == [(app, again)] and quarantined(first) == [lib]
    expect v.fetch(app) == 423
    expect reproduce(second, v) == [(app, again)] and v.fetch(app) == 200
  })
}

test "a report that races with the first reproduction leaves its file held" with scenarios {
  with_server(() => {
    (laptop, v) = (new_token("laptop"), new_token("v"))
    since = moment()
    (lib, again) = (laptop.upload("lib"), v.upload("lib"))
    leak = report_leak(laptop, since)
    (pairs, _) =
      simulate(only: [], () => tasks.all(() => reproduce(leak, v), () => report_leak(v, since)))
    expect quarantined(leak) == [lib]
    expect reproductions(leak) == if pairs.is_empty() { [] } else { [(lib, again, false)] }
  })
}

test "decisions about several leaks at once are all carried out together" with scenarios {
  with_server(() => {
    (laptop, v, w, x) = (new_token("laptop"), new_token("v"), new_token("w"), new_token("x"))
    since = moment()
    (lib, tool, app) = (laptop.upload("lib"), laptop.upload("tool"), laptop.upload("app"))
    (new_lib, new_tool, new_app) = (v.upload("lib"), w.upload("tool"), x.upload("app"))
    leak = report_leak(laptop, since)
    expect reproduce(leak, v).size == 1 and reproduce(leak, w).size == 1
    second_leak = report_leak(v, since)

    found = simulate(only: [], () => tasks.map_index(4, i => match i {
      0 => {
        expect clear(second_leak, new_lib) == 204
        0
      }
      1 => {
        _ = report_leak(w, since)
        0
      }
      else => reproduce(leak, x).size
    }))

    expect found.sum() == 1 and quarantined(leak) == [tool]
    expect reproductions(leak)
      == [(lib, new_lib, true), (tool, new_tool, false), (app, new_app, true)]
  })
}

test "whatever fails, the pairs are saved all together or not at all" with scenarios {
  with_server(() => {
    (laptop, v) = (new_token("laptop"), new_token("v"))
    since = moment()
    files = [laptop.upload("lib"), laptop.upload("tool")]
    _ = (v.upload("lib"), v.upload("tool"))
    leak = report_leak(laptop, since)
    before = event_count()
    reply = simulate(() => send_token(leak, v.id))
    power_loss()
    start([])

    saved = reproductions(leak).size
    expect saved == 2 or (saved == 0 and reply.end is not :status(200))
    expect event_count() == before + saved and quarantined(leak) == files[saved..]
  })
}
