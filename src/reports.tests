import server/scenarios { kill, start, write }
import ./scenes {
  moment, new_token, quarantined, rebuild, report_leak, responder, time_at, with_server,
  withdraw_rebuild,
}

test "each quarantined file has a chain of recorded events that leads to the leak" with scenarios {
  with_server(() => {
    (stolen, linker, packer) = (new_token("laptop"), new_token("linker"), new_token("packer"))
    honest = stolen.upload("honest")
    since = moment()
    planted = stolen.upload("planted")
    expect linker.fetch(planted) == 200
    linked = linker.upload("linked")
    expect packer.fetch(linked) == 200
    packed = packer.upload("packed")
    leak = report_leak(stolen, since)
    expect quarantined(leak) == [planted, linked, packed]

    reply = responder().get("{leak}/quarantine/{packed}")
    expect reply.int_at("chain.size") == 3
    expect [0, 1, 2].map(i => reply.text_at("chain.{i}.name")) == ["packed", "linked", "planted"]
    expect reply.text_at("chain.2.upload.token") == stolen.id

    recorded = responder().get("/events")
    for step, number in [packed, packed - 1, linked, linked - 1, planted] {
      field = if step % 2 == 0 { "upload" } else { "after_download" }
      expect reply.json_at("chain.{step / 2}.{field}") == recorded.json_at("events.{number}")
    }

    machines = responder().get("{leak}/machines")
    expect machines.int_at("machines.size") == 2
    expect machines.text_at("machines.1.machine") == "packer"
    expect machines.int_at("machines.1.since_download.file") == linked

    for other in [honest, packed - 1, -1, 99] {
      expect responder().get("{leak}/quarantine/{other}").status() == 404
    }

    expect responder().get("/leaks/{linker.id}/quarantine").status() == 404
  })
}

test "an upload that spans a rebuild shows that it started first" with scenarios {
  with_server(() => {
    (stolen, builder) = (new_token("laptop"), new_token("b1"))
    since = moment()
    expect builder.fetch(stolen.upload("lib")) == 200
    leak = report_leak(stolen, since)

    head = "POST /files?name=app HTTP/1.1\r\nhost: localhost\r\ncontent-length: 10\r\n"
    _ = write("upload", "{head}authorization: Bearer {builder.secret}\r\n\r\n01234", 1s)
    wiped = moment()
    expect rebuild(leak, "b1", wiped) == 204
    stored = write("upload", "56789", 1s)[0]
    expect stored.json_at("quarantined") == "true"

    app = stored.int_at("id")
    chain = responder().get("{leak}/quarantine/{app}")
    expect time_at(chain, "chain.0.upload.started") < wiped < time_at(chain, "chain.0.upload.at")
    expect not chain.json_at("chain.0.after_download").contains("started")

    upload = chain.json_at("chain.0.upload")
    for _ in 0..2 {
      expect responder().get("{leak}/quarantine").json_at("files.1.upload") == upload
      expect responder().get("/events").json_at("events.{app}") == upload
      kill()
      start([])
    }
  })
}

test "a machine to rebuild is listed with its live tokens, which a rebuild doesn't revoke"
    with scenarios {
  with_server(() => {
    (a, b, c) = (new_token("b1"), new_token("b1"), new_token("b1"))
    expect responder().delete("/tokens/{c.id}").status() == 204
    stolen = new_token("laptop")
    since = moment()
    lib = stolen.upload("lib")
    expect stolen.fetch(lib) == 200 and a.fetch(lib) == 200
    leak = report_leak(stolen, since)

    listed = responder().get("{leak}/machines")
    expect listed.int_at("machines.size") == 2
    expect [0, 1].map(i => listed.text_at("machines.{i}.machine")) == ["b1", "laptop"]
    expect listed.json_at("machines.0.live_tokens") == json.encode([a.id, b.id].sorted())
    expect listed.json_at("machines.1.live_tokens") == "[]"

    expect responder().delete("/tokens/{a.id}").status() == 204
    expect responder().get("{leak}/machines").json_at("machines.0.live_tokens") == "[\"{b.id}\"]"

    expect rebuild(leak, "b1", moment()) == 204
    left = responder().get("{leak}/machines")
    expect left.int_at("machines.size") == 1 and left.text_at("machines.0.machine") == "laptop"
    expect b.fetch(b.upload("app")) == 200
  })
}

test "a long quarantine comes in pages" with scenarios {
  with_server(() => {
    (stolen, builder) = (new_token("laptop"), new_token("builder"))
    since = moment()
    ids = [stolen, builder, stolen, builder, stolen].map(holder => holder.upload("app"))
    leak = report_leak(stolen, since)

    page = responder().get("{leak}/quarantine?limit=2")
    expect page.int_at("files.size") == 2 and page.int_at("files.1.file") == ids[2]
    rest = responder().get("{leak}/quarantine?limit=2&from={page.text_at("next")}")
    expect rest.int_at("files.size") == 1 and rest.int_at("files.0.file") == ids[4]
    expect not rest.contains(`"next"`)
  })
}

test "leaks and events come in pages of 1 to 1,000" with scenarios {
  with_server(() => {
    stolen = ["a", "b", "c"].map(machine => new_token(machine))
    for holder in stolen { _ = report_leak(holder, moment()) }
    ids = stolen.map(holder => json.encode(holder.id)).sorted()

    lists: List<(Text, Text, List<Text>)> = [
      ("leaks", "id", ids),
      ("events", "number", ["0", "1", "2"]),
    ]
    for (list, key, expected) in lists {
      first = responder().get("/{list}?limit=2")
      last = responder().get("/{list}?limit=2&from={first.text_at("next")}")
      expect first.int_at("{list}.size") == 2 and last.int_at("{list}.size") == 1
      expect [0, 1].map(i => first.json_at("{list}.{i}.{key}")) == expected[..2]
      expect last.json_at("{list}.0.{key}") == expected[2] and not last.contains(`"next"`)

      statuses = [0, 1000, 1001].map(limit => responder().get("/{list}?limit={limit}").status())
      expect statuses == [400, 200, 400]
    }
  })
}

// Returns the rebuilds in a leak's summary.
fn rebuilds_of(leak: Str) -> List<(Text, Moment)> {
  reply = responder().get(leak)
  List.filled_by(reply.int_at("rebuilds.size"), i => {
    (reply.text_at("rebuilds.{i}.machine"), time_at(reply, "rebuilds.{i}.at"))
  })
}

test "a leak's rebuilds are shown by machine, in the order that they were recorded" with scenarios {
  with_server(() => {
    (laptop, _, _) = (new_token("laptop"), new_token("b"), new_token("ci"))
    (since, t1, t2, t3) = (moment(), moment(), moment(), moment())
    leak = report_leak(laptop, since)
    for (machine, at) in [("ci", t3), ("b", t2), ("ci", t1), ("ci", t2)] {
      expect rebuild(leak, machine, at) == 204
    }

    expect rebuilds_of(leak) == [("ci", t3), ("ci", t1), ("ci", t2), ("b", t2)]
    expect withdraw_rebuild(leak, "ci", t3) == 204
    kill()
    start([])
    expect rebuilds_of(leak) == [("ci", t1), ("ci", t2), ("b", t2)]
  })
}

test "the exposure is what the token read since the leak began, with each byte once"
    with scenarios {
  with_server(() => {
    (stolen, sibling, builder) = (new_token("laptop"), new_token("laptop"), new_token("builder"))
    (keys, config, unread) =
      (builder.upload("keys"), builder.upload("config"), builder.upload("old"))
    expect stolen.fetch(unread) == 200
    since = moment()
    for range in ["0-3", "2-5", "2-5", "-2"] { stolen.fetch_range(keys, range) }
    stolen.fetch_range(config, "1-1")
    expect stolen.fetch(config) == 200
    expect stolen.fetch(builder.upload("empty", "")) == 200
    expect sibling.fetch(unread) == 200 and builder.fetch(keys) == 200
    _ = stolen.upload("planted")

    body = json.object().put("token", stolen.id).put("since", "{since}").finish()
    summary = responder().post("/leaks", body)
    expect summary.int_at("exposed_bytes") == 18 and summary.int_at("exposed_files") == 2
    expect summary.int_at("quarantined_files") == 1 and summary.text_at("machine") == "laptop"
    expect responder().get("/leaks/{stolen.id}").body == summary.body
    expect responder().get("/leaks").text_at("leaks.0.id") == stolen.id

    exposed = responder().get("/leaks/{stolen.id}/exposure")
    expect exposed.int_at("files.size") == 2 and exposed.text_at("files.0.name") == "keys"
    expect exposed.json_at("files.0.ranges") == `[{"start":0,"end":6},{"start":8,"end":10}]`
    expect exposed.int_at("files.0.exposed_bytes") == 8
    expect exposed.json_at("files.1.ranges") == `[{"start":0,"end":10}]`
  })
}
