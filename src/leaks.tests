import json
import tasks
import server/scenarios { count_writes_containing, checkpoint, move_clock, power_loss, start, wait }
import ./scenes { event_count, moment, new_token, report_leak, responder, with_server }

fn report_status(token: Str, since: Str) -> Int {
  responder()
    .post("/leaks", json.object().put("token", token).put("since", since).finish())
    .status()
}

test "a leak is followed through the machines that fetched its files" with scenarios {
  with_server(() => {
    (stolen, linker, packer) = (new_token("laptop"), new_token("linker"), new_token("packer"))
    honest = stolen.upload("honest")
    since = moment()
    planted = stolen.upload("planted")
    early = linker.upload("early")
    expect linker.fetch(planted) == 200
    linked = linker.upload("linked")
    expect packer.fetch(early) == 200
    unrelated = packer.upload("unrelated")
    packer.fetch_range(linked, "0-0")
    packed = packer.upload("packed")

    _ = report_leak(stolen, since)
    power_loss()
    start([])

    reader = new_token("reader")
    expect [honest, early, unrelated].all(file => reader.fetch(file) == 200)
    expect [planted, linked, packed].all(file => reader.fetch(file) == 423)
    expect responder().get("/files/{packed}").status() == 200

    // Being refused a file doesn't make a machine suspect.
    expect reader.fetch(reader.upload("after")) == 200
  })
}

test "a suspect machine's later uploads are quarantined, even with a new token" with scenarios {
  with_server(() => {
    (stolen, builder) = (new_token("laptop"), new_token("builder"))
    since = moment()
    expect builder.fetch(stolen.upload("planted")) == 200
    _ = report_leak(stolen, since)

    reply = new_token("builder").client.call_with_bytes("POST", "/files?name=app", "x")
    expect reply.status() == 201 and reply.json_at("quarantined") == "true"
    expect builder.fetch(reply.int_at("id")) == 423

    // The token was stolen, but its machine never fetched anything suspect.
    expect builder.fetch(new_token("laptop").upload("app")) == 200
  })
}

test "a token is reported by its secret, which is then dead and kept nowhere" with scenarios {
  with_server(() => {
    stolen = new_token("laptop")
    file = stolen.upload("honest")
    logged = checkpoint()
    expect report_status(stolen.secret, "{moment()}") == 201
    expect stolen.fetch(file) == 401
    expect stolen.client.call_with_bytes("POST", "/files?name=app", "x").status() == 401
    expect count_writes_containing(stolen.secret) == 0 and not logged.was_logged(stolen.secret)
  })
}

test "a report needs a known token and a past time, and can be repeated" with scenarios {
  with_server(() => {
    stolen = new_token("laptop")
    since = moment()
    expect report_status("unknown", "{since}") == 404
    expect report_status(stolen.id, "last week") == 400
    expect report_status(stolen.id, "{since + 1h}") == 400
    expect stolen.client.post("/leaks", "\{}").status() == 403
    expect stolen.client.get("/files").status() == 200

    for _ in 0..2 { expect report_status(stolen.id, "{since}") == 201 }
    expect report_status(stolen.id, "{since - 1h}") == 409
  })
}

test "of two reports that race with different times, one is refused" with scenarios {
  with_server(() => {
    stolen = new_token("laptop")
    times = [moment(), moment()]
    statuses =
      simulate(only: [], () => tasks.map_index(2, i => report_status(stolen.id, "{times[i]}")))
    expect statuses.sorted() == [201, 409]
    expect responder().get("/leaks/{stolen.id}").text_at("since")
      == "{times[if statuses[0] == 201 { 0 } else { 1 }]}"
    expect event_count() == 1
  })
}

test "setting the clock back doesn't hide an upload from a leak" with scenarios {
  with_server(() => {
    (stolen, builder) = (new_token("laptop"), new_token("builder"))
    since = moment()
    _ = builder.upload("other")
    move_clock(-1h)
    planted = stolen.upload("planted")
    move_clock(1h)
    _ = report_leak(stolen, since)
    expect builder.fetch(planted) == 423
  })
}

test "a download that races with a report is either refused or followed" with scenarios {
  with_server(() => {
    (stolen, builder, reader) = (new_token("laptop"), new_token("builder"), new_token("reader"))
    since = moment()
    planted = stolen.upload("planted")
    (_, reply) = simulate(only: [], () => {
      tasks.all(() => report_leak(stolen, since), () => builder.client.get("/files/{planted}"))
    })

    // One that's recorded just before the report is cut off, and still followed.
    expect (reply.end, reader.fetch(builder.upload("built"))) is (:status(200), 423)
      | (:truncated, 423)
      | (:status(423), 200)
  })
}
