import server/scenarios { power_loss, start }
import ./scenes {
  clear, listed_machines, moment, new_token, quarantined, report_leak, reproduce, reproductions,
  responder, send_token, with_server, withdraw_clearance, withdraw_reproduction,
}

// Returns the events of one kind, each as its file, its copy, its leak and its responder.
fn events_of(kind: Str) -> List<(Int, Int, Text, Text)> {
  reply = responder().get("/events?limit=1000")
  paths = List.filled_by(reply.int_at("events.size"), i => "events.{i}")
  paths.filter(path => reply.text_at("{path}.kind") == kind).map(path => {
    (file, copy_id) = (reply.int_at("{path}.file"), reply.int_at("{path}.copy"))
    (file, copy_id, reply.text_at("{path}.leak"), reply.text_at("{path}.responder"))
  })
}

test "only the same name and bytes reproduce a file, and only once that's recorded" with scenarios {
  with_server(() => {
    (laptop, b1, v) = (new_token("laptop"), new_token("b1"), new_token("v"))
    since = moment()
    (lib, tool) = (laptop.upload("lib", "lib's bytes"), laptop.upload("tool", "tool's bytes"))
    expect b1.fetch(lib) == 200
    app = b1.upload("app")
    leak = report_leak(laptop, since)
    again = v.upload("lib", "lib's bytes")
    _ = (v.upload("tool", "other bytes"), v.upload("other", "tool's bytes"))
    expect quarantined(leak) == [lib, tool, app]

    expect send_token(leak, v.id).body == "\{\"reproduced\":[\{\"file\":{lib},\"copy\":{again}}]}"
    expect quarantined(leak) == [tool] and listed_machines(leak) == []

    power_loss()
    start([])
    entry = "\{\"file\":{lib},\"name\":\"lib\",\"copy\":{again},\"counts\":true}"
    expect responder().get("{leak}/reproductions").body == "\{\"reproductions\":[{entry}]}"
    expect responder().get(leak).json_at("cleared") == "[]" and quarantined(leak) == [tool]
    expect events_of("reproduction_recorded") == [(lib, again, laptop.id, "rita")]

    recorded = responder().get("/events").body
    expect send_token(leak, v.id).body == `{"reproduced":[]}`
    expect responder().get("/events").body == recorded
  })
}

test "the newest later copy is used, and a clearance is kept apart from it" with scenarios {
  with_server(() => {
    (laptop, v) = (new_token("laptop"), new_token("v"))
    since = moment()
    _ = v.upload("lib")
    lib = laptop.upload("lib")
    leak = report_leak(laptop, since)
    expect reproduce(leak, v) == []

    (_, second) = (v.upload("lib"), v.upload("lib"))
    expect responder().delete("/tokens/{v.id}").status() == 204
    expect reproduce(leak, v) == [(lib, second)]

    expect clear(leak, lib) == 204 and withdraw_reproduction(leak, lib) == 204
    expect quarantined(leak) == [] and withdraw_reproduction(leak, lib) == 404
    expect events_of("reproduction_withdrawn") == [(lib, second, laptop.id, "rita")]
    expect withdraw_clearance(leak, lib) == 204
    expect quarantined(leak) == [lib]
  })
}

test "a copy that's held, or that's from the machine's other token, is passed over" with scenarios {
  with_server(() => {
    (laptop, other, v) = (new_token("laptop"), new_token("other"), new_token("v"))
    since = moment()
    (first, second) = (laptop.upload("lib"), laptop.upload("lib"))
    (clean, _) = (v.upload("lib"), new_token("v").upload("lib"))
    expect v.fetch(other.upload("tool")) == 200
    _ = v.upload("lib")
    (leak, _) = (report_leak(laptop, since), report_leak(other, since))
    expect reproduce(leak, v) == [(first, clean), (second, clean)]
  })
}

test "matching uses the quarantine as it was, so asking again may find more" with scenarios {
  with_server(() => {
    (laptop, v) = (new_token("laptop"), new_token("v"))
    since = moment()
    (lib, tool, new_lib) = (laptop.upload("lib"), laptop.upload("tool"), v.upload("lib"))
    expect v.fetch(lib) == 200
    new_tool = v.upload("tool")
    leak = report_leak(laptop, since)
    expect reproduce(leak, v) == [(lib, new_lib)] and quarantined(leak) == [tool]
    expect reproduce(leak, v) == [(tool, new_tool)] and quarantined(leak) == []
  })
}

test "reproductions are listed in pages, in order of file" with scenarios {
  with_server(() => {
    (laptop, v) = (new_token("laptop"), new_token("v"))
    since = moment()
    files = List.filled_by(4, i => laptop.upload("lib{i}"))
    leak = report_leak(laptop, since)
    for i in [3, 0, 2] {
      again = v.upload("lib{i}")
      expect reproduce(leak, v) == [(files[i], again)]
    }

    expect reproductions(leak).map(entry => entry.0) == [files[0], files[2], files[3]]
    first = responder().get("{leak}/reproductions?limit=2")
    last = responder().get("{leak}/reproductions?limit=2&from={first.text_at("next")}")
    expect first.int_at("reproductions.size") == 2 and last.int_at("reproductions.size") == 1
    expect last.int_at("reproductions.0.file") == files[3] and not last.contains(`"next"`)
  })
}

test "an unknown leak or token gets 404, and a machine gets 403" with scenarios {
  with_server(() => {
    (laptop, v) = (new_token("laptop"), new_token("v"))
    leak = report_leak(laptop, moment())
    expect send_token(leak, "unknown").status() == 404
    expect send_token(leak, v.secret).status() == 404

    unreported = "/leaks/{v.id}"
    expect send_token(unreported, v.id).status() == 404
    expect responder().get("{unreported}/reproductions").status() == 404
    expect withdraw_reproduction(unreported, 0) == 404

    expect v.client.post("{leak}/reproductions", "\{\"token\":\"{v.id}\"}").status() == 403
    expect v.client.get("{leak}/reproductions").status() == 403
    expect v.client.delete("{leak}/reproductions/0").status() == 403
  })
}
