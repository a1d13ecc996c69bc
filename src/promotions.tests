// Promoting a file, as machines and responders see it.
import codec
import sha256
import tasks
import server/scenarios { set_disk_fault }
import server/scenarios { anonymous, count_files_containing, power_loss, start }
import ./scenes {
  Holder, clear, event_count, listed_machines, moment, new_token, quarantined, rebuild, report_leak,
  reproduce, reproductions, responder, time_at, try_promote, with_server, withdraw_clearance,
}

fn Holder.bytes_of(self, file: Int) -> Text {
  reply = @client.get("/files/{file}")
  expect reply.status() == 200
  reply.body
}

fn file_count() -> Int { responder().get("/files?limit=1000").int_at("files.size") }

test "a promoted file is the caller's upload, with its source's bytes even after a crash"
    with scenarios {
  with_server(() => {
    (b1, b2, release) = (new_token("b1"), new_token("b2"), new_token("release"))
    source = b1.upload("app-123", "linked")
    (listed, before) = (b1.client.get("/files?name=app-123").body, moment())

    reply = try_promote(release.client, source, "app")
    app = reply.int_at("id")
    expect reply.status() == 201 and app != source
    expect reply.text_at("name") == "app" and reply.int_at("size") == 6
    expect reply.text_at("sha256") == codec.hex(sha256.sha256("linked"))
    expect reply.text_at("machine") == "release" and reply.json_at("quarantined") == "false"
    expect before < time_at(reply, "uploaded") < moment()
    expect b1.client.get("/files?name=app").json_at("files.0") == reply.body
    expect b1.client.get("/files?name=app-123").body == listed

    events = responder().get("/events")
    expect events.text_at("events.{app}.kind") == "upload"
    expect events.int_at("events.{app}.file") == app
    expect events.text_at("events.{app}.token") == release.id

    power_loss()
    start([])
    expect b2.bytes_of(source) == "linked" and b2.bytes_of(app) == "linked"
    expect b2.client.with_header("range", "bytes=1-3").get("/files/{app}").body == "ink"
    expect count_files_containing("linked") == 1
  })
}

test "promoting an old version to its own name rolls back" with scenarios {
  with_server(() => {
    (b1, release) = (new_token("b1"), new_token("release"))
    first = b1.upload("app", "one")
    _ = b1.upload("app", "two")
    _ = release.promote(first, "app")

    page = b1.client.get("/files?name=app")
    versions = List.filled_by(page.int_at("files.size"), i => {
      "{b1.bytes_of(page.int_at("files.{i}.id"))} by {page.text_at("files.{i}.machine")}"
    })

    expect versions == ["one by release", "two by b1", "one by b1"]
  })
}

test "an empty file can be promoted, and so can a promoted one" with scenarios {
  with_server(() => {
    (b1, b2, release) = (new_token("b1"), new_token("b2"), new_token("release"))
    _ = b2.promote(release.promote(b1.upload("a", ""), "b"), "c")

    page = b1.client.get("/files")
    expect page.int_at("files.size") == 3
    for i in 0..3 {
      expect page.int_at("files.{i}.size") == 0
      expect page.text_at("files.{i}.sha256") == codec.hex(sha256.sha256(""))
      expect b1.bytes_of(page.int_at("files.{i}.id")) == ""
    }
  })
}

test "a promotion needs a file, a name and a machine's token" with scenarios {
  with_server(() => {
    (b1, b2, revoked) = (new_token("b1"), new_token("b2"), new_token("old"))
    app = b1.upload("app", "linked")
    expect b2.fetch(app) == 200
    download = responder().get("/events").int_at("events.1.number")
    expect responder().delete("/tokens/{revoked.id}").status() == 204

    for id in [999, download, download + 1, -1] {
      expect try_promote(b1.client, id, "app").status() == 404
    }

    for query in ["", "name=", "name=a%0Ab", "name={"a".repeat(1025)}"] {
      expect b1.client.post("/files/{app}/promote?{query}", "").status() == 400
    }

    expect try_promote(responder(), app, "app").status() == 403
    expect try_promote(revoked.client, app, "app").status() == 401
    expect try_promote(anonymous(), app, "app").status() == 401
    expect file_count() == 1 and event_count() == 2 and b2.bytes_of(app) == "linked"
  })
}

test "a promotion that repeats an idempotency key is only made once" with scenarios {
  with_server(() => {
    (b1, release) = (new_token("b1"), new_token("release"))
    source = b1.upload("app-123", "linked")
    once = release.client.with_header("idempotency-key", "once")
    app = try_promote(once, source, "app").int_at("id")
    recorded = event_count()

    again = try_promote(once, source, "app")
    expect again.status() == 201 and again.int_at("id") == app
    expect try_promote(once, source, "other").status() == 409
    expect try_promote(once, app, "app").status() == 409
    expect file_count() == 2 and event_count() == recorded
    expect b1.bytes_of(source) == "linked" and b1.bytes_of(app) == "linked"

    expect release.promote(source, "app") != app and file_count() == 3
  })
}

test "a repeated promotion gets its first reply, even if the file has since been held"
    with scenarios {
  with_server(() => {
    (laptop, release) = (new_token("laptop"), new_token("release"))
    since = moment()
    planted = laptop.upload("app-9")
    once = release.client.with_header("idempotency-key", "once")
    first = try_promote(once, planted, "app")
    expect first.int_at("id") == 2 and first.json_at("quarantined") == "false"
    _ = report_leak(laptop, since)

    again = try_promote(once, planted, "app")
    expect again.status() == 201 and again.body == first.body and event_count() == 4
    expect release.client.get("/files?name=app").json_at("files.0.quarantined") == "true"
    expect release.fetch(2) == 423
  })
}

test "a leaked token's promotion is held, but exposes nothing and spares its source"
    with scenarios {
  with_server(() => {
    (b1, b2, laptop) = (new_token("b1"), new_token("b2"), new_token("laptop"))
    since = moment()
    source = b1.upload("app-123", "linked")
    app = laptop.promote(source, "app")
    leak = report_leak(laptop, since)

    expect quarantined(leak) == [app]
    expect responder().get("{leak}/quarantine/{app}").int_at("chain.size") == 1
    summary = responder().get(leak)
    expect summary.int_at("exposed_bytes") == 0 and summary.int_at("exposed_files") == 0
    expect b2.fetch(app) == 423 and b2.bytes_of(source) == "linked"
  })
}

test "a quarantined file can't be promoted until it's freed" with scenarios {
  with_server(() => {
    (laptop, release) = (new_token("laptop"), new_token("release"))
    since = moment()
    planted = laptop.upload("app-123", "backdoor")
    leak = report_leak(laptop, since)

    once = release.client.with_header("idempotency-key", "once")
    expect try_promote(once, planted, "app").status() == 423
    expect file_count() == 1 and event_count() == 2 and listed_machines(leak) == []

    expect clear(leak, planted) == 204
    expect release.bytes_of(try_promote(once, planted, "app").int_at("id")) == "backdoor"
  })
}

test "a leak is followed through promotions, and no rebuild frees them" with scenarios {
  with_server(() => {
    (laptop, release, b1, b2) =
      (new_token("laptop"), new_token("release"), new_token("b1"), new_token("b2"))
    since = moment()
    planted = laptop.upload("app-123", "backdoor")
    before = moment()
    app = release.promote(planted, "app")
    stable = b1.promote(app, "stable")
    leak = report_leak(laptop, since)
    expect listed_machines(leak) == ["b1", "release"]

    chain = responder().get("{leak}/quarantine/{stable}")
    expect List.filled_by(3, i => chain.int_at("chain.{i}.file")) == [stable, app, planted]
    expect chain.json_at("chain.1.after_download.range") == `{"start":0,"end":0}`

    promoted_at = time_at(chain, "chain.1.upload.at")
    for at in [before, promoted_at - 1ms, promoted_at, promoted_at + 1ms, moment()] {
      expect rebuild(leak, "release", at) == 204
    }

    expect quarantined(leak) == [planted, app, stable] and b2.fetch(stable) == 423
    expect clear(leak, app) == 204 and quarantined(leak) == [planted]
    expect withdraw_clearance(leak, app) == 204
    expect clear(leak, planted) == 204 and quarantined(leak) == []
  })
}

test "a rollback by a machine that promoted a planted file is held, unless it's been rebuilt"
    with scenarios {
  with_server(() => {
    (laptop, release, b1) = (new_token("laptop"), new_token("release"), new_token("b1"))
    (good, since) = (b1.upload("app-1", "good"), moment())
    _ = release.promote(laptop.upload("app-2", "backdoor"), "app")
    leak = report_leak(laptop, since)

    expect try_promote(release.client, good, "app").json_at("quarantined") == "true"
    expect rebuild(leak, "release", moment()) == 204
    expect b1.bytes_of(release.promote(good, "app")) == "good"
  })
}

test "a file can't vouch for itself by being promoted to its own name" with scenarios {
  with_server(() => {
    (laptop, v, w) = (new_token("laptop"), new_token("v"), new_token("w"))
    since = moment()
    lib = laptop.upload("lib")
    early = v.promote(lib, "lib")
    leak = report_leak(laptop, since)
    expect rebuild(leak, "v", moment()) == 204
    expect reproduce(leak, v) == [] and quarantined(leak) == [lib, early]

    // This one is promoted while its source is cleared. It only passes as a copy while it is too.
    expect clear(leak, lib) == 204
    late = w.promote(lib, "lib")
    expect withdraw_clearance(leak, lib) == 204
    expect clear(leak, late) == 204 and reproduce(leak, w) == [(lib, late), (early, late)]
    expect withdraw_clearance(leak, late) == 204
    expect quarantined(leak) == [lib, early, late]
    expect reproductions(leak) == [(lib, late, false), (early, late, false)]
  })
}

test "promotions that race with a report are each refused or held" with scenarios {
  with_server(() => {
    (laptop, release, b1) = (new_token("laptop"), new_token("release"), new_token("b1"))
    since = moment()
    planted = laptop.upload("app-123", "backdoor")
    (first, leak, second) = simulate(
      only: [],
      () => tasks.all(
        () => try_promote(release.client, planted, "app"),
        () => report_leak(laptop, since),
        () => try_promote(b1.client, planted, "app"),
      ),
    )

    var held: List<Int> = [planted]
    for reply in [first, second] {
      if reply.status() == 201 {
        held.push(reply.int_at("id"))
      } else {
        expect reply.status() == 423
      }
    }

    expect quarantined(leak) == held.sorted() and file_count() == held.size
  })
}

test "whatever fails, an acknowledged promotion is kept, and a retry doesn't make it twice"
    with scenarios {
  with_server(() => {
    (b1, release) = (new_token("b1"), new_token("release"))
    source = b1.upload("app-123", "linked")
    once = release.client.with_header("idempotency-key", "once")
    first = simulate(() => try_promote(once, source, "app"))
    power_loss()
    start([])

    // Its two events are saved together, or neither is.
    expect (file_count(), event_count()) is (1, 1) | (2, 3)
    if first.end is :status(201) { expect file_count() == 2 }
    expect try_promote(once, source, "app").status() == 201
    expect file_count() == 2 and event_count() == 3
  })
}

// This is apart from the test above because `:disk_full` expects a scene's GETs to work on a full
// disk, and a download is refused then.
test "whatever fails during promotions, the source and the new files have all of their bytes"
    with scenarios {
  with_server(() => {
    (b1, release) = (new_token("b1"), new_token("release"))
    source = b1.upload("app-123", "linked")
    once = release.client.with_header("idempotency-key", "once")
    _ = simulate(except: [:disk_full], () => {
      tasks.map_index(2, _ => try_promote(once, source, "app"))
    })

    app = try_promote(once, source, "app").int_at("id")
    expect b1.bytes_of(source) == "linked" and b1.bytes_of(app) == "linked" and file_count() == 2
  })
}

test "a promotion that's refused by a full disk leaves its source whole" with scenarios {
  with_server(() => {
    b1 = new_token("b1")
    source = b1.upload("app-123", "linked")
    set_disk_fault(:full)
    expect try_promote(b1.client, source, "app").status() == 507
    set_disk_fault(:ok)
    expect file_count() == 1 and b1.bytes_of(source) == "linked"
  })
}
