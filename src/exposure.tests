// What a leaked token read through promoted files.
import server/scenarios { kill, start }
import ./scenes {
  listed_machines, moment, move_start, new_token, report_leak, responder, with_server,
}

// Returns the exposed files and bytes.
fn totals(leak: Str) -> (Int, Int) {
  summary = responder().get(leak)
  (summary.int_at("exposed_files"), summary.int_at("exposed_bytes"))
}

// Returns each event that has a source, and its source.
fn sources() -> List<(Int, Int)> {
  reply = responder().get("/events")
  numbers = List.filled_by(reply.int_at("events.size"), number => number)
  numbers
    .filter(number => reply.json_at("events.{number}").contains(`"source"`))
    .map(number => (number, reply.int_at("events.{number}.source")))
}

test "what's read through promotions is reported under the original, and counted once"
    with scenarios {
  with_server(() => {
    (b, release, laptop) = (new_token("b"), new_token("release"), new_token("laptop"))
    since = moment()
    keys = b.upload("prod-keys.txt", "0123456789")
    second = release.promote(keys, "keys-v2")
    notes = laptop.promote(second, "notes.txt")
    laptop.fetch_range(notes, "0-5")
    laptop.fetch_range(keys, "3-7")
    laptop.fetch_range(second, "9-9")
    leak = report_leak(laptop, since)

    for _ in 0..2 {
      expect totals(leak) == (1, 9) and responder().get(leak).int_at("quarantined_files") == 1
      expect responder().get("{leak}/exposure").json_at("files")
        == `[{"file":0,"name":"prod-keys.txt","size":10,"exposed_bytes":9,`
          + `"ranges":[{"start":0,"end":8},{"start":9,"end":10}],`
          + `"read_as":[{"file":2,"name":"keys-v2"},{"file":4,"name":"notes.txt"}]}]`
      expect sources() == [(2, 0), (4, 2)]
      kill()
      start([])
    }
  })
}

test "a file that's sent again is an original, and only what's read since the start is listed"
    with scenarios {
  with_server(() => {
    (b, laptop) = (new_token("b"), new_token("laptop"))
    (early, a) = (moment(), b.upload("a"))
    tag = b.client.get("/files").text_at("files.0.sha256")
    expect b.client.with_header("if-none-match", "\"{tag}\"").get("/files/{a}").status() == 304
    c = b.upload("c")
    p = laptop.promote(a, "p")
    expect laptop.fetch(p) == 200
    since = moment()
    expect laptop.fetch(c) == 200
    q = laptop.promote(a, "q")
    leak = report_leak(laptop, since)
    expect sources() == [(p, a), (q, a)]

    exposed = responder().get("{leak}/exposure")
    expect exposed.int_at("files.size") == 1 and exposed.int_at("files.0.file") == c
    expect exposed.int_at("files.0.exposed_bytes") == 10
    expect exposed.json_at("files.0.read_as") == "[]"

    expect move_start(leak, early) == 204
    wider = responder().get("{leak}/exposure")
    expect [0, 1].map(i => wider.int_at("files.{i}.file")) == [a, c] and totals(leak) == (2, 20)
    expect wider.json_at("files.0.read_as") == "[\{\"file\":{p},\"name\":\"p\"}]"
  })
}

test "a promotion shows its source in a chain that doesn't go through that" with scenarios {
  with_server(() => {
    (laptop, release) = (new_token("laptop"), new_token("release"))
    since = moment()
    (readme, backdoor) = (laptop.upload("readme"), laptop.upload("app-9"))
    expect release.fetch(readme) == 200
    app = release.promote(backdoor, "app")
    leak = report_leak(laptop, since)

    chain = responder().get("{leak}/quarantine/{app}")
    expect chain.int_at("chain.0.upload.source") == backdoor
    expect not chain.json_at("chain.1").contains("source")
    expect responder().get("{leak}/quarantine").int_at("files.2.upload.source") == backdoor
    expect responder().get("{leak}/exposure").json_at("files") == "[]"
    expect listed_machines(leak) == ["release"]
  })
}

test "an exposure comes in pages, in order of original" with scenarios {
  with_server(() => {
    (b, laptop) = (new_token("b"), new_token("laptop"))
    since = moment()
    expect ["a", "b", "c", "d"].map(name => b.upload(name)) == [0, 1, 2, 3]
    expect b.promote(0, "p") == 5
    for file in [3, 5, 2] { expect laptop.fetch(file) == 200 }
    leak = report_leak(laptop, since)

    first = responder().get("{leak}/exposure?limit=2")
    expect first.int_at("files.size") == 2
    expect [0, 1].map(i => first.int_at("files.{i}.file")) == [0, 2]
    expect first.json_at("files.0.read_as") == `[{"file":5,"name":"p"}]`
    expect first.json_at("files.1.read_as") == "[]"

    last = responder().get("{leak}/exposure?limit=2&from={first.text_at("next")}")
    expect last.int_at("files.size") == 1 and last.int_at("files.0.file") == 3
    expect not last.contains(`"next"`)
  })
}
