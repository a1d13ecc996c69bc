import codec
import net
import random
import sha256
import tasks
import server/scenarios { Reply, TestClient, anonymous, power_loss, set_disk_fault, start }
import ./scenes {
  Holder, clear, event_count, listed_machines, moment, move_start, new_token, quarantined, rebuild,
  report_leak, reproduce, reproductions, responder, responder_secret, with_server,
  withdraw_clearance, withdraw_rebuild,
}

const contents = "0123456789"

fn last_event() -> Text {
  listed = responder().get("/events?limit=1000")
  listed.json_at("events.{listed.int_at("events.size") - 1}")
}

fn range_json(from: Int, to: Int) -> Text { "\"range\":\{\"start\":{from},\"end\":{to}}" }

test "the range that's recorded is the one that's sent" with scenarios {
  with_server(() => {
    builder = new_token("builder")
    tag = "\"{codec.hex(sha256.sha256(contents))}\""
    cases: List<(List<(Text, Text)>, Int, Int, Int)> = [
      ([], 200, 0, 10),
      ([("range", "bytes=2-4")], 206, 2, 5),
      ([("range", "bytes=7-")], 206, 7, 10),
      ([("range", "bytes=-4")], 206, 6, 10),
      ([("range", "bytes=8-99")], 206, 8, 10),
      ([("range", "bytes=0-1,5-6")], 200, 0, 10),
      ([("range", "lines=1-2")], 200, 0, 10),
      ([("range", "bytes=2-4"), ("if-range", tag)], 206, 2, 5),
      ([("range", "bytes=2-4"), ("if-range", "\"other\"")], 200, 0, 10),
      ([("range", "bytes=2-4"), ("if-range", "Mon, 01 Mar 2027 09:00:00 GMT")], 200, 0, 10),
      ([("if-none-match", tag)], 304, 0, 0),
      ([("if-none-match", "\"other\"")], 200, 0, 10),
      ([("if-match", tag)], 200, 0, 10),
      ([("if-modified-since", "Fri, 01 Jan 2100 00:00:00 GMT")], 200, 0, 10),
      ([("if-unmodified-since", "Sat, 01 Jan 2000 00:00:00 GMT")], 200, 0, 10),
      ([("idempotency-key", "again")], 200, 0, 10),
      ([("idempotency-key", "again")], 200, 0, 10),
    ]

    id = builder.upload("app", contents)
    for (headers, status, from, to) in cases {
      var client = copy builder.client
      for (header, value) in headers { client = client.with_header(header, value) }
      before = event_count()
      reply = client.get("/files/{id}")
      expect reply.status() == status and reply.body == contents[from..to]
      expect reply.header("etag") == tag
      expect event_count() == before + 1 and last_event().contains(range_json(from, to))
    }
  })
}

test "a request that gets no part of a file isn't recorded" with scenarios {
  with_server(() => {
    builder = new_token("builder")
    path = "/files/{builder.upload("app", contents)}"
    expect builder.client.with_header("range", "bytes=10-").get(path).status() == 416
    expect builder.client.with_header("if-match", "\"other\"").get(path).status() == 412
    expect builder.client.get("/files/77").status() == 404
    expect anonymous().get(path).status() == 401
    expect builder.client.call("HEAD", path, "").status() == 405
    expect event_count() == 1
  })
}

test "an empty file's download is recorded" with scenarios {
  with_server(() => {
    builder = new_token("builder")
    expect builder.fetch(builder.upload("empty", "")) == 200
    expect last_event().contains(range_json(0, 0))
  })
}

test "a responder's download is recorded under their name" with scenarios {
  with_server(() => {
    id = new_token("builder").upload("app", contents)
    expect responder().get("/files/{id}").body == contents
    expect last_event().contains(`"kind":"inspection"`) and last_event().contains("rita")
  })
}

test "nothing is sent if the download can't be recorded" with scenarios {
  with_server(() => {
    builder = new_token("builder")
    id = builder.upload("app", contents)
    set_disk_fault(:full)
    reply = builder.client.get("/files/{id}")
    expect reply.status() == 507 and not reply.contains(contents)
  })
}

test "whatever fails, bytes that were sent have a record" with scenarios {
  with_server(() => {
    builder = new_token("builder")
    id = builder.upload("app", contents)

    // `:disk_full` expects a GET to work on a full disk. A download mustn't, as the test above
    // shows.
    replies = simulate(except: [:disk_full], () => tasks.map_index(3, i => {
      builder.client.with_header("range", "bytes={i}-{i}").get("/files/{id}")
    }))

    power_loss()
    start([])
    recorded = responder().get("/events").body
    for i, reply in replies {
      if reply.end is :status(206) { expect recorded.contains(range_json(i, i + 1)) }
    }
  })
}

const large_size = 8 << 20

// What the server may have sent already, when a client stops reading.
const buffered_bytes = 1 << 20

// A download that has begun. The server can only send it as fast as the test reads it.
type Transfer { connection: net.Conn, missing: Int }

// Asks for a file from that byte onward, and reads just the start of the reply.
fn begin_download(secret: Str, file: Int, from: Int = 0) -> Transfer {
  connection = net.connect("127.0.0.1", scenarios.port)
  range = if from > 0 { "range: bytes={from}-\r\n" } else { "" }
  request = "GET /files/{file} HTTP/1.1\r\nhost: localhost\r\n{range}"
  connection.add("{request}authorization: Bearer {secret}\r\n\r\n")

  first = connection.next() else panic("the server replies")
  (head, body) = first.cut_bytes("\r\n\r\n")
  promised = large_size - from
  expect scenarios.header_in(head.utf8_lossy(), "content-length") == "{promised}"
  Transfer { connection, missing: promised - (body else panic("the head comes whole")).size }
}

// Reads until it has `enough`, the file is complete or the server closes the connection. Returns
// how much came.
fn Transfer.read_on(edit self, enough: Int = large_size) -> Int {
  (before, began) = (@missing, Clock.monotonic())
  while @missing > max(before - enough, 0) {
    chunk = (@connection.next() catch _ { none }) else break
    @missing -= chunk.size
  }

  expect Clock.monotonic() - began < 1s  // It wasn't a timeout that ended it.
  before - @missing
}

fn Transfer.is_cut_off(edit self) -> Bool { @read_on() <= buffered_bytes and @missing > 0 }

fn Transfer.runs_to_its_end(edit self) -> Bool {
  _ = @read_on()
  @missing == 0
}

fn upload_large(holder: Holder) -> Int { holder.upload("large", "x".repeat(large_size)) }

test "a reported token gets no more of a download that it had begun" with scenarios {
  with_server(() => {
    stolen = new_token("laptop")
    since = moment()
    var download = begin_download(stolen.secret, upload_large(new_token("builder")))
    _ = report_leak(stolen, since)
    expect download.is_cut_off()
  })
}

test "a report cuts off a machine's download of a planted file, and the machine is suspect"
    with scenarios {
  with_server(() => {
    (stolen, builder) = (new_token("laptop"), new_token("b1"))
    since = moment()
    planted = upload_large(stolen)
    var download = begin_download(builder.secret, planted)
    recorded = last_event()
    leak = report_leak(stolen, since)
    expect download.is_cut_off()

    expect recorded.contains(`"machine":"b1"`) and recorded.contains(range_json(0, large_size))
    expect event_count() == 3 and responder().get("/events").json_at("events.1") == recorded
    expect responder().get("{leak}/machines").text_at("machines.0.machine") == "b1"
    rest = builder.client.with_header("range", "bytes={large_size - download.missing}-")
    expect rest.get("/files/{planted}").status() == 423
  })
}

test "a report doesn't cut off a responder, or a download of another file" with scenarios {
  with_server(() => {
    stolen = new_token("laptop")
    since = moment()
    (planted, honest) = (upload_large(stolen), upload_large(new_token("b3")))
    var held = begin_download(new_token("b1").secret, planted)
    var inspection = begin_download(responder_secret, planted)
    var other = begin_download(new_token("b2").secret, honest)
    _ = report_leak(stolen, since)
    expect held.is_cut_off()
    expect inspection.runs_to_its_end() and other.runs_to_its_end()
  })
}

test "a withdrawn clearance cuts off a range, which can be resumed once it's cleared again"
    with scenarios {
  with_server(() => {
    (stolen, builder, reader) = (new_token("laptop"), new_token("b1"), new_token("b2"))
    since = moment()
    lib = stolen.upload("lib")
    expect builder.fetch(lib) == 200
    app = upload_large(builder)
    leak = report_leak(stolen, since)
    expect clear(leak, lib) == 204

    var download = begin_download(reader.secret, app, from: 10)
    expect withdraw_clearance(leak, lib) == 204
    expect download.is_cut_off()

    expect clear(leak, lib) == 204
    var rest = begin_download(reader.secret, app, from: large_size - download.missing)
    expect rest.runs_to_its_end()
  })
}

test "a withdrawn rebuild cuts off a download of what the machine built" with scenarios {
  with_server(() => {
    (stolen, builder) = (new_token("laptop"), new_token("b1"))
    since = moment()
    expect builder.fetch(stolen.upload("lib")) == 200
    (leak, wiped) = (report_leak(stolen, since), moment())
    expect rebuild(leak, "b1", wiped) == 204

    var download = begin_download(new_token("b2").secret, upload_large(builder))
    expect withdraw_rebuild(leak, "b1", wiped) == 204
    expect download.is_cut_off()
  })
}

test "reporting a copy's token holds the file again, with all that it reached meanwhile"
    with scenarios {
  with_server(() => {
    (laptop, v, w) = (new_token("laptop"), new_token("v"), new_token("w"))
    (b1, b2) = (new_token("b1"), new_token("b2"))
    since = moment()
    lib = upload_large(laptop)
    leak = report_leak(laptop, since)
    by_v = upload_large(v)
    expect reproduce(leak, v) == [(lib, by_v)] and b1.fetch(lib) == 200
    app = b1.upload("app")

    var download = begin_download(b2.secret, lib)
    second_leak = report_leak(v, since)
    expect quarantined(leak) == [lib, app] and listed_machines(leak) == ["b1", "b2"]
    expect download.is_cut_off()

    by_w = upload_large(w)
    expect reproduce(leak, w) == [(lib, by_w)] and reproductions(leak) == [(lib, by_w, true)]
    expect quarantined(leak) == [] and quarantined(second_leak) == [by_v]
  })
}

test "an earlier starting time cuts off a download, even after a restart" with scenarios {
  with_server(() => {
    stolen = new_token("laptop")
    early = moment()
    planted = upload_large(stolen)
    leak = report_leak(stolen, moment())
    if each(false, true) {
      power_loss()
      start([])
    }

    var download = begin_download(new_token("b1").secret, planted)
    expect move_start(leak, early) == 204
    expect download.is_cut_off()
  })
}

// Moves the leak's start, or makes a decision about that file or the builder, or takes it back.
fn decide_at_random(
  edit rng: random.Rng,
  leak: Str,
  file: Int,
  since: Moment,
  wiped: Moment,
) -> Int {
  summary = responder().get(leak)
  match rng.below(3) {
    0 => move_start(leak, since)
    1 if summary.int_at("cleared.size") == 0 => clear(leak, file)
    1 => withdraw_clearance(leak, file)
    _ if summary.int_at("rebuilds.size") == 0 => rebuild(leak, "builder", wiped)
    else => withdraw_rebuild(leak, "builder", wiped)
  }
}

type Reader { file: Int, is_responder: Bool, transfer: Transfer }

// Two leaks each plant a file, and a machine fetches both and builds a third. Downloads of those,
// and of an honest file, stay open while responders make decisions and take them back.
test "whatever is decided, just the machines' downloads of held files are cut off" with scenarios {
  set_time_limit(120s)
  var rng = random.new(each(0..6))
  with_server(() => {
    thieves = [new_token("one"), new_token("two")]
    (builder, machine) = (new_token("builder"), new_token("reader"))
    early = moment()
    planted = thieves.map(thief => upload_large(thief))
    for file in planted { builder.fetch_range(file, "0-0") }

    late = moment()
    files = planted + [upload_large(builder), upload_large(new_token("honest"))]

    var leaks = Map<Int, Text>(), held = List<Int>(), readers = List<Reader>()
    for _ in 0..24 {
      for file in files {
        is_responder = rng.below(4) == 0
        if held.has(file) and not is_responder { continue }
        if readers.any(open => open.file == file and open.is_responder == is_responder) { continue }
        secret = if is_responder { responder_secret } else { machine.secret }
        transfer = begin_download(secret, file, from: rng.below(2) * rng.below(100_000))
        readers.push(Reader { file, is_responder, transfer })
      }

      (thief, since) = (rng.below(2), if rng.below(2) == 0 { early } else { late })
      if leaks.get(thief) is some(leak) {
        expect decide_at_random(edit rng, leak, planted[thief], since, wiped: late) == 204
      } else {
        leaks[thief] = report_leak(thieves[thief], since)
      }

      held = leaks.values().flat_map(leak => quarantined(leak))
      for i in reverse 0..readers.size {
        edit reader = readers[i]
        if held.has(reader.file) and not reader.is_responder {
          expect reader.transfer.is_cut_off()
        } else if reader.transfer.missing < large_size / 2 {
          expect reader.transfer.runs_to_its_end()
        } else {
          piece = rng.below(2) * buffered_bytes
          expect reader.transfer.read_on(piece) >= piece
          continue
        }

        _ = readers.remove(i)
      }
    }

    for edit reader in readers { expect reader.transfer.runs_to_its_end() }
  })
}

test "resuming a quarantined file that's already complete gets 423" with scenarios {
  with_server(() => {
    (stolen, builder) = (new_token("laptop"), new_token("builder"))
    since = moment()
    planted = stolen.upload("planted", contents)
    expect builder.fetch(planted) == 200
    _ = report_leak(stolen, since)
    expect builder.client.with_header("range", "bytes=10-").get("/files/{planted}").status() == 423
  })
}

// Returns the client with that header, unless the value is empty.
fn sending(client: TestClient, name: Str, value: Str) -> TestClient {
  if value.is_empty() { client } else { client.with_header(name, value) }
}

test "however it's asked for, a quarantined file is refused with 423, but not to a responder"
    with scenarios {
  tag = "\"{codec.hex(sha256.sha256(contents))}\""
  range = each("", "bytes=2-4", "bytes=10-", "bytes=-0", "bytes=0-1,5-6")
  with_server(() => {
    (stolen, builder) = (new_token("laptop"), new_token("builder"))
    since = moment()
    (planted, honest) = (stolen.upload("app", contents), builder.upload("app", contents))
    _ = report_leak(stolen, since)

    for condition in ["if-match", "if-none-match", "if-range"] {
      for value in ["", tag, "\"other\"", "*"] {
        machine = sending(sending(builder.client, "range", range), condition, value)
        inspector = sending(sending(responder(), "range", range), condition, value)
        usual = machine.get("/files/{honest}").status()
        expect usual != 423 and inspector.get("/files/{planted}").status() == usual
        expect machine.get("/files/{planted}").status() == 423
      }
    }
  })
}
