import codec
import random
import sha256
import tasks
import unix
import server/scenarios {
  anonymous, count_files_containing, kill, main_host, power_loss, remove_file, start, wait, write,
  write_bytes, write_file,
}
import ./scenes { Holder, moment, new_token, report_leak, responder, with_server }

test "an upload is listed with its size, hash and machine, even after a power failure"
    with scenarios {
  with_server(() => {
    builder = new_token("builder")
    id = builder.upload("libs/zlib.a", "0123456789")
    power_loss()
    start([])

    listed = builder.client.get("/files")
    expect listed.int_at("files.size") == 1 and listed.int_at("files.0.id") == id
    expect listed.text_at("files.0.name") == "libs/zlib.a" and listed.int_at("files.0.size") == 10
    expect listed.text_at("files.0.sha256") == codec.hex(sha256.sha256("0123456789"))
    expect listed.text_at("files.0.machine") == "builder"
  })
}

test "a name that's used again gets a new version, and the newest is listed first" with scenarios {
  with_server(() => {
    builder = new_token("builder")
    first = builder.upload("app", "one")
    _ = builder.upload("app2", "other")
    second = builder.upload("app", "two")

    page = builder.client.get("/files?name=app&limit=1")
    expect page.int_at("files.0.id") == second
    rest = builder.client.get("/files?name=app&from={page.text_at("next")}")
    expect rest.int_at("files.size") == 1 and rest.int_at("files.0.id") == first
  })
}

// Returns the id and name of each file that's listed.
fn files_named(query: Str) -> List<(Int, Text)> {
  reply = responder().get("/files?name={query}")
  List.filled_by(reply.int_at("files.size"), i => {
    (reply.int_at("files.{i}.id"), reply.text_at("files.{i}.name"))
  })
}

test "a plus sign in a name's query is a space, and an empty name lists every file" with scenarios {
  with_server(() => {
    b = new_token("b")
    _ = (b.upload("libstdc%2B%2B.a"), b.upload("libstdc++.a"))
    expect files_named("libstdc%2B%2B.a") == [(0, "libstdc++.a")]
    expect files_named("") == [(1, "libstdc  .a"), (0, "libstdc++.a")]
  })
}

test "an upload needs a name and a machine's token" with scenarios {
  with_server(() => {
    builder = new_token("builder")
    expect anonymous().call_with_bytes("POST", "/files?name=app", "x").status() == 401
    expect responder().call_with_bytes("POST", "/files?name=app", "x").status() == 403
    for query in ["", "name=", "name=a%0Ab", "name={"a".repeat(1025)}"] {
      expect builder.client.call_with_bytes("POST", "/files?{query}", "x").status() == 400
    }

    expect responder().get("/files").int_at("files.size") == 0
  })
}

test "an upload that's under way when its token is revoked isn't stored" with scenarios {
  with_server(() => {
    builder = new_token("builder")
    (reply, _) = tasks.all(
      () => builder.client.with_slow_body(10s)
        .call_with_bytes("POST", "/files?name=app", "0123456789"),
      () => {
        wait(5s)
        responder().delete("/tokens/{builder.id}")
      },
    )

    expect reply.status() == 401
    expect responder().get("/files").int_at("files.size") == 0
  })
}

test "a long upload is cut off once its token is revoked, and nothing is kept" with scenarios {
  with_server(() => {
    builder = new_token("builder")
    slow = builder.client.with_timeout(5m).with_slow_body(2m)
    (reply, _) = tasks.all(
      () => slow.call_with_bytes("POST", "/files?name=app", "lost".repeat(100_000)),
      () => {
        wait(5s)
        responder().delete("/tokens/{builder.id}")
      },
    )

    // The server library checks the token every 30 s, and words this reply itself.
    expect reply.status() == 504
    expect responder().get("/files").int_at("files.size") == 0
    expect count_files_containing("lostlost") == 0
  })
}

test "bytes that aren't stored don't stay on the disk" with scenarios {
  with_server(() => {
    builder = new_token("builder")
    once = builder.client.with_header("idempotency-key", "once")
    for _ in 0..2 {
      expect once.call_with_bytes("POST", "/files?name=a", "first bytes").status() == 201
    }

    expect once.call_with_bytes("POST", "/files?name=a", "other bytes").status() == 409
    expect count_files_containing("first bytes") == 1 and count_files_containing("other bytes") == 0
  })
}

test "a start removes what a crash left behind, and keeps the rest" with scenarios {
  with_server(() => {
    builder = new_token("builder")
    id = builder.upload("app", "kept bytes")
    _ = tasks.all(
      () => builder.client.with_slow_body(10s)
        .call_with_bytes("POST", "/files?name=a", "lost".repeat(100_000)),
      () => {
        wait(8s)
        kill()
      },
    )

    expect count_files_containing("lostlost") == 1
    start([])
    expect count_files_containing("lostlost") == 0
    expect builder.client.get("/files/{id}").body == "kept bytes"
  })
}

test "an upload can't take the room that records need" with scenarios {
  with_server(() => {
    builder = new_token("builder")
    id = builder.upload("app")
    space = unix.DiskSpace {
      total: 1 << 30,
      free: 10 << 20,
      available: 10 << 20,
      files: 9,
      files_free: 9,
    }

    FileInfo.disk_space.answer_next(:ok(space))
    expect builder.client.call_with_bytes("POST", "/files?name=more", "x").status() == 507
    expect builder.fetch(id) == 200
  })
}

// Begins an upload of `size` bytes on a connection of its own, which the test then writes them to.
fn open_upload(connection: Str, holder: Holder, size: Int) {
  head = "POST /files?name=app HTTP/1.1\r\nhost: localhost\r\ncontent-length: {size}\r\n"
  _ = write(connection, "{head}authorization: Bearer {holder.secret}\r\n\r\n", 1s)
}

fn set_free_bytes(bytes: Int) {
  main_host().edit_disk(disk => { disk.free_bytes = bytes })
}

test "an upload that's held open can't keep its token from being reported" with scenarios {
  with_server(() => {
    (stolen, builder) = (new_token("laptop"), new_token("builder"))
    id = builder.upload("app")
    set_free_bytes(1 << 20)
    open_upload("thief", stolen, 2 << 20)
    _ = write("thief", "x".repeat(1 << 20), 1s)

    expect builder.fetch(id) == 200
    _ = report_leak(stolen, moment())
  })
}

fn free_bytes() -> Int { main_host().edit_disk(disk => disk.free_bytes) }

data OpenUpload { connection: Text, unsent: Int }

// Several uploads take turns to send a piece, on a disk that has room for some of them.
test "uploads, finished or not, leave 64 MiB free, and those that fit are stored" with scenarios {
  var rng = random.new(each(0..12))
  with_server(() => {
    builder = new_token("builder")
    (reserve, room) = (64 << 20, rng.below(600_000))
    sizes = List.filled_by(4, _ => 1 + rng.below(if rng.below(2) == 0 { 40_000 } else { 400_000 }))
    var open = List.filled_by(4, i => OpenUpload { connection: "upload {i}", unsent: sizes[i] })
    set_free_bytes(reserve + room)
    for upload in open { open_upload(upload.connection, builder, upload.unsent) }

    while not open.is_empty() {
      at = rng.below(open.size)
      piece = min(open[at].unsent, 1 + rng.below(150_000))
      reply = write_bytes(open[at].connection, "x".repeat(piece), 1s).bytes()
      open[at].unsent -= piece
      expect free_bytes() >= reserve

      if reply.is_empty() and open[at].unsent > 0 { continue }
      is_stored = reply.starts_with("HTTP/1.1 201")
      expect is_stored or (reply.starts_with("HTTP/1.1 507") and sizes.sum() > room)
      _ = open.remove(at)
    }
  })
}

// Returns the store's own files, which are all of DATA but the uploads.
fn store_files() -> Map<Text, List<u8>> {
  var found = main_host().edit_disk(disk => copy disk.files)
  found.retain((path, _) => not path.starts_with("data/files/"))
  found
}

fn replace_store(with_files: Map<Text, List<u8>>) {
  for path, _ in store_files() { remove_file(path) }
  for path, bytes in with_files { write_file(path, bytes) }
}

test "a start before the store has been restored doesn't destroy the uploads" with scenarios {
  with_server(() => {
    builder = new_token("builder")
    id = builder.upload("app", "the only copy")
    kill()
    backup = store_files()
    replace_store(Map())
    start([])

    kill()
    replace_store(backup)
    start([])
    expect builder.client.get("/files/{id}").body == "the only copy"
  })
}

// `count_files_containing` would also count a removed file that a power failure could bring back.
fn is_on_disk(text: Str) -> Bool {
  main_host().edit_disk(disk => disk.files.any((_, bytes) => bytes.contains(text)))
}

test "whatever a start finds, it serves, and loses nothing but unfinished uploads" with scenarios {
  (store, stray) = (
    each("current", "older", "missing"),
    each("notes.txt", ".hidden", "lost+found/12", "0123456789abcdef0123456789abcdef"),
  )

  with_server(() => {
    builder = new_token("builder")
    _ = builder.upload("app", "kept early")
    kill()
    older = store_files()
    start([])
    _ = builder.upload("app", "kept late")
    open_upload("cut short", builder, 1 << 20)
    _ = write("cut short", "lost".repeat(100_000), 1s)
    kill()

    if store != "current" {
      replace_store(if store == "older" { older } else { Map() })
    }

    write_file("data/files/{stray}", "kept stray")
    start([])
    expect anonymous().get("/healthz").status() == 200
    expect is_on_disk("kept early") and is_on_disk("kept late") and is_on_disk("kept stray")
    expect count_files_containing("lostlost") == 0
  })
}
