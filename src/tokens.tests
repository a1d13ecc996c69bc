import sha256
import server/scenarios {
  anonymous, checkpoint, count_writes_containing, kill, served_routes, start,
}
import server/two_worlds
import ./scenes { clear, moment, new_token, report_leak, responder, with_server }

test "only a responder can issue a token, and it outlasts a crash" with scenarios {
  with_server(() => {
    builder = new_token("builder")
    kill()
    start([])
    expect builder.client.post("/tokens", `{"machine":"other"}`).status() == 403
    expect anonymous().post("/tokens", `{"machine":"other"}`).status() == 401
  })
}

test "a token's secret is never written to disk" with scenarios {
  with_server(() => {
    builder = new_token("builder")
    expect count_writes_containing(builder.id) > 0
    expect count_writes_containing(builder.secret) == 0
  })
}

test "a machine's name has one spelling" with scenarios {
  with_server(() => {
    for name in ["", "Builder", "builder ", "büilder", "a".repeat(254)] {
      expect responder().post("/tokens", json.object().put("machine", name).finish()).status()
        == 400
    }
  })
}

test "a revoked token no longer signs in, and stays listed" with scenarios {
  with_server(() => {
    (first, second) = (new_token("builder"), new_token("builder"))
    expect responder().delete("/tokens/{first.id}").status() == 204
    expect first.client.get("/tokens").status() == 401
    expect second.client.get("/tokens").status() == 403

    page = responder().get("/tokens?limit=1")
    expect page.text_at("tokens.0.id") == first.id and page.contains("revoked")
    rest = responder().get("/tokens?from={page.text_at("next")}")
    expect rest.text_at("tokens.0.id") == second.id and not rest.contains("revoked")

    expect responder().delete("/tokens/{first.id}").status() == 204
    expect responder().delete("/tokens/unknown").status() == 404
  })
}

test "a machine can't tell what other tokens there are" with scenarios {
  two_worlds.run(with_server, worlds => {
    builder = new_token("builder")
    _ = builder.upload("app")
    _ = worlds.secretly(
      owner: responder(),
      outsiders: [builder.client, anonymous()],
      () => responder().post("/tokens", `{"machine":"builder"}`),
    )
  })
}

test "no reply but the first shows a token's secret or its hash" with scenarios {
  with_server(() => {
    (stolen, live) = (new_token("laptop"), new_token("laptop"))
    since = moment()
    planted = stolen.upload("planted")
    expect stolen.fetch(planted) == 200

    // A report by secret is accepted, conflicts, is in the future and is malformed.
    var replies = ["{since}", "{since - 1s}", "{since + 1h}", "last week"].map(time => {
      responder()
        .post("/leaks", json.object().put("token", stolen.secret).put("since", time).finish())
    })

    expect replies.map(reply => reply.status()) == [201, 409, 400, 400]
    replies.push(stolen.client.get("/files"))
    for path in ["/tokens", "/files", "/events", "/leaks"] { replies.push(responder().get(path)) }
    for page in ["", "/exposure", "/quarantine", "/quarantine/{planted}", "/machines"] {
      replies.push(responder().get("/leaks/{stolen.id}{page}"))
    }

    for holder in [stolen, live] {
      hash = codec.hex(sha256.sha256(holder.secret))
      expect not replies.any(reply => reply.contains(holder.secret) or reply.contains(hash))
    }
  })
}

test "a secret that's mistaken for its token's id isn't logged" with scenarios {
  with_server(() => {
    builder = new_token("builder")
    logged = checkpoint()
    expect responder().delete("/tokens/{builder.secret}").status() == 404
    expect not logged.was_logged(builder.secret)
  })
}

// The routes are found from the server, so a new one is tried too.
test "no route that takes a token's id logs a secret in its place" with scenarios {
  with_server(() => {
    builder = new_token("builder")
    logged = checkpoint()
    for (method, pattern) in served_routes() {
      if not pattern.contains(":id") or pattern.starts_with("/files/") { continue }
      path = pattern.replace(":id", builder.secret).replace(":file", "0")
      _ = responder().call(method, path, "")
      expect builder.client.call(method, path, "").status() == 403
      expect not logged.was_logged(builder.secret)
    }
  })
}

test "the log says which file was downloaded, and which token was revoked or reported"
    with scenarios {
  with_server(() => {
    (revoked, stolen) = (new_token("builder"), new_token("laptop"))
    file = revoked.upload("app")
    logged = checkpoint()
    expect revoked.fetch(file) == 200
    expect responder().delete("/tokens/{revoked.id}").status() == 204
    expect clear(report_leak(stolen, moment()), file) == 204

    expect logged.was_logged(revoked.id) and logged.was_logged(stolen.id)
    expect logged.log_lines()
      .any(line => line.contains("GET /files/:id") and line.ends_with(" on {file}"))
  })
}
