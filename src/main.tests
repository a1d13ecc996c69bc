// Tests of the whole server. The first two find each route by themselves.
import json
import server/access_test { Customer }
import server/request_search
import server/scenarios { Reply, TestClient, power_loss, start }
import ./scenes {
  clear, moment, new_token, quarantined, rebuild, report_leak, reproduce, reproductions, responder,
  with_server,
}

// Every machine shares the files, so what's kept apart is machines and responders.
fn set_up(name: Str) -> Customer {
  (builder, stolen, spare) = (new_token(name), new_token("{name}-laptop"), new_token(name))
  app = builder.upload("{name}-app")
  expect stolen.fetch(app) == 200
  _ = builder.promote(app, "{name}-release")
  since = moment()
  (planted, harmless) = (stolen.upload("{name}-planted"), stolen.upload("{name}-harmless"))
  library = stolen.upload("{name}-lib")
  expect builder.fetch(planted) == 200
  leak = report_leak(stolen, since)
  expect clear(leak, harmless) == 204 and rebuild(leak, name, moment()) == 204
  again = spare.upload("{name}-lib")
  expect reproduce(leak, spare) == [(library, again)] and reproductions(leak).size == 1
  expect responder().get("{leak}/quarantine/{planted}").status() == 200

  Customer {
    people: [builder.client],
    staff: [responder()],
    staff_only: ["/tokens/*", "/leaks/*", "/events"],
    refused: [(spare.client, "/* except /files/* /healthz")],
  }
}

test "only responders can use the responders' routes" with scenarios {
  set_time_limit(5m)
  access_test.run(with_server, set_up, [:shared("/files/*")])
}

test "no sequence of requests breaks a rule" (seed: request_search.Seed) with scenarios {
  set_time_limit(5m)
  request_search.run(with_server, seed, set_up)
}

fn try_upload(client: TestClient) -> Reply {
  client.with_header("idempotency-key", "once")
    .call_with_bytes("POST", "/files?name=app", "contents")
}

test "whatever fails, an acknowledged upload is kept and a retry doesn't store it twice"
    with scenarios {
  with_server(() => {
    client = new_token("builder").client
    first = simulate(() => try_upload(client))
    if first.end is :status(201) { expect client.get("/files").int_at("files.size") == 1 }
    expect try_upload(client).status() == 201 and client.get("/files").int_at("files.size") == 1
  })
}

// This is apart from the test above because `:disk_full` expects a scene's GETs to work on a full
// disk, and a download is refused then.
test "whatever fails during an upload, the stored file has all of its bytes" with scenarios {
  with_server(() => {
    client = new_token("builder").client
    _ = simulate(except: [:disk_full], () => try_upload(client))
    expect client.get("/files/{try_upload(client).int_at("id")}").body == "contents"
  })
}

test "whatever fails, a report revokes the token and quarantines its files, or does neither"
    with scenarios {
  with_server(() => {
    stolen = new_token("laptop")
    body = json.object().put("token", stolen.id).put("since", "{moment()}").finish()
    planted = stolen.upload("planted")
    reply = simulate(() => responder().post("/leaks", body))
    power_loss()
    start([])

    is_revoked = stolen.client.get("/files").status() == 401
    expect responder().get("/files").json_at("files.0.quarantined") == "{is_revoked}"
    if reply.end is :status(201) { expect is_revoked }

    expect responder().post("/leaks", body).status() == 201
    expect quarantined("/leaks/{stolen.id}") == [planted]
  })
}
