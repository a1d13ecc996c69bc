import server/scenarios { anonymous, count_writes_containing, kill, start }
import ./scenes { new_token, responder, with_server }

test "only a responder can issue a token, and it outlasts a crash" with scenarios {
  with_server(() => {
    builder = new_token("builder")
    kill()
    start([])
    expect builder.client.post("/tokens", `{"machine":"other"}`).status() == 403
    expect anonymous().post("/tokens", `{"machine":"other"}`).status() == 401
  })
}

test "a token's secret is never written to disk" with scenarios {
  with_server(() => {
    builder = new_token("builder")
    expect count_writes_containing(builder.id) > 0
    expect count_writes_containing(builder.secret) == 0
  })
}

test "a machine's name has one spelling" with scenarios {
  with_server(() => {
    for name in ["", "Builder", "builder ", "büilder", "a".repeat(254)] {
      expect responder().post("/tokens", json.object().put("machine", name).finish()).status()
        == 400
    }
  })
}
