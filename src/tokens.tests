import server/scenarios { anonymous, count_writes_containing, kill, start }
import ./scenes { new_token, responder, with_server }

test "only a responder can issue a token, and it outlasts a crash" with scenarios {
  with_server(() => {
    builder = new_token("builder")
    kill()
    start([])
    expect builder.client.post("/tokens", `{"machine":"other"}`).status() == 403
    expect anonymous().post("/tokens", `{"machine":"other"}`).status() == 401
  })
}

test "a token's secret is never written to disk" with scenarios {
  with_server(() => {
    builder = new_token("builder")
    expect count_writes_containing(builder.id) > 0
    expect count_writes_containing(builder.secret) == 0
  })
}

test "a machine's name has one spelling" with scenarios {
  with_server(() => {
    for name in ["", "Builder", "builder ", "büilder", "a".repeat(254)] {
      expect responder().post("/tokens", json.object().put("machine", name).finish()).status()
        == 400
    }
  })
}

test "a revoked token no longer signs in, and stays listed" with scenarios {
  with_server(() => {
    (first, second) = (new_token("builder"), new_token("builder"))
    expect responder().delete("/tokens/{first.id}").status() == 204
    expect first.client.get("/tokens").status() == 401
    expect second.client.get("/tokens").status() == 403

    page = responder().get("/tokens?limit=1")
    expect page.text_at("tokens.0.id") == first.id and page.contains("revoked")
    rest = responder().get("/tokens?from={page.text_at("next")}")
    expect rest.text_at("tokens.0.id") == second.id and not rest.contains("revoked")

    expect responder().delete("/tokens/{first.id}").status() == 204
    expect responder().delete("/tokens/unknown").status() == 404
  })
}
