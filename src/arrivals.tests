import server/scenarios { write }
import ./scenes { moment, new_token, responder, time_at, with_server }

expect [0s, 900ms, 1s, 1800ms, 1801ms].map(age_of) == [0s, 0s, 100ms, 900ms, none]

test "each request on a connection is dated by its own headers, however late its body is"
    with scenarios {
  with_server(() => {
    builder = new_token("builder")
    source = builder.upload("app")
    for path in ["/files", "/files/{source}/promote", "/files"] {
      head = "POST {path}?name=app HTTP/1.1\r\nhost: localhost\r\ncontent-length: 2\r\n"
      before = moment()
      _ = write("runner", "{head}authorization: Bearer {builder.secret}\r\n\r\nx", 5s)
      file = write("runner", "x", 1s)[0].int_at("id")
      started = time_at(responder().get("/events"), "events.{file}.started")
      expect before + 1s <= started < before + 2s
    }
  })
}
