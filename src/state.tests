// These break each rule in `State.rules` on purpose. The routes never do, so nothing else would
// notice if a rule were weakened.
import ./spans
import ./tracing

const time = Moment.from_seconds(1000)

fn sample_state() -> State {
  var state = State {}
  state.tokens.insert("live", Token { machine: "builder", hash: "1", issued: time })
  state.tokens.insert("dead", Token { machine: "builder", hash: "2", issued: time, revoked: time })
  _ = state.add_file(sample_upload(), sample_file(), time)
  state
}

fn sample_upload() -> Upload { Upload { token: "live", machine: "builder", started: time } }

fn sample_file(size: Size = 1) -> StoredFile {
  StoredFile { name: "app", machine: "builder", contents: Contents { key: "k", size, sha256: "" } }
}

fn is_allowed(user_id: Str, role: Int, make_edit: fn(edit State) fails error.Error) -> Bool {
  before = sample_state()
  var after = copy before, tx = saved_state.fake_tx(user_id, time, role: role)
  make_edit(edit after)
  saved_state.run_rules(before, after, edit tx)
  tx.broken_rule is none
}

fn responder_may(make_edit: fn(edit State) fails error.Error) -> Bool {
  is_allowed("rita", responder_role, make_edit)
}

fn machine_may(make_edit: fn(edit State) fails error.Error) -> Bool {
  is_allowed("live", machine_role, make_edit)
}

test "only a responder can change a token" {
  expect responder_may(state => state.revoke("live", time))
  expect not machine_may(state => state.revoke("live", time))
}

test "a token can't be removed, moved to another machine or brought back" {
  expect not responder_may(state => state.tokens.remove("live"))
  expect not responder_may(state => {
    _ = state.tokens.update("live", token => { token.machine = "other" })
  })

  expect not responder_may(state => {
    _ = state.tokens.update("dead", token => { token.revoked = none })
  })
}

test "the history is only added to, at its end" {
  event = history.Event { at: time + 1s, action: :upload(sample_upload()) }
  expect machine_may(state => state.history.put(1, event))
  expect not machine_may(state => state.history.put(2, event))
  expect not responder_may(state => state.history.put(0, event))
  expect not responder_may(state => state.history.remove(0))
}

test "a file is added along with its upload's event, and never changes" {
  expect machine_may(state => { _ = state.add_file(sample_upload(), sample_file(), time) })
  expect not machine_may(state => state.files.put(1, sample_file()))
  expect not responder_may(state => state.files.put(0, StoredFile { ..sample_file(), name: "new" }))
  expect not responder_may(state => state.files.remove(0))
}

test "only a responder can change a leak, and its token has to be revoked" {
  expect responder_may(state => state.leaks.put("dead", sample_leak("dead")))
  expect not machine_may(state => state.leaks.put("dead", sample_leak("dead")))
  expect not responder_may(state => state.leaks.put("live", sample_leak("live")))
}

test "no machine downloads a quarantined file" {
  span = spans.Span { start: 0, end: 1 }
  action: history.Action =
    :download(history.Download { token: "live", machine: "builder", file: 0, span })
  expect responder_may(state => { _ = history.record(edit state.history, time, action) })
  expect not responder_may(state => {
    state.revoke("live", time)
    state.leaks.put("live", sample_leak("live"))
    _ = history.record(edit state.history, time, action)
  })
}

fn sample_leak(token: Str) -> tracing.Trace {
  tracing.Trace { findings: Findings { token, since: time } }
}

test "a machine keeps to its quota" {
  expect machine_may(state => {
    _ = state.add_file(sample_upload(), sample_file((1 << 40) - 1), time)
  })

  expect not machine_may(state => {
    _ = state.add_file(sample_upload(), sample_file(1 << 40), time)
  })
}
