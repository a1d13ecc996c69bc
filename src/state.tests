// These break each rule in `State.rules` on purpose. The routes never do, so nothing else would
// notice if a rule were weakened.
import ./spans { Span }
import ./tracing

const time = Moment.from_seconds(1000)

fn sample_state() -> State {
  var state = State {}
  state.tokens.insert("live", Token { machine: "builder", hash: "1", issued: time })
  state.tokens.insert("dead", Token { machine: "builder", hash: "2", issued: time, revoked: time })
  _ = state.add_file(sample_upload(), sample_file(), time)
  state
}

fn sample_upload() -> Upload { Upload { token: "live", machine: "builder", started: time } }

fn sample_file(size: Size = 1) -> StoredFile {
  StoredFile { name: "app", machine: "builder", contents: Contents { key: "k", size, sha256: "" } }
}

// Returns the name of the first rule that an edit breaks. The tests compare it, so that one rule
// can't stand in for another.
fn broken_rule(user_id: Str, role: Int, make_edit: fn(edit State) fails error.Error) -> Text? {
  before = sample_state()
  var after = copy before, tx = saved_state.fake_tx(user_id, time, role: role)
  make_edit(edit after)
  saved_state.run_rules(before, after, edit tx)
  tx.broken_rule.map(failure => "{failure.text()}")
}

fn as_responder(make_edit: fn(edit State) fails error.Error) -> Text? {
  broken_rule("rita", responder_role, make_edit)
}

fn as_machine(make_edit: fn(edit State) fails error.Error) -> Text? {
  broken_rule("live", machine_role, make_edit)
}

test "only a responder can change a token" {
  expect as_responder(state => state.revoke("live", time)) is none
  expect as_machine(state => state.revoke("live", time)) == "only a responder can change a token"
}

test "a token can't be removed, moved to another machine or brought back" {
  rule = "the only change to a token is that it's revoked, once"
  expect as_responder(state => state.tokens.remove("live")) == rule
  expect rule == as_responder(state => {
    _ = state.tokens.update("live", token => { token.machine = "other" })
  })

  expect rule == as_responder(state => {
    _ = state.tokens.update("dead", token => { token.revoked = none })
  })
}

fn sample_download() -> history.Download {
  history.Download { token: "live", machine: "builder", file: 0, span: Span { start: 0, end: 1 } }
}

test "the history is only added to, at its end" {
  rule = "the history is only added to, at its end"
  event = history.Event { at: time + 1s, action: :download(sample_download()) }
  expect as_machine(state => state.history.put(1, event)) is none
  expect as_machine(state => state.history.put(2, event)) == rule
  expect as_responder(state => state.history.put(0, event)) == rule
  expect as_responder(state => state.history.remove(0)) == rule
}

test "a file is added along with its upload's event, and never changes" {
  rule = "a file is added along with its upload's event, and never changes"
  renamed = StoredFile { ..sample_file(), name: "new" }
  expect as_machine(state => { _ = state.add_file(sample_upload(), sample_file(), time) }) is none
  expect as_machine(state => state.files.put(1, sample_file())) == rule
  expect as_responder(state => state.files.put(0, renamed)) == rule
  expect as_responder(state => state.files.remove(0)) == rule
}

test "only a responder can change a leak, and its token has to be revoked" {
  expect as_responder(state => state.leaks.put("dead", sample_leak("dead"))) is none
  expect as_machine(state => state.leaks.put("dead", sample_leak("dead")))
    == "only a responder can change a leak"
  expect as_responder(state => state.leaks.put("live", sample_leak("live")))
    == "a leaked token is revoked"
}

test "no machine downloads a quarantined file" {
  action: history.Action = :download(sample_download())
  expect as_responder(state => { _ = history.record(edit state.history, time, action) }) is none
  expect "no machine downloads a quarantined file" == as_responder(state => {
    state.revoke("live", time)
    state.leaks.put("live", sample_leak("live"))
    _ = history.record(edit state.history, time, action)
  })
}

fn sample_leak(token: Str) -> tracing.Trace {
  tracing.Trace { findings: Findings { token, since: time } }
}

fn store_file(size: Size) -> Text? {
  as_machine(state => { _ = state.add_file(sample_upload(), sample_file(size), time) })
}

test "a machine keeps to its quota" {
  expect store_file((1 << 40) - 1) is none
  expect store_file(1 << 40) == "This machine has stored too much."
}
