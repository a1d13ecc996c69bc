// These break each rule in `State.rules` on purpose. The routes never do, so nothing else would
// notice if a rule were weakened.

// Returns the name of the first rule that an edit breaks. The tests compare it, so that one rule
// can't stand in for another.
fn broken_rule(
  user_id: Str,
  role: Int,
  make_edit: fn(edit State) fails error.Error,
  now: Moment = time,
  before: State = sample_state(),
) -> Text? {
  var after = copy before, tx = saved_state.fake_tx(user_id, now, role: role)
  make_edit(edit after)
  saved_state.run_rules(before, after, edit tx)
  tx.broken_rule.map(failure => "{failure.text()}")
}

fn as_responder(make_edit: fn(edit State) fails error.Error) -> Text? {
  broken_rule("rita", responder_role, make_edit)
}

fn as_machine(make_edit: fn(edit State) fails error.Error) -> Text? {
  broken_rule("live", machine_role, make_edit)
}

test "only a responder can change a token" {
  expect as_responder(state => state.revoke("live", time)) is none
  expect as_machine(state => state.revoke("live", time)) == "only a responder can change a token"
}

test "a token can't be removed, moved to another machine or brought back" {
  rule = "the only change to a token is that it's revoked, once"
  expect as_responder(state => state.tokens.remove("live")) == rule
  expect rule == as_responder(state => {
    _ = state.tokens.update("live", token => { token.machine = "other" })
  })

  expect rule == as_responder(state => {
    _ = state.tokens.update("dead", token => { token.revoked = none })
  })
}

test "the history is only added to, at its end" {
  rule = "the history is only added to, at its end"
  event = history.Event { at: time, action: :download(sample_download()) }
  expect as_machine(state => state.history.put(1, event)) is none
  expect as_machine(state => state.history.put(2, event)) == rule
  expect as_responder(state => state.history.put(0, event)) == rule
  expect as_responder(state => state.history.remove(0)) == rule
}

test "an event has its change's time, but times never go back" {
  rule = "an event has its change's time, but times never go back"
  (now, at) = (time + each(-1s, 0s, 1s), time + each(-1s, 0s, 1s, 2s))
  broken =
    broken_rule("live", machine_role, state => state.append(:download(sample_download()), at), now)
  expect broken == if at == max(time, now) { none } else { some(rule) }
}

fn sample_inspection() -> history.Inspection {
  history.Inspection { responder: "rita", file: 0, span: Span { start: 0, end: 1 } }
}

test "an event names its caller, and a token's machine" {
  rule = "an event names its caller, and a token's machine"
  (caller, token, machine) = each(
    ("live", "spare", "builder"),
    ("live", "live", "other"),
    ("dead", "dead", "builder"),
    ("unknown", "unknown", "builder"),
  )

  action: history.Action = each(
    history.Action.download(history.Download { ..sample_download(), token, machine }),
    :upload(Upload { ..sample_upload(), token, machine }),
  )

  expect broken_rule(caller, machine_role, state => state.append(action)) == rule
}

test "an inspection or a decision names its responder" {
  action: history.Action = each(
    history.Action.inspection(sample_inspection()),
    :ruling(history.Ruling { responder: "rita", leak: "dead", decision: :set_start(time) }),
  )

  expect broken_rule("ravi", responder_role, state => state.append(action))
    == "an event names its caller, and a token's machine"
}

test "a machine's download can't pass for an inspection, which spreads no suspicion" {
  rule = "only machines upload and download, and only responders inspect and decide"
  disguised = history.Inspection { ..sample_inspection(), responder: "live" }
  expect as_responder(state => state.append(:inspection(sample_inspection()))) is none
  expect as_machine(state => state.append(:inspection(disguised))) == rule
  expect broken_rule("live", responder_role, state => state.append(:download(sample_download())))
    == rule
}

test "a download's range lies inside its file" {
  rule = "a download's range lies inside its file"
  (file, span) = each((0, Span { start: 0, end: 2 }), (1, Span { start: 0, end: 0 }))
  download = history.Download { ..sample_download(), file, span }
  inspection = history.Inspection { ..sample_inspection(), file, span }
  expect as_machine(state => state.append(:download(download))) == rule
  expect as_responder(state => state.append(:inspection(inspection))) == rule
}

test "an upload's event comes with its machine's file" {
  rule = "an upload's event comes with its machine's file"
  elsewhere = StoredFile { ..sample_file(), machine: "other" }
  expect as_machine(state => state.append(:upload(sample_upload()))) == rule
  expect as_machine(state => { _ = state.add_file(sample_upload(), elsewhere, time) }) == rule
}

test "a file is added along with its upload's event, and never changes" {
  rule = "a file is added along with its upload's event, and never changes"
  renamed = StoredFile { ..sample_file(), name: "new" }
  expect as_machine(state => { _ = state.add_file(sample_upload(), sample_file(), time) }) is none
  expect as_machine(state => state.files.put(1, sample_file())) == rule
  expect as_responder(state => state.files.put(0, renamed)) == rule
  expect as_responder(state => state.files.remove(0)) == rule
}

fn after_leak(make_edit: fn(edit State) fails error.Error) -> Text? {
  broken_rule("rita", responder_role, make_edit, before: leaked_state())
}

test "only a responder can change a leak, and its token has to be revoked" {
  expect as_responder(state => state.rule_on("dead", :set_start(time))) is none
  expect as_machine(state => state.leaks.put("dead", sample_leak("dead")))
    == "only a responder can change a leak"
  expect as_responder(state => state.leaks.put("live", sample_leak("live")))
    == "a leaked token is revoked"
}

test "a leak is never removed" {
  expect after_leak(state => state.leaks.remove("live")) == "a leak is never removed"
}

test "a change to a leak ends by recording its decision" {
  rule = "a change to a leak ends by recording its decision"
  expect after_leak(state => state.rule_on("live", :clear(0))) is none
  expect after_leak(state => state.leaks.put("dead", sample_leak("dead"))) == rule
  expect rule == after_leak(state => {
    _ = state.leaks.update("live", leak => leak.findings.cleared.add(0))
    if each(false, true) { state.rule_on("dead", :set_start(time)) }
  })
}

test "a decision changes its leak's findings just as it says" {
  rule = "a decision changes its leak's findings just as it says"
  expect after_leak(state => state.append(:ruling(ruling_on("live", :clear(0))))) == rule
  expect after_leak(state => state.append(:ruling(ruling_on("dead", :clear(0))))) == rule
  expect rule == after_leak(state => {
    state.rule_on("live", :record_rebuild("builder", time))
    _ = state.leaks.update("live", leak => leak.findings.cleared.add(0))
  })
}

test "each of a change's decisions is carried out, and they're about one leak" {
  rule = "a decision changes its leak's findings just as it says"
  both: List<Decision> = [:clear(0), :record_rebuild("builder", time)]
  expect none == after_leak(state => {
    draft = state.draft("live", both) else panic("they change something")
    expect state.decide("rita", "live", both, draft, time)
  })

  expect rule == after_leak(state => {
    state.append(:ruling(ruling_on(each("live", "dead"), both[1])))
    state.rule_on("live", both[0])
  })

  expect rule == after_leak(state => {
    state.append(:ruling(ruling_on("dead", both[0])))
    state.rule_on("live", both[0])
  })
}

test "a decision is about the past" {
  expect after_leak(state => state.rule_on("live", :record_rebuild("builder", time))) is none
  decision: Decision =
    each(Decision.set_start(time + 1ms), :record_rebuild("builder", time + 1ms), :clear(1))
  expect after_leak(state => state.rule_on("live", decision))
    == "Nothing can be decided in advance."
}

test "a reproduction's copy is a later upload with the same name and hash" {
  other_bytes = Contents { ..sample_file().contents, sha256: "other" }
  (stored, file, copy_id, is_allowed) = each(
    (sample_file(), 0, 2, true),
    (sample_file(), 2, 0, false),
    (sample_file(), 0, 0, false),
    (sample_file(), 0, 1, false),
    (StoredFile { ..sample_file(), name: "other" }, 0, 2, false),
    (StoredFile { ..sample_file(), contents: other_bytes }, 0, 2, false),
  )

  broken = broken_rule("rita", responder_role, state => {
    _ = state.leaks.update("live", leak => leak.findings.reproductions.edit_value(pairs => {
      pairs[file] = copy_id
    }))

    state.append(:ruling(ruling_on("live", :record_reproduction(file, copy_id))))
  }, before: copied_state(stored))

  rule = "a reproduction's copy is a later upload with the same name and hash"
  expect broken == if is_allowed { none } else { some(rule) }
}

test "a decision about one leak may change another's trace" {
  var before = copied_state()
  before.rule_on("live", :record_reproduction(0, 2))
  broken = broken_rule("rita", responder_role, state => {
    state.rule_on("spare", :set_start(time))
  }, before: before)

  expect broken is none
}

test "no machine downloads a quarantined file" {
  action: history.Action = :download(history.Download { ..sample_download(), token: "spare" })
  expect broken_rule("spare", machine_role, state => state.append(action)) is none
  expect broken_rule("spare", machine_role, state => state.append(action), before: leaked_state())
    == "no machine downloads a quarantined file"
}

fn sample_leak(token: Str) -> tracing.Trace {
  tracing.Trace { findings: Findings { token, since: time } }
}

fn store_file(size: Size) -> Text? {
  as_machine(state => { _ = state.add_file(sample_upload(), sample_file(size), time) })
}

test "a machine keeps to its quota" {
  expect store_file((1 << 40) - 1) is none
  expect store_file(1 << 40) == "This machine has stored too much."
}

test "a promoted file's whole size counts toward the quota of the machine that promoted it" {
  (size, broken) = each(((1 << 39) - 1, none), (1 << 39, some("This machine has stored too much.")))
  var before = sample_state()
  before.tokens.insert("other", Token { machine: "release", hash: "4", issued: time })
  source = before.add_file(sample_upload(), sample_file(size), time)
  by = Upload { token: "other", machine: "release", started: time }
  expect broken == broken_rule("other", machine_role, state => {
    for id in [0, source, source] { _ = state.promote(id, "app", by, time) }
  }, before: before)
}
