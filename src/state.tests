// Tests of drafts, promotions and the speed of decisions, on a State with no server around it.
// state_rules.tests shares the samples at the top.
import random
import ./copies
import ./reports

const time = Moment.from_seconds(1000)

fn sample_state() -> State {
  var state = State {}
  state.tokens.insert("live", Token { machine: "builder", hash: "1", issued: time })
  state.tokens.insert("dead", Token { machine: "builder", hash: "2", issued: time, revoked: time })
  state.tokens.insert("spare", Token { machine: "builder", hash: "3", issued: time })
  _ = state.add_file(sample_upload(), sample_file(), time)
  state
}

fn sample_upload() -> Upload { Upload { token: "live", machine: "builder", started: time } }

fn sample_file(size: Size = 1) -> StoredFile {
  StoredFile { name: "app", machine: "builder", contents: Contents { key: "k", size, sha256: "" } }
}

fn sample_download() -> history.Download {
  history.Download { token: "live", machine: "builder", file: 0, span: Span { start: 0, end: 1 } }
}

// Adds an event without any of the routes' checks.
fn State.append(edit self, take action: history.Action, at: Moment = time) {
  @history.insert(@history.size(), Event { at, action })
}

fn ruling_on(leak: Str, decision: Decision) -> Ruling {
  Ruling { responder: "rita", leak, decision }
}

// Makes a decision as the routes do.
fn State.rule_on(edit self, leak: Str, decision: Decision) {
  draft = @draft(leak, [decision]) else panic("the decision changes something")
  expect @decide("rita", leak, [decision], draft, time)
}

// The token "live" has leaked, so the sample file is quarantined.
fn leaked_state() -> State {
  var state = sample_state()
  state.rule_on("live", :set_start(time))
  state
}

// The token "spare" has uploaded file 2, which is a copy of the quarantined file 0.
fn copied_state(take file: StoredFile = sample_file()) -> State {
  var state = leaked_state()
  _ = state.add_file(Upload { ..sample_upload(), token: "spare" }, file, time)
  state
}

test "a draft isn't saved once another decision has overtaken it, and a repeat isn't recorded" {
  var state = leaked_state()
  draft = state.draft("live", [:clear(0)]) else panic("the file isn't cleared yet")
  (other, is_done) = each((Decision.set_start(time - 1s), false), (Decision.clear(0), true))
  state.rule_on("live", other)

  (size, saved) = (state.history.size(), state.findings_of("live"))
  expect state.decide("rita", "live", [:clear(0)], draft, time) == is_done
  expect state.history.size() == size and state.findings_of("live") == saved
}

test "a decision catches up with the downloads since its draft" {
  var state = sample_state()
  draft = state.draft("live", [:set_start(time)]) else panic("the leak is new")
  _ = state.record(:download(history.Download { ..sample_download(), token: "spare" }), time)
  built = state.add_file(Upload { ..sample_upload(), token: "spare" }, sample_file(), time)
  expect state.decide("rita", "live", [:set_start(time)], draft, time)
  expect state.is_quarantined(built)
}

test "a decision about one leak stops another's reproduction from counting, or starts it again" {
  var state = copied_state()
  state.rule_on("live", :record_reproduction(0, 2))
  expect not state.is_quarantined(0)
  state.rule_on("spare", :set_start(time))
  expect state.is_quarantined(0)
  state.rule_on("spare", :clear(2))
  expect not state.is_quarantined(0)
  state.rule_on("live", :withdraw_reproduction(0, 2))
  expect state.is_quarantined(0)
}

test "a draft isn't saved once another leak's decision bears on it" {
  var state = copied_state()
  rulings = [ruling_on("live", :record_reproduction(0, 2)), ruling_on("spare", :set_start(time))]
  order = each(0, 1)
  (slow, fast) = (rulings[order], rulings[1 - order])
  draft = state.draft(slow.leak, [slow.decision]) else panic("the decision changes something")
  state.rule_on(fast.leak, fast.decision)
  expect not state.decide("rita", slow.leak, [slow.decision], draft, time)
}

test "no rebuild separates a promotion from its source, even if the clock is set back meanwhile" {
  var state = sample_state()
  by = Upload { token: "spare", machine: "builder", started: time + 2s }
  promoted = state.promote(0, "app", by, time)
  state.rule_on("live", :set_start(time))
  state.rule_on("live", :record_rebuild("builder", time + 1s))
  expect state.is_quarantined(promoted)
}

const job_count = 30_000

// The machine "ci" is wiped after each job, and every second job downloads the leaked file 0. Each
// builds the same bytes under a name that it shares with the next, and "tester" downloads them.
fn runner_state(is_shuffled: Bool) -> State {
  var state = leaked_state(), wipes = List<Moment>(), rng = random.new(1)
  state.tokens.insert("ci", Token { machine: "ci", hash: "4", issued: time })
  for job in 0..job_count {
    (at, by) = (time + 1s * job, Download { ..sample_download(), token: "ci", machine: "ci" })
    if job % 2 == 0 { state.append(:download(by), at) }
    built = state.history.size()
    state.append(:upload(Upload { token: "ci", machine: "ci", started: at }), at)
    state.files.insert(built, StoredFile { ..sample_file(), name: "app{job / 2}", machine: "ci" })
    state.append(:download(Download { ..by, token: "tester", machine: "tester", file: built }), at)
    wipes.push(at + 500ms)
  }

  if is_shuffled { rng.shuffle(edit wipes) }
  findings = Findings { token: "live", since: time, rebuilds: Map.of_pairs([("ci", wipes)]) }
  state.leaks.put("live", tracing.follow(state.history, findings))
  state
}

// A test's steps are limited. Work that grows with the rebuilds for each event, file or pair needs
// billions of comparisons here, which is too many.
test "no kind of decision slows down with the number of rebuilds" {
  var state = runner_state(is_shuffled: each(false, true))
  (first, half) = (3, job_count / 2)
  expect held_count(state) == 1 + half

  pairs = copies.find_pairs(state, error.found(state.leaks.get("live")), "ci")
  decided = pairs.map(pair => Decision.record_reproduction(pair.file, pair.copy_id))
  draft = state.draft("live", decided) else panic("they change something")
  expect state.decide("rita", "live", decided, draft, time) and held_count(state) == 1

  for (decision, held) in [
    (Decision.withdraw_reproduction(first, pairs[0].copy_id), 2),
    (:clear(first), 1),
    (:withdraw_clearance(first), 2),
    (:withdraw_rebuild("ci", time + 2500ms), 4),
    (:record_rebuild("ci", time + 2500ms), 2),
    (:set_start(time + 1s), 0),
  ] {
    state.rule_on("live", decision)
    expect held_count(state) == held
  }
}

fn held_count(state: State) -> Int { reports.summary_of(state, "live").quarantined_files }
