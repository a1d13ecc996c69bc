// The stored data. state_rules.stet has the rules that every change to it has to pass.
part state_rules

import error
import server/saved_state { Tx }
import server/store
import ./contents { Contents }
import ./decisions
import ./drafting
import ./history { Decision, Download, Event, History, Ruling, Upload }
import ./quarantine { Leaks }
import ./saving
import ./spans { Span }
import ./suspicion { Findings }
import ./tracing { Trace }

pub const machine_role = 0
pub const responder_role = 1

// These only keep one machine from filling the server.
const max_bytes_per_machine = 1 << 40
const max_files_per_machine = 1_000_000

const machine_name_bytes = ascii_set("abcdefghijklmnopqrstuvwxyz0123456789.-_")

// Each machine has one spelling, so that two of its tokens can't be taken for two machines.
pub type Machine = Text
  where 1 <= it.size <= 253 and it.bytes.all(byte => machine_name_bytes.has(byte)),
    "must be 1 to 253 lower-case letters, digits, dots, hyphens or underscores"

// `hash` is the SHA-256 of the token's secret, in hex. The secret itself isn't stored.
pub data Token { machine: Machine, hash: Text, issued: Moment, revoked: Moment? = none }

pub fn Token.is_live(self) -> Bool { @revoked is none }

pub data TokenIndexes { hash: store.Index<Text>, machine: store.Index<Text> }

pub TokenIndexes is store.Indexes<Text, Token> {
  fn add_keys(edit self, _id: Text, token: Token) {
    @hash.add_unique(token.hash)
    @machine.add(token.machine)
  }
}

pub type FileName = Text
  where 1 <= it.size <= 1024 and it.chars.all(char => not char.is_unsafe_to_print()),
    "must be 1 to 1,024 bytes, with no control characters"

pub data StoredFile { name: FileName, machine: Text, contents: Contents }

pub data FileIndexes { name: store.Index<Text>, machine: store.Index<Text> }

pub FileIndexes is store.Indexes<Int, StoredFile> {
  fn add_keys(edit self, _id: Int, file: StoredFile) {
    @name.add(file.name)
    @machine.add_amount(file.machine, file.contents.size)
  }
}

pub type State {
  pub tokens: store.Table<Text, Token, store.InMemory, TokenIndexes> = store.Table(),
  pub readonly history: History = store.Table(),
  pub readonly files: store.Table<Int, StoredFile, store.InMemory, FileIndexes> = store.Table(),
  // `max_history` has the store count this table's edits, for `quarantine_version`.
  pub readonly leaks: Leaks = store.Table(max_history: 1),
}

// What's true of the saved data between changes. `State.rules` and `State.decide` prove that it
// stays true.
pub spec fn State.is_valid(self) -> Bool {
  quarantine.are_traced(@history, @leaks)
    and quarantine.are_settled(@history, @leaks)
    and @leaks_are_revoked()
    and @ranges_are_in_files()
}

spec fn State.leaks_are_revoked(self) -> Bool {
  every id: Text {
    if @leaks.row(id) is some(leak) {
      leak.findings.token == id and @tokens.row(id) is some(token) and token.revoked is not none
    }
  }
}

spec fn State.ranges_are_in_files(self) -> Bool {
  every number: Int {
    if @history.row(number)?.action is some(:download(download)) {
      @files.row(download.file) is some(file) and download.span.end <= file.contents.size
    }
  }
}

pub proof fn a_new_store_is_valid() { claim State {}.is_valid() }

pub State is store.Tables

pub const database = saved_state.Database<State>.new()

pub fn State.machine_of(self, token_id: Str) -> Text {
  @tokens.get(token_id)?.machine else panic("tokens are never removed")
}

// Returns the ids of a machine's tokens that aren't revoked, sorted.
pub fn State.live_tokens_of(self, machine: Str) -> List<Text> {
  claim result.is_sorted()
  claim every id: Text {
    result.has(id)
      == (@tokens.row(id) is some(token) and token.machine == machine and token.revoked is none)
  }

  @tokens
    .all_with_key(it => it.machine, machine)
    .keys()
    .filter(id => @tokens.get(id)?.is_live() == true)
}

fn token_revoked() -> error.Error { error.new(401, code: "token_revoked") }

// Returns the machine that a caller's uploads and downloads are traced to. Fails with 403 for a
// responder, who has none.
pub fn State.machine_of_caller(self, caller: Str) -> Text {
  token = @tokens.get(caller) else fail error.forbidden("only a machine can do this")
  if not token.is_live() { fail token_revoked() }
  token.machine
}

// Fails with 404 if there's no such token. One that's already revoked keeps its time.
pub fn State.revoke(edit self, token_id: Str, now: Moment) {
  token = error.found(@tokens.get(token_id))
  if token.is_live() { @tokens.put(token_id, Token { ..token, revoked: now }) }
}

pub fn State.findings_of(self, leak: Str) -> Findings? { @leaks.get(leak)?.findings }

// Returns a leak's findings after some decisions, or none if they would change nothing.
fn State.findings_after(self, leak: Str, decided: [Decision]) -> Findings? {
  current = @findings_of(leak)
  revised = decisions.revise(current, leak, decided)
  if revised == current { none } else { revised }
}

pub fn State.is_quarantined(self, file: Int) -> Bool { quarantine.holds(@history, @leaks, file) }

// While this stays the same, no stored file enters the quarantine, since that takes a decision, and
// each one edits its own leak, if no other.
pub fn State.quarantine_version(self) -> Int { @leaks.watch_position() }

pub fn in_quarantine() -> error.Error {
  error.new(423, "this file is in quarantine", code: "quarantined")
}

// Adds an event to the history, and returns its number. Fails with 423 if it's a machine's download
// of a quarantined file.
pub fn State.record(edit self, take action: history.Action, now: Moment) -> Int {
  quarantine.admit(edit @history, @leaks, now, action) else fail in_quarantine()
}

// Returns the file's id.
pub fn State.add_file(edit self, take upload: Upload, take file: StoredFile, now: Moment) -> Int {
  id = @record(:upload(upload), now)
  @files.insert(id, file)
  id
}

// Returns the file that this one was promoted from, or none if it was sent. Only a promotion shares
// another file's stored bytes, and the event before it names that file.
pub fn State.source_of(self, file: Int) -> Int? {
  claim if result is some(source) {
    source < file
      and @files.row(source) is some(first)
      and @files.row(file) is some(later)
      and first.contents == later.contents
  }

  if file <= 0 { return none }
  some(:download(download)) = @history.get(file - 1)?.action else return none
  is_shared = (try @files.get(file)).contents == (try @files.get(download.file)).contents
  if is_shared and download.file < file { download.file } else { none }
}

// Adds a file that shares its source's stored bytes, and returns its id. Fails with 404 if there's
// no such source, and with 423 if it's quarantined.
pub fn State.promote(edit self, source: Int, take name: FileName, by: Upload, now: Moment) -> Int {
  claim if succeeds {
    (old @files).row(source) is some(original)
      and (old @files).row(result) is none
      and @files.row(result)
        == StoredFile { name, machine: by.machine, contents: original.contents }
  }

  // Even if it fails, every file that there was stays as it was.
  claim every id: Int {
    if (old @files).row(id) is not none { @files.row(id) == (old @files).row(id) }
  }

  claim if succeeds {
    history.is_promotion(@history, source, result) and not @is_quarantined(source)
  }

  claim if succeeds { @source_of(result) == source }
  claim if succeeds {
    history.begins_with(@history, old @history)
      and result == (old @history).size() + 1
      and @history.size() == result + 1
  }

  claim if (old self).is_valid() {
    succeeds
      == ((old @files).row(source) is not none
        and not quarantine.is_reached(old @history, @leaks, source))
  }

  contents = error.found(@files.get(source)).contents

  // No bytes travel, but this is the record by which a leak is followed to the new file.
  span = Span { start: 0, end: 0 }
  _ = @record(:download(Download { token: by.token, machine: by.machine, file: source, span }), now)

  // If the clock has been set back, a later start would leave room for a rebuild between the two.
  upload = Upload { ..by, started: min(by.started, now) }
  id = @add_file(upload, StoredFile { name, machine: by.machine, contents }, now)
  proof quarantine.holds_alike(old @history, @history, @leaks, source)
  id
}

// The leaks' new traces, worked out on a snapshot of the store whose history was `source`. Some are
// the snapshot's saved traces, so it matters whether those were up to date.
pub type Draft { traces: Map<Text, Trace>, source: ProofOnly<History>, was_traced: ProofOnly<Bool> }
  claim if @was_traced { drafting.are_exact_and_settled(@source, @traces) }

// Was the draft made from an earlier state, whose traces were up to date?
spec fn Draft.is_from_before(self, state: State) -> Bool {
  @was_traced and history.begins_with(state.history, @source)
}

// Traces the leaks as they would be after some decisions about one, or returns none if those would
// change nothing.
pub fn State.draft(self, leak: Str, decided: [Decision]) -> Draft? {
  claim if result is some(draft) { identical(draft.source, @history) }
  claim if @is_valid() and result is some(draft) { draft.is_from_before(self) }

  findings = try @findings_after(leak, decided)
  at_stake = drafting.findings_at_stake(@leaks, leak, findings)
  Draft {
    traces: drafting.retrace(@history, @leaks, at_stake),
    source: proof_only(@history),
    was_traced: proof_only(quarantine.are_traced(@history, @leaks)),
  }
}

// Records decisions about a leak and carries them out, unless they would change nothing. Returns
// false, and does nothing, if the draft is for other findings.
pub fn State.decide(
  edit self,
  responder: Str,
  leak: Str,
  decided: [Decision],
  draft: Draft,
  now: Moment,
) -> Bool {
  // A snapshot is an earlier state, and the history is only added to. But the store has no claim
  // that ties a snapshot to a later change, so a proof of the route can't know that.
  claim if succeeds and (old self).is_valid() and draft.is_from_before(old self) { @is_valid() }

  // A responder is told that it's done only if it is.
  claim if succeeds and result {
    @findings_of(leak) == decisions.revise((old self).findings_of(leak), leak, decided)
  }

  findings = @findings_after(leak, decided) else return true
  if not saving.save_traces(@history, edit @leaks, leak, findings, draft.traces, draft.source) {
    return false
  }

  @revoke(leak, now)
  if draft.traces.any((id, _) => @tokens.get(id)?.is_live() != false) {
    panic("a leaked token is revoked")
  }

  @record_decisions(responder, leak, decided, now)
  true
}

fn State.record_decisions(edit self, responder: Str, leak: Str, decided: [Decision], now: Moment) {
  claim succeeds and identical(self, State { ..old self, history: @history })
  claim if (old self).is_valid() { @is_valid() }
  claim has_recorded(@history, old @history, responder, leak, decided, now)
  claim history.decisions_from(@history, (old @history).size()) == decided

  for decision in decided {
    invariant if (old self).is_valid() { @is_valid() }

    _ = @record(:ruling(Ruling { responder, leak, decision }), now)
  }
}

// Does `after` only differ from `before` by an event for each of these decisions?
spec fn has_recorded(
  after: History,
  before: History,
  responder: Str,
  leak: Str,
  decided: [Decision],
  now: Moment,
) -> Bool {
  after.size() == before.size() + decided.size and every number: Int {
    if before.size() <= number < after.size() {
      before.row(number) is none
        and after.row(number) is some(event)
        and event.at == max(after.row(number - 1)?.at else now, now)
        and event.action is :ruling(ruling)
        and ruling.responder == responder
        and ruling.leak == leak
        and ruling.decision == decided[number - before.size()]
    } else {
      after.row(number) == before.row(number)
    }
  }
}
