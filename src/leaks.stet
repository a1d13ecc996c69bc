// Reporting a leak, and the decisions that responders make about it afterward.
import codec
import error
import json { Json }
import sha256
import server/http { Created, Request, Staff }
import server/rules
import server/verbs { Verbs }
import ./copies { Pair }
import ./history { Decision }
import ./reports { Summary, long_reads }
import ./state { database, Draft, Machine, State }
import ./suspicion { Findings }
import ./turns

pub fn add_routes(edit router: http.Router<Text>) {
  router.with(long_reads, group => {
    // Its body may have a token's secret.
    group.with(http.Options { sensitive: true }, secret => secret.write("POST /leaks", report))
    group.write("PATCH /leaks/:id", set_start)
    group.write("PUT /leaks/:id/cleared/:file", clear)
    group.write("DELETE /leaks/:id/cleared/:file", withdraw_clearance)
    group.write("POST /leaks/:id/rebuilds", record_rebuild)
    group.write("DELETE /leaks/:id/rebuilds", withdraw_rebuild)
    group.write("POST /leaks/:id/reproductions", record_reproductions)
    group.write("DELETE /leaks/:id/reproductions/:file", withdraw_reproduction)
  })
}

// Makes the decision that `choose` returns. `check` is given the leak's findings, or none if it
// hasn't been reported, and fails if the request doesn't apply to them.
//
// Tracing a long history would hold up every upload and download, so it's drafted on a snapshot,
// and the change only catches up with the events since then.
fn choose_and_decide(
  responder: Staff<Text>,
  request: Request,
  id: Str,
  check: pure fn(Findings?) fails error.Error,
  choose: pure fn(State) -> Decision fails error.Error,
) {
  // However many decisions come at once, each one is only drafted once.
  claim State.draft.calls.size <= 1

  turns.run(id, () => {
    (decision, drafted) = database.read(request, state => {
      check(state.findings_of(id))
      chosen = choose(state)
      (chosen, state.draft(id, [chosen]))
    })

    if drafted is some(draft) { save(responder, id, check, [decision], draft) }
  })
}

// Records some decisions, and saves their traces in the same change.
fn save(
  responder: Staff<Text>,
  id: Str,
  check: pure fn(Findings?) fails error.Error,
  decided: [Decision],
  draft: Draft,
) {
  database.change(rules.staff(responder), (state, tx) => {
    check(state.findings_of(id))
    if not state.decide(tx.user_id, id, decided, draft, tx.now) { fail turns.busy() }
    tx.log_after_commit("{tx.user_id} made a decision about leak {id}")
  })
}

// A time in the future would hide a leak, or vouch for a machine in advance.
fn past_time(field: Str, time: Moment) -> Moment {
  if time > Clock.now() {
    fail error.with_field(error.bad_request("that time is in the future"), field)
  }

  history.to_recorded_time(time)
}

// `token` is either a token's id or its secret, since the secret is what turns up in a leak.
data NewLeak is Json { token: Text, since: Moment }

fn find_token(state: State, id_or_secret: Str) -> Text {
  if state.tokens.has(id_or_secret) { return id_or_secret }
  hash = codec.hex(sha256.sha256(id_or_secret))
  (id, _) =
    state.tokens.find(it => it.hash, hash) else fail error.not_found("there's no such token")
  id
}

fn check_same_start(current: Findings?, since: Moment) {
  if current is some(findings) and findings.since != since {
    fail error.conflict("that token was reported with another time", code: "already_reported")
  }
}

fn report(responder: Staff<Text>, request: Request, new: NewLeak) -> Created<Summary> {
  since = past_time("since", new.since)
  id = find_token(database.state(), new.token)
  choose_and_decide(
    responder,
    request,
    id,
    current => check_same_start(current, since),
    _ => :set_start(since),
  )

  Created(database.read(request, state => reports.summary_of(state, id)))
}

fn decide(responder: Staff<Text>, request: Request, id: Str, decision: Decision) {
  choose_and_decide(responder, request, id, check_reported, _ => decision)
}

fn check_reported(current: Findings?) { _ = error.found(current) }

data NewStart is Json { since: Moment }

fn set_start(responder: Staff<Text>, request: Request, id: Str, new: NewStart) {
  decide(responder, request, id, :set_start(past_time("since", new.since)))
}

// An id that isn't a file yet can't be cleared, or a later upload would be let off unseen.
fn clear(responder: Staff<Text>, request: Request, id: Str, file: Int) {
  if not database.state().files.has(file) { fail error.not_found("there's no such file") }
  decide(responder, request, id, :clear(file))
}

fn withdraw_clearance(responder: Staff<Text>, request: Request, id: Str, file: Int) {
  decide(responder, request, id, :withdraw_clearance(file))
}

data NewRebuild is Json { machine: Machine, at: Moment }

fn record_rebuild(responder: Staff<Text>, request: Request, id: Str, new: NewRebuild) {
  at = past_time("at", new.at)
  if database.state().tokens.count_by(it => it.machine, new.machine) == 0 {
    fail error.not_found("there's no such machine")
  }

  decide(responder, request, id, :record_rebuild(new.machine, at))
}

data OldRebuild is http.Query { machine: Machine, at: Moment }

// A mistyped time gets 404, so that the responder doesn't think that the rebuild is gone.
fn withdraw_rebuild(responder: Staff<Text>, request: Request, id: Str, rebuild: OldRebuild) {
  at = history.to_recorded_time(rebuild.at)
  findings = error.found(database.state().findings_of(id))
  if not (findings.rebuilds.get(rebuild.machine) is some(times) and times.has(at)) {
    fail error.not_found("there's no such rebuild")
  }

  decide(responder, request, id, :withdraw_rebuild(rebuild.machine, at))
}

data NewBuilds is Json { token: Text }
data Reproduced is Json { reproduced: List<Pair> }

fn record_reproductions(
  responder: Staff<Text>,
  request: Request,
  id: Str,
  new: NewBuilds,
) -> Reproduced {
  claim State.draft.calls.size <= 1

  if not database.state().tokens.has(new.token) { fail error.not_found("there's no such token") }
  turns.run_alone(id, () => {
    (pairs, drafted) = database.read(request, state => {
      found = copies.find_pairs(state, error.found(state.leaks.get(id)), new.token)
      draft = state.draft(id, decisions_for(found))
      (found, draft)
    })

    if drafted is some(draft) {
      save(responder, id, check_reported, decisions_for(pairs), draft)
    }

    Reproduced { reproduced: pairs }
  })
}

fn decisions_for(pairs: [Pair]) -> List<Decision> {
  pairs.map(pair => Decision.record_reproduction(pair.file, pair.copy_id))
}

fn withdraw_reproduction(responder: Staff<Text>, request: Request, id: Str, file: Int) {
  choose_and_decide(responder, request, id, check_reported, state => {
    copy_id = error.found(state.findings_of(id)).reproductions.get(file)
      else fail error.not_found("there's no such reproduction")
    :withdraw_reproduction(file, copy_id)
  })
}
