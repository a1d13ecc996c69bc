// Reporting a leak.
import codec
import error
import json { Json }
import sha256
import server/http { Created, Request, Staff }
import server/rules
import server/verbs { Verbs }
import ./history
import ./quarantine
import ./reports { Summary, long_reads }
import ./state { database, State }
import ./suspicion { Findings }
import ./tracing

pub fn add_routes(edit router: http.Router<Text>) {
  // Its body may have a token's secret.
  router.with(
    http.Options { ..long_reads, sensitive: true },
    group => group.write("POST /leaks", report),
  )
}

// Replaces a leak's findings with what `revise` makes of them, and saves their trace in the same
// change. `revise` is given none if the token hasn't been reported yet.
//
// Tracing a long history would hold up every upload and download, so it's done on a snapshot, and
// the change only catches up with the events since then. If another responder has changed the same
// leak in the meantime, this starts again from their findings.
pub fn revise_findings(
  responder: Staff<Text>,
  request: Request,
  id: Str,
  revise: pure fn(Findings?) -> Findings fails error.Error,
) {
  loop {
    (basis, draft) = database.read(request, state => {
      current = state.findings_of(id)
      (copy current, tracing.follow(state.history, revise(current)))
    })

    is_saved = database.change(rules.staff(responder), (state, tx) => {
      if state.findings_of(id) != basis { return false }
      state.revoke(id, tx.now)
      quarantine.save_trace(state.history, edit state.leaks, draft)
      true
    })

    if is_saved { return }
  }
}

// A time in the future would hide a leak, or vouch for a machine in advance.
pub fn past_time(field: Str, time: Moment) -> Moment {
  if time > Clock.now() {
    fail error.with_field(error.bad_request("that time is in the future"), field)
  }

  history.to_recorded_time(time)
}

// `token` is either a token's id or its secret, since the secret is what turns up in a leak.
data NewLeak is Json { token: Text, since: Moment }

fn find_token(state: State, id_or_secret: Str) -> Text {
  if state.tokens.has(id_or_secret) { return id_or_secret }
  hash = codec.hex(sha256.sha256(id_or_secret))
  (id, _) =
    state.tokens.find(it => it.hash, hash) else fail error.not_found("there's no such token")
  id
}

fn report(responder: Staff<Text>, request: Request, new: NewLeak) -> Created<Summary> {
  since = past_time("since", new.since)
  id = find_token(database.state(), new.token)
  revise_findings(responder, request, id, current => {
    findings = current else return Findings { token: id, since }
    if findings.since != since {
      fail error.conflict("that token was reported with another time", code: "already_reported")
    }

    findings
  })

  Created(database.read(request, state => reports.summary_of(state, id)))
}
