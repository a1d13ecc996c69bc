// The rules that every change has to pass, whichever route makes it. All of them are checked as the
// server runs, and those with a `proved require` are also proved of every route.
part of state

pub State is saved_state.Stored {
  // This stops a request that was already under way when its token was revoked.
  fn check_caller(self, user: saved_state.AppUser, _now: Moment) {
    if user.key_hash is not none and not (@tokens.get(user.id) is some(token) and token.is_live()) {
      fail token_revoked()
    }
  }

  fn rules(before: State, after: State, edit tx: Tx) {
    // A new table won't compile until it's listed here.
    State { tokens, history: events, files, leaks } = after
    is_responder = tx.role == responder_role

    only_responders = tokens.all_changes(before.tokens, (_, _, _) => is_responder)
    tx.guard_rule("only a responder can change a token", only_responders)

    stays_revoked = tokens.all_changes(before.tokens, (_, was, now) => {
      old_token = was else return true
      old_token.is_live()
        and now is some(token)
        and token == Token { ..old_token, revoked: token.revoked }
    })

    kept_tokens =
      tx.keeps_rule("the only change to a token is that it's revoked, once", stays_revoked)
    proved require kept_tokens

    only_appended = events.all_changes(before.history, (number, was, _) => {
      was is none and before.history.size() <= number < events.size()
    })

    kept_history = tx.keeps_rule("the history is only added to, at its end", only_appended)
    proved require kept_history

    in_order = all_new_events(before, after, (number, event) => {
      event.at == max(events.get(number - 1)?.at else tx.now, tx.now)
    })

    kept_times = tx.keeps_rule("an event has its change's time, but times never go back", in_order)
    proved require kept_times

    names_caller = all_new_events(before, after, (_, event) => before.is_by(event, tx.user_id))
    kept_names = tx.keeps_rule("an event names its caller, and a token's machine", names_caller)
    proved require kept_names

    has_role = all_new_events(before, after, (_, event) => match event.action {
      :upload(_) | :download(_) => not is_responder
      :inspection(_) | :ruling(_) => is_responder
    })

    tx.guard_rule(
      "only machines upload and download, and only responders inspect and decide",
      has_role,
    )

    in_range = all_new_events(before, after, (_, event) => match event.action {
      :download(download) => before.has_bytes(download.file, download.span)
      :inspection(inspection) => before.has_bytes(inspection.file, inspection.span)
      :upload(_) | :ruling(_) => true
    })

    tx.guard_rule("a download's range lies inside its file", in_range)

    has_file = all_new_events(before, after, (number, event) => {
      :upload(upload) = event.action else return true
      files.get(number)?.machine == upload.machine
    })

    kept_uploads = tx.keeps_rule("an upload's event comes with its machine's file", has_file)
    proved require kept_uploads

    has_upload = files.all_changes(before.files, (id, was, _) => {
      was is none and not before.history.has(id) and events.get(id)?.action is some(:upload(_))
    })

    kept_files =
      tx.keeps_rule("a file is added along with its upload's event, and never changes", has_upload)
    proved require kept_files

    within_quota = files.all_new_values(
      before.files,
      file => file.machine,
      machine => {
        files.sum_by(it => it.machine, machine) <= max_bytes_per_machine
          and files.count_by(it => it.machine, machine) <= max_files_per_machine
      },
    )

    tx.guard_rule(
      "a machine keeps to its quota",
      within_quota,
      message: "This machine has stored too much.",
    )

    responders_decide = leaks.all_changes(before.leaks, (_, _, _) => is_responder)
    tx.guard_rule("only a responder can change a leak", responders_decide)

    is_revoked = leaks.all_changes(before.leaks, (id, _, _) => tokens.get(id)?.is_live() == false)
    kept_revoked = tx.keeps_rule("a leaked token is revoked", is_revoked)
    proved require kept_revoked

    leaks_stay = leaks.all_changes(before.leaks, (id, _, _) => leaks.has(id))
    kept_leaks = tx.keeps_rule("a leak is never removed", leaks_stay)
    proved require kept_leaks

    // A decision about another leak can change a trace, but not its findings.
    has_decision = leaks.all_changes(before.leaks, (id, was, now) => {
      events.size() > before.history.size()
        and events.get(events.size() - 1)?.action is some(:ruling(ruling))
        and (ruling.leak == id or was?.findings == now?.findings)
    })

    kept_findings = tx.keeps_rule("a change to a leak ends by recording its decision", has_decision)
    proved require kept_findings

    // A change's decisions are about one leak, and are checked together when its last is reached.
    is_carried_out = all_new_events(before, after, (number, event) => {
      :ruling(ruling) = event.action else return true
      if number + 1 < events.size() {
        return events.get(number + 1)?.action is some(:ruling(next)) and next.leak == ruling.leak
      }

      decided = history.decisions_from(events, before.history.size())
      expected = decisions.revise(before.findings_of(ruling.leak), ruling.leak, decided)
      expected is not none and after.findings_of(ruling.leak) == expected
    })

    kept_decisions =
      tx.keeps_rule("a decision changes its leak's findings just as it says", is_carried_out)
    proved require kept_decisions

    // The routes check this first, but the clock could be set back before the change is made.
    is_about_the_past = all_new_events(before, after, (_, event) => {
      :ruling(ruling) = event.action else return true
      match ruling.decision {
        :set_start(time) | :record_rebuild(_, time) => time <= event.at
        :clear(file) => before.files.has(file)
        :withdraw_clearance(_) | :withdraw_rebuild(_, _) => true
        :record_reproduction(_, _) | :withdraw_reproduction(_, _) => true
      }
    })

    tx.guard_rule(
      "a decision is about the past",
      is_about_the_past,
      message: "Nothing can be decided in advance.",
    )

    has_copy = all_new_events(before, after, (_, event) => {
      :ruling(ruling) = event.action else return true
      :record_reproduction(file, copy_id) = ruling.decision else return true
      before.is_copy(file, copy_id)
    })

    tx.guard_rule("a reproduction's copy is a later upload with the same name and hash", has_copy)

    stays_in = events.all_changes(before.history, (_, _, event) => {
      not (event?.action is some(:download(download)) and after.is_quarantined(download.file))
    })

    kept_quarantine = tx.keeps_rule("no machine downloads a quarantined file", stays_in)
    proved require kept_quarantine

    if not tx.skips_proof {
      // Only `State.decide` changes a leak, and it has a claim of its own. A change that
      // isn't `in_range` has been refused above.
      proved require if before.is_valid() and in_range and identical(leaks, before.leaks) {
        after.is_valid()
      }

      // The rule above reads the saved traces. This says the same by the definition of a leak's
      // reach.
      proved require if before.is_valid() { before.lets_nothing_out(after) }
    }
  }
}

// Is every new download of a file that no leak had reached, and by a token that hadn't leaked?
spec fn State.lets_nothing_out(self, after: State) -> Bool {
  every number: Int {
    if @history.row(number) is none
        and after.history.row(number)?.action is some(:download(download)) {
      not quarantine.is_reached(@history, @leaks, download.file)
        and @leaks.row(download.token) is none
    }
  }
}

// Events that are edited or removed have a rule of their own.
inline fn all_new_events(before: State, after: State, rule: fn(Int, Event) -> Bool) -> Bool {
  after.history.all_changes(before.history, (number, _, now) => rule(number, now else return true))
}

// Does the event name this caller? If that's a token, it has to be live and on the event's machine.
fn State.is_by(self, event: Event, caller: Str) -> Bool {
  match event.action {
    :upload(upload) => upload.token == caller and @is_live_on(caller, upload.machine)
    :download(download) => download.token == caller and @is_live_on(caller, download.machine)
    :inspection(inspection) => inspection.responder == caller
    :ruling(ruling) => ruling.responder == caller
  }
}

fn State.is_live_on(self, token_id: Str, machine: Str) -> Bool {
  @tokens.get(token_id) is some(token) and token.revoked is none and token.machine == machine
}

fn State.has_bytes(self, file: Int, span: Span) -> Bool {
  @files.get(file) is some(stored) and span.end <= stored.contents.size
}

fn State.is_copy(self, file: Int, copy_id: Int) -> Bool {
  file < copy_id
    and @files.get(file) is some(first)
    and @files.get(copy_id) is some(later)
    and later.name == first.name
    and later.contents.sha256 == first.contents.sha256
}
