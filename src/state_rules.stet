// The rules that every change has to pass, whichever route makes it. All of them are checked as the
// server runs, and those with a `proved require` are also proved of every route.
part of state

pub State is saved_state.Stored {
  // This stops a request that was already under way when its token was revoked.
  fn check_caller(self, user: saved_state.AppUser, _now: Moment) {
    if user.key_hash is not none and not (@tokens.get(user.id) is some(token) and token.is_live()) {
      fail error.new(401, code: "token_revoked")
    }
  }

  fn rules(before: State, after: State, edit tx: Tx) {
    // A new table won't compile until it's listed here.
    State { tokens, history: events, files, leaks } = after
    is_responder = tx.role == responder_role

    only_responders = tokens.all_changes(before.tokens, (_, _, _) => is_responder)
    tx.guard_rule("only a responder can change a token", only_responders)

    stays_revoked = tokens.all_changes(before.tokens, (_, was, now) => {
      old_token = was else return true
      old_token.is_live()
        and now is some(token)
        and token == Token { ..old_token, revoked: token.revoked }
    })

    kept_tokens =
      tx.keeps_rule("the only change to a token is that it's revoked, once", stays_revoked)
    proved require kept_tokens

    only_appended = events.all_changes(before.history, (number, was, _) => {
      was is none and before.history.size() <= number < events.size()
    })

    kept_history = tx.keeps_rule("the history is only added to, at its end", only_appended)
    proved require kept_history

    has_upload = files.all_changes(before.files, (id, was, _) => {
      was is none and not before.history.has(id) and events.get(id)?.action is some(:upload(_))
    })

    kept_files =
      tx.keeps_rule("a file is added along with its upload's event, and never changes", has_upload)
    proved require kept_files

    within_quota = files.all_new_values(
      before.files,
      file => file.machine,
      machine => {
        files.sum_by(it => it.machine, machine) <= max_bytes_per_machine
          and files.count_by(it => it.machine, machine) <= max_files_per_machine
      },
    )

    tx.guard_rule(
      "a machine keeps to its quota",
      within_quota,
      message: "This machine has stored too much.",
    )

    responders_decide = leaks.all_changes(before.leaks, (_, _, _) => is_responder)
    tx.guard_rule("only a responder can change a leak", responders_decide)

    is_revoked = leaks.all_changes(before.leaks, (id, _, _) => tokens.get(id)?.is_live() == false)
    tx.guard_rule("a leaked token is revoked", is_revoked)

    stays_in = events.all_changes(before.history, (_, _, event) => {
      not (event?.action is some(:download(download)) and after.is_quarantined(download.file))
    })

    kept_quarantine = tx.keeps_rule("no machine downloads a quarantined file", stays_in)
    proved require kept_quarantine
  }
}
