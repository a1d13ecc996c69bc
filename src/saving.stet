// Saves the traces that drafting.stet worked out on a snapshot. The store may have moved on since,
// so they have to be for the leaks' present findings, and they catch up with the newer events.
import ./drafting {
  are_exact_and_settled, drafted_findings, findings_at_stake, has_all_at_stake, have_findings,
  is_saved,
}
import ./history { History }
import ./quarantine { Leaks, are_settled, are_traced, saved_findings }
import ./settling { is_settled }
import ./suspicion { Findings }
import ./tracing { Trace, is_exact }
import ./vouching

// Do the leaks have these traces' findings and reproductions, with the other leaks as they were?
spec fn has_saved(after: Leaks, before: Leaks, drafts: Map<Text, Trace>) -> Bool {
  every id: Text {
    match drafts.get(id) {
      some(draft) => after.row(id) is some(leak)
        and leak.findings == draft.findings
        and leak.reproduced == draft.reproduced
      none => identical(after.row(id), before.row(id))
    }
  }
}

// Gives a leak new findings, and saves the traces that were worked out for them when the history
// was `source`. Returns false, and does nothing, if those are for other findings.
pub fn save_traces(
  events: History,
  edit leaks: Leaks,
  id: Str,
  findings: Findings,
  drafts: Map<Text, Trace>,
  source: ProofOnly<History>,
) -> Bool {
  spec starts_valid = are_traced(events, old leaks)
    and are_settled(events, old leaks)
    and history.begins_with(events, source)
    and are_exact_and_settled(source, drafts)

  claim if starts_valid { are_traced(events, leaks) and are_settled(events, leaks) }
  claim if result { leaks.row(id)?.findings == findings } else { identical(leaks, old leaks) }

  // Other leaks' traces may change, but not their findings.
  claim every other: Text {
    other == id
      or identical(leaks.row(other), (old leaks).row(other))
      or (drafts.has(other)
        and leaks.row(other) is some(now)
        and (old leaks).row(other) is some(was)
        and was.findings == now.findings)
  }

  at_stake = findings_at_stake(leaks, id, findings)
  is_current = drafts.all((drafted, draft) => at_stake.get(drafted) == draft.findings)
    and at_stake.all((needed, _) => drafts.has(needed))
  if not is_current { return false }

  prove every _, draft in drafts {
    if starts_valid { is_exact(events, draft, draft.events_seen) }
  } by {
    tracing.stays_exact(source, events, draft)
  }

  save_changed(events, edit leaks, drafts)
  prove every drafted, draft in drafts {
    if leaks.row(drafted) is some(saved) and at_stake.get(drafted) is some(wanted) {
      saved.findings == wanted and wanted == saved.findings
    }
  } by {
    if leaks.row(drafted) is some(saved) and at_stake.get(drafted) is some(wanted) {
      equal_to_the_same(saved.findings, wanted, draft.findings)
    }
  }

  proof if starts_valid {
    saving_settles(source, events, old leaks, leaks, at_stake, drafts)
  }

  true
}

// `==` ignores the order of the findings' sets and maps, so equal findings needn't be identical.
// The prover can't just put one for the other, and needs this as a step of its own.
proof fn equal_to_the_same(a: Findings, b: Findings, common: Findings) {
  require a == common, b == common
  claim a == b and b == a
}

fn save_changed(events: History, edit leaks: Leaks, drafts: Map<Text, Trace>) {
  spec starts_exact = are_traced(events, old leaks)
    and every _, draft in drafts { is_exact(events, draft, draft.events_seen) }

  claim if starts_exact { are_traced(events, leaks) }
  claim has_saved(leaks, old leaks, drafts)

  for id, draft in drafts {
    invariant every other: Text {
      if drafts.get(other) is some(done) and not _rest.has(other) {
        leaks.row(other) is some(leak)
          and leak.findings == done.findings
          and leak.reproduced == done.reproduced
      } else {
        identical(leaks.row(other), (old leaks).row(other))
      }
    }

    if not is_saved(leaks, id, draft.findings, draft.reproduced) {
      save_trace(events, edit leaks, id, draft)
    }
  }
}

// Saves a trace that was worked out from an earlier state of the history.
fn save_trace(events: History, edit leaks: Leaks, id: Str, take draft: Trace) {
  claim if are_traced(events, old leaks) and is_exact(events, draft, draft.events_seen) {
    are_traced(events, leaks)
  }

  claim leaks.differs_only_at(old leaks, id)
  claim leaks.row(id) is some(leak)
    and identical(leak.findings, draft.findings)
    and identical(leak.reproduced, draft.reproduced)

  var leak = draft
  leak.catch_up(events)
  leaks.put(id, leak)
}

// Saving a snapshot's traces leaves every leak with just the reproductions that count.
proof fn saving_settles(
  source: History,
  events: History,
  before: Leaks,
  after: Leaks,
  at_stake: Map<Text, Findings>,
  drafts: Map<Text, Trace>,
) {
  require history.begins_with(events, source),
    are_exact_and_settled(source, drafts),
    have_findings(drafts, at_stake)
  require are_settled(events, before),
    has_all_at_stake(before, at_stake),
    has_saved(after, before, drafts)
  claim are_settled(events, after)

  if not (every id: Text { before.row(id) is none or at_stake.has(id) }) {
    prove every id: Text {
      if after.row(id) is some(leak) {
        leak.findings.reproductions.is_empty() and every file: Int { not leak.reproduced.has(file) }
      }
    }

    return
  }

  (drafted, all) = (drafted_findings(drafts), saved_findings(after))
  prove every id, draft in drafts {
    after.row(id) is some(leak)
      and vouching.says_as_much(leak.findings, draft.findings)
      and vouching.says_as_much(draft.findings, leak.findings)
  }

  prove vouching.all_say_as_much(all, drafted)
  prove vouching.all_say_as_much(drafted, all)
  prove every id, draft in drafts {
    if after.row(id) is some(leak) { is_settled(events, all, leak) }
  } by {
    if after.row(id) is some(leak) {
      settling.stays_settled(source, drafted, draft, events, all, leak)
    }
  }
}
