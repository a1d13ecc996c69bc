// What a responder can decide about a leak. Each can be taken back, and none does more if it's
// repeated.
import ./history { Decision, History }
import ./suspicion { Findings, is_suspect }
import ./vouching

spec fn has_rebuild(findings: Findings, machine: Str, time: Moment) -> Bool {
  findings.rebuilds.get(machine) is some(times) and times.has(time)
}

pub fn apply(take findings: Findings, decision: Decision) -> Findings {
  claim result.token == findings.token
  claim result.since == if decision is :set_start(time) { time } else { findings.since }
  claim every file: Int {
    result.cleared.has(file)
      == (decision == :clear(file)
        or (findings.cleared.has(file) and decision != :withdraw_clearance(file)))
  }

  claim every machine: Text, time: Moment {
    has_rebuild(result, machine, time)
      == (decision == :record_rebuild(machine, time)
        or (has_rebuild(findings, machine, time) and decision != :withdraw_rebuild(machine, time)))
  }

  claim every file: Int, copy_id: Int {
    (result.reproductions.get(file) == copy_id) == match decision {
      :record_reproduction(recorded, new) if recorded == file => new == copy_id
      else => findings.reproductions.get(file) == copy_id
        and decision != :withdraw_reproduction(file, copy_id)
    }
  }

  var revised = findings
  match decision {
    :set_start(time) => revised.since = time
    :clear(file) => revised.cleared.add(file)
    :withdraw_clearance(file) => { _ = revised.cleared.swap_remove(file) }
    :record_rebuild(machine, time) => revised.rebuilds.get_or_insert(machine, []).push_unique(time)
    :withdraw_rebuild(machine, time) => {
      if edit revised.rebuilds.get(machine) is some(times) { times.retain(other => other != time) }
    }
    :record_reproduction(file, copy_id) =>
      revised.reproductions.edit_value(pairs => { pairs[file] = copy_id })
    :withdraw_reproduction(file, copy_id) => {
      if revised.reproductions.get(file) == copy_id {
        _ = revised.reproductions.edit_value(pairs => pairs.swap_remove(file))
      }
    }
  }

  revised
}

// Does each file that these decisions name have a copy that they give it, with nothing else
// changed?
spec fn has_reproduced(after: Findings, before: Findings, decided: [Decision]) -> Bool {
  identical(after, Findings { ..before, reproductions: after.reproductions }) and every file: Int {
    if any decision in decided { decision is :record_reproduction(named, _) and named == file } {
      after.reproductions.get(file) is some(copy_id)
        and decided.has(:record_reproduction(file, copy_id))
    } else {
      after.reproductions.get(file) == before.reproductions.get(file)
    }
  }
}

fn apply_all(findings: Findings, decided: [Decision]) -> Findings {
  claim result.token == findings.token
  claim if decided.is_empty() { identical(result, findings) }
  claim if decided is [only] { identical(result, apply(findings, only)) }
  claim if every decision in decided { decision is :record_reproduction(_, _) } {
    has_reproduced(result, findings, decided)
  }

  if decided.size > 1 and decided.all(decision => decision is :record_reproduction(_, _)) {
    return record_reproductions(findings, decided)
  }

  var revised = copy findings
  for done, decision in decided {
    invariant revised.token == findings.token
    invariant if done == 0 { identical(revised, findings) }
    invariant if done == 1 { identical(revised, apply(findings, decided[0])) }

    revised = apply(revised, decision)
  }

  revised
}

// A request can have a million of these, and `apply` would copy the leak's pairs for each.
fn record_reproductions(findings: Findings, decided: [Decision]) -> Findings {
  claim has_reproduced(result, findings, decided)

  var pairs = copy findings.reproductions.value
  for decision in decided {
    if decision is :record_reproduction(file, copy_id) { pairs[file] = copy_id }
  }

  Findings { ..findings, reproductions: Frozen.of(pairs) }
}

// Returns a leak's findings after some decisions. `current` is none until the leak is reported,
// which only a starting time can do.
pub fn revise(current: Findings?, leak: Str, decided: [Decision]) -> Findings? {
  claim if current is some(findings) { result == some(apply_all(findings, decided)) }
  claim if current is none { (result is not none) == (decided is [:set_start(_)]) }
  claim if current is none and result is some(new) {
    new.token == leak
      and decided[0] == :set_start(new.since)
      and new.cleared.is_empty()
      and new.rebuilds.is_empty()
      and new.reproductions.is_empty()
  }

  if current is some(findings) { return apply_all(findings, decided) }
  [:set_start(since)] = decided else return none
  Findings { token: leak, since }
}

// Clearing a file or recording a rebuild never adds a file to the quarantine.
pub proof fn only_shrinks(
  events: History,
  findings: Findings,
  reproduced: Set<Int>,
  decision: Decision,
  file: Int,
) {
  require decision is :clear(_) | :record_rebuild(_, _)
  claim vouching.says_as_much(apply(findings, decision), findings)
  claim if is_suspect(events, apply(findings, decision), reproduced, file) {
    is_suspect(events, findings, reproduced, file)
  }

  suspicion.findings_only_shrink_it(
    events,
    findings,
    reproduced,
    apply(findings, decision),
    reproduced,
    file,
  )
}
