// What a responder can decide about a leak. Each can be taken back, and none does more if it's
// repeated.
import ./history { Decision, History }
import ./suspicion { Findings, is_suspect }
import ./vouching

spec fn has_rebuild(findings: Findings, machine: Str, time: Moment) -> Bool {
  findings.rebuilds.get(machine) is some(times) and times.has(time)
}

// These four say what some decisions leave. The last one that's about a thing settles it.
spec fn start_after(findings: Findings, decided: [Decision]) -> Moment {
  last = decided.last() else return findings.since
  if last is :set_start(time) { time } else { start_after(findings, decided[..decided.size - 1]) }
}

spec fn is_cleared_after(findings: Findings, decided: [Decision], file: Int) -> Bool {
  last = decided.last() else return findings.cleared.has(file)
  if last == :clear(file) { return true }
  last != :withdraw_clearance(file)
    and is_cleared_after(findings, decided[..decided.size - 1], file)
}

spec fn is_rebuilt_after(
  findings: Findings,
  decided: [Decision],
  machine: Text,
  time: Moment,
) -> Bool {
  last = decided.last() else return has_rebuild(findings, machine, time)
  if last == :record_rebuild(machine, time) { return true }
  last != :withdraw_rebuild(machine, time)
    and is_rebuilt_after(findings, decided[..decided.size - 1], machine, time)
}

spec fn copy_after(findings: Findings, decided: [Decision], file: Int) -> Int? {
  last = decided.last() else return findings.reproductions.get(file)
  earlier = copy_after(findings, decided[..decided.size - 1], file)
  match last {
    :record_reproduction(named, copy_id) if named == file => copy_id
    :withdraw_reproduction(named, copy_id) if named == file and earlier == copy_id => none
    else => earlier
  }
}

fn apply(findings: Findings, decided: [Decision]) -> Findings {
  claim result.token == findings.token
  claim result.since == start_after(findings, decided)
  claim every file: Int {
    result.cleared.has(file) == is_cleared_after(findings, decided, file)
  }

  claim every machine: Text, time: Moment {
    has_rebuild(result, machine, time) == is_rebuilt_after(findings, decided, machine, time)
  }

  claim every file: Int {
    result.reproductions.get(file) == copy_after(findings, decided, file)
  }

  claim every machine, _ in findings.rebuilds { result.rebuilds.has(machine) }

  // In these two cases the rest even keeps its order.
  claim if decided.is_empty() { identical(result, findings) }
  claim if every decision in decided { is_about_a_pair(decision) } {
    identical(result, Findings { ..findings, reproductions: result.reproductions })
  }

  var revised = copy findings
  for done, decision in decided {
    invariant every machine: Text, time: Moment {
      has_rebuild(revised, machine, time)
        == is_rebuilt_after(findings, decided[..done], machine, time)
    }

    apply_apart_from_pairs(edit revised, decision)
  }

  revised.reproductions = pairs_after(findings, decided)
  revised
}

fn apply_apart_from_pairs(edit findings: Findings, decision: Decision) {
  match decision {
    :set_start(time) => findings.since = time
    :clear(file) => findings.cleared.add(file)
    :withdraw_clearance(file) => { _ = findings.cleared.swap_remove(file) }
    :record_rebuild(machine, time) => findings.rebuilds.get_or_insert(machine, []).push_unique(time)
    :withdraw_rebuild(machine, time) => {
      if edit findings.rebuilds.get(machine) is some(times) { times.retain(other => other != time) }
    }
    :record_reproduction(_, _) | :withdraw_reproduction(_, _) => {}
  }
}

fn is_about_a_pair(decision: Decision) -> Bool {
  decision is :record_reproduction(_, _) | :withdraw_reproduction(_, _)
}

// Each edit of a Frozen map may copy it, and a request can have a million decisions. So this copies
// the pairs once, and only if it has to, since a full server may have no room for them.
fn pairs_after(findings: Findings, decided: [Decision]) -> Frozen<Map<Int, Int>> {
  claim every file: Int { result.get(file) == copy_after(findings, decided, file) }
  claim if decided.is_empty() { identical(result, findings.reproductions) }

  if not decided.any(is_about_a_pair) { return findings.reproductions }

  var pairs = copy findings.reproductions.value
  for done, decision in decided {
    invariant every file: Int {
      pairs.get(file) == copy_after(findings, decided[..done], file)
    }

    if decision is :record_reproduction(file, copy_id) { pairs[file] = copy_id }
    if decision is :withdraw_reproduction(file, copy_id) and pairs.get(file) == copy_id {
      _ = pairs.swap_remove(file)
    }
  }

  Frozen.of(pairs)
}

// Returns a leak's findings after some decisions. `current` is none until the leak is reported,
// which only a starting time can do.
pub fn revise(current: Findings?, leak: Str, decided: [Decision]) -> Findings? {
  claim if current is some(findings) { result == some(apply(findings, decided)) }
  claim if current is none { (result is not none) == (decided is [:set_start(_)]) }
  claim if current is none and result is some(new) {
    new.token == leak
      and decided[0] == :set_start(new.since)
      and new.cleared.is_empty()
      and new.rebuilds.is_empty()
      and new.reproductions.is_empty()
  }

  if current is some(findings) { return apply(findings, decided) }
  [:set_start(since)] = decided else return none
  Findings { token: leak, since }
}

// Clearing a file or recording a rebuild never adds a file to the quarantine.
pub proof fn only_shrinks(
  events: History,
  findings: Findings,
  reproduced: Set<Int>,
  decision: Decision,
  file: Int,
) {
  require decision is :clear(_) | :record_rebuild(_, _)
  claim vouching.says_as_much(apply(findings, [decision]), findings)
  claim if is_suspect(events, apply(findings, [decision]), reproduced, file) {
    is_suspect(events, findings, reproduced, file)
  }

  suspicion.findings_only_shrink_it(
    events,
    findings,
    reproduced,
    apply(findings, [decision]),
    reproduced,
    file,
  )
}
