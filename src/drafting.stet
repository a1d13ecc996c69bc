// Works out the traces that a decision would leave, on a snapshot of the store.
//
// A reproduction counts only while no leak holds its copy. So once there are any, a decision about
// one leak can change the others' traces too.
import ./counting { is_settled }
import ./history { History }
import ./quarantine { Leaks, are_traced, has_none, has_reproductions }
import ./suspicion { Findings }
import ./tracing { Trace, is_exact }
import ./vouching { counts }

// Returns the findings of each leak whose trace could change when one leak is given new findings,
// as they'd be afterward.
pub fn findings_at_stake(leaks: Leaks, id: Str, take findings: Findings) -> Map<Text, Findings> {
  claim identical(result.get(id), some(findings))
  claim every other, its_findings in result {
    other == id or identical(leaks.row(other)?.findings, some(its_findings))
  }

  claim has_all_at_stake(leaks, result)

  var at_stake = Map<Text, Findings>()
  if has_reproductions(leaks) or not findings.reproductions.is_empty() {
    for row in leaks.all() { at_stake[row.key()] = row.value().findings }
  }

  at_stake[id] = findings
  at_stake
}

// Leaks can only be left out when there are no reproductions, either before or after.
pub spec fn has_all_at_stake(leaks: Leaks, at_stake: Map<Text, Findings>) -> Bool {
  (every id: Text { leaks.row(id) is none or at_stake.has(id) })
    or (has_none(leaks) and every _, findings in at_stake { findings.reproductions.is_empty() })
}

pub spec fn are_for(traces: Map<Text, Trace>, at_stake: Map<Text, Findings>) -> Bool {
  (every id, leak in traces { at_stake.get(id) == leak.findings })
    and every id, _ in at_stake { traces.has(id) }
}

// Is each trace up to date, with just the reproductions that count among these leaks?
pub spec fn are_right(events: History, traces: Map<Text, Trace>) -> Bool {
  every _, leak in traces {
    is_exact(events, leak, events.size())
      and leak.events_seen == events.size()
      and is_settled(events, findings_of(traces), leak)
  }
}

pub spec fn findings_of(traces: Map<Text, Trace>) -> [Findings] {
  claim every _, leak in traces {
    any findings in result { identical(findings, leak.findings) }
  }

  claim every findings in result {
    any _, leak in traces { identical(findings, leak.findings) }
  }

  traces.entry_list().map(entry => entry.value.findings)
}

// Returns the traces that leaks would have with these findings.
pub fn retrace(events: History, leaks: Leaks, at_stake: Map<Text, Findings>) -> Map<Text, Trace> {
  claim are_for(result, at_stake)
  claim if are_traced(events, leaks) { are_right(events, result) }

  var traces = Map<Text, Trace>()
  nothing = Frozen.of(Set<Int>())
  ids = at_stake.keys().filter(id => not at_stake[id].reproductions.is_empty())
  for id, findings in at_stake {
    invariant every done, leak in traces {
      at_stake.get(done) is some(its)
        and its.reproductions.is_empty()
        and is_trace_of(events, leaks, leak, its, nothing)
    }

    invariant every done, its in at_stake {
      _rest.has(done) or traces.has(done) or not its.reproductions.is_empty()
    }

    if findings.reproductions.is_empty() {
      traces[id] = trace_of(events, leaks, id, findings, nothing)
    }
  }

  spec first = traces
  (vouched, others) = (ids.map(id => at_stake[id]), traces.values())
  saved = ids.map(id => leaks.read(id, leak => leak.reproduced) else nothing)
  reproduced = counting.find_reproduced(events, vouched, others, saved)
  spec searched = counting.findings_of_all(vouched, others)
  prove every _, leak in traces {
    any other in others { identical(other, leak) }
  }

  prove if are_traced(events, leaks) {
    every other in others {
      is_exact(events, other, events.size()) and other.reproduced.is_empty()
    }
  }

  for i, id in ids {
    invariant every done, leak in traces {
      at_stake.get(done) == leak.findings
        and leak.events_seen == events.size()
        and vouching.has_copies_in(events, leak.findings)
    }

    invariant if are_traced(events, leaks) {
      every _, leak in traces {
        is_exact(events, leak, events.size()) and is_found(events, searched, leak)
      }
    }

    invariant every done, _ in first { traces.has(done) }
    invariant every j in 0..i { traces.has(ids[j]) }

    found = trace_of(events, leaks, id, vouched[i], reproduced[i])
    prove if are_traced(events, leaks) { is_found(events, searched, found) } by {
      prove every file in found.reproduced { counts(events, searched, vouched[i], file) }
      prove any findings in searched { identical(findings, vouched[i]) }
    }

    traces[id] = found
  }

  prove every id, _ in at_stake { traces.has(id) }
  counting.check_none_missed(events, traces.values())
  proof if are_traced(events, leaks) { search_is_right(events, searched, traces) }
  traces
}

// Is this the trace of a leak that was searched, and does it only have reproductions that count?
spec fn is_found(events: History, searched: [Findings], leak: Trace) -> Bool {
  any findings in searched {
    findings == leak.findings
      and every file in leak.reproduced { counts(events, searched, findings, file) }
  }
}

proof fn search_is_right(events: History, searched: [Findings], traces: Map<Text, Trace>) {
  require counting.misses_none(events, traces.values()),
    every _, leak in traces { is_found(events, searched, leak) }
  claim every _, leak in traces {
    every file: Int {
      leak.reproduced.has(file) == counts(events, findings_of(traces), leak.findings, file)
    }
  }

  all = findings_of(traces)
  prove every _, leak in traces {
    any findings in searched { vouching.says_as_much(leak.findings, findings) }
  }

  prove every _, leak in traces {
    every findings in searched {
      every file: Int {
        if findings == leak.findings and counts(events, searched, findings, file) {
          counts(events, all, leak.findings, file)
        }
      }
    }
  } by {
    vouching.keeps_counting(events, searched, findings, all, leak.findings, file)
  }

  prove every rounds: Int {
    every leak in traces.values() {
      every file: Int {
        if vouching.counts_after(events, all, rounds, leak.findings, file) {
          leak.reproduced.has(file)
        }
      }
    }
  } by {
    counting.has_all_that_count(events, all, traces.values(), rounds)
  }
}

pub fn is_saved(leaks: Leaks, id: Str, findings: Findings, reproduced: Frozen<Set<Int>>) -> Bool {
  leaks.read(id, leak => leak.findings == findings and leak.reproduced == reproduced) == true
}

spec fn is_trace_of(
  events: History,
  leaks: Leaks,
  leak: Trace,
  findings: Findings,
  reproduced: Frozen<Set<Int>>,
) -> Bool {
  leak.findings == findings
    and leak.reproduced == reproduced
    and leak.events_seen == events.size()
    and if are_traced(events, leaks) { is_exact(events, leak, events.size()) }
}

// Only reads the history if the leak's saved trace won't do.
fn trace_of(
  events: History,
  leaks: Leaks,
  id: Str,
  findings: Findings,
  reproduced: Frozen<Set<Int>>,
) -> Trace {
  claim is_trace_of(events, leaks, result, findings, reproduced)

  if is_saved(leaks, id, findings, reproduced) and leaks.get(id) is some(saved) {
    return Trace { ..saved, events_seen: events.size() }
  }

  tracing.follow(events, findings, reproduced)
}
