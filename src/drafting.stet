// Works out the traces that a decision would leave, on a snapshot of the store.
//
// A reproduction counts only while no leak holds its copy. So once there are any, a decision about
// one leak can change the others' traces too.
import ./counting
import ./history { History }
import ./quarantine { Leaks, are_traced, has_reproductions, have_no_reproductions }
import ./settling { is_settled }
import ./suspicion { Findings }
import ./tracing { Trace, is_exact }
import ./vouching { counts }

// Returns the findings of each leak whose trace could change when one leak is given new findings,
// as they'd be afterward.
pub fn findings_at_stake(leaks: Leaks, id: Str, take findings: Findings) -> Map<Text, Findings> {
  claim identical(result.get(id), some(findings))
  claim every other, its_findings in result {
    other == id or identical(leaks.row(other)?.findings, some(its_findings))
  }

  claim has_all_at_stake(leaks, result)

  var at_stake = Map<Text, Findings>()
  if has_reproductions(leaks) or not findings.reproductions.is_empty() {
    for row in leaks.all() { at_stake[row.key()] = row.value().findings }
  }

  at_stake[id] = findings
  at_stake
}

// Leaks can only be left out when there are no reproductions, either before or after.
pub spec fn has_all_at_stake(leaks: Leaks, at_stake: Map<Text, Findings>) -> Bool {
  (every id: Text { leaks.row(id) is none or at_stake.has(id) })
    or (have_no_reproductions(leaks)
      and every _, findings in at_stake { findings.reproductions.is_empty() })
}

// Is there a trace for each leak that's at stake, with those findings, and for no other?
pub spec fn have_findings(traces: Map<Text, Trace>, at_stake: Map<Text, Findings>) -> Bool {
  (every id, leak in traces { at_stake.get(id) == leak.findings })
    and every id, _ in at_stake { traces.has(id) }
}

// Is each trace up to date, with just the reproductions that count among these leaks?
pub spec fn are_exact_and_settled(events: History, traces: Map<Text, Trace>) -> Bool {
  every _, leak in traces {
    is_exact(events, leak, events.size())
      and leak.events_seen == events.size()
      and is_settled(events, drafted_findings(traces), leak)
  }
}

pub spec fn drafted_findings(traces: Map<Text, Trace>) -> [Findings] {
  claim every _, leak in traces {
    any findings in result { identical(findings, leak.findings) }
  }

  claim every findings in result {
    any _, leak in traces { identical(findings, leak.findings) }
  }

  traces.entry_list().map(entry => entry.value.findings)
}

// Returns the traces that leaks would have with these findings.
pub fn retrace(events: History, leaks: Leaks, at_stake: Map<Text, Findings>) -> Map<Text, Trace> {
  claim have_findings(result, at_stake)
  claim if are_traced(events, leaks) { are_exact_and_settled(events, result) }

  var traces = trace_fixed_leaks(events, leaks, at_stake)
  trace_reproducing_leaks(events, leaks, at_stake, edit traces)
  settling.check_none_missed(events, traces.values())
  proof if are_traced(events, leaks) { checking_settles(events, traces) }
  traces
}

// Are these the traces of just the leaks that have no reproductions?
spec fn are_of_fixed_leaks(
  events: History,
  leaks: Leaks,
  at_stake: Map<Text, Findings>,
  traces: Map<Text, Trace>,
) -> Bool {
  (every id, leak in traces {
    at_stake.get(id) is some(findings)
      and findings.reproductions.is_empty()
      and leak.reproduced.is_empty()
      and is_trace_of(events, leaks, leak, findings)
  }) and every id, findings in at_stake { traces.has(id) or not findings.reproductions.is_empty() }
}

// A leak with no reproductions is fixed: it holds the same files whichever of the others' count.
fn trace_fixed_leaks(
  events: History,
  leaks: Leaks,
  at_stake: Map<Text, Findings>,
) -> Map<Text, Trace> {
  claim are_of_fixed_leaks(events, leaks, at_stake, result)

  var traces = Map<Text, Trace>()
  no_files = Frozen.of(Set<Int>())
  for id, findings in at_stake {
    invariant every done, leak in traces {
      at_stake.get(done) is some(its)
        and its.reproductions.is_empty()
        and leak.reproduced.is_empty()
        and is_trace_of(events, leaks, leak, its)
    }

    invariant every done, its in at_stake {
      _rest.has(done) or traces.has(done) or not its.reproductions.is_empty()
    }

    if findings.reproductions.is_empty() {
      traces[id] = trace_of(events, leaks, id, findings, no_files)
    }
  }

  traces
}

// Adds the traces of the leaks that have reproductions, once it has found which of those count.
fn trace_reproducing_leaks(
  events: History,
  leaks: Leaks,
  at_stake: Map<Text, Findings>,
  edit traces: Map<Text, Trace>,
) {
  proved require are_of_fixed_leaks(events, leaks, at_stake, traces)
  claim have_findings(traces, at_stake)
  claim if are_traced(events, leaks) { count_none_wrongly(events, traces) }

  ids = at_stake.keys().filter(id => not at_stake[id].reproductions.is_empty())
  (reproducing, fixed) = (ids.map(id => at_stake[id]), traces.values())
  no_files = Frozen.of(Set<Int>())
  counted_before = ids.map(id => leaks.read(id, leak => leak.reproduced) else no_files)
  counted = counting.find_reproduced(events, reproducing, fixed, counted_before)

  spec all = counting.searched_findings(reproducing, fixed)
  prove every _, leak in traces {
    any other in fixed { identical(other, leak) }
  }

  prove if are_traced(events, leaks) {
    every other in fixed {
      is_exact(events, other, events.size()) and other.reproduced.is_empty()
    }
  }

  for i, id in ids {
    invariant every done, leak in traces { at_stake.get(done) == leak.findings }
    invariant if are_traced(events, leaks) {
      every _, leak in traces { is_up_to_date(events, leak) and is_found(events, all, leak) }
    }

    invariant every done, _ in old traces { traces.has(done) }
    invariant every j in 0..i { traces.has(ids[j]) }

    found = trace_of(events, leaks, id, reproducing[i], counted[i])
    prove if are_traced(events, leaks) { is_found(events, all, found) } by {
      prove every file in found.reproduced { counts(events, all, reproducing[i], file) }
      prove any findings in all { identical(findings, reproducing[i]) }
    }

    traces[id] = found
  }

  proof if are_traced(events, leaks) { what_was_found_counts(events, all, traces) }
}

spec fn is_up_to_date(events: History, leak: Trace) -> Bool {
  is_exact(events, leak, events.size())
    and leak.events_seen == events.size()
    and vouching.has_copies_in(events, leak.findings)
}

// Is each trace up to date, with only reproductions that count among these leaks?
spec fn count_none_wrongly(events: History, traces: Map<Text, Trace>) -> Bool {
  every _, leak in traces {
    is_up_to_date(events, leak) and every file in leak.reproduced {
      counts(events, drafted_findings(traces), leak.findings, file)
    }
  }
}

// Is this the trace of a leak that was searched, and does it only have reproductions that count?
spec fn is_found(events: History, searched: [Findings], leak: Trace) -> Bool {
  any findings in searched {
    findings == leak.findings
      and every file in leak.reproduced { counts(events, searched, findings, file) }
  }
}

// The search had the leaks in another order, which makes no difference to what counts.
proof fn what_was_found_counts(events: History, searched: [Findings], traces: Map<Text, Trace>) {
  require every _, leak in traces {
    is_up_to_date(events, leak) and is_found(events, searched, leak)
  }

  claim count_none_wrongly(events, traces)

  all = drafted_findings(traces)
  prove every _, leak in traces {
    any findings in searched { vouching.says_as_much(leak.findings, findings) }
  }

  prove every _, leak in traces {
    every findings in searched {
      every file: Int {
        if findings == leak.findings and counts(events, searched, findings, file) {
          counts(events, all, leak.findings, file)
        }
      }
    }
  } by {
    vouching.keeps_counting(events, searched, findings, all, leak.findings, file)
  }
}

// Traces that count none wrongly, and pass the check for any that were missed, have just those that
// count.
proof fn checking_settles(events: History, traces: Map<Text, Trace>) {
  require count_none_wrongly(events, traces), settling.misses_none(events, traces.values())
  claim are_exact_and_settled(events, traces)

  all = drafted_findings(traces)
  prove every rounds: Int {
    every leak in traces.values() {
      every file: Int {
        if vouching.counts_after(events, all, rounds, leak.findings, file) {
          leak.reproduced.has(file)
        }
      }
    }
  } by {
    settling.has_all_that_count(events, all, traces.values(), rounds)
  }
}

// Does the leak's saved trace already have these findings and counting reproductions?
pub fn is_saved(leaks: Leaks, id: Str, findings: Findings, reproduced: Frozen<Set<Int>>) -> Bool {
  leaks.read(id, leak => leak.findings == findings and leak.reproduced == reproduced) == true
}

spec fn is_trace_of(events: History, leaks: Leaks, leak: Trace, findings: Findings) -> Bool {
  leak.findings == findings
    and leak.events_seen == events.size()
    and if are_traced(events, leaks) { is_exact(events, leak, events.size()) }
}

// Only reads the history if the leak's saved trace won't do.
fn trace_of(
  events: History,
  leaks: Leaks,
  id: Str,
  findings: Findings,
  reproduced: Frozen<Set<Int>>,
) -> Trace {
  claim is_trace_of(events, leaks, result, findings) and result.reproduced == reproduced

  if is_saved(leaks, id, findings, reproduced) and leaks.get(id) is some(saved) {
    return Trace { ..saved, events_seen: events.size() }
  }

  tracing.follow(events, findings, reproduced)
}
