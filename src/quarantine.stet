// The quarantine is every file that some leak has reached. A leak is traced when responders change
// its findings. Uploads and downloads don't need to touch the trace, since a suspect file can't be
// downloaded, and so no more machines become suspect.
//
// A reproduction counts only while no leak holds its copy. So once there are any, a decision about
// one leak can change the others' traces too.
import server/store
import ./counting { is_settled }
import ./history { Action, History }
import ./suspicion { Findings, is_suspect }
import ./tracing { Trace, is_exact }
import ./vouching { counts }

// A leak's key is the id of its token.
pub type Leaks = store.Table<Text, Trace, store.InMemory, LeakIndexes>

pub data LeakIndexes { has_reproductions: store.Index<Bool> }

pub LeakIndexes is store.Indexes<Text, Trace> {
  fn add_keys(edit self, _id: Text, leak: Trace) {
    @has_reproductions.add(not leak.findings.reproductions.is_empty())
  }
}

pub fn has_reproductions(leaks: Leaks) -> Bool {
  claim result or has_none(leaks)

  leaks.count_by(it => it.has_reproductions, true) > 0
}

pub spec fn are_traced(events: History, leaks: Leaks) -> Bool {
  every id: Text {
    if leaks.row(id) is some(leak) { is_exact(events, leak, events.size()) }
  }
}

pub spec fn findings_in(leaks: Leaks) -> [Findings] {
  claim every id: Text {
    if leaks.row(id) is some(leak) {
      any findings in result { identical(findings, leak.findings) }
    }
  }

  claim every findings in result {
    any id: Text {
      leaks.row(id) is some(leak) and identical(findings, leak.findings)
    }
  }

  leaks.entries().map(entry => entry.1.findings)
}

// Does each leak's trace have just the reproductions that count?
pub spec fn are_settled(events: History, leaks: Leaks) -> Bool {
  every id: Text {
    if leaks.row(id) is some(leak) { is_settled(events, findings_in(leaks), leak) }
  }
}

pub spec fn is_reached(events: History, leaks: Leaks, file: Int) -> Bool {
  any id: Text {
    leaks.row(id) is some(leak) and is_suspect(events, leak.findings, leak.reproduced, file)
  }
}

pub proof fn a_new_store_is_traced(events: History, leaks: Leaks) {
  require leaks.size() == 0
  claim are_traced(events, leaks) and are_settled(events, leaks)
}

// A reproduction frees a file only while no leak holds its copy.
pub proof fn only_free_copies_count(events: History, leaks: Leaks, id: Text, file: Int) {
  require are_settled(events, leaks)
  claim if leaks.row(id) is some(leak) and leak.reproduced.has(file) {
    leak.findings.reproductions.get(file) is some(copy_id)
      and not is_reached(events, leaks, copy_id)
  }

  all = findings_in(leaks)
  copy_id = leaks.row(id)?.findings.reproductions.get(file) else return
  prove every rounds: Int, other: Text {
    if leaks.row(other) is some(holder)
        and is_suspect(events, holder.findings, holder.reproduced, copy_id) {
      vouching.is_held_after(events, all, rounds, holder.findings, copy_id)
    }
  } by {
    if leaks.row(other) is some(holder) {
      vouching.suspects_are_held(events, all, rounds, holder.findings, holder.reproduced, copy_id)
    }
  }
}

// More clearances, rebuilds or reproductions under one leak never make any leak hold another file.
pub proof fn saying_more_only_frees(
  events: History,
  before: Leaks,
  after: Leaks,
  id: Text,
  file: Int,
) {
  require are_settled(events, before), are_settled(events, after)
  require every other: Text {
    if after.row(other) is some(now) {
      before.row(other) is some(was) and vouching.says_as_much(now.findings, was.findings)
    }
  }

  claim if after.row(id) is some(now) and is_suspect(events, now.findings, now.reproduced, file) {
    before.row(id) is some(was) and is_suspect(events, was.findings, was.reproduced, file)
  }

  was = before.row(id) else return
  now = after.row(id) else return
  prove every kept in was.reproduced { now.reproduced.has(kept) } by {
    vouching.keeps_counting(
      events,
      findings_in(before),
      was.findings,
      findings_in(after),
      now.findings,
      kept,
    )
  }

  suspicion.findings_only_shrink_it(
    events, was.findings, was.reproduced, now.findings, now.reproduced, file,
  )
}

pub fn holds(events: History, leaks: Leaks, file: Int) -> Bool {
  claim if are_traced(events, leaks) and file < events.size() {
    result == is_reached(events, leaks, file)
  }

  claim result == any id: Text { leaks.row(id) is some(leak) and leak.holds(events, file) }

  // This runs for every download, and a walk's `value()` would copy each trace.
  for id in leaks.all().keys() {
    if leaks.read(id, leak => leak.holds(events, file)) == true { return true }
  }

  false
}

// Whether a file is held rests on the traces and on its own event, and on no other.
pub proof fn holds_alike(before: History, after: History, leaks: Leaks, file: Int) {
  require before.row(file) == after.row(file)
  claim holds(before, leaks, file) == holds(after, leaks, file)
}

// Adds an event to the history and returns its number, unless it's a machine's download of a
// quarantined file.
pub fn admit(edit events: History, leaks: Leaks, now: Moment, take action: Action) -> Int? {
  claim if are_traced(old events, leaks) { are_traced(events, leaks) }
  claim if are_settled(old events, leaks) { are_settled(events, leaks) }
  claim if are_traced(old events, leaks) {
    (result is none)
      == (action is :download(download) and is_reached(old events, leaks, download.file))
  }

  claim if result is some(number) {
    events.row(number)?.action == action
  } else {
    identical(events, old events)
  }

  if action is :download(download) {
    if download.file >= events.size() { panic("a file is uploaded before it's downloaded") }
    if holds(events, leaks, download.file) { return none }
  }

  spec before = events
  number = history.record(edit events, now, action)
  proof if are_traced(before, leaks) { stays_traced(before, events, leaks) }
  proof if are_settled(before, leaks) { stays_settled(before, events, leaks) }
  number
}

proof fn stays_traced(before: History, after: History, leaks: Leaks) {
  require are_traced(before, leaks), after.size() == before.size() + 1
  require every number: Int {
    if number < before.size() { before.row(number) == after.row(number) }
  }

  require suspicion.file_fetched(after, before.size()) < 0
    or not is_reached(before, leaks, suspicion.file_fetched(after, before.size()))
  claim are_traced(after, leaks)

  file = suspicion.file_fetched(after, before.size())
  prove every id: Text {
    if leaks.row(id) is some(leak) { is_exact(after, leak, after.size()) }
  } by {
    if leaks.row(id) is some(leak) {
      tracing.stays_exact(before, after, leak)
      if file < before.size() {
        suspicion.later_events_dont_matter(before, after, leak.findings, leak.reproduced, file)
      }
    }
  }
}

proof fn stays_settled(before: History, after: History, leaks: Leaks) {
  require are_settled(before, leaks), history.begins_with(after, before)
  claim are_settled(after, leaks)

  all = findings_in(leaks)
  prove every id: Text {
    if leaks.row(id) is some(leak) { is_settled(after, all, leak) }
  } by {
    if leaks.row(id) is some(leak) { counting.stays_settled(before, all, leak, after, all, leak) }
  }
}

// Returns the findings of each leak whose trace could change when one leak is given new findings,
// as they'd be afterward.
pub fn findings_at_stake(leaks: Leaks, id: Str, take findings: Findings) -> Map<Text, Findings> {
  claim identical(result.get(id), some(findings))
  claim every other, its_findings in result {
    other == id or identical(leaks.row(other)?.findings, some(its_findings))
  }

  claim has_all_at_stake(leaks, result)

  var at_stake = Map<Text, Findings>()
  if has_reproductions(leaks) or not findings.reproductions.is_empty() {
    for row in leaks.all() { at_stake[row.key()] = row.value().findings }
  }

  at_stake[id] = findings
  at_stake
}

// Leaks can only be left out when there are no reproductions, either before or after.
spec fn has_all_at_stake(leaks: Leaks, at_stake: Map<Text, Findings>) -> Bool {
  (every id: Text { leaks.row(id) is none or at_stake.has(id) })
    or (has_none(leaks) and every _, findings in at_stake { findings.reproductions.is_empty() })
}

spec fn has_none(leaks: Leaks) -> Bool {
  every id: Text {
    if leaks.row(id) is some(leak) { leak.findings.reproductions.is_empty() }
  }
}

spec fn are_for(traces: Map<Text, Trace>, at_stake: Map<Text, Findings>) -> Bool {
  (every id, leak in traces { at_stake.get(id) == leak.findings })
    and every id, _ in at_stake { traces.has(id) }
}

// Is each trace up to date, with just the reproductions that count among these leaks?
pub spec fn are_right(events: History, traces: Map<Text, Trace>) -> Bool {
  every _, leak in traces {
    is_exact(events, leak, events.size())
      and leak.events_seen == events.size()
      and is_settled(events, findings_of(traces), leak)
  }
}

spec fn findings_of(traces: Map<Text, Trace>) -> [Findings] {
  claim every _, leak in traces {
    any findings in result { identical(findings, leak.findings) }
  }

  claim every findings in result {
    any _, leak in traces { identical(findings, leak.findings) }
  }

  traces.entry_list().map(entry => entry.value.findings)
}

// Returns the traces that leaks would have with these findings.
pub fn retrace(events: History, leaks: Leaks, at_stake: Map<Text, Findings>) -> Map<Text, Trace> {
  claim are_for(result, at_stake)
  claim if are_traced(events, leaks) { are_right(events, result) }

  var traces = Map<Text, Trace>()
  nothing = Frozen.of(Set<Int>())
  ids = at_stake.keys().filter(id => not at_stake[id].reproductions.is_empty())
  for id, findings in at_stake {
    invariant every done, leak in traces {
      at_stake.get(done) is some(its)
        and its.reproductions.is_empty()
        and is_trace_of(events, leaks, leak, its, nothing)
    }

    invariant every done, its in at_stake {
      _rest.has(done) or traces.has(done) or not its.reproductions.is_empty()
    }

    if findings.reproductions.is_empty() {
      traces[id] = trace_of(events, leaks, id, findings, nothing)
    }
  }

  spec first = traces
  (vouched, others) = (ids.map(id => at_stake[id]), traces.values())
  saved = ids.map(id => leaks.read(id, leak => leak.reproduced) else nothing)
  reproduced = counting.find_reproduced(events, vouched, others, saved)
  spec searched = counting.findings_of_all(vouched, others)
  prove every _, leak in traces {
    any other in others { identical(other, leak) }
  }

  prove if are_traced(events, leaks) {
    every other in others {
      is_exact(events, other, events.size()) and other.reproduced.is_empty()
    }
  }

  for i, id in ids {
    invariant every done, leak in traces {
      at_stake.get(done) == leak.findings
        and leak.events_seen == events.size()
        and vouching.has_copies_in(events, leak.findings)
    }

    invariant if are_traced(events, leaks) {
      every _, leak in traces {
        is_exact(events, leak, events.size()) and is_found(events, searched, leak)
      }
    }

    invariant every done, _ in first { traces.has(done) }
    invariant every j in 0..i { traces.has(ids[j]) }

    found = trace_of(events, leaks, id, vouched[i], reproduced[i])
    prove if are_traced(events, leaks) { is_found(events, searched, found) } by {
      prove every file in found.reproduced { counts(events, searched, vouched[i], file) }
      prove any findings in searched { identical(findings, vouched[i]) }
    }

    traces[id] = found
  }

  prove every id, _ in at_stake { traces.has(id) }
  counting.check_none_missed(events, traces.values())
  proof if are_traced(events, leaks) { search_is_right(events, searched, traces) }
  traces
}

// Is this the trace of a leak that was searched, and does it only have reproductions that count?
spec fn is_found(events: History, searched: [Findings], leak: Trace) -> Bool {
  any findings in searched {
    findings == leak.findings
      and every file in leak.reproduced { counts(events, searched, findings, file) }
  }
}

proof fn search_is_right(events: History, searched: [Findings], traces: Map<Text, Trace>) {
  require counting.misses_none(events, traces.values()),
    every _, leak in traces { is_found(events, searched, leak) }
  claim every _, leak in traces {
    every file: Int {
      leak.reproduced.has(file) == counts(events, findings_of(traces), leak.findings, file)
    }
  }

  all = findings_of(traces)
  prove every _, leak in traces {
    any findings in searched { vouching.says_as_much(leak.findings, findings) }
  }

  prove every _, leak in traces {
    every findings in searched {
      every file: Int {
        if findings == leak.findings and counts(events, searched, findings, file) {
          counts(events, all, leak.findings, file)
        }
      }
    }
  } by {
    vouching.keeps_counting(events, searched, findings, all, leak.findings, file)
  }

  prove every rounds: Int {
    every leak in traces.values() {
      every file: Int {
        if vouching.counts_after(events, all, rounds, leak.findings, file) {
          leak.reproduced.has(file)
        }
      }
    }
  } by {
    counting.has_all_that_count(events, all, traces.values(), rounds)
  }
}

fn is_saved(leaks: Leaks, id: Str, findings: Findings, reproduced: Frozen<Set<Int>>) -> Bool {
  leaks.read(id, leak => leak.findings == findings and leak.reproduced == reproduced) == true
}

spec fn is_trace_of(
  events: History,
  leaks: Leaks,
  leak: Trace,
  findings: Findings,
  reproduced: Frozen<Set<Int>>,
) -> Bool {
  leak.findings == findings
    and leak.reproduced == reproduced
    and leak.events_seen == events.size()
    and if are_traced(events, leaks) { is_exact(events, leak, events.size()) }
}

// Only reads the history if the leak's saved trace won't do.
fn trace_of(
  events: History,
  leaks: Leaks,
  id: Str,
  findings: Findings,
  reproduced: Frozen<Set<Int>>,
) -> Trace {
  claim is_trace_of(events, leaks, result, findings, reproduced)

  if is_saved(leaks, id, findings, reproduced) and leaks.get(id) is some(saved) {
    return Trace { ..saved, events_seen: events.size() }
  }

  tracing.follow(events, findings, reproduced)
}

// Do the leaks have these traces' findings and reproductions, with the other leaks as they were?
spec fn has_saved(after: Leaks, before: Leaks, drafts: Map<Text, Trace>) -> Bool {
  every id: Text {
    match drafts.get(id) {
      some(draft) => after.row(id) is some(leak)
        and leak.findings == draft.findings
        and leak.reproduced == draft.reproduced
      none => identical(after.row(id), before.row(id))
    }
  }
}

// Gives a leak new findings, and saves the traces that were worked out for them when the history
// was `source`. Returns false, and does nothing, if those are for other findings.
pub fn save_traces(
  events: History,
  edit leaks: Leaks,
  id: Str,
  findings: Findings,
  drafts: Map<Text, Trace>,
  source: ProofOnly<History>,
) -> Bool {
  spec is_usable = are_traced(events, old leaks)
    and are_settled(events, old leaks)
    and history.begins_with(events, source)
    and are_right(source, drafts)

  claim if is_usable { are_traced(events, leaks) and are_settled(events, leaks) }
  claim if result { leaks.row(id)?.findings == findings } else { identical(leaks, old leaks) }

  // Other leaks' traces may change, but not their findings.
  claim every other: Text {
    other == id
      or identical(leaks.row(other), (old leaks).row(other))
      or (drafts.has(other)
        and leaks.row(other) is some(now)
        and (old leaks).row(other) is some(was)
        and was.findings == now.findings)
  }

  at_stake = findings_at_stake(leaks, id, findings)
  is_current = drafts.all((drafted, draft) => at_stake.get(drafted) == draft.findings)
    and at_stake.all((needed, _) => drafts.has(needed))
  if not is_current { return false }

  prove every _, draft in drafts {
    if is_usable { is_exact(events, draft, draft.events_seen) }
  } by {
    tracing.stays_exact(source, events, draft)
  }

  save_changed(events, edit leaks, drafts)
  prove every drafted, draft in drafts {
    if leaks.row(drafted) is some(saved) and at_stake.get(drafted) is some(wanted) {
      saved.findings == wanted and wanted == saved.findings
    }
  } by {
    if leaks.row(drafted) is some(saved) and at_stake.get(drafted) is some(wanted) {
      both_equal(saved.findings, wanted, draft.findings)
    }
  }

  proof if is_usable {
    saving_settles(source, events, old leaks, leaks, at_stake, drafts)
  }

  true
}

proof fn both_equal(a: Findings, b: Findings, common: Findings) {
  require a == common, b == common
  claim a == b and b == a
}

fn save_changed(events: History, edit leaks: Leaks, drafts: Map<Text, Trace>) {
  spec are_usable = are_traced(events, old leaks)
    and every _, draft in drafts { is_exact(events, draft, draft.events_seen) }

  claim if are_usable { are_traced(events, leaks) }
  claim has_saved(leaks, old leaks, drafts)

  for id, draft in drafts {
    invariant every other: Text {
      if drafts.get(other) is some(done) and not _rest.has(other) {
        leaks.row(other) is some(leak)
          and leak.findings == done.findings
          and leak.reproduced == done.reproduced
      } else {
        identical(leaks.row(other), (old leaks).row(other))
      }
    }

    if not is_saved(leaks, id, draft.findings, draft.reproduced) {
      save_trace(events, edit leaks, id, draft)
    }
  }
}

// Saves a trace that was worked out from an earlier state of the history.
fn save_trace(events: History, edit leaks: Leaks, id: Str, take draft: Trace) {
  claim if are_traced(events, old leaks) and is_exact(events, draft, draft.events_seen) {
    are_traced(events, leaks)
  }

  claim leaks.differs_only_at(old leaks, id)
  claim leaks.row(id) is some(leak)
    and identical(leak.findings, draft.findings)
    and identical(leak.reproduced, draft.reproduced)

  var leak = draft
  leak.catch_up(events)
  leaks.put(id, leak)
}

// Saving a snapshot's traces leaves every leak with just the reproductions that count.
proof fn saving_settles(
  source: History,
  events: History,
  before: Leaks,
  after: Leaks,
  at_stake: Map<Text, Findings>,
  drafts: Map<Text, Trace>,
) {
  require history.begins_with(events, source), are_right(source, drafts), are_for(drafts, at_stake)
  require are_settled(events, before),
    has_all_at_stake(before, at_stake),
    has_saved(after, before, drafts)
  claim are_settled(events, after)

  if not (every id: Text { before.row(id) is none or at_stake.has(id) }) {
    prove every id: Text {
      if after.row(id) is some(leak) {
        leak.findings.reproductions.is_empty() and every file: Int { not leak.reproduced.has(file) }
      }
    }

    return
  }

  (drafted, all) = (findings_of(drafts), findings_in(after))
  prove every id, draft in drafts {
    after.row(id) is some(leak)
      and vouching.says_as_much(leak.findings, draft.findings)
      and vouching.says_as_much(draft.findings, leak.findings)
  }

  prove vouching.all_say_as_much(all, drafted)
  prove vouching.all_say_as_much(drafted, all)
  prove every id, draft in drafts {
    if after.row(id) is some(leak) { is_settled(events, all, leak) }
  } by {
    if after.row(id) is some(leak) {
      counting.stays_settled(source, drafted, draft, events, all, leak)
    }
  }
}
