// The quarantine is every file that some leak has reached. A leak is traced when responders change
// its findings. Uploads and downloads don't need to touch the trace, since a suspect file can't be
// downloaded, and so no more machines become suspect.
//
// A reproduction counts only while no leak holds its copy. So once there are any, a decision about
// one leak can change the others' traces too.
import server/store
import ./counting
import ./history { Action, History }
import ./suspicion { Findings, is_suspect }
import ./tracing { Trace, is_exact }

// A leak's key is the id of its token.
pub type Leaks = store.Table<Text, Trace, store.InMemory, LeakIndexes>

pub data LeakIndexes { has_reproductions: store.Index<Bool> }

pub LeakIndexes is store.Indexes<Text, Trace> {
  fn add_keys(edit self, _id: Text, leak: Trace) {
    @has_reproductions.add(not leak.findings.reproductions.is_empty())
  }
}

pub fn has_reproductions(leaks: Leaks) -> Bool {
  leaks.count_by(it => it.has_reproductions, true) > 0
}

pub spec fn are_traced(events: History, leaks: Leaks) -> Bool {
  every id: Text {
    if leaks.row(id) is some(leak) { is_exact(events, leak, events.size()) }
  }
}

pub spec fn is_reached(events: History, leaks: Leaks, file: Int) -> Bool {
  any id: Text {
    leaks.row(id) is some(leak) and is_suspect(events, leak.findings, leak.reproduced, file)
  }
}

pub proof fn a_new_store_is_traced(events: History, leaks: Leaks) {
  require leaks.size() == 0
  claim are_traced(events, leaks)
}

pub fn holds(events: History, leaks: Leaks, file: Int) -> Bool {
  claim if are_traced(events, leaks) and file < events.size() {
    result == is_reached(events, leaks, file)
  }

  // This runs for every download, and a walk's `value()` would copy each trace.
  for id in leaks.all().keys() {
    if leaks.read(id, leak => leak.link_of(events, file) is not none) == true { return true }
  }

  false
}

// Adds an event to the history and returns its number, unless it's a machine's download of a
// quarantined file.
pub fn admit(edit events: History, leaks: Leaks, now: Moment, take action: Action) -> Int? {
  claim if are_traced(old events, leaks) { are_traced(events, leaks) }
  claim if are_traced(old events, leaks) {
    (result is none)
      == (action is :download(download) and is_reached(old events, leaks, download.file))
  }

  claim if result is some(number) {
    events.row(number)?.action == action
  } else {
    identical(events, old events)
  }

  if action is :download(download) {
    if download.file >= events.size() { panic("a file is uploaded before it's downloaded") }
    if holds(events, leaks, download.file) { return none }
  }

  spec before = events
  number = history.record(edit events, now, action)
  proof if are_traced(before, leaks) { stays_traced(before, events, leaks) }
  number
}

proof fn stays_traced(before: History, after: History, leaks: Leaks) {
  require are_traced(before, leaks), after.size() == before.size() + 1
  require every number: Int {
    if number < before.size() { before.row(number) == after.row(number) }
  }

  require suspicion.file_fetched(after, before.size()) < 0
    or not is_reached(before, leaks, suspicion.file_fetched(after, before.size()))
  claim are_traced(after, leaks)

  file = suspicion.file_fetched(after, before.size())
  prove every id: Text {
    if leaks.row(id) is some(leak) { is_exact(after, leak, after.size()) }
  } by {
    if leaks.row(id) is some(leak) {
      tracing.stays_exact(before, after, leak)
      if file < before.size() {
        suspicion.later_events_dont_matter(before, after, leak.findings, leak.reproduced, file)
      }
    }
  }
}

// Returns the findings of each leak whose trace could change when one leak is given new findings,
// as they'd be afterward.
pub fn findings_at_stake(leaks: Leaks, id: Str, take findings: Findings) -> Map<Text, Findings> {
  var at_stake = Map<Text, Findings>()
  if has_reproductions(leaks) or not findings.reproductions.is_empty() {
    for row in leaks.all() { at_stake[row.key()] = row.value().findings }
  }

  at_stake[id] = findings
  at_stake
}

// Returns the traces that leaks would have with these findings.
pub fn retrace(events: History, leaks: Leaks, at_stake: Map<Text, Findings>) -> Map<Text, Trace> {
  var traces = Map<Text, Trace>(), ids = List<Text>()
  for id, findings in at_stake {
    if findings.reproductions.is_empty() {
      traces[id] = trace_of(events, leaks, id, findings, Set())
    } else {
      ids.push(id)
    }
  }

  reproduced = counting.find_reproduced(events, ids.map(id => at_stake[id]), traces.values())
  for i, id in ids {
    traces[id] = trace_of(events, leaks, id, at_stake[id], reproduced[i])
  }

  traces
}

fn is_saved(leaks: Leaks, id: Str, findings: Findings, reproduced: Set<Int>) -> Bool {
  leaks.read(id, leak => leak.findings == findings and leak.reproduced == reproduced) == true
}

// Only reads the history if the leak's saved trace won't do.
fn trace_of(
  events: History,
  leaks: Leaks,
  id: Str,
  findings: Findings,
  reproduced: Set<Int>,
) -> Trace {
  if is_saved(leaks, id, findings, reproduced) and leaks.get(id) is some(saved) {
    return Trace { ..saved, events_seen: events.size() }
  }

  tracing.follow(events, findings, reproduced)
}

// Saves the traces that differ from their leaks' saved ones.
pub fn save_traces(events: History, edit leaks: Leaks, drafts: Map<Text, Trace>) {
  for id, draft in drafts {
    if not is_saved(leaks, id, draft.findings, draft.reproduced) {
      save_trace(events, edit leaks, id, draft)
    }
  }
}

// Saves a trace that was worked out from an earlier state of the history.
fn save_trace(events: History, edit leaks: Leaks, id: Str, take draft: Trace) {
  claim if are_traced(events, old leaks) and is_exact(events, draft, draft.events_seen) {
    are_traced(events, leaks)
  }

  claim leaks.differs_only_at(old leaks, id)
  claim leaks.row(id) is some(leak) and identical(leak.findings, draft.findings)

  var leak = draft
  leak.catch_up(events)
  leaks.put(id, leak)
}
