// The quarantine is every file that some leak has reached. A leak is traced when responders change
// its findings. Uploads and downloads don't need to touch the trace, since a suspect file can't be
// downloaded, and so no more machines become suspect.
import server/store
import ./history { Action, History }
import ./suspicion { is_suspect }
import ./tracing { Trace, is_exact }

// A leak's key is the id of its token.
pub type Leaks = store.Table<Text, Trace>

pub spec fn are_traced(events: History, leaks: Leaks) -> Bool {
  every id: Text {
    if leaks.row(id) is some(leak) { is_exact(events, leak, events.size()) }
  }
}

pub spec fn is_reached(events: History, leaks: Leaks, file: Int) -> Bool {
  any id: Text {
    leaks.row(id) is some(leak) and is_suspect(events, leak.findings, leak.reproduced, file)
  }
}

pub proof fn a_new_store_is_traced(events: History, leaks: Leaks) {
  require leaks.size() == 0
  claim are_traced(events, leaks)
}

pub fn holds(events: History, leaks: Leaks, file: Int) -> Bool {
  claim if are_traced(events, leaks) and file < events.size() {
    result == is_reached(events, leaks, file)
  }

  // This runs for every download, and a walk's `value()` would copy each trace.
  for id in leaks.all().keys() {
    if leaks.read(id, leak => leak.link_of(events, file) is not none) == true { return true }
  }

  false
}

// Adds an event to the history and returns its number, unless it's a machine's download of a
// quarantined file.
pub fn admit(edit events: History, leaks: Leaks, now: Moment, take action: Action) -> Int? {
  claim if are_traced(old events, leaks) { are_traced(events, leaks) }
  claim if are_traced(old events, leaks) {
    (result is none)
      == (action is :download(download) and is_reached(old events, leaks, download.file))
  }

  claim if result is some(number) {
    events.row(number)?.action == action
  } else {
    identical(events, old events)
  }

  if action is :download(download) {
    if download.file >= events.size() { panic("a file is uploaded before it's downloaded") }
    if holds(events, leaks, download.file) { return none }
  }

  spec before = events
  number = history.record(edit events, now, action)
  proof if are_traced(before, leaks) { stays_traced(before, events, leaks) }
  number
}

proof fn stays_traced(before: History, after: History, leaks: Leaks) {
  require are_traced(before, leaks), after.size() == before.size() + 1
  require every number: Int {
    if number < before.size() { before.row(number) == after.row(number) }
  }

  require suspicion.file_fetched(after, before.size()) < 0
    or not is_reached(before, leaks, suspicion.file_fetched(after, before.size()))
  claim are_traced(after, leaks)

  file = suspicion.file_fetched(after, before.size())
  prove every id: Text {
    if leaks.row(id) is some(leak) { is_exact(after, leak, after.size()) }
  } by {
    if leaks.row(id) is some(leak) {
      tracing.stays_exact(before, after, leak)
      if file < before.size() {
        suspicion.later_events_dont_matter(before, after, leak.findings, leak.reproduced, file)
      }
    }
  }
}

// Saves a trace that was worked out from an earlier state of the history.
pub fn save_trace(events: History, edit leaks: Leaks, id: Str, take draft: Trace) {
  claim if are_traced(events, old leaks) and is_exact(events, draft, draft.events_seen) {
    are_traced(events, leaks)
  }

  claim leaks.differs_only_at(old leaks, id)
  claim leaks.row(id) is some(leak) and identical(leak.findings, draft.findings)

  var leak = draft
  leak.catch_up(events)
  leaks.put(id, leak)
}
