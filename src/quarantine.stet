// The quarantine is every file that some leak has reached. A leak is traced when responders change
// its findings. Uploads and downloads don't need to touch the trace, since a suspect file can't be
// downloaded, and so no more machines become suspect.
//
// This has what every upload and download runs. A decision's traces are worked out in
// drafting.stet, and saved in saving.stet.
import server/store
import ./history { Action, History }
import ./settling { is_settled }
import ./suspicion { Findings, is_suspect }
import ./tracing { Trace, is_exact }
import ./vouching

// A leak's key is the id of its token.
pub type Leaks = store.Table<Text, Trace, store.InMemory, LeakIndexes>

pub data LeakIndexes { has_reproductions: store.Index<Bool> }

pub LeakIndexes is store.Indexes<Text, Trace> {
  fn add_keys(edit self, _id: Text, leak: Trace) {
    @has_reproductions.add(not leak.findings.reproductions.is_empty())
  }
}

pub fn has_reproductions(leaks: Leaks) -> Bool {
  claim result or have_no_reproductions(leaks)

  leaks.count_by(it => it.has_reproductions, true) > 0
}

pub spec fn have_no_reproductions(leaks: Leaks) -> Bool {
  every id: Text {
    if leaks.row(id) is some(leak) { leak.findings.reproductions.is_empty() }
  }
}

// Is every leak's trace up to date?
pub spec fn are_traced(events: History, leaks: Leaks) -> Bool {
  every id: Text {
    if leaks.row(id) is some(leak) { is_exact(events, leak, events.size()) }
  }
}

pub spec fn saved_findings(leaks: Leaks) -> [Findings] {
  claim every id: Text {
    if leaks.row(id) is some(leak) {
      any findings in result { identical(findings, leak.findings) }
    }
  }

  claim every findings in result {
    any id: Text {
      leaks.row(id) is some(leak) and identical(findings, leak.findings)
    }
  }

  leaks.entries().map(entry => entry.1.findings)
}

// Does each leak's trace have just the reproductions that count?
pub spec fn are_settled(events: History, leaks: Leaks) -> Bool {
  every id: Text {
    if leaks.row(id) is some(leak) { is_settled(events, saved_findings(leaks), leak) }
  }
}

pub spec fn is_reached(events: History, leaks: Leaks, file: Int) -> Bool {
  any id: Text {
    leaks.row(id) is some(leak) and is_suspect(events, leak.findings, leak.reproduced, file)
  }
}

pub proof fn a_new_store_is_traced(events: History, leaks: Leaks) {
  require leaks.size() == 0
  claim are_traced(events, leaks) and are_settled(events, leaks)
}

// A reproduction frees a file only while no leak holds its copy.
pub proof fn only_free_copies_count(events: History, leaks: Leaks, id: Text, file: Int) {
  require are_settled(events, leaks)
  claim if leaks.row(id) is some(leak) and leak.reproduced.has(file) {
    leak.findings.reproductions.get(file) is some(copy_id)
      and not is_reached(events, leaks, copy_id)
  }

  all = saved_findings(leaks)
  copy_id = leaks.row(id)?.findings.reproductions.get(file) else return
  prove every rounds: Int, other: Text {
    if leaks.row(other) is some(holder)
        and is_suspect(events, holder.findings, holder.reproduced, copy_id) {
      vouching.is_held_after(events, all, rounds, holder.findings, copy_id)
    }
  } by {
    if leaks.row(other) is some(holder) {
      vouching.suspects_are_held(events, all, rounds, holder.findings, holder.reproduced, copy_id)
    }
  }
}

// More clearances, rebuilds or reproductions under one leak never make any leak hold another file.
pub proof fn saying_more_only_frees(
  events: History,
  before: Leaks,
  after: Leaks,
  id: Text,
  file: Int,
) {
  require are_settled(events, before), are_settled(events, after)
  require every other: Text {
    if after.row(other) is some(now) {
      before.row(other) is some(was) and vouching.says_as_much(now.findings, was.findings)
    }
  }

  claim if after.row(id) is some(now) and is_suspect(events, now.findings, now.reproduced, file) {
    before.row(id) is some(was) and is_suspect(events, was.findings, was.reproduced, file)
  }

  was = before.row(id) else return
  now = after.row(id) else return
  prove every kept in was.reproduced { now.reproduced.has(kept) } by {
    vouching.keeps_counting(
      events,
      saved_findings(before),
      was.findings,
      saved_findings(after),
      now.findings,
      kept,
    )
  }

  suspicion.findings_only_shrink_it(
    events, was.findings, was.reproduced, now.findings, now.reproduced, file,
  )
}

pub fn holds(events: History, leaks: Leaks, file: Int) -> Bool {
  claim if are_traced(events, leaks) and file < events.size() {
    result == is_reached(events, leaks, file)
  }

  claim result == any id: Text { leaks.row(id) is some(leak) and leak.holds(events, file) }

  // This runs for every download, and a walk's `value()` would copy each trace.
  for id in leaks.all().keys() {
    if leaks.read(id, leak => leak.holds(events, file)) == true { return true }
  }

  false
}

// Whether a file is held rests on the traces and on its own event, and on no other.
pub proof fn holds_alike(before: History, after: History, leaks: Leaks, file: Int) {
  require before.row(file) == after.row(file)
  claim holds(before, leaks, file) == holds(after, leaks, file)
}

// Adds an event to the history and returns its number, unless it's a machine's download of a
// quarantined file.
pub fn admit(edit events: History, leaks: Leaks, now: Moment, take action: Action) -> Int? {
  claim if are_traced(old events, leaks) { are_traced(events, leaks) }
  claim if are_settled(old events, leaks) { are_settled(events, leaks) }
  claim if are_traced(old events, leaks) {
    (result is none)
      == (action is :download(download) and is_reached(old events, leaks, download.file))
  }

  claim if result is some(number) {
    events.row(number)?.action == action
  } else {
    identical(events, old events)
  }

  if action is :download(download) {
    if download.file >= events.size() { panic("a file is uploaded before it's downloaded") }
    if holds(events, leaks, download.file) { return none }
  }

  spec before = events
  number = history.record(edit events, now, action)
  proof if are_traced(before, leaks) { stays_traced(before, events, leaks) }
  proof if are_settled(before, leaks) { stays_settled(before, events, leaks) }
  number
}

proof fn stays_traced(before: History, after: History, leaks: Leaks) {
  require are_traced(before, leaks), after.size() == before.size() + 1
  require every number: Int {
    if number < before.size() { before.row(number) == after.row(number) }
  }

  require suspicion.file_fetched(after, before.size()) < 0
    or not is_reached(before, leaks, suspicion.file_fetched(after, before.size()))
  claim are_traced(after, leaks)

  file = suspicion.file_fetched(after, before.size())
  prove every id: Text {
    if leaks.row(id) is some(leak) { is_exact(after, leak, after.size()) }
  } by {
    if leaks.row(id) is some(leak) {
      tracing.stays_exact(before, after, leak)
      if file < before.size() {
        suspicion.later_events_dont_matter(before, after, leak.findings, leak.reproduced, file)
      }
    }
  }
}

proof fn stays_settled(before: History, after: History, leaks: Leaks) {
  require are_settled(before, leaks), history.begins_with(after, before)
  claim are_settled(after, leaks)

  all = saved_findings(leaks)
  prove every id: Text {
    if leaks.row(id) is some(leak) { is_settled(after, all, leak) }
  } by {
    if leaks.row(id) is some(leak) { settling.stays_settled(before, all, leak, after, all, leak) }
  }
}
