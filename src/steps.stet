// The events that the search for reproductions has to look at, by machine. Those are a machine's
// downloads of files that a leak may have reached, and its uploads since the first of them.
import ./history { History, is_in_order }
import ./numbers { Numbers }
import ./suspicion { Findings }
import ./vouching { is_held_after }

pub type Steps { by_machine: Map<Text, Numbers> = Map() }

// Could one of `leaks` hold this file, depending on which reproductions count? `all` has the
// findings of every leak.
spec fn is_in_doubt(events: History, all: [Findings], leaks: [Findings], file: Int) -> Bool {
  any findings in leaks {
    any rounds: Int { is_held_after(events, all, rounds, findings, file) }
  }
}

pub spec fn Steps.has(self, machine: Str, number: Int) -> Bool {
  @by_machine.get(machine) is some(own) and own.has(number)
}

// Is each download of a file that's in doubt a step, among the first `count` events?
pub spec fn Steps.cover(
  self,
  events: History,
  all: [Findings],
  leaks: [Findings],
  count: Int,
) -> Bool {
  every number in 0..count {
    if events.row(number)?.action is some(:download(download))
        and is_in_doubt(events, all, leaks, download.file) {
      @has(download.machine, number)
    }
  }
}

// Returns the steps among the first `count` events.
pub fn find(
  events: History,
  all: ProofOnly<List<Findings>>,
  leaks: [Findings],
  count: Int,
) -> Steps {
  claim result.cover(events, all, leaks, count) and is_in_order(events, count)

  leaked = Set.of(leaks.map(findings => findings.token))
  var steps = Steps {}, latest: Moment? = none
  for number in 0..count {
    invariant steps.cover(events, all, leaks, number) and is_in_order(events, number)
    invariant every earlier in 0..number {
      events.row(earlier) is some(event) and latest is some(time) and event.at <= time
    }

    event = events.get(number) else panic("events are numbered with no gaps")
    if latest is some(time) and event.at < time { panic("times never go back") }
    latest = event.at
    match event.action {
      :upload(upload) => if steps.has_before(upload.machine, number) {
        steps.add(upload.machine, number)
      }
      :download(download) => {
        if download.file >= number { panic("a file is uploaded before it's downloaded") }
        some(:upload(upload)) = events.get(download.file)?.action else panic("a file is an upload")
        if leaked.has(upload.token) or steps.has_before(upload.machine, download.file) {
          steps.add(download.machine, number)
        }
      }
      :inspection(_) | :ruling(_) => {}
    }
  }

  steps
}

fn Steps.add(edit self, machine: Str, number: Int) {
  claim @has(machine, number)
  claim every other: Text, earlier: Int {
    if (old self).has(other, earlier) { @has(other, earlier) }
  }

  @by_machine.get_or_insert(machine, Numbers()).add(number)
}

// Returns the machine's first step from event `start` on.
pub fn Steps.first_from(self, machine: Str, start: Int) -> Int? {
  claim every number: Int {
    if @has(machine, number) and number >= start { result is some(first) and first <= number }
  }

  (try @by_machine.get(machine)).first_from(start)
}

pub fn Steps.has_before(self, machine: Str, end: Int) -> Bool {
  claim every number in 0..end {
    if @has(machine, number) { result }
  }

  @first_from(machine, 0) is some(first) and first < end
}
