// The events that the search for reproductions has to look at, by machine. Those are a machine's
// downloads of files that a leak may have reached, and its uploads since the first of them. Each
// leak may have to go through them all, so a download that only repeats a recent one is left out.
//
// `reproducing` is always the findings of the leaks that have reproductions, and `all` is those of
// every leak.
import ./history { History, is_in_order }
import ./numbers { Numbers }
import ./rebuilds
import ./suspicion { Findings }
import ./vouching { is_held_after }

// This many take about 200 KB, which a full server can spare.
const max_recent = 2048

pub type Steps { by_machine: Map<Text, Numbers> = Map() }

// A machine's latest step for some file.
data RecentDownload { number: Int, at: Moment }

// Could one of these leaks hold the file, depending on which reproductions count?
spec fn is_in_doubt(events: History, all: [Findings], reproducing: [Findings], file: Int) -> Bool {
  any findings in reproducing {
    any rounds: Int { is_held_after(events, all, rounds, findings, file) }
  }
}

pub spec fn Steps.has(self, machine: Str, number: Int) -> Bool {
  @by_machine.get(machine) is some(own) and own.has(number)
}

// Is event `step` a download of the same file as `number`, by the same machine, with no rebuild
// since then under any leak? If so, the later one adds nothing.
pub spec fn stands_for(events: History, reproducing: [Findings], step: Int, number: Int) -> Bool {
  0 <= step <= number
    and events.row(step) is some(first)
    and first.action is :download(kept)
    and events.row(number) is some(later)
    and later.action is :download(download)
    and kept.machine == download.machine
    and kept.file == download.file
    and every findings in reproducing {
      if findings.rebuilds.get(download.machine) is some(times) {
        every time in times { not (first.at < time <= later.at) }
      }
    }
}

// Is there a step for each download of a file that's in doubt, among the first `count` events?
pub spec fn Steps.cover(
  self,
  events: History,
  all: [Findings],
  reproducing: [Findings],
  count: Int,
) -> Bool {
  every number in 0..count {
    if events.row(number)?.action is some(:download(download))
        and is_in_doubt(events, all, reproducing, download.file) {
      any step: Int {
        @has(download.machine, step) and stands_for(events, reproducing, step, number)
      }
    }
  }
}

// Returns the steps among the first `count` events.
pub fn find(
  events: History,
  all: ProofOnly<List<Findings>>,
  reproducing: [Findings],
  count: Int,
) -> Steps {
  claim result.cover(events, all, reproducing, count) and is_in_order(events, count)

  leaked = Set.of(reproducing.map(findings => findings.token))
  timeline = rebuilds.under_any(reproducing)
  var steps = Steps {}, latest: Moment? = none, recent = Map<(Text, Int), RecentDownload>()
  for number in 0..count {
    invariant steps.cover(events, all, reproducing, number) and is_in_order(events, number)
    invariant every earlier in 0..number {
      events.row(earlier) is some(event) and latest is some(time) and event.at <= time
    }

    invariant every key, kept in recent {
      0 <= kept.number < number
        and steps.has(key.0, kept.number)
        and events.row(kept.number) is some(event)
        and event.at == kept.at
        and event.action is :download(download)
        and (download.machine, download.file) == key
    }

    event = events.get(number) else panic("events are numbered with no gaps")
    if latest is some(time) and event.at < time { panic("times never go back") }
    latest = event.at
    match event.action {
      :upload(upload) => if steps.has_before(upload.machine, number) {
        steps.add(upload.machine, number)
      }
      :download(download) => {
        key = (download.machine, download.file)
        if recent.get(key) is some(kept)
            and not timeline.separates(download.machine, kept.at, event.at) {
          prove stands_for(events, reproducing, kept.number, number)
          continue
        }

        if download.file >= number { panic("a file is uploaded before it's downloaded") }
        some(:upload(upload)) = events.get(download.file)?.action else panic("a file is an upload")
        if leaked.has(upload.token) or steps.has_before(upload.machine, download.file) {
          steps.add(download.machine, number)
          if recent.size >= max_recent { recent.clear() }
          recent[key] = RecentDownload { number, at: event.at }
          prove stands_for(events, reproducing, number, number)
        }
      }
      :inspection(_) | :ruling(_) => {}
    }
  }

  steps
}

fn Steps.add(edit self, machine: Str, number: Int) {
  claim @has(machine, number)
  claim every other: Text, earlier: Int {
    if (old self).has(other, earlier) { @has(other, earlier) }
  }

  @by_machine.get_or_insert(machine, Numbers()).add(number)
}

// Returns the machine's first step from event `start` on.
pub fn Steps.first_from(self, machine: Str, start: Int) -> Int? {
  claim every number: Int {
    if @has(machine, number) and number >= start { result is some(first) and first <= number }
  }

  (try @by_machine.get(machine)).first_from(start)
}

pub fn Steps.has_before(self, machine: Str, end: Int) -> Bool {
  claim every number in 0..end {
    if @has(machine, number) { result }
  }

  @first_from(machine, 0) is some(first) and first < end
}
