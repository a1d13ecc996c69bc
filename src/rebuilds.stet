// Looks up machines' rebuilds by time. A leak keeps them in the order that they were recorded, and
// a runner that's wiped after every job has thousands. So work that asks about many files or
// downloads sorts them into a Timeline first.
import ./suspicion { Findings }

// The times of each machine's rebuilds, in order.
pub type Timeline { times: Map<Text, List<Moment>> }
  claim every _, sorted in @times { sorted.is_sorted() }

spec fn is_listed(rebuilds: Map<Text, List<Moment>>, machine: Str, time: Moment) -> Bool {
  rebuilds.get(machine) is some(times) and times.has(time)
}

pub spec fn Timeline.has(self, machine: Str, time: Moment) -> Bool {
  is_listed(@times, machine, time)
}

// Does it have just this leak's rebuilds?
pub spec fn Timeline.is_of(self, findings: Findings) -> Bool {
  every machine: Text, time: Moment {
    @has(machine, time) == is_listed(findings.rebuilds, machine, time)
  }
}

// Does it have all of this leak's rebuilds, and perhaps others?
pub spec fn Timeline.includes(self, findings: Findings) -> Bool {
  every machine, times in findings.rebuilds {
    every time in times { @has(machine, time) }
  }
}

pub fn Timeline.new(rebuilds: Map<Text, List<Moment>>) -> Timeline {
  claim every machine: Text, time: Moment {
    result.has(machine, time) == is_listed(rebuilds, machine, time)
  }

  var in_order = Map<Text, List<Moment>>()
  for machine, times in rebuilds {
    invariant every other: Text, time: Moment {
      is_listed(in_order, other, time)
        == (is_listed(rebuilds, other, time) and not _rest.has(other))
    }

    in_order[machine] = times.sorted()
  }

  Timeline { times: in_order }
}

// Returns the rebuilds that are recorded under any of these leaks.
pub fn under_any(leaks: [Findings]) -> Timeline {
  claim every findings in leaks { result.includes(findings) }

  var merged = Map<Text, List<Moment>>()
  for done, findings in leaks {
    invariant every earlier in leaks[..done] { lists_all(merged, earlier) }

    for machine, times in findings.rebuilds {
      invariant every earlier in leaks[..done] { lists_all(merged, earlier) }
      invariant every other, its in findings.rebuilds {
        _rest.has(other) or every time in its { is_listed(merged, other, time) }
      }

      merged.get_or_insert(machine, []).extend(times)
    }
  }

  Timeline(merged)
}

spec fn lists_all(merged: Map<Text, List<Moment>>, findings: Findings) -> Bool {
  every machine, times in findings.rebuilds {
    every time in times { is_listed(merged, machine, time) }
  }
}

// Is `last` the machine's last rebuild that's strictly before `end`, or none if it has no such one?
pub spec fn is_last_before(findings: Findings, machine: Str, end: Moment, last: Moment?) -> Bool {
  (if last is some(found) { is_listed(findings.rebuilds, machine, found) and found < end })
    and if findings.rebuilds.get(machine) is some(times) {
      every time in times {
        if time < end { last is some(found) and time <= found }
      }
    }
}

pub fn Timeline.last_before(self, machine: Str, end: Moment) -> Moment? {
  claim every findings: Findings {
    if @is_of(findings) { is_last_before(findings, machine, end, result) }
  }

  sorted = try @times.get(machine)
  sorted.get(sorted.partition_point(time => time < end) - 1)
}

// This reads all of the machine's rebuilds, which for a single question is quicker than sorting.
pub fn scan_for_last_before(findings: Findings, machine: Str, end: Moment) -> Moment? {
  claim is_last_before(findings, machine, end, result)

  (try findings.rebuilds.get(machine)).filter(time => time < end).max()
}

// Does a rebuild wipe a machine's earlier download, and leave its later one? A rebuild only wipes
// what's strictly before it, so it may be in the same millisecond as the later one.
pub fn Timeline.separates(self, machine: Str, earlier: Moment, later: Moment) -> Bool {
  claim result == any time: Moment { @has(machine, time) and earlier < time <= later }

  sorted = @times.get(machine) else return false
  sorted.get(sorted.partition_point(time => time <= earlier)) is some(next) and next <= later
}
