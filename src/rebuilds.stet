// Finds a machine's last rebuild before some time. A leak keeps its rebuilds in the order that they
// were recorded, and a runner that's wiped after every job has thousands. So work that asks about
// many files or downloads sorts them first.
import ./suspicion { Findings }

// The times of each machine's rebuilds, in order. It may leave machines out, whose rebuilds are
// then read from the findings, so an empty one will do for a single question.
pub type Timeline { times: Map<Text, List<Moment>> = Map() }

pub spec fn Timeline.is_of(self, findings: Findings) -> Bool {
  every machine, sorted in @times {
    sorted.is_sorted()
      and findings.rebuilds.get(machine) is some(times)
      and every time: Moment { sorted.has(time) == times.has(time) }
  }
}

pub fn unsorted() -> Timeline {
  claim every findings: Findings { result.is_of(findings) }

  Timeline {}
}

pub fn sorted(findings: Findings) -> Timeline {
  claim result.is_of(findings)

  var timeline = Timeline {}
  for machine, times in findings.rebuilds { timeline.times[machine] = times.sorted() }
  timeline
}

// Returns the machine's last rebuild that's before `end`, or at it too if that's `included`.
pub fn Timeline.last_before(
  self,
  findings: Findings,
  machine: Str,
  end: Moment,
  included: Bool = false,
) -> Moment? {
  claim if @is_of(findings) and result is some(last) {
    findings.rebuilds.get(machine) is some(times)
      and times.has(last)
      and is_before(last, end, included)
  }

  claim if @is_of(findings) and findings.rebuilds.get(machine) is some(times) {
    every time in times {
      if is_before(time, end, included) { result is some(last) and time <= last }
    }
  }

  if @times.get(machine) is some(sorted) {
    return sorted.get(sorted.partition_point(time => is_before(time, end, included)) - 1)
  }

  (try findings.rebuilds.get(machine)).filter(time => is_before(time, end, included)).max()
}

fn is_before(time: Moment, end: Moment, included: Bool) -> Bool {
  time < end or (included and time == end)
}
