// Helpers for the tests that write a history by hand. Times are in seconds, and each machine's
// token has the machine's name.
import ./history { Download, History, Upload }
import ./spans { Span }
import ./suspicion { Findings }

pub fn at(seconds: Int) -> Moment { Moment.from_seconds(seconds) }

// Returns the new file's id. `seconds` is when the upload ends.
pub fn upload(edit events: History, machine: Str, seconds: Int = 0, took: Int = 0) -> Int {
  action = Upload { token: machine, machine, started: at(seconds - took) }
  history.record(edit events, at(seconds), :upload(action))
}

pub fn download(edit events: History, machine: Str, file: Int, seconds: Int = 0) {
  action = Download { token: machine, machine, file, span: Span { start: 0, end: 1 } }
  _ = history.record(edit events, at(seconds), :download(action))
}

// Each of `rebuilds` is a machine and a time, and each of `pairs` is a file and its copy.
pub fn leak(
  token: Str = "thief",
  pairs: [(Int, Int)] = [],
  since: Int = 0,
  cleared: [Int] = [],
  rebuilds: [(Text, Int)] = [],
) -> Findings {
  reproductions = Frozen.of(Map.of_pairs(pairs))
  var findings = Findings { token, since: at(since), cleared: Set.of(cleared), reproductions }
  for (machine, seconds) in rebuilds {
    findings.rebuilds.get_or_insert(machine, []).push(at(seconds))
  }

  findings
}
