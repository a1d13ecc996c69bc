// The bytes that a leaked token read.
import ./history { History }
import ./spans { Span, covers }
import ./suspicion { Findings }

// Did the leaked token download this byte in event `number`, at or after the leak's starting time?
spec fn exposes(events: History, findings: Findings, number: Int, file: Int, byte: Int) -> Bool {
  events.row(number) is some(event)
    and event.action is :download(download)
    and download.token == findings.token
    and event.at >= findings.since
    and download.file == file
    and download.span.start <= byte < download.span.end
}

// Returns the ranges that the token downloaded of each file, which may overlap.
pub fn spans_read(events: History, findings: Findings) -> Map<Int, List<Span>> {
  claim every file: Int, byte: Int {
    (result.get(file) is some(read) and covers(read, byte))
      == any number in 0..events.size() { exposes(events, findings, number, file, byte) }
  }

  var found = Map<Int, List<Span>>()
  for number in 0..events.size() {
    invariant every file: Int, byte: Int {
      (found.get(file) is some(read) and covers(read, byte))
        == any earlier in 0..number { exposes(events, findings, earlier, file, byte) }
    }

    event = events.get(number) else panic("events are numbered with no gaps")
    :download(download) = event.action else continue
    is_leaked = download.token == findings.token and event.at >= findings.since
    if is_leaked and download.span.start < download.span.end {
      found.get_or_insert(download.file, []).push(download.span)
    }
  }

  found
}
