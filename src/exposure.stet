// The bytes that a leaked token read.
import ./history { History }
import ./spans { Span, covers }
import ./state { State }
import ./suspicion { Findings }

// Did the leaked token download this byte in event `number`, at or after the leak's starting time?
spec fn exposes(events: History, findings: Findings, number: Int, file: Int, byte: Int) -> Bool {
  events.row(number) is some(event)
    and event.action is :download(download)
    and download.token == findings.token
    and event.at >= findings.since
    and download.file == file
    and download.span.start <= byte < download.span.end
}

spec fn is_exposed(events: History, findings: Findings, file: Int, byte: Int) -> Bool {
  any number in 0..events.size() { exposes(events, findings, number, file, byte) }
}

// Returns the ranges that the token downloaded of each file, which may overlap.
pub fn spans_read(events: History, findings: Findings) -> Map<Int, List<Span>> {
  claim every file: Int, byte: Int {
    (result.get(file) is some(read) and covers(read, byte))
      == is_exposed(events, findings, file, byte)
  }

  // So the number of entries is the number of files that were exposed.
  claim every _, read in result {
    read.size > 0 and every span in read { span.start < span.end }
  }

  var found = Map<Int, List<Span>>()
  for number in 0..events.size() {
    invariant every file: Int, byte: Int {
      (found.get(file) is some(read) and covers(read, byte))
        == any earlier in 0..number { exposes(events, findings, earlier, file, byte) }
    }

    event = events.get(number) else panic("events are numbered with no gaps")
    :download(download) = event.action else continue
    is_leaked = download.token == findings.token and event.at >= findings.since
    if is_leaked and download.span.start < download.span.end {
      found.get_or_insert(download.file, []).push(download.span)
    }
  }

  found
}

// Neither of a promotion's two events exposes a byte.
pub proof fn promotions_expose_nothing(
  events: History,
  findings: Findings,
  source: Int,
  promoted: Int,
) {
  require history.is_promotion(events, source, promoted)
  claim every number in promoted - 1..=promoted {
    every file: Int, byte: Int { not exposes(events, findings, number, file, byte) }
  }
}

// The count that's reported for a stored file is how many of its bytes were exposed, however the
// downloads overlapped.
pub proof fn each_byte_counts_once(state: State, findings: Findings, file: Int) {
  require state.is_valid()
  claim if spans_read(state.history, findings).get(file) is some(read) {
    state.files.row(file) is some(stored)
      and spans.coverage_of(read).bytes == range_list(0, stored.contents.size)
        .count(byte => is_exposed(state.history, findings, file, byte))
  }

  read = spans_read(state.history, findings).get(file) else return
  prove every span in read {
    state.files.row(file) is some(stored) and span.end <= stored.contents.size
  } by {
    prove covers(read, span.end - 1)
  }
}
