// The bytes that a leaked token read.
import ./history { History }
import ./spans { Span, covers }
import ./state { State }
import ./suspicion { Findings, file_fetched }

// Did the leaked token download this byte in event `number`, at or after the leak's starting time?
spec fn exposes(events: History, findings: Findings, number: Int, file: Int, byte: Int) -> Bool {
  events.row(number) is some(event)
    and event.action is :download(download)
    and download.token == findings.token
    and event.at >= findings.since
    and download.file == file
    and download.span.start <= byte < download.span.end
}

// The file that was really sent, however many promotions back.
spec fn original_of(state: State, file: Int) -> Int {
  claim min(file, Int.min_value()) <= result <= file  // so that it can be a table's key
  claim state.files.row(result)?.contents == state.files.row(file)?.contents
  claim state.source_of(result) is none
  decreases max(file, 0)

  source = state.source_of(file) else return file
  original_of(state, source)
}

spec fn are_originals(state: State, known: Map<Int, Int>) -> Bool {
  every file, original in known { original == original_of(state, file) }
}

// A thief can make a line of promotions as long as they like, so `known` keeps what's been found.
fn find_original(state: State, edit known: Map<Int, Int>, file: Int) -> Int {
  claim if are_originals(state, old known) {
    result == original_of(state, file) and are_originals(state, known)
  }

  var passed = List<Int>(), at = file
  while not known.has(at) {
    invariant original_of(state, at) == original_of(state, file)
    invariant every other in passed { original_of(state, other) == original_of(state, file) }

    passed.push(at)
    at = state.source_of(at) else break
  }

  original = known.get(at) else at
  for other in passed { known[other] = original }
  original
}

// Did the leaked token read this byte of an original in event `number`, from the original itself or
// from any file that was promoted from it?
spec fn exposes_original(
  state: State,
  findings: Findings,
  number: Int,
  original: Int,
  byte: Int,
) -> Bool {
  file = file_fetched(state.history, number)
  exposes(state.history, findings, number, file, byte) and original_of(state, file) == original
}

spec fn is_exposed(state: State, findings: Findings, original: Int, byte: Int) -> Bool {
  any number in 0..state.history.size() {
    exposes_original(state, findings, number, original, byte)
  }
}

// Did it read any byte through this promoted file, in one of the first `count` events?
spec fn is_read_as(state: State, findings: Findings, original: Int, file: Int, count: Int) -> Bool {
  file != original and original_of(state, file) == original and any number in 0..count {
    any byte: Int { exposes(state.history, findings, number, file, byte) }
  }
}

// Both are by original. `spans` has the ranges that were read, which may overlap, and `read_as` has
// the promoted files that any were read from.
pub data Exposure { spans: Map<Int, List<Span>> = Map(), read_as: Map<Int, Set<Int>> = Map() }

pub fn of(state: State, findings: Findings) -> Exposure {
  claim every original: Int, byte: Int {
    (result.spans.get(original) is some(read) and covers(read, byte))
      == is_exposed(state, findings, original, byte)
  }

  // So the number of entries is the number of originals that were exposed.
  claim every _, read in result.spans {
    read.size > 0 and every span in read { span.start < span.end }
  }

  claim every original: Int, file: Int {
    (result.read_as.get(original) is some(files) and files.has(file))
      == is_read_as(state, findings, original, file, state.history.size())
  }

  var found = Exposure {}, known = Map<Int, Int>()
  for number in 0..state.history.size() {
    invariant are_originals(state, known)
    invariant every original: Int, byte: Int {
      (found.spans.get(original) is some(read) and covers(read, byte))
        == any earlier in 0..number { exposes_original(state, findings, earlier, original, byte) }
    }

    invariant every original: Int, file: Int {
      (found.read_as.get(original) is some(files) and files.has(file))
        == is_read_as(state, findings, original, file, number)
    }

    event = state.history.get(number) else panic("events are numbered with no gaps")
    :download(download) = event.action else continue
    is_leaked = download.token == findings.token and event.at >= findings.since
    if is_leaked and download.span.start < download.span.end {
      prove exposes(state.history, findings, number, download.file, download.span.start)
      original = find_original(state, edit known, download.file)
      found.spans.get_or_insert(original, []).push(download.span)
      if download.file != original {
        found.read_as.get_or_insert(original, Set()).add(download.file)
      }
    }
  }

  found
}

// Neither of a promotion's two events exposes a byte.
pub proof fn promotions_expose_nothing(
  events: History,
  findings: Findings,
  source: Int,
  promoted: Int,
) {
  require history.is_promotion(events, source, promoted)
  claim every number in promoted - 1..=promoted {
    every file: Int, byte: Int { not exposes(events, findings, number, file, byte) }
  }
}

// The count that's reported for a stored file is how many of its bytes were exposed, however the
// downloads overlapped, and whichever of its promotions they were of.
pub proof fn each_byte_counts_once(state: State, findings: Findings, original: Int) {
  require state.is_valid()
  claim if of(state, findings).spans.get(original) is some(read) {
    state.files.row(original) is some(stored)
      and spans.coverage_of(read).bytes == range_list(0, stored.contents.size)
        .count(byte => is_exposed(state, findings, original, byte))
  }

  read = of(state, findings).spans.get(original) else return
  prove every span in read {
    state.files.row(original) is some(stored) and span.end <= stored.contents.size
  } by {
    prove covers(read, span.end - 1)
  }
}
