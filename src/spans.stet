// Ranges of a file's bytes.
import json { Json }

// The bytes from `start` up to but not including `end`.
pub data Span { start: Size, end: Size } where start <= end
pub Span is Json

pub spec fn covers(spans: [Span], byte: Int) -> Bool {
  any span in spans { span.start <= byte < span.end }
}

// How many of a file's first `size` bytes are in at least one of the spans.
pub spec fn covered_count(spans: [Span], size: Int) -> Int {
  range_list(0, size).count(byte => covers(spans, byte))
}

// They're in order, none is empty, and no two touch.
pub spec fn are_apart(spans: [Span]) -> Bool {
  (every span in spans { span.start < span.end }) and every i in 0..spans.size {
    every j in 0..i { spans[j].end < spans[i].start }
  }
}

// Returns the fewest spans that have the same bytes.
pub fn merge(spans: [Span]) -> List<Span> {
  claim every byte: Int { covers(result, byte) == covers(spans, byte) }
  claim are_apart(result)

  in_order = spans.sorted_by(span => span.start)
  var merged = List<Span>()
  for at, span in in_order {
    invariant every byte: Int { covers(merged, byte) == covers(in_order[..at], byte) }
    invariant every done in merged {
      every i in at..in_order.size { done.start <= in_order[i].start }
    }

    if span.start == span.end { continue }
    if merged.last() is some(last) and span.start <= last.end {
      merged[merged.size - 1] = Span { start: last.start, end: max(last.end, span.end) }
    } else {
      merged.push(span)
    }
  }

  merged
}

// The part of a file that some downloads got between them.
pub data Coverage { ranges: List<Span>, bytes: Int }

pub fn coverage_of(spans: [Span]) -> Coverage {
  claim every byte: Int { covers(result.ranges, byte) == covers(spans, byte) }

  // Each byte counts once, whatever the size of the file that the spans are in.
  claim every size: Size {
    if every span in spans { span.end <= size } { result.bytes == covered_count(spans, size) }
  }

  ranges = merge(spans)
  prove every size: Size {
    if every span in spans { span.end <= size } { total_size(ranges) == covered_count(spans, size) }
  } by {
    if every span in spans { span.end <= size } { same_count(spans, ranges, size) }
  }

  Coverage { bytes: ranges.sum(span => span.end - span.start), ranges }
}

spec fn total_size(spans: [Span]) -> Int { spans.sum(span => span.end - span.start) }

proof fn same_count(spans: [Span], ranges: [Span], size: Int) {
  require size >= 0, are_apart(ranges), every span in spans { span.end <= size }
  require every byte: Int { covers(ranges, byte) == covers(spans, byte) }
  claim total_size(ranges) == covered_count(spans, size)

  prove every range in ranges { range.end <= size } by { prove covers(ranges, range.end - 1) }

  sizes_add_up(ranges, size)
}

// The file splits into the bytes before the last range, the bytes in it, and those after it.
proof fn sizes_add_up(ranges: [Span], size: Int) {
  require size >= 0, are_apart(ranges), every range in ranges { range.end <= size }
  claim total_size(ranges) == covered_count(ranges, size)

  last = ranges.last() else return
  earlier = ranges[..ranges.size - 1]
  sizes_add_up(earlier, last.start)
  count_same(range_list(0, last.start), byte => covers(earlier, byte), byte => covers(ranges, byte))
  prove range_list(last.start, last.end).count(byte => covers(ranges, byte))
    == last.end - last.start
  prove range_list(last.end, size).count(byte => covers(ranges, byte)) == 0

  // The three parts make up the whole file.
  range_list_join(0, last.start, last.end)
  range_list_join(0, last.end, size)
}
