fn spans_of(pairs: [(Size, Size)]) -> List<Span> {
  pairs.map(((start, end)) => Span { start, end })
}

expect coverage_of([]) == Coverage { ranges: [], bytes: 0 }
expect coverage_of(spans_of([(3, 3)])) == Coverage { ranges: [], bytes: 0 }

test "overlapping, nested, repeated and touching spans are joined" {
  spans = spans_of([(20, 30), (5, 10), (0, 7), (22, 25), (10, 12), (20, 30)])
  expect coverage_of(spans) == Coverage { ranges: spans_of([(0, 12), (20, 30)]), bytes: 22 }
}

test "the count is the size of the set of bytes" (pairs: List<(u8, u8)>) {
  spans = pairs.map(((a, b)) => Span { start: min(a, b), end: max(a, b) })
  var bytes = Set<Int>()
  for span in spans {
    for byte in span.start..span.end { bytes.add(byte) }
  }

  expect coverage_of(spans).bytes == bytes.size
}
