import ./histories { at, leak }

fn rebuilt_at(times: [Int]) -> Findings { leak(rebuilds: times.map(time => (Text("ci"), time))) }

test "the last rebuild before a time is found in any order, sorted first or not" {
  findings = rebuilt_at(each([3, 1, 5], [1, 3, 5], [5, 3, 1]))
  timeline = Timeline(findings.rebuilds)
  lasts: List<Int?> = [none, none, 1, 1, 3, 3, 5]
  for end, last in lasts {
    expect timeline.last_before("ci", at(end))?.seconds() == last
    expect scan_for_last_before(findings, "ci", at(end))?.seconds() == last
    expect timeline.last_before("other", at(end)) is none
    expect scan_for_last_before(findings, "other", at(end)) is none
  }
}

test "a rebuild separates two downloads if it's after the first, and no later than the second" {
  times = each([3, 1, 5], [1, 3, 5], [5, 3, 1])
  timeline = each(
    Timeline(rebuilt_at(times).rebuilds),
    under_any([rebuilt_at(times[..1]), rebuilt_at(times[1..])]),
  )

  for earlier in 0..=6 {
    for later in earlier..=6 {
      is_between = times.any(time => earlier < time <= later)
      expect timeline.separates("ci", at(earlier), at(later)) == is_between
      expect not timeline.separates("other", at(earlier), at(later))
    }
  }
}
