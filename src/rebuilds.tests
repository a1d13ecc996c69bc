test "the last rebuild before a time is found in any order, sorted first or not" {
  times = each([3, 1, 5], [1, 3, 5], [5, 3, 1]).map(Moment.from_seconds)
  findings = Findings { token: "t", since: times[0], rebuilds: Map.of_pairs([("ci", times)]) }
  timeline = each(sorted(findings), unsorted())
  for (end, before, until) in [(0, 0, 0), (1, 0, 1), (2, 1, 1), (3, 1, 3), (5, 3, 5), (6, 5, 5)] {
    at = Moment.from_seconds(end)
    expect (timeline.last_before(findings, "ci", at)?.seconds() else 0) == before
    expect (timeline.last_before(findings, "ci", at, included: true)?.seconds() else 0) == until
    expect timeline.last_before(findings, "other", at) is none
  }
}
