import server/store
import ./histories { at, download, leak, upload }

fn suspects(events: History, findings: Findings, reproduced: [Int] = []) -> List<Int> {
  found = follow(events, findings, Frozen.of(Set.of(reproduced)))
  held = events.all().keys().filter(file => found.holds(events, file))
  expect events.all().keys().filter(file => Lookup(found).holds(events, file)) == held
  held
}

expect suspects(store.Table(), leak()) == []

test "the leak begins at its starting time, and suspicion only travels forward" {
  var events: History = store.Table()
  _ = upload(edit events, "thief", 9)
  planted = upload(edit events, "thief", 10)

  // These three are in the same millisecond, so only their order tells them apart.
  _ = upload(edit events, "a", 20)
  download(edit events, "a", planted, 20)
  built = upload(edit events, "a", 20)
  expect suspects(events, leak(since: 10)) == [planted, built]
}

test "a file that's reached by two chains is held until both are cleared" {
  var events: History = store.Table()
  (left, right) = (upload(edit events, "thief", 10), upload(edit events, "thief", 11))
  download(edit events, "a", left, 20)
  download(edit events, "a", right, 21)
  built = upload(edit events, "a", 30)

  expect suspects(events, leak(cleared: [left])) == [right, built]
  expect suspects(events, leak(cleared: [right])) == [left, built]
  expect suspects(events, leak(cleared: [left, right])) == []
  expect follow(events, leak(cleared: [left])).chain_of(events, built)
    == [Link { file: built, download: 3 }, Link { file: right, download: none }]
}

test "a file that's reproduced is let off just as one that's cleared" {
  var events: History = store.Table()
  (left, right) = (upload(edit events, "thief", 10), upload(edit events, "thief", 11))
  download(edit events, "a", left, 20)
  download(edit events, "a", right, 21)
  built = upload(edit events, "a", 30)

  expect suspects(events, leak(), reproduced: [left]) == [right, built]
  expect suspects(events, leak(), reproduced: [built]) == [left, right]
  expect suspects(events, leak(cleared: [right]), reproduced: [left]) == []
}

test "a rebuild only counts if it's strictly between the download and the upload's start" {
  var events: History = store.Table()
  planted = upload(edit events, "thief", 10)
  download(edit events, "a", planted, 20)
  built = upload(edit events, "a", 30, took: 5)

  seconds = each(19..=31)
  expected: List<Int> = if 21 <= seconds <= 24 { [planted] } else { [planted, built] }
  expect suspects(events, leak(rebuilds: [("a", seconds), ("b", 22)])) == expected
}

test "a rebuilt machine is suspect again once it downloads a suspect file again" {
  var events: History = store.Table()
  planted = upload(edit events, "thief", 10)
  download(edit events, "a", planted, 20)
  _ = upload(edit events, "a", 30)
  download(edit events, "a", planted, 40)
  built = upload(edit events, "a", 50)
  expect suspects(events, leak(rebuilds: [("a", 99), ("a", 25)])) == [planted, built]
}

test "a machine needs a rebuild until one comes strictly after its last suspect download" {
  var events: History = store.Table()
  (planted, honest) = (upload(edit events, "thief", 10), upload(edit events, "c", 11))
  download(edit events, "b", planted, 15)
  download(edit events, "c", honest, 16)
  download(edit events, "a", planted, 20)
  download(edit events, "a", planted, 25)

  seconds = each(19..=31)
  found = follow(events, leak(rebuilds: [("a", seconds)])).suspect_machines(events, at(30))
  b = SuspectMachine { machine: "b", download: 2 }
  a = SuspectMachine { machine: "a", download: if 21 <= seconds <= 25 { 5 } else { 4 } }
  expected: List<SuspectMachine> = if 26 <= seconds <= 29 { [b] } else { [a, b] }
  expect found == expected
}

test "rebuilding the leaked token's machine frees nothing that the token uploaded" {
  var events: History = store.Table()
  planted = upload(edit events, "thief", 30)
  expect suspects(events, leak(rebuilds: [("thief", 20)])) == [planted]
}

test "a machine that keeps using its own output has a short chain" {
  var events: History = store.Table()
  var latest = upload(edit events, "thief", 10)
  for seconds in 20..120 {
    download(edit events, "a", latest, seconds)
    latest = upload(edit events, "a", seconds)
  }

  expect follow(events, leak()).chain_of(events, latest)?.size == 2
}
