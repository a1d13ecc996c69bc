import random
import server/store
import ./histories { at, download, leak, upload }

fn counted(events: History, leaks: [Findings], fixed: [Findings] = []) -> List<List<Int>> {
  traces = fixed.map(findings => tracing.follow(events, findings))
  found = find_reproduced(events, leaks, traces, leaks.map(_ => Frozen.of(Set<Int>())))

  // What counted before makes no difference, even if it was as many files.
  for shift in [0, 1] {
    before = found.map(files => Frozen.of(Set.of(files.keys().map(file => file + shift))))
    expect find_reproduced(events, leaks, traces, before) == found
  }

  found.map(files => files.keys().sorted())
}

expect counted(store.Table(), []) == []

test "a reproduction counts only while no leak holds its copy" {
  var events: History = store.Table()
  (lib, again) = (upload(edit events, "thief"), upload(edit events, "v"))
  leaks = [leak("thief", [(lib, again)])]
  expect counted(events, leaks, fixed: [leak("w")]) == [[lib]]
  expect counted(events, leaks, fixed: [leak("w"), leak("v")]) == [[]]
}

test "a file can't vouch for itself" {
  var events: History = store.Table()
  lib = upload(edit events, "thief")
  download(edit events, "v", lib)
  again = upload(edit events, "v")
  expect counted(events, [leak("thief", [(lib, again)])]) == [[]]
}

test "two leaks' files can't vouch for each other, but either can be freed from outside" {
  var events: History = store.Table()
  (lib, tool) = (upload(edit events, "one"), upload(edit events, "two"))
  download(edit events, "v", tool)
  download(edit events, "w", lib)
  var leaks = [
    leak("one", [(lib, upload(edit events, "v"))]),
    leak("two", [(tool, upload(edit events, "w"))]),
  ]

  expect counted(events, leaks) == [[], []]
  leaks[each(0, 1)].cleared = Set.of([lib, tool])
  expect counted(events, leaks) == [[lib], [tool]]
}

test "each of a long line of reproductions counts, whichever way it runs in the history" {
  var events: History = store.Table()
  files = List.filled_by(2000, _ => upload(edit events, "thief"))
  order = if each(false, true) { files.reversed() } else { files }
  pairs = order.map(file => {
    if file > 0 { download(edit events, "v{file}", file - 1) }
    (file, upload(edit events, "v{file}"))
  })

  expect counted(events, [leak("thief", pairs)]) == [files]
  expect counted(events, [leak("thief", pairs.filter(((file, _)) => file != 700))])
    == [files[..700]]
}

// This follows the rule word for word, and traces every leak again in each round.
fn counted_in_rounds(events: History, leaks: [Findings]) -> List<List<Int>> {
  var found = leaks.map(_ => List<Int>())
  loop {
    traces =
      List.filled_by(leaks.size, i => tracing.follow(events, leaks[i], Frozen.of(Set.of(found[i]))))
    next = leaks.map(findings => findings.reproductions.keys().sorted().filter(file => {
      traces.all(each_trace => not each_trace.holds(events, findings.reproductions[file]))
    }))

    if next == found { return found }
    found = next
  }
}

// Many events and rebuilds share a time, and uploads span rebuilds and each other.
test "the same ones count as when every round is traced" {
  var rng = random.new(each(0..40))
  for _ in 0..50 {
    var events: History = store.Table()
    var files: List<Int> = [upload(edit events, "m0")], seconds = 0
    for _ in 0..rng.below(60) {
      seconds += rng.below(2)
      machine = "m{rng.below(6)}"
      if rng.below(2) == 0 {
        files.push(upload(edit events, machine, seconds, took: rng.below(2) * rng.below(6)))
      } else {
        download(edit events, machine, files[rng.below(files.size)], seconds)
      }
    }

    leaks = List.filled_by(3, i => {
      var findings = Findings { token: "m{i}", since: at(rng.below(2) * rng.below(seconds + 1)) }
      for _ in 0..rng.below(8) {
        findings.rebuilds.get_or_insert("m{rng.below(6)}", []).push(at(rng.below(seconds + 1)))
      }

      for place, file in files {
        if rng.below(12) == 0 { findings.cleared.add(file) }
        later = rng.choice(files[place + 1..]) else continue
        if i < 2 and rng.below(2) == 0 {
          findings.reproductions.edit_value(pairs => { pairs[file] = later })
        }
      }

      findings
    })

    expect counted(events, leaks[..2], fixed: leaks[2..]) == counted_in_rounds(events, leaks)[..2]
  }
}
