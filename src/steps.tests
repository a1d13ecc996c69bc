import server/store
import ./history { Download, Upload }
import ./spans { Span }

fn at(seconds: Int) -> Moment { Moment.from_seconds(seconds) }

test "a machine's steps leave out files that no leak has reached, and repeats until a rebuild" {
  var events: History = store.Table()
  for token in ["thief", "honest"] {
    _ = history.record(
      edit events,
      at(0),
      :upload(Upload { token, machine: token, started: at(0) }),
    )
  }

  // Event n is at n seconds, and the even ones are of the thief's file.
  for number in 2..12 {
    span = Span { start: 0, end: 1 }
    download = Download { token: "ci", machine: "ci", file: number % 2, span }
    _ = history.record(edit events, at(number), :download(download))
  }

  leaks: List<Findings> = [
    Findings { token: "thief", since: at(0), rebuilds: Map.of_pairs([("ci", [at(9), at(2)])]) },
    Findings { token: "other", since: at(0), rebuilds: Map.of_pairs([("ci", [at(6)])]) },
  ]

  found = find(events, proof_only(leaks), leaks, 12)
  expect [0, 3, 7, 11].map(start => found.first_from("ci", start)) == [2, 6, 10, none]
}
