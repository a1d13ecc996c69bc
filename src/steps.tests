import server/store
import ./histories { download, leak, upload }

test "a machine's steps leave out files that no leak has reached, and repeats until a rebuild" {
  var events: History = store.Table()
  _ = (upload(edit events, "thief"), upload(edit events, "honest"))

  // Event n is at n seconds, and the even ones are of the thief's file.
  for number in 2..12 { download(edit events, "ci", number % 2, seconds: number) }

  leaks: List<Findings> = [
    leak("thief", rebuilds: [("ci", 9), ("ci", 2)]),
    leak("other", rebuilds: [("ci", 6)]),
  ]
  found = find(events, proof_only(leaks), leaks, 12)
  expect [0, 3, 7, 11].map(start => found.first_from("ci", start)) == [2, 6, 10, none]
}
