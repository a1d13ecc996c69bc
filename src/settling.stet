// A trace is settled if it has just the reproductions that count. This has the check that every
// decision makes of that, and the lemmas about settled traces.
//
// `all` is always the findings of every leak.
import ./history { History }
import ./suspicion { Findings, is_suspect }
import ./tracing { Holders, Trace }
import ./vouching { counts, is_held_after }

// Does the trace have just the reproductions that count?
pub spec fn is_settled(history: History, all: [Findings], leak: Trace) -> Bool {
  vouching.has_copies_in(history, leak.findings) and every file: Int {
    leak.reproduced.has(file) == counts(history, all, leak.findings, file)
  }
}

// Would another round of counting add nothing?
pub spec fn misses_none(history: History, leaks: [Trace]) -> Bool {
  every leak in leaks {
    every file, copy_id in leak.findings.reproductions {
      leak.reproduced.has(file) or any other in leaks {
        is_suspect(history, other.findings, other.reproduced, copy_id)
      }
    }
  }
}

// The search is only proved to count none wrongly, so this checks that it has left none out.
pub fn check_none_missed(history: History, leaks: [Trace]) {
  claim if every leak in leaks {
    tracing.is_exact(history, leak, history.size())
      and vouching.has_copies_in(history, leak.findings)
  } {
    misses_none(history, leaks)
  }

  holders = Holders(leaks)
  is_complete = leaks.all(leak => leak.findings.reproductions.all((file, copy_id) => {
    leak.reproduced.has(file) or holders.hold(history, copy_id)
  }))

  if not is_complete { panic("a reproduction counts if no leak holds its copy") }
}

// If another round would add nothing, then neither would any number of them.
pub proof fn has_all_that_count(history: History, all: [Findings], leaks: [Trace], rounds: Int) {
  require misses_none(history, leaks),
    every leak in leaks {
      any findings in all { identical(findings, leak.findings) }
    }

  claim every leak in leaks {
    every file: Int {
      if vouching.counts_after(history, all, rounds, leak.findings, file) {
        leak.reproduced.has(file)
      }
    }
  }

  decreases max(rounds, 0)

  if rounds <= 0 { return }
  has_all_that_count(history, all, leaks, rounds - 1)
  prove every other in leaks {
    every file: Int {
      if is_suspect(history, other.findings, other.reproduced, file) {
        is_held_after(history, all, rounds - 1, other.findings, file)
      }
    }
  } by {
    vouching.suspects_are_held(history, all, rounds - 1, other.findings, other.reproduced, file)
  }
}

// A trace has the right reproductions for as long as no leak's findings change.
pub proof fn stays_settled(
  before: History,
  all_before: [Findings],
  was: Trace,
  after: History,
  all_after: [Findings],
  now: Trace,
) {
  require history.begins_with(after, before),
    now.findings == was.findings,
    now.reproduced == was.reproduced
  require vouching.all_say_as_much(all_after, all_before),
    vouching.all_say_as_much(all_before, all_after)
  require every findings in all_before { vouching.has_copies_in(before, findings) }
  require is_settled(before, all_before, was)
  claim is_settled(after, all_after, now)

  prove every file: Int {
    counts(before, all_before, was.findings, file) == counts(after, all_after, now.findings, file)
  } by {
    vouching.later_events_dont_matter(before, after, all_before, was.findings, file)
    vouching.keeps_counting(after, all_before, was.findings, all_after, now.findings, file)
    vouching.keeps_counting(after, all_after, now.findings, all_before, was.findings, file)
  }
}
