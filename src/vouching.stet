// What it means for a reproduction to count. This is only read by the prover, and counting.stet has
// the code that finds them.
//
// `all` is always the findings of every leak, and `findings` is those of one.
import ./history { History, begins_with }
import ./suspicion { Findings, feeds, file_fetched, is_from_leak, is_suspect }

// Does the leak hold this file, after so many rounds of counting? None counts at first, and each
// round counts those whose copies no leak then holds.
pub spec fn is_held_after(
  history: History,
  all: [Findings],
  rounds: Int,
  findings: Findings,
  file: Int,
) -> Bool {
  decreases (max(rounds, 0), max(file, 0))

  if findings.cleared.has(file) { return false }
  if rounds > 0
      and findings.reproductions.get(file) is some(copy_id)
      and every other in all { not is_held_after(history, all, rounds - 1, other, copy_id) } {
    return false
  }

  is_from_leak(history, findings, file) or any number in 0..file {
    feeds(history, findings, number, file)
      and is_held_after(history, all, rounds, findings, file_fetched(history, number))
  }
}

pub spec fn counts_after(
  history: History,
  all: [Findings],
  rounds: Int,
  findings: Findings,
  file: Int,
) -> Bool {
  rounds > 0
    and findings.reproductions.get(file) is some(copy_id)
    and every other in all { not is_held_after(history, all, rounds - 1, other, copy_id) }
}

pub spec fn counts(history: History, all: [Findings], findings: Findings, file: Int) -> Bool {
  any rounds: Int { counts_after(history, all, rounds, findings, file) }
}

// Does `after` have every clearance, rebuild and reproduction of `before`, and start no earlier?
pub spec fn says_as_much(after: Findings, before: Findings) -> Bool {
  after.token == before.token
    and after.since >= before.since
    and (every file in before.cleared { after.cleared.has(file) })
    and (every file, copy_id in before.reproductions { after.reproductions.get(file) == copy_id })
    and every machine, times in before.rebuilds {
      after.rebuilds.get(machine) is some(more) and every time in times { more.has(time) }
    }
}

pub spec fn all_say_as_much(after: [Findings], before: [Findings]) -> Bool {
  every later in after {
    any earlier in before { says_as_much(later, earlier) }
  }
}

// More rounds, or more said about any leak, never add a file to the quarantine. Nor does the order
// of the leaks or of their reproductions matter.
pub proof fn more_only_frees(
  history: History,
  all_before: [Findings],
  rounds_before: Int,
  before: Findings,
  all_after: [Findings],
  rounds_after: Int,
  after: Findings,
  file: Int,
) {
  require all_say_as_much(all_after, all_before), says_as_much(after, before)
  require rounds_before <= rounds_after
  claim if is_held_after(history, all_after, rounds_after, after, file) {
    is_held_after(history, all_before, rounds_before, before, file)
  }

  decreases (max(rounds_before, 0), max(file, 0))

  prove every earlier in 0..file {
    if is_held_after(history, all_after, rounds_after, after, earlier) {
      is_held_after(history, all_before, rounds_before, before, earlier)
    }
  } by {
    more_only_frees(
      history, all_before, rounds_before, before, all_after, rounds_after, after, earlier,
    )
  }

  if rounds_before > 0 and before.reproductions.get(file) is some(copy_id) {
    prove every a in all_after {
      every b in all_before {
        if says_as_much(a, b) and is_held_after(history, all_after, rounds_after - 1, a, copy_id) {
          is_held_after(history, all_before, rounds_before - 1, b, copy_id)
        }
      }
    } by {
      more_only_frees(
        history,
        all_before,
        rounds_before - 1,
        b,
        all_after,
        rounds_after - 1,
        a,
        copy_id,
      )
    }
  }
}

pub proof fn more_rounds_only_free(
  history: History,
  all: [Findings],
  rounds: Int,
  more: Int,
  findings: Findings,
  file: Int,
) {
  require rounds <= more
  claim if is_held_after(history, all, more, findings, file) {
    is_held_after(history, all, rounds, findings, file)
  }

  more_only_frees(history, all, rounds, findings, all, more, findings, file)
}

// A reproduction goes on counting in the next round.
pub proof fn counts_next_round(
  history: History,
  all: [Findings],
  rounds: Int,
  findings: Findings,
  file: Int,
) {
  claim if counts_after(history, all, rounds, findings, file) {
    counts_after(history, all, rounds + 1, findings, file)
  }

  copy_id = findings.reproductions.get(file) else return
  prove every other in all {
    if is_held_after(history, all, rounds, other, copy_id) {
      is_held_after(history, all, rounds - 1, other, copy_id)
    }
  } by {
    more_rounds_only_free(history, all, rounds - 1, rounds, other, copy_id)
  }
}

// A reproduction goes on counting when more is said about any leak.
pub proof fn keeps_counting(
  history: History,
  all_before: [Findings],
  before: Findings,
  all_after: [Findings],
  after: Findings,
  file: Int,
) {
  require all_say_as_much(all_after, all_before), says_as_much(after, before)
  claim if counts(history, all_before, before, file) { counts(history, all_after, after, file) }

  copy_id = before.reproductions.get(file) else return
  prove every rounds: Int {
    if counts_after(history, all_before, rounds, before, file) {
      counts_after(history, all_after, rounds, after, file)
    }
  } by {
    prove every a in all_after {
      every b in all_before {
        if says_as_much(a, b) {
          not is_held_after(history, all_after, rounds - 1, a, copy_id)
        }
      }
    } by {
      more_only_frees(history, all_before, rounds - 1, b, all_after, rounds - 1, a, copy_id)
    }
  }
}

pub spec fn has_copies_in(history: History, findings: Findings) -> Bool {
  every _, copy_id in findings.reproductions { copy_id < history.size() }
}

proof fn held_despite_later_events(
  before: History,
  after: History,
  all: [Findings],
  rounds: Int,
  findings: Findings,
  file: Int,
) {
  require begins_with(after, before), file < before.size()
  require has_copies_in(before, findings), every other in all { has_copies_in(before, other) }
  claim is_held_after(before, all, rounds, findings, file)
    == is_held_after(after, all, rounds, findings, file)
  decreases (max(rounds, 0), max(file, 0))

  prove every earlier in 0..file {
    is_held_after(before, all, rounds, findings, earlier)
      == is_held_after(after, all, rounds, findings, earlier)
  } by {
    held_despite_later_events(before, after, all, rounds, findings, earlier)
  }

  if rounds > 0 and findings.reproductions.get(file) is some(copy_id) {
    prove every other in all {
      is_held_after(before, all, rounds - 1, other, copy_id)
        == is_held_after(after, all, rounds - 1, other, copy_id)
    } by {
      held_despite_later_events(before, after, all, rounds - 1, other, copy_id)
    }
  }
}

// No upload or download makes a reproduction start or stop counting.
pub proof fn later_events_dont_matter(
  before: History,
  after: History,
  all: [Findings],
  findings: Findings,
  file: Int,
) {
  require begins_with(after, before)
  require has_copies_in(before, findings), every other in all { has_copies_in(before, other) }
  claim counts(before, all, findings, file) == counts(after, all, findings, file)

  copy_id = findings.reproductions.get(file) else return
  prove every rounds: Int {
    counts_after(before, all, rounds, findings, file)
      == counts_after(after, all, rounds, findings, file)
  } by {
    prove every other in all {
      is_held_after(before, all, rounds - 1, other, copy_id)
        == is_held_after(after, all, rounds - 1, other, copy_id)
    } by {
      held_despite_later_events(before, after, all, rounds - 1, other, copy_id)
    }
  }
}

// If `reproduced` has all that count after some round, it leaves no more files suspect than are
// held then.
pub proof fn suspects_are_held(
  history: History,
  all: [Findings],
  rounds: Int,
  findings: Findings,
  reproduced: Set<Int>,
  file: Int,
) {
  require every other: Int {
    if counts_after(history, all, rounds, findings, other) { reproduced.has(other) }
  }

  claim if is_suspect(history, findings, reproduced, file) {
    is_held_after(history, all, rounds, findings, file)
  }

  decreases max(file, 0)

  prove every earlier in 0..file {
    if is_suspect(history, findings, reproduced, earlier) {
      is_held_after(history, all, rounds, findings, earlier)
    }
  } by {
    suspects_are_held(history, all, rounds, findings, reproduced, earlier)
  }
}

// With no reproductions counted, a leak holds all that it holds in any round.
pub proof fn held_are_suspect(
  history: History,
  all: [Findings],
  rounds: Int,
  findings: Findings,
  reproduced: Set<Int>,
  file: Int,
) {
  require reproduced.is_empty()
  claim if is_held_after(history, all, rounds, findings, file) {
    is_suspect(history, findings, reproduced, file)
  }

  decreases max(file, 0)

  prove every earlier in 0..file {
    if is_held_after(history, all, rounds, findings, earlier) {
      is_suspect(history, findings, reproduced, earlier)
    }
  } by {
    held_are_suspect(history, all, rounds, findings, reproduced, earlier)
  }
}

// Is `without` the same as `all`, except that the leak at this place has no reproduction of `file`?
pub spec fn is_without(without: [Findings], all: [Findings], leak: Size, file: Int) -> Bool {
  without.size == all.size and every i, findings in without {
    identical(findings, Findings { ..all[i], reproductions: findings.reproductions })
      and every other: Int {
        findings.reproductions.get(other)
          == if i == leak and other == file { none } else { all[i].reproductions.get(other) }
      }
  }
}

// No file vouches for itself, directly or by way of others. If a reproduction counts, then its copy
// would be free even if it had never been recorded.
pub proof fn no_file_vouches_for_itself(
  history: History,
  all: [Findings],
  without: [Findings],
  leak: Size,
  file: Int,
  rounds: Int,
) {
  require leak < all.size, is_without(without, all, leak, file)
  claim if counts_after(history, all, rounds, all[leak], file) {
    all[leak].reproductions.get(file) is some(copy_id) and any enough: Int {
      every other in without { not is_held_after(history, without, enough, other, copy_id) }
    }
  }

  decreases max(rounds, 0)

  if rounds <= 0 { return }
  copy_id = all[leak].reproductions.get(file) else return
  if counts_after(history, all, rounds - 1, all[leak], file) {
    no_file_vouches_for_itself(history, all, without, leak, file, rounds - 1)
  } else if counts_after(history, all, rounds, all[leak], file) {
    prove every i, other in without {
      not is_held_after(history, without, rounds - 1, other, copy_id)
    } by {
      has_no_effect_until_it_counts(history, all, without, leak, file, rounds - 1, i, copy_id)
    }
  }
}

proof fn has_no_effect_until_it_counts(
  history: History,
  all: [Findings],
  without: [Findings],
  leak: Size,
  missing: Int,
  rounds: Int,
  i: Size,
  file: Int,
) {
  require leak < all.size, i < all.size, is_without(without, all, leak, missing)
  require not counts_after(history, all, rounds, all[leak], missing)
  claim if is_held_after(history, without, rounds, without[i], file) {
    is_held_after(history, all, rounds, all[i], file)
  }

  decreases (max(rounds, 0), max(file, 0))

  prove every earlier in 0..file {
    if is_held_after(history, without, rounds, without[i], earlier) {
      is_held_after(history, all, rounds, all[i], earlier)
    }
  } by {
    has_no_effect_until_it_counts(history, all, without, leak, missing, rounds, i, earlier)
  }

  if rounds > 0 and all[i].reproductions.get(file) is some(copy_id) {
    if all[leak].reproductions.get(missing) is some(its_copy) {
      prove every other in all {
        if is_held_after(history, all, rounds - 1, other, its_copy) and rounds > 1 {
          is_held_after(history, all, rounds - 2, other, its_copy)
        }
      } by {
        more_rounds_only_free(history, all, rounds - 2, rounds - 1, other, its_copy)
      }
    }

    prove every j, other in without {
      if is_held_after(history, without, rounds - 1, other, copy_id) {
        is_held_after(history, all, rounds - 1, all[j], copy_id)
      }
    } by {
      has_no_effect_until_it_counts(history, all, without, leak, missing, rounds - 1, j, copy_id)
    }
  }
}
