// Decisions take turns, since each is traced from the findings that the last one left. A decision
// waits for its leak's turn, and then for the turn that all leaks have in common. Several can share
// that one, unless there are reproductions, which make each leak bear on the others.
import error
import server/slots
import ./quarantine
import ./state { database }

// The common turn has this many shares, which is more than there can be requests.
const all_shares = 1 << 40

// Runs a decision that records no reproduction. It fails with 503 if the request's time runs out.
pub fn run<R>(leak: Str, work: fn() -> R fails error.Error) -> R {
  in_leaks_turn(leak, () => try_beside_others(work) else in_common_turn(all_shares, work))
}

// Runs a decision that may record the first reproduction, when no other is under way.
pub fn run_alone<R>(leak: Str, work: fn() -> R fails error.Error) -> R {
  in_leaks_turn(leak, () => in_common_turn(all_shares, work))
}

// Returns none, without running `work`, if any leak has a reproduction. That can't change
// meanwhile, since recording one takes every share.
fn try_beside_others<R>(work: fn() -> R fails error.Error) -> R? {
  in_common_turn(1, () => {
    if quarantine.has_reproductions(database.state().leaks) { none } else { some(work()) }
  })
}

fn in_leaks_turn<R>(leak: Str, work: fn() -> R fails error.Error) -> R {
  slots.run_when_free("leak {leak}", () => 1, forever, work) else fail busy()
}

fn in_common_turn<R>(shares: Size, work: fn() -> R fails error.Error) -> R {
  slots.run_when_free_by_size("all leaks", shares, all_shares, forever, work) else fail busy()
}

// Either a request's time ran out, or an earlier decision was saved after its request had given up.
pub fn busy() -> error.Error { error.unavailable("this leak is busy with other decisions") }
