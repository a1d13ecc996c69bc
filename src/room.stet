// Keeps room in memory for responders' decisions. Once three quarters of it is in use, the store
// only takes small changes from them, and a leak that has reached 200 machines is
// larger than that. So machines have to stop first.
import error
import serving

const machines_percent = 73

// A change can't ask how much memory is in use, so this is measured just before one.
pub type Room { is_left: Bool }

pub fn for_machines() -> Room {
  Room { is_left: not serving.lasts_past(machines_percent, 0) }
}

// Call this last in a machine's change, so that any other refusal comes first.
pub fn Room.check(self) {
  if not @is_left {
    fail error.new(507, "the rest of the memory is kept for decisions", code: "memory")
  }
}
