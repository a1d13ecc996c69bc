// When a request reached the server. Its handler can't just read the clock, since the server
// library may have kept it waiting for its turn. So the time is noted as its bytes are read from
// the network.
//
// Bytes also wait to be read, while their core is stalled. So each core has a pulse, which shows
// how long that may have been.
import error
import net { Conn }
import serving
import tasks
import server/http
import ./history

// A second is allowed, and the rest of it is left for the delays that a pulse doesn't show.
const max_error = 900ms
const beat_interval = 100ms

// Each is a time in milliseconds, or 0 if that isn't known.
const last_read = serving.Note.new(:connection)
const arrival = serving.Note.new(:request)

pub shared port Pulse = Beats { beat, longest_wait }

// What had arrived by one beat has been read by the next. So whatever is read after `latest` came
// after `previous`.
pub type Beats { previous: MonotonicTime, latest: MonotonicTime }

pub fn Beats.new(now: MonotonicTime) -> Beats { Beats { previous: now, latest: now } }

fn Beats.beat(edit self, now: MonotonicTime) { @previous = replace(edit @latest, now) }

fn Beats.longest_wait(self, now: MonotonicTime) -> Duration { now - @previous }

// Runs until it's canceled.
pub fn keep_pulse() {
  while tasks.sleep(beat_interval) is not :canceled { Pulse.beat(Clock.monotonic()) }
}

// Returns how long ago to say that some bytes came, or none if no answer is sure to be near enough.
fn age_of(longest_wait: Duration) -> Duration? {
  claim (result is none) == (longest_wait > max_error * 2)
  claim if result is some(age) {
    every wait: Duration {
      if 0s <= wait <= longest_wait { age - max_error <= wait <= age + max_error }
    }
  }

  // Bytes that were read promptly aren't dated before they came.
  claim if longest_wait <= max_error { result == 0s }

  if longest_wait > max_error * 2 { none } else { max(longest_wait - max_error, 0s) }
}

fn note_read() {
  age = age_of(Pulse.longest_wait(Clock.monotonic()))
  last_read.set(
    if age is some(known) { history.to_recorded_time(Clock.now() - known).ms() } else { 0 }
  )
}

// The real network, with each connection's last read noted.
pub data Dated {}

pub Dated is Net {
  forward listen, listen_as, accept, connect, connect_public, peek, wait_for_any, wait_for_close
  forward write, write_pieces, write_counted, write_some, bytes_written, unacked_bytes
  forward peer_key, cancel_on_close, shutdown, cancel_holder, close, reset_on_close, is_open
  forward keep_open, attach_to_task

  fn read(self, c: Conn, edit into: List<u8>, max_bytes: Int) -> Net.read {
    result = Net.read(c, edit into, max_bytes)
    if result is :ok(count) and count > 0 { note_read() }
    result
  }

  fn read_some(self, c: Conn, edit into: List<u8>, max_bytes: Int) -> Net.read_some {
    result = Net.read_some(c, edit into, max_bytes)
    if result is :ok(count) and count > 0 { note_read() }
    result
  }
}

// Call this as a request signs in, when its headers have been read and its body hasn't.
pub fn note_request(request: http.SignInRequest) {
  if not request.is_recheck() { arrival.set(last_read.get()) }
}

// Returns when this request came in. Fails with 503 if that isn't known to within a second.
pub fn started() -> Moment {
  ms = arrival.get()
  if ms == 0 {
    fail error.unavailable("the server was stalled when this request came in")
  }

  Moment.from_ms(ms)
}
