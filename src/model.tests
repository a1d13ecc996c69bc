// Runs random steps on the real server and on a plain model, which is written from SPEC.md and
// NOTES.md and calls nothing of the server's.
import random
import server/scenarios { kill, start }
import ./scenes {
  Holder, clear, moment, new_token, quarantined, rebuild, report_leak, responder, with_server,
}

const file_size = 10
const step_count = 60

// Token t belongs to machine t % 4, so two machines have two tokens. Only the first two tokens
// leak.
const machine_count = 4
const token_count = 6
const leak_count = 2

// The model's time is the number of a step.
type Step =
  | idle
  | upload(token: Int, file: Int)
  | download(token: Int, file: Int, from: Int, to: Int)

// A rebuild is a machine, and the step that it came just before.
data Leak { path: Text, since: Int, cleared: Set<Int> = Set(), rebuilds: Set<(Int, Int)> = Set() }

data Model { steps: List<Step> = [], files: List<Int> = [], leaks: Map<Int, Leak> = Map() }

fn Model.held_by(self, leaked: Int, leak: Leak) -> List<Int> {
  var held = List<Int>(), is_dirty = List.filled(machine_count, false)
  for time, step in @steps {
    for machine in 0..machine_count {
      if leak.rebuilds.has((machine, time)) { is_dirty[machine] = false }
    }

    match step {
      :idle => {}
      :download(token, file, _, _) => if held.has(file) { is_dirty[token % machine_count] = true }
      :upload(token, file) => {
        is_planted = token == leaked and time >= leak.since
        if (is_planted or is_dirty[token % machine_count]) and not leak.cleared.has(file) {
          held.push(file)
        }
      }
    }
  }

  held
}

fn Model.exposed_bytes(self, leaked: Int, leak: Leak) -> Int {
  var bytes = Set<(Int, Int)>()
  for step in @steps[leak.since..] {
    if step is :download(token, file, from, to) and token == leaked {
      for byte in from..=to { bytes.add((file, byte)) }
    }
  }

  bytes.size
}

fn Model.use_token(edit self, edit rng: random.Rng, holders: [Holder]) -> Step {
  token = rng.below(token_count)
  if @leaks.has(token) {
    expect holders[token].fetch(0) == 401
    return :idle
  }

  if @files.is_empty() or rng.below(2) == 0 {
    file = holders[token].upload("app", "x".repeat(file_size))
    @files.push(file)
    return :upload(token, file)
  }

  file = @files[rng.below(@files.size)]
  from = rng.below(file_size)
  to = from + rng.below(file_size - from)
  reply = holders[token].client.with_header("range", "bytes={from}-{to}").get("/files/{file}")
  is_held = @leaks.any((leaked, leak) => @held_by(leaked, leak).has(file))
  expect reply.status() == if is_held { 423 } else { 206 }
  if is_held { :idle } else { :download(token, file, from, to) }
}

// `times` has the moment just before each step.
fn Model.respond(edit self, edit rng: random.Rng, holders: [Holder], times: [Moment]) {
  (leaked, time) = (rng.below(leak_count), rng.below(times.size))
  edit leak = @leaks.get(leaked) else {
    since = time / 2
    @leaks[leaked] = Leak { path: report_leak(holders[leaked], times[since]), since }
    return
  }

  file = @files[rng.below(@files.size)]
  machine = rng.below(machine_count)
  match rng.below(6) {
    0 | 1 => {
      expect clear(leak.path, file) == 204
      leak.cleared.add(file)
    }
    2 | 3 => {
      expect rebuild(leak.path, "m{machine}", times[time]) == 204
      leak.rebuilds.add((machine, time))
    }
    4 => if leak.cleared.keys().first() is some(first) {
      expect responder().delete("{leak.path}/cleared/{first}").status() == 204
      _ = leak.cleared.swap_remove(first)
    }
    else => {
      expect responder().patch(leak.path, "\{\"since\":\"{times[time / 2]}\"}").status() == 204
      leak.since = time / 2
    }
  }
}

fn Model.compare(self) {
  for leaked, leak in @leaks {
    expect quarantined(leak.path) == @held_by(leaked, leak)
    expect responder().get(leak.path).int_at("exposed_bytes") == @exposed_bytes(leaked, leak)
  }
}

test "the server agrees with a plain model" with scenarios {
  set_time_limit(120s)
  var rng = random.new(each(0..12))
  with_server(() => {
    holders = List.filled_by(token_count, token => new_token("m{token % machine_count}"))
    var model = Model {}, times = List<Moment>()
    for step in 0..step_count {
      times.push(moment())
      if step >= step_count / 2 and rng.below(2) == 0 {
        model.respond(edit rng, holders, times)
        model.steps.push(:idle)
        model.compare()
      } else {
        model.steps.push(model.use_token(edit rng, holders))
      }
    }

    kill()
    start([])
    model.compare()
  })
}
