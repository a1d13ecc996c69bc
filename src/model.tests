// Runs random steps on the real server and on a plain model, which is written from SPEC.md and
// NOTES.md and calls nothing of the server's.
import json
import random
import tasks
import server/scenarios { Reply, kill, start }
import ./scenes {
  Holder, clear, moment, move_start, new_token, quarantined, rebuild, report_leak, reproduce,
  reproductions, responder, time_at, try_promote, with_server, withdraw_clearance, withdraw_rebuild,
  withdraw_reproduction,
}

const file_size = 10
const first_decision = 30

// Token t belongs to machine t % 4, so two machines have two tokens. Only the first two tokens
// leak.
const machine_count = 4
const token_count = 6
const leak_count = 2

// The model's time is the number of a step.
// `pair` is the file and the copy, if the event is about a reproduction.
data Event { step: Int, action: Action, pair: (Int, Int)? = none }

type Action =
  | upload(token: Int, started: Int)
  | download(token: Int, file: Int, from: Int, to: Int)
  | decision(leaked: Int, kind: Text)

// A rebuild is a machine, and the step that it came just before. `copies` is by file.
data Leak {
  path: Text,
  since: Int,
  cleared: Set<Int> = Set(),
  rebuilds: Set<(Int, Int)> = Set(),
  copies: Map<Int, Int> = Map(),
}

// `times` has the moment just before each step. A file's id is its upload's place in `events`.
// `spares` has more tokens and their machines. They're only issued, and perhaps revoked. `stored`
// has each file's name and bytes, and `sources` has the source of each that was promoted.
data Model {
  holders: List<Holder>,
  spares: List<(Int, Holder)> = [],
  times: List<Moment> = [],
  events: List<Event> = [],
  files: List<Int> = [],
  stored: Map<Int, (Text, Text)> = Map(),
  sources: Map<Int, Int> = Map(),
  leaks: Map<Int, Leak> = Map(),
}

// The downloads of held files, before event `until`, that were still on a machine at `step`.
fn Model.taints(self, leak: Leak, held: [Int], machine: Int, step: Int, until: Int) -> List<Int> {
  var found = List<Int>()
  for number, event in @events[..until] {
    :download(token, file, _, _) = event.action else continue
    is_wiped =
      leak.rebuilds.keys().any(((wiped, at)) => wiped == machine and event.step < at <= step)
    if token % machine_count == machine and held.has(file) and not is_wiped { found.push(number) }
  }

  found
}

// `counting` has reproductions, each as its leak and its file.
fn Model.held_given(self, counting: [(Int, Int)], leaked: Int, leak: Leak) -> List<Int> {
  var held = List<Int>()
  for file, event in @events {
    :upload(token, started) = event.action else continue
    is_planted = token == leaked and event.step >= leak.since
    is_tainted = not @taints(leak, held, token % machine_count, started, file).is_empty()
    is_let_off = leak.cleared.has(file) or counting.has((leaked, file))
    if (is_planted or is_tainted) and not is_let_off { held.push(file) }
  }

  held
}

// Start with none counting, count each one whose copy no leak then holds, and repeat until no more
// are added.
fn Model.counting(self) -> List<(Int, Int)> {
  var found = List<(Int, Int)>()
  loop {
    held = @leaks.entry_list().flat_map(entry => @held_given(found, entry.key, entry.value))
    size = found.size
    for leaked, leak in @leaks {
      for file, copy_id in leak.copies {
        if not held.has(copy_id) { found.push_unique((leaked, file)) }
      }
    }

    if found.size == size { return found }
  }
}

fn Model.held_by(self, leaked: Int, leak: Leak) -> List<Int> {
  @held_given(@counting(), leaked, leak)
}

fn Model.is_held(self, file: Int) -> Bool {
  @leaks.any((leaked, leak) => @held_by(leaked, leak).has(file))
}

// The file that was really sent.
fn Model.original_of(self, file: Int) -> Int { @original_of(@sources.get(file) else return file) }

// Has a flag for each byte, which says whether it was read from any of these files.
fn Model.exposed_bytes(self, leaked: Int, leak: Leak, files: [Int]) -> List<Bool> {
  var is_exposed = List.filled(file_size, false)
  for event in @events {
    :download(token, fetched, from, to) = event.action else continue
    if token == leaked and files.has(fetched) and event.step >= leak.since {
      for byte in from..=to { is_exposed[byte] = true }
    }
  }

  is_exposed
}

// Returns the new step's number.
fn Model.next_step(edit self) -> Int {
  @times.push(moment())
  @times.size - 1
}

fn Model.record(edit self, take action: Action, pair: (Int, Int)? = none) {
  @events.push(Event { step: @times.size - 1, action, pair })
}

// An upload's name and bytes go by the step in which it started. Many are the same.
fn name_and_bytes(started: Int) -> (Text, Text) {
  (if started % 4 == 0 { "lib" } else { "app" }, "{min(started % 5, 1)}".repeat(file_size))
}

fn send_file(holder: Holder, started: Int, took: Duration) -> Reply {
  (name, bytes) = name_and_bytes(started)
  holder.client.with_slow_body(took).call_with_bytes("POST", "/files?name={name}", bytes)
}

fn Model.finish_upload(edit self, token: Int, started: Int, reply: Reply) {
  if @leaks.has(token) {
    // If the token was reported meanwhile, the server's check every 30 s may have cut the upload
    // off.
    report = @events.first_where(event => event.action == :decision(token, "start_set"))
    was_cut_off = report is some(event) and event.step > started and reply.status() == 504
    expect was_cut_off or reply.status() == 401
    return
  }

  @add_file(token, started, name_and_bytes(started), reply)
}

fn Model.add_file(edit self, token: Int, started: Int, take stored: (Text, Text), reply: Reply) {
  expect reply.status() == 201 and reply.text_at("name") == stored.0
  file = @events.size
  @files.push(file)
  @stored[file] = stored
  @record(:upload(token, started))
  expect reply.int_at("id") == file and reply.json_at("quarantined") == "{@is_held(file)}"
}

fn Model.upload(edit self, token: Int) {
  started = @next_step()
  @finish_upload(token, started, send_file(@holders[token], started, 0s))
}

// The upload lasts for a few steps, which are mostly about its own machine.
fn Model.upload_slowly(edit self, edit rng: random.Rng, token: Int) {
  (started, holder, machine) = (@next_step(), copy @holders[token], token % machine_count)
  (_, reply) = tasks.all(
    () => {
      for _ in 0..=rng.below(3) {
        match rng.below(4) {
          0 | 1 => @download(edit rng, token)
          2 => @record_rebuild(rng.below(leak_count), machine, @next_step())
          else => if not @leaks.is_empty() { @respond(edit rng) }
        }
      }

      _ = @next_step()
    },
    () => send_file(holder, started, 30s),
  )

  @finish_upload(token, started, reply)
}

fn Model.download(edit self, edit rng: random.Rng, token: Int) {
  _ = @next_step()
  file = @files[rng.below(@files.size)]
  from = rng.below(file_size)
  to = from + rng.below(file_size - from)
  reply = @holders[token].client.with_header("range", "bytes={from}-{to}").get("/files/{file}")
  expect reply.status() == if @leaks.has(token) { 401 } else if @is_held(file) { 423 } else { 206 }
  if reply.status() != 206 { return }
  expect reply.body == @stored[file].1[from..=to]
  @record(:download(token, file, from, to))
}

fn Model.promote(edit self, edit rng: random.Rng, token: Int) {
  (started, source) = (@next_step(), @files[rng.below(@files.size)])
  (name, _) = name_and_bytes(started)
  reply = try_promote(@holders[token].client, source, name)
  expect reply.status()
    == if @leaks.has(token) { 401 } else if @is_held(source) { 423 } else { 201 }
  if reply.status() != 201 { return }

  @record(:download(token, source, 0, -1))  // It has no bytes.
  @sources[@events.size] = source
  @add_file(token, started, (name, @stored[source].1), reply)
}

fn Model.issue_or_revoke(edit self, edit rng: random.Rng) {
  if @spares.is_empty() or rng.below(3) > 0 {
    machine = rng.below(machine_count)
    @spares.push((machine, new_token("m{machine}")))
  } else {
    (_, spare) = @spares[rng.below(@spares.size)]
    expect responder().delete("/tokens/{spare.id}").status() == 204
  }
}

fn Model.record_rebuild(edit self, leaked: Int, machine: Int, step: Int) {
  edit leak = @leaks.get(leaked) else return
  expect rebuild(leak.path, "m{machine}", @times[step]) == 204
  if leak.rebuilds.has((machine, step)) { return }
  leak.rebuilds.add((machine, step))
  @record(:decision(leaked, "rebuild_recorded"))
}

// A decision that changes nothing isn't recorded.
fn Model.respond(edit self, edit rng: random.Rng) {
  (leaked, step) = (rng.below(leak_count), rng.below(@next_step() + 1))
  var leak = copy @leaks.get(leaked) else {
    since = step / 2
    @leaks[leaked] = Leak { path: report_leak(@holders[leaked], @times[since]), since }
    return @record(:decision(leaked, "start_set"))
  }

  kind = match rng.below(8) {
    0 | 1 | 2 => return @record_rebuild(leaked, rng.below(machine_count), step)
    3 | 4 => {
      file = @files[rng.below(@files.size)]
      expect clear(leak.path, file) == 204
      leak.cleared.add(file)
      "cleared"
    }
    5 => {
      file = rng.choice(leak.cleared.keys()) else return
      expect withdraw_clearance(leak.path, file) == 204
      _ = leak.cleared.swap_remove(file)
      "clearance_withdrawn"
    }
    6 => {
      (machine, at) = rng.choice(leak.rebuilds.keys()) else return
      expect withdraw_rebuild(leak.path, "m{machine}", @times[at]) == 204
      _ = leak.rebuilds.swap_remove((machine, at))
      "rebuild_withdrawn"
    }
    else => {
      expect move_start(leak.path, @times[step / 2]) == 204
      leak.since = step / 2
      "start_set"
    }
  }

  if leak != @leaks[leaked] { @record(:decision(leaked, kind)) }
  @leaks[leaked] = leak
}

fn Model.is_copy_by(self, token: Int, file: Int, later: Int) -> Bool {
  @events[later].action is :upload(uploader, _)
    and uploader == token
    and later > file
    and @stored[file] == @stored[later]
}

fn Model.reproduce_or_withdraw(edit self, edit rng: random.Rng) {
  (leaked, token, _) = (rng.below(leak_count), rng.below(token_count), @next_step())
  var leak = copy @leaks.get(leaked) else return
  if rng.below(4) == 0 {
    file = rng.choice(leak.copies.keys()) else @files[0]
    withdrawn = leak.copies.swap_remove(file)
    expect withdraw_reproduction(leak.path, file) == if withdrawn is none { 404 } else { 204 }
    @record(:decision(leaked, "reproduction_withdrawn"), (file, withdrawn else return))
  } else {
    free = @files.filter(file => not @is_held(file))
    pairs = @held_by(leaked, leak).filter_map(file => {
      (file, try free.filter(later => @is_copy_by(token, file, later)).max())
    })

    expect reproduce(leak.path, @holders[token]) == pairs
    for (file, copy_id) in pairs {
      leak.copies[file] = copy_id
      @record(:decision(leaked, "reproduction_recorded"), (file, copy_id))
    }
  }

  @leaks[leaked] = leak
}

// Any valid chain will do, so this checks each link of the one that the server gives.
fn Model.check_chain(self, leaked: Int, leak: Leak, held: [Int], summary: Reply, first: Int) {
  reply = responder().get("{leak.path}/quarantine/{first}")
  expect reply.status() == if held.has(first) { 200 } else { 404 }
  if not held.has(first) { return }

  var file = first
  size = reply.int_at("chain.size")
  expect size > 0
  for i in 0..size {
    expect reply.int_at("chain.{i}.file") == file and held.has(file)
    @check_event(reply, "chain.{i}.upload", file)
    :upload(token, started) = @events[file].action else panic("a file's event is its upload")
    if i == size - 1 {
      expect token == leaked and @events[file].step >= leak.since
      expect not reply.json_at("chain.{i}").contains("after_download")
    } else {
      number = reply.int_at("chain.{i}.after_download.number")
      expect @taints(leak, held, token % machine_count, started, file).has(number)
      @check_event(reply, "chain.{i}.after_download", number)
      file = reply.int_at("chain.{i}.after_download.file")
    }
  }

  check_by_shown_times(reply, summary)
}

// Checks a chain as a responder would, with nothing but its times and those in the leak's summary.
fn check_by_shown_times(reply: Reply, summary: Reply) {
  last = reply.int_at("chain.size") - 1
  expect time_at(summary, "since") <= time_at(reply, "chain.{last}.upload.at")
  for i in 0..last {
    (download, upload) = ("chain.{i}.after_download", "chain.{i}.upload")
    (fetched, started) = (time_at(reply, "{download}.at"), time_at(reply, "{upload}.started"))
    expect time_at(reply, "chain.{i + 1}.upload.at") <= fetched <= time_at(reply, "{upload}.at")
    for j in 0..summary.int_at("rebuilds.size") {
      if summary.text_at("rebuilds.{j}.machine") != reply.text_at("{upload}.machine") { continue }
      expect not (fetched < time_at(summary, "rebuilds.{j}.at") < started)
    }
  }
}

fn Model.step_at(self, time: Moment) -> Int { @times.count(before => before < time) - 1 }

fn Model.check_event(self, reply: Reply, path: Str, number: Int) {
  event = @events[number]
  expect reply.int_at("{path}.number") == number
  expect @step_at(time_at(reply, "{path}.at")) == event.step
  if event.action is :upload(_, started) {
    expect @step_at(time_at(reply, "{path}.started")) == started
  } else {
    expect not reply.json_at(path).contains(`"started"`)
  }

  if @sources.get(number) is some(source) {
    expect reply.int_at("{path}.source") == source
  } else {
    expect not reply.json_at(path).contains(`"source"`)
  }

  if event.pair is some(pair) {
    expect (reply.int_at("{path}.file"), reply.int_at("{path}.copy")) == pair
  } else {
    expect not reply.json_at(path).contains(`"copy"`)
  }

  (token, kind, file) = match event.action {
    :upload(token, _) => (token, "upload", number)
    :download(token, file, from, to) => {
      expect reply.json_at("{path}.range") == range_json(from, to + 1)
      (token, "download", file)
    }
    :decision(leaked, kind) => {
      expect reply.text_at("{path}.kind") == kind
      expect reply.text_at("{path}.leak") == @holders[leaked].id
      return
    }
  }

  expect reply.text_at("{path}.kind") == kind and reply.int_at("{path}.file") == file
  expect reply.text_at("{path}.token") == @holders[token].id
  expect reply.text_at("{path}.machine") == "m{token % machine_count}"
}

fn range_json(from: Int, to: Int) -> Text { "\{\"start\":{from},\"end\":{to}}" }

fn ranges_json(is_exposed: [Bool]) -> Text {
  var ranges = List<Text>(), from = 0
  for byte in 0..=file_size {
    if is_exposed.get(byte) == true { continue }
    if from < byte { ranges.push(range_json(from, byte)) }
    from = byte + 1
  }

  "[{ranges.join(",")}]"
}

fn Model.compare_exposure(self, leaked: Int, leak: Leak, summary: Reply) {
  reply = responder().get("{leak.path}/exposure")
  var file_count = 0, total = 0
  for file in @files {
    names = @files.filter(other => @original_of(other) == file)
    is_exposed = @exposed_bytes(leaked, leak, names)
    bytes = is_exposed.count(flag => flag)
    if bytes == 0 { continue }
    expect reply.int_at("files.{file_count}.file") == file
    expect reply.int_at("files.{file_count}.exposed_bytes") == bytes
    expect reply.json_at("files.{file_count}.ranges") == ranges_json(is_exposed)
    expect reply.text_at("files.{file_count}.name") == @stored[file].0
    read_as = names
      .filter(other => other != file and @exposed_bytes(leaked, leak, [other]).has(true))
      .map(other => json.object().put("file", other).put("name", @stored[other].0).finish())
    expect reply.json_at("files.{file_count}.read_as") == "[{read_as.join(",")}]"
    file_count += 1
    total += bytes
  }

  expect reply.int_at("files.size") == file_count
  expect summary.int_at("exposed_files") == file_count and summary.int_at("exposed_bytes") == total
}

// It tries each token that the machine was ever given.
fn Model.working_tokens(self, machine: Int) -> List<Text> {
  issued = List.filled_by(token_count, token => (token % machine_count, copy @holders[token]))
  var ids = List<Text>()
  for (owner, holder) in issued + @spares {
    if owner == machine and holder.client.get("/files").status() == 200 { ids.push(holder.id) }
  }

  ids.sorted()
}

fn Model.compare_machines(self, leak: Leak, held: [Int]) {
  reply = responder().get("{leak.path}/machines")
  var listed = 0
  for machine in 0..machine_count {
    taints = @taints(leak, held, machine, @times.size, @events.size)
    if taints.is_empty() { continue }
    expect reply.text_at("machines.{listed}.machine") == "m{machine}"
    @check_event(reply, "machines.{listed}.since_download", taints[0])
    expect reply.json_at("machines.{listed}.live_tokens") == json.encode(@working_tokens(machine))
    listed += 1
  }

  expect reply.int_at("machines.size") == listed
}

// It checks the chain of each of `files`, or that there's none.
fn Model.compare(self, files: [Int]) {
  counting = @counting()
  for leaked, leak in @leaks {
    held = @held_by(leaked, leak)
    summary = responder().get(leak.path)
    expect quarantined(leak.path) == held and summary.int_at("quarantined_files") == held.size
    expect summary.text_at("since") == "{@times[leak.since]}"
    expect summary.json_at("cleared") == json.encode(leak.cleared.keys().sorted())
    expect summary.int_at("rebuilds.size") == leak.rebuilds.size
    expect reproductions(leak.path) == leak.copies.keys()
      .sorted()
      .map(file => { (file, leak.copies[file], counting.has((leaked, file))) })

    // This doesn't rest on how a promotion is recorded.
    for file, source in @sources {
      is_let_off = leak.cleared.has(file) or counting.has((leaked, file))
      if held.has(source) and not is_let_off { expect held.has(file) }
    }

    @compare_exposure(leaked, leak, summary)
    @compare_machines(leak, held)
    for file in files { @check_chain(leaked, leak, held, summary, file) }
  }
}

fn Model.compare_history(self) {
  recorded = responder().get("/events?limit=1000")
  expect recorded.int_at("events.size") == @events.size
  for number in 0..@events.size { @check_event(recorded, "events.{number}", number) }

  listed = responder().get("/files?limit=1000")
  expect listed.int_at("files.size") == @files.size
  for i, file in @files.reversed() {
    expect listed.json_at("files.{i}.quarantined") == "{@is_held(file)}"
  }
}

fn run_beside_model(
  seed: Int,
  step_count: Int,
  has_reproductions: Bool,
  has_promotions: Bool = false,
) {
  var rng = random.new(seed)
  with_server(() => {
    holders = List.filled_by(token_count, token => new_token("m{token % machine_count}"))
    var model = Model { holders }
    model.upload(rng.below(token_count))
    for turn in 0..step_count {
      token = rng.below(token_count)
      if turn >= first_decision and rng.below(2) == 0 {
        if has_reproductions and rng.below(2) == 0 {
          model.reproduce_or_withdraw(edit rng)
        } else {
          model.respond(edit rng)
        }

        model.issue_or_revoke(edit rng)
        model.compare([model.files[rng.below(model.files.size)]])
      } else if has_promotions and rng.below(3) == 0 {
        model.promote(edit rng, token)
      } else {
        match rng.below(4) {
          0 => model.upload(token)
          1 => model.upload_slowly(edit rng, token)
          else => model.download(edit rng, token)
        }
      }
    }

    kill()
    start([])
    model.compare(model.files)
    model.compare_history()
  })
}

test "the server agrees with a plain model" with scenarios {
  set_time_limit(120s)
  run_beside_model(each(0..24), step_count: 60, has_reproductions: false)
}

// These free so many files that the runs above are kept without them.
test "the server agrees with a plain model when there are reproductions" with scenarios {
  set_time_limit(240s)
  run_beside_model(each(0..24), step_count: 100, has_reproductions: true)
}

test "the server agrees with a plain model when there are promotions" with scenarios {
  set_time_limit(240s)
  run_beside_model(each(0..24), step_count: 80, has_reproductions: true, has_promotions: true)
}
