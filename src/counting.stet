// Finds the reproductions that count. Counting one can free the copy of another, and so on, so
// tracing again after each round could read a long history thousands of times. This reads it once.
//
// It starts with no file known to be free, and replays each machine's steps. A replay frees the
// uploads that it passes, and waits at a download until that file is free. A reproduction waits
// until its copy is free under every leak, and then frees its file. Files that vouch for each other
// are left waiting.
import ./history { History }
import ./suspicion { Findings, is_suspect }
import ./tracing { Trace }
import ./vouching { counts, is_held_after }

// A machine's download of `file`, or its upload, whose `time` is when it started.
data Step { number: Int, file: Int, time: Moment }

fn Step.is_upload(self) -> Bool { @file == @number }

// Is each of the machine's downloads before event `until` among the first `count` of these steps?
spec fn has_downloads(
  history: History,
  machine: Str,
  steps: [Step],
  count: Int,
  until: Int,
) -> Bool {
  every number in 0..until {
    if history.row(number) is some(event)
        and event.action is :download(download)
        and download.machine == machine {
      any i, step in steps {
        i < count and not step.is_upload() and step.file == download.file and step.time == event.at
      }
    }
  }
}

// Is each upload here the machine's, and after all of the downloads that came before it?
spec fn are_steps_of(history: History, machine: Str, steps: [Step]) -> Bool {
  every i, step in steps {
    if step.is_upload() {
      history.row(step.file)?.action is some(:upload(upload))
        and upload.machine == machine
        and upload.started == step.time
        and has_downloads(history, machine, steps, i, step.file)
    }
  }
}

// Returns each machine's steps among the first `count` events, in order.
fn steps_by_machine(history: History, count: Int) -> Map<Text, List<Step>> {
  claim every machine, steps in result { are_steps_of(history, machine, steps) }

  var found = Map<Text, List<Step>>()
  for number in 0..count {
    invariant every machine: Text {
      steps = found.get(machine) else []
      are_steps_of(history, machine, steps)
        and has_downloads(history, machine, steps, steps.size, number)
    }

    event = history.get(number) else panic("events are numbered with no gaps")
    match event.action {
      :upload(upload) => {
        step = Step { number, file: number, time: upload.started }
        found.get_or_insert(upload.machine, []).push(step)
      }
      :download(download) => {
        if download.file >= number { panic("a file is uploaded before it's downloaded") }
        step = Step { number, file: download.file, time: event.at }
        found.get_or_insert(download.machine, []).push(step)
      }
      :inspection(_) | :ruling(_) => {}
    }
  }

  found
}

// Follows a machine under one leak, from one of its rebuilds or else from the start. It has passed
// the steps before `next`, and those from `end` on are left to other replays.
data Replay { leak: Size, machine: Text, rebuilt: Moment?, next: Size = 0, end: Size }

spec fn Replay.is_planned(self, leaks: [Findings]) -> Bool {
  @leak < leaks.size
    and if @rebuilt is some(time) {
      leaks[@leak].rebuilds.get(@machine) is some(times) and times.has(time)
    }
}

// Returns enough replays that each upload has one from the last rebuild before it started.
fn plan_replays(leaks: [Findings], steps: Map<Text, List<Step>>) -> List<Replay> {
  claim every replay in result { replay.is_planned(leaks) and replay.next == 0 }

  var replays = List<Replay>()
  for leak, findings in leaks {
    for machine, own in steps {
      rebuilds = findings.rebuilds.get(machine) else []
      var ends = Map<Moment?, Size>()
      for i, step in own {
        invariant every rebuilt, _ in ends {
          if rebuilt is some(time) { rebuilds.has(time) }
        }

        if step.is_upload() {
          ends[rebuilds.filter(time => time < step.time).max()] = i + 1
        }
      }

      for rebuilt, end in ends { replays.push(Replay { leak, machine, rebuilt, end }) }
    }
  }

  replays
}

type Task = replay(index: Size) | reproduction(leak: Size, file: Int)

// A leak is known by its place in the list. `free` has the files that each is known not to hold.
type Search {
  free: Set<(Size, Int)> = Set(),
  ready: List<Task> = [],
  waiting: Map<(Size, Int), List<Task>> = Map(),
}

// At first only the cleared files are known to be free.
fn Search.start(leaks: [Findings]) -> Search {
  claim every leak: Size, file: Int {
    if result.free.has((leak, file)) and leak < leaks.size { leaks[leak].cleared.has(file) }
  }

  var search = Search {}
  for leak, findings in leaks {
    for file in findings.cleared { search.free.add((leak, file)) }
    for file, _ in findings.reproductions { search.ready.push(:reproduction(leak, file)) }
  }

  search
}

fn Search.set_free(edit self, leak: Size, file: Int) {
  claim has_added(@free, old @free, leak, file)

  @free.add((leak, file))
  if @waiting.swap_remove((leak, file)) is some(woken) { @ready.append(woken) }
}

fn Search.wait_for(edit self, leak: Size, file: Int, task: Task) {
  @waiting.get_or_insert((leak, file), []).push(task)
}

// Returns a leak that isn't yet known to have let go of this file.
fn Search.first_holder(self, leak_count: Size, file: Int) -> Size? {
  claim if result is none {
    every leak in 0..leak_count { @free.has((leak, file)) }
  }

  for leak in 0..leak_count {
    if not @free.has((leak, file)) { return leak }
  }

  none
}

fn is_planted(history: History, findings: Findings, file: Int) -> Bool {
  history.get(file) is some(event)
    and event.action is :upload(upload)
    and upload.token == findings.token
    and event.at >= findings.since
}

// Has the replay only passed downloads that were wiped, or whose files are free?
spec fn Replay.is_clean(self, steps: [Step], free: Set<(Size, Int)>) -> Bool {
  every i, step in steps {
    i >= @next or step.is_upload() or @has_wiped(step) or free.has((@leak, step.file))
  }
}

fn Replay.has_wiped(self, download: Step) -> Bool {
  @rebuilt is some(time) and download.time < time
}

// Skips the downloads that do no harm, and returns the next step, which is an upload or a download
// to wait at. Returns none at its end.
fn Replay.advance(edit self, steps: [Step], free: Set<(Size, Int)>) -> Step? {
  claim self == Replay { ..old self, next: @next }
  claim if (old self).is_clean(steps, free) { @is_clean(steps, free) }
  claim result is none or result == steps.get(@next)

  while @next < @end {
    step = steps[@next]
    if step.is_upload() or not (@has_wiped(step) or free.has((@leak, step.file))) { return step }
    @next += 1
  }

  none
}

// Is an upload that this replay has come to free under its leak?
fn Replay.frees(self, history: History, findings: Findings, upload: Step) -> Bool {
  is_after_rebuild = not (@rebuilt is some(time) and upload.time <= time)
  is_after_rebuild and not is_planted(history, findings, upload.file)
}

// Returns the files whose reproductions count under each of `leaks`. `others` has the traces of
// the rest, which have no reproductions, and so hold the same files whatever counts.
pub fn find_reproduced(history: History, leaks: [Findings], others: [Trace]) -> List<Set<Int>> {
  spec all = findings_of_all(leaks, others)
  spec is_usable = every other in others {
    tracing.is_exact(history, other, history.size()) and other.reproduced.is_empty()
  }

  claim result.size == leaks.size
  claim every findings in leaks { vouching.has_copies_in(history, findings) }
  claim if is_usable {
    every leak, files in result {
      every file in files { counts(history, all, leaks[leak], file) }
    }
  }

  var search = Search.start(leaks)
  steps = steps_by_machine(history, events_needed(history, leaks))
  var replays = plan_replays(leaks, steps)
  for index in 0..replays.size {
    invariant is_grounded(history, all, leaks, search.free)

    search.ready.push(:replay(index))
  }

  var reproduced = List.filled(leaks.size, Set<Int>())
  while search.ready.pop() is some(task) {
    invariant reproduced.size == leaks.size
    invariant every replay in replays {
      replay.is_planned(leaks)
        and if steps.get(replay.machine) is some(own) { replay.is_clean(own, search.free) }
    }

    invariant if is_usable { is_grounded(history, all, leaks, search.free) }
    invariant if is_usable {
      every leak, files in reproduced {
        every file in files { counts(history, all, leaks[leak], file) }
      }
    }

    spec before = search.free
    match task {
      :replay(index) => {
        edit replay = replays[index]
        step = replay.advance(steps[replay.machine], search.free) else continue
        if not step.is_upload() {
          search.wait_for(replay.leak, step.file, task)
          continue
        }

        if replay.frees(history, leaks[replay.leak], step) {
          search.set_free(replay.leak, step.file)
          proof if is_usable {
            clean_upload_is_free(history, all, leaks, before, steps[replay.machine], replay)
            stays_grounded(history, all, leaks, before, search.free, replay.leak, step.file)
          }
        }

        replay.next += 1
        search.ready.push(task)
      }
      :reproduction(leak, file) => {
        copy_id = leaks[leak].reproductions[file]
        if search.first_holder(leaks.size, copy_id) is some(holder) {
          search.wait_for(holder, copy_id, task)
        } else if not tracing.any_holds(others, history, copy_id) {
          reproduced[leak].add(file)
          search.set_free(leak, file)
          proof if is_usable {
            prove every other in others {
              not is_held_after(history, all, before.size, other.findings, copy_id)
            } by {
              vouching.held_are_suspect(
                history, all, before.size, other.findings, other.reproduced, copy_id,
              )
            }

            prove vouching.counts_after(history, all, before.size + 1, leaks[leak], file)
            stays_grounded(history, all, leaks, before, search.free, leak, file)
          }
        }
      }
    }
  }

  reproduced
}

// Nothing after the last copy has any bearing on which reproductions count.
fn events_needed(history: History, leaks: [Findings]) -> Int {
  claim every findings in leaks { vouching.has_copies_in(history, findings) }

  var count = 0
  for findings in leaks {
    for _, copy_id in findings.reproductions { count = max(count, copy_id + 1) }
  }

  if count > history.size() { panic("a copy is uploaded before it's recorded") }
  count
}

pub spec fn findings_of_all(leaks: [Findings], others: [Trace]) -> [Findings] {
  claim every findings in leaks {
    any listed in result { identical(listed, findings) }
  }

  claim every other in others {
    any listed in result { identical(listed, other.findings) }
  }

  leaks + others.map(other => other.findings)
}

// Each file that's found to be free takes at most one more round of counting.
spec fn is_grounded(
  history: History,
  all: [Findings],
  leaks: [Findings],
  free: Set<(Size, Int)>,
) -> Bool {
  every leak: Size, file: Int {
    if free.has((leak, file)) and leak < leaks.size {
      not is_held_after(history, all, free.size, leaks[leak], file)
    }
  }
}

spec fn has_added(
  after: Set<(Size, Int)>,
  before: Set<(Size, Int)>,
  leak: Size,
  file: Int,
) -> Bool {
  after.size == before.size + (if before.has((leak, file)) { 0 } else { 1 })
    and every key: (Size, Int) { after.has(key) == (before.has(key) or key == (leak, file)) }
}

proof fn stays_grounded(
  history: History,
  all: [Findings],
  leaks: [Findings],
  before: Set<(Size, Int)>,
  after: Set<(Size, Int)>,
  leak: Size,
  file: Int,
) {
  require leak < leaks.size, has_added(after, before, leak, file)
  require is_grounded(history, all, leaks, before)
  require not is_held_after(history, all, before.size + 1, leaks[leak], file)
  claim is_grounded(history, all, leaks, after)

  prove every other: Size, known: Int {
    if before.has((other, known)) and other < leaks.size {
      not is_held_after(history, all, after.size, leaks[other], known)
    }
  } by {
    vouching.more_rounds_only_free(history, all, before.size, after.size, leaks[other], known)
  }
}

proof fn clean_upload_is_free(
  history: History,
  all: [Findings],
  leaks: [Findings],
  free: Set<(Size, Int)>,
  steps: [Step],
  replay: Replay,
) {
  require replay.is_planned(leaks), replay.is_clean(steps, free), replay.next < steps.size
  require are_steps_of(history, replay.machine, steps), is_grounded(history, all, leaks, free)
  require steps[replay.next].is_upload(),
    replay.frees(history, leaks[replay.leak], steps[replay.next])
  claim not is_held_after(history, all, free.size + 1, leaks[replay.leak], steps[replay.next].file)

  (findings, file) = (leaks[replay.leak], steps[replay.next].file)

  // The replay has passed every download that could have gone into this file.
  prove every number in 0..file {
    if suspicion.feeds(history, findings, number, file) {
      free.has((replay.leak, suspicion.file_fetched(history, number)))
    }
  }

  vouching.more_rounds_only_free(history, all, free.size, free.size + 1, findings, file)
}

// Does the trace have just the reproductions that count?
pub spec fn is_settled(history: History, all: [Findings], leak: Trace) -> Bool {
  vouching.has_copies_in(history, leak.findings) and every file: Int {
    leak.reproduced.has(file) == counts(history, all, leak.findings, file)
  }
}

// Would another round of counting add nothing?
pub spec fn misses_none(history: History, leaks: [Trace]) -> Bool {
  every leak in leaks {
    every file, copy_id in leak.findings.reproductions {
      leak.reproduced.has(file) or any other in leaks {
        is_suspect(history, other.findings, other.reproduced, copy_id)
      }
    }
  }
}

// The search is only proved to count none wrongly, so this checks that it has left none out.
pub fn check_none_missed(history: History, leaks: [Trace]) {
  claim if every leak in leaks {
    tracing.is_exact(history, leak, history.size())
      and vouching.has_copies_in(history, leak.findings)
  } {
    misses_none(history, leaks)
  }

  is_complete = leaks.all(leak => leak.findings.reproductions.all((file, copy_id) => {
    leak.reproduced.has(file) or tracing.any_holds(leaks, history, copy_id)
  }))

  if not is_complete { panic("a reproduction counts if no leak holds its copy") }
}

// If another round would add nothing, then neither would any number of them.
pub proof fn has_all_that_count(history: History, all: [Findings], leaks: [Trace], rounds: Int) {
  require misses_none(history, leaks),
    every leak in leaks {
      any findings in all { identical(findings, leak.findings) }
    }

  claim every leak in leaks {
    every file: Int {
      if vouching.counts_after(history, all, rounds, leak.findings, file) {
        leak.reproduced.has(file)
      }
    }
  }

  decreases max(rounds, 0)

  if rounds <= 0 { return }
  has_all_that_count(history, all, leaks, rounds - 1)
  prove every other in leaks {
    every file: Int {
      if is_suspect(history, other.findings, other.reproduced, file) {
        is_held_after(history, all, rounds - 1, other.findings, file)
      }
    }
  } by {
    vouching.suspects_are_held(history, all, rounds - 1, other.findings, other.reproduced, file)
  }
}

// A trace has the right reproductions for as long as no leak's findings change.
pub proof fn stays_settled(
  before: History,
  all_before: [Findings],
  was: Trace,
  after: History,
  all_after: [Findings],
  now: Trace,
) {
  require history.begins_with(after, before),
    now.findings == was.findings,
    now.reproduced == was.reproduced
  require vouching.all_say_as_much(all_after, all_before),
    vouching.all_say_as_much(all_before, all_after)
  require every findings in all_before { vouching.has_copies_in(before, findings) }
  require is_settled(before, all_before, was)
  claim is_settled(after, all_after, now)

  prove every file: Int {
    counts(before, all_before, was.findings, file) == counts(after, all_after, now.findings, file)
  } by {
    vouching.later_events_dont_matter(before, after, all_before, was.findings, file)
    vouching.keeps_counting(after, all_before, was.findings, all_after, now.findings, file)
    vouching.keeps_counting(after, all_after, now.findings, all_before, was.findings, file)
  }
}
