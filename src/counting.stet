// Finds the reproductions that count. Counting one can free the copy of another, and so on, so
// tracing again after each round could read a long history thousands of times. This reads it once.
//
// It starts with no file known to be free, and replays each machine's steps. A replay frees the
// uploads that it passes, and waits at a download until that file is free. A reproduction waits
// until its copy is free under every leak, and then frees its file. Files that vouch for each other
// are left waiting.
import ./history { History }
import ./suspicion { Findings }
import ./tracing { Trace }

// A machine's download of `file`, or its upload, whose `time` is when it started.
data Step { number: Int, file: Int, time: Moment }

fn Step.is_upload(self) -> Bool { @file == @number }

// Returns each machine's steps among the first `count` events, in order.
fn steps_by_machine(history: History, count: Int) -> Map<Text, List<Step>> {
  var found = Map<Text, List<Step>>()
  for number in 0..count {
    event = history.get(number) else panic("events are numbered with no gaps")
    match event.action {
      :upload(upload) => {
        step = Step { number, file: number, time: upload.started }
        found.get_or_insert(upload.machine, []).push(step)
      }
      :download(download) => {
        if download.file >= number { panic("a file is uploaded before it's downloaded") }
        step = Step { number, file: download.file, time: event.at }
        found.get_or_insert(download.machine, []).push(step)
      }
      :inspection(_) | :ruling(_) => {}
    }
  }

  found
}

// Follows a machine under one leak, from one of its rebuilds or else from the start. It has passed
// the steps before `next`, and those from `end` on are left to other replays.
data Replay { leak: Size, machine: Text, rebuilt: Moment?, next: Size = 0, end: Size }

// Returns enough replays that each upload has one from the last rebuild before it started.
fn plan_replays(leaks: [Findings], steps: Map<Text, List<Step>>) -> List<Replay> {
  var replays = List<Replay>()
  for leak, findings in leaks {
    for machine, own in steps {
      rebuilds = findings.rebuilds.get(machine) else []
      var ends = Map<Moment?, Size>()
      for i, step in own {
        if step.is_upload() {
          ends[rebuilds.filter(time => time < step.time).max()] = i + 1
        }
      }

      for rebuilt, end in ends { replays.push(Replay { leak, machine, rebuilt, end }) }
    }
  }

  replays
}

type Task = replay(index: Size) | reproduction(leak: Size, file: Int)

// A leak is known by its place in the list. `free` has the files that each is known not to hold.
type Search {
  free: Set<(Size, Int)> = Set(),
  ready: List<Task> = [],
  waiting: Map<(Size, Int), List<Task>> = Map(),
}

fn Search.set_free(edit self, leak: Size, file: Int) {
  @free.add((leak, file))
  if @waiting.swap_remove((leak, file)) is some(woken) { @ready.append(woken) }
}

fn Search.wait_for(edit self, leak: Size, file: Int, task: Task) {
  @waiting.get_or_insert((leak, file), []).push(task)
}

fn is_planted(history: History, findings: Findings, file: Int) -> Bool {
  history.get(file) is some(event)
    and event.action is :upload(upload)
    and upload.token == findings.token
    and event.at >= findings.since
}

// Runs a replay as far as it can go. Returns the file that it has to wait for, or none at its end.
fn Search.advance(
  edit self,
  history: History,
  findings: Findings,
  steps: [Step],
  edit replay: Replay,
) -> Int? {
  while replay.next < replay.end {
    step = steps[replay.next]
    if step.is_upload() {
      is_after_rebuild = not (replay.rebuilt is some(time) and step.time <= time)
      if is_after_rebuild and not is_planted(history, findings, step.file) {
        @set_free(replay.leak, step.file)
      }
    } else {
      is_wiped = replay.rebuilt is some(time) and step.time < time
      if not is_wiped and not @free.has((replay.leak, step.file)) { return step.file }
    }

    replay.next += 1
  }

  none
}

// Returns the files whose reproductions count under each of `leaks`. `others` has the traces of
// the rest, which have no reproductions, and so hold the same files whatever counts.
pub fn find_reproduced(history: History, leaks: [Findings], others: [Trace]) -> List<Set<Int>> {
  var search = Search {}, last_copy = -1
  for leak, findings in leaks {
    for file in findings.cleared { search.set_free(leak, file) }
    for file, copy_id in findings.reproductions {
      last_copy = max(last_copy, copy_id)
      if not tracing.any_holds(others, history, copy_id) {
        search.ready.push(:reproduction(leak, file))
      }
    }
  }

  steps = steps_by_machine(history, last_copy + 1)
  var replays = plan_replays(leaks, steps)
  for index in 0..replays.size { search.ready.push(:replay(index)) }

  var reproduced = List.filled(leaks.size, Set<Int>())
  while search.ready.pop() is some(task) {
    match task {
      :replay(index) => {
        edit replay = replays[index]
        file = search.advance(history, leaks[replay.leak], steps[replay.machine], edit replay)
          else continue
        search.wait_for(replay.leak, file, task)
      }
      :reproduction(leak, file) => {
        copy_id = leaks[leak].reproductions[file]
        if search.first_holder(leaks.size, copy_id) is some(holder) {
          search.wait_for(holder, copy_id, task)
        } else {
          reproduced[leak].add(file)
          search.set_free(leak, file)
        }
      }
    }
  }

  reproduced
}

// Returns a leak that isn't yet known to have let go of this file.
fn Search.first_holder(self, leak_count: Size, file: Int) -> Size? {
  for leak in 0..leak_count {
    if not @free.has((leak, file)) { return leak }
  }

  none
}
