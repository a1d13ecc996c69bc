// Finds the reproductions that count. Counting one can free the copy of another, and so on, so
// tracing again after each round could read a long history thousands of times.
//
// An upload is free if all that its machine had downloaded since its last rebuild is. So a replay
// goes through a machine's steps, and waits at a download until that file is known to be free. A
// reproduction waits until its copy is free under every leak, and then frees its file. Files that
// vouch for each other are left waiting.
//
// A thief decides how many files there are, and how little memory is left for this. So it doesn't
// list the free files, but keeps how far each replay has got, and only starts those that it needs.
import ./history { History, count_before, is_in_order }
import ./steps { Steps }
import ./suspicion { Findings, is_suspect }
import ./tracing { Trace }
import ./vouching { counts, counts_after, is_held_after }

// A machine's life under one leak, from one of its rebuilds or else from the start. A leak is known
// by its place in the list.
data Stretch { leak: Size, machine: Text, rebuilt: Moment? }

// It has passed the steps before event `next`, and is needed as far as the upload `until`.
data Replay { next: Int, until: Int = -1 }

fn Replay.is_idle(self) -> Bool { @next > @until }

type Task = replay(Stretch) | reproduction(leak: Size, file: Int)

// It looks at the events before `end`. `counted` is the number of files in `reproduced`, and
// `waiting` has the tasks that need a leak to let go of a file.
type Search {
  end: Int,
  steps: Steps,
  reproduced: List<Set<Int>>,
  counted: Int = 0,
  replays: Map<Stretch, Replay> = Map(),
  ready: List<Task> = [],
  waiting: Map<(Size, Int), List<Task>> = Map(),
}

// Was each of the machine's downloads before event `next` wiped, or of a file that's free?
spec fn Stretch.is_clean(
  self,
  history: History,
  findings: Findings,
  reproduced: Set<Int>,
  next: Int,
) -> Bool {
  every number in 0..next {
    if history.row(number) is some(event)
        and event.action is :download(download)
        and download.machine == @machine
        and is_suspect(history, findings, reproduced, download.file) {
      @rebuilt is some(time) and event.at < time
    }
  }
}

spec fn Search.is_sound(self, history: History, leaks: [Findings]) -> Bool {
  @steps.cover(history, leaks, @end)
    and is_in_order(history, @end)
    and @reproduced.size == leaks.size
    and every stretch, replay in @replays {
      stretch.leak < leaks.size
        and replay.next <= @end
        and stretch.is_clean(history, leaks[stretch.leak], @reproduced[stretch.leak], replay.next)
    }
}

spec fn Search.counts_as(self, other: Search) -> Bool {
  identical(@reproduced, other.reproduced) and @counted == other.counted
}

// Is the file known to be free under this leak? If not, this starts the replay that may show it.
fn Search.ask(edit self, history: History, leaks: [Findings], leak: Size, file: Int) -> Bool {
  claim @counts_as(old self)
  claim if (old self).is_sound(history, leaks) { @is_sound(history, leaks) }
  claim if (old self).is_sound(history, leaks) and result {
    leak < leaks.size and not is_suspect(history, leaks[leak], @reproduced[leak], file)
  }

  findings = leaks[leak]
  if findings.cleared.has(file) or @reproduced[leak].has(file) { return true }
  if file >= @end { panic("nothing after the last copy is asked about") }
  event = history.get(file) else return true
  :upload(upload) = event.action else return true
  if upload.token == findings.token and event.at >= findings.since { return false }
  if not @steps.has_before(upload.machine, file) { return true }

  rebuilt = findings.rebuilds.get(upload.machine)?.filter(time => time < upload.started).max()
  stretch = Stretch { leak, machine: upload.machine, rebuilt }
  replay = @replays.get(stretch) else @new_replay(history, leaks, stretch)
  if replay.next < file and replay.is_idle() { @ready.push(:replay(stretch)) }
  until = if replay.next < file { max(replay.until, file) } else { replay.until }
  @replays[stretch] = Replay { ..replay, until }
  replay.next >= file
}

fn Search.new_replay(self, history: History, leaks: [Findings], stretch: Stretch) -> Replay {
  claim if @is_sound(history, leaks) and stretch.leak < leaks.size {
    result.next <= @end
      and stretch.is_clean(history, leaks[stretch.leak], @reproduced[stretch.leak], result.next)
  }

  wiped = if stretch.rebuilt is some(time) { count_before(history, @end, time) } else { 0 }
  Replay { next: @step_from(stretch.machine, wiped) }
}

fn Search.step_from(self, machine: Str, start: Int) -> Int {
  min(@steps.first_from(machine, start) else @end, @end)
}

// Goes on with a replay, as far as it's needed or until it has to wait.
fn Search.advance(edit self, history: History, leaks: [Findings], stretch: Stretch) {
  claim @counts_as(old self)
  claim if (old self).is_sound(history, leaks) { @is_sound(history, leaks) }

  while not @replays[stretch].is_idle() {
    invariant @counts_as(old self)
    invariant if (old self).is_sound(history, leaks) { @is_sound(history, leaks) }

    number = @replays[stretch].next
    if history.get(number)?.action is some(:download(download)) {
      if not @ask(history, leaks, stretch.leak, download.file) {
        return @wait_for(stretch.leak, download.file, :replay(stretch))
      }
    } else {
      @wake(stretch.leak, number)
    }

    @replays[stretch].next = @step_from(stretch.machine, number + 1)
  }
}

fn Search.wait_for(edit self, leak: Size, file: Int, take task: Task) {
  @waiting.get_or_insert((leak, file), []).push(task)
}

// The file may have been freed, so the tasks that were waiting for that ask again.
fn Search.wake(edit self, leak: Size, file: Int) {
  if @waiting.swap_remove((leak, file)) is some(woken) { @ready.append(woken) }
}

// Returns a leak that isn't yet known to have let go of this file. It asks all of them, so that
// their replays are done by the time that the first one's is.
fn Search.first_holder(edit self, history: History, leaks: [Findings], file: Int) -> Size? {
  claim @counts_as(old self)
  claim if (old self).is_sound(history, leaks) { @is_sound(history, leaks) }
  claim if (old self).is_sound(history, leaks) and result is none {
    every leak, findings in leaks { not is_suspect(history, findings, @reproduced[leak], file) }
  }

  var holder: Size? = none
  for leak in 0..leaks.size {
    invariant @counts_as(old self)
    invariant if (old self).is_sound(history, leaks) { @is_sound(history, leaks) }
    invariant if (old self).is_sound(history, leaks) and holder is none {
      every asked in 0..leak {
        not is_suspect(history, leaks[asked], @reproduced[asked], file)
      }
    }

    if not @ask(history, leaks, leak, file) and holder is none { holder = leak }
  }

  holder
}

// Each reproduction that's counted takes at most one more round of counting.
spec fn Search.is_grounded(self, history: History, all: [Findings], leaks: [Findings]) -> Bool {
  @is_sound(history, leaks)
    and @counted >= 0
    and (every findings in leaks { vouching.has_copies_in(history, findings) })
    and every leak, files in @reproduced {
      every file in files { counts_after(history, all, @counted, leaks[leak], file) }
    }
}

// Does the tasks that are ready, and those that they start or wake.
fn Search.run(edit self, history: History, leaks: [Findings], others: [Trace]) {
  spec all = findings_of_all(leaks, others)
  spec is_usable = (old self).is_grounded(history, all, leaks) and are_usable(history, others)

  claim @reproduced.size == (old @reproduced).size
  claim if is_usable { @is_grounded(history, all, leaks) }

  while @ready.pop() is some(task) {
    invariant @reproduced.size == (old @reproduced).size
    invariant if is_usable { @is_grounded(history, all, leaks) }

    match task {
      :replay(stretch) => @advance(history, leaks, stretch)
      :reproduction(leak, file) => {
        copy_id = leaks[leak].reproductions[file]
        if tracing.any_holds(others, history, copy_id) { continue }
        if @first_holder(history, leaks, copy_id) is some(holder) {
          @wait_for(holder, copy_id, task)
          continue
        }

        spec before = self
        @reproduced[leak].add(file)
        @counted += 1
        proof if is_usable {
          free_copy_counts(history, leaks, others, before, leak, file)
          stays_grounded(history, all, leaks, before, self, leak, file)
        }

        @wake(leak, file)
      }
    }
  }
}

spec fn are_usable(history: History, others: [Trace]) -> Bool {
  every other in others {
    tracing.is_exact(history, other, history.size()) and other.reproduced.is_empty()
  }
}

// Returns the files whose reproductions count under each of `leaks`. `others` has the traces of
// the rest, which have no reproductions, and so hold the same files whatever counts.
pub fn find_reproduced(history: History, leaks: [Findings], others: [Trace]) -> List<Set<Int>> {
  spec all = findings_of_all(leaks, others)

  claim result.size == leaks.size
  claim every findings in leaks { vouching.has_copies_in(history, findings) }
  claim if are_usable(history, others) {
    every leak, files in result {
      every file in files { counts(history, all, leaks[leak], file) }
    }
  }

  end = events_needed(history, leaks)
  reproduced = List.filled(leaks.size, Set<Int>())
  var search = Search { end, steps: steps.find(history, leaks, end), reproduced }
  for leak, findings in leaks {
    invariant search.reproduced.size == leaks.size
    invariant if are_usable(history, others) { search.is_grounded(history, all, leaks) }

    for file, _ in findings.reproductions {
      invariant search.reproduced.size == leaks.size
      invariant if are_usable(history, others) { search.is_grounded(history, all, leaks) }

      search.ready.push(:reproduction(leak, file))
      search.run(history, leaks, others)
    }
  }

  take search.reproduced
}

// Nothing after the last copy has any bearing on which reproductions count.
fn events_needed(history: History, leaks: [Findings]) -> Int {
  claim every findings in leaks { vouching.has_copies_in(history, findings) }

  var count = 0
  for findings in leaks {
    for _, copy_id in findings.reproductions { count = max(count, copy_id + 1) }
  }

  if count > history.size() { panic("a copy is uploaded before it's recorded") }
  count
}

pub spec fn findings_of_all(leaks: [Findings], others: [Trace]) -> [Findings] {
  claim every findings in leaks {
    any listed in result { identical(listed, findings) }
  }

  claim every other in others {
    any listed in result { identical(listed, other.findings) }
  }

  claim every listed in result {
    (any findings in leaks { identical(listed, findings) })
      or any other in others { identical(listed, other.findings) }
  }

  leaks + others.map(other => other.findings)
}

proof fn free_copy_counts(
  history: History,
  leaks: [Findings],
  others: [Trace],
  search: Search,
  leak: Size,
  file: Int,
) {
  spec all = findings_of_all(leaks, others)

  require search.is_grounded(history, all, leaks), are_usable(history, others), leak < leaks.size
  require leaks[leak].reproductions.get(file) is some(copy_id)
    and (every i, findings in leaks {
      not is_suspect(history, findings, search.reproduced[i], copy_id)
    })
    and every other in others {
      not is_suspect(history, other.findings, other.reproduced, copy_id)
    }

  claim counts_after(history, all, search.counted + 1, leaks[leak], file)

  (copy_id, rounds) = (leaks[leak].reproductions[file], search.counted)
  prove every i, findings in leaks {
    not is_held_after(history, all, rounds, findings, copy_id)
  } by {
    vouching.held_are_suspect(history, all, rounds, findings, search.reproduced[i], copy_id)
  }

  prove every other in others {
    not is_held_after(history, all, rounds, other.findings, copy_id)
  } by {
    vouching.held_are_suspect(history, all, rounds, other.findings, other.reproduced, copy_id)
  }
}

proof fn stays_grounded(
  history: History,
  all: [Findings],
  leaks: [Findings],
  before: Search,
  after: Search,
  leak: Size,
  file: Int,
) {
  require before.is_grounded(history, all, leaks), leak < leaks.size
  require identical(after, Search {
    ..before,
    reproduced: after.reproduced,
    counted: after.counted,
  })

  require after.counted == before.counted + 1, after.reproduced.size == leaks.size
  require every i, files in after.reproduced {
    every other: Int {
      files.has(other) == (before.reproduced[i].has(other) or (i == leak and other == file))
    }
  }

  require counts_after(history, all, after.counted, leaks[leak], file)
  claim after.is_grounded(history, all, leaks)

  prove every i, files in before.reproduced {
    every other in files { counts_after(history, all, after.counted, leaks[i], other) }
  } by {
    vouching.counts_next_round(history, all, before.counted, leaks[i], other)
  }

  prove every i, findings in leaks {
    every other: Int {
      if is_suspect(history, findings, after.reproduced[i], other) {
        is_suspect(history, findings, before.reproduced[i], other)
      }
    }
  } by {
    suspicion.findings_only_shrink_it(
      history,
      findings,
      before.reproduced[i],
      findings,
      after.reproduced[i],
      other,
    )
  }
}

// Does the trace have just the reproductions that count?
pub spec fn is_settled(history: History, all: [Findings], leak: Trace) -> Bool {
  vouching.has_copies_in(history, leak.findings) and every file: Int {
    leak.reproduced.has(file) == counts(history, all, leak.findings, file)
  }
}

// Would another round of counting add nothing?
pub spec fn misses_none(history: History, leaks: [Trace]) -> Bool {
  every leak in leaks {
    every file, copy_id in leak.findings.reproductions {
      leak.reproduced.has(file) or any other in leaks {
        is_suspect(history, other.findings, other.reproduced, copy_id)
      }
    }
  }
}

// The search is only proved to count none wrongly, so this checks that it has left none out.
pub fn check_none_missed(history: History, leaks: [Trace]) {
  claim if every leak in leaks {
    tracing.is_exact(history, leak, history.size())
      and vouching.has_copies_in(history, leak.findings)
  } {
    misses_none(history, leaks)
  }

  is_complete = leaks.all(leak => leak.findings.reproductions.all((file, copy_id) => {
    leak.reproduced.has(file) or tracing.any_holds(leaks, history, copy_id)
  }))

  if not is_complete { panic("a reproduction counts if no leak holds its copy") }
}

// If another round would add nothing, then neither would any number of them.
pub proof fn has_all_that_count(history: History, all: [Findings], leaks: [Trace], rounds: Int) {
  require misses_none(history, leaks),
    every leak in leaks {
      any findings in all { identical(findings, leak.findings) }
    }

  claim every leak in leaks {
    every file: Int {
      if vouching.counts_after(history, all, rounds, leak.findings, file) {
        leak.reproduced.has(file)
      }
    }
  }

  decreases max(rounds, 0)

  if rounds <= 0 { return }
  has_all_that_count(history, all, leaks, rounds - 1)
  prove every other in leaks {
    every file: Int {
      if is_suspect(history, other.findings, other.reproduced, file) {
        is_held_after(history, all, rounds - 1, other.findings, file)
      }
    }
  } by {
    vouching.suspects_are_held(history, all, rounds - 1, other.findings, other.reproduced, file)
  }
}

// A trace has the right reproductions for as long as no leak's findings change.
pub proof fn stays_settled(
  before: History,
  all_before: [Findings],
  was: Trace,
  after: History,
  all_after: [Findings],
  now: Trace,
) {
  require history.begins_with(after, before),
    now.findings == was.findings,
    now.reproduced == was.reproduced
  require vouching.all_say_as_much(all_after, all_before),
    vouching.all_say_as_much(all_before, all_after)
  require every findings in all_before { vouching.has_copies_in(before, findings) }
  require is_settled(before, all_before, was)
  claim is_settled(after, all_after, now)

  prove every file: Int {
    counts(before, all_before, was.findings, file) == counts(after, all_after, now.findings, file)
  } by {
    vouching.later_events_dont_matter(before, after, all_before, was.findings, file)
    vouching.keeps_counting(after, all_before, was.findings, all_after, now.findings, file)
    vouching.keeps_counting(after, all_after, now.findings, all_before, was.findings, file)
  }
}
