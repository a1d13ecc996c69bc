// Finds the reproductions that count. Counting one can free the copy of another, and so on, so
// tracing again after each round could read a long history thousands of times.
//
// An upload is free if all that its machine had downloaded since its last rebuild is. So a replay
// goes through a machine's steps, and waits at a download until that file is known to be free. A
// reproduction waits until its copy is free under every leak, and then frees its file. Files that
// vouch for each other are left waiting.
//
// A thief decides how many files there are, and how little memory is left for this. So it doesn't
// list the free files, but keeps how far each replay has got, and only starts those that it needs.
import ./history { History, count_before, is_in_order }
import ./rebuilds { Timeline }
import ./steps { Steps }
import ./suspicion { Findings, is_suspect }
import ./tally { Tally }
import ./tracing { Holders, Trace }
import ./vouching { counts, counts_after, is_held_after }

// A machine's life under one leak, from one of its rebuilds or else from the start. A leak is known
// by its place in the list.
data Stretch { leak: Size, machine: Text, rebuilt: Moment? }

spec fn Stretch.is_under(self, leaks: [Findings]) -> Bool {
  @leak < leaks.size
    and if @rebuilt is some(time) {
      leaks[@leak].rebuilds.get(@machine) is some(times) and times.has(time)
    }
}

// It has passed the steps before event `next`, and is needed as far as the upload `until`.
data Replay { next: Int, until: Int = -1 }

fn Replay.is_idle(self) -> Bool { @next > @until }

type Task = replay(Stretch) | reproduction(leak: Size, file: Int)

// It looks at the events before `end`. `tallies` and `timelines` are by leak, and `waiting` has the
// tasks that need a leak to let go of a file. `all` has the findings of every leak. Each
// reproduction that's counted takes at most one more of vouching.stet's `rounds`.
type Search {
  all: ProofOnly<List<Findings>>,
  end: Int,
  steps: Steps,
  tallies: List<Tally>,
  timelines: List<Timeline>,
  rounds: Int = 0,
  replays: Map<Stretch, Replay> = Map(),
  ready: List<Task> = [],
  waiting: Map<(Size, Int), List<Task>> = Map(),
}

// Was each of the machine's downloads before event `next` wiped, or of a file that's free?
spec fn Stretch.is_clean(
  self,
  history: History,
  all: [Findings],
  rounds: Int,
  findings: Findings,
  next: Int,
) -> Bool {
  every number in 0..next {
    if history.row(number) is some(event)
        and event.action is :download(download)
        and download.machine == @machine
        and is_held_after(history, all, rounds, findings, download.file) {
      @rebuilt is some(time) and event.at < time
    }
  }
}

spec fn Search.is_sound(self, history: History, leaks: [Findings]) -> Bool {
  @steps.cover(history, @all, leaks, @end)
    and is_in_order(history, @end)
    and @tallies.size == leaks.size
    and @timelines.size == leaks.size
    and (every leak, findings in leaks { @timelines[leak].is_of(findings) })
    and (every leak, findings in leaks {
      every file: Int {
        if @tallies[leak].has(findings, file) {
          counts_after(history, @all, @rounds, findings, file)
        }
      }
    })
    and every stretch, replay in @replays {
      stretch.is_under(leaks)
        and replay.next <= @end
        and stretch.is_clean(history, @all, @rounds, leaks[stretch.leak], replay.next)
    }
}

spec fn Search.counts_as(self, other: Search) -> Bool {
  identical(@all, other.all) and identical(@tallies, other.tallies) and @rounds == other.rounds
}

// Is the file known to be free under this leak? If not, this starts the replay that may show it.
fn Search.ask(edit self, history: History, leaks: [Findings], leak: Size, file: Int) -> Bool {
  claim @counts_as(old self)
  claim if (old self).is_sound(history, leaks) { @is_sound(history, leaks) }
  claim if (old self).is_sound(history, leaks) and result {
    leak < leaks.size and not is_held_after(history, @all, @rounds, leaks[leak], file)
  }

  findings = leaks[leak]
  if findings.cleared.has(file) or @tallies[leak].has(findings, file) { return true }
  if file >= @end { panic("nothing after the last copy is asked about") }
  event = history.get(file) else return true
  :upload(upload) = event.action else return true
  if upload.token == findings.token and event.at >= findings.since { return false }
  if not @steps.has_before(upload.machine, file) { return true }

  rebuilt = @timelines[leak].last_before(upload.machine, upload.started)
  stretch = Stretch { leak, machine: upload.machine, rebuilt }
  replay = @replays.get(stretch) else @new_replay(history, leaks, stretch)
  is_free = replay.next >= file
  if not is_free and replay.is_idle() { @ready.push(:replay(stretch)) }
  @replays[stretch] = if is_free {
    replay
  } else {
    Replay { ..replay, until: max(replay.until, file) }
  }

  is_free
}

fn Search.new_replay(self, history: History, leaks: [Findings], stretch: Stretch) -> Replay {
  claim if @is_sound(history, leaks) and stretch.is_under(leaks) {
    result.next <= @end
      and stretch.is_clean(history, @all, @rounds, leaks[stretch.leak], result.next)
  }

  wiped = if stretch.rebuilt is some(time) { count_before(history, @end, time) } else { 0 }
  Replay { next: @step_from(stretch.machine, wiped) }
}

fn Search.step_from(self, machine: Str, start: Int) -> Int {
  min(@steps.first_from(machine, start) else @end, @end)
}

// Goes on with a replay, as far as it's needed or until it has to wait.
fn Search.advance(edit self, history: History, leaks: [Findings], stretch: Stretch) {
  claim @counts_as(old self)
  claim if (old self).is_sound(history, leaks) { @is_sound(history, leaks) }

  while not @replays[stretch].is_idle() {
    invariant if (old self).is_sound(history, leaks) { @is_sound(history, leaks) }

    number = @replays[stretch].next
    if history.get(number)?.action is some(:download(download)) {
      if not @ask(history, leaks, stretch.leak, download.file) {
        return @wait_for(stretch.leak, download.file, :replay(stretch))
      }
    } else {
      @wake(stretch.leak, number)
    }

    @replays[stretch].next = @step_from(stretch.machine, number + 1)
  }
}

fn Search.wait_for(edit self, leak: Size, file: Int, take task: Task) {
  @waiting.get_or_insert((leak, file), []).push(task)
}

// The file may have been freed, so the tasks that were waiting for that ask again.
fn Search.wake(edit self, leak: Size, file: Int) {
  if @waiting.swap_remove((leak, file)) is some(woken) { @ready.append(woken) }
}

// Returns a leak that isn't yet known to have let go of this file. It asks all of them, so that
// their replays are done by the time that the first one's is.
fn Search.first_holder(edit self, history: History, leaks: [Findings], file: Int) -> Size? {
  claim @counts_as(old self)
  claim if (old self).is_sound(history, leaks) { @is_sound(history, leaks) }
  claim if (old self).is_sound(history, leaks) and result is none {
    every findings in leaks { not is_held_after(history, @all, @rounds, findings, file) }
  }

  var holder: Size? = none
  for leak in 0..leaks.size {
    if not @ask(history, leaks, leak, file) and holder is none { holder = leak }
  }

  holder
}

spec fn Search.is_sound_beside(self, history: History, leaks: [Findings], others: [Trace]) -> Bool {
  @is_sound(history, leaks)
    and @rounds >= 0
    and identical(@all, searched_findings(leaks, others))
    and are_usable(history, others)
    and every findings in leaks { vouching.has_copies_in(history, findings) }
}

// Does the tasks that are ready, and those that they start or wake.
fn Search.run(edit self, history: History, leaks: [Findings], holders: Holders) {
  spec others = holders.leaks
  spec was_sound = (old self).is_sound_beside(history, leaks, others)

  claim if was_sound { @is_sound_beside(history, leaks, others) }

  while @ready.pop() is some(task) {
    invariant if was_sound { @is_sound_beside(history, leaks, others) }

    match task {
      :replay(stretch) => @advance(history, leaks, stretch)
      :reproduction(leak, file) => {
        copy_id = leaks[leak].reproductions[file]
        if holders.hold(history, copy_id) { continue }
        if @first_holder(history, leaks, copy_id) is some(holder) {
          @wait_for(holder, copy_id, task)
          continue
        }

        proof if was_sound {
          free_copy_counts(history, leaks, others, @rounds, leak, file)
        }

        @count(history, leaks, leak, file)
      }
    }
  }
}

fn Search.count(edit self, history: History, leaks: [Findings], leak: Size, file: Int) {
  spec was = old self

  claim identical(@all, was.all) and @rounds == was.rounds + 1
  claim if was.is_sound(history, leaks)
      and leak < leaks.size
      and counts_after(history, @all, @rounds, leaks[leak], file) {
    @is_sound(history, leaks)
  }

  @tallies[leak].add(leaks[leak], file)
  @rounds += 1
  @wake(leak, file)
  prove every findings in leaks {
    every other: Int {
      (if counts_after(history, @all, was.rounds, findings, other) {
        counts_after(history, @all, @rounds, findings, other)
      })
        and if is_held_after(history, @all, @rounds, findings, other) {
          is_held_after(history, @all, was.rounds, findings, other)
        }
    }
  } by {
    vouching.counts_next_round(history, @all, was.rounds, findings, other)
    vouching.more_rounds_only_free(history, @all, was.rounds, @rounds, findings, other)
  }
}

spec fn are_usable(history: History, others: [Trace]) -> Bool {
  every other in others {
    tracing.is_exact(history, other, history.size()) and other.reproduced.is_empty()
  }
}

// Returns the files whose reproductions count under each of `leaks`. `others` has the traces of
// the rest, which have no reproductions, and so hold the same files whatever counts. `before` has
// the files that counted until now, and only saves memory.
pub fn find_reproduced(
  history: History,
  leaks: [Findings],
  others: [Trace],
  before: [Frozen<Set<Int>>],
) -> List<Frozen<Set<Int>>> {
  spec all = searched_findings(leaks, others)

  claim result.size == leaks.size
  claim every findings in leaks { vouching.has_copies_in(history, findings) }
  claim if are_usable(history, others) {
    every leak, files in result {
      every file in files { counts(history, all, leaks[leak], file) }
    }
  }

  end = events_needed(history, leaks)
  tallies = leaks.map(findings => Tally(findings))
  found = steps.find(history, proof_only(all), leaks, end)
  timelines = leaks.map(findings => Timeline(findings.rebuilds))
  var search = Search { all: proof_only(all), end, steps: found, tallies, timelines }
  holders = Holders(others)
  for leak, findings in leaks {
    invariant if are_usable(history, others) { search.is_sound_beside(history, leaks, others) }

    for file, _ in findings.reproductions {
      search.ready.push(:reproduction(leak, file))
      search.run(history, leaks, holders)
    }
  }

  List.filled_by(leaks.size, leak => search.tallies[leak].to_set(leaks[leak], before[leak]))
}

// Nothing after the last copy has any bearing on which reproductions count.
fn events_needed(history: History, leaks: [Findings]) -> Int {
  claim every findings in leaks { vouching.has_copies_in(history, findings) }

  var count = 0
  for findings in leaks {
    for _, copy_id in findings.reproductions { count = max(count, copy_id + 1) }
  }

  if count > history.size() { panic("a copy is uploaded before it's recorded") }
  count
}

pub spec fn searched_findings(leaks: [Findings], others: [Trace]) -> [Findings] {
  claim every findings in leaks {
    any listed in result { identical(listed, findings) }
  }

  claim every other in others {
    any listed in result { identical(listed, other.findings) }
  }

  claim every listed in result {
    (any findings in leaks { identical(listed, findings) })
      or any other in others { identical(listed, other.findings) }
  }

  leaks + others.map(other => other.findings)
}

proof fn free_copy_counts(
  history: History,
  leaks: [Findings],
  others: [Trace],
  rounds: Int,
  leak: Size,
  file: Int,
) {
  spec all = searched_findings(leaks, others)

  require are_usable(history, others), leak < leaks.size, rounds >= 0
  require leaks[leak].reproductions.get(file) is some(copy_id)
    and (every findings in leaks { not is_held_after(history, all, rounds, findings, copy_id) })
    and every other in others {
      not is_suspect(history, other.findings, other.reproduced, copy_id)
    }

  claim counts_after(history, all, rounds + 1, leaks[leak], file)

  copy_id = leaks[leak].reproductions[file]
  prove every other in others {
    not is_held_after(history, all, rounds, other.findings, copy_id)
  } by {
    vouching.held_are_suspect(history, all, rounds, other.findings, other.reproduced, copy_id)
  }
}
