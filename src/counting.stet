// Finds the reproductions that count. Counting one can free the copy of another, and so on, so
// tracing again after each round could read a long history thousands of times.
//
// An upload is free if all that its machine had downloaded since its last rebuild is. So a replay
// goes through a machine's steps, and waits at a download until that file is known to be free. A
// reproduction waits until its copy is free under every leak, and then frees its file. Files that
// vouch for each other are left waiting.
//
// A thief decides how many files there are, and how little memory is left for this. So it doesn't
// list the free files, but keeps how far each replay has got, and only starts those that it needs.
import ./history { History, count_before, is_in_order }
import ./rebuilds { Timeline }
import ./steps { Steps }
import ./suspicion { Findings, is_suspect }
import ./tally { Tally }
import ./tracing { Holders, Trace }
import ./vouching { counts, counts_after, is_held_after }

// A machine's life under one leak, from one of its rebuilds or else from the start. A leak is known
// by its place in the search's `reproducing`.
data Stretch { leak: Size, machine: Text, rebuilt: Moment? }

spec fn Stretch.is_under(self, reproducing: [Findings]) -> Bool {
  @leak < reproducing.size
    and if @rebuilt is some(time) {
      reproducing[@leak].rebuilds.get(@machine) is some(times) and times.has(time)
    }
}

// It has passed the steps before event `next`, and is needed as far as the upload `until`.
data Replay { next: Int, until: Int = -1 }

fn Replay.is_idle(self) -> Bool { @next > @until }

type Task = replay(Stretch) | reproduction(leak: Size, file: Int)

// Was each of the machine's downloads before event `next` wiped, or of a file that's free?
spec fn Stretch.is_clean(
  self,
  history: History,
  all: [Findings],
  rounds: Int,
  findings: Findings,
  next: Int,
) -> Bool {
  every number in 0..next {
    if history.row(number) is some(event)
        and event.action is :download(download)
        and download.machine == @machine
        and is_held_after(history, all, rounds, findings, download.file) {
      @rebuilt is some(time) and event.at < time
    }
  }
}

// What the search is about, and how far it has got.
type Search {
  history: read History,
  end: Int,  // It looks at the events before this one.
  steps: Steps,
  fixed: Holders,  // the leaks that have no reproductions
  // These three have an entry for each leak that has reproductions.
  reproducing: [Findings],
  timelines: List<Timeline>,
  tallies: List<Tally>,
  replays: Map<Stretch, Replay> = Map(),
  ready: List<Task> = [],
  waiting: Map<(Size, Int), List<Task>> = Map(),  // by the leak that has to let go of a file
  // These two are for the proof. `all` has the findings of every leak, and each reproduction that's
  // counted takes at most one more of vouching.stet's `rounds`.
  all: ProofOnly<List<Findings>>,
  rounds: Int = 0,
}

// Does everything that it has worked out so far agree with vouching.stet?
spec fn Search.is_sound(self) -> Bool {
  identical(@all, searched_findings(@reproducing, @fixed.leaks))
    and are_fixed(@history, @fixed.leaks)
    and (every findings in @reproducing { vouching.has_copies_in(@history, findings) })
    and @rounds >= 0
    and @steps.cover(@history, @all, @reproducing, @end)
    and is_in_order(@history, @end)
    and @tallies.size == @reproducing.size
    and @timelines.size == @reproducing.size
    and (every leak, findings in @reproducing { @timelines[leak].is_of(findings) })
    and (every leak, findings in @reproducing {
      every file: Int {
        if @tallies[leak].has(findings, file) {
          counts_after(@history, @all, @rounds, findings, file)
        }
      }
    })
    and every stretch, replay in @replays {
      stretch.is_under(@reproducing)
        and replay.next <= @end
        and stretch.is_clean(@history, @all, @rounds, @reproducing[stretch.leak], replay.next)
    }
}

spec fn Search.has_same_tallies(self, other: Search) -> Bool {
  identical(@all, other.all) and identical(@tallies, other.tallies) and @rounds == other.rounds
}

// Is the file known to be free under this leak? If not, this starts the replay that may show it.
fn Search.ask(edit self, leak: Size, file: Int) -> Bool {
  claim @has_same_tallies(old self)
  claim if (old self).is_sound() { @is_sound() }
  claim if (old self).is_sound() and result {
    leak < @reproducing.size
      and not is_held_after(@history, @all, @rounds, @reproducing[leak], file)
  }

  findings = @reproducing[leak]
  if findings.cleared.has(file) or @tallies[leak].has(findings, file) { return true }
  if file >= @end { panic("nothing after the last copy is asked about") }
  event = @history.get(file) else return true
  :upload(upload) = event.action else return true
  if upload.token == findings.token and event.at >= findings.since { return false }
  if not @steps.has_before(upload.machine, file) { return true }

  rebuilt = @timelines[leak].last_before(upload.machine, upload.started)
  stretch = Stretch { leak, machine: upload.machine, rebuilt }
  replay = @replays.get(stretch) else @new_replay(stretch)
  is_free = replay.next >= file
  if not is_free and replay.is_idle() { @ready.push(:replay(stretch)) }
  @replays[stretch] = if is_free {
    replay
  } else {
    Replay { ..replay, until: max(replay.until, file) }
  }

  is_free
}

fn Search.new_replay(self, stretch: Stretch) -> Replay {
  claim if @is_sound() and stretch.is_under(@reproducing) {
    result.next <= @end
      and stretch.is_clean(@history, @all, @rounds, @reproducing[stretch.leak], result.next)
  }

  wiped = if stretch.rebuilt is some(time) { count_before(@history, @end, time) } else { 0 }
  Replay { next: @step_from(stretch.machine, wiped) }
}

fn Search.step_from(self, machine: Str, start: Int) -> Int {
  min(@steps.first_from(machine, start) else @end, @end)
}

// Goes on with a replay, as far as it's needed or until it has to wait.
fn Search.advance(edit self, stretch: Stretch) {
  claim @has_same_tallies(old self)
  claim if (old self).is_sound() { @is_sound() }

  while not @replays[stretch].is_idle() {
    invariant if (old self).is_sound() { @is_sound() }

    number = @replays[stretch].next
    if @history.get(number)?.action is some(:download(download)) {
      if not @ask(stretch.leak, download.file) {
        return @wait_for(stretch.leak, download.file, :replay(stretch))
      }
    } else {
      @wake(stretch.leak, number)
    }

    @replays[stretch].next = @step_from(stretch.machine, number + 1)
  }
}

fn Search.wait_for(edit self, leak: Size, file: Int, take task: Task) {
  @waiting.get_or_insert((leak, file), []).push(task)
}

// The file may have been freed, so the tasks that were waiting for that ask again.
fn Search.wake(edit self, leak: Size, file: Int) {
  if @waiting.swap_remove((leak, file)) is some(woken) { @ready.append(woken) }
}

// Returns a leak that isn't yet known to have let go of this file. It asks all of them, so that
// their replays are done by the time that the first one's is.
fn Search.first_holder(edit self, file: Int) -> Size? {
  claim @has_same_tallies(old self)
  claim if (old self).is_sound() { @is_sound() }
  claim if (old self).is_sound() and result is none {
    every findings in @reproducing { not is_held_after(@history, @all, @rounds, findings, file) }
  }

  var holder: Size? = none
  for leak in 0..@reproducing.size {
    if not @ask(leak, file) and holder is none { holder = leak }
  }

  holder
}

// Does the tasks that are ready, and those that they start or wake.
fn Search.run(edit self) {
  spec was_sound = (old self).is_sound()

  claim if was_sound { @is_sound() }

  while @ready.pop() is some(task) {
    invariant if was_sound { @is_sound() }

    match task {
      :replay(stretch) => @advance(stretch)
      :reproduction(leak, file) => {
        copy_id = @reproducing[leak].reproductions[file]
        if @fixed.hold(@history, copy_id) { continue }
        if @first_holder(copy_id) is some(holder) {
          @wait_for(holder, copy_id, task)
          continue
        }

        proof if was_sound {
          free_copy_counts(@history, @reproducing, @fixed.leaks, @rounds, leak, file)
        }

        @mark_counted(leak, file)
      }
    }
  }
}

fn Search.mark_counted(edit self, leak: Size, file: Int) {
  spec was = old self

  claim identical(@all, was.all) and @rounds == was.rounds + 1
  claim if was.is_sound()
      and leak < @reproducing.size
      and counts_after(@history, @all, @rounds, @reproducing[leak], file) {
    @is_sound()
  }

  @tallies[leak].add(@reproducing[leak], file)
  @rounds += 1
  @wake(leak, file)
  prove every findings in @reproducing {
    every other: Int {
      (if counts_after(@history, @all, was.rounds, findings, other) {
        counts_after(@history, @all, @rounds, findings, other)
      })
        and if is_held_after(@history, @all, @rounds, findings, other) {
          is_held_after(@history, @all, was.rounds, findings, other)
        }
    }
  } by {
    vouching.counts_next_round(@history, @all, was.rounds, findings, other)
    vouching.more_rounds_only_free(@history, @all, was.rounds, @rounds, findings, other)
  }
}

// Are these up to date, with no reproductions that count?
spec fn are_fixed(history: History, fixed: [Trace]) -> Bool {
  every other in fixed {
    tracing.is_exact(history, other, history.size()) and other.reproduced.is_empty()
  }
}

// Returns the files whose reproductions count, under each of the leaks that have some. `fixed` has
// the traces of the rest, which hold the same files whatever counts. `before` has the files that
// counted until now, and only saves memory.
pub fn find_reproduced(
  history: History,
  reproducing: [Findings],
  fixed: [Trace],
  before: [Frozen<Set<Int>>],
) -> List<Frozen<Set<Int>>> {
  spec all = searched_findings(reproducing, fixed)

  claim result.size == reproducing.size
  claim every findings in reproducing { vouching.has_copies_in(history, findings) }
  claim if are_fixed(history, fixed) {
    every leak, files in result {
      every file in files { counts(history, all, reproducing[leak], file) }
    }
  }

  end = events_needed(history, reproducing)
  var search = Search {
    history,
    end,
    steps: steps.find(history, proof_only(all), reproducing, end),
    fixed: Holders(fixed),
    reproducing,
    timelines: reproducing.map(findings => Timeline(findings.rebuilds)),
    tallies: reproducing.map(findings => Tally(findings)),
    all: proof_only(all),
  }

  for leak, findings in reproducing {
    invariant if are_fixed(history, fixed) { search.is_sound() }

    for file, _ in findings.reproductions {
      search.ready.push(:reproduction(leak, file))
      search.run()
    }
  }

  prove identical(search.history, history) and identical(search.reproducing, reproducing)
  prove identical(search.all, all)
  tallies = search.tallies
  List.filled_by(reproducing.size, leak => tallies[leak].to_set(reproducing[leak], before[leak]))
}

// Nothing after the last copy has any bearing on which reproductions count.
fn events_needed(history: History, reproducing: [Findings]) -> Int {
  claim every findings in reproducing { vouching.has_copies_in(history, findings) }

  var count = 0
  for findings in reproducing {
    for _, copy_id in findings.reproductions { count = max(count, copy_id + 1) }
  }

  if count > history.size() { panic("a copy is uploaded before it's recorded") }
  count
}

pub spec fn searched_findings(reproducing: [Findings], fixed: [Trace]) -> [Findings] {
  claim every findings in reproducing {
    any listed in result { identical(listed, findings) }
  }

  claim every other in fixed {
    any listed in result { identical(listed, other.findings) }
  }

  claim every listed in result {
    (any findings in reproducing { identical(listed, findings) })
      or any other in fixed { identical(listed, other.findings) }
  }

  reproducing + fixed.map(other => other.findings)
}

proof fn free_copy_counts(
  history: History,
  reproducing: [Findings],
  fixed: [Trace],
  rounds: Int,
  leak: Size,
  file: Int,
) {
  spec all = searched_findings(reproducing, fixed)

  require are_fixed(history, fixed), leak < reproducing.size, rounds >= 0
  require reproducing[leak].reproductions.get(file) is some(copy_id)
    and (every findings in reproducing {
      not is_held_after(history, all, rounds, findings, copy_id)
    })
    and every other in fixed {
      not is_suspect(history, other.findings, other.reproduced, copy_id)
    }

  claim counts_after(history, all, rounds + 1, reproducing[leak], file)

  copy_id = reproducing[leak].reproductions[file]
  prove every other in fixed {
    not is_held_after(history, all, rounds, other.findings, copy_id)
  } by {
    vouching.held_are_suspect(history, all, rounds, other.findings, other.reproduced, copy_id)
  }
}
