// Follows a leak through the history. A Trace doesn't list the suspect files. It keeps just the
// downloads that made each machine suspect, from which one lookup decides about any file.
import ./history { Event, History, begins_with }
import ./rebuilds { Timeline }
import ./suspicion {
  Findings, Link, file_fetched, is_chain, is_link, is_rebuilt_between, is_suspect, needs_rebuild,
  taints,
}

// A download of a suspect file.
pub data Fetch { number: Int, at: Moment }

// `fetches` has each machine's first suspect download, and its first after each rebuild. The others
// add nothing. `events_seen` is how much of the history it was worked out from, and `reproduced`
// has the files whose reproductions count, which a trace's copies share.
pub data Trace {
  findings: Findings,
  fetches: Map<Text, List<Fetch>> = Map(),
  events_seen: Size = 0,
  reproduced: Frozen<Set<Int>> = Frozen.of(Set()),
}

// Is this a recorded download of a suspect file, by this machine?
spec fn is_suspect_fetch(history: History, trace: Trace, machine: Str, fetch: Fetch) -> Bool {
  history.row(fetch.number) is some(event)
    and event.action is :download(download)
    and event.at == fetch.at
    and download.machine == machine
    and 0 <= download.file < fetch.number < history.size()
    and is_suspect(history, trace.findings, trace.reproduced, download.file)
}

// Does the trace have this download, or an earlier one that keeps the machine suspect as long?
spec fn accounts_for(trace: Trace, machine: Str, number: Int, at: Moment) -> Bool {
  trace.fetches.get(machine) is some(fetches) and any fetch in fetches {
    fetch.number <= number and not is_wiped_by(trace.findings, machine, fetch.at, at)
  }
}

spec fn is_wiped_by(findings: Findings, machine: Str, after: Moment, until: Moment) -> Bool {
  findings.rebuilds.get(machine) is some(times) and any time in times { after < time <= until }
}

spec fn are_in_order(fetches: [Fetch]) -> Bool {
  every later in 0..fetches.size {
    every earlier in 0..later {
      fetches[earlier].number <= fetches[later].number and fetches[earlier].at <= fetches[later].at
    }
  }
}

// Does the trace account for every suspect download among the first `count` events, and hold no
// other?
pub spec fn is_exact(history: History, trace: Trace, count: Int) -> Bool {
  (every machine, fetches in trace.fetches {
    are_in_order(fetches)
      and every fetch in fetches { is_suspect_fetch(history, trace, machine, fetch) }
  })
    and every number in 0..count {
      if history.row(number) is some(event)
          and event.action is :download(download)
          and 0 <= download.file < number
          and is_suspect(history, trace.findings, trace.reproduced, download.file) {
        accounts_for(trace, download.machine, number, event.at)
      }
    }
}

// Returns the download that makes an upload suspect, if that machine starts it at `started` and it
// becomes event `number`. That's the first since the machine's last rebuild.
fn Trace.fetch_behind(
  self,
  timeline: Timeline,
  machine: Str,
  started: Moment,
  number: Int,
) -> Fetch? {
  claim if timeline.is_of(@findings) and result is some(fetch) {
    @fetches.get(machine) is some(fetches)
      and fetches.has(fetch)
      and @reaches(machine, fetch, started, number)
  }

  claim if timeline.is_of(@findings)
      and @fetches.get(machine) is some(fetches)
      and are_in_order(fetches) {
    every fetch in fetches {
      if @reaches(machine, fetch, started, number) { result is not none }
    }
  }

  fetches = try @fetches.get(machine)
  rebuilt = timeline.last_before(@findings, machine, started)
  wiped = fetches.partition_point(fetch => rebuilt is some(time) and fetch.at < time)
  first = try fetches.get(wiped)
  if first.number < number { first } else { none }
}

spec fn Trace.reaches(self, machine: Str, fetch: Fetch, started: Moment, number: Int) -> Bool {
  fetch.number < number and not is_rebuilt_between(@findings, machine, fetch.at, started)
}

// A machine that needs a rebuild, and the number of a suspect download that it made.
pub data SuspectMachine { machine: Text, download: Int }

// Returns the machines that need a rebuild at this time, in the order of their names.
pub fn Trace.suspect_machines(self, history: History, now: Moment) -> List<SuspectMachine> {
  claim if is_exact(history, self, history.size()) {
    every machine: Text {
      (any found in result { found.machine == machine })
        == needs_rebuild(history, @findings, @reproduced, machine, now)
    }
  }

  claim if is_exact(history, self, history.size()) {
    every found in result {
      taints(history, @findings, @reproduced, found.download, found.machine, now)
    }
  }

  var listed = List<SuspectMachine>()
  names = @fetches.keys().sorted()
  for at, machine in names {
    invariant if is_exact(history, self, history.size()) {
      every found in listed {
        taints(history, @findings, @reproduced, found.download, found.machine, now)
      }
    }

    invariant if is_exact(history, self, history.size()) {
      every i in 0..at {
        if needs_rebuild(history, @findings, @reproduced, names[i], now) {
          any found in listed { found.machine == names[i] }
        }
      }
    }

    download = @tainting_download(history, machine, now) else continue
    listed.push(SuspectMachine { machine, download })
  }

  listed
}

fn Trace.tainting_download(self, history: History, machine: Str, now: Moment) -> Int? {
  claim if is_exact(history, self, history.size()) {
    match result {
      some(number) => taints(history, @findings, @reproduced, number, machine, now)
      none => not needs_rebuild(history, @findings, @reproduced, machine, now)
    }
  }

  @fetch_behind(rebuilds.unsorted(), machine, now, history.size())?.number
}

// Returns why the file is suspect, or none if it isn't. To ask about many, pass a sorted timeline.
pub fn Trace.link_of(
  self,
  history: History,
  file: Int,
  timeline: Timeline = rebuilds.unsorted(),
) -> Link? {
  claim if is_exact(history, self, file) and timeline.is_of(@findings) {
    (result is not none) == is_suspect(history, @findings, @reproduced, file)
  }

  claim if is_exact(history, self, file) and timeline.is_of(@findings) and result is some(link) {
    link.file == file
      and is_link(history, @findings, @reproduced, link)
      and if link.download is some(number) {
        is_suspect(history, @findings, @reproduced, file_fetched(history, number))
      }
  }

  if @lets_off(file) { return none }
  @link_behind(timeline, file, try history.get(file))
}

// Some leaks, ready to be asked about many files.
pub type Holders { pub readonly leaks: [Trace], timelines: List<Timeline> }
  claim @timelines.size == @leaks.size
  claim every i, leak in @leaks { @timelines[i].is_of(leak.findings) }

pub fn Holders.new(leaks: [Trace]) -> Holders {
  claim identical(result.leaks, leaks)

  Holders { leaks, timelines: leaks.map(leak => rebuilds.sorted(leak.findings)) }
}

// Does any of them hold the file? It reads the file's event once for all of them.
pub fn Holders.hold(self, history: History, file: Int) -> Bool {
  claim if every leak in @leaks { is_exact(history, leak, file) } {
    result == any leak in @leaks { is_suspect(history, leak.findings, leak.reproduced, file) }
  }

  event = history.get(file) else return false
  for i, leak in @leaks {
    if leak.link_behind(@timelines[i], file, event) is not none and not leak.lets_off(file) {
      return true
    }
  }

  false
}

fn Trace.lets_off(self, file: Int) -> Bool { @findings.cleared.has(file) or @reproduced.has(file) }

// Returns why the file would be suspect if it weren't let off. `event` is its upload.
fn Trace.link_behind(self, timeline: Timeline, file: Int, event: Event) -> Link? {
  :upload(upload) = event.action else return none
  if upload.token == @findings.token and event.at >= @findings.since {
    return Link { file, download: none }
  }

  fetch = try @fetch_behind(timeline, upload.machine, upload.started, file)
  Link { file, download: fetch.number }
}

fn Trace.add_fetch(edit self, timeline: Timeline, machine: Str, fetch: Fetch) {
  claim identical(@findings, old @findings)
    and identical(@reproduced, old @reproduced)
    and @events_seen == old @events_seen

  if @fetches.get(machine)?.last() is some(last) {
    if last.number > fetch.number { panic("a trace follows the events in order") }
    rebuilt = timeline.last_before(@findings, machine, fetch.at, included: true) else return
    if rebuilt <= last.at { return }
  }

  @fetches.get_or_insert(machine, []).push(fetch)
}

// Follows the leak through the events that this trace hasn't seen yet.
pub fn Trace.catch_up(edit self, history: History) {
  claim identical(@findings, old @findings)
    and identical(@reproduced, old @reproduced)
    and @events_seen == history.size()
  claim if is_exact(history, old self, old @events_seen) { is_exact(history, self, history.size()) }

  spec was_exact = is_exact(history, self, @events_seen)
  timeline = rebuilds.sorted(@findings)
  for number in @events_seen..history.size() {
    invariant if was_exact { is_exact(history, self, number) }

    event = history.get(number) else panic("events are numbered with no gaps")
    :download(download) = event.action else continue
    if not (0 <= download.file < number) { panic("a file is uploaded before it's downloaded") }
    if @link_of(history, download.file, timeline) is not none {
      @add_fetch(timeline, download.machine, Fetch { number, at: event.at })
    }
  }

  @events_seen = history.size()
}

pub fn follow(
  history: History,
  take findings: Findings,
  take reproduced: Frozen<Set<Int>> = Frozen.of(Set()),
) -> Trace {
  claim identical(result.findings, findings) and is_exact(history, result, history.size())
  claim identical(result.reproduced, reproduced) and result.events_seen == history.size()

  var found = Trace { findings, reproduced }
  found.catch_up(history)
  found
}

// Returns the links from a file back to the leak, or none if the file isn't suspect.
pub fn Trace.chain_of(self, history: History, file: Int) -> List<Link>? {
  claim if is_exact(history, self, file) {
    (result is not none) == is_suspect(history, @findings, @reproduced, file)
  }

  claim if is_exact(history, self, file) and result is some(links) {
    is_chain(history, @findings, @reproduced, links) and links[0].file == file
  }

  timeline = rebuilds.sorted(@findings)
  var link = try @link_of(history, file, timeline)
  var links = List<Link>()
  while link.download is some(number) {
    invariant if is_exact(history, self, file) {
      link.file <= file
        and (links.first()?.file else link.file) == file
        and is_link(history, @findings, @reproduced, link)
        and every i, done in links {
          is_link(history, @findings, @reproduced, done)
            and done.download is some(earlier)
            and file_fetched(history, earlier) == (links.get(i + 1)?.file else link.file)
        }
    }

    links.push(link)
    link = @link_of(history, downloaded_file(history, number), timeline)
      else panic("a chain has no gaps")
  }

  links.push(link)
  links
}

fn downloaded_file(history: History, number: Int) -> Int {
  some(:download(download)) = history.get(number)?.action else panic("a fetch is a download")
  download.file
}

// A trace is still right about the events that it covered, once more have been added.
pub proof fn stays_exact(before: History, after: History, trace: Trace) {
  require is_exact(before, trace, before.size()), begins_with(after, before)
  claim is_exact(after, trace, before.size())

  prove every file in 0..before.size() {
    is_suspect(before, trace.findings, trace.reproduced, file)
      == is_suspect(after, trace.findings, trace.reproduced, file)
  } by {
    suspicion.later_events_dont_matter(before, after, trace.findings, trace.reproduced, file)
  }
}
