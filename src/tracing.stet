// Follows a leak through the history. A Trace doesn't list the suspect files. It keeps just the
// downloads that made each machine suspect, from which one lookup decides about any file.
import ./history { Event, History, Upload, begins_with }
import ./rebuilds { Timeline }
import ./suspicion {
  Findings, Link, file_fetched, is_chain, is_link, is_suspect, needs_rebuild, taints,
}

// A download of a suspect file.
pub data Fetch { number: Int, at: Moment }

// `fetches` has each machine's first suspect download, and its first after each rebuild. The others
// add nothing. `events_seen` is how much of the history it was worked out from, and `reproduced`
// has the files whose reproductions count, which a trace's copies share.
pub data Trace {
  findings: Findings,
  fetches: Map<Text, List<Fetch>> = Map(),
  events_seen: Size = 0,
  reproduced: Frozen<Set<Int>> = Frozen.of(Set()),
}

// Is this a recorded download of a suspect file, by this machine?
spec fn is_suspect_fetch(history: History, trace: Trace, machine: Str, fetch: Fetch) -> Bool {
  history.row(fetch.number) is some(event)
    and event.action is :download(download)
    and event.at == fetch.at
    and download.machine == machine
    and 0 <= download.file < fetch.number < history.size()
    and is_suspect(history, trace.findings, trace.reproduced, download.file)
}

// Does the trace have this download, or an earlier one that keeps the machine suspect as long?
spec fn accounts_for(trace: Trace, machine: Str, number: Int, at: Moment) -> Bool {
  trace.fetches.get(machine) is some(fetches) and any fetch in fetches {
    fetch.number <= number and not is_wiped_by(trace.findings, machine, fetch.at, at)
  }
}

spec fn is_wiped_by(findings: Findings, machine: Str, after: Moment, until: Moment) -> Bool {
  findings.rebuilds.get(machine) is some(times) and any time in times { after < time <= until }
}

spec fn are_in_order(fetches: [Fetch]) -> Bool {
  every later in 0..fetches.size {
    every earlier in 0..later {
      fetches[earlier].number <= fetches[later].number and fetches[earlier].at <= fetches[later].at
    }
  }
}

// Does the trace account for every suspect download among the first `count` events, and hold no
// other?
pub spec fn is_exact(history: History, trace: Trace, count: Int) -> Bool {
  (every machine, fetches in trace.fetches {
    are_in_order(fetches)
      and every fetch in fetches { is_suspect_fetch(history, trace, machine, fetch) }
  })
    and every number in 0..count {
      if history.row(number) is some(event)
          and event.action is :download(download)
          and 0 <= download.file < number
          and is_suspect(history, trace.findings, trace.reproduced, download.file) {
        accounts_for(trace, download.machine, number, event.at)
      }
    }
}

// Returns the download that makes an upload suspect, if it becomes event `number`. That's the first
// of its machine's fetches that isn't wiped by `rebuilt`, the last rebuild before the upload began.
fn fetch_behind(fetches: [Fetch], rebuilt: Moment?, number: Int) -> Fetch? {
  claim if result is some(fetch) { fetches.has(fetch) and reaches(fetch, rebuilt, number) }
  claim if are_in_order(fetches) {
    every fetch in fetches {
      if reaches(fetch, rebuilt, number) { result is not none }
    }
  }

  wiped = fetches.partition_point(fetch => rebuilt is some(time) and fetch.at < time)
  first = try fetches.get(wiped)
  if first.number < number { first } else { none }
}

spec fn reaches(fetch: Fetch, rebuilt: Moment?, number: Int) -> Bool {
  fetch.number < number and not (rebuilt is some(time) and fetch.at < time)
}

// A machine that needs a rebuild, and the number of a suspect download that it made.
pub data SuspectMachine { machine: Text, download: Int }

// Returns the machines that need a rebuild at this time, in the order of their names.
pub fn Trace.suspect_machines(self, history: History, now: Moment) -> List<SuspectMachine> {
  claim if is_exact(history, self, history.size()) {
    every machine: Text {
      (any found in result { found.machine == machine })
        == needs_rebuild(history, @findings, @reproduced, machine, now)
    }
  }

  claim if is_exact(history, self, history.size()) {
    every found in result {
      taints(history, @findings, @reproduced, found.download, found.machine, now)
    }
  }

  var listed = List<SuspectMachine>()
  names = @fetches.keys().sorted()
  for at, machine in names {
    invariant if is_exact(history, self, history.size()) {
      every found in listed {
        taints(history, @findings, @reproduced, found.download, found.machine, now)
      }
    }

    invariant if is_exact(history, self, history.size()) {
      every i in 0..at {
        if needs_rebuild(history, @findings, @reproduced, names[i], now) {
          any found in listed { found.machine == names[i] }
        }
      }
    }

    download = @tainting_download(history, machine, now) else continue
    listed.push(SuspectMachine { machine, download })
  }

  listed
}

fn Trace.tainting_download(self, history: History, machine: Str, now: Moment) -> Int? {
  claim if is_exact(history, self, history.size()) {
    match result {
      some(number) => taints(history, @findings, @reproduced, number, machine, now)
      none => not needs_rebuild(history, @findings, @reproduced, machine, now)
    }
  }

  fetches = try @fetches.get(machine)
  rebuilt = rebuilds.scan_for_last_before(@findings, machine, now)
  fetch_behind(fetches, rebuilt, history.size())?.number
}

// Does `found` say why the file is suspect, or is it none and the file isn't?
pub spec fn Trace.explains(self, history: History, file: Int, found: Link?) -> Bool {
  (found is not none) == is_suspect(history, @findings, @reproduced, file)
    and if found is some(link) {
      link.file == file
        and is_link(history, @findings, @reproduced, link)
        and if link.download is some(number) {
          is_suspect(history, @findings, @reproduced, file_fetched(history, number))
        }
    }
}

// Sorts nothing, so it suits a single question. To ask about many files, make a Lookup.
pub fn Trace.holds(self, history: History, file: Int) -> Bool {
  claim if is_exact(history, self, file) {
    result == is_suspect(history, @findings, @reproduced, file)
  }

  if @lets_off(file) { return false }
  event = history.get(file) else return false
  link = @link_behind(file, event, upload => {
    rebuilds.scan_for_last_before(@findings, upload.machine, upload.started)
  })

  link is not none
}

// A leak with its rebuilds sorted, ready to be asked about many files.
pub type Lookup { pub readonly leak: read Trace, timeline: Timeline }
  claim @timeline.is_of(@leak.findings)

pub fn Lookup.new(leak: Trace) -> Lookup {
  claim identical(result.leak, leak)

  Lookup { leak, timeline: Timeline(leak.findings.rebuilds) }
}

// Returns why the file is suspect, or none if it isn't.
pub fn Lookup.link_of(self, history: History, file: Int) -> Link? {
  claim if is_exact(history, @leak, file) { @leak.explains(history, file, result) }

  @leak.link_of(@timeline, history, file)
}

pub fn Lookup.holds(self, history: History, file: Int) -> Bool {
  @link_of(history, file) is not none
}

// Some leaks, ready to be asked about many files.
pub type Holders { pub readonly leaks: [Trace], lookups: List<Lookup> }
  claim @lookups.size == @leaks.size
  claim every i, leak in @leaks { identical(@lookups[i].leak, leak) }

pub fn Holders.new(leaks: [Trace]) -> Holders {
  claim identical(result.leaks, leaks)

  var lookups = List<Lookup>()
  for leak in leaks { lookups.push(Lookup(leak)) }
  Holders { leaks, lookups }
}

// Does any of them hold the file? It reads the file's event once for all of them.
pub fn Holders.hold(self, history: History, file: Int) -> Bool {
  claim if every leak in @leaks { is_exact(history, leak, file) } {
    result == any leak in @leaks { is_suspect(history, leak.findings, leak.reproduced, file) }
  }

  event = history.get(file) else return false
  for lookup in @lookups {
    link = lookup.leak.link_behind(file, event, upload => {
      lookup.timeline.last_before(upload.machine, upload.started)
    })

    if link is not none and not lookup.leak.lets_off(file) { return true }
  }

  false
}

fn Trace.lets_off(self, file: Int) -> Bool { @findings.cleared.has(file) or @reproduced.has(file) }

// Returns why the file would be suspect if it weren't let off. `event` is its upload, and
// `last_rebuild` finds its machine's last rebuild before it began.
fn Trace.link_behind(self, file: Int, event: Event, last_rebuild: fn(Upload) -> Moment?) -> Link? {
  :upload(upload) = event.action else return none
  if upload.token == @findings.token and event.at >= @findings.since {
    return Link { file, download: none }
  }

  fetches = try @fetches.get(upload.machine)
  fetch = try fetch_behind(fetches, last_rebuild(upload), file)
  Link { file, download: fetch.number }
}

// This is apart from Lookup for `catch_up`, which edits the trace between questions.
fn Trace.link_of(self, timeline: Timeline, history: History, file: Int) -> Link? {
  claim if is_exact(history, self, file) and timeline.is_of(@findings) {
    @explains(history, file, result)
  }

  if @lets_off(file) { return none }
  event = try history.get(file)
  @link_behind(file, event, upload => timeline.last_before(upload.machine, upload.started))
}

// Keeps a suspect download, unless the machine's last one reaches all that it does.
fn Trace.add_fetch(edit self, timeline: Timeline, machine: Str, fetch: Fetch) {
  claim identical(@findings, old @findings)
    and identical(@reproduced, old @reproduced)
    and @events_seen == old @events_seen

  if @fetches.get(machine)?.last() is some(last) {
    if last.number > fetch.number { panic("a trace follows the events in order") }
    if not timeline.separates(machine, last.at, fetch.at) { return }
  }

  @fetches.get_or_insert(machine, []).push(fetch)
}

// Follows the leak through the events that this trace hasn't seen yet.
pub fn Trace.catch_up(edit self, history: History) {
  claim identical(@findings, old @findings)
    and identical(@reproduced, old @reproduced)
    and @events_seen == history.size()
  claim if is_exact(history, old self, old @events_seen) { is_exact(history, self, history.size()) }

  spec was_exact = is_exact(history, self, @events_seen)
  timeline = Timeline(@findings.rebuilds)
  for number in @events_seen..history.size() {
    invariant if was_exact { is_exact(history, self, number) }

    event = history.get(number) else panic("events are numbered with no gaps")
    :download(download) = event.action else continue
    if not (0 <= download.file < number) { panic("a file is uploaded before it's downloaded") }
    if @link_of(timeline, history, download.file) is not none {
      @add_fetch(timeline, download.machine, Fetch { number, at: event.at })
    }
  }

  @events_seen = history.size()
}

pub fn follow(
  history: History,
  take findings: Findings,
  take reproduced: Frozen<Set<Int>> = Frozen.of(Set()),
) -> Trace {
  claim identical(result.findings, findings) and is_exact(history, result, history.size())
  claim identical(result.reproduced, reproduced) and result.events_seen == history.size()

  var found = Trace { findings, reproduced }
  found.catch_up(history)
  found
}

// Returns the links from a file back to the leak, or none if the file isn't suspect.
pub fn Trace.chain_of(self, history: History, file: Int) -> List<Link>? {
  claim if is_exact(history, self, file) {
    (result is not none) == is_suspect(history, @findings, @reproduced, file)
  }

  claim if is_exact(history, self, file) and result is some(links) {
    is_chain(history, @findings, @reproduced, links) and links[0].file == file
  }

  lookup = Lookup(self)
  var link = try lookup.link_of(history, file)
  var links = List<Link>()
  while link.download is some(number) {
    invariant if is_exact(history, self, file) {
      link.file <= file
        and (links.first()?.file else link.file) == file
        and is_link(history, @findings, @reproduced, link)
        and every i, done in links {
          is_link(history, @findings, @reproduced, done)
            and done.download is some(earlier)
            and file_fetched(history, earlier) == (links.get(i + 1)?.file else link.file)
        }
    }

    links.push(link)
    link =
      lookup.link_of(history, downloaded_file(history, number)) else panic("a chain has no gaps")
  }

  links.push(link)
  links
}

fn downloaded_file(history: History, number: Int) -> Int {
  some(:download(download)) = history.get(number)?.action else panic("a fetch is a download")
  download.file
}

// A trace is still right about the events that it covered, once more have been added.
pub proof fn stays_exact(before: History, after: History, trace: Trace) {
  require is_exact(before, trace, before.size()), begins_with(after, before)
  claim is_exact(after, trace, before.size())

  prove every file in 0..before.size() {
    is_suspect(before, trace.findings, trace.reproduced, file)
      == is_suspect(after, trace.findings, trace.reproduced, file)
  } by {
    suspicion.later_events_dont_matter(before, after, trace.findings, trace.reproduced, file)
  }
}
