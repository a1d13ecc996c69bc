// What it means for a leak to have reached a file. Apart from Findings and Link, this is only read
// by the prover, so it can be slow and plain. tracing.stet has the code that's proved to agree with
// it.
import ./history { History, begins_with }

// What responders have said about one leak. `rebuilds` has the times when each machine was wiped.
pub data Findings {
  token: Text,
  since: Moment,
  cleared: Set<Int> = Set(),
  rebuilds: Map<Text, List<Moment>> = Map(),
}

// Why a file is suspect: the number of a suspect download that its machine had made, or none if the
// leaked token uploaded it.
pub data Link { file: Int, download: Int? }

// Is this a file that the leaked token uploaded, at or after the leak's starting time?
pub spec fn is_from_leak(history: History, findings: Findings, file: Int) -> Bool {
  history.row(file) is some(event)
    and event.action is :upload(upload)
    and upload.token == findings.token
    and event.at >= findings.since
}

// A rebuild in the same millisecond as either time isn't known to lie between them.
pub spec fn is_rebuilt_between(
  findings: Findings,
  machine: Str,
  after: Moment,
  before: Moment,
) -> Bool {
  findings.rebuilds.get(machine) is some(times) and any time in times { after < time < before }
}

// The file that a machine downloaded in this event, or -1 for any other event.
pub spec fn file_fetched(history: History, number: Int) -> Int {
  if history.row(number) is some(event) and event.action is :download(download) {
    download.file
  } else {
    -1
  }
}

// Could what a machine got in event `number` have gone into `file`?
pub spec fn feeds(history: History, findings: Findings, number: Int, file: Int) -> Bool {
  0 <= file_fetched(history, number) < number < file
    and history.row(number) is some(fetch)
    and fetch.action is :download(download)
    and history.row(file) is some(event)
    and event.action is :upload(upload)
    and upload.machine == download.machine
    and not is_rebuilt_between(findings, upload.machine, fetch.at, upload.started)
}

pub spec fn is_suspect(history: History, findings: Findings, file: Int) -> Bool {
  decreases max(file, 0)

  if findings.cleared.has(file) { return false }
  is_from_leak(history, findings, file) or any number in 0..file {
    feeds(history, findings, number, file)
      and is_suspect(history, findings, file_fetched(history, number))
  }
}

// Did the machine download a suspect file in event `number`, with no rebuild from then until `now`?
pub spec fn taints(
  history: History,
  findings: Findings,
  number: Int,
  machine: Str,
  now: Moment,
) -> Bool {
  0 <= file_fetched(history, number) < number < history.size()
    and history.row(number) is some(fetch)
    and fetch.action is :download(download)
    and download.machine == machine
    and is_suspect(history, findings, download.file)
    and not is_rebuilt_between(findings, machine, fetch.at, now)
}

pub spec fn needs_rebuild(history: History, findings: Findings, machine: Str, now: Moment) -> Bool {
  any number in 0..history.size() { taints(history, findings, number, machine, now) }
}

pub spec fn is_link(history: History, findings: Findings, link: Link) -> Bool {
  not findings.cleared.has(link.file) and match link.download {
    none => is_from_leak(history, findings, link.file)
    some(number) => feeds(history, findings, number, link.file)
  }
}

// Do these links lead from a file back to the leak, through no file that's been cleared?
pub spec fn is_chain(history: History, findings: Findings, links: [Link]) -> Bool {
  links.size > 0 and every i, link in links {
    is_link(history, findings, link) and match link.download {
      none => i == links.size - 1
      some(number) => i < links.size - 1 and file_fetched(history, number) == links[i + 1].file
    }
  }
}

// One unbroken chain is enough, whatever has been cleared or rebuilt elsewhere.
pub proof fn any_chain_is_enough(history: History, findings: Findings, links: [Link]) {
  require is_chain(history, findings, links)
  claim is_suspect(history, findings, links[0].file)
  decreases links.size

  if links.size > 1 { any_chain_is_enough(history, findings, links[1..]) }
}

// Clearing files never frees one that has a chain around them.
pub proof fn clearing_spares_other_chains(
  history: History,
  before: Findings,
  after: Findings,
  links: [Link],
) {
  require identical(after, Findings { ..before, cleared: after.cleared })
  require is_chain(history, before, links), every link in links { not after.cleared.has(link.file) }
  claim is_suspect(history, after, links[0].file)

  any_chain_is_enough(history, after, links)
}

// More clearances and rebuilds, or a later starting time, never add a file to the quarantine.
pub proof fn findings_only_shrink_it(
  history: History,
  before: Findings,
  after: Findings,
  file: Int,
) {
  require after.token == before.token, after.since >= before.since
  require every cleared in before.cleared { after.cleared.has(cleared) }
  require every machine, times in before.rebuilds {
    after.rebuilds.get(machine) is some(more) and every time in times { more.has(time) }
  }

  claim if is_suspect(history, after, file) { is_suspect(history, before, file) }
  decreases max(file, 0)

  prove every earlier in 0..file {
    if is_suspect(history, after, earlier) { is_suspect(history, before, earlier) }
  } by {
    findings_only_shrink_it(history, before, after, earlier)
  }
}

// Nothing that happens after an upload has any bearing on it.
pub proof fn later_events_dont_matter(a: History, b: History, findings: Findings, file: Int) {
  require every number: Int {
    if number <= file { a.row(number) == b.row(number) }
  }

  claim is_suspect(a, findings, file) == is_suspect(b, findings, file)
  decreases max(file, 0)

  prove every earlier in 0..file {
    is_suspect(a, findings, earlier) == is_suspect(b, findings, earlier)
  } by {
    later_events_dont_matter(a, b, findings, earlier)
  }
}

// No file is suspect until the leaked token has uploaded one.
pub proof fn nothing_before_the_leak(history: History, findings: Findings, file: Int) {
  require every number: Int {
    if number <= file { not is_from_leak(history, findings, number) }
  }

  claim not is_suspect(history, findings, file)
  decreases max(file, 0)

  prove every earlier in 0..file { not is_suspect(history, findings, earlier) } by {
    nothing_before_the_leak(history, findings, earlier)
  }
}

// The machines that need a rebuild are just those whose next upload would be suspect. So none
// that's passed over can spread the leak, and none is wiped for nothing.
pub proof fn rebuilds_match_uploads(before: History, after: History, findings: Findings) {
  spec file = before.size()

  require begins_with(after, before), not findings.cleared.has(file)

  claim if after.row(file)?.action is some(:upload(upload)) and upload.token != findings.token {
    is_suspect(after, findings, file)
      == needs_rebuild(before, findings, upload.machine, upload.started)
  }

  prove every earlier in 0..file {
    is_suspect(before, findings, earlier) == is_suspect(after, findings, earlier)
  } by {
    later_events_dont_matter(before, after, findings, earlier)
  }
}
