// What it means for a leak to have reached a file. Apart from Findings and Link, this is only read
// by the prover, so it can be slow and plain. tracing.stet has the code that's proved to agree with
// it.
//
// `reproduced` is always the files whose reproductions count under this leak.
import ./history { History, begins_with, is_promotion }

// What responders have said about one leak. `rebuilds` has the times when each machine was wiped,
// and `reproductions` has the copy that's recorded for each file, whether or not it counts.
// A decision copies every leak's findings, and a full server has no room to copy their pairs too.
pub data Findings {
  token: Text,
  since: Moment,
  cleared: Set<Int> = Set(),
  rebuilds: Map<Text, List<Moment>> = Map(),
  reproductions: Frozen<Map<Int, Int>> = Frozen.of(Map()),
}

// Why a file is suspect: the number of a suspect download that its machine had made, or none if the
// leaked token uploaded it.
pub data Link { file: Int, download: Int? }

// Is this a file that the leaked token uploaded, at or after the leak's starting time?
pub spec fn is_from_leak(history: History, findings: Findings, file: Int) -> Bool {
  history.row(file) is some(event)
    and event.action is :upload(upload)
    and upload.token == findings.token
    and event.at >= findings.since
}

// A rebuild in the same millisecond as either time isn't known to lie between them.
pub spec fn is_rebuilt_between(
  findings: Findings,
  machine: Str,
  after: Moment,
  before: Moment,
) -> Bool {
  findings.rebuilds.get(machine) is some(times) and any time in times { after < time < before }
}

// The file that a machine downloaded in this event, or -1 for any other event.
pub spec fn file_fetched(history: History, number: Int) -> Int {
  if history.row(number) is some(event) and event.action is :download(download) {
    download.file
  } else {
    -1
  }
}

// Could what a machine got in event `number` have gone into `file`?
pub spec fn feeds(history: History, findings: Findings, number: Int, file: Int) -> Bool {
  0 <= file_fetched(history, number) < number < file
    and history.row(number) is some(fetch)
    and fetch.action is :download(download)
    and history.row(file) is some(event)
    and event.action is :upload(upload)
    and upload.machine == download.machine
    and not is_rebuilt_between(findings, upload.machine, fetch.at, upload.started)
}

// A reproduction that counts acts just as a clearance does.
pub spec fn is_let_off(findings: Findings, reproduced: Set<Int>, file: Int) -> Bool {
  findings.cleared.has(file) or reproduced.has(file)
}

pub spec fn is_suspect(
  history: History,
  findings: Findings,
  reproduced: Set<Int>,
  file: Int,
) -> Bool {
  decreases max(file, 0)

  if is_let_off(findings, reproduced, file) { return false }
  is_from_leak(history, findings, file) or any number in 0..file {
    feeds(history, findings, number, file)
      and is_suspect(history, findings, reproduced, file_fetched(history, number))
  }
}

// Did the machine download a suspect file in event `number`, with no rebuild from then until `now`?
pub spec fn taints(
  history: History,
  findings: Findings,
  reproduced: Set<Int>,
  number: Int,
  machine: Str,
  now: Moment,
) -> Bool {
  0 <= file_fetched(history, number) < number < history.size()
    and history.row(number) is some(fetch)
    and fetch.action is :download(download)
    and download.machine == machine
    and is_suspect(history, findings, reproduced, download.file)
    and not is_rebuilt_between(findings, machine, fetch.at, now)
}

pub spec fn needs_rebuild(
  history: History,
  findings: Findings,
  reproduced: Set<Int>,
  machine: Str,
  now: Moment,
) -> Bool {
  any number in 0..history.size() { taints(history, findings, reproduced, number, machine, now) }
}

pub spec fn is_link(
  history: History,
  findings: Findings,
  reproduced: Set<Int>,
  link: Link,
) -> Bool {
  not is_let_off(findings, reproduced, link.file) and match link.download {
    none => is_from_leak(history, findings, link.file)
    some(number) => feeds(history, findings, number, link.file)
  }
}

// Do these links lead from a file back to the leak, through no file that's been let off?
pub spec fn is_chain(
  history: History,
  findings: Findings,
  reproduced: Set<Int>,
  links: [Link],
) -> Bool {
  links.size > 0 and every i, link in links {
    is_link(history, findings, reproduced, link) and match link.download {
      none => i == links.size - 1
      some(number) => i < links.size - 1 and file_fetched(history, number) == links[i + 1].file
    }
  }
}

// One unbroken chain is enough, whatever has been cleared, reproduced or rebuilt elsewhere.
pub proof fn any_chain_is_enough(
  history: History,
  findings: Findings,
  reproduced: Set<Int>,
  links: [Link],
) {
  require is_chain(history, findings, reproduced, links)
  claim is_suspect(history, findings, reproduced, links[0].file)
  decreases links.size

  if links.size > 1 {
    any_chain_is_enough(history, findings, reproduced, links[1..])
  }
}

// Clearing or reproducing files never frees one that has a chain around them.
pub proof fn clearing_spares_other_chains(
  history: History,
  before: Findings,
  reproduced_before: Set<Int>,
  after: Findings,
  reproduced_after: Set<Int>,
  links: [Link],
) {
  require identical(after, Findings { ..before, cleared: after.cleared })
  require is_chain(history, before, reproduced_before, links)
  require every link in links { not is_let_off(after, reproduced_after, link.file) }
  claim is_suspect(history, after, reproduced_after, links[0].file)

  any_chain_is_enough(history, after, reproduced_after, links)
}

// A promotion is no way out of the quarantine, whatever rebuilds are recorded.
pub proof fn promotions_follow_their_source(
  history: History,
  findings: Findings,
  reproduced: Set<Int>,
  source: Int,
  file: Int,
) {
  require source >= 0  // as every event's number is
  require is_promotion(history, source, file), is_suspect(history, findings, reproduced, source)
  claim is_suspect(history, findings, reproduced, file) or is_let_off(findings, reproduced, file)

  // The upload had started by the time of the download, so no rebuild lies between them.
  prove feeds(history, findings, file - 1, file)
}

// More clearances, reproductions and rebuilds, or a later starting time, never add a file to the
// quarantine.
pub proof fn findings_only_shrink_it(
  history: History,
  before: Findings,
  reproduced_before: Set<Int>,
  after: Findings,
  reproduced_after: Set<Int>,
  file: Int,
) {
  require after.token == before.token, after.since >= before.since
  require every cleared in before.cleared { after.cleared.has(cleared) }
  require every kept in reproduced_before { reproduced_after.has(kept) }
  require every machine, times in before.rebuilds {
    after.rebuilds.get(machine) is some(more) and every time in times { more.has(time) }
  }

  claim if is_suspect(history, after, reproduced_after, file) {
    is_suspect(history, before, reproduced_before, file)
  }

  decreases max(file, 0)

  prove every earlier in 0..file {
    if is_suspect(history, after, reproduced_after, earlier) {
      is_suspect(history, before, reproduced_before, earlier)
    }
  } by {
    findings_only_shrink_it(history, before, reproduced_before, after, reproduced_after, earlier)
  }
}

// Nothing that happens after an upload has any bearing on it.
pub proof fn later_events_dont_matter(
  a: History,
  b: History,
  findings: Findings,
  reproduced: Set<Int>,
  file: Int,
) {
  require every number: Int {
    if number <= file { a.row(number) == b.row(number) }
  }

  claim is_suspect(a, findings, reproduced, file) == is_suspect(b, findings, reproduced, file)
  decreases max(file, 0)

  prove every earlier in 0..file {
    is_suspect(a, findings, reproduced, earlier) == is_suspect(b, findings, reproduced, earlier)
  } by {
    later_events_dont_matter(a, b, findings, reproduced, earlier)
  }
}

// No file is suspect until the leaked token has uploaded one.
pub proof fn nothing_before_the_leak(
  history: History,
  findings: Findings,
  reproduced: Set<Int>,
  file: Int,
) {
  require every number: Int {
    if number <= file { not is_from_leak(history, findings, number) }
  }

  claim not is_suspect(history, findings, reproduced, file)
  decreases max(file, 0)

  prove every earlier in 0..file { not is_suspect(history, findings, reproduced, earlier) } by {
    nothing_before_the_leak(history, findings, reproduced, earlier)
  }
}

// The machines that need a rebuild are just those whose next upload would be suspect. So none
// that's passed over can spread the leak, and none is wiped for nothing.
pub proof fn rebuilds_match_uploads(
  before: History,
  after: History,
  findings: Findings,
  reproduced: Set<Int>,
) {
  spec file = before.size()

  require begins_with(after, before), not is_let_off(findings, reproduced, file)

  claim if after.row(file)?.action is some(:upload(upload)) and upload.token != findings.token {
    is_suspect(after, findings, reproduced, file)
      == needs_rebuild(before, findings, reproduced, upload.machine, upload.started)
  }

  prove every earlier in 0..file {
    is_suspect(before, findings, reproduced, earlier)
      == is_suspect(after, findings, reproduced, earlier)
  } by {
    later_events_dont_matter(before, after, findings, reproduced, earlier)
  }
}
