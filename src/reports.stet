// What responders read about a leak.
import error
import json { Json }
import system
import server/http { Request, Response, Staff }
import server/verbs { Verbs }
import ./events { EventView }
import ./exposure
import ./history
import ./paging
import ./spans { Span }
import ./state { database, State }
import ./suspicion { Link }
import ./tracing { Lookup, Trace }

// For the routes that may read the whole history. A thief decides how long that is, so the usual
// limits on one request would let them hide their exposure. The process's memory limit still
// applies. A read shares its core, but it needs more `cpu` because its reply is copied out in one
// stretch.
pub const long_reads = http.Options { time_limit: 10m, memory: system.no_limit, cpu: 60s }

pub fn add_routes(edit router: http.Router<Text>) {
  router.read("GET /leaks", list_leaks)
  router.with(long_reads, group => {
    group.read("GET /leaks/:id", show_summary)
    group.read("GET /leaks/:id/exposure", list_exposure)
    group.read("GET /leaks/:id/quarantine", list_quarantine)
    group.read("GET /leaks/:id/quarantine/:file", show_chain)
    group.read("GET /leaks/:id/machines", list_machines)
    group.read("GET /leaks/:id/reproductions", list_reproductions)
  })
}

fn leak_of(state: State, id: Str) -> Trace { error.found(state.leaks.get(id)) }

fn name_of(state: State, file: Int) -> Text {
  state.files.get(file)?.name else panic("every upload has a file")
}

data LeakView is Json { id: Text, machine: Text, since: Moment }
data LeakPage is Json { leaks: List<LeakView>, next: Text? }

fn list_leaks(_: Staff<Text>, request: Request, wanted: paging.Wanted) -> LeakPage {
  database.read(request, state => {
    page = state.leaks.all().page(wanted.from, wanted.limit, (id, leak) => {
      LeakView { id, machine: state.machine_of(id), since: leak.findings.since }
    })

    LeakPage { leaks: page.items, next: page.next }
  })
}

data RebuildView { machine: Text, at: Moment }

pub data Summary {
  id: Text,
  machine: Text,
  since: Moment,
  exposed_files: Int,
  exposed_bytes: Int,
  quarantined_files: Int,
  cleared: List<Int>,
  rebuilds: List<RebuildView>,
}

pub Summary is Json

pub fn summary_of(state: State, id: Str) -> Summary {
  leak = leak_of(state, id)
  read = exposure.of(state, leak.findings).spans
  lookup = Lookup(leak)
  Summary {
    id,
    machine: state.machine_of(id),
    since: leak.findings.since,
    exposed_files: read.size,
    exposed_bytes: read.map((_, ranges) => spans.coverage_of(ranges).bytes).sum(),
    quarantined_files: state.files.all().keys().count(file => lookup.holds(state.history, file)),
    cleared: leak.findings.cleared.keys().sorted(),
    rebuilds: leak.findings.rebuilds.entry_list().flat_map(entry => {
      entry.value.map(at => RebuildView { machine: entry.key, at })
    }),
  }
}

fn show_summary(_: Staff<Text>, request: Request, id: Str) -> Summary {
  database.read(request, state => summary_of(state, id))
}

data PromotedFile is Json { file: Int, name: Text }

data ExposedFile is Json {
  file: Int,
  name: Text,
  size: Int,
  exposed_bytes: Int,
  ranges: List<Span>,
  read_as: List<PromotedFile>,
}

data ExposurePage is Json { files: List<ExposedFile>, next: Text? }

// A file can have millions of ranges, so the JSON is written in the read, where it holds nobody up.
fn list_exposure(_: Staff<Text>, request: Request, id: Str, wanted: paging.Wanted) -> Response {
  database.read(request, state => {
    read = exposure.of(state, leak_of(state, id).findings)
    page = state.files.all().page(wanted.from, wanted.limit, (file, stored) => {
      coverage = spans.coverage_of(try read.spans.get(file))
      read_as = (read.read_as.get(file)?.keys() else []).sorted()
      size = stored.contents.size
      ExposedFile {
        file,
        name: stored.name,
        size,
        exposed_bytes: coverage.bytes,
        ranges: coverage.ranges,
        read_as: read_as.map(promoted => PromotedFile {
          file: promoted,
          name: name_of(state, promoted),
        }),
      }
    })

    http.json_of(200, ExposurePage { files: page.items, next: page.next })
  })
}

fn event_view(state: State, number: Int) -> EventView {
  events.view_of(
    state,
    number,
    state.history.get(number) else panic("a trace only has recorded events"),
  )
}

// `after_download` is left out if the leaked token made the upload.
data LinkView is Json { file: Int, name: Text, upload: EventView, after_download: EventView? }

fn link_view(state: State, link: Link) -> LinkView {
  LinkView {
    file: link.file,
    name: name_of(state, link.file),
    upload: event_view(state, link.file),
    after_download: link.download.map(number => event_view(state, number)),
  }
}

data QuarantinePage is Json { files: List<LinkView>, next: Text? }

fn list_quarantine(
  _: Staff<Text>,
  request: Request,
  id: Str,
  wanted: paging.Wanted,
) -> QuarantinePage {
  database.read(request, state => {
    leak = leak_of(state, id)
    lookup = Lookup(leak)
    page = state.files.all().page(wanted.from, wanted.limit, (file, _) => {
      lookup.link_of(state.history, file).map(link => link_view(state, link))
    })

    QuarantinePage { files: page.items, next: page.next }
  })
}

// It begins with the file that was asked about, and ends with an upload by the leaked token.
data Chain is Json { chain: List<LinkView> }

fn show_chain(_: Staff<Text>, request: Request, id: Str, file: Int) -> Chain {
  database.read(request, state => {
    links = leak_of(state, id).chain_of(state.history, file)
      else fail error.not_found("this leak doesn't hold that file")
    Chain { chain: links.map(link => link_view(state, link)) }
  })
}

// A rebuild revokes nothing, so `live_tokens` has the ids of those that responders should replace.
data MachineView is Json { machine: Text, since_download: EventView, live_tokens: List<Text> }
data Machines is Json { machines: List<MachineView> }

// Lists the machines whose next upload would be quarantined, which are the ones to rebuild.
fn list_machines(_: Staff<Text>, request: Request, id: Str) -> Machines {
  now = history.to_recorded_time(Clock.now())  // as an upload's start is
  database.read(request, state => {
    machines = leak_of(state, id).suspect_machines(state.history, now).map(found => {
      MachineView {
        machine: found.machine,
        since_download: event_view(state, found.download),
        live_tokens: state.live_tokens_of(found.machine),
      }
    })

    Machines { machines }
  })
}

data ReproductionView { file: Int, name: Text, copy_id: Int, counts: Bool }
ReproductionView is Json { copy_id as "copy" }

data ReproductionPage is Json { reproductions: List<ReproductionView>, next: Text? }

fn list_reproductions(
  _: Staff<Text>,
  request: Request,
  id: Str,
  wanted: paging.Wanted,
) -> ReproductionPage {
  database.read(request, state => {
    leak = leak_of(state, id)
    page = state.files.all().page(wanted.from, wanted.limit, (file, stored) => {
      copy_id = try leak.findings.reproductions.get(file)
      ReproductionView { file, name: stored.name, copy_id, counts: leak.reproduced.has(file) }
    })

    ReproductionPage { reproductions: page.items, next: page.next }
  })
}
