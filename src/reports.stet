// What responders read about a leak.
import error
import json { Json }
import server/http { Request, Staff }
import server/verbs { Verbs }
import ./events { EventView }
import ./leaks
import ./paging
import ./state { database, State }
import ./suspicion { Link }
import ./tracing { Trace }

pub fn add_routes(edit router: http.Router<Text>) {
  router.with(leaks.long_reads, group => {
    group.read("GET /leaks/:id/quarantine", list_quarantine)
    group.read("GET /leaks/:id/quarantine/:file", show_chain)
    group.read("GET /leaks/:id/machines", list_machines)
  })
}

fn leak_of(state: State, id: Str) -> Trace { error.found(state.leaks.get(id)) }

fn event_view(state: State, number: Int) -> EventView {
  events.view_of(number, state.history.get(number) else panic("a trace only has recorded events"))
}

// `after_download` is left out if the leaked token made the upload.
data LinkView is Json { file: Int, name: Text, upload: EventView, after_download: EventView? }

fn link_view(state: State, link: Link) -> LinkView {
  stored = state.files.get(link.file) else panic("every upload has a file")
  LinkView {
    file: link.file,
    name: stored.name,
    upload: event_view(state, link.file),
    after_download: link.download.map(number => event_view(state, number)),
  }
}

data QuarantinePage is Json { files: List<LinkView>, next: Text? }

fn list_quarantine(
  _: Staff<Text>,
  request: Request,
  id: Str,
  wanted: paging.Wanted,
) -> QuarantinePage {
  database.read(request, state => {
    leak = leak_of(state, id)
    page = state.files.all().page(wanted.from, wanted.limit, (file, _) => {
      leak.link_of(state.history, file).map(link => link_view(state, link))
    })

    QuarantinePage { files: page.items, next: page.next }
  })
}

// It begins with the file that was asked about, and ends with an upload by the leaked token.
data Chain is Json { chain: List<LinkView> }

fn show_chain(_: Staff<Text>, request: Request, id: Str, file: Int) -> Chain {
  database.read(request, state => {
    links = leak_of(state, id).chain_of(state.history, file)
      else fail error.not_found("this leak doesn't hold that file")
    Chain { chain: links.map(link => link_view(state, link)) }
  })
}

data MachineView is Json { machine: Text, since_download: EventView }
data Machines is Json { machines: List<MachineView> }

// Lists the machines whose next upload would be quarantined, which are the ones to rebuild.
fn list_machines(_: Staff<Text>, request: Request, id: Str) -> Machines {
  now = Clock.now()
  database.read(request, state => {
    leak = leak_of(state, id)
    machines = leak.fetches.keys().sorted().filter_map(machine => {
      fetch = try leak.fetch_behind(machine, now, state.history.size())
      MachineView { machine, since_download: event_view(state, fetch.number) }
    })

    Machines { machines }
  })
}
