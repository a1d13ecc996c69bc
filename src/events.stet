// The history, as responders read it.
import json { Json }
import server/http { Request, Staff }
import server/verbs { Verbs }
import ./history { Decision, Event }
import ./paging
import ./spans { Span }
import ./state { database, State }

pub fn add_routes(edit router: http.Router<Text>) { router.read("GET /events", list) }

type Kind =
  | upload
  | download
  | inspection
  | start_set
  | cleared
  | clearance_withdrawn
  | rebuild_recorded
  | rebuild_withdrawn
  | reproduction_recorded
  | reproduction_withdrawn

pub data EventView {
  number: Int,
  at: Moment,
  kind: Kind,
  started: Moment? = none,
  file: Int? = none,
  source: Int? = none,
  copy_id: Int? = none,
  token: Text? = none,
  machine: Text? = none,
  responder: Text? = none,
  range: Span? = none,
  leak: Text? = none,
  since: Moment? = none,
  rebuilt: Moment? = none,
}

pub EventView is Json { copy_id as "copy" }

pub fn view_of(state: State, number: Int, event: Event) -> EventView {
  at = event.at
  match event.action {
    :upload(upload) => EventView {
      number,
      at,
      kind: :upload,
      started: upload.started,
      file: number,
      source: state.source_of(number),
      token: upload.token,
      machine: upload.machine,
    }
    :download(download) => EventView {
      number,
      at,
      kind: :download,
      file: download.file,
      token: download.token,
      machine: download.machine,
      range: download.span,
    }
    :inspection(inspection) => EventView {
      number,
      at,
      kind: :inspection,
      file: inspection.file,
      responder: inspection.responder,
      range: inspection.span,
    }
    :ruling(ruling) => EventView {
      ..decision_view(number, at, ruling.decision),
      responder: ruling.responder,
      leak: ruling.leak,
    }
  }
}

fn decision_view(number: Int, at: Moment, decision: Decision) -> EventView {
  match decision {
    :set_start(since) => EventView { number, at, kind: :start_set, since }
    :clear(file) => EventView { number, at, kind: :cleared, file }
    :withdraw_clearance(file) => EventView { number, at, kind: :clearance_withdrawn, file }
    :record_rebuild(machine, rebuilt) => EventView {
      number,
      at,
      kind: :rebuild_recorded,
      machine,
      rebuilt,
    }
    :withdraw_rebuild(machine, rebuilt) => EventView {
      number,
      at,
      kind: :rebuild_withdrawn,
      machine,
      rebuilt,
    }
    :record_reproduction(file, copy_id) => EventView {
      number,
      at,
      kind: :reproduction_recorded,
      file,
      copy_id,
    }
    :withdraw_reproduction(file, copy_id) => EventView {
      number,
      at,
      kind: :reproduction_withdrawn,
      file,
      copy_id,
    }
  }
}

data EventPage is Json { events: List<EventView>, next: Text? }

fn list(_: Staff<Text>, request: Request, wanted: paging.Wanted) -> EventPage {
  database.read(request, state => {
    page = state.history.all()
      .page(wanted.from, wanted.limit, (number, event) => view_of(state, number, event))
    EventPage { events: page.items, next: page.next }
  })
}
