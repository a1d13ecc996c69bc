// Uploading, promoting and listing files.
import json { Json }
import server/http { Request, Response, SignedIn }
import server/saved_state
import server/verbs { Verbs }
import ./arrivals
import ./contents
import ./history
import ./paging
import ./room
import ./state { database, FileName, State, StoredFile }

const max_file_bytes = 4 << 30

pub fn add_routes(edit router: http.Router<Text>) {
  router.read("GET /files", list)

  uploads = http.Options { max_body: max_file_bytes, stream_body: true, time_limit: 6h }
  router.with(uploads, group => group.write_stream("POST /files", upload))

  logged = http.Options { logged_params: ["id"] }
  router.with(logged, group => group.write("POST /files/:id/promote", promote))
}

data FileView is Json {
  id: Int,
  name: Text,
  size: Int,
  sha256: Text,
  machine: Text,
  uploaded: Moment,
  quarantined: Bool,
}

fn view_of(state: State, id: Int, file: StoredFile) -> FileView {
  event = state.history.get(id) else panic("every file has an event")
  FileView {
    id,
    name: file.name,
    size: file.contents.size,
    sha256: file.contents.sha256,
    machine: file.machine,
    uploaded: event.at,
    quarantined: state.is_quarantined(id),
  }
}

data NewFile is http.Query { name: FileName }

fn upload(caller: SignedIn<Text>, edit out: http.Stream, request: Request, new: NewFile) {
  _ = database.state().machine_of_caller(caller.id)  // This refuses a responder before the body.
  started = arrivals.started()
  received = contents.receive(request, edit out)
  memory = room.for_machines()

  // The hash stands for the body, so that an idempotency key can't be used again for other bytes.
  response = database.write(request.with_body(received.sha256), caller, (state, tx) => {
    machine = state.machine_of_caller(tx.user_id)
    file = StoredFile { name: new.name, machine, contents: received }
    id = state.add_file(history.Upload { token: tx.user_id, machine, started }, file, tx.now)
    memory.check()
    http.json_of(201, view_of(state, id, file))
  }) catch failure {
    // After any other failure, the row may have been saved.
    if failure.status < 500 or failure.had_no_effect() { received.discard() }
    fail failure
  }

  if response.is_repeat { received.discard() }
  out.send(response)
}

fn promote(caller: SignedIn<Text>, request: Request, id: Int, new: NewFile) -> Response {
  // The stored bytes are shared with the source, so they're never read, copied or discarded.
  claim never uses files except [saved_state.Database.write]

  started = arrivals.started()
  memory = room.for_machines()
  database.write(request, caller, (state, tx) => {
    by = history.Upload { token: tx.user_id, machine: state.machine_of_caller(tx.user_id), started }
    promoted = state.promote(id, new.name, by, tx.now)
    memory.check()
    file = state.files.get(promoted) else panic("it was just added")
    http.json_of(201, view_of(state, promoted, file))
  })
}

data Search is http.Query {
  name: FileName?,
  from: Text = "",
  limit: paging.PageSize = paging.default_size,
}

data FilePage is Json { files: List<FileView>, next: Text? }

// The newest come first.
fn list(_: SignedIn<Text>, request: Request, search: Search) -> FilePage {
  database.read(request, state => {
    page = if search.name is some(name) {
      versions = state.files.all_with_key(it => it.name, name).reversed()
      versions.page(search.from, search.limit, (id, file) => view_of(state, id, file))
    } else {
      state.files.all()
        .reversed()
        .page(search.from, search.limit, (id, file) => view_of(state, id, file))
    }

    FilePage { files: page.items, next: page.next }
  })
}
