// Uploading and listing files.
import json { Json }
import server/attachments
import server/http { Request, SignedIn }
import server/rules
import server/verbs { Verbs }
import ./history
import ./paging
import ./state { database, FileName, State, StoredFile }

const max_file_bytes = 4 << 30

// These are for each machine. They only keep one from filling the server.
pub const quotas = attachments.Options {
  max_bytes_per_owner: 1 << 40,
  max_files_per_owner: 1_000_000,
}

pub fn add_routes(edit router: http.Router<Text>) {
  router.read("GET /files", list)

  uploads = http.Options { max_body: max_file_bytes, stream_body: true, time_limit: 6h }
  router.with(uploads, group => group.write_stream("POST /files", upload))
}

data FileView is Json {
  id: Int,
  name: Text,
  size: Int,
  sha256: Text,
  machine: Text,
  uploaded: Moment,
  quarantined: Bool,
}

fn view_of(state: State, id: Int, file: StoredFile) -> FileView {
  event = state.history.get(id) else panic("every file has an event")
  :upload(uploaded) = event.action else panic("a file's event is its upload")
  FileView {
    id,
    name: file.name,
    size: file.contents.blob.size,
    sha256: file.contents.sha256,
    machine: uploaded.machine,
    uploaded: event.at,
    quarantined: state.is_quarantined(id),
  }
}

data NewFile is http.Query { name: FileName }

fn upload(caller: SignedIn<Text>, edit out: http.Stream, request: Request, new: NewFile) {
  started = history.to_recorded_time(Clock.now())
  attachments.receive(
    request,
    rules.caller(caller),
    database.upload_folder(),
    max_file_bytes,
    edit out,
    database,
    (state, tx) => state.machine_of(tx.user_id),
    (state, tx, contents) => {
      machine = state.machine_of(tx.user_id)
      file = StoredFile { name: new.name, contents }
      id = state.add_file(history.Upload { token: tx.user_id, machine, started }, file, tx.now)
      http.json_of(201, view_of(state, id, file))
    },
  )
}

data Search is http.Query {
  name: FileName?,
  from: Text = "",
  limit: paging.PageSize = paging.default_size,
}

data FilePage is Json { files: List<FileView>, next: Text? }

// The newest come first.
fn list(_: SignedIn<Text>, request: Request, search: Search) -> FilePage {
  database.read(request, state => {
    page = if search.name is some(name) {
      versions = state.files.all_with_key(it => it.name, name).reversed()
      versions.page(search.from, search.limit, (id, file) => view_of(state, id, file))
    } else {
      state.files.all()
        .reversed()
        .page(search.from, search.limit, (id, file) => view_of(state, id, file))
    }

    FilePage { files: page.items, next: page.next }
  })
}
