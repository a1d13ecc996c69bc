// Downloading a file, or a range of it.
import error
import io
import server/http { MaybeStaff, Request }
import server/rules
import server/saved_state
import server/verbs { Verbs }
import ./contents as stored
import ./history
import ./room
import ./spans { Span }
import ./state { database, in_quarantine }

// It's a route that writes, since every download is recorded.
pub fn add_routes(edit router: http.Router<Text>) {
  logged = http.Options { logged_params: ["id"] }
  router.with(logged, group => group.write_stream("GET /files/:id", download))
}

fn download(by: MaybeStaff<Text>, edit out: http.Stream, request: Request, id: Int) {
  // Only the range that has been recorded is read, and even a reply with no bytes has a record.
  claim before io.File.read_with(_, from, count, _) {
    any record(_, recorded, range) returned _ {
      recorded == id and from == range.start and count == range.end - range.start
    }
  }

  claim if succeeds { record(file: id) returned _ }

  // The first claim is only about `read_with`, so there mustn't be another way to read the file.
  claim never uses files except [
    stored.Contents.open,
    io.File.read_with,
    saved_state.Database.change,
  ]

  file = database.read(request, state => error.found(state.files.get(id)))

  // `record` decides whether a download goes ahead. This keeps a 412 or a 416 from hiding a 423.
  var lookout = Lookout { file: id, is_for_machine: by.staff is none }
  if lookout.is_refused() { fail in_quarantine() }

  size = file.contents.size
  version = http.Version { tag: file.contents.sha256, size }
  wanted = request.check_preconditions(version)
  span = match wanted {
    :full => Span { start: 0, end: size }
    :partial(start, end) => Span { start, end }
    // This has no bytes but is still a download, since the machine goes on to use its own copy.
    :not_modified => Span { start: 0, end: 0 }
    :precondition_failed => fail error.new(412, "the file doesn't match the request's condition")
    :unsatisfiable => fail http.range_error(size)
  }

  opened = file.contents.open()

  // The record is saved before any byte is sent, so a download that's cut short counts in full.
  record(by, id, span)
  if wanted is :not_modified { return out.send(wanted.empty_response(version)) }

  has_started = if wanted is :full {
    out.start_download(file.name, size, version.etag())
  } else {
    out.start_download_range(file.name, span.start, span.end, size, version.etag())
  }

  if has_started { send_bytes(opened, span, edit lookout, edit out) }
}

// This isn't a `database.write`, since a repeated idempotency key would get bytes with no record.
fn record(by: MaybeStaff<Text>, file: Int, span: Span) {
  claim if succeeds { saved_state.Database.change returned _ }

  memory = room.for_machines()
  database.change(rules.caller(by.caller), (state, tx) => {
    action: history.Action = if by.staff is not none {
      :inspection(history.Inspection { responder: tx.user_id, file, span })
    } else {
      machine = state.machine_of_caller(tx.user_id)
      :download(history.Download { token: tx.user_id, machine, file, span })
    }

    _ = state.record(action, tx.now)
    if by.staff is none { memory.check() }
  })
}

// Watches for the quarantine to refuse a download. Asking every leak before each chunk would slow
// it down, so they're only asked again after a decision.
type Lookout { file: Int, is_for_machine: Bool, free_at_version: Int? = none }

fn Lookout.is_refused(edit self) -> Bool {
  if not @is_for_machine { return false }
  state = database.state()
  version = state.quarantine_version()
  if @free_at_version != version and state.is_quarantined(@file) { return true }
  @free_at_version = version
  false
}

type Stopped {}

// `out.send_file` would choose a range again, and it has to be the one that was recorded.
fn send_bytes(opened: io.File, span: Span, edit lookout: Lookout, edit out: http.Stream) {
  opened.read_with(span.start, span.end - span.start, chunk => {
    // By itself the server only checks a token every 30 s, which is time to read a whole file.
    if out.still_signed_in() is not :yes { fail Stopped {} }

    // Nothing may wait between this check and the write.
    if lookout.is_refused() or not out.write(chunk) { fail Stopped {} }
  }) catch Stopped(_) {}
}
