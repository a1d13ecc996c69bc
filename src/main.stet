// An artifact store that traces what a leaked token read and wrote. NOTES.md has the rules that
// must always hold, and README.md says what checks each of them.
import cores
import net
import settings
import system
import tasks
import server/config
import server/http
import server/saved_state
import ./arrivals { Pulse }
import ./contents
import ./downloads
import ./events
import ./files
import ./leaks
import ./reports
import ./saving
import ./state { database, responder_role, State }
import ./tokens

// The proofs about saved traces rest on there being one way to save them.
claim never uses saving.save_traces except [State.decide]

// A stored file is only opened by the route that records its download.
claim never uses contents.Contents.open except [downloads.download]

fn add_routes(edit router: http.Router<Text>) {
  tokens.add_routes(edit router)
  files.add_routes(edit router)
  downloads.add_routes(edit router)
  events.add_routes(edit router)
  leaks.add_routes(edit router)
  reports.add_routes(edit router)
  router.health("/healthz", () => true)
}

fn main() {
  system.private_file_modes()
  host = settings.host("HOST") else "127.0.0.1"
  port = settings.port("PORT") else 8080
  responders = config.tokens_from_env("RESPONDERS")
  http_config = http.Config {
    max_body: 65_536,
    staff_role: responder_role,
    // A token's id isn't logged as it was sent, since it could be the secret by mistake.
    logged_params: ["file"],
  }

  // Check the settings first, since opening the data may upgrade it, and that can't be undone.
  http_config.validate(host)

  // A request's reproductions are saved in one change, however many there are.
  with saved_state.Store =
      database.open(saved_state.Options { max_change_bytes: system.no_limit }) {
    contents.prepare_folder(
      Set.of(database.state().files.all().map(row => row.value().contents.key))
    )
    cores.each(config.core_count(port), _ => serve_on_core(host, port, http_config, responders))
  }
}

fn serve_on_core(host: Host, port: net.Port, http_config: http.Config, responders: config.Tokens) {
  // allow(per-core-state): a core can be stalled while the others aren't.
  with Pulse = arrivals.Beats(Clock.monotonic()) {
    with Net = arrivals.Dated {} {
      tasks.cancel_when(
        () => http.serve(
          host,
          port,
          http_config,
          request => {
            arrivals.note_request(request)
            tokens.sign_in(responders, request)
          },
          http.coded_errors,
          add_routes,
          store: database.upkeep(),
        ),
        arrivals.keep_pulse,
      )
    }
  }
}
