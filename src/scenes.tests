// Helpers for the tests that run the real server on a simulated network, disk and clock.
import json
import time
import server/scenarios { Reply, TestClient, as_user, checkpoint, wait }
import ./main

pub const responder_secret = "a-responder's-long-secret"

pub fn with_server(scene: fn()) {
  scenarios.run(main.main, settings: ["RESPONDERS=rita:{responder_secret}"], scene)
}

fn client_with(name: Str, secret: Str) -> TestClient {
  as_user(name).with_header("authorization", "Bearer {secret}")
}

pub fn responder() -> TestClient { client_with("rita", responder_secret) }

// A token, and a client that signs in with it.
pub data Holder { id: Text, secret: Text, client: TestClient }

pub fn new_token(machine: Str) -> Holder {
  reply = responder().post("/tokens", json.object().put("machine", machine).finish())
  expect reply.status() == 201
  secret = reply.text_at("secret")
  Holder { id: reply.text_at("id"), secret, client: client_with(machine, secret) }
}

// Returns the new file's id.
pub fn Holder.upload(self, name: Str, contents: Str = "0123456789") -> Int {
  reply = @client.call_with_bytes("POST", "/files?name={name}", contents)
  expect reply.status() == 201
  reply.int_at("id")
}

pub fn try_promote(client: TestClient, source: Int, name: Str) -> Reply {
  client.post("/files/{source}/promote?name={name}", "")
}

// Returns the new file's id.
pub fn Holder.promote(self, source: Int, name: Str) -> Int {
  reply = try_promote(@client, source, name)
  expect reply.status() == 201
  reply.int_at("id")
}

// Downloads a whole file, and returns the status.
pub fn Holder.fetch(self, file: Int) -> Int { @client.get("/files/{file}").status() }

// Downloads one range of a file, such as "0-3".
pub fn Holder.fetch_range(self, file: Int, range: Str) {
  expect @client.with_header("range", "bytes={range}").get("/files/{file}").status() == 206
}

pub fn event_count() -> Int { responder().get("/events?limit=1000").int_at("events.size") }

// Returns a time that's after all that has happened so far, and before whatever happens next.
pub fn moment() -> Moment {
  wait(1s)
  now = Moment.from_ms(checkpoint().at)
  wait(1s)
  now
}

pub fn time_at(reply: Reply, path: Str) -> Moment {
  time.parse(reply.text_at(path)) else panic("a time is RFC 3339")
}

// Returns the leak's path.
pub fn report_leak(stolen: Holder, since: Moment) -> Text {
  body = json.object().put("token", stolen.id).put("since", "{since}").finish()
  expect responder().post("/leaks", body).status() == 201
  "/leaks/{stolen.id}"
}

// Returns the ids of the files that a leak holds.
pub fn quarantined(leak: Str) -> List<Int> {
  reply = responder().get("{leak}/quarantine?limit=1000")
  List.filled_by(reply.int_at("files.size"), i => reply.int_at("files.{i}.file"))
}

pub fn move_start(leak: Str, since: Moment) -> Int {
  responder().patch(leak, json.object().put("since", "{since}").finish()).status()
}

pub fn clear(leak: Str, file: Int) -> Int { responder().put("{leak}/cleared/{file}", "").status() }

pub fn withdraw_clearance(leak: Str, file: Int) -> Int {
  responder().delete("{leak}/cleared/{file}").status()
}

pub fn rebuild(leak: Str, machine: Str, at: Moment) -> Int {
  body = json.object().put("machine", machine).put("at", "{at}").finish()
  responder().post("{leak}/rebuilds", body).status()
}

pub fn withdraw_rebuild(leak: Str, machine: Str, at: Moment) -> Int {
  responder().delete("{leak}/rebuilds?machine={machine}&at={at}").status()
}

pub fn send_token(leak: Str, token: Str) -> Reply {
  responder().post("{leak}/reproductions", json.object().put("token", token).finish())
}

// Records the reproductions that a token has made, and returns each new file and its copy.
pub fn reproduce(leak: Str, builder: Holder) -> List<(Int, Int)> {
  reply = send_token(leak, builder.id)
  expect reply.status() == 200
  List.filled_by(reply.int_at("reproduced.size"), i => {
    (reply.int_at("reproduced.{i}.file"), reply.int_at("reproduced.{i}.copy"))
  })
}

// Returns each of a leak's reproductions: its file, its copy and whether it counts.
pub fn reproductions(leak: Str) -> List<(Int, Int, Bool)> {
  reply = responder().get("{leak}/reproductions?limit=1000")
  List.filled_by(reply.int_at("reproductions.size"), i => {
    entry = "reproductions.{i}"
    counts = reply.json_at("{entry}.counts") == "true"
    (reply.int_at("{entry}.file"), reply.int_at("{entry}.copy"), counts)
  })
}

pub fn withdraw_reproduction(leak: Str, file: Int) -> Int {
  responder().delete("{leak}/reproductions/{file}").status()
}

// Returns the names of the machines that a leak lists for a rebuild.
pub fn listed_machines(leak: Str) -> List<Text> {
  reply = responder().get("{leak}/machines")
  List.filled_by(reply.int_at("machines.size"), i => reply.text_at("machines.{i}.machine"))
}
