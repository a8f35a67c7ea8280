// Helpers for the scripts that run the built server, with real sockets and files.
import exec
import json { Json }
import settings
import tasks
import time
import web

data Session is Json { id: Text, token: Text }

// Starts the server, and waits until it says that it's ready.
pub fn start(more_settings: List<exec.EnvVar> = []) -> exec.Child {
  program = settings.program("PROGRAM") else panic("PROGRAM isn't set")
  options = exec.Start {
    output: :pipe,
    error: :inherit,
    overrides: exec.any_environment(),
    settings: more_settings + [
      exec.EnvVar { name: "CHIEF_NAME", value: "chief" },
      exec.EnvVar { name: "CHIEF_PASSWORD", value: "chief password" },
    ],
  }

  :started(server) = exec.start(program, options) else panic("the server didn't start")
  if Exec.stream(server, :output)?.next() is none { panic("the server didn't start") }
  server
}

pub fn stop(take server: exec.Child) {
  if exec.stop(server, :term, 10s) is not :exited(0) { panic("the server didn't stop cleanly") }
}

fn login_body(name: Str) -> Text {
  json.object().put("name", name).put("password", "{name} password").finish()
}

// Signs up or logs in, and returns just the status.
pub fn login_status(url: Url, path: Url, name: Str) -> u16? {
  client = web.Client { site: web.site(url) }
  client.send(path, web.Request { method: "POST", body: :json(login_body(name)) }).status()
}

pub fn open_session(url: Url, path: Url, name: Str) -> (Text, web.Client) {
  var client = web.Client { site: web.site(url) }
  session = client.post_json<Session>(path, login_body(name))
  client.auth = web.bearer_from_secret(copy session.token, url)
  (session.id, client)
}

pub fn put(client: web.Client, path: Url, body: json.Whole) {
  _ = client.request(path, web.Request { method: "PUT", body: :json(body) })
}

// The longest ids or languages that there can be, which differ only at their ends.
pub fn long_codes(count: Size, first: Int = 0) -> List<Text> {
  List.filled_by(count, at => (first + at).zero_pad(40))
}

pub fn save_settlement(
  chief: web.Client,
  id: Str,
  languages: List<Text> = ["en"],
  has_power: Bool = true,
) {
  body = json.object().put("name", "Cove").put("languages", languages).put("has_power", has_power)
  put(chief, "/settlements/{id}", body.finish())
}

// This isn't the server's own type, so the scripts would notice if a field's name changed there.
pub data Listing is Json {
  name: Text,
  kind: Text,
  based_in: Text,
  reaches: List<Text>,
  languages: List<Text>,
  daily_capacity: Int,
  needs_electricity: Bool,
  is_available: Bool? = none,
}

pub fn church(
  name: Str,
  reaches: [Text],
  languages: List<Text> = ["en"],
  daily_capacity: Int = 5,
) -> Listing {
  Listing {
    name,
    kind: "church",
    based_in: reaches[0],
    reaches,
    languages,
    daily_capacity,
    needs_electricity: false,
  }
}

pub fn save_listing(relay: web.Client, listing: Listing) {
  put(relay, "/relay", json.encode(listing))
}

// Signs up a relay, and has the chief approve it.
pub fn enlist(url: Url, chief: web.Client, name: Str, listing: Listing) -> (Text, web.Client) {
  (id, relay) = open_session(url, "/join", name)
  save_listing(relay, listing)
  put(chief, "/relays/{id}/standing", `{"standing":"approved","version":1}`)
  (id, relay)
}

pub data Progress is Json { relay: Text, name: Text, stage: Text }

pub data Report is Json {
  id: Text,
  reached: List<Text>,
  uncovered: List<Text>,
  held_back: List<Text>,
  relays: List<Progress>,
}

// The relays that have been given the notice, as in "ann failed, bob waiting".
pub fn Report.stages(self) -> Text {
  @relays.map(relay => "{relay.name} {relay.stage}").join(", ")
}

pub fn report_on(chief: web.Client, id: Str) -> Report { chief.get_json<Report>("/notices/{id}") }

// Waits for the background job. Returns the first report that's ready, or else the one at the
// limit.
pub fn await_report(
  chief: web.Client,
  id: Str,
  limit: Duration,
  is_ready: fn(Report) -> Bool,
) -> Report {
  var slept = 0s
  loop {
    report = report_on(chief, id)
    if is_ready(report) or slept >= limit { return report }
    _ = tasks.sleep(100ms)
    slept += 100ms
  }
}

pub fn post(
  chief: web.Client,
  audience: [Text],
  is_urgent: Bool,
  deadline: Moment,
  text: Str = "Boil water",
) -> Report {
  notice = json.object()
    .put("text", text)
    .put("audience", audience)
    .put("deadline", time.format(deadline))
    .put("is_urgent", is_urgent)
  chief.post_json<Report>("/notices", notice.finish())
}

pub fn withdraw(chief: web.Client, id: Str) {
  _ = chief.post("/notices/{id}/withdraw", :json(`{}`))
}

pub fn choose(chief: web.Client, id: Str, relay_id: Str) -> Report {
  chief.post_json<Report>("/notices/{id}/relays/{relay_id}/ask", `{}`)
}

pub data Item is Json { id: Text, is_withdrawn: Bool, told: Map<Text, Text> }
data Inbox is Json { notices: List<Item> }

pub fn inbox_of(relay: web.Client) -> List<Item> { relay.get_json<Inbox>("/inbox").notices }

pub fn confirm(relay: web.Client, id: Str, language: Str = "en") {
  body = json.object().put("languages", [language])
  _ = relay.post("/inbox/{id}/confirm", :json(body.finish()))
}

pub fn report_failure(relay: web.Client, id: Str) {
  _ = relay.post("/inbox/{id}/fail", :json(`{}`))
}
