// Helpers for the scripts that run the built server, with real sockets and files.
import exec
import json { Json }
import settings
import time
import web

data Session is Json { id: Text, token: Text }

// Starts the server, and waits until it says that it's ready.
pub fn start(more_settings: List<exec.EnvVar> = []) -> exec.Child {
  program = settings.program("PROGRAM") else panic("PROGRAM isn't set")
  options = exec.Start {
    output: :pipe,
    error: :inherit,
    overrides: exec.any_environment(),
    settings: more_settings + [
      exec.EnvVar { name: "CHIEF_NAME", value: "chief" },
      exec.EnvVar { name: "CHIEF_PASSWORD", value: "chief password" },
    ],
  }

  :started(server) = exec.start(program, options) else panic("the server didn't start")
  if Exec.stream(server, :output)?.next() is none { panic("the server didn't start") }
  server
}

pub fn stop(take server: exec.Child) {
  if exec.stop(server, :term, 10s) is not :exited(0) { panic("the server didn't stop cleanly") }
}

fn login_body(name: Str) -> Text {
  json.object().put("name", name).put("password", "{name} password").finish()
}

// Signs up or logs in, and returns just the status.
pub fn login_status(url: Url, path: Url, name: Str) -> u16? {
  client = web.Client { site: web.site(url) }
  client.send(path, web.Request { method: "POST", body: :json(login_body(name)) }).status()
}

pub fn open_session(url: Url, path: Url, name: Str) -> (Text, web.Client) {
  var client = web.Client { site: web.site(url) }
  session = client.post_json<Session>(path, login_body(name))
  client.auth = web.bearer_from_secret(copy session.token, url)
  (session.id, client)
}

pub fn put(client: web.Client, path: Url, body: json.Whole) {
  _ = client.request(path, web.Request { method: "PUT", body: :json(body) })
}

pub fn listing(name: Str, reaches: [Text], language: Str = "en", daily_capacity: Int = 5) -> Text {
  json.object()
    .put("name", name)
    .put("kind", "church")
    .put("based_in", reaches[0])
    .put("reaches", reaches)
    .put("languages", [language])
    .put("daily_capacity", daily_capacity)
    .put("needs_electricity", false)
    .finish()
}

// Signs up a relay, and has the chief approve it.
pub fn enlist(url: Url, chief: web.Client, name: Str, listed: Str) -> (Text, web.Client) {
  (id, relay) = open_session(url, "/join", name)
  put(relay, "/relay", listed)
  put(chief, "/relays/{id}/standing", `{"standing":"approved"}`)
  (id, relay)
}

pub data Progress is Json { relay: Text, name: Text, stage: Text }

pub data Report is Json {
  id: Text,
  reached: List<Text>,
  uncovered: List<Text>,
  held_back: List<Text>,
  relays: List<Progress>,
}

// The relays that have been given the notice, as in "ann failed, bob waiting".
pub fn stages(chief: web.Client, id: Str) -> Text {
  relays = chief.get_json<Report>("/notices/{id}").relays
  relays.map(relay => "{relay.name} {relay.stage}").join(", ")
}

pub fn post(chief: web.Client, audience: [Text], is_urgent: Bool, deadline: Moment) -> Report {
  notice = json.object()
    .put("text", "Boil water")
    .put("audience", audience)
    .put("deadline", time.format(deadline))
    .put("is_urgent", is_urgent)
  chief.post_json<Report>("/notices", notice.finish())
}
