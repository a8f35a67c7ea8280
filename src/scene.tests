// Helpers for the tests that run the real server on a simulated network, disk and clock.
// Each `send_` helper makes one request, and leaves the test to judge the reply.
import json
import server/scenarios { Reply, TestClient, anonymous, as_user }
import ./island { Listing, Standing }
import ./main
import ./sample { church }

// A scene starts on 1 March 2027, just after 09:00 UTC.
const in_two_days = "2027-03-03T09:00:00Z"
pub const in_three_days = "2027-03-04T09:00:00Z"

// Starts a new server, and gives the scene its chief officer.
pub fn with_office(scene: fn(TestClient)) { with_server(() => scene(log_in("chief"))) }

// The same, on an island whose bay, hill and port use English. The port also uses `kw`.
pub fn with_three_places(scene: fn(TestClient)) {
  with_office(chief => {
    for place in ["bay", "hill"] { save_settlement(chief, place) }
    save_settlement(chief, "port", ["en", "kw"])
    scene(chief)
  })
}

// The same, where each relay keeps one place for urgent notices.
pub fn with_reserve_of_one(scene: fn(TestClient)) {
  with_three_places(chief => {
    set_reserve(chief, 1)
    scene(chief)
  })
}

// The scene gets the chief, Ann and Bob. Ann reaches the bay and the hill, and Bob only the hill.
pub fn with_ann_and_bob(scene: fn(TestClient, TestClient, TestClient)) {
  with_three_places(chief => {
    ann = enlist(chief, "ann", church(["bay", "hill"], daily_capacity: 5))
    scene(chief, ann, enlist(chief, "bob", church(["hill"], daily_capacity: 5)))
  })
}

pub fn with_server(scene: fn()) {
  scenarios.run(main.main, settings: ["CHIEF_NAME=chief", "CHIEF_PASSWORD=chief password"], scene)
}

pub fn sign_up(name: Str) -> TestClient { as_user(name).with_login(send_login("/join", name)) }
pub fn log_in(name: Str) -> TestClient { as_user(name).with_login(send_login("/login", name)) }

pub fn send_login(path: Str, name: Str) -> Reply {
  anonymous().post(path, "name={name}&password={name}+password", :form)
}

pub fn save_settlement(
  officer: TestClient,
  id: Str,
  languages: [Str] = ["en"],
  has_power: Bool = true,
) {
  body = json.object().put("name", id).put("languages", languages).put("has_power", has_power)
  expect officer.put("/settlements/{id}", body.finish()).status() == 200
}

pub fn set_reserve(officer: TestClient, places: Int) {
  expect officer.put("/reserve", json.object().put("places", places).finish()).status() == 200
}

pub fn set_own_reserve(officer: TestClient, relay_id: Str, places: Int) {
  body = json.object().put("places", places)
  expect officer.put("/relays/{relay_id}/reserve", body.finish()).status() == 200
}

pub fn send_clock(officer: TestClient, utc_offset_minutes: Int) -> Reply {
  officer.put("/clock", json.object().put("utc_offset_minutes", utc_offset_minutes).finish())
}

// Signs up a relay, and has the officer approve it. The relay has the same name as its account.
pub fn enlist(officer: TestClient, name: Str, listing: Listing) -> TestClient {
  relay = sign_up(name)
  id = send_listing(relay, Listing { ..listing, name }).text_at("id")
  expect send_standing(officer, id, :approved).status() == 200
  relay
}

pub fn id_of(relay: TestClient) -> Text { relay.get("/relay").text_at("id") }

pub fn send_standing(
  officer: TestClient,
  relay_id: Str,
  standing: Standing,
  version: Int? = none,
) -> Reply {
  var body = json.object().put("standing", standing.name)
  if version is some(seen) { body = body.put("version", seen) }
  officer.put("/relays/{relay_id}/standing", body.finish())
}

pub fn send_listing(relay: TestClient, listing: Listing) -> Reply {
  relay.put("/relay", json.encode(listing))
}

// The relay changes its listing, and keeps its name.
pub fn relist(relay: TestClient, listing: Listing) -> Reply {
  name = relay.get("/relay").text_at("name")
  send_listing(relay, Listing { ..listing, name })
}

pub fn send_notice(
  officer: TestClient,
  audience: [Str],
  is_urgent: Bool = false,
  deadline: Str = in_two_days,
  text: Str = "Boil water",
) -> Reply {
  body = json.object()
    .put("text", text)
    .put("audience", audience)
    .put("deadline", deadline)
    .put("is_urgent", is_urgent)
  officer.post("/notices", body.finish())
}

// Sends a notice that has to be accepted, and returns its id.
pub fn post_notice(
  officer: TestClient,
  audience: [Str],
  is_urgent: Bool = false,
  deadline: Str = in_two_days,
  text: Str = "Boil water",
) -> Text {
  send_notice(officer, audience, is_urgent, deadline, text).text_at("id")
}

pub fn send_withdrawal(officer: TestClient, id: Str) -> Reply {
  officer.post("/notices/{id}/withdraw", "")
}

pub fn send_escalation(officer: TestClient, id: Str) -> Reply {
  officer.post("/notices/{id}/escalate", "")
}

pub fn send_choice(officer: TestClient, id: Str, relay_id: Str) -> Reply {
  officer.post("/notices/{id}/relays/{relay_id}/ask", "")
}

pub fn send_strike(officer: TestClient, id: Str, relay_id: Str) -> Reply {
  officer.post("/notices/{id}/relays/{relay_id}/strike", "")
}

pub fn send_confirmation(
  relay: TestClient,
  id: Str,
  languages: [Str] = ["en"],
  missed: List<Text>? = none,
) -> Reply {
  var body = json.object().put("languages", languages)
  if missed is some(places) { body = body.put("missed", places) }
  relay.post("/inbox/{id}/confirm", body.finish())
}

pub fn send_failure(relay: TestClient, id: Str, reason: Text? = none) -> Reply {
  var body = json.object()
  if reason is some(text) { body = body.put("reason", text) }
  relay.post("/inbox/{id}/fail", body.finish())
}

// A refusal's status and code, as in "409 closed".
pub fn error_of(reply: Reply) -> Text { "{reply.status()} {reply.text_at("error")}" }

// The relays that have been given a notice, as in "ann failed, bob waiting".
pub fn stages(officer: TestClient, id: Str) -> Text {
  report = officer.get("/notices/{id}")
  List
    .filled_by(report.int_at("relays.size"), at => {
      "{report.text_at("relays.{at}.name")} {report.text_at("relays.{at}.stage")}"
    })
    .sorted()
    .join(", ")
}

pub fn held_back(officer: TestClient, id: Str) -> Text {
  officer.get("/notices/{id}").json_at("held_back")
}

// The minute by which the relay has to answer the first notice in its inbox.
pub fn answer_by(relay: TestClient) -> Text {
  relay.get("/inbox").text_at("notices.0.answer_by")[11..16]
}
