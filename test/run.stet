// Runs the built server, with real sockets and files, on the largest island that it allows.
import exec
import json { Json }
import settings
import tasks
import ./built { Report, open_session, put, start, stop }

data Item is Json { is_withdrawn: Bool, told: Map<Text, Text> }
data Inbox is Json { notices: List<Item> }

// The longest ids and languages, which differ only at their ends.
fn codes(first: Int, count: Size) -> List<Text> {
  List.filled_by(count, at => (first + at).zero_pad(40))
}

fn main() {
  url = settings.url("URL") else panic("URL isn't set")
  var server = start()
  (_, chief) = open_session(url, "/login", "chief")

  places = codes(0, 500)
  settlement =
    json.object().put("name", "Cove").put("languages", codes(0, 8)).put("has_power", true).finish()
  for place in places { put(chief, "/settlements/{place}", settlement) }

  // Every relay reaches everywhere, and only its last language is understood.
  listing = json.object()
    .put("name", "Island FM")
    .put("kind", "radio")
    .put("based_in", places[0])
    .put("reaches", places)
    .put("languages", codes(7, 8).reversed())
    .put("daily_capacity", 1)
    .put("needs_electricity", true)
    .finish()
  relays = Map.of_pairs(tasks.map_index(1_000, max_tasks: 4, number => {
    (id, relay) = open_session(url, "/join", "relay{number}")
    put(relay, "/relay", listing)
    put(chief, "/relays/{id}/standing", `{"standing":"approved","version":1}`)
    (id, relay)
  }))

  notice = json.object()
    .put("text", "a".repeat(8_000))
    .put("audience", places)
    .put("deadline", "9999-12-31T23:59:59Z")
    .put("is_urgent", true)
    .finish()
  posted = chief.post_json<Report>("/notices", notice)
  [first, second] = posted.relays.filter_map(asked => relays.get(asked.relay))
    else panic("two relays weren't asked")
  _ = first.post("/inbox/{posted.id}/fail", :json(`{}`))
  _ = second.post(
    "/inbox/{posted.id}/confirm",
    :json(json.object().put("languages", codes(7, 1)).finish()),
  )

  // These are 26 hours apart, so the date changes, and every relay's count is carried over.
  put(chief, "/clock", `{"utc_offset_minutes":-720}`)
  put(chief, "/clock", `{"utc_offset_minutes":840}`)

  _ = exec.stop(server, :kill, 0s)
  server = start()
  report = chief.get_json<Report>("/notices/{posted.id}")
  if report.reached != places or not report.uncovered.is_empty() {
    panic("the confirmation is lost")
  }

  if report.relays.size != 3 { panic("the failed relay didn't get one replacement") }

  liar = posted.relays[1].relay
  struck = chief.post_json<Report>("/notices/{posted.id}/relays/{liar}/strike", `{}`)
  if not struck.reached.is_empty() or struck.relays.size != 4 {
    panic("the struck relay still counts, or didn't get one replacement")
  }

  _ = chief.post("/notices/{posted.id}/withdraw", :json(`{}`))
  [item] = second.get_json<Inbox>("/inbox").notices else panic("the notice has left the inbox")
  if not item.is_withdrawn or not item.told.is_empty() { panic("the inbox is out of date") }

  // Every relay keeps its one place, so a routine notice is held back until it's escalated.
  for id, _ in relays { put(chief, "/relays/{id}/reserve", `{"places":1000}`) }
  routine = notice.replace(`"is_urgent":true`, `"is_urgent":false`)
  held = chief.post_json<Report>("/notices", routine)
  if held.held_back != places or not held.relays.is_empty() { panic("a reserve was used") }

  escalated = chief.post_json<Report>("/notices/{held.id}/escalate", `{}`)
  if escalated.relays.size != 2 or not escalated.held_back.is_empty() {
    panic("the escalated notice didn't get two relays")
  }

  busy = (struck.relays + escalated.relays).map(asked => asked.relay)
  idle = relays.keys().filter(id => not busy.has(id))
  chosen = chief.post_json<Report>("/notices/{held.id}/relays/{idle[0]}/ask", `{}`)
  if chosen.relays.size != 3 { panic("the chosen relay wasn't given the notice") }

  var waiting = chief.post_json<Report>("/notices", routine)
  if waiting.held_back != places { panic("a reserve was used") }
  put(chief, "/reserve", `{"places":1000,"release_at":"00:00"}`)
  for _ in 0..200 {
    waiting = chief.get_json<Report>("/notices/{waiting.id}")
    if not waiting.relays.is_empty() { break }
    _ = tasks.sleep(100ms)
  }

  if waiting.relays.size != 1 { panic("the reserves weren't released") }

  stop(server)
}
