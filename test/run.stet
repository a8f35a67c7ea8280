// Runs the built server, with real sockets and files, on the largest island that it allows.
import exec
import settings
import tasks
import time
import web
import ./built {
  Listing, Report, await_report, choose, church, confirm, enlist, inbox_of, long_codes,
  open_session, post, put, report_failure, report_on, save_settlement, start, stop, withdraw,
}

const places: List<Text> = long_codes(500)
const used_languages: List<Text> = long_codes(8)

// Every relay reaches everywhere, and only its last language is understood. Returns them by id.
fn fill_island(url: Url, chief: web.Client) -> Map<Text, web.Client> {
  for place in places { save_settlement(chief, place, used_languages) }

  spoken = long_codes(8, first: 7).reversed()
  radio = Listing {
    ..church("Island FM", places, spoken, daily_capacity: 1),
    kind: "radio",
    needs_electricity: true,
  }

  Map.of_pairs(tasks.map_index(1_000, max_tasks: 4, at => enlist(url, chief, "relay{at}", radio)))
}

fn post_largest(chief: web.Client, is_urgent: Bool) -> Report {
  deadline = time.parse("9999-12-31T23:59:59Z") else panic("it's a valid time")
  post(chief, places, is_urgent, deadline, text: "a".repeat(8_000))
}

// These are 26 hours apart, so the date changes, and every relay's count is carried over.
fn change_date(chief: web.Client) {
  put(chief, "/clock", `{"utc_offset_minutes":-720}`)
  put(chief, "/clock", `{"utc_offset_minutes":840}`)
}

fn check_answers_were_saved(chief: web.Client, id: Str) {
  report = report_on(chief, id)
  if report.reached != places or not report.uncovered.is_empty() {
    panic("the confirmation is lost")
  }

  if report.relays.size != 3 { panic("the failed relay didn't get one replacement") }
}

fn check_strike(chief: web.Client, id: Str, relay_id: Str) {
  struck = chief.post_json<Report>("/notices/{id}/relays/{relay_id}/strike", `{}`)
  if not struck.reached.is_empty() or struck.relays.size != 4 {
    panic("the struck relay still counts, or didn't get one replacement")
  }
}

fn check_withdrawal(chief: web.Client, id: Str, struck_relay: web.Client) {
  withdraw(chief, id)
  [item] = inbox_of(struck_relay) else panic("the notice has left the inbox")
  if not item.is_withdrawn or not item.told.is_empty() { panic("the inbox is out of date") }
}

// Posts a routine notice that the reserves keep from every relay, and returns its id.
fn post_held_back(chief: web.Client) -> Text {
  held = post_largest(chief, is_urgent: false)
  if held.held_back != places or not held.relays.is_empty() { panic("a reserve was used") }
  held.id
}

// `unused` is the relays that still have their one place.
fn check_escalation_and_choice(chief: web.Client, unused: [Text]) {
  id = post_held_back(chief)
  escalated = chief.post_json<Report>("/notices/{id}/escalate", `{}`)
  if escalated.relays.size != 2 or not escalated.held_back.is_empty() {
    panic("the escalated notice didn't get two relays")
  }

  chosen = choose(chief, id, not_asked(escalated, unused)[0])
  if chosen.relays.size != 3 { panic("the chosen relay wasn't given the notice") }
}

fn not_asked(report: Report, relays: [Text]) -> List<Text> {
  relays.filter(id => not report.relays.any(asked => asked.relay == id))
}

fn check_release(chief: web.Client) {
  id = post_held_back(chief)
  put(chief, "/reserve", `{"places":1000,"release_at":"00:00"}`)
  released = await_report(chief, id, 20s, report => not report.relays.is_empty())
  if released.relays.size != 1 { panic("the reserves weren't released") }
}

fn main() {
  url = settings.url("URL") else panic("URL isn't set")
  var server = start()
  (_, chief) = open_session(url, "/login", "chief")
  relays = fill_island(url, chief)

  urgent = post_largest(chief, is_urgent: true)
  [first, second] = urgent.relays.map(asked => asked.relay) else panic("two relays weren't asked")
  report_failure(relays[first], urgent.id)
  confirm(relays[second], urgent.id, used_languages[7])
  change_date(chief)

  _ = exec.stop(server, :kill, 0s)
  server = start()
  check_answers_were_saved(chief, urgent.id)
  check_strike(chief, urgent.id, second)
  check_withdrawal(chief, urgent.id, relays[second])

  // From here on, every relay keeps its one place for an urgent notice.
  for id, _ in relays { put(chief, "/relays/{id}/reserve", `{"places":1000}`) }
  check_escalation_and_choice(chief, not_asked(report_on(chief, urgent.id), relays.keys()))
  check_release(chief)

  stop(server)
}
