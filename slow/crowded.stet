// Times the built server on a crowded island, where 499 urgent notices are short in settlements
// that no relay can tell. It takes a few minutes, and README.md says how to run it.
import json { Json }
import settings
import tasks
import web
import /test/built { Report, enlist, listing, open_session, post, put, start, stop }

data Item is Json { id: Text }
data Inbox is Json { notices: List<Item> }

const villages: List<Text> = List.filled_by(500, at => "village-{at.zero_pad(3)}")

fn save_village(chief: web.Client, at: Int, language: Str, has_power: Bool = true) {
  body = json.object().put("name", "Cove").put("languages", [language]).put("has_power", has_power)
  put(chief, "/settlements/{villages[at]}", body.finish())
}

fn waiting_on(report: Report) -> List<Text> {
  report.relays.filter(asked => asked.stage == "waiting").map(asked => asked.relay)
}

fn within_time<E>(limit: Duration, what: Str, work: fn() fails E) {
  began = Clock.monotonic()
  work()
  took = Clock.monotonic() - began
  Console.print("{what} took {took}")
  if took > limit { panic("that took too long") }
}

// Returns the relays that are waiting, once there are two, or after a minute.
fn await_two_relays(chief: web.Client, id: Str) -> List<Text> {
  var waiting = List<Text>()
  for _ in 0..600 {
    waiting = waiting_on(chief.get_json<Report>("/notices/{id}"))
    if waiting.size == 2 { break }
    _ = tasks.sleep(100ms)
  }

  waiting
}

fn choose_after_an_edit(chief: web.Client, relays: [Text]) {
  routine = post(chief, villages[..1], is_urgent: false, Clock.now() + 72h)
  _ = tasks.sleep(2s)
  [picked] = waiting_on(chief.get_json<Report>("/notices/{routine.id}"))
    else panic("the routine notice didn't get one relay")
  other = relays.first_where(relay => relay != picked) else panic("there are 1,000")

  save_village(chief, 7, "en", has_power: false)
  within_time(2s, "the choice", () => {
    chosen = chief.post_json<Report>("/notices/{routine.id}/relays/{other}/ask", `{}`)
    if waiting_on(chosen).size != 2 { panic("the chosen relay wasn't given the notice") }
  })

  _ = chief.post("/notices/{routine.id}/withdraw", :json(`{}`))
}

// Returns the relays that the notice gets.
fn post_amid_edits(chief: web.Client) -> List<Text> {
  save_village(chief, 7, "en")
  var given = List<Text>()
  tasks.all(
    () => within_time(10s, "finding two relays", () => {
      urgent = post(chief, villages[..1], is_urgent: true, Clock.now() + 72h)
      given = await_two_relays(chief, urgent.id)
    }),
    () => for turn in 0..10 {
      _ = tasks.sleep(5s)
      within_time(2s, "an edit", () => save_village(chief, 7, "en", has_power: turn % 2 == 1))
    },
  )
  given
}

fn main() {
  url = settings.url("URL") else panic("URL isn't set")
  server = start()
  (_, chief) = open_session(url, "/login", "chief")
  for at in 0..500 {
    save_village(chief, at, if at < 100 { "en" } else { "kw" })
  }

  relays = tasks.map_index(
    1_000,
    max_tasks: 4,
    at => enlist(url, chief, "relay{at}", listing("Island FM", villages)).0,
  )
  first_deadline = Clock.now() + 28h
  pressing =
    List.filled_by(499, at => post(chief, villages, is_urgent: true, first_deadline + 1s * at).id)

  for at in 100..400 { save_village(chief, at, "en") }
  choose_after_an_edit(chief, relays)
  for at in 100..400 { save_village(chief, at, "kw") }

  given = post_amid_edits(chief)

  // A relay that can help them all goes to the most pressing.
  suspended = relays.first_where(relay => not given.has(relay)) else panic("there are 1,000")
  put(chief, "/relays/{suspended}/standing", `{"standing":"suspended"}`)
  (_, newcomer) = enlist(url, chief, "newcomer", listing("Radio Kweyol", villages, "kw"))
  _ = tasks.sleep(10s)
  if newcomer.get_json<Inbox>("/inbox").notices.map(item => item.id) != pressing[..5] {
    panic("the new relay wasn't given the five nearest deadlines")
  }

  stop(server)
}
