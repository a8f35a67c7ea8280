// Times the built server on a crowded island, where 499 urgent notices are short in settlements
// that no relay can tell. It takes a few minutes, and README.md says how to run it.
import settings
import tasks
import web
import /test/built {
  Report, await_report, choose, church, enlist, inbox_of, open_session, post, put, report_on,
  save_settlement, start, stop, withdraw,
}

const villages: List<Text> = List.filled_by(500, at => "village-{at.zero_pad(3)}")

fn waiting_on(report: Report) -> List<Text> {
  report.relays.filter(asked => asked.stage == "waiting").map(asked => asked.relay)
}

fn within_time<E>(limit: Duration, what: Str, work: fn() fails E) {
  began = Clock.monotonic()
  work()
  took = Clock.monotonic() - began
  Console.print("{what} took {took}")
  if took > limit { panic("that took too long") }
}

fn choose_after_an_edit(chief: web.Client, relays: [Text]) {
  routine = post(chief, villages[..1], is_urgent: false, Clock.now() + 72h)
  _ = tasks.sleep(2s)
  [picked] =
    waiting_on(report_on(chief, routine.id)) else panic("the routine notice didn't get one relay")
  other = relays.first_where(relay => relay != picked) else panic("there are 1,000")

  save_settlement(chief, villages[7], ["en"], has_power: false)
  within_time(2s, "the choice", () => {
    chosen = choose(chief, routine.id, other)
    if waiting_on(chosen).size != 2 { panic("the chosen relay wasn't given the notice") }
  })

  withdraw(chief, routine.id)
}

// Returns the relays that the notice gets.
fn post_amid_edits(chief: web.Client) -> List<Text> {
  save_settlement(chief, villages[7], ["en"])
  var given = List<Text>()
  tasks.all(
    () => within_time(10s, "finding two relays", () => {
      urgent = post(chief, villages[..1], is_urgent: true, Clock.now() + 72h)
      given = waiting_on(await_report(chief, urgent.id, 1m, report => waiting_on(report).size == 2))
    }),
    () => for turn in 0..10 {
      _ = tasks.sleep(5s)
      within_time(
        2s,
        "an edit",
        () => save_settlement(chief, villages[7], ["en"], has_power: turn % 2 == 1),
      )
    },
  )
  given
}

fn main() {
  url = settings.url("URL") else panic("URL isn't set")
  server = start()
  (_, chief) = open_session(url, "/login", "chief")
  for at in 0..500 {
    save_settlement(chief, villages[at], [if at < 100 { "en" } else { "kw" }])
  }

  relays = tasks.map_index(
    1_000,
    max_tasks: 4,
    at => enlist(url, chief, "relay{at}", church("Island FM", villages)).0,
  )
  first_deadline = Clock.now() + 28h
  pressing =
    List.filled_by(499, at => post(chief, villages, is_urgent: true, first_deadline + 1s * at).id)

  for at in 100..400 { save_settlement(chief, villages[at], ["en"]) }
  choose_after_an_edit(chief, relays)
  for at in 100..400 { save_settlement(chief, villages[at], ["kw"]) }

  given = post_amid_edits(chief)

  // A relay that can help them all goes to the most pressing.
  suspended = relays.first_where(relay => not given.has(relay)) else panic("there are 1,000")
  put(chief, "/relays/{suspended}/standing", `{"standing":"suspended"}`)
  (_, newcomer) = enlist(url, chief, "newcomer", church("Radio Kweyol", villages, ["kw"]))
  _ = tasks.sleep(10s)
  if inbox_of(newcomer).map(item => item.id) != pressing[..5] {
    panic("the new relay wasn't given the five nearest deadlines")
  }

  stop(server)
}
