// Strangers store all that the built server will take. Relays then have to be able to log in and
// give their largest answers, and replacements have to be picked.
import exec
import json
import settings
import web
import ./built {
  Listing, await_report, church, confirm, enlist, login_status, long_codes, open_session, post,
  report_failure, report_on, save_listing, save_settlement, start, stop,
}

// The longest ids, so that a listing or a confirmation takes the most room.
const villages: List<Text> = long_codes(500)

// Besides its listing, a stranger stores a reply for each idempotency key. The store keeps only
// short replies once memory is half full, so these alternate with long ones.
fn store_until_refused(stranger: web.Client) {
  bodies = [500, 15].map(count => json.encode(church("Stranger", villages[..count])))
  for number in 0..50_000 {
    key = "{number}"
    sent = stranger.send("/relay", web.Request {
      method: "PUT",
      headers: [("idempotency-key", key)],
      body: :json(bodies[number % 2]),
    })

    if sent.status() == some(507) { return }
    if sent.status() != some(200) { panic("a listing got neither 200 nor 507") }
  }

  panic("there was always room")
}

fn main() {
  url = settings.url("URL") else panic("URL isn't set")
  server = start([exec.EnvVar { name: "STET_MEMORY", value: "128M" }])
  (_, chief) = open_session(url, "/login", "chief")
  for village in villages { save_settlement(chief, village) }

  (_, ann) = enlist(url, chief, "ann", church("ann", villages, daily_capacity: 1_000))
  _ = enlist(url, chief, "bob", church("bob", villages[..1]))
  deadline = Clock.now() + 72h
  [failed, unanswered] = List.filled_by(
    2,
    _ => post(chief, villages, is_urgent: false, deadline).id,
  ) else panic("two were posted")

  strangers = List.filled_by(10, number => open_session(url, "/join", "stranger{number}").1)
  for stranger in strangers { store_until_refused(stranger) }
  if login_status(url, "/login", "stranger0") != some(200) { panic("an applicant can't log in") }

  // These take about a tenth of the memory.
  for _ in 0..120 {
    id = post(chief, villages, is_urgent: false, deadline).id
    confirm(ann, id)
    if report_on(chief, id).reached != villages { panic("it wasn't saved") }
  }

  if login_status(url, "/join", "latecomer") != some(507) { panic("a stranger can sign up") }
  if login_status(url, "/login", "stranger0") != some(507) { panic("a stranger can add sessions") }

  _ = open_session(url, "/login", "chief")
  (_, ann_again) = open_session(url, "/login", "ann")
  report_failure(ann_again, failed)
  if report_on(chief, failed).stages() != "ann failed, bob waiting" {
    panic("a failure got no replacement")
  }

  // It's the background job that replaces a relay which pauses.
  save_listing(ann, Listing { ..church("ann", villages), is_available: false })
  replaced = await_report(chief, unanswered, 10s, report => report.relays.size > 1)
  if replaced.stages() != "ann unable, bob waiting" { panic("a paused relay got no replacement") }

  stop(server)
}
