// Strangers store all that the built server will take. Relays then have to be able to log in and
// give their largest answers, and replacements have to be picked.
import exec
import settings
import tasks
import web
import ./built {
  Report, enlist, listing, login_status, open_session, post, put, stages, start, stop,
}

// The longest ids, so that a listing or a confirmation takes the most room.
const villages: List<Text> = List.filled_by(500, at => at.zero_pad(40))

// Besides its listing, a stranger stores a reply for each idempotency key. The store keeps only
// short replies once memory is half full, so these alternate with long ones.
fn store_until_refused(stranger: web.Client) {
  bodies = [listing("Stranger", villages), listing("Stranger", villages[..15])]
  for number in 0..50_000 {
    key = "{number}"
    sent = stranger.send("/relay", web.Request {
      method: "PUT",
      headers: [("idempotency-key", key)],
      body: :json(bodies[number % 2]),
    })

    if sent.status() == some(507) { return }
    if sent.status() != some(200) { panic("a listing got neither 200 nor 507") }
  }

  panic("there was always room")
}

fn main() {
  url = settings.url("URL") else panic("URL isn't set")
  server = start([exec.EnvVar { name: "STET_MEMORY", value: "128M" }])
  (_, chief) = open_session(url, "/login", "chief")
  for village in villages {
    put(chief, "/settlements/{village}", `{"name":"Cove","languages":["en"],"has_power":true}`)
  }

  (_, ann) = enlist(url, chief, "ann", listing("ann", villages, daily_capacity: 1_000))
  _ = enlist(url, chief, "bob", listing("bob", villages[..1]))
  deadline = Clock.now() + 72h
  [failed, unanswered] = List.filled_by(
    2,
    _ => post(chief, villages, is_urgent: false, deadline).id,
  ) else panic("two were posted")

  strangers = List.filled_by(10, number => open_session(url, "/join", "stranger{number}").1)
  for stranger in strangers { store_until_refused(stranger) }
  if login_status(url, "/login", "stranger0") != some(200) { panic("an applicant can't log in") }

  // These take about a tenth of the memory.
  for _ in 0..120 {
    id = post(chief, villages, is_urgent: false, deadline).id
    _ = ann.post("/inbox/{id}/confirm", :json(`{"languages":["en"]}`))
    if chief.get_json<Report>("/notices/{id}").reached != villages { panic("it wasn't saved") }
  }

  if login_status(url, "/join", "latecomer") != some(507) { panic("a stranger can sign up") }
  if login_status(url, "/login", "stranger0") != some(507) { panic("a stranger can add sessions") }

  _ = open_session(url, "/login", "chief")
  (_, ann_again) = open_session(url, "/login", "ann")
  _ = ann_again.post("/inbox/{failed}/fail", :json(`{}`))
  if stages(chief, failed) != "ann failed, bob waiting" { panic("a failure got no replacement") }

  // It's the background job that replaces a relay which pauses.
  paused = listing("ann", villages).replace(`"kind"`, `"is_available":false,"kind"`)
  put(ann, "/relay", paused)
  for _ in 0..100 {
    if stages(chief, unanswered) == "ann unable, bob waiting" { return stop(server) }
    _ = tasks.sleep(100ms)
  }

  panic("a paused relay got no replacement")
}
