// Strangers sign up and list relays until the built server has no room for them. A relay then
// answers two notices, and stays silent on two more. It has ten minutes for those, which is the
// least that there can be, and README.md says how to run this.
import exec
import json
import settings
import tasks
import web
import /test/built {
  church, confirm, enlist, long_codes, open_session, post, report_failure, report_on,
  save_settlement, start, stop,
}

const both: List<Text> = ["bay", "hill"]
const villages: List<Text> = long_codes(498)

// Everyone signs up first, since a sign-up needs more spare memory than a listing does.
fn list_until_refused(url: Url) {
  strangers =
    tasks.map_index(1_900, max_tasks: 2, at => open_session(url, "/join", "stranger{at}").1)
  widest = json.encode(church("Stranger", villages))
  for stranger in strangers {
    sent = stranger.send("/relay", web.Request { method: "PUT", body: :json(widest) })
    if sent.status() == some(507) { return }
  }

  panic("there was always room")
}

fn main() {
  url = settings.url("URL") else panic("URL isn't set")
  server = start([exec.EnvVar { name: "STET_MEMORY", value: "128M" }])
  (_, chief) = open_session(url, "/login", "chief")
  for place in both + villages { save_settlement(chief, place) }

  (_, ann) = enlist(url, chief, "ann", church("ann", both))
  _ = enlist(url, chief, "bob", church("bob", both[1..]))
  posted_at = Clock.now()
  ids = List.filled_by(4, _ => post(chief, both, is_urgent: false, posted_at + 20m).id)
  list_until_refused(url)

  confirm(ann, ids[0])
  if report_on(chief, ids[0]).reached != both { panic("it wasn't saved") }
  report_failure(ann, ids[1])
  if report_on(chief, ids[1]).stages() != "ann failed, bob waiting" {
    panic("a failure got no replacement")
  }

  _ = tasks.sleep(posted_at + 10m + 5s - Clock.now())
  for id in ids[2..] {
    if report_on(chief, id).stages() != "ann overdue, bob waiting" {
      panic("a silence got no replacement")
    }
  }

  stop(server)
}
