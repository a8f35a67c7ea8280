// Posting, listing and withdrawing. Strikes, escalations and choices have files of their own.
import server/scenarios { kill, start, wait }
import /src/sample { church }
import /src/scene {
  enlist, post_notice, save_settlement, send_confirmation, send_escalation, send_notice,
  send_withdrawal, sign_up, stages, with_office, with_three_places,
}

with scenarios

test "notices are listed newest first, a page at a time" {
  with_office(chief => {
    save_settlement(chief, "bay")
    (first, second) = (post_notice(chief, ["bay"]), post_notice(chief, ["bay"]))
    page = chief.get("/notices?limit=1")
    expect page.text_at("notices.0.id") == second
    expect chief.get("/notices?from={page.text_at("next")}").text_at("notices.0.id") == first
  })
}

test "a notice needs an officer, a known audience and a deadline that's still to come" {
  with_office(chief => {
    save_settlement(chief, "bay")
    expect send_notice(sign_up("ann"), ["bay"]).status() == 403
    expect send_notice(chief, []).text_at("field") == "audience"
    expect send_notice(chief, ["bay", "bay"]).text_at("field") == "audience[1]"
    expect send_notice(chief, ["bay", "atlantis"]).text_at("error") == "unknown_settlement"
    expect send_notice(chief, ["bay"], deadline: "2027-03-01T08:00:00Z").text_at("error")
      == "past_deadline"
    expect chief.get("/notices").int_at("notices.size") == 0
  })
}

test "an officer is told at once of a place that no relay covers" {
  with_office(chief => {
    save_settlement(chief, "bay")
    posted = send_notice(chief, ["bay"], is_urgent: true)
    expect posted.status() == 201 and posted.json_at("uncovered") == `["bay"]`
    expect posted.json_at("shortfalls") == `[{"settlement":"bay","missing":2}]`

    path = "/notices/{posted.text_at("id")}"
    expect chief.get(path).body == posted.body
    expect sign_up("ann").get(path).status() == 403
    expect chief.get("/notices/other").status() == 404
  })
}

test "100 more places are kept for urgent notices, and the rest works as usual while they're used" {
  set_time_limit(5m)
  with_three_places(chief => {
    ann = enlist(chief, "ann", church(["bay", "hill"], daily_capacity: 1_000))
    routine = List.filled_by(500, _ => post_notice(chief, ["bay"]))
    for id in routine { expect send_confirmation(ann, id).status() == 200 }
    expect send_notice(chief, ["bay"]).status() == 409

    urgent = List.filled_by(100, _ => {
      posted = send_notice(chief, ["bay"], is_urgent: true)
      expect posted.status() == 201 and posted.text_at("relays.0.name") == "ann"
      posted.text_at("id")
    })

    refused = send_notice(chief, ["bay"], is_urgent: true)
    expect refused.status() == 409
    expect refused.text_at("message") == "There are too many open notices."

    kill()
    start([])
    expect send_confirmation(ann, urgent[0]).status() == 200
    expect send_escalation(chief, routine[0]).status() == 200
    save_settlement(chief, "hill")
    expect send_withdrawal(chief, routine[1]).status() == 200
    expect send_notice(chief, ["bay"]).status() == 409
    expect send_notice(chief, ["bay"], is_urgent: true).status() == 201
  })
}

test "a withdrawn notice can't be answered, and is given to nobody else" {
  with_office(chief => {
    save_settlement(chief, "bay")
    (ann, _) = (enlist(chief, "ann", church(["bay"])), enlist(chief, "bob", church(["bay"])))
    id = post_notice(chief, ["bay"])
    expect send_withdrawal(ann, id).status() == 403
    expect send_withdrawal(chief, id).json_at("is_withdrawn") == "true"
    expect send_withdrawal(chief, id).text_at("error") == "closed"

    inbox = ann.get("/inbox")
    expect inbox.text_at("notices.0.stage") == "withdrawn"
    expect inbox.json_at("notices.0.to_tell") == "[]"
    expect send_confirmation(ann, id).text_at("error") == "closed"
    wait(24h)
    expect stages(chief, id) == "ann withdrawn"
  })
}
