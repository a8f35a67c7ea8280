import server/scenarios { wait }
import /src/sample { church }
import /src/scene {
  enlist, stages, notice_body, post_notice, save_settlement, sign_up, with_office,
}

with scenarios

test "notices are listed newest first, a page at a time" {
  with_office(chief => {
    save_settlement(chief, "bay")
    (first, second) = (post_notice(chief, ["bay"]), post_notice(chief, ["bay"]))
    page = chief.get("/notices?limit=1")
    expect page.text_at("notices.0.id") == second
    expect chief.get("/notices?from={page.text_at("next")}").text_at("notices.0.id") == first
  })
}

test "a notice needs an officer, a known audience and a deadline that's still to come" {
  with_office(chief => {
    save_settlement(chief, "bay")
    expect sign_up("ann").post("/notices", notice_body(["bay"])).status() == 403
    expect chief.post("/notices", notice_body([])).text_at("field") == "audience"
    expect chief.post("/notices", notice_body(["bay", "bay"])).text_at("field") == "audience[1]"
    expect chief.post("/notices", notice_body(["bay", "atlantis"])).text_at("error")
      == "unknown_settlement"
    late = notice_body(["bay"], deadline: "2027-03-01T08:00:00Z")
    expect chief.post("/notices", late).text_at("error") == "past_deadline"
    expect chief.get("/notices").int_at("notices.size") == 0
  })
}

test "an officer is told at once of a place that no relay covers" {
  with_office(chief => {
    save_settlement(chief, "bay")
    posted = chief.post("/notices", notice_body(["bay"], is_urgent: true))
    expect posted.status() == 201 and posted.json_at("uncovered") == `["bay"]`
    expect posted.json_at("shortfalls") == `[{"settlement":"bay","missing":2}]`

    path = "/notices/{posted.text_at("id")}"
    expect chief.get(path).body == posted.body
    expect sign_up("ann").get(path).status() == 403
    expect chief.get("/notices/other").status() == 404
  })
}

test "a withdrawn notice leaves the inboxes, and is given to nobody else" {
  with_office(chief => {
    save_settlement(chief, "bay")
    (ann, _) = (enlist(chief, "ann", church(["bay"])), enlist(chief, "bo", church(["bay"])))
    id = post_notice(chief, ["bay"])
    expect ann.post("/notices/{id}/withdraw", "").status() == 403
    expect chief.post("/notices/{id}/withdraw", "").json_at("is_withdrawn") == "true"
    expect chief.post("/notices/{id}/withdraw", "").text_at("error") == "closed"

    expect ann.get("/inbox").int_at("notices.size") == 0
    expect ann.post("/inbox/{id}/confirm", `{"languages":["en"]}`).text_at("error") == "closed"
    wait(24h)
    expect stages(chief, id) == "ann withdrawn"
  })
}
