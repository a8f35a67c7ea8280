import server/scenarios { wait }
import /src/sample { church }
import /src/scene { enlist, post_notice, save_settlement, sign_up, stages, with_office }

with scenarios

test "a relay sees where to go and what to speak, and its confirmation reaches those places" {
  with_office(chief => {
    save_settlement(chief, "bay", ["en", "fr"])
    save_settlement(chief, "hill", ["kweyol"])
    ann = enlist(chief, "ann", church(["bay", "hill"], ["en", "kweyol"]))
    id = post_notice(chief, ["bay", "hill"])
    expect ann.get("/inbox").json_at("notices.0.to_tell")
      == `[{"settlement":"bay","languages":["en"]},{"settlement":"hill","languages":["kweyol"]}]`

    confirmed = ann.post("/inbox/{id}/confirm", `{"languages":["en"]}`)
    expect confirmed.json_at("told") == `{"bay":"en"}` and confirmed.int_at("to_tell.size") == 1
    progress = chief.get("/notices/{id}")
    expect progress.json_at("reached") == `["bay"]` and progress.json_at("uncovered") == `["hill"]`
  })
}

test "a failure puts the notice in another inbox, until nobody is left" {
  with_office(chief => {
    save_settlement(chief, "bay")
    (ann, bo) = (enlist(chief, "ann", church(["bay"])), enlist(chief, "bo", church(["bay"])))
    id = post_notice(chief, ["bay"])
    expect bo.get("/inbox").int_at("notices.size") == 0
    expect bo.post("/inbox/{id}/confirm", `{"languages":["en"]}`).status() == 404
    expect sign_up("cy").get("/inbox").status() == 403

    expect ann.post("/inbox/{id}/fail", `{"reason":"The roof is gone"}`).text_at("stage")
      == "failed"
    expect bo.get("/inbox").text_at("notices.0.id") == id

    _ = bo.post("/inbox/{id}/fail", `{}`)
    expect stages(chief, id) == "ann failed, bo failed"
    expect chief.get("/notices/{id}").json_at("uncovered") == `["bay"]`
  })
}

test "urgent notices come first, and an overdue one can be confirmed until its deadline" {
  with_office(chief => {
    save_settlement(chief, "bay")
    ann = enlist(chief, "ann", church(["bay"]))
    (plain, urgent) = (post_notice(chief, ["bay"]), post_notice(chief, ["bay"], is_urgent: true))
    wait(47h)
    inbox = ann.get("/inbox")
    expect inbox.text_at("notices.0.id") == urgent and inbox.text_at("notices.0.stage") == "overdue"
    expect ann.post("/inbox/{urgent}/confirm", `{"languages":["en"]}`).status() == 200

    wait(1h)
    expect ann.get("/inbox").int_at("notices.size") == 0
    expect ann.post("/inbox/{plain}/confirm", `{"languages":["en"]}`).text_at("error") == "closed"
  })
}
