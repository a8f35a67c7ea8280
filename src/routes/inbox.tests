import server/scenarios { anonymous, wait }
import server/two_worlds
import /src/sample { church }
import /src/scene {
  enlist, post_notice, save_settlement, sign_up, stages, with_office, with_server, log_in,
  notice_body,
}

with scenarios

test "a relay sees where to go and what to speak, and its confirmation reaches those places" {
  with_office(chief => {
    save_settlement(chief, "bay", ["en", "fr"])
    save_settlement(chief, "hill", ["kweyol"])
    ann = enlist(chief, "ann", church(["bay", "hill"], ["en", "kweyol"]))
    id = post_notice(chief, ["bay", "hill"])
    expect ann.get("/inbox").json_at("notices.0.to_tell")
      == `[{"settlement":"bay","languages":["en"]},{"settlement":"hill","languages":["kweyol"]}]`

    confirmed = ann.post("/inbox/{id}/confirm", `{"languages":["en"]}`)
    expect confirmed.json_at("told") == `{"bay":"en"}` and confirmed.int_at("to_tell.size") == 1
    progress = chief.get("/notices/{id}")
    expect progress.json_at("reached") == `["bay"]` and progress.json_at("uncovered") == `["hill"]`
  })
}

test "a failure puts the notice in another inbox, until nobody is left" {
  with_office(chief => {
    save_settlement(chief, "bay")
    (ann, bo) = (enlist(chief, "ann", church(["bay"])), enlist(chief, "bo", church(["bay"])))
    id = post_notice(chief, ["bay"])
    expect bo.get("/inbox").int_at("notices.size") == 0
    expect bo.post("/inbox/{id}/confirm", `{"languages":["en"]}`).status() == 404
    expect sign_up("cy").get("/inbox").status() == 403

    expect ann.post("/inbox/{id}/fail", `{"reason":"The roof is gone"}`).text_at("stage")
      == "failed"
    expect bo.get("/inbox").text_at("notices.0.id") == id

    _ = bo.post("/inbox/{id}/fail", `{}`)
    expect stages(chief, id) == "ann failed, bo failed"
    expect chief.get("/notices/{id}").json_at("uncovered") == `["bay"]`
  })
}

test "urgent notices come first, and an overdue one can be confirmed until its deadline" {
  with_office(chief => {
    save_settlement(chief, "bay")
    ann = enlist(chief, "ann", church(["bay"]))
    (plain, urgent) = (post_notice(chief, ["bay"]), post_notice(chief, ["bay"], is_urgent: true))
    wait(47h)
    inbox = ann.get("/inbox")
    expect inbox.text_at("notices.0.id") == urgent and inbox.text_at("notices.0.stage") == "overdue"
    expect ann.post("/inbox/{urgent}/confirm", `{"languages":["en"]}`).status() == 200

    wait(1h)
    expect ann.get("/inbox").int_at("notices.size") == 0
    expect ann.post("/inbox/{plain}/confirm", `{"languages":["en"]}`).text_at("error") == "closed"
  })
}

test "an inbox is read a page at a time, past the notices of other relays" {
  with_office(chief => {
    for place in ["bay", "hill"] { save_settlement(chief, place) }
    ann = enlist(chief, "ann", church(["bay"]))
    ids = ["hill", "bay", "hill", "hill", "bay"].map(place => post_notice(chief, [place]))
    first = ann.get("/inbox?limit=1")
    second = ann.get("/inbox?limit=1&from={first.text_at("next")}")
    expect [first, second].map(page => page.text_at("notices.0.id")) == [ids[1], ids[4]]
  })
}

test "a relay can't tell what's in another's inbox, even from its own pages" {
  set_time_limit(120s)
  two_worlds.run(with_server, worlds => {
    chief = log_in("chief")
    for place in ["bay", "hill"] { save_settlement(chief, place) }
    (ann, bo) = (enlist(chief, "ann", church(["hill"])), enlist(chief, "bo", church(["bay"])))
    for day in [2, 4] {
      _ = chief.post("/notices", notice_body(["bay"], deadline: "2027-03-0{day}T09:00:00Z"))
    }

    _ = worlds.secretly(
      owner: ann,
      outsiders: [bo, sign_up("cy"), anonymous()],
      () => chief.post("/notices", notice_body(["hill"], deadline: "2027-03-03T09:00:00Z")),
    )
    worlds.also_get(["/inbox?limit=1", "/inbox?limit=2"])
  })
}

test "a replacement can't tell why the relay before it failed" {
  set_time_limit(120s)
  two_worlds.run(with_server, worlds => {
    chief = log_in("chief")
    save_settlement(chief, "bay")
    (ann, bo) = (enlist(chief, "ann", church(["bay"])), enlist(chief, "bo", church(["bay"])))
    path = "/inbox/{post_notice(chief, ["bay"])}/fail"
    _ = worlds.secretly_either(
      owner: chief,
      outsiders: [bo, anonymous()],
      () => ann.post(path, `{"reason":"The roof is gone"}`),
      () => ann.post(path, `{"reason":"I'm in hospital"}`),
    )
  })
}
