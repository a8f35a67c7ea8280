import server/scenarios { TestClient, anonymous, kill, start, wait }
import server/two_worlds
import /src/sample { church }
import /src/scene {
  enlist, error_of, id_of, in_three_days, log_in, post_notice, save_settlement, send_choice,
  send_confirmation, send_failure, send_notice, send_standing, send_strike, send_withdrawal,
  sign_up, stages, with_ann_and_bob, with_office, with_server, with_three_places,
}

with scenarios

test "a relay sees where to go and what to speak, and its confirmation reaches those places" {
  with_office(chief => {
    save_settlement(chief, "bay", ["en", "fr"])
    save_settlement(chief, "hill", ["kw"])
    ann = enlist(chief, "ann", church(["bay", "hill"], ["en", "kw"]))
    id = post_notice(chief, ["bay", "hill"])
    expect ann.get("/inbox").json_at("notices.0.to_tell")
      == `[{"settlement":"bay","languages":["en"]},{"settlement":"hill","languages":["kw"]}]`

    confirmed = send_confirmation(ann, id)
    expect confirmed.json_at("told") == `{"bay":"en"}` and confirmed.int_at("to_tell.size") == 1
    progress = chief.get("/notices/{id}")
    expect progress.json_at("reached") == `["bay"]` and progress.json_at("uncovered") == `["hill"]`
  })
}

test "a relay can't say that it missed what it has confirmed, but an officer can strike that" {
  with_ann_and_bob((chief, ann, _) => {
    id = post_notice(chief, ["bay", "hill"])
    expect send_confirmation(ann, id).status() == 200
    before = chief.get("/notices/{id}").body

    refused = send_confirmation(ann, id, missed: ["hill"])
    expect refused.status() == 409 and refused.text_at("error") == "already_told"
    for words in ["hill", "leave it out", "strike"] {
      expect refused.text_at("message").contains(words)
    }

    expect chief.get("/notices/{id}").body == before and stages(chief, id) == "ann confirmed"

    struck = send_strike(chief, id, id_of(ann))
    expect struck.json_at("uncovered") == `["bay"]`
    expect stages(chief, id) == "ann struck, bob waiting"
    again = send_confirmation(ann, id, missed: ["hill"])
    expect again.status() == 409 and again.text_at("error") == "struck"
  })
}

test "a settlement stays missed for as long as each confirmation says so" {
  with_ann_and_bob((chief, ann, _) => {
    id = post_notice(chief, ["bay", "hill"])
    expect send_confirmation(ann, id, missed: ["hill"]).status() == 200
    before = chief.get("/notices/{id}")
    expect before.json_at("reached") == `["bay"]`
    expect stages(chief, id) == "ann confirmed, bob waiting"

    expect send_confirmation(ann, id, missed: ["hill"]).status() == 200
    refused = send_confirmation(ann, id, missed: ["bay"])
    expect refused.status() == 409 and refused.text_at("error") == "already_told"
    expect chief.get("/notices/{id}").body == before.body

    expect send_confirmation(ann, id, missed: []).status() == 200
    expect chief.get("/notices/{id}").json_at("reached") == `["bay","hill"]`
  })
}

test "a relay can say that it missed what another has confirmed" {
  with_ann_and_bob((chief, ann, bob) => {
    id = post_notice(chief, ["bay", "hill"], is_urgent: true)
    expect send_confirmation(bob, id).status() == 200
    expect send_confirmation(ann, id, missed: ["hill"]).status() == 200
    progress = chief.get("/notices/{id}")
    expect progress.json_at("reached") == `["bay","hill"]`
    expect progress.json_at("shortfalls")
      == `[{"settlement":"bay","missing":1},{"settlement":"hill","missing":1}]`
  })
}

test "a repeated confirmation gets its first reply only while what it missed is still untold" {
  with_ann_and_bob((chief, ann, _) => {
    id = post_notice(chief, ["bay", "hill"])
    retrying = ann.with_header("idempotency-key", "once")
    first = send_confirmation(retrying, id, missed: ["hill"])
    expect send_confirmation(retrying, id, missed: ["hill"]).body == first.body

    expect send_confirmation(ann, id).status() == 200
    refused = send_confirmation(retrying, id, missed: ["hill"])
    expect refused.status() == 409 and refused.text_at("error") == "already_told"
  })
}

test "every other refusal of a confirmation comes before already_told, in a fixed order" {
  with_ann_and_bob((chief, ann, _) => {
    id = post_notice(chief, ["bay", "hill"], deadline: in_three_days)
    expect send_confirmation(ann, id).status() == 200
    expect error_of(send_confirmation(ann, id, ["fr"], missed: ["hill", "port"]))
      == "400 unlisted_language"
    expect error_of(send_confirmation(ann, id, ["en"], missed: ["hill", "port"]))
      == "400 unlisted_settlement"

    expect send_withdrawal(chief, id).status() == 200
    expect error_of(send_confirmation(ann, id, ["fr"], missed: ["hill"])) == "409 closed"

    expect send_standing(chief, id_of(ann), :suspended).status() == 200
    expect error_of(send_confirmation(ann, id, ["fr"], missed: ["hill"])) == "403 not_approved"
  })
}

test "a failure's reason takes up to 500 bytes, and lasts until the relay's next answer" {
  with_ann_and_bob((chief, ann, _) => {
    id = post_notice(chief, ["bay", "hill"], deadline: in_three_days)
    expect send_failure(ann, id, "a".repeat(501)).status() == 400
    expect stages(chief, id) == "ann waiting"
    expect send_failure(ann, id, "a".repeat(500)).status() == 200
    expect send_failure(ann, id, "road blocked").status() == 200
    expect chief.get("/notices/{id}").text_at("relays.0.reason") == "road blocked"

    expect send_confirmation(ann, id).status() == 200
    expect stages(chief, id) == "ann confirmed, bob waiting"
    expect not chief.get("/notices/{id}").contains("reason")
  })
}

test "a failure puts the notice in another inbox, until nobody is left" {
  with_office(chief => {
    save_settlement(chief, "bay")
    (ann, bob) = (enlist(chief, "ann", church(["bay"])), enlist(chief, "bob", church(["bay"])))
    id = post_notice(chief, ["bay"])
    expect bob.get("/inbox").int_at("notices.size") == 0
    expect send_confirmation(bob, id).status() == 404
    expect sign_up("cat").get("/inbox").status() == 403

    expect send_failure(ann, id, "The roof is gone").text_at("stage") == "failed"
    expect bob.get("/inbox").text_at("notices.0.id") == id

    _ = send_failure(bob, id)
    expect stages(chief, id) == "ann failed, bob failed"
    expect chief.get("/notices/{id}").json_at("uncovered") == `["bay"]`
  })
}

test "urgent notices come first, and an overdue one can be confirmed until its deadline" {
  with_office(chief => {
    save_settlement(chief, "bay")
    ann = enlist(chief, "ann", church(["bay"]))
    (plain, urgent) = (post_notice(chief, ["bay"]), post_notice(chief, ["bay"], is_urgent: true))
    wait(47h)
    inbox = ann.get("/inbox")
    expect inbox.text_at("notices.0.id") == urgent and inbox.text_at("notices.0.stage") == "overdue"
    expect send_confirmation(ann, urgent).status() == 200

    wait(1h)
    expect ann.get("/inbox").int_at("notices.size") == 0
    expect send_confirmation(ann, plain).text_at("error") == "closed"
  })
}

test "an inbox is read a page at a time, past the notices of other relays" {
  with_office(chief => {
    for place in ["bay", "hill"] { save_settlement(chief, place) }
    ann = enlist(chief, "ann", church(["bay"]))
    ids = ["hill", "bay", "hill", "hill", "bay"].map(place => post_notice(chief, [place]))
    first = ann.get("/inbox?limit=1")
    second = ann.get("/inbox?limit=1&from={first.text_at("next")}")
    expect [first, second].map(page => page.text_at("notices.0.id")) == [ids[1], ids[4]]
  })
}

test "a withdrawn notice stays until its deadline, and says where to take it down" {
  with_three_places(chief => {
    ann = enlist(chief, "ann", church(["bay", "hill"]))
    bob = enlist(chief, "bob", church(["port"]))
    id = post_notice(chief, ["bay", "hill"])
    confirmed = send_confirmation(ann, id, missed: ["hill"])
    expect confirmed.json_at("is_withdrawn") == "false" and confirmed.int_at("to_tell.size") == 1
    expect send_withdrawal(chief, id).status() == 200

    for _ in 0..2 {
      inbox = ann.get("/inbox")
      expect inbox.json_at("notices.0.is_withdrawn") == "true"
      expect inbox.json_at("notices.0.to_tell") == "[]"
      expect inbox.json_at("notices.0.told") == `{"bay":"en"}`
      expect send_confirmation(ann, id).status() == 409
      expect bob.get("/inbox").int_at("notices.size") == 0
      kill()
      start([])
    }

    wait(47h + 58m)
    expect ann.get("/inbox").int_at("notices.size") == 1
    wait(2m)
    expect ann.get("/inbox").int_at("notices.size") == 0
  })
}

test "a notice keeps its place in the pages, though it's withdrawn between two of them" {
  with_three_places(chief => {
    ann = enlist(chief, "ann", church(["bay"]))
    ids = [(false, 4), (false, 2), (true, 5), (false, 4), (true, 3), (false, 4)].map(
      ((is_urgent, day)) => post_notice(chief, ["bay"], is_urgent, "2027-03-0{day}T09:00:00Z")
    )
    in_order = [4, 2, 1, 0, 3, 5].map(at => ids[at])

    var from = ""
    for at, id in in_order {
      page = ann.get("/inbox?limit=1&from={from}")
      expect page.text_at("notices.0.id") == id and page.contains("next") == (at < 5)
      if at < 5 { from = page.text_at("next") }
      if at < 3 {
        expect send_withdrawal(chief, in_order[2 * at]).status() == 200
      }
    }

    whole = ann.get("/inbox")
    expect List.filled_by(whole.int_at("notices.size"), at => whole.text_at("notices.{at}.id"))
      == in_order
  })
}

test "a notice that the machine's time has passed stays out of the inbox, unless it was withdrawn" {
  with_three_places(chief => {
    ann = enlist(chief, "ann", church(["bay"]))
    (_, withdrawn) = (post_notice(chief, ["bay"]), post_notice(chief, ["bay"]))
    expect send_withdrawal(chief, withdrawn).status() == 200
    wait(49h)
    scenarios.move_clock(-2h)
    inbox = ann.get("/inbox")
    expect inbox.int_at("notices.size") == 1 and inbox.text_at("notices.0.id") == withdrawn
  })
}

test "a relay can't tell what's in another's inbox, even from its own pages" {
  set_time_limit(120s)
  two_worlds.run(with_server, worlds => {
    chief = log_in("chief")
    for place in ["bay", "hill"] { save_settlement(chief, place) }
    (ann, bob) = (enlist(chief, "ann", church(["hill"])), enlist(chief, "bob", church(["bay"])))
    for day in [2, 4] {
      _ = post_notice(chief, ["bay"], deadline: "2027-03-0{day}T09:00:00Z")
    }

    _ = worlds.secretly(owner: ann, outsiders: [bob, sign_up("cat"), anonymous()], () => {
      _ = send_withdrawal(chief, post_notice(chief, ["hill"]))
      send_notice(chief, ["hill"], deadline: "2027-03-03T09:00:00Z")
    })

    worlds.also_get(["/inbox?limit=1", "/inbox?limit=2"])
  })
}

test "a replacement can't tell why the relay before it failed" {
  set_time_limit(120s)
  two_worlds.run(with_server, worlds => {
    chief = log_in("chief")
    save_settlement(chief, "bay")
    (ann, bob) = (enlist(chief, "ann", church(["bay"])), enlist(chief, "bob", church(["bay"])))
    id = post_notice(chief, ["bay"])
    _ = worlds.secretly_either(
      owner: chief,
      outsiders: [bob, anonymous()],
      () => send_failure(ann, id, "The roof is gone"),
      () => send_failure(ann, id, "I'm in hospital"),
    )

    for outsider in [bob, anonymous()] {
      _ = send_choice(outsider, id, id_of(ann))
      _ = send_strike(outsider, id, id_of(ann))
    }
  })
}
