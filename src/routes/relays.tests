import tasks
import server/scenarios { Reply, TestClient, kill, start, wait }
import /src/sample { church }
import /src/scene {
  enlist, id_of, in_three_days, post_notice, relist, save_settlement, send_confirmation,
  send_listing, send_notice, send_standing, sign_up, stages, with_ann_and_bob, with_office,
  with_three_places,
}

with scenarios

const nothing_pending = `{"reaches":[],"languages":[]}`

test "a relay waits for an officer's approval, and its own edits don't change its standing" {
  with_office(chief => {
    save_settlement(chief, "bay")
    ann = sign_up("ann")
    expect ann.get("/relay").status() == 404
    listed = send_listing(ann, church(["bay"]))
    expect listed.text_at("standing") == "applied"

    id = listed.text_at("id")
    expect send_standing(ann, id, :approved).status() == 403
    for (standing, shown) in [(Standing.approved, "approved"), (Standing.suspended, "suspended")] {
      expect send_standing(chief, id, standing).status() == 200
      expect send_listing(ann, church(["bay"], ["fr"])).text_at("standing") == shown
    }

    expect chief.get("/relays").json_at("relays.0.languages") == `["fr"]`
    expect ann.get("/relays").status() == 403
  })
}

test "a listing can't name an unknown settlement, or a negative capacity" {
  with_office(chief => {
    save_settlement(chief, "bay")
    ann = sign_up("ann")
    for listing in [
      church(["bay", "atlantis"]),
      Listing { ..church(["bay"]), based_in: "atlantis" },
    ] {
      expect send_listing(ann, listing).text_at("error") == "unknown_settlement"
    }

    negative = json.encode(church(["bay"])).replace(`"daily_capacity":`, `"daily_capacity":-`)
    expect ann.put("/relay", negative).text_at("field") == "daily_capacity"
  })
}

test "relays are listed oldest first, up to 100 at a time" {
  with_ann_and_bob((chief, _, _) => {
    expect send_listing(sign_up("cat"), Listing { ..church(["bay"]), name: "cat" }).status() == 200
    first = chief.get("/relays?limit=2")
    expect first.int_at("relays.size") == 2
    expect first.text_at("relays.0.name") == "ann" and first.text_at("relays.1.name") == "bob"

    last = chief.get("/relays?limit=2&from={first.text_at("next")}")
    expect last.int_at("relays.size") == 1 and not last.body.contains(`"next"`)
    expect last.text_at("relays.0.name") == "cat" and last.text_at("relays.0.standing") == "applied"
    expect [100, 0, 101].map(limit => chief.get("/relays?limit={limit}").status())
      == [200, 400, 400]
  })
}

test "a relay that lowers its capacity keeps what it was given, and gets no more" {
  with_ann_and_bob((chief, ann, _) => {
    id = post_notice(chief, ["bay", "hill"], deadline: in_three_days)
    expect relist(ann, church(["bay", "hill"], daily_capacity: 0)).int_at("given_today") == 1
    wait(2s)
    expect stages(chief, id) == "ann waiting"

    urgent = send_notice(chief, ["bay", "hill"], is_urgent: true)
    expect stages(chief, urgent.text_at("id")) == "bob waiting"
    expect urgent.json_at("uncovered") == `["bay"]`

    expect send_confirmation(ann, id).status() == 200
    expect chief.get("/notices/{id}").json_at("reached") == `["bay","hill"]`
  })
}

test "a relay that comes back from a pause counts again, beside its replacement" {
  with_ann_and_bob((chief, ann, _) => {
    id = post_notice(chief, ["bay", "hill"], deadline: in_three_days)
    usual = church(["bay", "hill"], daily_capacity: 5)
    expect relist(ann, Listing { ..usual, is_available: false }).status() == 200
    wait(2s)
    expect stages(chief, id) == "ann unable, bob waiting"
    expect chief.get("/notices/{id}").json_at("uncovered") == `["bay"]`

    expect relist(ann, usual).status() == 200
    wait(2s)
    expect stages(chief, id) == "ann waiting, bob waiting"
    expect chief.get("/notices/{id}").json_at("uncovered") == "[]"
    expect ann.get("/relay").int_at("given_today") == 1
  })
}

test "a relay that lists the whole island tells only the place that it was approved for" {
  with_three_places(chief => {
    (ann, _) = (enlist(chief, "ann", church(["bay"])), enlist(chief, "bob", church(["hill"])))
    widened = relist(ann, church(["bay", "hill", "port"]))
    expect widened.text_at("standing") == "approved"
    expect widened.json_at("pending") == `{"reaches":["hill","port"],"languages":[]}`

    id = post_notice(chief, ["bay", "hill", "port"])
    posted = chief.get("/notices/{id}")
    confirmed = send_confirmation(ann, id)
    expect chief.get("/notices/{id}").json_at("reached") == `["bay"]`
    expect confirmed.json_at("to_tell") == "[]"

    expect stages(chief, id) == "ann confirmed, bob waiting"
    expect posted.json_at("relays.0.settlements") == `["bay"]`
    expect posted.json_at("relays.1.settlements") == `["hill"]`
    expect posted.json_at("uncovered") == `["port"]`
  })
}

test "a new settlement counts once an officer approves the relay again" {
  with_three_places(chief => {
    ann = enlist(chief, "ann", church(["bay"]))
    _ = relist(ann, church(["bay", "hill"]))
    id = post_notice(chief, ["hill"])
    wait(2s)
    expect chief.get("/notices/{id}").json_at("uncovered") == `["hill"]`

    expect send_standing(chief, id_of(ann), :approved).json_at("pending") == nothing_pending
    wait(2s)
    expect stages(chief, id) == "ann waiting"
  })
}

test "a new language counts nowhere, and what was approved can be put back" {
  with_three_places(chief => {
    ann = enlist(chief, "ann", church(["port"]))
    id = post_notice(chief, ["port"])
    _ = relist(ann, church(["port"], ["en", "kw"]))
    expect ann.get("/inbox").json_at("notices.0.to_tell")
      == `[{"settlement":"port","languages":["en"]}]`
    refused = send_confirmation(ann, id, ["kw"])
    expect refused.status() == 400 and refused.text_at("error") == "unlisted_language"
    expect chief.get("/notices/{id}").json_at("unreached") == `["port"]`

    _ = relist(ann, church(["bay"]))
    expect chief.get("/notices/{id}").json_at("uncovered") == `["port"]`
    expect relist(ann, church(["port"])).json_at("pending") == nothing_pending
    expect send_confirmation(ann, id).status() == 200
    expect chief.get("/notices/{id}").json_at("reached") == `["port"]`
  })
}

test "all is pending at first, and then whatever the last approval wasn't for" {
  with_three_places(chief => {
    ann = sign_up("ann")
    expect send_listing(ann, church(["bay"], ["en", "en"])).json_at("pending")
      == `{"reaches":["bay"],"languages":["en"]}`
    _ = send_standing(chief, id_of(ann), :approved)
    _ = relist(ann, church(["port"], ["kw"]))
    _ = send_standing(chief, id_of(ann), :approved)

    // Any other standing approves nothing, and takes no approval away.
    _ = relist(ann, church(["bay", "port"], ["en", "kw"]))
    pending = `{"reaches":["bay"],"languages":["en"]}`
    for standing in [Standing.suspended, Standing.applied] {
      expect send_standing(chief, id_of(ann), standing).json_at("pending") == pending
    }

    kill()
    start([])
    expect ann.get("/relay").json_at("pending") == pending
    expect chief.get("/relays").json_at("relays.0.pending") == pending
  })
}

test "a change of standing is refused if the settlements have changed since the officer read them" {
  with_three_places(chief => {
    dan = sign_up("dan")
    id = send_listing(dan, church(["bay"])).text_at("id")
    seen = chief.get("/relays").int_at("relays.0.version")
    expect relist(dan, church(["bay"], daily_capacity: 2)).int_at("version") == seen

    widened = relist(dan, church(["bay", "hill"]))
    current = widened.int_at("version")
    expect current > seen
    expect send_standing(chief, id, :approved, seen).status() == 409
    expect send_standing(chief, id, :suspended, current + 1).text_at("error") == "stale_version"
    expect widened.text_at("standing") == "applied" and dan.get("/relay").body == widened.body

    accepted = send_standing(chief, id, :approved, current)
    expect accepted.status() == 200 and accepted.int_at("version") == current
  })
}

test "a version ignores order, and doesn't come back with an earlier listing" {
  with_three_places(chief => {
    ann = enlist(chief, "ann", church(["bay", "port"], ["en", "kw"]))
    listings = [
      church(["port", "bay"], ["kw", "en", "en"]),
      church(["bay", "port"], ["en"]),
      church(["bay", "port"], ["en", "kw"]),
    ]
    expect listings.map(listing => relist(ann, listing).int_at("version")) == [1, 2, 3]
  })
}

test "an approval that races with a wider listing covers only what the officer read" {
  with_three_places(chief => {
    dan = sign_up("dan")
    listed = send_listing(dan, church(["bay"]))
    replies = simulate(only: [], () => tasks.map_index(2, at => match at {
      0 => send_standing(chief, listed.text_at("id"), :approved, listed.int_at("version"))
      else => send_listing(dan, church(["bay", "hill"]))
    }))

    outcome = (replies[0].status(), dan.get("/relay").json_at("pending.reaches"))
    expect outcome == (200, `["hill"]`) or outcome == (409, `["bay","hill"]`)
  })
}
