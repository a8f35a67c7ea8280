// An officer chooses a relay for a notice.
import tasks
import server/scenarios { TestClient, kill, start, wait }
import /src/island { Listing, Standing }
import /src/sample { church, radio }
import /src/scene {
  answer_by, enlist, error_of, id_of, in_three_days, post_notice, relist, save_settlement,
  send_choice, send_confirmation, send_failure, send_standing, send_withdrawal, set_reserve, stages,
  with_ann_and_bob, with_office, with_three_places,
}

with scenarios

// Returns the code that the officer is refused with, and checks that nothing has changed.
fn refusal(officer: TestClient, id: Str, relay: TestClient) -> Text {
  tables = ["assignments", "workloads", "reviews"]
  before = tables.map(table => scenarios.stored_rows(table))
  reply = send_choice(officer, id, id_of(relay))
  expect reply.status() == 409 and not reply.text_at("message").is_blank()
  expect tables.map(table => scenarios.stored_rows(table)) == before
  reply.text_at("error")
}

// The scene gets the chief, Ann, Bob and Cat. Only Ann reaches the hill, and only Bob speaks `kw`.
fn with_three_relays(scene: fn(TestClient, TestClient, TestClient, TestClient)) {
  with_office(chief => {
    save_settlement(chief, "bay", ["en", "kw"])
    save_settlement(chief, "hill")
    ann = enlist(chief, "ann", church(["bay", "hill"], daily_capacity: 5))
    bob = enlist(chief, "bob", church(["bay"], ["kw"], daily_capacity: 5))
    cat = enlist(chief, "cat", church(["bay"], daily_capacity: 5))
    scene(chief, ann, bob, cat)
  })
}

const bay_in_kw = `[{"settlement":"bay","languages":["kw"]}]`

test "a relay that an officer chooses is given the notice, like one that was picked" {
  with_three_relays((chief, _, bob, _) => {
    id = post_notice(chief, ["bay", "hill"], deadline: in_three_days)
    asked = send_choice(chief, id, id_of(bob))
    expect asked.status() == 200
    expect asked.json_at("relays.0.settlements") == `["bay","hill"]`
    expect asked.json_at("relays.1.settlements") == `["bay"]`

    for _ in 0..2 {
      expect chief.get("/notices/{id}").body == asked.body
      expect stages(chief, id) == "ann waiting, bob waiting"
      expect bob.get("/inbox").json_at("notices.0.to_tell") == bay_in_kw
      expect answer_by(bob) == "15:00" and bob.get("/relay").int_at("given_today") == 1
      kill()
      start([])
    }
  })
}

test "a relay can be chosen, and confirm, though every settlement is reached" {
  with_three_relays((chief, ann, bob, _) => {
    id = post_notice(chief, ["bay", "hill"], deadline: in_three_days)
    expect send_confirmation(ann, id).status() == 200
    expect send_choice(chief, id, id_of(bob)).json_at("reached") == `["bay","hill"]`
    expect bob.get("/inbox").json_at("notices.0.to_tell") == bay_in_kw
    expect send_confirmation(bob, id, ["kw"]).status() == 200
    expect stages(chief, id) == "ann confirmed, bob confirmed"
    expect chief.get("/notices/{id}").json_at("reached") == `["bay","hill"]`
  })
}

test "a chosen relay counts as cover until it fails" {
  with_three_relays((chief, ann, bob, _) => {
    id = post_notice(chief, ["bay", "hill"], deadline: in_three_days)
    expect send_choice(chief, id, id_of(bob)).status() == 200
    expect send_failure(ann, id).status() == 200
    expect chief.get("/notices/{id}").json_at("uncovered") == `["hill"]`
    expect stages(chief, id) == "ann failed, bob waiting"
    expect send_failure(bob, id).status() == 200
    expect stages(chief, id) == "ann failed, bob failed, cat waiting"
  })
}

test "a chosen relay has its own time to answer, and is replaced if it stays silent" {
  with_three_relays((chief, ann, bob, _) => {
    id = post_notice(chief, ["bay", "hill"], deadline: in_three_days)
    wait(3h)
    expect send_choice(chief, id, id_of(bob)).status() == 200
    expect answer_by(bob) == "18:00" and answer_by(ann) == "15:00"

    wait(3h + 1m)
    expect stages(chief, id) == "ann overdue, bob waiting"
    expect chief.get("/notices/{id}").json_at("uncovered") == `["hill"]`
    wait(2h + 59m + 2s)
    expect stages(chief, id) == "ann overdue, bob overdue, cat waiting"
  })
}

test "an urgent notice can have a third relay" {
  with_three_relays((chief, ann, _, cat) => {
    id = post_notice(chief, ["bay"], is_urgent: true)
    expect stages(chief, id) == "ann waiting, bob waiting"
    expect send_choice(chief, id, id_of(cat)).status() == 200 and answer_by(cat) == "10:00"
    expect stages(chief, id) == "ann waiting, bob waiting, cat waiting"
    expect send_failure(ann, id).status() == 200
    expect chief.get("/notices/{id}").json_at("shortfalls") == "[]"
  })
}

test "a relay can't be chosen if it has had the notice, or can tell none of the audience" {
  with_three_relays((chief, ann, bob, _) => {
    id = post_notice(chief, ["hill"])
    expect refusal(chief, id, ann) == "already_asked"
    expect send_failure(ann, id).status() == 200
    expect refusal(chief, id, ann) == "already_asked"
    expect refusal(chief, id, bob) == "cannot_tell"
    expect [ann, bob].map(relay => relay.get("/relay").int_at("given_today")) == [1, 0]

    // What's pending doesn't count.
    expect relist(bob, church(["bay", "hill"], ["kw", "en"])).status() == 200
    wait(2s)
    expect refusal(chief, id, bob) == "cannot_tell"
  })
}

test "only an officer chooses, and only a known relay for a known notice that's open" {
  with_three_relays((chief, _, bob, _) => {
    id = post_notice(chief, ["bay", "hill"], deadline: in_three_days)
    expect send_choice(bob, id, id_of(bob)).status() == 403
    expect send_choice(chief, "other", id_of(bob)).status() == 404
    expect send_choice(chief, id, "other").status() == 404

    expect send_withdrawal(chief, id).status() == 200
    expect refusal(chief, id, bob) == "closed"
    expect bob.get("/inbox").int_at("notices.size") == 0

    expired = post_notice(chief, ["bay"], deadline: "2027-03-01T09:05:00Z")
    wait(6m)
    dan = enlist(chief, "dan", church(["bay"]))
    expect refusal(chief, expired, dan) == "closed"
    expect send_choice(chief, expired, "other").status() == 404
  })
}

test "a relay that can't work can't be chosen, and the officer is told why" {
  with_three_relays((chief, _, bob, cat) => {
    id = post_notice(chief, ["bay", "hill"], deadline: in_three_days)
    for standing in [Standing.applied, Standing.suspended] {
      expect send_standing(chief, id_of(bob), standing).status() == 200
      wait(2s)
      expect refusal(chief, id, bob) == "not_approved"
    }

    save_settlement(chief, "bay", has_power: false)
    paused = Listing { ..church(["bay"]), is_available: false }
    for (listing, code) in [(paused, "paused"), (radio(["bay"]), "no_power")] {
      expect relist(cat, listing).status() == 200
      wait(2s)
      expect refusal(chief, id, cat) == code
    }
  })
}

test "a choice with several obstacles is refused for each in a fixed order" {
  with_ann_and_bob((chief, _, bob) => {
    first = post_notice(chief, ["bay", "hill"], deadline: in_three_days)
    save_settlement(chief, "hill", has_power: false)
    second = post_notice(chief, ["bay"])
    var listing = Listing { ..radio(["hill"]), daily_capacity: 0, is_available: false }
    expect relist(bob, listing).status() == 200
    expect send_standing(chief, id_of(bob), :suspended).status() == 200
    expect error_of(send_choice(chief, second, id_of(bob))) == "409 not_approved"

    expect send_standing(chief, id_of(bob), :approved).status() == 200
    expect error_of(send_choice(chief, second, id_of(bob))) == "409 cannot_tell"
    expect error_of(send_choice(chief, first, id_of(bob))) == "409 paused"

    listing.is_available = true
    expect relist(bob, listing).status() == 200
    expect error_of(send_choice(chief, first, id_of(bob))) == "409 no_power"

    listing.needs_electricity = false
    expect relist(bob, listing).status() == 200
    expect error_of(send_choice(chief, first, id_of(bob))) == "409 full"
  })
}

test "a choice can take a reserved place only for an urgent notice, and never overloads a relay" {
  with_three_relays((chief, _, _, _) => {
    set_reserve(chief, 1)
    routine = List.filled_by(2, _ => post_notice(chief, ["bay", "hill"], deadline: in_three_days))
    urgent = List.filled_by(2, _ => post_notice(chief, ["bay"], is_urgent: true))
    dan = enlist(chief, "dan", church(["bay"], daily_capacity: 2))
    wait(2s)
    expect send_choice(chief, routine[0], id_of(dan)).status() == 200
    expect refusal(chief, routine[1], dan) == "reserved"
    expect send_choice(chief, urgent[0], id_of(dan)).status() == 200
    for id in [routine[1], urgent[1]] { expect refusal(chief, id, dan) == "full" }
  })
}

test "a relay can be chosen straight after its approval, if no more pressing notice is short" {
  with_three_relays((chief, _, _, _) => {
    id = post_notice(chief, ["bay", "hill"], deadline: in_three_days)
    for _ in 0..4 { _ = post_notice(chief, ["bay"], is_urgent: true) }
    dan = enlist(chief, "dan", church(["bay"], daily_capacity: 1))
    expect send_choice(chief, id, id_of(dan)).status() == 200
    expect stages(chief, id) == "ann waiting, dan waiting"
  })
}

test "a choice can't take the place that a more pressing notice is waiting for" {
  (capacity, is_urgent) = (each(4, 5), each(true, false))
  with_three_places(chief => {
    _ = enlist(chief, "ann", church(["hill"]))
    id = post_notice(chief, ["hill"])
    pressing = List.filled_by(4, _ => {
      post_notice(chief, ["bay"], is_urgent, deadline: "2027-03-02T09:00:00Z")
    })

    dan = enlist(chief, "dan", church(["bay", "hill"], daily_capacity: capacity))
    reply = send_choice(chief, id, id_of(dan))
    if capacity == 4 {
      expect reply.status() == 409 and reply.text_at("error") == "more_pressing"
    } else {
      expect reply.status() == 200
    }

    wait(2s)
    expect pressing.all(other => stages(chief, other) == "dan waiting")
    expect dan.get("/relay").int_at("given_today") == capacity
  })
}

test "choices that race with each other and with a failure give a relay's last place once" {
  with_three_relays((chief, ann, _, _) => {
    ids = List.filled_by(2, _ => post_notice(chief, ["hill"]))
    dan = enlist(chief, "dan", church(["hill"], daily_capacity: 1))
    (dan_id, wanted) = (id_of(dan), [ids[0], ids[0], ids[1]])
    replies = simulate(only: [], () => tasks.map_index(4, at => {
      if at == 3 { send_failure(ann, ids[1]) } else { send_choice(chief, wanted[at], dan_id) }
    }))

    expect replies[3].status() == 200 and dan.get("/relay").int_at("given_today") == 1
    statuses = replies[..3].map(reply => reply.status())
    if stages(chief, ids[0]) == "ann waiting, dan waiting" {
      expect stages(chief, ids[1]) == "ann failed"
      expect statuses == [200, 409, 409] or statuses == [409, 200, 409]
    } else {
      expect ids.map(id => stages(chief, id)) == ["ann waiting", "ann failed, dan waiting"]
      expect statuses == [409, 409, 200] or statuses == [409, 409, 409]
    }
  })
}
