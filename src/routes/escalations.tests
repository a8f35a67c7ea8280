// An officer makes a routine notice urgent.
import tasks
import server/scenarios { kill, start, wait }
import /src/sample { church }
import /src/scene {
  answer_by, enlist, id_of, post_notice, send_confirmation, send_escalation, send_failure,
  send_standing, send_withdrawal, set_own_reserve, stages, with_reserve_of_one, with_three_places,
}

with scenarios

test "an escalated notice gets a second relay from a reserve, and both have an hour to answer" {
  with_reserve_of_one(chief => {
    relays = ["ann", "bob"].map(name => enlist(chief, name, church(["bay"], daily_capacity: 2)))
    set_own_reserve(chief, id_of(relays[1]), 2)
    id = post_notice(chief, ["bay"])
    expect stages(chief, id) == "ann waiting" and answer_by(relays[0]) == "15:00"
    expect send_escalation(relays[0], id).status() == 403

    wait(30m)
    escalated = send_escalation(chief, id)
    expect escalated.json_at("is_urgent") == "true" and escalated.json_at("shortfalls") == "[]"
    expect stages(chief, id) == "ann waiting, bob waiting"
    for relay in relays {
      expect answer_by(relay) == "10:30" and relay.get("/relay").int_at("given_today") == 1
    }

    expect send_escalation(chief, id).status() == 409
    kill()
    start([])
    expect chief.get("/notices/{id}").body == escalated.body
  })
}

test "an escalated notice keeps its confirmation, and a closed or unknown one is refused" {
  with_reserve_of_one(chief => {
    ann = enlist(chief, "ann", church(["bay"], daily_capacity: 5))
    id = post_notice(chief, ["bay"])
    expect send_confirmation(ann, id).status() == 200
    escalated = send_escalation(chief, id)
    expect escalated.json_at("reached") == `["bay"]`
    expect escalated.json_at("shortfalls") == `[{"settlement":"bay","missing":1}]`
    expect answer_by(ann) == "15:00"

    withdrawn = post_notice(chief, ["bay"])
    expect send_withdrawal(chief, withdrawn).status() == 200
    expired = post_notice(chief, ["bay"], deadline: "2027-03-01T09:05:00Z")
    wait(5m)
    expect [withdrawn, expired, "other"].map(other => send_escalation(chief, other).status())
      == [409, 409, 404]
  })
}

test "an escalated notice goes to the top of an inbox, and its silent relay is replaced sooner" {
  with_three_places(chief => {
    ann = enlist(chief, "ann", church(["bay"]))
    id = post_notice(chief, ["bay"])
    _ = post_notice(chief, ["bay"], deadline: "2027-03-02T09:00:00Z")
    for name in ["bob", "cat"] { _ = enlist(chief, name, church(["bay"])) }
    expect ann.get("/inbox").text_at("notices.1.id") == id
    expect send_escalation(chief, id).status() == 200
    expect ann.get("/inbox").text_at("notices.0.id") == id

    wait(1h + 2s)
    expect stages(chief, id) == "ann overdue, bob overdue, cat waiting"
  })
}

test "escalating cuts a suspended relay's time too, and gives no relay more" {
  (delay, expected) = each((0s, "10:00"), (5h + 30m, "15:00"), (7h, "15:00"))
  with_three_places(chief => {
    ann = enlist(chief, "ann", church(["bay"]))
    id = post_notice(chief, ["bay"])
    expect send_standing(chief, id_of(ann), :suspended).status() == 200
    wait(delay)
    expect send_escalation(chief, id).status() == 200
    _ = send_standing(chief, id_of(ann), :approved)
    expect answer_by(ann) == expected
  })
}

test "two escalations that race with a failure escalate once, and leave two relays" {
  with_reserve_of_one(chief => {
    relays = ["ann", "bob", "cat", "dan"].map(name => enlist(chief, name, church(["bay"])))
    id = post_notice(chief, ["bay"])
    replies = simulate(only: [], () => tasks.map_index(3, at => {
      if at == 0 { send_failure(relays[0], id) } else { send_escalation(chief, id) }
    }))

    expect replies.map(reply => reply.status()).sorted() == [200, 200, 409]
    expect stages(chief, id) == "ann failed, bob waiting, cat waiting"
  })
}
