// An officer strikes out a relay's confirmation.
import tasks
import server/scenarios { kill, start }
import /src/sample { church }
import /src/scene {
  enlist, id_of, post_notice, relist, send_confirmation, send_failure, send_standing, send_strike,
  send_withdrawal, stages, with_three_places,
}

with scenarios

test "a struck relay is replaced, can't answer again, and gets no capacity back" {
  with_three_places(chief => {
    ann = enlist(chief, "ann", church(["bay"], daily_capacity: 1))
    id = post_notice(chief, ["bay"])
    expect send_confirmation(ann, id).status() == 200
    bob = enlist(chief, "bob", church(["bay"]))
    expect send_strike(bob, id, id_of(ann)).status() == 403

    struck = send_strike(chief, id, id_of(ann))
    expect struck.status() == 200 and struck.json_at("unreached") == `["bay"]`
    expect struck.json_at("relays.0.settlements") == "[]"
    second = post_notice(chief, ["bay"])

    for _ in 0..2 {
      expect stages(chief, id) == "ann struck, bob waiting"
      expect send_confirmation(ann, id).status() == 409
      expect send_failure(ann, id).status() == 409
      for relay in [ann, bob] { expect send_strike(chief, id, id_of(relay)).status() == 409 }

      expect chief.get("/notices/{id}").body == struck.body
      expect stages(chief, second) == "bob waiting"

      inbox = ann.get("/inbox")
      expect inbox.int_at("notices.size") == 1 and inbox.text_at("notices.0.stage") == "struck"
      expect inbox.json_at("notices.0.to_tell") == "[]" and inbox.json_at("notices.0.told") == `{}`
      kill()
      start([])
    }

    // Bob could have won that one on spare capacity, but only Ann could take this.
    _ = relist(bob, church(["hill"]))
    expect stages(chief, post_notice(chief, ["bay"])) == ""
  })
}

test "a strike leaves another relay's confirmation, and is refused once the notice has closed" {
  with_three_places(chief => {
    (ann, bob) = (enlist(chief, "ann", church(["bay"])), enlist(chief, "bob", church(["bay"])))
    id = post_notice(chief, ["bay"], is_urgent: true)
    for relay in [ann, bob] { expect send_confirmation(relay, id).status() == 200 }
    struck = send_strike(chief, id, id_of(ann))
    expect struck.json_at("reached") == `["bay"]`
    expect struck.json_at("shortfalls") == `[{"settlement":"bay","missing":1}]`

    expect send_withdrawal(chief, id).status() == 200
    expect send_strike(chief, id, id_of(bob)).status() == 409
    expect stages(chief, id) == "ann struck, bob confirmed"
  })
}

test "suspending a relay strikes nothing, but it can then be struck, on a notice that it was given" {
  with_three_places(chief => {
    (ann, bob) = (enlist(chief, "ann", church(["bay"])), enlist(chief, "bob", church(["hill"])))
    id = post_notice(chief, ["bay"])
    expect send_confirmation(ann, id).status() == 200
    expect send_standing(chief, id_of(ann), :suspended).status() == 200
    expect chief.get("/notices/{id}").json_at("reached") == `["bay"]`

    expect send_strike(chief, "other", id_of(ann)).status() == 404
    expect send_strike(chief, id, id_of(bob)).status() == 404
    expect send_strike(chief, id, "other").status() == 404
    expect send_strike(chief, id, id_of(ann)).json_at("uncovered") == `["bay"]`
  })
}

test "two strikes that race with another confirmation strike once, for good" {
  with_three_places(chief => {
    relays = ["ann", "bob", "cat"].map(name => enlist(chief, name, church(["bay"])))
    id = post_notice(chief, ["bay"])
    expect send_confirmation(relays[0], id).status() == 200
    ann_id = id_of(relays[0])
    replies = simulate(only: [], () => tasks.map_index(3, at => {
      if at == 0 { send_confirmation(relays[0], id) } else { send_strike(chief, id, ann_id) }
    }))

    expect replies[1..].map(reply => reply.status()).sorted() == [200, 409]
    expect stages(chief, id) == "ann struck, bob waiting"
  })
}
