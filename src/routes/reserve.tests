import json
import tasks
import server/scenarios { TestClient, kill, start, wait }
import /src/sample { church }
import /src/scene {
  enlist, held_back, id_of, in_three_days, post_notice, relist, send_clock, send_confirmation,
  send_failure, send_notice, send_standing, set_own_reserve, set_reserve, sign_up, stages,
  with_office, with_reserve_of_one, with_three_places,
}

with scenarios

test "the reserve starts at 0, and only an officer sets it, within its range" {
  with_office(chief => {
    ann = sign_up("ann")
    expect ann.get("/reserve").body == `{"places":0}`
    expect ann.put("/reserve", `{"places":1}`).status() == 403
    widest = `{"places":1000,"release_at":"23:59"}`
    expect chief.put("/reserve", widest).body == widest
    for body in [`{"places":-1}`, `{"places":1001}`, `{"places":1.5}`, `{}`] {
      expect chief.put("/reserve", body).status() == 400
    }

    for bad in ["24:00", "6pm", "6:00", "18:60", "18:00:00", "+6:00", ""] {
      body = json.object().put("places", 1).put("release_at", bad).finish()
      expect chief.put("/reserve", body).text_at("field") == "release_at"
      expect chief.put("/reserve", body).status() == 400
    }

    kill()
    start([])
    expect ann.get("/reserve").body == widest
    set_reserve(chief, 1)
    expect ann.get("/reserve").body == `{"places":1}`
  })
}

test "a relay's last place is kept for an urgent notice" {
  with_reserve_of_one(chief => {
    ann = enlist(chief, "ann", church(["bay"], daily_capacity: 3))
    routine = List.filled_by(3, _ => post_notice(chief, ["bay"]))
    expect routine.map(id => stages(chief, id)) == ["ann waiting", "ann waiting", ""]
    expect chief.get("/notices/{routine[2]}").json_at("uncovered") == `["bay"]`
    expect routine.map(id => held_back(chief, id)) == ["[]", "[]", `["bay"]`]
    seen = ann.get("/relay")
    expect seen.int_at("reserve") == 1 and seen.int_at("given_today") == 2
    expect chief.get("/relays").json_at("relays.0") == seen.body

    // That fills her, so nothing is held back any more.
    urgent = post_notice(chief, ["bay"], is_urgent: true)
    expect stages(chief, urgent) == "ann waiting"
    expect held_back(chief, urgent) == "[]" and held_back(chief, routine[2]) == "[]"
    second = send_notice(chief, ["bay"], is_urgent: true)
    expect second.json_at("uncovered") == `["bay"]`
  })
}

test "raising the reserve takes nothing back, and lowering it gives waiting notices their relays" {
  with_reserve_of_one(chief => {
    _ = enlist(chief, "ann", church(["bay"], daily_capacity: 3))
    ids = [true, false, false].map(is_urgent => post_notice(chief, ["bay"], is_urgent))
    expect ids.map(id => stages(chief, id)) == ["ann waiting", "ann waiting", ""]
    expect held_back(chief, ids[2]) == `["bay"]`

    set_reserve(chief, 2)
    wait(2s)
    expect ids.map(id => stages(chief, id)) == ["ann waiting", "ann waiting", ""]

    set_reserve(chief, 0)
    wait(2s)
    expect ids.all(id => stages(chief, id) == "ann waiting")
  })
}

test "a relay's own reserve may take its whole capacity, until an officer deletes it" {
  with_three_places(chief => {
    set_reserve(chief, 2)
    ann = enlist(chief, "ann", church(["bay"], daily_capacity: 1))
    bob = enlist(chief, "bob", church(["hill"], daily_capacity: 4))
    expect [ann, bob].map(relay => relay.get("/relay").int_at("reserve")) == [0, 2]

    (path, version) = ("/relays/{id_of(ann)}/reserve", ann.get("/relay").int_at("version"))
    for target in [path, "/reserve"] { expect ann.put(target, `{"places":0}`).status() == 403 }
    own = chief.put(path, `{"places":5}`)
    expect own.int_at("own_reserve") == 5 and own.int_at("reserve") == 1
    expect own.int_at("version") == version
    expect ann.delete(path).status() == 403

    id = post_notice(chief, ["bay", "hill"])
    expect stages(chief, id) == "bob waiting" and held_back(chief, id) == `["bay"]`
    expect relist(ann, church(["bay"], daily_capacity: 2)).int_at("reserve") == 2
    for _ in 0..2 {
      wait(2s)
      expect ann.get("/relay").int_at("reserve") == 2 and held_back(chief, id) == `["bay"]`
      kill()
      start([])
    }

    deleted = chief.delete(path)
    expect deleted.int_at("reserve") == 1 and not deleted.contains("own_reserve")
    expect deleted.int_at("version") == version
    wait(2s)
    expect stages(chief, id) == "ann waiting, bob waiting"
  })
}

test "an own reserve needs a known relay and a size in range, and outlasts changes of standing" {
  with_reserve_of_one(chief => {
    ann = enlist(chief, "ann", church(["bay"], daily_capacity: 2))
    expect chief.put("/relays/other/reserve", `{"places":1}`).status() == 404
    expect chief.delete("/relays/other/reserve").status() == 404

    // An own reserve of 0 isn't the same as having none.
    path = "/relays/{id_of(ann)}/reserve"
    expect chief.put(path, `{"places":0}`).int_at("reserve") == 0
    for body in [`{"places":-1}`, `{"places":1001}`, `{}`] {
      expect chief.put(path, body).status() == 400
    }

    suspended = send_standing(chief, id_of(ann), :suspended)
    expect suspended.int_at("own_reserve") == 0
      and send_standing(chief, id_of(ann), :approved).int_at("own_reserve") == 0
    for _ in 0..2 {
      expect stages(chief, post_notice(chief, ["bay"])) == "ann waiting"
    }
  })
}

test "a replacement doesn't take a reserved place, and comes at midnight" {
  with_reserve_of_one(chief => {
    ann = enlist(chief, "ann", church(["bay"], daily_capacity: 2))
    first = post_notice(chief, ["bay"])
    bob = enlist(chief, "bob", church(["bay"], daily_capacity: 2))
    second = post_notice(chief, ["bay"])
    expect send_confirmation(bob, second).status() == 200
    expect send_failure(ann, first).status() == 200

    wait(14h + 59m)
    expect stages(chief, first) == "ann failed" and held_back(chief, first) == `["bay"]`
    wait(1m + 2s)
    expect stages(chief, first) == "ann failed, bob waiting"
  })
}

test "unused places are released each day, to the nearest deadline first" {
  with_three_places(chief => {
    expect chief.put("/reserve", `{"places":1,"release_at":"18:00"}`).status() == 200
    ann = enlist(chief, "ann", church(["bay"], daily_capacity: 2))
    first = post_notice(chief, ["bay"])
    expect send_confirmation(ann, first).status() == 200
    late = post_notice(chief, ["bay"], deadline: in_three_days)
    soon = post_notice(chief, ["bay"])
    for pause in [0s, 8h + 59m] {
      wait(pause)
      expect [late, soon].all(id => held_back(chief, id) == `["bay"]`)
    }

    wait(1m + 2s)
    expect stages(chief, soon) == "ann waiting" and ann.get("/relay").int_at("reserve") == 0
    expect chief.get("/notices/{late}").json_at("uncovered") == `["bay"]`
    expect held_back(chief, late) == "[]"

    wait(6h)
    expect stages(chief, late) == "ann waiting" and ann.get("/relay").int_at("reserve") == 1
  })
}

test "a release goes by the island's clock, frees an own reserve too, and outlasts a restart" {
  with_three_places(chief => {
    ann = enlist(chief, "ann", church(["bay"], daily_capacity: 1))
    set_own_reserve(chief, id_of(ann), 1)
    id = post_notice(chief, ["bay"])

    // It's then 05:00 on the island.
    expect send_clock(chief, -240).status() == 200
    expect chief.put("/reserve", `{"places":0,"release_at":"05:30"}`).status() == 200
    wait(29m)
    expect held_back(chief, id) == `["bay"]`

    kill()
    wait(2m)
    start([])
    wait(2s)
    expect stages(chief, id) == "ann waiting"
    expect ann.get("/relay").int_at("reserve") == 0 and ann.get("/relay").int_at("own_reserve") == 1
  })
}

test "routine notices that race with an urgent one never take its place" {
  with_reserve_of_one(chief => {
    ann = enlist(chief, "ann", church(["bay"], daily_capacity: 3))
    replies = simulate(only: [], () => tasks.map_index(4, at => {
      send_notice(chief, ["bay"], is_urgent: at == 3)
    }))

    // If the urgent one isn't last, it counts as used, and the reserve is kept besides.
    expect stages(chief, replies[3].text_at("id")) == "ann waiting"
    routine = replies[..3].count(reply => reply.int_at("relays.size") == 1)
    expect 1 <= routine <= 2 and ann.get("/inbox").int_at("notices.size") == routine + 1
  })
}
