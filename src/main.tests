// What the whole server does as time passes and things go wrong.
import json
import server/scenarios { kill, start, wait }
import ./island { Listing }
import ./sample { church, radio }
import ./scene { enlist, notice_body, post_notice, save_settlement, stages, with_office }

with scenarios

test "a silent relay is replaced, even across a restart" {
  with_office(chief => {
    save_settlement(chief, "bay")
    for name in ["ann", "bo"] { _ = enlist(chief, name, church(["bay"])) }
    id = post_notice(chief, ["bay"])
    wait(5h + 59m)
    expect stages(chief, id) == "ann waiting"

    kill()
    start([])
    wait(2m)
    expect stages(chief, id) == "ann overdue, bo waiting"

    wait(6h)
    expect chief.get("/notices/{id}").json_at("uncovered") == `["bay"]`
  })
}

test "a relay is replaced when it loses power, steps back or is suspended" {
  with_office(chief => {
    save_settlement(chief, "bay")
    _ = enlist(chief, "ann", radio(["bay"]))
    (bo, cy) = (enlist(chief, "bo", church(["bay"])), enlist(chief, "cy", church(["bay"])))
    _ = enlist(chief, "di", church(["bay"]))
    id = post_notice(chief, ["bay"])

    save_settlement(chief, "bay", has_power: false)
    wait(1s)
    expect stages(chief, id) == "ann unable, bo waiting"

    _ = bo.put("/relay", json.encode(Listing {
      ..church(["bay"]),
      name: "bo",
      is_available: false,
    }))

    wait(1s)
    expect stages(chief, id) == "ann unable, bo unable, cy waiting"

    _ = chief.put("/relays/{cy.get("/relay").text_at("id")}/standing", `{"standing":"suspended"}`)
    wait(1s)
    expect stages(chief, id) == "ann unable, bo unable, cy unable, di waiting"
  })
}

test "scarce capacity goes to urgent notices, then to near deadlines, and never to a closed one" {
  with_office(chief => {
    save_settlement(chief, "bay")
    late = post_notice(chief, ["bay"])
    soon =
      chief.post("/notices", notice_body(["bay"], deadline: "2027-03-02T12:00:00Z")).text_at("id")
    closed =
      chief.post("/notices", notice_body(["bay"], deadline: "2027-03-01T12:00:00Z")).text_at("id")
    urgent = post_notice(chief, ["bay"], is_urgent: true)
    _ = enlist(chief, "ann", church(["bay"], daily_capacity: 1))
    wait(1s)

    for expected in [[1, 0, 0, 0], [1, 1, 0, 0], [1, 1, 1, 0]] {
      expect [urgent, soon, late, closed].map(
        id => chief.get("/notices/{id}").int_at("relays.size")
      ) == expected
      wait(20h)
    }
  })
}
