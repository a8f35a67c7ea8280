import server/scenarios { TestClient, kill, start, wait }
import /src/sample { church }
import /src/scene { enlist, post_notice, save_settlement, send_clock, stages, with_office }

test "capacity comes back at the island's midnight" with scenarios {
  with_office(chief => {
    save_settlement(chief, "bay")
    ann = enlist(chief, "ann", church(["bay"], daily_capacity: 1))
    expect send_clock(ann, -240).status() == 403
    expect send_clock(chief, -2400).status() == 400
    expect send_clock(chief, -240).status() == 200
    kill()
    start([])
    expect ann.get("/clock").int_at("utc_offset_minutes") == -240

    // It's 05:00 on the island.
    (_, second) = (post_notice(chief, ["bay"]), post_notice(chief, ["bay"]))
    wait(18h + 58m)
    expect stages(chief, second) == ""
    wait(2m)
    expect stages(chief, second) == "ann waiting"
  })
}

test "setting the clock to another date gives no capacity back" with scenarios {
  // From 11:00 on Monday, these go back to 23:00 on Sunday, and on to 01:00 on Tuesday.
  (minutes, until_room) = each((-720, 25h), (840, 23h))
  with_office(chief => {
    save_settlement(chief, "bay")
    _ = enlist(chief, "ann", church(["bay"], daily_capacity: 2))
    wait(2h)
    for _ in 0..2 { _ = post_notice(chief, ["bay"]) }
    expect send_clock(chief, minutes).status() == 200
    kill()
    start([])

    // Going back, Monday comes again, and is still full.
    third = post_notice(chief, ["bay"])
    wait(until_room - 2m)
    expect stages(chief, third) == ""
    wait(4m)
    expect stages(chief, third) == "ann waiting"
  })
}

test "a wrong date that's put right costs no capacity, on that day or the next" with scenarios {
  with_office(chief => {
    save_settlement(chief, "bay")
    ann = enlist(chief, "ann", church(["bay"], daily_capacity: 2))
    wait(2h)
    _ = post_notice(chief, ["bay"])
    for minutes in [840, -720, 840, 0] { expect send_clock(chief, minutes).status() == 200 }
    for _ in 0..4 { _ = post_notice(chief, ["bay"]) }
    expect ann.get("/inbox").int_at("notices.size") == 2
    wait(13h + 1m)
    expect ann.get("/inbox").int_at("notices.size") == 4
  })
}
