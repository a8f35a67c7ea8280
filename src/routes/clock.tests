import server/scenarios { kill, start, wait }
import /src/sample { church }
import /src/scene { enlist, post_notice, save_settlement, stages, with_office }

test "capacity comes back at the island's midnight" with scenarios {
  with_office(chief => {
    save_settlement(chief, "bay")
    ann = enlist(chief, "ann", church(["bay"], daily_capacity: 1))
    expect ann.put("/clock", `{"utc_offset_minutes":-240}`).status() == 403
    expect chief.put("/clock", `{"utc_offset_minutes":-2400}`).status() == 400
    expect chief.put("/clock", `{"utc_offset_minutes":-240}`).status() == 200
    kill()
    start([])
    expect ann.get("/clock").int_at("utc_offset_minutes") == -240

    // It's 05:00 on the island.
    (_, second) = (post_notice(chief, ["bay"]), post_notice(chief, ["bay"]))
    wait(18h + 58m)
    expect stages(chief, second) == ""
    wait(2m)
    expect stages(chief, second) == "ann waiting"
  })
}
