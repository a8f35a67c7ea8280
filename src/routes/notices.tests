import server/scenarios
import /src/scene { notice_body, post_notice, save_settlement, sign_up, with_office }

with scenarios

test "notices are listed newest first, a page at a time" {
  with_office(chief => {
    save_settlement(chief, "bay")
    (first, second) = (post_notice(chief, ["bay"]), post_notice(chief, ["bay"]))
    page = chief.get("/notices?limit=1")
    expect page.text_at("notices.0.id") == second
    expect chief.get("/notices?from={page.text_at("next")}").text_at("notices.0.id") == first
  })
}

test "a notice needs an officer, a known audience and a deadline that's still to come" {
  with_office(chief => {
    save_settlement(chief, "bay")
    expect sign_up("ann").post("/notices", notice_body(["bay"])).status() == 403
    expect chief.post("/notices", notice_body([])).text_at("field") == "audience"
    expect chief.post("/notices", notice_body(["bay", "atlantis"])).text_at("error")
      == "unknown_settlement"
    late = notice_body(["bay"], deadline: "2027-03-01T08:00:00Z")
    expect chief.post("/notices", late).text_at("error") == "past_deadline"
    expect chief.get("/notices").int_at("notices.size") == 0
  })
}
