import server/scenarios
import /src/sample { church }
import /src/scene {
  enlist, post_notice, relist, save_settlement, sign_up, stages, with_office, with_three_places,
}

with scenarios

test "a relay waits for an officer's approval, and its own edits don't change its standing" {
  with_office(chief => {
    save_settlement(chief, "bay")
    ann = sign_up("ann")
    expect ann.get("/relay").status() == 404
    listed = ann.put("/relay", json.encode(church(["bay"])))
    expect listed.text_at("standing") == "applied"

    path = "/relays/{listed.text_at("id")}/standing"
    expect ann.put(path, `{"standing":"approved"}`).status() == 403
    for standing in ["approved", "suspended"] {
      expect chief.put(path, json.object().put("standing", standing).finish()).status() == 200
      expect ann.put("/relay", json.encode(church(["bay"], ["fr"]))).text_at("standing") == standing
    }

    expect chief.get("/relays").json_at("relays.0.languages") == `["fr"]`
    expect ann.get("/relays").status() == 403
  })
}

test "a listing can't name an unknown settlement, or a negative capacity" {
  with_office(chief => {
    save_settlement(chief, "bay")
    ann = sign_up("ann")
    for listing in [
      church(["bay", "atlantis"]),
      Listing { ..church(["bay"]), based_in: "atlantis" },
    ] {
      expect ann.put("/relay", json.encode(listing)).text_at("error") == "unknown_settlement"
    }

    negative = json.encode(church(["bay"])).replace(`"daily_capacity":`, `"daily_capacity":-`)
    expect ann.put("/relay", negative).text_at("field") == "daily_capacity"
  })
}

test "a relay that lists the whole island tells only the place that it was approved for" {
  with_three_places(chief => {
    (ann, _) = (enlist(chief, "ann", church(["bay"])), enlist(chief, "bob", church(["hill"])))
    widened = relist(ann, church(["bay", "hill", "port"]))
    expect widened.text_at("standing") == "approved"

    id = post_notice(chief, ["bay", "hill", "port"])
    posted = chief.get("/notices/{id}")
    confirmed = ann.post("/inbox/{id}/confirm", `{"languages":["en"]}`)
    expect chief.get("/notices/{id}").json_at("reached") == `["bay"]`
    expect confirmed.json_at("to_tell") == "[]"

    expect stages(chief, id) == "ann confirmed, bob waiting"
    expect posted.json_at("relays.0.settlements") == `["bay"]`
    expect posted.json_at("relays.1.settlements") == `["hill"]`
    expect posted.json_at("uncovered") == `["port"]`
  })
}
