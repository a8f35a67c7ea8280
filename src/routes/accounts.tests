import server/scenarios
import /src/scene { send_login, with_office }

test "only the chief appoints and dismisses officers" with scenarios {
  with_office(chief => {
    ann_id = send_login("/join", "ann").text_at("id")
    bob_id = send_login("/join", "bob").text_at("id")
    ann = scene.log_in("ann")
    expect ann.put("/officers/{ann_id}", "").status() == 403

    expect chief.put("/officers/{ann_id}", "").status() == 204
    expect ann.get("/relays").status() == 200
    expect ann.put("/officers/{bob_id}", "").status() == 403

    expect chief.delete("/officers/{ann_id}").status() == 204
    expect ann.get("/relays").status() == 403
  })
}
