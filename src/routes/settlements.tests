import server/scenarios { anonymous, kill, start }
import /src/scene { save_settlement, sign_up, with_office }

with scenarios

const bay = `{"name":"Grand Bay","languages":["en"],"has_power":true}`

test "an officer saves a settlement, and it outlasts a crash" {
  with_office(chief => {
    save_settlement(chief, "bay", ["en", "kw"])
    save_settlement(chief, "bay", ["kw"], has_power: false)
    kill()
    start([])
    expect sign_up("ann").get("/settlements").json_at("settlements")
      == `[{"id":"bay","name":"bay","languages":["kw"],"has_power":false}]`
  })
}

test "nobody else can save one" {
  with_office(_ => {
    expect sign_up("ann").put("/settlements/bay", bay).status() == 403
    expect anonymous().put("/settlements/bay", bay).status() == 401
  })
}

test "ids and languages have one spelling, and a settlement needs a language" {
  with_office(chief => {
    expect chief.put("/settlements/Bay", bay).status() == 404
    expect chief.put("/settlements/bay", bay.replace(`"en"`, `"EN"`)).status() == 400
    expect chief.put("/settlements/bay", bay.replace(`"en"`, "")).status() == 400
  })
}
