// The island's time zone, which decides when each relay's day begins.
import json { Json }
import server/http { Request, Response, SignedIn, Staff }
import server/verbs { Verbs }
import /src/island { UtcOffset }
import /src/state { database }
import /src/time_zone

pub fn add_routes(edit router: http.Router<Text>) {
  router.read("GET /clock", show)
  router.write("PUT /clock", save)
}

data Zone is Json { utc_offset_minutes: UtcOffset }

fn show(_: SignedIn<Text>) -> Zone {
  Zone { utc_offset_minutes: database.state().utc_offset_minutes }
}

fn save(officer: Staff<Text>, request: Request, zone: Zone) -> Response {
  database.write(request, officer, (state, tx) => {
    time_zone.set_clock(edit state, zone.utc_offset_minutes, tx.now)
    http.json_of(200, zone)
  })
}
