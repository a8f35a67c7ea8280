// The places that every relay keeps for urgent notices each day.
import json { Json }
import server/http { Request, Response, SignedIn, Staff }
import server/verbs { Verbs }
import /src/dispatch
import /src/island { ClockTime, Reserve, ReserveSize }
import /src/state { database }

pub fn add_routes(edit router: http.Router<Text>) {
  router.read("GET /reserve", show)
  router.write("PUT /reserve", save)
}

data ReserveForm is Json { places: ReserveSize, release_at: ClockTime? }

fn show(_: SignedIn<Text>) -> ReserveForm {
  Reserve { places, release_at } = database.state().reserve
  ReserveForm { places, release_at }
}

fn save(officer: Staff<Text>, request: Request, form: ReserveForm) -> Response {
  database.write(request, officer, (state, tx) => {
    state.reserve = Reserve { places: form.places, release_at: form.release_at }
    dispatch.review_all_soon(edit state, tx.now)
    http.json_of(200, form)
  })
}
