// A member lists their own relay at /relay, and officers vet all of them at /relays.
import error
import format { Flat }
import json { Json }
import server/http { Request, Response, SignedIn, Staff }
import server/verbs { Verbs }
import /src/dispatch
import /src/island { Listing, Relay, ReserveSize, Scope, Standing }
import /src/memory
import /src/served
import /src/state { State, database }
import ./paging { Paging }

pub fn add_routes(edit router: http.Router<Text>) {
  router.read("GET /relay", show_own)
  router.write("PUT /relay", save_own)
  router.read("GET /relays", list)
  router.write("PUT /relays/:id/standing", set_standing)
  router.write("PUT /relays/:id/reserve", set_reserve)
  router.write("DELETE /relays/:id/reserve", clear_reserve)
}

data RelayView is Json {
  id: Text,
  standing: Standing,
  version: Int,
  pending: Scope,
  given_today: Int,
  reserve: Int,
  own_reserve: ReserveSize?,
  listing: Flat<Listing>,
}

fn view(state: State, id: Str, relay: Relay, now: Moment) -> RelayView {
  Relay { listing, standing, version, own_reserve, .. } = relay
  RelayView {
    id,
    standing,
    version,
    pending: relay.pending(),
    given_today: state.given_today(id, now),
    reserve: state.reserve_of(relay, now),
    own_reserve,
    listing: Flat(listing),
  }
}

fn show_own(caller: SignedIn<Text>, request: Request) -> RelayView {
  now = Clock.now()
  database.read(request, state => {
    view(state, caller.id, error.found(state.relays.get(caller.id)), now)
  })
}

fn save_own(caller: SignedIn<Text>, request: Request, listing: Listing) -> Response {
  // The write can't read the memory in use. The refusal belongs inside it, to go by the caller's
  // latest standing, and so that a repeat under an idempotency key isn't refused.
  is_full = memory.is_full_for_applications()
  database.write(request, caller, (state, tx) => {
    error.check(
      state.settlements.has(listing.based_in)
        and listing.reaches.all(id => state.settlements.has(id)),
      "based_in and reaches have to name known settlements",
      code: "unknown_settlement",
    )
    if is_full and memory.is_stranger(state, tx) { fail memory.no_room() }
    var relay = state.relays.get(tx.user_id) else Relay { listing }
    relay.relist(listing)
    spec before = state
    state.relays.put(tx.user_id, relay)
    proof served.others_stay_served(before, state, tx.now)
    if relay.standing is :approved { dispatch.review_all_soon(edit state, tx.now) }
    http.json_of(200, view(state, tx.user_id, relay, tx.now))
  })
}

data RelayPage is Json { relays: List<RelayView>, next: Text? }

fn list(_: Staff<Text>, request: Request, wanted: Paging) -> RelayPage {
  now = Clock.now()
  database.read(request, state => {
    page =
      state.relays.all().page(wanted.from, wanted.limit, (id, relay) => view(state, id, relay, now))
    RelayPage { relays: page.items, next: page.next }
  })
}

// `version` is the one that the officer read, so that they can't approve what they haven't seen.
data StandingForm is Json { standing: Standing, version: Int? }

fn set_standing(officer: Staff<Text>, request: Request, id: Str, form: StandingForm) -> Response {
  database.write(request, officer, (state, tx) => {
    var relay = error.found(state.relays.get(id))
    if form.version is some(seen) and seen != relay.version {
      fail error.conflict(
        "the relay's settlements or languages have changed",
        code: "stale_version",
      )
    }

    relay.set_standing(form.standing)
    state.relays.put(id, relay)
    dispatch.review_all_soon(edit state, tx.now)
    http.json_of(200, view(state, id, relay, tx.now))
  })
}

data ReserveForm is Json { places: ReserveSize }

fn set_reserve(officer: Staff<Text>, request: Request, id: Str, form: ReserveForm) -> Response {
  save_reserve(officer, request, id, form.places)
}

fn clear_reserve(officer: Staff<Text>, request: Request, id: Str) -> Response {
  save_reserve(officer, request, id, none)
}

fn save_reserve(officer: Staff<Text>, request: Request, id: Str, places: ReserveSize?) -> Response {
  database.write(request, officer, (state, tx) => {
    var relay = error.found(state.relays.get(id))
    relay.own_reserve = places
    state.relays.put(id, relay)
    dispatch.review_all_soon(edit state, tx.now)
    http.json_of(200, view(state, id, relay, tx.now))
  })
}
