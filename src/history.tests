// Plays generated histories, and checks the rules of NOTES.md after each event. The checks use
// their own log of who was asked and what they said, and call none of the program's helpers.
import ./answers
import ./dispatch
import ./island { Language, Listing, Relay, SettlementId }
import ./report
import ./sample { church, island_with, monday_morning, notice_for }
import ./state { State }

type Few = Int where 0 <= it <= 3
type PlaceMask = Int where 1 <= it <= 7
type LanguageMask = Int where 1 <= it <= 3
type Hours = Int where 1 <= it <= 16

type Event =
  | post(PlaceMask, is_urgent: Bool)
  | list(relay: Few, Shape)
  | power(place: Few, is_on: Bool)
  | confirm(request: u8, LanguageMask)
  | give_up(request: u8)
  | pass(Hours)

data Shape { reaches: PlaceMask, languages: LanguageMask, capacity: Few, needs_electricity: Bool }

const places: List<SettlementId> = ["bay", "hill", "town"]
const languages: List<Language> = ["en", "kweyol"]

fn pick<T: Copy>(all: [T], mask: Int) -> List<T> {
  List.filled_by(all.size, at => at).filter(at => ((mask >> at) & 1) == 1).map(at => all[at])
}

fn Shape.relay(self) -> Relay {
  listing = church(pick(places, @reaches), pick(languages, @languages), @capacity)
  Relay {
    listing: Listing { ..listing, needs_electricity: @needs_electricity },
    standing: :approved,
  }
}

data Request {
  notice: Text,
  relay: Text,
  at: Moment,
  is_answered: Bool = false,
  told: List<Text> = [],
}

data World { state: State, now: Moment, requests: List<Request> = [] }

fn World.could_tell(self, relay: Str, place: Str, spoken: [Language]) -> Bool {
  used = @state.settlements.get(place)?.languages else panic("it's one of the three")
  @listing(relay).reaches.has(place) and spoken.any(language => used.has(language))
}

fn World.listing(self, relay: Str) -> Listing {
  @state.relays.get(relay)?.listing else panic("it's listed")
}

fn World.is_of_use(self, relay: Str, place: Str) -> Bool {
  listing = @listing(relay)
  is_dark =
    listing.needs_electricity and @state.settlements.get(listing.based_in)?.has_power == false
  not is_dark and @could_tell(relay, place, listing.languages)
}

fn World.play(edit self, event: Event) {
  match event {
    :post(audience, is_urgent) => {
      var notice = notice_for(pick(places, audience), is_urgent)
      notice.deadline = @now + 100_000h
      dispatch.post(edit @state, "{@state.notices.size()}", notice, @now)
    }
    :list(relay, shape) => {
      @state.relays.put("{relay}", shape.relay())
      dispatch.review_all_soon(edit @state, @now)
    }
    :power(place, is_on) => {
      expect @state.settlements.update(places[place % 3], found => { found.has_power = is_on })
      dispatch.review_all_soon(edit @state, @now)
    }
    :confirm(number, mask) => {
      if @requests.is_empty() { return }
      at = Int(number) % @requests.size
      Request { notice, relay, .. } = copy @requests[at]
      spoken = pick(languages, mask).filter(language => @listing(relay).languages.has(language))
      told: List<Text> =
        places.filter(place => @could_tell(relay, place, spoken)).map(place => place)
      answers.confirm(edit @state, notice, relay, spoken, [], @now)
      @requests[at].is_answered = true
      @requests[at].told.append(told)
    }
    :give_up(number) => {
      if @requests.is_empty() { return }
      edit request = @requests[Int(number) % @requests.size]
      if request.is_answered { return }
      answers.report_failure(edit @state, request.notice, request.relay, "", @now)
      request.is_answered = true
    }
    :pass(hours) => for _ in 0..hours {
      @now += 1h
      @settle()
    }
  }

  @settle()
}

// Does what the background job would, logs the new requests, and checks every notice.
fn World.settle(edit self) {
  while @state.reviews.all().to_list().filter(((_, review)) => review.at <= @now) is [(id, _), ..] {
    dispatch.review_next(edit @state, id, @now)
  }

  for (notice, relay) in @state.assignments.all().keys() {
    if @requests.any(request => request.notice == notice and request.relay == relay) { continue }
    @requests.push(Request { notice, relay, at: @now })
    expect @given_today(relay) <= @listing(relay).daily_capacity
    expect places.any(place => @is_of_use(relay, place))
  }

  for (id, notice) in @state.notices.all().to_list() {
    found = report.on(@state, id, notice, @now)
    asked = @requests.filter(request => request.notice == id)
    (needed, patience) = if notice.is_urgent { (2, 1h) } else { (1, 6h) }
    for place in notice.audience {
      cover = asked.count(request => {
        request.told.has(place)
          or (not request.is_answered
            and @now < request.at + patience
            and @is_of_use(request.relay, place))
      })

      missing = found.shortfalls.filter(gap => gap.settlement == place).sum(gap => gap.missing)
      expect found.reached.has(place) == asked.any(request => request.told.has(place))
      expect found.uncovered.has(place) == (cover == 0)
      expect missing == max(needed - cover, 0)
      if missing > 0 { expect not @has_idle_relay(asked, place) }
    }
  }
}

fn World.has_idle_relay(self, asked: [Request], place: Str) -> Bool {
  @state.relays.all().keys().any(relay => {
    @is_of_use(relay, place)
      and asked.all(request => request.relay != relay)
      and @given_today(relay) < @listing(relay).daily_capacity
  })
}

fn World.given_today(self, relay: Str) -> Int {
  @requests.count(
    request => request.relay == relay and request.at.seconds() / 86_400 == @now.seconds() / 86_400
  )
}

test "the rules hold after every event" (shapes: [Shape; 4], events: List<Event>) {
  set_time_limit(120s)
  var world = World { state: island_with([]), now: monday_morning() }
  for relay, shape in shapes { world.play(:list(relay, shape)) }
  for is_urgent in [false, true] { world.play(:post(7, is_urgent)) }
  for event in events { world.play(event) }
}
