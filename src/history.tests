// Plays generated histories, and checks the rules of NOTES.md after each event. The checks use
// their own log of who was asked and what they said, and call none of the program's helpers.
import error
import time
import server/saved_state
import ./answers
import ./dispatch
import ./island { ClockTime, Language, Listing, Relay, Reserve, SettlementId, Standing, UtcOffset }
import ./job
import ./notice { Notice }
import ./office
import ./report
import ./sample { approved, church, island_with, monday_morning, notice_for }
import ./state { State, officer_role }
import ./time_zone

type Few = Int where 0 <= it <= 3
type PlaceMask = Int where 1 <= it <= 7
type LanguageMask = Int where 1 <= it <= 3
type Hours = Int where 1 <= it <= 16

// A notice that's posted with no `lasts` stays open to the end of the history.
type Event =
  | post(PlaceMask, is_urgent: Bool, lasts: Hours?)
  | withdraw(notice: u8)
  | escalate(notice: u8)
  | ask(notice: u8, relay: Few)
  | list(relay: Few, Shape)
  | pause(relay: Few, is_paused: Bool)
  | vet(relay: Few, Standing)
  | power(place: Few, is_on: Bool)
  | speak(place: Few, LanguageMask)
  | confirm(request: u8, LanguageMask, missed: PlaceMask?)
  | give_up(request: u8)
  | strike(request: u8)
  | pass(Hours)
  | set_clock(UtcOffset)
  | reserve(places: Few, release_hour: time.Hour?)
  | own_reserve(relay: Few, places: Few?)
  | stall_job(events: Few)

data Shape { reaches: PlaceMask, languages: LanguageMask, capacity: Few, needs_electricity: Bool }

const places: List<SettlementId> = ["bay", "hill", "town"]
const languages: List<Language> = ["en", "kw"]

fn pick<T: Copy>(all: [T], mask: Int) -> List<T> {
  List.filled_by(all.size, at => at).filter(at => ((mask >> at) & 1) == 1).map(at => all[at])
}

fn Shape.listing(self) -> Listing {
  listing = church(pick(places, @reaches), pick(languages, @languages), @capacity)
  Listing { ..listing, needs_electricity: @needs_electricity }
}

data Request {
  notice: Text,
  relay: Text,
  day: Int,
  answer_by: Moment,
  has_failed: Bool = false,
  has_confirmed: Bool = false,
  is_struck: Bool = false,
  told: List<Text> = [],
}

data World {
  state: State,
  now: Moment,
  offset: UtcOffset = 0,
  reserved: Int = 0,
  release_hour: time.Hour? = none,
  own_reserves: Map<Text, Int> = Map(),
  requests: List<Request> = [],
  vetted: Map<Text, Listing> = Map(),  // each relay's listing when it was last approved
  counts: Map<Text, Int> = Map(),      // each relay's count for the day
  job_stalled_for: Size = 0,
}

fn World.relay(self, id: Str) -> Relay { @state.relays.get(id) else panic("it's listed") }
fn World.notice(self, id: Str) -> Notice { @state.notices.get(id) else panic("it's posted") }

fn World.is_open(self, id: Str) -> Bool {
  not @notice(id).is_withdrawn and @now < @notice(id).deadline
}

fn World.may_speak(self, relay: Str, language: Language) -> Bool {
  @relay(relay).listing.languages.has(language) and @vetted[relay].languages.has(language)
}

fn World.could_tell(self, relay: Str, place: Str, spoken: [Language]) -> Bool {
  used = @state.settlements.get(place)?.languages else panic("it's one of the three")
  @relay(relay).listing.reaches.has(place)
    and @vetted[relay].reaches.has(place)
    and spoken.any(language => used.has(language) and @may_speak(relay, language))
}

fn World.is_of_use(self, relay: Str, place: Str) -> Bool {
  Relay { listing, standing, .. } = @relay(relay)
  is_dark =
    listing.needs_electricity and @state.settlements.get(listing.based_in)?.has_power == false
  standing is :approved
    and listing.is_available
    and not is_dark
    and @could_tell(relay, place, listing.languages)
}

// Makes a change for the user, and returns the status that a route would. Every change in a history
// is a fair one, so the rules on the saved data have to let it through.
fn World.change(edit self, user: Str, make_edit: fn(edit State, Moment) fails error.Error) -> Int {
  var after = copy @state
  make_edit(edit after, @now) catch refusal { return refusal.status }
  var tx = saved_state.fake_tx(user, @now, if user == "officer" { officer_role } else { 0 })
  saved_state.run_rules(@state, after, edit tx)
  expect tx.broken_rule is none
  @state = after
  @log_requests()
  200
}

// Changes a relay, a settlement or a reserve, which brings every review forward.
fn World.change_island(edit self, user: Str, make_edit: fn(edit State) -> Bool) {
  _ = @change(user, (state, now) => {
    expect make_edit(edit state)
    dispatch.review_all_soon(edit state, now)
  })
}

fn World.play(edit self, event: Event) {
  match event {
    :post(audience, is_urgent, lasts) => {
      var notice = notice_for(pick(places, audience), is_urgent)
      notice.deadline = @now + 1h * (lasts.map(hours => Int(hours)) else 100_000)
      _ = @change(
        "officer",
        (state, now) => office.post(edit state, "{state.notices.size()}", notice, now),
      )
    }
    :withdraw(number) => {
      id = "{Int(number) % @state.notices.size()}"
      expected = if @is_open(id) { 200 } else { 409 }
      expect @change("officer", (state, now) => office.withdraw(edit state, id, now)) == expected
    }
    :escalate(number) => @escalate("{Int(number) % @state.notices.size()}")
    :ask(number, relay) => @ask("{Int(number) % @state.notices.size()}", "{relay}")
    :list(id, shape) => @change_island("{id}", state => state.relays.update("{id}", relay => {
      relay.relist(shape.listing())
    }))
    :pause(id, is_paused) => @change_island("{id}", state => state.relays.update("{id}", relay => {
      relay.listing.is_available = not is_paused
    }))
    :vet(id, standing) => {
      if standing is :approved { @vetted.put("{id}", @relay("{id}").listing) }
      @change_island("officer", state => state.relays.update("{id}", relay => {
        relay.set_standing(standing)
      }))
    }
    :power(place, is_on) => @change_island(
      "officer",
      state => state.settlements.update(places[place % 3], found => { found.has_power = is_on }),
    )
    :speak(place, mask) => @change_island("officer", state => {
      state.settlements.update(places[place % 3], found => {
        found.languages = pick(languages, mask)
      })
    })
    :confirm(number, mask, missed) => if not @requests.is_empty() {
      @confirm(Int(number) % @requests.size, pick(languages, mask), pick(places, missed else 0))
    }
    :give_up(number) => if not @requests.is_empty() { @give_up(Int(number) % @requests.size) }
    :strike(number) => if not @requests.is_empty() { @strike(Int(number) % @requests.size) }
    :pass(hours) => for _ in 0..hours {
      yesterday = @day()
      @now += 1h
      if @day() != yesterday { @counts.clear() }
      @count_date()
      @settle()
    }
    :set_clock(offset) => {
      @offset = offset
      @count_date()
      _ = @change("officer", (state, now) => time_zone.set_clock(edit state, offset, now))
    }
    :reserve(size, release_hour) => {
      @reserved = size
      @release_hour = release_hour
      release_at = release_hour.map(hour => ClockTime { hour, minute: 0 })
      @change_island("officer", state => {
        state.reserve = Reserve { places: size, release_at }
        true
      })
    }
    :own_reserve(id, size) => {
      _ = @own_reserves.swap_remove("{id}")
      if size is some(own) { @own_reserves.put("{id}", own) }
      @change_island("officer", state => state.relays.update("{id}", relay => {
        relay.own_reserve = size
      }))
    }
    :stall_job(events) => {
      @job_stalled_for = events + 1
      return
    }
  }

  @settle()
  @job_stalled_for = max(@job_stalled_for - 1, 0)
}

// The status that any answer to the request gets.
fn World.answer_status(self, request: Request) -> Int {
  if @relay(request.relay).standing is not :approved { return 403 }
  if @is_open(request.notice) and not request.is_struck { 200 } else { 409 }
}

fn World.confirm(edit self, at: Int, tried: [Language], skipped: [SettlementId]) {
  request = copy @requests[at]
  Request { notice, relay, .. } = request
  listing = @relay(relay).listing
  spoken = tried.filter(language => listing.languages.has(language))
  missed: List<Text> = skipped.filter(place => listing.reaches.has(place)).map(place => place)
  status =
    @change(relay, (state, now) => answers.confirm(edit state, notice, relay, spoken, missed, now))
  usual = @answer_status(request)
  is_allowed = spoken.all(language => @may_speak(relay, language))
  is_correction = missed.any(place => request.told.has(place))
  expect status
    == if usual != 200 {
      usual
    } else if not is_allowed {
      400
    } else if is_correction {
      409
    } else {
      200
    }

  if status != 200 { return }

  @requests[at].has_confirmed = true
  for place in places {
    if @could_tell(relay, place, spoken) and not missed.has(place) {
      @requests[at].told.push(place)
    }
  }

  expect not missed.any(place => @requests[at].told.has(place))
}

fn World.give_up(edit self, at: Int) {
  request = copy @requests[at]
  Request { notice, relay, .. } = request
  status =
    @change(relay, (state, now) => answers.report_failure(edit state, notice, relay, "", now))
  usual = @answer_status(request)
  expect status == if usual == 200 and request.has_confirmed { 409 } else { usual }
  if status == 200 { @requests[at].has_failed = true }
}

fn World.strike(edit self, at: Int) {
  Request { notice, relay, has_confirmed, is_struck, .. } = copy @requests[at]
  status = @change("officer", (state, now) => answers.strike(edit state, notice, relay, now))
  expect status == if @is_open(notice) and has_confirmed and not is_struck { 200 } else { 409 }
  if status != 200 { return }

  @requests[at].is_struck = true
  @requests[at].told.clear()
}

fn World.escalate(edit self, id: Str) {
  is_allowed = @is_open(id) and not @notice(id).is_urgent
  if is_allowed {
    answer_by = @now + patience(@notice(id).deadline - @now, is_urgent: true)
    for edit request in @requests {
      if request.notice == id and not request.has_failed and not request.has_confirmed {
        request.answer_by = min(request.answer_by, answer_by)
      }
    }
  }

  status = @change("officer", (state, now) => office.escalate(edit state, id, now))
  expect status == if is_allowed { 200 } else { 409 }
  if is_allowed { expect @notice(id).is_urgent }
}

fn World.ask(edit self, id: Str, relay: Str) {
  notice = @notice(id)
  room = @limit(id, relay) - @given_today(relay)
  is_possible = @is_open(id)
    and not @has_had(id, relay)
    and notice.audience.any(place => @is_of_use(relay, place))
    and room > 0

  // `log_requests` checks that it takes no place which one of these is waiting for.
  ahead = @ahead_of(notice)
  may_wait = ahead.size >= room and ahead.any(other => @is_neglected(other))

  before = @state.assignments.all().to_list()
  tx = saved_state.fake_tx("officer", @now, officer_role)
  status = @change("officer", (state, _) => office.ask(edit state, id, relay, tx))
  expect before.all(((key, given)) => @state.assignments.get(key) == given)
  if is_possible and may_wait and status == 409 { return }

  expect status == if is_possible { 200 } else { 409 }
  if is_possible { expect @has_had(id, relay) }
}

// Does what the background job would, unless it's stalled, and checks every notice.
fn World.settle(edit self) {
  if @job_stalled_for == 0 {
    while @step_job() {}
    for id in @state.notices.all().keys() { @check_served(id) }
  }

  for id in @state.notices.all().keys() { @check_report(id) }
}

// Runs the job's step for the review with the earliest time. Returns false if none is due.
fn World.step_job(edit self) -> Bool {
  due = @state.reviews.all().to_list().filter(((_, review)) => review.at <= @now)
  (id, _) = due.min_by(((_, review)) => review.at) else return false
  _ = @change("", (state, now) => job.step(edit state, id, now))
  true
}

fn patience(time_left: Duration, is_urgent: Bool) -> Duration {
  max(min(time_left / 2, if is_urgent { 1h } else { 6h }), min(10m, time_left))
}

fn World.log_requests(edit self) {
  for (id, relay) in @state.assignments.all().keys() {
    if @has_had(id, relay) { continue }
    notice = @notice(id)
    answer_by = @now + patience(notice.deadline - @now, notice.is_urgent)
    @requests.push(Request { notice: id, relay, day: @day(), answer_by })
    @counts.put(relay, @given_today(relay) + 1)
    expect @is_open(id)
    expect notice.audience.any(place => @is_of_use(relay, place))

    // The relay isn't overloaded, keeps its reserve, and still has room for each more pressing
    // notice that needs it.
    rivals = @ahead_of(notice).count(other => @wants(other, relay))
    expect @given_today(relay) + rivals <= @limit(id, relay)
  }
}

// The ids of the more pressing notices.
fn World.ahead_of(self, notice: Notice) -> List<Text> {
  @state.notices.all().keys().filter(id => {
    other = @notice(id)
    (not other.is_urgent, other.deadline) < (not notice.is_urgent, notice.deadline)
  })
}

fn World.has_had(self, id: Str, relay: Str) -> Bool {
  @requests.any(request => request.notice == id and request.relay == relay)
}

// How many relays have told the place, or can still be expected to.
fn World.cover(self, id: Str, place: Str) -> Int {
  @requests.filter(request => request.notice == id).count(request => {
    is_awaited = @is_open(id)
      and not request.has_failed
      and not request.has_confirmed
      and @now < request.answer_by
    request.told.has(place) or (is_awaited and @is_of_use(request.relay, place))
  })
}

fn World.missing(self, id: Str, place: Str) -> Int {
  max((if @notice(id).is_urgent { 2 } else { 1 }) - @cover(id, place), 0)
}

fn World.check_report(self, id: Str) {
  notice = @notice(id)
  found = report.on(@state, id, notice, @now)
  for place in notice.audience {
    is_told = @requests.any(request => request.notice == id and request.told.has(place))
    missing = found.shortfalls.filter(gap => gap.settlement == place).sum(gap => gap.missing)
    expect found.reached.has(place) == is_told
    expect found.uncovered.has(place) == (@cover(id, place) == 0)
    expect missing == @missing(id, place)
  }

  short = found.shortfalls.map(gap => gap.settlement)
  expect found.held_back == short.filter(place => @is_held_back(id, place))
}

fn World.is_held_back(self, id: Str, place: Str) -> Bool {
  @state.relays.all().keys().any(relay => {
    @wants(id, relay)
      and @is_of_use(relay, place)
      and @limit(id, relay) <= @given_today(relay) < @relay(relay).listing.daily_capacity
  })
}

fn World.check_served(self, id: Str) {
  expect @state.reviews.has(id) == @is_open(id)
  expect not @is_neglected(id)
}

// How many notices the relay may have had today, once it's given this one.
fn World.limit(self, id: Str, relay: Str) -> Int {
  capacity = @relay(relay).listing.daily_capacity
  if @notice(id).is_urgent or (@release_hour is some(hour) and hour <= @hour()) { return capacity }
  if @own_reserves.get(relay) is some(own) { return max(capacity - own, 0) }
  max(capacity - @reserved, min(capacity, 1))
}

// Whether a relay that the notice wants has room for it.
fn World.is_neglected(self, id: Str) -> Bool {
  @state.relays.all().keys().any(relay => {
    @wants(id, relay) and @given_today(relay) < @limit(id, relay)
  })
}

// Whether the notice is short somewhere that the relay could tell, and hasn't been given to it.
fn World.wants(self, id: Str, relay: Str) -> Bool {
  @is_open(id)
    and not @has_had(id, relay)
    and @notice(id).audience.any(place => @missing(id, place) > 0 and @is_of_use(relay, place))
}

fn World.day(self) -> Int { (@now.seconds() + 60 * @offset) / 86_400 }
fn World.hour(self) -> Int { (@now.seconds() + 60 * @offset) % 86_400 / 3_600 }
fn World.given_today(self, relay: Str) -> Int { @counts.get(relay) else 0 }

// Only midnight lowers a count, and it's never less than what was given under today's date.
fn World.count_date(edit self) {
  for relay in @state.relays.all().keys() {
    dated = @requests.count(request => request.relay == relay and request.day == @day())
    @counts.put(relay, max(@given_today(relay), dated))
  }
}

// An island with four relays, and two notices for everyone.
fn new_world(shapes: [Shape]) -> World {
  var world = World { state: island_with([]), now: monday_morning() }
  for id, shape in shapes {
    world.state.relays.put("{id}", approved(shape.listing()))
    world.vetted.put("{id}", shape.listing())
  }

  for is_urgent in [false, true] { world.play(:post(7, is_urgent, none)) }
  world
}

test "the rules hold after every event" (shapes: [Shape; 4], events: List<Event>) {
  set_time_limit(120s)
  var world = new_world(shapes)
  for event in events { world.play(event) }
}

fn World.play_without_job(edit self, event: Event) {
  if event is :stall_job(_) { return }
  @job_stalled_for = 1
  @play(event)
}

test "no notice is neglected for good, though the island changes after each step of the job" (
  shapes: [Shape; 4],
  events: [Event; 12],
) {
  set_time_limit(120s)
  var world = new_world(shapes)
  for event in events { world.play_without_job(event) }

  // The rest would make notices come and go.
  changes = events.filter(event => event is not :post(_, _, _) | :withdraw(_) | :pass(_))

  // That's enough steps to give every notice to every relay, and to look at it once more.
  var neglected = world.state.notices.all().keys()
  for _ in 0..neglected.size * (shapes.size + 1) {
    if neglected.is_empty() { break }
    world.now += 1s
    for change in changes {
      world.play_without_job(change)
      neglected.retain(id => world.is_neglected(id))
    }

    _ = world.step_job()
    neglected.retain(id => world.is_neglected(id))
  }

  expect neglected.is_empty()
}
