// The stored tables, and the lookups on them. src/rules.stet says how they may change.
part rules

import time
import server/saved_state { Tx }
import server/store
import ./island { Place, Relay, Reserve, Scope, Settlement, Standing, UtcOffset }
import ./notice { Assignment, Notice, Rank, rank }
import ./served { all_stay_served }
import ./terms

pub const officer_role = 1
pub const chief_role = 2  // an officer who appoints the others

pub data RelayIndexes { standing: store.Index<Text> }

pub RelayIndexes is store.Indexes<Text, Relay> {
  fn add_keys(edit self, _id: Text, relay: Relay) { @standing.add(relay.standing.name) }
}

// The withdrawn notices, by deadline. They have no reviews, so this is how inboxes find them.
pub data NoticeIndexes { withdrawn: store.Index<Moment> }

pub NoticeIndexes is store.Indexes<Text, Notice> {
  fn add_keys(edit self, _id: Text, notice: Notice) {
    if notice.is_withdrawn { @withdrawn.add(notice.deadline) }
  }
}

// When an open notice is next checked for gaps, and what decides its turn.
pub data Review { at: Moment, is_urgent: Bool, deadline: Moment }

pub fn Review.of(notice: Notice, at: Moment) -> Review {
  Review { at, is_urgent: notice.is_urgent, deadline: notice.deadline }
}

pub data ReviewIndexes { due: store.Due, priority: store.Index<Rank> }

pub ReviewIndexes is store.Indexes<Text, Review> {
  fn add_keys(edit self, _id: Text, review: Review) {
    @due.add(review.at)
    @priority.add(rank(review.is_urgent, review.deadline))
  }
}

// Notices that were given under another date, but count on `day` because the clock was set to it.
pub data Carryover { day: time.Date, count: Size }

pub type State {
  pub utc_offset_minutes: UtcOffset = 0,
  pub reserve: Reserve = Reserve { places: 0 },
  pub settlements: store.Table<Text, Settlement> = store.Table(),

  // A relay's id is that of the member who speaks for it, so two relays are two accounts.
  pub relays: store.Table<Text, Relay, store.InMemory, RelayIndexes> = store.Table(),
  pub notices: store.Table<Text, Notice, store.InMemory, NoticeIndexes> = store.Table(),
  pub reviews: store.Table<Text, Review, store.InMemory, ReviewIndexes> = store.Table(),

  // The key is the notice and the relay, so a relay can't be counted twice for one notice.
  pub assignments: store.Table<(Text, Text), Assignment> = store.Table(),

  // When each assignment was made, by relay, day and notice.
  pub workloads: store.Table<(Text, time.Date, Text), Moment> = store.Table(),
  pub carryovers: store.Table<Text, Carryover> = store.Table(),  // by relay
}

pub State is store.Tables

pub const database = saved_state.Database<State>.new()

pub fn State.relay(self, id: Str) -> Relay {
  @relays.get(id) else panic("relays are never removed")
}

pub fn State.notice(self, id: Str) -> Notice {
  @notices.get(id) else panic("notices are never removed")
}

pub fn State.is_withdrawn(self, id: Str) -> Bool {
  @notices.read(id, notice => notice.is_withdrawn) == true
}

pub fn State.is_review_due(self, id: Str, now: Moment) -> Bool {
  @reviews.get(id) is some(review) and review.at <= now
}

pub fn State.places(self, ids: [Text]) -> List<Place> {
  claim every id in ids {
    any place in result { place.id == id }
  }

  claim every place in result {
    ids.has(place.id) and @settlements.row(place.id)?.languages == place.languages
  }

  ids.map(id => {
    settlement = @settlements.get(id) else panic("settlements are never removed")
    Place { id, languages: settlement.languages }
  })
}

pub fn State.approved_relays(self) -> List<Text> {
  claim every relay: Text {
    if terms.is_working(self, relay) { result.has(relay) }
  }

  @relays.all_with_key(it => it.standing, Standing.approved.name).keys()
}

// Picking asks this of every relay, so it reads the row in place. `get` would copy its settlements.
pub fn State.can_work(self, relay_id: Str) -> Bool {
  @relays.read(relay_id, relay => {
    Relay { listing, standing, .. } = relay
    has_power = @settlements.get(listing.based_in)?.has_power == true
    standing is :approved and listing.is_available and (has_power or not listing.needs_electricity)
  }) == true
}

// The ids of the places that the relay can tell. This reads the row in place too.
pub fn State.tellable_by(self, relay_id: Str, places: [Place]) -> Set<Text> {
  proved require every place in places { @settlements.row(place.id)?.languages == place.languages }

  claim every id: Text {
    result.has(id) == (places.any(place => place.id == id) and terms.can_tell(self, relay_id, id))
  }

  @relays.read(relay_id, relay => relay.tellable(places)) else panic("relays are never removed")
}

pub fn State.today(self, now: Moment) -> time.Date {
  claim if terms.has_date(now) {
    0 <= terms.on_clock(self, now) - result.start_of_day().micros() < terms.micros_per_day
  }

  time.date(now + 1m * @utc_offset_minutes)
}

pub fn State.next_midnight(self, now: Moment) -> Moment {
  claim every later: Moment {
    if now <= later < result { @today(later) == @today(now) }
  }

  claim if terms.has_date(now) {
    now < result <= now + 24h and terms.on_clock(self, result) % terms.micros_per_day == 0
  }

  @today(now).start_of_day() + 24h - 1m * @utc_offset_minutes
}

// When today's reserves are released, whether or not that time has passed.
pub fn State.release_time(self, now: Moment) -> Moment? {
  claim terms.is_released(self, now) == (result is some(release) and release <= now)

  at = try @reserve.release_at
  @today(now).start_of_day() + 1m * (60 * at.hour + at.minute - @utc_offset_minutes)
}

// The relay's reserve that's now in force.
pub fn State.reserve_of(self, relay: Relay, now: Moment) -> Int {
  claim every id: Text {
    if identical(@relays.row(id), some(relay)) { result == terms.reserve(self, id, now) }
  }

  is_released = @release_time(now) is some(release) and release <= now
  if is_released { 0 } else { relay.reserve(@reserve.places) }
}

pub fn State.given_today(self, relay_id: Str, now: Moment) -> Int {
  @given_on(relay_id, @today(now))
}

pub fn State.given_on(self, relay_id: Str, day: time.Date) -> Int {
  claim result == terms.load(self, relay_id, day)

  carried = if @carryovers.get(relay_id) is some(found) and found.day == day {
    found.count
  } else {
    0
  }

  @workloads.count_under((relay_id, day)) + carried
}

// How many more urgent notices the relay can be given now, or how many routine ones. It's negative
// if the relay's capacity was lowered, or its reserve raised, past what it had already been given.
pub fn State.room_for(self, relay_id: Str, is_urgent: Bool, now: Moment) -> Int {
  claim result == terms.room_for(self, relay_id, is_urgent, now)

  places = @relays.read(relay_id, relay => {
    relay.listing.daily_capacity - if is_urgent { 0 } else { @reserve_of(relay, now) }
  }) else panic("relays are never removed")

  places - @given_today(relay_id, now)
}

// How many more pressing notices are due for a review, and so may yet need any relay's capacity.
pub fn State.rivals_of(self, notice: Notice, now: Moment) -> Size {
  claim result == terms.rivals(self, notice, now)

  own_rank = rank(notice.is_urgent, notice.deadline)
  @reviews.all().to_list().count(((_, other)) => {
    other.at <= now and rank(other.is_urgent, other.deadline) < own_rank
  })
}

pub fn State.relays_given(self, notice_id: Str) -> List<Text> {
  claim every relay: Text {
    result.has(relay) == (@assignments.row((notice_id, relay)) is not none)
  }

  claim every i in 0..result.size, j in 0..i { result[i] != result[j] }

  @assignments.keys_in(:under(notice_id)).map(key => key.1)
}
