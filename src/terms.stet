// The terms that the claims are stated in. They read the saved rows themselves, and not through the
// program's helpers, so that a slip in one of those can't change what's claimed. The exception is
// `State.today`, which they do call. Its own claim ties it to `on_clock`, wherever `has_date`
// holds.
import time
import ./island { Relay }
import ./notice { Notice }
import ./state { State }

pub const micros_per_day = 86_400_000_000

// The time is between 1970 and 9999, which is as far as dates go.
pub spec fn has_date(now: Moment) -> Bool { 86_400 <= now.seconds() < 253_402_000_000 }

// What the island's clock shows, in microseconds since 1970.
pub spec fn on_clock(state: State, now: Moment) -> Int {
  now.micros() + 60_000_000 * state.utc_offset_minutes
}

// The relay is approved, available, and has any power that it needs.
pub spec fn is_working(state: State, relay: Str) -> Bool {
  found = state.relays.row(relay) else return false
  has_power = state.settlements.row(found.listing.based_in)?.has_power == true
  found.standing is :approved
    and found.listing.is_available
    and (has_power or not found.listing.needs_electricity)
}

// The relay's count for the day.
pub spec fn load(state: State, relay: Str, day: time.Date) -> Int {
  dated = state.workloads.count_in(:under((relay, day)))
  carried = state.carryovers.row(relay) else return dated
  if carried.day == day { dated + carried.count } else { dated }
}

// How many more notices the relay can take today.
pub spec fn room(state: State, relay: Str, now: Moment) -> Int {
  found = state.relays.row(relay) else return 0
  found.listing.daily_capacity - load(state, relay, state.today(now))
}

// The island's clock has come to today's release.
pub spec fn is_released(state: State, now: Moment) -> Bool {
  at = state.reserve.release_at else return false
  since_midnight = on_clock(state, now) - state.today(now).start_of_day().micros()
  since_midnight >= 60_000_000 * (60 * at.hour + at.minute)
}

// How many of the relay's places are kept for urgent notices.
pub spec fn reserve(state: State, relay: Str, now: Moment) -> Int {
  if is_released(state, now) { return 0 }
  found = state.relays.row(relay) else return 0
  capacity = found.listing.daily_capacity
  if found.own_reserve is some(own) { return min(own, capacity) }
  if capacity == 0 { 0 } else { min(state.reserve.places, capacity - 1) }
}

// How many more urgent notices the relay can be given now, or how many routine ones.
pub spec fn room_for(state: State, relay: Str, is_urgent: Bool, now: Moment) -> Int {
  if is_urgent {
    room(state, relay, now)
  } else {
    room(state, relay, now) - reserve(state, relay, now)
  }
}

// There is such a notice, and it's neither withdrawn nor past its deadline.
pub spec fn is_open(notice: Notice?, now: Moment) -> Bool {
  notice is some(found) and not found.is_withdrawn and now < found.deadline
}

pub spec fn is_due(state: State, id: Str, now: Moment) -> Bool {
  state.reviews.row(id) is some(review) and review.at <= now
}

// Each review has its notice's priority, as `State.rules` requires of any that's saved.
pub spec fn has_true_priorities(state: State) -> Bool {
  every id: Text {
    if state.reviews.row(id) is some(review) and state.notices.row(id) is some(notice) {
      review.is_urgent == notice.is_urgent and review.deadline == notice.deadline
    }
  }
}

// Each is a notice's `(is_urgent, deadline)`.
pub spec fn is_more_pressing(one: (Bool, Moment), other: (Bool, Moment)) -> Bool {
  ((is_urgent, deadline), (is_other_urgent, other_deadline)) = (one, other)
  if is_urgent == is_other_urgent { deadline < other_deadline } else { is_urgent }
}

// How many more pressing notices are due for a review.
pub spec fn rivals(state: State, notice: Notice, now: Moment) -> Int {
  state.reviews.entries().count(((_, other)) => {
    other.at <= now
      and is_more_pressing((other.is_urgent, other.deadline), (notice.is_urgent, notice.deadline))
  })
}

// The relay lists the place and a language used there, and an officer has approved it for both.
pub spec fn can_tell(state: State, relay: Str, place: Str) -> Bool {
  Relay { listing, approval, .. } = state.relays.row(relay) else return false
  settlement = state.settlements.row(place) else return false
  listing.reaches.has(place) and approval.reaches.has(place) and any language in listing.languages {
    approval.languages.has(language) and settlement.languages.has(language)
  }
}

pub spec fn has_confirmed(state: State, id: Str, relay: Str, place: Str) -> Bool {
  state.assignments.row((id, relay)) is some(given)
    and given.answer is :confirmed(heard)
    and heard.has(place)
}

// The relay counts as cover: it has told the place, or has the notice and can still be expected to.
// The running code works this out in `report.progress` and `Roster.counted_for`.
pub spec fn is_relied_on(state: State, id: Str, relay: Str, place: Str, now: Moment) -> Bool {
  if has_confirmed(state, id, relay, place) { return true }
  given = state.assignments.row((id, relay)) else return false
  given.answer is :pending
    and state.notices.row(id)?.is_withdrawn != true
    and now < given.answer_by
    and is_working(state, relay)
    and can_tell(state, relay, place)
}

// Whether two different relays are relied on for the place, or one, or none.
pub spec fn cover_of(state: State, id: Str, place: Str, now: Moment) -> Int {
  has_two = any first: Text, second: Text {
    first != second
      and is_relied_on(state, id, first, place, now)
      and is_relied_on(state, id, second, place, now)
  }

  has_one = any relay: Text { is_relied_on(state, id, relay, place, now) }
  if has_two { 2 } else if has_one { 1 } else { 0 }
}

// The relay hasn't been given the notice, and could take it now.
pub spec fn is_free(state: State, id: Str, relay: Str, now: Moment) -> Bool {
  notice = state.notices.row(id) else return false
  state.assignments.row((id, relay)) is none
    and is_working(state, relay)
    and room_for(state, relay, notice.is_urgent, now) > 0
}

pub spec fn is_free_to_tell(state: State, id: Str, relay: Str, place: Str, now: Moment) -> Bool {
  is_free(state, id, relay, now) and can_tell(state, relay, place)
}

// The notice is open, and the relay is free to take it and can tell some of its audience.
pub spec fn can_be_chosen(state: State, id: Str, relay: Str, now: Moment) -> Bool {
  notice = state.notices.row(id) else return false
  is_open(notice, now)
    and any place in notice.audience { is_free_to_tell(state, id, relay, place, now) }
}

// The relay could be asked to tell the place now, but for its reserve.
pub spec fn is_held_from(state: State, id: Str, relay: Str, place: Str, now: Moment) -> Bool {
  state.assignments.row((id, relay)) is none
    and is_working(state, relay)
    and 0 < room(state, relay, now) <= reserve(state, relay, now)
    and can_tell(state, relay, place)
}

pub spec fn needed(notice: Notice) -> Int {
  if notice.is_urgent { 2 } else { 1 }
}

// No settlement is short of relays while one that could help hasn't been asked.
pub spec fn is_served(state: State, id: Str, now: Moment) -> Bool {
  notice = state.notices.row(id) else return true
  every place in notice.audience, relay: Text {
    if is_free_to_tell(state, id, relay, place, now) {
      cover_of(state, id, place, now) >= needed(notice)
    }
  }
}

// The notice is open, and is short where a relay could help.
pub spec fn is_in_need(state: State, id: Str, now: Moment) -> Bool {
  is_open(state.notices.row(id), now) and not is_served(state, id, now)
}

// The notice is more pressing than the other, and is short while a relay could help it.
pub spec fn is_waiting_ahead(state: State, id: Str, other_id: Str, now: Moment) -> Bool {
  (some(one), some(other)) = (state.notices.row(id), state.notices.row(other_id)) else return false
  is_more_pressing((one.is_urgent, one.deadline), (other.is_urgent, other.deadline))
    and is_in_need(state, id, now)
}

// A change that gives out a notice puts off another's review only if that one had closed, or no
// relay could have helped it beforehand.
pub spec fn passes_over_none(before: State, after: State, now: Moment) -> Bool {
  every key: (Text, Text), other: Text {
    is_new = before.assignments.row(key) is none and after.assignments.row(key) is not none
    was_open = is_open(before.notices.row(other), now)
    is_put_off = is_due(before, other, now) and not is_due(after, other, now)
    if is_new and other != key.0 and was_open and is_put_off { is_served(before, other, now) }
  }
}
