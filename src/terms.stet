// The terms that the claims are stated in. They read the saved rows themselves, and not through the
// program's helpers, so that a slip in one of those can't change what's claimed.
import time
import ./notice { Notice }
import ./state { State }

// The relay is approved, available, and has any power that it needs.
pub spec fn is_working(state: State, relay: Str) -> Bool {
  found = state.relays.row(relay) else return false
  has_power = state.settlements.row(found.listing.based_in)?.has_power == true
  found.standing is :approved
    and found.listing.is_available
    and (has_power or not found.listing.needs_electricity)
}

// The relay's count for the day.
pub spec fn load(state: State, relay: Str, day: time.Date) -> Int {
  dated = state.workloads.count_in(:under((relay, day)))
  carried = state.carryovers.row(relay) else return dated
  if carried.day == day { dated + carried.count } else { dated }
}

// How many more notices the relay can take today.
pub spec fn room(state: State, relay: Str, now: Moment) -> Int {
  found = state.relays.row(relay) else return 0
  found.listing.daily_capacity - load(state, relay, state.today(now))
}

// How many more pressing notices are due for a review.
pub spec fn rivals(state: State, notice: Notice, now: Moment) -> Int {
  state.reviews.entries().count(((_, other)) => {
    is_sooner = other.is_urgent == notice.is_urgent and other.deadline < notice.deadline
    other.at <= now and ((other.is_urgent and not notice.is_urgent) or is_sooner)
  })
}
