// The proof that no settlement is left short while a relay that could cover it hasn't been asked.
// A review serves its notice until the next one is due. Any other change either leaves the notice
// alone or makes its review due, and `State.rules` proves that of every route.
import time
import ./state { State }
import ./terms { is_open, is_released, is_served, is_working, load }

// From now on, the notice is served whenever its review isn't due.
pub spec fn stays_served(state: State, id: Str, now: Moment) -> Bool {
  opaque
  review = state.reviews.row(id) else return true
  every later: Moment {
    if now <= later < review.at { is_served(state, id, later) }
  }
}

// What every change has to keep true.
pub spec fn all_stay_served(state: State, now: Moment) -> Bool {
  every id: Text {
    stays_served(state, id, now)
      and (not is_open(state.notices.row(id), now) or state.reviews.row(id) is not none)
  }
}

pub proof fn new_state_is_served(now: Moment) { claim all_stay_served(State {}, now) }

// Time alone can't make it false, and it means that an open notice is served or due for a review.
pub proof fn time_passes(state: State, now: Moment, later: Moment) {
  require all_stay_served(state, now), now <= later

  claim all_stay_served(state, later)
  claim every id: Text {
    if is_open(state.notices.row(id), later) {
      state.reviews.row(id) is some(review) and (review.at <= later or is_served(state, id, later))
    }
  }
}

// A notice that's served stays so until midnight, or until one of its relays falls overdue, or if
// it's routine, until the reserves are released.
pub proof fn lasts(state: State, id: Str, now: Moment, later: Moment) {
  require is_served(state, id, now), now <= later, state.today(later) == state.today(now)
  require state.notices.row(id)?.is_urgent != false
    or is_released(state, later) == is_released(state, now)
  require every relay: Text {
    if state.assignments.row((id, relay)) is some(given)
        and given.answer is :pending
        and now < given.answer_by {
      later < given.answer_by
    }
  }

  claim is_served(state, id, later)
}

// The change takes no cover from the notice, and frees no relay for it.
pub spec fn leaves_alone(before: State, after: State, id: Str) -> Bool {
  identical(after.notices.row(id), before.notices.row(id))
    and identical(after.settlements, before.settlements)
    and after.utc_offset_minutes == before.utc_offset_minutes
    and after.reserve == before.reserve
    and (every relay: Text {
      before.assignments.row((id, relay)) is none
        or identical(after.assignments.row((id, relay)), before.assignments.row((id, relay)))
    })
    and (every relay: Text {
      identical(after.relays.row(relay), before.relays.row(relay))
        or not (is_working(before, relay) or is_working(after, relay))
    })
    and every relay: Text, day: time.Date { load(after, relay, day) >= load(before, relay, day) }
}

pub proof fn still_served(before: State, after: State, id: Str, now: Moment) {
  require leaves_alone(before, after, id), is_served(before, id, now)

  claim is_served(after, id, now)
}

// Each notice that a change leaves alone stays served, unless its review is put off.
pub proof fn others_stay_served(before: State, after: State, now: Moment) {
  claim every id: Text {
    is_no_later = if after.reviews.row(id) is some(review) {
      before.reviews.row(id) is some(was) and review.at <= was.at
    } else {
      true
    }

    if is_no_later and leaves_alone(before, after, id) and stays_served(before, id, now) {
      stays_served(after, id, now)
    }
  } by {
    prove every later: Moment {
      if leaves_alone(before, after, id) and is_served(before, id, later) {
        is_served(after, id, later)
      }
    } by {
      still_served(before, after, id, later)
    }
  }
}
