// A review gives a notice to more relays wherever it's short, and plans the next review. It has to
// leave room for the notice's rivals, which are the more pressing ones that are due for theirs.
part proofs/dispatch

import time
import ./cover { Offer }
import ./notice { Assignment, Notice }
import ./picking { fills_gaps, pick, tellers }
import ./roster { Roster }
import ./terms {
  can_tell, cover_of, has_true_priorities, is_due, is_free_to_tell, is_in_need, is_open,
  is_relied_on, is_served, is_waiting_ahead, is_working, load, rivals, room_for,
}
import ./served { all_stay_served, stays_served }
import ./state { Review, State }

// Asks more relays wherever the notice is short, and says when to look again.
pub fn review(edit state: State, id: Str, now: Moment) {
  claim identical(state, State {
    ..old state,
    assignments: state.assignments,
    workloads: state.workloads,
    reviews: state.reviews,
  })

  claim keeps_capacity(old state, state)
  claim only_assigns(old state, state, id, now)
  claim only_adds(old state, state)
  claim state.reviews.differs_only_at((old state).reviews, id)
  claim state.notices.row(id) is some(notice)
    and if is_open(notice, now) {
      state.reviews.row(id) is some(planned)
        and planned.at <= notice.deadline
        and planned.deadline == notice.deadline
        and planned.is_urgent == notice.is_urgent
    } else {
      state.reviews.row(id) is none
    }

  // Only rivals can make it wait. Otherwise every relay that could help has been asked, and the
  // next review is still to come.
  claim if state.notices.row(id) is some(notice) and state.reviews.row(id) is some(planned) {
    if rivals(old state, notice, now) == 0 and terms.has_date(now) {
      is_served(state, id, now) and now < planned.at
    }
  }

  claim stays_served(state, id, now)

  // If it has to wait, it keeps its turn.
  claim if (old state).reviews.row(id) is some(was) and state.reviews.row(id) is some(planned) {
    planned.at <= was.at or is_served(state, id, now)
  }

  notice = state.notice(id)
  if not notice.is_open(now) { return state.reviews.remove(id) }
  if serve_if_room(edit state, id, notice, pick(state, id, notice, now), now) { return }

  // It stays due, so the background job comes to it after its rivals.
  at = min(now, state.reviews.get(id)?.at else now)
  state.reviews.put(id, Review.of(notice, at))
}

// Gives the notice to the picked relays, and plans its next review. Returns false, and changes
// nothing, if that would leave one of them too little room for more pressing notices.
pub fn serve_if_room(
  edit state: State,
  id: Str,
  notice: Notice,
  picked: [Offer],
  now: Moment,
) -> Bool {
  proved require state.notices.row(id) is some(saved) and identical(saved, notice)
  proved require is_open(notice, now), fills_gaps(state, id, notice, picked, now)
  proved require every offer in picked {
    any place in notice.audience { is_free_to_tell(state, id, offer.relay, place, now) }
  }

  claim if not result {
    identical(state, old state) and rivals(state, notice, now) > 0
  }

  claim if result { is_reviewed(old state, state, id, now) }

  if not leaves_room(state, notice, picked, now) { return false }
  assign(edit state, id, notice, picked, now)
  proof picks_serve(old state, state, id, notice, picked, now)
  plan_next(edit state, id, notice, now)
  true
}

// Puts off the review of a notice that's served, for as long as it's sure to stay so.
fn plan_next(edit state: State, id: Str, notice: Notice, now: Moment) {
  proved require state.notices.row(id) is some(saved) and identical(saved, notice)
  proved require is_served(state, id, now)

  claim identical(state, State { ..old state, reviews: state.reviews })
  claim state.reviews.differs_only_at((old state).reviews, id)
  claim state.reviews.row(id) is some(planned)
    and planned == Review.of(notice, planned.at)
    and planned.at <= notice.deadline
    and if now < notice.deadline and terms.has_date(now) { now < planned.at }
  claim stays_served(state, id, now)

  at = next_change(state, id, notice, now)
  state.reviews.put(id, Review.of(notice, at))

  // Until then, no relay falls overdue, no capacity comes back and no reserve is released to it.
  prove every later: Moment {
    if now <= later < at { is_served(state, id, later) }
  } by {
    // Those are the only ways in which time alone can leave it short.
    served.lasts(old state, id, now, later)
  }
}

// Whether each of the relays could take this notice and then all of its rivals.
pub fn leaves_room(state: State, notice: Notice, picked: [Offer], now: Moment) -> Bool {
  claim result == every offer in picked {
    room_for(state, offer.relay, notice.is_urgent, now) > rivals(state, notice, now)
  }

  ahead = state.rivals_of(notice, now)
  picked.all(offer => state.room_for(offer.relay, notice.is_urgent, now) > ahead)
}

// When time alone could next change something: a relay falls overdue, capacity comes back,
// reserves are released, or the notice closes.
fn next_change(state: State, id: Str, notice: Notice, now: Moment) -> Moment {
  claim result <= notice.deadline
  claim if now < notice.deadline and terms.has_date(now) { now < result }
  claim every later: Moment {
    if now <= later < result { state.today(later) == state.today(now) }
  }

  claim every later: Moment {
    if now <= later < result and not notice.is_urgent {
      terms.is_released(state, later) == terms.is_released(state, now)
    }
  }

  claim every relay: Text {
    if state.assignments.row((id, relay)) is some(given)
        and given.answer is :pending
        and now < given.answer_by {
      result <= given.answer_by
    }
  }

  var at = min(state.next_midnight(now), notice.deadline)
  if not notice.is_urgent and state.release_time(now) is some(release) and now < release {
    at = min(at, release)
  }

  for row in state.assignments.all().under(id) {
    invariant every relay: Text {
      if state.assignments.row((id, relay)) is some(given)
          and given.answer is :pending
          and now < given.answer_by {
        at <= given.answer_by or _rest.rows_left().has((id, relay))
      }
    }

    given = row.value()  // `values` would copy every confirmation's settlements.
    if given.answer is :pending and now < given.answer_by { at = min(at, given.answer_by) }
  }

  at
}

// Call this when a settlement, a relay or a reserve has changed, since that can open a gap or offer
// a way to fill one. The job then serves each notice in a change of its own, so that other writers
// needn't wait for them all.
pub fn review_all_soon(edit state: State, now: Moment) {
  claim identical(state, State { ..old state, reviews: state.reviews })
  claim only_makes_due(old state, state, now)
  claim every id: Text { stays_served(state, id, now) }

  // No review is put off.
  claim every id: Text {
    if (old state).reviews.row(id) is some(was) and state.reviews.row(id) is some(planned) {
      planned.at <= was.at
    }
  }

  ids = state.reviews.all().keys()
  prove every id: Text {
    if state.reviews.row(id) is not none { ids.has(id) }
  }

  for done, id in ids {
    invariant every other: Text {
      match ((old state).reviews.row(other), state.reviews.row(other)) {
        (some(was), some(planned)) => planned == Review { ..was, at: min(planned.at, was.at) }
        (was, planned) => was is none and planned is none
      }
    }

    invariant every i in 0..done {
      if state.reviews.row(ids[i]) is some(planned) { planned.at <= min(now, planned.deadline) }
    }

    _ = state.reviews.update(id, planned => {
      planned.at = min(planned.at, min(now, planned.deadline))
    })
  }
}

// Finishes every review that's due but has nobody to ask.
pub fn finish_needless_reviews(edit state: State, now: Moment) {
  claim only_clears(old state, state, now)
  claim if all_stay_served(old state, now) { all_stay_served(state, now) }
  claim if terms.has_date(now) { all_due_are_in_need(state, now) }

  // So a notice has no rivals afterward, unless a more pressing one really is waiting for a relay.
  claim every id: Text {
    if terms.has_date(now)
        and has_true_priorities(old state)
        and state.notices.row(id) is some(notice)
        and rivals(state, notice, now) > 0 {
      any other: Text { is_waiting_ahead(old state, other, id, now) }
    }
  }

  roster = Roster.of(state, now)
  ids = state.reviews.all().keys()
  prove every id: Text { ids.has(id) == (state.reviews.row(id) is not none) }

  for done, id in ids {
    invariant only_clears(old state, state, now)
    invariant roster.is_true_of(state, now)
    invariant if all_stay_served(old state, now) { all_stay_served(state, now) }
    invariant if terms.has_date(now) {
      every i in 0..done {
        if is_due(state, ids[i], now) { is_in_need(old state, ids[i], now) }
      }
    }

    if not state.is_review_due(id, now) { continue }
    spec before = state
    prove is_served(state, id, now) == is_served(old state, id, now)
    notice = state.notice(id)
    if not notice.is_open(now) {
      state.reviews.remove(id)
    } else if roster.is_served(state, id, notice, now) {
      plan_next(edit state, id, notice, now)
    }

    proof served.others_stay_served(before, state, now)
  }

  prove every id: Text { is_served(state, id, now) == is_served(old state, id, now) }
}

pub fn assign(edit state: State, id: Str, notice: Notice, picked: [Offer], now: Moment) {
  proved require state.notices.row(id) is some(saved) and identical(saved, notice)
  proved require is_open(notice, now)
  proved require every offer in picked {
    is_working(state, offer.relay)
      and room_for(state, offer.relay, notice.is_urgent, now) > rivals(state, notice, now)
  }

  proved require every offer in picked {
    any place in notice.audience { can_tell(state, offer.relay, place) }
  }

  claim identical(state, State {
    ..old state,
    assignments: state.assignments,
    workloads: state.workloads,
  })

  claim keeps_capacity(old state, state)
  claim only_assigns(old state, state, id, now)
  claim only_adds(old state, state)
  claim are_asked(old state, state, id, picked, now)
  claim every offer in picked {
    state.assignments.row((id, offer.relay))?.answer_by == notice.answer_by(now)
  }

  today = state.today(now)
  for done, offer in picked {
    invariant are_asked(old state, state, id, picked[..done], now)
    invariant every earlier in picked[..done] {
      state.assignments.row((id, earlier.relay))?.answer_by == notice.answer_by(now)
    }

    invariant only_adds(old state, state)
    invariant every key: (Text, Text) {
      identical(state.assignments.row(key), (old state).assignments.row(key))
        or ((old state).assignments.row(key) is none
          and state.assignments.row(key)?.answer is some(:pending)
          and key.0 == id
          and picked.any(other => other.relay == key.1))
    }

    // Only a relay that gets this notice has more to do today, and only by one.
    invariant every relay: Text {
      extra = load(state, relay, today) - load(old state, relay, today)
      is_new = state.assignments.row((id, relay)) is not none
        and (old state).assignments.row((id, relay)) is none
      extra == if is_new { 1 } else { 0 }
    }

    // The new workload rows are just those of the new assignments.
    invariant every key: (Text, time.Date, Text) {
      (relay, day, other) = key
      is_new = day == today
        and other == id
        and state.assignments.row((id, relay)) is not none
        and (old state).assignments.row((id, relay)) is none
      if is_new {
        state.workloads.row(key) is not none and (old state).workloads.row(key) is none
      } else {
        state.workloads.row(key) == (old state).workloads.row(key)
      }
    }

    state.assignments.insert((id, offer.relay), Assignment { answer_by: notice.answer_by(now) })
    state.workloads.insert((offer.relay, today, id), now)
  }
}
