// What each step of a review does to the saved data, and why that leaves the notice served.
part of dispatch

// No workload is edited or removed, and every relay that has been given more is within its
// capacity.
spec fn keeps_capacity(before: State, after: State) -> Bool {
  every key: (Text, time.Date, Text) {
    if after.workloads.row(key) != before.workloads.row(key) {
      before.workloads.row(key) is none
        and after.relays.row(key.0) is some(relay)
        and load(after, key.0, key.1) <= relay.listing.daily_capacity
    }
  }
}

// The old assignments are as they were. The new ones are for this notice, have no answer yet, and
// went to working relays, which can tell some of its audience and still have room for its rivals.
spec fn only_assigns(before: State, after: State, id: Str, now: Moment) -> Bool {
  every key: (Text, Text) {
    identical(after.assignments.row(key), before.assignments.row(key))
      or (before.assignments.row(key) is none
        and key.0 == id
        and after.assignments.row(key)?.answer is some(:pending)
        and after.workloads.row((key.1, after.today(now), key.0)) is not none
        and is_working(after, key.1)
        and after.notices.row(id) is some(notice)
        and is_open(notice, now)
        and (any place in notice.audience { can_tell(after, key.1, place) })
        and room_for(after, key.1, notice.is_urgent, now) >= rivals(after, notice, now))
  }
}

// The notice is served and its next review is planned, or else it has closed and has none.
pub spec fn is_reviewed(before: State, after: State, id: Str, now: Moment) -> Bool {
  notice = after.notices.row(id) else return false
  is_planned = if is_open(notice, now) {
    is_served(after, id, now)
      and after.reviews.row(id) is some(planned)
      and planned == Review.of(notice, planned.at)
      and planned.at <= notice.deadline
      and if terms.has_date(now) { now < planned.at }
  } else {
    after.reviews.row(id) is none
  }

  is_planned
    and keeps_capacity(before, after)
    and only_assigns(before, after, id, now)
    and only_adds(before, after)
    and after.reviews.differs_only_at(before.reviews, id)
    and stays_served(after, id, now)
}

pub spec fn all_due_are_in_need(state: State, now: Moment) -> Bool {
  every id: Text {
    if is_due(state, id, now) { is_in_need(state, id, now) }
  }
}

// Nothing has changed but the reviews of notices that have closed or are served.
spec fn only_clears(before: State, after: State, now: Moment) -> Bool {
  identical(after, State { ..before, reviews: after.reviews }) and every id: Text {
    after.reviews.row(id) == before.reviews.row(id)
      or (is_due(before, id, now)
        and before.notices.row(id) is some(notice)
        and if is_open(notice, now) {
          is_served(before, id, now)
            and after.reviews.row(id) is some(planned)
            and planned == Review.of(notice, planned.at)
            and planned.at <= notice.deadline
        } else {
          after.reviews.row(id) is none
        })
  }
}

// Every review is now due, and that's all that has changed about them.
pub spec fn only_makes_due(before: State, after: State, now: Moment) -> Bool {
  every id: Text {
    match (before.reviews.row(id), after.reviews.row(id)) {
      (some(was), some(planned)) => {
        planned == Review { ..was, at: planned.at } and planned.at <= min(now, was.deadline)
      }
      (was, planned) => was is none and planned is none
    }
  }
}

// The picked relays are all different, and each has newly been given the notice.
spec fn are_asked(before: State, after: State, id: Str, picked: [Offer], now: Moment) -> Bool {
  every i in 0..picked.size {
    before.assignments.row((id, picked[i].relay)) is none
      and after.assignments.row((id, picked[i].relay)) is some(given)
      and given.answer is :pending
      and now < given.answer_by
      and every j in 0..i { picked[j].relay != picked[i].relay }
  }
}

// Assignments and workloads have been added, and nothing else has changed but reviews.
spec fn only_adds(before: State, after: State) -> Bool {
  identical(after, State {
    ..before,
    assignments: after.assignments,
    workloads: after.workloads,
    reviews: after.reviews,
  })
    and (every key: (Text, Text) {
      before.assignments.row(key) is none
        or identical(after.assignments.row(key), before.assignments.row(key))
    })
    and every relay: Text, day: time.Date { load(after, relay, day) >= load(before, relay, day) }
}

// Once the picked relays have been asked, the notice is served.
proof fn picks_serve(
  before: State,
  after: State,
  id: Str,
  notice: Notice,
  picked: [Offer],
  now: Moment,
) {
  require before.notices.row(id) is some(saved) and identical(saved, notice)
  require not notice.is_withdrawn
  require only_adds(before, after)
  require fills_gaps(before, id, notice, picked, now)
  require are_asked(before, after, id, picked, now)
  require every offer in picked { is_working(before, offer.relay) }

  claim is_served(after, id, now)

  prove every place in notice.audience {
    cover_of(after, id, place, now)
      >= min(2, cover_of(before, id, place, now) + tellers(before, picked, place))
  } by {
    picks_add_cover(before, after, id, picked, place, now)
  }
}

// Each picked relay that can tell the place is one more for it to rely on.
proof fn picks_add_cover(
  before: State,
  after: State,
  id: Str,
  picked: [Offer],
  place: Str,
  now: Moment,
) {
  require before.notices.row(id)?.is_withdrawn != true
  require only_adds(before, after)
  require are_asked(before, after, id, picked, now)
  require every offer in picked { is_working(before, offer.relay) }

  claim cover_of(after, id, place, now)
    >= min(2, cover_of(before, id, place, now) + tellers(before, picked, place))

  // Whoever was counted still is.
  prove every relay: Text {
    if is_relied_on(before, id, relay, place, now) { is_relied_on(after, id, relay, place, now) }
  }

  // None of them was counted before, since none had the notice.
  prove every offer in picked {
    if can_tell(before, offer.relay, place) {
      is_relied_on(after, id, offer.relay, place, now)
        and not is_relied_on(before, id, offer.relay, place, now)
    }
  }

  two_are_counted(picked, offer => can_tell(before, offer.relay, place))
}

proof fn two_are_counted(offers: [Offer], counts: fn(Offer) -> Bool) {
  claim if offers.count(counts) >= 1 {
    any i in 0..offers.size { counts(offers[i]) }
  }

  claim if offers.count(counts) >= 2 {
    any i in 0..offers.size, j in 0..i { counts(offers[i]) and counts(offers[j]) }
  }
}
