// Gives notices to relays.
import time
import ./cover { Gap, Offer }
import ./island { Standing }
import ./notice { Assignment, Notice }
import ./state { State }

pub fn post(edit state: State, id: Str, notice: Notice, now: Moment) {
  state.notices.insert(id, notice)
  gaps = notice.audience.map(settlement => Gap { settlement, missing: notice.relays_needed() })
  fill_gaps(edit state, id, notice, gaps, now)
}

fn fill_gaps(edit state: State, id: Str, notice: Notice, gaps: [Gap], now: Moment) {
  for offer in cover.choose(gaps, find_offers(state, id, gaps, now)) {
    // A load goes up by the assignments that are added to it.
    invariant every key: (Text, time.Date) {
      added = state.assignments.sum_change((old state).assignments, given => {
        if (given.relay, given.day) == key { 1 } else { 0 }
      })

      added == (state.loads.row(key) else 0) - ((old state).loads.row(key) else 0)
    }

    // Only a relay that gets this notice has more to do, and that's within its capacity.
    invariant every key: (Text, time.Date) {
      if state.loads.row(key) != (old state).loads.row(key) {
        state.assignments.row((id, key.0)) is not none
          and state.relays.row(key.0) is some(relay)
          and (state.loads.row(key) else 0) <= relay.listing.daily_capacity
      }
    }

    state.give(id, Assignment {
      relay: offer.relay,
      day: state.today(now),
      answer_by: notice.answer_by(now),
    })
  }
}

// The relays that may be asked. Those with the most capacity to spare come first, and so win ties.
fn find_offers(state: State, id: Str, gaps: [Gap], now: Moment) -> List<Offer> {
  claim every offer in result { may_ask(state, id, offer.relay, now) }

  places = state.places(gaps.map(gap => gap.settlement))
  state.relays
    .all_with_key(it => it.standing, Standing.approved.name)
    .keys()
    .filter(relay => may_ask(state, id, relay, now))
    .sorted_by(relay => -spare_capacity(state, relay, now))
    .map(relay => Offer { relay, settlements: state.relay(relay).listing.tells(places) })
}

// A relay is given each notice once at most, whatever came of it.
fn may_ask(state: State, id: Str, relay: Str, now: Moment) -> Bool {
  not state.assignments.has((id, relay))
    and state.can_work(relay)
    and spare_capacity(state, relay, now) > 0
}

// This is negative if the relay has lowered its capacity below what it was already given today.
fn spare_capacity(state: State, relay: Str, now: Moment) -> Int {
  state.relay(relay).listing.daily_capacity - state.given_today(relay, now)
}
