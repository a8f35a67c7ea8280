// Works out which relays to ask for a notice, and changes nothing. src/cover.stet does the search.
import ./cover { Gap, Offer }
import ./notice { Notice }
import ./report
import ./state { State }
import ./terms { can_tell, cover_of, is_free, is_free_to_tell, is_served, needed }

// The relays to ask, for wherever the notice is short.
pub fn pick(state: State, id: Str, notice: Notice, now: Moment) -> List<Offer> {
  proved require state.notices.row(id) is some(saved) and identical(saved, notice)

  claim fills_gaps(state, id, notice, result, now)
  claim every offer in result { is_free(state, id, offer.relay, now) }
  claim result.is_empty() == is_served(state, id, now)

  // Nobody's capacity is spent for nothing: without any one of them, some settlement would be
  // short.
  claim every offer in result {
    any place in notice.audience {
      can_tell(state, offer.relay, place)
        and cover_of(state, id, place, now) + tellers(state, result, place) <= needed(notice)
    }
  }

  gaps = report.gaps(state, id, notice, now)
  if gaps.is_empty() { return [] }
  offers = find_offers(state, id, notice, gaps, now)
  picked = cover.choose(gaps, offers)
  prove every gap in gaps {
    cover.coverage(picked, gap) == tellers(state, picked, gap.settlement)
  } by {
    count_same(
      picked,
      offer => offer.settlements.has(gap.settlement),
      offer => can_tell(state, offer.relay, gap.settlement),
    )
  }

  picked
}

// What each relay that's free to take the notice could do for the gaps. One that has had it isn't
// asked again, whatever came of it. Those with the most capacity to spare, reserved or not, come
// first, and so win ties.
fn find_offers(state: State, id: Str, notice: Notice, gaps: [Gap], now: Moment) -> List<Offer> {
  proved require state.notices.row(id) is some(saved) and identical(saved, notice)

  claim every relay: Text {
    result.any(offer => offer.relay == relay) == is_free(state, id, relay, now)
  }

  claim every offer in result, gap in gaps {
    offer.settlements.has(gap.settlement) == can_tell(state, offer.relay, gap.settlement)
  }

  free = state.approved_relays()
    .filter(relay => {
      state.can_work(relay)
        and state.room_for(relay, notice.is_urgent, now) > 0
        and not state.assignments.has((id, relay))
    })
    .sorted_by(relay => -state.room_for(relay, is_urgent: true, now))
  prove every relay: Text { free.has(relay) == is_free(state, id, relay, now) }

  places = state.places(gaps.map(gap => gap.settlement))
  free.map(relay => Offer { relay, settlements: state.tellable_by(relay, places) })
}

// How many of the picked relays can tell the place.
pub spec fn tellers(state: State, picked: [Offer], place: Str) -> Int {
  picked.count(offer => can_tell(state, offer.relay, place))
}

// Wherever a relay that could help is passed over, the picked ones make up what's missing.
pub spec fn fills_gaps(
  state: State,
  id: Str,
  notice: Notice,
  picked: [Offer],
  now: Moment,
) -> Bool {
  every place in notice.audience, relay: Text {
    if is_free_to_tell(state, id, relay, place, now)
        and not picked.any(offer => offer.relay == relay) {
      cover_of(state, id, place, now) + tellers(state, picked, place) >= needed(notice)
    }
  }
}
