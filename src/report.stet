// How far a notice has got. It's worked out from the relays' answers each time, so it can't go
// stale.
import json { Json }
import ./cover { Gap }
import ./island { Place }
import ./notice { Notice }
import ./state { State }
import ./terms { cover_of, has_confirmed, is_held_from, is_open, is_relied_on }

// A relay is `unable` if it can't work at present, and `overdue` if it has been silent for too
// long.
pub type Stage = waiting | confirmed | failed | struck | unable | overdue | withdrawn

// `settlements` are those that the relay is counted for: the ones that it has confirmed, or while
// it's waiting, the ones that it could tell.
pub data Progress { relay: Text, name: Text, stage: Stage, settlements: Set<Text>, reason: Text? }

pub data Report is Json {
  reached: List<Text>,
  unreached: List<Text>,
  uncovered: List<Text>,  // unreached, with no relay waiting to tell them
  shortfalls: List<Gap>,
  held_back: List<Text>,  // short, though a relay could be asked but for its reserve
  relays: List<Progress>,
}

pub fn on(state: State, id: Str, notice: Notice, now: Moment) -> Report {
  claim every place in result.reached {
    any wanted in notice.audience { wanted == place }
  }

  claim every place in notice.audience {
    result.reached.has(place) == any relay: Text { has_confirmed(state, id, relay, place) }
  }

  claim every place in notice.audience { result.unreached.has(place) != result.reached.has(place) }

  claim every place in notice.audience {
    result.uncovered.has(place) == (cover_of(state, id, place, now) == 0)
  }

  // Every shortfall is reported, with its true size.
  claim every place in notice.audience {
    needed = if notice.is_urgent { 2 } else { 1 }
    result.shortfalls.any(gap => gap.settlement == place)
      == (cover_of(state, id, place, now) < needed)
  }

  claim every gap in result.shortfalls {
    any wanted in notice.audience { wanted == gap.settlement }
  }

  claim every gap in result.shortfalls {
    gap.missing == notice.relays_needed() - cover_of(state, id, gap.settlement, now)
  }

  claim every place in notice.audience {
    result.held_back.has(place)
      == (not notice.is_urgent
        and is_open(notice, now)
        and cover_of(state, id, place, now) == 0
        and any relay: Text { is_held_from(state, id, relay, place, now) })
  }

  // Whatever the reserves are, a notice that's served has passed over a relay with capacity only if
  // it's routine, and then the officer is tellable.
  claim if state.notices.row(id) is some(saved)
      and identical(saved, notice)
      and is_open(notice, now)
      and terms.is_served(state, id, now) {
    every place in notice.audience, relay: Text {
      if result.shortfalls.any(gap => gap.settlement == place)
          and state.assignments.row((id, relay)) is none
          and terms.is_working(state, relay)
          and terms.can_tell(state, relay, place)
          and terms.room(state, relay, now) > 0 {
        not notice.is_urgent and result.held_back.has(place)
      }
    }
  }

  audience = notice.audience_list()
  relays = progress_of_all(state, id, audience, now)
  uncovered = audience.filter(place => count_for(relays, place) == 0)

  // A routine notice needs one relay for each settlement, so its shortfalls are the uncovered ones.
  can_be_held = not notice.is_urgent and notice.is_open(now)
  Report {
    reached: audience.filter(place => is_reached(relays, place)),
    unreached: audience.filter(place => not is_reached(relays, place)),
    uncovered,
    shortfalls: shortfalls(audience, relays, notice.relays_needed()),
    held_back: if can_be_held { held_back(state, id, uncovered, now) } else { [] },
    relays,
  }
}

// Just the report's shortfalls, which is all that picking needs.
pub fn gaps(state: State, id: Str, notice: Notice, now: Moment) -> List<Gap> {
  claim every place in notice.audience {
    result.any(gap => gap.settlement == place)
      == (cover_of(state, id, place, now) < notice.relays_needed())
  }

  claim every gap in result {
    any wanted in notice.audience { wanted == gap.settlement }
  }

  claim every gap in result {
    gap.missing == notice.relays_needed() - cover_of(state, id, gap.settlement, now)
  }

  audience = notice.audience_list()
  shortfalls(audience, progress_of_all(state, id, audience, now), notice.relays_needed())
}

// Those of the short settlements that some relay could be asked to tell, but for its reserve.
fn held_back(state: State, id: Str, short: [Text], now: Moment) -> List<Text> {
  claim every place: Text {
    result.has(place)
      == (short.has(place) and any relay: Text { is_held_from(state, id, relay, place, now) })
  }

  var others = state.places(short)
  relays = state.approved_relays()
  for done, relay in relays {
    invariant every place in others {
      state.settlements.row(place.id)?.languages == place.languages
    }

    invariant every place in short {
      others.any(other => other.id == place)
        == every i in 0..done { not is_held_from(state, id, relays[i], place, now) }
    }

    if others.is_empty() { break }
    if not is_held(state, id, relay, now) { continue }
    tellable = state.tellable_by(relay, others)
    others.retain(place => not tellable.has(place.id))
  }

  short.filter(place => not others.any(other => other.id == place))
}

fn is_held(state: State, id: Str, relay: Str, now: Moment) -> Bool {
  reserve = state.relays.read(relay, found => state.reserve_of(found, now))
    else panic("relays are never removed")
  reserve > 0
    and 0 < state.room_for(relay, is_urgent: true, now) <= reserve
    and state.can_work(relay)
    and not state.assignments.has((id, relay))
}

fn shortfalls(audience: [Text], relays: [Progress], needed: Size) -> List<Gap> {
  claim every place in audience {
    result.any(gap => gap.settlement == place) == (count_for(relays, place) < needed)
  }

  claim every gap in result {
    audience.has(gap.settlement) and gap.missing == needed - count_for(relays, gap.settlement)
  }

  audience
    .filter(place => count_for(relays, place) < needed)
    .map(place => Gap { settlement: place, missing: needed - count_for(relays, place) })
}

fn is_reached(relays: [Progress], place: Str) -> Bool {
  relays.any(relay => relay.stage is :confirmed and relay.settlements.has(place))
}

// How many relays are counted for the place. It stops at two, since no notice needs more.
fn count_for(relays: [Progress], place: Str) -> Int {
  first = relays.find_where(relay => relay.settlements.has(place)) else return 0
  if relays.find_last_where(relay => relay.settlements.has(place)) == first { 1 } else { 2 }
}

fn progress_of_all(state: State, id: Str, audience: [Text], now: Moment) -> List<Progress> {
  claim every place in audience {
    is_reached(result, place) == any relay: Text { has_confirmed(state, id, relay, place) }
  }

  claim every place in audience { count_for(result, place) == cover_of(state, id, place, now) }

  places = state.places(audience)
  state.relays_given(id).map(relay => progress(state, id, relay, places, now))
}

// `terms.is_relied_on` says what counts as cover. This is proved to follow it, and so is
// `Roster.counted_for`, which finds the same settlements faster when every notice is looked at.
pub fn progress(state: State, id: Str, relay: Str, places: [Place], now: Moment) -> Progress {
  proved require every place in places {
    state.settlements.row(place.id)?.languages == place.languages
  }

  claim every place in places {
    result.settlements.has(place.id) == is_relied_on(state, id, relay, place.id, now)
  }

  claim every place: Text {
    (result.stage is :confirmed and result.settlements.has(place))
      == has_confirmed(state, id, relay, place)
  }

  assignment = state.assignments.get((id, relay)) else panic("the relay was given this notice")
  found = state.relay(relay)
  var progress = Progress {
    relay,
    name: found.listing.name,
    stage: :waiting,
    settlements: Set(),
    reason: none,
  }

  match assignment.answer {
    :confirmed(heard) => {
      progress.stage = :confirmed
      progress.settlements = Set.of(heard.keys())
    }
    :failed(reason) => {
      progress.stage = :failed
      progress.reason = reason
    }
    :struck => progress.stage = :struck
    :pending if state.is_withdrawn(id) => progress.stage = :withdrawn
    :pending if now >= assignment.answer_by => progress.stage = :overdue
    :pending if not state.can_work(relay) => progress.stage = :unable
    :pending => progress.settlements = found.tellable(places)
  }

  progress
}
