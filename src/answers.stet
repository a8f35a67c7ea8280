// A relay confirms a notice, or says that it couldn't relay it. An officer strikes out a false
// confirmation.
import error
import ./dispatch
import ./island { Language, Place, Relay }
import ./notice { Answer, Assignment, Reason }
import ./served { all_stay_served }
import ./state { State }
import ./terms { has_confirmed, is_open, is_relied_on }

// `missed` is any settlements that the relay lists but didn't get to. A relay may confirm again,
// to add to what it has confirmed, but can't take any of that back.
pub fn confirm(
  edit state: State,
  id: Str,
  relay: Str,
  languages: [Language],
  missed: [Text],
  now: Moment,
) {
  claim succeeds
    == (may_answer(old state, id, relay, now)
      and (old state).relays.row(relay) is some(found)
      and (every language in languages {
        found.listing.languages.has(language) and found.approval.languages.has(language)
      })
      and every place in missed {
        found.listing.reaches.has(place) and not has_confirmed(old state, id, relay, place)
      })

  claim if fails { identical(state, old state) }

  // The relay isn't counted as having told a settlement that it says it missed.
  claim if succeeds {
    every place in missed { not has_confirmed(state, id, relay, place) }
  }

  // It adds each settlement that heard the notice, and no other.
  claim if succeeds {
    every place: Text {
      has_confirmed(state, id, relay, place)
        == (has_confirmed(old state, id, relay, place)
          or hears(old state, id, relay, place, languages, missed))
    }
  }

  claim if all_stay_served(old state, now) { all_stay_served(state, now) }

  speaker = approved_relay(state, relay)
  var assignment = answerable_assignment(state, id, relay, now)
  error.check(
    languages.all(language => speaker.speaks(language)),
    "each language has to be one that the relay lists and is approved for",
    code: "unlisted_language",
  )
  error.check(
    missed.all(place => speaker.listing.reaches.has(place)),
    "each missed settlement has to be one that the relay lists",
    code: "unlisted_settlement",
  )
  check_untold(state, id, relay, missed)

  assignment.answer = :confirmed(hearers(state, id, relay, assignment.answer, languages, missed))
  state.assignments.put((id, relay), assignment)
  dispatch.review(edit state, id, now)
  proof served.others_stay_served(old state, state, now)
}

// Refuses to let a relay miss what it has confirmed. There's no telling whether that's a
// correction, or a second round that skipped the place.
pub fn check_untold(state: State, id: Str, relay: Str, missed: [Text]) {
  claim succeeds == every place in missed { not has_confirmed(state, id, relay, place) }

  given = state.assignments.get((id, relay)) else return
  told = missed.first_where(place => given.answer.has_reached(place)) else return

  // It's the id of a saved settlement, so it's safe in a reply and in the log.
  message = error.any_text(
    "the relay has already confirmed {told}, so leave it out of missed, or have an officer strike the confirmation if it was wrong"
  )
  fail error.conflict(message, code: "already_told")
}

// The relay is approved and has been given the notice, which is still open, and it hasn't been
// struck.
spec fn may_answer(state: State, id: Str, relay: Str, now: Moment) -> Bool {
  state.relays.row(relay)?.standing is some(:approved)
    and state.assignments.row((id, relay)) is some(given)
    and given.answer is not :struck
    and is_open(state.notices.row(id), now)
}

// The place is in the audience, the relay is approved for it and got to it, and it uses a language
// that was spoken.
spec fn hears(
  state: State,
  id: Str,
  relay: Str,
  place: Str,
  spoken: [Language],
  missed: [Text],
) -> Bool {
  settlement = state.settlements.row(place) else return false
  state.notices.row(id)?.audience.has(place) == true
    and state.relays.row(relay)?.listing.reaches.has(place) == true
    and state.relays.row(relay)?.approval.reaches.has(place) == true
    and not missed.has(place)
    and any language in spoken { settlement.languages.has(language) }
}

// Who has heard the notice from this relay, counting its earlier answer.
fn hearers(
  state: State,
  id: Str,
  relay: Str,
  earlier: Answer,
  spoken: [Language],
  missed: [Text],
) -> Map<Text, Text> {
  proved require state.relays.row(relay) is some(found)
    and every language in spoken { found.speaks(language) }

  claim every place: Text {
    result.has(place)
      == (earlier.has_reached(place) or hears(state, id, relay, place, spoken, missed))
  }

  claim if earlier is :confirmed(heard) {
    every place, language in heard { result.get(place) == language }
  }

  claim every place, language in result {
    earlier.has_reached(place)
      or (state.notices.row(id)?.audience.has(place) == true
        and state.relays.row(relay) is some(found)
        and state.can_reach(found, place, language)
        and spoken.any(used => used == language)
        and not missed.has(place))
  }

  speaker = state.relay(relay)
  places = state.places(state.notice(id).audience_list())
  visited = places.filter(place => speaker.covers(place.id) and not missed.has(place.id))
  add_hearers(earlier.heard(), visited, spoken)
}

// Adds each visited place that uses one of the languages that were spoken.
fn add_hearers(earlier: Map<Text, Text>, visited: [Place], spoken: [Language]) -> Map<Text, Text> {
  claim every id, language in earlier { result.get(id) == language }
  claim every place in visited {
    if spoken.any(language => place.languages.has(language)) { result.has(place.id) }
  }

  claim every id, language in result {
    earlier.has(id) or any place in visited, used in spoken {
      place.id == id and used == language and place.languages.has(used)
    }
  }

  var heard = copy earlier
  for place in visited {
    language = spoken.first_where(language => place.languages.has(language)) else continue
    if not heard.has(place.id) { heard.put(place.id, language) }
  }

  heard
}

pub fn report_failure(edit state: State, id: Str, relay: Str, reason: Reason, now: Moment) {
  claim succeeds
    == (may_answer(old state, id, relay, now)
      and (old state).assignments.row((id, relay))?.answer is not some(:confirmed(_)))
  claim if succeeds {
    state.assignments.row((id, relay))?.answer is some(:failed(_))
  }

  claim if all_stay_served(old state, now) { all_stay_served(state, now) }

  _ = approved_relay(state, relay)
  var assignment = answerable_assignment(state, id, relay, now)
  if assignment.answer is :confirmed(_) {
    fail error.conflict("the relay has already confirmed this notice", code: "already_confirmed")
  }

  assignment.answer = :failed(reason)
  state.assignments.put((id, relay), assignment)
  dispatch.review(edit state, id, now)
  proof served.others_stay_served(old state, state, now)
}

// The relay needn't still be approved, since one that has lied may well have been suspended.
pub fn strike(edit state: State, id: Str, relay: Str, now: Moment) {
  claim succeeds
    == ((old state).assignments.row((id, relay))?.answer is some(:confirmed(_))
      and is_open((old state).notices.row(id), now))
  claim if succeeds { state.assignments.row((id, relay))?.answer is some(:struck) }

  // The relay counts for no settlement, and every other confirmation stands.
  claim if succeeds {
    every place: Text { not is_relied_on(state, id, relay, place, now) }
  }

  claim every key: (Text, Text), place: Text {
    if key.0 != id or key.1 != relay {
      has_confirmed(state, key.0, key.1, place) == has_confirmed(old state, key.0, key.1, place)
    }
  }

  claim if all_stay_served(old state, now) { all_stay_served(state, now) }

  var assignment = open_assignment(state, id, relay, now)
  if assignment.answer is not :confirmed(_) {
    fail error.conflict("the relay has no confirmation to strike", code: "not_confirmed")
  }

  assignment.answer = :struck
  state.assignments.put((id, relay), assignment)
  dispatch.review(edit state, id, now)
  proof served.others_stay_served(old state, state, now)
}

pub fn approved_relay(state: State, relay_id: Str) -> Relay {
  if state.relays.get(relay_id) is some(relay) and relay.standing is :approved { return relay }

  fail error.forbidden("only an approved relay has an inbox", code: "not_approved")
}

fn answerable_assignment(state: State, id: Str, relay: Str, now: Moment) -> Assignment {
  assignment = open_assignment(state, id, relay, now)
  if assignment.answer is :struck {
    fail error.conflict("an officer has struck out the relay's confirmation", code: "struck")
  }

  assignment
}

// A notice that wasn't given to this relay gets 404, as if it didn't exist.
fn open_assignment(state: State, id: Str, relay: Str, now: Moment) -> Assignment {
  assignment = error.found(state.assignments.get((id, relay)))
  state.notice(id).check_open(now)
  assignment
}
