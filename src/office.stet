// An officer posts a notice, withdraws or escalates it, or chooses a relay for it. Strikes are in
// src/answers.stet, with the confirmations that they undo.
import error
import server/saved_state { Tx }
import ./cover { Offer }
import ./dispatch
import ./notice { Assignment, Notice }
import ./served { all_stay_served }
import ./state { State, officer_role }
import ./terms {
  can_be_chosen, can_tell, has_true_priorities, is_open, is_relied_on, is_waiting_ahead,
}

pub fn post(edit state: State, id: Str, notice: Notice, now: Moment) {
  claim if all_stay_served(old state, now) { all_stay_served(state, now) }

  state.notices.insert(id, notice)
  dispatch.review(edit state, id, now)
  proof served.others_stay_served(old state, state, now)
}

pub fn withdraw(edit state: State, id: Str, now: Moment) {
  claim succeeds == is_open((old state).notices.row(id), now)
  claim every moment: Moment {
    if all_stay_served(old state, moment) { all_stay_served(state, moment) }
  } by {
    served.others_stay_served(old state, state, moment)
  }

  notice = error.found(state.notices.get(id))
  notice.check_open(now)
  state.notices.put(id, Notice { ..notice, is_withdrawn: true })
  state.reviews.remove(id)
}

// Makes an open routine notice urgent. The relays that have it keep it, with less time to answer.
pub fn escalate(edit state: State, id: Str, now: Moment) {
  claim succeeds
    == ((old state).notices.row(id) is some(was) and not was.is_urgent and is_open(was, now))

  claim if succeeds and (old state).notices.row(id) is some(was) {
    identical(state.notices.row(id), some(Notice { ..was, is_urgent: true }))
  }

  // Every answer stays, and only a relay that hasn't answered this notice has its time cut.
  claim if succeeds and state.notices.row(id) is some(urgent) {
    every key: (Text, Text) {
      if (old state).assignments.row(key) is some(was) {
        is_asked = key.0 == id and was.answer is :pending
        state.assignments.row(key) is some(given)
          and identical(given.answer, was.answer)
          and given.answer_by
            == if is_asked { min(was.answer_by, urgent.answer_by(now)) } else { was.answer_by }
      }
    }
  }

  claim if all_stay_served(old state, now) { all_stay_served(state, now) }

  var notice = error.found(state.notices.get(id))
  notice.check_open(now)
  if notice.is_urgent {
    fail error.conflict("the notice is already urgent", code: "already_urgent")
  }

  notice.is_urgent = true
  state.notices.put(id, notice)
  hurry(edit state, id, notice.answer_by(now))
  dispatch.review(edit state, id, now)
  proof served.others_stay_served(old state, state, now)
}

// Each relay that hasn't answered the notice has until `answer_by` at the latest.
fn hurry(edit state: State, id: Str, answer_by: Moment) {
  claim identical(state, State { ..old state, assignments: state.assignments })
  claim every key: (Text, Text) {
    if key.0 == id {
      is_cut((old state).assignments.row(key), state.assignments.row(key), answer_by)
    } else {
      identical(state.assignments.row(key), (old state).assignments.row(key))
    }
  }

  relays = state.relays_given(id)
  for done, relay in relays {
    invariant every key: (Text, Text) {
      if key.0 == id and relays[..done].has(key.1) {
        is_cut((old state).assignments.row(key), state.assignments.row(key), answer_by)
      } else {
        identical(state.assignments.row(key), (old state).assignments.row(key))
      }
    }

    _ = state.assignments.update((id, relay), given => {
      if given.answer is :pending { given.answer_by = min(given.answer_by, answer_by) }
    })
  }
}

// The assignment is as it was, except that if it has no answer, it's due by `answer_by`.
spec fn is_cut(earlier: Assignment?, later: Assignment?, answer_by: Moment) -> Bool {
  was = earlier else return later is none
  due = if was.answer is :pending { min(was.answer_by, answer_by) } else { was.answer_by }
  identical(later, some(Assignment { ..was, answer_by: due }))
}

// Gives the notice to a relay that an officer has chosen, whether or not any settlement needs it.
pub fn ask(edit state: State, id: Str, relay: Str, tx: Tx) {
  proved require tx.role >= officer_role

  claim if succeeds { can_be_chosen(old state, id, relay, tx.now) }

  // The choice stands, unless a more pressing notice is short and some relay could help it.
  claim if can_be_chosen(old state, id, relay, tx.now)
      and terms.has_date(tx.now)
      and has_true_priorities(old state) {
    succeeds or any other: Text { is_waiting_ahead(old state, other, id, tx.now) }
  }

  // The relay has a picked one's time to answer, and counts as cover wherever it can tell.
  claim if succeeds and state.notices.row(id) is some(notice) {
    state.assignments.row((id, relay)) is some(given)
      and given.answer is :pending
      and given.answer_by == notice.answer_by(tx.now)
      and every place: Text {
        is_relied_on(state, id, relay, place, tx.now) == can_tell(state, relay, place)
      }
  }

  // No relay loses a notice, or has its answer or its time to answer changed.
  claim every key: (Text, Text) {
    if (old state).assignments.row(key) is some(was) {
      identical(state.assignments.row(key), some(was))
    }
  }

  claim if fails {
    identical(state, State { ..old state, reviews: state.reviews })
  }

  claim if all_stay_served(old state, tx.now) { all_stay_served(state, tx.now) }

  now = tx.now
  notice = error.found(state.notices.get(id))
  offer = chosen_offer(state, id, notice, relay, now)

  // Any edit of the island makes every review due. That alone mustn't stand in the officer's way.
  if not dispatch.leaves_room(state, notice, [offer], now) {
    dispatch.finish_needless_reviews(edit state, now)
  }

  if not dispatch.leaves_room(state, notice, [offer], now) {
    fail error.conflict(
      "more pressing notices may need the relay's places, so try again shortly",
      code: "more_pressing",
    )
  }

  // One more relay can't leave a settlement short, so the notice's next review stays as planned.
  spec cleared = state
  dispatch.assign(edit state, id, notice, [offer], now)
  proof served.others_stay_served(cleared, state, now)
}

// What the relay could do for the notice. If it can't be given it, this fails and says why.
fn chosen_offer(state: State, id: Str, notice: Notice, relay: Str, now: Moment) -> Offer {
  proved require state.notices.row(id) is some(saved) and identical(saved, notice)

  claim succeeds == can_be_chosen(state, id, relay, now)
  claim if succeeds { result.relay == relay }

  found = error.found(state.relays.get(relay))
  notice.check_open(now)
  if state.assignments.has((id, relay)) {
    fail error.conflict("the relay has already had the notice", code: "already_asked")
  }

  if found.standing is not :approved {
    fail error.conflict("the relay is suspended, or isn't yet approved", code: "not_approved")
  }

  settlements = found.tellable(state.places(notice.audience_list()))
  if settlements.is_empty() {
    fail error.conflict(
      "the relay can tell none of the audience, with the settlements and languages approved for it",
      code: "cannot_tell",
    )
  }

  if not found.listing.is_available { fail error.conflict("the relay is paused", code: "paused") }
  if not state.can_work(relay) {
    fail error.conflict("the relay has no power", code: "no_power")
  }

  if state.room_for(relay, is_urgent: true, now) <= 0 {
    fail error.conflict("the relay has no daily capacity left", code: "full")
  }

  if state.room_for(relay, notice.is_urgent, now) <= 0 {
    fail error.conflict("the relay's last places are kept for urgent notices", code: "reserved")
  }

  Offer { relay, settlements }
}
