// The background job, which does the reviews that are due, the most pressing first.
import ./dispatch { all_due_are_in_need, is_reviewed }
import ./picking { pick }
import ./served { all_stay_served }
import ./state { State }
import ./terms { has_true_priorities, is_due, is_more_pressing, is_served, rivals }

// Serves the most pressing notice that a relay could help. The library runs a step for each review
// that's due, by time and not by priority, so `woken_by` doesn't decide which notice that is.
pub fn step(edit state: State, woken_by: Str, now: Moment) {
  claim if all_stay_served(old state, now) { all_stay_served(state, now) }
  claim terms.passes_over_none(old state, state, now)

  // No step is wasted: it finishes the review that woke it, or else serves a notice that was short.
  // That takes a relay that the notice hasn't had, so it can't go on for ever, however the island
  // changes.
  claim if terms.has_date(now) and has_true_priorities(old state) and is_due(state, woken_by, now) {
    any other: Text {
      is_served(state, other, now) and not is_served(old state, other, now)
    }
  }

  // The library saves a step only if it changes this row's time. An earlier time keeps it due.
  _ = state.reviews.update(woken_by, planned => { planned.at -= 1ms })
  proof served.others_stay_served(old state, state, now)
  prove every other: Text {
    is_served(state, other, now) == is_served(old state, other, now)
  }

  if serve_most_pressing(edit state, now) is not none { return }

  // This is all one change, or an edit of the island could make the rivals due again partway.
  dispatch.finish_needless_reviews(edit state, now)
  _ = serve_most_pressing(edit state, now)
}

// Gives relays to the most pressing notice that's due, and returns its id. If no relay can help
// that one, this changes nothing.
fn serve_most_pressing(edit state: State, now: Moment) -> Text? {
  claim if all_stay_served(old state, now) { all_stay_served(state, now) }
  claim match result {
    some(id) => is_reviewed(old state, state, id, now)
      and is_served(state, id, now)
      and not is_served(old state, id, now)
    none => identical(state, old state)
  }

  claim if result is none and has_true_priorities(state) and all_due_are_in_need(state, now) {
    every id: Text { not is_due(state, id, now) }
  }

  id = try most_pressing_due(state, now)
  notice = state.notice(id)
  if not notice.is_open(now) { return none }
  picked = pick(state, id, notice, now)
  if picked.is_empty() or not dispatch.serve_if_room(edit state, id, notice, picked, now) {
    return none
  }

  proof served.others_stay_served(old state, state, now)
  id
}

fn most_pressing_due(state: State, now: Moment) -> Text? {
  claim match result {
    some(id) => is_due(state, id, now)
      and if has_true_priorities(state) and state.notices.row(id) is some(notice) {
        rivals(state, notice, now) == 0
      }
    none => every id: Text { not is_due(state, id, now) }
  }

  ids = state.reviews.all_by(it => it.priority).keys()
  prove every id: Text { ids.has(id) == (state.reviews.row(id) is not none) }
  prove every i in 0..ids.size, j in i..ids.size { not outranks(state, ids[j], ids[i]) }

  first = try ids.first_where(id => state.is_review_due(id, now))
  prove every other: Text {
    if is_due(state, other, now) { not outranks(state, other, first) }
  }

  first
}

spec fn outranks(state: State, id: Str, other_id: Str) -> Bool {
  (some(one), some(other)) = (state.reviews.row(id), state.reviews.row(other_id)) else return false
  is_more_pressing((one.is_urgent, one.deadline), (other.is_urgent, other.deadline))
}
