// What every change to the stored data has to keep to, in the order of NOTES.md's rules. Each check
// runs before a change is saved, and its `proved require` shows that no route or job can fail it.
part of state

// Some of NOTES.md's rules are about replies, time or memory, which can't be seen from here:
// - Rule 2 is claimed by `report.on`.
// - Rule 9 rests on the claims of `job.step`, and is tested in src/history.tests.
// - Rule 13 is claimed by `office.ask`, whose changes have to keep rules 8 and 11 like any other.
// - Rule 14 is claimed by `answers.confirm`.
// - Rule 15 is kept by src/memory.stet, and tested by test/full_memory.stet.
pub State is saved_state.Stored {
  keeps_members = true

  fn rules(before: State, after: State, edit tx: Tx) {
    guard_reach(before, after, edit tx)           // rule 1
    guard_capacity(before, after, edit tx)        // rule 3
    guard_reviews(before, after, edit tx)         // rule 4
    guard_working_relays(before, after, edit tx)  // rule 5
    guard_authority(before, after, edit tx)       // rule 6
    guard_confirmations(before, after, edit tx)   // rule 7
    guard_priority(before, after, edit tx)        // rule 8
    guard_approvals(before, after, edit tx)       // rule 10
    guard_reserves(before, after, edit tx)        // rule 11
    guard_escalations(before, after, edit tx)     // rule 12
    guard_records(before, after, edit tx)
    guard_quotas(before, after, edit tx)

    // These would be too slow to check on each change, so they're only proved. They can't move into
    // their guards: only a function with such a line of its own hands the guards' on to the routes.
    if not tx.skips_proof {
      // Rule 4: no settlement is left short while a relay that could cover it hasn't been asked.
      proved require if all_stay_served(before, tx.now) { all_stay_served(after, tx.now) }

      // Rule 8: no notice's review is put off to make room for another notice.
      proved require terms.passes_over_none(before, after, tx.now)
    }
  }
}

// Rule 1, and what rules 7 and 10 say that a confirmation may name.
fn guard_reach(before: State, after: State, edit tx: Tx) {
  truly_heard = tx.keeps_rule(
    "a relay reaches only what it's approved for of the audience, in a language used there",
    all_edited_assignments(before, after, (notice_id, relay_id, was, given) => {
      :confirmed(heard) = given.answer else return true
      if was == given { return true }
      notice = after.notices.get(notice_id) else return false
      relay = after.relays.get(relay_id) else return false
      heard.entry_list().all(entry => {
        was.answer.has_reached(entry.key)
          or (notice.audience.has(entry.key) and after.can_reach(relay, entry.key, entry.value))
      })
    }),
  )
  proved require truly_heard
}

// Rule 3.
fn guard_capacity(before: State, after: State, edit tx: Tx) {
  all_counted = tx.keeps_rule(
    "an assignment counts for good on the day it's made",
    after.workloads.all_old_rows(before.workloads, _ => false)
      and all_new_assignments(before, after, (notice_id, relay_id) => {
        after.workloads.has((relay_id, after.today(tx.now), notice_id))
      }),
  )
  proved require all_counted

  within_capacity = tx.keeps_rule(
    "no relay is given more than its daily capacity",
    after.workloads.all_changes(before.workloads, ((id, day, _), _, _) => {
      after.relays.get(id) is some(relay)
        and after.given_on(id, day) <= relay.listing.daily_capacity
    }),
  )
  proved require within_capacity

  clock_keeps_counts = tx.keeps_rule(
    "setting the clock gives no capacity back",
    has_same_clock(before, after)
      or after.relays.all()
        .keys()
        .all(id => after.given_today(id, tx.now) >= before.given_today(id, tx.now)),
  )
  proved require clock_keeps_counts
}

// Rule 4, along with `all_stay_served` above. Inboxes and the job find an open notice by its
// review.
fn guard_reviews(before: State, after: State, edit tx: Tx) {
  all_planned = tx.keeps_rule(
    "every open notice has a review planned",
    after.notices.all_changes(before.notices, (id, _, _) => is_planned(after, id, tx.now))
      and after.reviews.all_changes(before.reviews, (id, _, _) => {
        is_planned(after, id, tx.now) or not is_planned(before, id, tx.now)
      }),
  )
  proved require all_planned
}

// Rule 5. This doesn't call `State.can_work`, so that it would notice a mistake there.
fn guard_working_relays(before: State, after: State, edit tx: Tx) {
  all_working = tx.keeps_rule(
    "no notice is given to a relay that can't work",
    all_new_assignments(before, after, (_, relay_id) => {
      Relay { listing, standing, .. } = after.relays.get(relay_id) else return false
      if listing.needs_electricity and after.settlements.get(listing.based_in)?.has_power != true {
        return false
      }

      standing is :approved and listing.is_available
    }),
  )
  proved require all_working
}

// Rule 6.
fn guard_authority(before: State, after: State, edit tx: Tx) {
  is_officer = tx.role >= officer_role

  officer_edits = tx.keeps_rule(
    "only an officer changes the clock, the settlements and the notices",
    is_officer
      or (has_same_clock(before, after)
        and after.settlements.all_changes(before.settlements, (_, _, _) => false)
        and after.notices.all_changes(before.notices, (_, _, _) => false)),
  )
  proved require officer_edits

  officer_reserves = tx.keeps_rule(
    "only an officer sets a reserve",
    is_officer
      or (after.reserve == before.reserve
        and after.relays.all_changes(before.relays, (_, earlier, later) => {
          relay = later else return true
          was = earlier else return relay.own_reserve is none
          relay.own_reserve == was.own_reserve
        })),
  )
  proved require officer_reserves

  relays_are_vetted = tx.keeps_rule(
    "a relay sets its listing, and an officer its standing",
    after.relays.all_changes(before.relays, (id, earlier, later) => {
      (id == tx.user_id or earlier?.listing == later?.listing)
        and (is_officer or (earlier?.standing else :applied) == (later?.standing else :applied))
    }),
  )
  proved require relays_are_vetted

  own_answers = tx.keeps_rule(
    "only an approved relay answers, for itself, and only an officer strikes",
    after.assignments.all_changes(before.assignments, ((_, relay_id), earlier, later) => {
      given = later else return false
      was = earlier else return given.answer is :pending
      if was.answer is :pending and given.answer is :pending { return true }
      if given.answer is :struck { return is_officer }
      relay_id == tx.user_id and after.relays.get(relay_id)?.standing is some(:approved)
    }),
  )
  proved require own_answers
}

// Rule 7.
fn guard_confirmations(before: State, after: State, edit tx: Tx) {
  confirmations_stand = tx.keeps_rule(
    "a confirmation can only be added to, or struck",
    all_edited_assignments(before, after, (_, _, was, given) => {
      :confirmed(had_heard) = was.answer else return true
      :confirmed(heard) = given.answer else return given.answer is :struck
      had_heard.entry_list().all(entry => heard.get(entry.key) == entry.value)
    }),
  )
  proved require confirmations_stand

  strikes_stand = tx.keeps_rule(
    "only a confirmation is struck, and for good",
    all_edited_assignments(before, after, (_, _, was, given) => {
      is_struck = given.answer is :struck
      if was.answer is :struck { is_struck } else { not is_struck or was.answer is :confirmed(_) }
    }),
  )
  proved require strikes_stand
}

// Rule 8. This counts only the rivals that are still due, so it needs `passes_over_none` above.
fn guard_priority(before: State, after: State, edit tx: Tx) {
  room_is_left = tx.keeps_rule(
    "no notice takes capacity that a more pressing one may need",
    all_new_assignments(before, after, (notice_id, relay_id) => {
      notice = after.notices.get(notice_id) else return false
      after.relays.has(relay_id)
        and after.rivals_of(notice, tx.now) <= after.room_for(relay_id, notice.is_urgent, tx.now)
    }),
  )
  proved require room_is_left
}

// Rule 10.
fn guard_approvals(before: State, after: State, edit tx: Tx) {
  picks_are_approved = tx.keeps_rule(
    "a relay is picked only for a settlement and a language that it's approved for",
    all_new_assignments(before, after, (notice_id, relay_id) => {
      after.notices.read(notice_id, notice => can_reach_audience(after, relay_id, notice)) == true
    }),
  )
  proved require picks_are_approved

  approvals_are_given = tx.keeps_rule(
    "only an officer gives an approval, for what the relay lists at that moment",
    after.relays.all_changes(before.relays, (_, earlier, later) => {
      relay = later else return true
      relay.approval == (earlier?.approval else Scope {})
        or (tx.role >= officer_role
          and relay.standing is :approved
          and relay.approval == relay.listing.scope())
    }),
  )
  proved require approvals_are_given

  versions_follow = tx.keeps_rule(
    "a relay's version rises when, and only when, its settlements or languages change",
    after.relays.all_changes(before.relays, (_, earlier, later) => {
      (some(was), some(relay)) = (earlier, later) else return true
      if relay.listing.scope() == was.listing.scope() {
        relay.version == was.version
      } else {
        relay.version > was.version
      }
    }),
  )
  proved require versions_follow
}

// Rule 11. That no reserve keeps a relay from an urgent notice is part of rule 4's proof.
fn guard_reserves(before: State, after: State, edit tx: Tx) {
  reserves_stay_free = tx.keeps_rule(
    "no routine notice is given a place that a reserve holds",
    all_new_assignments(before, after, (notice_id, relay_id) => {
      if after.notices.read(notice_id, notice => notice.is_urgent) == true { return true }
      relay = after.relays.get(relay_id) else return false
      after.given_today(relay_id, tx.now) + after.reserve_of(relay, tx.now)
        <= relay.listing.daily_capacity
    }),
  )
  proved require reserves_stay_free
}

// Rule 12.
fn guard_escalations(before: State, after: State, edit tx: Tx) {
  notices_stand = tx.keeps_rule(
    "a posted notice can only be withdrawn, or escalated while it's open",
    after.notices.all_changes(before.notices, (_, earlier, later) => {
      was = earlier else return true
      later == Notice { ..was, is_withdrawn: true }
        or (is_open(was, tx.now) and later == Notice { ..was, is_urgent: true })
    }),
  )
  proved require notices_stand

  times_stand = tx.keeps_rule(
    "a time to answer can only be cut, by an escalation, before the relay answers",
    all_edited_assignments(before, after, (notice_id, _, was, given) => {
      if given.answer_by == was.answer_by { return true }
      given.answer_by < was.answer_by
        and before.notices.read(notice_id, notice => notice.is_urgent) == false
        and after.notices.read(notice_id, notice => notice.is_urgent) == true
        and was.answer is :pending
        and given.answer is :pending
    }),
  )
  proved require times_stand
}

fn guard_records(before: State, after: State, edit tx: Tx) {
  records_stay = tx.keeps_rule(
    "no settlement, relay or assignment is removed",
    after.settlements.all_changes(before.settlements, (_, _, later) => later is not none)
      and after.relays.all_changes(before.relays, (_, _, later) => later is not none)
      and after.assignments.all_changes(before.assignments, (_, _, later) => later is not none),
  )
  proved require records_stay

  while_open = tx.keeps_rule(
    "a notice is given out, answered or struck only while it's open",
    after.assignments.all_changes(before.assignments, ((notice_id, _), _, _) => {
      after.notices.read(notice_id, notice => is_open(notice, tx.now)) == true
    }),
  )
  proved require while_open
}

// A fair request can run into a quota, so these aren't proved, and their messages are sent as
// a 409.
fn guard_quotas(before: State, after: State, edit tx: Tx) {
  tx.guard_rule(
    "settlements are within their quota",
    after.settlements.size() <= island.max_settlements,
    message: "There are too many settlements.",
  )
  tx.guard_rule(
    "approved relays are within their quota",
    after.relays.count_by(it => it.standing, Standing.approved.name) <= island.max_approved_relays,
    message: "There are too many approved relays.",
  )
  tx.guard_rule(
    "open notices are within their quota",
    after.notices.all_changes(before.notices, (_, earlier, later) => {
      (none, some(posted)) = (earlier, later) else return true
      after.reviews.size() <= max_open_notices(posted.is_urgent)
    }),
    message: "There are too many open notices.",
  )
}

// A notice can be posted while fewer than this many are open. The last 100 places are kept for
// urgent ones, so that routine notices can't keep those out.
fn max_open_notices(is_urgent: Bool) -> Int {
  if is_urgent { 600 } else { 500 }
}

// `holds` gets the ids of the notice and the relay.
inline fn all_new_assignments(before: State, after: State, holds: fn(Text, Text) -> Bool) -> Bool {
  after.assignments.all_changes(before.assignments, ((notice_id, relay_id), earlier, _) => {
    earlier is not none or holds(notice_id, relay_id)
  })
}

// `holds` gets the same ids, and then the assignment before and after the change.
inline fn all_edited_assignments(
  before: State,
  after: State,
  holds: fn(Text, Text, Assignment, Assignment) -> Bool,
) -> Bool {
  after.assignments.all_changes(before.assignments, ((notice_id, relay_id), earlier, later) => {
    (some(was), some(given)) = (earlier, later) else return true
    holds(notice_id, relay_id, was, given)
  })
}

fn has_same_clock(before: State, after: State) -> Bool {
  after.utc_offset_minutes == before.utc_offset_minutes
    and after.carryovers.all_changes(before.carryovers, (_, _, _) => false)
}

// This doesn't call `Notice.is_open`, so that the rules would notice a mistake there.
fn is_open(notice: Notice, now: Moment) -> Bool {
  not notice.is_withdrawn and now < notice.deadline
}

// The notice has a review by its deadline, with its own priority, or else it has closed.
fn is_planned(state: State, id: Str, now: Moment) -> Bool {
  notice = state.notices.get(id) else return not state.reviews.has(id)
  review = state.reviews.get(id) else return not is_open(notice, now)
  not notice.is_withdrawn
    and review.at <= notice.deadline
    and review.deadline == notice.deadline
    and review.is_urgent == notice.is_urgent
}

// Whether the relay lists the settlement and the language, is approved for both, and the language
// is used there. Only the rules run this, so they'd notice a mistake in the code that they check.
pub fn State.can_reach(self, relay: Relay, place: Str, language: Str) -> Bool {
  relay.listing.reaches.has(place)
    and relay.approval.reaches.has(place)
    and relay.approval.languages.has(language)
    and @settlements.read(place, found => found.languages.any(used => used == language)) == true
    and relay.listing.languages.any(listed => listed == language)
}

fn can_reach_audience(state: State, relay_id: Str, notice: Notice) -> Bool {
  claim result == any place in notice.audience { terms.can_tell(state, relay_id, place) }

  relay = state.relays.get(relay_id) else return false
  relay.listing.reaches.any(place => {
    notice.audience.has(place)
      and relay.listing.languages.any(language => state.can_reach(relay, place, language))
  })
}
