// The stored data, and the rules that every change to it has to follow.
import time
import server/saved_state { Tx }
import server/store
import ./island { Place, Relay, Reserve, Scope, Settlement, Standing, UtcOffset }
import ./notice { Assignment, Notice }
import ./served { all_stay_served }
import ./terms

pub const officer_role = 1
pub const chief_role = 2  // an officer who appoints the others

pub data RelayIndexes { standing: store.Index<Text> }

pub RelayIndexes is store.Indexes<Text, Relay> {
  fn add_keys(edit self, _id: Text, relay: Relay) { @standing.add(relay.standing.name) }
}

// The withdrawn notices, by deadline. They have no reviews, so this is how inboxes find them.
pub data NoticeIndexes { withdrawn: store.Index<Moment> }

pub NoticeIndexes is store.Indexes<Text, Notice> {
  fn add_keys(edit self, _id: Text, notice: Notice) {
    if notice.is_withdrawn { @withdrawn.add(notice.deadline) }
  }
}

// A notice can be posted while fewer than this many are open. The last 100 places are kept for
// urgent ones, so that routine notices can't keep those out.
fn max_open_notices(is_urgent: Bool) -> Int {
  if is_urgent { 600 } else { 500 }
}

// When an open notice is next checked for gaps, and what decides its turn.
pub data Review { at: Moment, is_urgent: Bool, deadline: Moment }

pub fn Review.of(notice: Notice, at: Moment) -> Review {
  Review { at, is_urgent: notice.is_urgent, deadline: notice.deadline }
}

// Priority goes by this, so that urgent notices come first, and then by the nearest deadline.
pub fn rank(is_urgent: Bool) -> Int {
  if is_urgent { 0 } else { 1 }
}

pub data ReviewIndexes { due: store.Due, priority: store.Index<(Int, Moment)> }

pub ReviewIndexes is store.Indexes<Text, Review> {
  fn add_keys(edit self, _id: Text, review: Review) {
    @due.add(review.at)
    @priority.add((rank(review.is_urgent), review.deadline))
  }
}

// Notices that were given under another date, but count on `day` because the clock was set to it.
pub data Carryover { day: time.Date, count: Size }

pub type State {
  pub utc_offset_minutes: UtcOffset = 0,
  pub reserve: Reserve = Reserve { places: 0 },
  pub settlements: store.Table<Text, Settlement> = store.Table(),

  // A relay's id is that of the member who speaks for it, so two relays are two accounts.
  pub relays: store.Table<Text, Relay, store.InMemory, RelayIndexes> = store.Table(),
  pub notices: store.Table<Text, Notice, store.InMemory, NoticeIndexes> = store.Table(),
  pub reviews: store.Table<Text, Review, store.InMemory, ReviewIndexes> = store.Table(),

  // The key is the notice and the relay, so a relay can't be counted twice for one notice.
  pub assignments: store.Table<(Text, Text), Assignment> = store.Table(),

  // When each assignment was made, by relay, day and notice.
  pub workloads: store.Table<(Text, time.Date, Text), Moment> = store.Table(),
  pub carryovers: store.Table<Text, Carryover> = store.Table(),  // by relay
}

pub State is store.Tables

pub const database = saved_state.Database<State>.new()

pub fn State.relay(self, id: Str) -> Relay {
  @relays.get(id) else panic("relays are never removed")
}

pub fn State.notice(self, id: Str) -> Notice {
  @notices.get(id) else panic("notices are never removed")
}

pub fn State.is_withdrawn(self, id: Str) -> Bool {
  @notices.read(id, notice => notice.is_withdrawn) == true
}

pub fn State.is_review_due(self, id: Str, now: Moment) -> Bool {
  @reviews.get(id) is some(review) and review.at <= now
}

pub fn State.places(self, ids: [Text]) -> List<Place> {
  claim every id in ids {
    any place in result { place.id == id }
  }

  claim every place in result {
    ids.has(place.id) and @settlements.row(place.id)?.languages == place.languages
  }

  ids.map(id => {
    settlement = @settlements.get(id) else panic("settlements are never removed")
    Place { id, languages: settlement.languages }
  })
}

pub fn State.approved_relays(self) -> List<Text> {
  claim every relay: Text {
    if terms.is_working(self, relay) { result.has(relay) }
  }

  @relays.all_with_key(it => it.standing, Standing.approved.name).keys()
}

// Picking asks this of every relay, so it reads the row in place. `get` would copy its settlements.
pub fn State.can_work(self, relay_id: Str) -> Bool {
  @relays.read(relay_id, relay => {
    Relay { listing, standing, .. } = relay
    has_power = @settlements.get(listing.based_in)?.has_power == true
    standing is :approved and listing.is_available and (has_power or not listing.needs_electricity)
  }) == true
}

// The ids of the places that the relay can tell. This reads the row in place too.
pub fn State.told_by(self, relay_id: Str, places: [Place]) -> Set<Text> {
  proved require every place in places { @settlements.row(place.id)?.languages == place.languages }

  claim every id: Text {
    result.has(id) == (places.any(place => place.id == id) and terms.can_tell(self, relay_id, id))
  }

  @relays.read(relay_id, relay => relay.tells(places)) else panic("relays are never removed")
}

// Whether the relay lists the settlement and the language, is approved for both, and the language
// is used there. Only the rules call this, so they'd notice a mistake in the code that they check.
pub fn State.can_reach(self, relay: Relay, place: Str, language: Str) -> Bool {
  relay.listing.reaches.has(place)
    and relay.approval.reaches.has(place)
    and relay.approval.languages.has(language)
    and @settlements.read(place, found => found.languages.any(used => used == language)) == true
    and relay.listing.languages.any(listed => listed == language)
}

// Whether the relay can reach any of the notice's audience.
fn State.can_help(self, relay_id: Str, notice: Notice) -> Bool {
  claim result == any place in notice.audience { terms.can_tell(self, relay_id, place) }

  relay = @relays.get(relay_id) else return false
  relay.listing.reaches.any(place => {
    notice.audience.has(place)
      and relay.listing.languages.any(language => @can_reach(relay, place, language))
  })
}

pub fn State.today(self, now: Moment) -> time.Date {
  claim if terms.has_date(now) {
    0 <= terms.on_clock(self, now) - result.start_of_day().micros() < terms.micros_per_day
  }

  time.date(now + 1m * @utc_offset_minutes)
}

pub fn State.next_midnight(self, now: Moment) -> Moment {
  claim every later: Moment {
    if now <= later < result { @today(later) == @today(now) }
  }

  claim if terms.has_date(now) {
    now < result <= now + 24h and terms.on_clock(self, result) % terms.micros_per_day == 0
  }

  @today(now).start_of_day() + 24h - 1m * @utc_offset_minutes
}

// When today's reserves are released, whether or not that time has passed.
pub fn State.release_time(self, now: Moment) -> Moment? {
  claim terms.is_released(self, now) == (result is some(release) and release <= now)

  at = try @reserve.release_at
  @today(now).start_of_day() + 1m * (60 * at.hour + at.minute - @utc_offset_minutes)
}

// The relay's reserve that's now in force.
pub fn State.reserve_of(self, relay: Relay, now: Moment) -> Int {
  is_released = @release_time(now) is some(release) and release <= now
  if is_released { 0 } else { relay.reserve(@reserve.places) }
}

pub fn State.given_today(self, relay_id: Str, now: Moment) -> Int {
  @given_on(relay_id, @today(now))
}

pub fn State.given_on(self, relay_id: Str, day: time.Date) -> Int {
  claim result == terms.load(self, relay_id, day)

  carried = if @carryovers.get(relay_id) is some(found) and found.day == day {
    found.count
  } else {
    0
  }

  @workloads.count_under((relay_id, day)) + carried
}

// How many more urgent notices the relay can be given now, or how many routine ones. It's negative
// if the relay's capacity was lowered, or its reserve raised, past what it had already been given.
pub fn State.room_for(self, relay_id: Str, is_urgent: Bool, now: Moment) -> Int {
  claim result == terms.room_for(self, relay_id, is_urgent, now)

  places = @relays.read(relay_id, relay => {
    relay.listing.daily_capacity - if is_urgent { 0 } else { @reserve_of(relay, now) }
  }) else panic("relays are never removed")

  places - @given_today(relay_id, now)
}

// How many more pressing notices are due for a review, and so may yet need any relay's capacity.
pub fn State.rivals_of(self, notice: Notice, now: Moment) -> Size {
  claim result == terms.rivals(self, notice, now)

  @reviews.all().to_list().count(((_, other)) => {
    is_more_pressing = if other.is_urgent == notice.is_urgent {
      other.deadline < notice.deadline
    } else {
      other.is_urgent
    }

    other.at <= now and is_more_pressing
  })
}

pub fn State.relays_given(self, notice_id: Str) -> List<Text> {
  claim every relay: Text {
    result.has(relay) == (@assignments.row((notice_id, relay)) is not none)
  }

  claim every i in 0..result.size, j in 0..i { result[i] != result[j] }

  @assignments.keys_in(:under(notice_id)).map(key => key.1)
}

pub State is saved_state.Stored {
  keeps_members = true

  fn rules(before: State, after: State, edit tx: Tx) {
    State {
      utc_offset_minutes,
      reserve,
      settlements,
      relays,
      notices,
      reviews,
      assignments,
      workloads,
      carryovers,
    } = after

    is_officer = tx.role >= officer_role

    leaves_clock = utc_offset_minutes == before.utc_offset_minutes
      and carryovers.all_changes(before.carryovers, (_, _, _) => false)
    leaves_office_rows = leaves_clock
      and settlements.all_changes(before.settlements, (_, _, _) => false)
      and notices.all_changes(before.notices, (_, _, _) => false)
    kept_officers = tx.keeps_rule(
      "only an officer changes the clock, the settlements and the notices",
      is_officer or leaves_office_rows,
    )
    proved require kept_officers

    leaves_reserves = reserve == before.reserve
      and relays.all_changes(before.relays, (_, earlier, later) => {
        relay = later else return true
        was = earlier else return relay.own_reserve is none
        relay.own_reserve == was.own_reserve
      })

    kept_reserve_setting =
      tx.keeps_rule("only an officer sets a reserve", is_officer or leaves_reserves)
    proved require kept_reserve_setting

    relays_are_vetted = relays.all_changes(before.relays, (id, earlier, later) => {
      (id == tx.user_id or earlier?.listing == later?.listing)
        and (is_officer or (earlier?.standing else :applied) == (later?.standing else :applied))
    })

    kept_vetting =
      tx.keeps_rule("a relay sets its listing, and an officer its standing", relays_are_vetted)
    proved require kept_vetting

    approvals_are_given = relays.all_changes(before.relays, (_, earlier, later) => {
      relay = later else return true
      relay.approval == (earlier?.approval else Scope {})
        or (is_officer and relay.standing is :approved and relay.approval == relay.listing.scope())
    })

    kept_approvals = tx.keeps_rule(
      "only an officer gives an approval, for what the relay lists at that moment",
      approvals_are_given,
    )
    proved require kept_approvals

    versions_follow = relays.all_changes(before.relays, (_, earlier, later) => {
      (some(was), some(relay)) = (earlier, later) else return true
      if relay.listing.scope() == was.listing.scope() {
        relay.version == was.version
      } else {
        relay.version > was.version
      }
    })

    kept_versions = tx.keeps_rule(
      "a relay's version rises when, and only when, its settlements or languages change",
      versions_follow,
    )
    proved require kept_versions

    records_stay = settlements.all_changes(before.settlements, (_, _, later) => later is not none)
      and relays.all_changes(before.relays, (_, _, later) => later is not none)
      and notices.all_changes(before.notices, (_, earlier, later) => {
        was = earlier else return true
        later == Notice { ..was, is_withdrawn: true }
          or (was.is_open(tx.now) and later == Notice { ..was, is_urgent: true })
      })

    kept_records = tx.keeps_rule(
      "nothing is removed, and a posted notice can only be withdrawn or escalated",
      records_stay,
    )
    proved require kept_records

    all_counted = workloads.all_old_rows(before.workloads, _ => false)
      and assignments.all_changes(before.assignments, ((notice_id, relay_id), earlier, later) => {
        later is not none
          and (earlier is not none or workloads.has((relay_id, after.today(tx.now), notice_id)))
      })

    kept_counting = tx.keeps_rule("an assignment counts for good on the day it's made", all_counted)
    proved require kept_counting

    within_capacity = workloads.all_changes(before.workloads, ((id, day, _), _, _) => {
      relays.get(id) is some(relay) and after.given_on(id, day) <= relay.listing.daily_capacity
    })

    kept_capacity = tx.keeps_rule("no relay is given more than its daily capacity", within_capacity)
    proved require kept_capacity

    counts_stand = leaves_clock
      or relays.all()
        .keys()
        .all(id => after.given_today(id, tx.now) >= before.given_today(id, tx.now))

    kept_counts = tx.keeps_rule("setting the clock gives no capacity back", counts_stand)
    proved require kept_counts

    reserves_stand = assignments.all_changes(before.assignments, ((notice_id, id), earlier, _) => {
      if earlier is not none or notices.read(notice_id, notice => notice.is_urgent) == true {
        return true
      }

      relay = relays.get(id) else return false
      after.given_today(id, tx.now) + after.reserve_of(relay, tx.now)
        <= relay.listing.daily_capacity
    })

    kept_reserves =
      tx.keeps_rule("no routine notice is given a place that a reserve holds", reserves_stand)
    proved require kept_reserves

    room_is_left = assignments.all_changes(before.assignments, ((notice_id, id), earlier, _) => {
      if earlier is not none { return true }
      notice = notices.get(notice_id) else return false
      relays.has(id)
        and after.rivals_of(notice, tx.now) <= after.room_for(id, notice.is_urgent, tx.now)
    })

    kept_room =
      tx.keeps_rule("no notice takes capacity that a more pressing one may need", room_is_left)
    proved require kept_room

    // This doesn't call `can_work`, so that it would notice a mistake there.
    only_working_relays = assignments.all_changes(before.assignments, ((_, id), earlier, _) => {
      if earlier is not none { return true }
      Relay { listing, standing, .. } = relays.get(id) else return false
      if listing.needs_electricity and settlements.get(listing.based_in)?.has_power != true {
        return false
      }

      standing is :approved and listing.is_available
    })

    kept_working =
      tx.keeps_rule("no notice is given to a relay that can't work", only_working_relays)
    proved require kept_working

    picks_are_approved = assignments.all_changes(
      before.assignments,
      ((notice_id, id), earlier, _) => {
        earlier is not none or notices.read(notice_id, notice => after.can_help(id, notice)) == true
      },
    )

    kept_picks = tx.keeps_rule(
      "a relay is picked only for a settlement and a language that it's approved for",
      picks_are_approved,
    )
    proved require kept_picks

    own_answers = assignments.all_changes(before.assignments, ((notice_id, id), earlier, later) => {
      was = earlier else return later?.answer is some(:pending)
      if is_hurried(before, after, notice_id, earlier, later) { return true }
      (id == tx.user_id or later?.answer is some(:struck)) and later?.answer_by == was.answer_by
    })

    kept_answers = tx.keeps_rule(
      "only a relay answers for itself, and it can't give itself more time",
      own_answers,
    )
    proved require kept_answers

    strikes_stand = assignments.all_changes(before.assignments, (_, earlier, later) => {
      is_struck = later?.answer is some(:struck)
      if earlier?.answer is some(:struck) { return is_struck }
      not is_struck or (is_officer and earlier?.answer is some(:confirmed(_)))
    })

    kept_strikes =
      tx.keeps_rule("only an officer strikes, only a confirmation, and for good", strikes_stand)
    proved require kept_strikes

    in_time = assignments.all_changes(before.assignments, ((notice_id, id), earlier, later) => {
      notice = notices.get(notice_id) else return false
      not notice.is_withdrawn
        and tx.now < notice.deadline
        and (relays.get(id)?.standing is some(:approved)
          or later?.answer is some(:struck)
          or is_hurried(before, after, notice_id, earlier, later))
    })

    kept_time = tx.keeps_rule(
      "only an approved relay is asked or answers, and only while the notice is open",
      in_time,
    )
    proved require kept_time

    truly_heard = assignments.all_changes(before.assignments, ((notice_id, id), earlier, later) => {
      (some(was), some(given)) = (earlier, later) else return true
      :confirmed(heard) = given.answer else return true
      if was == given { return true }
      (some(notice), some(relay)) = (notices.get(notice_id), relays.get(id)) else return false
      heard.entry_list().all(entry => {
        was.answer.has_reached(entry.key)
          or (notice.audience.has(entry.key) and after.can_reach(relay, entry.key, entry.value))
      })
    })

    kept_hearing = tx.keeps_rule(
      "a relay reaches only what it's approved for of the audience, in a language used there",
      truly_heard,
    )
    proved require kept_hearing

    confirmations_stand = assignments.all_changes(before.assignments, (_, earlier, later) => {
      (some(was), some(given)) = (earlier, later) else return true
      :confirmed(had_heard) = was.answer else return true
      :confirmed(heard) = given.answer else return given.answer is :struck
      had_heard.entry_list().all(entry => heard.get(entry.key) == entry.value)
    })

    kept_confirmations =
      tx.keeps_rule("a confirmation can only be added to, or struck", confirmations_stand)
    proved require kept_confirmations

    // Inboxes and the background job find an open notice by its review.
    all_planned = notices.all_changes(before.notices, (id, _, _) => after.is_planned(id, tx.now))
      and reviews.all_changes(
        before.reviews,
        (id, _, _) => after.is_planned(id, tx.now) or not before.is_planned(id, tx.now),
      )

    kept_planning = tx.keeps_rule("every open notice has a review planned", all_planned)
    proved require kept_planning

    after.guard_quotas(before, edit tx)

    // These would be too slow to check on each change, so they're only proved.
    if not tx.skips_proof {
      // No settlement is left short while a relay that could cover it hasn't been asked.
      proved require if all_stay_served(before, tx.now) { all_stay_served(after, tx.now) }

      // `room_is_left` counts the rivals that are still due, so none may be put off to make room.
      proved require terms.passes_over_none(before, after, tx.now)
    }
  }
}

// The change escalates the notice, and all it does to the assignment is cut the time to answer.
fn is_hurried(
  before: State,
  after: State,
  notice_id: Str,
  earlier: Assignment?,
  later: Assignment?,
) -> Bool {
  (some(was), some(given)) = (earlier, later) else return false
  was.answer is :pending
    and given.answer is :pending
    and given.answer_by < was.answer_by
    and before.notices.read(notice_id, notice => notice.is_urgent) == false
    and after.notices.read(notice_id, notice => notice.is_urgent) == true
}

// The notice has a review by its deadline, with its own priority, or else it has closed.
fn State.is_planned(self, id: Str, now: Moment) -> Bool {
  notice = @notices.get(id) else return not @reviews.has(id)
  review = @reviews.get(id) else return notice.is_withdrawn or notice.deadline <= now
  not notice.is_withdrawn
    and review.at <= notice.deadline
    and review.deadline == notice.deadline
    and review.is_urgent == notice.is_urgent
}

fn State.guard_quotas(self, before: State, edit tx: Tx) {
  tx.guard_rule(
    "settlements are within their quota",
    @settlements.size() <= island.max_settlements,
    message: "There are too many settlements.",
  )
  tx.guard_rule(
    "approved relays are within their quota",
    @relays.count_by(it => it.standing, Standing.approved.name) <= island.max_approved_relays,
    message: "There are too many approved relays.",
  )
  tx.guard_rule(
    "open notices are within their quota",
    @notices.all_changes(before.notices, (_, earlier, later) => {
      (none, some(posted)) = (earlier, later) else return true
      @reviews.size() <= max_open_notices(posted.is_urgent)
    }),
    message: "There are too many open notices.",
  )
}
