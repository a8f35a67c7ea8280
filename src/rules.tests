// These tests break each rule on purpose. The routes never do, so nothing else
// would notice if a rule were weakened or removed.
import ./island { ClockTime, ReserveSize }
import ./job
import ./notice { Answer }
import ./office
import ./sample { approved, church, island_with, monday_morning, notice_for, radio }
import ./time_zone

// Ann's church takes two notices a day, and has been given "first". Bob's radio has no power.
fn usual_state() -> State {
  var state =
    island_with([("ann", church(["bay", "hill"], daily_capacity: 2)), ("bob", radio(["hill"]))])
  give(edit state, "first", "ann")
  state
}

// Whether the rules let this user make the edit.
fn State.allows(self, user: Str, make_edit: fn(edit State)) -> Bool {
  role = if user == "officer" { officer_role } else { 0 }
  var after = copy self, tx = saved_state.fake_tx(user, monday_morning(), role)
  make_edit(edit after)
  saved_state.run_rules(self, after, edit tx)
  tx.broken_rule is none
}

fn is_allowed(user: Str, make_edit: fn(edit State)) -> Bool {
  usual_state().allows(user, make_edit)
}

fn post(edit state: State, id: Str) {
  notice = notice_for(["bay", "hill", "town"])
  state.reviews.put(id, Review {
    at: monday_morning(),
    is_urgent: false,
    deadline: notice.deadline,
  })

  state.notices.put(id, notice)
}

fn give(edit state: State, id: Str, relay: Str, later_by: Duration = 0s) {
  now = monday_morning() + later_by
  if not state.notices.has(id) { post(edit state, id) }
  state.assignments.put((id, relay), Assignment { answer_by: now + 1h })
  state.workloads.put((relay, time.date(now), id), now)
}

test "only an officer changes the clock, the settlements and the notices" {
  user = each("officer", "ann")
  expect is_allowed(user, state => { state.utc_offset_minutes = 60 }) == (user == "officer")
  expect is_allowed(user, state => {
    _ = state.settlements.update("hill", hill => { hill.has_power = true })
  }) == (user == "officer")

  expect is_allowed(user, state => post(edit state, "second")) == (user == "officer")
}

test "a relay sets its listing, and an officer its standing" {
  user = each("officer", "ann", "bob")
  expect is_allowed(user, state => {
    _ = state.relays.update("ann", ann => { ann.listing.daily_capacity = 5 })
  }) == (user == "ann")

  expect is_allowed(user, state => {
    _ = state.relays.update("ann", ann => { ann.standing = :suspended })
  }) == (user == "officer")
}

test "only an officer gives an approval, for what the relay lists at that moment" {
  user = each("officer", "ann")
  var before = usual_state()
  expect before.relays.update("ann", ann => { ann.listing = church(["town"]) })
  expect before.allows(user, state => state.relays.put("ann", approved(church(["town"]))))
    == (user == "officer")

  fair = approved(church(["town"]))
  wrong = each(
    Relay { ..fair, approval: church(["town", "bay"]).scope() },
    Relay { ..fair, approval: church(["town"], ["en", "kw"]).scope() },
    Relay { ..fair, standing: :suspended },
  )
  expect not before.allows(user, state => state.relays.put("ann", wrong))
  expect not is_allowed("cat", state => state.relays.put("cat", Relay {
    ..fair,
    standing: :applied,
  }))
}

test "a relay's version rises when, and only when, its settlements or languages change" {
  listings = [
    church(["hill", "bay"], ["en", "en"]),
    church(["bay"]),
    church(["bay", "hill"], ["fr"]),
  ]
  (at, rise) = (each(0..3), each(-1, 0, 1))
  expect is_allowed("ann", state => {
    expect state.relays.update("ann", ann => {
      ann.listing = listings[at]
      ann.version += rise
    })
  }) == (rise == if at == 0 { 0 } else { 1 })
}

test "nothing is removed, and a posted notice can only be withdrawn or escalated" {
  var before = usual_state()
  before.relays.put("cat", Relay { listing: church(["bay"]), standing: :applied })
  expect not before.allows("cat", state => state.relays.remove("cat"))
  expect not before.allows("officer", state => state.settlements.remove("town"))
  expect not before.allows("officer", state => {
    state.notices.remove("first")
    state.reviews.remove("first")
  })

  first = before.notice("first")
  edited = each(Notice { ..first, text: "Don't" }, Notice { ..first, audience: Set.of(["bay"]) })
  expect not before.allows("officer", state => state.notices.put("first", edited))

  var withdrawn = copy before
  withdrawn.notices.put("first", Notice { ..first, is_withdrawn: true })
  expect not withdrawn.allows("officer", state => post(edit state, "first"))
}

fn make_urgent(edit state: State, is_urgent: Bool = true) {
  expect state.notices.update("first", notice => { notice.is_urgent = is_urgent })
  expect state.reviews.update("first", review => { review.is_urgent = is_urgent })
}

test "only an officer escalates a notice, only while it's open, and for good" {
  user = each("officer", "ann", "")
  expect is_allowed(user, state => make_urgent(edit state)) == (user == "officer")

  var urgent = usual_state()
  make_urgent(edit urgent)
  expect not urgent.allows(user, state => make_urgent(edit state, false))

  var closed = usual_state()
  closed.reviews.remove("first")
  expect closed.notices.update("first", notice => { notice.deadline = monday_morning() })
  expect not closed.allows(user, state => {
    expect state.notices.update("first", notice => { notice.is_urgent = true })
  })
}

test "only an escalation cuts a relay's time, and it changes no answer" {
  (is_escalated, shift) = (each(true, false), each(-1m, 1m))
  (earlier, later) =
    (each(Answer.pending, Answer.failed("")), each(Answer.pending, Answer.failed("")))
  var before = usual_state()
  answer_first(edit before, earlier)
  expect before.relays.update("ann", ann => { ann.standing = each(Standing.all) })
  expect before.allows("officer", state => {
    make_urgent(edit state, is_escalated)
    answer_first(edit state, later)
    expect state.assignments.update(("first", "ann"), given => { given.answer_by += shift })
  }) == (is_escalated and shift < 0s and earlier is :pending and later is :pending)
}

test "no relay is given more than its daily capacity" {
  expect is_allowed("officer", state => give(edit state, "second", "ann"))
  expect not is_allowed(
    "officer",
    state => for id in ["second", "third"] { give(edit state, id, "ann") },
  )
}

test "only an officer sets a reserve" {
  user = each("officer", "ann", "")
  expect is_allowed(user, state => { state.reserve.places = 1 }) == (user == "officer")
  expect is_allowed(user, state => {
    _ = state.relays.update("ann", ann => { ann.own_reserve = 0 })
  }) == (user == "officer")

  own_reserve: ReserveSize? = each(none, some(0))
  expect is_allowed("cat", state => {
    state.relays.put("cat", Relay { listing: church(["bay"]), own_reserve })
  }) == (own_reserve is none)
}

test "no routine notice is given a place that a reserve holds, but an urgent one may be" {
  (places, is_urgent) = (each(0..3), each(true, false))
  var before = usual_state()
  if each(true, false) {
    before.reserve.places = places
  } else {
    expect before.relays.update("ann", ann => { ann.own_reserve = places })
  }

  before.notices.put("second", notice_for(["bay"], is_urgent))
  expect before.allows("", state => give(edit state, "second", "ann")) == (is_urgent or places == 0)
}

test "a reserve holds nothing from the minute of its release" {
  (hour, minute) = each((0, 0), (9, 0), (9, 1), (23, 59))
  var before = usual_state()
  before.reserve = Reserve { places: 1, release_at: ClockTime { hour, minute } }
  expect before.allows("officer", state => give(edit state, "second", "ann")) == (minute == 0)
}

test "capacity can't be won back by removing, misdating or not counting an assignment" {
  expect not is_allowed("officer", state => state.assignments.remove(("first", "ann")))
  expect not is_allowed("officer", state => give(edit state, "second", "ann", later_by: 24h))
  expect not is_allowed("officer", state => {
    state.workloads.remove(("ann", time.date(monday_morning()), "first"))
  })
}

// It's still Sunday in this time zone.
fn turn_back(edit state: State, count: Size) {
  state.utc_offset_minutes = -720
  state.carryovers.put("ann", Carryover { day: time.date(monday_morning() - 24h), count })
}

test "capacity can't be won back by setting the clock" {
  expect not is_allowed("officer", state => { state.utc_offset_minutes = -720 })
  expect not is_allowed("officer", state => turn_back(edit state, 0))
  expect is_allowed("officer", state => turn_back(edit state, 1))

  count = each(1, 2)
  var before = usual_state()
  turn_back(edit before, count)
  expect not before.allows("officer", state => state.carryovers.remove("ann"))
  expect not before.allows("bob", state => turn_back(edit state, 3))
  expect before.allows("officer", state => give(edit state, "second", "ann", later_by: -24h))
    == (count == 1)
}

test "no notice takes capacity that a more pressing one may need" {
  (is_urgent, sooner_by, is_due) = (each(true, false), each(-1h, 0s, 1h), each(true, false))
  var before = usual_state()
  deadline = before.notice("first").deadline - sooner_by
  at = monday_morning() + if is_due { 0s } else { 1ms }
  before.reviews.put("rival", Review { at, is_urgent, deadline })
  is_rival = is_due and (is_urgent or sooner_by > 0s)
  expect before.allows("officer", state => give(edit state, "second", "ann")) == not is_rival
}

test "no notice is given to a relay that can't work" {
  var before = usual_state()
  has_power = each(true, false)
  before.relays.put("bob", approved(radio(["hill", "bay"])))
  expect before.settlements.update("hill", hill => { hill.has_power = has_power })
  expect before.allows("officer", state => give(edit state, "first", "bob")) == has_power
}

fn answer_first(edit state: State, answer: Answer) {
  expect state.assignments.update(("first", "ann"), given => { given.answer = answer })
}

fn confirm_first(edit state: State, place: Text, language: Text) {
  answer_first(edit state, :confirmed(Map.of_pairs([(place, language)])))
}

test "only a relay answers for itself" {
  user = each("officer", "ann", "bob", "")
  expect is_allowed(user, state => confirm_first(edit state, "bay", "en")) == (user == "ann")
}

test "a relay can't give itself more time" {
  expect not is_allowed("ann", state => {
    expect state.assignments.update(("first", "ann"), given => { given.answer_by += 1h })
  })
}

test "a suspended relay can't answer" {
  var before = usual_state()
  expect before.relays.update("ann", ann => { ann.standing = :suspended })
  expect not before.allows("ann", state => confirm_first(edit state, "bay", "en"))
}

test "a closed notice can't be answered, or given to another relay" {
  var before = usual_state()
  before.relays.put("cat", approved(church(["bay"])))
  expect before.allows("", state => give(edit state, "first", "cat"))

  first = before.notice("first")
  closed =
    each(Notice { ..first, is_withdrawn: true }, Notice { ..first, deadline: monday_morning() })
  before.notices.put("first", closed)
  expect not before.allows("ann", state => confirm_first(edit state, "bay", "en"))
  expect not before.allows("", state => give(edit state, "first", "cat"))
}

test "a relay reaches only what it covers, in a language used there" {
  expect not is_allowed("ann", state => confirm_first(edit state, "town", "en"))
  expect not is_allowed("ann", state => confirm_first(edit state, "hill", "en"))
}

test "a relay is picked for, and reaches, only what it both lists and is approved for" {
  shapes = [church(["town"], ["kw"]), church(["bay"], ["kw"]), church(["town"], ["fr"])]
  (listed, vetted) = (each(0..3), each(0..3))
  var before = usual_state()
  before.relays.put("ann", Relay { ..approved(shapes[vetted]), listing: shapes[listed] })
  is_fair = listed == 0 and vetted == 0
  expect before.allows("officer", state => give(edit state, "second", "ann")) == is_fair
  expect before.allows("ann", state => confirm_first(edit state, "town", "kw")) == is_fair
}

test "a confirmation can't name a settlement outside the audience" {
  var before = usual_state()
  expect before.notices.update("first", notice => { notice.audience = Set.of(["hill", "town"]) })
  expect not before.allows("ann", state => confirm_first(edit state, "bay", "en"))
}

test "a confirmation can be added to, but not shrunk, reworded or taken back" {
  var before = usual_state()
  before.relays.put("ann", approved(church(["bay", "town"], ["en", "kw"])))
  confirm_first(edit before, "town", "en")
  more = Answer.confirmed(Map.of_pairs([("bay", "en"), ("town", "en")]))
  expect before.allows("ann", state => answer_first(edit state, more))

  expect not before.allows("ann", state => confirm_first(edit state, "bay", "en"))
  expect not before.allows("ann", state => confirm_first(edit state, "town", "kw"))
  undone = each(Answer.pending, Answer.failed(""), Answer.confirmed(Map()))
  expect not before.allows("ann", state => answer_first(edit state, undone))
}

test "only an officer strikes, only a confirmation, and only while the notice is open" {
  (user, answer) = (
    each("officer", "ann", "bob", ""),
    each(Answer.pending, Answer.failed(""), Answer.confirmed(Map.of_pairs([("bay", "en")]))),
  )
  var before = usual_state()
  answer_first(edit before, answer)
  expect before.relays.update("ann", ann => { ann.standing = each(Standing.all) })
  expect before.allows(user, state => answer_first(edit state, :struck))
    == (user == "officer" and answer is :confirmed(_))

  expect before.notices.update("first", notice => { notice.deadline = monday_morning() })
  expect not before.allows(user, state => answer_first(edit state, :struck))
}

test "a strike can't be undone, even by a relay who's an officer" {
  var before = usual_state()
  before.relays.put("officer", approved(church(["bay"])))
  before.assignments.put(("first", "officer"), Assignment {
    answer_by: monday_morning(),
    answer: :struck,
  })

  undone = each(Answer.pending, Answer.failed(""), Answer.confirmed(Map.of_pairs([("bay", "en")])))
  expect not before.allows("officer", state => {
    expect state.assignments.update(("first", "officer"), given => { given.answer = undone })
  })
}

test "an open notice can't be posted without a review, or lose it" {
  expect not is_allowed("officer", state => state.notices.put("second", notice_for(["bay"])))
  expect not is_allowed(each("officer", ""), state => state.reviews.remove("first"))

  var closed = usual_state()
  expect closed.notices.update("first", notice => { notice.deadline = monday_morning() })
  expect closed.allows("", state => state.reviews.remove("first"))
}

test "a review comes by its notice's deadline, and has its notice's priority" {
  usual = usual_state().reviews.get("first") else panic("it was posted")
  last = Review { ..usual, at: usual.deadline }
  expect is_allowed("", state => state.reviews.put("first", last))
  expect not is_allowed("", state => state.reviews.put("unposted", usual))

  wrong = each(
    Review { ..usual, at: usual.deadline + 1ms },
    Review { ..usual, is_urgent: true },
    Review { ..usual, deadline: usual.deadline + 1h },
  )
  expect not is_allowed("", state => state.reviews.put("first", wrong))
}

test "a withdrawn notice can't keep its review, which would count toward the quota" {
  is_removed = each(true, false)
  expect is_allowed("officer", state => {
    expect state.notices.update("first", notice => { notice.is_withdrawn = true })
    if is_removed { state.reviews.remove("first") }
  }) == is_removed
}

test "each quota can be filled, but not exceeded" {
  extra = each(0, 1)
  expect is_allowed(
    "officer",
    state => for n in state.settlements.size()..500 + extra {
      state.settlements.put("{n}", Settlement { name: "Cove", languages: ["en"], has_power: true })
    },
  ) == (extra == 0)
  expect is_allowed(
    "officer",
    state => for n in state.reviews.size()..500 + extra { post(edit state, "{n}") },
  ) == (extra == 0)

  var state = State {}, tx = saved_state.fake_tx("officer", monday_morning())
  for n in 0..1_000 + extra { state.relays.put("{n}", approved(church(["bay"]))) }

  guard_quotas(State {}, state, edit tx)
  expect (tx.broken_rule is none) == (extra == 0)
}

test "a withdrawn notice makes room in the quota" {
  var before = usual_state()
  for n in before.reviews.size()..500 { post(edit before, "{n}") }
  expect not before.allows("officer", state => post(edit state, "last"))
  office.withdraw(edit before, "first", monday_morning())
  expect before.allows("officer", state => post(edit state, "last"))
}

test "the quota refuses only a post, and an urgent one only if 600 notices are open" {
  (open, are_urgent) = (each(499, 500, 501, 599, 600), each(true, false))
  now = monday_morning()
  var before = usual_state()
  for n in before.reviews.size()..open {
    office.post(edit before, "{n}", notice_for(["town"], are_urgent), now)
  }

  for (is_urgent, quota) in [(false, 500), (true, 600)] {
    notice = notice_for(["town"], is_urgent)
    expect before.allows("officer", state => office.post(edit state, "last", notice, now))
      == (open < quota)
  }

  expect before.allows("officer", state => make_urgent(edit state))
  expect before.allows("officer", state => office.withdraw(edit state, "first", now))
  expect before.allows("officer", state => time_zone.set_clock(edit state, 60, now))
  expect before.allows("ann", state => confirm_first(edit state, "bay", "en"))
  expect before.allows("", state => job.step(edit state, "first", now))
}
