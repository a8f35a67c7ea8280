// The store drops a change that takes too long, and every other writer waits for it meanwhile. So
// these tests limit the work that's done on the fullest islands, just after an edit has made every
// review due. A test counts its time in calls and loop passes, so it's the same on any machine.
import tasks
import server/saved_state
import ./dispatch
import ./island { Languages, Settlement, SettlementId }
import ./job
import ./notice { Answer, Assignment, Notice }
import ./office
import ./sample { approved, church, monday_morning, notice_for }
import ./state { Review, State, officer_role }

// What has become of the pressing notices. In each case, no relay can help any of them further.
type Plight =
  | no_common_language  // Two relays have each, and none speaks the language of most villages.
  | out_of_reach        // Two relays have each, and none reaches half of the villages.
  | no_capacity         // No relay has any, because they're all full.
  | all_waiting         // Every relay has each.
  | all_failed
  | all_confirmed  // The same, where each relay reaches one village.

const villages: List<SettlementId> = List.filled_by(499, at => "village-{at}")
const crowd_size = 998

fn Plight.reach_of(self, relay: Int) -> List<SettlementId> {
  match self {
    :out_of_reach => villages[..250]
    :all_confirmed => [villages[relay % villages.size]]
    else => villages
  }
}

fn Plight.answers(self) -> List<Answer> {
  match self {
    :no_common_language | :out_of_reach => [:pending, :pending]
    :no_capacity => []
    :all_waiting => List.filled(crowd_size, :pending)
    :all_failed => List.filled(crowd_size, :failed(""))
    :all_confirmed => List.filled_by(crowd_size, relay => {
      :confirmed(Map.of(@reach_of(relay), village => (village, "en")))
    })
  }
}

// The quotas are full but for one notice. Ann and Bob each have one place, and reach only the bay,
// which none of the pressing notices is for.
fn crowded_island(plight: Plight) -> State {
  var state = State {}
  for at, id in villages + ["bay"] {
    is_understood = plight is not :no_common_language or at < 100 or id == "bay"
    languages: Languages = [if is_understood { "en" } else { "kw" }]
    state.settlements.put(id, Settlement { name: "Cove", languages, has_power: true })
  }

  for id in ["ann", "bob"] {
    state.relays.put(id, approved(church(["bay"], daily_capacity: 1)))
  }

  daily_capacity = if plight is :no_capacity { 0 } else { 1_000 }
  for relay in 0..crowd_size {
    state.relays.put("{relay}", approved(church(plight.reach_of(relay), ["en"], daily_capacity)))
  }

  (pressing, answers) = (notice_for(villages, is_urgent: true), plight.answers())
  for id in 0..599 {
    state.notices.put("{id}", pressing)
    state.reviews.put("{id}", Review.of(pressing, pressing.deadline))
    for relay, answer in answers {
      state.assignments.put(("{id}", "{relay}"), Assignment {
        answer_by: pressing.deadline,
        answer,
      })
    }
  }

  state
}

fn within_cpu<R: Copy + Owned, E: Copy>(limit: Duration, work: fn() -> R fails E) -> R {
  tasks.isolated(limits: tasks.Limits { cpu: :total(limit) }, work)
}

// Runs the job's step for the review with the earliest time.
fn after_step(state: State, now: Moment) -> State {
  (id, _) = state.reviews.all().to_list().min_by(((_, review)) => review.at)
    else panic("the notices are still open")
  within_cpu(2s, () => {
    var after = copy state
    job.step(edit after, id, now)
    after
  })
}

// Runs the job until the notice has a relay. The island is edited before each step.
fn relays_amid_edits(before: State, id: Str) -> List<Text> {
  var state = copy before, now = monday_morning()
  while state.relays_given(id).is_empty() {
    now += 1s
    dispatch.review_all_soon(edit state, now)
    state = after_step(state, now)
  }

  state.relays_given(id)
}

// A notice for the bay is posted just after an edit, so it has to wait for all the others' reviews.
fn with_last_notice(plight: Plight, is_urgent: Bool) -> State {
  var state = crowded_island(plight)
  now = monday_morning()
  dispatch.review_all_soon(edit state, now)
  notice = Notice { ..notice_for(["bay"], is_urgent), deadline: now + 72h }
  office.post(edit state, "last", notice, now)
  state
}

test "a notice soon gets its relays on a crowded island, though the island keeps changing" {
  set_time_limit(5m)
  state = with_last_notice(each(Plight.all), is_urgent: true)
  expect within_cpu(10s, () => relays_amid_edits(state, "last")) == ["ann", "bob"]
}

test "a choice soon succeeds on a crowded island, straight after an edit" {
  set_time_limit(5m)
  state = with_last_notice(each(Plight.all), is_urgent: false)
  tx = saved_state.fake_tx("officer", monday_morning(), officer_role)
  chosen = within_cpu(2s, () => {
    var after = copy state
    office.ask(edit after, "last", "bob", tx)
    after.relays_given("last")
  })

  expect chosen == ["bob"]
}

test "a backlog of small notices on a crowded island doesn't pay for the crowd at every step" {
  set_time_limit(5m)
  now = monday_morning()
  var state = crowded_island(:out_of_reach)
  for id in 0..100 { office.withdraw(edit state, "{id}", now) }
  dispatch.review_all_soon(edit state, now)
  for id in 0..100 {
    office.post(edit state, "small-{id}", notice_for(["bay"]), now)
  }

  state.relays.put("ann", approved(church(["bay"], daily_capacity: 100)))

  within_cpu(10s, () => {
    var later = copy state
    for _ in 0..100 { later = after_step(later, now) }
    for id in 0..100 { expect later.relays_given("small-{id}").size == 1 }
  })
}
