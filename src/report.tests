import ./notice { Answer, Assignment }
import ./office
import ./sample { approved, church, island_with, monday_morning, notice_for, radio }

fn urgent() -> Notice { notice_for(["bay", "hill", "town"], is_urgent: true) }

// The bay has two relays, the town one and the hill none.
fn posted() -> State {
  var state = island_with([("ann", church(["bay"])), ("fm", radio(["town", "bay", "hill"]))])
  office.post(edit state, "n", urgent(), monday_morning())
  state
}

fn after_answer(relay: Str, answer: Answer, later_by: Duration = 0s) -> Report {
  var state = posted()
  expect state.assignments.update(("n", relay), given => { given.answer = answer })
  on(state, "n", urgent(), monday_morning() + later_by)
}

fn Report.missing(self) -> Text {
  @shortfalls.map(gap => "{gap.settlement} {gap.missing}").join(", ")
}

test "being given a relay doesn't make a settlement reached" {
  report = on(posted(), "n", urgent(), monday_morning())
  expect report.reached.is_empty() and report.unreached == ["bay", "hill", "town"]
  expect report.uncovered == ["hill"]
  expect report.missing() == "hill 2, town 1"
}

test "a confirmation counts for good, and silence stops counting when it's overdue" {
  heard = Answer.confirmed(Map.of_pairs([("bay", "en")]))
  expect after_answer("ann", heard, 1h - 1ms).missing() == "hill 2, town 1"

  report = after_answer("ann", heard, 1h)
  expect report.relays.map(relay => relay.stage) == [:confirmed, :overdue]
  expect report.reached == ["bay"] and report.uncovered == ["hill", "town"]
  expect report.missing() == "bay 1, hill 2, town 2"
}

test "a relay that has failed counts for nothing" {
  report = after_answer("fm", :failed("The mast is down"))
  expect report.relays[1].reason == "The mast is down"
  expect report.uncovered == ["hill", "town"]
}

test "nor does one that has lost its power" {
  var state = posted()
  expect state.settlements.update("town", town => { town.has_power = false })
  report = on(state, "n", urgent(), monday_morning())
  expect report.relays[1].stage == :unable
  expect report.missing() == "bay 1, hill 2, town 2"
}

// Ann is down to her reserve, and nobody can tell the hill.
fn held(notice: Notice) -> State {
  var state = island_with([("ann", church(["bay", "town", "hill"], daily_capacity: 2))])
  state.reserve.places = 1
  office.post(edit state, "first", notice_for(["bay"]), monday_morning())
  state.notices.put("n", notice)
  state
}

test "what's held back is in the order of the shortfalls, and is still uncovered" {
  notice = notice_for(["town", "hill", "bay"])
  report = on(held(notice), "n", notice, monday_morning())
  expect report.held_back == ["town", "bay"]
  expect report.uncovered == ["town", "hill", "bay"] and report.missing() == "town 1, hill 1, bay 1"
}

test "nothing is held back from an urgent or a closed notice" {
  usual = notice_for(["bay"])
  notice = each(
    Notice { ..usual, is_urgent: true },
    Notice { ..usual, is_withdrawn: true },
    Notice { ..usual, deadline: monday_morning() },
  )
  expect on(held(notice), "n", notice, monday_morning()).held_back.is_empty()
}

test "a relay holds nothing back if it couldn't be asked anyway" {
  notice = notice_for(["bay"])
  var state = held(notice)
  match each(0..4) {
    0 => expect state.relays.update("ann", ann => { ann.listing.is_available = false })
    1 => expect state.relays.update("ann", ann => { ann.approval = church(["town"]).scope() })
    2 => state.relays.put("ann", approved(church(["bay"], daily_capacity: 1)))
    else => state.assignments.put(("n", "ann"), Assignment { answer_by: monday_morning() })
  }

  report = on(state, "n", notice, monday_morning())
  expect report.uncovered == ["bay"] and report.held_back.is_empty()
}
