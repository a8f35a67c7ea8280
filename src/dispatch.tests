import ./island { Listing, Standing }
import ./job
import ./office { post }
import ./sample { approved, church, island_with, monday_morning, notice_for, radio }

test "a notice goes to one relay for each settlement, and an urgent one to two" {
  var state =
    island_with([("a", church(["bay"])), ("b", church(["town"])), ("fm", radio(["town", "bay"]))])
  post(edit state, "plain", notice_for(["bay", "town"]), monday_morning())
  post(edit state, "urgent", notice_for(["bay", "town"], is_urgent: true), monday_morning())
  expect state.relays_given("plain") == ["fm"]
  expect state.relays_given("urgent") == ["a", "b", "fm"]
}

test "a relay has to reach the settlement, and share a language with it" {
  var state = island_with([("a", church(["hill"])), ("b", church(["town"], ["kw"]))])
  post(edit state, "n", notice_for(["hill"]), monday_morning())
  expect state.relays_given("n").is_empty()
}

test "a radio needs power where it's based, and not where it's heard" {
  var state =
    island_with([("dark", radio(["hill"], ["kw"])), ("lit", radio(["town", "hill"], ["kw"]))])
  post(edit state, "n", notice_for(["hill"], is_urgent: true), monday_morning())
  expect state.relays_given("n") == ["lit"]
}

test "a relay that's unapproved, unavailable or has no capacity isn't asked" {
  var state = island_with([
    ("a", church(["bay"])),
    ("b", Listing { ..church(["bay"]), is_available: false }),
    ("c", church(["bay"], daily_capacity: 0)),
  ])
  standing = each(Standing.applied, Standing.suspended)
  expect state.relays.update("a", relay => { relay.standing = standing })
  post(edit state, "n", notice_for(["bay"]), monday_morning())
  expect state.relays_given("n").is_empty()
}

test "a full relay is passed over until midnight" {
  var state = island_with([("a", church(["bay"], daily_capacity: 2))])
  midnight = monday_morning() + 15h
  for id in ["1", "2", "3"] { post(edit state, id, notice_for(["bay"]), midnight - 1ms) }
  post(edit state, "4", notice_for(["bay"]), midnight)
  expect ["1", "2", "3", "4"].map(id => state.relays_given(id).size) == [1, 1, 0, 1]
}

test "equal relays share the work" {
  var state = island_with([("a", church(["bay"])), ("b", church(["bay"]))])
  for id in ["1", "2"] { post(edit state, id, notice_for(["bay"]), monday_morning()) }
  expect state.relays_given("1") == ["a"] and state.relays_given("2") == ["b"]
}

test "a notice waits for the reviews of more pressing ones, unless there's room for them all" {
  (capacity, now) = (each(1, 2), monday_morning())
  var state = island_with([("a", church(["town"], daily_capacity: capacity))])
  post(edit state, "urgent", notice_for(["bay"], is_urgent: true), now)
  review_all_soon(edit state, now)
  post(edit state, "routine", notice_for(["town"]), now)
  expect state.relays_given("routine").size == capacity - 1

  // The urgent notice has no use for the relay, so nothing is held back for it.
  for _ in 0..2 { job.step(edit state, "routine", now) }
  expect state.relays_given("routine") == ["a"]
}

test "a relay at its reserve is passed over as if it were full, though it covers more" {
  var state = island_with([
    ("a", church(["bay"])),
    ("b", church(["town"])),
    ("wide", church(["bay", "town"], daily_capacity: 2)),
  ])
  state.reserve.places = 1
  for id in ["1", "2"] {
    post(edit state, id, notice_for(["bay", "town"]), monday_morning())
  }

  expect state.relays_given("1") == ["wide"] and state.relays_given("2") == ["a", "b"]
}

test "a tie goes to the relay with more capacity to spare, counting its reserve" {
  var state = island_with([
    ("a", church(["bay"], daily_capacity: 1)),
    ("b", church(["bay"], daily_capacity: 3)),
  ])
  state.reserve.places = 2
  post(edit state, "n", notice_for(["bay"]), monday_morning())
  expect state.relays_given("n") == ["b"]
}

test "the last place that a reserve leaves open goes to the nearest deadline" {
  now = monday_morning()
  var state = island_with([])
  state.reserve.places = 1
  post(edit state, "soon", Notice { ..notice_for(["bay"]), deadline: now + 1h }, now)
  state.relays.put("a", approved(church(["bay"], daily_capacity: 2)))
  review_all_soon(edit state, now)
  post(edit state, "late", notice_for(["bay"]), now)
  for _ in 0..2 { job.step(edit state, "late", now) }
  expect state.relays_given("soon") == ["a"] and state.relays_given("late").is_empty()
}
