import ./office
import ./report
import ./sample { church, island_with, monday_morning, notice_for, radio }

// The radio can tell everyone, so it's the only one asked.
fn posted() -> State {
  var state = island_with([
    ("fm", radio(["town", "bay", "hill"], ["en", "kw", "fr"])),
    ("chapel", church(["hill"], ["kw"])),
  ])
  office.post(edit state, "n", notice_for(["bay", "hill", "town"]), monday_morning())
  state
}

fn State.report(self) -> report.Report { report.on(self, "n", @notice("n"), monday_morning()) }

fn State.confirm(edit self, relay: Str, languages: List<Language>, missed: List<Text> = []) {
  confirm(edit self, "n", relay, languages, missed, monday_morning())
}

fn State.give_up(edit self, relay: Str) {
  report_failure(edit self, "n", relay, "", monday_morning())
}

test "a confirmation reaches just the places that use its language, and the rest get another relay" {
  var state = posted()
  state.confirm("fm", ["en"])
  expect state.report().reached == ["bay", "town"]
  expect state.relays_given("n") == ["chapel", "fm"]
}

test "a language that nobody uses reaches nobody" {
  var state = posted()
  state.confirm("fm", ["fr"])
  expect state.report().reached.is_empty() and state.report().uncovered == ["bay", "town"]
}

test "a missed place isn't reached, and a second confirmation adds to the first" {
  var state = posted()
  state.confirm("fm", ["en", "kw"], missed: ["bay"])
  expect state.report().reached == ["hill", "town"]
  state.confirm("fm", ["en"])
  expect state.report().unreached.is_empty()
}

test "a failure brings a replacement, which reaches only what it covers" {
  var state = posted()
  state.give_up("fm")
  expect state.report().uncovered == ["bay", "town"]
  state.confirm("chapel", ["kw"])
  expect state.report().reached == ["hill"]
}

test "a relay can confirm after it has failed, but can't fail after it has confirmed" {
  var state = posted()
  state.give_up("fm")
  state.confirm("fm", ["en"])
  expect state.give_up("fm") fails error.Error { status: 409, .. }
  expect state.report().reached == ["bay", "town"]
}

test "a later listing doesn't change who was reached" {
  var state = posted()
  state.confirm("fm", ["en"], missed: ["bay"])
  expect state.relays.update("fm", fm => { fm.listing = church(["bay"]) })
  expect state.report().reached == ["town"]
}

test "a place that isn't approved isn't reached, and may be named as missed" {
  var state = posted()
  state.give_up("fm")
  expect state.relays.update("chapel", it => { it.listing = church(["hill", "town"], ["kw"]) })
  state.confirm("chapel", ["kw"], missed: if each(true, false) { ["town"] } else { [] })
  expect state.report().reached == ["hill"]
}

test "an answer is refused if it's unasked, unlisted, late or unapproved" {
  var state = posted()
  expect state.confirm("chapel", ["kw"]) fails error.Error { status: 404, .. }
  expect state.confirm("fm", ["es"]) fails error.Error { status: 400, .. }
  expect state.confirm("fm", ["en"], missed: ["bya"]) fails error.Error { status: 400, .. }

  deadline = state.notice("n").deadline
  expect confirm(edit state, "n", "fm", ["en"], [], deadline) fails error.Error { status: 409, .. }

  expect state.relays.update("fm", fm => { fm.standing = :suspended })
  expect state.confirm("fm", ["en"]) fails error.Error { status: 403, .. }
  expect state.report().reached.is_empty()
}
