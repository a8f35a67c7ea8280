// What the whole server does as time passes and things go wrong.
import tasks
import server/access_test { Customer }
import server/request_search
import server/rules
import server/scenarios { Reply, TestClient, kill, start, wait }
import server/store
import ./island { Listing, Scope, Settlement, Standing }
import ./sample { church, radio }
import ./scene {
  enlist, id_of, in_three_days, log_in, post_notice, save_settlement, send_choice, send_clock,
  send_confirmation, send_failure, send_listing, send_notice, send_standing, stages, with_office,
}

with scenarios

test "a silent relay is replaced, even across a restart" {
  with_office(chief => {
    save_settlement(chief, "bay")
    for name in ["ann", "bob"] { _ = enlist(chief, name, church(["bay"])) }
    id = post_notice(chief, ["bay"])
    wait(5h + 59m)
    expect stages(chief, id) == "ann waiting"

    kill()
    start([])
    wait(2m)
    expect stages(chief, id) == "ann overdue, bob waiting"

    wait(6h)
    expect chief.get("/notices/{id}").json_at("uncovered") == `["bay"]`
  })
}

test "a relay is replaced when it loses power, steps back or is suspended" {
  with_office(chief => {
    save_settlement(chief, "bay")
    _ = enlist(chief, "ann", radio(["bay"]))
    (bob, cat) = (enlist(chief, "bob", church(["bay"])), enlist(chief, "cat", church(["bay"])))
    _ = enlist(chief, "dan", church(["bay"]))
    id = post_notice(chief, ["bay"])

    save_settlement(chief, "bay", has_power: false)
    wait(1s)
    expect stages(chief, id) == "ann unable, bob waiting"

    _ = send_listing(bob, Listing { ..church(["bay"]), name: "bob", is_available: false })

    wait(1s)
    expect stages(chief, id) == "ann unable, bob unable, cat waiting"

    _ = send_standing(chief, id_of(cat), :suspended)
    wait(1s)
    expect stages(chief, id) == "ann unable, bob unable, cat unable, dan waiting"
  })
}

test "scarce capacity goes to urgent notices, then to near deadlines, and never to a closed one" {
  with_office(chief => {
    save_settlement(chief, "bay")
    late = post_notice(chief, ["bay"])
    soon = post_notice(chief, ["bay"], deadline: "2027-03-02T12:00:00Z")
    closed = post_notice(chief, ["bay"], deadline: "2027-03-01T12:00:00Z")
    urgent = post_notice(chief, ["bay"], is_urgent: true)
    _ = enlist(chief, "ann", church(["bay"], daily_capacity: 1))
    wait(1s)

    for expected in [[1, 0, 0, 0], [1, 1, 0, 0], [1, 1, 1, 0]] {
      expect [urgent, soon, late, closed].map(
        id => chief.get("/notices/{id}").int_at("relays.size")
      ) == expected
      wait(20h)
    }
  })
}

test "a long backlog is handed out promptly, though its most pressing notices are the newest" {
  with_office(chief => {
    save_settlement(chief, "bay")
    for minute in reverse 0..60 {
      deadline = "2027-03-02T09:{minute.zero_pad(2)}:00.0005Z"
      expect send_notice(chief, ["bay"], deadline: deadline).status() == 201
    }

    ann = enlist(chief, "ann", church(["bay"], daily_capacity: 50))
    wait(2s)
    inbox = ann.get("/inbox?limit=100")
    expect inbox.int_at("notices.size") == 50
    expect inbox.text_at("notices.49.deadline").starts_with("2027-03-02T09:49")

    wait(25h)
    expect scenarios.stored_rows("reviews").is_empty()
  })
}

// Posts ten urgent notices, each with an earlier deadline than the one before.
fn post_urgent_backlog(chief: TestClient) -> List<Text> {
  List.filled_by(10, at => {
    post_notice(chief, ["bay"], is_urgent: true, deadline: "2027-03-03T09:{59 - at}:00Z")
  })
}

test "a routine notice can't take new capacity while urgent ones wait for their reviews" {
  delay = each(0s, 1s, 2s)
  with_office(chief => {
    save_settlement(chief, "bay")
    urgent = post_urgent_backlog(chief)
    _ = enlist(chief, "ann", church(["bay"], daily_capacity: 10))
    wait(delay)
    routine = post_notice(chief, ["bay"])
    wait(10s)
    expect urgent.all(id => stages(chief, id) == "ann waiting")
    expect stages(chief, routine) == ""
  })
}

test "nor can a routine notice's replacement, though it gets whatever they leave" {
  left_over = each(0, 1)
  with_office(chief => {
    save_settlement(chief, "bay")
    bob = enlist(chief, "bob", church(["bay"], daily_capacity: 1))
    routine = post_notice(chief, ["bay"])
    urgent = post_urgent_backlog(chief)
    _ = enlist(chief, "ann", church(["bay"], daily_capacity: 10 + left_over))
    expect send_failure(bob, routine).status() == 200
    wait(10s)
    expect urgent.all(id => stages(chief, id) == "ann waiting")
    expect stages(chief, routine)
      == if left_over == 0 { "bob failed" } else { "ann waiting, bob failed" }
  })
}

test "a notice that waits its turn gets it, though the island changes every second" {
  with_office(chief => {
    save_settlement(chief, "bay")
    _ = post_urgent_backlog(chief)
    save_settlement(chief, "hill")
    _ = enlist(chief, "ann", church(["hill"], daily_capacity: 1))
    routine = post_notice(chief, ["hill"])
    for _ in 0..4 {
      save_settlement(chief, "bay")
      wait(900ms)
    }

    expect stages(chief, routine) == "ann waiting"
  })
}

test "a post and a replacement get their relays, though another relay never stops editing" {
  set_time_limit(120s)
  with_office(chief => {
    for place in ["bay", "hill", "town"] { save_settlement(chief, place) }
    for _ in 0..10 { _ = post_urgent_backlog(chief) }
    (ann, _) = (enlist(chief, "ann", church(["hill"])), enlist(chief, "bob", church(["hill"])))
    cat = enlist(chief, "cat", church(["town"]))
    wait(2s)
    routine = post_notice(chief, ["hill"])

    var urgent = ""
    for turn in 0..60 {
      listing = Listing { ..church(["town"]), is_available: turn % 2 == 0 }
      expect send_listing(cat, listing).status() == 200
      if turn == 2 {
        expect send_failure(ann, routine).status() == 200
        urgent = post_notice(chief, ["hill"], is_urgent: true, deadline: in_three_days)
      }
    }

    expect stages(chief, urgent) == "ann waiting, bob waiting"
    expect stages(chief, routine) == "ann failed, bob waiting"
  })
}

test "notices posted at the same time don't overload a relay" {
  with_office(chief => {
    save_settlement(chief, "bay")
    ann = enlist(chief, "ann", church(["bay"], daily_capacity: 2))
    replies = simulate(only: [], () => tasks.map_index(4, _ => send_notice(chief, ["bay"])))
    expect replies.count(reply => reply.int_at("uncovered.size") == 1) == 2
    expect ann.get("/inbox").int_at("notices.size") == 2
  })
}

test "new capacity goes to an urgent notice, though a post and a new date race with it" {
  with_office(chief => {
    save_settlement(chief, "bay")
    ann = enlist(chief, "ann", church(["bay"], daily_capacity: 1))
    (_, urgent) = (post_notice(chief, ["bay"]), post_notice(chief, ["bay"], is_urgent: true))
    replies = simulate(only: [], () => tasks.map_index(3, at => match at {
      0 => send_listing(ann, Listing { ..church(["bay"], daily_capacity: 2), name: "ann" })
      1 => send_notice(chief, ["bay"])
      else => send_clock(chief, -720)
    }))

    wait(10s)
    expect replies.map(reply => reply.status()) == [200, 201, 200]
    expect stages(chief, urgent) == "ann waiting"
    expect ann.get("/inbox").int_at("notices.size") == 2
  })
}

test "two relays that fail at the same time get two different replacements" {
  with_office(chief => {
    save_settlement(chief, "bay")
    relays = ["ann", "bob", "cat", "dan", "ed"].map(name => enlist(chief, name, church(["bay"])))
    id = post_notice(chief, ["bay"], is_urgent: true)
    _ = simulate(only: [], () => tasks.map_index(2, at => send_failure(relays[at], id)))
    expect stages(chief, id) == "ann failed, bob failed, cat waiting, dan waiting"
  })
}

test "whatever crashes, a failure is saved with its replacement, and a retry posts nothing twice" {
  set_time_limit(5m)
  with_office(chief => {
    save_settlement(chief, "bay")
    (ann, _) = (enlist(chief, "ann", church(["bay"])), enlist(chief, "bob", church(["bay"])))
    id = post_notice(chief, ["bay"])
    retrying = chief.with_header("idempotency-key", "once")
    (failed, posted) = simulate(() => { (send_failure(ann, id), send_notice(retrying, ["bay"])) })

    outcome = stages(chief, id)
    expect outcome == "ann failed, bob waiting"
      or (outcome == "ann waiting" and failed.end is not :status(200))

    retried = send_notice(retrying, ["bay"])
    if posted.end is :status(201) { expect retried.text_at("id") == posted.text_at("id") }
    expect chief.get("/notices").int_at("notices.size") == 2
  })
}

// The tables that matter here, as they were saved before there were reserves.
type EarlierState {
  settlements: store.Table<Text, Settlement> = store.Table(),
  relays: store.Table<Text, EarlierRelay> = store.Table(),
}

EarlierState is store.Tables

EarlierState is saved_state.Stored {
  fn rules(_before: EarlierState, _after: EarlierState, edit _tx: saved_state.Tx) {}
}

data EarlierRelay { listing: Listing, standing: Standing, approval: Scope, version: Int }

EarlierRelay is store.Row {
  version = 2
  fn upgrade(take _old: Listing) -> EarlierRelay { panic("this data is never upgraded") }
}

const earlier_database = saved_state.Database<EarlierState>.new()

fn save_earlier_data() {
  with saved_state.Store = earlier_database.open(saved_state.Options {}) {
    earlier_database.change(rules.no_caller(), (saved, _) => {
      listing = church(["bay"], daily_capacity: 2)
      saved.settlements.put("bay", Settlement { name: "Bay", languages: ["en"], has_power: true })
      saved.relays.put("ann", EarlierRelay {
        listing,
        standing: :approved,
        approval: listing.scope(),
        version: 3,
      })
    })
  }
}

fn upgrade_earlier_data() -> u8 {
  save_earlier_data() catch e { panic("the earlier data wasn't saved: {e}") }
  main()
}

test "data from before there were reserves opens with none" {
  scenarios.run(
    upgrade_earlier_data,
    settings: ["CHIEF_NAME=chief", "CHIEF_PASSWORD=chief password"],
    () => {
      chief = log_in("chief")
      expect chief.get("/reserve").body == `{"places":0}`
      relays = chief.get("/relays")
      expect relays.int_at("relays.0.reserve") == 0 and relays.int_at("relays.0.version") == 3
      expect not relays.contains("own_reserve")
      for _ in 0..2 {
        expect stages(chief, post_notice(chief, ["bay"])) == "St Anne's waiting"
      }
    },
  )
}

// Settlements belong to no one relay, so they're there before any is set up.
fn with_island(steps: fn()) {
  with_office(chief => {
    for number in 0..3 { save_settlement(chief, "place-{number}") }
    steps()
  })
}

// A customer is one relay, with notices that go to no other customer. Its helper is only there for
// an officer to choose.
fn set_up_relay(name: Str) -> Customer {
  chief = log_in("chief")
  place = "place-{chief.get("/relays").int_at("relays.size") / 2}"
  relay = enlist(chief, name, church([place], daily_capacity: 3))
  ids = List.filled_by(3, _ => post_notice(chief, [place], text: "For {name}"))
  _ = send_confirmation(relay, ids[0])
  helper = enlist(chief, "{name}-helper", church([place], daily_capacity: 3))
  _ = send_choice(chief, ids[2], id_of(helper))
  _ = send_failure(relay, ids[1])
  _ = send_confirmation(relay, ids[2], missed: [place])
  _ = chief.put("/reserve", `{"places":0,"release_at":"18:00"}`)
  spare = log_in(name)
  Customer {
    people: [relay],
    leavers: [(spare, spare.new_request("POST", "/logout", ""))],
    staff: [chief],
    staff_only: [
      "/notices/*",
      "/relays/*",
      "/officers/*",
      "PUT /settlements/:id",
      "PUT /clock",
      "PUT /reserve",
    ],
  }
}

test "no relay can see or change what's another's, or act as an officer" {
  set_time_limit(5m)

  // Reviews are the office's schedule, which any relay's new listing brings forward.
  access_test.run(with_island, set_up_relay, [:shared_table("reviews")])
}

test "no sequence of requests breaks a rule or gets a 500" (seed: request_search.Seed) {
  set_time_limit(120s)
  request_search.run(with_island, seed, set_up_relay)
}
