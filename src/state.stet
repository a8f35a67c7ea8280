// The stored data, and the rules that every change to it has to follow.
import time
import server/saved_state { Tx }
import server/store
import ./island { Place, Relay, Settlement, Standing }
import ./notice { Assignment, Notice }

pub const officer_role = 1
pub const chief_role = 2  // an officer who appoints the others

pub data RelayIndexes { standing: store.Index<Text> }

pub RelayIndexes is store.Indexes<Text, Relay> {
  fn add_keys(edit self, _id: Text, relay: Relay) { @standing.add(relay.standing.name) }
}

pub data AssignmentIndexes { relay_and_day: store.Index<(Text, time.Date)> }

pub AssignmentIndexes is store.Indexes<(Text, Text), Assignment> {
  fn add_keys(edit self, key: (Text, Text), assignment: Assignment) {
    @relay_and_day.add((key.1, assignment.day))
  }
}

pub type State {
  pub settlements: store.Table<Text, Settlement> = store.Table(),

  // A relay's id is that of the member who speaks for it, so two relays are two accounts.
  pub relays: store.Table<Text, Relay, store.InMemory, RelayIndexes> = store.Table(),
  pub notices: store.Table<Text, Notice> = store.Table(),

  // The key is the notice and the relay, so a relay can't be counted twice for one notice.
  pub assignments: store.Table<(Text, Text), Assignment, store.InMemory, AssignmentIndexes> =
    store.Table(),
}

pub State is store.Tables

pub const database = saved_state.Database<State>.new()

pub fn State.relay(self, id: Str) -> Relay {
  @relays.get(id) else panic("relays are never removed")
}

pub fn State.places(self, ids: [Text]) -> List<Place> {
  ids.map(id => {
    settlement = @settlements.get(id) else panic("settlements are never removed")
    Place { id, languages: settlement.languages }
  })
}

pub fn State.can_work(self, relay_id: Str) -> Bool {
  Relay { listing, standing } = @relays.get(relay_id) else return false
  has_power = @settlements.get(listing.based_in)?.has_power == true
  standing is :approved and listing.is_available and (has_power or not listing.needs_electricity)
}

pub fn State.today(self, now: Moment) -> time.Date { time.date(now) }

pub fn State.given_today(self, relay_id: Str, now: Moment) -> Int {
  @assignments.count_by(it => it.relay_and_day, (relay_id, @today(now)))
}

pub State is saved_state.Stored {
  keeps_members = true

  fn rules(before: State, after: State, edit tx: Tx) {
    State { settlements, relays, notices: _, assignments: _ } = after
    is_officer = tx.role >= officer_role

    kept_officers = tx.keeps_rule(
      "only an officer changes the settlements",
      is_officer or settlements.all_changes(before.settlements, (_, _, _) => false),
    )
    proved require kept_officers

    relays_are_vetted = relays.all_changes(before.relays, (id, earlier, later) => {
      (id == tx.user_id or earlier?.listing == later?.listing)
        and (is_officer or (earlier?.standing else :applied) == (later?.standing else :applied))
    })

    kept_vetting =
      tx.keeps_rule("a relay sets its listing, and an officer its standing", relays_are_vetted)
    proved require kept_vetting

    after.guard_quotas(edit tx)
  }
}

fn State.guard_quotas(self, edit tx: Tx) {
  tx.guard_rule(
    "settlements are within their quota",
    @settlements.size() <= island.max_settlements,
    message: "There are too many settlements.",
  )
  tx.guard_rule(
    "approved relays are within their quota",
    @relays.count_by(it => it.standing, Standing.approved.name) <= island.max_approved_relays,
    message: "There are too many approved relays.",
  )
}
