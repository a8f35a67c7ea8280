// The stored data, and the rules that every change to it has to follow.
import time
import server/saved_state { Tx }
import server/store
import ./island { Place, Relay, Settlement, Standing }
import ./notice { Assignment, Notice }

pub const officer_role = 1
pub const chief_role = 2  // an officer who appoints the others

pub data RelayIndexes { standing: store.Index<Text> }

pub RelayIndexes is store.Indexes<Text, Relay> {
  fn add_keys(edit self, _id: Text, relay: Relay) { @standing.add(relay.standing.name) }
}

pub type State {
  pub settlements: store.Table<Text, Settlement> = store.Table(),

  // A relay's id is that of the member who speaks for it, so two relays are two accounts.
  pub relays: store.Table<Text, Relay, store.InMemory, RelayIndexes> = store.Table(),
  pub notices: store.Table<Text, Notice> = store.Table(),

  // The key is the notice and the relay, so a relay can't be counted twice for one notice.
  pub assignments: store.Table<(Text, Text), Assignment> = store.Table(),

  // How many notices each relay has been given on each day.
  pub loads: store.Table<(Text, time.Date), Size> = store.Table(),
}

pub State is store.Tables

pub const database = saved_state.Database<State>.new()

pub fn State.relay(self, id: Str) -> Relay {
  @relays.get(id) else panic("relays are never removed")
}

pub fn State.places(self, ids: [Text]) -> List<Place> {
  claim every id in ids {
    any place in result { place.id == id }
  }

  claim every place in result { @settlements.row(place.id)?.languages == place.languages }

  ids.map(id => {
    settlement = @settlements.get(id) else panic("settlements are never removed")
    Place { id, languages: settlement.languages }
  })
}

pub fn State.can_work(self, relay_id: Str) -> Bool {
  Relay { listing, standing } = @relays.get(relay_id) else return false
  has_power = @settlements.get(listing.based_in)?.has_power == true
  standing is :approved and listing.is_available and (has_power or not listing.needs_electricity)
}

pub fn State.today(self, now: Moment) -> time.Date { time.date(now) }

pub fn State.given_today(self, relay_id: Str, now: Moment) -> Size {
  @loads.get((relay_id, @today(now))) else 0
}

pub fn State.relays_given(self, notice_id: Str) -> List<Text> {
  claim every relay: Text {
    result.has(relay) == (@assignments.row((notice_id, relay)) is not none)
  }

  claim every i in 0..result.size, j in 0..i { result[i] != result[j] }

  @assignments.keys_in(:under(notice_id)).map(key => key.1)
}

pub fn State.give(edit self, notice_id: Str, assignment: Assignment) {
  @assignments.insert((notice_id, assignment.relay), assignment)
  key = (assignment.relay, assignment.day)
  @loads.put(key, (@loads.get(key) else 0) + 1)
}

pub State is saved_state.Stored {
  keeps_members = true

  fn rules(before: State, after: State, edit tx: Tx) {
    State { settlements, relays, notices, assignments, loads } = after
    is_officer = tx.role >= officer_role

    leaves_office_rows = settlements.all_changes(before.settlements, (_, _, _) => false)
      and notices.all_changes(before.notices, (_, _, _) => false)
    kept_officers = tx.keeps_rule(
      "only an officer changes the settlements and the notices",
      is_officer or leaves_office_rows,
    )
    proved require kept_officers

    relays_are_vetted = relays.all_changes(before.relays, (id, earlier, later) => {
      (id == tx.user_id or earlier?.listing == later?.listing)
        and (is_officer or (earlier?.standing else :applied) == (later?.standing else :applied))
    })

    kept_vetting =
      tx.keeps_rule("a relay sets its listing, and an officer its standing", relays_are_vetted)
    proved require kept_vetting

    // The limit on a relay's day takes three rules: every notice that it's given is put down to
    // that day, the day's load counts them all, and the load is within its capacity.
    truly_dated = assignments.all_changes(before.assignments, ((_, id), earlier, later) => {
      given = later else return false
      first = earlier else return given.relay == id and given.day == after.today(tx.now)
      given.relay == first.relay and given.day == first.day
    })

    kept_dates = tx.keeps_rule("an assignment keeps its relay and the day it was made", truly_dated)
    proved require kept_dates

    loads_add_up = assignments.totals_match(
      before.assignments,
      key: given => (given.relay, given.day),
      amount: _ => 1,
      totals: loads,
      totals_before: before.loads,
      total: load => load,
    )
    kept_loads = tx.keeps_rule("a relay's load counts its assignments", loads_add_up)
    proved require kept_loads

    within_capacity = loads.all_changes(before.loads, ((id, _), _, load) => {
      relays.get(id) is some(relay) and (load else 0) <= relay.listing.daily_capacity
    })

    kept_capacity = tx.keeps_rule("no relay is given more than its daily capacity", within_capacity)
    proved require kept_capacity

    // This doesn't call `can_work`, so that it would notice a mistake there.
    only_working_relays = assignments.all_changes(before.assignments, ((_, id), earlier, _) => {
      if earlier is not none { return true }
      Relay { listing, standing } = relays.get(id) else return false
      if listing.needs_electricity and settlements.get(listing.based_in)?.has_power != true {
        return false
      }

      standing is :approved and listing.is_available
    })

    kept_working =
      tx.keeps_rule("no notice is given to a relay that can't work", only_working_relays)
    proved require kept_working

    after.guard_quotas(edit tx)
  }
}

fn State.guard_quotas(self, edit tx: Tx) {
  tx.guard_rule(
    "settlements are within their quota",
    @settlements.size() <= island.max_settlements,
    message: "There are too many settlements.",
  )
  tx.guard_rule(
    "approved relays are within their quota",
    @relays.count_by(it => it.standing, Standing.approved.name) <= island.max_approved_relays,
    message: "There are too many approved relays.",
  )
}
