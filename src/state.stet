// The stored data, and the rules that every change to it has to follow.
import server/saved_state { Tx }
import server/store
import ./island { Settlement }

pub const officer_role = 1

pub type State { pub settlements: store.Table<Text, Settlement> = store.Table() }
pub State is store.Tables

pub const database = saved_state.Database<State>.new()

pub State is saved_state.Stored {
  keeps_members = true

  fn rules(before: State, after: State, edit tx: Tx) {
    State { settlements } = after
    is_officer = tx.role >= officer_role

    kept_officers = tx.keeps_rule(
      "only an officer changes the settlements",
      is_officer or settlements.all_changes(before.settlements, (_, _, _) => false),
    )
    proved require kept_officers

    tx.guard_rule(
      "the island has at most 500 settlements",
      settlements.size() <= island.max_settlements,
      message: "There are too many settlements.",
    )
  }
}
