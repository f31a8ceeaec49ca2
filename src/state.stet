// The stored data, and the rules that every change to it follows.
import server/saved_state { Tx }
import server/store

pub type LabName = Text where 1 <= it.size <= 200 and not it.is_blank()
pub data Lab { name: LabName }

pub type State { pub labs: store.Table<Text, Lab> = store.Table() }
pub State is store.Tables

pub const database = saved_state.Database<State>.new()

pub State is saved_state.Stored {
  keeps_members = true

  // This runs after every change. If a rule is broken, nothing is saved.
  fn rules(before: State, after: State, edit tx: Tx) {
    // A new table won't compile until it's listed here.
    State { labs } = after

    labs_stay = labs.all_changes(before.labs, (_, _, lab) => lab is not none)
    tx.guard_rule("a lab is never removed", labs_stay)
  }
}
