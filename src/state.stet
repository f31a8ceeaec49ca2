// The stored data, and the rules that every change to it follows.
import server/saved_state { Tx }
import server/store

pub type LabName = Text where 1 <= it.size <= 200 and not it.is_blank()
pub data Lab { name: LabName }

// A member's place on a lab's staff. Its key is the lab and the member.
pub data Post { since: Moment }
pub data PostIndexes { member: store.Index<Text> }

pub PostIndexes is store.Indexes<(Text, Text), Post> {
  fn add_keys(edit self, key: (Text, Text), _post: Post) { @member.add(key.1) }
}

pub type State {
  pub labs: store.Table<Text, Lab> = store.Table(),
  pub staff: store.Table<(Text, Text), Post, store.InMemory, PostIndexes> = store.Table(),
}

pub State is store.Tables

pub const database = saved_state.Database<State>.new()

// A member who deletes their account leaves every lab. What they set up stays with the lab.
pub fn State.remove_member(edit self, edit _tx: Tx, member: Str) {
  for key in @staff.all_with_key(it => it.member, member).keys() { @staff.remove(key) }
}

pub State is saved_state.Stored {
  keeps_members = true

  // This runs after every change. If a rule is broken, nothing is saved.
  fn rules(before: State, after: State, edit tx: Tx) {
    // A new table won't compile until it's listed here.
    State { labs, staff: _ } = after

    labs_stay = labs.all_changes(before.labs, (_, _, lab) => lab is not none)
    tx.guard_rule("a lab is never removed", labs_stay)
  }
}
