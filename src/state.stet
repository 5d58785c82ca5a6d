// The stored data, and the rules that every change to it has to follow.
import server/private_rows { Private }
import server/saved_state { Tx }
import server/store

pub data Lab { name: Text, founder: Text }
pub data LabIndexes { founder: store.Index<Text> }

pub LabIndexes is store.Indexes<Text, Private<Lab>> {
  fn add_keys(edit self, _id: Text, stored: Private<Lab>) {
    @founder.add(stored.read_for_index(@founder).founder)
  }
}

// The owner of each private row is its laboratory.
pub type State {
  pub labs: store.Table<Text, Private<Lab>, store.InMemory, LabIndexes> = store.Table(),
}

pub State is store.Tables

pub const database = saved_state.Database<State>.new()

pub State is saved_state.Stored {
  keeps_members = true

  fn rules(before: State, after: State, edit tx: Tx) {
    State { labs } = after

    tx.guard_rule("a laboratory is never replaced", labs.all_old_rows(before.labs, _ => false))
    tx.guard_rule(
      "a member founds at most 20 laboratories",
      labs.count_by(it => it.founder, tx.user_id) <= 20,
      message: "You have founded too many laboratories.",
    )
  }
}
