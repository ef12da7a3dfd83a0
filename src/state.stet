// The stored data, and the rules that every change to it has to follow.
import server/private_rows { Private }
import server/saved_state { Tx }
import server/store
import ./words { Title }

const max_investigations_founded = 100

pub data Investigation { title: Title, founder_id: Text }

data InvestigationIndexes { founder: store.Index<Text> }

InvestigationIndexes is store.Indexes<Text, Private<Investigation>> {
  fn add_keys(edit self, _id: Text, row: Private<Investigation>) {
    @founder.add(row.read_for_index(@founder).founder_id)
  }
}

// A private row's owner is the id of its investigation.
pub type State {
  pub investigations: store.Table<Text, Private<Investigation>, store.InMemory, InvestigationIndexes> =
    store.Table(),
}

pub State is store.Tables

pub const database = saved_state.Database<State>.new()

pub State is saved_state.Stored {
  keeps_members = true

  fn rules(before: State, after: State, edit tx: Tx) {
    // A new table won't compile until it's listed here.
    State { investigations } = after

    tx.guard_rule(
      "an investigation is kept",
      investigations.all_old_rows(before.investigations, _ => false),
    )

    tx.guard_rule(
      "a member's investigations are within the quota",
      investigations.count_by(it => it.founder, tx.user_id) <= max_investigations_founded,
      message: "You have opened too many investigations.",
    )
  }
}
