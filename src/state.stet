// The stored data, and the rules that every change to it has to follow.
import json { Json }
import server/private_rows { Private }
import server/saved_state { Tx }
import server/store
import ./core/tree { Tree }
import ./words { Title }

const max_investigations_founded = 100
const max_team_size = 500

pub data Investigation { title: Title, founder_id: Text }

data InvestigationIndexes { founder: store.Index<Text> }

InvestigationIndexes is store.Indexes<Text, Private<Investigation>> {
  fn add_keys(edit self, _id: Text, row: Private<Investigation>) {
    @founder.add(row.read_for_index(@founder).founder_id)
  }
}

pub type Role = board | engineer
pub Role is Json

pub data Seat { name: Text, role: Role }

pub data SeatIndexes { member: store.Index<Text> }

SeatIndexes is store.Indexes<(Text, Text), Seat> {
  fn add_keys(edit self, key: (Text, Text), _seat: Seat) { @member.add(key.1) }
}

// A private row's owner is the id of its investigation.
pub type State {
  pub investigations: store.Table<Text, Private<Investigation>, store.InMemory, InvestigationIndexes> =
    store.Table(),
  // By investigation and member.
  pub seats: store.Table<(Text, Text), Seat, store.InMemory, SeatIndexes> = store.Table(),
  pub trees: store.Table<Text, Private<Tree>> = store.Table(),
}

pub State is store.Tables

pub const database = saved_state.Database<State>.new()

fn State.is_on_board(self, investigation_id: Str, member_id: Str) -> Bool {
  @seats.get((investigation_id, member_id))?.role == :board
}

pub State is saved_state.Stored {
  keeps_members = true

  fn rules(before: State, after: State, edit tx: Tx) {
    // A new table won't compile until it's listed here.
    State { investigations, seats, trees } = after

    tx.guard_rule(
      "an investigation is kept",
      investigations.all_old_rows(before.investigations, _ => false),
    )

    tx.guard_rule(
      "only the board changes the team",
      seats.all_changes(before.seats, ((id, _), _, _) => {
        before.is_on_board(id, tx.user_id) or not before.investigations.has(id)
      }),
    )

    tx.guard_rule(
      "only the board draws the tree",
      trees.all_changes(
        before.trees,
        (id, _, new) => new is not none and before.is_on_board(id, tx.user_id),
      ),
    )

    // A request may break the rules from here on, and then gets 409 with the message.
    tx.guard_rule(
      "an investigation has a board",
      seats.all_changes(before.seats, ((id, _), _, _) => {
        seats.all().under(id).values().any(seat => seat.role is :board)
      }),
      message: "The board needs at least one member.",
    )

    tx.guard_rule(
      "a team is within the quota",
      seats.all_changes(before.seats, ((id, _), _, _) => seats.count_under(id) <= max_team_size),
      message: "The team is full.",
    )

    tx.guard_rule(
      "a member's investigations are within the quota",
      investigations.count_by(it => it.founder, tx.user_id) <= max_investigations_founded,
      message: "You have opened too many investigations.",
    )
  }
}
