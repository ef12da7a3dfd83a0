// The stored data, and the rules that every change to it has to follow.
part job_rules

import json { Json }
import server/private_rows { Private }
import server/saved_state { Tx }
import server/store
import ./core/estimate { Estimate }
import ./core/evidence { Finding }
import ./core/job { Holder, Job, TestResult }
import ./core/tree { Tree }
import ./words { Name, Title }

const max_investigations_founded = 100
const max_team_size = 500
pub const max_tests = 1_000
pub const max_findings = 10_000

pub data Investigation { title: Title, founder_id: Text }

data InvestigationIndexes { founder: store.Index<Text> }

InvestigationIndexes is store.Indexes<Text, Private<Investigation>> {
  fn add_keys(edit self, _id: Text, row: Private<Investigation>) {
    @founder.add(row.read_for_index(@founder).founder_id)
  }
}

pub type Role = board | engineer
pub Role is Json

pub data Seat { name: Text, role: Role }

pub data SeatIndexes { member: store.Index<Text> }

SeatIndexes is store.Indexes<(Text, Text), Seat> {
  fn add_keys(edit self, key: (Text, Text), _seat: Seat) { @member.add(key.1) }
}

// Totals the findings that each investigation's jobs have or will have.
data JobIndexes { findings: store.Index<Text> }

JobIndexes is store.Indexes<(Text, Text), Private<Job>> {
  fn add_keys(edit self, key: (Text, Text), row: Private<Job>) {
    @findings.add_amount(key.0, row.read_for_index(@findings).plan.causes.size)
  }
}

// A private row's owner is the id of its investigation.
pub type State {
  pub investigations: store.Table<Text, Private<Investigation>, store.InMemory, InvestigationIndexes> =
    store.Table(),
  // By investigation and member.
  pub seats: store.Table<(Text, Text), Seat, store.InMemory, SeatIndexes> = store.Table(),
  pub trees: store.Table<Text, Private<Tree>> = store.Table(),
  // By investigation and name.
  pub jobs: store.Table<(Text, Text), Private<Job>, store.InMemory, JobIndexes> = store.Table(),
  // By investigation and cause.
  pub estimates: store.Table<(Text, Text), Private<Estimate>> = store.Table(),
}

pub State is store.Tables

pub const database = saved_state.Database<State>.new()

fn State.is_on_board(self, investigation_id: Str, member_id: Str) -> Bool {
  @seats.get((investigation_id, member_id))?.role == :board
}

fn State.has_cause(self, investigation_id: Str, name: Str) -> Bool {
  // `get` would copy the whole tree, once for each estimate.
  @trees.read(investigation_id, row => {
    row.read(private_rows.read_as(investigation_id)) is some(tree)
      and tree.nodes.any(node => node.kind is :cause and node.name == name)
  }) == true
}

pub State is saved_state.Stored {
  keeps_members = true

  fn rules(before: State, after: State, edit tx: Tx) {
    // A new table won't compile until it's listed here, so give it rules too.
    State { investigations, seats: _, trees: _, jobs: _, estimates: _ } = after

    // The functions below pass their `proved require`s on to the routes only if this has one too.
    kept_investigations = tx.keeps_rule(
      "an investigation is kept",
      investigations.all_old_rows(before.investigations, _ => false),
    )
    proved require kept_investigations

    team_rules(before, after, edit tx)
    tree_rules(before, after, edit tx)
    job_rules(before, after, edit tx)
    precedence_rules(before, after, edit tx)
    estimate_rules(before, after, edit tx)
    limits(before, after, edit tx)
  }
}

fn team_rules(before: State, after: State, edit tx: Tx) {
  kept_teams = tx.keeps_rule(
    "only the board changes the team",
    after.seats.all_changes(before.seats, ((id, _), _, _) => {
      before.is_on_board(id, tx.user_id) or not before.investigations.has(id)
    }),
  )
  proved require kept_teams
}

fn tree_rules(before: State, after: State, edit tx: Tx) {
  kept_trees = tx.keeps_rule(
    "only the board draws the tree",
    after.trees.all_changes(
      before.trees,
      (id, _, new) => new is not none and before.is_on_board(id, tx.user_id),
    ),
  )
  proved require kept_trees

  // The claims about the report and the queue rely on this, and it's too slow to test.
  if not tx.skips_proof {
    proved require every id: Text {
      identical(after.trees.row(id), before.trees.row(id))
        or (after.trees.row(id)?.read(private_rows.read_as(id)) is some(tree) and tree.is_sound())
    }
  }
}

fn estimate_rules(before: State, after: State, edit tx: Tx) {
  kept_estimates = tx.keeps_rule(
    "only the board changes an estimate",
    after.estimates.all_changes(
      before.estimates,
      ((id, _), _, _) => before.is_on_board(id, tx.user_id),
    ),
  )
  proved require kept_estimates

  // A change leaves either all the estimates or all the jobs as they were.
  kept_evidence = tx.keeps_rule(
    "an estimate is never evidence",
    after.estimates.all_changes(before.estimates, (_, _, _) => false)
      or after.jobs.all_changes(before.jobs, (_, _, _) => false),
  )
  proved require kept_evidence

  tx.guard_rule(
    "only a cause has an estimate",
    after.estimates.all_changes(
      before.estimates,
      ((id, cause), _, new) => new is none or after.has_cause(id, cause),
    )
      and after.trees.all_changes(before.trees, (id, _, _) => {
        after.estimates.all().under(id).keys().all(((_, cause)) => after.has_cause(id, cause))
      }),
  )
}

// An honest request may break these, and then gets 409 with the message.
fn limits(before: State, after: State, edit tx: Tx) {
  tx.guard_rule(
    "an investigation has a board",
    after.seats.all_changes(before.seats, ((id, _), _, _) => {
      after.seats.all().under(id).values().any(seat => seat.role is :board)
    }),
    message: "The board needs at least one member.",
  )

  tx.guard_rule(
    "a team is within the quota",
    after.seats.all_changes(
      before.seats,
      ((id, _), _, _) => after.seats.count_under(id) <= max_team_size,
    ),
    message: "The team is full.",
  )

  tx.guard_rule(
    "an investigation's tests are within the quota",
    after.jobs.all_changes(before.jobs, ((id, _), _, _) => {
      after.jobs.count_under(id) <= max_tests
        and after.jobs.sum_by(it => it.findings, id) <= max_findings
    }),
    message: "There would be too many tests, or they would bear on too many causes.",
  )

  tx.guard_rule(
    "a member's investigations are within the quota",
    after.investigations.count_by(it => it.founder, tx.user_id) <= max_investigations_founded,
    message: "You have opened too many investigations.",
  )
}
