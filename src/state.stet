// The stored data, and the rules that every change to it has to follow.
import json { Json }
import server/private_rows { Private }
import server/saved_state { Tx }
import server/store
import ./core/estimate { Estimate }
import ./core/evidence { Finding }
import ./core/job { Holder, Job, TestResult }
import ./core/tree { Tree }
import ./words { Name, Title }

const max_investigations_founded = 100
const max_team_size = 500
pub const max_tests = 1_000
pub const max_findings = 10_000

pub data Investigation { title: Title, founder_id: Text }

data InvestigationIndexes { founder: store.Index<Text> }

InvestigationIndexes is store.Indexes<Text, Private<Investigation>> {
  fn add_keys(edit self, _id: Text, row: Private<Investigation>) {
    @founder.add(row.read_for_index(@founder).founder_id)
  }
}

pub type Role = board | engineer
pub Role is Json

pub data Seat { name: Text, role: Role }

pub data SeatIndexes { member: store.Index<Text> }

SeatIndexes is store.Indexes<(Text, Text), Seat> {
  fn add_keys(edit self, key: (Text, Text), _seat: Seat) { @member.add(key.1) }
}

// Totals the findings that each investigation's jobs have or will have.
data JobIndexes { findings: store.Index<Text> }

JobIndexes is store.Indexes<(Text, Text), Private<Job>> {
  fn add_keys(edit self, key: (Text, Text), row: Private<Job>) {
    @findings.add_amount(key.0, row.read_for_index(@findings).plan.causes.size)
  }
}

// A private row's owner is the id of its investigation.
pub type State {
  pub investigations: store.Table<Text, Private<Investigation>, store.InMemory, InvestigationIndexes> =
    store.Table(),
  // By investigation and member.
  pub seats: store.Table<(Text, Text), Seat, store.InMemory, SeatIndexes> = store.Table(),
  pub trees: store.Table<Text, Private<Tree>> = store.Table(),
  // By investigation and name.
  pub jobs: store.Table<(Text, Text), Private<Job>, store.InMemory, JobIndexes> = store.Table(),
  // By investigation and cause.
  pub estimates: store.Table<(Text, Text), Private<Estimate>> = store.Table(),
}

pub State is store.Tables

pub const database = saved_state.Database<State>.new()

fn State.is_on_board(self, investigation_id: Str, member_id: Str) -> Bool {
  @seats.get((investigation_id, member_id))?.role == :board
}

fn State.has_cause(self, investigation_id: Str, name: Str) -> Bool {
  // `get` would copy the whole tree, once for each estimate.
  @trees.read(investigation_id, row => {
    row.read(private_rows.read_as(investigation_id)) is some(tree)
      and tree.nodes.any(node => node.kind is :cause and node.name == name)
  }) == true
}

// A result names whoever entered it, and only the job's holder can settle a cause with it.
fn may_enter(reported: TestResult, holder: Holder, member_id: Str, seat: Seat) -> Bool {
  reported.by.id == member_id and match reported.written_off_from {
    none => reported.by == holder
    some(former) => seat.role is :board
      and reported.by.name == seat.name
      and former == holder
      and reported.findings.all(finding => finding.outcome is :unclear)
  }
}

// A job is claimed in the caller's own name, and leaves its holder by their own report, release or
// handover, or the board's release, handover or write-off. Only the board sets its plan and its
// precedences.
fn is_theirs_to_change(earlier: Job, now: Job, member_id: Str, seat: Seat) -> Bool {
  is_on_board = seat.role is :board
  if not is_on_board and (now.plan != earlier.plan or now.precedences != earlier.precedences) {
    return false
  }

  match (earlier.progress, now.progress) {
    (:unclaimed, :claimed(holder)) => holder.id == member_id and holder.name == seat.name
    (:claimed(holder), :unclaimed) => holder.id == member_id or is_on_board
    (:claimed(holder), :claimed(next)) => if next.id == holder.id {
      next == holder
    } else {
      holder.id == member_id or is_on_board
    }
    (:claimed(holder), :reported(reported)) => may_enter(reported, holder, member_id, seat)
    (:reported(_), :reported(_)) => is_on_board
    else => now.progress == earlier.progress
  }
}

// All that can happen to a job with a result is that a standing finding is set aside.
fn keeps_result(was: Job, now: Job) -> Bool {
  :reported(earlier) = was.progress else return true
  :reported(later) = now.progress else return false
  now.plan == was.plan
    and later.by == earlier.by
    and later.at == earlier.at
    and later.written_off_from == earlier.written_off_from
    and later.findings.size == earlier.findings.size
    and every at, finding in later.findings {
      earlier.findings[at] == finding
        or earlier.findings[at] == Finding { ..finding, set_aside: none }
    }
}

// Once a job has run, its precedences are only a record.
fn holds_precedence_involving(job: Job, name: Name) -> Bool {
  if job.progress is :reported(_) { return false }
  if job.name == name { not job.precedences.is_empty() } else { job.has_precedence_over(name) }
}

fn is_amended(before: State, after: State, id: Str, name: Str) -> Bool {
  reader = private_rows.read_as(id)
  after.jobs.get((id, name))?.read(reader)?.plan != before.jobs.get((id, name))?.read(reader)?.plan
}

pub State is saved_state.Stored {
  keeps_members = true

  fn rules(before: State, after: State, edit tx: Tx) {
    // A new table won't compile until it's listed here.
    State { investigations, seats, trees, jobs, estimates } = after

    kept_investigations = tx.keeps_rule(
      "an investigation is kept",
      investigations.all_old_rows(before.investigations, _ => false),
    )
    proved require kept_investigations

    kept_teams = tx.keeps_rule(
      "only the board changes the team",
      seats.all_changes(before.seats, ((id, _), _, _) => {
        before.is_on_board(id, tx.user_id) or not before.investigations.has(id)
      }),
    )
    proved require kept_teams

    kept_trees = tx.keeps_rule(
      "only the board draws the tree",
      trees.all_changes(
        before.trees,
        (id, _, new) => new is not none and before.is_on_board(id, tx.user_id),
      ),
    )
    proved require kept_trees

    // The claims about the report and the queue rely on this, and it's too slow to test.
    if not tx.skips_proof {
      proved require every id: Text {
        identical(trees.row(id), before.trees.row(id))
          or (trees.row(id)?.read(private_rows.read_as(id)) is some(tree) and tree.is_sound())
      }
    }

    kept_jobs = tx.keeps_rule(
      "a job is kept, and only its team changes it",
      jobs.all_changes(
        before.jobs,
        ((id, _), _, new) => new?.owner == id and before.seats.has((id, tx.user_id)),
      ),
    )
    proved require kept_jobs

    kept_rights = tx.keeps_rule(
      "a job is changed only by those with the right to",
      jobs.all_changes(before.jobs, ((id, _), old_row, new_row) => {
        reader = private_rows.read_as(id)
        seat = before.seats.get((id, tx.user_id)) else return false
        now = new_row?.read(reader) else return false
        was = old_row?.read(reader) else return seat.role is :board and now.progress is :unclaimed
        is_theirs_to_change(was, now, tx.user_id, seat)
      }),
    )
    proved require kept_rights

    kept_holders = tx.keeps_rule(
      "a job is handed over only to a member of its team",
      jobs.all_changes(before.jobs, ((id, _), old_row, new_row) => {
        reader = private_rows.read_as(id)
        some(:claimed(holder)) = old_row?.read(reader)?.progress else return true
        some(:claimed(next)) = new_row?.read(reader)?.progress else return true
        next == holder or before.seats.get((id, next.id))?.name == next.name
      }),
    )
    proved require kept_holders

    kept_results = tx.keeps_rule(
      "a result is never rewritten",
      jobs.all_changes(before.jobs, ((id, _), old_row, new_row) => {
        reader = private_rows.read_as(id)
        was = old_row?.read(reader) else return true
        new_row?.read(reader) is some(now) and keeps_result(was, now)
      }),
    )
    proved require kept_results

    // The queue looked at a job's parts when it handed the job out, and doesn't get to look again.
    kept_plans = tx.keeps_rule(
      "a plan changes only while its job is unclaimed",
      jobs.all_changes(before.jobs, ((id, _), old_row, new_row) => {
        reader = private_rows.read_as(id)
        was = old_row?.read(reader) else return true
        now = new_row?.read(reader) else return true
        now.plan == was.plan or (was.progress is :unclaimed and now.progress is :unclaimed)
      }),
    )
    proved require kept_plans

    tx.guard_rule(
      "a precedence ends when either plan changes",
      jobs.all_changes(before.jobs, ((id, _), old_row, new_row) => {
        reader = private_rows.read_as(id)
        was = old_row?.read(reader) else return true
        now = new_row?.read(reader) else return true
        now.plan == was.plan or jobs.all().under(id).values().all(row => {
          row.read(reader) is some(other) and not holds_precedence_involving(other, now.name)
        })
      }),
    )

    kept_precedences = tx.keeps_rule(
      "a precedence lasts until either plan changes",
      jobs.all_changes(before.jobs, ((id, _), old_row, new_row) => {
        reader = private_rows.read_as(id)
        was = old_row?.read(reader) else return true
        now = new_row?.read(reader) else return true
        now.plan != was.plan or was.precedences.all(precedence => {
          precedence.over.all(rival => {
            now.has_precedence_over(rival) or is_amended(before, after, id, rival)
          })
        })
      }),
    )
    proved require kept_precedences

    kept_estimates = tx.keeps_rule(
      "only the board changes an estimate",
      estimates.all_changes(
        before.estimates,
        ((id, _), _, _) => before.is_on_board(id, tx.user_id),
      ),
    )
    proved require kept_estimates

    // A change leaves either all the estimates or all the jobs as they were.
    kept_evidence = tx.keeps_rule(
      "an estimate is never evidence",
      estimates.all_changes(before.estimates, (_, _, _) => false)
        or jobs.all_changes(before.jobs, (_, _, _) => false),
    )
    proved require kept_evidence

    tx.guard_rule(
      "only a cause has an estimate",
      estimates.all_changes(
        before.estimates,
        ((id, cause), _, new) => new is none or after.has_cause(id, cause),
      )
        and trees.all_changes(before.trees, (id, _, _) => {
          estimates.all().under(id).keys().all(((_, cause)) => after.has_cause(id, cause))
        }),
    )

    // A request may break the rules from here on, and then gets 409 with the message.
    tx.guard_rule(
      "an investigation has a board",
      seats.all_changes(before.seats, ((id, _), _, _) => {
        seats.all().under(id).values().any(seat => seat.role is :board)
      }),
      message: "The board needs at least one member.",
    )

    tx.guard_rule(
      "a team is within the quota",
      seats.all_changes(before.seats, ((id, _), _, _) => seats.count_under(id) <= max_team_size),
      message: "The team is full.",
    )

    tx.guard_rule(
      "an investigation's tests are within the quota",
      jobs.all_changes(before.jobs, ((id, _), _, _) => {
        jobs.count_under(id) <= max_tests and jobs.sum_by(it => it.findings, id) <= max_findings
      }),
      message: "There would be too many tests, or they would bear on too many causes.",
    )

    tx.guard_rule(
      "a member's investigations are within the quota",
      investigations.count_by(it => it.founder, tx.user_id) <= max_investigations_founded,
      message: "You have opened too many investigations.",
    )
  }
}
