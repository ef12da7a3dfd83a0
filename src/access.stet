// Who may do what. Handlers look inside rows only through a Viewer.
import error
import server/http
import server/private_rows { Private, Reader }
import server/saved_state { Tx }
import ./core/estimate { Estimate }
import ./core/evidence { Ruling }
import ./core/inquiry { Inquiry }
import ./core/job { Holder, Job }
import ./core/tree { Tree }
import ./state { Seat, State }
import ./words { Name, Reason }

// A member of one investigation's team.
pub check Viewer { reader: Reader, seat: Seat }

pub fn viewer_for(state: State, caller: http.SignedIn<Text>, investigation_id: Str) -> Viewer {
  claim if succeeds { state.seats.has((result.reader.owner, caller.id)) }
  claim if state.seats.has((investigation_id, caller.id)) {
    succeeds and result.reader.owner == investigation_id
  } else {
    fails error.Error { status: 404, .. }
  }

  // Outsiders get 404, as if the investigation didn't exist.
  seat = error.found(state.seats.get((investigation_id, caller.id)))
  Viewer { reader: private_rows.read_as(investigation_id), seat }
}

// Like `viewer_for`, inside a change. Anyone on the team may do an engineer's work.
pub fn writer_for(state: State, tx: Tx, investigation_id: Str) -> Viewer {
  claim if succeeds { state.seats.has((result.reader.owner, tx.user_id)) }
  claim if state.seats.has((investigation_id, tx.user_id)) {
    succeeds
      and result.reader.owner == investigation_id
      and state.seats.row((investigation_id, tx.user_id)) == result.seat
  } else {
    fails error.Error { status: 404, .. }
  }

  seat = error.found(state.seats.get((investigation_id, tx.user_id)))
  Viewer { reader: private_rows.read_as(investigation_id), seat }
}

pub fn board_member_for(state: State, tx: Tx, investigation_id: Str) -> Viewer {
  claim succeeds == (state.seats.row((investigation_id, tx.user_id))?.role == :board)
  claim if succeeds { result.reader.owner == investigation_id }

  viewer = writer_for(state, tx, investigation_id)
  if viewer.seat.role is not :board {
    fail error.forbidden("Only the board may do that.", code: "board_only")
  }

  viewer
}

// An outsider gets the same refusal whatever is stored, even if there's no such investigation.
pub fn refusals_tell_nothing(
  state: State,
  other: State,
  caller: http.SignedIn<Text>,
  tx: Tx,
  id: Str,
) -> ProofOnly<Bool> fails nothing {
  claim result

  if caller.id != tx.user_id
      or state.seats.has((id, caller.id))
      or other.seats.has((id, caller.id)) {
    return proof_only(true)
  }

  first = refusals(state, caller, tx, id)
  second = refusals(other, caller, tx, id)
  proof_only(identical(first, second))
}

fn refusals(
  state: State,
  caller: http.SignedIn<Text>,
  tx: Tx,
  id: Str,
) -> (error.Error?, error.Error?, error.Error?) {
  (
    refusal(() => viewer_for(state, caller, id)),
    refusal(() => writer_for(state, tx, id)),
    refusal(() => board_member_for(state, tx, id)),
  )
}

fn refusal(admit: fn() -> Viewer fails error.Error) -> error.Error? {
  _ = admit() catch refused { return refused }
  none
}

// The board may release or hand over anyone's claim, as when its holder has left.
pub fn Viewer.permit_holder_or_board(self, tx: Tx, holder: Holder) {
  if @seat.role is not :board { holder.check_is(tx.user_id) }
}

// Returns who is acting and when, which is what a claim or a write-off is recorded under.
pub fn Viewer.signature(self, tx: Tx) -> Holder {
  Holder { id: tx.user_id, name: @seat.name, since: tx.now }
}

// Returns the member of the team with that name, as a holder from now on.
pub fn Viewer.successor(self, state: State, tx: Tx, name: Str) -> Holder {
  if tx.members.any_by_name(name) is some(member)
      and state.seats.get((@reader.owner, member.id)) is some(seat) {
    return Holder { id: member.id, name: seat.name, since: tx.now }
  }

  fail error.bad_request("Nobody on the team has that name.", code: "not_on_team")
}

pub fn Viewer.ruling(self, tx: Tx, take reason: Reason) -> Ruling {
  Ruling { by: @seat.name, at: tx.now, reason }
}

// Returns what a lookup found, or fails with 404.
pub fn Viewer.read<T: Copy + Owned>(self, row: Private<T>?) -> T {
  error.found(error.found(row).read(@reader))
}

pub fn Viewer.tree(self, state: State) -> Tree {
  row = state.trees.get(@reader.owner)
    else fail error.new(404, "The board hasn't drawn the tree yet.", code: "no_tree")
  @read(row)
}

spec fn Viewer.has_stored(self, state: State, job: Job) -> Bool {
  state.jobs.row((@reader.owner, job.name))?.read(@reader) is some(stored)
    and identical(stored, job)
}

pub spec fn Viewer.is_unclaimed(self, state: State, name: Name) -> Bool {
  state.jobs.row((@reader.owner, name))?.read(@reader) is some(job) and job.progress is :unclaimed
}

pub fn Viewer.job(self, state: State, name: Str) -> Job {
  claim if succeeds { @has_stored(state, result) }

  job = @read(state.jobs.get((@reader.owner, name)))
  if job.name != name { panic("a job is filed under its name") }
  job
}

// A job that was left out would lose its findings, and the protection of its parts.
spec fn Viewer.are_all_jobs(self, state: State, jobs: [Job]) -> Bool {
  (every job in jobs { @has_stored(state, job) }) and every name: Text {
    if state.jobs.row((@reader.owner, name)) is some(row) {
      row.read(@reader) is some(job) and jobs.has(job)
    }
  }
}

// Returns them in the order of their names.
pub fn Viewer.jobs(self, state: State) -> List<Job> {
  claim @are_all_jobs(state, result)

  var jobs = List<Job>()
  for row in state.jobs.all().under(@reader.owner) {
    invariant every job in jobs { @has_stored(state, job) }

    found = row.value().read(@reader) else panic("a job is filed under its owner")
    if found.name != row.key().1 { panic("a job is filed under its name") }
    jobs.push(found)
  }

  jobs
}

pub fn Viewer.inquiry(self, state: State) -> Inquiry {
  claim if succeeds {
    state.trees.row(@reader.owner)?.read(@reader) is some(tree) and identical(result.tree, tree)
  }

  claim if succeeds { @are_all_jobs(state, result.queue.jobs) }

  Inquiry(@tree(state), @jobs(state))
}

pub spec fn Viewer.has_saved(self, was: State, now: State, job: Job) -> Bool {
  @has_stored(now, job) and now.jobs.differs_only_at(was.jobs, (@reader.owner, job.name))
}

pub fn Viewer.save(self, edit state: State, take job: Job) {
  claim @has_saved(old state, state, old job)

  state.jobs.put((@reader.owner, job.name), Private(@reader.owner, job))
}

// Whether `now` has the same jobs as `was`, but for this investigation's precedences, of which it
// has lost only those over `name`.
spec fn Viewer.ended_only_precedences_over(self, was: State, now: State, name: Name) -> Bool {
  every key: (Text, Text) {
    identical(now.jobs.row(key), was.jobs.row(key))
      or (key.0 == @reader.owner
        and was.jobs.row(key)?.read(@reader) is some(earlier)
        and now.jobs.row(key)?.read(@reader) is some(later)
        and identical(later.plan, earlier.plan)
        and identical(later.progress, earlier.progress)
        and every rival: Name {
          if rival != name and earlier.has_precedence_over(rival) {
            later.has_precedence_over(rival)
          }
        })
  }
}

pub fn Viewer.end_precedences_over(self, edit state: State, name: Name) {
  claim @ended_only_precedences_over(old state, state, name)

  for other in take @jobs(state) {
    if not other.has_precedence_over(name) { continue }
    var rival = other
    rival.lose_precedence_over(name)
    @save(edit state, rival)
  }
}

spec fn Viewer.has_estimate(self, state: State, cause: Str, estimate: Estimate?) -> Bool {
  match state.estimates.row((@reader.owner, cause)) {
    some(row) => row.read(@reader) is some(stored) and identical(estimate, some(stored))
    none => estimate is none
  }
}

// Returns them by their causes, in order of name.
pub fn Viewer.estimates(self, state: State) -> Map<Text, Estimate> {
  claim every cause: Text { @has_estimate(state, cause, result.get(cause)) }

  var estimates = Map<Text, Estimate>()
  for row in state.estimates.all().under(@reader.owner) {
    invariant every cause: Text {
      if estimates.has(cause) or not _rest.rows_left().has((@reader.owner, cause)) {
        @has_estimate(state, cause, estimates.get(cause))
      }
    }

    estimates[row.key().1] =
      row.value().read(@reader) else panic("an estimate is filed under its owner")
  }

  estimates
}

// Replaces the cause's estimate, or with none, takes it away.
pub fn Viewer.set_estimate(self, edit state: State, cause: Str, take estimate: Estimate?) {
  claim @has_estimate(state, cause, old estimate)
  claim state.estimates.differs_only_at((old state).estimates, (@reader.owner, cause))
  claim identical(state, State { ..old state, estimates: state.estimates })

  match take estimate {
    some(given) => state.estimates.put((@reader.owner, cause), Private(@reader.owner, given))
    none => state.estimates.remove((@reader.owner, cause))
  }
}
