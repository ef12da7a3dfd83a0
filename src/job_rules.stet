// The rules that every change to a stored job has to follow.
part of state

// Whether `rule(investigation_id, was, now)` holds of each job that was added or edited, where
// `was` is none for a new one. It's false if a job was removed, or filed under another owner.
fn all_saved_jobs(before: State, after: State, rule: fn(Str, read Job?, Job) -> Bool) -> Bool {
  after.jobs.all_changes(before.jobs, ((id, _), old_row, new_row) => {
    reader = private_rows.read_as(id)
    new_row?.read(reader) is some(now) and rule(id, old_row?.read(reader), now)
  })
}

// Like `all_saved_jobs`, for a rule that says nothing of a new job.
fn all_edited_jobs(before: State, after: State, rule: fn(Str, Job, Job) -> Bool) -> Bool {
  all_saved_jobs(before, after, (id, was, now) => rule(id, was else return true, now))
}

fn job_rules(before: State, after: State, edit tx: Tx) {
  kept_jobs = tx.keeps_rule(
    "a job is kept, and only its team changes it",
    after.jobs.all_changes(
      before.jobs,
      ((id, _), _, new) => new?.owner == id and before.seats.has((id, tx.user_id)),
    ),
  )
  proved require kept_jobs

  kept_rights = tx.keeps_rule(
    "a job is changed only by those with the right to",
    all_saved_jobs(before, after, (id, was, now) => {
      seat = before.seats.get((id, tx.user_id)) else return false
      earlier = was else return seat.role is :board and now.progress is :unclaimed
      is_theirs_to_change(earlier, now, tx.user_id, seat)
    }),
  )
  proved require kept_rights

  kept_holders = tx.keeps_rule(
    "a job is handed over only to a member of its team",
    all_edited_jobs(before, after, (id, was, now) => {
      :claimed(holder) = was.progress else return true
      :claimed(next) = now.progress else return true
      next == holder or before.seats.get((id, next.id))?.name == next.name
    }),
  )
  proved require kept_holders

  kept_results = tx.keeps_rule(
    "a result is never rewritten",
    all_edited_jobs(before, after, (_, was, now) => keeps_result(was, now)),
  )
  proved require kept_results

  // The queue looked at a job's parts when it handed the job out, and doesn't get to look again.
  kept_plans = tx.keeps_rule(
    "a plan changes only while its job is unclaimed",
    all_edited_jobs(before, after, (_, was, now) => {
      now.plan == was.plan or (was.progress is :unclaimed and now.progress is :unclaimed)
    }),
  )
  proved require kept_plans
}

// A result names whoever entered it, and only the job's holder can settle a cause with it.
fn may_enter(reported: TestResult, holder: Holder, member_id: Str, seat: Seat) -> Bool {
  reported.by.id == member_id and match reported.written_off_from {
    none => reported.by == holder
    some(former) => seat.role is :board
      and reported.by.name == seat.name
      and former == holder
      and reported.findings.all(finding => finding.outcome is :unclear)
  }
}

// A job is claimed in the caller's own name, and leaves its holder by their own report, release or
// handover, or the board's release, handover or write-off. Only the board sets its plan and its
// precedences.
fn is_theirs_to_change(earlier: Job, now: Job, member_id: Str, seat: Seat) -> Bool {
  is_on_board = seat.role is :board
  if not is_on_board and (now.plan != earlier.plan or now.precedences != earlier.precedences) {
    return false
  }

  match (earlier.progress, now.progress) {
    (:unclaimed, :claimed(holder)) => holder.id == member_id and holder.name == seat.name
    (:claimed(holder), :unclaimed) => holder.id == member_id or is_on_board
    (:claimed(holder), :claimed(next)) => if next.id == holder.id {
      next == holder
    } else {
      holder.id == member_id or is_on_board
    }
    (:claimed(holder), :reported(reported)) => may_enter(reported, holder, member_id, seat)
    (:reported(_), :reported(_)) => is_on_board
    else => now.progress == earlier.progress
  }
}

// All that can happen to a job with a result is that a standing finding is set aside.
fn keeps_result(was: Job, now: Job) -> Bool {
  :reported(earlier) = was.progress else return true
  :reported(later) = now.progress else return false
  now.plan == was.plan
    and later.by == earlier.by
    and later.at == earlier.at
    and later.written_off_from == earlier.written_off_from
    and later.findings.size == earlier.findings.size
    and every at, finding in later.findings {
      earlier.findings[at] == finding
        or earlier.findings[at] == Finding { ..finding, set_aside: none }
    }
}

fn precedence_rules(before: State, after: State, edit tx: Tx) {
  tx.guard_rule(
    "a precedence ends when either plan changes",
    all_edited_jobs(before, after, (id, was, now) => {
      now.plan == was.plan or after.jobs.all().under(id).values().all(row => {
        row.read(private_rows.read_as(id)) is some(other)
          and not holds_precedence_involving(other, now.name)
      })
    }),
  )

  kept_precedences = tx.keeps_rule(
    "a precedence lasts until either plan changes",
    all_edited_jobs(before, after, (id, was, now) => {
      now.plan != was.plan or was.precedences.all(precedence => {
        precedence.over.all(rival => {
          now.has_precedence_over(rival) or is_amended(before, after, id, rival)
        })
      })
    }),
  )
  proved require kept_precedences
}

// Once a job has run, its precedences are only a record.
fn holds_precedence_involving(job: Job, name: Name) -> Bool {
  if job.progress is :reported(_) { return false }
  if job.name == name { not job.precedences.is_empty() } else { job.has_precedence_over(name) }
}

fn is_amended(before: State, after: State, id: Str, name: Str) -> Bool {
  reader = private_rows.read_as(id)
  after.jobs.get((id, name))?.read(reader)?.plan != before.jobs.get((id, name))?.read(reader)?.plan
}
