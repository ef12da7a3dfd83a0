// Decides which jobs may be handed out. No status is stored, so a job comes back by itself when one
// of its causes reopens.
part deadlock

import bitset { BitSet }
import error
import graph
import json { Json }
import ./evidence { Ruling }
import ./job { Holder, Job, Precedence }
import ./waits { Waits, chain_starts_with_wait, same_waits_lead_alike }
import ../words { Name }

// A job has the first of these that applies.
pub table Status | meaning: Literal {
  done           | "Its result is in."
  withdrawn      | "It bears on no open cause."
  impossible     | "A part that it requires has been destroyed."
  withheld       | "It would destroy a part that a needed test requires intact."
  claimed        | "An engineer holds it."
  waiting        | "An engineer holds a test that destroys a part that it requires."
  ready          | "It may be claimed."
}

pub Status is Json

spec fn bears_on_any(job: Job, causes: Set<Text>) -> Bool {
  any cause in job.plan.causes { causes.has(cause) }
}

spec fn is_destroyed(jobs: [Job], part: Name) -> Bool {
  any job in jobs { job.progress is :reported(_) and job.plan.destroys.has(part) }
}

spec fn is_being_destroyed(jobs: [Job], part: Name) -> Bool {
  any job in jobs { job.progress is :claimed(_) and job.plan.destroys.has(part) }
}

spec fn has_lost_part(jobs: [Job], job: Job) -> Bool {
  any part: Name { job.plan.requires(part) and is_destroyed(jobs, part) }
}

// An engineer's parts are safe until they've finished, even if their test no longer matters.
spec fn is_needed(jobs: [Job], open_causes: Set<Text>, job: Job) -> Bool {
  match job.progress {
    :unclaimed => bears_on_any(job, open_causes) and not has_lost_part(jobs, job)
    :claimed(_) => true
    :reported(_) => false
  }
}

// Whether running the job at `at` would destroy a part that a needed job at `other` requires.
spec fn endangers(jobs: [Job], open_causes: Set<Text>, at: Size, other: Size) -> Bool {
  at != other
    and jobs.get(at) is some(job)
    and jobs.get(other) is some(victim)
    and is_needed(jobs, open_causes, victim)
    and any part in job.plan.destroys { victim.plan.requires(part) }
}

pub type Queue {
  pub readonly jobs: List<Job>,
  pub readonly open_causes: Set<Text>,
  // For each job, the positions of the jobs that it's withheld for.
  pub readonly blockers: List<BitSet>,
  destroyed: Set<Name>,
  being_destroyed: Set<Name>,
  waits: Waits,
  // Who would wait for whom if the board had given no precedence.
  unruled_waits: Waits,
}
  claim every part: Name { @destroyed.has(part) == is_destroyed(@jobs, part) }
  claim every part: Name {
    @being_destroyed.has(part) == is_being_destroyed(@jobs, part)
  }
  claim @blockers.size == @jobs.size and every at, blocking in @blockers {
    every other: Size { blocking.has(other) == @would_spoil(at, other) }
  }
  claim every at: Size, other: Size {
    @waits.has(at, other) == (@jobs.get(at)?.progress == :unclaimed and @would_spoil(at, other))
  }
  claim every at: Size, other: Size {
    @unruled_waits.has(at, other)
      == (@jobs.get(at)?.progress == :unclaimed and endangers(@jobs, @open_causes, at, other))
  }

// Whether the job at `at` endangers the one at `other`, without the board's leave.
pub spec fn Queue.would_spoil(self, at: Size, other: Size) -> Bool {
  endangers(@jobs, @open_causes, at, other) and not is_given_up(@jobs, @unruled_waits, other, at)
}

pub fn Queue.new(take jobs: List<Job>, take open_causes: Set<Text>) -> Queue {
  claim identical(result.jobs, old jobs) and identical(result.open_causes, old open_causes)

  destroyed = parts_destroyed(jobs, job => job.progress is :reported(_))
  being_destroyed = parts_destroyed(jobs, job => job.progress is :claimed(_))
  users = users_by_part(jobs, open_causes, destroyed)
  endangered = List.filled_by(jobs.size, at => other_users(users, jobs[at].plan.destroys, at))
  prove every at, victims in endangered {
    every other: Size {
      victims.has(other) == endangers(jobs, open_causes, at, other)
    }
  }

  unruled_waits = waits_among(jobs, endangered)
  blockers = List.filled_by(jobs.size, at => not_given_up(jobs, unruled_waits, endangered[at], at))
  waits = waits_among(jobs, blockers)
  Queue { jobs, open_causes, blockers, destroyed, being_destroyed, waits, unruled_waits }
}

spec fn is_listed(users: Map<Name, BitSet>, part: Name, at: Size) -> Bool {
  users.get(part) is some(positions) and positions.has(at)
}

// Whether `users` is right about the first `count` jobs, and has no others.
spec fn lists_users(
  users: Map<Name, BitSet>,
  jobs: [Job],
  open_causes: Set<Text>,
  count: Int,
) -> Bool {
  every part: Name, at: Size {
    is_listed(users, part, at)
      == (at < count
        and jobs.get(at) is some(job)
        and is_needed(jobs, open_causes, job)
        and job.plan.requires(part))
  }
}

// Returns, for each part, the positions of the needed jobs that require it.
fn users_by_part(jobs: [Job], open_causes: Set<Text>, destroyed: Set<Name>) -> Map<Name, BitSet> {
  proved require every part: Name { destroyed.has(part) == is_destroyed(jobs, part) }
  claim lists_users(result, jobs, open_causes, jobs.size)

  var users = Map<Name, BitSet>()
  for at, job in jobs {
    invariant lists_users(users, jobs, open_causes, at)

    keeps_its_parts = match job.progress {
      :unclaimed =>
        job.plan.causes.any(cause => open_causes.has(cause)) and not requires_any(job, destroyed)
      :claimed(_) => true
      :reported(_) => false
    }

    if keeps_its_parts { add_user(edit users, job.plan.required_parts(), at) }
  }

  users
}

fn parts_destroyed(jobs: [Job], counts: fn(Job) -> Bool) -> Set<Name> {
  claim every part: Name {
    result.has(part) == any job in jobs { counts(job) and job.plan.destroys.has(part) }
  }

  var parts = Set<Name>()
  for job in jobs {
    if counts(job) { parts.extend(job.plan.destroys) }
  }

  parts
}

fn add_user(edit users: Map<Name, BitSet>, parts: [Name], user: Size) {
  claim every part: Name, at: Size {
    is_listed(users, part, at)
      == (is_listed(old users, part, at) or (at == user and parts.has(part)))
  }

  for part in parts { users.get_or_insert(part, BitSet()).add(user) }
}

fn other_users(users: Map<Name, BitSet>, parts: [Name], user: Size) -> BitSet {
  claim every other: Size {
    result.has(other) == (other != user and any part in parts { is_listed(users, part, other) })
  }

  var others = BitSet()
  for done, part in parts {
    invariant every other: Size {
      others.has(other) == any seen in parts[..done] { is_listed(users, seen, other) }
    }

    if users.get(part) is some(positions) { others.add_all(positions) }
  }

  others.remove(user)
  others
}

pub fn Queue.open_causes_of(self, job: Job) -> List<Name> {
  job.plan.causes.filter(cause => @open_causes.has(cause))
}

fn requires_any(job: Job, parts: Set<Name>) -> Bool {
  claim result == any part: Name { job.plan.requires(part) and parts.has(part) }

  job.plan.required_parts().any(part => parts.has(part))
}

pub spec fn Queue.can_still_run(self, job: Job) -> Bool {
  job.progress is not :reported(_) and not has_lost_part(@jobs, job)
}

pub fn Queue.status(self, at: Size) -> Status {
  require at < @jobs.size
  claim (result is :done) == (@jobs[at].progress is :reported(_))
  claim (result is :withdrawn)
    == (result is not :done and not bears_on_any(@jobs[at], @open_causes))
  claim if result is not :done | :withdrawn {
    (result is :impossible) == has_lost_part(@jobs, @jobs[at])
  }

  claim if result is not :done | :withdrawn | :impossible {
    (result is :withheld) == any other in 0..@jobs.size { @would_spoil(at, other) }
  }

  claim if result is :claimed | :waiting | :ready {
    (result is :claimed) == (@jobs[at].progress is :claimed(_))
  }

  claim if result is :waiting | :ready {
    (result is :waiting) == any part: Name {
      @jobs[at].plan.requires(part) and is_being_destroyed(@jobs, part)
    }
  }

  job = @jobs[at]
  if job.progress is :reported(_) { return :done }
  if @open_causes_of(job).is_empty() { return :withdrawn }
  if requires_any(job, @destroyed) { return :impossible }
  if not @blockers[at].is_empty() { return :withheld }
  if job.progress is :claimed(_) { return :claimed }
  if requires_any(job, @being_destroyed) { :waiting } else { :ready }
}

// Returns the job as it is once `holder` has claimed it, or fails with the reason that they can't.
pub fn Queue.hand_out(self, at: Size, take holder: Holder) -> Job {
  require at < @jobs.size
  claim succeeds == (@status(at) is :ready)
  claim if succeeds {
    result.progress == :claimed(old holder)
      and result.name == @jobs[at].name
      and result.plan == @jobs[at].plan
      and identical(result.precedences, @jobs[at].precedences)
  }

  // Nobody is sent to do work that's taken, or pointless, or whose part is gone or going.
  claim if succeeds {
    @jobs[at].progress is :unclaimed and bears_on_any(@jobs[at], @open_causes)
  }

  claim if succeeds {
    every other in @jobs {
      if other.progress is not :unclaimed {
        every part in other.plan.destroys { not @jobs[at].plan.requires(part) }
      }
    }
  }

  // Nor is anybody sent to destroy what a needed test requires.
  claim if succeeds {
    every other in 0..@jobs.size { not @would_spoil(at, other) }
  }

  // Whatever the board has ruled, a needed test loses a part only if it can't go first, because
  // it's stuck behind this very job.
  claim if succeeds {
    every other in 0..@jobs.size {
      if endangers(@jobs, @open_causes, at, other) { @unruled_waits.leads_to(other, at) }
    }
  }

  // Whatever the board has ruled, nobody is sent to destroy a part that an engineer is using.
  claim if succeeds {
    every other in @jobs {
      if other.progress is :claimed(_) {
        every part in @jobs[at].plan.destroys { not other.plan.requires(part) }
      }
    }
  }

  status = @status(at)
  if status is not :ready {
    fail error.conflict("That test can't be claimed. {status.meaning}", code: "{status}")
  }

  var job = @jobs[at]
  job.assign(holder)
  job
}

// Returns the job as it is once it has passed straight from its holder to `successor`.
pub fn Queue.hand_over(self, at: Size, take successor: Holder) -> Job {
  require at < @jobs.size
  claim succeeds
    == (@jobs[at].progress is :claimed(holder)
      and (holder.id == (old successor).id
        or not (has_lost_part(@jobs, @jobs[at])
          or any other in 0..@jobs.size { @would_spoil(at, other) })))
  claim (fails error.Error { status: 409, code: "withheld", .. })
    == (@jobs[at].progress is :claimed(holder)
      and holder.id != (old successor).id
      and any other in 0..@jobs.size { @would_spoil(at, other) })
  claim if succeeds { result.is_same_but_for_holder(@jobs[at]) }
  claim if succeeds {
    @jobs[at].progress is :claimed(holder)
      and result.progress
        == :claimed(if holder.id == (old successor).id { holder } else { old successor })
  }

  var job = @jobs[at]
  if job.holder().id == successor.id { return job }

  // This can't go by the job's status, since `withdrawn` hides both of these.
  if not @blockers[at].is_empty() { fail handover_refusal(:withheld) }
  if requires_any(job, @destroyed) { fail handover_refusal(:impossible) }

  job.reassign(successor)
  job
}

fn handover_refusal(reason: Status) -> error.Error {
  require reason is :withheld | :impossible

  // `hand_over` has a claim about the code, and the prover can't read one that's interpolated.
  code: error.Sentence = if reason is :withheld { "withheld" } else { "impossible" }
  error.conflict("That test can't be handed over. {reason.meaning}", code: code)
}

pub proof fn holder_changes_no_status(was: Queue, now: Queue, at: Size, job: Job) {
  require was.jobs.get(at) is some(held) and job.is_same_but_for_holder(held)
  require identical(now.jobs, was.jobs.with_item_at(at, job))
  require every cause: Text { now.open_causes.has(cause) == was.open_causes.has(cause) }
  claim every i in 0..was.jobs.size { now.status(i) == was.status(i) }

  prove every part: Name { is_destroyed(now.jobs, part) == is_destroyed(was.jobs, part) }
  prove every part: Name {
    is_being_destroyed(now.jobs, part) == is_being_destroyed(was.jobs, part)
  }

  prove every i: Size, other: Size {
    endangers(now.jobs, now.open_causes, i, other) == endangers(was.jobs, was.open_causes, i, other)
  }

  same_waits_lead_alike(was.unruled_waits, now.unruled_waits)
}

pub fn Queue.position_of(self, name: Str) -> Size {
  error.found(@jobs.find_where(job => job.name == name))
}
