// A job is one proposed test, from its plan to its result.
import error
import json { Json }
import server/store
import ./evidence { Finding, Ruling }
import ../words { Name, Reason, Title }

// In whatever unit the board likes, such as hours or dollars.
pub type Cost = Int where 1 <= it <= 1_000_000_000_000

pub type Causes = List<Name>
  where not it.is_empty() and has_no_repeats(it), "must name at least one cause, and none twice"

pub type Parts = List<Name>
  where it.size <= 20 and has_no_repeats(it), "must name at most 20 parts, and none twice"

fn has_no_repeats(names: [Name]) -> Bool { Set.of(names).size == names.size }

pub data Plan {
  title: Title,
  cost: Cost,
  causes: Causes,
  needs_intact: Parts = [],
  destroys: Parts = [],
}

pub Plan is Json

// A test can't destroy a part that's already gone, so it requires those intact too.
pub fn Plan.required_parts(self) -> List<Name> {
  claim every part: Name { result.has(part) == @requires(part) }

  @needs_intact + @destroys
}

pub spec fn Plan.requires(self, part: Name) -> Bool {
  @needs_intact.has(part) or @destroys.has(part)
}

pub data Holder { id: Text, name: Text, since: Moment }

// Fails unless that member is the holder.
pub fn Holder.check_is(self, member_id: Str) {
  if @id != member_id {
    fail error.forbidden("Someone else holds that test.", code: "not_yours")
  }
}

// `by` is whoever entered it. That's the job's holder, or the board member who wrote the job off.
pub data TestResult {
  by: Holder,
  at: Moment,
  findings: List<Finding>,
  written_off_from: Holder? = none,
}

pub type Progress = unclaimed | claimed(Holder) | reported(TestResult)

// The board's choice to run a job even though it will spoil the jobs in `over`.
pub data Precedence { over: Set<Name>, ruling: Ruling }
pub Precedence is Json

pub type Job {
  pub readonly name: Name,
  pub readonly plan: Plan,
  pub readonly progress: Progress = :unclaimed,
  pub readonly precedences: List<Precedence> = [],
}
  // The queue trusts a job's precedences, so there's just one way to gain one.
  claim every method except [add_precedence] {
    every name: Name {
      if @has_precedence_over(name) { (old self).has_precedence_over(name) }
    }
  }

pub Job is store.Row

pub fn Job.new(take name: Name, take plan: Plan) -> Job {
  claim result.precedences.is_empty()

  Job { name, plan }
}

pub fn Job.findings(self) -> List<Finding> {
  if @progress is :reported(reported) { reported.findings } else { [] }
}

// Returns whether the plan changed.
pub fn Job.amend(edit self, take plan: Plan) -> Bool {
  claim if succeeds { result == (old plan != old @plan) }
  claim if fails or old plan == old @plan {
    identical(self, old self)
  } else {
    @plan == old plan and @precedences.is_empty()
  }

  if @progress is not :unclaimed {
    fail error.conflict("A test can't be amended once it's claimed.", code: "started")
  }

  if plan == @plan { return false }
  @plan = plan
  @precedences = []
  true
}

// Only the queue calls this, since it knows whether the job may be handed out.
pub fn Job.assign(edit self, take holder: Holder) {
  require @progress is :unclaimed

  @progress = :claimed(holder)
}

// Only the queue calls this, since it knows whether the job may be handed over.
pub fn Job.reassign(edit self, take holder: Holder) {
  require @progress is :claimed(_)
  claim identical(self, Job { ..old self, progress: :claimed(old holder) })

  @progress = :claimed(holder)
}

// Whether both are the same held job, though perhaps with different holders.
pub spec fn Job.is_same_but_for_holder(self, other: Job) -> Bool {
  @progress is :claimed(_)
    and other.progress is :claimed(_)
    and identical(self, Job { ..other, progress: @progress })
}

pub fn Job.holder(self) -> Holder {
  :claimed(holder) =
    @progress else fail error.conflict("Nobody holds that test.", code: "not_claimed")
  holder
}

// Gives the job back without running it, so its parts are still intact.
pub fn Job.release(edit self) {
  _ = @holder()
  @progress = :unclaimed
}

// A result is taken even if the job has since been withdrawn or withheld, because the work may
// already have been done.
pub fn Job.report(edit self, engineer_id: Str, now: Moment, take findings: List<Finding>) {
  claim if succeeds {
    (old @progress) is :claimed(holder) and holder.id == engineer_id
  }

  claim if succeeds {
    @progress is :reported(reported)
      and reported.findings == old findings
      and reported.at == now
      and (old @progress) == :claimed(reported.by)
      and reported.written_off_from is none
  }

  // A test settles nothing that it doesn't bear on, and leaves out nothing that it does.
  claim if succeeds {
    (old findings).size == @plan.causes.size and every cause in @plan.causes {
      any finding in old findings { finding.cause == cause }
    }
  }

  holder = @holder()
  holder.check_is(engineer_id)

  covered = Set.of(findings.map(finding => finding.cause))
  error.check(
    findings.size == @plan.causes.size and @plan.causes.all(cause => covered.has(cause)),
    "Report one finding for each cause that the test bears on, and no others.",
    code: "wrong_causes",
  )

  @progress = :reported(TestResult { by: holder, at: now, findings })
}

// Ends the job without its holder's result. Its parts count as destroyed, and it settles nothing.
pub fn Job.write_off(edit self, take member: Holder, now: Moment, reason: Reason) {
  claim succeeds == ((old @progress) is :claimed(_))
  claim identical(self, Job { ..old self, progress: @progress })
  claim if succeeds {
    (old @progress) is :claimed(holder)
      and @progress is :reported(reported)
      and reported.by == old member
      and reported.at == now
      and reported.written_off_from == holder
      and reported.findings.size == @plan.causes.size
      and every at, cause in @plan.causes {
        reported.findings[at] == Finding { cause, outcome: :unclear, note: reason, set_aside: none }
      }
  }

  holder = @holder()
  findings = @plan.causes.map(cause => Finding { cause, outcome: :unclear, note: reason })
  @progress = :reported(TestResult { by: member, at: now, findings, written_off_from: holder })
}

spec fn is_standing_on(finding: Finding, cause: Str) -> Bool {
  finding.cause == cause and finding.set_aside is none
}

// Stops one finding from counting. The job's parts stay destroyed.
pub fn Job.set_aside(edit self, cause: Str, take ruling: Ruling) {
  claim succeeds == any finding in (old self).findings() { is_standing_on(finding, cause) }
  claim if succeeds {
    any at, finding in (old self).findings() {
      is_standing_on(finding, cause)
        and @findings()
          == (old self).findings().with_item_at(at, Finding { ..finding, set_aside: old ruling })
    }
  }

  claim identical(self, Job { ..old self, progress: @progress })
  claim if succeeds {
    (old @progress) is :reported(was)
      and @progress is :reported(now)
      and now.by == was.by
      and now.at == was.at
      and now.written_off_from == was.written_off_from
      and now.findings.size == was.findings.size
      and every at, finding in now.findings {
        was.findings[at] == finding or was.findings[at] == Finding { ..finding, set_aside: none }
      }
  }

  if edit @progress is :reported(reported) {
    for edit finding in reported.findings {
      if finding.cause == cause and finding.set_aside is none {
        finding.set_aside = ruling
        return
      }
    }
  }

  fail error.conflict("That test has no standing finding on that cause.", code: "no_finding")
}

pub fn Job.has_precedence_over(self, other: Name) -> Bool {
  @precedences.any(precedence => precedence.over.has(other))
}

// Only the queue calls this, since it knows whether there's a deadlock.
pub fn Job.add_precedence(edit self, take precedence: Precedence) { @precedences.push(precedence) }

pub fn Job.lose_precedence_over(edit self, other: Name) {
  claim identical(self, Job { ..old self, precedences: @precedences })
  claim if @progress is not :reported(_) {
    every name: Name {
      @has_precedence_over(name) == (name != other and (old self).has_precedence_over(name))
    }
  } else {
    identical(self, old self)
  }

  // Once the test has run, the ruling is the record of why its parts were given up.
  if @progress is :reported(_) { return }

  for edit precedence in @precedences { precedence.over.retain(name => name != other) }
  @precedences.retain(precedence => not precedence.over.is_empty())
}
