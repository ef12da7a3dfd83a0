// Where an investigation stands, which follows from its tree and its jobs alone.
import bitset { BitSet }
import ./cut_sets { all_happened }
import ./evidence { Finding }
import ./job { Job }
import ./queue { Queue, holder_changes_no_status }
import ./tree { Tree }
import ./verdicts {
  Verdict, are_open, carry_upward, follow_from, is_possible_world, led_to_fault, real_cause_is_live,
  open_causes, unclear_results_change_nothing, verdicts_are_true,
}

pub type Inquiry {
  pub readonly tree: Tree,
  pub readonly verdicts: List<Verdict>,
  pub readonly queue: Queue,
}
  claim follow_from(@tree, all_findings(@queue.jobs), @verdicts)
  claim are_open(@queue.open_causes, @tree, @verdicts)

pub spec fn all_findings(jobs: [Job]) -> [Finding] {
  jobs.flat_map(job => match job.progress {
    :reported(reported) => reported.findings
    :unclaimed | :claimed(_) => []
  })
}

fn findings_of(jobs: [Job]) -> List<Finding> {
  claim result == all_findings(jobs)
  claim every finding: Finding {
    result.has(finding) == any job in jobs {
      job.progress is :reported(reported) and reported.findings.has(finding)
    }
  }

  jobs.flat_map(job => job.findings())
}

pub fn Inquiry.new(take tree: Tree, take jobs: List<Job>) -> Inquiry {
  claim identical(result.tree, old tree) and identical(result.queue.jobs, old jobs)

  carried = carry_upward(tree, findings_of(jobs))
  Inquiry { queue: Queue(jobs, open_causes(tree, carried)), tree, verdicts: carried }
}

pub fn Inquiry.nodes_with(self, verdict: Verdict) -> BitSet {
  claim every at: Int { result.has(at) == (@verdicts.get(at) == verdict) }

  var nodes = BitSet()
  for at, found in @verdicts {
    if found == verdict { nodes.add(at) }
  }

  nodes
}

spec fn Inquiry.rules_out(self, causes: BitSet) -> Bool {
  any at, verdict in @verdicts { verdict is :excluded and causes.has(at) }
}

pub spec fn Inquiry.survivors(self) -> [BitSet] {
  @tree.explanations.filter(causes => not @rules_out(causes))
}

pub fn Inquiry.surviving_explanations(self) -> List<BitSet> {
  claim identical(result, @survivors())

  excluded = @nodes_with(:excluded)
  @tree.explanations.filter(causes => not causes.has_any(excluded))
}

// While the findings are right, a fault that happened has a true explanation among the survivors,
// and no true one is dropped.
pub proof fn true_explanations_survive(inquiry: Inquiry, happened: [Bool]) {
  require inquiry.tree.is_sound()
  require is_possible_world(inquiry.tree, all_findings(inquiry.queue.jobs), happened)
  claim every causes in inquiry.tree.explanations {
    if all_happened(causes, happened) { inquiry.survivors().has(causes) }
  }

  claim (happened.last() == true)
    == any causes in inquiry.survivors() { all_happened(causes, happened) }

  verdicts_are_true(
    inquiry.tree,
    all_findings(inquiry.queue.jobs),
    inquiry.verdicts,
    happened,
    happened.size,
  )
}

// While the findings are right, no test of a real cause is withdrawn until that cause is confirmed.
pub proof fn real_cause_keeps_its_tests(
  inquiry: Inquiry,
  happened: [Bool],
  cause: Size,
  job: Size,
) {
  require is_possible_world(inquiry.tree, all_findings(inquiry.queue.jobs), happened)
  require inquiry.tree.nodes.get(cause)?.kind == :cause, led_to_fault(inquiry.tree, happened, cause)
  require job < inquiry.queue.jobs.size,
    inquiry.queue.jobs[job].plan.causes.has(inquiry.tree.nodes[cause].name)
  claim inquiry.verdicts[cause] is :confirmed or inquiry.queue.status(job) is not :withdrawn

  real_cause_is_live(
    inquiry.tree,
    all_findings(inquiry.queue.jobs),
    inquiry.verdicts,
    happened,
    cause,
  )
}

// Writing off the job at `at` closes no branch, and reopens none.
pub proof fn write_off_changes_no_verdict(was: Inquiry, now: Inquiry, at: Size, job: Job) {
  require identical(now.tree, was.tree), was.queue.jobs.get(at)?.progress is some(:claimed(_))
  require identical(now.queue.jobs, was.queue.jobs.with_item_at(at, job))
  require job.progress is :reported(reported)
    and every finding in reported.findings { finding.outcome is :unclear }
  claim now.verdicts == was.verdicts

  earlier = all_findings(was.queue.jobs)
  later = all_findings(now.queue.jobs)
  unclear_results_change_nothing(
    was.tree, earlier, later, was.verdicts, now.verdicts, was.verdicts.size,
  )
}

// Handing over the job at `at` changes no finding, verdict or status, so the same jobs are ready.
pub proof fn handover_changes_only_the_holder(was: Inquiry, now: Inquiry, at: Size, job: Job) {
  require identical(now.tree, was.tree)
  require was.queue.jobs.get(at) is some(held) and job.is_same_but_for_holder(held)
  require identical(now.queue.jobs, was.queue.jobs.with_item_at(at, job))
  claim all_findings(now.queue.jobs) == all_findings(was.queue.jobs)
  claim now.verdicts == was.verdicts
  claim every cause: Text {
    now.queue.open_causes.has(cause) == was.queue.open_causes.has(cause)
  }

  claim every i in 0..was.queue.jobs.size { now.queue.status(i) == was.queue.status(i) }

  earlier = all_findings(was.queue.jobs)
  later = all_findings(now.queue.jobs)
  unclear_results_change_nothing(
    was.tree, earlier, later, was.verdicts, now.verdicts, was.verdicts.size,
  )
  holder_changes_no_status(was.queue, now.queue, at, job)
}
