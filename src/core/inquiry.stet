// Where an investigation stands, which follows from its tree and its jobs alone.
import bitset { BitSet }
import ./cut_sets { all_happened }
import ./estimate { Estimate, Likelihood }
import ./evidence { Finding }
import ./job { Cost, Job }
import ./queue { Queue, holder_changes_no_status }
import ./shares { Tally, Weighing, rank }
import ./tree { Tree }
import ../words { Name }
import ./verdicts {
  Verdict, are_open, carry_upward, follow_from, is_possible_world, led_to_fault, real_cause_is_live,
  open_causes, added_unclear_findings_change_nothing, verdicts_are_true,
}

pub type Inquiry {
  pub readonly tree: Tree,
  pub readonly verdicts: List<Verdict>,
  pub readonly queue: Queue,
}
  claim follow_from(@tree, all_findings(@queue.jobs), @verdicts)
  claim are_open(@queue.open_causes, @tree, @verdicts)

pub spec fn all_findings(jobs: [Job]) -> [Finding] {
  jobs.flat_map(job => match job.progress {
    :reported(reported) => reported.findings
    :unclaimed | :claimed(_) => []
  })
}

fn findings_of(jobs: [Job]) -> List<Finding> {
  claim result == all_findings(jobs)
  claim every finding: Finding {
    result.has(finding) == any job in jobs {
      job.progress is :reported(reported) and reported.findings.has(finding)
    }
  }

  jobs.flat_map(job => job.findings())
}

pub fn Inquiry.new(take tree: Tree, take jobs: List<Job>) -> Inquiry {
  claim identical(result.tree, old tree) and identical(result.queue.jobs, old jobs)

  carried = carry_upward(tree, findings_of(jobs))
  Inquiry { queue: Queue(jobs, open_causes(tree, carried)), tree, verdicts: carried }
}

pub fn Inquiry.nodes_with(self, verdict: Verdict) -> BitSet {
  claim every at: Int { result.has(at) == (@verdicts.get(at) == verdict) }

  var nodes = BitSet()
  for at, found in @verdicts {
    if found == verdict { nodes.add(at) }
  }

  nodes
}

spec fn Inquiry.rules_out(self, causes: BitSet) -> Bool {
  any at, verdict in @verdicts { verdict is :excluded and causes.has(at) }
}

pub spec fn Inquiry.survivors(self) -> [BitSet] {
  @tree.explanations.filter(causes => not @rules_out(causes))
}

pub fn Inquiry.surviving_explanations(self) -> List<BitSet> {
  claim identical(result, @survivors())

  excluded = @nodes_with(:excluded)
  @tree.explanations.filter(causes => not causes.has_any(excluded))
}

// Estimates are passed in, and are no part of an Inquiry, so no verdict or status can rest on one.
pub fn Inquiry.weigh(self, estimates: Map<Text, Estimate>) -> Weighing {
  claim result.covers(@survivors())
  claim if estimates.is_empty() { result.is_even() }

  factors = List<Likelihood?>.filled_by(@tree.nodes.size, at => {
    // A cause with no estimate counts as certain too, so that it isn't overlooked.
    if @verdicts[at] is :confirmed { none } else { estimates.get(@tree.nodes[at].name)?.likelihood }
  })

  Weighing(@surviving_explanations(), factors)
}

// While the findings are right, a fault that happened has a true explanation among the survivors,
// and no true one is dropped.
pub proof fn true_explanations_survive(inquiry: Inquiry, happened: [Bool]) {
  require inquiry.tree.is_sound()
  require is_possible_world(inquiry.tree, all_findings(inquiry.queue.jobs), happened)
  claim every causes in inquiry.tree.explanations {
    if all_happened(causes, happened) { inquiry.survivors().has(causes) }
  }

  claim (happened.last() == true)
    == any causes in inquiry.survivors() { all_happened(causes, happened) }

  verdicts_are_true(
    inquiry.tree,
    all_findings(inquiry.queue.jobs),
    inquiry.verdicts,
    happened,
    happened.size,
  )
}

// While the findings are right, no test of a real cause is withdrawn until that cause is confirmed.
pub proof fn real_cause_keeps_its_tests(
  inquiry: Inquiry,
  happened: [Bool],
  cause: Size,
  job: Size,
) {
  require is_possible_world(inquiry.tree, all_findings(inquiry.queue.jobs), happened)
  require inquiry.tree.nodes.get(cause)?.kind == :cause, led_to_fault(inquiry.tree, happened, cause)
  require job < inquiry.queue.jobs.size,
    inquiry.queue.jobs[job].plan.causes.has(inquiry.tree.nodes[cause].name)
  claim inquiry.verdicts[cause] is :confirmed or inquiry.queue.status(job) is not :withdrawn

  real_cause_is_live(
    inquiry.tree,
    all_findings(inquiry.queue.jobs),
    inquiry.verdicts,
    happened,
    cause,
  )
}

// Writing off the job at `at` closes no branch, and reopens none.
pub proof fn write_off_changes_no_verdict(was: Inquiry, now: Inquiry, at: Size, job: Job) {
  require identical(now.tree, was.tree), was.queue.jobs.get(at)?.progress is some(:claimed(_))
  require identical(now.queue.jobs, was.queue.jobs.with_item_at(at, job))
  require job.progress is :reported(reported)
    and every finding in reported.findings { finding.outcome is :unclear }
  claim now.verdicts == was.verdicts

  earlier = all_findings(was.queue.jobs)
  later = all_findings(now.queue.jobs)
  added_unclear_findings_change_nothing(
    was.tree, earlier, later, was.verdicts, now.verdicts, was.verdicts.size,
  )
}

// Handing over the job at `at` changes no finding, verdict or status, so the same jobs are ready.
pub proof fn handover_changes_only_the_holder(was: Inquiry, now: Inquiry, at: Size, job: Job) {
  require identical(now.tree, was.tree)
  require was.queue.jobs.get(at) is some(held) and job.is_same_but_for_holder(held)
  require identical(now.queue.jobs, was.queue.jobs.with_item_at(at, job))
  claim all_findings(now.queue.jobs) == all_findings(was.queue.jobs)
  claim now.verdicts == was.verdicts
  claim every cause: Text {
    now.queue.open_causes.has(cause) == was.queue.open_causes.has(cause)
  }

  claim every i in 0..was.queue.jobs.size { now.queue.status(i) == was.queue.status(i) }

  earlier = all_findings(was.queue.jobs)
  later = all_findings(now.queue.jobs)
  added_unclear_findings_change_nothing(
    was.tree, earlier, later, was.verdicts, now.verdicts, was.verdicts.size,
  )
  holder_changes_no_status(was.queue, now.queue, at, job)
}

// What there is to gain from the ready job at position `at`. `could_rule_out` counts the surviving
// explanations that have one of its open causes, and `share` is theirs between them.
pub data Prospect { at: Size, could_rule_out: Size, share: F64, open_causes: Size, cost: Cost }

fn Prospect.is_better_than(self, other: Prospect) -> Bool {
  // Multiplying by each other's cost compares the gains per unit of cost exactly.
  @gains_times(other.cost) > other.gains_times(@cost)
}

fn Prospect.gains_times(self, factor: Cost) -> (i128, i128) {
  (i128(@could_rule_out) * factor, i128(@open_causes) * factor)
}

spec fn Inquiry.has_any_of(self, causes: BitSet, names: [Name]) -> Bool {
  any at, node in @tree.nodes { causes.has(at) and names.has(node.name) }
}

spec fn Inquiry.measures(self, prospect: Prospect, weighing: Weighing) -> Bool {
  job = @queue.jobs.get(prospect.at) else return false
  open = job.plan.causes.filter(cause => @queue.open_causes.has(cause))
  prospect.cost == job.plan.cost
    and prospect.open_causes == open.size
    and prospect.could_rule_out == @survivors().count(causes => @has_any_of(causes, open))
    and identical(prospect.share, weighing.share_where(causes => @has_any_of(causes, open)))
}

// The most explanations per unit of cost come first, then the most open causes per unit of cost,
// and then the earlier job.
spec fn goes_before(first: Prospect, second: Prospect) -> Bool {
  explanations_lead = first.could_rule_out * second.cost - second.could_rule_out * first.cost
  causes_lead = first.open_causes * second.cost - second.open_causes * first.cost
  if explanations_lead != 0 { return explanations_lead > 0 }
  if causes_lead != 0 { causes_lead > 0 } else { first.at < second.at }
}

fn sort_unweighted(edit prospects: List<Prospect>) {
  proved require every j in 0..prospects.size {
    every i in 0..j { prospects[i].at < prospects[j].at }
  }

  claim is_permutation(prospects, old prospects)
  claim every j in 0..prospects.size {
    every i in 0..j { goes_before(prospects[i], prospects[j]) }
  }

  prospects.sort_with((first, second) => first.is_better_than(second))
}

// The largest share per unit of cost comes first, and ties go as they would with no estimates.
spec fn is_ranked_before(first: Prospect, second: Prospect) -> Bool {
  lead = rank(second.share / F64(second.cost)) - rank(first.share / F64(first.cost))
  if lead != 0 { lead > 0 } else { goes_before(first, second) }
}

// Returns the ready jobs, most useful first.
pub fn Inquiry.ranking(self, estimates: Map<Text, Estimate>) -> List<Prospect> {
  claim every at in 0..@queue.jobs.size {
    (@queue.status(at) is :ready) == any prospect in result { prospect.at == at }
  }

  claim if @tree.is_sound() {
    every prospect in result { @measures(prospect, @weigh(estimates)) }
  }

  claim every j in 0..result.size {
    every i in 0..j {
      if estimates.is_empty() {
        goes_before(result[i], result[j])
      } else {
        is_ranked_before(result[i], result[j])
      }
    }
  }

  weighing = @weigh(estimates)
  positions = @tree.cause_positions()
  var prospects = List<Prospect>()
  for at, job in @queue.jobs {
    invariant every prospect in prospects { prospect.at < at }

    // The sorts are stable, so this order settles the last ties.
    invariant every j in 0..prospects.size {
      every i in 0..j { prospects[i].at < prospects[j].at }
    }

    invariant every i in 0..at {
      (@queue.status(i) is :ready) == any prospect in prospects { prospect.at == i }
    }

    invariant if @tree.is_sound() {
      every prospect in prospects { @measures(prospect, weighing) }
    }

    if @queue.status(at) is not :ready { continue }

    open = @queue.open_causes_of(job)
    Tally { count, share } = @tally_with_any(open, weighing, positions)
    gain = Prospect {
      at,
      could_rule_out: count,
      share,
      open_causes: open.size,
      cost: job.plan.cost,
    }

    prove if @tree.is_sound() { @measures(gain, weighing) }
    prospects.push(gain)
  }

  sort_unweighted(edit prospects)

  // With no estimates, that's already the order of their shares, and no rounding may disturb it.
  if not estimates.is_empty() { prospects.sort_by_int(it => rank(it.share / F64(it.cost))) }
  prospects
}

// A handover leaves the queue as it was, with the same figures and in the same order.
pub proof fn handover_keeps_ranking(
  was: Inquiry,
  now: Inquiry,
  at: Size,
  job: Job,
  estimates: Map<Text, Estimate>,
) {
  require identical(now.tree, was.tree), was.tree.is_sound()
  require was.queue.jobs.get(at) is some(held) and job.is_same_but_for_holder(held)
  require identical(now.queue.jobs, was.queue.jobs.with_item_at(at, job))
  require was.weigh(estimates) returns _, now.weigh(estimates) returns _
  require was.ranking(estimates) returns _, now.ranking(estimates) returns _
  claim identical(now.ranking(estimates), was.ranking(estimates))

  handover_changes_only_the_holder(was, now, at, job)
  earlier = was.ranking(estimates)
  later = now.ranking(estimates)
  weighing = was.weigh(estimates)
  prove every first in earlier {
    every second in later {
      if first.at == second.at { identical(first, second) }
    }
  } by {
    if first.at == second.at { measured_alike(was, now, first, second, weighing) }
  }

  one_way_to_rank(earlier, later, estimates.is_empty(), min(earlier.size, later.size))
}

proof fn measured_alike(
  was: Inquiry,
  now: Inquiry,
  first: Prospect,
  second: Prospect,
  weighing: Weighing,
) {
  require identical(now.tree, was.tree), identical(now.survivors(), was.survivors())
  require every cause: Text {
    now.queue.open_causes.has(cause) == was.queue.open_causes.has(cause)
  }

  require was.measures(first, weighing), now.measures(second, weighing), first.at == second.at
  require identical(now.queue.jobs[first.at].plan, was.queue.jobs[first.at].plan)
  claim identical(first, second)

  names = was.queue.jobs[first.at].plan.causes
  filter_same(names, it => was.queue.open_causes.has(it), it => now.queue.open_causes.has(it))
}

spec fn is_in_order(prospects: [Prospect], is_unweighted: Bool) -> Bool {
  every j in 0..prospects.size {
    every i in 0..j {
      if is_unweighted {
        goes_before(prospects[i], prospects[j])
      } else {
        is_ranked_before(prospects[i], prospects[j])
      }
    }
  }
}

proof fn one_way_to_rank(first: [Prospect], second: [Prospect], is_unweighted: Bool, count: Size) {
  require is_in_order(first, is_unweighted), is_in_order(second, is_unweighted)
  require every prospect in first {
    any other in second { identical(prospect, other) }
  }

  require every prospect in second {
    any other in first { identical(prospect, other) }
  }

  require count <= first.size, count <= second.size
  claim every at in 0..count { identical(first[at], second[at]) }
  claim if count == min(first.size, second.size) { first.size == second.size }

  if count > 0 { one_way_to_rank(first, second, is_unweighted, count - 1) }
}

fn Inquiry.tally_with_any(
  self,
  names: [Name],
  weighing: Weighing,
  positions: Map<Text, Size>,
) -> Tally {
  proved require weighing.covers(@survivors())
  claim if @tree.is_sound() and @tree.locates_causes(positions) {
    result.count == @survivors().count(causes => @has_any_of(causes, names))
      and identical(result.share, weighing.share_where(causes => @has_any_of(causes, names)))
  }

  targets =
    BitSet.of(names.map(cause => positions.get(cause) else panic("an open cause is in the tree")))
  prove if @tree.is_sound() and @tree.locates_causes(positions) {
    every at: Int {
      targets.has(at) == (@tree.nodes.get(at) is some(node) and names.has(node.name))
    }
  }

  weighing.tally(causes => causes.has_any(targets))
}
