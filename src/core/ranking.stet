// Ranks the ready jobs by how much each could rule out for its cost.
import bitset { BitSet }
import ./estimate { Estimate }
import ./inquiry { Inquiry, handover_changes_only_the_holder }
import ./job { Cost, Job }
import ./shares { Tally, Weighing, descending_key, weigh }
import ../words { Name }

// What there is to gain from the ready job at position `at`. `could_rule_out` counts the surviving
// explanations that have one of its open causes, and `share` is theirs between them.
pub data Prospect { at: Size, could_rule_out: Size, share: F64, open_causes: Size, cost: Cost }

fn Prospect.is_better_than(self, other: Prospect) -> Bool {
  // Multiplying by each other's cost compares the gains per unit of cost exactly.
  @gains_times(other.cost) > other.gains_times(@cost)
}

fn Prospect.gains_times(self, factor: Cost) -> (i128, i128) {
  (i128(@could_rule_out) * factor, i128(@open_causes) * factor)
}

spec fn has_any_of(inquiry: Inquiry, causes: BitSet, names: [Name]) -> Bool {
  any at, node in inquiry.tree.nodes { causes.has(at) and names.has(node.name) }
}

spec fn measures(inquiry: Inquiry, prospect: Prospect, weighing: Weighing) -> Bool {
  job = inquiry.queue.jobs.get(prospect.at) else return false
  open = job.plan.causes.filter(cause => inquiry.queue.open_causes.has(cause))
  prospect.cost == job.plan.cost
    and prospect.open_causes == open.size
    and prospect.could_rule_out
      == inquiry.survivors().count(causes => has_any_of(inquiry, causes, open))
    and identical(prospect.share, weighing.share_where(causes => has_any_of(inquiry, causes, open)))
}

// The most explanations per unit of cost come first, then the most open causes per unit of cost,
// and then the earlier job.
spec fn goes_before(first: Prospect, second: Prospect) -> Bool {
  explanations_lead = first.could_rule_out * second.cost - second.could_rule_out * first.cost
  causes_lead = first.open_causes * second.cost - second.open_causes * first.cost
  if explanations_lead != 0 { return explanations_lead > 0 }
  if causes_lead != 0 { causes_lead > 0 } else { first.at < second.at }
}

fn sort_unweighted(edit prospects: List<Prospect>) {
  proved require every j in 0..prospects.size {
    every i in 0..j { prospects[i].at < prospects[j].at }
  }

  claim is_permutation(prospects, old prospects)
  claim every j in 0..prospects.size {
    every i in 0..j { goes_before(prospects[i], prospects[j]) }
  }

  prospects.sort_with((first, second) => first.is_better_than(second))
}

// The largest share per unit of cost comes first, and ties go as they would with no estimates.
spec fn is_ranked_before(first: Prospect, second: Prospect) -> Bool {
  lead =
    descending_key(second.share / F64(second.cost)) - descending_key(first.share / F64(first.cost))
  if lead != 0 { lead > 0 } else { goes_before(first, second) }
}

spec fn is_in_order(prospects: [Prospect], is_unweighted: Bool) -> Bool {
  every j in 0..prospects.size {
    every i in 0..j {
      if is_unweighted {
        goes_before(prospects[i], prospects[j])
      } else {
        is_ranked_before(prospects[i], prospects[j])
      }
    }
  }
}

// Returns the ready jobs, most useful first.
pub fn best_first(inquiry: Inquiry, estimates: Map<Text, Estimate>) -> List<Prospect> {
  claim every at in 0..inquiry.queue.jobs.size {
    (inquiry.queue.status(at) is :ready) == any prospect in result { prospect.at == at }
  }

  claim if inquiry.tree.is_sound() {
    every prospect in result { measures(inquiry, prospect, weigh(inquiry, estimates)) }
  }

  claim is_in_order(result, is_unweighted: estimates.is_empty())

  weighing = weigh(inquiry, estimates)
  positions = inquiry.tree.cause_positions()
  var prospects = List<Prospect>()
  for at, job in inquiry.queue.jobs {
    invariant every prospect in prospects { prospect.at < at }

    // The sorts are stable, so this order settles the last ties.
    invariant every j in 0..prospects.size {
      every i in 0..j { prospects[i].at < prospects[j].at }
    }

    invariant every i in 0..at {
      (inquiry.queue.status(i) is :ready) == any prospect in prospects { prospect.at == i }
    }

    invariant if inquiry.tree.is_sound() {
      every prospect in prospects { measures(inquiry, prospect, weighing) }
    }

    if inquiry.queue.status(at) is not :ready { continue }

    open = inquiry.queue.open_causes_of(job)
    Tally { count, share } = tally_with_any(inquiry, open, weighing, positions)
    gain = Prospect {
      at,
      could_rule_out: count,
      share,
      open_causes: open.size,
      cost: job.plan.cost,
    }

    prove if inquiry.tree.is_sound() { measures(inquiry, gain, weighing) }
    prospects.push(gain)
  }

  sort_unweighted(edit prospects)

  // With no estimates, that's already the order of their shares, and no rounding may disturb it.
  if not estimates.is_empty() {
    prospects.sort_by_int(it => descending_key(it.share / F64(it.cost)))
  }

  prospects
}

fn tally_with_any(
  inquiry: Inquiry,
  names: [Name],
  weighing: Weighing,
  positions: Map<Text, Size>,
) -> Tally {
  proved require weighing.covers(inquiry.survivors())
  claim if inquiry.tree.is_sound() and inquiry.tree.locates_causes(positions) {
    result.count == inquiry.survivors().count(causes => has_any_of(inquiry, causes, names))
      and identical(
        result.share,
        weighing.share_where(causes => has_any_of(inquiry, causes, names)),
      )
  }

  targets =
    BitSet.of(names.map(cause => positions.get(cause) else panic("an open cause is in the tree")))
  prove if inquiry.tree.is_sound() and inquiry.tree.locates_causes(positions) {
    every at: Int {
      targets.has(at) == (inquiry.tree.nodes.get(at) is some(node) and names.has(node.name))
    }
  }

  weighing.tally(causes => causes.has_any(targets))
}

// A handover leaves the queue as it was, with the same figures and in the same order.
pub proof fn handover_keeps_ranking(
  was: Inquiry,
  now: Inquiry,
  at: Size,
  job: Job,
  estimates: Map<Text, Estimate>,
) {
  require identical(now.tree, was.tree), was.tree.is_sound()
  require was.queue.jobs.get(at) is some(held) and job.is_same_but_for_holder(held)
  require identical(now.queue.jobs, was.queue.jobs.with_item_at(at, job))
  require weigh(was, estimates) returns _, weigh(now, estimates) returns _
  require best_first(was, estimates) returns _, best_first(now, estimates) returns _
  claim identical(best_first(now, estimates), best_first(was, estimates))

  handover_changes_only_the_holder(was, now, at, job)
  earlier = best_first(was, estimates)
  later = best_first(now, estimates)
  weighing = weigh(was, estimates)
  prove every first in earlier {
    every second in later {
      if first.at == second.at { identical(first, second) }
    }
  } by {
    if first.at == second.at { measured_alike(was, now, first, second, weighing) }
  }

  one_way_to_rank(earlier, later, estimates.is_empty(), min(earlier.size, later.size))
}

proof fn measured_alike(
  was: Inquiry,
  now: Inquiry,
  first: Prospect,
  second: Prospect,
  weighing: Weighing,
) {
  require identical(now.tree, was.tree), identical(now.survivors(), was.survivors())
  require every cause: Text {
    now.queue.open_causes.has(cause) == was.queue.open_causes.has(cause)
  }

  require measures(was, first, weighing), measures(now, second, weighing), first.at == second.at
  require identical(now.queue.jobs[first.at].plan, was.queue.jobs[first.at].plan)
  claim identical(first, second)

  names = was.queue.jobs[first.at].plan.causes
  filter_same(names, it => was.queue.open_causes.has(it), it => now.queue.open_causes.has(it))
}

proof fn one_way_to_rank(first: [Prospect], second: [Prospect], is_unweighted: Bool, count: Size) {
  require is_in_order(first, is_unweighted), is_in_order(second, is_unweighted)
  require every prospect in first {
    any other in second { identical(prospect, other) }
  }

  require every prospect in second {
    any other in first { identical(prospect, other) }
  }

  require count <= first.size, count <= second.size
  claim every at in 0..count { identical(first[at], second[at]) }
  claim if count == min(first.size, second.size) { first.size == second.size }

  if count > 0 { one_way_to_rank(first, second, is_unweighted, count - 1) }
}
