// What the board is told: the surviving explanations, and the evidence for each closed branch.
import bitset { BitSet }
import json { Json }
import ./estimate { Estimate, Likelihood }
import ./evidence { Finding, Outcome, Ruling }
import ./grounds { grounds, rests_on }
import ./inquiry { Inquiry }
import ./job { Job, TestResult }
import ./queue { Queue }
import ./shares { Weighing, Weighted, descending_key, weigh }
import ./verdicts { Verdict }
import ../words { Name }

// `unexplained` means that all is ruled out, so a finding is wrong or the tree lacks a cause.
pub type Conclusion = undecided | explained | unexplained

table conclusion_for(top: Verdict) -> Conclusion {
  :confirmed               => :explained
  :excluded                => :unexplained
  :disputed or :unresolved => :undecided
}

pub data Explanation { causes: List<Name>, unconfirmed: List<Name>, share: F64 }
pub data ClosedBranch { name: Name, title: Text, verdict: Verdict, rests_on: List<Name> }

pub data OpenCause {
  name: Name,
  title: Text,
  verdict: Verdict,
  tests_left: List<Name>,
  share: F64,
  likelihood: Likelihood?,
}

pub data Evidence {
  test: Name,
  outcome: Outcome,
  note: Text,
  by: Text,
  at: Moment,
  written_off_from: Text?,
  set_aside: Ruling?,
}

pub data Report {
  conclusion: Conclusion,
  explanation_count: Size,
  explanations: List<Explanation>,
  closed_branches: List<ClosedBranch>,
  open_causes: List<OpenCause>,
  unestimated_causes: List<Name>,
  // These were never settled, but lie only under branches that are excluded.
  moot_causes: List<Name>,
  deadlocks: List<List<Name>>,
  // Every finding, by its cause.
  evidence: Map<Text, List<Evidence>>,
}

pub Report is Json

// `offset` and `limit` choose a page of the explanations.
pub fn Report.new(
  inquiry: Inquiry,
  estimates: Map<Text, Estimate>,
  offset: Size,
  limit: Size,
) -> Report {
  claim (result.conclusion is :explained) == (inquiry.verdicts[inquiry.tree.top()] is :confirmed)
  claim (result.conclusion is :unexplained) == (inquiry.verdicts[inquiry.tree.top()] is :excluded)
  claim result.explanation_count == inquiry.survivors().size
  claim result.explanations.size == min(limit, max(result.explanation_count - offset, 0))
  claim every at, shown in result.explanations {
    weighed = likeliest_first(inquiry, weigh(inquiry, estimates))[offset + at]
    shown.describes(inquiry, weighed.causes)
      and identical(shown.share, weigh(inquiry, estimates).share_of(weighed.weight))
  }

  claim has_closed_branches(result.closed_branches, inquiry)
  claim has_open_causes(result.open_causes, inquiry)
  claim every cause in result.open_causes {
    cause.is_weighed(inquiry, estimates, weigh(inquiry, estimates))
  }

  claim result.unestimated_causes
    == result.open_causes.map(cause => cause.name).filter(name => not estimates.has(name))
  claim has_moot_causes(result.moot_causes, inquiry)
  claim has_all_evidence(result.evidence, inquiry.queue.jobs)

  weighing = weigh(inquiry, estimates)
  surviving = likeliest_first(inquiry, weighing)
  page = surviving[min(offset, surviving.size)..].first_items(limit)
  open = open_causes(inquiry, estimates, weighing)

  Report {
    conclusion: conclusion_for(inquiry.verdicts[inquiry.tree.top()]),
    explanation_count: surviving.size,
    explanations: page.map(
      shown => Explanation(inquiry, shown.causes, weighing.share_of(shown.weight))
    ),
    closed_branches: closed_branches(inquiry),
    unestimated_causes: open.map(cause => cause.name).filter(name => not estimates.has(name)),
    open_causes: open,
    moot_causes: moot_causes(inquiry),
    deadlocks: deadlocks(inquiry),
    evidence: evidence_by_cause(inquiry),
  }
}

// Returns the explanations, starting with those that have the least left to confirm.
fn best_supported_first(inquiry: Inquiry, weighing: Weighing) -> List<Weighted> {
  claim is_permutation(result, weighing.explanations)

  confirmed = inquiry.nodes_with(:confirmed)
  var surviving = copy weighing.explanations
  surviving.sort_by_int(it => it.causes.count() - it.causes.count_shared(confirmed))
  surviving
}

fn likeliest_first(inquiry: Inquiry, weighing: Weighing) -> List<Weighted> {
  claim is_permutation(result, weighing.explanations)
  claim every j in 0..result.size {
    every i in 0..j {
      descending_key(weighing.share_of(result[i].weight))
        <= descending_key(weighing.share_of(result[j].weight))
    }
  }

  claim if weighing.is_even() { identical(result, best_supported_first(inquiry, weighing)) }

  var surviving = best_supported_first(inquiry, weighing)
  surviving.sort_by_int(it => descending_key(weighing.share_of(it.weight)))
  surviving
}

spec fn Explanation.describes(self, inquiry: Inquiry, causes: BitSet) -> Bool {
  inquiry.tree.are_names_of(@causes, causes) and every name: Name {
    @unconfirmed.has(name) == any at, node in inquiry.tree.nodes {
      causes.has(at) and node.name == name and inquiry.verdicts.get(at) != :confirmed
    }
  }
}

fn Explanation.new(inquiry: Inquiry, causes: BitSet, share: F64) -> Explanation {
  claim result.describes(inquiry, causes) and identical(result.share, share)

  var unconfirmed = copy causes
  unconfirmed.remove_all(inquiry.nodes_with(:confirmed))
  Explanation {
    causes: inquiry.tree.names_of(causes),
    unconfirmed: inquiry.tree.names_of(unconfirmed),
    share,
  }
}

spec fn ClosedBranch.describes(self, inquiry: Inquiry, at: Size) -> Bool {
  inquiry.tree.nodes.get(at) is some(node)
    and @name == node.name
    and @title == node.title
    and inquiry.verdicts.get(at) == @verdict
    and @verdict is :confirmed | :excluded
    and every name: Name {
      @rests_on.has(name) == any below, cause in inquiry.tree.nodes {
        cause.name == name and rests_on(inquiry.tree, inquiry.verdicts, at, below)
      }
    }
}

// Just the closed branches are listed, each with all that it rests on.
spec fn has_closed_branches(listed: [ClosedBranch], inquiry: Inquiry) -> Bool {
  (every branch in listed {
    any at in 0..inquiry.verdicts.size { branch.describes(inquiry, at) }
  })
    and every at, verdict in inquiry.verdicts {
      if verdict is :confirmed | :excluded {
        any branch in listed { branch.describes(inquiry, at) }
      }
    }
}

// Each branch comes before those under it.
fn closed_branches(inquiry: Inquiry) -> List<ClosedBranch> {
  claim has_closed_branches(result, inquiry)

  traced = grounds(inquiry.tree, inquiry.verdicts)
  var branches = List<ClosedBranch>()
  for at, node in reverse inquiry.tree.nodes {
    // No closed branch has been passed over.
    invariant every i in at..inquiry.verdicts.size {
      if inquiry.verdicts[i].is_closed() {
        any listed in branches { listed.describes(inquiry, i) }
      }
    }

    verdict = inquiry.verdicts[at]
    if not verdict.is_closed() { continue }
    causes = inquiry.tree.names_of(traced[at])
    branch = ClosedBranch { name: node.name, title: node.title, verdict, rests_on: causes }
    prove branch.describes(inquiry, at)
    branches.push(branch)
  }

  branches
}

spec fn is_left(jobs: [Job], queue: Queue, test: Name, cause: Name) -> Bool {
  any job in jobs {
    job.name == test and job.plan.causes.has(cause) and queue.can_still_run(job)
  }
}

spec fn OpenCause.is_in(self, inquiry: Inquiry) -> Bool {
  any at, node in inquiry.tree.nodes {
    node.name == @name and node.title == @title and inquiry.verdicts.get(at) == @verdict
  }
}

spec fn OpenCause.has_tests_left(self, queue: Queue) -> Bool {
  every test: Name {
    @tests_left.has(test) == is_left(queue.jobs, queue, test, @name)
  }
}

spec fn OpenCause.is_weighed(
  self,
  inquiry: Inquiry,
  estimates: Map<Text, Estimate>,
  weighing: Weighing,
) -> Bool {
  identical(@likelihood, estimates.get(@name)?.likelihood) and any at, node in inquiry.tree.nodes {
    node.name == @name and identical(@share, weighing.share_where(causes => causes.has(at)))
  }
}

// Just the open causes are listed, each with the tests on it that can still be run.
spec fn has_open_causes(listed: [OpenCause], inquiry: Inquiry) -> Bool {
  (every name: Text {
    inquiry.queue.open_causes.has(name) == any cause in listed { cause.name == name }
  }) and every cause in listed { cause.is_in(inquiry) and cause.has_tests_left(inquiry.queue) }
}

fn open_causes(
  inquiry: Inquiry,
  estimates: Map<Text, Estimate>,
  weighing: Weighing,
) -> List<OpenCause> {
  claim has_open_causes(result, inquiry)
  claim every cause in result { cause.is_weighed(inquiry, estimates, weighing) }

  left = tests_left(inquiry.queue)
  var open = List<OpenCause>()
  for at, node in inquiry.tree.nodes {
    invariant every cause in open { inquiry.queue.open_causes.has(cause.name) }
    invariant every cause in open { cause.has_tests_left(inquiry.queue) }
    invariant every cause in open { cause.is_weighed(inquiry, estimates, weighing) }
    invariant every i in 0..at {
      if inquiry.queue.open_causes.has(inquiry.tree.nodes[i].name) {
        any cause in open { cause.name == inquiry.tree.nodes[i].name }
      }
    }

    if not inquiry.queue.open_causes.has(node.name) { continue }
    open.push(OpenCause {
      name: node.name,
      title: node.title,
      verdict: inquiry.verdicts[at],
      tests_left: left.get(node.name) else [],
      share: weighing.tally(causes => causes.has(at)).share,
      likelihood: estimates.get(node.name)?.likelihood,
    })
  }

  open
}

// Returns the tests that can still be run, by the open causes that they bear on.
fn tests_left(queue: Queue) -> Map<Text, List<Name>> {
  claim every cause: Name, test: Name {
    listed_under(result, cause).has(test)
      == (queue.open_causes.has(cause) and is_left(queue.jobs, queue, test, cause))
  }

  var left = Map<Text, List<Name>>()
  for at, job in queue.jobs {
    invariant every cause: Name, test: Name {
      listed_under(left, cause).has(test)
        == (queue.open_causes.has(cause) and is_left(queue.jobs[..at], queue, test, cause))
    }

    if queue.status(at) is :done | :impossible { continue }
    causes = queue.open_causes_of(job)
    spec earlier = left
    for done, name in causes {
      invariant every cause: Name, test: Name {
        listed_under(left, cause).has(test)
          == (listed_under(earlier, cause).has(test)
            or (test == job.name and causes[..done].has(cause)))
      }

      left.get_or_insert(name, []).push(job.name)
    }
  }

  left
}

spec fn has_moot_causes(listed: [Name], inquiry: Inquiry) -> Bool {
  every name: Name {
    listed.has(name)
      == (not inquiry.queue.open_causes.has(name) and any at, node in inquiry.tree.nodes {
        node.name == name
          and node.kind is :cause
          and inquiry.verdicts.get(at) is some(:disputed | :unresolved)
      })
  }
}

fn moot_causes(inquiry: Inquiry) -> List<Name> {
  claim has_moot_causes(result, inquiry)

  var moot = List<Name>()
  for at, node in inquiry.tree.nodes {
    is_unsettled = node.kind is :cause and not inquiry.verdicts[at].is_closed()
    if is_unsettled and not inquiry.queue.open_causes.has(node.name) { moot.push(node.name) }
  }

  moot
}

fn deadlocks(inquiry: Inquiry) -> List<List<Name>> {
  var members = Map<Int, List<Name>>()
  for at, deadlock in inquiry.queue.deadlocks() {
    if deadlock is some(number) {
      members.get_or_insert(number, []).push(inquiry.queue.jobs[at].name)
    }
  }

  members.values()
}

spec fn as_evidence(
  findings: [Finding],
  cause: Str,
  test: Name,
  reported: TestResult,
) -> [Evidence] {
  findings.filter(finding => finding.cause == cause).map(finding => Evidence {
    test,
    outcome: finding.outcome,
    note: finding.note,
    by: reported.by.name,
    at: reported.at,
    written_off_from: reported.written_off_from?.name,
    set_aside: finding.set_aside,
  })
}

spec fn evidence_on(cause: Str, jobs: [Job]) -> [Evidence] {
  jobs.flat_map(job => match job.progress {
    :reported(reported) => as_evidence(reported.findings, cause, job.name, reported)
    :unclaimed | :claimed(_) => []
  })
}

spec fn listed_under<T: Copy>(by_cause: Map<Text, List<T>>, cause: Str) -> [T] {
  if by_cause.get(cause) is some(listed) { listed } else { [] }
}

// Each finding is shown once, under its cause and as it was reported, and nothing else is.
spec fn has_all_evidence(by_cause: Map<Text, List<Evidence>>, jobs: [Job]) -> Bool {
  every cause: Text { listed_under(by_cause, cause) == evidence_on(cause, jobs) }
}

fn evidence_by_cause(inquiry: Inquiry) -> Map<Text, List<Evidence>> {
  claim has_all_evidence(result, inquiry.queue.jobs)

  var by_cause = Map<Text, List<Evidence>>()
  for at, job in inquiry.queue.jobs {
    invariant has_all_evidence(by_cause, inquiry.queue.jobs[..at])

    :reported(reported) = job.progress else continue
    spec earlier = by_cause
    for done, finding in reported.findings {
      invariant every cause: Text {
        listed_under(by_cause, cause)
          == listed_under(earlier, cause)
            + as_evidence(reported.findings[..done], cause, job.name, reported)
      }

      by_cause.get_or_insert(finding.cause, []).push(Evidence {
        test: job.name,
        outcome: finding.outcome,
        note: finding.note,
        by: reported.by.name,
        at: reported.at,
        written_off_from: reported.written_off_from?.name,
        set_aside: finding.set_aside,
      })
    }
  }

  by_cause
}
