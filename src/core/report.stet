// What the board is told: the surviving explanations, and the evidence for each closed branch.
import json { Json }
import ./evidence { Finding, Outcome, Ruling }
import ./grounds { grounds }
import ./inquiry { Inquiry }
import ./job { Job, TestResult }
import ./verdicts { Verdict }
import ../words { Name }

// `unexplained` means that all is ruled out, so a finding is wrong or the tree lacks a cause.
pub type Conclusion = undecided | explained | unexplained

table conclusion_for(top: Verdict) -> Conclusion {
  :confirmed               => :explained
  :excluded                => :unexplained
  :disputed or :unresolved => :undecided
}

pub data Explanation { causes: List<Name>, unconfirmed: List<Name> }
pub data ClosedBranch { name: Name, title: Text, verdict: Verdict, rests_on: List<Name> }
pub data OpenCause { name: Name, title: Text, verdict: Verdict, tests_left: List<Name> }

pub data Evidence {
  test: Name,
  outcome: Outcome,
  note: Text,
  by: Text,
  at: Moment,
  set_aside: Ruling?,
}

pub data Report {
  conclusion: Conclusion,
  explanation_count: Size,
  explanations: List<Explanation>,
  closed_branches: List<ClosedBranch>,
  open_causes: List<OpenCause>,
  // These were never settled, but lie only under branches that are excluded.
  moot_causes: List<Name>,
  deadlocks: List<List<Name>>,
  // Every finding, by its cause.
  evidence: Map<Text, List<Evidence>>,
}

pub Report is Json

// `offset` and `limit` choose a page of the explanations.
pub fn Report.new(inquiry: Inquiry, offset: Size, limit: Size) -> Report {
  claim has_all_evidence(result.evidence, inquiry.queue.jobs)

  confirmed = inquiry.nodes_with(:confirmed)
  var surviving = inquiry.surviving_explanations()
  surviving.sort_by_int(causes => causes.count() - causes.count_shared(confirmed))
  page = surviving[min(offset, surviving.size)..].first_items(limit)

  Report {
    conclusion: conclusion_for(inquiry.verdicts[inquiry.tree.top()]),
    explanation_count: surviving.size,
    explanations: page.map(causes => {
      var unconfirmed = copy causes
      unconfirmed.remove_all(confirmed)
      Explanation {
        causes: inquiry.tree.names_of(causes),
        unconfirmed: inquiry.tree.names_of(unconfirmed),
      }
    }),
    closed_branches: closed_branches(inquiry),
    open_causes: open_causes(inquiry),
    moot_causes: moot_causes(inquiry),
    deadlocks: deadlocks(inquiry),
    evidence: evidence_by_cause(inquiry),
  }
}

// Each branch comes before those under it.
fn closed_branches(inquiry: Inquiry) -> List<ClosedBranch> {
  traced = grounds(inquiry.tree, inquiry.verdicts)
  var branches = List<ClosedBranch>()
  for at, node in reverse inquiry.tree.nodes {
    verdict = inquiry.verdicts[at]
    if not verdict.is_closed() { continue }
    rests_on = inquiry.tree.names_of(traced[at])
    branches.push(ClosedBranch { name: node.name, title: node.title, verdict, rests_on })
  }

  branches
}

fn open_causes(inquiry: Inquiry) -> List<OpenCause> {
  var open = Map<Text, OpenCause>()
  for at, node in inquiry.tree.nodes {
    if not inquiry.queue.open_causes.has(node.name) { continue }
    verdict = inquiry.verdicts[at]
    open[node.name] = OpenCause { name: node.name, title: node.title, verdict, tests_left: [] }
  }

  for at, job in inquiry.queue.jobs {
    if inquiry.queue.status(at) is :done | :impossible { continue }
    for name in job.plan.causes {
      if edit open.get(name) is some(cause) { cause.tests_left.push(job.name) }
    }
  }

  open.values()
}

fn moot_causes(inquiry: Inquiry) -> List<Name> {
  var moot = List<Name>()
  for at, node in inquiry.tree.nodes {
    is_unsettled = node.kind is :cause and not inquiry.verdicts[at].is_closed()
    if is_unsettled and not inquiry.queue.open_causes.has(node.name) { moot.push(node.name) }
  }

  moot
}

fn deadlocks(inquiry: Inquiry) -> List<List<Name>> {
  var members = Map<Int, List<Name>>()
  for at, deadlock in inquiry.queue.deadlocks() {
    if deadlock is some(number) {
      members.get_or_insert(number, []).push(inquiry.queue.jobs[at].name)
    }
  }

  members.values()
}

spec fn as_evidence(
  findings: [Finding],
  cause: Str,
  test: Name,
  reported: TestResult,
) -> [Evidence] {
  findings.filter(finding => finding.cause == cause).map(finding => Evidence {
    test,
    outcome: finding.outcome,
    note: finding.note,
    by: reported.by.name,
    at: reported.at,
    set_aside: finding.set_aside,
  })
}

spec fn evidence_on(cause: Str, jobs: [Job]) -> [Evidence] {
  jobs.flat_map(job => match job.progress {
    :reported(reported) => as_evidence(reported.findings, cause, job.name, reported)
    :unclaimed | :claimed(_) => []
  })
}

spec fn listed_under(by_cause: Map<Text, List<Evidence>>, cause: Str) -> [Evidence] {
  if by_cause.get(cause) is some(listed) { listed } else { [] }
}

// Each finding is shown once, under its cause and as it was reported, and nothing else is.
spec fn has_all_evidence(by_cause: Map<Text, List<Evidence>>, jobs: [Job]) -> Bool {
  every cause: Text { listed_under(by_cause, cause) == evidence_on(cause, jobs) }
}

fn evidence_by_cause(inquiry: Inquiry) -> Map<Text, List<Evidence>> {
  claim has_all_evidence(result, inquiry.queue.jobs)

  var by_cause = Map<Text, List<Evidence>>()
  for at, job in inquiry.queue.jobs {
    invariant has_all_evidence(by_cause, inquiry.queue.jobs[..at])

    :reported(reported) = job.progress else continue
    spec earlier = by_cause
    for done, finding in reported.findings {
      invariant every cause: Text {
        listed_under(by_cause, cause)
          == listed_under(earlier, cause)
            + as_evidence(reported.findings[..done], cause, job.name, reported)
      }

      by_cause.get_or_insert(finding.cause, []).push(Evidence {
        test: job.name,
        outcome: finding.outcome,
        note: finding.note,
        by: reported.by.name,
        at: reported.at,
        set_aside: finding.set_aside,
      })
    }
  }

  by_cause
}
