// Plays whole investigations on generated trees, and compares each step with a slow model that
// tries every way that the causes could have turned out.
import error
import ./estimate { Estimate }
import ./evidence { Finding, Outcome }
import ./inquiry { Inquiry }
import ./job { Job }
import ./ranking { best_first }
import ./report as reports { Report }
import ./samples { GateChoice, generated_causes, generated_tree, holder, plan, ruling }
import ./tree { Tree }
import ../words { Name }

type Cause = a | b | c | d | e
type Part = bolt | hinge | spring
data Proposal { causes: [Cause; 2], cost: u8, needs_intact: Part?, destroys: Part? }

type Step =
  | take_best
  | take_named
  | release
  | hand_over
  | report(Outcome)
  | write_off
  | set_aside
  | give_precedence

// Each cause's likelihood in tenths, in the order of `generated_causes`.
type Tenths = Int where 1 <= it <= 10
type Odds = [Tenths?; 5]

fn Proposal.job(self, number: Int) -> Job {
  causes = Set.of(@causes.map(cause => "{cause}")).keys().join(" ")
  Job(
    "test-{number}",
    plan(causes, Int(@cost) + 1, @needs_intact?.name else "", @destroys?.name else ""),
  )
}

fn report(edit job: Job, outcome: Outcome) {
  findings = job.plan.causes.map(cause => Finding { cause, outcome })
  job.report(job.holder().id, Moment.epoch(), findings)
}

fn estimates_for(odds: Odds) -> Map<Text, Estimate> {
  var estimates = Map<Text, Estimate>()
  for at, cause in generated_causes {
    if odds[at] is some(tenths) { estimates[cause] = samples.estimate(F64(tenths) / 10.0) }
  }

  estimates
}

// Passes the job from Bo to Cy or back, which has to change nothing else.
fn hand_over(tree: Tree, edit jobs: List<Job>, at: Size, odds: Odds) {
  (was, estimates) = (Inquiry(tree, jobs), estimates_for(odds))
  successor = holder(if jobs[at].holder().id == "bo" { "cy" } else { "bo" })
  jobs[at] = was.queue.hand_over(at, successor)
  expect jobs[at].progress == :claimed(successor)

  now = Inquiry(tree, jobs)
  expect now.verdicts == was.verdicts and best_first(now, estimates) == best_first(was, estimates)
  expect Report(now, estimates, 0, 200) == Report(was, estimates, 0, 200)
  for other in 0..jobs.size { expect now.queue.status(other) == was.queue.status(other) }
}

// A step that doesn't apply to the job at `at` fails with a 409.
fn take_step(tree: Tree, edit jobs: List<Job>, at: Size, step: Step, odds: Odds) {
  inquiry = Inquiry(tree, jobs)
  match step {
    :take_best => if best_first(inquiry, estimates_for(odds)).first() is some(best) {
      jobs[best.at] = inquiry.queue.hand_out(best.at, holder("bo"))
    }
    :take_named => jobs[at] = inquiry.queue.hand_out(at, holder("bo"))
    :release => jobs[at].release()
    :hand_over => {
      if jobs[at].progress is :unclaimed { jobs[at] = inquiry.queue.hand_out(at, holder("bo")) }
      hand_over(tree, edit jobs, at, odds)
    }
    :report(outcome) => {
      if jobs[at].progress is :unclaimed { jobs[at] = inquiry.queue.hand_out(at, holder("bo")) }
      report(edit jobs[at], outcome)
    }
    :write_off => {
      if jobs[at].progress is :unclaimed { jobs[at] = inquiry.queue.hand_out(at, holder("bo")) }
      jobs[at].write_off(holder("ann"), Moment.epoch(), "No record")
      expect Inquiry(tree, jobs).verdicts == inquiry.verdicts
    }
    :set_aside => jobs[at].set_aside(jobs[at].plan.causes[0], ruling)
    :give_precedence => jobs[at] = inquiry.queue.give_precedence(at, ruling)
  }
}

// Each world is a list of the causes that happened in it.
fn possible_worlds(jobs: [Job]) -> List<List<Text>> {
  standing = jobs.flat_map(job => job.findings()).filter(finding => finding.set_aside is none)
  var worlds: List<List<Text>> = [[]]
  for cause in generated_causes {
    said = standing.filter(finding => finding.cause == cause).map(finding => finding.outcome)
    worlds += worlds.map(world => world + ["{cause}"])
    if said.has(:confirmed) != said.has(:excluded) {
      worlds.retain(world => world.has(cause) == said.has(:confirmed))
    }
  }

  worlds
}

fn happens(tree: Tree, at: Size, world: [Text]) -> Bool {
  node = tree.nodes[at]
  match node.kind {
    :cause => world.has(node.name)
    :and_gate => node.inputs.all(input => happens(tree, input, world))
    :or_gate => node.inputs.any(input => happens(tree, input, world))
  }
}

fn contributes(tree: Tree, cause: Str, at: Size, world: [Text]) -> Bool {
  node = tree.nodes[at]
  happens(tree, at, world)
    and (node.name == cause or node.inputs.any(input => contributes(tree, cause, input, world)))
}

fn compare_with_model(tree: Tree, jobs: List<Job>) {
  inquiry = Inquiry(tree, jobs)
  worlds = possible_worlds(jobs)
  for at, verdict in inquiry.verdicts {
    expect (verdict is :confirmed) == worlds.all(world => happens(tree, at, world))
    expect (verdict is :excluded) == worlds.all(world => not happens(tree, at, world))
  }

  for cause in generated_causes {
    is_in_doubt = worlds.any(world => not world.has(cause))
    may_matter = worlds.any(world => contributes(tree, cause, tree.top(), world))
    expect inquiry.queue.open_causes.has(cause) == (is_in_doubt and may_matter)
  }

  surviving = inquiry.surviving_explanations().map(causes => tree.names_of(causes))
  for world in worlds {
    is_explained = surviving.any(causes => causes.all(cause => world.has(cause)))
    expect is_explained == happens(tree, tree.top(), world)
  }

  gone = jobs.filter(job => job.progress is :reported(_)).flat_map(job => job.plan.destroys)
  for at, job in jobs {
    if job.progress is :claimed(_) or inquiry.queue.status(at) is :ready {
      expect not gone.any(part => job.plan.needs_intact.has(part) or job.plan.destroys.has(part))
    }
  }
}

// Returns each surviving explanation with its exact weight, in units of 0.00001.
fn weighed_by_model(tree: Tree, jobs: [Job], odds: Odds) -> List<(List<Text>, Int)> {
  worlds = possible_worlds(jobs)
  explanations = possible_worlds([]).filter(causes => {
    happens(tree, tree.top(), causes)
      and causes.all(spare => not happens(tree, tree.top(), causes.filter(it => it != spare)))
      and worlds.any(world => causes.all(cause => world.has(cause)))
  })

  explanations.map(causes => {
    var weight = 1
    for at, cause in generated_causes {
      is_unconfirmed = causes.has(cause) and worlds.any(world => not world.has(cause))
      weight *= if is_unconfirmed { odds[at] else 10 } else { 10 }
    }

    (causes, weight)
  })
}

fn compare_shares_with_model(tree: Tree, jobs: List<Job>, odds: Odds) {
  (inquiry, estimates) = (Inquiry(tree, jobs), estimates_for(odds))
  weighed = weighed_by_model(tree, jobs, odds)
  total = weighed.sum(it => it.1)

  (shown, plain) = (Report(inquiry, estimates, 0, 200), Report(inquiry, Map(), 0, 200))
  expect shown.conclusion == plain.conclusion and shown.closed_branches == plain.closed_branches
  expect shown.explanations.size == weighed.size
  expect total == 0 or is_share(shown.explanations.sum(it => it.share), total, total)
  var last_weight = total
  for explanation in shown.explanations {
    causes = explanation.causes.sorted().join(" ")
    (_, weight) = weighed.first_where(it => it.0.join(" ") == causes) else panic("it's no survivor")
    expect is_share(explanation.share, weight, total) and weight <= last_weight
    last_weight = weight
  }

  expect keeps_ties_in_place(shown.explanations.map(it => {
    place = plain.explanations.find_where(other => other.causes == it.causes)
    (it.share, place else panic("it's there with no estimates"))
  }))

  for cause in shown.open_causes {
    expect is_share(cause.share, weight_with_any(weighed, [cause.name]), total)
    expect cause.likelihood == estimates.get(cause.name)?.likelihood
  }

  expect shown.unestimated_causes
    == plain.open_causes.map(cause => cause.name).filter(cause => not estimates.has(cause))

  (ranked, unweighted) =
    (best_first(inquiry, estimates), best_first(inquiry, Map()).map(it => it.at))
  expect ranked.map(it => it.at).sorted() == unweighted.sorted()
  weights = ranked.map(it => weight_with_any(weighed, inquiry.queue.open_causes_of(jobs[it.at])))
  for at, prospect in ranked {
    expect is_share(prospect.share, weights[at], total)
    expect at == 0 or weights[at - 1] * prospect.cost >= weights[at] * ranked[at - 1].cost
  }

  expect keeps_ties_in_place(ranked.map(it => {
    (it.share / F64(it.cost), unweighted.find(it.at) else panic("it's there with no estimates"))
  }))
}

fn weight_with_any(weighed: [(List<Text>, Int)], causes: [Name]) -> Int {
  weighed.sum(it => if causes.any(cause => it.0.has(cause)) { it.1 } else { 0 })
}

fn is_share(share: F64, weight: Int, total: Int) -> Bool {
  (share * F64(total) - F64(weight)).abs() <= F64(weight) * 1e-12
}

// Each item is a figure, with the place that it has when there are no estimates.
fn keeps_ties_in_place(items: [(F64, Int)]) -> Bool {
  every at in 1..items.size {
    items[at - 1].0 != items[at].0 or items[at - 1].1 < items[at].1
  }
}

test "an investigation agrees with the model, and can always be finished" (
  gates: [GateChoice; 4],
  proposals: [Proposal; 7],
  steps: [(u8, Step); 12],
  odds: Odds,
) {
  tree = generated_tree(gates)
  var jobs = List.filled_by(proposals.size, at => proposals[at].job(at))
  for (choice, step) in steps {
    take_step(
      tree,
      edit jobs,
      choice % jobs.size,
      step,
      odds,
    ) catch error.Error { status: 409, .. } {
      continue
    }

    compare_with_model(tree, jobs)
    compare_shares_with_model(tree, jobs, odds)
  }

  // Working the queue and ruling on each deadlock leaves no job stuck.
  loop {
    inquiry = Inquiry(tree, jobs)
    held = jobs.find_where(job => job.progress is :claimed(_))
    if (held else best_first(inquiry, estimates_for(odds)).first()?.at) is some(at) {
      take_step(tree, edit jobs, at, :report(:unclear), odds)
    } else if inquiry.queue.deadlocks().find_where(deadlock => deadlock is not none) is some(at) {
      take_step(tree, edit jobs, at, :give_precedence, odds)
    } else {
      for at in 0..jobs.size {
        expect inquiry.queue.status(at) is :done | :withdrawn | :impossible
      }

      break
    }
  }

  destroyed = jobs.filter(job => job.progress is :reported(_)).flat_map(job => job.plan.destroys)
  expect Set.of(destroyed).size == destroyed.size
}
