// Plays whole investigations on generated trees, and compares each step with a slow model that
// tries every way that the causes could have turned out.
import error
import ./evidence { Finding, Outcome, Ruling }
import ./inquiry { Inquiry }
import ./job { Job }
import ./samples { GateChoice, generated_causes, generated_tree, holder, plan }
import ./tree { Tree }

type Cause = a | b | c | d | e
type Part = bolt | hinge | spring
data Proposal { causes: [Cause; 2], cost: u8, needs_intact: Part?, destroys: Part? }

type Step =
  | take_best
  | take_named
  | release
  | report(Outcome)
  | write_off
  | set_aside
  | give_precedence

const ruling = Ruling { by: "ann", at: Moment.epoch(), reason: "So ruled" }

fn Proposal.job(self, number: Int) -> Job {
  causes = Set.of(@causes.map(cause => "{cause}")).keys().join(" ")
  Job(
    "test-{number}",
    plan(causes, Int(@cost) + 1, @needs_intact?.name else "", @destroys?.name else ""),
  )
}

fn report(edit job: Job, outcome: Outcome) {
  job.report("bo", Moment.epoch(), job.plan.causes.map(cause => Finding { cause, outcome }))
}

// A step that doesn't apply to the job at `at` fails with a 409.
fn take_step(tree: Tree, edit jobs: List<Job>, at: Size, step: Step) {
  inquiry = Inquiry(tree, jobs)
  match step {
    :take_best => if inquiry.ranking(Map()).first() is some(best) {
      jobs[best.at] = inquiry.queue.hand_out(best.at, holder("bo"))
    }
    :take_named => jobs[at] = inquiry.queue.hand_out(at, holder("bo"))
    :release => jobs[at].release()
    :report(outcome) => {
      if jobs[at].progress is :unclaimed { jobs[at] = inquiry.queue.hand_out(at, holder("bo")) }
      report(edit jobs[at], outcome)
    }
    :write_off => {
      if jobs[at].progress is :unclaimed { jobs[at] = inquiry.queue.hand_out(at, holder("bo")) }
      jobs[at].write_off(holder("ann"), Moment.epoch(), "No record")
      expect Inquiry(tree, jobs).verdicts == inquiry.verdicts
    }
    :set_aside => jobs[at].set_aside(jobs[at].plan.causes[0], ruling)
    :give_precedence => jobs[at] = inquiry.queue.give_precedence(at, ruling)
  }
}

// Each world is a list of the causes that happened in it.
fn possible_worlds(jobs: [Job]) -> List<List<Text>> {
  standing = jobs.flat_map(job => job.findings()).filter(finding => finding.set_aside is none)
  var worlds: List<List<Text>> = [[]]
  for cause in generated_causes {
    said = standing.filter(finding => finding.cause == cause).map(finding => finding.outcome)
    worlds += worlds.map(world => world + ["{cause}"])
    if said.has(:confirmed) != said.has(:excluded) {
      worlds.retain(world => world.has(cause) == said.has(:confirmed))
    }
  }

  worlds
}

fn happens(tree: Tree, at: Size, world: [Text]) -> Bool {
  node = tree.nodes[at]
  match node.kind {
    :cause => world.has(node.name)
    :and_gate => node.inputs.all(input => happens(tree, input, world))
    :or_gate => node.inputs.any(input => happens(tree, input, world))
  }
}

fn contributes(tree: Tree, cause: Str, at: Size, world: [Text]) -> Bool {
  node = tree.nodes[at]
  happens(tree, at, world)
    and (node.name == cause or node.inputs.any(input => contributes(tree, cause, input, world)))
}

fn compare_with_model(tree: Tree, jobs: List<Job>) {
  inquiry = Inquiry(tree, jobs)
  worlds = possible_worlds(jobs)
  for at, verdict in inquiry.verdicts {
    expect (verdict is :confirmed) == worlds.all(world => happens(tree, at, world))
    expect (verdict is :excluded) == worlds.all(world => not happens(tree, at, world))
  }

  for cause in generated_causes {
    is_in_doubt = worlds.any(world => not world.has(cause))
    may_matter = worlds.any(world => contributes(tree, cause, tree.top(), world))
    expect inquiry.queue.open_causes.has(cause) == (is_in_doubt and may_matter)
  }

  surviving = inquiry.surviving_explanations().map(causes => tree.names_of(causes))
  for world in worlds {
    is_explained = surviving.any(causes => causes.all(cause => world.has(cause)))
    expect is_explained == happens(tree, tree.top(), world)
  }

  gone = jobs.filter(job => job.progress is :reported(_)).flat_map(job => job.plan.destroys)
  for at, job in jobs {
    if job.progress is :claimed(_) or inquiry.queue.status(at) is :ready {
      expect not gone.any(part => job.plan.needs_intact.has(part) or job.plan.destroys.has(part))
    }
  }
}

test "an investigation agrees with the model, and can always be finished" (
  gates: [GateChoice; 4],
  proposals: [Proposal; 7],
  steps: [(u8, Step); 12],
) {
  tree = generated_tree(gates)
  var jobs = List.filled_by(proposals.size, at => proposals[at].job(at))
  for (choice, step) in steps {
    take_step(tree, edit jobs, choice % jobs.size, step) catch error.Error { status: 409, .. } {
      continue
    }

    compare_with_model(tree, jobs)
  }

  // Working the queue and ruling on each deadlock leaves no job stuck.
  loop {
    inquiry = Inquiry(tree, jobs)
    held = jobs.find_where(job => job.progress is :claimed(_))
    if (held else inquiry.ranking(Map()).first()?.at) is some(at) {
      take_step(tree, edit jobs, at, :report(:unclear))
    } else if inquiry.queue.deadlocks().find_where(deadlock => deadlock is not none) is some(at) {
      take_step(tree, edit jobs, at, :give_precedence)
    } else {
      for at in 0..jobs.size {
        expect inquiry.queue.status(at) is :done | :withdrawn | :impossible
      }

      break
    }
  }

  destroyed = jobs.filter(job => job.progress is :reported(_)).flat_map(job => job.plan.destroys)
  expect Set.of(destroyed).size == destroyed.size
}
