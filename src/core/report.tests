// Plants a real fault in a tree of 75 causes, so that its sets span more than one word, and reads
// the report as the board would, by names alone.
import random
import ./job { Job }
import ./samples { GateChoice, generated_causes, generated_tree, name, plan, reported, sketch }
import ./tree { DrawnNode, Tree }

// Each of the usual five causes becomes an OR of three ANDs, which have five causes of their own
// and one that they share with a neighbor.
fn large_drawing(gates: [GateChoice]) -> List<DrawnNode> {
  var drawing = generated_tree(gates).drawing().filter(node => node.kind is not :cause)
  for group, letter in generated_causes {
    drawing += sketch("{letter} or {letter}0 {letter}1 {letter}2")
    for way in 0..3 {
      causes = List.filled_by(6, at => "cause-{(group * 15 + way * 5 + at) % 75}")
      drawing += sketch("{letter}{way} and {causes.join(" ")}; {causes[..5].join("; ")}")
    }
  }

  drawing
}

fn happens(drawing: Map<Text, DrawnNode>, node: Str, world: [Name]) -> Bool {
  match drawing[node].kind {
    :cause => world.any(cause => cause == node)
    :and_gate => drawing[node].inputs.all(input => happens(drawing, input, world))
    :or_gate => drawing[node].inputs.any(input => happens(drawing, input, world))
  }
}

test "in a large tree, the truth survives, and each closed branch cites enough" (
  gates: [GateChoice; 4],
  seed: u32,
) {
  nodes = large_drawing(gates)
  drawing = Map.of(nodes, node => (Text(node.name), node))
  top = "gate-{gates.size - 1}"
  causes = nodes.filter(node => node.kind is :cause).map(node => node.name)
  var rng = random.new(seed), world = List<Name>(), jobs = List<Job>()
  for cause in causes {
    if rng.chance(0.9) { world.push(cause) }
    if rng.chance(0.2) { continue }
    outcome = if rng.chance(0.1) {
      "unclear"
    } else if world.has(cause) {
      "confirmed"
    } else {
      "excluded"
    }

    jobs.push(reported(Job(cause, plan(cause)), "{cause}:{outcome}"))
  }

  inquiry = Inquiry(Tree(nodes), jobs)
  var explanations = List<Explanation>()
  report = Report(inquiry, Map(), 0, 7)
  for offset in 0..report.explanation_count by 7 {
    explanations += Report(inquiry, Map(), offset, 7).explanations
  }

  expect Set.of(explanations.map(shown => shown.causes)).size == report.explanation_count
  expect explanations.map(shown => shown.unconfirmed.size).is_sorted()
  expect explanations.all(shown => happens(drawing, top, shown.causes))
  expect explanations.any(shown => shown.causes.all(cause => world.has(cause)))
    == happens(drawing, top, world)

  for branch in report.closed_branches {
    expect branch.rests_on.all(
      cause => report.evidence[cause][0].outcome.name == branch.verdict.name
    )

    // The branch stands even if every cause that it doesn't cite went the other way.
    if branch.verdict is :confirmed {
      expect happens(drawing, branch.name, branch.rests_on)
    } else {
      expect not happens(
        drawing,
        branch.name,
        causes.filter(cause => not branch.rests_on.has(cause)),
      )
    }
  }
}
