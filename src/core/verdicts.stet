// Carries findings up the tree, and works out which causes are still open.
import json { Json }
import ./evidence { Finding, causes_found, was_found }
import ./tree { Node, Tree, obeys_gates }

// Only a cause can be disputed. The gates above it treat it as unresolved.
pub type Verdict = confirmed | excluded | disputed | unresolved
pub Verdict is Json

pub fn Verdict.is_closed(self) -> Bool { self is :confirmed | :excluded }

table cause_verdict(is_confirmed: Bool, is_excluded: Bool) -> Verdict {
  true  | true  => :disputed
  true  | false => :confirmed
  false | true  => :excluded
  false | false => :unresolved
}

// One input that's `decisive` settles a gate. Otherwise it takes all of them to be `unanimous`.
fn gate_verdict(
  inputs: [Size],
  verdicts: [Verdict],
  decisive: Verdict,
  unanimous: Verdict,
) -> Verdict {
  if inputs.any(input => verdicts[input] == decisive) { return decisive }
  if inputs.all(input => verdicts[input] == unanimous) { unanimous } else { :unresolved }
}

spec fn is_confirmed(node: Node, findings: [Finding], verdicts: [Verdict]) -> Bool {
  match node.kind {
    :cause =>
      was_found(findings, node.name, :confirmed) and not was_found(findings, node.name, :excluded)
    :and_gate => every input in node.inputs { verdicts.get(input) == :confirmed }
    :or_gate => any input in node.inputs { verdicts.get(input) == :confirmed }
  }
}

spec fn is_excluded(node: Node, findings: [Finding], verdicts: [Verdict]) -> Bool {
  match node.kind {
    :cause =>
      was_found(findings, node.name, :excluded) and not was_found(findings, node.name, :confirmed)
    :and_gate => any input in node.inputs { verdicts.get(input) == :excluded }
    :or_gate => every input in node.inputs { verdicts.get(input) == :excluded }
  }
}

spec fn is_disputed(node: Node, findings: [Finding]) -> Bool {
  node.kind is :cause
    and was_found(findings, node.name, :confirmed)
    and was_found(findings, node.name, :excluded)
}

pub spec fn follow_from(tree: Tree, findings: [Finding], verdicts: [Verdict]) -> Bool {
  verdicts.size == tree.nodes.size and every at in 0..verdicts.size {
    (verdicts[at] == :confirmed) == is_confirmed(tree.nodes[at], findings, verdicts)
      and (verdicts[at] == :excluded) == is_excluded(tree.nodes[at], findings, verdicts)
      and (verdicts[at] == :disputed) == is_disputed(tree.nodes[at], findings)
  }
}

// Returns a verdict for each node.
pub fn carry_upward(tree: Tree, findings: [Finding]) -> List<Verdict> {
  claim follow_from(tree, findings, result)

  confirmed = causes_found(findings, :confirmed)
  excluded = causes_found(findings, :excluded)
  var verdicts = List<Verdict>()
  for node in tree.nodes {
    verdicts.push(match node.kind {
      :cause => cause_verdict(confirmed.has(node.name), excluded.has(node.name))
      :and_gate => gate_verdict(node.inputs, verdicts, decisive: :excluded, unanimous: :confirmed)
      :or_gate => gate_verdict(node.inputs, verdicts, decisive: :confirmed, unanimous: :excluded)
    })
  }

  verdicts
}

// `happened` says of each node whether it really did. It has to agree with the gates, and with each
// finding that's clear, isn't contradicted and isn't set aside.
pub spec fn is_possible_world(tree: Tree, findings: [Finding], happened: [Bool]) -> Bool {
  obeys_gates(tree.nodes, happened) and every at, node in tree.nodes {
    node.kind is not :cause
      or was_found(findings, node.name, :confirmed) == was_found(findings, node.name, :excluded)
      or happened[at] == was_found(findings, node.name, :confirmed)
  }
}

// The board is never told that what happened is ruled out, or that what didn't is confirmed.
pub proof fn verdicts_are_true(
  tree: Tree,
  findings: [Finding],
  verdicts: [Verdict],
  happened: [Bool],
  count: Size,
) {
  require follow_from(tree, findings, verdicts), is_possible_world(tree, findings, happened)
  require count <= verdicts.size
  claim every at in 0..count {
    verdicts[at] != if happened[at] { Verdict.excluded } else { Verdict.confirmed }
  }

  if count > 0 {
    verdicts_are_true(tree, findings, verdicts, happened, count - 1)
  }
}

// An unclear result closes no branch, and reopens none. If the `later` findings only add unclear
// ones to the `earlier`, each node keeps its verdict.
pub proof fn unclear_results_change_nothing(
  tree: Tree,
  earlier: [Finding],
  later: [Finding],
  was: [Verdict],
  now: [Verdict],
  count: Size,
) {
  require follow_from(tree, earlier, was), follow_from(tree, later, now)
  require every finding in earlier { later.has(finding) }
  require every finding in later { finding.outcome is :unclear or earlier.has(finding) }
  require count <= was.size
  claim every at in 0..count { now[at] == was[at] }

  if count > 0 {
    unclear_results_change_nothing(tree, earlier, later, was, now, count - 1)
  }
}

// A node is live if some path from it to the top meets nothing that's excluded.
pub spec fn has_live_path(tree: Tree, verdicts: [Verdict], at: Size) -> Bool {
  decreases tree.nodes.size - at

  verdicts.get(at) != :excluded
    and (at == tree.nodes.size - 1 or any gate in at + 1..tree.nodes.size {
      tree.nodes[gate].inputs.has(at) and has_live_path(tree, verdicts, gate)
    })
}

// Whether the node happened, and so did each gate on some path from it to the top.
pub spec fn led_to_fault(tree: Tree, happened: [Bool], at: Size) -> Bool {
  decreases tree.nodes.size - at

  happened.get(at) == true
    and (at == tree.nodes.size - 1 or any gate in at + 1..tree.nodes.size {
      tree.nodes[gate].inputs.has(at) and led_to_fault(tree, happened, gate)
    })
}

pub proof fn real_cause_is_live(
  tree: Tree,
  findings: [Finding],
  verdicts: [Verdict],
  happened: [Bool],
  at: Size,
) {
  require follow_from(tree, findings, verdicts), is_possible_world(tree, findings, happened)
  claim if led_to_fault(tree, happened, at) { has_live_path(tree, verdicts, at) }
  decreases tree.nodes.size - at

  verdicts_are_true(tree, findings, verdicts, happened, verdicts.size)
  prove every gate in at + 1..tree.nodes.size {
    if led_to_fault(tree, happened, gate) { has_live_path(tree, verdicts, gate) }
  } by {
    real_cause_is_live(tree, findings, verdicts, happened, gate)
  }
}

fn live_nodes(tree: Tree, verdicts: [Verdict]) -> List<Bool> {
  require verdicts.size == tree.nodes.size
  claim result.size == verdicts.size
  claim every at in 0..result.size { result[at] == has_live_path(tree, verdicts, at) }

  var is_live = List.filled(verdicts.size, false)
  is_live[tree.top()] = verdicts[tree.top()] is not :excluded
  for gate in reverse 0..verdicts.size {
    invariant every at in 0..is_live.size {
      is_live[at]
        == (verdicts[at] != :excluded
          and (at == is_live.size - 1 or any above in gate..is_live.size {
            has_live_path(tree, verdicts, above) and tree.nodes[above].inputs.has(at)
          }))
    }

    if not is_live[gate] { continue }
    inputs = tree.nodes[gate].inputs
    spec was_live = is_live
    for done, input in inputs {
      invariant every at in 0..is_live.size {
        is_live[at] == (was_live[at] or (verdicts[at] != :excluded and inputs[..done].has(at)))
      }

      is_live[input] = verdicts[input] is not :excluded
    }
  }

  is_live
}

pub spec fn are_open(causes: Set<Text>, tree: Tree, verdicts: [Verdict]) -> Bool {
  every name: Text {
    causes.has(name) == any at, node in tree.nodes {
      node.name == name
        and node.kind is :cause
        and verdicts.get(at) is some(:disputed | :unresolved)
        and has_live_path(tree, verdicts, at)
    }
  }
}

// Returns the causes that aren't closed, and could still have led to the fault.
pub fn open_causes(tree: Tree, verdicts: [Verdict]) -> Set<Text> {
  require verdicts.size == tree.nodes.size
  claim are_open(result, tree, verdicts)

  is_live = live_nodes(tree, verdicts)
  var open = Set<Text>()
  for at, node in tree.nodes {
    if node.kind is :cause and is_live[at] and not verdicts[at].is_closed() { open.add(node.name) }
  }

  open
}
