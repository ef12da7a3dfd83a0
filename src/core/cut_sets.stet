// Finds a tree's minimal cut sets: the sets of causes that are enough for the fault, with none to
// spare. Each is one explanation.
import bitset { BitSet }
import error
import ./tree { Node, obeys_gates }

// A few ANDs of ORs multiply out to more than could be stored.
const max_combinations = 10_000

pub spec fn all_happened(set: BitSet, happened: [Bool]) -> Bool {
  every at: Int {
    if set.has(at) { happened.get(at) == true }
  }
}

spec fn has_gates_only_before(end: Int, set: BitSet, nodes: [Node]) -> Bool {
  every at: Int {
    if set.has(at) {
      0 <= at < nodes.size and (at < end or nodes[at].kind is :cause)
    }
  }
}

// Each set has only causes, and the fault happens just when all those in one of the sets do.
pub spec fn explain_the_fault(sets: [BitSet], nodes: [Node]) -> Bool {
  (every set in sets { has_gates_only_before(0, set, nodes) }) and every happened: List<Bool> {
    if obeys_gates(nodes, happened) {
      (happened.last() == true) == any set in sets { all_happened(set, happened) }
    }
  }
}

spec fn is_subset(part: BitSet, whole: BitSet) -> Bool {
  every at: Int {
    if part.has(at) { whole.has(at) }
  }
}

pub spec fn have_none_to_spare(sets: [BitSet]) -> Bool {
  every i, part in sets {
    every j, whole in sets { i == j or not is_subset(part, whole) }
  }
}

proof fn subset_is_smaller(part: BitSet, whole: BitSet) {
  require is_subset(part, whole)
  claim part.list().size < whole.list().size or is_subset(whole, part)

  pigeonhole(part.list(), at => at, whole.list())
}

// Returns them as positions in `nodes`, with the smallest sets first.
pub fn minimal(nodes: [Node]) -> List<BitSet> {
  claim if succeeds { explain_the_fault(result, nodes) }
  claim if succeeds { have_none_to_spare(result) }

  found = smallest_first(combinations(nodes))
  prove explain_the_fault(found, nodes)
  var kept = List<BitSet>()
  for done, causes in found {
    invariant every set in kept {
      any i in 0..done { identical(found[i], set) }
    }

    invariant every i in 0..done {
      any smaller in kept { is_subset(smaller, found[i]) }
    }

    if kept.any(smaller => causes.has_all(smaller)) { continue }
    prove every set in kept { not is_subset(causes, set) } by {
      if is_subset(causes, set) { subset_is_smaller(causes, set) }
    }

    kept.push(causes)
  }

  kept
}

fn smallest_first(sets: [BitSet]) -> List<BitSet> {
  claim every set in sets {
    any sorted in result { identical(sorted, set) }
  }

  claim every sorted in result {
    any set in sets { identical(sorted, set) }
  }

  claim every j in 0..result.size {
    every i in 0..j { result[i].list().size <= result[j].list().size }
  }

  // Proofs know the size of a set's list, but not its `count`.
  var sized = sets.map(set => (set.list().size, set))
  sized.sort_by_int(entry => entry.0)
  sized.map(entry => entry.1)
}

// A set that may still have gates before the position that it's paired with.
type Partial = (BitSet, Size)

spec fn are_partial(pending: [Partial], nodes: [Node]) -> Bool {
  every entry in pending {
    entry.1 <= nodes.size and has_gates_only_before(entry.1, entry.0, nodes)
  }
}

spec fn any_happened(pending: [Partial], happened: [Bool]) -> Bool {
  any entry in pending { all_happened(entry.0, happened) }
}

// Works down from the top, and replaces an AND gate with all of its inputs, and an OR gate with
// each in turn. Later nodes go first, so a gate that feeds several others is only expanded once.
fn combinations(nodes: [Node]) -> List<BitSet> {
  require nodes.size > 0,
    every at, node in nodes {
      every input in node.inputs { input < at }
    }

  claim if succeeds { explain_the_fault(result, nodes) }

  var complete = List<BitSet>()
  var pending: List<Partial> = [(BitSet.of([nodes.size - 1]), nodes.size)]
  while pending.pop() is some((partial, end)) {
    invariant are_partial(pending, nodes)
    invariant every happened: List<Bool> {
      if obeys_gates(nodes, happened) {
        (happened.last() == true)
          == (any_happened(pending, happened)
            or any set in complete { all_happened(set, happened) })
      }
    }

    var needed = partial
    spec first = needed
    spec waiting = pending
    for at in reverse 0..end {
      invariant has_gates_only_before(at, needed, nodes) and are_partial(pending, nodes)
      invariant every happened: List<Bool> {
        if obeys_gates(nodes, happened) {
          (all_happened(needed, happened) or any_happened(pending, happened))
            == (all_happened(first, happened) or any_happened(waiting, happened))
        }
      }

      if nodes[at].kind is not :cause and needed.has(at) {
        expand(nodes, at, edit needed, edit pending)
      }
    }

    complete.push(needed)
    error.check(
      complete.size + pending.size <= max_combinations,
      "The tree multiplies out to more than {max_combinations} combinations of causes.",
    )
  }

  complete
}

// Replaces a gate in `needed` with its inputs. Those that are alternatives go in `pending`.
fn expand(nodes: [Node], gate: Size, edit needed: BitSet, edit pending: List<Partial>) {
  proved require gate < nodes.size and nodes[gate].kind is not :cause and needed.has(gate)
  proved require every input in nodes[gate].inputs { input < gate }
  proved require has_gates_only_before(gate + 1, needed, nodes) and are_partial(pending, nodes)
  claim has_gates_only_before(gate, needed, nodes) and are_partial(pending, nodes)
  claim every happened: List<Bool> {
    if obeys_gates(nodes, happened) {
      (all_happened(needed, happened) or any_happened(pending, happened))
        == (all_happened(old needed, happened) or any_happened(old pending, happened))
    }
  }

  inputs = nodes[gate].inputs
  needed.remove(gate)
  spec rest = needed

  if nodes[gate].kind is :and_gate {
    for done, input in inputs {
      invariant every at: Int {
        needed.has(at) == (rest.has(at) or any i in 0..done { inputs[i] == at })
      }

      needed.add(input)
    }
  } else if not inputs.any(input => needed.has(input)) {
    for choice in reverse 1..inputs.size {
      invariant every happened: List<Bool> {
        any_happened(pending, happened)
          == (any_happened(old pending, happened)
            or (all_happened(rest, happened)
              and any i in choice..inputs.size { happened.get(inputs[i]) == true }))
      }

      var alternative = copy needed
      alternative.add(inputs[choice])

      pending.push((alternative, gate))
    }

    needed.add(inputs[0])
  }
}
