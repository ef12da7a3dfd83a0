// Finds a tree's minimal cut sets: the sets of causes that are enough for the fault, with none to
// spare. Each is one explanation.
import bitset { BitSet }
import error
import ./tree { Node }

// A few ANDs of ORs multiply out to more than could be stored.
const max_combinations = 10_000

// Returns them as positions in `nodes`, with the smallest sets first.
pub fn minimal(nodes: [Node]) -> List<BitSet> {
  var kept = List<BitSet>()
  for causes in combinations(nodes).sorted_by(set => set.count()) {
    if not kept.any(smaller => causes.has_all(smaller)) { kept.push(causes) }
  }

  kept
}

// Works down from the top, and replaces an AND gate with all of its inputs, and an OR gate with
// each in turn. Later nodes go first, so a gate that feeds several others is only expanded once.
fn combinations(nodes: [Node]) -> List<BitSet> {
  var complete = List<BitSet>()

  // Each set may still have gates before the position that it's paired with.
  var pending: List<(BitSet, Size)> = [(BitSet.of([nodes.size - 1]), nodes.size)]
  while pending.pop() is some((partial, end)) {
    var needed = partial
    for at in reverse 0..end {
      node = nodes[at]
      if node.kind is :cause or not needed.remove(at) { continue }

      if node.kind is :and_gate {
        for input in node.inputs { needed.add(input) }
      } else if not node.inputs.any(input => needed.has(input)) {
        for _, input in reverse node.inputs[1..] {
          var alternative = copy needed
          alternative.add(input)
          pending.push((alternative, at))
        }

        needed.add(node.inputs[0])
      }
    }

    complete.push(needed)
    error.check(
      complete.size + pending.size <= max_combinations,
      "The tree multiplies out to more than {max_combinations} combinations of causes.",
    )
  }

  complete
}
