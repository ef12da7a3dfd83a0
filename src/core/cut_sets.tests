import ./samples { GateChoice, antenna, generated_tree, sketch }
import ./tree { Tree }

fn explanations(drawn: Str) -> List<Text> {
  tree = Tree(sketch(drawn))
  tree.explanations.map(causes => tree.names_of(causes).join("+"))
}

expect explanations(antenna) == ["hinge", "cable", "primary+backup"]
expect explanations("top and x y; x or a power; y or b power; a; b; power") == ["power", "a+b"]
expect explanations("alone") == ["alone"]

fn leads_to_fault(nodes: [Node], at: Size, causes: BitSet) -> Bool {
  match nodes[at].kind {
    :cause => causes.has(at)
    :and_gate => nodes[at].inputs.all(input => leads_to_fault(nodes, input, causes))
    :or_gate => nodes[at].inputs.any(input => leads_to_fault(nodes, input, causes))
  }
}

test "they're the same as trying every set of causes" (gates: [GateChoice; 6]) {
  tree = generated_tree(gates)
  var subsets: List<BitSet> = [BitSet()]
  for at, node in tree.nodes {
    if node.kind is :cause { subsets += subsets.map(set => BitSet.of(set.list() + [at])) }
  }

  enough = subsets.filter(set => leads_to_fault(tree.nodes, tree.top(), set))
  least = enough.filter(set => enough.count(other => set.has_all(other)) == 1)
  expect tree.explanations.map(set => set.list()).sorted() == least.map(set => set.list()).sorted()
}

// An AND of OR gates, which have these numbers of causes.
fn product(widths: [Int]) -> Text {
  var top = "top and", rest = ""
  for gate, width in widths {
    causes = List.filled_by(width, cause => "c{gate}-{cause}")
    top += " g{gate}"
    rest += "; g{gate} or {causes.join(" ")}; {causes.join("; ")}"
  }

  top + rest
}

test "a tree may multiply out to 10,000 combinations, and no more" {
  expect explanations(product([10, 10, 10, 10])).size == 10_000
  expect explanations(product([73, 137])) fails error.Error { status: 400, .. }
  expect explanations(product([3; 200])) fails error.Error { status: 400, .. }
}
