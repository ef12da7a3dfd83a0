// A fault tree, and how the board's drawing becomes one.
import bitset { BitSet }
import error
import graph
import json { Json }
import server/store
import ./cut_sets
import ../words { Name, Title }

const max_nodes = 1_000
const max_links = 5_000

pub type Kind = cause | and_gate | or_gate

pub Kind is Json {
  and_gate as "and"
  or_gate as "or"
}

// A node as the board draws it, with its inputs by name.
pub data DrawnNode { name: Name, title: Title, kind: Kind = :cause, inputs: List<Name> = [] }
pub DrawnNode is Json

// A node with its inputs by their positions in the tree.
pub data Node { name: Name, title: Title, kind: Kind, inputs: List<Size> }

// Each node comes after its inputs, so the last is the fault itself. A node may feed several gates.
pub type Tree {
  pub readonly nodes: List<Node>,
  // Each set of causes that could explain the fault, before any test. They're slow to find.
  pub readonly explanations: List<BitSet>,
}
  where nodes.size > 0,
    every at in 0..nodes.size {
      every input in nodes[at].inputs { input < at }
    }

pub Tree is store.Row

pub fn Tree.top(self) -> Size { @nodes.size - 1 }

pub fn Tree.cause_positions(self) -> Map<Text, Size> {
  var positions = Map<Text, Size>()
  for at, node in @nodes {
    if node.kind is :cause { positions[node.name] = at }
  }

  positions
}

pub fn Tree.names_of(self, positions: BitSet) -> List<Name> {
  positions.list().map(at => @nodes[at].name)
}

// Takes the nodes in any order. Fails with a 400 that points to the flaw.
pub fn Tree.new(drawing: [DrawnNode]) -> Tree {
  error.check(1 <= drawing.size <= max_nodes, "A tree has 1 to {max_nodes} nodes.")
  error.check(
    drawing.sum(node => node.inputs.size) <= max_links,
    "A tree has at most {max_links} inputs in all.",
  )

  inputs = resolve_inputs(drawing)
  order = graph.Graph.of_lists(inputs).reverse_toposort() catch cycle {
    fail flaw(cycle.nodes[0], "is among its own causes")
  }

  used = Set.of(inputs.flat_map(list => list))
  if order[..order.size - 1].first_where(at => not used.has(Int(at))) is some(stray) {
    fail flaw(stray, "is one of several nodes that feed no gate, and a tree has one top")
  }

  var positions = List<Size>.filled(drawing.size, 0)
  for position, at in order { positions[at] = position }

  nodes = order.map(at => {
    DrawnNode { name, title, kind, .. } = drawing[at]
    Node { name, title, kind, inputs: inputs[at].map(input => positions[input]) }
  })

  Tree { explanations: cut_sets.minimal(nodes), nodes }
}

// Returns each node's inputs as positions in the drawing.
fn resolve_inputs(drawing: [DrawnNode]) -> List<List<Int>> {
  var positions = Map<Text, Int>()
  for at, node in drawing {
    if positions.has(node.name) { fail flaw(at, "has the same name as an earlier node") }
    positions[node.name] = at
  }

  var resolved = List<List<Int>>()
  for at, node in drawing {
    if (node.kind is :cause) != node.inputs.is_empty() {
      fail flaw(at, "must be a gate with inputs, or a cause with none")
    }

    var inputs = List<Int>()
    for name in node.inputs {
      input = positions.get(name) else fail flaw(at, "has an input that isn't in the tree")
      if inputs.has(input) { fail flaw(at, "has the same input twice") }
      inputs.push(input)
    }

    resolved.push(inputs)
  }

  resolved
}

fn flaw(at: Int, problem: error.Sentence) -> error.Error {
  error.with_field(error.bad_request(problem, code: "bad_tree"), "nodes[{at}]")
}

// Returns a drawing of the tree, with the fault first.
pub fn Tree.drawing(self) -> List<DrawnNode> {
  @nodes.reversed().map(node => {
    inputs = node.inputs.map(input => @nodes[input].name)
    DrawnNode { name: node.name, title: node.title, kind: node.kind, inputs }
  })
}
