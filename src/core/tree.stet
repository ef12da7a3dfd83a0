// A fault tree, and how the board's drawing becomes one.
import bitset { BitSet }
import codec
import error
import graph
import json { Json }
import sha256
import server/store
import ./cut_sets
import ../words { Name, Title }

const max_nodes = 1_000
const max_links = 5_000

pub type Kind = cause | and_gate | or_gate

pub Kind is Json {
  and_gate as "and"
  or_gate as "or"
}

// A node as the board draws it, with its inputs by name.
pub data DrawnNode { name: Name, title: Title, kind: Kind = :cause, inputs: List<Name> = [] }
pub DrawnNode is Json

// A node with its inputs by their positions in the tree.
pub data Node { name: Name, title: Title, kind: Kind, inputs: List<Size> }

// Each node comes after its inputs, so the last is the fault itself. A node may feed several gates.
pub type Tree {
  pub readonly nodes: List<Node>,
  // Each set of causes that could explain the fault, before any test. They're slow to find.
  pub readonly explanations: List<BitSet>,
  // The nodes' positions, in the order that the board listed them. Older rows don't have it.
  drawn_order: List<Size>? = none,
}
  where nodes.size > 0,
    every at in 0..nodes.size {
      every input in nodes[at].inputs { input < at }
    }

pub Tree is store.Row

pub fn Tree.top(self) -> Size { @nodes.size - 1 }

pub spec fn Tree.locates_causes(self, positions: Map<Text, Size>) -> Bool {
  every name: Text {
    if positions.get(name) is some(at) {
      @nodes.get(at) is some(node) and node.kind is :cause and node.name == name
    }
  }
}

pub fn Tree.cause_positions(self) -> Map<Text, Size> {
  claim every name: Text {
    result.has(name) == any node in @nodes { node.kind is :cause and node.name == name }
  }

  claim @locates_causes(result)

  var positions = Map<Text, Size>()
  for at, node in @nodes {
    if node.kind is :cause { positions[node.name] = at }
  }

  positions
}

pub spec fn Tree.are_names_of(self, names: [Name], positions: BitSet) -> Bool {
  every name: Name {
    names.has(name) == any at, node in @nodes { positions.has(at) and node.name == name }
  }
}

pub fn Tree.names_of(self, positions: BitSet) -> List<Name> {
  claim @are_names_of(result, positions)

  positions.list().map(at => @nodes[at].name)
}

// Whether `happened`, which says of each node whether it really did, agrees with the gates.
pub spec fn obeys_gates(nodes: [Node], happened: [Bool]) -> Bool {
  happened.size == nodes.size and every at, node in nodes {
    match node.kind {
      :cause => true
      :and_gate => happened[at] == every input in node.inputs { happened.get(input) == true }
      :or_gate => happened[at] == any input in node.inputs { happened.get(input) == true }
    }
  }
}

// What `Tree.new` guarantees, beyond what's tested each time that a stored tree is read.
pub spec fn Tree.is_sound(self) -> Bool {
  (every node in @nodes { (node.kind is :cause) == node.inputs.is_empty() })
    and every at, node in @nodes {
      every earlier in 0..at { @nodes[earlier].name != node.name }
    }
    and cut_sets.explain_the_fault(@explanations, @nodes)
    and cut_sets.have_none_to_spare(@explanations)
}

spec fn is_drawn_as(node: Node, drawn: DrawnNode, nodes: [Node]) -> Bool {
  node.name == drawn.name
    and node.title == drawn.title
    and node.kind == drawn.kind
    and node.inputs.size == drawn.inputs.size
    and every at, input in node.inputs { nodes.get(input)?.name == drawn.inputs[at] }
}

// Takes the nodes in any order. Fails with a 400 that points to the flaw.
pub fn Tree.new(drawing: [DrawnNode]) -> Tree {
  claim if succeeds { result.is_sound() }
  claim if succeeds {
    if result.drawing() returns shown { shown == drawing }
  }

  claim if succeeds { result.nodes.size == drawing.size }
  claim if succeeds {
    every drawn in drawing {
      any node in result.nodes { is_drawn_as(node, drawn, result.nodes) }
    }
  }

  error.check(1 <= drawing.size <= max_nodes, "A tree has 1 to {max_nodes} nodes.")
  error.check(
    drawing.sum(node => node.inputs.size) <= max_links,
    "A tree has at most {max_links} inputs in all.",
  )

  inputs = resolve_inputs(drawing)
  order = graph.Graph.of_lists(inputs).reverse_toposort() catch cycle {
    fail flaw(cycle.nodes[0], "is among its own causes")
  }

  used = Set.of(inputs.flat_map(list => list))
  if order[..order.size - 1].first_where(at => not used.has(Int(at))) is some(stray) {
    fail flaw(stray, "is one of several nodes that feed no gate, and a tree has one top")
  }

  var positions = List<Size>.filled(drawing.size, 0)
  for position, at in order {
    invariant every i in 0..position { order.get(positions[order[i]]) == order[i] }

    positions[at] = position
  }

  prove every at in 0..drawing.size { order.get(positions[at]) == u32(at) }

  // The order has every node and no room for more, so it has none twice.
  proof pigeonhole(range_list(0, drawing.size), at => u32.wrap(at), order)

  nodes = order.map(at => {
    DrawnNode { name, title, kind, .. } = drawing[at]
    Node { name, title, kind, inputs: inputs[at].map(input => positions[input]) }
  })

  prove every at, drawn in drawing { is_drawn_as(nodes[positions[at]], drawn, nodes) }
  Tree { explanations: cut_sets.minimal(nodes), nodes, drawn_order: positions }
}

spec fn resolves_to(node: DrawnNode, inputs: [Int], drawing: [DrawnNode]) -> Bool {
  (node.kind is :cause) == inputs.is_empty()
    and inputs.size == node.inputs.size
    and every at, input in inputs { drawing.get(input)?.name == node.inputs[at] }
}

// Returns each node's inputs as positions in the drawing.
fn resolve_inputs(drawing: [DrawnNode]) -> List<List<Int>> {
  claim if succeeds {
    every at, node in drawing {
      every earlier in 0..at { drawing[earlier].name != node.name }
    }
  }

  claim if succeeds {
    result.size == drawing.size
      and every at, node in drawing { resolves_to(node, result[at], drawing) }
  }

  var positions = Map<Text, Int>()
  for at, node in drawing {
    invariant every i in 0..at { positions.get(drawing[i].name) == i }
    invariant every name: Text {
      if positions.get(name) is some(i) { drawing.get(i)?.name == name }
    }

    if positions.has(node.name) { fail flaw(at, "has the same name as an earlier node") }
    positions[node.name] = at
  }

  var resolved = List<List<Int>>()
  for at, node in drawing {
    invariant resolved.size == at
      and every i in 0..at { resolves_to(drawing[i], resolved[i], drawing) }

    if (node.kind is :cause) != node.inputs.is_empty() {
      fail flaw(at, "must be a gate with inputs, or a cause with none")
    }

    var inputs = List<Int>()
    for done, name in node.inputs {
      invariant inputs.size == done
        and every i in 0..done { drawing.get(inputs[i])?.name == node.inputs[i] }

      input = positions.get(name) else fail flaw(at, "has an input that isn't in the tree")
      if inputs.has(input) { fail flaw(at, "has the same input twice") }
      inputs.push(input)
    }

    resolved.push(inputs)
  }

  resolved
}

fn flaw(at: Int, problem: error.Sentence) -> error.Error {
  error.with_field(error.bad_request(problem, code: "bad_tree"), "nodes[{at}]")
}

// The refusal of a request whose `field` should have named a cause.
pub fn unknown_cause(field: Str) -> error.Error {
  error.with_field(error.bad_request("isn't a cause in the tree", code: "unknown_cause"), field)
}

// Keeps the board's order, since a tree that's near the quota may only fit in some orders.
pub fn Tree.drawing(self) -> List<DrawnNode> {
  order = @drawn_order else List<Size>.filled_by(@nodes.size, at => @top() - at)
  order.map(at => {
    node = @nodes[at]
    inputs = node.inputs.map(input => @nodes[input].name)
    DrawnNode { name: node.name, title: node.title, kind: node.kind, inputs }
  })
}

// A digest of the tree as it's shown. It isn't stored, so it can't fall out of step with the nodes.
pub fn Tree.version(self) -> Text { codec.hex(sha256.sha256(json.encode(@drawing()))) }
