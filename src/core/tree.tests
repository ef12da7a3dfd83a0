import random
import ./samples { GateChoice, antenna, generated_tree, sketch }

fn flaw_in(drawing: [DrawnNode]) -> Text? {
  _ = Tree(drawing) catch e { return "{e.public_message()}" }
  none
}

test "a tree keeps what was drawn, in whatever order" {
  drawn = each(sketch(antenna), sketch(antenna).reversed())
  tree = Tree(drawn)
  expect tree.nodes[tree.top()].name == "stuck"
  expect tree.drawing().sorted_by(node => node.name) == drawn.sorted_by(node => node.name)
}

test "a tree is shown just as it was drawn" (gates: [GateChoice; 6], seed: u32) {
  var drawn = generated_tree(gates).drawing(), rng = random.new(seed)
  rng.shuffle(edit drawn)
  expect Tree(drawn).drawing() == drawn
}

test "a tree that was saved without its order is shown with the fault first" {
  tree = Tree { ..Tree(sketch("a; top or a")), drawn_order: none }
  expect tree.drawing() == sketch("top or a; a")
}

test "a node may feed several gates" {
  expect flaw_in(sketch("top and x y; x or a power; y or b power; a; b; power")) is none
}

test "a flawed drawing is refused" {
  (drawn, problem) = each(
    ("top or a; a; a", "same name"),
    ("top or a b; a", "isn't in the tree"),
    ("top or a a; a", "same input twice"),
    ("top or", "gate with inputs"),
    ("top or top", "own causes"),
    ("top or x; x and y; y or x", "own causes"),
    ("top or a; a; b", "one top"),
  )

  expect flaw_in(sketch(drawn)) is some(message) and message.contains(problem)
}

expect flaw_in([]) == "A tree has 1 to 1000 nodes."

test "a cause has no inputs" {
  var drawn = sketch("top or a; a")
  drawn[0].kind = :cause
  expect flaw_in(drawn) is not none
}
