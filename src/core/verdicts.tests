import ./samples { antenna, findings, sketch }

// Returns the verdict on the fault, and the open causes.
fn assess(drawn: Str, found: Str) -> (Verdict, Text) {
  tree = Tree(sketch(drawn))
  verdicts = carry_upward(tree, findings(found))
  (verdicts[tree.top()], open_causes(tree, verdicts).keys().sorted().join(" "))
}

test "an unclear result closes nothing, and reopens nothing" {
  expect assess(antenna, "hinge:unclear primary:unclear")
    == (:unresolved, "backup cable hinge primary")
  expect assess(antenna, "hinge:excluded hinge:unclear") == (:unresolved, "backup cable primary")
}

test "excluding one input of an AND gate closes the others" {
  expect assess(antenna, "primary:excluded") == (:unresolved, "cable hinge")
  expect assess(antenna, "primary:excluded cable:excluded hinge:excluded") == (:excluded, "")
}

test "an AND gate is confirmed by all of its inputs, and its rivals stay open" {
  expect assess(antenna, "primary:confirmed") == (:unresolved, "backup cable hinge")
  expect assess(antenna, "primary:confirmed backup:confirmed") == (:confirmed, "cable hinge")
}

test "conflicting results reopen a branch, whatever their order or number" {
  found = each(
    "primary:excluded primary:confirmed",
    "primary:confirmed primary:excluded primary:excluded",
  )
  expect assess(antenna, found) == (:unresolved, "backup cable hinge primary")
}

test "a shared cause is open while any of its branches is" {
  drawn = "top or x y; x and a cold; y and b cold; a; b; cold"
  expect assess(drawn, "a:excluded") == (:unresolved, "b cold")
  expect assess(drawn, "a:excluded b:excluded") == (:excluded, "")
}

test "a cause is disputed only while two standing findings conflict, and a gate never is" {
  tree = Tree(sketch("top or a; a"))
  expect carry_upward(tree, findings("a:unclear a:unclear")) == [:unresolved, :unresolved]

  var conflict = findings("a:confirmed a:excluded")
  expect carry_upward(tree, conflict) == [:disputed, :unresolved]
  conflict[0].set_aside = samples.ruling
  expect carry_upward(tree, conflict) == [:excluded, :excluded]
}
