import ./samples { antenna, plan, reported, sketch }

fn ranked(drawn: Str, take jobs: List<Job>) -> Text {
  inquiry = Inquiry(Tree(sketch(drawn)), jobs)
  inquiry.ranking().map(prospect => inquiry.queue.jobs[prospect.at].name).join(" ")
}

test "tests are ranked by the explanations that they could rule out for their cost" {
  narrow = Job("narrow", plan("hinge", 10))
  expect ranked(antenna, [narrow, Job("wide", plan("hinge cable", 19))]) == "wide narrow"
  expect ranked(antenna, [Job("wide", plan("hinge cable", 21)), narrow]) == "narrow wide"
}

test "two causes of one explanation count once, and then break a tie" {
  narrow = Job("narrow", plan("hinge", 10))
  expect ranked(antenna, [Job("bolts", plan("primary backup", 11)), narrow]) == "narrow bolts"
  expect ranked(antenna, [narrow, Job("bolts", plan("primary backup", 10))]) == "bolts narrow"
}

test "a result reranks the rest" {
  drawn = "top or lone pair; pair and cold weak; weak or a b c; lone; cold; a; b; c"
  (cold, lone) = (Job("cold", plan("cold", 2)), Job("lone", plan("lone", 1)))
  sweep = Job("sweep", plan("a b", 1_000_000_000_000))
  expect ranked(drawn, [sweep, lone, cold]) == "cold lone sweep"
  expect ranked(drawn, [reported(sweep, "a:excluded b:excluded"), cold, lone]) == "lone cold"
}
