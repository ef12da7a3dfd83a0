import ./samples { antenna, plan, reported, sketch }
import ./tree { Tree }

fn ranked(drawn: Str, take jobs: List<Job>, estimated: Str = "") -> Text {
  inquiry = Inquiry(Tree(sketch(drawn)), jobs)
  best_first(inquiry, samples.estimates(estimated))
    .map(prospect => inquiry.queue.jobs[prospect.at].name)
    .join(" ")
}

test "tests are ranked by the explanations that they could rule out for their cost" {
  narrow = Job("narrow", plan("hinge", 10))
  expect ranked(antenna, [narrow, Job("wide", plan("hinge cable", 19))]) == "wide narrow"
  expect ranked(antenna, [Job("wide", plan("hinge cable", 21)), narrow]) == "narrow wide"
}

test "two causes of one explanation count once, and then break a tie" {
  narrow = Job("narrow", plan("hinge", 10))
  expect ranked(antenna, [Job("bolts", plan("primary backup", 11)), narrow]) == "narrow bolts"
  expect ranked(antenna, [narrow, Job("bolts", plan("primary backup", 10))]) == "bolts narrow"
}

test "a result reranks the rest" {
  drawn = "top or lone pair; pair and cold weak; weak or a b c; lone; cold; a; b; c"
  (cold, lone) = (Job("cold", plan("cold", 2)), Job("lone", plan("lone", 1)))
  sweep = Job("sweep", plan("a b", 1_000_000_000_000))
  expect ranked(drawn, [sweep, lone, cold]) == "cold lone sweep"
  expect ranked(drawn, [reported(sweep, "a:excluded b:excluded"), cold, lone]) == "lone cold"
}

test "with no estimates, the least difference in cost counts, and a tie is exact" {
  drawn = "top or a b c d e f g; a; b; c; d; e; f; g"
  dear = Job("dear", plan("a b c", 999_999_999_999))
  expect ranked(drawn, [dear, Job("cheap", plan("a b c", 999_999_999_998))]) == "cheap dear"
  (one, three) = (Job("one", plan("d", 333_333_333_333)), dear)
  expect ranked(drawn, [one, three]) == "one dear" and ranked(drawn, [three, one]) == "dear one"
}

test "tests whose shares tie for their cost go as they would with no estimates" {
  (hinge, bolt) = (Job("hinge", plan("hinge", 6)), Job("bolt", plan("primary", 2)))
  estimated = "hinge:0.03 cable:0.7 primary:0.1 backup:0.1"
  expect ranked(antenna, [hinge, bolt], estimated) == "bolt hinge"
  expect ranked(antenna, [hinge, bolt], estimated.replace("0.03", "0.0300000001")) == "hinge bolt"
}
