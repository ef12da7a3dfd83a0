import ./samples { claimed, holder, plan, reported, ruling }

fn queue_of(take jobs: List<Job>, open: Str) -> Queue {
  Queue(jobs, Set.of(open.words().map(word => "{word}")))
}

fn statuses(take jobs: List<Job>, open: Str) -> List<Status> {
  queue = queue_of(jobs, open)
  List.filled_by(queue.jobs.size, at => queue.status(at))
}

const section = Job("section", plan("hinge", destroys: "spare"))
const swing = Job("swing", plan("cable latch", needs_intact: "spare"))
const crush = Job("crush", plan("cable", destroys: "spare"))

test "a job is withdrawn when the last of its causes closes" {
  expect statuses([swing], "latch") == [:ready]
  expect statuses([swing], "hinge") == [:withdrawn]
}

test "a teardown is withheld until the other test is done or no longer needed" {
  expect statuses([section, swing], "hinge cable") == [:withheld, :ready]
  expect statuses([section, claimed(swing)], "hinge cable") == [:withheld, :claimed]
  expect statuses([section, swing], "hinge") == [:ready, :withdrawn]
  expect statuses([section, reported(swing, "cable:unclear latch:unclear")], "hinge cable")
    == [:ready, :done]
}

test "a part isn't destroyed in the hands of an engineer whose job was withdrawn" {
  expect statuses([section, claimed(swing)], "hinge") == [:withheld, :withdrawn]
}

test "a cause that reopens during a teardown stops both tests" {
  expect statuses([claimed(section), swing], "hinge cable") == [:withheld, :waiting]
}

test "a test that has lost one part doesn't protect its others" {
  both = Job("both", plan("cable", needs_intact: "spare bolt"))
  fire = Job("fire", plan("cable", destroys: "bolt"))
  expect statuses([reported(section, "hinge:unclear"), both, fire], "hinge cable")
    == [:done, :impossible, :ready]
}

test "two needed tests that destroy the same part are both withheld" {
  expect statuses([section, crush], "hinge cable") == [:withheld, :withheld]
}

test "only a job that's ready is handed out" {
  queue = queue_of([section, swing], "hinge cable")
  expect queue.hand_out(0, holder("bo")) fails error.Error { code: "withheld", .. }
  expect queue.hand_out(1, holder("bo")) == claimed(swing)
}

const next_shift = Holder { ..holder("cy"), since: Moment.epoch() + 8h }

test "a held job is handed over, even if it's withdrawn" {
  queue = queue_of([claimed(each(section, swing))], each("hinge cable", ""))
  expect queue.hand_over(0, next_shift).progress == :claimed(next_shift)
}

test "only a held job is handed over" {
  queue = queue_of([each(section, reported(section, "hinge:unclear"))], "hinge")
  expect queue.hand_over(0, next_shift) fails error.Error { code: "not_claimed", .. }
}

test "handing a job to its holder changes nothing, even if it's withheld" {
  queue = queue_of([claimed(section), swing], each("hinge", "hinge cable"))
  expect queue.hand_over(0, Holder { ..next_shift, id: "bo", name: "bo" }) == claimed(section)
}

test "a teardown isn't handed over while its part is needed, even if it's withdrawn" {
  queue = queue_of([claimed(section), swing], each("hinge cable", "cable"))
  expect queue.hand_over(0, next_shift) fails error.Error { code: "withheld", .. }
}

test "a job isn't handed over once its part is gone" {
  queue = queue_of([claimed(swing), samples.written_off(section)], each("cable", ""))
  expect queue.hand_over(0, next_shift) fails error.Error { code: "impossible", .. }
}

test "a teardown that has precedence is handed over, and keeps it" {
  var jobs: List<Job> = [section, crush]
  jobs[0] = claimed(queue_of(jobs, "hinge cable").give_precedence(0, ruling))
  jobs[0] = queue_of(jobs, "hinge cable").hand_over(0, next_shift)
  expect statuses(jobs, "hinge cable") == [:claimed, :withheld]
}

test "one ruling breaks a ring of three" {
  var jobs = [("a", "b"), ("b", "c"), ("c", "a")].map(((needs_intact, destroys)) => {
    Job("cut-{destroys}", plan("hinge", needs_intact: needs_intact, destroys: destroys))
  })

  expect statuses(jobs, "hinge") == [:withheld, :withheld, :withheld]
  jobs[0] = queue_of(jobs, "hinge").give_precedence(0, ruling)
  expect statuses(jobs, "hinge") == [:ready, :withheld, :withheld]
}

test "a precedence counts only while its deadlock lasts" {
  var jobs: List<Job> = [
    Job("winner", plan("hinge", needs_intact: "a", destroys: "b")),
    Job("rival", plan("hinge", needs_intact: "b", destroys: "c")),
    Job("third", plan("cable", needs_intact: "c", destroys: "a")),
  ]

  jobs[0] = queue_of(jobs, "hinge cable").give_precedence(0, ruling)
  expect statuses(jobs, "hinge") == [:withheld, :ready, :withdrawn]
  expect statuses(jobs, "hinge cable") == [:ready, :withheld, :withheld]

  // Its holder is told to stop, if the ring ends after they've claimed it.
  jobs[0] = claimed(jobs[0])
  expect statuses(jobs, "hinge cable")[0] is :claimed
  expect statuses(jobs, "hinge")[0] is :withheld
}

test "no ruling takes a part from an engineer who holds it" {
  expect queue_of([section, claimed(crush)], "hinge cable")
    .give_precedence(each(0, 1), ruling) fails error.Error { code: "no_deadlock", .. }
}

test "an earlier ruling doesn't take a part from a rival who has since started" {
  var jobs: List<Job> = [
    Job("winner", plan("hinge", needs_intact: "a", destroys: "b")),
    Job("rival", plan("cable", needs_intact: "b", destroys: "c")),
    Job("third", plan("hinge", needs_intact: "c", destroys: "a")),
  ]

  jobs[0] = queue_of(jobs, "hinge cable").give_precedence(0, ruling)

  // The rival is claimed while the hinge is closed, and then the hinge reopens.
  jobs[1] = queue_of(jobs, "cable").hand_out(1, holder("bo"))
  expect statuses(jobs, "hinge cable")[0] is :withheld
}

test "waiting for a deadlock isn't being in it, and a precedence doesn't reach into another" {
  jobs: List<Job> = [
    Job("chosen", plan("hinge", needs_intact: "d", destroys: "a b")),
    Job("rival", plan("hinge", destroys: "a")),
    Job("left", plan("hinge", needs_intact: "b", destroys: "c")),
    Job("right", plan("hinge", destroys: "c")),
    Job("behind", plan("hinge", destroys: "d")),
  ]

  queue = queue_of(jobs, "hinge")
  expect queue.give_precedence(0, ruling).precedences.map(given => given.over.keys()) == [["rival"]]
  expect queue.give_precedence(4, ruling) fails error.Error { code: "no_deadlock", .. }
}

// Two of eight parts, so that long rings and several deadlocks are likely.
data PartChoice { needs_intact: u8, destroys: u8 }

test "the deadlocks in the report are just those that the board may break" (
  choices: [PartChoice; 9],
) {
  var jobs = List.filled_by(choices.size, at => {
    PartChoice { needs_intact, destroys } = choices[at]
    Job(
      "test-{at}",
      plan(if at == 0 { "cable" } else { "hinge" }, 1, "p{needs_intact % 8}", "p{destroys % 8}"),
    )
  })

  // The first is withdrawn, and the second is held.
  jobs[1] = claimed(jobs[1])
  queue = queue_of(jobs, "hinge")
  deadlocks = queue.deadlocks()
  chained = List.filled_by(choices.size, at => queue.waits.chained_to(at))
  for at, deadlock in deadlocks {
    expect (deadlock is none) == queue.rivals(at).is_empty()
    for other in 0..at {
      expect (deadlock is not none and deadlocks[other] == deadlock)
        == (chained[at].has(other) and chained[other].has(at))
    }
  }
}

fn destroys_part_of(job: Job, victim: Job) -> Bool {
  job.name != victim.name and job.plan.destroys.any(part => victim.plan.required_parts().has(part))
}

// Runs each test that spoils no other until there's none, and returns those that are left.
fn stuck_among(take jobs: List<Job>) -> List<Job> {
  while jobs.find_where(job => not jobs.any(victim => destroys_part_of(job, victim))) is some(at) {
    _ = jobs.remove(at)
  }

  jobs
}

test "whatever was ruled and has closed since, no test is spoiled that could have gone first" (
  choices: [PartChoice; 6],
) {
  var jobs = List.filled_by(choices.size, at => {
    PartChoice { needs_intact, destroys } = choices[at]
    Job("test-{at}", plan("c{at}", 1, "p{needs_intact % 8}", "p{destroys % 8}"))
  })

  all_causes = "c0 c1 c2 c3 c4 c5"
  for at in 0..jobs.size {
    jobs[at] = queue_of(jobs, all_causes).give_precedence(at, ruling) catch _ { continue }
  }

  for closed in 0..jobs.size {
    needed = jobs[..closed] + jobs[closed + 1..]
    stuck = stuck_among(needed)
    for at, status in statuses(jobs, all_causes.replace("c{closed}", "")) {
      if status is :ready {
        expect needed.all(victim => stuck.has(victim) or not destroys_part_of(jobs[at], victim))
      }
    }
  }
}
