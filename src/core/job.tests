import ./samples { claimed, findings, holder, plan }

const swing = Job("swing", plan("hinge cable"))

test "only its holder reports a test, and only once" {
  var job = claimed(swing)
  found = findings("cable:unclear hinge:excluded")
  expect job.report("cy", Moment.epoch(), found) fails error.Error { code: "not_yours", .. }
  job.report("bo", Moment.epoch(), found)
  expect job.findings() == found
  expect job.report("bo", Moment.epoch(), found) fails error.Error { code: "not_claimed", .. }
  expect job.release() fails error.Error { code: "not_claimed", .. }
}

test "a result covers exactly the causes in the plan" {
  var job = claimed(swing)
  found = findings(
    each(
      "",
      "hinge:excluded",
      "hinge:excluded hinge:unclear",
      "hinge:excluded backup:excluded",
      "hinge:excluded cable:excluded backup:excluded",
    )
  )
  expect job.report("bo", Moment.epoch(), found) fails error.Error { code: "wrong_causes", .. }
}

test "a plan can't change under its holder" {
  var job = claimed(swing)
  expect job.amend(plan("hinge")) fails error.Error { code: "started", .. }
  job.release()
  expect job.amend(plan("hinge"))
  expect job.plan == plan("hinge")
}

test "a write-off is the board member's result, and is unclear on each cause" {
  var job = claimed(swing)
  now = Moment.epoch() + 1h
  job.write_off(holder("ann"), now, "No record")
  found = findings("hinge:unclear cable:unclear").map(bare => Finding { ..bare, note: "No record" })
  expect job.progress == :reported(TestResult {
    by: holder("ann"),
    at: now,
    findings: found,
    written_off_from: holder("bo"),
  })
}

test "only a held test can be written off" {
  soak = Job("soak", plan("hinge"))
  var job = each(soak, samples.reported(soak, "hinge:confirmed"), samples.written_off(soak))
  expect job.write_off(holder("ann"), Moment.epoch(), "Gone") fails error.Error {
    code: "not_claimed",
    ..,
  }
}
