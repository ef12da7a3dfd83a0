// These tests break each rule in `State.rules` on purpose. The routes never do, so nothing else
// would notice if a rule were weakened or removed.
import ./core/samples { ruling }

fn found(edit state: State, id: Str) {
  state.investigations.put(id, Private(id, Investigation { title: "Antenna", founder_id: "ann" }))
}

fn seat(edit state: State, name: Str, role: Role) {
  state.seats.put(("antenna", name), Seat { name, role })
}

fn put_job(edit state: State, take job: Job) {
  state.jobs.put(("antenna", job.name), Private("antenna", job))
}

const photos = Job("photos", samples.plan("cable"))
const telemetry = Job("telemetry", samples.plan("primary"))

// Ann is on the board, and has estimated the hinge. Bo holds the photos, and has reported the
// telemetry.
fn sample_state() -> State {
  var state = State {}
  found(edit state, "antenna")
  seat(edit state, "ann", :board)
  seat(edit state, "bo", :engineer)
  seat(edit state, "cy", :engineer)
  put_tree(edit state, samples.antenna)
  put_estimate(edit state, "hinge")
  put_job(edit state, Job("swing", samples.plan("hinge")))
  put_job(edit state, samples.claimed(photos))
  put_job(edit state, samples.reported(telemetry, "primary:excluded"))
  state
}

// Returns the rule that `user_id` would break by making this edit to the sample.
fn broken_rule(user_id: Str, make_edit: fn(edit State)) -> Text? {
  broken_rule_in(sample_state(), user_id, make_edit)
}

fn broken_rule_in(before: State, user_id: Str, make_edit: fn(edit State)) -> Text? {
  var after = copy before, tx = saved_state.fake_tx(user_id, Moment.epoch())
  make_edit(edit after)
  saved_state.run_rules(before, after, edit tx)
  tx.broken_rule.map(rule => "{rule}")
}

test "an investigation is kept" {
  expect broken_rule("ann", state => state.investigations.remove("antenna"))
    == "an investigation is kept"
}

test "a member opens at most 100 investigations" {
  expect broken_rule("ann", state => for i in 0..99 { found(edit state, "{i}") }) is none
  expect broken_rule("ann", state => for i in 0..100 { found(edit state, "{i}") })
    == "You have opened too many investigations."
}

test "only the board changes the team" {
  expect broken_rule("ann", state => seat(edit state, "bo", :board)) is none
  expect broken_rule(each("bo", "eve", ""), state => seat(edit state, "bo", :board))
    == "only the board changes the team"
}

test "a team has at most 500 members" {
  expect broken_rule("ann", state => for i in 0..497 { seat(edit state, "{i}", :engineer) }) is none
  expect broken_rule("ann", state => for i in 0..498 { seat(edit state, "{i}", :engineer) })
    == "The team is full."
}

test "only the board draws the tree" {
  expect broken_rule("ann", state => put_tree(edit state, "hinge")) is none
  expect broken_rule("bo", state => put_tree(edit state, "hinge"))
    == "only the board draws the tree"
}

test "a job is kept, and only its team changes it" {
  rule = "a job is kept, and only its team changes it"
  expect broken_rule("ann", state => state.jobs.remove(("antenna", "swing"))) == rule
  expect broken_rule("eve", state => put_job(edit state, Job("new", samples.plan("hinge")))) == rule
}

// Adds jobs that each bear on `width` causes.
fn add_jobs(edit state: State, count: Size, width: Size) {
  plan = samples.plan(List.filled_by(width, i => "c{i}").join(" "))
  for i in 0..count { put_job(edit state, Job("t{i}", plan)) }
}

test "an investigation has at most 1,000 tests, with 10,000 findings" {
  expect broken_rule("ann", state => add_jobs(edit state, 997, 1)) is none
  expect broken_rule("ann", state => add_jobs(edit state, 998, 1)) is not none
  expect broken_rule("ann", state => add_jobs(edit state, 13, 769)) is none
  expect broken_rule("ann", state => add_jobs(edit state, 2, 4_999)) is not none
}

test "a job is changed only by those with the right to" {
  rule = "a job is changed only by those with the right to"
  swing = Job("swing", samples.plan("hinge"))
  var taken_over = copy photos
  taken_over.assign(samples.holder("cy"))
  expect broken_rule("cy", state => put_job(edit state, taken_over)) == rule

  (job, allowed, refused) = each(
    (Job("new", samples.plan("hinge")), "ann", "bo"),
    (Job("swing", samples.plan("cable")), "ann", "bo"),
    (samples.claimed(swing), "bo", "ann"),
    (samples.reported(photos, "cable:excluded"), "bo", "ann"),
    (samples.written_off(photos), "ann", "bo"),
  )

  expect broken_rule(allowed, state => put_job(edit state, job)) is none
  expect broken_rule(refused, state => put_job(edit state, job)) == rule
}

fn give_photos_to(edit state: State, take holder: Holder) {
  var job = samples.claimed(photos)
  job.reassign(holder)
  put_job(edit state, job)
}

test "only its holder or the board hands a job over, and never to restart its holder's claim" {
  rule = "a job is changed only by those with the right to"
  (next, sender) = (samples.holder(each("ann", "cy")), each("ann", "bo"))
  expect broken_rule(sender, state => give_photos_to(edit state, next)) is none
  expect broken_rule("cy", state => give_photos_to(edit state, next)) == rule

  restarted = Holder { ..samples.holder("bo"), since: Moment.epoch() + 1h }
  expect broken_rule(sender, state => give_photos_to(edit state, restarted)) == rule
}

test "a job is handed over only to a member of its team, under their own name" {
  next = each(samples.holder("eve"), Holder { ..samples.holder("cy"), name: "ann" })
  expect broken_rule(each("ann", "bo"), state => give_photos_to(edit state, next))
    == "a job is handed over only to a member of its team"
}

fn entered(by: Str, found: Str, written_off_from: Str?) -> TestResult {
  TestResult {
    by: samples.holder(by),
    at: Moment.epoch(),
    findings: samples.findings(found),
    written_off_from: written_off_from.map(name => samples.holder(name)),
  }
}

test "only the board writes a job off, in its own name, from its holder, and as unclear" {
  (held, bo) = (samples.holder("bo"), some("bo"))
  (chair, engineer) = (Seat { name: "ann", role: :board }, Seat { name: "bo", role: :engineer })
  expect may_enter(entered("ann", "a:unclear b:unclear", bo), held, "ann", chair)
  expect not may_enter(entered("bo", "a:unclear", bo), held, "bo", engineer)

  forged = each(
    entered("ann", "a:unclear b:confirmed", bo),
    entered("ann", "a:excluded b:unclear", bo),
    entered("bo", "a:unclear", bo),
    entered("ann", "a:unclear", "cy"),
    entered("ann", "a:unclear", none),
  )

  expect not may_enter(forged, held, "ann", chair)
}

test "nobody claims or writes off a job under another member's name" {
  var swing = Job("swing", samples.plan("hinge")), abandoned = samples.claimed(photos)
  disguised = Holder { ..samples.holder("ann"), name: "bo" }
  swing.assign(disguised)
  abandoned.write_off(disguised, Moment.epoch(), "Gone")
  expect broken_rule("ann", state => put_job(edit state, each(swing, abandoned)))
    == "a job is changed only by those with the right to"
}

test "a result is never rewritten" {
  rewritten = samples.reported(telemetry, "primary:confirmed")
  expect broken_rule("ann", state => put_job(edit state, rewritten))
    == "a result is never rewritten"
  expect broken_rule("ann", state => put_job(edit state, telemetry)) is not none
  expect broken_rule("ann", state => put_job(edit state, samples.written_off(telemetry)))
    == "a result is never rewritten"

  var ruled = samples.reported(telemetry, "primary:excluded")
  ruled.set_aside("primary", ruling)
  expect broken_rule("ann", state => put_job(edit state, ruled)) is none
  expect broken_rule("bo", state => put_job(edit state, ruled)) is not none
}

test "a plan changes only while its job is unclaimed" {
  amended = Job("photos", samples.plan("cable", destroys: "spare"))
  expect broken_rule("ann", state => put_job(edit state, each(amended, samples.claimed(amended))))
    == "a plan changes only while its job is unclaimed"
}

test "a precedence ends when either plan changes" {
  var section = Job("section", samples.plan("hinge"))
  section.add_precedence(job.Precedence { over: Set.of(samples.names("swing")), ruling })
  amended = Job("swing", samples.plan("cable"))
  expect broken_rule("ann", state => put_job(edit state, section)) is none
  expect broken_rule("ann", state => put_job(edit state, amended)) is none
  expect broken_rule(
    "ann",
    state => for changed in [section, amended] { put_job(edit state, changed) },
  ) == "a precedence ends when either plan changes"

  var swing = copy amended
  swing.add_precedence(job.Precedence { over: Set.of(samples.names("photos")), ruling })
  expect broken_rule("ann", state => put_job(edit state, swing))
    == "a precedence ends when either plan changes"
}

test "a precedence lasts until either plan changes" {
  unruled = Job("section", samples.plan("hinge"))
  var before = sample_state(), section = copy unruled
  section.add_precedence(job.Precedence { over: Set.of(samples.names("swing")), ruling })
  put_job(edit before, section)
  put_job(edit before, Job("shake", samples.plan("hinge")))

  (name, cause) = (samples.name(each("section", "swing", "shake")), each("hinge", "cable"))
  broken = broken_rule_in(before, "ann", state => {
    put_job(edit state, unruled)
    put_job(edit state, Job(name, samples.plan(cause)))
  })

  if name != "shake" and cause == "cable" {
    expect broken is none
  } else {
    expect broken == "a precedence lasts until either plan changes"
  }
}

fn put_estimate(edit state: State, cause: Str) {
  state.estimates.put(("antenna", cause), Private("antenna", samples.estimate(0.5)))
}

fn put_tree(edit state: State, drawn: Str) {
  state.trees.put("antenna", Private("antenna", Tree(samples.sketch(drawn))))
}

test "only the board changes an estimate" {
  (rule, user_id) = ("only the board changes an estimate", each("bo", "eve"))
  expect broken_rule("ann", state => put_estimate(edit state, "cable")) is none
  expect broken_rule(user_id, state => put_estimate(edit state, "cable")) == rule
  expect broken_rule(user_id, state => state.estimates.remove(("antenna", "hinge"))) == rule
}

test "only a cause has an estimate" {
  rule = "only a cause has an estimate"
  expect broken_rule("ann", state => put_estimate(edit state, each("release", "ice"))) == rule
  expect broken_rule("ann", state => put_tree(edit state, each("ice", "hinge or ice; ice"))) == rule
}

test "an estimate is never evidence" {
  expect broken_rule("ann", state => {
    put_estimate(edit state, "cable")
    put_job(edit state, samples.written_off(photos))
  }) == "an estimate is never evidence"
}
