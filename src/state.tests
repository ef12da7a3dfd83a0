// These tests break each rule in `State.rules` on purpose. The routes never do, so nothing else
// would notice if a rule were weakened or removed.
import ./core/samples

fn found(edit state: State, id: Str) {
  state.investigations.put(id, Private(id, Investigation { title: "Antenna", founder_id: "ann" }))
}

fn seat(edit state: State, name: Str, role: Role) {
  state.seats.put(("antenna", name), Seat { name, role })
}

fn put_job(edit state: State, take job: Job) {
  state.jobs.put(("antenna", job.name), Private("antenna", job))
}

fn sample_state() -> State {
  var state = State {}
  found(edit state, "antenna")
  seat(edit state, "ann", :board)
  seat(edit state, "bo", :engineer)
  put_job(edit state, Job("swing", samples.plan("hinge")))
  state
}

// Returns the rule that `user_id` would break by making this edit to the sample.
fn broken_rule(user_id: Str, make_edit: fn(edit State)) -> Text? {
  before = sample_state()
  var after = copy before, tx = saved_state.fake_tx(user_id, Moment.epoch())
  make_edit(edit after)
  saved_state.run_rules(before, after, edit tx)
  tx.broken_rule.map(rule => "{rule}")
}

test "an investigation is kept" {
  expect broken_rule("ann", state => state.investigations.remove("antenna"))
    == "an investigation is kept"
}

test "a member opens at most 100 investigations" {
  expect broken_rule("ann", state => for i in 0..99 { found(edit state, "{i}") }) is none
  expect broken_rule("ann", state => for i in 0..100 { found(edit state, "{i}") })
    == "You have opened too many investigations."
}

test "only the board changes the team" {
  expect broken_rule("ann", state => seat(edit state, "bo", :board)) is none
  expect broken_rule(each("bo", "eve", ""), state => seat(edit state, "bo", :board))
    == "only the board changes the team"
}

test "a team has at most 500 members" {
  expect broken_rule("ann", state => for i in 0..498 { seat(edit state, "{i}", :engineer) }) is none
  expect broken_rule("ann", state => for i in 0..499 { seat(edit state, "{i}", :engineer) })
    == "The team is full."
}

test "only the board draws the tree" {
  row = Private("antenna", Tree(samples.sketch(samples.antenna)))
  expect broken_rule("ann", state => state.trees.put("antenna", row)) is none
  expect broken_rule("bo", state => state.trees.put("antenna", row))
    == "only the board draws the tree"
}

test "a job is kept, and only its team changes it" {
  rule = "a job is kept, and only its team changes it"
  expect broken_rule("ann", state => state.jobs.remove(("antenna", "swing"))) == rule
  expect broken_rule("eve", state => put_job(edit state, Job("new", samples.plan("hinge")))) == rule
}

// Adds jobs that each bear on `width` causes.
fn add_jobs(edit state: State, count: Size, width: Size) {
  plan = samples.plan(List.filled_by(width, i => "c{i}").join(" "))
  for i in 0..count { put_job(edit state, Job("t{i}", plan)) }
}

test "an investigation has at most 1,000 tests, with 10,000 findings" {
  expect broken_rule("ann", state => add_jobs(edit state, 999, 1)) is none
  expect broken_rule("ann", state => add_jobs(edit state, 1_000, 1)) is not none
  expect broken_rule("ann", state => add_jobs(edit state, 11, 909)) is none
  expect broken_rule("ann", state => add_jobs(edit state, 10, 1_000)) is not none
}
