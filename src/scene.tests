// Steps that the scenes share. A scene runs the real server on a simulated network, disk and clock.
import json
import server/scenarios { Reply, TestClient, anonymous, as_user }
import ./core/samples
import ./main

pub fn with_server(scene: fn()) { scenarios.run(main.main, scene) }

pub fn sign_up(name: Str) -> TestClient {
  as_user(name).with_login(anonymous().post("/join", "name={name}&password={name}+password", :form))
}

// An investigation at `path`, with Ann on its board, and Bo and Cy as engineers.
pub data Team { path: Text, ann: TestClient, bo: TestClient, cy: TestClient }

pub fn appointment(name: Str, role: Str) -> Text {
  json.object().put("name", name).put("role", role).finish()
}

pub fn new_team() -> Team {
  (ann, bo, cy) = (sign_up("ann"), sign_up("bo"), sign_up("cy"))
  id = ann.post("/investigations", `{"title":"Antenna"}`).text_at("id")
  path = "/investigations/{id}"
  for name in ["bo", "cy"] {
    expect ann.post("{path}/team", appointment(name, "engineer")).status() == 200
  }

  Team { path, ann, bo, cy }
}

pub fn drawing(text: Str) -> Text { json.object().put("nodes", samples.sketch(text)).finish() }

pub const antenna_tests = [
  `{"name":"telemetry","title":"Read the currents","cost":2,"causes":["primary"]}`,
  `{"name":"photos","title":"Review the photos","cost":4,"causes":["cable"]}`,
  `{"name":"section","title":"Cut it open","cost":1,"causes":["hinge"],"destroys":["spare"]}`,
  `{"name":"swing","title":"Swing it","cost":6,"causes":["hinge","cable"],"needs_intact":["spare"]}`,
  `{"name":"fire","title":"Fire a bolt","cost":9,"causes":["backup"],"destroys":["bolt"]}`,
]

// Each of `tests` is a JSON object.
pub fn batch(tests: [Str]) -> Text { `{"tests":[` + tests.join(",") + "]}" }

// A team whose board has drawn the antenna's tree and proposed its tests.
pub fn antenna_team() -> Team {
  team = new_team()
  expect team.ann.put("{team.path}/tree", drawing(samples.antenna)).status() == 204
  expect team.ann.post("{team.path}/tests", batch(antenna_tests)).status() == 201
  team
}

// A team whose fault is the hinge or the bolt, with no tests yet.
pub fn hinge_or_bolt_team() -> Team {
  team = new_team()
  expect team.ann.put("{team.path}/tree", drawing("stuck or hinge bolt; hinge; bolt")).status()
    == 204
  team
}

pub fn Team.propose(self, tests: [Str]) {
  expect @ann.post("{@path}/tests", batch(tests)).status() == 201
}

// Returns the names of the ready tests, in order.
pub fn Team.queue(self) -> Text {
  reply = @ann.get("{@path}/queue")
  List.filled_by(reply.int_at("tests.size"), at => reply.text_at("tests.{at}.name")).join(" ")
}

pub fn Team.status(self, name: Str) -> Text { @ann.get("{@path}/tests/{name}").text_at("status") }

// Returns the body for findings such as "hinge:excluded cable:unclear".
pub fn result_of(found: Str) -> Text {
  json.object().put("findings", samples.findings(found)).finish()
}

pub fn handover_to(name: Str) -> Text { json.object().put("to", name).finish() }

pub fn Team.hand_over(self, sender: TestClient, name: Str, to: Str) -> Reply {
  sender.post("{@path}/tests/{name}/handover", handover_to(to))
}

pub fn refusal(reply: Reply) -> Text { "{reply.status()} {reply.text_at("error")}" }

// Has Bo claim a test and report it.
pub fn Team.run(self, name: Str, found: Str) {
  expect @bo.post("{@path}/tests/{name}/claim", "").text_at("status") == "claimed"
  expect @bo.post("{@path}/tests/{name}/result", result_of(found)).text_at("status") == "done"
}

// Returns the body for estimates such as "hinge:0.01 cable:null".
pub fn estimates_of(given: Str) -> Text {
  estimates = given.words().map(word => {
    (cause, likelihood) = word.cut(':')
    "\{\"cause\":\"{cause}\",\"likelihood\":{likelihood else panic("no likelihood")}}"
  })

  `{"reason":"Life test data","estimates":[` + estimates.join(",") + "]}"
}
