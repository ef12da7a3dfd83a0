// Steps that the scenes share. A scene runs the real server on a simulated network, disk and clock.
import json
import server/scenarios { Reply, TestClient, anonymous, as_user }
import ./core/samples
import ./main

pub fn with_server(scene: fn()) { scenarios.run(main.main, scene) }

pub fn sign_up(name: Str) -> TestClient {
  as_user(name).with_login(anonymous().post("/join", "name={name}&password={name}+password", :form))
}

// Returns the new investigation's path.
pub fn open_investigation(founder: TestClient, title: Str) -> Text {
  opened = founder.post("/investigations", json.object().put("title", title).finish())
  expect opened.status() == 201
  "/investigations/{opened.text_at("id")}"
}

// Returns a refusal's status and code, such as "409 not_claimed".
pub fn refusal(reply: Reply) -> Text { "{reply.status()} {reply.text_at("error")}" }

// These make the bodies of requests.

pub fn appointment(name: Str, role: Str) -> Text {
  json.object().put("name", name).put("role", role).finish()
}

pub fn drawing(text: Str) -> Text { json.object().put("nodes", samples.sketch(text)).finish() }

// Each list is of names with spaces between them. Nothing is checked, so that it can be flawed.
pub fn proposal(
  name: Str,
  causes: Str,
  cost: Int = 1,
  needs_intact: Str = "",
  destroys: Str = "",
) -> Text {
  var body = json.object().put("name", name).put("title", "About {name}").put("cost", cost)
  body = body.put("causes", causes.words().list())
  if needs_intact != "" { body = body.put("needs_intact", needs_intact.words().list()) }
  if destroys != "" { body = body.put("destroys", destroys.words().list()) }
  body.finish()
}

pub fn batch(tests: [Text]) -> Text { `{"tests":[` + tests.join(",") + "]}" }

// Takes findings such as "hinge:excluded cable:unclear".
pub fn result_of(found: Str) -> Text {
  json.object().put("findings", samples.findings(found)).finish()
}

pub fn handover_to(name: Str) -> Text { json.object().put("to", name).finish() }

// Takes estimates such as "hinge:0.01 cable:null".
pub fn estimates_of(given: Str) -> Text {
  estimates = given.words().map(word => {
    (cause, likelihood) = word.cut(':')
    "\{\"cause\":\"{cause}\",\"likelihood\":{likelihood else panic("no likelihood")}}"
  })

  `{"reason":"Life test data","estimates":[` + estimates.join(",") + "]}"
}

// An investigation at `path`, with Ann on its board, and Bo and Cy as engineers. A step that
// returns nothing has to succeed.
pub data Team { path: Text, ann: TestClient, bo: TestClient, cy: TestClient }

pub fn Team.appoint(self, name: Str, role: Str) {
  expect @ann.post("{@path}/team", appointment(name, role)).status() == 200
}

pub fn Team.dismiss(self, engineer: Str) {
  id = @ann.post("{@path}/team", appointment(engineer, "engineer")).text_at("id")
  expect @ann.delete("{@path}/team/{id}").status() == 204
}

pub fn Team.draw(self, drawn: Str) {
  expect @ann.put("{@path}/tree", drawing(drawn)).status() == 204
}

pub fn Team.propose(self, tests: [Text]) {
  expect @ann.post("{@path}/tests", batch(tests)).status() == 201
}

pub fn Team.estimate(self, given: Str) {
  expect @ann.post("{@path}/estimates", estimates_of(given)).status() == 204
}

pub fn Team.take_on(self, claimant: TestClient, name: Str) {
  claimed = claimant.post("{@path}/tests/{name}/claim", "")
  expect claimed.status() == 200 and claimed.text_at("status") == "claimed"
}

pub fn Team.finish(self, holder: TestClient, name: Str, found: Str) {
  reported = holder.post("{@path}/tests/{name}/result", result_of(found))
  expect reported.status() == 200 and reported.text_at("status") == "done"
}

// Has Bo claim a test and report it.
pub fn Team.run(self, name: Str, found: Str) {
  @take_on(@bo, name)
  @finish(@bo, name, found)
}

pub fn Team.hand_over(self, sender: TestClient, name: Str, to: Str) -> Reply {
  sender.post("{@path}/tests/{name}/handover", handover_to(to))
}

// Returns the names of the ready tests, in order.
pub fn Team.queue(self) -> Text {
  reply = @ann.get("{@path}/queue")
  List.filled_by(reply.int_at("tests.size"), at => reply.text_at("tests.{at}.name")).join(" ")
}

pub fn Team.status(self, name: Str) -> Text { @ann.get("{@path}/tests/{name}").text_at("status") }

// Cy reads it, since an engineer may as well as the board.
pub fn Team.report(self) -> Reply { @cy.get("{@path}/report") }

// These are the investigations that scenes start from.

pub fn new_team() -> Team {
  (ann, bo, cy) = (sign_up("ann"), sign_up("bo"), sign_up("cy"))
  team = Team { path: open_investigation(ann, "Antenna"), ann, bo, cy }
  for name in ["bo", "cy"] { team.appoint(name, "engineer") }
  team
}

pub const antenna_tests = [
  proposal("telemetry", "primary", cost: 2),
  proposal("photos", "cable", cost: 4),
  proposal("section", "hinge", destroys: "spare"),
  proposal("swing", "hinge cable", cost: 6, needs_intact: "spare"),
  proposal("fire", "backup", cost: 9, destroys: "bolt"),
]

// A team whose board has drawn the antenna's tree and proposed its tests.
pub fn antenna_team() -> Team {
  team = new_team()
  team.draw(samples.antenna)
  team.propose(antenna_tests)
  team
}

// A team whose fault is the hinge or the bolt, with no tests yet.
pub fn hinge_or_bolt_team() -> Team {
  team = new_team()
  team.draw("stuck or hinge bolt; hinge; bolt")
  team
}

// The fault is the hinge or the bolt, and the only test so far would destroy the spare.
pub fn teardown_team() -> Team {
  team = hinge_or_bolt_team()
  team.propose([proposal("section", "hinge", destroys: "spare")])
  team
}

// The antenna without its cable.
pub const two_ways = "stuck or hinge release; release and primary backup; hinge; primary; backup"
