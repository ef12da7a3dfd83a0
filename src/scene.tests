// Steps that the scenes share. A scene runs the real server on a simulated network, disk and clock.
import json
import server/scenarios { TestClient, anonymous, as_user }
import ./core/samples
import ./main

pub fn with_server(scene: fn()) { scenarios.run(main.main, scene) }

pub fn sign_up(name: Str) -> TestClient {
  as_user(name).with_login(anonymous().post("/join", "name={name}&password={name}+password", :form))
}

// An investigation at `path`, with Ann on its board, and Bo and Cy as engineers.
pub data Team { path: Text, ann: TestClient, bo: TestClient, cy: TestClient }

pub fn appointment(name: Str, role: Str) -> Text {
  json.object().put("name", name).put("role", role).finish()
}

pub fn new_team() -> Team {
  (ann, bo, cy) = (sign_up("ann"), sign_up("bo"), sign_up("cy"))
  id = ann.post("/investigations", `{"title":"Antenna"}`).text_at("id")
  path = "/investigations/{id}"
  for name in ["bo", "cy"] {
    expect ann.post("{path}/team", appointment(name, "engineer")).status() == 200
  }

  Team { path, ann, bo, cy }
}

pub fn drawing(text: Str) -> Text { json.object().put("nodes", samples.sketch(text)).finish() }
