import json
import server/scenarios { Reply, anonymous, as_user, kill, start }
import ../scene { Team, hinge_or_bolt_team, refusal, sign_up, with_server }

fn send_login(route: Str, name: Str, password: Str) -> Reply {
  anonymous().post(route, json.object().put("name", name).put("password", password).finish())
}

test "logging out ends just that token, even after a restart" with scenarios {
  with_server(() => {
    Team { path, bo, .. } = hinge_or_bolt_team()
    second = as_user("bo").with_login(send_login("/login", "bo", "bo password"))
    expect second.get(path).status() == 200
    expect second.post("/logout", "").status() == 204
    expect second.get(path).status() == 401 and bo.get(path).status() == 200

    kill()
    start([])
    expect second.get(path).status() == 401 and bo.get(path).status() == 200
  })
}

test "an account takes its own password, and its name is taken in any case" with scenarios {
  with_server(() => {
    _ = sign_up("bob")
    expect refusal(send_login("/login", "bob", "a wrong password")) == "401 bad_password"
    expect refusal(send_login("/join", "BOB", "another password")) == "409 taken"
  })
}

test "the health check needs no token" with scenarios {
  with_server(() => { expect anonymous().get("/healthz").status() == 200 })
}
