import server/scenarios { kill, start, wait }
import ../scene {
  Team, antenna_team, appointment, hinge_or_bolt_team, new_team, open_investigation, proposal,
  refusal, sign_up, with_server,
}

test "an investigation needs a title" with scenarios {
  with_server(() => {
    ann = sign_up("ann")
    expect ann.post("/investigations", `{"title":"Antenna"}`).status() == 201
    expect ann.post("/investigations", `{"title":" "}`).status() == 400
  })
}

test "only the team sees an investigation" with scenarios {
  with_server(() => {
    Team { path, ann, bo, .. } = new_team()
    eve = sign_up("eve")
    expect bo.get(path).int_at("team.size") == 3
    expect bo.get("/investigations").text_at("investigations.0.title") == "Antenna"
    expect eve.get(path).status() == 404

    eve_id = ann.post("{path}/team", appointment("eve", "engineer")).text_at("id")
    expect eve.get(path).status() == 200
    expect bo.delete("{path}/team/{eve_id}").status() == 403
    expect ann.delete("{path}/team/{eve_id}").status() == 204
    expect eve.get(path).status() == 404
    expect eve.get("/investigations").int_at("investigations.size") == 0
  })
}

test "the board chooses the team, and can't be left empty" with scenarios {
  with_server(() => {
    team = new_team()
    Team { path, ann, bo, .. } = team
    expect bo.post("{path}/team", appointment("bo", "board")).status() == 403
    expect ann.post("{path}/team", appointment("nobody", "board")).status() == 400
    expect ann.post("{path}/team", appointment("ann", "engineer")).status() == 409
    team.appoint("bo", "board")
    team.appoint("ann", "engineer")
  })
}

test "once someone is removed from any team, their retry gets already_done" with scenarios {
  with_server(() => {
    Team { path, bo, .. } = antenna_team()
    retrying = bo.with_header("idempotency-key", "once")
    for _ in 0..2 {
      expect retrying.post("{path}/queue/claim", "").text_at("name") == "telemetry"
    }

    eve = sign_up("eve")
    own = open_investigation(eve, "Mine")
    bo_id = eve.post("{own}/team", appointment("bo", "engineer")).text_at("id")
    expect eve.delete("{own}/team/{bo_id}").status() == 204

    expect refusal(retrying.post("{path}/queue/claim", "")) == "409 already_done"
    expect bo.get("{path}/tests/telemetry").text_at("held_by") == "bo"
    expect bo.get("{path}/queue").int_at("tests.size") == 3
  })
}

test "an account that's named by an address joins a team, and is handed a test" with scenarios {
  with_server(() => {
    team = hinge_or_bolt_team()
    Team { path, ann, .. } = team
    accounts = ["dee@lab.example", "jo@lab", "jo@"].map(name => sign_up(name))
    kill()
    start([])
    for at, name in ["DEE@lab.example", "jo@lab", "jo@"] {
      team.appoint(name, "engineer")
      expect accounts[at].get(path).status() == 200
    }

    team.propose([proposal("soak", "hinge")])
    team.take_on(ann, "soak")
    handed = team.hand_over(ann, "soak", "dee@LAB.example")
    expect handed.status() == 200 and handed.text_at("held_by") == "dee@lab.example"
    wait(1h)
    expect team.hand_over(accounts[0], "soak", "dee@lab.example").body == handed.body
    for name in ["jo@lab", "jo@"] {
      expect team.hand_over(ann, "soak", name.upper_ascii()).text_at("held_by") == name
    }

    expect ann.post("{path}/team", appointment("nobody@lab.example", "engineer")).status() == 400
    _ = sign_up("eve@lab.example")
    expect refusal(team.hand_over(ann, "soak", "eve@lab.example")) == "400 not_on_team"
  })
}

fn titles_in(page: scenarios.Reply) -> Text {
  count = page.int_at("investigations.size")
  List.filled_by(count, at => page.text_at("investigations.{at}.title")).join(" ")
}

test "the list comes in pages, and a damaged `from` starts it again" with scenarios {
  with_server(() => {
    fay = sign_up("fay")
    for title in ["One", "Two", "Three"] { _ = open_investigation(fay, title) }
    first = fay.get("/investigations?limit=2")
    expect titles_in(first) == "One Two"

    last = fay.get("/investigations?limit=2&from={first.text_at("next")}")
    expect titles_in(last) == "Three" and not last.body.contains(`"next"`)
    expect fay.get("/investigations?limit=2&from=zz").body == first.body
  })
}

test "a page of the list or of a report has 1 to 200 items" with scenarios {
  with_server(() => {
    Team { path, ann, .. } = hinge_or_bolt_team()
    for route in ["/investigations", "{path}/report"] {
      for limit in [0, 201] { expect ann.get("{route}?limit={limit}").status() == 400 }
      for limit in [1, 200] { expect ann.get("{route}?limit={limit}").status() == 200 }
    }
  })
}
