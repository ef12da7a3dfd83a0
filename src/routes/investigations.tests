import server/scenarios
import ../scene { Team, appointment, new_team, sign_up, with_server }

test "an investigation needs a title" with scenarios {
  with_server(() => {
    ann = sign_up("ann")
    expect ann.post("/investigations", `{"title":"Antenna"}`).status() == 201
    expect ann.post("/investigations", `{"title":" "}`).status() == 400
  })
}

test "only the team sees an investigation" with scenarios {
  with_server(() => {
    Team { path, ann, bo, .. } = new_team()
    eve = sign_up("eve")
    expect bo.get(path).int_at("team.size") == 3
    expect bo.get("/investigations").text_at("investigations.0.title") == "Antenna"
    expect eve.get(path).status() == 404

    eve_id = ann.post("{path}/team", appointment("eve", "engineer")).text_at("id")
    expect eve.get(path).status() == 200
    expect bo.delete("{path}/team/{eve_id}").status() == 403
    expect ann.delete("{path}/team/{eve_id}").status() == 204
    expect eve.get(path).status() == 404
    expect eve.get("/investigations").int_at("investigations.size") == 0
  })
}

test "the board chooses the team, and can't be left empty" with scenarios {
  with_server(() => {
    Team { path, ann, bo, .. } = new_team()
    expect bo.post("{path}/team", appointment("bo", "board")).status() == 403
    expect ann.post("{path}/team", appointment("nobody", "board")).status() == 400
    expect ann.post("{path}/team", appointment("ann", "engineer")).status() == 409
    expect ann.post("{path}/team", appointment("bo", "board")).status() == 200
    expect ann.post("{path}/team", appointment("ann", "engineer")).status() == 200
  })
}
