import tasks
import server/scenarios { wait }
import ../scene { Team, antenna_team, new_team, proposal, refusal, result_of, with_server }

test "the queue has the ready tests in order, and a withheld one says what it waits for"
    with scenarios {
  with_server(() => {
    team = antenna_team()
    expect team.queue() == "telemetry swing photos fire"
    expect team.bo.get("{team.path}/queue").int_at("tests.1.could_rule_out") == 2
    expect team.bo.get("{team.path}/tests").int_at("tests.size") == 5
    expect team.status("section") == "withheld"
    expect team.bo.get("{team.path}/tests/section").json_at("withheld_for") == `["swing"]`
    expect team.bo.get("{team.path}/tests/nothing").status() == 404
  })
}

test "an engineer is shown the plan as it was proposed, and who holds it" with scenarios {
  with_server(() => {
    team = antenna_team()
    plan = [
      ("name", `"pry"`),
      ("title", `"Pry it open"`),
      ("cost", "7"),
      ("causes", `["cable","backup"]`),
      ("needs_intact", `["jig"]`),
      ("destroys", `["cover","seal"]`),
    ]

    pry = "\{" + plan.map(((field, value)) => "\"{field}\":{value}").join(",") + "}"
    team.propose([pry])
    team.run("photos", "cable:excluded")
    wait(1h)
    shown = team.cy.post("{team.path}/tests/pry/claim", "")
    for (field, value) in plan { expect shown.json_at(field) == value }
    expect shown.json_at("open_causes") == `["backup"]`
    expect shown.text_at("held_by") == "cy"
      and shown.text_at("held_since").starts_with("2027-03-01T10")

    wait(1h)
    done = team.cy.post("{team.path}/tests/pry/result", result_of("cable:unclear backup:unclear"))
    expect done.text_at("result.by") == "cy"
      and done.text_at("result.at").starts_with("2027-03-01T11")
  })
}

test "tests that tie go by name, in whatever order they were proposed" with scenarios {
  with_server(() => {
    team = new_team()
    team.draw("hinge")
    team.propose(["b", "a-2", "c", "a", "a-10"].map(name => proposal(name, "hinge", cost: 3)))
    expect team.queue() == "a a-10 a-2 b c"
    expect team.bo.post("{team.path}/queue/claim", "").text_at("name") == "a"
  })
}

test "a finding withdraws the tests that no longer matter, and frees a teardown" with scenarios {
  with_server(() => {
    team = antenna_team()
    team.run("telemetry", "primary:excluded")
    expect refusal(team.cy.post("{team.path}/tests/fire/claim", "")) == "409 withdrawn"
    expect refusal(team.cy.post("{team.path}/tests/section/claim", "")) == "409 withheld"

    team.run("swing", "hinge:unclear cable:excluded")
    expect team.queue() == "section"
    expect team.cy.post("{team.path}/queue/claim", "").text_at("name") == "section"
    expect team.cy.post("{team.path}/queue/claim", "").status() == 204
  })
}

test "a late result that conflicts brings withdrawn tests back" with scenarios {
  with_server(() => {
    team = antenna_team()
    team.propose([proposal("replay", "primary", cost: 5)])
    team.take_on(team.cy, "replay")
    team.run("telemetry", "primary:excluded")
    expect team.status("replay") == "withdrawn" and team.status("fire") == "withdrawn"

    team.finish(team.cy, "replay", "primary:confirmed")
    expect team.status("fire") == "ready"
  })
}

test "a claim is its holder's, until they or the board release it" with scenarios {
  with_server(() => {
    Team { path, ann, bo, cy } = antenna_team()
    (claim_path, result_path) = ("{path}/tests/photos/claim", "{path}/tests/photos/result")
    for releaser in [bo, ann] {
      expect bo.post(claim_path, "").text_at("held_by") == "bo"
      expect refusal(cy.post(claim_path, "")) == "409 claimed"
      expect cy.delete(claim_path).status() == 403
      expect ann.post(result_path, result_of("cable:excluded")).status() == 403
      expect releaser.delete(claim_path).text_at("status") == "ready"
      expect bo.post(result_path, result_of("cable:excluded")).status() == 409
    }
  })
}

test "engineers who ask at the same time get different tests" with scenarios {
  with_server(() => {
    Team { path, ann, bo, cy } = antenna_team()
    people = [ann, bo, cy]
    replies =
      simulate(only: [], () => tasks.map_index(3, i => people[i].post("{path}/queue/claim", "")))
    expect replies.map(reply => reply.text_at("name")).sorted() == ["photos", "swing", "telemetry"]
  })
}

test "of those who claim one test at the same time, one gets it" with scenarios {
  with_server(() => {
    Team { path, ann, bo, cy } = antenna_team()
    (people, names, photos) = ([ann, bo, cy], ["ann", "bo", "cy"], "{path}/tests/photos")
    replies =
      simulate(only: [], () => tasks.map_index(3, i => people[i].post("{photos}/claim", "")))
    statuses = replies.map(reply => reply.status())
    expect statuses.sorted() == [200, 409, 409]
    expect statuses.find(200) == names.find(ann.get(photos).text_at("held_by"))
  })
}

test "a result that races the board's release is either kept or refused" with scenarios {
  with_server(() => {
    team = antenna_team()
    photos = "{team.path}/tests/photos"
    team.take_on(team.bo, "photos")
    replies = simulate(only: [], () => tasks.map_index(2, i => {
      if i == 0 {
        team.bo.post("{photos}/result", result_of("cable:excluded"))
      } else {
        team.ann.delete("{photos}/claim")
      }
    }))

    expect (replies[0].status(), replies[1].status(), team.status("photos")) is (200, 409, "done")
      | (409, 200, "ready")
  })
}

test "whatever fails, an acknowledged result is kept, and a retry succeeds" with scenarios {
  with_server(() => {
    team = antenna_team()
    team.take_on(team.bo, "telemetry")
    bo = team.bo.with_header("idempotency-key", "once")
    (result_path, body) = ("{team.path}/tests/telemetry/result", result_of("primary:excluded"))

    reply = simulate(() => bo.post(result_path, body))
    if reply.end is :status(200) { expect team.status("telemetry") == "done" }

    expect bo.post(result_path, body).status() == 200
    expect team.queue() == "swing photos"
  })
}
