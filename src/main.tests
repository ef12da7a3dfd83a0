// These tests find every route by themselves, including any that's added later.
import json
import server/access_test { Customer }
import server/request_search
import server/scenarios { anonymous }
import server/two_worlds
import ./core/samples
import ./scene { Team, appointment, drawing, open_investigation, sign_up, with_server }

// Makes an investigation that has passed through each kind of step.
fn set_up_customer(name: Str) -> Customer {
  (chair, engineer, spare) = (sign_up(name), sign_up("{name}-engineer"), sign_up("{name}-spare"))
  path = open_investigation(chair, "{name}'s antenna")
  team = Team { path, ann: chair, bo: engineer, cy: spare }
  team.appoint("{name}-engineer", "engineer")
  spare_id = chair.post("{path}/team", appointment("{name}-spare", "board")).text_at("id")

  expect chair.put("{path}/tree", drawing(samples.antenna).replace("About", name)).status() == 204
  expect chair.put("{path}/tree", chair.get("{path}/tree").body).status() == 204
  team.propose(scene.antenna_tests.map(test => test.replace("About", "{name}:")))
  estimates = scene.estimates_of("hinge:0.01 cable:0.02").replace("Life", name)
  expect chair.post("{path}/estimates", estimates).status() == 204
  expect chair.patch("{path}/tests/fire", `{"destroys":["spare"]}`).status() == 200
  expect chair.post("{path}/tests/fire/precedence", `{"reason":"Sooner"}`).status() == 200

  team.run("telemetry", "primary:excluded")
  expect chair.post("{path}/tests/telemetry/set-aside", `{"cause":"primary","reason":"Noise"}`)
      .status()
    == 200
  team.take_on(engineer, "photos")
  expect engineer.delete("{path}/tests/photos/claim").status() == 200
  team.take_on(engineer, "photos")
  expect team.hand_over(engineer, "photos", name).status() == 200
  order = json.object().put("reason", "Gone").put("holder", name).finish()
  expect chair.post("{path}/tests/photos/write-off", order).status() == 200
  expect engineer.post("{path}/queue/claim", "").status() == 200

  Customer {
    people: [chair, engineer],
    leavers: [(spare, chair.new_request("DELETE", "{path}/team/{spare_id}", ""))],
  }
}

test "each route keeps investigations apart" with scenarios {
  set_time_limit(5m)

  // Accounts belong to the server and not to one investigation, so any board may appoint anyone.
  access_test.run(with_server, set_up_customer, [
    :shared_input("POST /investigations/:id/team", "name"),
  ])
}

test "no sequence of requests breaks a rule" (seed: request_search.Seed) with scenarios {
  request_search.run(with_server, seed, set_up_customer)
}

test "an outsider can't tell what a test found, or that it was reported" with scenarios {
  set_time_limit(5m)

  two_worlds.run(with_server, worlds => {
    team = scene.antenna_team()
    Team { path, bo, .. } = team
    team.take_on(bo, "telemetry")

    // Eve chairs an investigation of her own, whose causes and tests have the same names.
    eve = sign_up("eve")
    own = open_investigation(eve, "Mine")
    hers = Team { ..team, path: own, ann: eve }
    hers.draw(samples.antenna)
    hers.propose(scene.antenna_tests)

    _ = worlds.secretly(owner: bo, outsiders: [eve, anonymous()], () => {
      bo.post("{path}/tests/telemetry/result", scene.result_of("primary:excluded"))
    })

    // The search can't make up these, and what they respond depends on the findings.
    for target in [path, own] {
      _ = eve.post("{target}/tests/telemetry/set-aside", `{"cause":"primary","reason":"Noise"}`)
      _ = eve.post("{target}/tests/telemetry/write-off", `{"reason":"Gone"}`)
      _ = eve.post("{target}/tests/telemetry/handover", scene.handover_to("eve"))
      _ = eve.post("{target}/tests/section/precedence", `{"reason":"Sooner"}`)
      _ = eve.post("{target}/estimates", scene.estimates_of("primary:0.05"))
    }
  })
}
