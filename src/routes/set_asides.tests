// Stopping a finding from counting. The route is in rulings.stet.
import server/scenarios
import ../scene { antenna_team, refusal, result_of, with_server }

test "setting a finding aside ends a conflict, and keeps the finding on record" with scenarios {
  with_server(() => {
    team = antenna_team()
    photos = "{team.path}/tests/photos"
    order = `{"cause":"cable","reason":"They show another unit."}`
    team.take_on(team.cy, "photos")
    expect refusal(team.ann.post("{photos}/set-aside", order)) == "409 no_finding"

    team.run("swing", "hinge:excluded cable:excluded")
    expect team.cy.post("{photos}/result", result_of("cable:confirmed")).json_at("open_causes")
      == `["cable"]`

    expect team.cy.post("{photos}/set-aside", order).status() == 403
    ruled = team.ann.post("{photos}/set-aside", order)
    expect ruled.json_at("open_causes") == "[]"
    expect ruled.text_at("result.findings.0.outcome") == "confirmed"
    expect ruled.text_at("result.findings.0.set_aside.by") == "ann"
    expect refusal(team.ann.post("{photos}/set-aside", order)) == "409 no_finding"
  })
}

test "setting aside the only finding reopens its branch" with scenarios {
  with_server(() => {
    team = antenna_team()
    team.run("telemetry", "primary:excluded")
    order = `{"cause":"primary","reason":"The sensor was off."}`
    expect team.ann.post("{team.path}/tests/telemetry/set-aside", order).status() == 200
    expect team.status("fire") == "ready"
  })
}

test "setting one finding aside leaves the test's others standing" with scenarios {
  with_server(() => {
    team = antenna_team()
    team.run("swing", "hinge:excluded cable:excluded")
    order = `{"cause":"cable","reason":"It wasn't fitted."}`
    expect team.ann.post("{team.path}/tests/swing/set-aside", order).json_at("open_causes")
      == `["cable"]`
  })
}
