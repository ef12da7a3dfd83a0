import server/scenarios
import ../scene { antenna_team, result_of, with_server }

test "setting a finding aside ends a conflict, and keeps the finding on record" with scenarios {
  with_server(() => {
    team = antenna_team()
    photos = "{team.path}/tests/photos"
    order = `{"cause":"cable","reason":"They show another unit."}`
    expect team.cy.post("{photos}/claim", "").status() == 200
    expect team.ann.post("{photos}/set-aside", order).text_at("error") == "no_finding"

    team.run("swing", "hinge:excluded cable:excluded")
    expect team.cy.post("{photos}/result", result_of("cable:confirmed")).json_at("open_causes")
      == `["cable"]`

    expect team.cy.post("{photos}/set-aside", order).status() == 403
    ruled = team.ann.post("{photos}/set-aside", order)
    expect ruled.json_at("open_causes") == "[]"
    expect ruled.text_at("result.findings.0.outcome") == "confirmed"
    expect ruled.text_at("result.findings.0.set_aside.by") == "ann"
    expect team.ann.post("{photos}/set-aside", order).text_at("error") == "no_finding"
  })
}

test "setting aside the only finding reopens its branch" with scenarios {
  with_server(() => {
    team = antenna_team()
    team.run("telemetry", "primary:excluded")
    order = `{"cause":"primary","reason":"The sensor was off."}`
    expect team.ann.post("{team.path}/tests/telemetry/set-aside", order).status() == 200
    expect team.status("fire") == "ready"
  })
}
