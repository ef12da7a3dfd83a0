import server/scenarios
import ../core/samples { antenna }
import ../scene { Team, antenna_team, drawing, new_team, result_of, with_server }

test "the board draws the tree, and the team reads it" with scenarios {
  with_server(() => {
    Team { path, ann, bo, .. } = new_team()
    expect bo.get("{path}/tree").status() == 404
    expect bo.put("{path}/tree", drawing(antenna)).status() == 403
    expect ann.put("{path}/tree", drawing("top or a; a or b")).text_at("field") == "nodes[1]"
    expect ann.put("{path}/tree", drawing(antenna)).status() == 204

    shown = bo.get("{path}/tree")
    expect shown.text_at("nodes.0.name") == "stuck" and shown.text_at("nodes.0.kind") == "or"
    expect ann.put("{path}/tree", shown.body).status() == 204
  })
}

test "the report has the surviving explanations, and the evidence for what's closed"
    with scenarios {
  with_server(() => {
    team = antenna_team()
    team.run("telemetry", "primary:excluded")
    team.run("swing", "hinge:unclear cable:confirmed")

    shown = team.ann.get("{team.path}/report")
    expect shown.text_at("conclusion") == "explained"
    expect shown.json_at("explanations")
      == `[{"causes":["cable"],"unconfirmed":[]},{"causes":["hinge"],"unconfirmed":["hinge"]}]`
    closed = List.filled_by(shown.int_at("closed_branches.size"), at => {
      ["name", "verdict", "rests_on.0"]
        .map(field => shown.text_at("closed_branches.{at}.{field}"))
        .join(" ")
    })

    expect closed == [
      "stuck confirmed cable",
      "release excluded primary",
      "primary excluded primary",
      "cable confirmed cable",
    ]
    expect shown.text_at("evidence.primary.0.test") == "telemetry"
    expect shown.text_at("evidence.primary.0.by") == "bo"
    expect shown.json_at("open_causes")
      == `[{"name":"hinge","title":"About hinge","verdict":"unresolved","tests_left":["section"]}]`
    expect shown.json_at("moot_causes") == `["backup"]`

    second = team.ann.get("{team.path}/report?offset=1&limit=1")
    expect second.int_at("explanation_count") == 2
      and second.json_at("explanations.0.causes") == `["hinge"]`
    expect team.ann.get("{team.path}/report?offset=9").json_at("explanations") == "[]"
  })
}

test "a conflict brings an explanation back, and shows both findings" with scenarios {
  with_server(() => {
    team = antenna_team()
    expect team.cy.post("{team.path}/tests/photos/claim", "").status() == 200
    team.run("swing", "hinge:excluded cable:excluded")
    team.run("telemetry", "primary:excluded")
    expect team.cy.post("{team.path}/tests/photos/result", result_of("cable:confirmed")).status()
      == 200

    shown = team.ann.get("{team.path}/report")
    expect shown.json_at("explanations") == `[{"causes":["cable"],"unconfirmed":["cable"]}]`
    expect shown.text_at("open_causes.0.verdict") == "disputed"
    expect shown.int_at("evidence.cable.size") == 2
  })
}

test "when everything is ruled out, the board can add a cause and keep the evidence"
    with scenarios {
  with_server(() => {
    team = antenna_team()
    team.run("swing", "hinge:excluded cable:excluded")
    team.run("telemetry", "primary:excluded")
    expect team.ann.get("{team.path}/report").text_at("conclusion") == "unexplained"

    expect team.ann.put("{team.path}/tree", drawing("all or stuck ice; ice; {antenna}")).status()
      == 204
    shown = team.ann.get("{team.path}/report")
    expect shown.text_at("conclusion") == "undecided" and shown.int_at("explanation_count") == 1
  })
}
