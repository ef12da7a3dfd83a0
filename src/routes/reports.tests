import server/scenarios { Reply, power_loss, start, wait }
import ../core/samples { antenna }
import ../scene { Team, antenna_team, proposal, with_server }

test "the report has the surviving explanations, and the evidence for what's closed"
    with scenarios {
  with_server(() => {
    team = antenna_team()
    team.run("telemetry", "primary:excluded")
    team.run("swing", "hinge:unclear cable:confirmed")

    shown = team.report()
    expect shown.text_at("conclusion") == "explained"
    expect shown.json_at("explanations")
      == `[{"causes":["cable"],"unconfirmed":[],"share":0.5},`
        + `{"causes":["hinge"],"unconfirmed":["hinge"],"share":0.5}]`
    closed = List.filled_by(shown.int_at("closed_branches.size"), at => {
      ["name", "verdict", "rests_on.0"]
        .map(field => shown.text_at("closed_branches.{at}.{field}"))
        .join(" ")
    })

    expect closed == [
      "stuck confirmed cable",
      "release excluded primary",
      "primary excluded primary",
      "cable confirmed cable",
    ]
    expect shown.text_at("evidence.primary.0.test") == "telemetry"
    expect shown.text_at("evidence.primary.0.by") == "bo"
    expect shown.json_at("open_causes")
      == `[{"name":"hinge","title":"About hinge","verdict":"unresolved","tests_left":["section"],`
        + `"share":0.5}]`
    expect shown.json_at("moot_causes") == `["backup"]`

    second = team.ann.get("{team.path}/report?offset=1&limit=1")
    expect second.int_at("explanation_count") == 2
      and second.json_at("explanations.0.causes") == `["hinge"]`
    expect team.ann.get("{team.path}/report?offset=9").json_at("explanations") == "[]"
  })
}

test "a conflict brings an explanation back, and shows both findings" with scenarios {
  with_server(() => {
    team = antenna_team()
    team.take_on(team.cy, "photos")
    team.run("swing", "hinge:excluded cable:excluded")
    team.run("telemetry", "primary:excluded")
    team.finish(team.cy, "photos", "cable:confirmed")

    shown = team.report()
    expect shown.json_at("explanations")
      == `[{"causes":["cable"],"unconfirmed":["cable"],"share":1}]`
    expect shown.text_at("open_causes.0.verdict") == "disputed"
    expect shown.int_at("evidence.cable.size") == 2
  })
}

test "when everything is ruled out, the board can add a cause and keep the evidence"
    with scenarios {
  with_server(() => {
    team = antenna_team()
    team.run("swing", "hinge:excluded cable:excluded")
    team.run("telemetry", "primary:excluded")
    expect team.report().text_at("conclusion") == "unexplained"

    team.draw("all or stuck ice; ice; {antenna}")
    shown = team.report()
    expect shown.text_at("conclusion") == "undecided" and shown.int_at("explanation_count") == 1
  })
}

test "the evidence has each finding as it was sent, even once it's set aside" with scenarios {
  with_server(() => {
    team = antenna_team()
    Team { path, ann, bo, cy } = team
    team.take_on(cy, "photos")
    team.take_on(bo, "swing")

    // Each step has its own hour, so that no time can be mistaken for another.
    wait(1h)
    free = `{"cause":"cable","outcome":"excluded","note":"It ran \"free\" at −40 °C."}`
    body = `{"findings":[` + free + `,{"cause":"hinge","outcome":"unclear"}]}`
    swing = bo.post("{path}/tests/swing/result", body)
    wait(1h)
    photos = cy.post(
      "{path}/tests/photos/result",
      `{"findings":[{"cause":"cable","outcome":"confirmed","note":"A loop shows."}]}`,
    )
    wait(1h)
    ruled = ann.post("{path}/tests/photos/set-aside", `{"cause":"cable","reason":"Wrong unit"}`)
    expect swing.text_at("result.findings.0.note") == `It ran "free" at −40 °C.`
    expect photos.text_at("result.findings.0.note") == "A loop shows."
    expect ruled.text_at("result.findings.0.note") == "A loop shows."

    power_loss()
    start([])
    shown = team.report()
    expect findings_on(shown, "hinge") == ["swing | unclear |  | bo | 2027-03-01T10"]
    expect findings_on(shown, "cable") == [
      "photos | confirmed | A loop shows. | cy | 2027-03-01T11",
      `swing | excluded | It ran "free" at −40 °C. | bo | 2027-03-01T10`,
    ]

    expect shown.text_at("evidence.cable.0.set_aside.by") == "ann"
    expect shown.text_at("evidence.cable.0.set_aside.reason") == "Wrong unit"
    expect shown.text_at("evidence.cable.0.set_aside.at").starts_with("2027-03-01T12")
    expect shown.json_at("evidence").count("set_aside") == 1
  })
}

// Returns a line for each finding that the report has on `cause`, with its time to the hour.
fn findings_on(report: Reply, cause: Str) -> List<Text> {
  List.filled_by(report.int_at("evidence.{cause}.size"), at => {
    fields = ["test", "outcome", "note", "by", "at"]
    line = fields.map(field => report.text_at("evidence.{cause}.{at}.{field}")).join(" | ")
    line.cut(':').0
  })
}

test "a cause's tests left include the held and the withheld, and none that can't be run"
    with scenarios {
  with_server(() => {
    team = antenna_team()
    tests_left = "open_causes.0.tests_left"
    team.take_on(team.cy, "swing")
    shown = team.report()
    expect shown.text_at("open_causes.0.name") == "hinge"
    expect shown.json_at(tests_left) == `["section","swing"]`

    team.finish(team.cy, "swing", "hinge:unclear cable:unclear")
    team.run("section", "hinge:unclear")
    team.propose([proposal("again", "hinge", cost: 6, needs_intact: "spare")])
    expect team.status("again") == "impossible"
    expect team.report().json_at(tests_left) == "[]"
  })
}
