import server/scenarios
import ../scene { antenna_team, batch, result_of, with_server }

test "setting a finding aside ends a conflict, and keeps the finding on record" with scenarios {
  with_server(() => {
    team = antenna_team()
    photos = "{team.path}/tests/photos"
    order = `{"cause":"cable","reason":"They show another unit."}`
    expect team.cy.post("{photos}/claim", "").status() == 200
    expect team.ann.post("{photos}/set-aside", order).text_at("error") == "no_finding"

    team.run("swing", "hinge:excluded cable:excluded")
    expect team.cy.post("{photos}/result", result_of("cable:confirmed")).json_at("open_causes")
      == `["cable"]`

    expect team.cy.post("{photos}/set-aside", order).status() == 403
    ruled = team.ann.post("{photos}/set-aside", order)
    expect ruled.json_at("open_causes") == "[]"
    expect ruled.text_at("result.findings.0.outcome") == "confirmed"
    expect ruled.text_at("result.findings.0.set_aside.by") == "ann"
    expect team.ann.post("{photos}/set-aside", order).text_at("error") == "no_finding"
  })
}

test "setting aside the only finding reopens its branch" with scenarios {
  with_server(() => {
    team = antenna_team()
    team.run("telemetry", "primary:excluded")
    order = `{"cause":"primary","reason":"The sensor was off."}`
    expect team.ann.post("{team.path}/tests/telemetry/set-aside", order).status() == 200
    expect team.status("fire") == "ready"
  })
}

test "setting one finding aside leaves the test's others standing" with scenarios {
  with_server(() => {
    team = antenna_team()
    team.run("swing", "hinge:excluded cable:excluded")
    order = `{"cause":"cable","reason":"It wasn't fitted."}`
    expect team.ann.post("{team.path}/tests/swing/set-aside", order).json_at("open_causes")
      == `["cable"]`
  })
}

const crush = `{"name":"crush","title":"Crush it","cost":5,"causes":["hinge"],"destroys":["spare"]}`
const choice = `{"reason":"It tells us more."}`

test "precedence breaks a deadlock, and doesn't override a test outside it" with scenarios {
  with_server(() => {
    team = antenna_team()
    precedence = "{team.path}/tests/section/precedence"
    expect team.ann.post(precedence, choice).text_at("error") == "no_deadlock"

    expect team.ann.post("{team.path}/tests", batch([crush])).status() == 201
    expect team.ann.get("{team.path}/report").json_at("deadlocks") == `[["crush","section"]]`
    expect team.bo.post(precedence, choice).status() == 403
    expect team.ann.post(precedence, choice).json_at("withheld_for") == `["swing"]`

    team.run("swing", "hinge:unclear cable:unclear")
    expect team.status("crush") == "withheld"
    team.run("section", "hinge:unclear")
    expect team.status("crush") == "impossible"

    // Another spare turns up.
    expect team.ann.patch("{team.path}/tests/crush", `{"destroys":["spare-2"]}`).status() == 200
    expect team.status("crush") == "ready"
    expect team.ann.get("{team.path}/tests/section").json_at("precedences.0.over") == `["crush"]`
  })
}

test "amending either test ends a precedence" with scenarios {
  with_server(() => {
    team = antenna_team()
    team.run("swing", "hinge:unclear cable:unclear")
    expect team.ann.post("{team.path}/tests", batch([crush])).status() == 201
    for amended in ["crush", "section"] {
      expect team.ann.post("{team.path}/tests/section/precedence", choice).text_at("status")
        == "ready"
      expect team.ann.patch("{team.path}/tests/{amended}", `{"cost":7}`).status() == 200
      expect team.status("section") == "withheld"
    }
  })
}

test "a precedence is on record, and covers no test that's proposed later" with scenarios {
  with_server(() => {
    team = antenna_team()
    team.run("swing", "hinge:unclear cable:unclear")
    expect team.ann.post("{team.path}/tests", batch([crush])).status() == 201
    ruled = team.ann.post("{team.path}/tests/section/precedence", choice)
    expect ruled.text_at("precedences.0.ruling.by") == "ann"
    expect ruled.text_at("precedences.0.ruling.reason") == "It tells us more."

    expect team.ann.post("{team.path}/tests", batch([crush.replace("crush", "melt")])).status()
      == 201
    expect team.ann.get("{team.path}/tests/section").json_at("withheld_for") == `["melt"]`
  })
}

// Each destroys the part that the next one needs.
const ring = [
  `{"name":"one","title":"1","cost":1,"causes":["hinge"],"needs_intact":["a"],"destroys":["b"]}`,
  `{"name":"two","title":"2","cost":2,"causes":["hinge"],"needs_intact":["b"],"destroys":["c"]}`,
  `{"name":"three","title":"3","cost":3,"causes":["cable"],"needs_intact":["c"],"destroys":["a"]}`,
]

test "once a ring has ended, the chosen test waits for its rival, and both are run" with scenarios {
  with_server(() => {
    team = antenna_team()
    expect team.ann.post("{team.path}/tests", batch(ring)).status() == 201
    expect team.ann.post("{team.path}/tests/one/precedence", choice).text_at("status") == "ready"

    if each("withdrawn", "amended") == "withdrawn" {
      team.run("photos", "cable:excluded")
    } else {
      expect team.ann.patch("{team.path}/tests/three", `{"needs_intact":[]}`).status() == 200
    }

    expect team.cy.post("{team.path}/tests/one/claim", "").status() == 409
    expect team.cy.get("{team.path}/tests/one").json_at("withheld_for") == `["two"]`
    team.run("two", "hinge:unclear")
    team.run("one", "hinge:unclear")
  })
}
