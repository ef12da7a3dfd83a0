// Ending a deadlock. The route is in rulings.stet.
import server/scenarios
import ../scene { antenna_team, proposal, refusal, with_server }

pub const crush = proposal("crush", "hinge", cost: 5, destroys: "spare")
pub const choice = `{"reason":"It tells us more."}`

test "precedence breaks a deadlock, and doesn't override a test outside it" with scenarios {
  with_server(() => {
    team = antenna_team()
    precedence = "{team.path}/tests/section/precedence"
    expect refusal(team.ann.post(precedence, choice)) == "409 no_deadlock"

    team.propose([crush])
    expect team.report().json_at("deadlocks") == `[["crush","section"]]`
    expect team.bo.post(precedence, choice).status() == 403
    expect team.ann.post(precedence, choice).json_at("withheld_for") == `["swing"]`

    team.run("swing", "hinge:unclear cable:unclear")
    expect team.status("crush") == "withheld"
    team.run("section", "hinge:unclear")
    expect team.status("crush") == "impossible"

    // Another spare turns up.
    expect team.ann.patch("{team.path}/tests/crush", `{"destroys":["spare-2"]}`).status() == 200
    expect team.status("crush") == "ready"
    expect team.ann.get("{team.path}/tests/section").json_at("precedences.0.over") == `["crush"]`
  })
}

test "a precedence is on record, and covers no test that's proposed later" with scenarios {
  with_server(() => {
    team = antenna_team()
    team.run("swing", "hinge:unclear cable:unclear")
    team.propose([crush])
    ruled = team.ann.post("{team.path}/tests/section/precedence", choice)
    expect ruled.text_at("precedences.0.ruling.by") == "ann"
    expect ruled.text_at("precedences.0.ruling.reason") == "It tells us more."

    team.propose([proposal("melt", "hinge", cost: 5, destroys: "spare")])
    expect team.ann.get("{team.path}/tests/section").json_at("withheld_for") == `["melt"]`
  })
}

// Each destroys the part that the next one needs.
const ring = [
  proposal("one", "hinge", needs_intact: "a", destroys: "b"),
  proposal("two", "hinge", cost: 2, needs_intact: "b", destroys: "c"),
  proposal("three", "cable", cost: 3, needs_intact: "c", destroys: "a"),
]

test "once a ring has ended, the chosen test waits for its rival, and both are run" with scenarios {
  with_server(() => {
    team = antenna_team()
    team.propose(ring)
    expect team.ann.post("{team.path}/tests/one/precedence", choice).text_at("status") == "ready"

    if each("withdrawn", "amended") == "withdrawn" {
      team.run("photos", "cable:excluded")
    } else {
      expect team.ann.patch("{team.path}/tests/three", `{"needs_intact":[]}`).status() == 200
    }

    expect team.cy.post("{team.path}/tests/one/claim", "").status() == 409
    expect team.cy.get("{team.path}/tests/one").json_at("withheld_for") == `["two"]`
    team.run("two", "hinge:unclear")
    team.run("one", "hinge:unclear")
  })
}
