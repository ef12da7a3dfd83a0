// What amending a plan does to precedences. The route is in proposals.stet.
import server/scenarios
import ./precedences { choice, crush }
import ../scene {
  Team, antenna_team, hinge_or_bolt_team, new_team, proposal, refusal, teardown_team, with_server,
}

test "amending either test ends a precedence" with scenarios {
  with_server(() => {
    team = antenna_team()
    team.run("swing", "hinge:unclear cable:unclear")
    team.propose([crush])
    for amended in ["crush", "section"] {
      expect team.ann.post("{team.path}/tests/section/precedence", choice).text_at("status")
        == "ready"
      expect team.ann.patch("{team.path}/tests/{amended}", `{"cost":7}`).status() == 200
      expect team.status("section") == "withheld"
    }
  })
}

test "any real change ends a precedence, even one to a title or an order" with scenarios {
  with_server(() => {
    team = teardown_team()
    team.propose([proposal("crush", "hinge bolt", cost: 5, destroys: "spare")])
    section = "{team.path}/tests/section"
    expect team.ann.post("{section}/precedence", choice).text_at("status") == "ready"
    patch = each(
      `{"title":"Crush it flat"}`,
      `{"causes":["bolt","hinge"]}`,
      `{"needs_intact":["spare"]}`,
      `{"destroys":["spare","jig"]}`,
    )

    expect team.ann.patch("{team.path}/tests/crush", patch).status() == 200
    expect team.ann.get(section).json_at("precedences") == "[]"
  })
}

test "an amendment that changes nothing keeps every precedence" with scenarios {
  with_server(() => {
    team = hinge_or_bolt_team()
    Team { path, ann, bo, .. } = team
    team.propose([
      proposal("x", "hinge", destroys: "spare"),
      proposal("y", "bolt", destroys: "spare"),
    ])
    (x, y) = ("{path}/tests/x", "{path}/tests/y")
    expect ann.post("{x}/precedence", choice).status() == 200
    expect ann.patch(x, `{}`).status() == 200
    expect team.status("x") == "ready"

    held = bo.post("{x}/claim", "")
    expect held.text_at("status") == "claimed" and held.json_at("withheld_for") == "[]"
    expect held.json_at("precedences.0.over") == `["y"]`
    for patch in [
      `{}`,
      `{"cost":1}`,
      `{"title":"About y","needs_intact":[],"destroys":["spare"]}`,
    ] {
      amended = ann.patch(y, patch)
      expect amended.status() == 200 and amended.text_at("title") == "About y"
      expect ann.get(x).body == held.body
    }

    expect team.hand_over(bo, "x", "cy").status() == 200
    expect refusal(ann.patch(x, `{}`)) == "409 started"
    expect refusal(ann.patch(y, `{"causes":["ice"]}`)) == "400 unknown_cause"
    expect team.status("x") == "claimed"

    expect ann.patch(y, `{"cost":7}`).status() == 200
    shown = ann.get(x)
    expect shown.text_at("status") == "withheld" and shown.json_at("withheld_for") == `["y"]`
    expect shown.json_at("precedences") == "[]"
  })
}

test "a test of a cause that's in no explanation withholds another, until it's amended"
    with scenarios {
  with_server(() => {
    team = new_team()
    Team { path, ann, .. } = team
    team.draw("stuck or hinge both; both and hinge bolt; hinge; bolt")
    team.propose([
      proposal("look", "bolt", cost: 1_000, needs_intact: "spare"),
      proposal("cut", "hinge", destroys: "spare"),
    ])

    queue = ann.get("{path}/queue")
    expect team.queue() == "look"
    expect queue.int_at("tests.0.could_rule_out") == 0 and queue.json_at("tests.0.share") == "0"
    expect team.status("cut") == "withheld"
    expect ann.get("{path}/tests/cut").json_at("withheld_for") == `["look"]`
    expect refusal(ann.post("{path}/tests/cut/precedence", choice)) == "409 no_deadlock"

    expect ann.patch("{path}/tests/look", `{"needs_intact":[]}`).status() == 200
    expect team.queue() == "cut look"
  })
}
