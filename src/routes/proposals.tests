import json
import server/scenarios
import ../core/samples { antenna }
import ../scene {
  Team, antenna_team, batch, drawing, hinge_or_bolt_team, new_team, proposal, refusal, with_server,
}

const shake = proposal("shake", "cable", cost: 3)

test "the board proposes tests, all or none" with scenarios {
  with_server(() => {
    team = antenna_team()
    Team { path, ann, bo, .. } = team
    expect bo.post("{path}/tests", batch([shake])).status() == 403
    expect ann.post("{path}/tests", batch([shake, shake])).text_at("field") == "tests[1].name"
    for flawed in [
      proposal("shake", "cable", cost: 0),
      proposal("shake", ""),
      proposal("shake", "release"),
      proposal("shake", "cable cable"),
      proposal("Shake", "cable"),
    ] {
      expect ann.post("{path}/tests", batch([flawed])).status() == 400
    }

    team.propose([shake])
  })
}

test "the tree comes before the tests" with scenarios {
  with_server(() => {
    Team { path, ann, .. } = new_team()
    expect refusal(ann.post("{path}/tests", batch([shake]))) == "404 no_tree"
  })
}

test "a cause stays in the tree while a test bears on it" with scenarios {
  with_server(() => {
    Team { path, ann, bo, .. } = antenna_team()
    without_cable = drawing(antenna.replace("cable", "blanket"))
    expect refusal(ann.put("{path}/tree", without_cable)) == "409 cause_in_use"

    expect bo.patch("{path}/tests/photos", `{"causes":["hinge"]}`).status() == 403
    expect ann.patch("{path}/tests/photos", `{"causes":["blanket"]}`).status() == 400
    expect ann.patch("{path}/tests/photos", `{"causes":["hinge"]}`).int_at("cost") == 4
    expect ann.put("{path}/tree", without_cable).status() == 409
    expect ann.patch("{path}/tests/swing", `{"causes":["hinge"]}`).status() == 200
    expect ann.put("{path}/tree", without_cable).status() == 204
  })
}

test "a batch that could never fit is refused as it's read" with scenarios {
  with_server(() => {
    Team { path, ann, .. } = antenna_team()
    tests = List.filled_by(1_001, i => proposal("t{i}", "cable"))
    refused = ann.post("{path}/tests", batch(tests))
    expect refused.status() == 400 and refused.text_at("field") == "tests"
  })
}

fn plan_with(count: Size) -> Text {
  json.object().put("title", "Look").put("cost", 1).put("causes", causes(count)).finish()
}

fn causes(count: Size) -> List<Text> { List.filled_by(count, i => "{i}".pad_start(64, 'c')) }

test "a change, which other writers wait for, is given plans up to the quotas and no more"
    with scenarios {
  with_server(() => {
    team = new_team()
    Team { path, ann, .. } = team
    team.draw("top and {causes(999).join(" ")}; {causes(999).join("; ")}")

    (count, width) = each((1_000, 1), (1_000, 10), (20, 500))
    tests = List.filled_by(count, i => proposal("t{i}", causes(width).join(" ")))
    extra = proposal("extra", causes(1)[0])
    refused = ann.post("{path}/tests", batch(tests + [extra]))
    expect refused.status() == 400 and refused.text_at("field") == "tests"
    team.propose(tests)
    expect ann.post("{path}/tests", batch([extra])).status() == 409

    expect ann.patch("{path}/tests/t0", plan_with(20_000)).status() == 413
    expect ann.patch("{path}/tests/t0", plan_with(999)).status()
      == if count * width < 10_000 { 200 } else { 409 }
  })
}

fn parts(count: Size) -> Text { List.filled_by(count, i => "part-{i}").join(" ") }

fn result_noting(note: Str) -> Text {
  `{"findings":[{"cause":"hinge","outcome":"unclear","note":` + json.quote(note) + "}]}"
}

test "a plan's parts and cost, and a finding's note, go up to their limits and no further"
    with scenarios {
  with_server(() => {
    team = hinge_or_bolt_team()
    Team { path, ann, bo, .. } = team
    most = 1_000_000_000_000
    for flawed in [
      proposal("big", "hinge", needs_intact: parts(21)),
      proposal("big", "hinge", destroys: parts(21)),
      proposal("big", "hinge", destroys: "spare spare"),
      proposal("big", "hinge", cost: most + 1),
    ] {
      expect ann.post("{path}/tests", batch([flawed])).status() == 400
    }

    team.propose([proposal("big", "hinge", most, parts(20), parts(20))])
    team.take_on(bo, "big")

    // Each é takes two bytes.
    big = "{path}/tests/big"
    expect bo.post("{big}/result", result_noting("é".repeat(501))).status() == 400
    expect ann.get(big).text_at("held_by") == "bo"
    expect bo.post("{big}/result", result_noting("é".repeat(500))).status() == 200
  })
}
