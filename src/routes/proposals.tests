import server/scenarios
import ../core/samples { antenna }
import ../scene { Team, antenna_team, batch, drawing, new_team, with_server }

const shake = `{"name":"shake","title":"Shake it","cost":3,"causes":["cable"]}`

test "the board proposes tests, all or none" with scenarios {
  with_server(() => {
    Team { path, ann, bo, .. } = antenna_team()
    expect bo.post("{path}/tests", batch([shake])).status() == 403
    expect ann.post("{path}/tests", batch([shake, shake])).text_at("field") == "tests[1].name"
    for (good, bad) in [
      ("3", "0"),
      (`"cable"`, ""),
      ("cable", "release"),
      ("cable", `cable","cable`),
      ("shake", "Shake"),
    ] {
      expect ann.post("{path}/tests", batch([shake.replace(good, bad)])).status() == 400
    }

    expect ann.post("{path}/tests", batch([shake])).status() == 201
  })
}

test "the tree comes before the tests" with scenarios {
  with_server(() => {
    Team { path, ann, .. } = new_team()
    expect ann.post("{path}/tests", batch([shake])).text_at("error") == "no_tree"
  })
}

test "a cause stays in the tree while a test bears on it" with scenarios {
  with_server(() => {
    Team { path, ann, bo, .. } = antenna_team()
    without_cable = drawing(antenna.replace("cable", "blanket"))
    expect ann.put("{path}/tree", without_cable).text_at("error") == "cause_in_use"

    expect bo.patch("{path}/tests/photos", `{"causes":["hinge"]}`).status() == 403
    expect ann.patch("{path}/tests/photos", `{"causes":["blanket"]}`).status() == 400
    expect ann.patch("{path}/tests/photos", `{"causes":["hinge"]}`).int_at("cost") == 4
    expect ann.put("{path}/tree", without_cable).status() == 409
    expect ann.patch("{path}/tests/swing", `{"causes":["hinge"]}`).status() == 200
    expect ann.put("{path}/tree", without_cable).status() == 204
  })
}

test "a batch that could never fit is refused as it's read" with scenarios {
  with_server(() => {
    Team { path, ann, .. } = antenna_team()
    tests = List.filled_by(1_001, i => shake.replace("shake", "t{i}"))
    refused = ann.post("{path}/tests", batch(tests.map(test => test[..])))
    expect refused.status() == 400 and refused.text_at("field") == "tests"
  })
}
