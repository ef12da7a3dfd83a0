import server/scenarios
import ../scene { antenna_team, with_server }

test "the queue has the ready tests in order, and a withheld one says what it waits for"
    with scenarios {
  with_server(() => {
    team = antenna_team()
    expect team.queue() == "telemetry swing photos fire"
    expect team.bo.get("{team.path}/queue").int_at("tests.1.could_rule_out") == 2
    expect team.bo.get("{team.path}/tests").int_at("tests.size") == 5
    expect team.status("section") == "withheld"
    expect team.bo.get("{team.path}/tests/section").json_at("withheld_for") == `["swing"]`
    expect team.bo.get("{team.path}/tests/nothing").status() == 404
  })
}
