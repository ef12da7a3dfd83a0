import server/scenarios
import ../core/samples { antenna }
import ../scene { Team, drawing, new_team, with_server }

test "the board draws the tree, and the team reads it" with scenarios {
  with_server(() => {
    Team { path, ann, bo, .. } = new_team()
    expect bo.get("{path}/tree").status() == 404
    expect bo.put("{path}/tree", drawing(antenna)).status() == 403
    expect ann.put("{path}/tree", drawing("top or a; a or b")).text_at("field") == "nodes[1]"
    expect ann.put("{path}/tree", drawing(antenna)).status() == 204

    shown = bo.get("{path}/tree")
    expect shown.text_at("nodes.0.name") == "stuck" and shown.text_at("nodes.0.kind") == "or"
    expect ann.put("{path}/tree", shown.body).status() == 204
  })
}
