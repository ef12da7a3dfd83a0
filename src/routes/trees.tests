import tasks
import server/scenarios { kill, start }
import ../core/samples { antenna }
import ../scene {
  Team, drawing, hinge_or_bolt_team, new_team, open_investigation, proposal, refusal, with_server,
}

test "the board draws the tree, and the team reads it" with scenarios {
  with_server(() => {
    team = new_team()
    Team { path, ann, bo, .. } = team
    expect bo.get("{path}/tree").status() == 404
    expect bo.put("{path}/tree", drawing(antenna)).status() == 403
    expect ann.put("{path}/tree", drawing("top or a; a or b")).text_at("field") == "nodes[1]"
    team.draw(antenna)

    shown = bo.get("{path}/tree")
    expect shown.text_at("nodes.0.name") == "stuck" and shown.text_at("nodes.0.kind") == "or"
    expect ann.put("{path}/tree", shown.body).status() == 204
  })
}

test "the board can put back the tree that it's shown" with scenarios {
  with_server(() => {
    team = new_team()
    Team { path, ann, .. } = team

    // Each `either` is already met by its `needed`, but doubles the combinations if it goes first.
    inputs = List.filled_by(14, i => "needed{i} either{i}").join(" ")
    pairs = List.filled_by(14, i => "b{i}; a{i}; either{i} or a{i} b{i}; needed{i} and a{i}")
    team.draw("{pairs.join("; ")}; top and {inputs}")
    expect team.report().int_at("explanation_count") == 1
    expect ann.put("{path}/tree", ann.get("{path}/tree").body).status() == 204
  })
}

test "a stale copy of the tree is refused, and deletes nothing" with scenarios {
  with_server(() => {
    team = hinge_or_bolt_team()
    Team { path, ann, bo, .. } = team
    team.appoint("bo", "board")
    fetched = bo.get("{path}/tree")
    team.draw("stuck or hinge bolt ice; hinge; bolt; ice")
    team.estimate("ice:0.9")
    pages = ["tree", "estimates", "report"].map(page => "{path}/{page}")
    shown = pages.map(page => ann.get(page).body)

    stale = fetched.body.replace("About hinge", "Hinge seized")
    expect refusal(bo.put("{path}/tree", stale)) == "409 tree_changed"
    expect pages.map(page => ann.get(page).body) == shown
    expect team.report().int_at("explanation_count") == 3

    team.propose([proposal("thaw", "ice")])
    expect refusal(bo.put("{path}/tree", stale)) == "409 tree_changed"

    fresh = bo.get("{path}/tree")
    expect bo.put("{path}/tree", fresh.body.replace("About hinge", "Hinge seized")).status() == 204
    redrawn = bo.get("{path}/tree")
    expect redrawn.text_at("nodes.1.title") == "Hinge seized"
    expect redrawn.text_at("nodes.3.name") == "ice"
    expect Set.of([fetched, fresh, redrawn].map(reply => reply.text_at("version"))).size == 3
  })
}

test "a version outlasts other changes and a restart, and only one redrawing gets to replace it"
    with scenarios {
  with_server(() => {
    team = hinge_or_bolt_team()
    Team { path, ann, .. } = team
    fetched = ann.get("{path}/tree")
    team.estimate("hinge:0.5")
    team.propose([proposal("soak", "hinge")])
    expect ann.put("{path}/tree", fetched.body).status() == 204
    kill()
    start([])
    expect ann.get("{path}/tree").text_at("version") == fetched.text_at("version")

    titles = ["Hinge seized", "Hinge frozen"]
    replies = simulate(only: [], () => tasks.map_index(2, i => {
      ann.put("{path}/tree", fetched.body.replace("About hinge", titles[i]))
    }))

    winner = replies.find_where(reply => reply.status() == 204) else panic("neither was saved")
    expect refusal(replies[1 - winner]) == "409 tree_changed"
    expect ann.get("{path}/tree").text_at("nodes.1.title") == titles[winner]
  })
}

test "any version is refused before a tree is drawn, and any other once it is" with scenarios {
  with_server(() => {
    Team { path, ann, bo, .. } = hinge_or_bolt_team()
    fetched = ann.get("{path}/tree")
    version = fetched.json_at("version")
    blank = fetched.body.replace(version, `""`)
    expect refusal(ann.put("{path}/tree", blank)) == "409 tree_changed"
    expect refusal(bo.put("{path}/tree", blank)) == "403 board_only"
    expect ann.put("{path}/tree", fetched.body.replace(version, "null")).status() == 204

    undrawn = "{open_investigation(ann, "Boom")}/tree"
    for body in [fetched.body, blank] {
      expect refusal(ann.put(undrawn, body)) == "409 tree_changed"
    }

    expect refusal(ann.get(undrawn)) == "404 no_tree"
    expect ann.put(undrawn, fetched.body.replace(`,"version":` + version, "")).status() == 204
  })
}

test "a tested cause can't become a gate, but can go beside finer causes" with scenarios {
  with_server(() => {
    team = hinge_or_bolt_team()
    team.propose([proposal("soak", "hinge")])
    team.run("soak", "hinge:unclear")
    evidence = team.report().json_at("evidence")
    split = drawing("stuck or hinge bolt; hinge or ice weld; ice; weld; bolt")
    expect refusal(team.ann.put("{team.path}/tree", split)) == "409 cause_in_use"

    team.draw("stuck or joint bolt; joint or hinge ice weld; hinge; ice; weld; bolt")
    report = team.report()
    expect report.int_at("explanations.size") == 4 and report.json_at("evidence") == evidence
    expect report.text_at("evidence.hinge.0.test") == "soak"
    expect report.text_at("evidence.hinge.0.outcome") == "unclear"
  })
}

type Revision = resend | retitle | reorder_nodes | reorder_inputs | switch_gate | add_cause
type Editing = fetch | send(Revision)

// Revises a tree that has one gate.
fn revised(take nodes: List<DrawnNode>, revision: Revision) -> List<DrawnNode> {
  gate = nodes.find_where(node => node.kind is not :cause) else panic("there's a gate")
  match revision {
    :resend => {}
    :retitle => nodes[0].title = "{nodes[0].title}?"
    :reorder_nodes => nodes.reverse()
    :reorder_inputs => nodes[gate].inputs.reverse()
    :switch_gate => nodes[gate].kind = if nodes[gate].kind is :or_gate {
      :and_gate
    } else {
      :or_gate
    }
    :add_cause => {
      name = samples.name("cause-{nodes.size}")
      nodes[gate].inputs.push(name)
      nodes.push(DrawnNode { name, title: "A cause" })
    }
  }

  nodes
}

test "a copy replaces the tree just when it was made from the nodes that are there now" (
  steps: [(Bool, Editing); 12],
) with scenarios {
  with_server(() => {
    team = hinge_or_bolt_team()
    Team { path, ann, bo, .. } = team
    team.appoint("bo", "board")
    board = [ann, bo]
    var copies = board.map(member => member.get("{path}/tree"))
    for (is_bo, step) in steps {
      who = if is_bo { 1 } else { 0 }
      was = board[who].get("{path}/tree")
      :send(revision) = step else {
        copies[who] = was
        continue
      }

      fetched = copies[who].json_at("nodes")
      sent = json.encode(revised(json.decode<List<DrawnNode>>(fetched), revision))
      reply = board[who].put("{path}/tree", copies[who].body.replace(fetched, sent))
      now = ann.get("{path}/tree")
      if fetched == was.json_at("nodes") {
        expect reply.status() == 204 and now.json_at("nodes") == sent
      } else {
        expect reply.status() == 409 and now.body == was.body
      }
    }
  })
}
