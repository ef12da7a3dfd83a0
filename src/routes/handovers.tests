// Passing a held test straight to someone else. The route is in work.stet.
import tasks
import server/scenarios { kill, start, wait }
import ../scene {
  Team, hinge_or_bolt_team, new_team, open_investigation, proposal, refusal, result_of, sign_up,
  two_ways, with_server,
}

// Bo has held the soak for an hour.
fn soak_team() -> Team {
  team = new_team()
  team.draw(two_ways)
  team.propose([
    proposal("soak", "hinge", needs_intact: "spare"),
    proposal("telemetry", "primary", cost: 2),
    proposal("fire", "backup", cost: 9, destroys: "bolt"),
  ])

  team.take_on(team.bo, "soak")
  wait(1h)
  team
}

test "a handover makes someone else the holder, and outlasts a restart" with scenarios {
  with_server(() => {
    team = soak_team()
    Team { path, ann, bo, cy } = team
    (soak, pages) = ("{path}/tests/soak", ["{path}/queue", "{path}/report"])
    shown = pages.map(page => ann.get(page).body)

    handed = team.hand_over(bo, "soak", "cy")
    expect handed.status() == 200 and handed.text_at("status") == "claimed"
    expect handed.text_at("held_by") == "cy"
    expect handed.text_at("held_since").starts_with("2027-03-01T10")
    expect team.queue() == "telemetry fire" and pages.map(page => ann.get(page).body) == shown

    kill()
    start([])
    for late in [
      bo.post("{soak}/result", result_of("hinge:confirmed")),
      bo.delete("{soak}/claim"),
      team.hand_over(bo, "soak", "bo"),
      team.hand_over(bo, "soak", "cy"),
    ] {
      expect refusal(late) == "403 not_yours"
    }

    for claimant in [ann, bo] {
      expect refusal(claimant.post("{soak}/claim", "")) == "409 claimed"
    }

    expect ann.get(soak).body == handed.body

    done = cy.post("{soak}/result", result_of("hinge:excluded"))
    expect done.status() == 200 and done.text_at("result.by") == "cy"
    expect team.report().text_at("evidence.hinge.0.by") == "cy"
  })
}

test "the board hands over a test whose holder has left the team" with scenarios {
  with_server(() => {
    team = soak_team()
    Team { path, ann, bo, cy } = team
    team.dismiss("bo")
    expect team.hand_over(bo, "soak", "cy").status() == 404
    expect refusal(team.hand_over(ann, "soak", "bo")) == "400 not_on_team"

    expect team.hand_over(ann, "soak", "ann").text_at("held_by") == "ann"
    expect refusal(team.hand_over(ann, "soak", "bo")) == "400 not_on_team"
    expect team.hand_over(ann, "soak", "cy").text_at("held_by") == "cy"
    expect cy.delete("{path}/tests/soak/claim").status() == 200
    expect team.queue() == "soak telemetry fire"
  })
}

test "a handover that's refused, or that names the holder, changes nothing" with scenarios {
  with_server(() => {
    team = soak_team()
    Team { path, ann, bo, cy } = team
    (soak, eve) = ("{path}/tests/soak", sign_up("eve"))
    _ = open_investigation(eve, "Mine")
    held = ann.get(soak)
    expect held.text_at("held_by") == "bo"
      and held.text_at("held_since").starts_with("2027-03-01T09")

    for to in ["cy", "nobody"] {
      expect refusal(team.hand_over(cy, "soak", to)) == "403 not_yours"
    }

    expect team.hand_over(eve, "soak", "cy").status() == 404
    stranger = team.hand_over(bo, "soak", "eve")
    expect refusal(stranger) == "400 not_on_team"
    for to in ["nobody", "", "\u{0}", "c".repeat(60_000)] {
      expect team.hand_over(bo, "soak", to).body == stranger.body
    }

    expect bo.post("{soak}/handover", `{}`).status() == 400
    for sender in [ann, bo] {
      expect team.hand_over(sender, "soak", "bo").body == held.body
    }

    expect ann.get(soak).body == held.body

    for sender in [ann, cy] {
      expect refusal(team.hand_over(sender, "telemetry", "cy")) == "409 not_claimed"
    }

    expect team.hand_over(ann, "nothing", "cy").status() == 404
    team.finish(bo, "soak", "hinge:unclear")
    expect refusal(team.hand_over(ann, "soak", "cy")) == "409 not_claimed"
  })
}

test "a handover takes a name in any case, as an appointment does" with scenarios {
  with_server(() => {
    team = soak_team()
    expect team.hand_over(team.bo, "soak", "BO").text_at("held_since").starts_with("2027-03-01T09")
    expect team.hand_over(team.bo, "soak", "Cy").text_at("held_by") == "cy"
    expect team.hand_over(team.cy, "soak", "ANN").text_at("held_by") == "ann"
  })
}

test "a write-off after a handover names the new holder" with scenarios {
  with_server(() => {
    team = soak_team()
    Team { path, ann, cy, .. } = team
    team.take_on(cy, "fire")
    expect team.hand_over(cy, "fire", "bo").status() == 200
    for name in ["soak", "fire"] {
      expect ann.get("{path}/tests/{name}").text_at("held_by") == "bo"
    }

    done = ann.post("{path}/tests/fire/write-off", `{"reason":"No record"}`)
    expect done.text_at("result.by") == "ann" and done.text_at("result.written_off_from") == "bo"
  })
}

test "a withdrawn test is handed over, and its new holder reports it" with scenarios {
  with_server(() => {
    team = soak_team()
    Team { path, bo, cy, .. } = team
    team.take_on(bo, "telemetry")
    team.take_on(cy, "fire")
    team.finish(cy, "fire", "backup:excluded")

    handed = team.hand_over(bo, "telemetry", "cy")
    expect handed.text_at("status") == "withdrawn" and handed.text_at("held_by") == "cy"
    done = cy.post("{path}/tests/telemetry/result", result_of("primary:confirmed"))
    expect done.status() == 200 and done.text_at("result.by") == "cy"
  })
}

test "a teardown isn't handed over until the test that needs its part is out of the way"
    with scenarios {
  with_server(() => {
    team = soak_team()
    Team { path, ann, bo, cy } = team
    team.take_on(cy, "fire")
    team.propose([proposal("scan", "hinge", needs_intact: "bolt")])
    held = ann.get("{path}/tests/fire").body
    for sender in [ann, cy] {
      expect refusal(team.hand_over(sender, "fire", "bo")) == "409 withheld"
    }

    expect team.hand_over(cy, "fire", "cy").body == held

    team.finish(bo, "soak", "hinge:excluded")
    expect team.hand_over(cy, "fire", "bo").text_at("held_by") == "bo"
  })
}

test "a withdrawn teardown says whose part it would spoil, for as long as it's held"
    with scenarios {
  with_server(() => {
    team = hinge_or_bolt_team()
    Team { path, bo, cy, .. } = team
    cut = "{path}/tests/cut"
    team.propose([proposal("cut", "hinge", destroys: "spare")])
    expect bo.post("{cut}/claim", "").json_at("withheld_for") == "[]"
    team.propose([
      proposal("swing", "bolt", cost: 5, needs_intact: "spare"),
      proposal("read", "hinge"),
    ])
    team.take_on(cy, "read")
    team.finish(cy, "read", "hinge:excluded")

    held = bo.get(cut)
    expect held.text_at("status") == "withdrawn" and held.json_at("withheld_for") == `["swing"]`
    expect refusal(team.hand_over(bo, "cut", "cy")) == "409 withheld"

    released = bo.delete("{cut}/claim")
    expect released.text_at("status") == "withdrawn" and released.json_at("withheld_for") == "[]"
    expect team.status("swing") == "ready"
  })
}

test "of a result and a handover at the same time, just one takes effect" with scenarios {
  with_server(() => {
    team = soak_team()
    soak = "{team.path}/tests/soak"
    replies = simulate(only: [], () => tasks.map_index(2, i => match i {
      0 => team.bo.post("{soak}/result", result_of("hinge:excluded"))
      else => team.hand_over(team.bo, "soak", "cy")
    }))

    shown = team.ann.get(soak)
    if replies[0].status() == 200 {
      expect refusal(replies[1]) == "409 not_claimed"
      expect shown.text_at("status") == "done" and shown.text_at("result.by") == "bo"
    } else {
      expect refusal(replies[0]) == "403 not_yours" and replies[1].status() == 200
      expect shown.text_at("status") == "claimed" and shown.text_at("held_by") == "cy"
    }
  })
}

test "nobody claims a test while it's being handed over" with scenarios {
  with_server(() => {
    team = soak_team()
    Team { path, ann, bo, .. } = team
    replies = simulate(only: [], () => tasks.map_index(3, i => match i {
      0 => team.hand_over(bo, "soak", "cy")
      1 => ann.post("{path}/tests/soak/claim", "")
      else => ann.post("{path}/queue/claim", "")
    }))

    expect replies[0].status() == 200 and ann.get("{path}/tests/soak").text_at("held_by") == "cy"
    expect refusal(replies[1]) == "409 claimed" and replies[2].text_at("name") == "telemetry"
  })
}

test "of a holder's two handovers at the same time, just one takes effect" with scenarios {
  with_server(() => {
    team = soak_team()
    names = ["ann", "cy"]
    replies =
      simulate(only: [], () => tasks.map_index(2, i => team.hand_over(team.bo, "soak", names[i])))
    statuses = replies.map(reply => reply.status())
    expect statuses.sorted() == [200, 403]
    expect statuses.find(200)
      == names.find(team.ann.get("{team.path}/tests/soak").text_at("held_by"))
  })
}

test "whatever fails, a test keeps a holder, and a retry of its handover succeeds" with scenarios {
  with_server(() => {
    team = soak_team()
    (soak, bo) = ("{team.path}/tests/soak", team.bo.with_header("idempotency-key", "once"))

    reply = simulate(() => team.hand_over(bo, "soak", "cy"))
    held_by = team.ann.get(soak).text_at("held_by")
    expect held_by == "cy" or (held_by == "bo" and reply.end is not :status(200))

    expect team.hand_over(bo, "soak", "cy").status() == 200
    expect team.ann.get(soak).text_at("held_by") == "cy"
  })
}

test "a retried claim gets its first reply, though the test has been handed on" with scenarios {
  with_server(() => {
    team = hinge_or_bolt_team()
    Team { path, ann, bo, .. } = team
    team.propose([proposal("soak", "hinge"), proposal("fire", "bolt", cost: 9)])
    retrying = bo.with_header("idempotency-key", "once")
    first = retrying.post("{path}/queue/claim", "")
    expect first.text_at("name") == "soak" and first.text_at("held_by") == "bo"
    expect not first.header_text.lower_ascii().contains("x-already-done")
    expect team.hand_over(ann, "soak", "cy").status() == 200

    again = retrying.post("{path}/queue/claim", "")
    expect again.status() == 200 and again.body == first.body
    expect again.header("x-already-done") == "1"
    expect ann.get("{path}/tests/soak").text_at("held_by") == "cy" and team.queue() == "fire"
  })
}

test "the board's release, and a write-off with a null holder, act on whoever holds the test"
    with scenarios {
  with_server(() => {
    team = hinge_or_bolt_team()
    Team { path, ann, bo, cy } = team
    fire = "{path}/tests/fire"
    team.propose([proposal("fire", "bolt", cost: 9, destroys: "spare")])
    team.take_on(bo, "fire")
    expect team.hand_over(bo, "fire", "cy").status() == 200

    released = ann.delete("{fire}/claim")
    expect released.status() == 200 and released.text_at("status") == "ready"
    expect refusal(cy.post("{fire}/result", result_of("bolt:excluded"))) == "409 not_claimed"

    team.take_on(cy, "fire")
    done = ann.post("{fire}/write-off", `{"reason":"No record","holder":null}`)
    expect done.status() == 200 and done.text_at("status") == "done"
    expect done.text_at("result.written_off_from") == "cy"
  })
}
