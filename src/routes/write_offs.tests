// Ending a held test without its holder's result. The route is in rulings.stet.
import json
import tasks
import server/scenarios { kill, start, wait }
import ../scene {
  Team, hinge_or_bolt_team, proposal, refusal, result_of, sign_up, teardown_team, with_server,
}

// Returns the path of `section`.
fn Team.claim_section(self) -> Text {
  @take_on(@bo, "section")
  "{@path}/tests/section"
}

const swing = proposal("swing", "hinge", cost: 5, needs_intact: "spare")

const no_record = `{"reason":"Cut open, no record"}`

test "a teardown that's written off has destroyed its part, and settles nothing" with scenarios {
  with_server(() => {
    team = teardown_team()
    section = team.claim_section()
    team.propose([swing])
    expect team.status("swing") == "waiting" and team.status("section") == "withheld"

    wait(1h)
    done = team.ann.post("{section}/write-off", no_record)
    expect done.status() == 200 and done.text_at("status") == "done"
    expect done.body == team.ann.get(section).body
    expect done.text_at("result.at").starts_with("2027-03-01T10")
    signed = `"by":"ann","at":` + done.json_at("result.at") + `,"written_off_from":"bo"`
    found = `"outcome":"unclear","note":"Cut open, no record"`
    expect done.json_at("result") == `{` + signed + `,"findings":[{"cause":"hinge",` + found + "}]}"

    expect team.status("swing") == "impossible"
    expect team.cy.post("{team.path}/queue/claim", "").status() == 204
    expect refusal(team.cy.post("{team.path}/tests/swing/claim", "")) == "409 impossible"

    report = team.report()
    expect report.text_at("conclusion") == "undecided" and report.int_at("explanations.size") == 2
    expect report.json_at("closed_branches") == "[]"
    expect report.text_at("open_causes.0.name") == "hinge"
    expect report.json_at("open_causes.0.tests_left") == "[]"
    expect report.json_at("evidence") == `{"hinge":[{"test":"section",` + "{found},{signed}" + "}]}"
  })
}

test "a write-off is final, and outlasts a restart" with scenarios {
  with_server(() => {
    team = teardown_team()
    section = team.claim_section()
    team.propose([swing])
    expect team.ann.post("{section}/write-off", no_record).status() == 200
    pages = ["tests", "tests/section", "report"].map(page => "{team.path}/{page}")
    shown = pages.map(page => team.ann.get(page).body)

    for late in [
      team.bo.post("{section}/result", result_of("hinge:confirmed")),
      team.bo.delete("{section}/claim"),
      team.ann.post("{section}/write-off", `{"reason":"Again"}`),
    ] {
      expect refusal(late) == "409 not_claimed"
    }

    kill()
    start([])
    expect pages.map(page => team.ann.get(page).body) == shown
  })
}

test "a release says that the parts are intact, and leaves nothing to write off" with scenarios {
  with_server(() => {
    team = teardown_team()
    section = team.claim_section()
    team.propose([swing])
    expect team.ann.delete("{section}/claim").status() == 200
    expect team.status("swing") == "ready" and team.status("section") == "withheld"
    expect team.report().json_at("evidence") == `{}`

    expect refusal(team.ann.post("{section}/write-off", no_record)) == "409 not_claimed"
  })
}

test "a withdrawn test is written off after its holder has left, and reopens nothing"
    with scenarios {
  with_server(() => {
    team = teardown_team()
    Team { path, ann, .. } = team
    section = team.claim_section()
    team.propose([proposal("photo", "hinge")])
    team.take_on(ann, "photo")
    reported = ann.post("{path}/tests/photo/result", result_of("hinge:excluded"))
    expect reported.status() == 200 and not reported.contains("written_off_from")
    expect team.status("section") == "withdrawn"

    team.propose([proposal("fit", "bolt", cost: 5, needs_intact: "spare")])
    team.dismiss("bo")
    expect ann.post("{section}/write-off", no_record).status() == 200
    expect team.status("fit") == "impossible"

    report = team.report()
    expect report.text_at("closed_branches.0.name") == "hinge"
    expect report.text_at("closed_branches.0.verdict") == "excluded"
    expect report.int_at("evidence.hinge.size") == 2
    expect not report.json_at("evidence.hinge.0").contains("written_off_from")
    expect report.text_at("evidence.hinge.1.test") == "section"
    expect report.text_at("evidence.hinge.1.written_off_from") == "bo"
  })
}

test "a write-off leaves each cause open, and the parts that were only needed intact"
    with scenarios {
  with_server(() => {
    team = teardown_team()
    team.propose([proposal("scan", "hinge bolt", cost: 2, needs_intact: "spare")])
    expect team.status("section") == "withheld"
    team.take_on(team.bo, "scan")
    expect team.ann.post("{team.path}/tests/scan/write-off", no_record).status() == 200

    report = team.report()
    for at, cause in ["hinge", "bolt"] {
      expect report.int_at("evidence.{cause}.size") == 1
      expect report.text_at("evidence.{cause}.0.outcome") == "unclear"
      expect report.text_at("open_causes.{at}.name") == cause
    }

    expect team.status("section") == "ready"
  })
}

test "only the board writes off, with a reason, and never in place of a result" with scenarios {
  with_server(() => {
    team = teardown_team()
    Team { path, ann, bo, cy } = team
    section = team.claim_section()
    write_off = "{section}/write-off"
    for engineer in [bo, cy] {
      expect refusal(engineer.post(write_off, no_record)) == "403 board_only"
    }

    expect sign_up("eve").post(write_off, no_record).status() == 404
    expect ann.post("{path}/tests/nothing/write-off", no_record).status() == 404
    for body in [`{}`, `{"reason":"Gone","outcome":"excluded"}`] {
      expect ann.post(write_off, body).status() == 400
    }

    for reason in ["", " ", "r".repeat(1_001)] {
      expect ann.post(write_off, json.object().put("reason", reason).finish()).status() == 400
    }

    expect refusal(ann.post("{section}/result", result_of("hinge:unclear"))) == "403 not_yours"

    team.finish(bo, "section", "hinge:confirmed")
    expect refusal(ann.post(write_off, no_record)) == "409 not_claimed"
    expect team.report().text_at("conclusion") == "explained"
  })
}

test "the board can write off its own test, and a set-aside keeps whose it was" with scenarios {
  with_server(() => {
    team = teardown_team()
    Team { path, ann, .. } = team
    section = "{path}/tests/section"
    team.take_on(ann, "section")
    expect ann.post("{section}/write-off", no_record).status() == 200
    ruled = ann.post("{section}/set-aside", `{"cause":"hinge","reason":"It says nothing."}`)
    expect ruled.text_at("result.by") == "ann" and ruled.text_at("result.written_off_from") == "ann"
  })
}

fn write_off_from(holder: Str) -> Text {
  json.object().put("reason", "They have gone").put("holder", holder).finish()
}

test "a write-off that names a former holder doesn't end their successor's test" with scenarios {
  with_server(() => {
    team = hinge_or_bolt_team()
    Team { path, ann, bo, .. } = team
    team.propose([proposal("fire", "bolt", cost: 9, destroys: "spare")])
    (fire, write_off) = ("{path}/tests/fire", "{path}/tests/fire/write-off")
    team.take_on(bo, "fire")
    handed = team.hand_over(bo, "fire", "cy")
    expect handed.text_at("held_by") == "cy"

    for holder in ["bo", "nobody", ""] {
      expect refusal(ann.post(write_off, write_off_from(holder))) == "409 other_holder"
    }

    expect ann.get(fire).body == handed.body
    expect team.report().json_at("evidence") == `{}`
    expect refusal(bo.post(write_off, write_off_from("bo"))) == "403 board_only"

    team.dismiss("cy")
    done = ann.post(write_off, write_off_from("CY"))
    expect done.status() == 200 and done.text_at("status") == "done"
    expect done.text_at("result.written_off_from") == "cy"
    for holder in ["bo", "nobody"] {
      expect refusal(ann.post(write_off, write_off_from(holder))) == "409 not_claimed"
    }
  })
}

test "a write-off takes its holder's name in any case, whatever that name is like" with scenarios {
  with_server(() => {
    team = teardown_team()
    section = team.claim_section()
    (name, sent) = each(("dee@lab.example", "Dee@LAB.example"), ("Jo@", "jO@"), ("Émile", "éMILE"))
    _ = sign_up(name)
    team.appoint(sent, "engineer")
    expect team.hand_over(team.bo, "section", sent).status() == 200
    done = team.ann.post("{section}/write-off", write_off_from(sent))
    expect done.text_at("result.written_off_from") == name
  })
}

test "of a handover and a write-off that names its sender, just one takes effect" with scenarios {
  with_server(() => {
    team = teardown_team()
    section = team.claim_section()
    replies = simulate(only: [], () => tasks.map_index(2, i => match i {
      0 => team.ann.post("{section}/write-off", write_off_from("bo"))
      else => team.hand_over(team.bo, "section", "cy")
    }))

    winner = replies.find_where(reply => reply.status() == 200) else panic("neither took effect")
    expect refusal(replies[1 - winner]) == ["409 not_claimed", "409 other_holder"][winner]
    expect team.ann.get(section).body == replies[winner].body
  })
}

test "of a write-off, a result and a release at the same time, just one takes effect"
    with scenarios {
  with_server(() => {
    team = teardown_team()
    section = team.claim_section()
    team.propose([swing])
    replies = simulate(only: [], () => tasks.map_index(3, i => match i {
      0 => team.ann.post("{section}/write-off", no_record)
      1 => team.bo.post("{section}/result", result_of("hinge:confirmed"))
      else => team.bo.delete("{section}/claim")
    }))

    statuses = replies.map(reply => reply.status())
    expect statuses.sorted() == [200, 409, 409]
    winner = statuses.find(200) else panic("one succeeded")
    expect team.ann.get(section).body == replies[winner].body
    expect team.status("swing") == ["impossible", "withdrawn", "ready"][winner]
  })
}

test "whatever fails, an acknowledged write-off is kept, and a retry succeeds" with scenarios {
  with_server(() => {
    team = teardown_team()
    write_off = "{team.claim_section()}/write-off"
    ann = team.ann.with_header("idempotency-key", "once")

    reply = simulate(() => ann.post(write_off, no_record))
    if reply.end is :status(200) { expect team.status("section") == "done" }

    expect ann.post(write_off, no_record).status() == 200
    expect team.report().int_at("evidence.hinge.size") == 1
  })
}
