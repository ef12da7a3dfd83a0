import tasks
import server/scenarios { Reply, power_loss, start, wait }
import ../scene {
  Team, drawing, estimates_of, new_team, proposal, refusal, sign_up, two_ways, with_server,
}

const three_ways = two_ways.replace("or hinge release", "or hinge release cable") + "; cable"
const usual = "hinge:0.01 primary:0.05 backup:0.05"

fn two_ways_team() -> Team {
  team = new_team()
  team.draw(two_ways)
  team.propose([
    proposal("swing", "hinge", cost: 6, needs_intact: "spare"),
    proposal("telemetry", "primary", cost: 2),
    proposal("fire", "backup", cost: 9),
  ])

  team
}

fn number_at(reply: Reply, path: Str) -> F64 {
  reply.json_at(path).to_float() else panic("not a number")
}

// Returns them as Bo is shown them, in the form that `estimate` takes.
fn Team.estimates(self) -> Text {
  reply = @bo.get("{@path}/estimates")
  List
    .filled_by(reply.int_at("estimates.size"), at => {
      "{reply.text_at("estimates.{at}.cause")}:{number_at(reply, "estimates.{at}.likelihood")}"
    })
    .join(" ")
}

test "an estimate replaces only its cause's, and says who gave it, when and why" with scenarios {
  with_server(() => {
    team = two_ways_team()
    Team { path, ann, bo, cy } = team
    expect bo.get("{path}/estimates").body == `{"estimates":[]}`
    team.estimate(usual)
    team.appoint("cy", "board")
    wait(1h)
    revised = `{"reason":"Cold soak","estimates":[{"cause":"hinge","likelihood":2.5e-4}]}`
    expect cy.post("{path}/estimates", revised).status() == 204

    power_loss()
    start([])
    expect team.estimates() == "backup:0.05 hinge:0.00025 primary:0.05"
    shown = bo.get("{path}/estimates")
    rulings = List.filled_by(3, at => {
      fields = ["reason", "by", "at"].map(field => shown.text_at("estimates.{at}.{field}"))
      line = fields.join(" | ")
      copy line.cut(':').0
    })

    first = "Life test data | ann | 2027-03-01T09"
    expect rulings == [first, "Cold soak | cy | 2027-03-01T10", first]
  })
}

test "a null or missing likelihood takes an estimate away, if there's one" with scenarios {
  with_server(() => {
    team = two_ways_team()
    team.estimate(usual)
    team.estimate("hinge:null backup:1")
    expect team.estimates() == "backup:1 primary:0.05"

    missing = `{"reason":"Unsure","estimates":[{"cause":"hinge"},{"cause":"primary"}]}`
    expect team.ann.post("{team.path}/estimates", missing).status() == 204
    expect team.estimates() == "backup:1"
  })
}

test "a cause can be estimated once it's closed or moot, but not before it's drawn" with scenarios {
  with_server(() => {
    team = new_team()
    expect refusal(team.ann.post("{team.path}/estimates", estimates_of(usual))) == "404 no_tree"
    expect team.estimates() == ""

    team.draw(two_ways)
    team.propose([proposal("telemetry", "primary", cost: 2)])
    team.run("telemetry", "primary:excluded")
    team.estimate(usual)
    expect team.estimates() == "backup:0.05 hinge:0.01 primary:0.05"
  })
}

test "only the board estimates, and a request with any flaw saves nothing" with scenarios {
  with_server(() => {
    team = two_ways_team()
    Team { path, ann, bo, .. } = team
    team.estimate(usual)
    (route, valid) = ("{path}/estimates", estimates_of("hinge:0.5"))
    for likelihood in ["0", "1.5", "1e-10", `"high"`, `"0.5"`, "-0.5", "1e999"] {
      expect ann.post(route, estimates_of("hinge:0.5 primary:{likelihood}")).status() == 400
    }

    for given in ["hinge:0.5 hinge:0.5", "hinge:0.5 hinge:null", ""] {
      expect ann.post(route, estimates_of(given)).status() == 400
    }

    for unknown in ["release:0.1", "nothing:0.1", "nothing:null", "Primary:0.1"] {
      refused = ann.post(route, estimates_of("hinge:0.5 {unknown}"))
      expect refusal(refused) == "400 unknown_cause"
      expect refused.text_at("field") == "estimates[1].cause"
    }

    for reason in ["", " ", "r".repeat(1_001)] {
      expect ann.post(route, valid.replace("Life test data", reason)).status() == 400
    }

    expect refusal(bo.post(route, valid)) == "403 board_only"
    eve = sign_up("eve")
    expect eve.post(route, valid).status() == 404 and eve.get(route).status() == 404
    expect team.estimates() == "backup:0.05 hinge:0.01 primary:0.05"
  })
}

test "a name that stops being a cause loses its estimate for good" with scenarios {
  with_server(() => {
    team = two_ways_team()
    for without_cable in [two_ways, three_ways + " or ice; ice"] {
      team.draw(three_ways)
      team.estimate("{usual} cable:0.0375")

      // A redrawing that's refused loses nothing.
      expect team.ann.put("{team.path}/tree", drawing("ice")).status() == 409
      expect team.estimates() == "backup:0.05 cable:0.0375 hinge:0.01 primary:0.05"

      for drawn in [without_cable, three_ways] {
        team.draw(drawn)
        expect team.estimates() == "backup:0.05 hinge:0.01 primary:0.05"
      }
    }
  })
}

test "estimates that race a redrawing are saved whole, and none outlasts its cause" with scenarios {
  with_server(() => {
    team = two_ways_team()
    team.draw(three_ways)
    replies = simulate(only: [], () => tasks.map_index(3, i => match i {
      0 => team.ann.post("{team.path}/estimates", estimates_of("hinge:0.5 backup:0.5 cable:0.5"))
      1 => team.ann.post("{team.path}/estimates", estimates_of("hinge:0.25 backup:0.25"))
      else => team.ann.put("{team.path}/tree", drawing(two_ways))
    }))

    expect replies[1].status() == 204 and replies[2].status() == 204
    expect (replies[0].status(), team.estimates()) is (204, "backup:0.5 hinge:0.5")
      | (204 | 400, "backup:0.25 hinge:0.25")
  })
}

test "whatever fails, estimates are kept all or none, and a retry succeeds" with scenarios {
  with_server(() => {
    team = two_ways_team()
    ann = team.ann.with_header("idempotency-key", "once")
    (route, all_three) = ("{team.path}/estimates", "backup:0.05 hinge:0.01 primary:0.05")

    reply = simulate(() => ann.post(route, estimates_of(usual)))
    kept = team.estimates()
    expect kept == all_three or (kept == "" and reply.end is not :status(204))

    expect ann.post(route, estimates_of(usual)).status() == 204
    expect team.estimates() == all_three
  })
}

// Whether the reply's `list` has just these items, in order, each with its share. An item goes by
// its `field`, as JSON.
fn lists(reply: Reply, list: Str, field: Str, expected: [(Str, F64)]) -> Bool {
  reply.int_at("{list}.size") == expected.size and every at, item in expected {
    reply.json_at("{list}.{at}.{field}").replace(`"`, "") == item.0
      and (number_at(reply, "{list}.{at}.share") - item.1).abs() <= item.1 * 1e-12
  }
}

fn Team.explains(self, expected: [(Str, F64)]) -> Bool {
  lists(@report(), "explanations", "causes", expected)
}

fn Team.queues(self, expected: [(Str, F64)]) -> Bool {
  lists(@bo.get("{@path}/queue"), "tests", "name", expected)
}

test "the report and the queue put the likeliest first, and a restart changes neither"
    with scenarios {
  with_server(() => {
    team = two_ways_team()
    expect team.explains([("[hinge]", 0.5), ("[primary,backup]", 0.5)])
    expect team.report().json_at("unestimated_causes") == `["hinge","primary","backup"]`
    expect not team.report().contains("likelihood")
    expect team.queues([("telemetry", 0.5), ("swing", 0.5), ("fire", 0.5)])

    team.estimate(usual)
    expect team.explains([("[hinge]", 0.8), ("[primary,backup]", 0.2)])
    report = team.report()
    expect lists(report, "open_causes", "name", [("hinge", 0.8), ("primary", 0.2), ("backup", 0.2)])
    expect number_at(report, "open_causes.0.likelihood") == 0.01
    expect report.json_at("unestimated_causes") == "[]"
    expect team.queues([("swing", 0.8), ("telemetry", 0.2), ("fire", 0.2)])
    queue = team.bo.get("{team.path}/queue")
    for at in 0..3 { expect queue.int_at("tests.{at}.could_rule_out") == 1 }

    power_loss()
    start([])
    expect team.report().body == report.body and team.bo.get("{team.path}/queue").body == queue.body
    expect team.bo.post("{team.path}/queue/claim", "").text_at("name") == "swing"
  })
}

test "a confirmed cause weighs 1, until it's disputed" with scenarios {
  with_server(() => {
    team = two_ways_team()
    Team { path, ann, .. } = team
    team.estimate(usual)
    team.propose([proposal("recheck", "primary")])
    team.take_on(ann, "recheck")
    team.run("telemetry", "primary:confirmed")
    expect team.explains([("[primary,backup]", 5.0 / 6.0), ("[hinge]", 1.0 / 6.0)])
    expect team.queues([("fire", 5.0 / 6.0), ("swing", 1.0 / 6.0)])
    second_page = ann.get("{path}/report?offset=1&limit=1")
    expect lists(second_page, "explanations", "causes", [("[hinge]", 1.0 / 6.0)])

    expect ann.post("{path}/tests/recheck/result", scene.result_of("primary:excluded")).status()
      == 200
    expect team.explains([("[hinge]", 0.8), ("[primary,backup]", 0.2)])
    expect team.queues([("swing", 0.8), ("fire", 0.2)])

    expect ann.post("{path}/tests/recheck/set-aside", `{"cause":"primary","reason":"Noise"}`)
        .status()
      == 200
    expect team.explains([("[primary,backup]", 5.0 / 6.0), ("[hinge]", 1.0 / 6.0)])
  })
}

test "a cause with no estimate weighs 1" with scenarios {
  with_server(() => {
    team = two_ways_team()
    team.estimate("hinge:2.5e-1")
    team.propose([proposal("survey", "hinge primary backup", cost: 4)])
    expect team.queues([("telemetry", 0.8), ("survey", 1.0), ("fire", 0.8), ("swing", 0.2)])
    expect team.explains([("[primary,backup]", 0.8), ("[hinge]", 0.2)])
    expect team.report().json_at("unestimated_causes") == `["primary","backup"]`

    team.estimate("hinge:null")
    expect team.estimates() == ""
    expect team.explains([("[hinge]", 0.5), ("[primary,backup]", 0.5)])
  })
}

test "the least likelihood rules nothing out, and the greatest confirms nothing" with scenarios {
  with_server(() => {
    team = two_ways_team()
    team.estimate("hinge:0.000000001 primary:1 backup:1")
    team.propose([proposal("section", "primary", destroys: "spare")])
    (likely, unlikely) = (1.0 / 1.000000001, 1e-9 / 1.000000001)
    expect team.explains([("[primary,backup]", likely), ("[hinge]", unlikely)])
    expect team.report().text_at("conclusion") == "undecided"
    expect team.report().json_at("closed_branches") == "[]"
    expect team.status("swing") == "ready" and team.status("section") == "withheld"
    expect team.queues([("telemetry", likely), ("fire", likely), ("swing", unlikely)])

    team.run("telemetry", "primary:excluded")
    expect team.explains([("[hinge]", 1.0)])

    team.run("swing", "hinge:excluded")
    expect team.report().status() == 200 and team.report().text_at("conclusion") == "unexplained"
    expect team.explains([]) and team.queue() == ""
  })
}

test "the shares follow a redrawn tree" with scenarios {
  with_server(() => {
    team = two_ways_team()
    team.draw(three_ways)
    team.estimate("{usual} cable:0.0375")
    expect team.explains([("[cable]", 0.75), ("[hinge]", 0.2), ("[primary,backup]", 0.05)])

    team.draw(two_ways)
    expect team.explains([("[hinge]", 0.8), ("[primary,backup]", 0.2)])

    team.draw(three_ways)
    expect team.report().json_at("unestimated_causes") == `["cable"]`
    expect team.explains([
      ("[cable]", 80.0 / 81.0),
      ("[hinge]", 0.8 / 81.0),
      ("[primary,backup]", 0.2 / 81.0),
    ])
  })
}

test "a hundred small likelihoods multiply to the right shares" with scenarios {
  with_server(() => {
    team = new_team()
    (left, right) = (List.filled_by(100, i => "l{i}"), List.filled_by(100, i => "r{i}"))
    gates = "top or left right; left and {left.join(" ")}; right and {right.join(" ")}"
    team.draw("{gates}; {(left + right).join("; ")}")
    team.estimate((left + right).map(cause => "{cause}:0.000001").join(" "))
    team.estimate("r42:0.000003")
    expect team.explains([("[{right.join(",")}]", 0.75), ("[{left.join(",")}]", 0.25)])
  })
}

test "an open cause that's in no surviving explanation has a share of 0" with scenarios {
  with_server(() => {
    team = new_team()
    team.draw("top or hinge both; both and hinge cable; hinge; cable")
    team.estimate("hinge:0.1 cable:0.9")
    expect lists(team.report(), "open_causes", "name", [("hinge", 1.0), ("cable", 0.0)])
  })
}

test "explanations that tie come with the least left to confirm first" with scenarios {
  with_server(() => {
    team = two_ways_team()
    team.estimate("hinge:0.01 primary:0.1 backup:0.1")
    expect team.explains([("[hinge]", 0.5), ("[primary,backup]", 0.5)])
  })
}
