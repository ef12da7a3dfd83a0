// Runs the built server on real sockets and files, with the largest investigations allowed.
import exec
import json { Json }
import unix
import web
import ./largest {
  call, estimate_all, hand_over_best, join, name, open_largest, open_widest, run_best, start,
  write_off_best,
}

data Explanation is Json { share: F64 }

data Report is Json {
  explanation_count: Int,
  explanations: List<Explanation>,
  deadlocks: List<List<Text>>,
}

fn confirm_best(api: web.Client, id: Str) { run_best(api, id, "confirmed", "n".repeat(1_000)) }

// A body that's as large as the route takes, and slow to read, is still refused for its flaw.
fn propose_too_much(api: web.Client, id: Str) {
  plan = json.object().put("name", "wide").put("title", "Look").put("cost", 1)
  test = plan.put("causes", List.filled_by(900_000, i => "{i}")).finish()
  body = `{"tests":[` + test + "]}"
  request = web.Request { method: "POST", body: :bytes("application/json", body.bytes) }
  :response(reply) =
    api.send("/investigations/{id}/tests", request) else panic("there was no reply")
  if reply.status != 400 { panic("too many causes weren't refused with 400") }
}

// Of the largest tree's explanations, the likeliest has the last cause of each OR gate.
fn check_best_share(api: web.Client, id: Str) {
  var expected = 1.0
  for first in 507..547 by 10 { expected *= F64(first + 9) / F64(first * 10 + 45) }
  report = json.decode<Report>(call(api, "GET", "/investigations/{id}/report?limit=1"))
  if (report.explanations[0].share - expected).abs() > expected * 1e-9 { panic("a share is wrong") }
}

fn main() {
  var server = start()
  api = join()
  _ = join("bo")

  stuck = open_largest(api, shares_parts: true)
  deadlocks = json.decode<Report>(call(api, "GET", "/investigations/{stuck}/report")).deadlocks
  if deadlocks.map(tests => tests.size) != [1_000] { panic("the deadlock wasn't found") }
  _ = call(
    api,
    "POST",
    "/investigations/{stuck}/tests/{name("test", 0)}/precedence",
    `{"reason":"First"}`,
  )
  hand_over_best(api, stuck)
  confirm_best(api, stuck)

  _ = write_off_best(api, open_widest(api))

  id = open_largest(api, shares_parts: false)
  propose_too_much(api, id)
  estimate_all(api, id, 540)
  check_best_share(api, id)
  hand_over_best(api, id)
  for _ in 0..3 { confirm_best(api, id) }
  _ = write_off_best(api, id)
  report = call(api, "GET", "/investigations/{id}/report")
  if json.decode<Report>(report).explanation_count != 10_000 { panic("an explanation is lost") }

  _ = exec.stop(server, :kill, 0s)
  server = start()
  if call(api, "GET", "/investigations/{id}/report") != report {
    panic("a restart changed the report")
  }

  // On Windows, :term is a kill.
  stopped = exec.stop(server, :term, 10s)
  if stopped is not :exited(0) and Process.system() is not :windows {
    panic("the server didn't stop cleanly")
  }
}
