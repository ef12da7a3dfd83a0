// Runs the built server on real sockets and files, with the largest investigations allowed.
import exec
import json { Json }
import unix
import web
import ./largest { call, join, name, open_largest, run_best, start }

data Report is Json { explanation_count: Int, deadlocks: List<List<Text>> }

fn confirm_best(api: web.Client, id: Str) { _ = run_best(api, id, "confirmed", "n".repeat(1_000)) }

fn main() {
  var server = start()
  api = join()

  stuck = open_largest(api, shares_parts: true)
  deadlocks = json.decode<Report>(call(api, "GET", "/investigations/{stuck}/report")).deadlocks
  if deadlocks.map(tests => tests.size) != [1_000] { panic("the deadlock wasn't found") }
  _ = call(
    api,
    "POST",
    "/investigations/{stuck}/tests/{name("test", 0)}/precedence",
    `{"reason":"First"}`,
  )
  confirm_best(api, stuck)

  id = open_largest(api, shares_parts: false)
  for _ in 0..3 { confirm_best(api, id) }
  report = call(api, "GET", "/investigations/{id}/report")
  if json.decode<Report>(report).explanation_count != 10_000 { panic("an explanation is lost") }

  _ = exec.stop(server, :kill, 0s)
  server = start()
  if call(api, "GET", "/investigations/{id}/report") != report {
    panic("a restart changed the report")
  }

  // On Windows, :term is a kill.
  stopped = exec.stop(server, :term, 10s)
  if stopped is not :exited(0) and Process.system() is not :windows {
    panic("the server didn't stop cleanly")
  }
}
