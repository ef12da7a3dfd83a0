// Fills an investigation with the most evidence that it can hold, and reads all of it back. This
// takes about five minutes.
import exec
import json { Json }
import ../test/largest {
  call, estimate_all, hand_over_best, join, longest_note, open_largest, start, write_off_best,
}

data Entry is Json { note: Text }
data Report is Json { evidence: Map<Text, List<Entry>> }

fn main() {
  server = start()
  api = join()
  _ = join("bo")
  id = open_largest(api, shares_parts: false)
  estimate_all(api, id, 540)
  for done in 0..1_000 {
    if done == 999 { hand_over_best(api, id) }
    (test, causes) = write_off_best(api, id)
    for cause in causes {
      order = json.object().put("cause", cause).put("reason", longest_note).finish()
      _ = call(api, "POST", "/investigations/{id}/tests/{test}/set-aside", order)
    }
  }

  for page in ["tree", "tests", "queue"] { _ = call(api, "GET", "/investigations/{id}/{page}") }
  report = json.decode<Report>(call(api, "GET", "/investigations/{id}/report"))
  if report.evidence.values().sum(entries => entries.size) != 10_000 { panic("a finding is lost") }

  _ = exec.stop(server, :term, 10s)
}
