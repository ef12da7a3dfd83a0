// The engineers' side of the queue.
import format
import json { Json }
import server/http { Request, SignedIn }
import server/verbs { Verbs }
import ../access
import ../state { database }
import ./views { TestDetails, TestSummary }

pub fn add_routes(edit router: http.Router<Text>) {
  router.read("GET /investigations/:id/queue", show_queue)
  router.read("GET /investigations/:id/tests", list)
  router.read("GET /investigations/:id/tests/:name", show)
}

data RankedTest { summary: format.Flat<TestSummary>, could_rule_out: Int }
data Ranking is Json { tests: List<RankedTest> }

fn show_queue(caller: SignedIn<Text>, request: Request, id: Str) -> Ranking {
  database.read(request, state => {
    inquiry = access.viewer_for(state, caller, id).inquiry(state)
    tests = inquiry.ranking().map(prospect => RankedTest {
      summary: format.Flat { value: views.summary(inquiry.queue, prospect.at) },
      could_rule_out: prospect.could_rule_out,
    })

    Ranking { tests }
  })
}

data Listing is Json { tests: List<TestSummary> }

fn list(caller: SignedIn<Text>, request: Request, id: Str) -> Listing {
  database.read(request, state => {
    queue = access.viewer_for(state, caller, id).inquiry(state).queue
    Listing { tests: List.filled_by(queue.jobs.size, at => views.summary(queue, at)) }
  })
}

fn show(caller: SignedIn<Text>, request: Request, id: Str, name: Str) -> TestDetails {
  database.read(request, state => {
    queue = access.viewer_for(state, caller, id).inquiry(state).queue
    views.details(queue, queue.position_of(name))
  })
}
