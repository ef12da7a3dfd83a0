// The engineers' side of the queue.
import format
import json { Json }
import server/http { Request, Response, SignedIn }
import server/verbs { Verbs }
import ../access { Viewer }
import ../core/evidence { Finding, Outcome }
import ../core/job { Job }
import ../core/ranking { best_first }
import ../state { database, State }
import ../words { Name, Note }
import ./views { TestDetails, TestSummary }

pub fn add_routes(edit router: http.Router<Text>) {
  router.read("GET /investigations/:id/queue", show_queue)
  router.read("GET /investigations/:id/tests", list)
  router.read("GET /investigations/:id/tests/:name", show)
  router.write("POST /investigations/:id/tests/:name/claim", claim_named)
  router.write("DELETE /investigations/:id/tests/:name/claim", release)
  router.write("POST /investigations/:id/tests/:name/handover", hand_over)
  router.with(http.Options { max_body: 8 << 20 }, group => {
    group.write("POST /investigations/:id/tests/:name/result", report)
  })

  // This ranks the whole queue inside its change.
  router.with(http.Options { cpu: 1s }, group => {
    group.write("POST /investigations/:id/queue/claim", claim_best)
  })
}

data RankedTest { summary: format.Flat<TestSummary>, could_rule_out: Int, share: F64 }
data Ranking is Json { tests: List<RankedTest> }

fn show_queue(caller: SignedIn<Text>, request: Request, id: Str) -> Ranking {
  database.read(request, state => {
    viewer = access.viewer_for(state, caller, id)
    inquiry = viewer.inquiry(state)
    tests = best_first(inquiry, viewer.estimates(state)).map(prospect => RankedTest {
      summary: format.Flat { value: views.summary(inquiry.queue, prospect.at) },
      could_rule_out: prospect.could_rule_out,
      share: prospect.share,
    })

    Ranking { tests }
  })
}

data Listing is Json { tests: List<TestSummary> }

fn list(caller: SignedIn<Text>, request: Request, id: Str) -> Listing {
  database.read(request, state => {
    queue = access.viewer_for(state, caller, id).inquiry(state).queue
    Listing { tests: List.filled_by(queue.jobs.size, at => views.summary(queue, at)) }
  })
}

fn show(caller: SignedIn<Text>, request: Request, id: Str, name: Str) -> TestDetails {
  database.read(request, state => {
    queue = access.viewer_for(state, caller, id).inquiry(state).queue
    views.details(queue, queue.position_of(name))
  })
}

// Responds with 204 if no test is ready.
fn claim_best(caller: SignedIn<Text>, request: Request, id: Str) -> Response {
  claim before Viewer.save(viewer, state, job) { viewer.is_unclaimed(state, job.name) }

  database.write(request, caller, (state, tx) => {
    viewer = access.writer_for(state, tx, id)
    inquiry = viewer.inquiry(state)
    best = best_first(inquiry, viewer.estimates(state)).first() else return http.empty(204)
    views.save_and_show(edit state, viewer, inquiry.queue.hand_out(best.at, viewer.signature(tx)))
  })
}

fn claim_named(caller: SignedIn<Text>, request: Request, id: Str, name: Str) -> Response {
  claim before Viewer.save(viewer, state, job) { viewer.is_unclaimed(state, job.name) }

  database.write(request, caller, (state, tx) => {
    viewer = access.writer_for(state, tx, id)
    queue = viewer.inquiry(state).queue
    job = queue.hand_out(queue.position_of(name), viewer.signature(tx))
    views.save_and_show(edit state, viewer, job)
  })
}

fn release(caller: SignedIn<Text>, request: Request, id: Str, name: Str) -> Response {
  database.write(request, caller, (state, tx) => {
    viewer = access.writer_for(state, tx, id)
    var job = viewer.job(state, name)
    viewer.permit_holder_or_board(tx, job.holder())
    job.release()
    views.save_and_show(edit state, viewer, job)
  })
}

data Handover is Json { to: Text }

pub fn hand_over(
  caller: SignedIn<Text>,
  request: Request,
  id: Str,
  name: Str,
  handover: Handover,
) -> Response {
  database.write(request, caller, (state, tx) => {
    viewer = access.writer_for(state, tx, id)
    viewer.permit_holder_or_board(tx, viewer.job(state, name).holder())
    successor = viewer.successor(state, tx, handover.to)
    queue = viewer.inquiry(state).queue
    views.save_and_show(edit state, viewer, queue.hand_over(queue.position_of(name), successor))
  })
}

data NewFinding { cause: Name, outcome: Outcome, note: Note = "" }
data NewResult is Json { findings: List<NewFinding> }

fn report(
  caller: SignedIn<Text>,
  request: Request,
  id: Str,
  name: Str,
  new: NewResult,
) -> Response {
  claim before Job.report(_, _, _, findings) {
    findings.size == new.findings.size and every at, sent in new.findings {
      findings[at]
        == Finding { cause: sent.cause, outcome: sent.outcome, note: sent.note, set_aside: none }
    }
  }

  findings =
    new.findings.map(sent => Finding { cause: sent.cause, outcome: sent.outcome, note: sent.note })
  database.write(request, caller, (state, tx) => {
    viewer = access.writer_for(state, tx, id)
    var job = viewer.job(state, name)
    job.report(tx.user_id, tx.now, findings)
    views.save_and_show(edit state, viewer, job)
  })
}
