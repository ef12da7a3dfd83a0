// Proposing tests, and amending them.
import error
import format
import json { Json }
import server/http { Created, Reply, Request, Response, SignedIn }
import server/verbs { Verbs }
import ../access
import ../core/job { Job, Plan }
import ../core/tree { unknown_cause }
import ../state { database, max_findings, max_tests }
import ../words { Name }

pub fn add_routes(edit router: http.Router<Text>) {
  router.with(http.Options { max_body: 8 << 20, cpu: 2s }, group => {
    group.write("POST /investigations/:id/tests", propose)
  })

  // A patch is parsed inside its change. The largest plan takes about 70 KB.
  router.with(http.Options { max_body: 1 << 20 }, group => {
    group.write("PATCH /investigations/:id/tests/:name", amend)
  })
}

data Proposal { name: Name, plan: format.Flat<Plan> }

// Every other writer waits while a batch is saved, so one that could never fit is refused first.
type Batch = List<Proposal>
  where it.size <= max_tests
      and it.sum(proposal => proposal.plan.value.causes.size) <= max_findings,
    "has more tests, or bears on more causes, than an investigation may"

data Proposals is Json { tests: Batch }

// Tests come in together, so that nobody claims a teardown before the inspection that has to
// precede it has been entered.
fn propose(
  caller: SignedIn<Text>,
  request: Request,
  id: Str,
  body: http.Later<Proposals>,
) -> Response {
  // The largest body takes long enough to read that it would hold up the others on this core.
  proposals = request.compute(() => body.read())
  database.write(request, caller, (state, tx) => {
    viewer = access.board_member_for(state, tx, id)
    known = viewer.tree(state).cause_positions()
    spec stored = state.jobs
    for at, proposal in proposals.tests {
      // A proposal replaces no job, so it ends no precedence.
      invariant every key: (Text, Text) {
        if stored.has(key) { identical(state.jobs.row(key), stored.row(key)) }
      }

      check_causes(proposal.plan.value, known, "tests[{at}].causes")
      if state.jobs.has((id, proposal.name)) {
        fail error.with_field(error.conflict("is taken", code: "name_taken"), "tests[{at}].name")
      }

      viewer.save(edit state, Job(proposal.name, proposal.plan.value))
    }

    Created(proposals).respond()
  })
}

fn amend(
  caller: SignedIn<Text>,
  request: Request,
  id: Str,
  name: Str,
  patch: http.Patch<Plan>,
) -> Response {
  database.write(request, caller, (state, tx) => {
    viewer = access.board_member_for(state, tx, id)
    var job = viewer.job(state, name)
    is_changed = job.amend(patch.applied_to(job.plan))
    if is_changed {
      check_causes(job.plan, viewer.tree(state).cause_positions(), "causes")
      viewer.save(edit state, job)

      // A precedence was a choice between the plans as they were.
      viewer.end_precedences_over(edit state, job.name)
    }

    http.json_of(200, job.plan)
  })
}

fn check_causes(plan: Plan, known: Map<Text, Size>, field: Str) {
  if plan.causes.find_where(cause => not known.has(cause)) is some(at) {
    fail unknown_cause("{field}[{at}]")
  }
}
