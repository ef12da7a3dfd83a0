// The board's estimates of how likely each cause is.
import format
import json { Json }
import server/http { Request, Response, SignedIn }
import server/verbs { Verbs }
import ../access
import ../core/estimate { Estimate, Likelihood }
import ../core/evidence { Ruling }
import ../core/tree { unknown_cause }
import ../state { database }
import ../words { Reason }

pub fn add_routes(edit router: http.Router<Text>) {
  router.read("GET /investigations/:id/estimates", list)

  // Naming every cause of the largest tree takes about 120 KB.
  router.with(http.Options { max_body: 1 << 20 }, group => {
    group.write("POST /investigations/:id/estimates", give)
  })
}

// Without a likelihood, it takes the cause's estimate away.
data NewEstimate { cause: Text, likelihood: Likelihood? }

type Batch = List<NewEstimate>
  where not it.is_empty() and Set.of(it.map(new => new.cause)).size == it.size,
    "must name at least one cause, and none twice"

data NewEstimates is Json { reason: Reason, estimates: Batch }

fn give(caller: SignedIn<Text>, request: Request, id: Str, new: NewEstimates) -> Response {
  database.write(request, caller, (state, tx) => {
    viewer = access.board_member_for(state, tx, id)
    known = viewer.tree(state).cause_positions()
    ruling = viewer.ruling(tx, new.reason)
    for at, sent in new.estimates {
      if not known.has(sent.cause) { fail unknown_cause("estimates[{at}].cause") }
      estimate = sent.likelihood.map(likelihood => Estimate { likelihood, ruling })
      viewer.set_estimate(edit state, sent.cause, estimate)
    }

    http.empty(204)
  })
}

data EstimateView { cause: Text, likelihood: Likelihood, ruling: format.Flat<Ruling> }
data Listing is Json { estimates: List<EstimateView> }

fn list(caller: SignedIn<Text>, request: Request, id: Str) -> Listing {
  database.read(request, state => {
    stored = access.viewer_for(state, caller, id).estimates(state)
    estimates = stored.map((cause, estimate) => EstimateView {
      cause,
      likelihood: estimate.likelihood,
      ruling: format.Flat { value: estimate.ruling },
    })

    Listing { estimates }
  })
}
