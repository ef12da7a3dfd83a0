// The board's report on where an investigation stands.
import server/http { Request, Response, SignedIn }
import server/verbs { Verbs }
import ../access
import ../core/report { Report }
import ../state { database }
import ./paging { PageSize }

pub fn add_routes(edit router: http.Router<Text>) {
  router.read("GET /investigations/:id/report", show)
}

data Wanted is http.Query { offset: Size = 0, limit: PageSize = 200 }

fn show(caller: SignedIn<Text>, request: Request, id: Str, wanted: Wanted) -> Response {
  database.read(request, state => {
    viewer = access.viewer_for(state, caller, id)
    report = Report(viewer.inquiry(state), viewer.estimates(state), wanted.offset, wanted.limit)

    // The largest report takes more time to encode than a request may use outside a read.
    http.json_of(200, report)
  })
}
