// Opening an investigation.
import json { Json }
import server/http { Created, Reply, Request, Response, SignedIn }
import server/private_rows { Private }
import server/verbs { Verbs }
import ../state { database, Investigation }
import ../words { Title }

pub fn add_routes(edit router: http.Router<Text>) { router.write("POST /investigations", open) }

data NewInvestigation is Json { title: Title }
data Summary is Json { id: Text, title: Text }

fn open(caller: SignedIn<Text>, request: Request, new: NewInvestigation) -> Response {
  database.write(request, caller, (state, tx) => {
    id = tx.new_id()
    investigation = Investigation { title: new.title, founder_id: tx.user_id }
    state.investigations.insert(id, Private(id, investigation))
    Created(Summary { id, title: new.title }).respond()
  })
}
