// Drawing the fault tree.
import json { Json }
import server/http { Request, Response, SignedIn }
import server/private_rows { Private }
import server/verbs { Verbs }
import ../access
import ../core/tree { DrawnNode, Tree }
import ../state { database }

pub fn add_routes(edit router: http.Router<Text>) {
  router.read("GET /investigations/:id/tree", show)
  router.with(http.Options { max_body: 2 << 20 }, group => {
    group.write("PUT /investigations/:id/tree", draw)
  })
}

data Drawing is Json { nodes: List<DrawnNode> }

fn show(caller: SignedIn<Text>, request: Request, id: Str) -> Drawing {
  database.read(request, state => {
    viewer = access.viewer_for(state, caller, id)
    Drawing { nodes: viewer.read(state.trees.get(id)).drawing() }
  })
}

fn draw(caller: SignedIn<Text>, request: Request, id: Str, drawing: Drawing) -> Response {
  tree = request.compute(() => Tree(drawing.nodes))
  database.write(request, caller, (state, tx) => {
    _ = access.board_member_for(state, tx, id)
    state.trees.put(id, Private(id, tree))
    http.empty(204)
  })
}
