// Drawing the fault tree, and showing it.
import error
import json { Json }
import server/http { Request, Response, SignedIn }
import server/private_rows { Private }
import server/verbs { Verbs }
import ../access { Viewer }
import ../core/tree { DrawnNode, Tree }
import ../state { database, State }

pub fn add_routes(edit router: http.Router<Text>) {
  router.read("GET /investigations/:id/tree", show)

  // Finding the explanations of the largest tree takes about half a second.
  router.with(http.Options { max_body: 2 << 20, cpu: 5s }, group => {
    group.write("PUT /investigations/:id/tree", draw)
  })
}

data ShownTree is Json { nodes: List<DrawnNode>, version: Text }

fn show(caller: SignedIn<Text>, request: Request, id: Str) -> ShownTree {
  database.read(request, state => {
    tree = access.viewer_for(state, caller, id).tree(state)
    ShownTree { nodes: tree.drawing(), version: tree.version() }
  })
}

// `version` is that of the tree that the nodes were copied from, if the sender wants it checked.
data Drawing is Json { nodes: List<DrawnNode>, version: Text? }

// Carries what `Tree.new` guarantees into the change that saves the tree.
type SoundTree { tree: Tree }
  claim @tree.is_sound()

fn SoundTree.save(self, edit state: State, id: Str) { state.trees.put(id, Private(id, @tree)) }

fn draw(caller: SignedIn<Text>, request: Request, id: Str, drawing: Drawing) -> Response {
  // A redrawing that names a version never replaces a tree that has another.
  claim before SoundTree.save(_, state, saved_id) {
    if drawing.version is some(version) {
      state.trees.row(saved_id)?.read(private_rows.read_as(saved_id)) is some(replaced)
        and replaced.version() == version
    }
  }

  drawn = request.compute(() => SoundTree { tree: Tree(drawing.nodes) })
  database.write(request, caller, (state, tx) => {
    viewer = access.board_member_for(state, tx, id)
    if drawing.version is some(version) { check_version(state, viewer, id, version) }
    causes = drawn.tree.cause_positions()
    check_tested_causes_stay(state, viewer, causes)
    drop_other_estimates(edit state, viewer, causes)
    drawn.save(edit state, id)
    http.empty(204)
  })
}

fn check_version(state: State, viewer: Viewer, id: Str, version: Str) {
  if not state.trees.has(id) or viewer.tree(state).version() != version {
    fail error.conflict("That isn't the tree's present version.", code: "tree_changed")
  }
}

// Findings go by their causes' names, so they would be lost with the cause.
fn check_tested_causes_stay(state: State, viewer: Viewer, kept: Map<Text, Size>) {
  if not viewer.jobs(state).all(job => job.plan.causes.all(cause => kept.has(cause))) {
    fail error.conflict(
      "Each cause that a test bears on has to stay a cause.",
      code: "cause_in_use",
    )
  }
}

fn drop_other_estimates(edit state: State, viewer: Viewer, kept: Map<Text, Size>) {
  for cause in viewer.estimates(state).keys() {
    if not kept.has(cause) { viewer.set_estimate(edit state, cause, none) }
  }
}
