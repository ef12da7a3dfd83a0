// The board's rulings on conflicts, deadlocks and abandoned tests.
import json { Json }
import server/http { Request, Response, SignedIn }
import server/verbs { Verbs }
import ../access
import ../core/job { Job }
import ../state { database }
import ../words { Name, Reason }
import ./views

pub fn add_routes(edit router: http.Router<Text>) {
  router.write("POST /investigations/:id/tests/:name/set-aside", set_aside)
  router.write("POST /investigations/:id/tests/:name/precedence", give_precedence)
  router.write("POST /investigations/:id/tests/:name/write-off", write_off)
}

data SetAside is Json { cause: Name, reason: Reason }

fn set_aside(
  caller: SignedIn<Text>,
  request: Request,
  id: Str,
  name: Str,
  order: SetAside,
) -> Response {
  database.write(request, caller, (state, tx) => {
    viewer = access.board_member_for(state, tx, id)
    var job = viewer.job(state, name)
    job.set_aside(order.cause, viewer.ruling(tx, order.reason))
    views.save_and_show(edit state, viewer, job)
  })
}

data Choice is Json { reason: Reason }

fn give_precedence(
  caller: SignedIn<Text>,
  request: Request,
  id: Str,
  name: Str,
  choice: Choice,
) -> Response {
  database.write(request, caller, (state, tx) => {
    viewer = access.board_member_for(state, tx, id)
    queue = viewer.inquiry(state).queue
    job = queue.give_precedence(queue.position_of(name), viewer.ruling(tx, choice.reason))
    views.save_and_show(edit state, viewer, job)
  })
}

data WriteOff is Json { reason: Reason }

fn write_off(
  caller: SignedIn<Text>,
  request: Request,
  id: Str,
  name: Str,
  order: WriteOff,
) -> Response {
  claim before Job.write_off(_, _, _, reason) { reason == order.reason }

  database.write(request, caller, (state, tx) => {
    viewer = access.board_member_for(state, tx, id)
    var job = viewer.job(state, name)
    job.write_off(viewer.as_holder(tx), tx.now, order.reason)
    views.save_and_show(edit state, viewer, job)
  })
}
