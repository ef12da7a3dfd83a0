// The board's rulings on conflicts, deadlocks and abandoned tests.
import error
import json { Json }
import server/http { Request, Response, SignedIn }
import server/members { Members }
import server/verbs { Verbs }
import ../access
import ../core/job { Job }
import ../state { database }
import ../words { Name, Reason }
import ./views

pub fn add_routes(edit router: http.Router<Text>) {
  router.write("POST /investigations/:id/tests/:name/set-aside", set_aside)
  router.write("POST /investigations/:id/tests/:name/precedence", give_precedence)
  router.write("POST /investigations/:id/tests/:name/write-off", write_off)
}

data SetAside is Json { cause: Name, reason: Reason }

fn set_aside(
  caller: SignedIn<Text>,
  request: Request,
  id: Str,
  name: Str,
  order: SetAside,
) -> Response {
  database.write(request, caller, (state, tx) => {
    viewer = access.board_member_for(state, tx, id)
    var job = viewer.job(state, name)
    job.set_aside(order.cause, viewer.ruling(tx, order.reason))
    views.save_and_show(edit state, viewer, job)
  })
}

data Choice is Json { reason: Reason }

fn give_precedence(
  caller: SignedIn<Text>,
  request: Request,
  id: Str,
  name: Str,
  choice: Choice,
) -> Response {
  database.write(request, caller, (state, tx) => {
    viewer = access.board_member_for(state, tx, id)
    queue = viewer.inquiry(state).queue
    job = queue.give_precedence(queue.position_of(name), viewer.ruling(tx, choice.reason))
    views.save_and_show(edit state, viewer, job)
  })
}

data WriteOff is Json { reason: Reason, holder: Text? }

pub fn write_off(
  caller: SignedIn<Text>,
  request: Request,
  id: Str,
  name: Str,
  order: WriteOff,
) -> Response {
  claim before Job.write_off(_, _, _, reason) { reason == order.reason }

  // A write-off that names a holder never ends someone else's test.
  claim before Job.write_off(job, _, _, _) {
    if order.holder is some(named) {
      any Members.any_by_name(_, sought) returned some(account) {
        sought == named and job.progress is :claimed(holder) and holder.id == account.id
      }
    }
  }

  database.write(request, caller, (state, tx) => {
    viewer = access.board_member_for(state, tx, id)
    var job = viewer.job(state, name)
    holder = job.holder()
    if order.holder is some(named) and tx.members.any_by_name(named)?.id != holder.id {
      fail error.conflict("Someone else holds that test.", code: "other_holder")
    }

    job.write_off(viewer.signature(tx), tx.now, order.reason)
    views.save_and_show(edit state, viewer, job)
  })
}
