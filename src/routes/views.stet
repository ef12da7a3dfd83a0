// How a job is shown to the team.
import format
import json { Json }
import server/http
import ../access { Viewer }
import ../core/evidence { Finding }
import ../core/job { Job, Precedence }
import ../core/queue { Queue, Status }
import ../state { State }
import ../words { Name }

pub data TestSummary { name: Name, title: Text, cost: Int, status: Status, held_by: Text? }
pub TestSummary is Json

pub fn summary(queue: Queue, at: Size) -> TestSummary {
  job = queue.jobs[at]
  TestSummary {
    name: job.name,
    title: job.plan.title,
    cost: job.plan.cost,
    status: queue.status(at),
    held_by: if job.progress is :claimed(holder) { holder.name } else { none },
  }
}

pub data ResultView { by: Text, at: Moment, written_off_from: Text?, findings: List<Finding> }

pub data TestDetails {
  summary: format.Flat<TestSummary>,
  why: Text,
  held_since: Moment?,
  causes: List<Name>,
  open_causes: List<Name>,
  needs_intact: List<Name>,
  destroys: List<Name>,
  withheld_for: List<Name>,
  precedences: List<Precedence>,
  result: ResultView?,
}

pub TestDetails is Json

pub fn details(queue: Queue, at: Size) -> TestDetails {
  // Whoever holds a job is told of each needed job that it would spoil, and of no other.
  claim if queue.jobs[at].progress is :claimed(_) {
    every name: Name {
      result.withheld_for.has(name)
        == any other, victim in queue.jobs { victim.name == name and queue.would_spoil(at, other) }
    }
  }

  job = queue.jobs[at]
  status = queue.status(at)
  TestDetails {
    summary: format.Flat { value: summary(queue, at) },
    why: status.meaning,
    held_since: if job.progress is :claimed(holder) { holder.since } else { none },
    causes: job.plan.causes,
    open_causes: queue.open_causes_of(job),
    needs_intact: job.plan.needs_intact,
    destroys: job.plan.destroys,
    withheld_for: if status is :withheld or job.progress is :claimed(_) {
      queue.blockers[at].list().map(other => queue.jobs[other].name)
    } else {
      []
    },
    precedences: job.precedences,
    result: if job.progress is :reported(reported) {
      ResultView {
        by: reported.by.name,
        at: reported.at,
        written_off_from: reported.written_off_from?.name,
        findings: reported.findings,
      }
    } else {
      none
    },
  }
}

// Saves a job, and responds with it as it then stands.
pub fn save_and_show(edit state: State, viewer: Viewer, job: Job) -> http.Response {
  claim viewer.has_saved(old state, state, job)

  viewer.save(edit state, job)
  queue = viewer.inquiry(state).queue
  http.json_of(200, details(queue, queue.position_of(job.name)))
}
