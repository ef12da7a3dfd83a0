// Opening an investigation, and choosing its team.
import error
import json { Json }
import server/http { Created, Reply, Request, Response, SignedIn }
import server/private_rows { Private }
import server/verbs { Verbs }
import ../access
import ../state { database, Investigation, Role, Seat }
import ../words { Title }
import ./paging { PageSize }

pub fn add_routes(edit router: http.Router<Text>) {
  router.write("POST /investigations", open)
  router.read("GET /investigations", list)
  router.read("GET /investigations/:id", show)
  router.write("POST /investigations/:id/team", appoint)
  router.write("DELETE /investigations/:id/team/:member_id", dismiss)
}

data NewInvestigation is Json { title: Title }
data Summary is Json { id: Text, title: Text }

fn open(caller: SignedIn<Text>, request: Request, new: NewInvestigation) -> Response {
  database.write(request, caller, (state, tx) => {
    id = tx.new_id()
    founder = tx.members.get(tx.user_id) else panic("a signed-in caller is a member")
    investigation = Investigation { title: new.title, founder_id: tx.user_id }
    state.investigations.insert(id, Private(id, investigation))
    state.seats.insert((id, tx.user_id), Seat { name: founder.name, role: :board })
    Created(Summary { id, title: new.title }).respond()
  })
}

data Wanted is http.Query { from: Text = "", limit: PageSize = 50 }
data Listing is Json { investigations: List<Summary>, next: Text? }

fn list(caller: SignedIn<Text>, request: Request, wanted: Wanted) -> Listing {
  database.read(request, state => {
    seats = state.seats.all_with_key(it => it.member, caller.id)
    page = seats.page(wanted.from, wanted.limit, ((id, _), _) => {
      viewer = access.viewer_for(state, caller, id)
      Summary { id, title: viewer.read(state.investigations.get(id)).title }
    })

    Listing { investigations: page.items, next: page.next }
  })
}

data Teammate is Json { id: Text, name: Text, role: Role }
data Details is Json { id: Text, title: Text, team: List<Teammate> }

fn show(caller: SignedIn<Text>, request: Request, id: Str) -> Details {
  database.read(request, state => {
    viewer = access.viewer_for(state, caller, id)
    seats = state.seats.all().under(id).to_list()
    team = seats.map(((key, seat)) => Teammate { id: key.1, name: seat.name, role: seat.role })
    Details { id, title: viewer.read(state.investigations.get(id)).title, team }
  })
}

data Appointment is Json { name: Text, role: Role }

// Adds a member to the team, or changes their role.
fn appoint(
  caller: SignedIn<Text>,
  request: Request,
  id: Str,
  appointment: Appointment,
) -> Response {
  database.write(request, caller, (state, tx) => {
    _ = access.board_member_for(state, tx, id)
    member = error.check_field("name", tx.members.any_by_name(appointment.name), "has no account")
    state.seats.put((id, member.id), Seat { name: member.name, role: appointment.role })
    http.json_of(200, Teammate { id: member.id, name: member.name, role: appointment.role })
  })
}

fn dismiss(caller: SignedIn<Text>, request: Request, id: Str, member_id: Str) -> Response {
  database.write(request, caller, (state, tx) => {
    _ = access.board_member_for(state, tx, id)
    _ = error.found(state.seats.get((id, member_id)))
    state.seats.remove((id, member_id))
    tx.withhold_stored_responses(member_id)
    http.empty(204)
  })
}
