// The routes for laboratories.
import error
import json { Json }
import server/http { Created, Reply, Request, Response, SignedIn }
import server/private_rows { Private }
import server/saved_state { Tx }
import server/verbs { Verbs }
import ./access
import ./accounts
import ./paging
import ./setup { Name }
import ./state { database, Lab, Role }

pub fn add_routes(edit router: http.Router<Text>) {
  router.write("POST /labs", create)
  router.read("GET /labs", list)
  router.read("GET /labs/:lab/staff", list_staff)
  router.write("PUT /labs/:lab/staff/:name", appoint)
  router.write("DELETE /labs/:lab/staff/:name", dismiss)
}

data NewLab is Json { name: Name }
data LabView is Json { id: Text, name: Text, role: Role }
data LabsView is Json { labs: List<LabView>, next: Text? }

fn create(caller: SignedIn<Text>, request: Request, new: NewLab) -> Response {
  database.write(request, caller, (state, tx) => {
    id = tx.new_id()
    state.labs.insert(id, Private(id, Lab { name: new.name, founder: tx.user_id }))
    state.staff.insert((id, tx.user_id), :manager)
    Created(LabView { id, name: new.name, role: :manager }).respond()
  })
}

fn list(caller: SignedIn<Text>, request: Request, wanted: paging.Wanted) -> LabsView {
  database.read(request, state => {
    posts = state.staff.all_with_key(it => it.member, caller.id)
    page = posts.page(wanted.from, wanted.limit, ((id, _), _) => id)
    labs = page.items.map(id => {
      viewer = access.viewer_for(state, caller, id)
      LabView { id, name: viewer.open(state.labs.get(id)).name, role: viewer.role }
    })

    LabsView { labs, next: page.next }
  })
}

data Colleague { name: Text, role: Role }
data StaffView is Json { staff: List<Colleague> }

fn list_staff(caller: SignedIn<Text>, request: Request, lab: Str) -> StaffView {
  roles = database.read(request, state => {
    _ = access.viewer_for(state, caller, lab)
    state.staff.all().under(lab).to_list()
  })

  members = database.members()
  staff = roles.map((((_, id), role)) => Colleague { name: accounts.name_of(members, id), role })
  StaffView { staff }
}

data Appointment is Json { role: Role }

fn appoint(
  caller: SignedIn<Text>,
  request: Request,
  lab: Str,
  name: Str,
  appointment: Appointment,
) -> Response {
  database.write(request, caller, (state, tx) => {
    access.writer_for(state, tx, lab).require_manager()
    state.staff.put((lab, other_member(tx, name)), appointment.role)
    http.empty(204)
  })
}

fn dismiss(caller: SignedIn<Text>, request: Request, lab: Str, name: Str) -> Response {
  database.write(request, caller, (state, tx) => {
    access.writer_for(state, tx, lab).require_manager()
    member = other_member(tx, name)
    if state.role(lab, member) is none { fail error.not_found() }
    state.staff.remove((lab, member))
    tx.withhold_stored_responses(member)
    http.empty(204)
  })
}

// Managers can't change their own role, so a laboratory always keeps one.
fn other_member(tx: Tx, name: Str) -> Text {
  id = error.found(tx.members.by_name(name)).id
  if id == tx.user_id {
    fail error.conflict("You can't change your own role.", code: "own_role")
  }

  id
}
