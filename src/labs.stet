// The consortium's member labs, and who works at each.
import error
import json { Json }
import server/http { Created, Reply, Request, Response, SignedIn }
import server/verbs { Verbs }
import ./access { Admin }
import ./paging { Page, Wanted }
import ./state { database, Lab, LabName, Post }

pub fn add_routes(edit router: http.Router<Text>) {
  router.write("POST /labs", create)
  router.with(access.people_and_pipelines, group => group.read("GET /labs", list))
  router.read("GET /labs/:lab/staff", list_staff)
  router.write("PUT /labs/:lab/staff/:member", add_staff)
  router.write("DELETE /labs/:lab/staff/:member", remove_staff)
}

data NewLab is Json { name: LabName }
data LabView is Json { id: Text, name: Text }
data StaffView is Json { id: Text, name: Text, since: Moment }

fn create(admin: Admin, request: Request, new: NewLab) -> Response {
  database.write(request, admin, (state, tx) => {
    id = tx.new_id()
    state.labs.insert(id, Lab { name: new.name })
    Created(LabView { id, name: new.name }).respond()
  })
}

fn list(caller: SignedIn<Text>, request: Request, wanted: Wanted) -> Page<LabView> {
  viewer = access.viewer_for(caller)
  database.read(request, state => {
    paging.reply(state.labs.all().page(wanted.from, wanted.limit, (id, lab) => {
      if viewer.sees_lab(state, id) { LabView { id, name: lab.name } } else { none }
    }))
  })
}

fn list_staff(
  caller: SignedIn<Text>,
  request: Request,
  lab: Str,
  wanted: Wanted,
) -> Page<StaffView> {
  accounts = database.members()
  database.read(request, state => {
    access.permit_managing(state, caller, lab)
    paging.reply(state.staff.all().under(lab).page(wanted.from, wanted.limit, ((_, id), post) => {
      account = try accounts.get(id)  // A post outlasts its deleted account for a moment.
      StaffView { id, name: account.name, since: post.since }
    }))
  })
}

fn add_staff(admin: Admin, request: Request, lab: Str, member: Str) -> Response {
  database.write(request, admin, (state, tx) => {
    if not state.labs.has(lab) or tx.members.get(member) is none { fail error.not_found() }
    if not state.staff.has((lab, member)) {
      state.staff.insert((lab, member), Post { since: tx.now })
      tx.log_after_commit("{admin.id} added member {member} to lab {lab}")
    }

    http.empty(204)
  })
}

fn remove_staff(admin: Admin, request: Request, lab: Str, member: Str) -> Response {
  database.write(request, admin, (state, tx) => {
    if not state.staff.has((lab, member)) { fail error.not_found() }
    state.staff.remove((lab, member))
    tx.withhold_stored_responses(member)
    tx.log_after_commit("{admin.id} removed member {member} from lab {lab}")
    http.empty(204)
  })
}
