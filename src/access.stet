// Who may do what. Handlers don't test the caller themselves.
import error
import server/api_keys
import server/http { SignedIn }
import server/verbs
import ./state { database, State, Upload }

part access_claims

pub const curator_role = 1
pub const admin_role = 2

// Runs the consortium: adds labs, and says who works where. An admin may also do all that a lab's
// staff or a curator may.
pub type Admin = http.Staff<Text>

// Browses every lab's accepted releases.
pub type Curator = verbs.HasRole<Text, curator_role>

fn manages(state: State, caller: SignedIn<Text>, lab: Str) -> Bool {
  state.labs.has(lab) and (caller.role >= admin_role or state.staff.has((lab, caller.id)))
}

// To anyone else, the lab doesn't exist.
pub fn permit_managing(state: State, caller: SignedIn<Text>, lab: Str) {
  if not manages(state, caller, lab) { fail error.not_found() }
}

// A pipeline's key works only on the routes under one of these two.
pub const people_and_pipelines = http.Options { caller_kinds: ["_", "team_key"] }

pub const pipelines_only = http.Options { caller_kinds: ["team_key"] }

// The lab whose pipeline is calling.
pub fn sending_lab(caller: SignedIn<Text>) -> Text {
  api_keys.team_of(database.members(), caller) else fail error.new(401, code: "bad_key")
}

// Who is reading: a member, or a lab's pipeline.
pub check Viewer { caller: SignedIn<Text>, key_lab: Text? }

pub fn viewer_for(caller: SignedIn<Text>) -> Viewer {
  Viewer { caller, key_lab: api_keys.team_of(database.members(), caller) }
}

pub fn Viewer.sees_lab(self, state: State, lab: Str) -> Bool {
  @key_lab == lab or @caller.role >= curator_role or manages(state, @caller, lab)
}

// Uploads and their reports are the lab's own business, so a curator doesn't see them.
pub fn Viewer.permit_uploads(self, state: State, lab: Str) {
  if @key_lab != lab { permit_managing(state, @caller, lab) }
}

pub fn Viewer.upload(self, state: State, id: Str) -> Upload {
  found = error.found(state.uploads.get(id))
  @permit_uploads(state, found.lab)
  found
}
