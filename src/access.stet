// Who may do what. Handlers don't test the caller themselves.
import error
import server/http { SignedIn }
import ./state { State }

pub const curator_role = 1
pub const admin_role = 2

// Runs the consortium: adds labs, and says who works where. An admin may also do all that a lab's
// staff or a curator may.
pub type Admin = http.Staff<Text>

fn manages(state: State, caller: SignedIn<Text>, lab: Str) -> Bool {
  state.labs.has(lab) and (caller.role >= admin_role or state.staff.has((lab, caller.id)))
}

// To anyone else, the lab doesn't exist.
pub fn permit_managing(state: State, caller: SignedIn<Text>, lab: Str) {
  if not manages(state, caller, lab) { fail error.not_found() }
}

pub fn sees_lab(state: State, caller: SignedIn<Text>, lab: Str) -> Bool {
  caller.role >= curator_role or manages(state, caller, lab)
}
