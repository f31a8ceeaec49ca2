// The keys that pipelines sign in with. A key belongs to its lab, and not to whoever made it.
import error
import json { Json }
import server/account
import server/api_keys
import server/auth
import server/http { Request, Response, SignedIn }
import server/members
import server/verbs { Verbs }
import ./access
import ./state { database, State }

pub fn add_routes(edit router: http.Router<Text>) {
  router.with(members.slow, group => group.write("POST /labs/:lab/keys", create))
  router.read("GET /labs/:lab/keys", list)
  router.write("DELETE /labs/:lab/keys/:key", revoke)
}

// To rotate a key, send its id as `replaces`, which ends it. A key outlasts the session that makes
// it, so this always takes the member's password.
data NewKey is Json { label: Text, password: account.Password, replaces: Text? = none }
data KeyList is Json { items: List<api_keys.Key> }

fn create(caller: SignedIn<Text>, request: Request, lab: Str, new: NewKey) -> Response {
  // This is checked first too, or the library's refusals would tell a stranger about the lab's
  // keys.
  database.read(request, state => access.permit_managing(state, caller, lab))

  // The library lets a key's last replacer name it again, and then ends whichever key followed it.
  // Its list is the only record of the keys that were replaced before `replaced_keys` was kept.
  is_listed_as_replaced =
    api_keys.list(database.members(), :team(lab)).any(key => key.revoked and key.id == new.replaces)
  api_keys.create(
    request,
    caller,
    new.password,
    new.label,
    database,
    password_grace: 0s,
    rights: :team(lab),
    replaces: new.replaces.map(id => auth.Replaces { id }),
    prefix: "lab_",
    (state, tx, key) => {
      access.permit_managing(state, caller, lab)
      if is_listed_as_replaced or was_replaced(state, lab, new.replaces) { fail already_replaced() }
      if new.replaces is some(id) { state.replaced_keys.insert((lab, id), ()) }

      replaced = new.replaces else "none"
      tx.log_after_commit("{caller.id} made key {key.id} for lab {lab}, replacing {replaced}")
      http.json_of(201, key)
    },
  ) catch e {
    if e.status != 404 { fail e }

    // The library forgets a replaced key when it's revoked, or its place is needed.
    database.read(request, state => {
      access.permit_managing(state, caller, lab)
      if was_replaced(state, lab, new.replaces) { fail already_replaced() }
    })

    fail e
  }
}

fn was_replaced(state: State, lab: Str, key: Text?) -> Bool {
  key is some(id) and state.replaced_keys.has((lab, id))
}

fn already_replaced() -> error.Error {
  error.conflict(
    "that key has been replaced, so name the one that followed it",
    code: "already_replaced",
  )
}

fn list(caller: SignedIn<Text>, request: Request, lab: Str) -> KeyList {
  database.read(request, state => access.permit_managing(state, caller, lab))
  KeyList { items: api_keys.list(database.members(), :team(lab)) }
}

fn revoke(caller: SignedIn<Text>, request: Request, lab: Str, key: Str) -> Response {
  database.write(request, caller, (state, tx) => {
    access.permit_managing(state, caller, lab)
    api_keys.revoke(edit tx, :team(lab), key)
    tx.log_after_commit("{caller.id} revoked key {key} of lab {lab}")
    http.empty(204)
  })
}
