// The keys that pipelines sign in with. A key belongs to its lab, and not to whoever made it.
import error
import json { Json }
import client/new_token { NewToken }
import server/account
import server/api_keys
import server/auth
import server/http { Request, Response, SignedIn }
import server/members { Members }
import server/saved_state { Tx }
import server/verbs { Verbs }
import ./access
import ./state { database, State }

pub fn add_routes(edit router: http.Router<Text>) {
  router.with(members.slow, group => group.write("POST /labs/:lab/keys", create))
  router.read("GET /labs/:lab/keys", list)
  router.write("DELETE /labs/:lab/keys/:key", revoke)
}

// To rotate a key, send its id as `replaces`, which ends it. A key outlasts the session that makes
// it, so this always takes the member's password.
data NewKey is Json { label: Text, password: account.Password, replaces: Text? = none }
data KeyList is Json { items: List<api_keys.Key> }

fn create(caller: SignedIn<Text>, request: Request, lab: Str, new: NewKey) -> Response {
  // This is checked first too, so that a stranger gets 404 whatever their password.
  database.read(request, state => access.permit_managing(state, caller, lab))
  members.confirm_password(request, caller, new.password, database)

  secret = auth.new_prefixed_token("lab_")
  response = database.write(request, caller, (state, tx) => {
    access.permit_managing(state, caller, lab)
    key = match new.replaces {
      none => api_keys.add(edit tx, caller, new.label, secret, :team(lab))
      some(old_key) => rotate(edit state, edit tx, caller, new.label, secret, lab, old_key)
    }

    replaced = new.replaces else "none"
    tx.log_after_commit("{caller.id} made key {key.id} for lab {lab}, replacing {replaced}")
    http.json_of(201, key)
  })

  response.with_token("key", secret)
}

// Adds a key in place of `old_key`, which can be replaced only once.
fn rotate(
  edit state: State,
  edit tx: Tx,
  caller: SignedIn<Text>,
  label: Str,
  secret: NewToken,
  lab: Str,
  old_key: Str,
) -> api_keys.Key {
  // The library's other refusals, such as of a bad label, come before this one. But it gives 404
  // for a replaced key that has left its list, and lets a key's last replacer name it again.
  is_stale = was_replaced(state, tx.members, lab, old_key)
  replaces = auth.Replaces { id: old_key }
  key = api_keys.add(edit tx, caller, label, secret, :team(lab), replaces: replaces) catch e {
    fail if is_stale and e.status == 404 { already_replaced() } else { e }
  }

  if is_stale { fail already_replaced() }

  state.replaced_keys.insert((lab, old_key), ())
  key
}

// The library's list is the only record of the keys that were replaced before `replaced_keys` was
// kept. Revoking a key takes it off the list, so one that's listed as `revoked` was replaced.
fn was_replaced(state: State, accounts: Members, lab: Str, key: Str) -> Bool {
  state.replaced_keys.has((lab, key))
    or api_keys.list(accounts, :team(lab)).any(listed => listed.revoked and listed.id == key)
}

fn already_replaced() -> error.Error {
  error.conflict(
    "that key has been replaced, so name the one that followed it",
    code: "already_replaced",
  )
}

fn list(caller: SignedIn<Text>, request: Request, lab: Str) -> KeyList {
  database.read(request, state => access.permit_managing(state, caller, lab))
  KeyList { items: api_keys.list(database.members(), :team(lab)) }
}

fn revoke(caller: SignedIn<Text>, request: Request, lab: Str, key: Str) -> Response {
  database.write(request, caller, (state, tx) => {
    access.permit_managing(state, caller, lab)
    api_keys.revoke(edit tx, :team(lab), key)
    tx.log_after_commit("{caller.id} revoked key {key} of lab {lab}")
    http.empty(204)
  })
}
