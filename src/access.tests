// These find each route by themselves, including any that's added later.
import server/access_test { Customer }
import server/request_search
import server/scenarios { checkpoint, fill_in_path, served_routes, wait }
import ./samples { faulty_file, sound_file }
import ./scenes { add_curator, add_lab, log_in, rename, sign_up, with_server }

with scenarios

// A customer is a lab. Admins and curators serve them all.
fn set_up_lab(name: Str) -> Customer {
  (admin, lab) = (log_in("admin"), add_lab(name))
  (pipeline, old_pipeline) = (lab.new_key(), lab.new_key())
  accepted = pipeline.submit("{name}-0", sound_file("{name}-gene")).text_at("id")
  _ = rename(lab.staff.client, accepted, "{name}-1")
  _ = pipeline.submit("{name}-2", faulty_file())

  leaver = sign_up("{name}-leaver")
  post = "/labs/{lab.id}/staff/{leaver.id}"
  _ = admin.put(post, "")

  (staff, curator) = (lab.staff.client, add_curator("{name}-curator").client)
  Customer {
    people: [staff, pipeline.client],
    staff: [admin, curator],
    staff_only: [
      "POST /labs",
      "PUT DELETE /labs/:lab/staff/:member",
      "/curators/*",
      "/releases/*",
      "/genes",
    ],
    // These also refuse any route that's added later, until it's listed here.
    refused: [
      (curator, "/* except /join /login /logout /me /healthz /labs /releases/* /genes"),
      (curator, "POST /labs"),
      (pipeline.client, "/* except /join /login /healthz /labs /labs/:lab/uploads /uploads/*"),
      (pipeline.client, "PATCH /uploads/:upload"),
    ],
    leavers: [
      (leaver.client, admin.new_request("DELETE", post, "")),
      (
        old_pipeline.client,
        staff.new_request("DELETE", "/labs/{lab.id}/keys/{old_pipeline.key_id}", ""),
      ),
    ],
  }
}

test "each route keeps labs and roles apart" {
  set_time_limit(5m)
  access_test.run(with_server, name => Customer { ..set_up_lab(name), leavers: [] })
}

test "staff who've left, and keys that were revoked, keep nothing" {
  set_time_limit(5m)

  // An admin may make anyone a curator, even someone who then leaves their lab, and that would
  // look like a leak. The test above tries that route.
  access_test.run(with_server, name => Customer { ..set_up_lab(name), refused: [] }, [
    :untested("PUT /curators/:member"),
  ])
}

test "no sequence of requests breaks a rule, panics or gets a 500" (seed: request_search.Seed) {
  request_search.run(with_server, seed, set_up_lab)
}

test "no key, token or password that's sent in a path reaches the log" {
  with_server(() => {
    (admin, lab) = (log_in("admin"), add_lab("ann"))
    login = scenarios.anonymous().post("/login", "name=ann&password=ann+password", :form)
    secrets: List<Text> = [lab.new_key().secret, login.text_at("token"), "correct-horse-battery"]

    since = checkpoint()
    for (method, pattern) in served_routes().filter(((_, pattern)) => pattern.contains(":")) {
      for path in fill_in_path(pattern, secrets + [lab.id]) {
        for client in [admin, lab.staff.client] { _ = client.call(method, path, "") }
      }
    }

    wait(1m)
    expect secrets.filter(secret => since.was_logged(secret)) == []
  })
}

// After a restore from a backup, an operator redoes these from the log.
test "each loss of access is logged with its ids" {
  with_server(() => {
    (admin, lab, cy) = (log_in("admin"), add_lab("ann"), add_curator("cy"))
    (first, since) = (lab.new_key(), checkpoint())
    second = lab.new_key(replaces: first.key_id)
    _ = admin.delete("/labs/{lab.id}/keys/{second.key_id}")
    _ = admin.delete("/labs/{lab.id}/staff/{lab.staff.id}")
    _ = admin.delete("/curators/{cy.id}")

    log = since.log_lines().join("\n").replace(`"`, "")
    expect log.contains("for lab {lab.id}, replacing {first.key_id}")
    expect log.contains("revoked key {second.key_id} of lab {lab.id}")
    expect log.contains("removed member {lab.staff.id} from lab {lab.id}")
    expect log.contains("gave member {cy.id} role 0")
  })
}
