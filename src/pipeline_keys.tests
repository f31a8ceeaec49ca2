import random
import tasks
import server/scenarios { checkpoint, day, Reply, wait }
import ./scenes {
  add_curator, add_lab, ask_for_key, is_conflict, log_in, sign_up, TestLab, with_server,
}

with scenarios

test "a key works for its own lab, after whoever made it has left" {
  with_server(() => {
    (lab, _) = (add_lab("ann"), add_lab("bo"))
    pipeline = lab.new_key().client
    expect log_in("admin").delete("/labs/{lab.id}/staff/{lab.staff.id}").status() == 204
    expect ask_for_key(lab.staff.client, lab.id).status() == 404
    expect lab.staff.client.delete("/me").status() == 204
    wait(day * 60, jumps: 5)

    labs = pipeline.get("/labs")
    expect labs.int_at("items.size") == 1 and labs.text_at("items.0.id") == lab.id
  })
}

test "a key ends when it's replaced or revoked" {
  with_server(() => {
    lab = add_lab("ann")
    first = lab.new_key()
    second = lab.new_key(replaces: first.key_id)
    expect first.client.get("/labs").status() == 401
    expect second.client.get("/labs").status() == 200

    expect lab.staff.client.delete("/labs/{lab.id}/keys/{second.key_id}").status() == 204
    expect second.client.get("/labs").status() == 401
  })
}

test "a key that's sent in place of its id isn't logged" {
  with_server(() => {
    lab = add_lab("ann")
    (key, since) = (lab.new_key(), checkpoint())
    expect lab.staff.client.delete("/labs/{lab.id}/keys/{key.secret}").status() == 404
    expect ask_for_key(lab.staff.client, lab.id, replaces: key.secret).status() == 404
    wait(1m)
    expect key.client.get("/labs").status() == 200 and not since.was_logged(key.secret)
  })
}

test "a lab can go on rotating past its limit of 100 keys" {
  with_server(() => {
    lab = add_lab("ann")
    first = lab.new_key()
    var key = first
    for _ in 0..110 { key = lab.new_key(replaces: key.key_id) }
    expect not lab.staff.client.get("/labs/{lab.id}/keys").contains("\"{first.key_id}\"")
    expect is_conflict(
      ask_for_key(lab.staff.client, lab.id, replaces: first.key_id),
      "already_replaced",
    )
    expect key.client.get("/labs").status() == 200
  })
}

test "only a lab's staff and an admin manage its keys" {
  with_server(() => {
    (lab, other) = (add_lab("ann"), add_lab("bo"))
    key = lab.new_key()
    for stranger in [other.staff.client, add_curator("cy").client] {
      expect ask_for_key(stranger, lab.id).status() == 404
      expect stranger.get("/labs/{lab.id}/keys").status() == 404
      expect stranger.delete("/labs/{lab.id}/keys/{key.key_id}").status() == 404
    }

    expect ask_for_key(other.staff.client, other.id, replaces: key.key_id).status() == 404
    expect ask_for_key(key.client, lab.id).status() == 401
    expect lab.staff.client.post("/labs/{lab.id}/keys", `{"label":"x","password":"a guess"}`)
        .status()
      == 403

    expect ask_for_key(log_in("admin"), lab.id).status() == 201
    expect lab.staff.client.get("/labs/{lab.id}/keys").int_at("items.size") == 2
    expect key.client.get("/labs").status() == 200
  })
}

fn works(secret: Str) -> Bool {
  scenarios.anonymous().with_header("authorization", "Bearer {secret}").get("/labs").status() == 200
}

fn add_colleague(lab: TestLab) -> scenarios.TestClient {
  colleague = sign_up("bo")
  expect log_in("admin").put("/labs/{lab.id}/staff/{colleague.id}", "").status() == 204
  colleague.client
}

test "naming a key that's been replaced changes nothing, whoever asks" {
  with_server(() => {
    lab = add_lab("ann")
    (ann, bo, first) = (lab.staff.client, add_colleague(lab), lab.new_key())
    second = lab.new_key(replaces: first.key_id)
    third = lab.new_key(replaces: second.key_id)
    (listed, since) = (ann.get("/labs/{lab.id}/keys").body, checkpoint())
    for stale in [first, second] {
      for member in [ann, bo] {
        expect is_conflict(ask_for_key(member, lab.id, replaces: stale.key_id), "already_replaced")
      }
    }

    expect ann.get("/labs/{lab.id}/keys").body == listed and not since.was_logged("made key")
    expect works(third.secret)
    expect ask_for_key(ann, lab.id, replaces: third.key_id).status() == 201
    expect third.client.get("/labs").status() == 401
  })
}

test "of one member's requests that race to replace a key, one does" {
  with_server(() => {
    lab = add_lab("ann")
    key = lab.new_key()
    replies = simulate(only: [], () => {
      tasks.map_index(2, _ => ask_for_key(lab.staff.client, lab.id, replaces: key.key_id))
    })

    winner = if replies[0].status() == 201 { 0 } else { 1 }
    expect is_conflict(replies[1 - winner], "already_replaced")
      and works(replies[winner].text_at("key"))
  })
}

type Fate = working | replaced | revoked
data MadeKey { id: Text, secret: Text, fate: Fate = :working }

fn key_in(reply: Reply) -> MadeKey {
  MadeKey { id: reply.text_at("id"), secret: reply.text_at("key") }
}

test "in any history, a key works until it's named, and is replaced at most once" (seed: u32) {
  set_time_limit(2m)
  with_server(() => {
    lab = add_lab("ann")
    members = [lab.staff.client, add_colleague(lab), log_in("admin")]
    var rng = random.new(seed), keys: List<MadeKey> = [key_in(ask_for_key(members[0], lab.id))]
    for _ in 0..20 {
      (member, at) = (members[rng.below(3)], rng.below(keys.size))
      MadeKey { id, fate, .. } = keys[at]
      match rng.below(6) {
        0 => keys.push(key_in(ask_for_key(member, lab.id)))
        1 => {
          _ = member.delete("/labs/{lab.id}/keys/{id}")
          if fate is :working { keys[at].fate = :revoked }
        }
        else => {
          reply = ask_for_key(member, lab.id, replaces: id)
          match fate {
            :working => {
              keys[at].fate = :replaced
              keys.push(key_in(reply))
            }
            :replaced => expect is_conflict(reply, "already_replaced")
            :revoked => expect reply.status() == 404
          }
        }
      }

      for key in keys { expect works(key.secret) == (key.fate is :working) }
    }
  })
}

test "a replaced key is no more to a stranger, or with a wrong password, than any other" {
  with_server(() => {
    (lab, other) = (add_lab("ann"), add_lab("bo"))
    stale = lab.new_key().key_id
    _ = lab.new_key(replaces: stale)
    for id in [lab.id, other.id] {
      expect ask_for_key(other.staff.client, id, replaces: stale).status() == 404
    }

    body = json.object().put("label", "x").put("password", "a guess").put("replaces", stale)
    expect lab.staff.client.post("/labs/{lab.id}/keys", body.finish()).status() == 403
  })
}

test "a bad label or a repeated request is told so, even if it names a replaced key" {
  with_server(() => {
    lab = add_lab("ann")
    (ann, stale) = (lab.staff.client, lab.new_key().key_id)
    repeater = ann.with_header("idempotency-key", "the-first-rotation")
    expect ask_for_key(repeater, lab.id, replaces: stale).status() == 201
    if each(true, false) {
      expect ann.delete("/labs/{lab.id}/keys/{stale}").status() == 204
    }

    expect is_conflict(ask_for_key(repeater, lab.id, replaces: stale), "already_done")
    body = json.object().put("label", "x".repeat(201)).put("password", "ann password")
    refusal = ann.post("/labs/{lab.id}/keys", body.put("replaces", stale).finish())
    expect refusal.text_at("error") == "bad_label"
    expect is_conflict(ask_for_key(ann, lab.id, replaces: stale), "already_replaced")
  })
}

test "after a lost reply, the lab's list shows which key to replace" {
  with_server(() => {
    lab = add_lab("ann")
    first = lab.new_key()
    unseen = lab.new_key(replaces: first.key_id)
    listed = lab.staff.client.get("/labs/{lab.id}/keys")
    expect listed.text_at("items.0.id") == first.key_id
      and listed.json_at("items.0.revoked") == "true"
    expect listed.json_at("items.1.revoked") == "false"
    expect works(lab.new_key(replaces: listed.text_at("items.1.id")).secret)
    expect not works(unseen.secret)
  })
}
