// Each test plays a scene with a secret and without it. Outsiders then call every route, and have
// to be sent the same bytes in both.
import server/scenarios { TestClient, anonymous }
import server/two_worlds
import ./samples { faulty_file, sound_file, two_batch_file }
import ./scenes { add_curator, add_lab, log_in, rename, sign_up, with_server }

with scenarios

// With one item on a page, `next` would show a hidden row that comes after it.
const short_pages: List<Text> = [
  "/labs?limit=1",
  "/releases?limit=1",
  "/genes?name=Adh&limit=1",
  "/genes?name=g1&limit=1",
]

test "a rejected upload is hidden from curators and other labs, and an accepted one from other labs" {
  set_time_limit(5m)
  is_sound = each(false, true)
  two_worlds.run(with_server, worlds => {
    (key, other, cy) = (add_lab("ann").new_key(), add_lab("bo"), add_curator("cy").client)
    other_key = other.new_key()
    _ = other_key.submit("v1", faulty_file())
    _ = rename(other.staff.client, other_key.submit("v1", sound_file()).text_at("id"), "v1")

    var outsiders: List<TestClient> = [other.staff.client, other_key.client, anonymous()]
    if not is_sound { outsiders.push(cy) }
    file = if is_sound { sound_file() } else { faulty_file() }
    _ = worlds.secretly(owner: key.client, outsiders, () => key.submit("v1", file))

    _ = other_key.upload("v1", file)
    worlds.also_get(short_pages)
  })
}

// An upload takes a few milliseconds longer or shorter for the files that came before it, and its
// id shows the time. So where one follows the secret, both worlds have a secret of the same size.

test "a lab can't tell what another sent by sending the same" {
  set_time_limit(5m)
  two_worlds.run(with_server, worlds => {
    (key, other_key) = (add_lab("ann").new_key(), add_lab("bo").new_key())
    _ = worlds.secretly_either(
      owner: key.client,
      outsiders: [other_key.client],
      () => key.submit("v1", sound_file("g1")),
      () => key.submit("v2", sound_file("g2")),
    )

    _ = other_key.submit("v1", sound_file("g1"))
  })
}

test "no lab can tell what another has renamed a release to, by asking for the same name" {
  set_time_limit(5m)
  two_worlds.run(with_server, worlds => {
    (lab, other) = (add_lab("ann"), add_lab("bo"))
    (key, other_key) = (lab.new_key(), other.new_key())
    id = key.submit("v1", sound_file()).text_at("id")
    other_id = other_key.submit("v1", sound_file()).text_at("id")
    _ = worlds.secretly_either(
      owner: lab.staff.client,
      outsiders: [other.staff.client, other_key.client],
      () => rename(lab.staff.client, id, "v2"),
      () => rename(lab.staff.client, id, "v3"),
    )

    for upload in [id, other_id] { _ = rename(other.staff.client, upload, "v2") }
    _ = other_key.upload("v2", sound_file())
  })
}

test "no curator can tell that a release is half imported" {
  set_time_limit(5m)
  two_worlds.run(with_server, worlds => {
    (key, cy) = (add_lab("ann").new_key(), add_curator("cy").client)
    _ = key.submit("v0", sound_file())
    _ = worlds.secretly(owner: key.client, outsiders: [cy], () => key.import_half(two_batch_file()))
    worlds.also_get(short_pages)
  })
}

test "a search's last page doesn't show that a half-imported gene comes after it" {
  set_time_limit(5m)
  two_worlds.run(with_server, worlds => {
    (key, other_key) = (add_lab("ann").new_key(), add_lab("bo").new_key())
    _ = worlds.secretly_either(
      owner: key.client,
      outsiders: [add_curator("cy").client],
      () => key.import_half(two_batch_file()),
      () => key.import_half(two_batch_file().replace("g1", "h1")),
    )

    _ = other_key.submit("v1", sound_file("g1"))
    worlds.also_get(short_pages)
  })
}

test "no lab can tell that another has joined" {
  set_time_limit(5m)
  two_worlds.run(with_server, worlds => {
    (lab, admin) = (add_lab("ann"), log_in("admin"))
    key = lab.new_key()
    _ = key.submit("v1", sound_file())
    _ = worlds.secretly(
      owner: admin,
      outsiders: [lab.staff.client, key.client, sign_up("newcomer").client],
      () => admin.post("/labs", `{"name":"Sanger"}`),
    )

    _ = key.upload("v1", sound_file())
    worlds.also_get(short_pages)
  })
}
