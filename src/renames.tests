// Renaming a release, as its lab, its pipeline and a curator see it.
import gzip
import tasks
import server/scenarios { checkpoint, power_loss, Reply, start, wait }
import ./samples { faulty_file, sound_file, three_line_file, two_batch_file }
import ./scenes {
  add_curator, add_lab, finds_upload, is_conflict, is_retry_of, log_in, Pipeline, rename, sign_up,
  TestLab, with_server,
}

with scenarios

// A lab whose pipeline has had a file accepted as nightly-0105.
data Fly { lab: TestLab, key: Pipeline, id: Text }

fn fly_lab(file: [u8] = sound_file()) -> Fly {
  lab = add_lab("fly")
  key = lab.new_key()
  accepted = key.submit("nightly-0105", file)
  expect accepted.text_at("status") == "accepted"
  Fly { lab, key, id: accepted.text_at("id") }
}

fn Fly.rename_to(self, release: Str) -> Reply { rename(@lab.staff.client, @id, release) }
fn Fly.shown(self) -> Reply { @key.client.get("/uploads/{@id}") }

test "the new name shows everywhere and nothing else changes, even after a power loss" {
  (file, ending) =
    each((sound_file().into_bytes(), "gff3"), (gzip.compress(sound_file()), "gff3.gz"))
  with_server(() => {
    (fly, cy) = (fly_lab(file), add_curator("cy").client)
    views = [
      (fly.key.client, "/uploads/{fly.id}"),
      (fly.key.client, "/labs/{fly.lab.id}/uploads"),
      (cy, "/releases/{fly.id}"),
      (cy, "/releases"),
      (cy, "/genes?name=Adh"),
      (cy, "/releases/{fly.id}/genes"),
      (cy, "/releases/{fly.id}/genes/g1"),
    ]

    expected = views.map(((client, path)) => client.get(path).body.replace("nightly-0105", "r6.2"))
    expect expected[..5].all(body => body.count(`"r6.2"`) == 1)
    renamed = fly.rename_to("r6.2")
    expect renamed.status() == 200 and renamed.body == expected[0]

    for _ in 0..2 {
      expect views.map(((client, path)) => client.get(path).body) == expected
      original = cy.get("/releases/{fly.id}/file")
      expect original.bytes() == file
      expect original.header("content-disposition").contains("\"r6.2.{ending}\"")
      power_loss()
      start([])
    }
  })
}

test "a rename takes the new name, frees the old one, and keeps the release's place" {
  with_server(() => {
    (fly, cy) = (fly_lab(), add_curator("cy").client)
    expect fly.rename_to("r6.2").status() == 200
    expect is_conflict(fly.key.upload("r6.2", sound_file(name: "Ldh")), "release_taken")

    b = fly.key.upload("nightly-0105", sound_file(name: "Ldh"))
    expect b.status() == 202 and fly.key.outcome_of(b).text_at("status") == "accepted"
    expect is_conflict(fly.rename_to("nightly-0105"), "release_taken")
    expect fly.rename_to("r6.3").status() == 200

    expect cy.get("/releases").text_at("items.0.id") == b.text_at("id")
    expect cy.get("/genes?name=g1").text_at("items.0.release.id") == b.text_at("id")
    expect fly.key.client.get("/labs/{fly.lab.id}/uploads").text_at("items.0.id") == b.text_at("id")
  })
}

test "a rejected upload can't be renamed, and neither it nor another lab holds a name" {
  with_server(() => {
    fly = fly_lab()
    rejected = fly.key.submit("r6.2", faulty_file()).text_at("id")
    paths = ["/uploads/{rejected}", "/uploads/{rejected}/report"]
    before = paths.map(path => fly.key.client.get(path).body)
    expect before[0].contains(`"release":"r6.2"`) and before[1].contains("wrong_phase")
    expect add_lab("worm").new_key().submit("r6.2", sound_file(name: "Ldh")).text_at("status")
      == "accepted"

    expect fly.rename_to("r6.2").status() == 200
    expect is_conflict(rename(fly.lab.staff.client, rejected, each("r7", "r6.2")), "not_accepted")
    expect paths.map(path => fly.key.client.get(path).body) == before
    expect finds_upload(fly.key.upload("r6.2", faulty_file()), rejected)
  })
}

test "a waiting upload holds its name until it fails, and can't be renamed either way" {
  with_server(() => {
    fly = fly_lab()
    sent = fly.key.import_half(two_batch_file())
    expect is_conflict(fly.rename_to("v1"), "release_taken")
    expect is_conflict(rename(fly.lab.staff.client, sent.text_at("id"), "r7"), "not_accepted")

    expect fly.key.outcome_of(sent).text_at("status") == "failed"
    expect fly.rename_to("v1").status() == 200
    expect is_conflict(rename(fly.lab.staff.client, sent.text_at("id"), "r7"), "not_accepted")
  })
}

test "the name that it has changes nothing, and a bad one is refused" {
  with_server(() => {
    fly = fly_lab()
    (before, since) = (fly.shown().body, checkpoint())
    same = fly.rename_to("nightly-0105")
    expect same.status() == 200 and same.body == before

    for name in ["r6 2", "", "r".repeat(101), "a/b", "r\"6", "é"] {
      expect fly.rename_to(name).status() == 400
    }

    for body in ["\{}", `{"release":null}`, `{"release":"r6.2","lab":"another"}`] {
      expect fly.lab.staff.client.patch("/uploads/{fly.id}", body).status() == 400
    }

    expect fly.shown().body == before and not since.was_logged("renamed")
    expect fly.rename_to("r".repeat(100)).status() == 200
  })
}

test "a bad name is refused before the upload is looked up" {
  with_server(() => {
    (fly, outsider) = (fly_lab(three_line_file()), sign_up("bo").client)
    for upload in [fly.id, "no-such-id"] {
      expect rename(outsider, upload, "r6 2").status() == 400
      expect rename(outsider, upload, "r6.2").status() == 404
    }
  })
}

test "only the lab's staff and admins rename, and each rename is logged" {
  with_server(() => {
    fly = fly_lab()
    for outsider in [add_curator("cy").client, add_lab("worm").staff.client] {
      refusal = rename(outsider, fly.id, "r6.2")
      expect refusal.status() == 404 and refusal.body == rename(outsider, "no-such-id", "r6.2").body
    }

    expect rename(fly.key.client, fly.id, "r6.2").status() == 401
    expect fly.shown().text_at("release") == "nightly-0105"

    login = scenarios.anonymous().post("/login", "name=admin&password=admin+password", :form)
    (admin, since) = (log_in("admin"), checkpoint())
    expect rename(admin, fly.id, "r6.2").status() == 200
    wait(1s)
    [line] = since.log_lines().filter(it => it.contains(fly.id)) else panic("it isn't one line")
    expect line.replace(`"`, "").contains("{login.text_at("id")} renamed upload {fly.id}")
    expect not since.was_logged("r6.2")  // A key that's pasted by mistake is a valid name.
  })
}

test "of two renames that race for a name, one gets it" {
  with_server(() => {
    fly = fly_lab()
    ids = [fly.id, fly.key.submit("nightly-0106", sound_file(name: "Ldh")).text_at("id")]
    replies = simulate(
      only: [],
      () => tasks.map_index(2, i => rename(fly.lab.staff.client, ids[i], "r6.2")),
    )
    winner = if replies[0].status() == 200 { 0 } else { 1 }
    expect replies[winner].status() == 200 and is_conflict(replies[1 - winner], "release_taken")

    names = ids.map(id => fly.key.client.get("/uploads/{id}").text_at("release"))
    expect names == if winner == 0 { ["r6.2", "nightly-0106"] } else { ["nightly-0105", "r6.2"] }
  })
}

test "of a rename and an upload that race for a name, one gets it" {
  with_server(() => {
    fly = fly_lab()
    (renamed, sent) = simulate(only: [], () => {
      tasks.all(() => fly.rename_to("r6.2"), () => fly.key.upload("r6.2", sound_file(name: "Ldh")))
    })

    expect (renamed.status(), sent.status()) is (200, 409) | (409, 202)
  })
}

test "a retry finds its release after any renames, even once another file has the name" {
  with_server(() => {
    fly = fly_lab()
    for name in ["r6.2", "nightly-0105", "r6.3", "r6.4"] {
      renamed = fly.rename_to(name)
      retry = fly.key.upload("nightly-0105", sound_file())
      expect is_retry_of(retry, renamed)
    }

    b = fly.key.submit("nightly-0105", sound_file(name: "Ldh"))
    power_loss()
    start([])
    expect finds_upload(fly.key.upload("nightly-0105", sound_file()), fly.id)
    expect finds_upload(fly.key.upload("nightly-0105", sound_file(name: "Ldh")), b.text_at("id"))
    expect fly.key.upload_count() == 2
  })
}

test "a release's own file finds it under its new name, and is a retry from then on" {
  with_server(() => {
    fly = fly_lab()
    renamed = fly.rename_to("r6.2")
    for sent in simulate(
      only: [],
      () => tasks.map_index(2, _ => fly.key.upload("r6.2", sound_file())),
    ) {
      expect is_retry_of(sent, renamed)
    }

    renamed_again = fly.rename_to("r6.3")
    power_loss()
    start([])
    retry = fly.key.upload("r6.2", sound_file())
    expect is_retry_of(retry, renamed_again)

    expect fly.key.submit("r6.2", sound_file(name: "Ldh")).text_at("status") == "accepted"
    expect is_retry_of(fly.key.upload("r6.2", sound_file()), renamed_again)
    expect fly.key.upload_count() == 2
    expect scenarios.count_files_containing("ID=g1;Name=Adh") == 1
    expect add_lab("worm").new_key().upload("r6.2", sound_file()).status() == 202
  })
}

test "a past name that a file was never sent as is free for that file too" {
  with_server(() => {
    fly = fly_lab()
    for name in ["r6.2", "r6.3"] { expect fly.rename_to(name).status() == 200 }
    expect fly.key.upload("r6.2", sound_file()).status() == 202
  })
}

test "two releases of one file can swap names, and each retry finds its own" {
  with_server(() => {
    fly = fly_lab()
    twin = fly.key.submit("twin", sound_file()).text_at("id")
    for (id, name) in [(fly.id, "spare"), (twin, "nightly-0105"), (fly.id, "twin")] {
      expect rename(fly.lab.staff.client, id, name).status() == 200
    }

    expect finds_upload(fly.key.upload("nightly-0105", sound_file()), fly.id)
    expect finds_upload(fly.key.upload("twin", sound_file()), twin)
  })
}

test "whatever fails, a retry that races a rename imports nothing, and a rename that got 200 stays" {
  set_time_limit(5m)
  with_server(() => {
    fly = fly_lab()
    (renamed, _) = simulate(() => {
      tasks.all(() => fly.rename_to("r6.2"), () => fly.key.upload("nightly-0105", sound_file()))
    })

    if renamed.end is :status(200) { expect fly.shown().text_at("release") == "r6.2" }
    expect finds_upload(fly.key.upload("nightly-0105", sound_file()), fly.id)
    expect fly.key.upload_count() == 1
  })
}
