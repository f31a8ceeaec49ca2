import io
import multipart
import tasks
import server/attachments { File }
import server/saved_state { Tx }
import server/scenarios { count_files_containing, day, kill, set_disk_fault, start, wait }
import ./renames { set_name }
import ./samples { faulty_file, sound_file, two_batch_file }
import ./scenes { add_lab, finds_upload, is_conflict, lose_working_copies, Pipeline, with_server }
import ./state { Acceptance, Fingerprint, Rejection, Upload }

with scenarios

test "a retry finds the first upload, even days later with a new key" {
  with_server(() => {
    lab = add_lab("ann")
    old_key = lab.new_key()
    first = old_key.upload("v1", sound_file())
    expect first.status() == 202 and first.int_at("size") == sound_file().size

    kill()
    start([])
    wait(day * 3, jumps: 5)
    new_key = lab.new_key(replaces: old_key.key_id)
    expect old_key.upload("v1", sound_file()).status() == 401
    for key in [new_key, lab.new_key()] {
      retry = key.upload("v1", sound_file())
      expect finds_upload(retry, first.text_at("id"))
    }

    wait(1m)
    expect new_key.upload_count() == 1 and count_files_containing("ID=g1;Name=Adh") == 1
  })
}

test "a release's name is one file's, within one lab" {
  with_server(() => {
    (ann, bo) = (add_lab("ann").new_key(), add_lab("bo").new_key())
    expect ann.upload("v1", sound_file()).status() == 202
    expect is_conflict(ann.upload("v1", sound_file("g2")), "release_taken")
    expect ann.upload("v2", sound_file()).status() == 202
    expect bo.upload("v1", sound_file()).status() == 202
  })
}

test "of uploads that race for a release, one is saved" {
  with_server(() => {
    lab = add_lab("ann")
    keys = [lab.new_key(), lab.new_key()]
    replies = simulate(
      only: [],
      () => tasks.map_index(4, i => keys[i % 2].upload("v1", sound_file("g{i / 2}"))),
    )
    expect replies.map(reply => reply.status()).sorted() == [200, 202, 409, 409]
    expect keys[0].upload_count() == 1
  })
}

test "a request that isn't a whole form with one file saves nothing" {
  with_server(() => {
    key = add_lab("ann").new_key()
    file = sound_file()
    part: multipart.Part = :file("file", "a.gff3", "", file.bytes)
    expect key.upload(each("", "a%2Fb", "v".repeat(101)), file).status() == 400
    expect key.client.post("/uploads?release=v1", file, :text).status() == 415
    expect key.send_form("v1", [:field("file", file)]).status() == 400
    expect key.send_form("v1", [:file("other", "a.gff3", "", file.bytes)]).status() == 400
    expect key.send_form("v1", [part, part]).status() == 413

    form = multipart.encode([part])
    cut_off = key.client.with_header("content-type", form.content_type)
      .call_with_bytes("POST", "/uploads?release=v1", form.body[..form.body.size - 10])
    expect cut_off.status() == 400

    wait(1m)
    expect key.upload_count() == 0 and count_files_containing("ID=g1") == 0
  })
}

test "a key that's revoked during an upload saves nothing" {
  with_server(() => {
    lab = add_lab("ann")
    key = lab.new_key()
    slow = Pipeline { ..key, client: key.client.with_slow_body(10s) }
    (reply, _) = tasks.all(
      () => slow.upload("v1", sound_file()),
      () => {
        wait(5s)
        lab.new_key(replaces: key.key_id)
      },
    )
    expect reply.status() == 401 and lab.new_key().upload_count() == 0
  })
}

fn plain_arrival(release: ReleaseName, file: File) -> Arrival {
  fingerprint = Fingerprint { sha256: file.sha256, text_sha256: file.sha256 }
  Arrival { lab: "lab", release, working_copy: "", file, fingerprint }
}

fn answer(edit state: State, edit tx: Tx, arrival: Arrival, quota: Int = 100) -> Response {
  decision = admission.decide(edit state, edit tx, arrival, quota)
  reply_to(state, decision)
}

test "a file past the lab's quota is refused, but a retry isn't" {
  var state = State {}, tx = saved_state.fake_tx("", Moment.epoch())
  arrival = plain_arrival("v1", attachments.fake_file("12345"))
  expect answer(edit state, edit tx, arrival, quota: 4) fails error.Error { status: 403, .. }

  expect answer(edit state, edit tx, arrival, quota: 5).status == 202
  expect answer(edit state, edit tx, arrival, quota: 0).status == 200
}

// Rules change between builds, so one lab may have had the same bytes accepted and then rejected.
test "a release can take the name under which its own file was rejected" {
  var state = State {}, tx = saved_state.fake_tx("", Moment.epoch())
  (file, at) = (attachments.fake_file("12345"), Moment.epoch())
  accepted = Upload {
    lab: "lab",
    release: "v1",
    sha256: file.sha256,
    size: 5,
    received_at: at,
    working_copy: "",
    status: :accepted(Acceptance { original: file, gene_count: 0, at }),
  }

  rejection = Rejection { report: file, problem_count: 1, at, is_final: true }
  state.uploads.insert("accepted", accepted)
  state.uploads.insert("rejected", Upload {
    ..accepted,
    release: "v2",
    status: :rejected(rejection),
  })

  expect not state.uploads.has_conflict("accepted", set_name(edit state, "accepted", "v2"))

  arrival = plain_arrival("v2", file)
  expect answer(edit state, edit tx, arrival).status == 200 and state.aliases_by_bytes.size() == 0
}

test "no working copy outlives its check, or a refusal" {
  with_server(() => {
    key = add_lab("ann").new_key()
    _ = key.submit("v1", sound_file())
    _ = key.submit("v2", faulty_file())
    expect key.upload("v1", sound_file()).status() == 200
    expect is_conflict(key.upload("v1", sound_file("g2")), "release_taken")
    wait(1s)
    expect io.list_names("data/working").is_empty()
  })
}

test "an upload that a disk error refused leaves no working copy" {
  with_server(() => {
    key = add_lab("ann").new_key()
    set_disk_fault(:error_after(each(1..4)))
    expect key.upload("v1", sound_file()).status() >= 500
    set_disk_fault(:ok)
    wait(day)
    expect key.upload_count() == 0 and io.list_names("data/working") == []
  })
}

test "whatever fails, no working copy is left a day later" {
  set_time_limit(5m)
  with_server(() => {
    key = add_lab("ann").new_key()
    _ = simulate(() => [key.upload("v1", sound_file()), key.upload("v1", sound_file())])
    wait(day)
    expect io.list_names("data/working") == []
  })
}

test "a sweep spares a file that takes nearly four hours to arrive" {
  set_time_limit(2m)
  with_server(() => {
    key = add_lab("ann").new_key()
    comments = List.filled(281, "# more to come\n")
    file = comments.join("") + sound_file()
    (head, ending) = key.raw_request("v1", file.size)

    wait(each(1m, 3h))
    _ = scenarios.write("slow", head, 0s)
    for piece in comments + [sound_file() + ending] {
      wait(50s)
      _ = scenarios.write("slow", piece, 0s)
    }

    wait(1m)
    retry = key.upload("v1", file)
    expect retry.status() == 200 and retry.text_at("status") == "accepted"
  })
}

test "a sweep spares the file of an upload that waits all day" {
  set_time_limit(2m)
  with_server(() => {
    key = add_lab("ann").new_key()
    _ = key.import_half(two_batch_file())
    for i in 0..150 {  // Each of these holds up the lab for some minutes.
      _ = key.upload("lost{i}", sound_file())
      lose_working_copies()
    }

    last = key.upload("last", sound_file())
    wait(9h, jumps: 1_000)
    expect key.status_of(last) == "checking"
    wait(day, jumps: 3_000)
    expect key.outcome_of(last).text_at("status") == "accepted"
  })
}
