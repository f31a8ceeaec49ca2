import multipart
import tasks
import server/attachments { File }
import server/saved_state { Tx }
import server/scenarios { count_files_containing, wait }
import ./renames { set_name }
import ./samples { sound_file }
import ./scenes { add_lab, is_conflict, Pipeline, with_server }
import ./state { Acceptance, Fingerprint, Rejection, Upload }

with scenarios

test "a release's name is one file's, within one lab" {
  with_server(() => {
    (ann, bo) = (add_lab("ann").new_key(), add_lab("bo").new_key())
    expect ann.upload("v1", sound_file()).status() == 202
    expect is_conflict(ann.upload("v1", sound_file("g2")), "release_taken")
    expect ann.upload("v2", sound_file()).status() == 202
    expect bo.upload("v1", sound_file()).status() == 202
  })
}

test "of uploads that race for a release, one is saved" {
  with_server(() => {
    lab = add_lab("ann")
    keys = [lab.new_key(), lab.new_key()]
    replies = simulate(
      only: [],
      () => tasks.map_index(4, i => keys[i % 2].upload("v1", sound_file("g{i / 2}"))),
    )
    expect replies.map(reply => reply.status()).sorted() == [200, 202, 409, 409]
    expect keys[0].upload_count() == 1
  })
}

test "a request that isn't a whole form with one file saves nothing" {
  with_server(() => {
    key = add_lab("ann").new_key()
    file = sound_file()
    part: multipart.Part = :file("file", "a.gff3", "", file.bytes)
    expect key.upload(each("", "a%2Fb", "v".repeat(101)), file).status() == 400
    expect key.client.post("/uploads?release=v1", file, :text).status() == 415
    expect key.send_form("v1", [:field("file", file)]).status() == 400
    expect key.send_form("v1", [:file("other", "a.gff3", "", file.bytes)]).status() == 400
    expect key.send_form("v1", [part, part]).status() == 413

    form = multipart.encode([part])
    cut_off = key.client.with_header("content-type", form.content_type)
      .call_with_bytes("POST", "/uploads?release=v1", form.body[..form.body.size - 10])
    expect cut_off.status() == 400

    wait(1m)
    expect key.upload_count() == 0 and count_files_containing("ID=g1") == 0
  })
}

test "a key that's revoked during an upload saves nothing" {
  with_server(() => {
    lab = add_lab("ann")
    key = lab.new_key()
    slow = Pipeline { ..key, client: key.client.with_slow_body(10s) }
    (reply, _) = tasks.all(
      () => slow.upload("v1", sound_file()),
      () => {
        wait(5s)
        lab.new_key(replaces: key.key_id)
      },
    )
    expect reply.status() == 401 and lab.new_key().upload_count() == 0
  })
}

fn plain_arrival(release: ReleaseName, file: File) -> Arrival {
  fingerprint = Fingerprint { sha256: file.sha256, text_sha256: file.sha256 }
  Arrival { lab: "lab", release, working_copy: "", file, fingerprint }
}

fn answer(edit state: State, edit tx: Tx, arrival: Arrival, quota: Int = 100) -> Response {
  decision = admission.decide(edit state, edit tx, arrival, quota)
  reply_to(state, decision)
}

test "a file past the lab's quota is refused, but a retry isn't" {
  var state = State {}, tx = saved_state.fake_tx("", Moment.epoch())
  arrival = plain_arrival("v1", attachments.fake_file("12345"))
  expect answer(edit state, edit tx, arrival, quota: 4) fails error.Error { status: 403, .. }

  expect answer(edit state, edit tx, arrival, quota: 5).status == 202
  expect answer(edit state, edit tx, arrival, quota: 0).status == 200
}

// Rules change between builds, so one lab may have had the same bytes accepted and then rejected.
test "a release can take the name under which its own file was rejected" {
  var state = State {}, tx = saved_state.fake_tx("", Moment.epoch())
  (file, at) = (attachments.fake_file("12345"), Moment.epoch())
  accepted = Upload {
    lab: "lab",
    release: "v1",
    sha256: file.sha256,
    size: 5,
    received_at: at,
    working_copy: "",
    status: :accepted(Acceptance { original: file, gene_count: 0, at }),
  }

  rejection = Rejection { report: file, problem_count: 1, at, is_final: true }
  state.uploads.insert("accepted", accepted)
  state.uploads.insert("rejected", Upload {
    ..accepted,
    release: "v2",
    status: :rejected(rejection),
  })

  expect not state.uploads.has_conflict("accepted", set_name(edit state, "accepted", "v2"))

  arrival = plain_arrival("v2", file)
  expect answer(edit state, edit tx, arrival).status == 200 and state.aliases_by_bytes.size() == 0
}
