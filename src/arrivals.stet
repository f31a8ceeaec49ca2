// Takes in a pipeline's file, and answers the pipeline.
import error
import multipart
import tasks
import server/attachments { File }
import server/http { Request, Response, SignedIn }
import server/saved_state { Tx }
import server/verbs { Verbs }
import ./access
import ./packed
import ./state { database, Fingerprint, ReleaseName, State, Upload }
import ./uploads { view_of }
import ./working_copies

const max_file_bytes = 2 << 30
const max_form_bytes = max_file_bytes + (2 << 20)
const max_bytes_per_lab = 1 << 40

const large_body = http.Options {
  max_body: max_form_bytes,
  stream_body: true,
  time_limit: working_copies.max_arrival_time,
  cpu: 60s,
}

pub fn add_routes(edit router: http.Router<Text>) {
  router.with(access.pipelines_only, pipelines => {
    pipelines.with(large_body, group => group.write_stream("POST /uploads", receive))
  })
}

data Naming is http.Query { release: ReleaseName }

fn receive(caller: SignedIn<Text>, edit out: http.Stream, request: Request, naming: Naming) {
  lab = access.sending_lab(caller)
  var form = multipart.form(request.header("content-type"), max_files: 1)
  header = form.next_file(() => out.next_chunk(request))
  if header?.field_name != "file" {
    fail error.bad_request("the form needs a file called `file`")
  }

  // The file's last chunk comes only once the form has ended properly, so no part of one is saved.
  // It's unpacked as it arrives, since this route's limit on CPU time is from one read to the next.
  var hasher = packed.Hasher()
  working_copy = working_copies.save(max_file_bytes, () => {
    chunk = try form.next_chunk(() => out.next_chunk(request))
    hasher.add(chunk, pause)
    chunk
  })

  response = attach(caller, lab, naming.release, working_copy, hasher) catch e {
    if e.had_no_effect() { working_copies.remove(working_copy) }
    fail e
  }

  if response.status != 202 { working_copies.remove(working_copy) }
  out.send(response)
}

fn pause() {
  if not tasks.yield_now() { fail error.unavailable("the upload was stopped") }
}

// A file that has come whole, and what its lab sent it as.
data Arrival {
  lab: Text,
  release: ReleaseName,
  working_copy: Text,
  file: File,
  fingerprint: Fingerprint,
} where fingerprint.sha256 == file.sha256

fn attach(
  caller: SignedIn<Text>,
  lab: Str,
  release: ReleaseName,
  working_copy: Str,
  hasher: packed.Hasher,
) -> Response {
  var reader = working_copies.open(working_copy)
  attachments.create(
    caller,
    lab,
    database.upload_folder(),
    max_file_bytes,
    () => reader.next(),
    database,
    (state, tx, file) => {
      fingerprint = hasher.fingerprint(file.sha256)
      record(edit state, edit tx, Arrival { lab, release, working_copy, file, fingerprint })
    },
  )
}

// A file that isn't put in a row is deleted.
fn record(
  edit state: State,
  edit tx: Tx,
  arrival: Arrival,
  quota: Int = max_bytes_per_lab,
) -> Response {
  spec sent = arrival.fingerprint
  spec is_retry = (old state).is_alias(arrival.lab, arrival.release, sent) or any id: Text {
    (old state).uploads.row(id) is some(earlier)
      and earlier.is_repeated_by(arrival.lab, arrival.release, sent)
  }

  spec is_own_file = any id: Text {
    (old state).uploads.row(id) is some(holder)
      and holder.holds_name(arrival.lab, arrival.release)
      and holder.is_file(sent)
  }

  spec is_taken = any id: Text {
    (old state).uploads.row(id) is some(earlier)
      and earlier.holds_name(arrival.lab, arrival.release)
  }

  // A retry is never refused, and saves nothing.
  claim if is_retry {
    succeeds and result.status == 200 and identical(state, old state)
  }

  // Nor is a renamed release's own file refused or taken in, and from then on it's a retry.
  claim if is_own_file and not is_retry {
    succeeds
      and result.status == 200
      and identical(state.uploads, (old state).uploads)
      and state.aliases_by_bytes.row((arrival.lab, arrival.release, sent.sha256)) is not none
  }

  // So is its text, however that's packed.
  claim if not is_retry and sent.text_sha256 is some(hash) {
    every id: Text {
      if (old state).uploads.row(id) is some(holder)
          and holder.holds_name(arrival.lab, arrival.release)
          and holder.text_sha256 == hash {
        state.aliases_by_text.row((arrival.lab, arrival.release, hash)) is not none
      }
    }
  }

  // Any other file is taken in, unless its name is taken or its lab has no room.
  claim if not is_retry and not is_own_file {
    fails
      == (is_taken or arrival.file.blob.size + (old tx).files.bytes_used_by(arrival.lab) > quota)
  }

  claim if not is_retry and not is_own_file and succeeds {
    result.status == 202 and any id: Text {
      (old state).uploads.row(id) is none
        and state.uploads.row(id) is some(saved)
        and saved.lab == arrival.lab
        and saved.release == arrival.release
        and saved.sent_as() == arrival.release
        and saved.fingerprint() == sent
        and saved.status == :checking(arrival.file)
    }
  }

  Arrival { lab, release, working_copy, file, fingerprint } = arrival
  if state.retried_upload(lab, release, fingerprint) is some(id) {
    earlier = state.uploads.get(id) else panic("an upload is never removed")
    return http.json_of(200, view_of(id, earlier))
  }

  if state.uploads.find(it => it.release, (lab, release)) is some((id, holder)) {
    if not holder.fingerprint().matches(fingerprint) {
      fail error.conflict("another file was sent as this release", code: "release_taken")
    }

    // It was renamed to this, or the file would have been found above. A release that's known only
    // by its bytes stays so.
    state.add_alias(
      lab,
      release,
      Fingerprint { ..fingerprint, text_sha256: holder.text_sha256 },
      id,
    )
    return http.json_of(200, view_of(id, holder))
  }

  if file.blob.size > quota - tx.files.bytes_used_by(lab) {
    fail error.forbidden("the lab has no room for this file", code: "over_quota")
  }

  id = tx.new_id()
  upload = Upload {
    lab,
    release,
    sha256: file.sha256,
    text_sha256: fingerprint.text_sha256,
    size: file.blob.size,
    received_at: tx.now,
    working_copy,
    status: :checking(file),
  }

  state.uploads.insert(id, upload)
  http.json_of(202, view_of(id, upload))
}
