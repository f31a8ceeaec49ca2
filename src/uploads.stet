// Takes in a pipeline's file, tells its lab what became of it, and lets the lab rename it.
import error
import json { Json }
import multipart
import tasks
import server/attachments { File }
import server/http { Request, Response, SignedIn }
import server/saved_state { Tx }
import server/verbs { Verbs }
import ./access
import ./packed
import ./paging { Page, Wanted }
import ./state { database, Fingerprint, ReleaseName, State, Upload }
import ./working_copies

const max_file_bytes = 2 << 30
const max_form_bytes = max_file_bytes + (2 << 20)
const max_bytes_per_lab = 1 << 40

const large_body = http.Options {
  max_body: max_form_bytes,
  stream_body: true,
  time_limit: working_copies.max_arrival_time,
  cpu: 60s,
}

pub fn add_routes(edit router: http.Router<Text>) {
  router.with(access.pipelines_only, pipelines => {
    pipelines.with(large_body, group => group.write_stream("POST /uploads", receive))
  })

  router.with(access.people_and_pipelines, group => {
    group.read("GET /uploads/:upload", show)
    group.stream("GET /uploads/:upload/report", send_report)
    group.read("GET /labs/:lab/uploads", list)
  })

  router.write("PATCH /uploads/:upload", rename)
}

data UploadView is Json {
  id: Text,
  lab: Text,
  release: Text,
  sha256: Text,
  size: Int,
  received_at: Moment,
  status: StatusView = :checking,
  decided_at: Moment? = none,
  gene_count: Int? = none,
  skipped: Map<Text, Int>? = none,
  problem_count: Int? = none,
}

type StatusView = checking | accepted | rejected | failed

fn view_of(id: Str, upload: Upload) -> UploadView {
  Upload { lab, release, sha256, size, received_at, status, .. } = upload
  view = UploadView { id, lab, release, sha256, size, received_at }
  match status {
    :checking(_) => view
    :failed => UploadView { ..view, status: :failed }
    :accepted(how) => UploadView {
      ..view,
      status: :accepted,
      decided_at: how.at,
      gene_count: how.gene_count,
      skipped: how.skipped,
    }
    :rejected(how) => UploadView {
      ..view,
      status: :rejected,
      decided_at: how.at,
      problem_count: how.problem_count,
    }
  }
}

data Naming is http.Query { release: ReleaseName }

fn receive(caller: SignedIn<Text>, edit out: http.Stream, request: Request, naming: Naming) {
  lab = access.sending_lab(caller)
  var form = multipart.form(request.header("content-type"), max_files: 1)
  header = form.next_file(() => out.next_chunk(request))
  if header?.field_name != "file" {
    fail error.bad_request("the form needs a file called `file`")
  }

  // The file's last chunk comes only once the form has ended properly, so no part of one is saved.
  // It's unpacked as it arrives, since this route's limit on CPU time is from one read to the next.
  var hasher = packed.Hasher()
  working_copy = working_copies.save(max_file_bytes, () => {
    chunk = try form.next_chunk(() => out.next_chunk(request))
    hasher.add(chunk, pause)
    chunk
  })

  arrival = Arrival { lab, release: naming.release, working_copy, contents: hasher.finish() }
  response = attach(caller, arrival) catch e {
    if e.had_no_effect() { working_copies.remove(working_copy) }
    fail e
  }

  if response.status != 202 { working_copies.remove(working_copy) }
  out.send(response)
}

fn pause() {
  if not tasks.yield_now() { fail error.unavailable("the upload was stopped") }
}

data Arrival { lab: Text, release: ReleaseName, working_copy: Text, contents: packed.Contents }

fn Arrival.fingerprint(self, file: File) -> Fingerprint {
  Fingerprint { sha256: file.sha256, text_sha256: @contents.text_sha256(file.sha256) }
}

fn attach(caller: SignedIn<Text>, arrival: Arrival) -> Response {
  var reader = working_copies.open(arrival.working_copy)
  attachments.create(
    caller,
    arrival.lab,
    database.upload_folder(),
    max_file_bytes,
    () => reader.next(),
    database,
    (state, tx, file) => record(edit state, edit tx, arrival, file),
  )
}

// A file that isn't put in a row is deleted.
fn record(
  edit state: State,
  edit tx: Tx,
  arrival: Arrival,
  file: File,
  quota: Int = max_bytes_per_lab,
) -> Response {
  spec sent = arrival.fingerprint(file)
  spec is_retry = (old state).is_alias(arrival.lab, arrival.release, sent) or any id: Text {
    (old state).uploads.row(id) is some(earlier)
      and earlier.is_repeated_by(arrival.lab, arrival.release, sent)
  }

  spec is_own_file = any id: Text {
    (old state).uploads.row(id) is some(holder)
      and holder.holds_name(arrival.lab, arrival.release)
      and holder.is_file(sent)
  }

  spec is_taken = any id: Text {
    (old state).uploads.row(id) is some(earlier)
      and earlier.holds_name(arrival.lab, arrival.release)
  }

  // A retry is never refused, and saves nothing.
  claim if is_retry {
    succeeds and result.status == 200 and identical(state, old state)
  }

  // Nor is a renamed release's own file refused or taken in, and from then on it's a retry.
  claim if is_own_file and not is_retry {
    succeeds
      and result.status == 200
      and identical(state.uploads, (old state).uploads)
      and state.aliases_by_bytes.row((arrival.lab, arrival.release, file.sha256)) is not none
  }

  // So is its text, however that's packed.
  claim if not is_retry and sent.text_sha256 is some(hash) {
    every id: Text {
      if (old state).uploads.row(id) is some(holder)
          and holder.holds_name(arrival.lab, arrival.release)
          and holder.text_sha256 == hash {
        state.aliases_by_text.row((arrival.lab, arrival.release, hash)) is not none
      }
    }
  }

  // Any other file is taken in, unless its name is taken or its lab has no room.
  claim if not is_retry and not is_own_file {
    fails == (is_taken or file.blob.size + (old tx).files.bytes_used_by(arrival.lab) > quota)
  }

  claim if not is_retry and not is_own_file and succeeds {
    result.status == 202 and any id: Text {
      (old state).uploads.row(id) is none
        and state.uploads.row(id) is some(saved)
        and saved.lab == arrival.lab
        and saved.release == arrival.release
        and saved.sent_as() == arrival.release
        and saved.fingerprint() == sent
        and saved.status == :checking(file)
    }
  }

  Arrival { lab, release, working_copy, .. } = arrival
  fingerprint = arrival.fingerprint(file)
  if state.retried_upload(lab, release, fingerprint) is some(id) {
    earlier = state.uploads.get(id) else panic("an upload is never removed")
    return http.json_of(200, view_of(id, earlier))
  }

  if state.uploads.find(it => it.release, (lab, release)) is some((id, holder)) {
    if not holder.fingerprint().matches(fingerprint) {
      fail error.conflict("another file was sent as this release", code: "release_taken")
    }

    // It was renamed to this, or the file would have been found above. A release that's known only
    // by its bytes stays so.
    state.add_alias(
      lab,
      release,
      Fingerprint { ..fingerprint, text_sha256: holder.text_sha256 },
      id,
    )
    return http.json_of(200, view_of(id, holder))
  }

  if file.blob.size > quota - tx.files.bytes_used_by(lab) {
    fail error.forbidden("the lab has no room for this file", code: "over_quota")
  }

  id = tx.new_id()
  upload = Upload {
    lab,
    release,
    sha256: file.sha256,
    text_sha256: fingerprint.text_sha256,
    size: file.blob.size,
    received_at: tx.now,
    working_copy,
    status: :checking(file),
  }

  state.uploads.insert(id, upload)
  http.json_of(202, view_of(id, upload))
}

fn show(caller: SignedIn<Text>, request: Request, upload: Str) -> UploadView {
  viewer = access.viewer_for(caller)
  database.read(request, state => view_of(upload, viewer.upload(state, upload)))
}

data NewName is Json { release: ReleaseName }

fn rename(caller: SignedIn<Text>, request: Request, upload: Str, new: NewName) -> Response {
  viewer = access.viewer_for(caller)
  database.write(request, caller, (state, tx) => {
    was = viewer.upload(state, upload)
    now = set_name(edit state, upload, new.release)
    if now.release != was.release { tx.log_after_commit("{caller.id} renamed upload {upload}") }
    http.json_of(200, view_of(upload, now))
  })
}

// Returns the upload as it now is.
fn set_name(edit state: State, id: Str, release: ReleaseName) -> Upload {
  // An accepted upload gets any name that no other of its lab's holds, and nothing else does.
  claim succeeds
    == ((old state).uploads.row(id) is some(was)
      and was.status is :accepted(_)
      and (was.release == release or not any other: Text {
        (old state).uploads.row(other) is some(holder) and holder.holds_name(was.lab, release)
      }))

  claim if succeeds {
    result.release == release
      and state.uploads.row(id) == result
      and state.uploads.differs_only_at((old state).uploads, id)
  }

  upload = error.found(state.uploads.get(id))
  if upload.status is not :accepted(_) {
    fail error.conflict("only an accepted upload can be renamed", code: "not_accepted")
  }

  if upload.release == release { return upload }

  if state.uploads.find(it => it.release, (upload.lab, release)) is not none {
    fail error.conflict("another of the lab's uploads has this name", code: "release_taken")
  }

  renamed = upload.renamed(release)
  state.uploads.put(id, renamed)
  renamed
}

fn send_report(caller: SignedIn<Text>, edit out: http.Stream, request: Request, upload: Str) {
  viewer = access.viewer_for(caller)
  found = database.read(request, state => viewer.upload(state, upload))
  :rejected(rejection) =
    found.status else fail error.not_found("only a rejected upload has a report")
  name = "{found.release}.report.tsv"
  attachments.send(
    request,
    database.upload_folder(),
    rejection.report,
    "text/tab-separated-values",
    name,
    edit out,
  )
}

// The newest comes first.
fn list(caller: SignedIn<Text>, request: Request, lab: Str, wanted: Wanted) -> Page<UploadView> {
  viewer = access.viewer_for(caller)
  database.read(request, state => {
    viewer.permit_uploads(state, lab)
    rows = state.uploads.all_with_key(it => it.lab, lab).reversed()
    paging.reply(rows.page(wanted.from, wanted.limit, (id, upload) => some(view_of(id, upload))))
  })
}
