// Takes in a pipeline's file, and answers the pipeline.
import error
import multipart
import server/attachments
import server/http { Request, Response, SignedIn }
import server/verbs { Verbs }
import ./access
import ./admission { Arrival, Decision }
import ./checker { max_file_bytes }
import ./packed
import ./pausing { pause }
import ./state { database, ReleaseName, State }
import ./uploads
import ./working_copies

const max_form_bytes = max_file_bytes + (2 << 20)

const large_body = http.Options {
  max_body: max_form_bytes,
  stream_body: true,
  time_limit: working_copies.max_arrival_time,
  cpu: 60s,
}

pub fn add_routes(edit router: http.Router<Text>) {
  router.with(access.pipelines_only, pipelines => {
    pipelines.with(large_body, group => group.write_stream("POST /uploads", receive))
  })
}

data Naming is http.Query { release: ReleaseName }

fn receive(caller: SignedIn<Text>, edit out: http.Stream, request: Request, naming: Naming) {
  lab = access.sending_lab(caller)
  var form = multipart.form(request.header("content-type"), max_files: 1)
  header = form.next_file(() => out.next_chunk(request))
  if header?.field_name != "file" {
    fail error.bad_request("the form needs a file called `file`")
  }

  // The file's last chunk comes only once the form has ended properly, so no part of one is saved.
  // It's unpacked as it arrives, since this route's limit on CPU time is from one read to the next.
  var hasher = packed.Hasher()
  working_copy = working_copies.save(max_file_bytes, () => {
    chunk = try form.next_chunk(() => out.next_chunk(request))
    hasher.add(chunk, pause)
    chunk
  })

  response = attach(caller, lab, naming.release, working_copy, hasher) catch e {
    if e.had_no_effect() { working_copies.remove(working_copy) }
    fail e
  }

  if response.status != 202 { working_copies.remove(working_copy) }
  out.send(response)
}

// Stores the original, which is deleted again unless it becomes a new upload's.
fn attach(
  caller: SignedIn<Text>,
  lab: Str,
  release: ReleaseName,
  working_copy: Str,
  hasher: packed.Hasher,
) -> Response {
  var reader = working_copies.open(working_copy)
  attachments.create(
    caller,
    lab,
    database.upload_folder(),
    max_file_bytes,
    () => reader.next(),
    database,
    (state, tx, file) => {
      fingerprint = hasher.fingerprint(file.sha256)
      arrival = Arrival { lab, release, working_copy, file, fingerprint }
      decision = admission.decide(edit state, edit tx, arrival)
      reply_to(state, decision)
    },
  )
}

fn reply_to(state: State, decision: Decision) -> Response {
  claim match decision {
    :retry(_) | :own_file(_) => succeeds and result.status == 200
    :new_upload(_) => succeeds and result.status == 202
    :name_taken | :no_room => fails
  }

  match decision {
    :retry(id) | :own_file(id) => show_upload(200, state, id)
    :new_upload(id) => show_upload(202, state, id)
    :name_taken =>
      fail error.conflict("another file was sent as this release", code: "release_taken")
    :no_room => fail error.forbidden("the lab has no room for this file", code: "over_quota")
  }
}

fn show_upload(status: u16, state: State, id: Str) -> Response {
  claim result.status == status

  upload = state.uploads.get(id) else panic("an upload is never removed")
  http.json_of(status, uploads.view_of(id, upload))
}
