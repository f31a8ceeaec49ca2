// Lets a lab give an accepted release another name.
import error
import json { Json }
import server/http { Request, Response, SignedIn }
import server/verbs { Verbs }
import ./access
import ./state { database, ReleaseName, State, Upload }
import ./uploads { view_of }

pub fn add_routes(edit router: http.Router<Text>) {
  router.write("PATCH /uploads/:upload", rename_upload)
}

data NewName is Json { release: ReleaseName }

fn rename_upload(caller: SignedIn<Text>, request: Request, upload: Str, new: NewName) -> Response {
  viewer = access.viewer_for(caller)
  database.write(request, caller, (state, tx) => {
    was = viewer.upload(state, upload)
    now = set_name(edit state, upload, new.release)
    if now.release != was.release { tx.log_after_commit("{caller.id} renamed upload {upload}") }
    http.json_of(200, view_of(upload, now))
  })
}

// Returns the upload as it now is.
pub fn set_name(edit state: State, id: Str, release: ReleaseName) -> Upload {
  // An accepted upload gets any name that no other of its lab's holds, and nothing else does.
  claim succeeds
    == ((old state).uploads.row(id) is some(was)
      and was.status is :accepted(_)
      and (was.release == release or not any other: Text {
        (old state).uploads.row(other) is some(holder) and holder.holds_name(was.lab, release)
      }))

  claim if succeeds {
    result.release == release
      and state.uploads.row(id) == result
      and state.uploads.differs_only_at((old state).uploads, id)
  }

  upload = error.found(state.uploads.get(id))
  if upload.status is not :accepted(_) {
    fail error.conflict("only an accepted upload can be renamed", code: "not_accepted")
  }

  if upload.release == release { return upload }

  if state.uploads.find(it => it.release, (upload.lab, release)) is not none {
    fail error.conflict("another of the lab's uploads has this name", code: "release_taken")
  }

  renamed = upload.renamed(release)
  state.uploads.put(id, renamed)
  renamed
}
