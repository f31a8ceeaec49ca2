// Tells a lab what became of its uploads: their statuses, and the reports on rejected ones.
import error
import json { Json }
import server/attachments
import server/http { Request, SignedIn }
import server/verbs { Verbs }
import ./access
import ./paging { Page, Wanted }
import ./state { database, Upload }

pub fn add_routes(edit router: http.Router<Text>) {
  router.with(access.people_and_pipelines, group => {
    group.read("GET /uploads/:upload", show)
    group.stream("GET /uploads/:upload/report", send_report)
    group.read("GET /labs/:lab/uploads", list)
  })
}

pub data UploadView is Json {
  id: Text,
  lab: Text,
  release: Text,
  sha256: Text,
  size: Int,
  received_at: Moment,
  status: StatusView = :checking,
  decided_at: Moment? = none,
  gene_count: Int? = none,
  skipped: Map<Text, Int>? = none,
  problem_count: Int? = none,
}

pub type StatusView = checking | accepted | rejected | failed

pub fn view_of(id: Str, upload: Upload) -> UploadView {
  Upload { lab, release, sha256, size, received_at, status, .. } = upload
  view = UploadView { id, lab, release, sha256, size, received_at }
  match status {
    :checking(_) => view
    :failed => UploadView { ..view, status: :failed }
    :accepted(how) => UploadView {
      ..view,
      status: :accepted,
      decided_at: how.at,
      gene_count: how.gene_count,
      skipped: how.skipped,
    }
    :rejected(how) => UploadView {
      ..view,
      status: :rejected,
      decided_at: how.at,
      problem_count: how.problem_count,
    }
  }
}

fn show(caller: SignedIn<Text>, request: Request, upload: Str) -> UploadView {
  viewer = access.viewer_for(caller)
  database.read(request, state => view_of(upload, viewer.upload(state, upload)))
}

fn send_report(caller: SignedIn<Text>, edit out: http.Stream, request: Request, upload: Str) {
  viewer = access.viewer_for(caller)
  found = database.read(request, state => viewer.upload(state, upload))
  :rejected(rejection) =
    found.status else fail error.not_found("only a rejected upload has a report")
  name = "{found.release}.report.tsv"
  attachments.send(
    request,
    database.upload_folder(),
    rejection.report,
    "text/tab-separated-values",
    name,
    edit out,
  )
}

// The newest comes first.
fn list(caller: SignedIn<Text>, request: Request, lab: Str, wanted: Wanted) -> Page<UploadView> {
  viewer = access.viewer_for(caller)
  database.read(request, state => {
    viewer.permit_uploads(state, lab)
    rows = state.uploads.all_with_key(it => it.lab, lab).reversed()
    paging.reply(rows.page(wanted.from, wanted.limit, (id, upload) => some(view_of(id, upload))))
  })
}
