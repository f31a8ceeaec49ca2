// What curators browse. A release is an accepted upload, and has the same id.
import codec
import error
import json { Json }
import server/attachments { File }
import server/http { Request }
import server/verbs { Verbs }
import ./access { Curator }
import ./annotation { Gene, Location }
import ./paging { Page, PageSize, Wanted }
import ./state { database, State, Summary, Upload }

part releases_claims

pub fn add_routes(edit router: http.Router<Text>) {
  router.read("GET /releases", list)
  router.read("GET /releases/:release", show)
  router.stream("GET /releases/:release/file", send_original)
  router.read("GET /releases/:release/genes", list_genes)

  // The largest gene is about 110 MB of JSON. So is a search's largest page, whose items each have
  // their release's `skipped`.
  router.with(http.Options { cpu: 5s }, group => {
    group.read("GET /genes", search)
    group.read("GET /releases/:release/genes/:gene*", show_gene)
    group.read("GET /releases/:release/gene", show_gene_by_query)
  })
}

data Release is Json {
  id: Text,
  name: Text,
  lab: Text,
  lab_name: Text,
  accepted_at: Moment,
  gene_count: Int,
  skipped: Map<Text, Int>,
  size: Int,
  sha256: Text,
}

data GeneView { id: Text, type_name: Text?, name: Text?, location: Location, transcript_count: Int }
GeneView is Json { type_name as "type" }

data Found is Json { release: Release, gene: GeneView }

fn as_release(state: State, id: Str, upload: Upload) -> Release? {
  Upload { lab, release: name, size, sha256, status, .. } = upload
  :accepted(how) = status else return none
  lab_name = state.labs.get(lab)?.name else panic("a lab is never removed")
  Release {
    id,
    name,
    lab,
    lab_name,
    accepted_at: how.at,
    gene_count: how.gene_count,
    skipped: how.skipped,
    size,
    sha256,
  }
}

// Every read of a gene has to go through this, since an import that's under way has rows too.
fn find_release(state: State, id: Str) -> Release? {
  as_release(state, id, try state.uploads.get(id))
}

fn view_of(id: Str, summary: Summary) -> GeneView {
  Summary { type_name, name, location, transcript_count, .. } = summary
  GeneView { id, type_name, name, location, transcript_count }
}

// The newest comes first.
fn list(_: Curator, request: Request, wanted: Wanted) -> Page<Release> {
  database.read(request, state => {
    rows = state.uploads.all_by(it => it.accepted_at).reversed()
    paging.reply(
      rows.page(wanted.from, wanted.limit, (id, upload) => as_release(state, id, upload))
    )
  })
}

fn show(_: Curator, request: Request, release: Str) -> Release {
  database.read(request, state => error.found(find_release(state, release)))
}

fn send_original(_: Curator, edit out: http.Stream, request: Request, release: Str) {
  (file, name, media_type) =
    database.read(request, state => error.found(find_original(state, release)))
  attachments.send(request, database.upload_folder(), file, media_type, name, edit out)
}

// Returns the file, and the name and media type to send it under.
fn find_original(state: State, release: Str) -> (File, Text, Text)? {
  upload = try state.uploads.get(release)
  :accepted(how) = upload.status else return none
  if how.is_packed {
    return (how.original, "{upload.release}.gff3.gz", "application/gzip")
  }

  (how.original, "{upload.release}.gff3", "text/plain")
}

// They're in the order of their IDs.
fn list_genes(_: Curator, request: Request, release: Str, wanted: Wanted) -> Page<GeneView> {
  database.read(request, state => {
    _ = error.found(find_release(state, release))
    rows = state.summaries.all().under(release)
    paging.reply(rows.page(wanted.from, wanted.limit, ((_, id), gene) => some(view_of(id, gene))))
  })
}

fn show_gene(_: Curator, request: Request, release: Str, gene: http.WithSlashes) -> Gene {
  database.read(request, state => error.found(find_gene(state, release, gene.text)))
}

data WantedGene is http.Query { id: Text }

// A path can't hold an ID such as "..", but a query can hold any.
fn show_gene_by_query(_: Curator, request: Request, release: Str, wanted: WantedGene) -> Gene {
  database.read(request, state => error.found(find_gene(state, release, wanted.id)))
}

fn find_gene(state: State, release: Str, gene: Str) -> Gene? {
  _ = try find_release(state, release)
  state.genes.get((release, gene))
}

data Search is http.Query { name: Text, from: Text = "", limit: PageSize = 100 }

fn search(_: Curator, request: Request, wanted: Search) -> Page<Found> {
  database.read(request, state => {
    var items = find_genes(state, wanted.name, key_in(wanted.from), wanted.limit + 1)
    has_more = items.size > wanted.limit
    items.truncate(wanted.limit)
    next = if has_more { items.last().map(last => cursor_after(last)) } else { none }
    Page { items, next }
  })
}

// Finds genes by their ID or their name in every release, with the latest upload first.
//
// An import that's under way may have millions of genes with one name. Reading past those would
// time the search out, and so give them away. So this starts a new walk below such an upload.
fn find_genes(state: State, name: Str, take below: (Text, Text)?, count: Int) -> List<Found> {
  claim every it in result {
    state.uploads.row(it.release.id)?.status is some(:accepted(_))
      and state.summaries.row((it.release.id, it.gene.id)) is not none
  }

  var found = List<Found>()
  loop {
    var rows = state.summaries.all_with_key(it => it.id_or_name, name)
    if below.take() is some(key) { rows = rows.before(key) }
    for row in rows.reversed() {
      (upload, id) = row.key()
      release = find_release(state, upload) else {
        below = (upload, "")
        break
      }

      found.push(Found { release, gene: view_of(id, row.value()) })
      if found.size == count { break }
    }

    if below is none { return found }
  }
}

fn cursor_after(found: Found) -> Text { "{found.release.id}.{codec.hex(found.gene.id)}" }

// As in the other lists, a cursor that can't be read gets the first page.
fn key_in(cursor: Str) -> (Text, Text)? {
  (release, gene) = cursor.cut('.')
  (release, try (try codec.from_hex(try gene)).into_text())
}
