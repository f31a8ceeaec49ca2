// Checks one upload, and accepts or rejects it. This may be cut off anywhere and run again.
import error
import system
import server/attachments
import server/rules
import server/store
import ./annotation { Gene }
import ./checker
import ./packed
import ./pausing { pause }
import ./problems { Problem }
import ./state { Acceptance, database, Rejection, State, Status, Upload }
import ./working_copies

const features_per_change = 5_000
const report_rows_per_chunk = 1_000

pub fn process(id: Str) {
  upload = find_upload(id)
  if upload.status is :checking(_) { check(id, upload) }
  working_copies.remove(upload.working_copy)
}

fn find_upload(id: Str) -> Upload {
  database.state().uploads.get(id) else panic("an upload is never removed")
}

// The whole file is checked before any gene is saved.
fn check(id: Str, upload: Upload) {
  if working_copies.sha256_of(upload.working_copy) != upload.sha256 {
    fail error.other("the working copy differs from the original")
  }

  var file = working_copies.open(upload.working_copy)
  is_packed = packed.is_packed(file.peek(packed.head_size))
  verdict = if is_packed {
    packed.check(() => file.next(), pause)
  } else {
    checker.check(() => file.next(), pause)
  }

  match take verdict {
    :sound(genes, skipped) => accept(id, genes, skipped, is_packed)
    :faulty(found) => reject(id, upload.lab, found)
  }
}

fn accept(id: Str, genes: [Gene], skipped: Map<Text, Int>, is_packed: Bool) {
  var from = 0, features = 0
  for at, gene in genes {
    // A large gene is saved alone, since it can take most of the 64 MiB that a change may write.
    count = gene.feature_count()
    if features > 0 and features + count > features_per_change {
      save_genes(id, genes[from..at])
      from = at
      features = 0
    }

    features += count
  }

  save_genes(id, genes[from..])
  gene_count = genes.size
  database.change(rules.no_caller(), (state, tx) => {
    some(:checking(original)) = state.uploads.get(id)?.status else fail already_decided()
    decide(edit state, id, :accepted(Acceptance {
      original,
      is_packed,
      gene_count,
      skipped,
      at: tx.now,
    }))
  })
}

// An earlier try may have saved some of these already.
fn save_genes(id: Str, genes: [Gene]) {
  database.change(rules.no_caller(), (state, _) => {
    if not state.is_checking(id) { fail already_decided() }
    for gene in genes { state.put_gene(id, gene) }
  })
}

fn reject(id: Str, lab: Str, found: [Problem]) {
  discard_genes(id)  // An earlier try, by a build with other rules, may have begun to import it.
  var at = 0
  attachments.create(
    rules.no_caller(),
    lab,
    database.upload_folder(),
    system.no_limit,
    () => next_report_chunk(found, edit at),
    database,
    (state, tx, report) => {
      rejection = Rejection { report, problem_count: found.size, at: tx.now, is_final: true }
      decide(edit state, id, :rejected(rejection))
    },
  )
}

fn next_report_chunk(found: [Problem], edit at: Int) -> List<u8>? {
  if at == found.size { return none }

  pause()
  var text: Text = if at == 0 { problems.report_header } else { "" }
  for problem in found[at..].first_items(report_rows_per_chunk) {
    text.add(problem.report_row())
    at += 1
  }

  text.into_bytes()
}

// Ends an upload that can't be checked, which frees its lab to send it again.
pub fn give_up(id: Str) {
  discard_genes(id)
  database.change(rules.no_caller(), (state, _) => decide(edit state, id, :failed))
  working_copies.remove(find_upload(id).working_copy)
}

fn discard_genes(id: Str) {
  while store.read_state(database.state(), state => state.summaries.count_under(id)) > 0 {
    database.change(rules.no_caller(), (state, _) => {
      if not state.is_checking(id) { fail already_decided() }
      for gene in first_batch(state, id) { state.remove_gene(id, gene) }
    })
  }
}

fn first_batch(state: State, id: Str) -> List<Text> {
  var genes = List<Text>(), features = 0
  for row in state.summaries.all().under(id) {
    genes.push(row.key().1)
    features += row.value().feature_count
    if features >= features_per_change { break }
  }

  genes
}

fn decide(edit state: State, id: Str, take status: Status) {
  if not state.is_checking(id) { fail already_decided() }
  _ = state.uploads.update(id, upload => { upload.status = status })
}

// A change whose outcome was unknown can turn out to be saved after the next try has begun.
fn already_decided() -> error.Error { error.conflict("the upload has been decided") }
