// The stored data, and the rules that every change to it follows.
import server/attachments { File }
import server/saved_state { Tx }
import server/store
import ./annotation { Gene, Location }

part state_claims

pub type LabName = Text where 1 <= it.size <= 200 and not it.is_blank()
pub data Lab { name: LabName }

// A member's place on a lab's staff. Its key is the lab and the member.
pub data Post { since: Moment }
pub data PostIndexes { member: store.Index<Text> }

pub PostIndexes is store.Indexes<(Text, Text), Post> {
  fn add_keys(edit self, key: (Text, Text), _post: Post) { @member.add(key.1) }
}

pub type ReleaseName = Text
  where is_release_name(it), "must be 1 to 100 letters, digits, dots, dashes or underscores"

const release_name_letters =
  ascii_set_where(c => c is 'a'..='z' | 'A'..='Z' | '0'..='9' | '.' | '-' | '_')

fn is_release_name(name: Str) -> Bool {
  1 <= name.size <= 100 and name.bytes.all(byte => release_name_letters.has(byte))
}

pub data Acceptance {
  original: File,
  is_packed: Bool = false,
  gene_count: Int,
  skipped: Map<Text, Int> = Map(),  // The number of lines of each type that wasn't stored.
  at: Moment,
}

// Only a rejection from before other features were skipped isn't final. Its file deserves today's
// rules, so sending it again isn't a retry.
pub data Rejection { report: File, problem_count: Int, at: Moment, is_final: Bool = false }

// `failed` means that the service couldn't finish the check, through no fault of the file. The file
// of a rejected or failed upload is deleted, since nothing holds it then.
pub type Status = checking(File) | accepted(Acceptance) | rejected(Rejection) | failed

// What a file is known by. `text_sha256` is that of its text, unpacked once if it's packed. A
// packed file that's damaged or too large has none, and nor has an upload from before it was kept.
pub data Fingerprint { sha256: Text, text_sha256: Text? }

pub fn Fingerprint.matches(self, other: Fingerprint) -> Bool {
  @sha256 == other.sha256 or (@text_sha256 is not none and @text_sha256 == other.text_sha256)
}

// One file that a lab sent as one of its releases.
pub data Upload {
  lab: Text,
  release: ReleaseName,
  sha256: Text,
  size: Int,
  received_at: Moment,
  working_copy: Text,  // Its name in working_copies.stet, while it's `checking`.
  status: Status,
  renamed_from: ReleaseName? = none,  // Its first name, if it has ever been renamed.
  text_sha256: Text? = none,
}

pub fn Upload.fingerprint(self) -> Fingerprint {
  Fingerprint { sha256: @sha256, text_sha256: @text_sha256 }
}

// The name that its pipeline gave it, and that a retry will have.
pub fn Upload.sent_as(self) -> ReleaseName { @renamed_from else @release }

pub fn Upload.renamed(self, release: ReleaseName) -> Upload {
  Upload { ..self, release, renamed_from: @sent_as() }
}

fn Upload.answers_retries(self) -> Bool {
  match @status {
    :checking(_) | :accepted(_) => true
    :rejected(how) => how.is_final
    :failed => false
  }
}

pub data UploadIndexes {
  lab: store.Index<Text>,
  // A retry has the same lab and name as were sent, and the same hash of its bytes or of its text.
  // It doesn't matter which key sent it, or when, or what the release is called now.
  content: store.Index<(Text, Text, Text)>,
  text: store.Index<(Text, Text, Text)>,
  // The upload that has taken a lab's name for a release.
  release: store.Index<(Text, Text)>,
  waiting_by_lab: store.Index<Text>,
  accepted_at: store.Index<Moment>,
}

pub UploadIndexes is store.Indexes<Text, Upload> {
  fn add_keys(edit self, _id: Text, upload: Upload) {
    @lab.add(upload.lab)
    if upload.answers_retries() {
      @content.add_unique((upload.lab, upload.sent_as(), upload.sha256))
      if upload.text_sha256 is some(hash) { @text.add_unique((upload.lab, upload.sent_as(), hash)) }
    }

    if upload.status is :checking(_) | :accepted(_) {
      @release.add_unique((upload.lab, upload.release))
    }

    if upload.status is :checking(_) { @waiting_by_lab.add(upload.lab) }
    if upload.status is :accepted(how) { @accepted_at.add(how.at) }
  }
}

// What a list shows of a gene. A whole gene can take megabytes, so a walk over those could run out
// of memory.
pub data Summary {
  type_name: Text? = none,
  name: Text?,
  location: Location,
  transcript_count: Int,
  feature_count: Int,
}

pub data SummaryIndexes { id_or_name: store.Index<Text> }

pub SummaryIndexes is store.Indexes<(Text, Text), Summary> {
  fn add_keys(edit self, key: (Text, Text), summary: Summary) {
    @id_or_name.add(key.1)
    if summary.name is some(name) and name != key.1 { @id_or_name.add(name) }
  }
}

pub type State {
  pub labs: store.Table<Text, Lab> = store.Table(),
  pub staff: store.Table<(Text, Text), Post, store.InMemory, PostIndexes> = store.Table(),
  // By lab and key. A key is replaced at most once.
  pub replaced_keys: store.Table<(Text, Text), ()> = store.Table(),
  pub uploads: store.Table<Text, Upload, store.InMemory, UploadIndexes> = store.Table(),
  // By lab, name and hash: a renamed release whose own file was then sent under its new name. That
  // request may be retried too, after the release has another name still.
  pub aliases: store.Table<(Text, Text, Text), Text> = store.Table(),
  // The same by the text's hash. They're kept apart, since one file's text can be another's bytes.
  pub text_aliases: store.Table<(Text, Text, Text), Text> = store.Table(),
  // The names of the files that working_copies.stet has begun to write, and hasn't yet removed.
  pub working_copies: store.Table<Text, ()> = store.Table(),
  // By upload and gene. A release is too large for one change, so its genes are saved while it's
  // still `checking`, and count only once it's `accepted`.
  pub genes: store.Table<(Text, Text), Gene, store.OnDisk> = store.Table(),
  pub summaries: store.Table<(Text, Text), Summary, store.OnDisk, SummaryIndexes> = store.Table(),
}

pub State is store.Tables

pub const database = saved_state.Database<State>.new()

pub fn State.is_checking(self, upload: Str) -> Bool {
  @uploads.get(upload)?.status is some(:checking(_))
}

// Returns the id of the upload that answered when this file was first sent under this name. The
// bytes come first, since an upload that's known only by those may share its text with a later one.
pub fn State.retried_upload(self, lab: Text, release: Text, file: Fingerprint) -> Text? {
  by_bytes = (lab, release, file.sha256)
  if @uploads.find(it => it.content, by_bytes) is some((id, _)) { return id }
  if @aliases.get(by_bytes) is some(id) { return id }

  by_text = (lab, release, try file.text_sha256)
  if @uploads.find(it => it.text, by_text) is some((id, _)) { return id }
  @text_aliases.get(by_text)
}

pub fn State.put_gene(edit self, upload: Str, gene: Gene) {
  @genes.put((upload, gene.id), gene)
  @summaries.put((upload, gene.id), Summary {
    type_name: gene.type_name,
    name: gene.name,
    location: gene.location,
    transcript_count: gene.transcripts.size,
    feature_count: gene.feature_count(),
  })
}

pub fn State.remove_gene(edit self, upload: Str, gene: Str) {
  @genes.remove((upload, gene))
  @summaries.remove((upload, gene))
}

// A member who deletes their account leaves every lab. What they set up stays with the lab.
pub fn State.remove_member(edit self, edit _tx: Tx, member: Str) {
  for key in @staff.all_with_key(it => it.member, member).keys() { @staff.remove(key) }
}

pub State is saved_state.Stored {
  keeps_members = true
  keeps_files = true

  // This runs after every change. If a rule is broken, nothing is saved.
  fn rules(before: State, after: State, edit tx: Tx) {
    // A new table won't compile until it's listed here.
    State {
      labs,
      staff: _,
      replaced_keys: _,
      uploads,
      aliases,
      text_aliases,
      working_copies: _,
      genes,
      summaries,
    } = after

    labs_stay = labs.all_changes(before.labs, (_, _, lab) => lab is not none)
    kept_labs_stay = tx.keeps_rule("a lab is never removed", labs_stay)
    proved require kept_labs_stay

    decided_once =
      uploads.all_changes(before.uploads, (_, earlier, later) => may_become(earlier, later))
    kept_decided_once =
      tx.keeps_rule("an upload is decided once, and is then only renamed", decided_once)
    proved require kept_decided_once

    no_repeats = uploads.all_changes(before.uploads, (_, earlier, later) => {
      upload = later else return true
      was = earlier else return after.has_only(upload)
      was.release == upload.release or after.has_one_named(upload.lab, upload.release)
    })

    kept_no_repeats =
      tx.keeps_rule("a new upload isn't a retry, and a new name is free", no_repeats)
    proved require kept_no_repeats

    // That rule relies on the indexes' keys, and this says the same without them.
    if not tx.skips_proof {
      proved require if before.has_no_repeats() { after.has_no_repeats() }
    }

    aliases_stay = aliases.all_old_rows(before.aliases, _ => false)
      and text_aliases.all_old_rows(before.text_aliases, _ => false)
    kept_aliases_stay = tx.keeps_rule("an alias is never altered or removed", aliases_stay)
    proved require kept_aliases_stay

    no_alias_repeats = uploads.all_changes(before.uploads, (_, earlier, later) => {
      upload = later else return true
      earlier is not none or not after.has_alias_for(upload)
    })

    kept_no_alias_repeats = tx.keeps_rule("a new upload isn't an alias's retry", no_alias_repeats)
    proved require kept_no_alias_repeats

    only_imports = genes.all_changes(
      before.genes,
      (key, _, _) => stays_undecided(before, after, key.0),
    )
      and summaries.all_changes(
        before.summaries,
        (key, _, _) => stays_undecided(before, after, key.0),
      )
    kept_only_imports = tx.keeps_rule("only an undecided upload's genes change", only_imports)
    proved require kept_only_imports

    all_or_none = uploads.all_changes(before.uploads, (id, _, later) => match later?.status {
      some(:accepted(how)) => after.has_gene_count(id, how.gene_count)
      some(:rejected(_) | :failed) => after.has_gene_count(id, 0)
      some(:checking(_)) | none => true
    })

    tx.guard_rule(
      "an accepted upload has all of its genes, and a refused one has none",
      all_or_none,
    )
  }
}

fn may_become(earlier: Upload?, later: Upload?) -> Bool {
  now = later else return false
  was = earlier
    else return now.status is :checking(file)
      and now.sha256 == file.sha256
      and now.renamed_from is none

  if was.status is :accepted(_) { return now == was or now == was.renamed(now.release) }

  :checking(file) = was.status else return now == was
  match now.status {
    :checking(_) => now == was
    :accepted(how) if how.original != file => false
    :rejected(how) if not how.is_final => false
    :accepted(_) | :rejected(_) | :failed => now == Upload { ..was, status: now.status }
  }
}

fn State.has_only(self, upload: Upload) -> Bool {
  Upload { lab, release, sha256, .. } = upload
  @uploads.count_by(it => it.content, (lab, upload.sent_as(), sha256)) == 1
    and (upload.text_sha256 is not some(hash)
      or @uploads.count_by(it => it.text, (lab, upload.sent_as(), hash)) == 1)
    and @has_one_named(lab, release)
}

fn State.has_alias_for(self, upload: Upload) -> Bool {
  Upload { lab, release, sha256, text_sha256, .. } = upload
  @aliases.has((lab, release, sha256))
    or (text_sha256 is some(hash) and @text_aliases.has((lab, release, hash)))
}

fn State.has_one_named(self, lab: Text, release: Text) -> Bool {
  @uploads.count_by(it => it.release, (lab, release)) == 1
}

fn stays_undecided(before: State, after: State, upload: Str) -> Bool {
  before.is_checking(upload) and after.is_checking(upload)
}

fn State.has_gene_count(self, upload: Str, count: Int) -> Bool {
  @genes.count_under(upload) == count and @summaries.count_under(upload) == count
}
