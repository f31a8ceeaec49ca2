// The stored data, and the rules that every change to it follows.
import server/attachments { File }
import server/saved_state { Tx }
import server/store
import ./annotation { Gene, Location }

part state_claims, state_retries

pub type LabName = Text where 1 <= it.size <= 200 and not it.is_blank()
pub data Lab { name: LabName }

// A member's place on a lab's staff. Its key is the lab and the member.
pub data Post { since: Moment }
pub data PostIndexes { member: store.Index<Text> }

pub PostIndexes is store.Indexes<(Text, Text), Post> {
  fn add_keys(edit self, key: (Text, Text), _post: Post) { @member.add(key.1) }
}

pub type ReleaseName = Text
  where is_release_name(it), "must be 1 to 100 letters, digits, dots, dashes or underscores"

const release_name_letters =
  ascii_set_where(c => c is 'a'..='z' | 'A'..='Z' | '0'..='9' | '.' | '-' | '_')

fn is_release_name(name: Str) -> Bool {
  1 <= name.size <= 100 and name.bytes.all(byte => release_name_letters.has(byte))
}

pub data Acceptance {
  original: File,
  is_packed: Bool = false,
  gene_count: Int,
  skipped: Map<Text, Int> = Map(),  // The number of lines of each type that wasn't stored.
  at: Moment,
}

// Only a rejection from before other features were skipped isn't final. Its file deserves today's
// rules, so sending it again isn't a retry.
pub data Rejection { report: File, problem_count: Int, at: Moment, is_final: Bool = false }

// `failed` means that the service couldn't finish the check, through no fault of the file. The file
// of a rejected or failed upload is deleted, since nothing holds it then.
pub type Status = checking(File) | accepted(Acceptance) | rejected(Rejection) | failed

// One file that a lab sent as one of its releases.
pub data Upload {
  lab: Text,
  release: ReleaseName,
  sha256: Text,
  size: Int,
  received_at: Moment,
  working_copy: Text,  // Its name in working_copies.stet, while it's `checking`.
  status: Status,
  renamed_from: ReleaseName? = none,  // Its first name, if it has ever been renamed.
  text_sha256: Text? = none,
}

// The name that its pipeline gave it, and that a retry will have.
pub fn Upload.sent_as(self) -> ReleaseName { @renamed_from else @release }

pub fn Upload.renamed(self, release: ReleaseName) -> Upload {
  Upload { ..self, release, renamed_from: @sent_as() }
}

pub data UploadIndexes {
  lab: store.Index<Text>,
  // The upload that answers a retry. See state_retries.stet.
  by_bytes: store.Index<RetryKey>,
  by_text: store.Index<RetryKey>,
  // The upload that has taken a lab's name for a release.
  release: store.Index<(Text, Text)>,
  waiting_by_lab: store.Index<Text>,
  accepted_at: store.Index<Moment>,
}

pub UploadIndexes is store.Indexes<Text, Upload> {
  fn add_keys(edit self, _id: Text, upload: Upload) {
    @lab.add(upload.lab)
    @add_retry_keys(upload)
    if upload.status is :checking(_) | :accepted(_) {
      @release.add_unique((upload.lab, upload.release))
    }

    if upload.status is :checking(_) { @waiting_by_lab.add(upload.lab) }
    if upload.status is :accepted(how) { @accepted_at.add(how.at) }
  }
}

// What a list shows of a gene. A whole gene can take megabytes, so a walk over those could run out
// of memory.
pub data Summary {
  type_name: Text? = none,
  name: Text?,
  location: Location,
  transcript_count: Int,
  feature_count: Int,
}

pub data SummaryIndexes { id_or_name: store.Index<Text> }

pub SummaryIndexes is store.Indexes<(Text, Text), Summary> {
  fn add_keys(edit self, key: (Text, Text), summary: Summary) {
    @id_or_name.add(key.1)
    if summary.name is some(name) and name != key.1 { @id_or_name.add(name) }
  }
}

pub type State {
  pub labs: store.Table<Text, Lab> = store.Table(),
  pub staff: store.Table<(Text, Text), Post, store.InMemory, PostIndexes> = store.Table(),
  // By lab and key. A key is replaced at most once.
  pub replaced_keys: store.Table<(Text, Text), ()> = store.Table(),
  pub uploads: store.Table<Text, Upload, store.InMemory, UploadIndexes> = store.Table(),
  // The id of a renamed release whose own file was sent under its new name. See state_retries.stet.
  pub aliases_by_bytes: store.Table<RetryKey, Text> = store.Table(),
  pub aliases_by_text: store.Table<RetryKey, Text> = store.Table(),
  // The names of the files that working_copies.stet has begun to write, and hasn't yet removed.
  pub working_copies: store.Table<Text, ()> = store.Table(),
  // By upload and gene. A release is too large for one change, so its genes are saved while it's
  // still `checking`, and count only once it's `accepted`.
  pub genes: store.Table<(Text, Text), Gene, store.OnDisk> = store.Table(),
  pub summaries: store.Table<(Text, Text), Summary, store.OnDisk, SummaryIndexes> = store.Table(),
}

pub State is store.Tables {
  aliases_by_bytes as "aliases"
  aliases_by_text as "text_aliases"
}

pub const database = saved_state.Database<State>.new()

pub fn State.is_checking(self, upload: Str) -> Bool {
  @uploads.get(upload)?.status is some(:checking(_))
}

pub fn State.put_gene(edit self, upload: Str, gene: Gene) {
  @genes.put((upload, gene.id), gene)
  @summaries.put((upload, gene.id), Summary {
    type_name: gene.type_name,
    name: gene.name,
    location: gene.location,
    transcript_count: gene.transcripts.size,
    feature_count: gene.feature_count(),
  })
}

pub fn State.remove_gene(edit self, upload: Str, gene: Str) {
  @genes.remove((upload, gene))
  @summaries.remove((upload, gene))
}

// A member who deletes their account leaves every lab. What they set up stays with the lab.
pub fn State.remove_member(edit self, edit _tx: Tx, member: Str) {
  for key in @staff.all_with_key(it => it.member, member).keys() { @staff.remove(key) }
}

pub State is saved_state.Stored {
  keeps_members = true
  keeps_files = true

  // This runs after every change. If a rule is broken, nothing is saved.
  fn rules(before: State, after: State, edit tx: Tx) {
    // A new table won't compile until it's listed here.
    State {
      labs,
      staff: _,
      replaced_keys: _,
      uploads,
      aliases_by_bytes,
      aliases_by_text,
      working_copies: _,
      genes,
      summaries,
    } = after

    labs_stay = labs.all_changes(before.labs, (_, _, lab) => lab is not none)
    kept_labs_stay = tx.keeps_rule("a lab is never removed", labs_stay)
    proved require kept_labs_stay

    decided_once =
      uploads.all_changes(before.uploads, (_, earlier, later) => may_become(earlier, later))
    kept_decided_once =
      tx.keeps_rule("an upload is decided once, and is then only renamed", decided_once)
    proved require kept_decided_once

    no_repeats = uploads.all_changes(before.uploads, (_, earlier, later) => {
      upload = later else return true
      if earlier is none and not after.is_sole_answer_to_its_retries(upload) { return false }
      earlier?.release == upload.release or after.has_one_named(upload.lab, upload.release)
    })

    kept_no_repeats =
      tx.keeps_rule("a new upload isn't a retry, and a new name is free", no_repeats)
    proved require kept_no_repeats

    // That rule relies on the indexes' keys, and this says the same without them.
    if not tx.skips_proof {
      proved require if before.has_no_repeats() { after.has_no_repeats() }
    }

    aliases_stay = aliases_by_bytes.all_old_rows(before.aliases_by_bytes, _ => false)
      and aliases_by_text.all_old_rows(before.aliases_by_text, _ => false)
    kept_aliases_stay = tx.keeps_rule("an alias is never altered or removed", aliases_stay)
    proved require kept_aliases_stay

    no_alias_repeats = uploads.all_changes(before.uploads, (_, earlier, later) => {
      upload = later else return true
      earlier is not none or not after.repeats_an_alias(upload)
    })

    kept_no_alias_repeats = tx.keeps_rule("a new upload isn't an alias's retry", no_alias_repeats)
    proved require kept_no_alias_repeats

    only_imports = genes.all_changes(
      before.genes,
      (key, _, _) => stays_undecided(before, after, key.0),
    )
      and summaries.all_changes(
        before.summaries,
        (key, _, _) => stays_undecided(before, after, key.0),
      )
    kept_only_imports = tx.keeps_rule("only an undecided upload's genes change", only_imports)
    proved require kept_only_imports

    all_or_none = uploads.all_changes(before.uploads, (id, _, later) => match later?.status {
      some(:accepted(how)) => after.has_gene_count(id, how.gene_count)
      some(:rejected(_) | :failed) => after.has_gene_count(id, 0)
      some(:checking(_)) | none => true
    })

    tx.guard_rule(
      "an accepted upload has all of its genes, and a refused one has none",
      all_or_none,
    )
  }
}

fn may_become(earlier: Upload?, later: Upload?) -> Bool {
  now = later else return false
  was = earlier
    else return now.status is :checking(file)
      and now.sha256 == file.sha256
      and now.renamed_from is none

  if was.status is :accepted(_) { return now == was or now == was.renamed(now.release) }

  :checking(file) = was.status else return now == was
  match now.status {
    :checking(_) => now == was
    :accepted(how) if how.original != file => false
    :rejected(how) if not how.is_final => false
    :accepted(_) | :rejected(_) | :failed => now == Upload { ..was, status: now.status }
  }
}

fn State.has_one_named(self, lab: Text, release: Text) -> Bool {
  @uploads.count_by(it => it.release, (lab, release)) == 1
}

fn stays_undecided(before: State, after: State, upload: Str) -> Bool {
  before.is_checking(upload) and after.is_checking(upload)
}

fn State.has_gene_count(self, upload: Str, count: Int) -> Bool {
  @genes.count_under(upload) == count and @summaries.count_under(upload) == count
}
