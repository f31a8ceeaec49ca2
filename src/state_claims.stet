// What the claims in state.stet mean. These read the rows themselves, and no index.
part of state

// Whether the upload has been imported, or still may be.
pub spec fn Upload.is_live(self) -> Bool { @status is :checking(_) | :accepted(_) }

// Whether its file gets another check if it's sent again.
spec fn Upload.may_be_resent(self) -> Bool {
  @status is :failed or (@status is :rejected(how) and not how.is_final)
}

// Whether it has the same bytes or the same text.
pub spec fn Upload.is_file(self, file: Fingerprint) -> Bool {
  @sha256 == file.sha256 or (@text_sha256 is some(hash) and file.text_sha256 == hash)
}

// Whether sending this file as this release would be a retry of the upload.
pub spec fn Upload.is_repeated_by(self, lab: Str, release: Str, file: Fingerprint) -> Bool {
  not @may_be_resent() and @lab == lab and @sent_as() == release and @is_file(file)
}

// Whether a renamed release has answered this file under this name.
pub spec fn State.is_alias(self, lab: Text, release: Text, file: Fingerprint) -> Bool {
  @aliases_by_bytes.row((lab, release, file.sha256)) is not none
    or (file.text_sha256 is some(hash) and @aliases_by_text.row((lab, release, hash)) is not none)
}

pub spec fn Upload.holds_name(self, lab: Str, release: Str) -> Bool {
  @is_live() and @lab == lab and @release == release
}

spec fn clash(one: Upload, other: Upload) -> Bool {
  (one.is_live() and other.holds_name(one.lab, one.release))
    or (not one.may_be_resent() and other.is_repeated_by(one.lab, one.sent_as(), one.fingerprint()))
}

spec fn State.has_no_repeats(self) -> Bool {
  every a: Text, b: Text {
    if @uploads.row(a) is some(one) and @uploads.row(b) is some(other) and clash(one, other) {
      a == b
    }
  }
}

pub proof fn a_new_store_has_no_repeats() { claim State {}.has_no_repeats() }

// Each of a lab's releases has a name of its own. A rename frees a name, so this alone wouldn't
// stop a second import.
pub proof fn a_labs_releases_have_different_names(state: State, a: Text, b: Text) {
  require state.has_no_repeats()

  claim if state.uploads.row(a) is some(one)
      and state.uploads.row(b) is some(other)
      and one.status is :accepted(_)
      and other.status is :accepted(_)
      and one.lab == other.lab
      and one.release == other.release {
    a == b
  }
}

// No file is imported twice from the same request, however either copy was packed, and whatever
// it's called now.
pub proof fn no_retry_is_imported(state: State, a: Text, b: Text) {
  require state.has_no_repeats()

  claim if state.uploads.row(a) is some(one)
      and state.uploads.row(b) is some(other)
      and one.status is :accepted(_)
      and other.status is :accepted(_)
      and one.lab == other.lab
      and (one.sha256 == other.sha256
        or (one.text_sha256 is not none and one.text_sha256 == other.text_sha256))
      and one.sent_as() == other.sent_as() {
    a == b
  }
}

// No change, such as a rename, makes a retry look like a new file, except by failing its upload.
pub proof fn a_retry_stays_one(
  was: Upload,
  now: Upload,
  lab: Text,
  release: Text,
  file: Fingerprint,
) {
  require may_become(was, now)

  claim if was.is_repeated_by(lab, release, file) {
    now.is_repeated_by(lab, release, file) or now.status is :failed
  }
}

// The status has an accepted upload's file, its counts and the time that lists are sorted by.
pub proof fn a_rename_changes_only_the_name(was: Upload, now: Upload) {
  require may_become(was, now)

  claim if now.release != was.release {
    was.status is :accepted(_)
      and now.status == was.status
      and (now.lab, now.sha256, now.text_sha256, now.size, now.received_at)
        == (was.lab, was.sha256, was.text_sha256, was.size, was.received_at)
  }
}

// The lab's own file, for as long as it's kept.
spec fn Upload.kept_file(self) -> File? {
  match @status {
    :checking(file) => file
    :accepted(how) => how.original
    :rejected(_) | :failed => none
  }
}

// No change swaps an upload's file, so the one that curators get is the one that it arrived with.
pub proof fn an_upload_keeps_its_file(was: Upload, now: Upload) {
  require may_become(was, now)

  claim now.kept_file() is none or now.kept_file() == was.kept_file()
}

// No change makes an upload one whose file may be sent again, except by failing it.
pub proof fn every_new_rejection_is_final(was: Upload, now: Upload) {
  require may_become(was, now)

  claim if now.may_be_resent() { was.may_be_resent() or now.status is :failed }
}
