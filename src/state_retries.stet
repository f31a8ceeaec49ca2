// What makes a retry: the same lab sends the same bytes or the same text, under the same name as
// before. It doesn't matter which key sends it, or when, or what the release is called now.
//
// A retry's keys are looked up in two places. The uploads' indexes have the request that made each
// upload. The aliases have each renamed release's own file that was sent under its new name, since
// that request may be retried too, after the release has another name still.
part of state

// What a file is known by. `text_sha256` is that of its text, unpacked once if it's packed. A
// packed file that's damaged or too large has none, and nor has an upload from before it was kept.
pub data Fingerprint { sha256: Text, text_sha256: Text? }

pub fn Fingerprint.matches(self, other: Fingerprint) -> Bool {
  @sha256 == other.sha256 or (@text_sha256 is not none and @text_sha256 == other.text_sha256)
}

pub fn Upload.fingerprint(self) -> Fingerprint {
  Fingerprint { sha256: @sha256, text_sha256: @text_sha256 }
}

// A lab, the name that a file was sent as, and a hash.
pub type RetryKey = (Text, Text, Text)

// Each kind has its own index and its own aliases, since one file's text can be another's bytes.
data RetryKeys { by_bytes: RetryKey, by_text: RetryKey? }

fn retry_keys(lab: Text, sent_as: Text, file: Fingerprint) -> RetryKeys {
  RetryKeys {
    by_bytes: (lab, sent_as, file.sha256),
    by_text: file.text_sha256.map(hash => (lab, sent_as, hash)),
  }
}

fn Upload.retry_keys(self) -> RetryKeys { retry_keys(@lab, @sent_as(), @fingerprint()) }

// If it doesn't, its file gets another check when it's sent again.
fn Upload.answers_retries(self) -> Bool {
  match @status {
    :checking(_) | :accepted(_) => true
    :rejected(how) => how.is_final
    :failed => false
  }
}

fn UploadIndexes.add_retry_keys(edit self, upload: Upload) {
  if not upload.answers_retries() { return }

  keys = upload.retry_keys()
  @by_bytes.add_unique(keys.by_bytes)
  if keys.by_text is some(key) { @by_text.add_unique(key) }
}

// Makes it a retry of the upload `id` to send this file under this name, from now on.
pub fn State.add_alias(edit self, lab: Text, release: Text, file: Fingerprint, id: Text) {
  keys = retry_keys(lab, release, file)
  @aliases_by_bytes.insert(keys.by_bytes, id)
  if keys.by_text is some(key) { @aliases_by_text.insert(key, id) }
}

// Returns the id of the upload that answered when this file was first sent under this name. The
// bytes come first, since an upload that's known only by those may share its text with a later one.
pub fn State.retried_upload(self, lab: Text, release: Text, file: Fingerprint) -> Text? {
  keys = retry_keys(lab, release, file)
  if @uploads.find(it => it.by_bytes, keys.by_bytes) is some((id, _)) { return id }
  if @aliases_by_bytes.get(keys.by_bytes) is some(id) { return id }

  by_text = try keys.by_text
  if @uploads.find(it => it.by_text, by_text) is some((id, _)) { return id }
  @aliases_by_text.get(by_text)
}

// `State.rules` asks these two about an upload that has just been added.

fn State.is_sole_answer_to_its_retries(self, upload: Upload) -> Bool {
  keys = upload.retry_keys()
  @uploads.count_by(it => it.by_bytes, keys.by_bytes) == 1
    and (keys.by_text is not some(key) or @uploads.count_by(it => it.by_text, key) == 1)
}

fn State.repeats_an_alias(self, upload: Upload) -> Bool {
  keys = upload.retry_keys()
  @aliases_by_bytes.has(keys.by_bytes) or (keys.by_text is some(key) and @aliases_by_text.has(key))
}
