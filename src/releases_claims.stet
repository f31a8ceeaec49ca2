// Proves that a curator who asks for something by its id learns nothing of an upload that isn't
// accepted. Nothing calls this. The lists walk rows, so they're left to privacy.tests.
part of releases

fn look_up(state: State, release: Str, gene: Str) -> (Release?, (File, Text, Text)?, Gene?) {
  (find_release(state, release), find_original(state, release), find_gene(state, release, gene))
}

// Adding such an upload, altering it, or saving one of its genes changes nothing that's found.
pub fn only_accepted_uploads_show(
  edit state: State,
  asked_release: Str,
  asked_gene: Str,
  id: Str,
  upload: Upload,
  gene: Gene,
) -> ProofOnly<Bool> fails nothing {
  claim result

  if upload.status is :accepted(_) or state.uploads.get(id)?.status is some(:accepted(_)) {
    return proof_only(true)
  }

  before = look_up(state, asked_release, asked_gene)
  state.uploads.put(id, upload)
  state.put_gene(id, gene)
  after = look_up(state, asked_release, asked_gene)
  proof_only(identical(before, after))
}
