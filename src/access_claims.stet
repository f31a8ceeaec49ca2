// Proves that asking for an upload or its report tells an outsider nothing. Nothing calls this.
part of access

type Outcome = shown(Upload) | refused(error.Error)

fn Viewer.outcome(self, state: State, id: Str) -> Outcome {
  :shown(@upload(state, id) catch refusal { return :refused(refusal) })
}

// This doesn't call `manages`, or a mistake there would change the rule along with the code.
fn Viewer.is_insider(self, state: State, lab: Str) -> Bool {
  @key_lab == lab or @caller.role >= admin_role or state.staff.has((lab, @caller.id))
}

// Adding or altering another lab's upload changes no answer, and no refusal.
pub fn uploads_are_private(
  edit state: State,
  viewer: Viewer,
  asked_id: Str,
  id: Str,
  upload: Upload,
) -> ProofOnly<Bool> fails nothing {
  claim result

  was_visible = state.uploads.get(id) is some(earlier) and viewer.is_insider(state, earlier.lab)
  if was_visible or viewer.is_insider(state, upload.lab) { return proof_only(true) }

  before = viewer.outcome(state, asked_id)
  state.uploads.put(id, upload)
  after = viewer.outcome(state, asked_id)
  proof_only(identical(before, after))
}
