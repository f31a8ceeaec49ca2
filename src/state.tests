// These break each rule in `State.rules` on purpose. The server never does, so nothing else would
// notice if one were weakened.

fn accepted(gene_count: Int, contents: Str = "genes") -> Status {
  :accepted(Acceptance {
    original: attachments.fake_file(contents),
    gene_count,
    at: Moment.epoch(),
  })
}

fn rejected(is_final: Bool = true) -> Status {
  :rejected(Rejection {
    report: attachments.fake_file(),
    problem_count: 1,
    at: Moment.epoch(),
    is_final,
  })
}

fn checking(contents: Str = "genes") -> Status { :checking(attachments.fake_file(contents)) }

fn State.set(
  edit self,
  take status: Status,
  id: Str = "u",
  release: ReleaseName = "v1",
  contents: Str = "genes",
  lab: Str = "lab",
  text: Str? = none,
) {
  @uploads.put(id, Upload {
    lab,
    release,
    sha256: attachments.fake_file(contents).sha256,
    text_sha256: text else contents,
    working_copy: "",
    size: 5,
    received_at: Moment.epoch(),
    status,
  })
}

fn State.add_gene(edit self, id: Str) {
  @put_gene("u", Gene(id, "gene", none, 1, Location {
    sequence: "c",
    start: 1,
    end: 9,
    strand: :plus,
  }))
}

fn State.rename(edit self, release: ReleaseName) {
  _ = @uploads.update("u", upload => { upload = upload.renamed(release) })
}

// Returns whether the rules allow this edit of a State with one upload, which has one gene.
fn is_allowed(take status: Status, make_edit: fn(edit State)) -> Bool {
  var before = State {}
  before.labs.put("lab", Lab { name: "lab" })
  before.set(status)
  before.add_gene("g")
  var after = copy before, tx = saved_state.fake_tx("", Moment.epoch())
  make_edit(edit after)
  saved_state.run_rules(before, after, edit tx)
  tx.broken_rule is none
}

test "a lab is never removed" {
  expect not is_allowed(checking(), state => state.labs.remove("lab"))
}

test "an upload is decided once, and is then only renamed" {
  expect is_allowed(checking(), state => state.set(checking(), "u2", "v2"))
  expect not is_allowed(checking(), state => state.set(accepted(0), "u2", "v2"))
  expect not is_allowed(checking(), state => state.set(checking("another file"), "u2", "v2"))
  expect not is_allowed(checking(), state => state.set(checking(), release: "v2"))
  expect not is_allowed(checking(), state => state.set(accepted(1, "another file")))
  expect not is_allowed(checking(), state => state.set(checking("another file")))
  expect not is_allowed(checking(), state => state.uploads.remove("u"))
  expect not is_allowed(accepted(1), state => state.set(checking()))
  expect is_allowed(accepted(1), state => state.rename("v2"))
  expect not is_allowed(each(checking(), rejected(), :failed), state => state.rename("v2"))
}

test "a rename changes only the name, and keeps the one that was sent" {
  field = each(0..7)
  expect not is_allowed(accepted(1), state => {
    state.rename("v2")
    _ = state.uploads.update("u", upload => match field {
      0 => upload.renamed_from = none
      1 => upload.renamed_from = "v2"
      2 => upload.lab = "another lab"
      3 => upload.sha256 = ""
      4 => upload.received_at += 1s
      5 => upload.text_sha256 = none
      else => upload.status = accepted(1, "another file")
    })
  })
}

test "a rename needs a free name, and frees the old one for any other file" {
  (contents, is_free) = each(("genes", false), ("new", true))
  expect is_free == is_allowed(accepted(1), state => {
    state.rename("v2")
    state.rename("v3")
    state.set(checking(contents), "u2", "v1", contents)
  })

  expect not is_allowed(accepted(1), state => {
    state.set(checking(contents), "u2", "v2", contents)
    state.rename("v2")
  })
}

test "a new upload isn't a retry, and its release is free" {
  (first, may_resend, may_correct) = each(
    (checking(), false, false),
    (accepted(1), false, false),
    (rejected(), false, true),
    (rejected(is_final: false), true, true),
    (Status.failed, true, true),
  )
  expect is_allowed(first, state => state.set(checking(), "u2")) == may_resend
  expect is_allowed(first, state => state.set(checking(), "u2", text: "new")) == may_resend
  expect is_allowed(first, state => {
    state.set(checking("packed"), "u2", contents: "packed", text: "genes")
  }) == may_resend

  expect is_allowed(first, state => state.set(checking("new"), "u2", contents: "new"))
    == may_correct
  expect is_allowed(first, state => state.set(checking(), "u2", "v2"))
  expect is_allowed(first, state => state.set(checking(), "u2", lab: "another lab"))
}

test "an alias stays, and no new upload repeats it" {
  key: (Text, Text, Text) = ("lab", "v2", attachments.fake_file("genes").sha256)
  text_key: (Text, Text, Text) = ("lab", "v2", "genes")
  var before = State {}, tx = saved_state.fake_tx("", Moment.epoch())
  before.set(accepted(0))
  before.aliases_by_bytes.put(key, "u")
  before.aliases_by_text.put(text_key, "u")
  var after = copy before
  change = each(0..7)
  match change {
    0 => after.set(checking("new"), "u2", "v2", "new")
    1 => after.set(checking(), "u2", "v2", text: "new")
    2 => after.set(checking("packed"), "u2", "v2", "packed", text: "genes")
    3 => after.aliases_by_text.put(text_key, "u2")
    4 => after.aliases_by_text.remove(text_key)
    5 => after.aliases_by_bytes.put(key, "u2")
    else => after.aliases_by_bytes.remove(key)
  }

  saved_state.run_rules(before, after, edit tx)
  expect (tx.broken_rule is none) == (change == 0)
}

test "only an undecided upload's genes change" {
  expect is_allowed(checking(), state => state.add_gene("h"))
  expect not is_allowed(each(accepted(1), rejected()), state => state.add_gene("h"))
  expect not is_allowed(accepted(1), state => state.genes.remove(("u", "g")))
  expect not is_allowed(accepted(1), state => state.summaries.remove(("u", "g")))
}

test "an accepted upload has all of its genes, and a refused one has none" {
  expect is_allowed(checking(), state => state.set(accepted(1)))
  expect not is_allowed(checking(), state => state.set(each(accepted(2), rejected(), :failed)))
}

test "a new rejection is final" {
  is_final = each(true, false)
  var before = State {}, tx = saved_state.fake_tx("", Moment.epoch())
  before.set(checking())
  var after = copy before
  after.set(rejected(is_final))
  saved_state.run_rules(before, after, edit tx)
  expect (tx.broken_rule is none) == is_final
}
