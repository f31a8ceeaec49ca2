// Compares the checker with the model in model.tests, on generated files, both plain and packed.
import codec
import gzip
import json
import random
import sha256
import ./checker { Limits, Verdict }
import ./model { Row }
import ./packed
import ./problems { Problem, Rule }

// Returns a file's next chunk, which may end anywhere.
fn next_chunk(edit rng: random.Rng, file: [u8], edit at: Int) -> List<u8>? {
  if at == file.size { return none }
  from = replace(edit at, min(at + 1 + rng.below(300), file.size))
  copy file[from..at]
}

fn text_of(edit rng: random.Rng, rows: [Row]) -> Text {
  model.file_of(rows).replace("\n", ["\n", "\r\n"][rng.below(2)])
}

fn verdict_on(edit rng: random.Rng, file: [u8], limits: Limits = Limits {}) -> Verdict {
  var at = 0
  checker.check(() => next_chunk(edit rng, file, edit at), () => {}, limits)
}

fn text_hash_of(edit rng: random.Rng, file: [u8], limits: Limits) -> Text? {
  var hasher = packed.Hasher(limits), at = 0
  while next_chunk(edit rng, file, edit at) is some(chunk) {
    hasher.add(chunk, () => {})
  }

  hasher.fingerprint(hash_of(file)).text_sha256
}

fn hash_of(bytes: [u8]) -> Text { codec.hex(sha256.sha256(bytes)) }

// Packs the text as two members, and may spoil that. Returns the rules that it broke by doing so.
fn compare_packed(edit rng: random.Rng, text: [u8], limits: Limits, plain: Verdict) -> List<Text> {
  middle = rng.below(text.size + 1)
  var file = gzip.compress(text[..middle]) + gzip.compress(text[middle..])
  var unpacked_bytes = text.size, fault: Rule? = none, at = 0
  match rng.below(8) {
    0 => {
      file.truncate(file.size - 1 - rng.below(15))
      fault = :bad_gzip
    }
    1 if not text.is_empty() => {
      unpacked_bytes = rng.below(text.size)
      fault = :file_too_large
    }
    else => {}
  }

  packed_limits = Limits { ..limits, unpacked_bytes }
  verdict = packed.check(() => next_chunk(edit rng, file, edit at), () => {}, packed_limits)
  text_hash = text_hash_of(edit rng, file, packed_limits)
  expect text_hash_of(edit rng, text, limits) == hash_of(text)

  rule = fault else {
    expect verdict == plain and text_hash == hash_of(text)
    return []
  }

  expect verdict == :faulty([Problem { line: 1, rule }]) and text_hash is none
  [rule.name]
}

// Returns the rules that a generated file broke.
fn compare_one_file(edit rng: random.Rng) -> List<Text> {
  var rows = model.sound_release(edit rng, 1 + rng.below(3))
  for _ in 0..rng.below(5) { model.damage(edit rng, edit rows) }
  rng.shuffle(edit rows)
  if rng.below(4) == 0 { model.add_sequence(edit rng, edit rows) }

  // Now and then, a limit is low enough to reach.
  limits = Limits {
    features: 1 + rng.below(500),
    features_per_gene: 1 + rng.below(200),
    line_bytes: model.max_line_bytes,
    skipped_types: 1 + rng.below(12),
  }

  // Without its line feed, an empty last line would be no line at all.
  var text = text_of(edit rng, rows)
  is_cut = rng.below(20) == 0 and text.size > 1 and not text.ends_with("\n\n")
  if is_cut { text.truncate(text.size - 1) }

  expected =
    model.report(rows, is_cut, limits.features, limits.features_per_gene, limits.skipped_types)
  verdict = verdict_on(edit rng, text, limits)
  match verdict {
    :sound(genes, skipped) => {
      expect expected.is_empty() and skipped == model.skipped(rows)
      expect genes.map(gene => (gene.id, json.encode(gene))) == model.genes(rows)
    }
    :faulty(found) => {
      expect not found.is_empty() and found.map(it => it.line).is_sorted()
      expect found.map(it => (Int(it.line), "{it.rule.name}")).sorted() == expected
    }
  }

  expected.map(((_, rule)) => rule) + compare_packed(edit rng, text, limits, verdict)
}

test "the report names just the lines that the model does, and a sound file loses nothing" {
  var rng = random.new(1), accepted = 0, rules_seen = Set<Text>()
  for _ in 0..10_000 {
    broken = compare_one_file(edit rng)
    if broken.is_empty() { accepted += 1 }
    rules_seen.extend(broken)
  }

  // The generator has to reach both verdicts, and every rule, including any that's added.
  expect accepted > 2_000 and rules_seen.size == Rule.all.size
}

// Unlike the test above, this gets new files from `stet test --for`.
test "the checker agrees with the model from any seed" (seed: u32) {
  var rng = random.new(seed)
  _ = compare_one_file(edit rng)
}

// This doesn't use the model's report, which could share a mistake with the checker.
test "in a sound file, an unreadable place or phase is blamed on no other line" (seed: u32) {
  var rng = random.new(seed), rows = model.sound_release(edit rng, 2), spoiled = List<Int>()
  rng.shuffle(edit rows)
  for at in 0..rows.size {
    edit row = rows[at]
    flaw = [model.Flaw.sequence, :coordinates, :strand, :phase][rng.below(4)]
    if row.kind is :comment or (flaw is :phase and row.kind is not :cds) { continue }
    if rng.below(4) != 0 { continue }
    row.flaws.push(flaw)
    if row.kind is not :other { spoiled.push(at + 1) }
  }

  text = text_of(edit rng, rows)
  blamed = match verdict_on(edit rng, text) {
    :sound(_, _) => []
    :faulty(found) => found.map(it => Int(it.line))
  }

  expect blamed == spoiled
}

fn faults_in(edit rng: random.Rng, file: [u8]) -> List<model.Fault> {
  :faulty(found) = verdict_on(edit rng, file) else return []
  found.map(it => (Int(it.line), "{it.rule.name}")).sorted()
}

// Nor does this.
test "wherever a line is cut, that's reported, besides the faults of what's left" (seed: u32) {
  var rng = random.new(seed), rows = model.sound_release(edit rng, 1)
  rng.shuffle(edit rows)
  if rng.below(2) == 0 { model.add_sequence(edit rng, edit rows) }

  text = text_of(edit rng, rows).into_bytes()
  for _ in 0..50 {
    cut = text[..1 + rng.below(text.size)]
    if cut.ends_with("\n") { continue }

    last_line = cut.count(byte => byte == '\n') + 1
    expected = faults_in(edit rng, concat([cut, "\n"])) + [(last_line, "no_line_ending")]
    expect faults_in(edit rng, cut) == expected.sorted()
  }
}
