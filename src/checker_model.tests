// Compares the checker with a slow model, which is written from SPEC.md and works base by base. It
// calls nothing of the checker's.
import random
import ./checker

data Row {
  kind: Text,
  id: Text = "",
  parent: Text = "",
  sequence: Text = "chr1",
  start: Int,
  end: Int,
  strand: Text,
  phase: Int = 0,
}

fn Row.text(self) -> Text {
  id = if @id.is_empty() { "" } else { "ID={@id};" }
  parent = if @parent.is_empty() { "" } else { "Parent={@parent}" }
  "{@sequence}\t.\t{@kind}\t{@start}\t{@end}\t.\t{@strand}\t{@phase}\t{id}{parent}\n"
}

fn Row.bases(self) -> List<Int> { List.filled_by(@end - @start + 1, i => @start + i) }

// Returns "LINE RULE" for each fault.
fn model_report(rows: [Row]) -> Set<Text> {
  var found = Set<Text>()
  for at, row in rows {
    line = at + 1
    if row.kind == "mRNA" {
      coding = rows.filter(other => other.kind == "CDS" and other.parent == row.id)
      if coding.flat_map(it => it.bases()).size % 3 != 0 { found.add("{line} incomplete_codon") }
    }

    if row.kind != "CDS" { continue }

    transcript = rows.first_where(it => it.id == row.parent) else {
      found.add("{line} unknown_parent")
      continue
    }

    gene = rows.first_where(it => it.id == transcript.parent) else panic("no gene is ever dropped")
    if row.sequence != gene.sequence { found.add("{line} wrong_sequence") }
    if row.strand != gene.strand { found.add("{line} wrong_strand") }
    if not row.bases().all(base => gene.bases().has(base)) { found.add("{line} outside_gene") }

    var bases_before = 0
    for other_at, other in rows {
      if other_at == at or other.kind != "CDS" or other.parent != row.parent { continue }
      if other.bases().any(base => row.bases().has(base)) { found.add("{line} overlap") }

      // Of two that begin at the same base, the one on the earlier line counts as first.
      comes_first = if gene.strand == "+" {
        (other.start, other_at) < (row.start, at)
      } else {
        (row.end, other_at) < (other.end, at)
      }

      if comes_first { bases_before += other.bases().size }
    }

    if (bases_before + row.phase) % 3 != 0 { found.add("{line} wrong_phase") }
  }

  found
}

fn sound_coding(edit rng: random.Rng, transcript: Str, strand: Str) -> List<Row> {
  var rows = List<Row>(), joined = 0, offset = 0
  count = rng.below(5)
  for i in 0..count {
    offset += rng.below(3)
    var length = 1 + rng.below(5)
    while i == count - 1 and (joined + length) % 3 != 0 { length += 1 }
    start = if strand == "+" { 10 + offset } else { 41 - offset - length }
    phase = (3 - joined % 3) % 3
    rows.push(Row {
      kind: "CDS",
      parent: transcript,
      start,
      end: start + length - 1,
      strand,
      phase,
    })

    joined += length
    offset += length
  }

  rows
}

fn sound_release(edit rng: random.Rng) -> List<Row> {
  var rows = List<Row>()
  for g in 0..=rng.below(3) {
    gene = Row { kind: "gene", id: "g{g}", start: 10, end: 40, strand: ["+", "-"][rng.below(2)] }
    rows.push(gene)
    for t in 0..rng.below(3) {
      rows.push(Row { ..gene, kind: "mRNA", id: "t{g}.{t}", parent: gene.id })
      rows.append(sound_coding(edit rng, "t{g}.{t}", gene.strand))
    }
  }

  rows
}

fn damage(edit rng: random.Rng, edit row: Row) {
  match rng.below(6) {
    0 => row.start = (row.start + rng.below(7) - 3).clamp(1, row.end)
    1 => row.end = max(row.end + rng.below(13) - 3, row.start)
    2 => row.strand = if row.strand == "+" { "-" } else { "+" }
    3 => row.phase = rng.below(3)
    4 => row.sequence = "chr2"
    else => if row.kind == "CDS" { row.parent = "t{rng.below(2)}.0" }
  }
}

// Returns what a release holds, as one text for each gene, transcript and coding segment.
fn stored(verdict: checker.Verdict) -> List<Text> {
  :sound(genes) = verdict else return []
  var rows = List<Text>()
  for gene in genes {
    rows.push(" {gene.id} {gene.location.start} {gene.location.end}")
    for transcript in gene.transcripts {
      rows.push("{gene.id} {transcript.id} {transcript.location.start} {transcript.location.end}")
      for segment in transcript.coding {
        rows.push("{transcript.id}  {segment.location.start} {segment.location.end}")
      }
    }
  }

  rows.sorted()
}

fn verdict_on(rows: [Row]) -> checker.Verdict {
  var file: List<u8>? = rows.map(row => row.text()).join("").into_bytes()
  checker.check(() => file.take(), () => {})
}

test "the report names just the lines that the model does, and a sound file loses nothing" {
  var rng = random.new(1), accepted = 0, rules_seen = Set<Text>()
  for _ in 0..3_000 {
    var rows = sound_release(edit rng)
    for _ in 0..rng.below(5) {
      at = rng.below(rows.size)
      damage(edit rng, edit rows[at])
    }

    rng.shuffle(edit rows)

    verdict = verdict_on(rows)
    expected = model_report(rows)
    if verdict is :faulty(found) {
      expect not found.is_empty()
      expect found.map(it => "{it.line} {it.rule.name}").sorted() == expected.keys().sorted()
      rules_seen.extend(found.map(it => "{it.rule.name}"))
    } else {
      expect expected.is_empty()
      expect stored(verdict) == rows.map(it => "{it.parent} {it.id} {it.start} {it.end}").sorted()
      accepted += 1
    }
  }

  // The generator has to reach both verdicts, and every rule that the model knows.
  expect accepted > 500 and rules_seen.size == 7
}
