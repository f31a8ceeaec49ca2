// A slow model of the checker, and files to try it on. It's written from SPEC.md and NOTES.md,
// works base by base, and calls nothing of the program's.
import json
import random

pub type Kind = comment | gene | mrna | exon | cds

// One line of a file.
pub data Row {
  kind: Kind,
  id: Text? = none,
  name: Text? = none,
  parents: List<Text> = [],
  sequence: Text = "chr1",
  start: Int = 10,
  end: Int = 40,
  strand: Text = "+",
  phase: Int = 0,
}

fn Row.text(self) -> Text {
  kind = match @kind {
    :comment => return ["", "# a note", "###"][@phase]
    :gene => "gene"
    :mrna => ["mRNA", "transcript"][@start % 2]
    :exon => "exon"
    :cds => "CDS"
  }

  var tags: List<Text> = ["Note=ID"]
  if @id is some(id) { tags.push("ID={id.percent_encode()}") }
  if @name is some(name) { tags.push("Name={name.percent_encode()}") }
  if not @parents.is_empty() {
    tags.push("Parent={@parents.map(id => id.percent_encode()).join(",")}")
  }

  "{@sequence}\tlab\t{kind}\t{@start}\t{@end}\t.\t{@strand}\t{@phase}\t{tags.join(";")}"
}

pub fn file_of(rows: [Row]) -> Text { rows.map(row => row.text() + "\n").join("") }

fn Row.bases(self) -> List<Int> { List.filled_by(@end - @start + 1, i => @start + i) }

// A row, with its line number.
data Line { number: Int, row: Row }

fn numbered(rows: [Row]) -> List<Line> {
  List.filled_by(rows.size, at => Line { number: at + 1, row: rows[at] })
}

fn children(lines: [Line], parent: Row, kind: Kind) -> List<Line> {
  lines.filter(line => line.row.kind == kind and line.row.parents.any(id => id == parent.id))
}

// Of two that begin at the same base, the one on the earlier line counts as first.
fn Line.place(self, strand: Str) -> (Int, Int) {
  (if strand == "+" { @row.start } else { -@row.end }, @number)
}

// A line's number, and the name of a rule that it breaks.
pub type Fault = (Int, Text)

pub fn report(rows: [Row]) -> List<Fault> {
  lines = numbered(rows)
  var found = Set<Fault>()
  for line in lines {
    if line.row.kind is :exon | :cds {
      is_known = line.row.parents.all(id => rows.any(it => it.kind is :mrna and it.id == id))
      if not is_known { found.add((line.number, "unknown_parent")) }
    }

    if line.row.kind is :gene {
      for transcript in children(lines, line.row, :mrna) {
        found.extend(coding_faults(line.row, transcript, children(lines, transcript.row, :cds)))
      }
    }
  }

  found.keys().sorted()
}

fn coding_faults(gene: Row, transcript: Line, coding: [Line]) -> List<Fault> {
  var found = List<Fault>()
  for line in coding {
    Line { number, row } = line
    if row.sequence != gene.sequence { found.push((number, "wrong_sequence")) }
    if row.strand != gene.strand { found.push((number, "wrong_strand")) }
    if not row.bases().all(base => gene.bases().has(base)) { found.push((number, "outside_gene")) }

    others = coding.filter(other => other.number != number)
    if bases_of(others).any(base => row.bases().has(base)) { found.push((number, "overlap")) }

    earlier = coding.filter(other => other.place(gene.strand) < line.place(gene.strand))
    if (bases_of(earlier).size + row.phase) % 3 != 0 { found.push((number, "wrong_phase")) }
  }

  if bases_of(coding).size % 3 != 0 { found.push((transcript.number, "incomplete_codon")) }
  found
}

fn bases_of(lines: [Line]) -> List<Int> { lines.flat_map(line => line.row.bases()) }

// Returns each gene of a sound file: its ID, and all that a curator should be shown of it.
pub fn genes(rows: [Row]) -> List<(Text, Text)> {
  lines = numbered(rows)
  lines.filter(line => line.row.kind is :gene).map(gene => {
    (gene.row.id else panic("a sound gene has an ID"), shown(lines, gene, gene.row.strand))
  })
}

// Returns a feature as JSON, with all that's under it.
fn shown(lines: [Line], line: Line, gene_strand: Str) -> Text {
  Line { number, row } = line
  var fields = List<Text>()
  if row.kind is :gene | :mrna {
    if row.id is some(id) { fields.push(`"id":` + json.quote(id)) }
    if row.name is some(name) { fields.push(`"name":` + json.quote(name)) }
  }

  location = json.object()
    .put("sequence", row.sequence)
    .put("start", row.start)
    .put("end", row.end)
    .put("strand", if row.strand == "+" { "plus" } else { "minus" })
  fields.push("\"line\":{number},\"location\":{location.finish()}")
  if row.kind is :cds { fields.push("\"phase\":{row.phase}") }

  lists: List<(Text, Kind)> = match row.kind {
    :gene => [("transcripts", :mrna)]
    :mrna => [("exons", :exon), ("coding", :cds)]
    else => []
  }

  for (field, kind) in lists {
    var parts = children(lines, row, kind)
    if kind is not :mrna { parts.sort_by(part => part.place(gene_strand)) }
    fields.push("\"{field}\":[{parts.map(part => shown(lines, part, gene_strand)).join(",")}]")
  }

  "\{{fields.join(",")}}"
}

// The rest makes files.

pub fn sound_release(edit rng: random.Rng, gene_count: Int) -> List<Row> {
  var rows: List<Row> = [Row { kind: :comment, phase: rng.below(3) }], transcripts = List<Text>()
  for g in 0..gene_count {
    id = "g/{g};é"
    gene = Row {
      kind: :gene,
      id,
      name: any_name(edit rng),
      sequence: "chr{rng.below(2)}",
      strand: ["+", "-"][rng.below(2)],
    }

    rows.push(gene)
    for t in 0..rng.below(3) {
      // A second transcript may share all of the first one's coding segments.
      sharers = List.filled_by(1 + rng.below(2), i => "t{g},{t},{i}")
      for sharer in sharers {
        mrna = Row { ..gene, kind: :mrna, id: sharer, name: any_name(edit rng), parents: [id] }
        rows.push(Row { ..mrna, start: 5 + rng.below(10), end: 35 + rng.below(10) })
      }

      transcripts.extend(sharers)
      rows.append(sound_coding(edit rng, Row { ..gene, kind: :cds, parents: sharers }))
      for _ in 0..rng.below(4) {
        start = 1 + rng.below(40)
        parents = [sharers[0], transcripts[rng.below(transcripts.size)]]
        rows.push(Row { ..gene, kind: :exon, parents, start, end: start + rng.below(9) })
      }
    }
  }

  rows
}

fn any_name(edit rng: random.Rng) -> Text? {
  if rng.below(3) == 0 { none } else { "Adh {rng.below(3)}" }
}

// Returns segments that differ from `like` only in their coordinates and phases.
fn sound_coding(edit rng: random.Rng, like: Row) -> List<Row> {
  var rows = List<Row>(), joined = 0, offset = 0
  count = rng.below(5)
  for i in 0..count {
    offset += rng.below(3)
    var length = 1 + rng.below(5)
    while i == count - 1 and (joined + length) % 3 != 0 { length += 1 }
    start = if like.strand == "+" { 10 + offset } else { 41 - offset - length }
    rows.push(Row { ..like, start, end: start + length - 1, phase: (3 - joined % 3) % 3 })
    joined += length
    offset += length
  }

  rows
}

// Changes one row. That needn't break a rule.
pub fn damage(edit rng: random.Rng, edit rows: List<Row>) {
  transcript = "t{rng.below(2)},0,0"
  edit row = rows[rng.below(rows.size)]
  match rng.below(7) {
    0 => row.start = (row.start + rng.below(7) - 3).clamp(1, row.end)
    1 => row.end = max(row.end + rng.below(13) - 3, row.start)
    2 => row.strand = if row.strand == "+" { "-" } else { "+" }
    3 => row.phase = rng.below(3)
    4 => row.sequence = "chr2"
    5 => if row.kind is :exon | :cds { row.parents = [transcript] }
    else => if row.kind is :exon | :cds { row.parents.push(transcript) }
  }
}
