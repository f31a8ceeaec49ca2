// A slow model of the checker, and files to try it on. It's written from SPEC.md, README.md and
// NOTES.md, works base by base, and calls nothing of the program's.
import json
import random

// `fasta` is the directive that begins appended sequence, and `bases` is a line of that.
pub type Kind = comment | fasta | bases | gene | mrna | exon | cds | other

// A way to make part of a line unreadable, and the rule that it breaks.
pub table Flaw | rule: Str {
  length       | "line_too_long"
  columns      | "wrong_column_count"
  kind         | "unknown_type"
  sequence     | "bad_sequence"
  coordinates  | "bad_coordinates"
  strand       | "bad_strand"
  phase        | "wrong_phase"
  id           | "bad_attribute"
  name         | "bad_attribute"
  parent       | "bad_attribute"
}

// Only a line with the flaw `length` is longer.
pub const max_line_bytes = 300

// One line of a file.
pub data Row {
  kind: Kind,
  type_name: Text = "",  // An exon and a CDS don't use this.
  id: Text? = none,
  name: Text? = none,
  is_gencode: Bool = false,  // Whether its name is written as gene_name or transcript_name.
  has_decoys: Bool = false,  // Whether it has bad values for those of the two that aren't read.
  parents: List<Text> = [],
  sequence: Text = "chr1",
  start: Int = 10,
  end: Int = 40,
  strand: Text = "+",
  phase: Int = 0,
  flaws: List<Flaw> = [],
}

fn Row.text(self) -> Text {
  kind = match @kind {
    :comment => return ["", "# a note", "###"][@phase]
    :fasta => return "##FASTA"
    :bases => return [">chr1\tnote", "#\t", "ACGT"][@phase]
      + @write(:length, "", "N".repeat(max_line_bytes))
    :gene | :mrna | :other => @type_name[..]
    :exon => "exon"
    :cds => "CDS"
  }

  var tags: List<Text> = ["Note=ID"]
  if @id is some(id) { tags.push(@write(:id, "ID={id.percent_encode()}", "ID=")) }
  tags.extend(@decoys())
  if @name is some(name) {
    tag = if @is_gencode { @gencode_tag() else "Name" } else { "Name" }
    tags.push(@write(:name, "{tag}={name.percent_encode()}", "{tag}=%"))
  }

  tags.extend(@decoys())

  if not @parents.is_empty() {
    parents = @parents.map(id => id.percent_encode()).join(",")
    tags.push(@write(:parent, "Parent={parents}", "Parent=%0A"))
  }

  // A UTR is a mistyped CDS if it has a phase, and these others are mistyped even without one.
  is_misspelled = @flaws.has(:kind) and @start % 2 == 0
  mistyped = if is_misspelled { ["cds", " exon", "Gene", ""][@end % 4] } else { "five_prime_UTR" }
  has_phase = if @flaws.has(:kind) {
    not is_misspelled
  } else {
    not @flaws.has(:phase) and (@kind is not :other or @type_name.ends_with("_codon"))
  }

  [
    @write(:sequence, @sequence, ""),
    @write(:columns, "lab", "a\tlab"),
    @write(:kind, kind, mistyped),
    @write(:coordinates, "{@start}\t{@end}", "{@end + 1}\t{@start}"),
    @write(:length, ".", "0".repeat(max_line_bytes)),
    @write(:strand, @strand, "?"),
    if has_phase { "{@phase}" } else { "." },
    tags.join(";"),
  ].join("\t")
}

fn Row.gencode_tag(self) -> Str? {
  match @kind {
    :gene => "gene_name"
    :mrna => "transcript_name"
    else => none
  }
}

fn Row.decoys(self) -> List<Text> {
  has_name_tag = @name is not none and not @is_gencode
  ["gene_name", "transcript_name"]
    .filter(tag => @has_decoys and (has_name_tag or tag != @gencode_tag()))
    .map(tag => "{tag}=%")
}

fn Row.write(self, flaw: Flaw, sound: Str, flawed: Str) -> Text {
  if @flaws.has(flaw) { flawed } else { sound }
}

pub fn file_of(rows: [Row]) -> Text { rows.map(row => row.text() + "\n").join("") }

fn Row.positions(self) -> List<Int> { List.filled_by(@end - @start + 1, i => @start + i) }

// A base is a position on one sequence.
fn Row.bases(self) -> List<(Text, Int)> { @positions().map(position => (@sequence, position)) }

// A row, with its line number.
data Line { number: Int, row: Row }

fn numbered(rows: [Row]) -> List<Line> {
  List.filled_by(rows.size, at => Line { number: at + 1, row: rows[at] })
}

fn children(lines: [Line], parent: Row, kind: Kind) -> List<Line> {
  lines.filter(line => line.row.kind == kind and line.row.parents.any(id => id == parent.id))
}

// Of two that begin at the same base, the one on the earlier line counts as first.
fn Line.place(self, strand: Str) -> (Int, Int) {
  (if strand == "+" { @row.start } else { -@row.end }, @number)
}

// A line's number, and the name of a rule that it breaks.
pub type Fault = (Int, Text)

// `is_cut` says that the last row has no line feed.
pub fn report(
  rows: [Row],
  is_cut: Bool,
  max_features: Int,
  max_per_gene: Int,
  max_types: Int,
) -> List<Fault> {
  var found = Set<Fault>(), present = List<Line>(), features = 0, types = Set<Text>()
  fasta_at = rows.find_where(row => row.kind is :fasta) else rows.size
  for line in numbered(rows).filter(line => line.row.kind is not :comment | :fasta | :bases) {
    is_late = line.number > fasta_at
    row = if is_late { none } else { line.row.as_read() }
    if row?.kind == :other {
      is_new = types.add(line.row.type_name)
      if is_new and types.size == max_types + 1 { found.add((line.number, "too_many_types")) }
      continue
    }

    features += max(Set.of(row?.parents else []).size, 1)
    if features > max_features {
      found.add((line.number, "too_many_features"))
      return found.keys().sorted()
    }

    rules: List<Text> = if is_late { ["feature_after_fasta"] } else { line.row.own_faults() }
    for rule in rules { found.add((line.number, rule)) }
    readable = row else continue
    if readable.kind is :gene | :mrna {
      id = readable.id else continue
      if present.any(it => it.row.kind is :gene | :mrna and it.row.id == id) {
        found.add((line.number, "duplicate_id"))
        continue
      }
    }

    present.push(Line { number: line.number, row: readable })
  }

  if is_cut { found.add((rows.size, "no_line_ending")) }
  if features == 0 { found.add((1, "no_genes")) }
  for line in present { found.extend(family_faults(present, line, max_per_gene)) }
  found.keys().sorted()
}

// Leaves out the attributes that can't be read. A line of no known type counts as absent.
fn Row.as_read(self) -> Row? {
  if @flaws.any(flaw => flaw is :length | :columns | :kind) { return none }

  var row = self
  if @flaws.has(:id) { row.id = none }
  row.parents = if @flaws.has(:parent) { [] } else { Set.of(@parents).keys() }
  row
}

// The rules that a line breaks whatever else is in the file.
fn Row.own_faults(self) -> List<Text> {
  if @flaws.has(:length) { return ["line_too_long"] }
  if @flaws.has(:columns) { return ["wrong_column_count"] }

  (has_type, is_named) = (not @flaws.has(:kind), @kind is :gene | :mrna)
  checked = @flaws.filter(flaw => match flaw {
    :phase => has_type and @kind is :cds
    :id => has_type and is_named and @id is not none
    :name => has_type and is_named and @name is not none
    :parent => has_type and not @parents.is_empty()
    else => true
  })

  var rules = checked.map(flaw => "{flaw.rule}")
  row = @as_read() else return rules
  if is_named and @id is none { rules.push("missing_id") }
  if @parents.is_empty() != (@kind is :gene) or (@kind is :mrna and row.parents.size > 1) {
    rules.push("wrong_parent_count")
  }

  rules
}

fn Row.has_place(self) -> Bool {
  not @flaws.any(flaw => flaw is :sequence | :coordinates | :strand)
}

fn find(lines: [Line], kind: Kind, id: Str) -> Row? {
  lines.first_where(line => line.row.kind == kind and line.row.id == id)?.row
}

// The faults that show when a line is set beside its parents and its children.
fn family_faults(lines: [Line], line: Line, max_per_gene: Int) -> List<Fault> {
  Line { number, row } = line
  match row.kind {
    :comment | :fasta | :bases | :other => []
    :gene => {
      transcripts = children(lines, row, :mrna).filter(it => it.row.parents.size == 1)
      parts =
        transcripts.flat_map(it => children(lines, it.row, :exon) + children(lines, it.row, :cds))
      if transcripts.size + parts.size > max_per_gene { [(number, "gene_too_large")] } else { [] }
    }
    :mrna => {
      gene = if row.parents is [id] { find(lines, :gene, id) } else { none }
      var found = coding_faults(gene, line, children(lines, row, :cds))
      if row.parents.size == 1 and gene is none { found.push((number, "unknown_parent")) }
      found
    }
    :exon | :cds => {
      is_known = row.parents.all(id => find(lines, :mrna, id) is not none)
      if is_known { [] } else { [(number, "unknown_parent")] }
    }
  }
}

// A rule waits for the corrected file if it depends on a place that can't be read.
fn coding_faults(parent: Row?, transcript: Line, segments: [Line]) -> List<Fault> {
  coding = segments.filter(line => line.row.has_place())
  var found = List<Fault>()
  for line in coding {
    Line { number, row } = line
    others = coding.filter(other => other.number != number)
    if bases_of(others).any(base => row.bases().has(base)) { found.push((number, "overlap")) }

    gene = parent else continue
    if not gene.has_place() { continue }
    if row.sequence != gene.sequence { found.push((number, "wrong_sequence")) }
    if row.strand != gene.strand { found.push((number, "wrong_strand")) }
    if not row.positions().all(it => gene.positions().has(it)) {
      found.push((number, "outside_gene"))
    }
  }

  guide = if parent is some(gene) and gene.has_place() { gene } else { transcript.row }
  if not guide.has_place() or coding.size < segments.size { return found }

  for line in coding {
    earlier = coding.filter(other => other.place(guide.strand) < line.place(guide.strand))
    if (bases_of(earlier).size + line.row.phase) % 3 != 0 {
      found.push((line.number, "wrong_phase"))
    }
  }

  if bases_of(coding).size % 3 != 0 { found.push((transcript.number, "incomplete_codon")) }
  found
}

fn bases_of(lines: [Line]) -> List<(Text, Int)> { lines.flat_map(line => line.row.bases()) }

// Returns each gene of a sound file: its ID, and all that a curator should be shown of it.
pub fn genes(rows: [Row]) -> List<(Text, Text)> {
  lines = numbered(rows)
  lines.filter(line => line.row.kind is :gene).map(gene => {
    (gene.row.id else panic("a sound gene has an ID"), shown(lines, gene, gene.row.strand))
  })
}

// Counts a sound file's skipped lines by type.
pub fn skipped(rows: [Row]) -> Map<Text, Int> {
  others = rows.filter(row => row.kind is :other).map(row => row.type_name)
  Map.of(others, name => (name, others.count(it => it == name)))
}

// Returns a feature as JSON, with all that's under it.
fn shown(lines: [Line], line: Line, gene_strand: Str) -> Text {
  Line { number, row } = line
  var fields = List<Text>()
  if row.kind is :gene | :mrna {
    if row.id is some(id) { fields.push(`"id":` + json.quote(id)) }
    fields.push(`"type":` + json.quote(row.type_name))
    if row.name is some(name) { fields.push(`"name":` + json.quote(name)) }
  }

  location = json.object()
    .put("sequence", row.sequence)
    .put("start", row.start)
    .put("end", row.end)
    .put("strand", if row.strand == "+" { "plus" } else { "minus" })
  fields.push("\"line\":{number},\"location\":{location.finish()}")
  if row.kind is :cds { fields.push("\"phase\":{row.phase}") }

  lists: List<(Text, Kind)> = match row.kind {
    :gene => [("transcripts", :mrna)]
    :mrna => [("exons", :exon), ("coding", :cds)]
    else => []
  }

  for (field, kind) in lists {
    var parts = children(lines, row, kind)
    if kind is not :mrna { parts.sort_by(part => part.place(gene_strand)) }
    fields.push("\"{field}\":[{parts.map(part => shown(lines, part, gene_strand)).join(",")}]")
  }

  "\{{fields.join(",")}}"
}

// The rest makes files.

pub fn sound_release(edit rng: random.Rng, gene_count: Int) -> List<Row> {
  var rows: List<Row> = [Row { kind: :comment, phase: rng.below(3) }], transcripts = List<Text>()
  for g in 0..gene_count {
    id = "g/{g};é"
    gene = Row {
      kind: :gene,
      type_name: any_of(edit rng, ["gene", "pseudogene", "ncRNA_gene", "Odd 1%_gene"]),
      id,
      name: any_name(edit rng),
      sequence: "chr{rng.below(2)}",
      strand: ["+", "-"][rng.below(2)],
    }

    rows.push(gene)
    for _ in 0..rng.below(3) {
      type_name = any_of(edit rng, ["region", "three_prime_UTR", "start_codon", "stop_codon"])
      rows.push(Row { ..gene, kind: :other, type_name, id: any_of(edit rng, [id, "other"]) })
    }

    for t in 0..rng.below(3) {
      // A second transcript may share all of the first one's coding segments.
      sharers = List.filled_by(1 + rng.below(2), i => "t{g},{t},{i}")
      for sharer in sharers {
        mrna = Row { ..gene, kind: :mrna, id: sharer, name: any_name(edit rng), parents: [id] }
        type_name = any_of(edit rng, transcript_types)
        rows.push(Row { ..mrna, type_name, start: 5 + rng.below(10), end: 35 + rng.below(10) })
      }

      transcripts.extend(sharers)
      rows.append(sound_coding(edit rng, Row { ..gene, kind: :cds, parents: sharers }))
      for _ in 0..rng.below(4) {
        start = 1 + rng.below(40)
        parents = [sharers[0], transcripts[rng.below(transcripts.size)]]
        rows.push(Row { ..gene, kind: :exon, parents, start, end: start + rng.below(9) })
      }
    }
  }

  for edit row in rows {
    row.is_gencode = rng.below(2) == 0
    row.has_decoys = rng.below(2) == 0
  }

  rows
}

const transcript_types: List<Text> = [
  "mRNA", "transcript", "lnc_RNA", "tRNA", "pseudogenic_transcript", "C_gene_segment",
]

fn any_of(edit rng: random.Rng, choices: [Text]) -> Text { choices[rng.below(choices.size)] }

fn any_name(edit rng: random.Rng) -> Text? {
  if rng.below(3) == 0 { none } else { "Adh {rng.below(3)}" }
}

// Returns segments that differ from `like` only in their coordinates and phases.
fn sound_coding(edit rng: random.Rng, like: Row) -> List<Row> {
  var rows = List<Row>(), joined = 0, offset = 0
  count = rng.below(5)
  for i in 0..count {
    offset += rng.below(3)
    var length = 1 + rng.below(5)
    while i == count - 1 and (joined + length) % 3 != 0 { length += 1 }
    start = if like.strand == "+" { 10 + offset } else { 41 - offset - length }
    rows.push(Row { ..like, start, end: start + length - 1, phase: (3 - joined % 3) % 3 })
    joined += length
    offset += length
  }

  rows
}

// Ends the features with ##FASTA, usually after the last of them, and puts sequence after that.
pub fn add_sequence(edit rng: random.Rng, edit rows: List<Row>) {
  fasta_at = if rng.below(3) == 0 { rng.below(rows.size + 1) } else { rows.size }
  rows.insert(fasta_at, Row { kind: :fasta })
  for _ in 0..rng.below(4) {
    flaws: List<Flaw> = if rng.below(2) == 0 { [:length] } else { [] }
    at = fasta_at + 1 + rng.below(rows.size - fasta_at)
    rows.insert(at, Row { kind: :bases, phase: rng.below(3), flaws })
  }
}

// Changes, repeats or drops one row. That needn't break a rule.
pub fn damage(edit rng: random.Rng, edit rows: List<Row>) {
  if rows.is_empty() { return }

  at = rng.below(rows.size)
  ids = rows.filter_map(row => row.id) + ["nobody"]
  id = ids[rng.below(ids.size)]
  var row = rows.remove(at)
  match rng.below(15) {
    0 => row.start = (row.start + rng.below(7) - 3).clamp(1, row.end)
    1 => row.end = max(row.end + rng.below(13) - 3, row.start)
    2 => row.strand = if row.strand == "+" { "-" } else { "+" }
    3 => row.phase = rng.below(3)
    4 => row.sequence = "chr2"
    5 => row.parents = if rng.below(3) == 0 { [] } else { [id] }
    6 => row.parents.push(id)
    7 => row.id = if rng.below(2) == 0 { none } else { id }
    8 => rows.push(row)
    9 => return
    else => for _ in 0..=rng.below(2) { row.flaws.push(Flaw.all[rng.below(Flaw.all.size)]) }
  }

  rows.insert(at, row)
}
