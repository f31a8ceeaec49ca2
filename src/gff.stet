// Reads one line of a GFF3 file. It reads as much of a bad line as it can, so that the report can
// give all of its faults, and so that its children aren't blamed for them.
import ./annotation { Location, Phase, Position, Strand }
import ./lines { Line }
import ./problems { Rule }

const max_name_bytes = 255
const basic_types: List<Text> = ["gene", "mRNA", "transcript", "exon", "CDS"]
const transcript_endings: List<Text> = ["RNA", "_transcript", "_gene_segment"]

// A feature that's `skipped` is only counted, and has nothing but its `type_name`.
pub type Kind = gene | transcript | exon | coding | skipped

// A part is none if it's absent or unreadable. An exon or a coding segment has no `type_name`, `id`
// or `name`, and only a coding segment has a `phase`.
pub data Feature {
  kind: Kind? = none,
  type_name: Text? = none,
  id: Text? = none,
  name: Text? = none,
  parents: List<Text> = [],
  location: Location? = none,
  phase: Phase? = none,
  broken: List<Rule> = [],
}

// Whether it has all that's needed to store it, or to count it.
pub spec fn Feature.is_complete(self) -> Bool {
  @kind is some(kind) and (kind is :skipped or @location is not none) and @has_attributes_for(kind)
}

spec fn Feature.has_attributes_for(self, kind: Kind) -> Bool {
  match kind {
    :gene => @id is not none and @parents.is_empty()
    :transcript => @id is not none and @parents.size == 1
    :exon | :coding => not @parents.is_empty()
    :skipped => @type_name is not none
  }
}

// Returns none for a comment, a directive or a blank line.
pub fn parse_line(line: [u8]) -> Feature? {
  claim if result is some(read_line) and read_line.broken.is_empty() { read_line.is_complete() }
  claim (result is none) == (line.first() == '#' or line.all(byte => byte.is_space()))

  // No CDS is skipped, nor any other type with a phase but a codon. A skipped line keeps its type.
  claim if result is some(read_line) and read_line.kind == :skipped {
    line.split('\t').list() is [_, _, written, _, _, _, _, phase, _]
      and written != "CDS"
      and (phase == "." or written == "start_codon" or written == "stop_codon")
      and read_line.type_name is some(name)
      and name.bytes == written
  }

  if line.starts_with("#") or line.trim().is_empty() { return none }

  [sequence, _source, type_column, start, end, _score, strand, phase, attributes] = line.split('\t')
      .list()
    else return Feature { broken: [:wrong_column_count] }

  type_name = parse_type(type_column)
  var feature = Feature { kind: if type_name is some(name) { kind_of(name, phase) } else { none } }
  if feature.kind is some(:gene | :transcript | :skipped) { feature.type_name = type_name }
  if feature.kind is some(:skipped) { return feature }

  feature.read_location(sequence, start, end, strand)
  kind = feature.kind else {
    feature.broken.push(:unknown_type)
    return feature
  }

  if kind is :coding {
    feature.phase = parse_phase(phase)
    if feature.phase is none { feature.broken.push(:wrong_phase) }
  }

  feature.read_attributes(kind, attributes)
  feature
}

// The rest of the file is then sequence, and isn't for `parse_line`.
pub fn begins_sequence(line: [u8]) -> Bool { line == "##FASTA" }

// Files get joined end to end, and the later one's features mustn't pass for sequence.
pub fn is_feature_after_fasta(line: Line) -> Bool {
  match line {
    :whole(text) => text.first() is not some('>' | '#') and text.find('\t') is not none
    :too_long(long) => long.first is not '>' | '#' and long.has_tab
  }
}

// A type is taken as it's written, with no escapes undone.
fn parse_type(column: [u8]) -> Str? {
  if is_name(column) { column.utf8() } else { none }
}

fn kind_of(type_name: Str, phase: [u8]) -> Kind? {
  match type_name {
    "exon" => :exon
    "CDS" => :coding
    "gene" | "pseudogene" => :gene
    "transcript" => :transcript
    _ if type_name.ends_with("_gene") => :gene
    _ if transcript_endings.any(ending => type_name.ends_with(ending)) => :transcript
    _ if may_be_mistyped(type_name, phase) => none
    else => :skipped
  }
}

// Skipping a line that was meant to be checked would hide its faults.
fn may_be_mistyped(type_name: Str, phase: [u8]) -> Bool {
  (phase != "." and type_name is not "start_codon" | "stop_codon")
    or basic_types.any(basic => type_name.trim().equals_no_case_ascii(basic))
}

fn parse_position(column: [u8]) -> Position? { Position.of(try Int.of(try column.to_u64())) }

fn parse_strand(column: [u8]) -> Strand? {
  match column {
    ['+'] => :plus
    ['-'] => :minus
    else => none
  }
}

fn parse_phase(column: [u8]) -> Phase? {
  [digit] = column else return none
  Phase.of(Int(digit) - Int('0'))
}

// Undoes GFF3's percent escapes.
fn parse_name(escaped: [u8]) -> Text? {
  name = try (try escaped.utf8()).percent_decode()
  if is_name(name) { name } else { none }
}

fn is_name(name: [u8]) -> Bool {
  1 <= name.size <= max_name_bytes and name.all(byte => byte >= ' ' and byte != 0x7f)
}

fn parse_span(start_column: [u8], end_column: [u8]) -> (Position, Position)? {
  (start, end) = (try parse_position(start_column), try parse_position(end_column))
  if start <= end { (start, end) } else { none }
}

fn Feature.read_location(
  edit self,
  sequence_column: [u8],
  start_column: [u8],
  end_column: [u8],
  strand_column: [u8],
) {
  sequence = parse_name(sequence_column)
  span = parse_span(start_column, end_column)
  strand = parse_strand(strand_column)
  if sequence is none { @broken.push(:bad_sequence) }
  if span is none { @broken.push(:bad_coordinates) }
  if strand is none { @broken.push(:bad_strand) }

  (start, end) = span else return
  @location = Location { sequence: sequence else return, start, end, strand: strand else return }
}

// GENCODE writes no Name, but has a tag of its own for each kind.
fn name_tag_in(column: [u8], kind: Kind) -> Str {
  if column.split(';').any(attribute => attribute.trim().starts_with("Name=")) { return "Name" }
  if kind is :gene { "gene_name" } else { "transcript_name" }
}

// Attributes that aren't stored aren't checked. They stay in the original file.
fn Feature.read_attributes(edit self, kind: Kind, column: [u8]) {
  proved require @parents.is_empty() and kind is not :skipped
  claim @kind == old @kind and @location == old @location
  claim if @broken.is_empty() { (old @broken).is_empty() and @has_attributes_for(kind) }

  is_named = kind is :gene | :transcript
  name_tag: Str? = if is_named { name_tag_in(column, kind) } else { none }
  var has_id = false, has_name = false, has_parent = false
  for attribute in column.split(';') {
    invariant if @broken.is_empty() {
      (old @broken).is_empty()
        and (not has_id or @id is not none)
        and has_parent != @parents.is_empty()
    }

    (tag, after) = attribute.trim().cut('=')
    value = after else continue
    if tag == "ID" and is_named {
      @id = @read_name(value, is_repeat: has_id) else @id
      has_id = true
    } else if name_tag is some(wanted) and tag == wanted {
      @name = @read_name(value, is_repeat: has_name) else @name
      has_name = true
    } else if tag == "Parent" {
      for parent in value.split(',') {
        invariant if @broken.is_empty() {
          (old @broken).is_empty() and (not @parents.is_empty() or not _rest.remaining().is_empty())
        }

        if @read_name(parent, is_repeat: has_parent) is some(id) { @parents.push(id) }
      }

      has_parent = true
    }
  }

  @parents.sort()
  @parents.dedup()
  if is_named and not has_id { @broken.push(:missing_id) }

  has_right_parents = match kind {
    :gene => not has_parent
    :transcript => has_parent and @parents.size <= 1
    :exon | :coding => has_parent
    :skipped => true
  }

  if not has_right_parents { @broken.push(:wrong_parent_count) }
}

fn Feature.read_name(edit self, escaped: [u8], is_repeat: Bool) -> Text? {
  name = if is_repeat { none } else { parse_name(escaped) }
  if name is none { @broken.push_unique(:bad_attribute) }
  name
}
