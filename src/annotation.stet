// Genes, and the rules about their coding segments. Only this module can make a Gene, and no Gene
// breaks those rules.
import json { Json }
import server/store
import ./problems { Problem }

part annotation_claims

// Far more than the length of any known chromosome.
pub const max_position = 1_000_000_000_000

pub type Position = Int where 1 <= it <= max_position
pub type Strand = plus | minus
pub type Phase = Int where 0 <= it <= 2

// Both ends are included, as in GFF3.
pub data Location { sequence: Text, start: Position, end: Position, strand: Strand }
  where start <= end

// Each `line` is where the feature is in the uploaded file.
pub data Exon { line: Int, location: Location }
pub data CodingSegment { line: Int, location: Location, phase: Phase? }

pub data Transcript {
  id: Text,
  name: Text?,
  line: Int,
  location: Location,
  exons: List<Exon>,
  coding: List<CodingSegment>,
}

// Each transcript's exons and coding segments are in reading order.
pub type Gene {
  pub readonly id: Text,
  pub readonly name: Text?,
  pub readonly line: Int,
  pub readonly location: Location,
  pub readonly transcripts: List<Transcript> = [],
}
  claim every transcript in @transcripts { is_sound(transcript.coding, @location) }

pub Gene is store.Row

// Curators see all of a gene.
pub Gene is Json
pub Location is Json

pub fn Gene.new(take id: Text, take name: Text?, line: Int, take location: Location) -> Gene {
  Gene { id, name, line, location }
}

// Counts the gene itself too.
pub fn Gene.feature_count(self) -> Int {
  1 + @transcripts.sum(transcript => 1 + transcript.exons.size + transcript.coding.size)
}

// Adds the transcript if it breaks no rule, and otherwise returns what it breaks.
pub fn Gene.add(edit self, take transcript: Transcript) -> List<Problem> {
  claim @location == old @location
  claim if not result.is_empty() { identical(self, old self) }
  claim if result.is_empty() {
    @transcripts.last() is some(added)
      and @transcripts == old @transcripts + [added]
      and is_permutation(added.coding, (old transcript).coding)
  }

  strand = @location.strand
  transcript.exons.sort_by(exon => exon.location.first_read(strand))
  sort_for_reading(edit transcript.coding, strand)

  found = misplaced(transcript.coding, @location)
    + overlapping(transcript.coding, strand)
    + out_of_frame(transcript.line, transcript.coding)
  if found.is_empty() { @transcripts.push(transcript) }
  found
}

// The minus strand is read from high coordinates to low. These two negate its coordinates, so that
// they rise in reading order on either strand.
fn Location.first_read(self, strand: Strand) -> Int {
  if strand is :plus { @start } else { -@end }
}

fn Location.last_read(self, strand: Strand) -> Int {
  if strand is :plus { @end } else { -@start }
}

pub fn sort_for_reading(edit coding: List<CodingSegment>, strand: Strand) {
  coding.sort_by(segment => segment.location.first_read(strand))
}

pub fn misplaced(coding: [CodingSegment], gene: Location) -> List<Problem> {
  claim result.is_empty() == are_nested(coding, gene)

  var found = List<Problem>()
  for segment in coding {
    CodingSegment { line, location, .. } = segment
    if location.sequence != gene.sequence { found.push(Problem { line, rule: :wrong_sequence }) }
    if location.strand != gene.strand { found.push(Problem { line, rule: :wrong_strand }) }
    if location.start < gene.start or location.end > gene.end {
      found.push(Problem { line, rule: :outside_gene })
    }
  }

  found
}

// Names every segment that shares a base with another. `coding` is in reading order.
pub fn overlapping(coding: [CodingSegment], strand: Strand) -> List<Problem> {
  claim result.is_empty() == are_apart(coding, strand)

  var found = List<Problem>()
  var furthest = Int.min_value()  // A long segment can reach past several that start after it.
  for at, segment in coding {
    last = segment.location.last_read(strand)
    meets_earlier = segment.location.first_read(strand) <= furthest
    meets_later = at + 1 < coding.size and coding[at + 1].location.first_read(strand) <= last
    if meets_earlier or meets_later { found.push(Problem { line: segment.line, rule: :overlap }) }
    furthest = max(furthest, last)
  }

  found
}

// Names each segment whose phase is wrong, and the transcript if its last codon isn't whole. A
// phase is judged by the lengths before it, so one wrong phase doesn't put the rest in the report.
// `coding` is in reading order.
pub fn out_of_frame(transcript_line: Int, coding: [CodingSegment]) -> List<Problem> {
  claim result.is_empty() == are_in_frame(coding)

  var found = List<Problem>()
  var needed = 0  // The bases that would complete the open codon.
  for at, segment in coding {
    invariant found.is_empty() == are_in_phase(coding[..at])
    invariant if found.is_empty() { needed == needed_after(coding[..at]) }

    if segment.phase != needed {
      found.push(Problem { line: segment.line, rule: :wrong_phase })
    }

    length = segment.location.end - segment.location.start + 1
    needed = (needed - length).floor_mod(3)
  }

  if needed != 0 {
    found.push(Problem { line: transcript_line, rule: :incomplete_codon })
  }

  found
}
