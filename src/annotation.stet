// Genes, and the rules about their coding segments. Only this module can make a Gene, and no Gene
// breaks those rules.
import json { Json }
import server/store
import ./problems { Problem, Rule }

part annotation_claims

// Far more than the length of any known chromosome.
pub const max_position = 1_000_000_000_000

pub type Position = Int where 1 <= it <= max_position
pub type Strand = plus | minus
pub type Phase = Int where 0 <= it <= 2

// Both ends are included, as in GFF3.
pub data Location { sequence: Text, start: Position, end: Position, strand: Strand }
  where start <= end

// Each `line` is where the feature is in the uploaded file.
pub data Exon { line: Int, location: Location }
pub data CodingSegment { line: Int, location: Location, phase: Phase? }

// A `type_name` is as the file has it, and is none in a release from before types were stored.
pub data Transcript {
  id: Text,
  type_name: Text? = none,
  name: Text?,
  line: Int,
  location: Location,
  exons: List<Exon>,
  coding: List<CodingSegment>,
}

// Each transcript's exons and coding segments are in reading order.
pub type Gene {
  pub readonly id: Text,
  pub readonly type_name: Text? = none,
  pub readonly name: Text?,
  pub readonly line: Int,
  pub readonly location: Location,
  pub readonly transcripts: List<Transcript> = [],
}
  claim every transcript in @transcripts { is_sound(transcript.coding, @location) }

pub Gene is store.Row

// Curators see all of a gene.
pub Gene is Json { type_name as "type" }
pub Transcript is Json { type_name as "type" }
pub Location is Json

pub fn Gene.new(
  take id: Text,
  take type_name: Text?,
  take name: Text?,
  line: Int,
  take location: Location,
) -> Gene {
  Gene { id, type_name, name, line, location }
}

// Counts the gene itself too.
pub fn Gene.feature_count(self) -> Int {
  1 + @transcripts.sum(transcript => 1 + transcript.exons.size + transcript.coding.size)
}

// Adds the transcript if it breaks no rule, and otherwise returns what it breaks.
pub fn Gene.add(edit self, take transcript: Transcript) -> List<Problem> {
  claim @id == old @id and @name == old @name and @line == old @line and @location == old @location
  claim @type_name == old @type_name
  claim if not result.is_empty() { identical(self, old self) }
  claim if result.is_empty() {
    @transcripts.last() is some(added)
      and @transcripts == old @transcripts + [added]
      and is_permutation(added.coding, (old transcript).coding)
      and is_permutation(added.exons, (old transcript).exons)
      and added == Transcript { ..old transcript, exons: added.exons, coding: added.coding }
  }

  // A lab is never refused for a sound transcript, and is told all that's wrong with any other.
  claim result.is_empty()
    == is_sound(in_reading_order((old transcript).coding, @location.strand), @location)
  claim every problem: Problem {
    result.has(problem) == is_fault(problem, old transcript, @location)
  }

  strand = @location.strand
  transcript.exons.sort_by(exon => exon.location.first_read(strand))
  sort_for_reading(edit transcript.coding, strand)

  found = misplaced(transcript.coding, @location)
    + overlapping(transcript.coding, strand)
    + out_of_frame(transcript.line, transcript.coding)
  if found.is_empty() { @transcripts.push(transcript) }
  found
}

// The minus strand is read from high coordinates to low. These two negate its coordinates, so that
// they rise in reading order on either strand.
fn Location.first_read(self, strand: Strand) -> Int {
  if strand is :plus { @start } else { -@end }
}

fn Location.last_read(self, strand: Strand) -> Int {
  if strand is :plus { @end } else { -@start }
}

pub fn sort_for_reading(edit coding: List<CodingSegment>, strand: Strand) {
  claim coding == in_reading_order(old coding, strand)
  claim is_permutation(coding, old coding) and are_in_reading_order(coding, strand)

  coding.sort_by(segment => segment.location.first_read(strand))
  proof stable_sorts_agree(
    coding,
    in_reading_order(old coding, strand),
    old coding,
    (a, b) => begins_at(a, strand) < begins_at(b, strand),
  )
}

pub fn misplaced(coding: [CodingSegment], gene: Location) -> List<Problem> {
  claim result.is_empty() == are_nested(coding, gene)
  claim every problem: Problem {
    result.has(problem) == is_misplacement(problem, coding, gene)
  }

  var found = List<Problem>()
  for segment in coding {
    CodingSegment { line, location, .. } = segment
    if location.sequence != gene.sequence { found.push(Problem { line, rule: :wrong_sequence }) }
    if location.strand != gene.strand { found.push(Problem { line, rule: :wrong_strand }) }
    if location.start < gene.start or location.end > gene.end {
      found.push(Problem { line, rule: :outside_gene })
    }
  }

  found
}

// Names every segment that shares a base with another.
pub fn overlapping(coding: [CodingSegment], strand: Strand) -> List<Problem> {
  proved require are_in_reading_order(coding, strand)
  claim if are_on_one_sequence(coding) { result.is_empty() == are_apart(coding, strand) }
  claim every problem: Problem { result.has(problem) == is_overlap(problem, coding) }

  var found = List<Problem>()
  for at, is_shared in mark_overlaps(coding, strand) {
    if is_shared {
      found.push(Problem { line: coding[at].line, rule: :overlap })
    }
  }

  found
}

// A long segment can reach past several that start after it. So each is compared with the earlier
// one on its sequence that reaches furthest. Any other that it meets has met that one too.
fn mark_overlaps(coding: [CodingSegment], strand: Strand) -> List<Bool> {
  proved require are_in_reading_order(coding, strand)
  claim result.size == coding.size
  claim every i in 0..coding.size { result[i] == overlaps_another(coding, i) }

  var marks = List.filled(coding.size, false), furthest = Map<Str, Int>()
  for at, segment in coding {
    invariant every sequence, i in furthest {
      0 <= i < at and coding[i].location.sequence == sequence
    }

    invariant every i in 0..at {
      furthest.get(coding[i].location.sequence) is some(j)
        and coding[i].location.last_read(strand) <= coding[j].location.last_read(strand)
    }

    invariant every i in 0..coding.size {
      if marks[i] { overlaps_another(coding, i) }
    }

    invariant every j in 0..at {
      every i in 0..j {
        if share_a_base(coding[i].location, coding[j].location) { marks[i] and marks[j] }
      }
    }

    location = segment.location
    if furthest.get(location.sequence) is some(earlier) {
      reach = coding[earlier].location.last_read(strand)
      if location.first_read(strand) <= reach {
        marks[earlier] = true
        marks[at] = true
      }

      if location.last_read(strand) <= reach { continue }
    }

    furthest[location.sequence] = at
  }

  marks
}

// Names each segment whose phase is wrong, and the transcript if its last codon isn't whole. A
// phase is judged by the lengths before it, so one wrong phase doesn't put the rest in the report.
// `coding` is in reading order.
pub fn out_of_frame(transcript_line: Int, coding: [CodingSegment]) -> List<Problem> {
  claim result.is_empty() == are_in_frame(coding)
  claim every problem: Problem {
    result.has(problem) == is_frame_error(problem, transcript_line, coding)
  }

  var found = List<Problem>()
  var needed = 0  // The bases that would complete the open codon.
  for at, segment in coding {
    invariant found.is_empty() == are_in_phase(coding[..at])
    invariant if found.is_empty() { needed == needed_after(coding[..at]) }
    invariant 0 <= needed < 3 and (joined_length(coding[..at]) + needed) % 3 == 0
    invariant every problem: Problem {
      found.has(problem)
        == (problem.rule is :wrong_phase and any i in 0..at {
          coding[i].line == problem.line and not has_right_phase(coding, i)
        })
    }

    if segment.phase != needed {
      found.push(Problem { line: segment.line, rule: :wrong_phase })
    }

    length = segment.location.end - segment.location.start + 1
    needed = (needed - length).floor_mod(3)
  }

  if needed != 0 {
    found.push(Problem { line: transcript_line, rule: :incomplete_codon })
  }

  found
}
