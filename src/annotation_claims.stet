// What the claims in annotation.stet mean. Nothing here shares a helper with the code it judges.
part of annotation

// The store tests Gene's claim on each row that it reads. So this compares each segment only with
// the one before it, which is quick, and `every_gene_keeps_the_rules` shows that it's enough.
spec fn is_sound(coding: [CodingSegment], gene: Location) -> Bool {
  are_nested(coding, gene) and are_apart(coding, gene.strand) and are_in_frame(coding)
}

spec fn are_nested(coding: [CodingSegment], gene: Location) -> Bool {
  every segment in coding {
    segment.location.sequence == gene.sequence
      and segment.location.strand == gene.strand
      and gene.start <= segment.location.start
      and segment.location.end <= gene.end
  }
}

spec fn are_on_one_sequence(coding: [CodingSegment]) -> Bool {
  every segment in coding { segment.location.sequence == coding[0].location.sequence }
}

spec fn is_read_before(earlier: CodingSegment, later: CodingSegment, strand: Strand) -> Bool {
  match strand {
    :plus => earlier.location.end < later.location.start
    :minus => later.location.end < earlier.location.start
  }
}

spec fn are_apart(coding: [CodingSegment], strand: Strand) -> Bool {
  every i in 1..coding.size { is_read_before(coding[i - 1], coding[i], strand) }
}

spec fn bases_in(segment: CodingSegment) -> Int {
  segment.location.end - segment.location.start + 1
}

// The bases that complete the codon left open by `coding`, going by its last segment's phase.
spec fn needed_after(coding: [CodingSegment]) -> Int {
  last = coding.last() else return 0
  ((last.phase else 0) + 2 * bases_in(last)) % 3
}

spec fn are_in_phase(coding: [CodingSegment]) -> Bool {
  every i in 0..coding.size {
    coding[i].phase is some(phase) and phase == needed_after(coding[..i])
  }
}

spec fn are_in_frame(coding: [CodingSegment]) -> Bool {
  are_in_phase(coding) and needed_after(coding) == 0
}

spec fn joined_length(coding: [CodingSegment]) -> Int { coding.sum(segment => bases_in(segment)) }

// SPEC.md's rules, in its own words.
pub proof fn every_gene_keeps_the_rules(gene: Gene, transcript: Transcript) {
  require gene.transcripts.has(transcript)

  spec coding = transcript.coding

  // Every coding segment lies within its gene's coordinates and on the same strand.
  claim are_nested(coding, gene.location)

  // No two overlap, and they're listed in the order that they're read in.
  claim every j in 0..coding.size {
    every i in 0..j { is_read_before(coding[i], coding[j], gene.location.strand) }
  }

  // Their joined length is a multiple of three.
  claim joined_length(coding) % 3 == 0

  // Each phase is the number of bases that complete the codon left open by the segments before it.
  claim every i in 0..coding.size {
    coding[i].phase is some(phase) and phase < 3 and (joined_length(coding[..i]) + phase) % 3 == 0
  }

  // Each of these carries a fact about neighbors along the whole list.
  prove every j in 0..coding.size {
    every i in 0..j { is_read_before(coding[i], coding[j], gene.location.strand) }
  }

  prove every i in 0..=coding.size {
    (joined_length(coding[..i]) + needed_after(coding[..i])) % 3 == 0
  }
}

// The rest says which lines a report should name, and for which rules.

spec fn begins_at(segment: CodingSegment, strand: Strand) -> Int {
  match strand {
    :plus => segment.location.start
    :minus => -segment.location.end
  }
}

// Of two segments that begin at the same base, the one that was listed first stays first.
pub spec fn in_reading_order(coding: [CodingSegment], strand: Strand) -> [CodingSegment] {
  coding.sorted_by(segment => begins_at(segment, strand))
}

pub spec fn are_in_reading_order(coding: [CodingSegment], strand: Strand) -> Bool {
  every j in 0..coding.size {
    every i in 0..j { begins_at(coding[i], strand) <= begins_at(coding[j], strand) }
  }
}

spec fn breaks_nesting(part: Location, gene: Location, rule: Rule) -> Bool {
  match rule {
    :wrong_sequence => part.sequence != gene.sequence
    :wrong_strand => part.strand != gene.strand
    :outside_gene => not (gene.start <= part.start and part.end <= gene.end)
    else => false
  }
}

pub spec fn is_misplacement(problem: Problem, coding: [CodingSegment], gene: Location) -> Bool {
  any segment in coding {
    segment.line == problem.line and breaks_nesting(segment.location, gene, problem.rule)
  }
}

spec fn share_a_base(one: Location, other: Location) -> Bool {
  one.sequence == other.sequence and max(one.start, other.start) <= min(one.end, other.end)
}

spec fn overlaps_another(coding: [CodingSegment], i: Int) -> Bool {
  0 <= i < coding.size and any j in 0..coding.size {
    j != i and share_a_base(coding[i].location, coding[j].location)
  }
}

pub spec fn is_overlap(problem: Problem, coding: [CodingSegment]) -> Bool {
  problem.rule is :overlap and any i in 0..coding.size {
    coding[i].line == problem.line and overlaps_another(coding, i)
  }
}

spec fn has_right_phase(coding: [CodingSegment], i: Int) -> Bool {
  coding.get(i)?.phase is some(phase) and (joined_length(coding[..i]) + phase) % 3 == 0
}

pub spec fn is_frame_error(
  problem: Problem,
  transcript_line: Int,
  coding: [CodingSegment],
) -> Bool {
  match problem.rule {
    :wrong_phase => any i in 0..coding.size {
      coding[i].line == problem.line and not has_right_phase(coding, i)
    }
    :incomplete_codon => problem.line == transcript_line and joined_length(coding) % 3 != 0
    else => false
  }
}

pub spec fn is_fault(problem: Problem, transcript: Transcript, gene: Location) -> Bool {
  coding = in_reading_order(transcript.coding, gene.strand)
  is_misplacement(problem, coding, gene)
    or is_overlap(problem, coding)
    or is_frame_error(problem, transcript.line, coding)
}
