// The rules that a line of an upload can break.

// A report shows each rule's name, which pipelines may match on, and its explanation.
pub table Rule        | explanation: Str {
  bad_gzip            | "A file that's packed by gzip must be whole and undamaged."
  file_too_large      | "A file may unpack to at most 2 GiB."
  no_genes            | "A release must have at least one gene."
  too_many_features   | "A release may have at most 5,000,000 features. The rest of the file wasn't checked."
  line_too_long       | "A line may take at most 1 MiB."
  feature_after_fasta | "A feature must come before the ##FASTA line."
  wrong_column_count  | "A feature must have nine columns, separated by tabs."
  bad_sequence        | "A sequence's name must be 1 to 255 bytes of printable UTF-8."
  unknown_type        | "The type must be 1 to 255 bytes of printable UTF-8, and can't be skipped if its spelling or phase suggests a mistyped gene, transcript, exon or CDS."
  too_many_types      | "A release may skip at most 200 different types."
  bad_coordinates     | "The start and end must be whole numbers from 1 to 10^12, with the start no greater."
  bad_strand          | "The strand must be + or -."
  bad_attribute       | "ID, Name and Parent must be given at most once, as 1 to 255 bytes of printable UTF-8. So must a gene_name or a transcript_name that stands in for Name."
  missing_id          | "A gene or a transcript must have an ID."
  wrong_parent_count  | "A gene must have no Parent, a transcript one, and an exon or a CDS at least one."
  duplicate_id        | "An earlier gene or transcript has this ID."
  unknown_parent      | "A transcript's Parent must be a gene in the file, and an exon's or a CDS's a transcript."
  gene_too_large      | "A gene may have at most 50,000 transcripts, exons and coding segments."
  wrong_sequence      | "A coding segment must be on its gene's sequence."
  wrong_strand        | "A coding segment must be on its gene's strand."
  outside_gene        | "A coding segment must lie within its gene's coordinates."
  overlap             | "A transcript's coding segments must not overlap."
  wrong_phase         | "The phase must be the number of bases that complete the open codon."
  incomplete_codon    | "A transcript's joined coding length must be a multiple of three."
  no_line_ending      | "The last line must end with a line feed. The file may have been cut short."
}

// Lines are counted from 1, including comments and blank lines.
pub data Problem { line: Size, rule: Rule }

// Sorts by line and then by rule. A line that has several parents can break a rule in each, and
// that's kept once.
pub fn put_in_order(edit found: List<Problem>) {
  claim every problem: Problem { found.has(problem) == (old found).has(problem) }
  claim every i in 1..found.size { comes_before(found[i - 1], found[i]) }

  found.sort_by_int(problem => problem.line * Rule.all.size + Int(problem.rule))
  found.dedup()
}

pub spec fn comes_before(earlier: Problem, later: Problem) -> Bool {
  earlier.line < later.line or (earlier.line == later.line and Int(earlier.rule) < Int(later.rule))
}

pub const report_header = "line\trule\texplanation\n"

pub fn Problem.report_row(self) -> Text { "{@line}\t{@rule.name}\t{@rule.explanation}\n" }
