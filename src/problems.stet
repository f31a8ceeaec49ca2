// The rules that a line of an upload can break.

// A report shows each rule's name, which pipelines may match on, and its explanation.
pub table Rule       | explanation: Str {
  wrong_column_count | "A feature must have nine columns, separated by tabs."
  bad_sequence       | "A sequence's name must be 1 to 255 bytes of printable UTF-8."
  unknown_type       | "The type must be gene, mRNA, transcript, exon or CDS."
  bad_coordinates    | "The start and end must be whole numbers from 1 to 10^12, with the start no greater."
  bad_strand         | "The strand must be + or -."
  bad_attribute      | "ID, Name and Parent must be given at most once, as 1 to 255 bytes of printable UTF-8."
  missing_id         | "A gene or a transcript must have an ID."
  wrong_parent_count | "A gene must have no Parent, a transcript one, and an exon or a CDS at least one."
  wrong_sequence     | "A coding segment must be on its gene's sequence."
  wrong_strand       | "A coding segment must be on its gene's strand."
  outside_gene       | "A coding segment must lie within its gene's coordinates."
  overlap            | "A transcript's coding segments must not overlap."
  wrong_phase        | "The phase must be the number of bases that complete the open codon."
  incomplete_codon   | "A transcript's joined coding length must be a multiple of three."
}

// Lines are counted from 1, including comments and blank lines.
pub data Problem { line: Int, rule: Rule }
