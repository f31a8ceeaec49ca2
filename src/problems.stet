// The rules that a line of an upload can break.

// A report shows each rule's name, which pipelines may match on, and its explanation.
pub table Rule     | explanation: Str {
  wrong_sequence   | "A coding segment must be on its gene's sequence."
  wrong_strand     | "A coding segment must be on its gene's strand."
  outside_gene     | "A coding segment must lie within its gene's coordinates."
  overlap          | "A transcript's coding segments must not overlap."
  wrong_phase      | "The phase must be the number of bases that complete the open codon."
  incomplete_codon | "A transcript's joined coding length must be a multiple of three."
}

// Lines are counted from 1, including comments and blank lines.
pub data Problem { line: Int, rule: Rule }
