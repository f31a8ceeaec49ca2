import ./samples

// Gives the file to the checker a few bytes at a time.
fn check_text(file: Str, limits: Limits = Limits {}) -> Verdict {
  var at = 0
  check(
    () => {
      if at == file.size { return none }
      from = replace(edit at, min(at + 7, file.size))
      copy file.bytes[from..at]
    },
    () => {},
    limits,
  )
}

fn report(lines: [Str], limits: Limits = Limits {}) -> List<Text> {
  report_on(samples.gff(lines), limits)
}

fn report_on(file: Str, limits: Limits = Limits {}) -> List<Text> {
  :faulty(found) = check_text(file, limits) else return []
  found.map(problem => "{problem.line} {problem.rule.name}")
}

const gene = "c . gene 100 200 . + . ID=g"
const mrna = "c . mRNA 100 200 . + . ID=t;Parent=g"
const cds = "c . CDS 100 102 . + 0 Parent=t"

test "children may come first, and a part may be shared" {
  lines = [
    "\u{feff}##gff-version 3",
    "c . exon 100 150 . + . Parent=t,u",
    "c . CDS 100 102 . + 0 Parent=t,u",
    "",
    "c . transcript 100 200 . + . ID=u;Parent=g",
    mrna,
    gene,
  ]
  file = samples.gff(lines).replace("\n", each("\n", "\r\n"))
  :sound([only], _) = check_text(file) else panic("one gene")
  expect only.id == "g" and only.line == 7
  expect only.transcripts.map(transcript => transcript.id) == ["u", "t"]
  expect only.transcripts.all(it => it.exons.size == 1 and it.coding.size == 1)
}

test "a file needs a gene" {
  expect report_on(each("", "\n", "##gff-version 3\n")) == ["1 no_genes"]
  expect report(["#", other("chromosome")]) == ["1 no_genes"]
}

fn other(type_name: Str) -> Text { "c . {type_name} 1 9 . . . ID=x" }

test "skipped lines are counted by type, and aren't features" {
  lines = [other("b"), gene, other("a"), other("b"), other("B")]
  :sound(_, skipped) =
    check_text(samples.gff(lines), Limits { features: 1 }) else panic("it's sound")
  expect skipped == Map.of_pairs([("a", 1), ("b", 2), ("B", 1)])
}

test "only the first type that's one too many is reported, and the check goes on" {
  limits = Limits { skipped_types: 2 }
  others = ["a", "b", "a", "c", "c", "d"].map(name => other(name))
  expect report(others[..3] + [gene], limits).is_empty()
  expect report(others + [gene, gene], limits) == ["4 too_many_types", "8 duplicate_id"]
  expect report(others, limits) == ["1 no_genes", "4 too_many_types"]
}

test "no directive but ##FASTA ends the features" {
  expect report([
    gene,
    each("###", "##FASTA ", "##fasta", "###FASTA", ""),
    ">c",
    "ACGT",
    mrna,
    mrna,
  ]) == ["3 wrong_column_count", "4 wrong_column_count", "6 duplicate_id"]
}

test "after ##FASTA, only a line with a tab is reported, however long it is" {
  (limits, more) = (Limits { line_bytes: 50 }, each("", "A".repeat(100)))
  sequence = ["##FASTA", ">c{more} note", "ACGT{more}", "", "#{more} note", "##gff-version"]
  expect report([gene] + sequence, limits).is_empty()
  expect report([gene] + sequence + ["A{more} ", " ", other("region{more}")], limits)
    == ["8 feature_after_fasta", "9 feature_after_fasta", "10 feature_after_fasta"]
}

test "a feature after ##FASTA is absent, but counts toward the limit, as sequence doesn't" {
  lines = [mrna, "##FASTA", "ACGT", gene, "ACGT", gene]
  expect report(lines, Limits { features: 3 })
    == ["1 unknown_parent", "4 feature_after_fasta", "6 feature_after_fasta"]
  expect report(lines, Limits { features: 2 }) == ["4 feature_after_fasta", "6 too_many_features"]
  expect report(["\u{feff}##FASTA", "ACGT"]) == ["1 no_genes"]
}

test "genes and transcripts share one set of IDs" {
  expect report([gene, mrna, gene, "c . gene 1 9 . + . ID=t"])
    == ["3 duplicate_id", "4 duplicate_id"]
}

test "a parent is in the file, and of the right kind" {
  lines = [
    gene,
    mrna,
    "c . mRNA 1 9 . + . ID=u;Parent=t",
    "c . exon 1 9 . + . Parent=g",
    "c . CDS 1 9 . + 0 Parent=x,y",
  ]
  expect report(lines) == ["3 unknown_parent", "4 unknown_parent", "5 unknown_parent"]
}

test "a bad line's children aren't blamed for it, but are for their own faults" {
  bad_gene = "c . gene x 200 . + . ID=g"
  expect report([bad_gene, mrna, cds]) == ["1 bad_coordinates"]
  expect report([bad_gene, mrna, "c . CDS 100 103 . + 1 Parent=t"])
    == ["1 bad_coordinates", "2 incomplete_codon", "3 wrong_phase"]
  expect report([gene, "c . mRNA 100 200 . ? . ID=t;Parent=g", "c . CDS 1 3 . + 0 Parent=t"])
    == ["2 bad_strand", "3 outside_gene"]
  expect report(["c . mRNA 100 200 . + . ID=t", cds, cds])
    == ["1 wrong_parent_count", "2 overlap", "3 overlap"]
}

test "segments on different sequences don't overlap" {
  expect report([gene, mrna, cds, "d . CDS 100 102 . + 0 Parent=t"]) == ["4 wrong_sequence"]
}

test "a frame isn't judged if a coding segment's place is unreadable" {
  expect report([gene, mrna, "c . CDS 100 x . + 0 Parent=t", "c . CDS 199 202 . + 1 Parent=t"])
    == ["3 bad_coordinates", "4 outside_gene"]
}

test "a frame is still judged if a phase or an exon is unreadable" {
  lines = [
    gene,
    mrna,
    "c . exon 9 1 . + . Parent=t",
    "c . CDS 100 103 . + . Parent=t",
    "c . CDS 110 113 . + 0 Parent=t",
  ]
  expect report(lines)
    == ["2 incomplete_codon", "3 bad_coordinates", "4 wrong_phase", "5 wrong_phase"]
}

test "a long line is reported, and the check goes on" {
  expect report([gene, "x".repeat(100), "x"], Limits { line_bytes: 50 })
    == ["2 line_too_long", "3 wrong_column_count"]
}

test "a gene's size is limited" {
  expect report([gene, mrna, cds], Limits { features_per_gene: 2 }).is_empty()
  expect report([gene, mrna, cds], Limits { features_per_gene: 1 }) == ["1 gene_too_large"]
}

test "a file's features are limited, counting each parent but no comment" {
  limits = Limits { features: 3 }
  expect report([gene, "#", mrna, cds], limits).is_empty()
  expect report(["x", mrna, "{cds},u", gene], limits)
    == ["1 wrong_column_count", "3 too_many_features"]
}

test "a last line with no line feed is reported, unless the check stops early" {
  expect report_on(each("\u{feff}", "#", " ", "\r")) == ["1 no_genes", "1 no_line_ending"]

  (head, long, limits) =
    (samples.gff([gene]), "A".repeat(100), Limits { line_bytes: 50, features: 2 })
  expect report_on(head + long, limits) == ["2 line_too_long", "2 no_line_ending"]
  expect report_on(head + "##FASTA\n" + long, limits) == ["3 no_line_ending"]
  expect report_on(head + "x\nx", limits) == ["2 wrong_column_count", "3 too_many_features"]
}
