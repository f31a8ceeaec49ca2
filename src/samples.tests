// The files that tests send. Use `sound_file` unless a test needs what another one has.

// Returns a file of these lines, in which spaces stand for tabs.
pub fn gff(lines: [Str]) -> Text { lines.map(line => line.replace(" ", "\t") + "\n").join("") }

// One gene on the minus strand, with an exon and two coding segments. To get a file that isn't a
// retry of this one, give it another `id` or `name`.
pub fn sound_file(id: Str = "g1", name: Str = "Adh") -> Text {
  gff([
    "##gff-version 3",
    "chr1 . gene 100 200 . - . ID={id};Name={name}",
    "chr1 . mRNA 100 200 . - . ID=t1;Parent={id}",
    "chr1 . exon 100 200 . - . Parent=t1",
    "chr1 . CDS 100 103 . - 1 Parent=t1",
    "chr1 . CDS 110 114 . - 0 Parent=t1",
  ])
}

// Its second coding segment, on line 6, has the wrong phase.
pub fn faulty_file() -> Text { sound_file().replace("-\t0", "-\t2") }

// A sound file whose genes take two changes to save, since the first has 5,000 exons.
pub fn two_batch_file() -> Text {
  exons = gff(["chr1 . exon 100 200 . - . Parent=t1"]).repeat(5_000)
  sound_file() + exons + gff(["chr1 . gene 1 9 . + . ID=g2"])
}

// A sound file for the tests that edit it or count its lines. Its bytes can't change, since an
// earlier build's data in test/ has them, as it has those of the next two files.
pub fn three_line_file() -> Text {
  gff([
    "c1 x gene 1 90 . + . ID=g1;Name=Adh",
    "c1 x mRNA 1 90 . + . ID=t1;Parent=g1",
    "c1 x CDS 1 90 . + 0 Parent=t1",
  ])
}

// The one that README.md sends.
pub const example_file: [u8] = embed "../example.gff3"

// A sound release as a pipeline writes it, with skipped types, a non-coding gene and sequence.
pub fn pipeline_file() -> Text { pipeline_lines[0] + "\n" + gff(pipeline_lines[1..]) }

// Spaces stand for tabs.
pub const pipeline_lines: List<Text> = [
  "##gff-version 3",
  "2L lab chromosome 1 9000 . . . ID=2L",
  "2L lab gene 1000 2000 . + . ID=g1;Name=Adh",
  "2L lab mRNA 1000 2000 . + . ID=t1;Parent=g1",
  "2L lab five_prime_UTR 1000 1099 . + . Parent=t1",
  "2L lab start_codon 1100 1102 . + 0 Parent=t1",
  "2L lab CDS 1100 1199 . + 0 Parent=t1",
  "2L lab CDS 1500 1699 . + 2 Parent=t1",
  "2L lab ncRNA_gene 3000 3500 . - . ID=g2",
  "2L lab lnc_RNA 3000 3500 . - . ID=t2;Parent=g2",
  "2L lab exon 3000 3500 . - . Parent=t2",
  "##FASTA",
  ">2L",
  "ACGT",
]

pub fn changed_pipeline_file(line: Int, from: Str, to: Str) -> Text {
  var lines = pipeline_lines
  expect lines[line - 1].contains(from)
  lines[line - 1] = lines[line - 1].replace(from, to)
  gff(lines)
}
