// Spaces stand for tabs.
fn parse(line: Str) -> Feature {
  parse_line(line.replace(" ", "\t")) else panic("it's a feature")
}

fn broken(line: Str) -> List<Rule> { parse(line).broken }

test "comments, directives and blank lines aren't features" {
  expect parse_line(each("##gff-version 3", "# a note", "###", "", " \t")) is none
}

test "a gene is read with its escapes undone, and other attributes are ignored" {
  expect parse_line("chr%201\tlab\tgene\t5\t9\t.\t-\t.\tID=g%3B1; Name=Adh 2;Note=100%;odd;")
    == Feature {
      kind: :gene,
      type_name: "gene",
      id: "g;1",
      name: "Adh 2",
      location: Location { sequence: "chr 1", start: 5, end: 9, strand: :minus },
    }
}

test "a coding segment has a phase, and may belong to several transcripts" {
  expect parse("c . CDS 7 7 . + 2 ID=;Parent=t2,t%2C1,t2") == Feature {
    kind: :coding,
    parents: ["t,1", "t2"],
    location: Location { sequence: "c", start: 7, end: 7, strand: :plus },
    phase: 2,
  }
}

test "a feature has nine columns" {
  expect broken(each("c", "c . gene 1 9 . + .", "c . gene 1 9 . + . ID=g more"))
    == [:wrong_column_count]
}

test "a line that may be a mistyped gene, transcript, exon or CDS isn't skipped" {
  expect parse("c . {each("mRNA", "transcript")} 1 9 . + . ID=t;Parent=g").kind == :transcript
  expect broken("c . {each("cds", "five_prime_UTR", "")} 1 9 . + 0 Parent=t") == [:unknown_type]
  expect broken("c . {each("CSD", "Start_codon")} 1 9 . + {each("2", "", "..")} .")
    == [:unknown_type]

  type_name = each("Gene", "mrna", "mRNA ", " transcript", "EXON", "cds", "  CDS ", "")
  expect parse_line("c\t.\t{type_name}\t1\t9\t.\t+\t.\t.")?.broken == [:unknown_type]
}

test "any other feature is skipped, and nothing but its type is read" {
  (type_name, phase) = each(
    ("chromosome", "."),
    ("Pseudogene", "."),
    ("gene_segment", "."),
    ("lnc_rna", "."),
    ("start_codon", "0"),
    ("stop_codon", "x"),
  )
  expect parse(" . {type_name} 9 x . ? {phase} ID=%;Parent=")
    == Feature { kind: :skipped, type_name }
}

test "a gene or a transcript is known by its type's ending, and keeps the type as written" {
  gene = each("gene", "pseudogene", "ncRNA_gene", "_gene", "a%5Fé_gene", "x".repeat(250) + "_gene")
  expect parse("c . {gene} 1 9 . + . ID=g") is Feature { kind: some(:gene), broken: [], .. }
  expect parse("c . {gene} 1 9 . + . ID=g").type_name == gene

  transcript = each("transcript", "RNA", "MRNA", "lnc_RNA", "primary_transcript", "V_gene_segment")
  expect parse("c . {transcript} 1 9 . + . ID=t;Parent=g").kind == :transcript
  expect parse("c . {transcript} 1 9 . + . ID=t;Parent=g").type_name == transcript
}

test "a type is 1 to 255 bytes of printable UTF-8, whatever its ending" {
  start = each("x".repeat(255).into_bytes(), [0x01], [0x7f], [0xff])
  line = concat(["c\t.\t", start, each("_gene", "RNA", "x"), "\t1\t9\t.\t+\t.\tID=g"])
  expect parse_line(line)?.broken == [:unknown_type]
}

test "coordinates are in order and in range" {
  expect broken("c . gene 1 1000000000000 . + . ID=g").is_empty()
  span =
    each("0 9", "9 8", "-1 9", "+1 9", "1 9.0", " 9", "1 1000000000001", "1 18446744073709551615")
  expect broken("c . gene {span} . + . ID=g") == [:bad_coordinates]
}

test "a coding segment's phase is 0, 1 or 2" {
  expect broken("c . CDS 1 9 . + {each(".", "3", "/", "00", "")} Parent=t") == [:wrong_phase]
}

test "a name is printable, not too long and given once" {
  expect broken("c . gene 1 9 . + . ID={"g".repeat(255)}").is_empty()
  id = each("", "g%", "g%FF", "g%0A", "g".repeat(256), "g;ID=h", "g;Name=a;Name=b")
  expect broken("c . gene 1 9 . + . ID={id}") == [:bad_attribute]
  expect broken("c . exon 1 9 . + . Parent={each("t,", "t;Parent=u")}") == [:bad_attribute]
}

test "GENCODE's tag stands in for Name just where there's none" {
  (start, tag) = each(
    ("c . gene 1 9 . + . ID=g", "gene_name"),
    ("c . mRNA 1 9 . + . ID=t;Parent=g", "transcript_name"),
  )
  expect parse("{start};Name;myName=x;{tag}=a%2Cb").name == "a,b"
  expect broken("{start};{tag}=a;{tag}=a") == [:bad_attribute]
  expect broken("{start};{tag}={"a".repeat(256)}") == [:bad_attribute]
  expect parse("{start};{tag}=a;Name=") is Feature { name: none, broken: [:bad_attribute], .. }
  expect parse_line("{start};{tag}=a;".replace(" ", "\t") + " Name=b")?.name == "b"
}

test "each kind has its number of parents" {
  (kind, attributes) = each(
    ("gene", "ID=g;Parent=x"),
    ("mRNA", "ID=t"),
    ("mRNA", "ID=t;Parent=g,h"),
    ("exon", "."),
    ("CDS", "."),
  )
  expect broken("c . {kind} 1 9 . + 0 {attributes}") == [:wrong_parent_count]
}

test "all of a line's faults are given, and the rest of it is still read" {
  feature = parse(" . mRNA 9 1 . ? . Parent=g")
  expect feature.broken == [:bad_sequence, :bad_coordinates, :bad_strand, :missing_id]
  expect feature.parents == ["g"] and feature.location is none
}

test "a line without faults has all that its kind needs" (kind: Kind, attributes: List<u8>) {
  word = match kind {
    :gene => "gene"
    :transcript => "mRNA"
    :exon => "exon"
    :coding => "CDS"
    :skipped => "start_codon"
  }

  line = concat([
    "c\t.\t{word}\t1\t9\t.\t+\t0\t{each("", "ID=", "Parent=", "ID=t;Parent=")}",
    attributes,
  ])
  feature = parse_line(line) else panic("it's a feature")
  if not feature.broken.is_empty() { return }

  expect (feature.location is none) == (kind is :skipped)
  expect (feature.id is not none) == (kind is :gene | :transcript)
  expect feature.parents.is_empty() == (kind is :gene | :skipped)
}
