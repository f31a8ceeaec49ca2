// Releases as pipelines write them, from the upload to what a lab and a curator see.
import codec
import gzip
import sha256
import server/scenarios { Reply, TestClient }
import ./samples {
  changed_pipeline_file, gff, pipeline_file, pipeline_lines, sound_file, three_line_file,
}
import ./scenes { add_curator, add_lab, Pipeline, with_server }

with scenarios

// Returns each row's line and rule, or no rows if the upload was accepted.
fn report_of(key: Pipeline, sent: Reply) -> List<Text> {
  if key.outcome_of(sent).text_at("status") == "accepted" { return [] }

  rows = key.client.get("/uploads/{sent.text_at("id")}/report").body
    .lines()[1..]
    .map(row => row.split('\t').list())
  rows.map(row => "{row[0]} {row[1]}")
}

fn expect_report(file: [u8], expected: [Text]) {
  with_server(() => {
    key = add_lab("ann").new_key()
    expect report_of(key, key.upload("v1", file)) == expected
  })
}

fn expect_whole_release(curator: TestClient, outcome: Reply) {
  id = outcome.text_at("id")
  for shown in [outcome, curator.get("/releases/{id}")] {
    expect shown.int_at("gene_count") == 2
    expect shown.json_at("skipped") == `{"chromosome":1,"five_prime_UTR":1,"start_codon":1}`
  }

  expect curator.get("/releases/{id}/genes").text_at("items.1.type") == "ncRNA_gene"
  expect curator.get("/genes?name=g2").text_at("items.0.gene.type") == "ncRNA_gene"
  expect curator.get("/releases/{id}/genes/g1").int_at("transcripts.0.coding.size") == 2

  gene = curator.get("/releases/{id}/genes/g2")
  expect gene.text_at("type") == "ncRNA_gene" and gene.text_at("transcripts.0.type") == "lnc_RNA"
  expect gene.int_at("transcripts.0.exons.size") == 1
  expect gene.int_at("transcripts.0.coding.size") == 0
}

test "a pipeline's release is accepted, and shows what was skipped" {
  with_server(() => {
    file = pipeline_file().replace("\n", each("\n", "\r\n"))
    expect_whole_release(add_curator("cy").client, add_lab("ann").new_key().submit("v1", file))
  })
}

test "only an accepted upload shows `skipped`, even if it's empty" {
  with_server(() => {
    key = add_lab("ann").new_key()
    expect key.submit("v1", sound_file()).json_at("skipped") == "\{}"
    expect not key.submit("v2", changed_pipeline_file(8, "CDS", "CSD")).contains("skipped")
  })
}

test "a mistyped coding segment is known by its phase" {
  expect_report(changed_pipeline_file(8, "CDS", "CSD"), ["4 incomplete_codon", "8 unknown_type"])
}

test "a mistyped coding segment is known by its spelling" {
  expect_report(changed_pipeline_file(5, "five_prime_UTR", "cds"), ["5 unknown_type"])
}

test "a non-coding gene's coding segment has to nest too" {
  expect_report(changed_pipeline_file(11, "exon 3000 3500 . - .", "CDS 3400 3600 . - 0"), [
    "11 outside_gene",
  ])
}

test "a skipped line can't be a Parent" {
  expect_report(changed_pipeline_file(11, "t2", "2L"), ["11 unknown_parent"])
}

test "a skipped line's attributes aren't checked" {
  expect_report(changed_pipeline_file(5, "Parent=t1", "ID=g1;Parent=nobody"), [])
}

test "a file whose features are all skipped has no genes" {
  expect_report(gff(pipeline_lines[..2]), ["1 no_genes"])
}

fn file_of_types(count: Size) -> Text {
  others = List.filled_by(count, i => pipeline_lines[1].replace("chromosome", "x{i + 1}"))
  gff([pipeline_lines[2]]) + gff(others)
}

test "a file may skip 200 types" {
  with_server(() => {
    key = add_lab("ann").new_key()
    skipped = key.submit("v1", file_of_types(200)).json_at("skipped")
    expect skipped == "\{{List.filled_by(200, i => "\"x{i + 1}\":1").join(",")}}"
    expect report_of(key, key.upload("v2", file_of_types(202))) == ["202 too_many_types"]
  })
}

test "a feature after the sequence is reported" {
  expect_report(pipeline_file() + gff([pipeline_lines[6]]), ["15 feature_after_fasta"])
}

test "a sequence's line may be long, and its heading may hold a tab" {
  file = pipeline_file().replace(">2L", ">2L\tleft arm").replace("ACGT", "A".repeat(3 << 20))
  expect_report(file, [])
}

test "a packed release is checked through all of its members, and kept as it was sent" {
  plain = pipeline_file()
  middle = plain.find_bytes("1199") else panic("it's in line 7")
  file = gzip.compress(plain[..middle]) + gzip.compress(plain[middle..])
  with_server(() => {
    (cy, key) = (add_curator("cy").client, add_lab("ann").new_key())
    outcome = key.submit("r6", file)
    expect_whole_release(cy, outcome)
    expect outcome.int_at("size") == file.size
    expect outcome.text_at("sha256") == codec.hex(sha256.sha256(file))

    original = cy.get("/releases/{outcome.text_at("id")}/file")
    expect original.bytes() == file and original.header("content-type") == "application/gzip"
    expect original.header("content-disposition").contains(`"r6.gff3.gz"`)
  })
}

test "a packed file's report numbers its unpacked lines" {
  file = gzip.compress(changed_pipeline_file(8, "CDS", "CSD"))
  expect_report(file, ["4 incomplete_codon", "8 unknown_type"])
}

test "a packed file that's cut short gets no other report" {
  file = gzip.compress(changed_pipeline_file(8, "CDS", "CSD"))
  expect_report(file[..each(file.size - 4, 2)], ["1 bad_gzip"])
}

test "a packed file with a wrong checksum is rejected" {
  var file = gzip.compress(pipeline_file())
  file[file.size - 8] ^= 1
  expect_report(file, ["1 bad_gzip"])
}

test "one byte of the signature doesn't make a file packed" {
  expect_report([0x1f], ["1 wrong_column_count", "1 no_line_ending"])
}

test "a file that's cut in mid-line is rejected, and none of its genes is found" {
  text = three_line_file() + gff(["c1 x gene 1 90 . + . ID=g2;Name=Ldh"]).trim_suffix("dh\n")
  file = each(text.into_bytes(), gzip.compress(text))
  with_server(() => {
    (cy, key) = (add_curator("cy").client, add_lab("ann").new_key())
    expect report_of(key, key.upload("v1", file)) == ["4 no_line_ending"]
    for name in ["Adh", "L"] {
      expect cy.get("/genes?name={name}").int_at("items.size") == 0
    }
  })
}

test "a last line of any kind needs its line feed, besides its other faults" {
  file = three_line_file()
  cases: List<(Text, List<Text>)> = [
    (file + "###", ["4 no_line_ending"]),
    (file + "##gff-version 3\r" + sound_file("g2").replace("\n", "\r"), ["4 no_line_ending"]),
    (file.trim_suffix("\n"), ["3 no_line_ending"]),
    (file + "c1\tx", ["4 wrong_column_count", "4 no_line_ending"]),
    ("", ["1 no_genes"]),
    (file.replace("\n", "\r\n"), []),
  ]

  (text, expected) = cases[each(0..cases.size)]
  expect_report(text, expected)
}

// Returns three_line_file() with these attributes in place of its gene's Name, and after its mRNA's
// Parent.
fn named_file(gene: Str, transcript: Str = "") -> Text {
  three_line_file().replace("Name=Adh", gene).replace("Parent=g1", "Parent=g1;{transcript}")
}

test "a gene and a transcript that are named as GENCODE names them can be found" {
  has_name = each(true, false)
  transcript = if has_name { "gene_name=TP53;transcript_name=TP53-201" } else { "gene_name=TP53" }
  with_server(() => {
    cy = add_curator("cy").client
    id = add_lab("ann")
      .new_key()
      .submit("v1", named_file("gene_name=TP53", transcript))
      .text_at("id")
    found = cy.get("/genes?name=TP53")
    expect found.int_at("items.size") == 1 and found.text_at("items.0.gene.id") == "g1"

    gene = cy.get("/releases/{id}/genes/g1")
    if has_name {
      expect gene.text_at("transcripts.0.name") == "TP53-201"
    } else {
      expect not gene.json_at("transcripts.0").contains(`"name"`)
    }
  })
}

test "a gene's Name comes before its gene_name, which is then unchecked" {
  file = named_file(each("gene_name=TP53;Name=Adh", "gene_name=;Name=Adh"))
  with_server(() => {
    cy = add_curator("cy").client
    id = add_lab("ann").new_key().submit("v1", file).text_at("id")
    expect cy.get("/releases/{id}/genes/g1").text_at("name") == "Adh"
  })
}

test "a gene_name that stands in for a Name is checked" {
  expect_report(named_file("gene_name="), ["1 bad_attribute"])
}

test "a packed file's report is plain text, and is named for its release" {
  file = gzip.compress(three_line_file().replace("CDS\t1\t90", "CDS\t1\t91"))
  with_server(() => {
    key = add_lab("ann").new_key()
    sent = key.upload("r6", file)
    expect report_of(key, sent) == ["2 incomplete_codon", "3 outside_gene"]

    report = key.client.get("/uploads/{sent.text_at("id")}/report")
    expect report.header("content-type") == "text/tab-separated-values"
    expect report.header("content-disposition").contains(`"r6.report.tsv"`)
  })
}

test "a feature that's joined to the end of a comment is passed over, and isn't counted" {
  file = three_line_file() + "###" + gff(["c1 x CDS 500 502 . + 0 Parent=t1"])
  with_server(() => {
    outcome = add_lab("ann").new_key().submit("v1", file)
    expect outcome.text_at("status") == "accepted" and outcome.json_at("skipped") == "\{}"

    gene = add_curator("cy").client.get("/releases/{outcome.text_at("id")}/genes/g1")
    expect gene.text_at("transcripts.0.id") == "t1"
      and gene.int_at("transcripts.0.coding.size") == 1
  })
}
