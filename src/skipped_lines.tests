// Lines that aren't stored, from the upload to what a lab and a curator see: features of other
// types, sequence and comments.
import server/scenarios
import ./samples {
  changed_pipeline_file, gff, pipeline_file, pipeline_lines, sound_file, three_line_file,
}
import ./scenes {
  add_curator, add_lab, expect_pipeline_release, expect_report, report_of, with_server,
}

with scenarios

test "a pipeline's release is accepted, and shows what was skipped" {
  with_server(() => {
    file = pipeline_file().replace("\n", each("\n", "\r\n"))
    expect_pipeline_release(add_curator("cy").client, add_lab("ann").new_key().submit("v1", file))
  })
}

test "only an accepted upload shows `skipped`, even if it's empty" {
  with_server(() => {
    key = add_lab("ann").new_key()
    expect key.submit("v1", sound_file()).json_at("skipped") == "\{}"
    expect not key.submit("v2", changed_pipeline_file(8, "CDS", "CSD")).contains("skipped")
  })
}

test "a mistyped coding segment is known by its phase" {
  expect_report(changed_pipeline_file(8, "CDS", "CSD"), ["4 incomplete_codon", "8 unknown_type"])
}

test "a mistyped coding segment is known by its spelling" {
  expect_report(changed_pipeline_file(5, "five_prime_UTR", "cds"), ["5 unknown_type"])
}

test "a non-coding gene's coding segment has to nest too" {
  expect_report(changed_pipeline_file(11, "exon 3000 3500 . - .", "CDS 3400 3600 . - 0"), [
    "11 outside_gene",
  ])
}

test "a skipped line can't be a Parent" {
  expect_report(changed_pipeline_file(11, "t2", "2L"), ["11 unknown_parent"])
}

test "a skipped line's attributes aren't checked" {
  expect_report(changed_pipeline_file(5, "Parent=t1", "ID=g1;Parent=nobody"), [])
}

test "a file whose features are all skipped has no genes" {
  expect_report(gff(pipeline_lines[..2]), ["1 no_genes"])
}

fn file_of_types(count: Size) -> Text {
  others = List.filled_by(count, i => pipeline_lines[1].replace("chromosome", "x{i + 1}"))
  gff([pipeline_lines[2]]) + gff(others)
}

test "a file may skip 200 types" {
  with_server(() => {
    key = add_lab("ann").new_key()
    skipped = key.submit("v1", file_of_types(200)).json_at("skipped")
    expect skipped == "\{{List.filled_by(200, i => "\"x{i + 1}\":1").join(",")}}"
    expect report_of(key, key.upload("v2", file_of_types(202))) == ["202 too_many_types"]
  })
}

test "a feature after the sequence is reported" {
  expect_report(pipeline_file() + gff([pipeline_lines[6]]), ["15 feature_after_fasta"])
}

test "a sequence's line may be long, and its heading may hold a tab" {
  file = pipeline_file().replace(">2L", ">2L\tleft arm").replace("ACGT", "A".repeat(3 << 20))
  expect_report(file, [])
}

test "a feature that's joined to the end of a comment is passed over, and isn't counted" {
  file = three_line_file() + "###" + gff(["c1 x CDS 500 502 . + 0 Parent=t1"])
  with_server(() => {
    outcome = add_lab("ann").new_key().submit("v1", file)
    expect outcome.text_at("status") == "accepted" and outcome.json_at("skipped") == "\{}"

    gene = add_curator("cy").client.get("/releases/{outcome.text_at("id")}/genes/g1")
    expect gene.text_at("transcripts.0.id") == "t1"
      and gene.int_at("transcripts.0.coding.size") == 1
  })
}
