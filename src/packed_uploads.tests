// Packed files, from the upload to what a lab and a curator see. packed.tests has the unpacking
// alone.
import codec
import gzip
import sha256
import server/scenarios
import ./samples { changed_pipeline_file, pipeline_file, three_line_file }
import ./scenes {
  add_curator, add_lab, expect_pipeline_release, expect_report, report_of, with_server,
}

with scenarios

test "a packed release is checked through all of its members, and kept as it was sent" {
  plain = pipeline_file()
  middle = plain.find_bytes("1199") else panic("it's in line 7")
  file = gzip.compress(plain[..middle]) + gzip.compress(plain[middle..])
  with_server(() => {
    (cy, key) = (add_curator("cy").client, add_lab("ann").new_key())
    outcome = key.submit("r6", file)
    expect_pipeline_release(cy, outcome)
    expect outcome.int_at("size") == file.size
    expect outcome.text_at("sha256") == codec.hex(sha256.sha256(file))

    original = cy.get("/releases/{outcome.text_at("id")}/file")
    expect original.bytes() == file and original.header("content-type") == "application/gzip"
    expect original.header("content-disposition").contains(`"r6.gff3.gz"`)
  })
}

test "a packed file's report numbers its unpacked lines" {
  file = gzip.compress(changed_pipeline_file(8, "CDS", "CSD"))
  expect_report(file, ["4 incomplete_codon", "8 unknown_type"])
}

test "a packed file's report is plain text, and is named for its release" {
  file = gzip.compress(three_line_file().replace("CDS\t1\t90", "CDS\t1\t91"))
  with_server(() => {
    key = add_lab("ann").new_key()
    sent = key.upload("r6", file)
    expect report_of(key, sent) == ["2 incomplete_codon", "3 outside_gene"]

    report = key.client.get("/uploads/{sent.text_at("id")}/report")
    expect report.header("content-type") == "text/tab-separated-values"
    expect report.header("content-disposition").contains(`"r6.report.tsv"`)
  })
}

test "a packed file that's cut short gets no other report" {
  file = gzip.compress(changed_pipeline_file(8, "CDS", "CSD"))
  expect_report(file[..each(file.size - 4, 2)], ["1 bad_gzip"])
}

test "a packed file with a wrong checksum is rejected" {
  var file = gzip.compress(pipeline_file())
  file[file.size - 8] ^= 1
  expect_report(file, ["1 bad_gzip"])
}

test "one byte of the signature doesn't make a file packed" {
  expect_report([0x1f], ["1 wrong_column_count", "1 no_line_ending"])
}
