import server/scenarios { count_files_containing, wait }
import ./samples { example_file, faulty_file, gff, sound_file }
import ./scenes { add_lab, with_server }

with scenarios

test "a sound upload is accepted, and has no report" {
  with_server(() => {
    key = add_lab("ann").new_key()
    outcome = key.submit("v1", sound_file())
    expect outcome.text_at("status") == "accepted" and outcome.int_at("gene_count") == 1
    expect key.client.get("/uploads/{outcome.text_at("id")}/report").status() == 404
  })
}

test "README.md's example is accepted" {
  with_server(() => {
    outcome = add_lab("ann").new_key().submit("r6.1", example_file)
    expect outcome.text_at("status") == "accepted" and outcome.int_at("gene_count") == 1
  })
}

test "a faulty upload gets a report, and its file isn't kept" {
  with_server(() => {
    key = add_lab("ann").new_key()
    outcome = key.submit("v1", faulty_file() + gff(["chr1 . CDS 1 3 . - 0 Parent=t2"]))
    expect outcome.text_at("status") == "rejected" and outcome.int_at("problem_count") == 2

    path = "/uploads/{outcome.text_at("id")}/report"
    expect key.client.get(path).body.lines() == [
      "line\trule\texplanation",
      "6\twrong_phase\tThe phase must be the number of bases that complete the open codon.",
      "7\tunknown_parent\tA transcript's Parent must be a gene in the file, and an exon's or a CDS's a transcript.",
    ]
    expect add_lab("bo").new_key().client.get(path).status() == 404

    wait(1m)
    expect count_files_containing("ID=g1;Name=Adh") == 0
  })
}

test "an empty file is rejected" {
  with_server(
    () => expect add_lab("ann").new_key().submit("v1", "").text_at("status") == "rejected"
  )
}

test "a long report has every line" {
  with_server(() => {
    key = add_lab("ann").new_key()
    id = key.submit("v1", "x\n".repeat(2_500)).text_at("id")
    lines = key.client.get("/uploads/{id}/report").body.lines()
    expect lines[1..].map(row => row.cut('\t').0.to_int())
      == List.filled_by(2_500, i => some(i + 1))
  })
}
