// Names that are given as GENCODE gives them, from the upload to what a curator sees.
import server/scenarios
import ./samples { three_line_file }
import ./scenes { add_curator, add_lab, expect_report, with_server }

with scenarios

// Returns three_line_file() with these attributes in place of its gene's Name, and after its mRNA's
// Parent.
fn named_file(gene: Str, transcript: Str = "") -> Text {
  three_line_file().replace("Name=Adh", gene).replace("Parent=g1", "Parent=g1;{transcript}")
}

test "a gene and a transcript that are named as GENCODE names them can be found" {
  has_name = each(true, false)
  transcript = if has_name { "gene_name=TP53;transcript_name=TP53-201" } else { "gene_name=TP53" }
  with_server(() => {
    cy = add_curator("cy").client
    id = add_lab("ann")
      .new_key()
      .submit("v1", named_file("gene_name=TP53", transcript))
      .text_at("id")
    found = cy.get("/genes?name=TP53")
    expect found.int_at("items.size") == 1 and found.text_at("items.0.gene.id") == "g1"

    gene = cy.get("/releases/{id}/genes/g1")
    if has_name {
      expect gene.text_at("transcripts.0.name") == "TP53-201"
    } else {
      expect not gene.json_at("transcripts.0").contains(`"name"`)
    }
  })
}

test "a gene's Name comes before its gene_name, which is then unchecked" {
  file = named_file(each("gene_name=TP53;Name=Adh", "gene_name=;Name=Adh"))
  with_server(() => {
    cy = add_curator("cy").client
    id = add_lab("ann").new_key().submit("v1", file).text_at("id")
    expect cy.get("/releases/{id}/genes/g1").text_at("name") == "Adh"
  })
}

test "a gene_name that stands in for a Name is checked" {
  expect_report(named_file("gene_name="), ["1 bad_attribute"])
}
