// Uploads whose text ends in mid-line.
import gzip
import server/scenarios
import ./samples { gff, sound_file, three_line_file }
import ./scenes { add_curator, add_lab, expect_report, report_of, with_server }

with scenarios

test "a file that's cut in mid-line is rejected, and none of its genes is found" {
  text = three_line_file() + gff(["c1 x gene 1 90 . + . ID=g2;Name=Ldh"]).trim_suffix("dh\n")
  file = each(text.into_bytes(), gzip.compress(text))
  with_server(() => {
    (cy, key) = (add_curator("cy").client, add_lab("ann").new_key())
    expect report_of(key, key.upload("v1", file)) == ["4 no_line_ending"]
    for name in ["Adh", "L"] {
      expect cy.get("/genes?name={name}").int_at("items.size") == 0
    }
  })
}

test "a last line of any kind needs its line feed, besides its other faults" {
  file = three_line_file()
  cases: List<(Text, List<Text>)> = [
    (file + "###", ["4 no_line_ending"]),
    (file + "##gff-version 3\r" + sound_file("g2").replace("\n", "\r"), ["4 no_line_ending"]),
    (file.trim_suffix("\n"), ["3 no_line_ending"]),
    (file + "c1\tx", ["4 wrong_column_count", "4 no_line_ending"]),
    ("", ["1 no_genes"]),
    (file.replace("\n", "\r\n"), []),
  ]

  (text, expected) = cases[each(0..cases.size)]
  expect_report(text, expected)
}
