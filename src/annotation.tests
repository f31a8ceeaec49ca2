// Adds a transcript on line 1 to a gene that spans 100 to 200, and returns what it breaks. Its
// segments are each a start, an end and a phase, and are on the lines from 2 on.
fn judge(strand: Strand, segments: [(Position, Position, Phase)]) -> List<Text> {
  location = Location { sequence: "chr1", start: 100, end: 200, strand }
  var coding = List<CodingSegment>()
  for at, (start, end, phase) in segments {
    coding.push(CodingSegment {
      line: at + 2,
      location: Location { ..location, start, end },
      phase,
    })
  }

  var gene = Gene("g", "gene", none, 0, location)
  found = gene.add(Transcript { id: "t", name: none, line: 1, location, exons: [], coding })
  expect gene.transcripts.size == if found.is_empty() { 1 } else { 0 }
  found.map(problem => "{problem.line} {problem.rule.name}").sorted()
}

test "a transcript needn't code for anything" { expect judge(:plus, []).is_empty() }

test "a segment may reach its gene's ends, but not pass them" {
  strand = each(Strand.all)
  expect judge(strand, [(100, 102, 0), (198, 200, 0)]).is_empty()
  expect judge(strand, [(99, 101, 0), (199, 201, 0)]) == ["2 outside_gene", "3 outside_gene"]
}

test "a segment is on its gene's sequence and strand" {
  gene = Location { sequence: "chr1", start: 1, end: 3, strand: :plus }
  location = Location { ..gene, sequence: "chr2", strand: :minus }
  found = misplaced([CodingSegment { line: 1, location, phase: 0 }], gene)
  expect found.map(problem => problem.rule) == [:wrong_sequence, :wrong_strand]
}

test "segments may touch, but not share a base" {
  strand = each(Strand.all)
  expect judge(strand, [(100, 102, 0), (103, 105, 0)]).is_empty()
  expect judge(strand, [(100, 102, 0), (102, 104, 0)]) == ["2 overlap", "3 overlap"]
  expect judge(strand, [(100, 102, 0), (100, 102, 0)]) == ["2 overlap", "3 overlap"]
}

test "every segment inside a long one is named" {
  segments: List<(Position, Position, Phase)> = [
    (100, 159, 0),
    (110, 112, 0),
    (120, 122, 0),
    (170, 172, 0),
  ]
  expect judge(each(Strand.all), segments) == ["2 overlap", "3 overlap", "4 overlap"]
}

test "phases follow the strand's direction, and not the order of the lines" {
  expect judge(:plus, [(110, 114, 2), (100, 103, 0)]).is_empty()
  expect judge(:minus, [(100, 103, 1), (110, 114, 0)]).is_empty()
  expect judge(:minus, [(100, 103, 0), (110, 114, 2)]) == ["2 wrong_phase", "3 wrong_phase"]
}

test "a codon may be spread over three segments" {
  expect judge(:plus, [(100, 100, 0), (110, 110, 2), (120, 120, 1)]).is_empty()
}

test "one wrong phase doesn't put the later ones in the report" {
  expect judge(:plus, [(100, 103, 1), (110, 114, 2)]) == ["2 wrong_phase"]
}

test "an open last codon is the transcript's fault" {
  expect judge(:plus, [(100, 103, 0)]) == ["1 incomplete_codon"]
  expect judge(:plus, [(100, 104, 0)]) == ["1 incomplete_codon"]
}
