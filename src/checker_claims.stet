// What the claims in checker.stet mean.
part of checker

spec fn features_of(gene: Gene) -> Int {
  1 + gene.transcripts.sum(transcript => 1 + transcript.exons.size + transcript.coding.size)
}

spec fn features_in(genes: [Gene]) -> Int { genes.sum(gene => features_of(gene)) }

// An exon or a coding segment is stored under each of its parents.
spec fn times_stored(line: Feature?) -> Int {
  feature = line else return 0
  if feature.kind == :skipped { 0 } else { max(feature.parents.size, 1) }
}

spec fn times_skipped(line: Feature?, type_name: Str) -> Int {
  feature = line else return 0
  if feature.kind == :skipped and feature.type_name == type_name { 1 } else { 0 }
}

// The features that haven't yet been put in a Gene.
spec fn Draft.held(self) -> Int { @genes.size + @held_transcripts() + @held_parts() }

spec fn Draft.held_transcripts(self) -> Int { @transcripts.values().sum(headings => headings.size) }

spec fn Draft.held_parts(self) -> Int {
  @parts.values().sum(parts => parts.exons.size + parts.coding.size)
}

// Whether each of those has a place, and each transcript names one gene.
spec fn Draft.is_readable(self) -> Bool {
  @strays.is_empty()
    and every gene in @genes { gene.location is not none }
    and every _, headings in @transcripts {
      every it in headings { it.location is not none }
    }
    and every _, parts in @parts { not parts.lacks_coding }
}
