# Notes

## Open questions about the spec
- **Which file format?** The spec says only "tab-separated". It's GFF3, with just the kinds of
  feature that the spec names. A line of another type, such as a UTR, is reported and not skipped,
  so that a misspelled `CDS` can't pass unchecked. So is a `##FASTA` section's sequence.
- **May a transcript be partial?** By the spec's rules its first coding segment has phase 0, and its
  last codon is whole. So a model that's cut off at the edge of a contig is rejected.
- **Must exons and transcripts nest too?** The spec's rules are about coding segments alone. So
  nothing checks where an exon or a transcript lies, or that a coding segment is inside an exon.
- **Must a lab rotate its key at each release?** It's taken as the labs' habit. The service makes it
  safe, but doesn't refuse a second release under one key.
- **Can an accepted release be corrected or withdrawn?** The spec doesn't say so, and it can't. A
  correction is a release with a new name.

## Rules that must always hold
1. Every accepted coding segment lies within its gene, on the same sequence and strand.
2. An accepted transcript's coding segments don't overlap, their joined length is a multiple of
   three, and each one's phase completes the codon that those before it left open.
3. A release is accepted whole, with its original file, or not at all. A rejected upload changes no
   stored annotation.
4. A rejected upload's report names every offending line, and the rule that it broke.
5. A retried upload is never imported twice, even with a new key or after a crash.
6. Every upload that was acknowledged gets an answer, and one lab's huge release doesn't stall
   another's.
7. A lab's key works until it's replaced or revoked, whoever leaves, and only for that lab.
