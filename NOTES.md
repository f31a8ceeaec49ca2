# Notes

## Open questions about the spec
- **Which file format?** The spec says only "tab-separated". It's GFF3, with just the kinds of
  feature that the spec names. A line of another type, such as a UTR, is reported and not skipped,
  so that a misspelled `CDS` can't pass unchecked. So is a `##FASTA` section's sequence.
- **May a transcript be partial?** By the spec's rules its first coding segment has phase 0, and its
  last codon is whole. So a model that's cut off at the edge of a contig is rejected.
- **Must exons and transcripts nest too?** The spec's rules are about coding segments alone. So
  nothing checks where an exon or a transcript lies, or that a coding segment is inside an exon.
- **Must a lab rotate its key at each release?** It's taken as the labs' habit. The service makes it
  safe, but doesn't refuse a second release under one key.
- **Can an accepted release be corrected or withdrawn?** The spec doesn't say so, and it can't. A
  correction is a release with a new name.
- **May four labs' huge releases hold up a fifth?** One can't, but turns are whole uploads. Behind four
  of the largest usual files, a one-line file waited 33 s. More workers would take more memory.
- **May a report take two rounds?** A line with one unreadable part of its place has no place at all.
  So if a gene's strand is `.`, a segment outside its coordinates is named only once that's corrected.
  Keeping the readable parts would name more at once.
- **Should a segment on the wrong sequence or strand count toward its transcript's frame?** It does,
  which suits a typo. If it has the wrong Parent instead, sound lines may be named for their phases.
  Leaving it out would do that to a typo.
- **May a restore from a backup fail the uploads that were waiting?** It does, and their labs have to
  send them again once they're `failed`. Until then, a retry is told `checking`.
- **Should stored genes count toward a lab's 1 TiB?** They don't, and nor do working copies. A report
  is written even past the limit, can be 40 times its file's size, and is never removed.
- **How does someone recover an account?** Nobody can change a password, and the last admin may delete
  their own account. Another is then added only by starting with a new `ADMIN_NAME`.

## Rules that must always hold
1. Every accepted coding segment lies within its gene, on the same sequence and strand.
2. An accepted transcript's coding segments don't overlap, their joined length is a multiple of
   three, and each one's phase completes the codon that those before it left open.
3. A release is accepted whole, with its original file, or not at all. A rejected upload changes no
   stored annotation.
4. A rejected upload's report names every offending line, and the rule that it broke.
5. A retried upload is never imported twice, even with a new key or after a crash.
6. Every upload that was acknowledged gets an answer, and one lab's huge release doesn't stall
   another's.
7. A lab's key works until it's replaced or revoked, whoever leaves, and only for that lab.
8. Only a lab and admins see its uploads and reports, and curators see an upload only once it's
   accepted. Nothing that's hidden from a caller affects their replies, apart from their timing.
9. No key, token or password reaches the log, even if it's sent in place of an id.

## Other rules
- Anyone may sign up, but an account can do nothing until an admin makes it staff or a curator.
- A key can't make or rotate keys. Replacing one ends it at once, even during an upload, which then
  has to be sent again.
- Each change to a lab's keys or staff, or to the curators, is logged with its ids once it's saved.
- Only curators and admins browse releases.
- A release's name is 1 to 100 letters, digits, dots, dashes or underscores, and is the lab's own.
  Another file under it gets 409 `release_taken`, unless the earlier ones were rejected or failed.
- The same file under another name is another release.
- A lab's uploads are checked one at a time, in the order that they arrived. If four labs are being
  checked, a fifth waits until one of those uploads is done.
- A check that can't finish, as for lack of memory, is tried ten times over some minutes. The upload
  is then `failed`, and sending it again starts afresh.
- An upload takes twice its size on disk until it's decided, since its check reads a working copy.
  Backups leave that out, so an upload that's restored while waiting ends as `failed`.
- A file has four hours to arrive. A working copy that a fault leaves behind is removed within nine
  hours, or at the next start.
- A rejected or failed upload's file is deleted. Reports are kept for good.
- A lab's files and reports may take 1 TiB. Past that, an upload gets 403 `over_quota`.
- A report is in the order of its lines, which count from 1 and include comments. It names every
  segment of an overlap, the transcript's line for a length that isn't a multiple of three, the later
  line of a duplicate ID, and line 1 for a file with no features.
- Segments are read in their gene's direction. A phase is judged by the lengths before it, and not by
  their phases. Segments on different sequences never overlap.
- If a line's sequence, coordinates or strand can't be read, it's reported, and the rules that depend
  on it wait for the corrected file. If it can't be split into columns, or its type or Parent can't be
  read, it counts as absent, so its children or its transcript may be reported too.
- A gene or a transcript whose ID is missing, unreadable or taken also counts as absent, so its Parent
  isn't looked up. If a transcript's gene is absent or has no readable place, its segments are read in
  the transcript's own direction.
- Of a feature's attributes, only Parent, and a gene's or a transcript's ID and Name, are checked and
  stored. The rest, and the source and score, are only in the original file.
