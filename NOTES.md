# Notes

## Open questions about the spec
None.

## Rules that must always hold
1. Every accepted coding segment lies within its gene, on the same sequence and strand.
2. An accepted transcript's coding segments don't overlap, their joined length is a multiple of
   three, and each one's phase completes the codon that those before it left open.
3. A release is accepted whole, with its original file, or not at all. A rejected upload changes no
   stored annotation.
4. A rejected upload's report names every offending line, and the rule that it broke.
5. A retried upload is never imported twice, however it's packed, and even with a new key, after a
   crash or after a rename.
6. Every upload that was acknowledged gets an answer, and one lab's huge release doesn't stall
   another's.
7. A lab's key works until it's replaced or revoked, whoever leaves, and only for that lab.
8. Only a lab and admins see its uploads and reports, and curators see an upload only once it's
   accepted. Nothing that's hidden from a caller affects their replies, apart from their timing.
9. No key, token or password reaches the log, even if it's sent in place of an id.
10. Every feature line of an accepted file is either stored or counted in `skipped`. A `CDS` is never
    skipped, nor is any other type with a phase, apart from start and stop codons.
11. Within the limits, packing a file never changes its verdict, report or genes.
12. A rename changes only the name. The release keeps its id, genes, original file, times and place in
    every list.
13. No two of a lab's accepted or waiting uploads have the same name at once.
14. The service removes no file that it didn't make for its own data.
15. A rotation ends only the key that it names.

## Other rules
- Anyone may sign up, but an account can do nothing until an admin makes it staff or a curator.
- Nobody can change a password, and the last admin may delete their own account. Another is then added
  only by starting with a new `ADMIN_NAME`.
- Rotation isn't enforced: one key may send any number of releases.
- A key can't make or rotate keys. Replacing one ends it at once, even during an upload, which then
  has to be sent again.
- A replaced key's id gets 409 `already_replaced` for good, even once it has left the lab's list. One
  that was replaced before this rule gets that while it's listed, and then 404, as a revoked key does.
- Each change to a lab's keys or staff, or to the curators, is logged with its ids once it's saved.
- Only curators and admins browse releases.
- A release's name is 1 to 100 letters, digits, dots, dashes or underscores, and is the lab's own.
  Another file under it gets 409 `release_taken`, unless the earlier ones were rejected, failed or
  renamed.
- A lab's staff and admins may rename an accepted upload, any number of times. A bad name gets 400 from
  any member, before the upload is looked up. An upload that isn't accepted gets 409 `not_accepted`,
  even for the name that it has.
- Each rename is logged with the member's and the upload's ids, and neither name. Asking for the name
  that a release already has isn't logged.
- A retry goes by the name that it was sent under, whichever upload has that name now, and its reply
  shows today's name. A renamed release's own text, sent under its present name, gets 200 and that
  release, and is a retry from then on. Under a past name that it was never sent as, it's another release.
- The same text under a name that it was sent as is a retry, even after a rename. To have that text
  twice, send it under a fresh name, and rename that.
- The same text under another name is another release.
- A file that's packed twice has the inner packed file as its text, and isn't a retry of that file.
- A file that was rejected before other features were skipped is a new file when it's sent again, so it
  gets 409 if its name has been taken since. Later retries get the new upload, and the old one and its
  report stay. An upload that was waiting at that upgrade is judged by the new rules, once.
- An accepted release can't be corrected or withdrawn. A correction is another release, which can have
  the first one's name once that has been renamed.
- A lab's uploads are checked one at a time, in the order that they arrived. If four labs are being
  checked, a fifth waits until one of those uploads is done: 33 s behind four of the largest usual files.
- A check that can't finish, as for lack of memory, is tried ten times over some minutes. The upload
  is then `failed`, and sending it again starts afresh.
- An upload takes twice its size on disk until it's decided, since its check reads a working copy.
  Backups leave that out, so an upload that's restored while waiting ends as `failed`. Until then, a
  retry is told `checking`.
- A file has four hours to arrive. A working copy that a fault leaves behind is removed within nine
  hours, or at the next start. One that the store has no record of stays: it's from before copies were
  recorded, or from after the backup that the store was restored from.
- A copy of the data keeps the record of the uploads that were then arriving or waiting. If both services
  share a working folder, either may remove those working copies.
- A rejected or failed upload's file is deleted. Reports are kept for good.
- A lab's files and reports may take 1 TiB. Past that, an upload gets 403 `over_quota`. Stored genes
  and working copies don't count. A report is written whole, even past the limit, and can be about 40
  times its file's unpacked size. So a packed file of 10 KB can earn one of 400 MB.
- A report is in the order of its lines, which count from 1 and include comments. It names every
  segment of an overlap, the transcript's line for a length that isn't a multiple of three, the later
  line of a duplicate ID, and line 1 for a file with no features but skipped ones.
- A last line with no line feed is `no_line_ending`, after its other faults, even if it's a comment,
  sequence or only a CR. A report that stops early, at `bad_gzip`, `file_too_large` or
  `too_many_features`, leaves that out.
- A partial transcript is rejected: its first coding segment has phase 0, and its last codon is whole.
- Only coding segments must nest. Nothing checks where an exon or a transcript lies, or that a coding
  segment is inside an exon.
- Segments are read in their gene's direction. A phase is judged by the lengths before it, and not by
  their phases. Segments on different sequences never overlap. One on the wrong sequence or strand
  still counts toward the frame, so if it has the wrong Parent, sound lines may be named for their phases.
- If a line's sequence, coordinates or strand can't be read, it's reported, and the rules that depend
  on it wait for the corrected file, so a report may take two rounds. If it can't be split into columns,
  or its type or Parent can't be read, it counts as absent, so its children or its transcript may be
  reported too.
- A gene or a transcript whose ID is missing, unreadable or taken also counts as absent, so its Parent
  isn't looked up. If a transcript's gene is absent or has no readable place, its segments are read in
  the transcript's own direction.
- Of a feature's attributes, only Parent, and a gene's or a transcript's ID and Name, are checked and
  stored, or the `gene_name` or `transcript_name` that stands in for Name. The rest, and the source and
  score, are only in the original file. A Name that's empty or unreadable is reported, and nothing
  stands in for it.
- A type is taken as written, with no escapes undone. `gene`, `pseudogene` and any that ends in `_gene`
  are genes. `transcript` and any that ends in `RNA`, `_transcript` or `_gene_segment` are transcripts,
  even `MRNA`. Curators see each one's `type`, except in releases accepted before it was stored.
- Any other nine-column line but an `exon` or a `CDS` is skipped: counted by its type, unchecked, and no
  Parent. It's `unknown_type` instead if its phase isn't `.` (apart from `start_codon` and `stop_codon`),
  or if it's `gene`, `mRNA`, `transcript`, `exon` or `CDS` but for ASCII case and surrounding spaces. So
  is any type that isn't 1 to 255 bytes of printable UTF-8. An `unknown_type` line's place is checked.
- A file may skip 200 types. Only the first line of the 201st is `too_many_types`, and the check goes
  on. Such lines count as skipped, so a file with nothing else is `no_genes` too.
- After a line that is exactly `##FASTA`, a line of any length is passed over, unless it holds a tab and
  doesn't begin with `>` or `#`. Then it's `feature_after_fasta`, even if it's blank, and counts as absent
  and as one of the 5,000,000 features. Sequence and skipped lines don't count toward those.
- A file that begins with gzip's signature is checked unpacked, and to its end, even past too many
  features. Its whole report is line 1 `bad_gzip` if it's damaged, cut short or followed by anything but
  zeros, or `file_too_large` if it passes 2 GiB before that. What's kept, hashed and counted toward the
  quota is the bytes that were sent.
- A bgzip file needs no end marker, so one that's cut exactly between two members is checked as the
  shorter text.
- A file is unpacked once only, so one that was packed twice is rejected. Rule 11 is about plain text.
