# Notes

## Rules that must always hold
1. Every accepted coding segment lies within its gene, on the same sequence and strand.
2. An accepted transcript's coding segments don't overlap, their joined length is a multiple of
   three, and each one's phase completes the codon that those before it left open.
3. A release is accepted whole, with its original file, or not at all. A rejected upload changes no
   stored annotation.
4. A rejected upload's report names every offending line, and the rule that it broke.
5. A retried upload is never imported twice, however it's packed, and even with a new key, after a
   crash or after a rename.
6. Every upload that was acknowledged gets an answer, and one lab's huge release doesn't stall
   another's.
7. A lab's key works until it's replaced or revoked, whoever leaves, and only for that lab.
8. Only a lab and admins see its uploads and reports, and curators see an upload only once it's
   accepted. Nothing that's hidden from a caller affects their replies, apart from their timing.
9. No key, token or password reaches the log, even if it's sent in place of an id.
10. Every feature line of an accepted file is either stored or counted in `skipped`. A `CDS` is never
    skipped, nor is any other type with a phase, apart from start and stop codons.
11. Within the limits, packing a plain file never changes its verdict, report or genes.
12. A rename changes only the name. The release keeps its id, genes, original file, times and place in
    every list.
13. No two of a lab's accepted or waiting uploads have the same name at once.
14. The service removes no file that it didn't make for its own data.
15. A rotation ends only the key that it names.

## Other rules
These add to SPEC.md and README.md.

### Accounts and keys
- Nobody can change a password, and the last admin may delete their own account. Another is then added
  only by starting with a new `ADMIN_NAME`.
- One key may send any number of releases, since rotation isn't enforced. Replacing a key ends it at
  once, even during an upload, which then has to be sent again.
- As `replaces`, a replaced key's id gets its 409 for good, even once it has left the lab's list. A key
  that was only revoked gets 404.
- Each change to a lab's keys or staff, or to the curators, is logged with its ids once it's saved. A
  rename is logged with the member's and the upload's ids, and neither name. Asking for the name that a
  release already has isn't logged.

### Releases
- A release's name is 1 to 100 letters, digits, dots, dashes or underscores, and is the lab's own. A
  release may be renamed any number of times. A bad name gets 400 from any member, before the upload is
  looked up, and `not_accepted` is given even for the name that an upload has.
- A retry goes by the name that it was sent under, whichever upload has that name now. Under a name that
  it was never sent as, and that its release doesn't have now, the same text is another release, even if
  the first once had that name. So to have a text twice, send it under a fresh name, and rename that. A
  file that's packed twice has the inner packed file as its text, and isn't a retry of that file.
- An accepted release can't be corrected or withdrawn. A correction is another release, which can have
  the first one's name once that has been renamed.

### Waiting, and space on disk
- A lab's uploads are checked one at a time, in the order that they arrived. If four labs are being
  checked, a fifth waits until one of those uploads is done: 33 s behind four of the largest usual files.
- A check that can't finish, as for lack of memory, is tried ten times over some minutes. The upload
  is then `failed`, and sending it again starts afresh.
- An upload takes twice its size on disk until it's decided, since its check reads a working copy.
  Backups leave that out, so an upload that's restored while waiting ends as `failed`. Until then, a
  retry is told `checking`.
- A file has four hours to arrive. A working copy that a fault leaves behind is removed within nine
  hours, or at the next start. One that was made after the backup that the store was restored from stays.
- A copy of the data keeps the record of the uploads that were then arriving or waiting. If both services
  share a working folder, either may remove those working copies.
- A rejected or failed upload's file is deleted. Reports are kept for good.
- A lab's files, as they were sent, and its reports may take 1 TiB. Past that, an upload gets 403
  `over_quota`. Stored genes and working copies don't count. A report is written whole, even past the
  limit, and can be about 40 times its file's unpacked size. So a packed file of 10 KB can earn one of
  400 MB.

### What a report names
- A report is in the order of its lines, which count from 1 and include comments. It names every
  segment of an overlap, the transcript's line for a length that isn't a multiple of three, the later
  line of a duplicate ID, and line 1 for a file with no features but skipped ones.
- `no_line_ending` comes after the last line's other faults, even if that line is a comment, sequence or
  only a CR. A report that stops early, at `bad_gzip`, `file_too_large` or `too_many_features`, leaves it out.
- Only coding segments must nest. Nothing checks where an exon or a transcript lies, or that a coding
  segment is inside an exon.
- Segments are read in their gene's direction. A phase is judged by the lengths before it, and not by
  their phases. Segments on different sequences never overlap. One on the wrong sequence or strand
  still counts toward the frame, so if it has the wrong Parent, sound lines may be named for their phases.
- If a line's sequence, coordinates or strand can't be read, it's reported, and the rules that depend
  on it wait for the corrected file, so a report may take two rounds. If it can't be split into columns,
  or its type or Parent can't be read, it counts as absent, so its children or its transcript may be
  reported too.
- A gene or a transcript whose ID is missing, unreadable or taken also counts as absent, so its Parent
  isn't looked up. If a transcript's gene is absent or has no readable place, its segments are read in
  the transcript's own direction.
- Of a feature's attributes, only Parent, and a gene's or a transcript's ID and Name, or what stands in
  for that, are checked and stored. The rest, and the source and score, are only in the original file. A
  Name is one name, even if it has commas. One that's empty or unreadable is reported, and nothing stands
  in for it.
- A type is taken as written, with no escapes undone, so even `MRNA` is a transcript by its ending. One
  that isn't 1 to 255 bytes of printable UTF-8 is `unknown_type`. An `unknown_type` line's place is checked.
- Only the first line of the 201st skipped type is `too_many_types`, and the check goes on. Such lines
  count as skipped, so a file with nothing else is `no_genes` too.
- Sequence begins only after a line that is exactly `##FASTA`, and its lines may have any length. A
  `feature_after_fasta` line, which may be blank but for its tab, counts as absent and as one of the
  5,000,000 features. Sequence and skipped lines don't count toward those.
- A file is packed if it begins with gzip's signature, and is then unpacked to its end, even past too many
  features. Its whole report is line 1 `bad_gzip` if it's damaged, cut short or followed by anything but
  zeros, or `file_too_large` if it passes 2 GiB before that.
