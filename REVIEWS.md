# Reviews

## 2027-01-07, at dad33be
**No bug was found.** Everything here was tried on the built server.

### What was tried
- **Reports and genes:** 2,000 generated files, plain, CR LF and packed, against a model written for
  this review. Every report, stored coding segment and download matched. By hand: odd types, attributes,
  coordinates and forms, joined files, a packed file cut at every byte, and the edges of the limits on
  a line, a gene and skipped types.
- **Renames and retries:** 1,800 random steps with kills, against a model of NOTES.md, and 200 races of
  two renames and two uploads for one name. Also odd names, each kind of caller and idempotency keys.
- **Keys:** 130 rotations, one during an upload, another lab's key as `replaces`, and secrets sent in
  the wrong place. None reached the log.
- **Faults:** 22 kills and stops while six labs uploaded, a client that hung up, a second server on the
  same data, data behind a link, a lost working copy, and a file too large for the server's memory. An
  original that was cut short or altered on disk was never sent as if whole.
- **Size:** 150 releases of 60,000 genes took 2 to 3 s each, from first to last. Beside another lab's
  5,000,000 features, a release that takes 0.8 s alone took at most 5.4 s. A store from before types
  were kept, with a large release half imported, opened, finished the import and allowed renames.
- **Not tried:** a full disk, a power loss and files near 2 GiB, which the project's own tests have.

### For the owner to decide
These follow README.md and NOTES.md, or neither covers them, but each could hurt someone. The worst is first.

1. **After a rename, a retry that packs its file afresh is imported twice.** Send a packed file as
   `nightly-0105`, and rename it `r6.2`. Then pack the same text again, with another time in gzip's
   header, and send it as `nightly-0105`. It's accepted, and a search finds each gene twice, for good.
   Before the rename it got 409. Should a retry go by the unpacked text?
2. **A file that was cut short before it was sent can be accepted, and can't be withdrawn.** README.md
   warns of this for packed files, but it's so for plain ones too, even in mid-line. One that ended at
   `Name=L`, in place of `Name=Ldh` and that gene's other lines, was accepted with a gene called `L` and
   no transcripts. Should a last line with no line ending be reported, or the warning cover plain files?
3. **Nobody can take an admin's access away.** A second admin's `DELETE /curators/:member` gets 403
   `outranked`, and no password can be changed. So an admin who leaves, or whose password leaks, keeps
   access to every lab unless they delete their own account.
4. **One lab can fill the disk for all.** A packed file of 9,753 bytes got a report of 399 MB, which is
   kept for good. So about 2,800 such uploads fit in a lab's 1 TiB. Whole reports are settled, but the
   quota protects only a disk that's larger than it.
5. **Going back to an earlier file under a reused name gets 200, and imports nothing.** Send A as
   `nightly`, rename it `r6.1`, and send B as `nightly`. A as `nightly` then gets 200 and `accepted`,
   while `nightly` is still B. Only the reply's `release` shows it. This is NOTES.md's open question.
6. **A check that can't succeed holds up its lab for about 8 minutes.** With its working copy gone, as
   after a restore, an upload was `checking` for 460 s before it `failed`. The lab's next upload waited,
   and a retry with the whole file got 200 `checking`, but didn't mend it.
7. **Curators can be shown a transcript or an exon far from its gene.** A gene at c1:1-90 on `+` was
   accepted with its mRNA at c2:500-900 on `-`, and an exon on c3. SPEC.md asks only that coding
   segments nest.
8. **Features on the end of a comment or a FASTA header vanish.** That happens if files are joined and
   the first has no last line ending, or the second begins with `#` and ends its lines with CR alone.
   `###` followed directly by a CDS outside its gene was accepted, with nothing in `skipped`.
9. **A lab may keep 100,000 files and reports, whatever their size.** The next upload gets 507
   `too_many_files`, though a retry still gets 200. NOTES.md gives only the limit of 1 TiB.

## 2027-01-07, a second review, at 8b1bb76
**One bug was found.** Everything here was tried on the built server, where the first review didn't look.

### The bug
**Starting the server deletes files that aren't its own from `DATA/working`.** It takes a folder that's
already in use, and no caller can cause it.

    mkdir -p data/working && echo mine > data/working/r6.2.gff3
    ADMIN_NAME=admin ADMIN_PASSWORD='a long password' tmp/main

- **Right answer:** the file stays, or the server refuses to start. NOTES.md lets it remove only a
  working copy that a fault left behind, and neither it nor README.md names this folder or warns of it.
  Files that I put in data/, data/blobs and data/store were all left alone.
- **What it did:** it started, and r6.2.gff3 was gone for good, with no word of it in the log.
- **Through a link too.** package.stet lets an operator link a subfolder to another disk. With
  data/working linked to a scratch folder that `MORE_DATA` names, an assembly.fa there was deleted at the
  next start. When two servers with their own `DATA` shared that folder, starting the second deleted the
  first's working copies, and an upload that had got 202 could no longer be checked.

### What else was tried
- **Disk faults:** about 500 failed system calls (sync, write, read, rename, delete and open, for a full
  disk, an I/O error or too many open files) during 420 uploads, each then retried, and a kill. Every
  file was saved once, with the right report, or the right gene count and original. No working copy
  outlasted the restart.
- **Many callers:** 3,000 labs made at once, each with an upload, and 3,000 racing requests from one lab
  for 500 releases. All were answered, that lab's in order, and paging gave each item once.
- **Size:** 60 releases of 3,600,000 lines and 62,000 genes took 4 to 7 s each, while 150,000 searches
  and lookups found their genes. Four of the largest usual releases were all accepted in 2 GB of memory.
  The largest gene was read with five kinds of awkward character, and by 24 callers at once.
- **Turns:** beside six kinds of huge file, another lab's release that takes 0.6 s alone took at most 9.1 s.
- **Transfers:** a file near 2 GiB and ranges of it, 5,000,000 HTTP chunks of one line each, an upload
  and a download of 150 s, and odd forms, queries and cursors. Dismissing a curator ended their download.
- **Files:** 276 ways of packing one text, by zlib, Go and hand-made headers, were all accepted with all
  of their genes. tar, xz, bzip2 and UTF-16 were rejected. Also 21 small files of odd attributes and IDs.
- **Not tried:** a power loss, a clock that's set back, and the sweep of working copies, which takes hours.

### For the owner to decide
These are besides the nine above. The worst is first.

1. **Rotating with an old key's id ends the lab's current key.** Replace K1 with K2, and K2 with K3. If
   whoever made K3 then sends `replaces` K1 again, as a script with a stale id would, they get 201 and K3
   gets 401. The log says only that K1 was replaced. The library does this so that a rotation whose reply
   was lost can be repeated, but README.md and NOTES.md don't say so.
2. **A release can be accepted without its original.** I deleted a waiting upload's file from data/blobs,
   as a damaged disk might. It was accepted, its working copy was deleted, and its download gets 503. A
   retry with the whole file gets 200, and doesn't mend it.
3. **No route lists the curators, or finds a member by name.** Dismissing one takes their id, so an admin
   who didn't keep it has to dig it out of the log. Staff can be listed.
4. **A gene that's named by `gene_name`, as GENCODE's are, is stored with no name,** so curators can't
   search for its symbol, and the lab isn't told. `Name=Adh,Adh1` is stored as one name.
5. **Some reports mislead, or take a second round.** `Name=50% identity` gets `bad_attribute`, whose
   explanation doesn't mention percent escapes. A CDS that's outside both of its transcript's two Parents
   isn't named. If two genes' transcripts share an ID, the second one's sound CDS is `outside_gene`.
6. **If data/working is removed while the server runs, an upload gets 500,** and `/healthz` still says `ok`.
