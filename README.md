# Genome Annotation Intake

This HTTP service collects gene annotations from a consortium's labs, and keeps faulty ones out. After
each assembly release, a lab's pipeline uploads a GFF3 file, and the service checks it in the background.
Its main job is to hold every coding segment (a `CDS` line) to these rules:

- A coding segment lies within its gene, on the same sequence and strand.
- A transcript's coding segments don't overlap, and their joined length is a multiple of three.
- Each segment's phase is the number of bases that complete the codon left open by those before it.

If the file is sound, the service accepts the release whole, keeps the original file, and lets curators
browse it by gene. If it isn't, the service stores none of its genes, and gives the lab a report of every
offending line and the rule that it broke.

## Running it
Build the service and start it. The first start creates the admin's account.

```sh
stet build
ADMIN_NAME=admin ADMIN_PASSWORD='a long password' tmp/main
```

It listens on `HOST` and `PORT` (127.0.0.1:8080), and keeps its data in `DATA` (data/). Uploads wait in
DATA/working, which may link to a scratch folder that `MORE_DATA` names. Other files and other services
may share that folder, since the service removes only the copies that it has recorded making.

Run the rest in another shell, from this folder. It needs Python 3, and curl 7.82 or later. First log in,
add a lab, and make a key for the lab's pipeline.

```sh
url=http://127.0.0.1:8080
field() { python3 -c "import json, sys; print(json.load(sys.stdin)['$1'])"; }

admin="Authorization: Bearer $(curl -s $url/login \
  --json '{"name": "admin", "password": "a long password"}' | field token)"
lab=$(curl -s $url/labs -H "$admin" --json '{"name": "Fly lab"}' | field id)
pipeline="Authorization: Bearer $(curl -s $url/labs/$lab/keys -H "$admin" \
  --json '{"label": "r6.1", "password": "a long password"}' | field key)"
```

Upload example.gff3 as the release `r6.1`, and wait for its check to end.

```sh
status() { curl -s $url/uploads/$1 -H "$pipeline" | field status; }
outcome() { while [ "$(status $1)" = checking ]; do sleep 1; done; status $1; }

sound=$(curl -s "$url/uploads?release=r6.1" -H "$pipeline" -F file=@example.gff3 | field id)
outcome $sound
```
```text
accepted
```

Curators and admins can now search for its gene by name, and read that gene in full. Both reply in JSON.

```sh
curl -fsS "$url/genes?name=Adh" -H "$admin" | python3 -m json.tool
curl -fsS $url/releases/$sound/genes/gene1 -H "$admin" | python3 -m json.tool
```

Now stretch the file's last coding segment past the end of its gene, send that as `r6.2`, and fetch the
report. Line 7 is that segment, and line 3 is its transcript, whose length is now wrong too.

```sh
faulty=$(sed 's/1699/2100/' example.gff3 |
  curl -s "$url/uploads?release=r6.2" -H "$pipeline" -F file=@- | field id)
outcome $faulty
curl -s $url/uploads/$faulty/report -H "$pipeline"
```
```text
rejected
line	rule	explanation
3	incomplete_codon	A transcript's joined coding length must be a multiple of three.
7	outside_gene	A coding segment must lie within its gene's coordinates.
```

## Routes
Anyone may join as a member, but can do nothing with the labs' data until an admin puts them on a lab's
staff or makes them a curator. An admin may also do all that staff and curators may. A pipeline calls
with one of its lab's keys.

A list has `items`. Apart from a lab's keys, it takes `limit`, which is 1 to 1,000 and is 100 if it's left
out, and `from`, which is the previous page's `next`. A page of large items may end early.

| Route | Who | What |
|-|-|-|
| `POST /join`, `/login` | anyone | Takes `name` and `password`, and gives the member's `id` and a `token` |
| `POST /logout`, `DELETE /me` | a member | Ends the session, or the account |
| `POST /labs` | admin | Adds a lab with a `name` |
| `PUT`, `DELETE /labs/:lab/staff/:member` | admin | Adds a member to a lab's staff, or removes them |
| `PUT`, `DELETE /curators/:member` | admin | The same for curators |
| `GET /labs` | a member, a pipeline | Their own labs, or all of them for a curator |
| `GET /labs/:lab/staff`, `/labs/:lab/keys` | staff | The lab's people, and its keys |
| `POST /labs/:lab/keys` | staff | Takes `label` and `password`, and shows the new `key` once. To rotate, add the old key's id as `replaces` |
| `DELETE /labs/:lab/keys/:key` | staff | Revokes a key |
| `POST /uploads?release=NAME` | a pipeline | Takes a multipart form with one `file`. It answers 202, or 200 to a retry |
| `GET /uploads/:upload`, `/labs/:lab/uploads` | staff, a pipeline | `status` is `checking`, `accepted`, `rejected` or `failed`. An accepted one has `gene_count` and `skipped` |
| `PATCH /uploads/:upload` | staff | Takes `release`, renames an accepted upload, and gives it as it now is. It answers 409 `not_accepted` for any other, and 409 `release_taken` if the lab has an accepted or waiting upload of that name |
| `GET /uploads/:upload/report` | staff, a pipeline | A rejection's line numbers, rules and explanations, separated by tabs |
| `GET /releases`, `/releases/:release` | curator | Accepted releases. Each has its upload's id, and its `skipped` |
| `GET /releases/:release/file` | curator | The original file, as `NAME.gff3`, or `NAME.gff3.gz` if it came packed |
| `GET /releases/:release/genes`, `…/genes/:gene` | curator | Its genes, and one gene in full |
| `GET /releases/:release/gene?id=ID` | curator | One gene in full, even if a path can't hold its ID, as with `.` or `a/../b` |
| `GET /genes?name=NAME` | curator | The genes with exactly that ID or name, in every release |

## Rotating a key
A key belongs to its lab, so it goes on working when whoever made it leaves. To rotate it, make a new key
that `replaces` it. A rotation ends only the key that it names. Naming one that's been replaced gets 409
`already_replaced`, whoever asks, and changes nothing. If a rotation's reply is lost, find the new key's
id in the lab's list, where it isn't marked `revoked`, and replace that.

## Retries and renames
A pipeline can safely send an upload again. A retry is the same text, unpacked once if it's packed, from
the same lab and under the same release name. It gets 200 and the first upload's status, whichever key
sends it and however much later. The original, `size` and `sha256` stay the first upload's. A packed file
that's damaged, or that unpacks past the limit, has no text, so only the same bytes are a retry of it.

While a release is waiting or accepted, another file that its lab sends under its name gets 409
`release_taken`, unless it's a retry of an earlier upload. A rejection or a failure frees the name, so a
corrected file can have it.

A rename also frees the old name for any other text. The same text under a name that it was sent as is
still a retry, and gets the upload with its new name. Sending that text under the new name also gets 200
and that upload, and is a retry from then on.

## The file
The file is GFF3, with its lines in any order, as in example.gff3. src/problems.stet lists every rule that
a report can name, and NOTES.md has the finer points.

| Type, where case matters | Is | Its Parent |
|-|-|-|
| `gene`, `pseudogene`, or ending in `_gene` | a gene | none |
| `transcript`, or ending in `RNA`, `_transcript` or `_gene_segment` | a transcript | one gene |
| `exon`, `CDS` | an exon, a coding segment | one or more transcripts |
| any other, such as a UTR or a chromosome | skipped, and counted by type in `skipped` | not checked |

So an exon or a CDS directly under a gene is rejected, as is a transcript under a transcript. A partial
transcript is rejected too, since the first coding segment must have phase 0, and the last codon must be
whole. Curators see each gene's and transcript's `type` as the file wrote it.

A skipped line isn't checked or stored, and can't be a Parent. A line that may be mistyped isn't skipped,
but is reported as `unknown_type`. That goes for one with a phase, other than `start_codon` and
`stop_codon`, and for one that would be `gene`, `mRNA`, `transcript`, `exon` or `CDS` but for its ASCII
case or surrounding spaces.

Where a gene has no `Name`, its `gene_name` is read and checked in its place, and so is a transcript's
`transcript_name`. Elsewhere, both are unchecked.

What follows a `##FASTA` line is sequence, and is passed over. A line there that holds a tab, and
doesn't begin with `>` or `#`, is reported as `feature_after_fasta`.

The file may be packed by gzip or bgzip, whatever its name. A report then numbers the unpacked lines,
while the original, `size` and `sha256` are of the bytes that were sent. It's unpacked once only, so a
file that was packed twice is rejected.

Text that isn't empty must end with a line feed, or its last line is reported as `no_line_ending`.

## Warnings and limits
- **Any file that's cut exactly between lines may still be accepted,** since it's checked as the shorter
  text. That goes for one that was cut before it was packed, and for a packed one that's cut between two
  members, since bgzip's end marker isn't required. To be sure that all of a file arrived, compare the
  upload's `sha256` with the whole file's.
- Whatever is joined to the end of a comment or a sequence header is passed over, even a feature. That
  can happen when files are joined, and the first has no last line feed.
- No admin can remove another. An admin keeps their access until they delete their own account.
- A lab may keep 100,000 files and reports, whatever their size. Its next upload gets 507
  `too_many_files`, though a retry still gets 200.
- A file may have 2 GiB, both as it's sent and unpacked. It may have 5,000,000 features, with 50,000
  under one gene, and any number of skipped lines of up to 200 types.
- On a four-core machine, a file of that size and a usual shape took 11 s and 0.9 GB of memory to check
  and import, packed or not. The costliest that was tried, 5,000,000 genes with long names, took 6 minutes
  and 5.8 GB.
- Four checks can run at once. They share one core, and a faulty file with all of its features in one
  gene can hold that for 6 s.

## What's proved, and what's only tested
What's proved holds for every input, and `stet prove` checks it. What's tested holds for the inputs and
faults that `stet test --scripts` tries.

The proofs about stored data assume that the store's library works. Most of the others are about one
step, such as checking a file or looking up an upload. The code around those steps is only tested. That
code has to give each step the real caller, name and file, and to save or send its answer.

**Proved of genes and files**
- Every stored coding segment keeps the three rules at the top of this page.
- Checking a transcript against its gene finds just the lines that break those rules, each with the
  right rule. A transcript that breaks none is added whole. If a line's place can't be read, the rules
  that don't need it are still applied. Sorting a report loses nothing.
- A file passes only if no fault was found in any line that was read. Its genes then hold as many
  features as were read, apart from the skipped lines, which are each counted under their own type.
- A `CDS` is never skipped, nor is any other type with a phase, apart from start and stop codons. Of the
  lines read before `##FASTA`, only comments and blank ones are ignored.

Reading the file is only tested. That means unpacking it, reaching every line, telling features from
sequence, and giving each feature its own kind, values and parent. So it isn't proved that a sound file is
accepted, or that a report names every offending line.

**Proved of uploads**
- A retry is never saved as a second upload, even after a rename, unless the first one `failed`. Older
  data has two exceptions, which are under [Upgrading](#upgrading). The proofs know a retry by the hash of
  its bytes or of its text. That any packing of a text gives that hash is only tested.
- A retry gets 200, and changes no upload or gene. A renamed release's own text, sent under its new
  name, gets 200 too, and isn't imported again. Which upload the reply shows is only tested.
- Any other file is taken in, unless its name is taken or its lab is out of room. That proof leaves out
  the store's own limits, which are a full disk, and 100,000 files and reports for each lab.
- No two of a lab's accepted or waiting uploads have the same name at once.
- An upload is accepted, rejected or failed at most once, and none of its genes changes after that. An
  accepted one keeps the file that it was first saved with. No lab or upload is ever removed.
- Only an accepted upload can be renamed. It may have any name that's free in its lab, and it keeps its
  id, lab, genes, original file and times. No other upload changes. Who may rename, each refusal's
  code, the log line, and what lists show afterward are only tested.

**Proved of who sees what**
- Someone outside a lab, other than an admin, who asks for one of its uploads or reports gets the same
  refusal as if it didn't exist.
- An upload that isn't accepted makes no difference to looking up a release, its file or one of its
  genes, and a search never finds its genes.

Lists are only tested, and so is letting the right people in.

**Checked whenever an upload changes**
- An accepted upload has as many stored genes as its `gene_count` says, and a rejected or failed one
  has none.

**Only tested**
- A report names the lines that this page and NOTES.md say it should, and no other. It's compared with a
  base-by-base model on generated files, which between them break all 25 rules. Every stored field of
  a sound file is compared too, and for one such file, as a curator gets it after a power loss.
- A file that's cut in mid-line is rejected, wherever the cut falls.
- Packing changes no verdict, report or gene. Each of those generated files is checked packed too.
  Nor does it change what's a retry, in generated histories of uploads, renames and restarts.
- Of renames and uploads that race for a name, one gets it. A rename that got 200 outlasts a crash.
- Every upload gets an answer, a retry finds the first, and curators never see part of a release,
  through races, crashes, power losses and a full disk. None of those leaves a copy in the working folder
  for good.
- No other file in the working folder is removed, whatever its name. test/shared_scratch.py has three
  services share one, of which one began as a copy of another's data.
- Labs take turns. When all four workers are busy, waiting labs go before another lab's next upload,
  and a check that keeps failing holds no worker between its tries.
- A rotation ends only the key that it names, and of two that race to replace one key, one does.
- Keys outlast staff, and each caller reaches only what the table of routes says. No route logs
  a secret that's sent in its path.
- No reply to another lab, including a list's `next`, depends on a lab's uploads or reports, and none
  to a curator depends on a rejected or half-imported one. Timing isn't hidden: labs share the workers
  and the disk, so one can tell that others are busy.
- The service takes the largest files that its limits allow. test/largest.py sends the usual shape, the
  longest sequence and the largest gene, and slow/extremes.sh sends the others.
- The example above prints what it shows. test/readme_example.py runs it.

## Upgrading
This section matters only if your data was written by an earlier build. This build opens such data, and
its releases read as they did, and can be renamed. That's only tested, on the two stores in
test/data_before_skipped_types and test/data_before_text_retries.

**Take a backup first, since going back may need it.** The list below says when each earlier build will
no longer start on the data.

The first builds rejected any line that wasn't a `gene`, `mRNA`, `transcript`, `exon` or `CDS`.
- Their releases have an empty `skipped`, and their genes and transcripts have no `type`.
- A file that they rejected is a new file when it's sent again, so that it gets today's rules. It gets 409
  if its name has been taken since. Later retries get the new upload, and the old one and its report stay.
- An upload that was waiting at the upgrade is judged by today's rules, once.
- They won't start on the data once this build has decided an upload.

Those builds and the next couldn't rename a release, and won't start on data in which one has been renamed.

All of those, and the first builds that could rename, knew a retry only by its bytes.
- **An upload that they took in still goes by its bytes alone.** If it's packed differently and sent
  again, it's another file. It gets 409 while the name is taken, and is imported again after a rename.
- A release that they accepted doesn't gain the names in its `gene_name` and `transcript_name`.
- A key that was replaced under them gets 409 `already_replaced` while it's in the lab's list, and 404
  after that.
- They kept no record of their copies in DATA/working, so any that a fault left behind will stay there.
- They won't start on the data once this build has saved an upload or a rotation.
