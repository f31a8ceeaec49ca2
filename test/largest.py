#!/usr/bin/env python3
"""Sends the built server the largest files that its limits allow, and prints the times and memory.

With no arguments it sends a release of a usual shape, the longest packed sequence and the largest gene.
slow/extremes.sh names the other cases.
"""
import gzip
import hashlib
import json
import sys
import time

from helpers import Server, ask, call, outcome, row, send, upload

MAX_FEATURES = 5_000_000
MAX_GENE_FEATURES = 50_000
MAX_FILE_BYTES = 2 << 30
MAX_SKIPPED_TYPES = 200
MAX_PAGE = 1_000
LONGEST_NAME = "r" * 100


def chunks_of(reply):
    assert reply.status == 200, reply.status
    return iter(lambda: reply.read(1 << 20), b"")


def rename(server, upload_id, release=LONGEST_NAME):
    began = time.time()
    renamed = ask("PATCH", f"/uploads/{upload_id}", server.admin, {"release": release})
    print(f"  renamed in {time.time() - began:.3f} s")
    return renamed


def long(start, end=""):
    """A name that's as long as is allowed, and twice that in JSON."""
    return start.ljust(255 - len(end), '"') + end


def usual_genes(count, note=""):
    """Each gene takes 100 lines: its own, and 9 transcripts with 5 exons and 5 coding segments."""
    template = row("gene", 1, 9000, f"ID=gene@;Name=name@{note}")
    for t in range(9):
        template += row("mRNA", 1, 9000, f"ID=mrna@.{t};Parent=gene@{note}")
        for e, (length, phase) in enumerate([(100, 0), (100, 2), (100, 1), (101, 0), (100, 1)]):
            start = 1 + 1000 * e
            template += row("exon", start, start + 500, f"Parent=mrna@.{t}{note}")
            template += row("CDS", start, start + length - 1, f"Parent=mrna@.{t}{note}", phase)
    return (template.replace("@", f"{g:07}") for g in range(count))


def usual(server):
    """As many features as are allowed, in nearly as many bytes, while a second lab sends a few."""
    key, other_key, count = server.new_lab_key(), server.new_lab_key(), MAX_FEATURES // 100
    release = upload(key, usual_genes(count, ";Note=" + "n" * 370))
    assert outcome(other_key, upload(other_key, usual_genes(10)))["status"] == "accepted"
    assert ask("GET", f"/uploads/{release}", key)["status"] == "checking"
    accepted = outcome(key, release)
    assert accepted["gene_count"] == count and accepted["size"] > MAX_FILE_BYTES * 0.98

    renamed = rename(server, release)
    assert renamed == {**accepted, "release": LONGEST_NAME}
    for name in ["v1", LONGEST_NAME]:
        retry = send(key, usual_genes(count, ";Note=" + "n" * 370), name)
        assert retry.status == 200 and json.load(retry) == renamed

    print(f"  peak {server.peak_mib()} MiB before a kill")
    server.kill()
    server.start()
    gene = ask("GET", f"/releases/{release}/genes/gene{count - 1:07}", server.admin)
    assert [len(transcript["coding"]) for transcript in gene["transcripts"]] == [5] * 9
    assert len(ask("GET", f"/releases/{release}/genes?limit=1000", server.admin)["items"]) == 1000
    assert len(ask("GET", "/genes?name=name0000003", server.admin)["items"]) == 2
    assert ask("GET", f"/releases/{release}", server.admin)["name"] == LONGEST_NAME
    digest = hashlib.sha256()
    for chunk in chunks_of(call("GET", f"/releases/{release}/file", server.admin)):
        digest.update(chunk)
    assert digest.hexdigest() == accepted["sha256"]


def expect_accepted(server, pieces):
    key = server.new_lab_key()
    found = outcome(key, upload(key, pieces))
    assert found["status"] == "accepted", found
    return found["id"]


def expect_problems(server, pieces, count):
    key = server.new_lab_key()
    found = outcome(key, upload(key, pieces))
    assert found.get("problem_count") == count, found
    report = chunks_of(call("GET", f"/uploads/{found['id']}/report", key))
    assert sum(chunk.count(b"\n") for chunk in report) == count + 1


def packed(pieces):
    return (gzip.compress(piece.encode(), 1) for piece in pieces)


def longest_sequence(server):
    """A packed file may unpack to 2 GiB, even as one line, and to no more."""
    head = row("gene", 1, 9, "ID=g") + "##FASTA\n>chr1\n"
    first, rest, last = packed([head.ljust(1 << 20, "A"), "A" * (1 << 20), "\n".rjust(1 << 20, "A")])
    members = [first] + [rest] * ((MAX_FILE_BYTES >> 20) - 2) + [last]
    key = server.new_lab_key()
    accepted = outcome(key, upload(key, members))
    retry = send(key, members + list(packed([""])))
    assert accepted["status"] == "accepted" and retry.status == 200 and json.load(retry) == accepted

    found = outcome(key, upload(key, members + list(packed(["\n"])), "v2"))
    report = b"".join(chunks_of(call("GET", f"/uploads/{found['id']}/report", key)))
    assert [line.split(b"\t")[:2] for line in report.splitlines()[1:]] == [[b"1", b"file_too_large"]]


def usual_packed(server):
    """Its plain text is a retry."""
    key, count, note = server.new_lab_key(), MAX_FEATURES // 100, ";Note=" + "n" * 370
    accepted = outcome(key, upload(key, packed(usual_genes(count, note))))
    retry = send(key, usual_genes(count, note))
    assert accepted["status"] == "accepted" and retry.status == 200 and json.load(retry) == accepted


def most_members(server):
    empty = gzip.compress(b"")
    many = empty * ((1 << 20) // len(empty))
    expect_accepted(server, [many] * (MAX_FILE_BYTES >> 20) + list(packed([row("gene", 1, 9, "ID=g")])))


def most_skipped_lines(server):
    lines, count = "\t\tx\t\t\t\t\t.\t\n" * 100_000, MAX_FILE_BYTES // 1_100_000
    release = expect_accepted(server, [row("gene", 1, 9, "ID=g")] + [lines] * count)
    assert ask("GET", f"/releases/{release}", server.admin)["skipped"] == {"x": 100_000 * count}


def most_skipped_types(server):
    """Every item of a list shows as many types as are allowed, and they're as long."""
    key = server.new_lab_key()
    lines = [row(long("", "_gene"), 1, 9, f"ID={long('')};Name=g", sequence=long(""))]
    lines += [row(long(str(t)), 1, 9, ".") for t in range(MAX_SKIPPED_TYPES)]
    sent = [upload(key, lines, f"v{i}") for i in range(MAX_PAGE)]
    lab = outcome(key, sent[-1])["lab"]
    assert len(rename(server, sent[0])["skipped"]) == MAX_SKIPPED_TYPES
    for path in ["/releases?", f"/labs/{lab}/uploads?", "/genes?name=g&"]:
        releases, cursor = [], ""
        while cursor is not None:  # A page of large items may end early.
            page = ask("GET", f"{path}limit={MAX_PAGE}&from={cursor}", server.admin)
            releases += [item["release"] if "gene" in item else item for item in page["items"]]
            cursor = page["next"]
        assert sorted(release["id"] for release in releases) == sorted(sent)
        assert all(len(release["skipped"]) == MAX_SKIPPED_TYPES for release in releases)


def most_genes(server):
    scattered = (g * 2654435761 % (1 << 32) for g in range(MAX_FEATURES))
    expect_accepted(server, (row("gene", 1, 9, f"ID=g{g:0180};Name=n{g:0180}") for g in scattered))


def most_namesakes(server):
    """Genes that aren't accepted yet mustn't slow a search for their name, or make it fail."""
    key = server.new_lab_key()
    release = upload(key, (row("gene", 1, 9, f"ID=g{g};Name=same") for g in range(MAX_FEATURES)))
    began, slowest = time.time(), 0
    while ask("GET", f"/uploads/{release}", key)["status"] == "checking":
        assert time.time() - began < 900, "the check didn't end"
        asked = time.time()
        ask("GET", "/genes?name=same", server.admin)
        slowest = max(slowest, time.time() - asked)
        time.sleep(0.2)
    print(f"  slowest search {slowest:.2f} s")
    assert slowest < 5
    assert len(ask("GET", "/genes?name=same", server.admin)["items"]) == 100


def largest_genes(server, count=30):
    """The first comes after as many long genes as can be waiting to be saved with it."""

    def pieces():
        for g in range(4_999):
            yield row(long("", "_gene"), 1, 9, f"ID={long(f'h{g}')};Name={long('')}", sequence=long(""))
        for g in range(count):
            yield row("gene", 1, 9, f"ID=g{g}")
            for t in range(MAX_GENE_FEATURES):
                attributes = f"ID={long(f'{g}.{t}')};Name={long('')};Parent=g{g}"
                yield row(long("", "RNA"), 1, 9, attributes, sequence=long(""))

    release = expect_accepted(server, pieces())
    assert len(ask("GET", f"/releases/{release}/genes/g0", server.admin)["transcripts"]) == MAX_GENE_FEATURES
    listed = ask("GET", f"/releases/{release}/genes", server.admin)["items"]
    assert [gene["transcript_count"] for gene in listed] == [MAX_GENE_FEATURES] * count + [0] * (100 - count)


def largest_gene(server):
    largest_genes(server, 1)


def most_problems(server):
    """Every coding segment is in one transcript, out of order, and breaks five rules."""
    head = [row("gene", 1, 9, "ID=g"), row("mRNA", 1, 9, "ID=t;Parent=g")]
    count = MAX_FEATURES - 2
    starts = (10 + c * 2654435761 % 1000003 for c in range(count))
    coding = (row("CDS", start, start + 29, "Parent=t", 1, "c" * 255, "-") for start in starts)
    expect_problems(server, (piece for part in (head, coding) for piece in part), 5 * count + 1)


def most_sequences(server):
    """Every coding segment is in one transcript, and on a sequence of its own."""
    head = [row("gene", 1, 9, "ID=g"), row("mRNA", 1, 9, "ID=t;Parent=g")]
    count = MAX_FEATURES - 2
    places = ((f"{c:0255}", 10 + c * 2654435761 % (1 << 32)) for c in range(count))
    coding = (row("CDS", start, start + 29, "Parent=t,", 1, sequence, "-") for sequence, start in places)
    expect_problems(server, (piece for part in (head, coding) for piece in part), 5 * count + 1)


def too_many_features(server):
    expect_problems(server, ["x\n" * (MAX_FEATURES + 10)], MAX_FEATURES + 1)


def only_blank_lines(server):
    expect_problems(server, ("\n" * (1 << 20) for _ in range(MAX_FILE_BYTES >> 20)), 1)


def one_long_line(server):
    expect_problems(server, ("x" * (1 << 20) for _ in range(MAX_FILE_BYTES >> 20)), 2)


def one_byte_too_many(server):
    assert send(server.new_lab_key(), ["x" * (1 << 20)] * (MAX_FILE_BYTES >> 20) + ["x"]).status == 413


def main():
    server = Server()
    try:
        for case in sys.argv[1:] or ["usual", "longest_sequence", "largest_gene"]:
            print(case, flush=True)
            globals()[case](server)
        print(f"  peak {server.peak_mib()} MiB")
        server.process.terminate()
        assert server.process.wait(60) == 0, "the server didn't stop cleanly"
    finally:
        server.kill()


if __name__ == "__main__":
    main()
