// A retry is known by its text, however that's packed.
import gzip
import tasks
import server/scenarios { kill, Reply, start }
import ./scenes { add_curator, add_lab, adh_file, ldh_file, rename, with_server }

with scenarios

// Packs the text as gzip would a second later.
fn packed_later(text: [u8]) -> List<u8> {
  var file = gzip.compress(text)
  file[4] ^= 1
  file
}

fn packed_in_two(text: [u8]) -> List<u8> { gzip.compress(text[..20]) + gzip.compress(text[20..]) }

fn packed_and_cut(text: [u8]) -> List<u8> {
  file = gzip.compress(text)
  copy file[..file.size - 4]
}

fn is_retry_of(reply: Reply, first: Reply) -> Bool {
  reply.status() == 200 and reply.body == first.body
}

test "the same text is a retry however it's packed, before and after a rename" {
  (text, file) = (adh_file(), gzip.compress(adh_file()))
  repacked = [packed_later(text), packed_in_two(text), concat([text])]
  with_server(() => {
    (cy, lab) = (add_curator("cy").client, add_lab("ann"))
    key = lab.new_key()
    first = key.submit("nightly-0105", file)
    for other in repacked { expect is_retry_of(key.upload("nightly-0105", other), first) }

    renamed = rename(lab.staff.client, first.text_at("id"), "r6.2")
    kill()
    start([])
    for name in ["nightly-0105", "r6.2"] {
      for other in repacked { expect is_retry_of(key.upload(name, other), renamed) }
    }

    expect cy.get("/genes?name=Adh").int_at("items.size") == 1
    expect cy.get("/releases/{first.text_at("id")}/file").bytes() == file
    expect key.upload("r6.2", ldh_file()).text_at("error") == "release_taken"
    another = key.upload("r7", text)
    expect another.status() == 202 and another.text_at("id") != first.text_at("id")
  })
}

test "a damaged file goes by its bytes, and one that's packed twice is unpacked once" {
  (cut, whole) = (packed_and_cut(adh_file()), gzip.compress(adh_file()))
  with_server(() => {
    key = add_lab("ann").new_key()
    rejected = key.submit("r6", cut)
    expect key.client.get("/uploads/{rejected.text_at("id")}/report").contains("\n1\tbad_gzip")
    expect is_retry_of(key.upload("r6", cut), rejected)

    sent = key.upload("r6", whole)
    expect sent.status() == 202 and key.outcome_of(sent).text_at("status") == "accepted"
    expect is_retry_of(key.upload("r6", cut), rejected)
    expect key.upload("r6", gzip.compress(whole)).text_at("error") == "release_taken"
  })
}

test "of a plain file and a packed one that race, one is saved" {
  files = [concat([ldh_file()]), gzip.compress(ldh_file())]
  with_server(() => {
    key = add_lab("ann").new_key()
    replies = simulate(only: [], () => tasks.map_index(2, i => key.upload("r7", files[i])))
    expect replies.map(reply => reply.status()).sorted() == [200, 202]
    expect replies[0].text_at("id") == replies[1].text_at("id")
  })
}
