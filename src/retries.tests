// A retry is known by its text, however that's packed. renames.tests has more on those that follow
// a rename.
import gzip
import random
import tasks
import server/scenarios { count_files_containing, day, kill, start, wait }
import ./samples { faulty_file, pipeline_file, sound_file }
import ./scenes {
  add_curator, add_lab, finds_upload, is_conflict, is_retry_of, Pipeline, rename, with_server,
}

with scenarios

test "a retry finds the first upload, even days later with a new key" {
  with_server(() => {
    lab = add_lab("ann")
    old_key = lab.new_key()
    first = old_key.upload("v1", sound_file())
    expect first.status() == 202 and first.int_at("size") == sound_file().size

    kill()
    start([])
    wait(day * 3, jumps: 5)
    new_key = lab.new_key(replaces: old_key.key_id)
    expect old_key.upload("v1", sound_file()).status() == 401
    for key in [new_key, lab.new_key()] {
      retry = key.upload("v1", sound_file())
      expect finds_upload(retry, first.text_at("id"))
    }

    wait(1m)
    expect new_key.upload_count() == 1 and count_files_containing("ID=g1;Name=Adh") == 1
  })
}

test "a retry of an accepted upload says so, and another file can't have its name" {
  with_server(() => {
    key = add_lab("ann").new_key()
    outcome = key.submit("v1", sound_file())
    expect outcome.text_at("status") == "accepted"
    expect is_retry_of(key.upload("v1", sound_file()), outcome)
    expect is_conflict(key.upload("v1", sound_file("g2")), "release_taken")
  })
}

test "a rejected release can be corrected, and a late retry doesn't undo that" {
  with_server(() => {
    key = add_lab("ann").new_key()
    rejected = key.submit("v1", faulty_file())
    expect key.submit("v1", sound_file()).text_at("status") == "accepted"
    expect is_retry_of(key.upload("v1", faulty_file()), rejected)
  })
}

// Packs the text as gzip would a second later.
fn packed_later(text: [u8]) -> List<u8> {
  var file = gzip.compress(text)
  file[4] ^= 1
  file
}

fn packed_in_two(text: [u8]) -> List<u8> { gzip.compress(text[..20]) + gzip.compress(text[20..]) }

fn cut_short(file: [u8]) -> List<u8> { copy file[..file.size - 4] }

test "the same text is a retry however it's packed, before and after a rename" {
  (text, file) = (sound_file(), gzip.compress(sound_file()))
  repacked = [packed_later(text), packed_in_two(text), text.into_bytes()]
  with_server(() => {
    (cy, lab) = (add_curator("cy").client, add_lab("ann"))
    key = lab.new_key()
    first = key.submit("nightly-0105", file)
    for other in repacked { expect is_retry_of(key.upload("nightly-0105", other), first) }

    renamed = rename(lab.staff.client, first.text_at("id"), "r6.2")
    kill()
    start([])
    for name in ["nightly-0105", "r6.2"] {
      for other in repacked { expect is_retry_of(key.upload(name, other), renamed) }
    }

    expect cy.get("/genes?name=Adh").int_at("items.size") == 1
    expect cy.get("/releases/{first.text_at("id")}/file").bytes() == file
    expect is_conflict(key.upload("r6.2", sound_file("g2", "Ldh")), "release_taken")
    another = key.upload("r7", text)
    expect another.status() == 202 and another.text_at("id") != first.text_at("id")
  })
}

test "a file that was packed as two members has the same retries as its text" {
  (text, file) = (pipeline_file(), packed_in_two(pipeline_file()))
  with_server(() => {
    key = add_lab("ann").new_key()
    outcome = key.submit("r6", file)
    expect outcome.text_at("status") == "accepted"
    for again in [file, text.into_bytes(), gzip.compress(text)] {
      expect is_retry_of(key.upload("r6", again), outcome)
    }
  })
}

test "a damaged file goes by its bytes, and one that's packed twice is unpacked once" {
  (cut, whole) = (cut_short(gzip.compress(sound_file())), gzip.compress(sound_file()))
  with_server(() => {
    key = add_lab("ann").new_key()
    rejected = key.submit("r6", cut)
    expect key.client.get("/uploads/{rejected.text_at("id")}/report").contains("\n1\tbad_gzip")
    expect is_retry_of(key.upload("r6", cut), rejected)

    sent = key.upload("r6", whole)
    expect sent.status() == 202 and key.outcome_of(sent).text_at("status") == "accepted"
    expect is_retry_of(key.upload("r6", cut), rejected)
    expect is_conflict(key.upload("r6", gzip.compress(whole)), "release_taken")
  })
}

test "of a plain file and a packed one that race, one is saved" {
  files = [sound_file().into_bytes(), gzip.compress(sound_file())]
  with_server(() => {
    key = add_lab("ann").new_key()
    replies = simulate(only: [], () => tasks.map_index(2, i => key.upload("r7", files[i])))
    expect replies.map(reply => reply.status()).sorted() == [200, 202]
    expect replies[0].text_at("id") == replies[1].text_at("id")
  })
}

// The rest plays drawn histories against a model of the rules in README.md and NOTES.md, which
// never sees any bytes.

// Files with the same text and `group` are the same to a retry. Only the first group is readable.
table Packing | group: Int {
  plain       | 0
  packed      | 0
  later       | 0
  in_two      | 0
  padded      | 0
  twice       | 1
  twice_later | 1
  cut         | 2
  cut_later   | 3
  cut_packed  | 4
}

fn Packing.apply(self, text: [u8]) -> List<u8> {
  match self {
    :plain => copy text
    :packed => gzip.compress(text)
    :later => packed_later(text)
    :in_two => packed_in_two(text)
    :padded => gzip.compress(text) + List.filled(512, u8(0))
    :twice => gzip.compress(gzip.compress(text))
    :twice_later => packed_later(gzip.compress(text))
    :cut => cut_short(gzip.compress(text))
    :cut_later => cut_short(packed_later(text))
    :cut_packed => gzip.compress(cut_short(gzip.compress(text)))
  }
}

// A text's number, and a packing's group.
type Content = (Int, Int)

type Model {
  sent: Map<(Text, Content), Text> = Map(),     // The upload that answered each name and content.
  holders: Map<Text, (Text, Content)> = Map(),  // The accepted upload that has each name.
}

fn Model.send(edit self, edit rng: random.Rng, key: Pipeline, name: Text) {
  (number, packing) = (rng.below(3), Packing.all[rng.below(Packing.all.size)])
  content: Content = (number, packing.group)
  reply =
    key.upload(name, packing.apply([sound_file(), sound_file("g2", "Ldh"), faulty_file()][number]))
  if @sent.get((name, content)) is some(id) {
    expect finds_upload(reply, id)
    return
  }

  if @holders.get(name) is some((id, held)) {
    if held != content {
      expect is_conflict(reply, "release_taken")
      return
    }

    expect finds_upload(reply, id)
  } else {
    is_sound = content is (0 | 1, 0)
    expect reply.status() == 202
    expect key.outcome_of(reply).text_at("status") == if is_sound { "accepted" } else { "rejected" }
    if is_sound { @holders[name] = (reply.text_at("id"), content) }
  }

  @sent[(name, content)] = reply.text_at("id")
}

test "in any history, packing makes no difference to what's a retry" (seed: u32) {
  set_time_limit(2m)
  with_server(() => {
    lab = add_lab("ann")
    key = lab.new_key()
    var rng = random.new(seed), model = Model {}
    for _ in 0..40 {
      (name, new_name) = ("r{rng.below(3)}", "r{rng.below(5)}")
      match rng.below(20) {
        0 => {
          kill()
          start([])
        }
        1..=5 => if not model.holders.has(new_name)
            and model.holders.swap_remove(name) is some(held) {
          expect rename(lab.staff.client, held.0, new_name).status() == 200
          model.holders[new_name] = held
        }
        else => model.send(edit rng, key, name)
      }
    }

    expect key.upload_count() == Set.of(model.sent.values()).size
  })
}
