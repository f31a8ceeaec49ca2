import codec
import streams
import ./samples { gff, sound_file }

// It also expects the file to have a text's hash just if its report isn't about the packing.
fn report(file: [u8], limits: Limits = Limits {}) -> List<Text> {
  var at: Size = 0, hasher = Hasher(limits)
  found = match check(() => streams.next_from(file, edit at), () => {}, limits) {
    :sound(_, _) => []
    :faulty(all) => all
  }

  for byte in file {
    hasher.add([byte], () => {})
  }

  text_sha256 = hasher.fingerprint("its bytes' hash").text_sha256
  expect (text_sha256 is none) == found.any(it => it.rule is :bad_gzip | :file_too_large)
  expect text_sha256 != "its bytes' hash"
  found.map(problem => "{problem.line} {problem.rule.name}")
}

fn bytes_of(hex: Str) -> List<u8> { codec.from_hex(hex) else panic("it's hex") }

test "bgzip's members are read, even past the empty one that ends each file" {
  // This holds one gene, "c . gene 1 9 . + . ID=g", and is laid out as bgzip does it.
  member = bytes_of("1f8b08040000000000ff0600424302003000")
    + bytes_of("4be6d4e34c4fcd4be534e4b40432b581d8d3c5369d0b0094d0139018000000")
  end = bytes_of("1f8b08040000000000ff0600424302001b0003000000000000000000")
  expect report(member + end).is_empty()
  expect report(member + end + member + end) == ["2 duplicate_id"]
}

test "a file that's cut anywhere is reported as that alone" {
  file = gzip.compress(sound_file() + "x\n")
  for size in 2..file.size { expect report(file[..size]) == ["1 bad_gzip"] }
}

test "no flipped bit in the data or its checksums gives another report" {
  file = gzip.compress(sound_file())
  for at in 10..file.size {
    var damaged = copy file
    damaged[at] ^= 1
    expect report(damaged) == ["1 bad_gzip"]
  }
}

test "a plain file that's joined to a packed one doesn't vanish, but padding is let through" {
  file = gzip.compress(sound_file())
  expect report(concat([file, gff(["c . gene 1 9 . + . ID=h"])])) == ["1 bad_gzip"]
  expect report(file + List.filled(512, u8(0))).is_empty()
}

test "the limit is on all of the members together" {
  file = gzip.compress(sound_file()) + gzip.compress("#\n")
  size = sound_file().size
  expect report(file, Limits { unpacked_bytes: size + 2 }).is_empty()
  expect report(file, Limits { unpacked_bytes: size + 1 }) == ["1 file_too_large"]
}

test "a file with too many features is still unpacked to its end" {
  text = sound_file() + "#\n".repeat(500_000)
  (file, limits) = (gzip.compress(text), Limits { features: 1 })
  expect report(file, limits) == ["3 too_many_features"]
  expect report(file[..file.size - 4], limits) == ["1 bad_gzip"]
  expect report(file, Limits { ..limits, unpacked_bytes: text.size - 1 }) == ["1 file_too_large"]
}

test "a file that can't be read isn't called damaged" {
  expect check(() => fail error.other("a disk error"), () => {}) fails error.Error { .. }
}
