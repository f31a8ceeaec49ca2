// Checks or hashes a file that's packed by gzip. It's unpacked as it's read, and never saved that
// way.
import codec
import error
import gzip
import sha256
import ./checker { Limits, Verdict }
import ./problems { Problem }
import ./state { Fingerprint }

const signature: [u8] = [0x1f, 0x8b]
pub const head_size = signature.size

// `head` is a file's first `head_size` bytes, or all of a shorter one.
pub fn is_packed(head: [u8]) -> Bool { head == signature }

// Takes what `checker.check` does, but `source` gives the packed bytes.
pub fn check(
  source: fn() -> List<u8>? fails error.Error,
  pause: fn() fails error.Error,
  limits: Limits = Limits {},
) -> Verdict {
  check_unpacked(source, pause, limits) catch gzip.Error(fault) {
    :faulty([
      Problem { line: 1, rule: if fault is :too_big { :file_too_large } else { :bad_gzip } },
    ])
  }
}

fn check_unpacked(
  source: fn() -> List<u8>? fails error.Error,
  pause: fn() fails error.Error,
  limits: Limits,
) -> Verdict {
  var unpacker = gzip.Decompressor.new(:gzip, limits.unpacked_bytes), has_ended = false
  verdict = checker.check(() => {
    chunk = unpacker.next(source)
    has_ended = chunk is none
    chunk
  }, pause, limits)

  // The check stops at too many features. Damage could have made those, and may show only later.
  while not has_ended {
    pause()
    has_ended = unpacker.next(source) is none
  }

  verdict
}

// Hashes the text in a file's chunks, if the file turns out to be packed.
pub unique type Hasher {
  head: List<u8> = [],           // The bytes that `is_packed` needs.
  unpacker: gzip.Decompressor?,  // It's dropped when it fails, as it soon does on a plain file.
  hash: sha256.Sha256 = sha256.Sha256.new(),
}

const bytes_per_pause = 1 << 16

pub fn Hasher.new(limits: Limits = Limits {}) -> Hasher {
  Hasher { unpacker: gzip.Decompressor.new(:gzip, limits.unpacked_bytes) }
}

pub fn Hasher.add(edit self, chunk: [u8], pause: fn() fails error.Error) {
  @head.extend(chunk.first_items(head_size - @head.size))
  edit unpacker = @unpacker else return
  unpacker.push(chunk)
  loop {
    text = unpacker.read(bytes_per_pause) catch _ { break }
    if text.is_empty() { return }

    @hash.add(text)
    pause()
  }

  @unpacker = none
}

// Call this after the last chunk. It takes the hash of the file's bytes, since server/attachments
// has worked that out already.
pub fn Hasher.fingerprint(self, file_sha256: Str) -> Fingerprint {
  text_sha256: Text? = if is_packed(@head) { @unpacked_sha256() } else { file_sha256 }
  Fingerprint { sha256: file_sha256, text_sha256 }
}

// Returns none if the file is damaged, or unpacks past the limit.
fn Hasher.unpacked_sha256(self) -> Text? {
  unpacker = try @unpacker
  unpacker.finish() catch _ { return none }
  codec.hex(@hash.digest())
}
