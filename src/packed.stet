// Checks or hashes a file that's packed by gzip. It's unpacked as it's read, and never saved that
// way.
import codec
import error
import gzip
import sha256
import ./checker { Limits, Verdict }
import ./problems { Problem }

pub const signature: [u8] = [0x1f, 0x8b]

// Takes what `checker.check` does, but `source` gives the packed bytes.
pub fn check(
  source: fn() -> List<u8>? fails error.Error,
  pause: fn() fails error.Error,
  limits: Limits = Limits {},
) -> Verdict {
  check_unpacked(source, pause, limits) catch gzip.Error(fault) {
    :faulty([
      Problem { line: 1, rule: if fault is :too_big { :file_too_large } else { :bad_gzip } },
    ])
  }
}

fn check_unpacked(
  source: fn() -> List<u8>? fails error.Error,
  pause: fn() fails error.Error,
  limits: Limits,
) -> Verdict {
  var unpacker = gzip.Decompressor.new(:gzip, limits.unpacked_bytes), has_ended = false
  verdict = checker.check(() => {
    chunk = unpacker.next(source)
    has_ended = chunk is none
    chunk
  }, pause, limits)

  // The check stops at too many features. Damage could have made those, and may show only later.
  while not has_ended {
    pause()
    has_ended = unpacker.next(source) is none
  }

  verdict
}

// A packed file is `unreadable` if it's damaged, or unpacks past the limit.
pub type Contents = plain | unpacked(sha256: Text) | unreadable

// Returns the hash of a file's text, given that of its bytes.
pub fn Contents.text_sha256(self, file_sha256: Str) -> Text? {
  match self {
    :plain => file_sha256
    :unpacked(hash) => hash
    :unreadable => none
  }
}

// Finds what any file holds, from its chunks.
pub unique type Hasher {
  head: List<u8> = [],           // As many of the first bytes as the signature has.
  unpacker: gzip.Decompressor?,  // It's dropped when it fails, as it soon does on a plain file.
  hash: sha256.Sha256 = sha256.Sha256.new(),
}

const bytes_per_pause = 1 << 16

pub fn Hasher.new(limits: Limits = Limits {}) -> Hasher {
  Hasher { unpacker: gzip.Decompressor.new(:gzip, limits.unpacked_bytes) }
}

pub fn Hasher.add(edit self, chunk: [u8], pause: fn() fails error.Error) {
  @head.extend(chunk.first_items(signature.size - @head.size))
  edit unpacker = @unpacker else return
  unpacker.push(chunk)
  loop {
    text = unpacker.read(bytes_per_pause) catch _ { break }
    if text.is_empty() { return }

    @hash.add(text)
    pause()
  }

  @unpacker = none
}

pub fn Hasher.finish(take self) -> Contents {
  if @head != signature { return :plain }

  unpacker = @unpacker else return :unreadable
  unpacker.finish() catch _ { return :unreadable }
  :unpacked(codec.hex(@hash.digest()))
}
