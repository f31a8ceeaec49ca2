// Checks a file that's packed by gzip. It's unpacked as it's read, and never saved that way.
import error
import gzip
import ./checker { Limits, Verdict }
import ./problems { Problem }

pub const signature: [u8] = [0x1f, 0x8b]

// Takes what `checker.check` does, but `source` gives the packed bytes.
pub fn check(
  source: fn() -> List<u8>? fails error.Error,
  pause: fn() fails error.Error,
  limits: Limits = Limits {},
) -> Verdict {
  check_unpacked(source, pause, limits) catch gzip.Error(fault) {
    :faulty([
      Problem { line: 1, rule: if fault is :too_big { :file_too_large } else { :bad_gzip } },
    ])
  }
}

fn check_unpacked(
  source: fn() -> List<u8>? fails error.Error,
  pause: fn() fails error.Error,
  limits: Limits,
) -> Verdict {
  var unpacker = gzip.Decompressor.new(:gzip, limits.unpacked_bytes), has_ended = false
  verdict = checker.check(() => {
    chunk = unpacker.next(source)
    has_ended = chunk is none
    chunk
  }, pause, limits)

  // The check stops at too many features. Damage could have made those, and may show only later.
  while not has_ended {
    pause()
    has_ended = unpacker.next(source) is none
  }

  verdict
}
