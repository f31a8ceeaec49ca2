import random

fn any_file(edit rng: random.Rng) -> List<u8> {
  List.filled_by(rng.below(40), _ => "ab\t\r\n\n".bytes[rng.below(6)])
}

test "lines are split and limited as std's reader does it, wherever the chunks end" {
  var rng = random.new(1)
  for _ in 0..20_000 {
    (file, max_bytes) = (any_file(edit rng), 1 + rng.below(8))
    var ours = Reader(max_bytes), at = 0, has_ended = false
    var theirs = streams.LineReader.new(max_bytes), their_at: Size = 0
    loop {
      has_ours = ours.next(() => {
        expect not has_ended
        has_ended = at == file.size
        if has_ended { return none }
        from = replace(edit at, min(at + rng.below(12), file.size))
        copy file[from..at]
      })

      from = theirs.at
      has_theirs = theirs.next(
        () => streams.next_from(file, edit their_at)
      ) catch streams.LineTooLong(_) {
        text = file[from..].cut('\n').0
        expect has_ours
          and ours.line() == :too_long(LongLine { first: file[from], has_tab: text.has('\t') })
        continue
      }

      expect has_ours == has_theirs
      if not has_theirs { break }

      expect ours.line() == :whole(theirs.line())
      expect ours.number == theirs.number
    }

    expect ours.stops_mid_line == (not file.is_empty() and not file.ends_with("\n"))
  }
}
