// Splits a file into lines. Unlike streams.LineReader, it tells enough of a line that's too long to
// know appended sequence from a feature.
import streams

// A whole line has no LF or CR LF.
pub type Line = whole([u8]) | too_long(LongLine)
pub data LongLine { first: u8, has_tab: Bool }

pub unique type Reader {
  max_bytes: Size,  // This counts a line's ending too.
  input: streams.Buffer = streams.Buffer.new(),
  has_ended: Bool = false,
  pub readonly number: Size = 0,              // The current line's, counting from 1.
  pub readonly stops_mid_line: Bool = false,  // Whether the bytes so far end in anything but LF.
  line_bytes: Size = 0,                       // How much of `input` the current line takes.
  long_line: LongLine? = none,
}

pub fn Reader.new(max_bytes: Size) -> Reader { Reader { max_bytes } }

// Moves to the next line, or returns false if there are no more.
pub fn Reader.next<E>(edit self, source: fn() -> List<u8>? fails E) -> Bool fails E {
  @input.skip(replace(edit @line_bytes, 0))
  @long_line = none
  size = @buffer_line(source)
  if size == 0 { return false }

  @number += 1
  if size <= @max_bytes {
    @line_bytes = size
  } else {
    first = @input.buffered()[0]
    @long_line = LongLine { first, has_tab: @pass_line(source) }
  }

  true
}

pub fn Reader.line(self) -> Line {
  if @long_line is some(it) { return :too_long(it) }

  line = @input.buffered()[..@line_bytes]
  text = line.strip_suffix("\n") else return :whole(line)
  :whole(text.strip_suffix("\r") else text)
}

// Reads until the next line is whole or too long, and returns how much of it is buffered.
fn Reader.buffer_line<E>(edit self, source: fn() -> List<u8>? fails E) -> Int fails E {
  var searched = 0
  loop {
    if @input.buffered()[searched..].find('\n') is some(at) { return searched + at + 1 }

    searched = @input.size()
    if searched > @max_bytes or not @read_more(source) { return searched }
  }
}

// Drops the next line a chunk at a time, and returns whether it held a tab.
fn Reader.pass_line<E>(edit self, source: fn() -> List<u8>? fails E) -> Bool fails E {
  var has_tab = false
  loop {
    (part, rest) = @input.buffered().cut('\n')
    if part.find('\t') is not none { has_tab = true }
    if rest is not none {
      @input.skip(part.size + 1)
      return has_tab
    }

    @input.clear()
    if not @read_more(source) { return has_tab }
  }
}

fn Reader.read_more<E>(edit self, source: fn() -> List<u8>? fails E) -> Bool fails E {
  if @has_ended { return false }

  match source() {
    some(chunk) => {
      if chunk.last() is some(byte) { @stops_mid_line = byte != '\n' }
      @input.push(chunk)
    }
    none => @has_ended = true
  }

  not @has_ended
}
