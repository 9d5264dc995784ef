// What the readers of plans and of batches share.

pub data InvalidLine { number: Int, message: Text }

// Fails with the first line that isn't UTF-8.
pub fn as_text(contents: [u8]) -> Str {
  if contents.utf8() is some(text) { return text }
  var number = 1
  for line in contents.split('\n') {
    if line.utf8() is none { break }
    number += 1
  }

  fail InvalidLine { number, message: "it isn't UTF-8 text" }
}

const cut_short = "the last line has no line ending, so it may have been cut short"

// This takes bytes, since a file may be cut in the middle of a character.
pub fn check_ending(contents: [u8]) {
  claim succeeds == are_whole(contents)

  if without_marks(contents).is_empty() or contents.last() == '\n' { return }
  fail InvalidLine { number: contents.split('\n').count(), message: cut_short }
}

// Splits a file at LF or CR LF, without the byte-order mark that a spreadsheet may put first.
pub fn split(text: Str) -> List<Str> { text.trim_prefix("\u{feff}").lines() }

// Whether an editor may show this as several lines, though `split` leaves it as one.
pub fn has_odd_break(text: Str) -> Bool {
  text.trim_end().chars.any(c => c is '\r' | '\u{b}' | '\u{c}' | '\u{85}' | '\u{2028}' | '\u{2029}')
}

// Drops what `split` drops from the start of a file, which is up to two marks.
pub fn without_marks(text: [u8]) -> [u8] {
  claim result == unmarked(text)

  once = text.strip_prefix("\u{feff}") else return text
  once.strip_prefix("\u{feff}") else once
}

pub spec fn unmarked(text: [u8]) -> [u8] {
  if not text.starts_with("\u{feff}") { return text }
  if text[3..].starts_with("\u{feff}") { text[6..] } else { text[3..] }
}

// A text's lines, without their endings, for claims.
pub spec fn lines_of(text: [u8]) -> List<List<u8>> {
  decreases text.size

  if text.size == 0 { return [] }
  end = text.find_or_end('\n')
  if end == text.size { return [text] }
  line = if end > 0 and text[end - 1] == '\r' { text[..end - 1] } else { text[..end] }
  [line] + lines_of(text[end + 1..])
}

// A file has no lines, or its last one has its ending.
pub spec fn are_whole(contents: [u8]) -> Bool {
  lines_of(unmarked(contents)).is_empty() or contents.last() == '\n'
}

// The text is these lines, and then the rest from `at` on.
pub spec fn starts_with_lines(text: [u8], first: [[u8]], at: Int) -> Bool {
  0 <= at <= text.size and lines_of(text) == first + lines_of(text[at..])
}

// These are a file's lines up to `at`, which is its start or the end of a line.
pub spec fn are_first_lines(first: [[u8]], contents: [u8], at: Int) -> Bool {
  0 <= at <= contents.size
    and first == lines_of(unmarked(contents[..at]))
    and if at > 0 { contents[at - 1] == '\n' and first.size > 0 }
}

pub proof fn one_more_piece(first: [[u8]], contents: [u8], at: Int, end: Int) {
  require are_first_lines(first, contents, at), at < end <= contents.size, contents[end - 1] == '\n'

  spec piece = contents[at..end]
  claim are_first_lines(
    first + lines_of(if at == 0 { unmarked(piece) } else { piece }),
    contents,
    end,
  )

  if at > 0 { lines_join(unmarked(contents[..at]), piece) }
}

proof fn lines_join(text: [u8], more: [u8]) {
  require text.size == 0 or text[text.size - 1] == '\n'
  decreases text.size
  claim lines_of(text + more) == lines_of(text) + lines_of(more)

  if text.size > 0 {
    end = text.find_or_end('\n')
    lines_join(text[end + 1..], more)
  }
}

// There's a line from `start` to `end`, and the next one starts at `next`.
pub proof fn line_is_cut(text: [u8], start: Int, end: Int, next: Int) {
  require 0 <= start <= end < next <= text.size, is_ending(text[end..next])
  require every at in start..end { text[at] >= ' ' }
  claim lines_of(text[start..]) == [text[start..end]] + lines_of(text[next..])
}

pub spec fn is_ending(bytes: [u8]) -> Bool { bytes == "\n" or bytes == "\r\n" }

// Returns the first line, without its ending, and the lines after it.
pub fn cut_first(text: [u8]) -> ([u8], [u8]) {
  claim if text.size > 0 { lines_of(text) == [result.0] + lines_of(result.1) }

  (line, some(rest)) = text.cut('\n') else return (text, text[text.size..])
  (line.strip_suffix("\r") else line, rest)
}

// Returns the position after the first line ending at or after this one.
pub fn next_start(text: [u8], from: Size) -> Size? {
  from + (try (try text.slice(from, text.size)).find('\n')) + 1
}

// If `expected` is at this position, returns the position after it.
pub inline fn after(text: [u8], at: Size, expected: [u8]) -> Size? {
  claim if result is some(end) {
    end == at + expected.size and every i, byte in expected { text.get(at + i) == byte }
  }

  for i, byte in expected {
    if text.get(at + i) != byte { return none }
  }

  at + expected.size
}

pub inline fn after_ending(text: [u8], at: Size) -> Size? {
  claim if result is some(next) { at < next <= text.size and is_ending(text[at..next]) }

  after(text, at, "\n") else after(text, at, "\r\n")
}

test "cutting one line at a time finds the lines that split does" (picks: List<u8>) {
  text = picks.map(pick => ["\u{feff}", "\r", "\n", "a"][Int(pick) % 4]).join("")
  var rest = without_marks(text)
  for line in split(text) {
    expect not rest.is_empty() and cut_first(rest).0 == line.bytes
    rest = cut_first(rest).1
  }

  expect rest.is_empty()
}
