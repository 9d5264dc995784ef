// What the readers of plans and of batches share.

pub data InvalidLine { number: Int, message: Text }

// Splits a file at LF or CR LF, without the byte-order mark that a spreadsheet may put first.
pub fn split(text: Str) -> List<Str> { text.trim_prefix("\u{feff}").lines() }

// Drops what `split` drops from the start of a file, which is up to two marks.
pub fn without_marks(text: [u8]) -> [u8] {
  once = text.strip_prefix("\u{feff}") else return text
  once.strip_prefix("\u{feff}") else once
}

// Returns the first line, without its ending, and the lines after it.
pub fn cut_first(text: [u8]) -> ([u8], [u8]) {
  (line, some(rest)) = text.cut('\n') else return (text, text[text.size..])
  (line.strip_suffix("\r") else line, rest)
}

// Returns the position after the first line ending at or after this one.
pub fn next_start(text: [u8], from: Size) -> Size? {
  from + (try (try text.slice(from, text.size)).find('\n')) + 1
}

// If `expected` is at this position, returns the position after it.
pub inline fn after(text: [u8], at: Size, expected: [u8]) -> Size? {
  for i, byte in expected {
    if text.get(at + i) != byte { return none }
  }

  at + expected.size
}

pub inline fn after_ending(text: [u8], at: Size) -> Size? {
  after(text, at, "\n") else after(text, at, "\r\n")
}

test "cutting one line at a time finds the lines that split does" (picks: List<u8>) {
  text = picks.map(pick => ["\u{feff}", "\r", "\n", "a"][Int(pick) % 4]).join("")
  var rest = without_marks(text)
  for line in split(text) {
    expect not rest.is_empty() and cut_first(rest).0 == line.bytes
    rest = cut_first(rest).1
  }

  expect rest.is_empty()
}
