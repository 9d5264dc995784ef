// What the readers of plans and of batches share.

pub data InvalidLine { number: Int, message: Text }

// Splits a file at LF or CR LF, without the byte-order mark that a spreadsheet may put first.
pub fn split(text: Str) -> List<Str> { text.trim_prefix("\u{feff}").lines() }
