// A piece of the report, with room after its end for vectors to be stored whole.

pub type Output { bytes: List<u8> = [], size: Size = 0 } where size <= bytes.size

pub fn Output.new() -> Output { Output {} }

// The room that it has used stays, so that it needn't be zeroed again.
pub fn Output.restart(edit self, expected_bytes: Size) {
  @size = 0
  if @bytes.is_empty() { @bytes.reserve_exact(expected_bytes * 5 / 4) }
}

pub fn Output.written(self) -> [u8] { @bytes[..@size] }

// Gives `write` room for `most` bytes, and keeps as many of them as it returns.
pub inline fn Output.add_with(edit self, most: Size, write: fn(edit [u8]) -> Size) {
  if @bytes.size < @size + most { @bytes.grow_to(@size + most, 0) }
  added = write(edit @bytes[@size..@size + most])
  @size += added
}

pub inline fn Output.add(edit self, text: [u8]) {
  claim @written() == (old self).written() + text

  @add_with(text.size, (edit room) => put(edit room, 0, text))
}

// Copies text to a position, and returns where it ends.
pub inline fn put(edit room: [u8], at: Size, text: [u8]) -> Size {
  claim result == at + text.size
    and result <= room.size
    and room[..result] == (old room)[..at] + text
  claim every other in 0..room.size { at <= other < result or room[other] == (old room)[other] }

  room[at..at + text.size].copy_from(text)
  at + text.size
}

test "only what a writer keeps is written" {
  var out = Output.new()
  out.add_with(8, (edit room) => put(edit room, 0, "abcdefgh") - 6)
  out.add("x")
  expect out.written() == "abx".bytes
}
