import system { FakeDisk }
import ./helpers { combined_plan, grid_text, source_cells, source_plan }

with Fs, Disk, FileInfo, FileControl = FakeDisk.new()

test "each line of a plan is read once, whatever the size of its pieces" {
  text = "\u{feff}{source_plan(1)}\r\n{combined_plan("Q", 384, ["P1"])}"
  io.save("plan", text)
  expected = statements.parse(text)
  for piece_bytes in 1..text.size {
    expect plan_in_pieces("plan", piece_bytes).tray(1) == expected.tray(1)
    expect plan_of_text(text, piece_bytes).tray(1) == expected.tray(1)
  }
}

test "a plan that stops in a line isn't read in pieces, whatever their size" {
  text = source_plan(1).trim_end()
  io.save("plan", text)
  for piece_bytes in 1..text.size { expect plan_in_pieces("plan", piece_bytes) fails GaveUp {} }
}

test "a line that runs far past its piece isn't cut short" {
  text = "tray P 96{" ".repeat(2 * overlap)}wells\n"
  io.save("plan", text)
  expect plan_in_pieces("plan", 100) fails GaveUp {}
}

expect plan_of_text("tray P 96\n\u{feff}tray Q 96\n", 10) fails GaveUp {}

test "a batch is the same, whatever the size of its pieces" {
  described = statements.parse(source_plan(1))
  text = "\u{feff}{grid_text("P1", 12, source_cells(1)).repeat(2)}".replace("\n", "\r\n")
  io.save("batch", text)
  expected = batch.parse(described, "batch", text)
  for piece_bytes in 80..200 {
    parsed = batch_in_pieces(described, "batch", "batch", piece_bytes)
    expect parsed.scans == expected.scans
    expect batch.scans_of(described, parsed) == batch.scans_of(described, expected)
  }

  io.save("batch", "{text}P1")
  expect batch_in_pieces(described, "batch", "batch", 100) fails GaveUp {}
}
