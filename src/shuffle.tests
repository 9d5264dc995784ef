// The plain version, which moves one well at a time.
fn plain_weave(format: Format, grids: [Grid]) -> List<Int> {
  var woven = List.filled(format.wells(), 0)
  for slot, grid in grids {
    for index, value in grid {
      woven[format.index(format.pattern(slot).place(Format.wells96.well_at(index)))] = value
    }
  }

  woven
}

// No two wells get the same value, so a shuffle that's right for these is right for any.
fn numbered_grids(format: Format, first: Int) -> List<Grid> {
  var grids = List.filled(format.slots(), [0; source_wells])
  for slot, edit grid in grids {
    for index in 0..source_wells { grid[index] = first + slot * 100 + index }
  }

  grids
}

test "the shuffles move every well as the plain version does" {
  format = each(Format.all)
  grids = numbered_grids(format, each(1, Int.min_value(), Int.max_value() - 2000))
  expect weave(format, grids) == plain_weave(format, grids)
  var separated = numbered_grids(format, 7)
  separate(format, plain_weave(format, grids), edit separated)
  expect separated == grids
}

test "a 384-well tray's rows alternate between two trays" {
  woven = weave(:wells384, numbered_grids(:wells384, 0))
  expect woven[..4] == [0, 100, 1, 101]
  expect woven[24..28] == [200, 300, 201, 301]
  expect woven[48..52] == [12, 112, 13, 113]
}
