// Returns a full 96-well tray, whose samples are numbered from `first`.
fn numbered(first: SampleNumber) -> Tray {
  var tray = Tray.new("P{first}", :wells96)
  for well in 0..source_wells { tray.add_sample(well, first + well) }
  tray
}

// The plain version of a transfer, which pipettes one well at a time.
fn pipette(from: [Int], columns: Int, quadrant: Quadrant, edit into: [Int]) {
  for index, lane in from {
    row = index / columns * 2 + quadrant.row
    column = index % columns * 2 + quadrant.column
    into[row * columns * 2 + column] = lane
  }
}

test "transfers put every sample where pipetting would" (steps: List<(Quadrant, List<Quadrant>)>) {
  var large = Tray.new("L", :wells1536), large_wells = List.filled(1536, empty_lane), first = 0
  for (outer, inners) in steps.first_items(6) {
    var middle = Tray.new("M", :wells384), middle_wells = List.filled(384, empty_lane)
    for inner in inners.first_items(6) {
      first += 100
      middle.receive(numbered(first), inner) catch _ { continue }
      pipette(List.filled_by(96, well => first + well), 12, inner, edit middle_wells)
    }

    expect middle.layout() == middle_wells
    large.receive(middle, outer) catch _ { continue }
    pipette(middle_wells, 24, outer, edit large_wells)
  }

  expect large.layout() == large_wells
}

test "a quadrant is filled only once" {
  (first, second) = (each(Quadrant.all), each(Quadrant.all))
  var tray = Tray.new("M", :wells384)
  tray.receive(numbered(100), first)
  before = tray
  if first == second {
    expect tray.receive(numbered(200), second) fails TransferError.quadrant_taken("P100")
    expect tray == before
  } else {
    tray.receive(numbered(200), second)
    expect tray.layout().count(lane => lane != empty_lane) == 192
  }
}

test "a tray only goes into one that's four times as large" {
  from = Tray.new("F", each(Format.all))
  var into = Tray.new("I", each(Format.all))
  if into.format.wells() == from.format.wells() * 4 {
    into.receive(from, :a1)
  } else {
    expect into.receive(from, :a1) fails TransferError.wrong_formats
  }
}
