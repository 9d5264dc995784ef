import ./helpers { number }

fn Draft.empty(edit self, format: Format) -> Id {
  var long = List<u8>()
  name = Name.new("T{@plan.names.size()}", edit long)
  @declare(name, long, format)
}

fn control_in(well: Int) -> Control { Control { well, low: number("0"), high: number("0") } }

// Adds a full 96-well tray, whose samples are numbered from `first`.
fn Draft.numbered(edit self, first: SampleNumber) -> Id {
  id = @empty(:wells96)
  @add_range(id, Rectangle { first: 0, last: 95 }, first)
  id
}

// A draft has proof-only parts, so it has no `==`.
fn Draft.is_same_as(self, other: Draft) -> Bool {
  @filled == other.filled
    and @is_transferred == other.is_transferred
    and @plan.names == other.plan.names
    and @plan.earlier.size == other.plan.earlier.size
    and every id in 0..@filled.size { @plan.tray(u32(id)) == other.plan.tray(u32(id)) }
}

// The plain version of a transfer, which pipettes one well at a time.
fn pipette(from: [Int], columns: Int, quadrant: Quadrant, edit into: [Int]) {
  for index, lane in from {
    row = index / columns * 2 + quadrant.row
    column = index % columns * 2 + quadrant.column
    into[row * columns * 2 + column] = lane
  }
}

test "transfers put every sample where pipetting would" (steps: List<(Quadrant, List<Quadrant>)>) {
  var draft = Draft.new(), large_wells = List.filled(1536, empty_lane), first = 0
  large = draft.empty(:wells1536)
  for (outer, inners) in steps.first_items(6) {
    middle = draft.empty(:wells384)
    var middle_wells = List.filled(384, empty_lane)
    for inner in inners.first_items(6) {
      first += 100
      small = draft.numbered(first)
      draft.transfer(small, middle, inner) catch _ { continue }
      pipette(List.filled_by(96, well => first + well), 12, inner, edit middle_wells)
    }

    expect draft.plan.tray(middle).layout() == middle_wells
    draft.transfer(middle, large, outer) catch _ { continue }
    pipette(middle_wells, 24, outer, edit large_wells)
  }

  expect draft.plan.tray(large).layout() == large_wells
}

test "nothing is left of the tray that was loaded before" {
  var draft = Draft.new()
  (full, sparse, few) = (draft.empty(:wells384), draft.empty(:wells384), draft.empty(:wells96))
  for quadrant in Quadrant.all {
    small = draft.empty(:wells96)
    draft.add_control(small, control_in(0))
    draft.add_range(small, Rectangle { first: 12, last: 95 }, 100)
    draft.transfer(small, full, quadrant)
  }

  draft.add_control(few, control_in(5))
  draft.transfer(few, sparse, each(Quadrant.all))
  var loaded = draft.plan.tray(full)
  draft.plan.load(sparse, edit loaded)
  expect loaded == draft.plan.tray(sparse)
  expect loaded.layout().count(lane => lane != empty_lane) == 1
}

test "a quadrant is filled only once" {
  (first, second) = (each(Quadrant.all), each(Quadrant.all))
  var draft = Draft.new()
  (middle, one, other) = (draft.empty(:wells384), draft.numbered(100), draft.numbered(200))
  draft.transfer(one, middle, first)
  before = draft
  if first == second {
    expect draft.transfer(other, middle, second) fails Refusal.quadrant_taken
    expect draft.is_same_as(before) and draft.plan.part(middle, second) == one
  } else {
    draft.transfer(other, middle, second)
    expect draft.plan.tray(middle).layout().count(lane => lane != empty_lane) == 192
  }
}

test "a tray only goes into one that's four times as large" {
  var draft = Draft.new()
  (from, into) = (draft.empty(each(Format.all)), draft.empty(each(Format.all)))
  if draft.plan.format(into).wells() == draft.plan.format(from).wells() * 4 {
    draft.transfer(from, into, :a1)
  } else {
    expect draft.transfer(from, into, :a1) fails Refusal.wrong_format
  }
}

test "a well is filled only once" {
  well = each(5, 70)
  area = Rectangle { first: well, last: well }
  var draft = Draft.new()
  id = draft.empty(:wells96)
  if each(true, false) {
    draft.add_range(id, area, 0)
  } else {
    draft.add_control(id, control_in(well))
  }

  before = draft
  expect draft.add_range(id, area, 8) fails Refusal.well_taken
  expect draft.add_control(id, control_in(well)) fails Refusal.well_taken
  expect draft.is_same_as(before) and draft.plan.tray(id).layout()[well] != empty_lane
}
