// A tray of any format, with the 96-well trays that the transfers put in it.
import ./geometry { Format, Scale, quadrant_of, slot_of, source_index, source_wells }
import ./names { Id }
import ./shuffle
import ./source { Source, empty_lane }

pub data Tray {
  id: Id,
  format: Format,
  // The 96-well tray in each slot. A 96-well tray has one slot, which holds itself.
  slots: List<Source?>,
  // The tray that was transferred into each quadrant.
  parts: [Id?; 4],
} where slots.size == format.slots()

pub fn Tray.new(format: Format) -> Tray {
  Tray { id: 0, format, slots: List.filled(format.slots(), none), parts: [none; 4] }
}

// What one well holds, as a lane.
pub spec fn Tray.holds(self, row: Int, column: Int) -> Int {
  if not (0 <= row < @format.rows() and 0 <= column < @format.columns()) { return empty_lane }
  held = @slots[slot_of(@format.scale, row, column)] else return empty_lane
  held.contents[source_index(@format.scale, row, column)]
}

// Returns what each well holds, row by row, as lanes for `source.content_of`.
pub fn Tray.layout(self) -> List<Int> {
  claim result.size == @format.wells()
  claim every i in 0..result.size {
    result[i] == @holds(i / @format.columns(), i % @format.columns())
  }

  grids = @slots.map(held => held?.contents else [empty_lane; source_wells])
  shuffle.weave(@format, grids)
}

// The tray of this spacing that a well's sample passed through.
pub spec fn Tray.passed_through(self, row: Int, column: Int, spacing: Scale) -> Id? {
  if spacing == 1 { return @id }
  if spacing < @format.scale { return @parts[Int(quadrant_of(row, column))] }
  (try @slots.get(slot_of(@format.scale, row, column)))?.id
}

// Finds the tray of this spacing that a filled slot's samples passed through.
pub fn Tray.id_at(self, slot: Size, spacing: Scale) -> Id {
  proved require slot < @slots.size and spacing <= @format.scale
  claim result == @passed_through(slot / @format.scale, slot % @format.scale, spacing)

  if spacing == 1 { return @id }
  if spacing == @format.scale { return @slots[slot]?.id else panic("the slot is filled") }
  pattern = @format.pattern(slot)
  @parts[pattern.row % 2 * 2 + pattern.column % 2] else panic("a transfer filled the slot")
}
