// A tray of any format, and the transfers into it.
//
// A transfer doesn't move single wells. It composes each 96-well tray's pattern with the quadrant,
// and records that tray in the slot that results, so wells only move when a tray is woven or read.
import ./geometry { Format, Quadrant, Scale, slot_of, source_index, source_wells }
import ./shuffle
import ./source { Control, SampleNumber, Source, WellIndex, control_lane, empty_lane }

pub type Tray {
  pub readonly name: Text,
  pub readonly format: Format,
  // The 96-well tray in each slot. A 96-well tray has one slot, which holds itself.
  pub readonly slots: List<Source?>,
  // The name of the tray that was transferred into each quadrant.
  parts: [Text?; 4],
} where slots.size == format.slots()
  // Nothing is in a quadrant until a transfer has been recorded there.
  claim if @format is not :wells96 {
    every slot in 0..@slots.size {
      if @parts[quadrant_of(@format.scale, slot)] is none { @slots[slot] is none }
    }
  }

spec fn quadrant_of(scale: Scale, slot: Int) -> Int { slot / scale % 2 * 2 + slot % scale % 2 }

// What one well holds, as a lane. The claims below say how each step changes this.
pub spec fn Tray.holds(self, row: Int, column: Int) -> Int {
  if not (0 <= row < @format.rows() and 0 <= column < @format.columns()) { return empty_lane }
  held = @slots[slot_of(@format.scale, row, column)] else return empty_lane
  held.contents[source_index(@format.scale, row, column)]
}

pub type TransferError = wrong_formats | quadrant_taken(by: Text)

pub fn Tray.new(name: Str, format: Format) -> Tray {
  claim every row: Int, column: Int { result.holds(row, column) == empty_lane }

  var slots: List<Source?> = List.filled(format.slots(), none)
  if format is :wells96 { slots[0] = Source.new(name) }
  Tray { name, format, slots, parts: [none, none, none, none] }
}

pub fn Tray.add_sample(edit self, well: WellIndex, number: SampleNumber) {
  require @format is :wells96
  claim fails == ((old self).holds(well / 12, well % 12) != empty_lane)
  claim every row in 0..8, column in 0..12 {
    @holds(row, column)
      == if succeeds and row * 12 + column == well { number } else { (old self).holds(row, column) }
  }

  edit own = @slots[0] else panic("a 96-well tray's slot holds itself")
  own.add_sample(well, number)
}

pub fn Tray.add_control(edit self, control: Control) {
  require @format is :wells96
  claim fails == ((old self).holds(control.well / 12, control.well % 12) != empty_lane)
  claim every row in 0..8, column in 0..12 {
    @holds(row, column)
      == if succeeds and row * 12 + column == control.well {
        control_lane
      } else {
        (old self).holds(row, column)
      }
  }

  edit own = @slots[0] else panic("a 96-well tray's slot holds itself")
  own.add_control(control)
}

// Transfers every well of a tray that's a quarter of this one's size into a quadrant.
pub fn Tray.receive(edit self, from: Tray, quadrant: Quadrant) {
  claim succeeds
    == (@format.wells() == from.format.wells() * 4 and (old @parts)[Int(quadrant)] is none)
  claim if fails { self == old self }

  // The quadrant's wells get the smaller tray's, in order, and the others are left alone.
  claim if succeeds {
    every row in 0..@format.rows(), column in 0..@format.columns() {
      @holds(row, column)
        == if row % 2 == quadrant.row and column % 2 == quadrant.column {
          from.holds(row / 2, column / 2)
        } else {
          (old self).holds(row, column)
        }
    }
  }

  // Nothing is ever put into a well that's filled.
  claim if succeeds {
    every row in 0..from.format.rows(), column in 0..from.format.columns() {
      (old self).holds(row * 2 + quadrant.row, column * 2 + quadrant.column) == empty_lane
    }
  }

  if @format.scale != from.format.scale * 2 { fail TransferError.wrong_formats }
  if @parts[Int(quadrant)] is some(earlier) { fail TransferError.quadrant_taken(earlier) }

  @parts[Int(quadrant)] = from.name
  for slot, held in from.slots {
    @slots[from.format.pattern(slot).then(quadrant).slot()] = held
  }
}

// Returns what each well holds, row by row, as lanes for `source.content_of`.
pub fn Tray.layout(self) -> List<Int> {
  claim result.size == @format.wells()
  claim every i in 0..result.size {
    result[i] == @holds(i / @format.columns(), i % @format.columns())
  }

  grids = @slots.map(held => held?.contents else [empty_lane; source_wells])
  shuffle.weave(@format, grids)
}

// Names the tray of this spacing that a filled slot's samples passed through.
pub fn Tray.name_at(self, slot: Size, spacing: Scale) -> Str {
  if spacing == 1 { return @name }
  if spacing == @format.scale { return @slots[slot]?.name else panic("the slot is filled") }
  pattern = @format.pattern(slot)
  @parts[pattern.row % 2 * 2 + pattern.column % 2] else panic("a transfer filled the slot")
}
