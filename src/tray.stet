// A tray of any format, and the transfers into it.
//
// A transfer doesn't move single wells. It composes each 96-well tray's pattern with the quadrant,
// and records that tray in the slot that results, so wells only move when a tray is woven or read.
import ./geometry { Format, Quadrant, Scale, source_wells }
import ./shuffle
import ./source { Control, SampleNumber, Source, WellIndex, empty_lane }

pub type Tray {
  pub readonly name: Text,
  pub readonly format: Format,
  // The 96-well tray in each slot. A 96-well tray has one slot, which holds itself.
  pub readonly slots: List<Source?>,
  // The name of the tray that was transferred into each quadrant.
  parts: [Text?; 4],
} where slots.size == format.slots()

pub type TransferError = wrong_formats | quadrant_taken(by: Text)

pub fn Tray.new(name: Str, format: Format) -> Tray {
  var slots: List<Source?> = List.filled(format.slots(), none)
  if format is :wells96 { slots[0] = Source.new(name) }
  Tray { name, format, slots, parts: [none, none, none, none] }
}

pub fn Tray.add_sample(edit self, well: WellIndex, number: SampleNumber) {
  require @format is :wells96

  edit own = @slots[0] else panic("a 96-well tray's slot holds itself")
  own.add_sample(well, number)
}

pub fn Tray.add_control(edit self, control: Control) {
  require @format is :wells96

  edit own = @slots[0] else panic("a 96-well tray's slot holds itself")
  own.add_control(control)
}

// Transfers every well of a tray that's a quarter of this one's size into a quadrant.
pub fn Tray.receive(edit self, from: Tray, quadrant: Quadrant) {
  if @format.scale != from.format.scale * 2 { fail TransferError.wrong_formats }
  if @parts[Int(quadrant)] is some(earlier) { fail TransferError.quadrant_taken(earlier) }

  @parts[Int(quadrant)] = from.name
  for slot, held in from.slots {
    @slots[from.format.pattern(slot).then(quadrant).slot()] = held
  }
}

// Returns what each well holds, row by row, as lanes for `source.content_of`.
pub fn Tray.layout(self) -> List<Int> {
  grids = @slots.map(held => held?.contents else [empty_lane; source_wells])
  shuffle.weave(@format, grids)
}

// Names the tray of this spacing that a filled slot's samples passed through.
pub fn Tray.name_at(self, slot: Size, spacing: Scale) -> Str {
  if spacing == 1 { return @name }
  if spacing == @format.scale { return @slots[slot]?.name else panic("the slot is filled") }
  pattern = @format.pattern(slot)
  @parts[pattern.row % 2 * 2 + pattern.column % 2] else panic("a transfer filled the slot")
}
