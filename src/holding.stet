// What a 96-well tray holds, however it's stored. Claims about filling wells are in these terms.
import ./geometry { source_wells }
import ./source { Control, Source, control_lane, empty_lane }
import ./wells { Rectangle, WellSet }

// A lane for each well, and the controls in the order that they were given.
pub spec data Holding { lanes: List<Int>, controls: List<Control> } where lanes.size == source_wells

pub spec fn Holding.of(original: Source) -> Holding {
  Holding { lanes: original.contents, controls: original.controls }
}

pub spec fn Holding.empty() -> Holding {
  Holding { lanes: range_list(0, source_wells).map(_ => empty_lane), controls: [] }
}

pub spec fn Holding.of_sample(well: Int, number: Int) -> Holding {
  lanes = range_list(0, source_wells).map(at => if at == well { number } else { empty_lane })
  Holding { lanes, controls: [] }
}

pub spec fn Holding.of_control(control: Control) -> Holding {
  Holding { lanes: Holding.of_sample(control.well, control_lane).lanes, controls: [control] }
}

// A rectangle of samples, numbered along its rows.
pub spec fn Holding.of_range(area: Rectangle, lowest: Int) -> Holding {
  lanes = range_list(0, source_wells).map(well => {
    if area.has(well) { lowest + area.rank(well) } else { empty_lane }
  })

  Holding { lanes, controls: [] }
}

// A grid of samples, in which a negative lane is an empty well.
pub spec fn Holding.of_listed(samples: [Int]) -> Holding {
  require samples.size == source_wells

  Holding { lanes: samples.map(lane => max(lane, empty_lane)), controls: [] }
}

pub spec fn Holding.fills(self, well: Int) -> Bool {
  0 <= well < source_wells and @lanes[well] != empty_lane
}

pub spec fn Holding.fills_just(self, set: WellSet) -> Bool {
  every well in 0..source_wells { @fills(well) == set.includes(well) }
}

pub spec fn Holding.has_control(self, well: Int) -> Bool {
  any control in @controls { control.well == well }
}

// No well is filled in both.
pub spec fn Holding.has_room_for(self, added: Holding) -> Bool {
  every well in 0..source_wells { not (@fills(well) and added.fills(well)) }
}

// What's added goes into just its own wells, and every other well stays as it was.
pub spec fn Holding.plus(self, added: Holding) -> Holding {
  opaque

  claim result.controls == @controls + added.controls
  claim every well in 0..source_wells {
    result.lanes[well] == if added.fills(well) { added.lanes[well] } else { @lanes[well] }
  }

  lanes = range_list(0, source_wells).map(well => {
    if added.fills(well) { added.lanes[well] } else { @lanes[well] }
  })

  Holding { lanes, controls: @controls + added.controls }
}

// It has each of the other's samples and controls, in the same well.
pub spec fn Holding.includes(self, other: Holding) -> Bool {
  (every well in 0..source_wells {
    if other.fills(well) { @lanes[well] == other.lanes[well] }
  }) and every control in other.controls { @controls.has(control) }
}

pub spec fn total(parts: [Holding]) -> Holding {
  last = parts.last() else return Holding.empty()
  total(parts[..parts.size - 1]).plus(last)
}

// No well is filled by two of the parts.
pub spec fn are_apart(parts: [Holding]) -> Bool {
  last = parts.last() else return true
  are_apart(parts[..parts.size - 1]) and total(parts[..parts.size - 1]).has_room_for(last)
}

pub proof fn nothing_adds_nothing(held: Holding) {
  claim held.plus(Holding.empty()) == held and Holding.empty().plus(held) == held
}

// If there's room for all of the parts, there's room for each in its turn.
pub proof fn each_has_room(held: Holding, parts: [Holding], index: Int) {
  require 0 <= index < parts.size, are_apart(parts), held.has_room_for(total(parts))
  claim held.plus(total(parts[..index])).has_room_for(parts[index])

  if index < parts.size - 1 { each_has_room(held, parts[..parts.size - 1], index) }
}
