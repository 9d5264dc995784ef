// The terms in which review.stet's claims are stated, and the lemmas that prove them.
part of review

// The claims are about the tray as the instrument saw it, and not about the separated grids. These
// give the row and column there of a 96-well tray's well.
spec fn row_of(pattern: Pattern, well: Int) -> Int { well / 12 * pattern.stride + pattern.row }

spec fn column_of(pattern: Pattern, well: Int) -> Int {
  well % 12 * pattern.stride + pattern.column
}

spec fn read_at(scan: Scan, row: Int, column: Int) -> Int {
  scan.readings.get(row * scan.tray.format.columns() + column) else reading.missing_lane
}

// Where one of `count` rows or columns would be, had its tray of this spacing been backward.
spec fn opposite(at: Int, count: Int, spacing: Scale) -> Int {
  (count / spacing - 1 - at / spacing) * spacing + at % spacing
}

spec fn fits_as_planned(scan: Scan, original: Source, pattern: Pattern) -> Bool {
  every control in original.controls {
    control.is_met_by(
      read_at(scan, row_of(pattern, control.well), column_of(pattern, control.well))
    )
  }
}

spec fn fits_backward(scan: Scan, original: Source, pattern: Pattern, spacing: Scale) -> Bool {
  every control in original.controls {
    control.is_met_by(
      read_at(
        scan,
        opposite(row_of(pattern, control.well), scan.tray.format.rows(), spacing),
        opposite(column_of(pattern, control.well), scan.tray.format.columns(), spacing),
      )
    )
  }
}

// All of the controls in the pattern's tray of this spacing read as they would if it was backward.
spec fn could_be_backward(scan: Scan, pattern: Pattern, spacing: Scale) -> Bool {
  every slot, held in scan.tray.slots {
    other = scan.tray.format.pattern(slot)
    is_inside =
      (other.row - pattern.row) % spacing == 0 and (other.column - pattern.column) % spacing == 0
    if held is some(original) and is_inside { fits_backward(scan, original, other, spacing) }
  }
}

// Every control in the scan passes, and these wouldn't if any tray that they were in was backward.
spec fn is_beyond_doubt(scan: Scan, original: Source, pattern: Pattern) -> Bool {
  (every slot, held in scan.tray.slots {
    if held is some(other) { fits_as_planned(scan, other, scan.tray.format.pattern(slot)) }
  })
    and every spacing in spacings {
      if spacing <= pattern.stride { not fits_backward(scan, original, pattern, spacing) }
    }
}

// What the leads of this spacing show, once the first `done` slots have been counted.
spec fn are_leads(scan: Scan, leads: [i8; 16], spacing: Scale, done: Int) -> Bool {
  every slot, held in scan.tray.slots {
    own = scan.tray.format.pattern(slot)
    lead = leads[own.tray_number(spacing)]
    (if could_be_backward(scan, own, spacing) { lead <= 0 })
      and if held is some(original) and is_beyond_doubt(scan, original, own) {
        lead >= Int(slot < done)
      }
  }
}

spec fn is_tallied(scan: Scan, fits: Fits, done: Int) -> Bool {
  (every slot, held in scan.tray.slots {
    if slot < done and held is some(original) {
      fits.as_planned[slot] == fits_as_planned(scan, original, scan.tray.format.pattern(slot))
    }
  })
    and every level, spacing in spacings {
      if spacing <= scan.tray.format.scale { are_leads(scan, fits.leads[level], spacing, done) }
    }
}

// Each sample, and the reading that's released with it, are from the same well of the scan.
spec fn is_attributed(scan: Scan, outcome: Outcome) -> Bool {
  every well in 0..source_wells {
    (row, column) = (row_of(outcome.pattern, well), column_of(outcome.pattern, well))
    outcome.source.contents[well] == scan.tray.holds(row, column)
      and if outcome.verdict is :released(readings) { readings[well] == read_at(scan, row, column) }
  }
}

spec fn is_safe_to_release(scan: Scan, original: Source, pattern: Pattern) -> Bool {
  original.controls.size > 0
    and fits_as_planned(scan, original, pattern)
    and every spacing in spacings {
      if spacing <= pattern.stride { not could_be_backward(scan, pattern, spacing) }
    }
}

spec fn is_justified(scan: Scan, outcome: Outcome) -> Bool {
  match outcome.verdict {
    :released(_) => is_safe_to_release(scan, outcome.source, outcome.pattern)
    :withheld(_) => not is_beyond_doubt(scan, outcome.source, outcome.pattern)
  }
}

proof fn slot_is_attributed(scan: Scan, grids: [Grid], outcome: Outcome) {
  require is_woven(scan.tray.format.scale, grids, scan.readings)
  require outcome.pattern.stride == scan.tray.format.scale
  require scan.tray.slots[outcome.pattern.slot()] == outcome.source
  require if outcome.verdict is :released(readings) { readings == grids[outcome.pattern.slot()] }
  claim is_attributed(scan, outcome)

  prove every well in 0..source_wells {
    (row, column) = (row_of(outcome.pattern, well), column_of(outcome.pattern, well))
    outcome.source.contents[well] == scan.tray.holds(row, column)
      and grids[outcome.pattern.slot()][well] == read_at(scan, row, column)
  } by {
    well_is_separated(scan, grids, outcome.pattern, well)  // This holds a well at a time.
  }
}

proof fn well_is_separated(scan: Scan, grids: [Grid], pattern: Pattern, well: Int) {
  require is_woven(scan.tray.format.scale, grids, scan.readings)
  require pattern.stride == scan.tray.format.scale, 0 <= well < source_wells

  spec (row, column) = (row_of(pattern, well), column_of(pattern, well))
  claim grids[pattern.slot()][well] == read_at(scan, row, column)
  claim if scan.tray.slots[pattern.slot()] is some(original) {
    original.contents[well] == scan.tray.holds(row, column)
  }

  prove source_index(pattern.stride, row, column) == well
}

proof fn turning_reverses_wells(pattern: Pattern, spacing: Scale, well: Int) {
  require spacing <= pattern.stride, 0 <= well < source_wells
  claim row_of(pattern.turned(spacing), 95 - well)
    == opposite(row_of(pattern, well), 8 * pattern.stride, spacing)
  claim column_of(pattern.turned(spacing), 95 - well)
    == opposite(column_of(pattern, well), 12 * pattern.stride, spacing)
}

proof fn passing_is_fitting(
  scan: Scan,
  grids: [Grid],
  original: Source,
  pattern: Pattern,
  spacing: Scale,
) {
  require is_woven(scan.tray.format.scale, grids, scan.readings)
  require spacing <= pattern.stride, pattern.stride == scan.tray.format.scale
  claim passes(original, grids[pattern.slot()]) == fits_as_planned(scan, original, pattern)
  claim passes_reversed(original, grids[pattern.turned(spacing).slot()])
    == fits_backward(scan, original, pattern, spacing)

  prove every well in 0..source_wells {
    grids[pattern.slot()][well] == read_at(scan, row_of(pattern, well), column_of(pattern, well))
  } by {
    well_is_separated(scan, grids, pattern, well)
  }

  prove every well in 0..source_wells {
    grids[pattern.turned(spacing).slot()][95 - well] == read_at(
      scan,
      opposite(row_of(pattern, well), scan.tray.format.rows(), spacing),
      opposite(column_of(pattern, well), scan.tray.format.columns(), spacing),
    )
  } by {
    well_is_separated(scan, grids, pattern.turned(spacing), 95 - well)
    turning_reverses_wells(pattern, spacing, well)
  }
}

proof fn backward_trays_hold_backward_ones(
  scan: Scan,
  original: Source,
  pattern: Pattern,
  spacing: Scale,
  own: Pattern,
) {
  require spacing <= pattern.stride, pattern.stride == scan.tray.format.scale
  require scan.tray.slots[pattern.slot()] == original
  claim if own.tray_number(spacing) == pattern.tray_number(spacing)
      and could_be_backward(scan, own, spacing) {
    fits_backward(scan, original, pattern, spacing)
  }

  prove if own.tray_number(spacing) == pattern.tray_number(spacing) {
    (pattern.row - own.row) % spacing == 0 and (pattern.column - own.column) % spacing == 0
  }
}
