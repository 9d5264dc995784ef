// The terms in which review.stet's claims are stated, and the lemmas that prove them.
part of review

// The claims are about the tray as the instrument saw it, and not about the separated grids. These
// give the row and column there of a 96-well tray's well.
spec fn row_of(pattern: Pattern, well: Int) -> Int { well / 12 * pattern.stride + pattern.row }

spec fn column_of(pattern: Pattern, well: Int) -> Int {
  well % 12 * pattern.stride + pattern.column
}

spec fn read_at(scan: Scan, row: Int, column: Int) -> Int {
  scan.readings.get(row * scan.tray.format.columns() + column) else reading.missing_lane
}

spec fn read_for(scan: Scan, pattern: Pattern, well: Int) -> Int {
  read_at(scan, row_of(pattern, well), column_of(pattern, well))
}

// Where one of `count` rows or columns would be, had its tray of this spacing been backward.
spec fn opposite(at: Int, count: Int, spacing: Scale) -> Int {
  (count / spacing - 1 - at / spacing) * spacing + at % spacing
}

spec fn fits_as_planned(scan: Scan, original: Source, pattern: Pattern) -> Bool {
  every control in original.controls { control.is_met_by(read_for(scan, pattern, control.well)) }
}

spec fn might_fit_as_planned(scan: Scan, original: Source, pattern: Pattern) -> Bool {
  every control in original.controls {
    control.might_be_met_by(read_for(scan, pattern, control.well))
  }
}

// No reading rules out that the tray of this spacing was backward, with these controls sound.
spec fn might_fit_backward(scan: Scan, original: Source, pattern: Pattern, spacing: Scale) -> Bool {
  every control in original.controls {
    control.might_be_met_by(
      read_at(
        scan,
        opposite(row_of(pattern, control.well), scan.tray.format.rows(), spacing),
        opposite(column_of(pattern, control.well), scan.tray.format.columns(), spacing),
      )
    )
  }
}

// Whether two 96-well trays passed through the same tray of this spacing.
spec fn are_together(one: Pattern, other: Pattern, spacing: Scale) -> Bool {
  (other.row - one.row) % spacing == 0 and (other.column - one.column) % spacing == 0
}

// All of the controls in the pattern's tray of this spacing read as they would if it was backward.
spec fn could_be_backward(scan: Scan, pattern: Pattern, spacing: Scale) -> Bool {
  every slot, held in scan.tray.slots {
    other = scan.tray.format.pattern(slot)
    if held is some(original) and are_together(pattern, other, spacing) {
      might_fit_backward(scan, original, other, spacing)
    }
  }
}

// These controls pass, and wouldn't if any tray that they were in was backward. The trays beside
// them may fail, as long as turning a tray that they share wouldn't make one of those pass.
spec fn is_beyond_doubt(scan: Scan, original: Source, pattern: Pattern) -> Bool {
  fits_as_planned(scan, original, pattern) and every spacing in spacings {
    if spacing <= pattern.stride {
      not might_fit_backward(scan, original, pattern, spacing)
        and none_needs_turning(scan, pattern, spacing)
    }
  }
}

spec fn none_needs_turning(scan: Scan, pattern: Pattern, spacing: Scale) -> Bool {
  every slot, held in scan.tray.slots {
    other = scan.tray.format.pattern(slot)
    if held is some(original) and are_together(pattern, other, spacing) {
      fits_as_planned(scan, original, other)
        or not might_fit_backward(scan, original, other, spacing)
    }
  }
}

// How many more of the 96-well trays in the pattern's tray of this spacing pass as planned than
// might if it was backward. Only the first `done` slots are counted.
spec fn lead_after(scan: Scan, pattern: Pattern, spacing: Scale, done: Int) -> Int {
  if not 0 < done <= scan.tray.slots.size { return 0 }
  before = lead_after(scan, pattern, spacing, done - 1)
  other = scan.tray.format.pattern(done - 1)
  original = scan.tray.slots[done - 1] else return before
  if not are_together(pattern, other, spacing) { return before }
  before
    + Int(fits_as_planned(scan, original, other))
    - Int(might_fit_backward(scan, original, other, spacing))
}

spec fn lead_of(scan: Scan, pattern: Pattern, spacing: Scale) -> Int {
  lead_after(scan, pattern, spacing, scan.tray.slots.size)
}

// Each tray that the pattern passed through, with a spacing from `outer` to `inner`, has a lead.
spec fn all_lead(scan: Scan, pattern: Pattern, outer: Int, inner: Int) -> Bool {
  every spacing in spacings {
    if outer <= spacing <= inner { lead_of(scan, pattern, spacing) > 0 }
  }
}

// How many of the same 96-well trays don't pass as planned, but might with their true values.
spec fn unsure_after(scan: Scan, pattern: Pattern, spacing: Scale, done: Int) -> Int {
  claim result >= 0

  if not 0 < done <= scan.tray.slots.size { return 0 }
  before = unsure_after(scan, pattern, spacing, done - 1)
  other = scan.tray.format.pattern(done - 1)
  original = scan.tray.slots[done - 1] else return before
  if not are_together(pattern, other, spacing) { return before }
  before + Int(
    might_fit_as_planned(scan, original, other) and not fits_as_planned(scan, original, other)
  )
}

spec fn seems_backward(scan: Scan, pattern: Pattern, spacing: Scale) -> Bool {
  lead_of(scan, pattern, spacing) + unsure_after(scan, pattern, spacing, scan.tray.slots.size) < 0
}

// This is of the trays that the pattern passed through, with a spacing up to `inner`.
spec fn none_seems_backward(scan: Scan, pattern: Pattern, inner: Int) -> Bool {
  every spacing in spacings {
    if spacing <= inner { not seems_backward(scan, pattern, spacing) }
  }
}

// Just the controls that fail, in order, each with the reading from its own well.
spec fn are_the_failures(
  scan: Scan,
  original: Source,
  pattern: Pattern,
  failures: [FailedControl],
) -> Bool {
  failures.map(failure => failure.control) == original.controls.filter(
    control => not control.is_met_by(read_for(scan, pattern, control.well))
  )
    and every failure in failures {
      failure.got == reading.from_lane(read_for(scan, pattern, failure.control.well))
    }
}

// The reason is the first that applies, in the order that NOTES.md gives.
spec fn is_the_reason(scan: Scan, original: Source, pattern: Pattern, reason: Reason) -> Bool {
  none_is_backward = none_seems_backward(scan, pattern, pattern.stride)
  match reason {
    :backward(named) => any spacing in spacings {
      spacing <= pattern.stride
        and named == scan.tray.passed_through(pattern.row, pattern.column, spacing)
        and seems_backward(scan, pattern, spacing)
        and none_seems_backward(scan, pattern, spacing - 1)
    }
    :no_controls => none_is_backward and original.controls.is_empty()
    :failed(failures) => none_is_backward
      and not fits_as_planned(scan, original, pattern)
      and are_the_failures(scan, original, pattern, failures)
    :either_way(named) => none_is_backward
      and original.controls.size > 0
      and fits_as_planned(scan, original, pattern)
      and any spacing in spacings {
        spacing <= pattern.stride
          and named == scan.tray.passed_through(pattern.row, pattern.column, spacing)
          and lead_of(scan, pattern, spacing) <= 0
          and all_lead(scan, pattern, spacing + 1, pattern.stride)
      }
  }
}

spec fn has_no_reason(scan: Scan, original: Source, pattern: Pattern) -> Bool {
  original.controls.size > 0
    and fits_as_planned(scan, original, pattern)
    and all_lead(scan, pattern, 1, pattern.stride)
}

spec fn follows_the_rule(scan: Scan, outcome: Outcome) -> Bool {
  match outcome.verdict {
    :released(_) => has_no_reason(scan, outcome.source, outcome.pattern)
    :withheld(reason) => is_the_reason(scan, outcome.source, outcome.pattern, reason)
  }
}

// What the leads of this spacing show, once the first `done` slots have been counted.
spec fn are_leads(scan: Scan, leads: [i8; 16], spacing: Scale, done: Int) -> Bool {
  every slot in 0..scan.tray.slots.size {
    own = scan.tray.format.pattern(slot)
    leads[own.tray_number(spacing)] == lead_after(scan, own, spacing, done)
  }
}

spec fn is_tallied(scan: Scan, fits: Fits, done: Int) -> Bool {
  (every slot, held in scan.tray.slots {
    if slot < done and held is some(original) {
      fits.as_planned[slot] == fits_as_planned(scan, original, scan.tray.format.pattern(slot))
    }
  })
    and every level, spacing in spacings {
      if spacing <= scan.tray.format.scale { are_leads(scan, fits.leads[level], spacing, done) }
    }
}

// Each sample, and the reading that's released with it, are from the same well of the scan.
spec fn is_attributed(scan: Scan, outcome: Outcome) -> Bool {
  every well in 0..source_wells {
    (row, column) = (row_of(outcome.pattern, well), column_of(outcome.pattern, well))
    outcome.source.contents[well] == scan.tray.holds(row, column)
      and if outcome.verdict is :released(readings) { readings[well] == read_at(scan, row, column) }
  }
}

spec fn is_safe_to_release(scan: Scan, original: Source, pattern: Pattern) -> Bool {
  original.controls.size > 0
    and fits_as_planned(scan, original, pattern)
    and every spacing in spacings {
      if spacing <= pattern.stride { not could_be_backward(scan, pattern, spacing) }
    }
}

spec fn is_justified(scan: Scan, outcome: Outcome) -> Bool {
  match outcome.verdict {
    :released(_) => is_safe_to_release(scan, outcome.source, outcome.pattern)
    :withheld(_) => not is_beyond_doubt(scan, outcome.source, outcome.pattern)
  }
}

proof fn slot_is_attributed(scan: Scan, grids: [Grid], outcome: Outcome) {
  require is_woven(scan.tray.format.scale, grids, scan.readings)
  require outcome.pattern.stride == scan.tray.format.scale
  require scan.tray.slots[outcome.pattern.slot()] == outcome.source
  require if outcome.verdict is :released(readings) { readings == grids[outcome.pattern.slot()] }
  claim is_attributed(scan, outcome)

  prove every well in 0..source_wells {
    (row, column) = (row_of(outcome.pattern, well), column_of(outcome.pattern, well))
    outcome.source.contents[well] == scan.tray.holds(row, column)
      and grids[outcome.pattern.slot()][well] == read_at(scan, row, column)
  } by {
    well_is_separated(scan, grids, outcome.pattern, well)  // This holds a well at a time.
  }
}

proof fn well_is_separated(scan: Scan, grids: [Grid], pattern: Pattern, well: Int) {
  require is_woven(scan.tray.format.scale, grids, scan.readings)
  require pattern.stride == scan.tray.format.scale, 0 <= well < source_wells

  spec (row, column) = (row_of(pattern, well), column_of(pattern, well))
  claim grids[pattern.slot()][well] == read_at(scan, row, column)
  claim if scan.tray.slots[pattern.slot()] is some(original) {
    original.contents[well] == scan.tray.holds(row, column)
  }

  prove source_index(pattern.stride, row, column) == well
}

proof fn turning_reverses_wells(pattern: Pattern, spacing: Scale, well: Int) {
  require spacing <= pattern.stride, 0 <= well < source_wells
  claim row_of(pattern.turned(spacing), 95 - well)
    == opposite(row_of(pattern, well), 8 * pattern.stride, spacing)
  claim column_of(pattern.turned(spacing), 95 - well)
    == opposite(column_of(pattern, well), 12 * pattern.stride, spacing)
}

proof fn passing_is_fitting(
  scan: Scan,
  grids: [Grid],
  original: Source,
  pattern: Pattern,
  spacing: Scale,
) {
  require is_woven(scan.tray.format.scale, grids, scan.readings)
  require spacing <= pattern.stride, pattern.stride == scan.tray.format.scale
  claim passes(original, grids[pattern.slot()]) == fits_as_planned(scan, original, pattern)
  claim is_unsure(original, grids[pattern.slot()])
    == (might_fit_as_planned(scan, original, pattern)
      and not fits_as_planned(scan, original, pattern))
  claim might_pass_reversed(original, grids[pattern.turned(spacing).slot()])
    == might_fit_backward(scan, original, pattern, spacing)

  prove every well in 0..source_wells {
    grids[pattern.slot()][well] == read_at(scan, row_of(pattern, well), column_of(pattern, well))
  } by {
    well_is_separated(scan, grids, pattern, well)
  }

  prove every well in 0..source_wells {
    grids[pattern.turned(spacing).slot()][95 - well] == read_at(
      scan,
      opposite(row_of(pattern, well), scan.tray.format.rows(), spacing),
      opposite(column_of(pattern, well), scan.tray.format.columns(), spacing),
    )
  } by {
    well_is_separated(scan, grids, pattern.turned(spacing), 95 - well)
    turning_reverses_wells(pattern, spacing, well)
  }
}

proof fn numbers_tell_trays_apart(one: Pattern, other: Pattern, spacing: Scale) {
  claim (one.tray_number(spacing) == other.tray_number(spacing))
    == are_together(one, other, spacing)
}

proof fn leads_follow_the_controls(scan: Scan, pattern: Pattern, spacing: Scale, done: Int) {
  require 0 <= done <= scan.tray.slots.size, pattern.stride == scan.tray.format.scale
  claim if could_be_backward(scan, pattern, spacing) {
    lead_after(scan, pattern, spacing, done) <= 0
  }

  claim if scan.tray.slots[pattern.slot()] is some(original)
      and fits_as_planned(scan, original, pattern)
      and not might_fit_backward(scan, original, pattern, spacing)
      and none_needs_turning(scan, pattern, spacing) {
    lead_after(scan, pattern, spacing, done) >= Int(pattern.slot() < done)
  }

  if done > 0 { leads_follow_the_controls(scan, pattern, spacing, done - 1) }
}

// The rule, which counts trays, does neither of the harms.
proof fn the_rule_is_justified(scan: Scan, outcome: Outcome) {
  require outcome.pattern.stride == scan.tray.format.scale
  require scan.tray.slots[outcome.pattern.slot()] == outcome.source
  require follows_the_rule(scan, outcome)
  claim is_justified(scan, outcome)

  leads_follow_the_controls(scan, outcome.pattern, 1, scan.tray.slots.size)
  leads_follow_the_controls(scan, outcome.pattern, 2, scan.tray.slots.size)
  leads_follow_the_controls(scan, outcome.pattern, 4, scan.tray.slots.size)
}
