// Returns a scan's readings to their 96-well trays, and decides which of those may be released.
part review_rules

import ./batch { Batch, Scan }
import ./geometry { Pattern, Scale, source_index, source_wells, spacings }
import ./names { Id }
import ./plan { Plan }
import ./reading { Reading }
import ./rows
import ./shuffle { Grid, is_woven }
import ./source { Control, Source }

// What became of one 96-well tray in a scan.
pub data Outcome { source: read Source, pattern: Pattern, verdict: Verdict }

// A withheld tray has no readings, so nothing that prints an Outcome can show them.
pub type Verdict = released(readings: read Grid) | withheld(Reason)

pub type Reason =
  | backward(tray: Id)  // The controls fit better with this tray turned.
  | no_controls
  | failed(List<FailedControl>)
  | either_way(tray: Id)  // The controls fit just as well with this tray turned.

pub data FailedControl { control: Control, got: Reading? }

// Returns an outcome for each filled slot of the tray that was read.
pub fn outcomes(scan: Scan) -> List<Outcome> {
  claim result.size == scan.tray.slots.count(held => held is not none)
  claim every slot, held in scan.tray.slots {
    if held is some(original) {
      any outcome in result {
        outcome.pattern == scan.tray.format.pattern(slot) and outcome.source == original
      }
    }
  }

  claim every outcome in result { scan.tray.slots.has(outcome.source) }
  claim every outcome in result { outcome.pattern.stride == scan.tray.format.scale }
  claim every outcome in result { is_attributed(scan, outcome) }
  claim every outcome in result { follows_the_rule(scan, outcome) }

  // Nothing doubtful is released, and nothing sound is withheld, even beside a tray that failed.
  claim every outcome in result { is_justified(scan, outcome) }

  match scan.tray.format {
    :wells96 => outcomes_at_scale<1>(scan)
    :wells384 => outcomes_at_scale<2>(scan)
    :wells1536 => outcomes_at_scale<4>(scan)
  }
}

// From end to end: a released well has the sample that the plan's transfers put at its place in the
// tray that was read, and the reading that the batch's text has at that same place.
pub proof fn readings_go_to_their_own_samples(
  described: Plan,
  parsed: Batch,
  text_lines: [[u8]],
  index: Int,
  scan: Scan,
  outcome: Outcome,
  well: Int,
) {
  require parsed.says(described, text_lines), scan.is_loaded(described, parsed, index)
  require outcomes(scan).has(outcome), 0 <= well < source_wells

  spec (row, column) = (row_of(outcome.pattern, well), column_of(outcome.pattern, well))
  claim outcome.source.contents[well] == described.holds(scan.tray.id, row, column)
  claim if outcome.verdict is :released(readings) {
    rows.is_cell(batch.cell_in(text_lines, scan.line_number, row, column), readings[well])
  }

  batch.wells_are_as_given(scan, described, parsed, text_lines, index, row, column)
}

// The plan gave a released tray controls, and each of them passes in the readings that are
// released.
pub proof fn planned_controls_have_passed(described: Plan, scan: Scan, outcome: Outcome) {
  require described.is_loaded(scan.tray.id, scan.tray), outcomes(scan).has(outcome)

  spec controls = described.held(outcome.source.id).controls
  claim if outcome.verdict is :released(readings) {
    controls.size > 0 and every control in controls { control.is_met_by(readings[control.well]) }
  }
}

// A scan has an outcome for just the 96-well trays that count as read in it.
pub proof fn just_the_trays_inside_are_reported(described: Plan, scanned: Id, scan: Scan, id: Id) {
  require described.is_loaded(scanned, scan.tray)
  claim if outcomes(scan) returns found {
    (any outcome in found { outcome.source.id == id }) == described.contains(scanned, id)
  }

  plan.slots_have_what_is_inside(described, scanned, scan.tray, id)
}

// With the scale fixed, the patterns need no division.
fn outcomes_at_scale<scale>(scan: Scan) -> List<Outcome> {
  require scan.tray.format.scale == scale

  fits = try_controls<scale>(scan)
  var found = List<Outcome>()
  found.reserve(scale * scale)
  for slot, held in scan.tray.slots {
    if held is some(original) {
      pattern = Pattern { stride: scale, row: slot / scale, column: slot % scale }
      verdict: Verdict = match reason_to_withhold(scan, fits, pattern, original) {
        some(reason) => :withheld(reason)
        none => :released(scan.grids[slot])
      }

      outcome = Outcome { source: original, pattern, verdict }
      proof slot_is_attributed(scan, scan.grids, outcome)
      proof the_rule_is_justified(scan, outcome)
      found.push(outcome)
    }
  }

  found
}

// What the controls of a scan show.
data Fits {
  // Whether each slot holds a tray whose controls pass.
  as_planned: [Bool; 16] = [false; 16],
  // For each spacing, and each tray of that spacing, how many more of the 96-well trays in it pass
  // their controls as planned than might if it had been backward.
  //
  // All of them are counted because one can pass by chance in a backward tray, as it does if the
  // tray that took its place has the same controls and was itself backward.
  leads: [[i8; 16]; 3] = [[0; 16]; 3],
}

fn try_controls<scale>(scan: Scan) -> Fits {
  require scan.tray.format.scale == scale
  claim is_tallied(scan, result, scan.tray.slots.size)

  var fits = Fits {}
  for slot, held in scan.tray.slots {
    invariant is_tallied(scan, fits, slot)

    original = held else continue
    pattern = Pattern { stride: scale, row: slot / scale, column: slot % scale }
    proof passing_is_fitting(scan, scan.grids, original, pattern, 1)
    is_passing = passes(original, scan.grids[slot])
    fits.as_planned[slot] = is_passing
    add_to_lead(scan, original, pattern, is_passing, 1, edit fits.leads[0])
    if scale >= 2 {
      add_to_lead(scan, original, pattern, is_passing, 2, edit fits.leads[1])
    }

    if scale >= 4 {
      add_to_lead(scan, original, pattern, is_passing, 4, edit fits.leads[2])
    }
  }

  fits
}

// Counts a 96-well tray toward the lead of the tray of this spacing that it passed through.
inline fn add_to_lead(
  scan: Scan,
  original: Source,
  pattern: Pattern,
  is_passing: Bool,
  spacing: Scale,
  edit leads: [i8; 16],
) {
  proved require spacing <= pattern.stride and pattern.stride == scan.tray.format.scale
  proved require scan.tray.slots[pattern.slot()] == original
  proved require is_passing == fits_as_planned(scan, original, pattern)
  proved require are_leads(scan, leads, spacing, pattern.slot())
  claim are_leads(scan, leads, spacing, pattern.slot() + 1)

  proof passing_is_fitting(scan, scan.grids, original, pattern, spacing)
  prove scan.tray.format.pattern(pattern.slot()) == pattern
  prove every slot in 0..scan.tray.slots.size {
    own = scan.tray.format.pattern(slot)
    (own.tray_number(spacing) == pattern.tray_number(spacing))
      == are_together(own, pattern, spacing)
  } by {
    numbers_tell_trays_apart(scan.tray.format.pattern(slot), pattern, spacing)
  }

  might_pass = might_pass_reversed(original, scan.grids[pattern.turned(spacing).slot()])
  leads[pattern.tray_number(spacing)] += i8(is_passing) - i8(might_pass)
}

// A backward tray makes controls fail too, so it's looked for first, from the outside in. A tie is
// looked for from the inside out, since one 96-well layout can cause it in every larger tray.
inline fn reason_to_withhold(
  scan: Scan,
  fits: Fits,
  pattern: Pattern,
  original: Source,
) -> Reason? {
  proved require is_tallied(scan, fits, scan.tray.slots.size)
  proved require pattern.stride == scan.tray.format.scale
  proved require scan.tray.slots[pattern.slot()] == original
  claim if result is some(reason) {
    is_the_reason(scan, original, pattern, reason)
  } else {
    has_no_reason(scan, original, pattern)
  }

  (scanned, slot) = (scan.tray, pattern.slot())
  var tied: Scale? = none
  for level, spacing in spacings {
    spec tried = if level == 0 { 0 } else { spacings[level - 1] }

    invariant tried <= pattern.stride and none_seems_backward(scan, pattern, tried)
    invariant all_lead(scan, pattern, (tied else 0) + 1, tried)
    invariant if tied is some(at) { at <= tried and lead_of(scan, pattern, at) <= 0 }

    if spacing > scanned.format.scale { break }
    lead = fits.leads[level][pattern.tray_number(spacing)]
    prove scanned.format.pattern(slot) == pattern
    prove lead == lead_of(scan, pattern, spacing)
    if fits_better_turned(scan, pattern, spacing, lead) {
      return :backward(scanned.id_at(slot, spacing))
    }

    if lead <= 0 { tied = spacing }
  }

  if original.controls.is_empty() { return :no_controls }
  if not fits.as_planned[slot] { return :failed(failed_controls(scan, original, pattern)) }
  if tied is some(spacing) { return :either_way(scanned.id_at(slot, spacing)) }

  none
}

// Whether more of the 96-well trays in the pattern's tray of this spacing might pass with it turned
// than might as planned. Its lead leaves out the unsure ones, since they can't help to release it.
inline fn fits_better_turned(scan: Scan, pattern: Pattern, spacing: Scale, lead: Int) -> Bool {
  proved require lead == lead_of(scan, pattern, spacing)
  claim result == seems_backward(scan, pattern, spacing)

  // This is only for speed. Counting goes over the controls again, and can only add to the lead.
  if lead >= 0 { return false }
  lead + count_unsure(scan, pattern, spacing) < 0
}

// How many 96-well trays in the pattern's tray of this spacing fail only by readings off the scale
// that might be within their limits. They're no sign of which way round it was.
fn count_unsure(scan: Scan, pattern: Pattern, spacing: Scale) -> Int {
  claim result == unsure_after(scan, pattern, spacing, scan.tray.slots.size)

  var count = 0
  for slot, held in scan.tray.slots {
    original = held else continue
    other = scan.tray.format.pattern(slot)
    proof numbers_tell_trays_apart(pattern, other, spacing)
    proof passing_is_fitting(scan, scan.grids, original, other, 1)
    if other.tray_number(spacing) == pattern.tray_number(spacing) {
      count += Int(is_unsure(original, scan.grids[slot]))
    }
  }

  count
}

fn is_unsure(original: Source, readings: Grid) -> Bool {
  not passes(original, readings)
    and original.controls.all(control => control.might_accept(readings[control.well]))
}

fn passes(original: Source, readings: Grid) -> Bool {
  original.controls.all(control => control.accepts(readings[control.well]))
}

fn might_pass_reversed(original: Source, readings: Grid) -> Bool {
  original.controls.all(control => control.might_accept(readings[source_wells - 1 - control.well]))
}

fn failed_controls(scan: Scan, original: Source, pattern: Pattern) -> List<FailedControl> {
  proved require pattern.stride == scan.tray.format.scale
  claim are_the_failures(scan, original, pattern, result)

  readings = scan.grids[pattern.slot()]
  prove every well in 0..source_wells { readings[well] == read_for(scan, pattern, well) }

  original.controls
    .filter(control => not control.accepts(readings[control.well]))
    .map(control => FailedControl { control, got: reading.from_lane(readings[control.well]) })
}
