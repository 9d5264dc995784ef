// Returns a scan's readings to their 96-well trays, and decides which of those may be released.
part review_rules

import ./batch { Scan }
import ./geometry { Pattern, Scale, source_index, source_wells, spacings }
import ./names { Id }
import ./reading { Reading }
import ./shuffle { Grid, is_woven }
import ./source { Control, Source }

// What became of one 96-well tray in a scan.
pub data Outcome { source: read Source, pattern: Pattern, verdict: Verdict }

// A withheld tray has no readings, so nothing that prints an Outcome can show them.
pub type Verdict = released(readings: read Grid) | withheld(Reason)

pub type Reason =
  | backward(tray: Id)  // The controls fit better with this tray turned.
  | no_controls
  | failed(List<FailedControl>)
  | either_way(tray: Id)  // The controls fit just as well with this tray turned.

pub data FailedControl { control: Control, got: Reading? }

// Returns an outcome for each filled slot of the tray that was read.
pub fn outcomes(scan: Scan) -> List<Outcome> {
  claim result.size == scan.tray.slots.count(held => held is not none)
  claim every slot, held in scan.tray.slots {
    if held is some(original) {
      any outcome in result {
        outcome.pattern == scan.tray.format.pattern(slot) and outcome.source == original
      }
    }
  }

  claim every outcome in result { is_attributed(scan, outcome) }
  claim every outcome in result { is_justified(scan, outcome) }

  match scan.tray.format {
    :wells96 => outcomes_at_scale<1>(scan)
    :wells384 => outcomes_at_scale<2>(scan)
    :wells1536 => outcomes_at_scale<4>(scan)
  }
}

// With the scale fixed, the patterns need no division.
fn outcomes_at_scale<scale>(scan: Scan) -> List<Outcome> {
  require scan.tray.format.scale == scale

  fits = try_controls<scale>(scan)
  var found = List<Outcome>()
  found.reserve(scale * scale)
  for slot, held in scan.tray.slots {
    if held is some(original) {
      pattern = Pattern { stride: scale, row: slot / scale, column: slot % scale }
      verdict: Verdict = match reason_to_withhold(scan, fits, pattern, original) {
        some(reason) => :withheld(reason)
        none => :released(scan.grids[slot])
      }

      outcome = Outcome { source: original, pattern, verdict }
      proof slot_is_attributed(scan, scan.grids, outcome)
      found.push(outcome)
    }
  }

  found
}

// What the controls of a scan show.
data Fits {
  // Whether each slot holds a tray whose controls pass.
  as_planned: [Bool; 16] = [false; 16],
  // For each spacing, and each tray of that spacing, how many more of the 96-well trays in it pass
  // their controls as planned than would if it had been backward.
  //
  // All of them are counted because one can pass by chance in a backward tray, as it does if the
  // tray that took its place has the same controls and was itself backward.
  leads: [[i8; 16]; 3] = [[0; 16]; 3],
}

fn try_controls<scale>(scan: Scan) -> Fits {
  require scan.tray.format.scale == scale
  claim is_tallied(scan, result, scan.tray.slots.size)

  var fits = Fits {}
  for slot, held in scan.tray.slots {
    invariant is_tallied(scan, fits, slot)

    original = held else continue
    pattern = Pattern { stride: scale, row: slot / scale, column: slot % scale }
    proof passing_is_fitting(scan, scan.grids, original, pattern, 1)
    is_passing = passes(original, scan.grids[slot])
    fits.as_planned[slot] = is_passing
    add_to_lead(scan, original, pattern, is_passing, 1, edit fits.leads[0])
    if scale >= 2 {
      add_to_lead(scan, original, pattern, is_passing, 2, edit fits.leads[1])
    }

    if scale >= 4 {
      add_to_lead(scan, original, pattern, is_passing, 4, edit fits.leads[2])
    }
  }

  fits
}

// Counts a 96-well tray toward the lead of the tray of this spacing that it passed through.
inline fn add_to_lead(
  scan: Scan,
  original: Source,
  pattern: Pattern,
  is_passing: Bool,
  spacing: Scale,
  edit leads: [i8; 16],
) {
  proved require spacing <= pattern.stride and pattern.stride == scan.tray.format.scale
  proved require scan.tray.slots[pattern.slot()] == original
  proved require is_passing == fits_as_planned(scan, original, pattern)
  proved require are_leads(scan, leads, spacing, pattern.slot())
  claim are_leads(scan, leads, spacing, pattern.slot() + 1)

  proof passing_is_fitting(scan, scan.grids, original, pattern, spacing)
  prove every slot in 0..scan.tray.slots.size {
    own = scan.tray.format.pattern(slot)
    if own.tray_number(spacing) == pattern.tray_number(spacing)
        and could_be_backward(scan, own, spacing) {
      fits_backward(scan, original, pattern, spacing)
    }
  } by {
    backward_trays_hold_backward_ones(
      scan,
      original,
      pattern,
      spacing,
      scan.tray.format.pattern(slot),
    )
  }

  would_pass = passes_reversed(original, scan.grids[pattern.turned(spacing).slot()])
  leads[pattern.tray_number(spacing)] += i8(is_passing) - i8(would_pass)
}

// A backward tray makes controls fail too, so it's looked for first, from the outside in. A tie is
// looked for from the inside out, since one 96-well layout can cause it in every larger tray.
inline fn reason_to_withhold(
  scan: Scan,
  fits: Fits,
  pattern: Pattern,
  original: Source,
) -> Reason? {
  proved require is_tallied(scan, fits, scan.tray.slots.size)
  proved require pattern.stride == scan.tray.format.scale
  proved require scan.tray.slots[pattern.slot()] == original
  claim if result is none {
    is_safe_to_release(scan, original, pattern)
  } else {
    not is_beyond_doubt(scan, original, pattern)
  }

  (scanned, slot) = (scan.tray, pattern.slot())
  var tied: Scale? = none
  for level, spacing in spacings {
    invariant if tied is none {
      every outer in 0..level { not could_be_backward(scan, pattern, spacings[outer]) }
    } else {
      not is_beyond_doubt(scan, original, pattern)
    }

    if spacing > scanned.format.scale { break }
    lead = fits.leads[level][pattern.tray_number(spacing)]
    if lead < 0 { return :backward(scanned.id_at(slot, spacing)) }

    if lead == 0 { tied = spacing }
  }

  if original.controls.is_empty() { return :no_controls }
  if not fits.as_planned[slot] { return :failed(failed_controls(original, scan.grids[slot])) }
  if tied is some(spacing) { return :either_way(scanned.id_at(slot, spacing)) }

  none
}

fn passes(original: Source, readings: Grid) -> Bool {
  original.controls.all(control => control.accepts(readings[control.well]))
}

fn passes_reversed(original: Source, readings: Grid) -> Bool {
  original.controls.all(control => control.accepts(readings[source_wells - 1 - control.well]))
}

fn failed_controls(original: Source, readings: Grid) -> List<FailedControl> {
  original.controls
    .filter(control => not control.accepts(readings[control.well]))
    .map(control => FailedControl { control, got: reading.from_lane(readings[control.well]) })
}
