// Returns a scan's readings to their 96-well trays, and decides which of those may be released.
part review_rules

import ./batch { Scan }
import ./geometry { Pattern, Scale, source_index, source_wells, spacings }
import ./names { Id }
import ./reading { Reading }
import ./shuffle { Grid, is_woven }
import ./source { Control, Source }

// What became of one 96-well tray in a scan.
pub data Outcome { source: read Source, pattern: Pattern, verdict: Verdict }

// A withheld tray has no readings, so nothing that prints an Outcome can show them.
pub type Verdict = released(readings: read Grid) | withheld(Reason)

pub type Reason =
  | backward(tray: Id)  // The controls fit better with this tray turned.
  | no_controls
  | failed(List<FailedControl>)
  | either_way(tray: Id)  // The controls fit just as well with this tray turned.

pub data FailedControl { control: Control, got: Reading? }

// Returns an outcome for each filled slot of the tray that was read.
pub fn outcomes(scan: Scan) -> List<Outcome> {
  tested claim result.size == scan.tray.slots.count(held => held is not none)
  tested claim every slot, held in scan.tray.slots {
    if held is some(original) {
      any outcome in result {
        outcome.pattern == scan.tray.format.pattern(slot) and outcome.source == original
      }
    }
  }

  tested claim every outcome in result { is_attributed(scan, outcome) }
  tested claim every outcome in result { is_justified(scan, outcome) }

  match scan.tray.format {
    :wells96 => outcomes_at_scale<1>(scan)
    :wells384 => outcomes_at_scale<2>(scan)
    :wells1536 => outcomes_at_scale<4>(scan)
  }
}

// With the scale fixed, the patterns need no division.
fn outcomes_at_scale<scale>(scan: Scan) -> List<Outcome> {
  require scan.tray.format.scale == scale

  fits = try_controls<scale>(scan, scan.grids)
  var found = List<Outcome>()
  found.reserve(scale * scale)
  for slot, held in scan.tray.slots {
    if held is some(original) {
      pattern = Pattern { stride: scale, row: slot / scale, column: slot % scale }
      verdict: Verdict = match reason_to_withhold(scan, scan.grids, fits, pattern, original) {
        some(reason) => :withheld(reason)
        none => :released(scan.grids[slot])
      }

      outcome = Outcome { source: original, pattern, verdict }
      proof slot_is_attributed(scan, scan.grids, outcome)
      found.push(outcome)
    }
  }

  found
}

// What the controls of a scan show.
data Fits {
  // Whether each slot holds a tray whose controls pass.
  as_planned: [Bool; 16] = [false; 16],
  // For each spacing, and each tray of that spacing, how many more of the 96-well trays in it pass
  // their controls as planned than would if it had been backward.
  //
  // All of them are counted because one can pass by chance in a backward tray, as it does if the
  // tray that took its place has the same controls and was itself backward.
  leads: [[i8; 16]; 3] = [[0; 16]; 3],
}

fn try_controls<scale>(scan: Scan, grids: [Grid]) -> Fits {
  require scan.tray.format.scale == scale

  var fits = Fits {}
  for slot, held in scan.tray.slots {
    original = held else continue
    pattern = Pattern { stride: scale, row: slot / scale, column: slot % scale }
    is_passing = passes(original, grids[slot])
    fits.as_planned[slot] = is_passing
    for level in 0..=scale / 2 {
      opposite_grid = grids[pattern.turned(spacings[level]).slot()]
      margin = i8(is_passing) - i8(passes_reversed(original, opposite_grid))
      fits.leads[level][pattern.tray_number(spacings[level])] += margin
    }
  }

  fits
}

// A backward tray makes controls fail too, so it's looked for first, from the outside in. A tie is
// looked for from the inside out, since one 96-well layout can cause it in every larger tray.
inline fn reason_to_withhold(
  scan: Scan,
  grids: [Grid],
  fits: Fits,
  pattern: Pattern,
  original: Source,
) -> Reason? {
  proved require is_woven(scan.tray.format.scale, grids, scan.readings)
  proved require pattern.slot() < grids.size and scan.tray.slots[pattern.slot()] == original
  proved require pattern == scan.tray.format.pattern(pattern.slot())
  tested claim if result is none {
    is_safe_to_release(scan, original, pattern)
  } else {
    not is_beyond_doubt(scan, original, pattern)
  }

  (scanned, slot) = (scan.tray, pattern.slot())
  var tied: Scale? = none
  proof passing_is_fitting(scan, grids, original, pattern, 1)
  for level, spacing in spacings {
    invariant if tied is none {
      every outer in 0..level { not could_be_backward(scan, pattern, spacings[outer]) }
    } else {
      not is_beyond_doubt(scan, original, pattern)
    }

    if spacing > scanned.format.scale { break }
    lead = fits.leads[level][pattern.tray_number(spacing)]
    if lead < 0 { return :backward(scanned.id_at(slot, spacing)) }

    if lead == 0 { tied = spacing }
  }

  if original.controls.is_empty() { return :no_controls }
  if not fits.as_planned[slot] { return :failed(failed_controls(original, grids[slot])) }
  if tied is some(spacing) { return :either_way(scanned.id_at(slot, spacing)) }

  none
}

fn passes(original: Source, readings: Grid) -> Bool {
  original.controls.all(control => control.accepts(readings[control.well]))
}

fn passes_reversed(original: Source, readings: Grid) -> Bool {
  original.controls.all(control => control.accepts(readings[source_wells - 1 - control.well]))
}

fn failed_controls(original: Source, readings: Grid) -> List<FailedControl> {
  original.controls
    .filter(control => not control.accepts(readings[control.well]))
    .map(control => FailedControl { control, got: reading.from_lane(readings[control.well]) })
}
