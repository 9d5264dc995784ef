// Returns a scan's readings to their 96-well trays, and decides which of those may be released.
part review_rules

import ./batch { Scan }
import ./geometry { Pattern, Scale, source_index, source_wells, spacings }
import ./reading { Reading }
import ./shuffle { Grid, is_woven }
import ./source { Control, Source }

// What became of one 96-well tray in a scan.
pub data Outcome { source: read Source, pattern: Pattern, verdict: Verdict }

// A withheld tray has no readings, so nothing that prints an Outcome can show them.
pub type Verdict = released(readings: Grid) | withheld(Reason)

pub type Reason =
  | backward(tray: Text)  // The controls fit better with this tray turned.
  | no_controls
  | failed(List<FailedControl>)
  | either_way(tray: Text)  // The controls fit just as well with this tray turned.

pub data FailedControl { control: Control, got: Reading? }

// Returns an outcome for each filled slot of the tray that was read.
pub fn outcomes(scan: Scan) -> List<Outcome> {
  claim result.size == scan.tray.slots.count(held => held is not none)
  claim every slot, held in scan.tray.slots {
    if held is some(original) {
      any outcome in result {
        outcome.pattern == scan.tray.format.pattern(slot) and outcome.source == original
      }
    }
  }

  claim every outcome in result { is_attributed(scan, outcome) }
  claim every outcome in result { is_justified(scan, outcome) }

  grids = shuffle.separate(scan.tray.format, scan.readings)
  var found = List<Outcome>()
  for slot, held in scan.tray.slots {
    if held is some(original) {
      verdict: Verdict = match reason_to_withhold(scan, grids, slot, original) {
        some(reason) => :withheld(reason)
        none => :released(grids[slot])
      }

      outcome = Outcome { source: original, pattern: scan.tray.format.pattern(slot), verdict }
      proof slot_is_attributed(scan, grids, outcome)
      found.push(outcome)
    }
  }

  found
}

// A backward tray makes controls fail too, so it's looked for first, from the outside in. A tie is
// looked for from the inside out, since one 96-well layout can cause it in every larger tray.
fn reason_to_withhold(scan: Scan, grids: [Grid], slot: Size, original: Source) -> Reason? {
  proved require is_woven(scan.tray.format.scale, grids, scan.readings)
  proved require slot < grids.size and scan.tray.slots[slot] == original
  spec pattern = scan.tray.format.pattern(slot)
  claim if result is none {
    is_safe_to_release(scan, original, pattern)
  } else {
    not is_beyond_doubt(scan, original, pattern)
  }

  scanned = scan.tray
  var tied: Scale? = none
  proof passing_is_fitting(scan, grids, original, pattern, 1)
  for level, spacing in spacings {
    invariant if tied is none {
      every outer in 0..level { not could_be_backward(scan, pattern, spacings[outer]) }
    } else {
      not is_beyond_doubt(scan, original, pattern)
    }

    if spacing > scanned.format.scale { break }
    lead = lead_over_turned(scan, grids, slot, spacing)
    if lead < 0 {
      return :backward(scanned.name_at(slot, spacing).utf8_lossy())
    }

    if lead == 0 { tied = spacing }
  }

  if original.controls.is_empty() { return :no_controls }
  if not passes(original, grids[slot]) { return :failed(failed_controls(original, grids[slot])) }
  if tied is some(spacing) {
    return :either_way(scanned.name_at(slot, spacing).utf8_lossy())
  }

  none
}

// Takes the tray of this spacing that the slot's samples passed through. Returns how many more of
// the 96-well trays in it pass their controls as planned than would if it had been backward.
//
// All of them are counted because one can pass by chance in a backward tray, as it does if the
// tray that took its place has the same controls and was itself backward.
fn lead_over_turned(scan: Scan, grids: [Grid], slot: Size, spacing: Scale) -> Int {
  proved require is_woven(scan.tray.format.scale, grids, scan.readings)
  proved require slot < grids.size and spacing <= scan.tray.format.scale
  spec own = scan.tray.format.pattern(slot)
  claim if could_be_backward(scan, own, spacing) { result <= 0 }
  claim if scan.tray.slots[slot] is some(original) and is_beyond_doubt(scan, original, own) {
    result > 0
  }

  scanned = scan.tray
  var lead = 0
  for other, held in scanned.slots {
    invariant if could_be_backward(scan, own, spacing) { lead <= 0 }
    invariant if scan.tray.slots[slot] is some(mine) and is_beyond_doubt(scan, mine, own) {
      lead >= Int(other > slot)
    }

    pattern = scanned.format.pattern(other)
    if held is some(original) and pattern.shares_tray(scanned.format.pattern(slot), spacing) {
      proof passing_is_fitting(scan, grids, original, pattern, spacing)
      lead += Int(passes(original, grids[other]))
      lead -= Int(passes_reversed(original, grids[pattern.turned(spacing).slot()]))
    }
  }

  lead
}

fn passes(original: Source, readings: Grid) -> Bool {
  original.controls.all(control => control.accepts(readings[control.well]))
}

fn passes_reversed(original: Source, readings: Grid) -> Bool {
  original.controls.all(control => control.accepts(readings[source_wells - 1 - control.well]))
}

fn failed_controls(original: Source, readings: Grid) -> List<FailedControl> {
  original.controls
    .filter(control => not control.accepts(readings[control.well]))
    .map(control => FailedControl { control, got: reading.from_lane(readings[control.well]) })
}
