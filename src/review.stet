// Returns a scan's readings to their 96-well trays, and decides which of those may be released.
import ./batch { Scan }
import ./geometry { Pattern, Scale, source_wells, spacings }
import ./reading { Reading }
import ./shuffle { Grid }
import ./source { Control, Source }
import ./tray { Tray }

// What became of one 96-well tray in a scan.
pub data Outcome { source: read Source, pattern: Pattern, verdict: Verdict }

// A withheld tray has no readings, so nothing that prints an Outcome can show them.
pub type Verdict = released(readings: Grid) | withheld(Reason)

pub type Reason =
  | backward(tray: Text)  // The controls fit better with this tray turned.
  | no_controls
  | failed(List<FailedControl>)
  | either_way(tray: Text)  // The controls fit just as well with this tray turned.

pub data FailedControl { control: Control, got: Reading? }

// Returns an outcome for each filled slot of the tray that was read.
pub fn outcomes(scan: Scan) -> List<Outcome> {
  grids = shuffle.separate(scan.tray.format, scan.readings)
  var found = List<Outcome>()
  for slot, held in scan.tray.slots {
    if held is some(original) {
      verdict: Verdict = match reason_to_withhold(scan.tray, grids, slot, original) {
        some(reason) => :withheld(reason)
        none => :released(grids[slot])
      }

      found.push(Outcome { source: original, pattern: scan.tray.format.pattern(slot), verdict })
    }
  }

  found
}

// A backward tray makes controls fail too, so it's looked for first, from the outside in. A tie is
// looked for from the inside out, since one 96-well layout can cause it in every larger tray.
fn reason_to_withhold(scanned: Tray, grids: [Grid], slot: Size, original: Source) -> Reason? {
  var tied: Scale? = none
  for spacing in spacings {
    if spacing > scanned.format.scale { break }
    lead = lead_over_turned(scanned, grids, slot, spacing)
    if lead < 0 { return :backward(scanned.name_at(slot, spacing)) }
    if lead == 0 { tied = spacing }
  }

  if original.controls.is_empty() { return :no_controls }
  if not passes(original, grids[slot]) { return :failed(failed_controls(original, grids[slot])) }
  if tied is some(spacing) { return :either_way(scanned.name_at(slot, spacing)) }
  none
}

// Takes the tray of this spacing that the slot's samples passed through. Returns how many more of
// the 96-well trays in it pass their controls as planned than would if it had been backward.
//
// All of them are counted because one can pass by chance in a backward tray, as it does if the
// tray that took its place has the same controls and was itself backward.
fn lead_over_turned(scanned: Tray, grids: [Grid], slot: Size, spacing: Scale) -> Int {
  var lead = 0
  for other, held in scanned.slots {
    pattern = scanned.format.pattern(other)
    if held is some(original) and pattern.shares_tray(scanned.format.pattern(slot), spacing) {
      lead += Int(passes(original, grids[other]))
      lead -= Int(passes_reversed(original, grids[pattern.turned(spacing).slot()]))
    }
  }

  lead
}

fn passes(original: Source, readings: Grid) -> Bool {
  original.controls.all(control => control.accepts(readings[control.well]))
}

fn passes_reversed(original: Source, readings: Grid) -> Bool {
  original.controls.all(control => control.accepts(readings[source_wells - 1 - control.well]))
}

fn failed_controls(original: Source, readings: Grid) -> List<FailedControl> {
  original.controls
    .filter(control => not control.accepts(readings[control.well]))
    .map(control => FailedControl { control, got: reading.from_lane(readings[control.well]) })
}
