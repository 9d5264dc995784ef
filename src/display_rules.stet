// The text that display.stet is claimed to print for a scan.
part of display

pub spec fn grids_text(known: Names, scanned: Tray, origin: [u8], outcomes: [Outcome]) -> [u8] {
  outcomes.flat_map(outcome => heading_text(known, scanned, origin, outcome) + body_text(outcome))
}

spec fn heading_text(known: Names, scanned: Tray, origin: [u8], outcome: Outcome) -> [u8] {
  title = title_text(known, scanned, origin, outcome)
  match outcome.verdict {
    :withheld(reason) => title + ": WITHHELD: " + reason_text(known, reason)
    :released(_) => title + ": released"
  }
}

spec fn title_text(known: Names, scanned: Tray, origin: [u8], outcome: Outcome) -> [u8] {
  name = known.name(outcome.source.id)
  if scanned.format is :wells96 { return name + " (" + origin + ")" }
  corner = well_label(outcome.pattern.row, outcome.pattern.column)
  name + " at " + corner + " of " + known.name(scanned.id) + " (" + origin + ")"
}

spec fn body_text(outcome: Outcome) -> [u8] {
  :released(readings) = outcome.verdict else return "\n\n"
  "\n".bytes + drawing.grid_text(outcome.source.contents, readings) + "\n"
}

pub spec fn reason_text(known: Names, reason: Reason) -> [u8] {
  opaque
  match reason {
    :backward(id) =>
      known.name(id) + " seems to have been loaded backward: the controls fit better that way"
    :either_way(id) =>
      known.name(id) + " may have been loaded backward: the controls fit as well that way"
    :no_controls => "it has no controls to show which way round it was loaded"
    :failed(failures) => failures_text(failures)
  }
}

spec fn failures_text(failures: [FailedControl]) -> [u8] {
  last = failures.last() else return []
  if failures.size == 1 { return failure_text(last) }
  failures_text(failures[..failures.size - 1]) + "; " + failure_text(last)
}

spec fn failure_text(failure: FailedControl) -> [u8] {
  control = failure.control
  subject = "control ".bytes + well_label(control.well / 12, control.well % 12)
  got = failure.got else return subject + " has no reading"
  limits = reading_text(control.low.lane()) + " to " + reading_text(control.high.lane())
  wanted = if is_exact(got.lane()) { limits } else { "on the scale and within ".bytes + limits }
  subject + " read " + reading_text(got.lane()) + " but should be " + wanted
}
