// Whether each tray of a plan is ready for `results`, which has to judge all of its samples.
import ./names { Id }
import ./plan { Plan }

// The message follows the tray's name.
pub table Reason      | message: Str {
  no_cutoff           | "has no cutoff"
  no_positive_control | "has no control that's sure to reach its cutoff"
}

pub data Unready { tray: Id, reason: Reason }

// If a tray has a sample, it has a cutoff, and either a positive control or no controls at all. One
// with no controls is always withheld, so it needs no positive one.
pub spec fn is_ready(described: Plan, id: Id) -> Bool {
  controls = described.held(id).controls
  if described.has_a_sample(id) {
    described.cutoff(id) is some(rule)
      and (controls.is_empty() or rule.is_sure_to_be_reached(controls))
  }
}

pub fn first_unready_tray(described: Plan) -> Unready? {
  claim if result is some(first) {
    not is_ready(described, first.tray)
      and (first.reason is :no_cutoff) == (described.cutoff(first.tray) is none)
  }

  claim every id: Id {
    if not is_ready(described, id) { result is some(first) and first.tray <= id }
  }

  for index in 0..described.size() {
    tray = u32(index)
    if why_unready(described, tray) is some(reason) { return Unready { tray, reason } }
  }

  none
}

fn why_unready(described: Plan, id: Id) -> Reason? {
  claim (result is none) == is_ready(described, id)
  claim if result is some(reason) { (reason is :no_cutoff) == (described.cutoff(id) is none) }

  original = try described.source(id)
  reason: Reason = match described.cutoff(id) {
    none => :no_cutoff
    some(rule) => {
      if original.controls.is_empty() or rule.has_positive_control(original.controls) {
        return none
      }

      :no_positive_control
    }
  }

  // This comes last since it fills the tray again, and most trays are ready anyway.
  if described.holds_samples(id) { reason } else { none }
}
