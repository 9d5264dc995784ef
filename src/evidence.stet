// Gathers what a report would release and withhold, by 96-well tray.
import ./batch { Batch, Loader, Scan }
import ./cutoff
import ./display
import ./history { History, Release }
import ./names { Id }
import ./plan { Plan }
import ./readiness { is_ready }
import ./review { Outcome }

// `histories` has one for each tray's id, and the lines are as the report has them.
pub data Evidence { histories: List<History>, withheld_lines: List<Text> = [] }

// In each release of a tray that has a sample, one of its controls read at or above the cutoff.
pub spec fn controls_reach_cutoffs(described: Plan, histories: [History]) -> Bool {
  every id: Id {
    if described.has_a_sample(id) and histories.get(id) is some(own) {
      every release in own.releases { is_reached_by_a_control(described, id, release) }
    }
  }
}

spec fn is_reached_by_a_control(described: Plan, id: Id, release: Release) -> Bool {
  any control in described.held(id).controls {
    release.cutoff.is_at_most(release.readings[control.well])
  }
}

pub fn gather(described: Plan, batches: [Batch]) -> Evidence {
  proved require every id: Id { is_ready(described, id) }
  claim controls_reach_cutoffs(described, result.histories)

  var found = Evidence { histories: List.filled(described.size(), History {}) }
  for parsed in batches { found.add_batch(described, parsed) }
  found
}

fn Evidence.add_batch(edit self, described: Plan, parsed: Batch) {
  proved require every id: Id { is_ready(described, id) }
  proved require controls_reach_cutoffs(described, @histories)
  claim controls_reach_cutoffs(described, @histories)

  // Each scan is added once, in order, as it was loaded from this plan and this batch.
  claim before Evidence.add_scan(_, given, _, scan) {
    identical(given, described) and scan.is_loaded(described, parsed, Evidence.add_scan.calls.size)
  }

  claim Evidence.add_scan.calls.size == parsed.scans.size

  var loader = Loader.new()
  for index in 0..parsed.scans.size {
    @add_scan(described, parsed, loader.load(described, parsed, index))
  }
}

fn Evidence.add_scan(edit self, described: Plan, parsed: Batch, scan: Scan) {
  proved require described.is_loaded(scan.tray.id, scan.tray)
  proved require every id: Id { is_ready(described, id) }
  proved require controls_reach_cutoffs(described, @histories)
  claim controls_reach_cutoffs(described, @histories)
  claim have_gained(@histories, old @histories, described, review.outcomes(scan))

  outcomes = review.outcomes(scan)
  for outcome in outcomes {
    invariant controls_reach_cutoffs(described, @histories)

    prove every release: Release {
      if described.has_a_sample(outcome.source.id) and is_release_of(release, described, outcome) {
        is_reached_by_a_control(described, outcome.source.id, release)
      }
    } by {
      releases_are_reached(described, scan, outcome, release)
    }

    record(described, outcome, edit @histories[outcome.source.id])
    if outcome.verdict is :withheld(_) {
      origin = parsed.origin(scan.line_number)
      @withheld_lines.push(display.heading(described.names, scan.tray, origin, outcome))
    }
  }
}

// Each tray has the releases that it had, and those of its own outcomes, and no others.
spec fn have_gained(
  histories: [History],
  before: [History],
  described: Plan,
  outcomes: [Outcome],
) -> Bool {
  histories.size == before.size and every id, own in histories {
    every release: Release {
      own.releases.has(release)
        == (before[id].releases.has(release) or any outcome in outcomes {
          outcome.source.id == id and is_release_of(release, described, outcome)
        })
    }
  }
}

// The outcome released these readings, and the cutoff is its own tray's, applied to them.
spec fn is_release_of(release: Release, described: Plan, outcome: Outcome) -> Bool {
  outcome.verdict is :released(readings)
    and release.readings == readings
    and described.cutoff(outcome.source.id) is some(rule)
    and release.cutoff.follows(rule, readings)
}

proof fn releases_are_reached(described: Plan, scan: Scan, outcome: Outcome, release: Release) {
  require described.is_loaded(scan.tray.id, scan.tray), review.outcomes(scan).has(outcome)
  require is_ready(described, outcome.source.id), described.has_a_sample(outcome.source.id)
  require is_release_of(release, described, outcome)
  claim is_reached_by_a_control(described, outcome.source.id, release)

  review.planned_controls_have_passed(described, scan, outcome)
  if described.cutoff(outcome.source.id) is some(rule) {
    cutoff.a_control_reaches(
      release.cutoff,
      rule,
      described.held(outcome.source.id).controls,
      release.readings,
    )
  }
}

// A tray with no cutoff has no samples, so its readings aren't needed.
fn record(described: Plan, outcome: Outcome, edit into: History) {
  claim (old into).releases.is_prefix_of(into.releases)
  claim every release: Release {
    into.releases.has(release)
      == ((old into).releases.has(release) or is_release_of(release, described, outcome))
  }

  match outcome.verdict {
    :withheld(_) => into.was_withheld = true
    :released(readings) => if described.cutoff(outcome.source.id) is some(rule) {
      // Most trays are released once, and room for more would take most of the memory.
      if into.releases.is_empty() { into.releases.reserve_exact(1) }
      into.releases.push(Release { readings, cutoff: rule.applied_to(readings) })
    }
  }
}
