// All the times that a 96-well tray was read, and what they show of each of its wells.
import ./cutoff { Cutoff }
import ./numerals { is_reading }
import ./reading { Reading }
import ./shuffle { Grid }
import ./source { WellIndex }

// One copy of the tray, in one grid, that was released.
pub data Release { readings: Grid, cutoff: Cutoff }

// The releases are in the report's order.
pub data History { releases: List<Release> = [], was_withheld: Bool = false }

pub type Finding =
  | reactive(Reading, Cutoff)
  | undecided(Reading, Cutoff)  // It's off the scale, and may be on either side of the cutoff.
  | nonreactive(Reading, Cutoff)
  | no_reading
  | withheld
  | not_read

spec fn Release.is_reactive(self, well: WellIndex) -> Bool {
  is_reading(@readings[well]) and @cutoff.is_at_most(@readings[well])
}

spec fn Release.may_be_reactive(self, well: WellIndex) -> Bool {
  is_reading(@readings[well]) and not @cutoff.exceeds(@readings[well])
}

pub spec fn History.has_reading(self, well: WellIndex) -> Bool {
  any release in @releases { is_reading(release.readings[well]) }
}

pub spec fn History.is_reactive(self, well: WellIndex) -> Bool {
  any release in @releases { release.is_reactive(well) }
}

pub spec fn History.may_be_reactive(self, well: WellIndex) -> Bool {
  any release in @releases { release.may_be_reactive(well) }
}

spec fn is_from(release: Release?, well: WellIndex, got: Reading, cutoff: Cutoff) -> Bool {
  release is some(found) and found.readings[well] == got.lane() and found.cutoff == cutoff
}

// A well is one test, however often it was read. This has its first reactive reading, or else its
// first undecided one, or else its first.
pub fn History.finding(self, well: WellIndex) -> Finding {
  claim match result {
    :reactive(got, cutoff) =>
      is_from(@releases.first_where(release => release.is_reactive(well)), well, got, cutoff)
    :undecided(got, cutoff) => not @is_reactive(well)
      and is_from(
        @releases.first_where(release => release.may_be_reactive(well)),
        well,
        got,
        cutoff,
      )
    :nonreactive(got, cutoff) => not @may_be_reactive(well)
      and is_from(
        @releases.first_where(release => is_reading(release.readings[well])),
        well,
        got,
        cutoff,
      )
    :no_reading => @releases.size > 0 and not @has_reading(well)
    :withheld => @releases.size == 0 and @was_withheld
    :not_read => @releases.size == 0 and not @was_withheld
  }

  if @releases.is_empty() {
    return if @was_withheld { :withheld } else { :not_read }
  }

  var first: Finding = :no_reading
  for done, release in @releases {
    spec so_far = @releases[..done]

    invariant every earlier in so_far { not earlier.is_reactive(well) }
    invariant match first {
      :undecided(got, cutoff) =>
        is_from(so_far.first_where(earlier => earlier.may_be_reactive(well)), well, got, cutoff)
      :nonreactive(got, cutoff) => (every earlier in so_far { not earlier.may_be_reactive(well) })
        and is_from(
          so_far.first_where(earlier => is_reading(earlier.readings[well])),
          well,
          got,
          cutoff,
        )
      :no_reading => every earlier in so_far { not is_reading(earlier.readings[well]) }
      else => false
    }

    got = reading.from_lane(release.readings[well]) else continue
    if release.cutoff.is_reached_by(got) { return :reactive(got, release.cutoff) }
    if release.cutoff.is_missed_by(got) {
      if first is :no_reading { first = :nonreactive(got, release.cutoff) }
    } else if first is not :undecided(_, _) {
      first = :undecided(got, release.cutoff)
    }
  }

  first
}
