// All the times that a 96-well tray was read, and what they show of each of its wells.
import ./cutoff { Cutoff }
import ./reading { Reading }
import ./shuffle { Grid }
import ./source { WellIndex }

// One copy of the tray, in one grid, that was released.
pub data Release { readings: Grid, cutoff: Cutoff }

// The releases are in the report's order.
pub data History { releases: List<Release> = [], was_withheld: Bool = false }

pub type Finding =
  | reactive(Reading, Cutoff)
  | nonreactive(Reading, Cutoff)
  | no_reading
  | withheld
  | not_read

// A well is one test, however often it was read. This has its first reactive reading, or else its
// first one.
pub fn History.finding(self, well: WellIndex) -> Finding {
  if @releases.is_empty() {
    return if @was_withheld { :withheld } else { :not_read }
  }

  var first: Finding = :no_reading
  for release in @releases {
    got = reading.from_lane(release.readings[well]) else continue
    if release.cutoff.is_reached_by(got) { return :reactive(got, release.cutoff) }
    if first is :no_reading { first = :nonreactive(got, release.cutoff) }
  }

  first
}
