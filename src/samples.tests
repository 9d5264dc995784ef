import ./cutoff { Cutoff }
import ./helpers { reading_of }
import ./statements

test "a sample's wells come together, by the tray lines and then along the rows" {
  sorted = places(statements.parse("""
    tray Z 96
    tray Q 384
    tray B 96
    sample B A1 10
    sample Z B1 10
    samples Z A11:A12 9:10
    control Z A1 0 1
    sample B H12 0
    transfer B into Q at A1
    transfer B into Q at A2
    """))
  expect sorted.map(place => "{place.sample} {place.tray} {place.well}")
    == ["0 2 95", "9 0 10", "10 0 11", "10 0 12", "10 2 0"]
  expect List.filled_by(5, at => starting_at(sorted, at)?.size else 0) == [1, 1, 3, 0, 0]
}

// Each character is a well, which is reactive, nonreactive, undecided or has no released reading.
fn result_for(wells: Str) -> SampleResult {
  zero = Cutoff { total: 0, count: 1 }
  lacking: Finding = each(:no_reading, :withheld, :not_read)
  result_of(wells.bytes.map(well => match well {
    '+' => Finding.reactive(reading_of("1"), zero)
    '-' => Finding.nonreactive(reading_of("-1"), zero)
    '~' => Finding.undecided(reading_of("<1"), zero)
    else => lacking
  }))
}

expect result_for(each("++", "+?+", "-+-+-")) == :reactive
expect result_for(each("?", "+?", "-?", "+--?")) == :incomplete
expect result_for(each("+", "-+")) == :retest
expect result_for(each("-", "--", "+--", "--+-")) == :nonreactive

// An undecided well leaves a sample incomplete, unless it makes no difference.
expect result_for(each("~", "~-", "~+", "~~", "~+--", "~~--", "~--?")) == :incomplete
expect result_for("+~+") == :reactive
expect result_for("-~-") == :nonreactive
