import ./helpers
import ./source { empty_lane }

test "every rectangle is numbered along its rows, and has just those wells" {
  lowest = each(0, Int(u32.max_value()), Int.max_value() - 95)
  for first in 0..source_wells {
    for last in first..source_wells {
      area = Rectangle.between(first, last) else continue
      var page = Page.new(), poured = Source { id: 0 }
      page.add_range(area, lowest)
      page.pour(0, 1, edit poured)

      var count = 0
      for well, content in poured.contents {
        is_inside = first <= well <= last and first % 12 <= well % 12 <= last % 12
        expect content == if is_inside { lowest + count } else { empty_lane }
        expect area.wells().has(well) == is_inside
        count += Int(is_inside)
      }

      expect count == area.size()
    }
  }
}

test "listed samples leave the other wells as they were" {
  var page = Page.new(), samples = [empty_lane; source_wells], poured = Source { id: 0 }
  (low, high) = (helpers.number("-1"), helpers.number("2.50"))
  limits_at = page.add_limits(low, high)
  page.add_control(0, limits_at)
  page.add_range(Rectangle { first: 1, last: 2 }, 7)
  (samples[3], samples[5]) = (0, Int.max_value())
  page.add_listed(samples)
  page.pour(0, page.size(), edit poured)
  expect poured.contents[..6] == [control_lane, 7, 8, 0, empty_lane, Int.max_value()]
  expect poured.controls == [Control { well: 0, low, high }]
}
