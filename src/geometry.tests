test "every well's name reads back as that well" {
  for format in Format.all {
    for index in 0..format.wells() {
      well = format.well_at(index)
      expect format.parse_well(well.name()) == well and format.index(well) == index
    }
  }
}

expect Format.all.map(format => format.well_at(format.wells() - 1).name()) == ["H12", "P24", "AF48"]
expect Format.wells96.parse_well("B07") == Well { row: 1, column: 6 }

test "a name that isn't one of the tray's wells is refused" {
  name =
    each("", "A", "7", "A0", "A13", "I1", "AA1", "a1", "A1x", "A-1", "é1", "A99999999999999999999")
  expect Format.wells96.parse_well(name) is none
}

test "two transfers compose into one pattern" {
  once = Format.wells96.pattern(0).then(:a2)
  twice = once.then(:b1)
  b3 = Well { row: 1, column: 2 }
  expect once.place(b3).name() == "C6"
  expect twice.place(b3).name() == "F11"
  expect Format.wells1536.pattern(twice.slot()) == twice
}

test "turning a tray moves the trays in it to the opposite quadrants" {
  own = Format.wells96.pattern(0)
  pattern = own.then(:a2).then(:b2)
  expect pattern.turned(4) == pattern
  expect pattern.turned(2) == own.then(:b1).then(:b2)
  expect pattern.turned(1) == own.then(:b1).then(:a1)
  expect pattern.turned(2).tray_number(2) == pattern.tray_number(2)
  expect pattern.turned(1).tray_number(2) != pattern.tray_number(2)
}
