// The sizes of trays, the names of wells, and the patterns in which trays interleave.

pub const source_rows = 8
pub const source_columns = 12
pub const source_wells = source_rows * source_columns

// How many times as many rows, and columns, a tray has as a 96-well one.
pub type Scale = Int where it == 1 or it == 2 or it == 4

pub table Format | scale: Scale {
  wells96        | 1
  wells384       | 2
  wells1536      | 4
}

pub fn Format.rows(self) -> Size { source_rows * @scale }

pub fn Format.columns(self) -> Size { source_columns * @scale }

pub fn Format.wells(self) -> Size { source_wells * @slots() }

// How many 96-well trays fit in a tray of this format. Each one's place is called a slot.
pub fn Format.slots(self) -> Size { @scale * @scale }

// Both numbers count from 0, so A1 is row 0 and column 0.
pub data Well { row: Row, column: Column }
pub type Row = Int where 0 <= it < 32
pub type Column = Int where 0 <= it < 48

pub fn Format.has(self, well: Well) -> Bool { well.row < @rows() and well.column < @columns() }

// A tray's wells are stored row by row. Returns this well's position in that order.
pub fn Format.index(self, well: Well) -> Size { well.row * @columns() + well.column }

pub fn Format.well_at(self, index: Size) -> Well {
  require index < @wells()

  Well { row: index / @columns(), column: index % @columns() }
}

// Rows are named A to Z, and then AA to AF.
pub fn row_name(row: Row) -> Text {
  claim result.bytes == row_label(row)

  letter = Char(u8('A' + row % 26))
  if row < 26 { "{letter}" } else { "A{letter}" }
}

pub spec fn row_label(row: Int) -> [u8] {
  if 0 <= row < 26 {
    [u8('A' + row)]
  } else if 26 <= row < 32 {
    ['A', u8('A' + row - 26)]
  } else {
    []
  }
}

pub fn Well.name(self) -> Text {
  claim result.bytes == well_label(@row, @column)

  "{row_name(@row)}{@column + 1}"
}

pub spec fn well_label(row: Int, column: Int) -> [u8] {
  row_label(row) + signed_decimal(column + 1)
}

// Reads a name such as B7 or B07. Returns none unless this format has that well.
pub fn Format.parse_well(self, name: Str) -> Well? {
  digits_at = try name.bytes.find_where(byte => byte.is_digit())
  number = try name.bytes[digits_at..].parse_digits(10)
  if not 1 <= number <= @columns() { return none }
  for row in 0..@rows() {
    if name.bytes[..digits_at] == row_name(row).bytes {
      return Well { row, column: Int(number) - 1 }
    }
  }

  none
}

// A transfer fills every second row and column of the larger tray. It's named for the well that
// receives the smaller tray's A1.
pub table Quadrant | label: Str | row: Size | column: Size {
  a1               | "A1"       | 0         | 0
  a2               | "A2"       | 0         | 1
  b1               | "B1"       | 1         | 0
  b2               | "B2"       | 1         | 1
}

// The quadrant that a well is in, for claims.
pub spec fn quadrant_of(row: Int, column: Int) -> Quadrant {
  if row % 2 == 0 {
    if column % 2 == 0 { :a1 } else { :a2 }
  } else if column % 2 == 0 {
    :b1
  } else {
    :b2
  }
}

// Where a 96-well tray lies after any number of transfers: its A1 is at `row` and `column`, and
// its wells are `stride` apart.
pub data Pattern { stride: Scale, row: Size, column: Size } where row < stride, column < stride

pub fn Format.pattern(self, slot: Size) -> Pattern {
  require slot < @slots()

  Pattern { stride: @scale, row: slot / @scale, column: slot % @scale }
}

pub fn Pattern.slot(self) -> Size { @row * @stride + @column }

// Returns the well that receives this well of the 96-well tray.
pub fn Pattern.place(self, well: Well) -> Well {
  require Format.wells96.has(well)

  Well { row: well.row * @stride + @row, column: well.column * @stride + @column }
}

// The opposite of `place`, for claims: the slot that a well of a large tray belongs to, and its
// index in that slot's 96-well tray.
pub spec fn slot_of(scale: Scale, row: Int, column: Int) -> Int {
  row % scale * scale + column % scale
}

pub spec fn source_index(scale: Scale, row: Int, column: Int) -> Int {
  row / scale * source_columns + column / scale
}

// Composes this pattern with one more transfer.
pub fn Pattern.then(self, quadrant: Quadrant) -> Pattern {
  require @stride < 4

  Pattern {
    stride: @stride * 2,
    row: @row * 2 + quadrant.row,
    column: @column * 2 + quadrant.column,
  }
}

// A 96-well tray passes through up to three trays on its way to the instrument, counting itself.
// Each is known by its spacing, which is how far apart its wells end up: 1 for the tray that's
// read, and the pattern's stride for the 96-well tray.
pub const spacings: [Scale; 3] = [1, 2, 4]

// Numbers the trays of this spacing, and returns the one that the pattern passed through.
pub fn Pattern.tray_number(self, spacing: Scale) -> Size {
  (@row & (spacing - 1)) * spacing + (@column & (spacing - 1))
}

// Returns where the 96-well tray would lie if its tray of this spacing had been loaded backward,
// which is half a turn. Its wells would then be in reverse order too.
pub fn Pattern.turned(self, spacing: Scale) -> Pattern {
  require spacing <= @stride

  Pattern {
    stride: @stride,
    row: @stride - spacing - @row + (@row & (spacing - 1)) * 2,
    column: @stride - spacing - @column + (@column & (spacing - 1)) * 2,
  }
}
