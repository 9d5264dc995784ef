// Helpers that the tests of several modules share.
import ./reading { Number, Reading }

pub fn number(text: Str) -> Number {
  reading.parse_number(text) else panic("the test gives a number")
}

pub fn reading_of(cell: Str) -> Reading {
  reading.parse(cell) else panic("the test gives a reading")
}

// Writes a tray's cells as the instrument would.
pub fn grid_text(name: Str, columns: Size, cells: [Text]) -> Text {
  row_names = "A B C D E F G H I J K L M N O P Q R S T U V W X Y Z AA AB AC AD AE AF".words().list()
  var text = "{name},{List.filled_by(columns, column => "{column + 1}").join(",")}\n"
  for row in 0..cells.size / columns {
    text.add("{row_names[row]},{cells[row * columns..][..columns].join(",")}\n")
  }

  text
}

// A model of the bench, which shares no code with the program. A tray is a list of its wells, row
// by row, so reversing the list turns it backward.

// Where a well such as B7 is in that list.
pub fn position(well: Str, columns: Int) -> Int {
  (row, digits) = if well[1].is_letter() {
    (26 + Int(well[1] - 'A'), well[2..])
  } else {
    (Int(well[0] - 'A'), well[1..])
  }

  row * columns + (digits.to_int() else panic("a well ends in a number")) - 1
}

// Pipettes four trays into the quadrants A1, A2, B1 and B2. An empty list leaves one unused.
pub fn combined(columns: Size, parts: [List<Text>]) -> List<Text> {
  var wells: List<Text> = List.filled(columns * columns * 8 / 3, "")
  for quadrant, part in parts {
    for index, cell in part {
      row = index / columns * 2 + quadrant / 2
      column = index % columns * 2 + quadrant % 2
      wells[row * columns * 2 + column] = cell
    }
  }

  wells
}

// Describes the usual tray, which has a positive control in A1 and a negative one in H12. Its
// samples are pairs such as B1=77 or A2:A3=8:9.
pub fn plan_of(name: Str, pairs: Str = "", cutoff: Str = "") -> Text {
  var text = "tray {name} 96\ncontrol {name} A1 1.500 2.500\ncontrol {name} H12 0.000 0.200\n"
  if cutoff != "" { text.add("cutoff {name} {cutoff}\n") }
  for pair in pairs.words() {
    text.add("{if pair.has(':') { "samples" } else { "sample" }} {name} {pair.replace("=", " ")}\n")
  }

  text
}

// What the usual tray reads, from pairs such as A2=0.5. Its controls pass, unless they're given.
pub fn cells_of(pairs: Str, others: Str = "") -> List<Text> {
  var cells: List<Text> = List.filled(96, others)
  for pair in "A1=2.000 H12=0.050 {pairs}".words() {
    (well, some(cell)) = pair.cut('=') else panic("the test gives pairs")
    cells[position(well, 12)] = cell
  }

  cells
}

pub fn grid_of(name: Str, pairs: Str) -> Text { grid_text(name, 12, cells_of(pairs)) }

// Describes tray Pn, with a positive control in A1, a negative one in H12, and samples between.
pub fn source_plan(n: Int) -> Text {
  """
    tray P{n} 96
    control P{n} A1 1.5 2.5
    samples P{n} A2:A12 {n}01:{n}11
    samples P{n} B1:G12 {n}12:{n}83
    samples P{n} H1:H11 {n}84:{n}94
    control P{n} H12 0 0.2

    """
}

// What tray Pn reads. A sample reads as its own number and a half, so a mix-up shows.
pub fn source_cells(n: Int) -> List<Text> {
  List.filled_by(96, i => if i == 0 { "2.0" } else if i == 95 { "0.1" } else { "{n * 100 + i}.5" })
}

// Describes a tray that receives these trays in order. An empty name leaves a quadrant unused.
pub fn combined_plan(name: Str, wells: Int, parts: [Text]) -> Text {
  var text = "tray {name} {wells}\n"
  for quadrant, part in parts {
    if part != "" {
      text.add("transfer {part} into {name} at {["A1", "A2", "B1", "B2"][quadrant]}\n")
    }
  }

  text
}

// Tray Q, with P at B1, and samples in P's A2 and A3.
pub fn nested_plan() -> Text {
  plan_of("P", "A2:A3=1001:1002") + combined_plan("Q", 384, ["", "", "P"])
}

// Its grid, in which every other well of P has a reading too.
pub fn nested_grid(pairs: Str) -> Text {
  grid_text("Q", 24, combined(12, [[], [], cells_of(pairs, others: "0.9")]))
}
