// Helpers that the tests of several modules share.
import ./reading { Reading }

pub fn number(text: Str) -> Reading { reading.parse(text) else panic("the test gives a number") }

// Writes a tray's cells as the instrument would.
pub fn grid_text(name: Str, columns: Size, cells: [Text]) -> Text {
  row_names = "A B C D E F G H I J K L M N O P Q R S T U V W X Y Z AA AB AC AD AE AF".words().list()
  var text = "{name},{List.filled_by(columns, column => "{column + 1}").join(",")}\n"
  for row in 0..cells.size / columns {
    text.add("{row_names[row]},{cells[row * columns..][..columns].join(",")}\n")
  }

  text
}
