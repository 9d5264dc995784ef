// Reads the plan and the batches from their files.
import cli
import io
import ./batch { Batch }
import ./lines { InvalidLine }
import ./plan { Draft, Plan }
import ./statements
import ./stretch

pub data BadInput { message: Text }

fn read_text(file: cli.File) -> Text {
  io.read_text(file.path()) catch e { fail BadInput { message: "{e.unquoted()}" } }
}

fn bad_line(file: cli.File, line: InvalidLine) -> BadInput {
  BadInput { message: "{file.text()}:{line.number}: {line.message}" }
}

pub fn read_plan(file: cli.File) -> Plan {
  text = read_text(file)
  valid_plan(text) else (statements.parse(text) catch e { fail bad_line(file, e) })
}

fn valid_plan(text: [u8]) -> Plan? {
  var draft = Draft.new(), rest = lines.without_marks(text)
  while not rest.is_empty() {
    end = lines.next_start(rest, piece_bytes) else rest.size
    if not (try stretch.parse(rest[..end])).add_to(edit draft) { return none }
    rest = rest[end..]
  }

  draft.finish()
}

const piece_bytes = 256 * 1024

pub fn read_batch(described: Plan, file: cli.File) -> Batch {
  text = read_text(file)
  batch.parse(described, text) catch e { fail bad_line(file, e) }
}
