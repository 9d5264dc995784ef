// Reads the plan and the batches from their files.
//
// A regular file is first read in pieces, on all cores. If anything goes wrong with that, or the
// file is a pipe, it's read whole and in its turn, so the mistake that's reported is the first one.
import cli
import cores
import io
import printf
import ./batch { Batch }
import ./lines { InvalidLine }
import ./plan { Draft, Plan }
import ./skim
import ./statements
import ./stretch { Stretch }

pub data BadInput { message: Text }

pub type PieceBytes = Size where it > 0

// The file has to be read whole, or with care.
data GaveUp {}

fn read_whole(file: cli.File) -> List<u8> {
  io.read(file.path()) catch e { fail BadInput { message: "{e.unquoted()}" } }
}

fn bad_line(file: cli.File, line: InvalidLine) -> BadInput {
  BadInput { message: "{file.text()}:{line.number}: {line.message}" }
}

// A pipe isn't even opened, since its writer would notice.
fn open_regular(path: Path) -> io.File {
  if io.stat(path)?.kind != :file { fail GaveUp {} }
  io.open(path)
}

// However it's read, a plan that stops in the middle of a line is refused.
pub fn read_plan(file: cli.File, piece_bytes: PieceBytes) -> Plan {
  claim never uses files except [files.read]
  claim every contents: List<u8> {
    if succeeds and io.holds(file.path().display(), contents) {
      lines.are_whole(contents) or any read_whole(_) returned bytes { lines.are_whole(bytes) }
    }
  }

  plan_in_pieces(file.path(), piece_bytes) catch _ {
    contents = read_whole(file)
    lines.check_ending(contents) catch e { fail bad_line(file, e) }
    plan_of_text(contents, piece_bytes) catch _ {
      statements.parse(lines.as_text(contents)) catch e { fail bad_line(file, e) }
    }
  }
}

// A piece is read with this much of the next, to find the end of its last line.
const overlap = 1024

// For a plan this large, huge pages save an eighth of the time, and cost about 15 MB.
const huge_plan_bytes = 32 << 20

fn plan_in_pieces(path: Path, piece_bytes: PieceBytes) -> Plan {
  file = open_regular(path)
  file.fail_if_changed(() => {
    size = file.size()
    if size <= piece_bytes { fail GaveUp {} }
    last_byte = file.read_exact(size - 1, 1) else fail GaveUp {}
    if last_byte[0] != '\n' { fail GaveUp {} }
    if size >= huge_plan_bytes { cores.use_huge_pages() }
    join_stretches(size, piece_bytes, start => {
      from = max(start - 1, 0)
      end = min(start + piece_bytes + overlap, size)
      text = file.read_exact(from, end - from) else fail GaveUp {}
      stretch_at(text, start - from, piece_bytes, end == size)
    })
  })
}

fn plan_of_text(text: [u8], piece_bytes: PieceBytes) -> Plan {
  join_stretches(text.size, piece_bytes, start => stretch_at(text, start, piece_bytes, true))
}

// Reads the lines that begin in a piece of the text. `has_end` says that the file ends with it.
fn stretch_at(text: [u8], start: Size, piece_bytes: PieceBytes, has_end: Bool) -> Stretch {
  last_byte = start + piece_bytes - 1
  var first: Size = 0
  if start > 0 {
    first = lines.next_start(text.first_items(last_byte), start - 1) else return Stretch.empty()
  }

  end = lines.next_start(text, last_byte)
  if end is none and not has_end { fail GaveUp {} }
  own = text[first..(end else text.size)]
  skim.parse(if start == 0 { lines.without_marks(own) } else { own }) else fail GaveUp {}
}

// Few plans describe a tray in less than this.
const bytes_per_tray = 100

inline fn join_stretches(
  size: Size,
  piece_bytes: PieceBytes,
  read: concurrent fn(Size) -> Stretch fails GaveUp | io.Error,
) -> Plan {
  claim if succeeds { Stretch.add_to never returned false }

  var empty = Draft.new()
  empty.reserve(size / bytes_per_tray)
  starts = List.filled_by(size.ceil_div(piece_bytes), piece => piece * piece_bytes)
  cores
    .fold(
      starts,
      :in_order,
      empty,
      start => read(start),
      (edit draft, take next) => {
        if not next.add_to(edit draft) { fail GaveUp {} }
      },
    )
    .finish()
}

pub fn read_batches(described: Plan, paths: [cli.File], piece_bytes: PieceBytes) -> List<Batch> {
  attempts = cores.map(paths, file => {
    some(batch_in_pieces(described, file.path(), shown_name(file), piece_bytes)) catch _ { none }
  })

  var batches = List<Batch>()
  for index, attempt in take attempts {
    batches.push(take attempt else whole_batch(described, paths[index]))
  }

  batches
}

fn shown_name(file: cli.File) -> Text { printf.replace_control_chars(file.text()) }

fn whole_batch(described: Plan, file: cli.File) -> Batch {
  claim if succeeds {
    any read_whole(_) returned bytes { is_batch_of(result, described, bytes) }
  }

  contents = read_whole(file)
  batch.parse(described, shown_name(file), lines.as_text(contents)) catch e {
    fail bad_line(file, e)
  }
}

spec fn is_batch_of(parsed: Batch, described: Plan, contents: [u8]) -> Bool {
  parsed.says(described, lines.lines_of(lines.unmarked(contents)))
}

fn batch_in_pieces(described: Plan, path: Path, name: Str, piece_bytes: PieceBytes) -> Batch {
  file = open_regular(path)
  file.fail_if_changed(() => read_pieces(described, file, name, piece_bytes))
}

// No line is lost, repeated or cut in two between the pieces.
fn read_pieces(described: Plan, file: io.File, name: Str, piece_bytes: PieceBytes) -> Batch {
  claim never uses files except [files.read]
  claim every contents: List<u8> {
    if succeeds and io.holds(file.name, contents) { is_batch_of(result, described, contents) }
  }

  var reader = batch.Reader.new(described, name, file.size()), at: Size = 0
  var buffer = List.filled(min(piece_bytes, file.size() + 1), u8(0))
  loop {
    invariant identical(reader.described, described) and buffer.size > 0
    invariant every contents: List<u8> {
      if io.holds(file.name, contents) { lines.are_first_lines(reader.seen, contents, at) }
    }

    size = file.read_at(at, edit buffer)
    if size == 0 { return reader.finish() }
    end = (buffer[..size].find_last('\n') else fail GaveUp {}) + 1
    spec before = reader.seen
    reader.add(buffer[..end])
    prove every contents: List<u8> {
      if io.holds(file.name, contents) { lines.are_first_lines(reader.seen, contents, at + end) }
    } by {
      prove contents[at..at + end] == buffer[..end]
      lines.one_more_piece(before, contents, at, at + end)
    }

    at += end
  }
}
