// Prints the report. Its pieces are made on all cores, and written in order.
import cores
import io
import net { ThisCore }
import ./batch { Batch, Loader, Scan }
import ./display
import ./export
import ./geometry { source_wells }
import ./names { Names }
import ./output { Output }
import ./plan { Plan }
import ./reading { missing_lane }
import ./review { Outcome }
import ./spelling { Spelling }

// `tray_bytes` is about how much is printed for a 96-well tray.
pub table Style | tray_bytes: Size {
  grids         | 2200
  csv           | 7000
}

// How many 96-well trays were reported, how many of those were withheld, and how many sample wells
// in the rest have no reading.
pub data Counts { total: Int = 0, withheld: Int = 0, missing: Int = 0 }

fn Counts.add(edit self, more: Counts) {
  @total += more.total
  @withheld += more.withheld
  @missing += more.missing
}

// Some of one batch's scans.
data Piece { batch: Size, first: Size, end: Size, expected_bytes: Size }

spec fn Piece.has(self, batch_index: Int, index: Int) -> Bool {
  @batch == batch_index and @first <= index < @end
}

// What a piece is made with.
data Workspace { loader: Loader, spelled: Spelling, out: Output }

data Made { space: Workspace, core: Int, counts: Counts }

// Once its piece is printed, a workspace goes back to the core that used it, whose cache has it.
// A core that has none takes another's, or a slow reader would leave every core with many.
type Spares { by_core: List<List<Workspace>> }

locked port Workspaces = Spares { lend, give_back }

fn Spares.lend(edit self, core: Int) -> Workspace {
  for step in 0..@by_core.size {
    if @by_core[(core + step) % @by_core.size].pop() is some(spare) { return spare }
  }

  Workspace { loader: Loader.new(), spelled: Spelling.new(), out: Output.new() }
}

fn Spares.give_back(edit self, core: Int, take space: Workspace) { @by_core[core].push(space) }

pub fn print(described: Plan, batches: [Batch], style: Style, piece_bytes: Size) -> Counts {
  if style is :csv { io.write_stdout(export.heading) }
  with Workspaces = Spares { by_core: List.filled(cores.count(), []) } {
    cores.fold(
      divide(batches, style, piece_bytes),
      :in_order,
      Counts {},
      piece => {
        core = ThisCore.me()
        var space = Workspaces.lend(core)
        counts = make(described, batches[piece.batch], style, piece, edit space)
        Made { space, core, counts }
      },
      (edit counts, take made) => {
        io.write_stdout(made.space.out.written())
        counts.add(made.counts)
        Workspaces.give_back(made.core, take made.space)
      },
    )
  }
}

fn divide(batches: [Batch], style: Style, piece_bytes: Size) -> List<Piece> {
  // Each scan is in just one piece.
  claim every index, parsed in batches {
    every at in 0..parsed.scans.size { result.count(piece => piece.has(index, at)) == 1 }
  }

  var pieces = List<Piece>()
  for index, parsed in batches {
    var first: Size = 0, expected_bytes: Size = 0
    for at, stored in parsed.scans {
      invariant first <= at and (at < parsed.scans.size or first == at)
      invariant every other, scanned in batches {
        every each in 0..scanned.scans.size {
          pieces.count(piece => piece.has(other, each))
            == Int(other < index or (other == index and each < first))
        }
      }

      expected_bytes += stored.format.slots() * style.tray_bytes
      if expected_bytes >= piece_bytes or at + 1 == parsed.scans.size {
        pieces.push(Piece { batch: index, first, end: at + 1, expected_bytes })
        (first, expected_bytes) = (at + 1, 0)
      }
    }
  }

  pieces
}

fn make(
  described: Plan,
  parsed: Batch,
  style: Style,
  piece: Piece,
  edit space: Workspace,
) -> Counts {
  // Each scan is printed once, in order, as it was loaded from this plan and this batch.
  claim before add_scan(known, _, scan, _, _, _, _) {
    identical(known, described.names)
      and scan.is_loaded(described, parsed, piece.first + add_scan.calls.size)
  }

  claim add_scan.calls.size == piece.end - piece.first

  space.out.restart(piece.expected_bytes)
  var counts = Counts {}
  csv_origin = export.Origin.new(parsed.file_name)
  for stored in parsed.scans[piece.first..piece.end] { described.prefetch(stored.tray) }
  for index in piece.first..piece.end {
    scan = space.loader.load(described, parsed, index)
    found =
      add_scan(described.names, parsed, scan, style, csv_origin, edit space.spelled, edit space.out)
    counts.add(found)
  }

  counts
}

inline fn add_scan(
  known: Names,
  parsed: Batch,
  scan: Scan,
  style: Style,
  csv_origin: export.Origin,
  edit spelled: Spelling,
  edit out: Output,
) -> Counts {
  spec found = review.outcomes(scan)
  claim result.total == found.size
    and result.withheld == found.count(outcome => outcome.verdict is :withheld(_))
  claim result.missing == found.sum(outcome => wells_with_no_reading(outcome))
  claim out.written()
    == (old out).written() + match style {
      :grids => display.grids_text(known, scan.tray, "{parsed.file_name}:{scan.line_number}", found)
      :csv => export.rows_text(known, scan, csv_origin, found)
    }

  outcomes = review.outcomes(scan)
  match style {
    :grids => {
      origin = parsed.origin(scan.line_number)
      display.grids(known, scan.tray, origin, outcomes, edit spelled, edit out)
    }
    :csv => export.rows(known, scan, csv_origin, outcomes, edit spelled, edit out)
  }

  Counts {
    total: outcomes.size,
    withheld: outcomes.count(outcome => outcome.verdict is :withheld(_)),
    missing: outcomes.sum(outcome => count_missing(outcome)),
  }
}

spec fn wells_with_no_reading(outcome: Outcome) -> Int {
  :released(readings) = outcome.verdict else return 0
  range_list(0, source_wells)
    .count(well => outcome.source.contents[well] >= 0 and readings[well] == missing_lane)
}

simd fn count_missing(outcome: Outcome) -> Int {
  claim result == wells_with_no_reading(outcome)

  :released(readings) = outcome.verdict else return 0
  var count = 0
  for well, content in outcome.source.contents {
    count += Int((content >= 0) & (readings[well] == missing_lane))
  }

  count
}
