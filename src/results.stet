// Prints a row for each sample. The rows are made in pieces on all cores, and written in order.
import cores
import io
import ./geometry { Format }
import ./history { Finding, History }
import ./names { Names }
import ./samples { Place }

const heading = "sample,result,wells\n"

// About how much is printed for a well.
const place_bytes = 50

// How many samples there are, and how many of those have no final result.
pub data Counts { total: Int = 0, unsettled: Int = 0 }

data Piece { text: Text = "", counts: Counts = Counts {} }

pub fn print(known: Names, histories: [History], places: [Place], piece_bytes: Size) -> Counts {
  proved require samples.are_sorted(places)

  io.write_stdout(heading)
  size = piece_bytes.ceil_div(place_bytes)
  cores.fold(
    List.filled_by(places.size.ceil_div(size), piece => piece * size),
    :in_order,
    Counts {},
    first => make(known, histories, places, first, min(first + size, places.size)),
    (edit counts, take piece) => {
      io.write_stdout(piece.text)
      counts.total += piece.counts.total
      counts.unsettled += piece.counts.unsettled
    },
  )
}

// Makes the rows of the samples whose first place is from `first` up to `end`.
fn make(known: Names, histories: [History], places: [Place], first: Size, end: Size) -> Piece {
  proved require samples.are_sorted(places)

  // A row is made from all of one sample's places, and no others.
  claim before Piece.add_row(_, _, given, own) {
    identical(given, histories) and any at in first..end {
      own == places.filter(place => place.sample == places.get(at)?.sample)
    }
  }

  var piece = Piece {}
  for at in first..end {
    if samples.starting_at(places, at) is some(own) { piece.add_row(known, histories, own) }
  }

  piece
}

// No cell needs quoting, since a tray's name has no comma or quote.
fn Piece.add_row(edit self, known: Names, histories: [History], own: [Place]) {
  claim own.first() is some(first)
    and (old @text + "{first.sample},{samples.result_by_rule(histories, own).name},").is_prefix_of(
      @text
    )
  claim @counts.unsettled
    == old @counts.unsettled + Int(samples.result_by_rule(histories, own) is :incomplete | :retest)

  samples.Judgment { decided, findings } = samples.judge(histories, own)
  @text.add("{own[0].sample},{decided.name},")
  for at, place in own {
    if at > 0 { @text.add("; ") }
    well = Format.wells96.well_at(place.well)
    @text.add("{known.shown(place.tray)}:{well.name()} {describe(findings[at])}")
  }

  @text.push('\n')
  @counts.total += 1
  @counts.unsettled += Int(not decided.is_final)
}

fn describe(finding: Finding) -> Text {
  match finding {
    :reactive(got, cutoff) => "{got.text()}>={cutoff.text_for(got)}"
    :undecided(got, cutoff) => "{got.text()}?{cutoff.text_for(got)}"
    :nonreactive(got, cutoff) => "{got.text()}<{cutoff.text_for(got)}"
    :no_reading => "no reading"
    :withheld => "withheld"
    :not_read => "not read"
  }
}
