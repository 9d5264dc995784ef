// What a stretch of the plan puts into 96-well trays, in far less room than their wells would take.
import ./geometry { source_columns, source_wells }
import ./packing
import ./reading { Reading }
import ./shuffle { Grid }
import ./source { Control, SampleNumber, Source, WellIndex, control_lane }
import ./wells { Rectangle }

// Each `at` is a position in the page's words.
type Entry =
  | control(well: u8, limits_at: u32)
  | range(first: u8, last: u8, lowest: u32)
  | long_range(first: u8, last: u8, lowest_at: u32)
  | listed(at: u32, ProofOnly<Grid>)  // a packed grid, whose other wells are empty

pub type Page { entries: List<Entry> = [], words: List<u64> = [] }
  claim every entry in @entries { is_stored(entry, @words) }

spec fn is_stored(entry: Entry, words: [u64]) -> Bool {
  if entry is :listed(at, samples) { packing.is_packed(words, at, samples) }
}

proof fn stay_stored(entries: [Entry], words: [u64], longer: [u64]) {
  require words.is_prefix_of(longer), every entry in entries { is_stored(entry, words) }
  claim every entry in entries { is_stored(entry, longer) } by {
    if entry is :listed(at, samples) { packing.stays_packed(words, longer, at, samples) }
  }
}

pub fn Page.new() -> Page { Page {} }

pub fn Page.reserve(edit self, entries: Size, words: Size) {
  @entries.reserve_exact(entries)
  @words.reserve_exact(words)
}

pub fn Page.shrink_to_fit(edit self) {
  @entries.shrink_to_fit()
  @words.shrink_to_fit()
}

// How many entries it has.
pub fn Page.size(self) -> u32 { u32(@entries.size) }

// Returns where the limits are, so that many controls can share them.
pub fn Page.add_limits(edit self, low: Reading, high: Reading) -> u32 {
  @words.push(u64(low.lane()))
  @words.push(u64(high.lane()))
  proof stay_stored(@entries, old @words, @words)
  u32(@words.size - 2)
}

pub inline fn Page.add_control(edit self, well: WellIndex, limits_at: u32) {
  @entries.push(:control(u8(well), limits_at))
}

// Numbers a rectangle of wells along its rows.
pub inline fn Page.add_range(edit self, area: Rectangle, lowest: SampleNumber) {
  if u32.of(lowest) is some(short) {
    @entries.push(:range(u8(area.first), u8(area.last), short))
  } else {
    @entries.push(:long_range(u8(area.first), u8(area.last), u32(@words.size)))
    @words.push(u64(lowest))
    proof stay_stored(@entries, old @words, @words)
  }
}

pub fn Page.add_listed(edit self, samples: Grid) {
  @entries.push(:listed(u32(@words.size), proof_only(samples)))
  packing.pack(samples, edit @words)
  proof stay_stored(old @entries, old @words, @words)
}

pub fn Page.prefetch(self, start: u32, end: u32) {
  @entries.prefetch(start)
  @entries.prefetch(Int(end) - 1)
  @words.prefetch(0)
}

// Carries out some of the entries. The plan has already checked that their wells are empty.
pub simd fn Page.pour(self, start: u32, end: u32, edit into: Source) {
  for entry in @entries[start..end] {
    match entry {
      :control(well, at) => {
        into.contents[well] = control_lane
        into.controls.push(Control { well, low: @limit(at), high: @limit(at + 1) })
      }
      :range(first, last, lowest) => number(Rectangle { first, last }, lowest, edit into.contents)
      :long_range(first, last, at) => {
        number(Rectangle { first, last }, Int(@words[at]), edit into.contents)
      }
      :listed(at, packed) => {
        var samples = [0; source_wells]
        packing.unpack(@words, at, proof_only(packed), edit samples)
        for well, edit content in into.contents {
          content = if samples[well] >= 0 { samples[well] } else { content }
        }
      }
    }
  }
}

fn Page.limit(self, at: u32) -> Reading {
  reading.from_lane(Int(@words[at])) else panic("a limit is a reading")
}

inline fn number(area: Rectangle, lowest: SampleNumber, edit contents: Grid) {
  require lowest <= Int.max_value() - (area.size() - 1)

  // Whole rows follow each other, so they're one run.
  (runs, size) = if area.width() == source_columns {
    (1, area.size())
  } else {
    (area.height(), area.width())
  }

  for run in 0..runs {
    for i, edit content in contents[area.first + run * source_columns..][..size] {
      content = lowest + (run * size + i)
    }
  }
}
