// What a stretch of the plan puts into 96-well trays, in far less room than their wells would take.
import ./geometry { source_columns, source_wells }
import ./holding { Holding, are_apart, total }
import ./packing
import ./reading { Number }
import ./shuffle { Grid }
import ./source { Control, SampleNumber, Source, WellIndex, control_lane }
import ./wells { Rectangle, WellSet }

// Each `at` is a position in the page's words.
type Entry =
  | control(well: u8, limits_at: u32)
  | range(first: u8, last: u8, lowest: u32)
  | long_range(first: u8, last: u8, lowest_at: u32)
  | listed(at: u32, ProofOnly<Grid>)  // a packed grid, whose other wells are empty

pub type Page {
  entries: List<Entry> = [],
  words: List<u64> = [],
  // What each entry puts in a tray.
  pub readonly added: ProofOnly<List<Holding>> = proof_only([]),
}
  claim are_stored(@entries, @words, @added)
  // So limits that many controls share stay as they were.
  claim every pub method { (old @words).is_prefix_of(@words) }

spec fn are_stored(entries: [Entry], words: [u64], added: [Holding]) -> Bool {
  added.size == entries.size
    and every index, entry in entries { is_stored(entry, words, added[index]) }
}

spec fn is_stored(entry: Entry, words: [u64], added: Holding) -> Bool {
  opaque
  match entry {
    :control(well, at) =>
      control_in(words, well, at) is some(control) and added == Holding.of_control(control)
    :range(first, last, lowest) => is_range(first, last, lowest, added)
    :long_range(first, last, at) => at < words.size and is_range(first, last, words[at], added)
    :listed(at, samples) =>
      packing.is_packed(words, at, samples) and added == Holding.of_listed(samples)
  }
}

spec fn is_range(first: Int, last: Int, lowest: Int, added: Holding) -> Bool {
  0 <= first <= last < source_wells
    and first % source_columns <= last % source_columns
    and added == Holding.of_range(Rectangle { first, last }, lowest)
}

spec fn limit_in(words: [u64], at: Int) -> Number? {
  word = try words.get(at)
  if word <= Int.max_value() { reading.number_in(Int(word)) } else { none }
}

spec fn control_in(words: [u64], well: Int, at: Int) -> Control? {
  if not 0 <= well < source_wells { return none }
  Control { well, low: try limit_in(words, at), high: try limit_in(words, at + 1) }
}

// The control that this well would be, with the limits that are at this position.
pub spec fn Page.control(self, well: Int, limits_at: Int) -> Control? {
  control_in(@words, well, limits_at)
}

proof fn stay_stored(entries: [Entry], words: [u64], longer: [u64], added: [Holding]) {
  require words.is_prefix_of(longer), are_stored(entries, words, added)
  claim are_stored(entries, longer, added)
}

// A run of a page's entries that are all for one tray, with the wells that they fill.
pub data Group { start: u32, end: u32, wells: WellSet, held: ProofOnly<Holding> }

// Whether that's so of a page that has these entries, and no two of them fill the same well.
pub spec fn Group.is_in(self, added: [Holding]) -> Bool {
  opaque
  @start < @end <= added.size
    and are_apart(added[@start..@end])
    and @held == total(added[@start..@end])
    and @held.fills_just(@wells)
}

pub proof fn Group.stays_in(self, added: [Holding], longer: [Holding]) {
  require @is_in(added), added.is_prefix_of(longer)
  claim @is_in(longer)
}

pub fn Page.new() -> Page { Page {} }

pub fn Page.reserve(edit self, entries: Size, words: Size) {
  @entries.reserve_exact(entries)
  @words.reserve_exact(words)
}

pub fn Page.shrink_to_fit(edit self) {
  @entries.shrink_to_fit()
  @words.shrink_to_fit()
}

// How many entries it has.
pub fn Page.size(self) -> u32 {
  claim result == @added.size

  u32(@entries.size)
}

// Returns where the limits are, so that many controls can share them.
pub fn Page.add_limits(edit self, low: Number, high: Number) -> u32 {
  claim @added == old @added
  claim every well in 0..source_wells { @control(well, result) == Control { well, low, high } }

  @words.push(u64(low.lane()))
  @words.push(u64(high.lane()))
  u32(@words.size - 2)
}

pub inline fn Page.add_control(edit self, well: WellIndex, limits_at: u32) {
  claim (old self).control(well, limits_at) is some(control)
    and @added == old @added + [Holding.of_control(control)]

  control = Control { well, low: @limit(limits_at), high: @limit(limits_at + 1) }
  @entries.push(:control(u8(well), limits_at))
  @added = proof_only(@added + [Holding.of_control(control)])
}

// Numbers a rectangle of wells along its rows.
pub inline fn Page.add_range(edit self, area: Rectangle, lowest: SampleNumber) {
  claim @added == old @added + [Holding.of_range(area, lowest)]

  if u32.of(lowest) is some(short) {
    @entries.push(:range(u8(area.first), u8(area.last), short))
  } else {
    @entries.push(:long_range(u8(area.first), u8(area.last), u32(@words.size)))
    @words.push(u64(lowest))
    proof stay_stored(old @entries, old @words, @words, @added)
  }

  @added = proof_only(@added + [Holding.of_range(area, lowest)])
}

pub fn Page.add_listed(edit self, samples: Grid) {
  claim @added == old @added + [Holding.of_listed(samples)]

  @entries.push(:listed(u32(@words.size), proof_only(samples)))
  packing.pack(samples, edit @words)
  proof stay_stored(old @entries, old @words, @words, @added)
  @added = proof_only(@added + [Holding.of_listed(samples)])
}

pub fn Page.last_entry(self, wells: WellSet) -> Group {
  proved require @added.last() is some(last) and last.fills_just(wells)
  claim result.is_in(@added) and result.held == @added.last()

  spec last = @added[@added.size - 1]
  group = Group { start: @size() - 1, end: @size(), wells, held: proof_only(last) }
  group
}

pub fn Page.prefetch(self, start: u32, end: u32) {
  @entries.prefetch(start)
  @entries.prefetch(Int(end) - 1)
  @words.prefetch(0)
}

// The wells that some of the entries put controls in.
pub fn Page.control_wells(self, start: u32, end: u32) -> WellSet {
  proved require start <= end <= @added.size
  claim every well in 0..source_wells {
    result.includes(well) == total(@added[start..end]).has_control(well)
  }

  var found = WellSet {}
  for done, entry in @entries[start..end] {
    proof unfold is_stored(entry, @words, @added[start + done])
    if entry is :control(well, _) { found = found.union(WellSet.only(well)) }
  }

  found
}

// Carries out some of the entries. The plan has already checked that their wells are empty.
pub simd fn Page.pour(self, start: u32, end: u32, edit into: Source) {
  proved require start <= end <= @added.size and are_apart(@added[start..end])
  proved require Holding.of(into).has_room_for(total(@added[start..end]))
  claim into.id == old into.id
  claim Holding.of(into) == Holding.of(old into).plus(total(@added[start..end]))

  for done, entry in @entries[start..end] {
    invariant Holding.of(into) == Holding.of(old into).plus(total(@added[start..start + done]))

    proof holding.each_has_room(Holding.of(old into), @added[start..end], done)
    @pour_entry(entry, proof_only(@added[start + done]), edit into)
  }
}

inline fn Page.pour_entry(self, entry: Entry, added: ProofOnly<Holding>, edit into: Source) {
  proved require is_stored(entry, @words, added)

  // This doesn't look before it writes, so its callers have to prove that the wells are empty.
  proved require Holding.of(into).has_room_for(added)
  claim Holding.of(into) == Holding.of(old into).plus(added) and into.id == old into.id

  match entry {
    :control(well, at) => {
      into.contents[well] = control_lane
      into.controls.push(Control { well, low: @limit(at), high: @limit(at + 1) })
    }
    :range(first, last, lowest) => number(Rectangle { first, last }, lowest, edit into.contents)
    :long_range(first, last, at) => {
      number(Rectangle { first, last }, Int(@words[at]), edit into.contents)
    }
    :listed(at, packed) => {
      var samples = [0; source_wells]
      packing.unpack(@words, at, proof_only(packed), edit samples)
      for well, edit content in into.contents {
        content = if samples[well] >= 0 { samples[well] } else { content }
      }
    }
  }
}

fn Page.limit(self, at: u32) -> Number {
  reading.number_in(Int(@words[at])) else panic("a limit is stored as a number")
}

inline fn number(area: Rectangle, lowest: SampleNumber, edit contents: Grid) {
  require lowest <= Int.max_value() - (area.size() - 1)
  claim every well in 0..source_wells {
    contents[well] == if area.has(well) { lowest + area.rank(well) } else { (old contents)[well] }
  }

  // Whole rows follow each other, so they're one run.
  (runs, size) = if area.width() == source_columns {
    (1, area.size())
  } else {
    (area.height(), area.width())
  }

  for run in 0..runs {
    invariant every well in 0..source_wells {
      is_done = area.has(well)
        and if runs == 1 { run == 1 } else { well / 12 < area.first / 12 + run }
      contents[well] == if is_done { lowest + area.rank(well) } else { (old contents)[well] }
    }

    for i, edit content in contents[area.first + run * source_columns..][..size] {
      content = lowest + (run * size + i)
    }
  }
}
