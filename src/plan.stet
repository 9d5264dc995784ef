// A plan's trays, what was put in them, and the transfers between them.
//
// A transfer doesn't move wells. It only records which tray went into a quadrant, and that tray
// can't change afterward. Wells are filled when a tray is asked for, and move when it's woven or
// read.
part plan_rules

import ./cutoff { CutoffRule }
import ./geometry { Format, Quadrant, quadrant_of, slot_of, source_index, source_wells }
import ./holding { Holding, are_apart, total }
import ./names { Id, Name, Names }
import ./page { Group, Page }
import ./source { Control, SampleNumber, Source, empty_lane }
import ./tray { Tray }
import ./wells { Rectangle, WellSet }

// Where a group's entries are.
data Span { page: u32 = 0, start: u32 = 0, end: u32 = 0 }

// The last span that filled a 96-well tray, and what the tray held after it. If there were others,
// the one before it is in the plan's `earlier`, at `earlier_end - 1`.
data Fill {
  span: Span = Span {},
  earlier_end: u32 = 0,
  held: ProofOnly<Holding> = proof_only(Holding.empty()),
}

// The tray in each quadrant, as its id plus one, or 0.
type Parts = [u32; 4]

type StoredTray = wells96(Fill) | wells384(Parts) | wells1536(Parts)

inline fn StoredTray.new(format: Format) -> StoredTray {
  match format {
    :wells96 => :wells96(Fill {})
    :wells384 => :wells384([0; 4])
    :wells1536 => :wells1536([0; 4])
  }
}

fn StoredTray.format(self) -> Format {
  match self {
    :wells96(_) => :wells96
    :wells384(_) => :wells384
    :wells1536(_) => :wells1536
  }
}

fn StoredTray.part(self, quadrant: Quadrant) -> Id? {
  match self {
    :wells96(_) => none
    :wells384(parts) | :wells1536(parts) => parts[Int(quadrant)].checked_sub(1)
  }
}

pub type Plan {
  pub readonly names: Names = Names.new(),
  trays: List<StoredTray> = [],
  pages: List<Page> = [],
  earlier: List<Fill> = [],
  // This ends at the last tray that has a cutoff.
  cutoffs: List<CutoffRule?> = [],
}
  claim are_sound(@trays, @earlier, @pages)
  claim are_nested(@trays)

// How many trays it has.
pub fn Plan.size(self) -> Size { @trays.size }

pub fn Plan.format(self, id: Id) -> Format { @trays[id].format() }

// The tray that was transferred into a quadrant.
pub fn Plan.part(self, id: Id, quadrant: Quadrant) -> Id? { @trays[id].part(quadrant) }

pub fn Plan.cutoff(self, id: Id) -> CutoffRule? { try @cutoffs.get(id) }

// Composes the transfers into patterns, and returns the 96-well tray in each slot.
pub fn Plan.sources(self, id: Id) -> [Id?; 16] {
  claim every row in 0..@format(id).rows(), column in 0..@format(id).columns() {
    result[slot_of(@format(id).scale, row, column)] == @source_of(id, row, column)
  }

  claim every source_id: Id { result.has(source_id) == @contains(id, source_id) }

  var found: [Id?; 16] = [none; 16]
  own = Format.wells96.pattern(0)
  match @format(id) {
    :wells96 => found[own.slot()] = id
    :wells384 => for quadrant in Quadrant.all {
      found[own.then(quadrant).slot()] = @part(id, quadrant)
    }
    :wells1536 => for outer in Quadrant.all {
      middle = @part(id, outer) else continue
      for inner in Quadrant.all {
        found[own.then(inner).then(outer).slot()] = @part(middle, inner)
      }
    }
  }

  found
}

// Returns a tray with all of its wells filled in.
pub fn Plan.tray(self, id: Id) -> Tray {
  claim @is_loaded(id, result)

  var loaded = Tray.new(@format(id))
  @load(id, edit loaded)
  loaded
}

// The same, in the memory of another tray of that format.
pub simd fn Plan.load(self, id: Id, edit into: Tray) {
  require into.format == @format(id)

  // Nothing is left of the tray that was there before.
  claim @is_loaded(id, into)
  claim every row in 0..into.format.rows(), column in 0..into.format.columns() {
    into.holds(row, column) == @holds(id, row, column)
  }

  into.id = id
  for index, quadrant in Quadrant.all { into.parts[index] = @part(id, quadrant) }
  sources = @sources(id)
  for slot, edit held in into.slots {
    invariant every done in 0..slot { @is_in_slot(sources[done], into.slots[done]) }

    source_id = sources[slot] else {
      held = none
      continue
    }

    if held is none { held = Source { id: source_id } }
    edit original = held else panic("it was just set")
    @load_source(source_id, edit original)
  }

  prove every row in 0..into.format.rows(), column in 0..into.format.columns() {
    into.holds(row, column) == @holds(id, row, column)
  } by {
    wells_follow_slots(self, id, into, row, column)
  }
}

inline fn Plan.load_source(self, id: Id, edit into: Source) {
  claim into.id == id and Holding.of(into) == @held(id)

  :wells96(fill) = @trays[id] else panic("only a 96-well tray is transferred into a slot")
  into.restart(id)
  @pour(fill, edit into)
}

// Returns none unless it's a 96-well tray.
pub inline fn Plan.source(self, id: Id) -> Source? {
  if @format(id) is not :wells96 { return none }
  var original = Source { id }
  @load_source(id, edit original)
  original
}

// Whether it has no 96-well tray in it, at any depth.
pub fn Plan.is_vacant(self, id: Id) -> Bool {
  claim result == @contains_nothing(id)

  found = @sources(id)
  prove every held in found {
    if held is some(source_id) { @contains(id, source_id) }
  }

  found.all(held => held is none)
}

// Whether this is a 96-well tray with a sample in it, and not just controls.
pub fn Plan.holds_samples(self, id: Id) -> Bool {
  claim result == @has_a_sample(id)

  original = @source(id) else return false
  original.contents.any(lane => source.content_of(lane) is :sample(_))
}

// Starts fetching the memory that loading and naming a tray will need.
pub fn Plan.prefetch(self, id: Id) {
  for source_id in @sources(id)[..@format(id).slots()] {
    if source_id is some(found) and @trays[found] is :wells96(Fill { span, .. }) and span.end > 0 {
      @names.prefetch_id(found)
      @pages[span.page].prefetch(span.start, span.end)
    }
  }
}

// Each span fills at least one well, so this goes at most 96 deep.
fn Plan.pour(self, fill: Fill, edit into: Source) {
  proved require fill.is_sound(@earlier, @pages) and Holding.of(into) == Holding.empty()
  claim Holding.of(into) == fill.held and into.id == old into.id

  if fill.earlier_end > 0 { @pour(@earlier[fill.earlier_end - 1], edit into) }
  if fill.span.end > 0 {
    @pages[fill.span.page].pour(fill.span.start, fill.span.end, edit into)
  }
}

// The wells that have controls. This is much less work than pouring the samples too.
fn Plan.control_wells(self, fill: Fill) -> WellSet {
  proved require fill.is_sound(@earlier, @pages)
  claim every well in 0..source_wells { result.includes(well) == fill.held.has_control(well) }

  if fill.span.end == 0 { return WellSet {} }
  latest = @pages[fill.span.page].control_wells(fill.span.start, fill.span.end)
  if fill.earlier_end == 0 { return latest }
  latest.union(@control_wells(@earlier[fill.earlier_end - 1]))
}

// A plan that's being read, and what's only needed to check its lines.
pub type Draft {
  pub readonly plan: Plan = Plan {},
  filled: List<WellSet> = [],
  is_transferred: List<Bool> = [],
}
  claim @filled.size == @plan.trays.size and @is_transferred.size == @plan.trays.size
  claim every id, stored in @plan.trays { stored.held().fills_just(@filled[id]) }
  claim are_closed(@plan.trays, @is_transferred)
  // No sample or control is ever moved or replaced, and no tray is reopened.
  claim every pub method { @keeps(old self) }

pub type Refusal =
  | name_taken
  | transferred
  | wrong_format
  | well_taken
  | quadrant_taken
  | cutoff_taken
  | not_a_control

pub fn Draft.new() -> Draft { Draft {} }

// Makes room for some trays. It takes no memory until it's used.
pub fn Draft.reserve(edit self, count: Size) {
  @plan.names.reserve(count)
  @plan.trays.reserve_exact(count)
  @plan.cutoffs.reserve_exact(count)
  @filled.reserve_exact(count)
}

pub fn Draft.finish(take self) -> Plan {
  claim identical(result, @plan)

  take @plan
}

pub fn Draft.filled_wells(self, id: Id) -> WellSet {
  claim @plan.held(id).fills_just(result)

  @filled[id]
}

pub fn Draft.control_wells(self, id: Id) -> WellSet {
  claim every well in 0..source_wells { result.includes(well) == @plan.held(id).has_control(well) }

  :wells96(fill) = @plan.trays[id] else return WellSet {}
  @plan.control_wells(fill)
}

// What's added to a tray after it has been transferred wouldn't be in the larger one.
pub fn Draft.is_open(self, id: Id) -> Bool { not @is_transferred[id] }

// `long` is the list that the name was made with.
pub inline fn Draft.declare(edit self, name: Name, long: [u8], format: Format) -> Id {
  claim if succeeds {
    @plan.trays.size == old @plan.trays.size + 1 and result == old @plan.trays.size
  }

  claim if succeeds {
    @plan.trays[result].is_new(format) and not @is_transferred[result]
  }

  claim @is_same_for_others(old self, old @plan.trays.size)
    and identical(@plan.pages, old @plan.pages)

  id = @plan.names.add(name, long) else fail Refusal.name_taken
  if id != @plan.trays.size { panic("names and trays are numbered alike") }
  proof wells.none_is_included()

  @plan.trays.push(StoredTray.new(format))
  @filled.push(WellSet {})
  @is_transferred.push(false)
  id
}

// Returns its number.
pub fn Draft.add_page(edit self, take added: Page) -> u32 {
  claim result < @plan.pages.size and @plan.entries(result) == added.added
  claim @is_same_for_others(old self, -1)

  @plan.pages.push(added)
  u32(@plan.pages.size - 1)
}

// Puts a group of samples and controls in a tray.
pub fn Draft.fill(edit self, id: Id, page_number: u32, group: Group) {
  proved require group.is_in(@plan.entries(page_number))
  claim @has_filled(old self, id, group.held, succeeds)
  claim @plan.has_same_wells_in_others(old @plan, id)
  claim if fails { identical(self, old self) }
  claim identical(@plan.pages, old @plan.pages)

  proof unfold group.is_in(@plan.entries(page_number))
  if not @is_open(id) { fail Refusal.transferred }
  :wells96(before) = @plan.trays[id] else fail Refusal.wrong_format
  if @filled[id].overlaps(group.wells) { fail Refusal.well_taken }

  @filled[id] = @filled[id].union(group.wells)
  span = Span { page: page_number, start: group.start, end: group.end }
  var fill = Fill { span, held: proof_only(before.held.plus(group.held)) }
  proof unfold before.is_sound(@plan.earlier, @plan.pages)
  if before.span.end > 0 {
    proof fills_may_be_added(@plan.trays, @plan.earlier, @plan.pages, before)
    @plan.earlier.push(before)
    fill.earlier_end = u32(@plan.earlier.size)
  }

  proof unfold fill.is_sound(@plan.earlier, @plan.pages)
  @plan.trays[id] = :wells96(fill)
}

// These two fill a tray from one line.
pub fn Draft.add_range(edit self, id: Id, area: Rectangle, lowest: SampleNumber) {
  claim @has_filled(old self, id, Holding.of_range(area, lowest), succeeds)

  last = @page_with_room()
  @plan.pages[last].add_range(area, lowest)

  @fill(id, last, @plan.pages[last].last_entry(area.wells()))
}

pub fn Draft.add_control(edit self, id: Id, control: Control) {
  claim @has_filled(old self, id, Holding.of_control(control), succeeds)

  last = @page_with_room()
  limits_at = @plan.pages[last].add_limits(control.low, control.high)
  @plan.pages[last].add_control(control.well, limits_at)
  @fill(id, last, @plan.pages[last].last_entry(WellSet.only(control.well)))
}

// A page's positions have 32 bits, so a long plan takes several.
const full_page = 1 << 16

fn Draft.page_with_room(edit self) -> u32 {
  claim result < @plan.pages.size and @is_same_for_others(old self, -1) and @keeps(old self)

  if @plan.pages.last() is some(last) and last.size() < full_page {
    return u32(@plan.pages.size - 1)
  }

  @add_page(Page.new())
}

pub fn Draft.set_cutoff(edit self, id: Id, rule: CutoffRule) {
  claim succeeds == (old self).may_have_cutoff(id, rule)
  claim every other: Id {
    @plan.cutoff(other)
      == if succeeds and other == id { some(rule) } else { (old @plan).cutoff(other) }
  }

  claim @is_same_for_others(old self, -1) and identical(@plan.pages, old @plan.pages)

  if not @is_open(id) { fail Refusal.transferred }
  if @plan.format(id) is not :wells96 { fail Refusal.wrong_format }
  if @plan.cutoff(id) is not none { fail Refusal.cutoff_taken }
  if not @control_wells(id).has_all(rule.above) { fail Refusal.not_a_control }

  @plan.cutoffs.grow_to(Int(id) + 1, none)
  @plan.cutoffs[id] = rule
}

// Transfers every well of a tray into a quadrant of one that's four times its size.
pub fn Draft.transfer(edit self, from: Id, into: Id, quadrant: Quadrant) {
  claim succeeds
    == ((old self).is_open(into)
      and (old @plan).format(into).wells() == (old @plan).format(from).wells() * 4
      and (old @plan).part(into, quadrant) is none)
  claim if fails { identical(self, old self) }

  // The quadrant gets the smaller tray, and the other quadrants and trays are left alone.
  claim if succeeds {
    every other: Quadrant {
      @plan.part(into, other)
        == if other == quadrant { some(from) } else { (old @plan).part(into, other) }
    }
  }

  claim if succeeds {
    @plan.format(into) == (old @plan).format(into) and not @is_open(from)
  }

  claim every id, stored in (old @plan).trays { id == into or @plan.trays[id] == stored }
  claim identical(@filled, old @filled) and identical(@plan.pages, old @plan.pages)
  claim every id, was in old @is_transferred { id == from or @is_transferred[id] == was }

  // Each well of the quadrant holds what the smaller tray had there, and the rest are as they were.
  claim if succeeds {
    every row in 0..@plan.format(into).rows(), column in 0..@plan.format(into).columns() {
      @plan.holds(into, row, column)
        == if quadrant_of(row, column) == quadrant {
          (old @plan).holds(from, row / 2, column / 2)
        } else {
          (old @plan).holds(into, row, column)
        }
    }
  }

  claim @plan.has_same_wells_in_others(old @plan, into)

  // Those wells were empty, so no well is ever given two samples.
  claim if succeeds {
    every row in 0..32, column in 0..48 {
      if quadrant_of(row, column) == quadrant { (old @plan).holds(into, row, column) == empty_lane }
    }
  }

  if not @is_open(into) { fail Refusal.transferred }
  if @plan.format(into).scale != @plan.format(from).scale * 2 { fail Refusal.wrong_format }
  if @plan.part(into, quadrant) is not none { fail Refusal.quadrant_taken }

  if edit @plan.trays[into] is :wells384(parts) | :wells1536(parts) {
    parts[Int(quadrant)] = from + 1
  }

  @is_transferred[from] = true
}
