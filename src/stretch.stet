// What a stretch of the plan's lines does, as far as that's known without the lines before it.
//
// The lines that fill one tray are gathered into a group, which is given to the tray all at once.
import ./cutoff { CutoffRule }
import ./geometry { Format, Quadrant, source_wells }
import ./holding { Holding, are_apart, total }
import ./names { Id, Name }
import ./page { Group, Page }
import ./plan { Draft, Plan }
import ./reading { Number }
import ./shuffle { Grid }
import ./source { Control, SampleNumber, WellIndex, empty_lane }
import ./wells { Rectangle, WellSet }

// What's left to do once the earlier lines have been read. The last three are for the tray that
// was last declared or selected.
type Step =
  | declare(Format, Name)
  | select(Name)
  | fill(Group)
  | receive(Quadrant, from: Name)
  | set_cutoff(CutoffRule)

pub type Stretch {
  steps: List<Step> = [],
  long_names: List<u8> = [],
  page: Page = Page.new(),
  // The open group has the page's entries from `start` on, and single samples that wait in
  // `listed`.
  start: u32 = 0,
  listed: Grid = [empty_lane; source_wells],
  has_listed: Bool = false,
  filled: WellSet = WellSet {},
  // What the open group's lines have put in the tray.
  open: ProofOnly<Holding> = proof_only(Holding.empty()),
}
  claim are_groups(@steps, @page.added)
  claim @start <= @page.added.size and is_open(@page.added[@start..], @listed, @open)
  claim @open.fills_just(@filled)
  claim @has_listed or every lane in @listed { lane == empty_lane }

spec fn are_groups(steps: [Step], added: [Holding]) -> Bool {
  every step in steps {
    if step is :fill(group) { group.is_in(added) }
  }
}

spec fn is_open(entered: [Holding], listed: Grid, open: Holding) -> Bool {
  are_apart(entered)
    and total(entered).has_room_for(Holding.of_listed(listed))
    and open == total(entered).plus(Holding.of_listed(listed))
    and every lane in listed { lane >= empty_lane }
}

pub fn Stretch.empty() -> Stretch {
  proof wells.none_is_included()
  Stretch {}
}

// With this much room, the lists seldom have to move.
pub fn Stretch.reserve(edit self, text_size: Size) {
  @steps.reserve_exact(text_size / 128)
  @page.reserve(entries: text_size / 128, words: text_size / 48)
}

pub inline fn Stretch.name(edit self, text: [u8]) -> Name { Name.new(text, edit @long_names) }

pub inline fn Stretch.declare(edit self, format: Format, name: Name) {
  claim @steps.last() == Step.declare(format, name) and @has_ended(old self, 1)

  @end_group()
  @steps.push(:declare(format, name))
}

pub inline fn Stretch.select(edit self, name: Name) {
  claim @steps.last() == Step.select(name) and @has_ended(old self, 1)

  @end_group()
  @steps.push(:select(name))
}

pub inline fn Stretch.receive(edit self, quadrant: Quadrant, from: Name) {
  claim @steps.last() == Step.receive(quadrant, from) and @has_ended(old self, 1)

  @end_group()
  @steps.push(:receive(quadrant, from))
}

// The group ends here, so that a control on a later line can't count for this cutoff.
pub inline fn Stretch.set_cutoff(edit self, rule: CutoffRule) {
  claim @steps.last() == Step.set_cutoff(rule) and @has_ended(old self, 1)

  @end_group()
  @steps.push(:set_cutoff(rule))
}

// A line is refused just if one of its wells is filled. Otherwise it fills those and no others.
spec fn Stretch.has_tried(self, before: Stretch, added: Holding, is_accepted: Bool) -> Bool {
  is_accepted == before.open.has_room_for(added)
    and @open == (if is_accepted { before.open.plus(added) } else { before.open })
    and @steps == before.steps
}

pub inline fn Stretch.add_sample(edit self, well: WellIndex, number: SampleNumber) -> Bool {
  claim @has_tried(old self, Holding.of_sample(well, number), result)

  if not @filled.add_all(WellSet.only(well)) { return false }
  @listed[well] = number
  @has_listed = true
  @open = proof_only(@open.plus(Holding.of_sample(well, number)))
  true
}

pub inline fn Stretch.add_range(edit self, area: Rectangle, lowest: SampleNumber) -> Bool {
  claim @has_tried(old self, Holding.of_range(area, lowest), result)

  prove every well in 0..source_wells {
    Holding.of_range(area, lowest).fills(well) == area.has(well)
  }

  if not @filled.add_all(area.wells()) { return false }
  @page.add_range(area, lowest)
  proof one_more_entry(
    @steps,
    old @page.added,
    @start,
    @listed,
    @open,
    Holding.of_range(area, lowest),
  )
  @open = proof_only(@open.plus(Holding.of_range(area, lowest)))
  true
}

// Returns where the limits are, so that many controls can share them.
pub fn Stretch.add_limits(edit self, low: Number, high: Number) -> u32 {
  claim @open == old @open and @steps == old @steps
  claim every well in 0..source_wells { @page.control(well, result) == Control { well, low, high } }

  @page.add_limits(low, high)
}

pub inline fn Stretch.add_control(edit self, well: WellIndex, limits_at: u32) -> Bool {
  claim if (old @page).control(well, limits_at) is some(control) {
    @has_tried(old self, Holding.of_control(control), result)
  }

  if not @filled.add_all(WellSet.only(well)) { return false }
  @page.add_control(well, limits_at)
  spec added = @page.added[@page.added.size - 1]
  proof one_more_entry(@steps, old @page.added, @start, @listed, @open, added)
  @open = proof_only(@open.plus(added))
  true
}

proof fn one_more_entry(
  steps: [Step],
  added: [Holding],
  start: Int,
  listed: Grid,
  open: Holding,
  next: Holding,
) {
  require 0 <= start <= added.size, are_groups(steps, added)
  require is_open(added[start..], listed, open), open.has_room_for(next)
  claim are_groups(steps, added + [next])
  claim is_open((added + [next])[start..], listed, open.plus(next))

  prove (added + [next])[start..] == added[start..] + [next]
  prove every step in steps {
    if step is :fill(group) { group.is_in(added + [next]) }
  } by {
    if step is :fill(group) { group.stays_in(added, added + [next]) }
  }
}

// Whatever the open group had is now in a step of its own, which has `later` steps after it.
spec fn Stretch.has_ended(self, before: Stretch, later: Int) -> Bool {
  count = before.steps.size
  @open == Holding.empty()
    and before.steps.is_prefix_of(@steps)
    and if @steps.size == count + later {
      before.open == Holding.empty()
    } else {
      @steps.size == count + later + 1
        and @steps.get(count) is some(:fill(group))
        and group.held == before.open
    }
}

inline fn Stretch.end_group(edit self) {
  claim @has_ended(old self, 0)

  if @has_listed { @enter_listed() }
  end = @page.size()
  proof holding.nothing_adds_nothing(total(@page.added[@start..]))
  prove Holding.of_listed(@listed) == Holding.empty()
  if @start == end { return }

  group = Group { start: @start, end, wells: @filled, held: @open }
  @steps.push(:fill(group))
  (@start, @filled) = (end, WellSet {})
  @open = proof_only(Holding.empty())
  proof holding.nothing_adds_nothing(Holding.empty())
}

// With fewer samples than this, an entry for each is smaller than a packed grid.
const worth_packing = 40

// Moves the single samples to the page.
simd fn Stretch.enter_listed(edit self) {
  claim not @has_listed and @open == old @open and @steps == old @steps

  var left = WellSet.of(well => @listed[well] != empty_lane)
  if left.size() < worth_packing {
    loop {
      invariant every well in 0..source_wells {
        left.includes(well) == (@listed[well] != empty_lane)
      }

      well = left.take_first() else break
      @enter_sample(well)
    }
  } else {
    spec entered = total(@page.added[@start..])
    spec cleared = [empty_lane; source_wells]
    proof holding.nothing_adds_nothing(entered)
    prove Holding.of_listed(cleared) == Holding.empty()
    proof one_more_entry(@steps, @page.added, @start, cleared, entered, Holding.of_listed(@listed))
    @page.add_listed(@listed)
    @listed = [empty_lane; source_wells]
  }

  @has_listed = false
}

inline fn Stretch.enter_sample(edit self, well: WellIndex) {
  require @listed[well] >= 0
  claim @open == old @open and @steps == old @steps and @has_listed == old @has_listed
  claim @listed == (old @listed).with_item_at(well, empty_lane)

  (area, number) = (Rectangle { first: well, last: well }, @listed[well])
  @listed[well] = empty_lane
  spec (rest, added) =
    (total(@page.added[@start..]).plus(Holding.of_listed(@listed)), Holding.of_range(area, number))
  prove added == Holding.of_sample(well, number)
  prove rest.plus(added) == @open
  proof one_more_entry(@steps, @page.added, @start, @listed, rest, added)
  @page.add_range(area, number)
}

// Call this after the last line, on the core that read it.
pub fn Stretch.finish(edit self) {
  claim @has_ended(old self, 0)

  @end_group()
  @page.shrink_to_fit()
}

// Returns false if a line doesn't fit with those before it. The draft is then of no use.
pub fn Stretch.add_to(take self, edit draft: Draft) -> Bool {
  // Nothing that the plan had is lost, and each group is now in a tray.
  claim draft.keeps(old draft)
  claim if result {
    every step in @steps { is_done(step, draft.plan) }
  }

  // It's accepted just if no step is refused, and then none has been skipped.
  claim result == (Step.apply never returned false)
  claim if result { Step.apply.calls.size == @steps.size }
  claim before Step.apply(next, _, _, _, _) { @steps.get(Step.apply.calls.size) == next }

  Stretch { steps, long_names, page: entries, has_listed, start, .. } = take self
  if has_listed or start != entries.size() { panic("the stretch was finished") }
  page_number = draft.add_page(entries)
  var tray: Id = 0
  for at, step in steps {
    invariant every done in 0..at { is_done(steps[done], draft.plan) }

    if steps.get(at + 32) is some(:declare(_, ahead) | :select(ahead) | :receive(_, ahead)) {
      draft.plan.names.prefetch(ahead.hash)
    }

    spec before = draft
    is_applied = step.apply(long_names, page_number, edit tray, edit draft)
    if not is_applied { return false }
    prove every done in 0..at { is_done(steps[done], draft.plan) } by {
      if steps[done] is :fill(group) { plan.stays_in_a_tray(before, draft, group.held) }
    }
  }

  true
}

spec fn is_done(step: Step, described: Plan) -> Bool {
  if step is :fill(group) { described.has_in_a_tray(group.held) }
}

inline fn Step.apply(
  self,
  long_names: [u8],
  page_number: u32,
  edit tray: Id,
  edit draft: Draft,
) -> Bool {
  proved require if self is :fill(group) { group.is_in(draft.plan.entries(page_number)) }
  claim draft.keeps(old draft) and if result { is_done(self, draft.plan) }
  claim draft.plan.entries(page_number) == (old draft).plan.entries(page_number)
  claim if self is :fill(group) { draft.has_filled(old draft, old tray, group.held, result) }
  claim if self is :fill(_) | :receive(_, _) | :set_cutoff(_) { tray == old tray }
  claim if result and self is :declare(format, _) { draft.plan.has_format(tray, format) }
  claim if result and self is :set_cutoff(rule) { draft.plan.cutoff(tray) == rule }

  // A transfer that's accepted was made, into its own quadrant, and that quadrant was free.
  claim if result and self is :receive(quadrant, name) {
    (old draft).plan.part(tray, quadrant) is none
      and draft.plan.part(tray, quadrant) is some(from)
      and (old draft).plan.names.find(name, long_names) == from
  }

  match self {
    :declare(format, name) => tray = draft.declare(name, long_names, format) catch _ {
      return false
    }
    :select(name) => tray = draft.plan.names.find(name, long_names) else return false
    :fill(group) => {
      draft.fill(tray, page_number, group) catch _ { return false }
    }
    :receive(quadrant, name) => {
      from = draft.plan.names.find(name, long_names) else return false
      draft.transfer(from, tray, quadrant) catch _ { return false }
    }
    :set_cutoff(rule) => {
      draft.set_cutoff(tray, rule) catch _ { return false }
    }
  }

  true
}
