// Reads a stretch of the plan's lines without the lines before it, so that many can be read at
// once.
//
// It only says whether the lines are valid. To learn what's wrong, read them with statements.stet.
import ./alike
import ./fields { byte_at, eight_at, gap, keyword, line_end }
import ./geometry { Format, Quadrant, source_wells }
import ./lines
import ./names { Id, Name }
import ./page { Page }
import ./plan { Draft, Span }
import ./shuffle { Grid }
import ./source { empty_lane }
import ./wells { Rectangle, WellSet }

// What's left to do once the earlier lines have been read. The last two are for the tray that was
// last declared or selected.
type Step =
  | declare(Format, Name)
  | select(Name)
  | fill(end: u32, WellSet)  // with the page's entries since the last fill
  | receive(Quadrant, from: Name)

pub type Stretch { steps: List<Step> = [], long_names: List<u8> = [], page: Page = Page.new() }

pub fn Stretch.empty() -> Stretch { Stretch {} }

// Returns false if a line doesn't fit with those before it. The draft is then of no use.
pub fn Stretch.add_to(take self, edit draft: Draft) -> Bool {
  var tray: Id = 0, start: u32 = 0
  for at, step in @steps {
    if @steps.get(at + 32) is some(:declare(_, ahead) | :select(ahead) | :receive(_, ahead)) {
      draft.plan.names.prefetch(ahead.hash)
    }

    match step {
      :declare(format, name) => tray = draft.declare(name, @long_names, format) catch _ {
        return false
      }
      :select(name) => tray = draft.plan.names.find(name, @long_names) else return false
      :fill(end, added) => {
        draft.fill(tray, added, Span { page: draft.next_page(), start, end }) catch _ {
          return false
        }

        start = end
      }
      :receive(quadrant, name) => {
        from = draft.plan.names.find(name, @long_names) else return false
        draft.transfer(from, tray, quadrant) catch _ { return false }
      }
    }
  }

  draft.add_page(take @page)
  true
}

// A control's limits as they were written, up to the end of the line, and where the page has them.
data Limits { start: Size = 0, size: Size = 0, at: u32 = 0 }

type Reader {
  stretch: Stretch = Stretch {},
  // Where the text has the name of the tray that's being added to.
  name_start: Size = 0,
  name_size: Size = 0,
  // What it has been given since it was selected. Single samples are gathered in `listed`.
  filled: WellSet = WellSet {},
  listed: Grid = [empty_lane; source_wells],
  listed_count: Size = 0,
  recent_limits: [Limits; 64] = [Limits {}; 64],
}

// Takes whole lines.
pub simd fn parse(text: [u8]) -> Stretch? {
  var reader = Reader {}, at: Size = 0

  // With this much room, the lists seldom have to move.
  reader.stretch.steps.reserve_exact(text.size / 128)
  reader.stretch.page.reserve(entries: text.size / 128, words: text.size / 48)
  while at < text.size {
    next = try reader.read_line(text, at)
    if next <= at { panic("a line has at least its ending") }
    at = next
  }

  if not reader.end_fill() { return none }
  reader.stretch.page.shrink_to_fit()
  take reader.stretch
}

// This and the functions that it calls return where the next line starts.
inline fn Reader.read_line(edit self, text: [u8], line: Size) -> Size? {
  start = fields.blanks(text, line)
  if keyword(text, start, "samples") is some(at) { return @read_range(text, at) }
  if keyword(text, start, "control") is some(at) { return @read_control(text, at) }
  if keyword(text, start, "tray") is some(at) { return @read_tray(text, at) }
  if keyword(text, start, "transfer") is some(at) { return @read_transfer(text, at) }
  if keyword(text, start, "sample") is some(at) {
    return @read_samples(text, line, try @select(text, at))
  }

  line_end(text, start)
}

inline fn Reader.read_name(edit self, text: [u8], start: Size) -> (Name, Size)? {
  end = start + names.size_at_start(text[start..])
  if end == start { return none }
  (Name.new(text[start..end], edit @stretch.long_names), end)
}

inline fn Reader.read_tray(edit self, text: [u8], after_keyword: Size) -> Size? {
  start = try gap(text, after_keyword)
  (name, end) = try @read_name(text, start)
  at = try gap(text, end)
  (format, rest): (Format, Size?) = match byte_at(text, at) {
    '9' => (:wells96, keyword(text, at, "96"))
    '3' => (:wells384, keyword(text, at, "384"))
    else => (:wells1536, keyword(text, at, "1536"))
  }

  if not @end_fill() { return none }
  @stretch.steps.push(:declare(format, name))
  (@name_start, @name_size) = (start, end - start)
  line_end(text, try rest)
}

// Reads the name of the tray that a statement adds to, with the gaps around it.
inline fn Reader.select(edit self, text: [u8], at: Size) -> Size? {
  start = try gap(text, at)
  if repeats(text, start, @name_start, @name_size) and gap(text, start + @name_size) is some(end) {
    return end
  }

  @select_other(text, start)
}

fn Reader.select_other(edit self, text: [u8], start: Size) -> Size? {
  (name, end) = try @read_name(text, start)
  if not @end_fill() { return none }
  @stretch.steps.push(:select(name))
  (@name_start, @name_size) = (start, end - start)
  gap(text, end)
}

// Whether some bytes are the same as the ones at an earlier position.
inline fn repeats(text: [u8], at: Size, earlier: Size, size: Size) -> Bool {
  if size == 0 { return false }
  var done: Size = 0
  while size - done > 8 {
    if eight_at(text, at + done) != eight_at(text, earlier + done) { return false }
    done += 8
  }

  (eight_at(text, at + done) ^ eight_at(text, earlier + done)) <<% (64 - 8 * (size - done)) == 0
}

inline fn Reader.read_transfer(edit self, text: [u8], start: Size) -> Size? {
  (from, end) = try @read_name(text, try gap(text, start))
  var at = try @select(text, try keyword(text, try gap(text, end), "into"))
  at = try gap(text, try keyword(text, at, "at"))
  (row, column) = (byte_at(text, at) -% 'A', byte_at(text, at + 1) -% '1')
  if row > 1 or column > 1 { return none }
  @stretch.steps.push(:receive(Quadrant.all[row * 2 + column], from))
  line_end(text, at + 2)
}

inline fn Reader.read_range(edit self, text: [u8], start: Size) -> Size? {
  (first, first_end) = try fields.well(text, try @select(text, start))
  (last, last_end) = try fields.well(text, try keyword(text, first_end, ":"))
  (lowest, lowest_end) = try fields.sample_number(text, try gap(text, last_end))
  (highest, end) = try fields.sample_number(text, try keyword(text, lowest_end, ":"))
  area = try Rectangle.between(first, last)
  if highest - lowest != area.size() - 1 or not @take_wells(area.wells()) { return none }
  @stretch.page.add_range(area, lowest)
  line_end(text, end)
}

inline fn Reader.read_control(edit self, text: [u8], after_keyword: Size) -> Size? {
  (well, well_end) = try fields.well(text, try @select(text, after_keyword))
  start = try gap(text, well_end)
  edit limits = @recent_limits[Int((eight_at(text, start) *% 0x9e37_79b9_7f4a_7c15) >> 58)]
  if not repeats(text, start, limits.start, limits.size) {
    (low, low_end) = try fields.limit(text, start)
    (high, high_end) = try fields.limit(text, try gap(text, low_end))
    if low.value() > high.value() { return none }
    size = (try line_end(text, high_end)) - start
    limits = Limits { start, size, at: @stretch.page.add_limits(low, high) }
  }

  next = start + limits.size
  @stretch.page.add_control(well, limits.at)
  if @take_wells(Rectangle { first: well, last: well }.wells()) { next } else { none }
}

// Reads a sample's line, and any after it that are written the same way.
fn Reader.read_samples(edit self, text: [u8], line: Size, well_at: Size) -> Size? {
  (well, well_end) = try fields.well(text, well_at)
  (number, end) = try fields.sample_number(text, try gap(text, well_end))
  next = try line_end(text, end)
  @listed[well] = number
  @listed_count += 1
  if next >= text.size or not repeats(text, next, line, well_at - line) { return next }

  (count, size) =
    alike.read_samples(text[next..], well_at - line, text[well_end..next], edit @listed)
  @listed_count += count
  next + size
}

// Returns false if the tray has already been given one of these wells.
inline fn Reader.take_wells(edit self, added: WellSet) -> Bool {
  if @filled.overlaps(added) { return false }
  @filled = @filled.union(added)
  true
}

// Returns false if two lines filled the same well.
inline fn Reader.end_fill(edit self) -> Bool {
  if @listed_count > 0 and not @end_listed() { return false }
  if @filled != (WellSet {}) {
    @stretch.steps.push(:fill(@stretch.page.size(), replace(edit @filled, WellSet {})))
  }

  true
}

// With fewer samples than this, an entry for each is smaller than a packed grid.
const worth_packing = 40

simd fn Reader.end_listed(edit self) -> Bool {
  added = WellSet.of(well => @listed[well] != empty_lane)
  if added.size() != @listed_count or not @take_wells(added) { return false }
  if @listed_count < worth_packing {
    added.each(
      well => @stretch.page.add_range(Rectangle { first: well, last: well }, @listed[well])
    )
  } else {
    @stretch.page.add_listed(@listed)
  }

  (@listed, @listed_count) = ([empty_lane; source_wells], 0)
  true
}
