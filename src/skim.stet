// Reads a stretch of the plan's lines without the lines before it, so that many can be read at
// once.
//
// It only says whether the lines are valid. To learn what's wrong, read them with statements.stet.
import ./alike
import ./cutoff { CutoffRule }
import ./fields { byte_at, eight_at, gap, keyword, line_end }
import ./geometry { Format, Quadrant }
import ./names { Name }
import ./stretch { Stretch }
import ./wells { Rectangle, WellSet }

// A control's limits as they were written, up to the end of the line, and where the page has them.
data Limits { start: Size = 0, size: Size = 0, at: u32 = 0 }

type Reader {
  stretch: Stretch = Stretch.empty(),
  // Where the text has the name of the tray that's being added to.
  name_start: Size = 0,
  name_size: Size = 0,
  recent_limits: [Limits; 64] = [Limits {}; 64],
}

// Takes whole lines.
pub simd fn parse(text: [u8]) -> Stretch? {
  // A line that's refused is never just left out.
  claim if result is not none {
    Stretch.add_sample never returned false
      and Stretch.add_range never returned false
      and Stretch.add_control never returned false
  }

  var reader = Reader {}, at: Size = 0
  reader.stretch.reserve(text.size)
  while at < text.size {
    next = try reader.read_line(text, at)
    if next <= at { panic("a line has at least its ending") }
    at = next
  }

  reader.stretch.finish()
  take reader.stretch
}

// This and the functions that it calls return where the next line starts.
inline fn Reader.read_line(edit self, text: [u8], line: Size) -> Size? {
  start = fields.blanks(text, line)
  if keyword(text, start, "samples") is some(at) { return @read_range(text, at) }
  if keyword(text, start, "control") is some(at) { return @read_control(text, at) }
  if keyword(text, start, "tray") is some(at) { return @read_tray(text, at) }
  if keyword(text, start, "transfer") is some(at) { return @read_transfer(text, at) }
  if keyword(text, start, "sample") is some(at) {
    return @read_samples(text, line, try @select(text, at))
  }

  if keyword(text, start, "cutoff") is some(at) { return @read_cutoff(text, at) }
  line_end(text, start)
}

inline fn Reader.read_name(edit self, text: [u8], start: Size) -> (Name, Size)? {
  end = start + names.size_at_start(text[start..])
  if end == start { return none }
  (@stretch.name(text[start..end]), end)
}

inline fn Reader.read_tray(edit self, text: [u8], after_keyword: Size) -> Size? {
  start = try gap(text, after_keyword)
  (name, end) = try @read_name(text, start)
  at = try gap(text, end)
  (format, rest): (Format, Size?) = match byte_at(text, at) {
    '9' => (:wells96, keyword(text, at, "96"))
    '3' => (:wells384, keyword(text, at, "384"))
    else => (:wells1536, keyword(text, at, "1536"))
  }

  @stretch.declare(format, name)
  (@name_start, @name_size) = (start, end - start)
  line_end(text, try rest)
}

// Reads the name of the tray that a statement adds to, with the gaps around it.
inline fn Reader.select(edit self, text: [u8], at: Size) -> Size? {
  start = try gap(text, at)
  if repeats(text, start, @name_start, @name_size) and gap(text, start + @name_size) is some(end) {
    return end
  }

  @select_other(text, start)
}

fn Reader.select_other(edit self, text: [u8], start: Size) -> Size? {
  (name, end) = try @read_name(text, start)
  @stretch.select(name)
  (@name_start, @name_size) = (start, end - start)
  gap(text, end)
}

// Whether some bytes are the same as the ones at an earlier position.
inline fn repeats(text: [u8], at: Size, earlier: Size, size: Size) -> Bool {
  if size == 0 { return false }
  var done: Size = 0
  while size - done > 8 {
    if eight_at(text, at + done) != eight_at(text, earlier + done) { return false }
    done += 8
  }

  (eight_at(text, at + done) ^ eight_at(text, earlier + done)) <<% (64 - 8 * (size - done)) == 0
}

inline fn Reader.read_transfer(edit self, text: [u8], start: Size) -> Size? {
  (from, end) = try @read_name(text, try gap(text, start))
  var at = try @select(text, try keyword(text, try gap(text, end), "into"))
  at = try gap(text, try keyword(text, at, "at"))
  (row, column) = (byte_at(text, at) -% 'A', byte_at(text, at + 1) -% '1')
  if row > 1 or column > 1 { return none }
  @stretch.receive(Quadrant.all[row * 2 + column], from)
  line_end(text, at + 2)
}

inline fn Reader.read_range(edit self, text: [u8], start: Size) -> Size? {
  (first, first_end) = try fields.well(text, try @select(text, start))
  (last, last_end) = try fields.well(text, try keyword(text, first_end, ":"))
  (lowest, lowest_end) = try fields.sample_number(text, try gap(text, last_end))
  (highest, end) = try fields.sample_number(text, try keyword(text, lowest_end, ":"))
  area = try Rectangle.between(first, last)
  if highest - lowest != area.size() - 1 or not @stretch.add_range(area, lowest) { return none }
  line_end(text, end)
}

inline fn Reader.read_control(edit self, text: [u8], after_keyword: Size) -> Size? {
  (well, well_end) = try fields.well(text, try @select(text, after_keyword))
  start = try gap(text, well_end)
  edit limits = @recent_limits[Int((eight_at(text, start) *% 0x9e37_79b9_7f4a_7c15) >> 58)]
  if not repeats(text, start, limits.start, limits.size) {
    (low, low_end) = try fields.limit(text, start)
    (high, high_end) = try fields.limit(text, try gap(text, low_end))
    if low.value() > high.value() { return none }
    size = (try line_end(text, high_end)) - start
    limits = Limits { start, size, at: @stretch.add_limits(low, high) }
  }

  next = start + limits.size
  if @stretch.add_control(well, limits.at) { next } else { none }
}

fn Reader.read_cutoff(edit self, text: [u8], after_keyword: Size) -> Size? {
  (number, number_end) = try fields.limit(text, try @select(text, after_keyword))
  var above = WellSet {}, next = line_end(text, number_end)
  if next is none {
    var at = try keyword(text, try gap(text, number_end), "above")
    while next is none {
      (well, end) = try fields.well(text, try gap(text, at))
      if not above.add_all(WellSet.only(well)) { return none }
      (at, next) = (end, line_end(text, end))
    }
  }

  @stretch.set_cutoff(CutoffRule { number, above })
  next
}

// Reads a sample's line, and any after it that are written the same way.
fn Reader.read_samples(edit self, text: [u8], line: Size, well_at: Size) -> Size? {
  (well, well_end) = try fields.well(text, well_at)
  (number, end) = try fields.sample_number(text, try gap(text, well_end))
  next = try line_end(text, end)
  if not @stretch.add_sample(well, number) { return none }
  if next >= text.size or not repeats(text, next, line, well_at - line) { return next }

  next + try alike.read_samples(text[next..], well_at - line, text[well_end..next], edit @stretch)
}
