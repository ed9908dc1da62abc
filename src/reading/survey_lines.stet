// Parses some of a survey's lines, without knowing what came before them, so that each core can
// parse a batch of its own.
must only panic explicitly

import masks
import cpu/simd512
import ../geometry { Height, max_height, max_offset }

pub data Invalid { line: Int, problem: Problem }

pub type Problem =
  | malformed
  | height_out_of_range
  | too_far_from(line: Int)
  | conflicts_with(line: Int)

pub Invalid is Shown {
  fn text(self) -> LogLine {
    reason: LogLine = match @problem {
      :malformed => "expected x, y and z in whole millimetres"
      :height_out_of_range => "the height is more than {max_height} mm from zero"
      :too_far_from(line) => "this point is more than {max_offset} mm from the one on line {line}"
      :conflicts_with(line) => "line {line} gives this place a different height"
    }

    "line {@line}: {reason}"
  }
}

pub data Reading { line: Int, x: Int, y: Int, z: Height }

// A reading in half the space. It's measured from its batch's anchor.
pub data PackedReading { line: u32, east: Distance, north: Distance, z: Height }
pub type Distance = i32 where -max_offset <= it <= max_offset

// Lines are counted from the start of the batch, and parsing stops at an invalid one.
pub data Batch {
  line_count: Int = 0,
  anchor: (Int, Int) = (0, 0),  // where the first reading is
  packed: List<PackedReading> = [],
  strays: List<Reading> = [],  // the readings that are too far from the anchor to pack
  heading: Int? = none,        // the first line that's a heading, if it's before every reading
  invalid: Invalid? = none,
}

pub simd fn Batch.new(text: [u8]) -> Batch {
  simd512.enable()

  var batch = Batch {}, at: Size = 0
  batch.packed.reserve(text.size / 24)
  while at < text.size and batch.invalid is none {
    batch.line_count += 1
    if at + window_size <= text.size
        and usual_line(text[at..at + window_size]) is some((x, y, z, size)) {
      batch.add(x, y, z)
      at += size
    } else {
      end = at + text[at..].find_or_end('\n')
      batch.add_line(text[at..end])
      at = end + 1
    }
  }

  batch
}

// The readings in the order of their lines, which are counted from the start of the survey.
pub fn Batch.readings(self, lines_before: Int) -> List<Reading> {
  var readings =
    @strays.map(stray => Reading { ..stray, line: line_after(lines_before, stray.line) })
  for PackedReading { line, east, north, z } in @packed {
    (x, y) = @coordinates(east, north)
    readings.push(Reading { line: line_after(lines_before, line), x, y, z })
  }

  readings.sorted_by(reading => reading.line)
}

// The surveyor's coordinates of a place that's within the box around the packed readings.
pub fn Batch.coordinates(self, east: i32, north: i32) -> (Int, Int) {
  x = @anchor.0.checked_add(east) else panic("a reading's x was read as an Int")
  y = @anchor.1.checked_add(north) else panic("a reading's y was read as an Int")
  (x, y)
}

pub fn line_after(lines_before: Int, line: Int) -> Int {
  lines_before.checked_add(line) else panic("an Int can count a survey's lines")
}

inline fn Batch.add(edit self, x: Int, y: Int, z: Height) {
  if @packed.is_empty() { @anchor = (x, y) }

  if distance(x, @anchor.0) is some(east) and distance(y, @anchor.1) is some(north) {
    line = u32.of(@line_count) else panic("a u32 can count a batch's lines")
    @packed.push(PackedReading { line, east, north, z })
  } else {
    @strays.push(Reading { line: @line_count, x, y, z })
  }
}

inline fn distance(coordinate: Int, anchor: Int) -> Distance? {
  Distance.of(try coordinate.checked_sub(anchor))
}

// Takes a line of any kind.
fn Batch.add_line(edit self, whole_line: [u8]) {
  line = @line_count
  match parse_line(whole_line) {
    :blank => {}
    :heading if @packed.is_empty() => @heading = @heading else line
    :heading | :malformed => @invalid = Invalid { line, problem: :malformed }
    :numbers(x, y, height) if Height.of(height) is some(z) => @add(x, y, z)
    :numbers(_, _, _) => @invalid = Invalid { line, problem: :height_out_of_range }
  }
}

type Content = blank | heading | numbers(Int, Int, Int) | malformed

fn parse_line(whole_line: [u8]) -> Content {
  // A file of the wrong kind can be one huge line.
  claim never allocates

  content = whole_line.cut('#').0.trim()
  if content.is_empty() { return :blank }

  fields = if content.has(',') {
    just_three(content.split(','))
  } else {
    just_three(content.words())
  }

  (x, y, z) = fields else return :malformed
  if (x.to_int(), y.to_int(), z.to_int()) is (some(east), some(north), some(height)) {
    return :numbers(east, north, height)
  }

  is_heading =
    x.equals_no_case_ascii("x") and y.equals_no_case_ascii("y") and z.equals_no_case_ascii("z")
  if is_heading { :heading } else { :malformed }
}

// The fields without the spaces around them, or none if there are more or fewer than three.
fn just_three<I: Iterator of [u8]>(take fields: I) -> ([u8], [u8], [u8])? {
  (x, y, z) = (try fields.next(), try fields.next(), try fields.next())
  if fields.next() is not none { return none }
  (x.trim(), y.trim(), z.trim())
}

// This has room for the longest usual line, and for reading 8 bytes at a time within it.
const window_size = 64

// Reads three numbers of up to 16 digits that have just a comma, a space or a tab between them.
// Returns them and the line's size with its ending, or none for any other line.
inline fn usual_line(window: [u8]) -> (Int, Int, Height, Size)? {
  require window.size == window_size

  others = masks.bitmask_x64(k => window[k] -% '0' > 9)
  (x, x_end) = try number_at(window, others, 0)
  (y, y_end) = try number_at(window, others, x_end + 1)
  (z, z_end) = try number_at(window, others, y_end + 1)
  separator = window[x_end]
  if separator is not ',' | ' ' | '\t' or window[y_end] != separator { return none }

  // The next line needn't wait for these numbers if the end of this one is found by itself.
  end = masks.first_set_bit(masks.bitmask_x64(k => window[k] == '\n'))
  if end != z_end + Int(window[z_end] == '\r') { return none }
  (x, y, try Height.of(z), end + 1)
}

// Returns a number and where it ends. `others` has a bit for each byte that isn't a digit.
inline fn number_at(window: [u8], others: u64, at: Size) -> (Int, Size)? {
  require window.size == window_size, at <= 36

  if window[at] != '-' { return digits_at(window, others, at) }
  (number, end) = try digits_at(window, others, at + 1)
  (-number, end)
}

inline fn digits_at(window: [u8], others: u64, at: Size) -> (Int, Size)? {
  require window.size == window_size, at <= 37

  count = masks.first_set_bit(others >> at)
  if count == 0 or count > 16 { return none }

  end = at + count
  if count <= 8 {
    return (eight_digits(window.load_le64(at) <<% (64 - 8 * count)), end)
  }

  leading = eight_digits(window.load_le64(at) <<% (128 - 8 * count))
  (leading * 100_000_000 + eight_digits(window.load_le64(end - 8)), end)
}

// Joins the digits in pairs, then in fours, then all together. A byte of zero counts as a 0.
inline fn eight_digits(bytes: u64) -> Int {
  pairs = ((bytes & 0x0f0f_0f0f_0f0f_0f0f) *% (10 * 0x100 + 1)) >> 8
  fours = ((pairs & 0x00ff_00ff_00ff_00ff) *% (100 * 0x1_0000 + 1)) >> 16
  Int(((fours & 0x0000_ffff_0000_ffff) *% (10_000 * 0x1_0000_0000 + 1)) >> 32)
}
