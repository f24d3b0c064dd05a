// Where the board is in a frame, and the size of its pages.

// A corner is between pixels, so one can be at a frame's far edge.
pub data Corner { x: u16, y: u16 }

// The board's own top left, top right, bottom right and bottom left corners. It's always convex.
pub type Outline { pub readonly corners: [Corner; 4] }

pub table Flaw | message: Str {
  not_numbers  | "it must be four or eight whole numbers, with commas between them"
  inside_out   | "RIGHT must be greater than LEFT, and BOTTOM greater than TOP"
  in_line      | "three of its corners are in line"
  crossed      | "its outline crosses itself"
  dented       | "its outline has a dent"
  too_large    | "a page would have a side of over 65535 pixels"
}

pub fn Outline.of(corners: [Corner; 4]) -> Outline {
  outline = Outline { corners }
  bends = List.filled_by(4, i => outline.bend(i))
  if bends.has(0) { fail Flaw.in_line }
  match bends.count(bend => bend > 0) {
    2 => fail Flaw.crossed
    1 | 3 => fail Flaw.dented
    else => {}
  }

  if max(outline.page_width(), outline.page_height()) > 65535 { fail Flaw.too_large }
  outline
}

pub fn Outline.of_frame(width: u16, height: u16) -> Outline {
  require width > 0, height > 0

  Outline { corners: rectangle(0, 0, width, height) }
}

fn rectangle(left: u16, top: u16, right: u16, bottom: u16) -> [Corner; 4] {
  [
    Corner { x: left, y: top },
    Corner { x: right, y: top },
    Corner { x: right, y: bottom },
    Corner { x: left, y: bottom },
  ]
}

// What `--board` asks for, before the frame's size is known.
pub type Choice = whole_frame | part(Outline) | beyond_any_frame

pub fn Choice.read(text: Str) -> Choice {
  words = text.split(',').list()
  if words.size is not 4 | 8 or not words.all(is_whole_number) { fail Flaw.not_numbers }
  numbers = words.filter_map(word => u16.of(try word.to_int()))
  if numbers.size < words.size { return :beyond_any_frame }
  if numbers is [left, top, right, bottom] {
    if right <= left or bottom <= top { fail Flaw.inside_out }
    return :part(Outline.of(rectangle(left, top, right, bottom)))
  }

  var corners = [Corner { x: 0, y: 0 }; 4]
  for i in 0..4 {
    corners[i] = Corner { x: numbers[2 * i], y: numbers[2 * i + 1] }
  }

  :part(Outline.of(corners))
}

fn is_whole_number(word: Str) -> Bool {
  digits = word.trim_prefix("-")
  not digits.is_empty() and digits.bytes.all(byte => byte.is_digit())
}

// Returns none if a corner is outside the frame.
pub fn Choice.in_frame(self, width: u16, height: u16) -> Outline? {
  match self {
    :whole_frame => Outline.of_frame(width, height)
    :part(outline) if outline.corners.all(at => at.x <= width and at.y <= height) => outline
    else => none
  }
}

// The width and the height of the smallest frame that has all of it.
pub fn Outline.reach(self) -> (u16, u16) {
  var width: u16 = 0, height: u16 = 0
  for corner in @corners {
    (width, height) = (max(width, corner.x), max(height, corner.y))
  }

  (width, height)
}

// Side 0 is the top, and each side runs from the corner of that number to the next.
pub type Side = Int where 0 <= it < 4

pub fn Outline.step(self, side: Side) -> (Int, Int) {
  (from, to) = (@corners[side], @corners[(side + 1) % 4])
  (Int(to.x) - from.x, Int(to.y) - from.y)
}

// Twice the area of the triangle that a corner makes with its neighbors. It's negative in a mirror.
pub fn Outline.bend(self, corner: Side) -> Int {
  (before, after) = (@step((corner + 3) % 4), @step(corner))
  before.0 * after.1 - before.1 * after.0
}

// It's rounded up.
fn Outline.length(self, side: Side) -> Int {
  (across, down) = @step(side)
  square = across * across + down * down
  root = square.isqrt()
  if root * root < square { root + 1 } else { root }
}

pub fn Outline.page_width(self) -> Int { max(@length(0), @length(2)) }

pub fn Outline.page_height(self) -> Int { max(@length(1), @length(3)) }

// How far the center of a pixel is on the board's side of that line, in a unit of the line's own.
pub fn Outline.depth(self, side: Side, x: Int, y: Int) -> Int {
  (from, (across, down)) = (@corners[side], @step(side))
  to_the_right = across * (2 * (y - from.y) + 1) - down * (2 * (x - from.x) + 1)
  if @bend(0) > 0 { to_the_right } else { -to_the_right }
}

// A pixel is on the board if its center is inside the outline or on it.
pub fn Outline.has(self, x: Int, y: Int) -> Bool {
  @depth(0, x, y) >= 0 and @depth(1, x, y) >= 0 and @depth(2, x, y) >= 0 and @depth(3, x, y) >= 0
}

// The center of the pixel is on the line of that side, or on the same hand as the board.
spec fn Outline.is_within(self, side: Int, x: Int, y: Int) -> Bool {
  (from, to) = (@corners[side % 4], @corners[(side + 1) % 4])
  hand = (Int(to.x) - from.x) * (2 * y + 1 - 2 * Int(from.y))
    - (Int(to.y) - from.y) * (2 * x + 1 - 2 * Int(from.x))
  if @bend(0) > 0 { hand >= 0 } else { hand <= 0 }
}

pub spec fn Outline.holds(self, x: Int, y: Int) -> Bool {
  every side in 0..4 { @is_within(side, x, y) }
}

// Returns where the board's pixels start and end in a row that's `width` long.
pub fn Outline.span(self, y: Int, width: Size) -> (Size, Size) {
  claim result.0 <= result.1 <= width
  claim every x in 0..width { (result.0 <= x < result.1) == @holds(x, y) }

  var span = (0, Int(width))
  for side in 0..4 { span = @clipped(span.0, span.1, side, y) }

  if span.0 < span.1 { (span.0, span.1) } else { (0, 0) }
}

fn Outline.clipped(self, start: Int, end: Int, side: Side, y: Int) -> (Int, Int) {
  claim start <= result.0 and result.1 <= end
  claim every x in start..end { (result.0 <= x < result.1) == @is_within(side, x, y) }

  first = @depth(side, 0, y)
  slope = @depth(side, 1, y) - first
  prove every x in start..end { @is_within(side, x, y) == (first + slope * x >= 0) }
  if slope > 0 { return (max(start, -first.floor_div(slope)), end) }
  if slope < 0 { return (start, min(end, first.floor_div(-slope) + 1)) }
  (start, if first < 0 { min(start, end) } else { end })
}
