// A set of a frame's pixels, with a bit for each. The lowest bit of a byte is its leftmost pixel.
import ./grid { Grid }
import ./mask { Mask }

// A cell is a square of pixels that's one byte wide. Figures are tracked by the cell, and strokes
// by the pixel.
pub const cell_size = 8

// `columns` is the number of bytes in a row.
pub data Bitmap { columns: Size, height: Size, bytes: List<u8> }
  where bytes.size == columns * height

pub fn Bitmap.empty(width: Size, height: Size) -> Bitmap {
  columns = width.ceil_div(cell_size)
  Bitmap { columns, height, bytes: List.filled(columns * height, 0) }
}

pub fn Bitmap.row(self, y: Int) -> edit [u8] { @bytes[y * @columns..(y + 1) * @columns] }

pub fn Bitmap.has(self, x: Int, y: Int) -> Bool { ((@row(y)[x / 8] >> (x % 8)) & 1) == 1 }

pub fn Bitmap.add(edit self, x: Int, y: Int) { @row(y)[x / 8] |= u8(1) << (x % 8) }

pub simd fn Bitmap.is_empty(self) -> Bool {
  claim result == every byte in @bytes { byte == 0 }

  var bits: u8 = 0
  for byte in @bytes { bits |= byte }

  bits == 0
}

pub spec fn Bitmap.is_part_of(self, other: Bitmap) -> Bool { @is_within(other, other) }

// Whether each of its pixels is in `a` or in `b`.
pub spec fn Bitmap.is_within(self, a: Bitmap, b: Bitmap) -> Bool {
  a.bytes.size == @bytes.size
    and b.bytes.size == @bytes.size
    and every i in 0..@bytes.size { (@bytes[i] & ~(a.bytes[i] | b.bytes[i])) == 0 }
}

pub simd fn Bitmap.count(self) -> Int {
  var count = 0
  words = @bytes.size / 8
  for word in 0..words { count += @bytes.load_le64(8 * word).count_ones() }
  for byte in @bytes[8 * words..] { count += byte.count_ones() }
  count
}

pub simd fn Bitmap.union(take self, other: Bitmap) -> Bitmap {
  require other.bytes.size == @bytes.size
  claim result.bytes.size == other.bytes.size
  claim every i in 0..other.bytes.size { result.bytes[i] == ((old @bytes)[i] | other.bytes[i]) }

  for i in 0..@bytes.size { @bytes[i] |= other.bytes[i] }
  self
}

pub simd fn Bitmap.intersection(take self, other: Bitmap) -> Bitmap {
  require other.bytes.size == @bytes.size
  claim result.bytes.size == other.bytes.size
  claim every i in 0..other.bytes.size { result.bytes[i] == ((old @bytes)[i] & other.bytes[i]) }

  for i in 0..@bytes.size { @bytes[i] &= other.bytes[i] }
  self
}

pub simd fn Bitmap.without(take self, other: Bitmap) -> Bitmap {
  require other.bytes.size == @bytes.size
  claim result.bytes.size == other.bytes.size
  claim every i in 0..other.bytes.size { result.bytes[i] == ((old @bytes)[i] & ~other.bytes[i]) }

  for i in 0..@bytes.size { @bytes[i] &= ~other.bytes[i] }
  self
}

// Adds the eight neighbors of each pixel. It may set the spare bits at the end of a row.
pub simd fn Bitmap.spread(self) -> Bitmap {
  claim result.bytes.size == @bytes.size

  @spread_by(1)
}

// Adds the eight pixels that are `step` away from each. It's inline so that `spread`, which runs on
// every frame, shifts by a constant.
inline fn Bitmap.spread_by(self, step: Size) -> Bitmap {
  var spread = Bitmap.empty(@columns * cell_size, @height)
  var joined = List.filled(@columns + 2 * (step / 8 + 1), u8(0))
  for y in 0..@height {
    above = @row(max(y - step, 0))
    below = @row(min(y + step, @height - 1))
    spread_row(above, @row(y), below, step, edit joined, edit spread.row(y))
  }

  spread
}

// `joined` is scratch space, with more than a step of zeros at each end.
inline fn spread_row(
  above: [u8],
  row: [u8],
  below: [u8],
  step: Size,
  edit joined: [u8],
  edit out: [u8],
) {
  require above.size == row.size, below.size == row.size, out.size == row.size
  require joined.size == row.size + 2 * (step / 8 + 1)

  (margin, bits) = (step / 8 + 1, step % 8)
  for x in 0..row.size { joined[x + margin] = above[x] | row[x] | below[x] }
  for x in 0..row.size {
    // A byte can't be shifted by all 8 bits at once.
    far = x + 2 * margin
    left = ((joined[x] >> 1) >> (7 - bits)) | (joined[x + 1] <<% bits)
    right = ((joined[far] <<% 1) <<% (7 - bits)) | (joined[far - 1] >> bits)
    out[x] = left | joined[x + margin] | right
  }
}

// Adds every pixel that's within `reach` of one, across and down. Each step doubles how far that
// has got.
pub simd fn Bitmap.around(self, reach: Size) -> Bitmap {
  var around = copy self, reached = 0
  while reached < reach {
    step = min(reached + 1, reach - reached)
    around = around.spread_by(step)
    reached += step
  }

  around
}

// Whether each pixel passes. They're tried row by row, until one fails.
pub fn Bitmap.all(self, passes: fn(Int, Int) -> Bool) -> Bool {
  for at, byte in @bytes {
    if byte == 0 { continue }
    (left, y) = (8 * (at % @columns), at / @columns)
    for x in left..left + 8 {
      if @has(x, y) and not passes(x, y) { return false }
    }
  }

  true
}

// Returns its pixels that are in `seeds`, and all that are joined to those, side by side or corner
// to corner.
pub fn Bitmap.joined_to(self, seeds: Bitmap) -> Bitmap {
  claim result.is_part_of(self)

  var apart = @without(seeds)
  next = @intersection(seeds).spread().intersection(apart)
  if not next.is_empty() {
    _ = next.all((x, y) => {
      apart.remove_joined(x, y)
      true
    })
  }

  @without(apart)
}

fn Bitmap.remove_joined(edit self, first_x: Int, first_y: Int) {
  var pending = Deque<(Int, Int)>()
  pending.push_back((first_x, first_y))
  while pending.pop_front() is some((middle_x, middle_y)) {
    for y in max(middle_y - 1, 0)..min(middle_y + 2, @height) {
      for x in max(middle_x - 1, 0)..min(middle_x + 2, 8 * @columns) {
        if not @has(x, y) { continue }
        @row(y)[x / 8] &= ~(u8(1) << (x % 8))
        pending.push_back((x, y))
      }
    }
  }
}

// Returns how many of the pixels are in each cell.
pub fn Bitmap.count_by_cell(self) -> Grid {
  var counts = Grid.filled(@columns, @height.ceil_div(cell_size), 0)
  for y in 0..@height { add_counts(@row(y), edit counts.row(y / cell_size)) }
  counts
}

// A cell has 64 pixels, so the sum never wraps.
simd fn add_counts(row: [u8], edit counts: [u8]) {
  require counts.size == row.size

  for x in 0..row.size { counts[x] = counts[x] +% u8(row[x].count_ones()) }
}

// The cells that have at least `least` of its pixels.
pub fn Bitmap.cells_with(self, least: u8) -> Mask {
  Mask.of(@count_by_cell(), count => count >= least)
}

// Returns every pixel of those cells.
pub fn Bitmap.of_cells(cells: Mask, height: Size) -> Bitmap {
  var bitmap = Bitmap.empty(cell_size * cells.width, height)
  for run in cells.runs() {
    for y in cell_size * run.y..min(cell_size * (run.y + 1), height) {
      bitmap.row(y)[run.start..run.end].fill(255)
    }
  }

  bitmap
}

pub fn Bitmap.count_in(self, cells: Mask) -> Int {
  Bitmap.of_cells(cells, @height).intersection(self).count()
}
