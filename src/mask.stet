// A set of a frame's cells, with a bit for each. The lowest bit of a word is its leftmost cell.
import masks
import cpu/simd512
import ./grid { Cell, Grid }

part proofs/mask

// Each row starts a new word. The spare bits at the end of a row are always 0.
pub data Mask { width: Size, height: Size, words: List<u64> }
  where words.size == (width + 63) / 64 * height

// A cell or a pixel, for claims. It may be outside the frame.
pub spec data Spot { x: Int, y: Int }

// They're the same, side by side or corner to corner.
pub spec fn Spot.touches(self, other: Spot) -> Bool {
  -1 <= @x - other.x <= 1 and -1 <= @y - other.y <= 1
}

pub spec fn Spot.moved(self, across: Int, down: Int) -> Spot {
  Spot { x: @x + across, y: @y + down }
}

pub spec fn Spot.is_inside(self, width: Int, height: Int) -> Bool {
  0 <= @x < width and 0 <= @y < height
}

// Which word has this cell, in a mask that's so wide.
pub spec fn Spot.word(self, width: Int) -> Int { @y * ((width + 63) / 64) + @x / 64 }

pub spec fn Mask.holds(self, cell: Spot) -> Bool {
  cell.is_inside(@width, @height) and has_bit(@words.get(cell.word(@width)) else 0, cell.x % 64)
}

// It has each of the other's cells, and their neighbors in the frame.
pub spec fn Mask.surrounds(self, other: Mask) -> Bool {
  every cell: Spot {
    every near: Spot {
      if other.holds(cell) and near.touches(cell) and near.is_inside(@width, @height) {
        @holds(near)
      }
    }
  }
}

pub proof fn has_a_word(cell: Spot, width: Int, height: Int) {
  about cell.is_inside(width, height)
  claim if cell.is_inside(width, height) { 0 <= cell.word(width) < (width + 63) / 64 * height }
}

// A stretch of one row.
pub data Run { y: Size, start: Size, end: Size }

pub fn Mask.empty(width: Size, height: Size) -> Mask {
  Mask { width, height, words: List.filled(width.ceil_div(64) * height, 0) }
}

// The cells whose items pass the test.
pub fn Mask.of(grid: Grid, passes: fn(u8) -> Bool) -> Mask {
  Mask.of_pairs(grid, grid, (item, _) => passes(item))
}

pub simd fn Mask.of_pairs(a: Grid, b: Grid, passes: fn(u8, u8) -> Bool) -> Mask {
  simd512.enable()
  words = List.filled_by(a.items.size / 64, word => {
    (some_a, some_b) = (a.items.chunk(word, 64), b.items.chunk(word, 64))
    masks.bitmask_x64(k => passes(some_a[k], some_b[k]))
  })

  Mask.of_words(a.width, a.height, words)
}

// The words' spare bits may be set.
pub fn Mask.of_words(width: Size, height: Size, take words: List<u64>) -> Mask {
  var mask = Mask { width, height, words }
  mask.clear_spare_bits()
  mask
}

// A word whose lowest `count` bits are set, or all of them if that's over 64.
inline fn low_bits(count: Size) -> u64 {
  if count >= 64 { u64.max_value() } else { (u64(1) << count) - 1 }
}

pub fn Mask.fits(self, other: Mask) -> Bool { @width == other.width and @height == other.height }

// The number of words in a row.
pub inline fn Mask.stride(self) -> Size { (@width + 63) / 64 }

pub fn Mask.add(edit self, run: Run) {
  for word in run.start / 64..run.end.ceil_div(64) {
    bits = low_bits(run.end - 64 * word) & ~low_bits(max(run.start - 64 * word, 0))
    @words[run.y * @stride() + word] |= bits
  }
}

pub fn Mask.add_cell(edit self, cell: Cell) {
  require cell.x < @width, cell.y < @height
  claim @fits(old self)
  claim @holds(Spot { x: cell.x, y: cell.y })
  claim every other: Spot { not (old self).holds(other) or @holds(other) }

  @words[cell.y * @stride() + cell.x / 64] |= u64(1) << (cell.x % 64)
}

// The cell may be past the frame's edge.
pub fn Mask.has(self, cell: Cell) -> Bool {
  cell.x < @width
    and cell.y < @height
    and (@words[cell.y * @stride() + cell.x / 64] >> (cell.x % 64)) & 1 == 1
}

pub fn Mask.has_all(self, run: Run) -> Bool {
  every x in run.start..run.end { @has(Cell { x, y: run.y }) }
}

pub fn Mask.is_empty(self) -> Bool { @words.all(word => word == 0) }

pub simd fn Mask.count(self) -> Int { @words.sum(word => word.count_ones()) }

// Returns its runs in reading order.
pub simd fn Mask.runs(self) -> List<Run> {
  var runs = List<Run>()
  for y in 0..@height {
    var start: Size = 0, is_inside = false
    for word, bits in @words.chunk(y, @stride()) {
      var changes = bits ^ ((bits <<% 1) | u64(is_inside))
      while changes != 0 {
        x = 64 * word + masks.first_set_bit(changes)
        if is_inside { runs.push(Run { y, start, end: x }) }
        (start, is_inside) = (x, not is_inside)
        changes = masks.clear_first_set_bit(changes)
      }
    }

    if is_inside { runs.push(Run { y, start, end: @width }) }
  }

  runs
}

// Passes each cell in reading order, with how many came before it.
pub inline fn Mask.each_cell(self, visit: fn(Size, Cell)) {
  var count: Size = 0
  for y in 0..@height {
    for i, word in @words.chunk(y, @stride()) {
      var left = word
      while left != 0 {
        visit(count, Cell { x: 64 * i + masks.first_set_bit(left), y })
        left = masks.clear_first_set_bit(left)
        count += 1
      }
    }
  }
}

// Adds up the items of `values` that are in its cells.
pub fn Mask.total(self, values: Grid) -> Int { total_in(@runs(), values) }

// It has to have a cell.
pub fn Mask.mean(self, values: Grid) -> Int { @total(values) / @count() }

pub simd fn total_in(runs: [Run], values: Grid) -> Int {
  var total = 0
  for run in runs {
    var part: u32 = 0  // A row is far too short for this to wrap.
    for value in values.row(run.y)[run.start..run.end] { part = part +% u32(value) }
    total += part
  }

  total
}

// Changes the items of those `cells`.
pub fn change_items(edit grid: Grid, cells: Mask, f: fn(u8) -> u8) {
  for run in cells.runs() {
    for edit item in grid.row(run.y)[run.start..run.end] { item = f(item) }
  }
}

pub fn copy_items(edit grid: Grid, cells: Mask, from: Grid) {
  for run in cells.runs() {
    grid.row(run.y)[run.start..run.end].copy_from(from.row(run.y)[run.start..run.end])
  }
}

pub fn Mask.union(take self, other: Mask) -> Mask {
  claim result.fits(self) and result.fits(other)
  claim every cell: Spot { result.holds(cell) == (@holds(cell) or other.holds(cell)) }

  @combined(other, (a, b) => a | b)
}

pub fn Mask.intersection(take self, other: Mask) -> Mask {
  claim result.fits(self) and result.fits(other)
  claim every cell: Spot { result.holds(cell) == (@holds(cell) and other.holds(cell)) }

  @combined(other, (a, b) => a & b)
}

pub fn Mask.without(take self, other: Mask) -> Mask {
  claim result.fits(self) and result.fits(other)
  claim every cell: Spot {
    result.holds(cell) == (@holds(cell) and not other.holds(cell))
  }

  @combined(other, (a, b) => a & ~b)
}

simd fn Mask.combined(take self, other: Mask, f: fn(u64, u64) -> u64) -> Mask {
  require @fits(other)
  claim result.fits(self) and result.fits(other)
  claim every i in 0..@words.size { result.words[i] == f(@words[i], other.words[i]) }

  for i in 0..@words.size { @words[i] = f(@words[i], other.words[i]) }
  self
}

pub simd fn Mask.inverted(take self) -> Mask {
  for edit word in @words { word = ~word }
  @clear_spare_bits()
  self
}

fn Mask.clear_spare_bits(edit self) {
  claim @fits(old self)
  claim every cell: Spot { @holds(cell) == (old self).holds(cell) }

  if @width % 64 == 0 { return }
  for y in 0..@height { @clear_spare_bits_of(y) }
}

inline fn Mask.clear_spare_bits_of(edit self, y: Size) {
  proved require @width % 64 != 0, y < @height
  claim every cell: Spot { @holds(cell) == (old self).holds(cell) }

  last = (y + 1) * @stride() - 1

  @words[last] &= low_bits(@width % 64)
}

// Adds every cell that's within `radius` of one, across and down. Each step doubles how far that
// has got.
pub simd fn Mask.grown(take self, radius: Size) -> Mask {
  claim result.fits(self)

  // It has at least each cell's neighbors. That it has no more than it should is only tested.
  claim if radius == 1 { result.surrounds(self) }

  spec start = self
  if @is_empty() { return self }
  var wider = List.filled(@words.size, u64(0)), reached: Size = 0
  while reached < radius {
    invariant @fits(start) and wider.size == @words.size and reached <= radius
    invariant reached > 0 or @words == start.words
    invariant reached != 1 or @surrounds(start)

    step = min(min(reached + 1, radius - reached), 63)
    spread_across(@words, @stride(), step, edit wider)
    spread_down(wider, min(step, @height) * @stride(), edit @words)
    proof if reached == 0 { spread_surrounds(start, wider, self) }
    reached += step
  }

  @clear_spare_bits()
  self
}

inline fn spread_across(words: [u64], stride: Size, step: Size, edit out: [u64]) {
  require out.size == words.size, 1 <= step <= 63, stride > 0
  claim is_spread_across(words, stride, step, out)

  for i in 0..words.size { out[i] = words[i] | (words[i] <<% step) | (words[i] >> step) }
  for first in 1..stride {
    invariant every j in 0..words.size { is_spread_in(words[j], step, out[j]) }

    var i = first
    while i < words.size {
      invariant i >= 1 and i % stride == first
      invariant every j in 1..words.size {
        if 0 < j % stride < first or (j % stride == first and j < i) {
          is_carried(words, j, step, out)
        }
      }

      carry(words, i, step, edit out)
      proof next_in_column(i, stride)
      i += stride
    }
  }
}

// Spreads between word `i` and the one before it.
inline fn carry(words: [u64], i: Size, step: Size, edit out: [u64]) {
  require out.size == words.size, 1 <= step <= 63, 0 < i < words.size
  claim is_carried(words, i, step, out)
  claim every j in 0..words.size {
    every k in 0..64 {
      if has_bit((old out)[j], k) { has_bit(out[j], k) }
    }
  }

  out[i - 1] |= words[i] <<% (64 - step)
  out[i] |= words[i - 1] >> (64 - step)
}

inline fn spread_down(words: [u64], gap: Size, edit out: [u64]) {
  require out.size == words.size, gap <= words.size
  claim is_spread_down(words, gap, out)

  out.copy_from(words)
  add_words(words[gap..], edit out[..words.size - gap])
  add_words(words[..words.size - gap], edit out[gap..])
}

inline fn add_words(words: [u64], edit out: [u64]) {
  require out.size == words.size
  claim every i in 0..words.size { out[i] == ((old out)[i] | words[i]) }

  for i in 0..words.size { out[i] |= words[i] }
}

// Adds all that's below each cell.
pub fn Mask.extended_down(take self) -> Mask {
  stride = @stride()
  for i in stride..@words.size { @words[i] |= @words[i - stride] }
  self
}

pub fn Mask.without_rows_above(take self, y: Size) -> Mask {
  @words[..y * @stride()].fill(0)
  self
}

// Keeps the runs that have one of those `cells`.
pub fn Mask.rows_through(self, cells: Mask) -> Mask {
  others = @without(cells)
  var found = Mask.empty(@width, @height)
  for run in @runs() {
    if not others.has_all(run) { found.add(run) }
  }

  found
}

// The same, for stretches of one column.
pub fn Mask.columns_through(self, cells: Mask) -> Mask {
  stride = @stride()
  var found = @intersection(cells)
  for i in stride..@words.size { found.words[i] |= found.words[i - stride] & @words[i] }
  for i in reverse stride..@words.size {
    found.words[i - stride] |= found.words[i] & @words[i - stride]
  }

  found
}
