// A set of a frame's pixels. Most of a board is blank, so it only stores the cells that are partly
// in the set, and its operations take time in proportion to those.
import masks
import ./mask { Mask, low_bits }

part bitmap_neighbors

// A cell is a square of pixels. Figures are tracked by the cell, and strokes by the pixel.
pub const cell_size = 8

// A cell's pixels, with a byte for each row. The lowest bit is at the top left.
type Tile = u64

const whole: Tile = u64.max_value()

// 64 cells of a row, laid out like a word of a Mask. A `full` cell has all of its pixels, and a
// `mixed` one has only some. Each mixed cell has a tile, and `first` is where those start.
data Group { full: u64, mixed: u64, first: Size }

pub type Bitmap {
  pub readonly columns: Size,  // In cells.
  pub readonly height: Size,   // In pixels.
  groups: List<Group>,
  tiles: List<Tile>,
}

pub Bitmap is Equal

pub fn Bitmap.empty(width: Size, height: Size) -> Bitmap {
  Bitmap { columns: width.ceil_div(cell_size), height: 0, groups: [], tiles: [] }.heightened(height)
}

// An empty one of the same size.
pub fn Bitmap.cleared(self) -> Bitmap {
  groups = List.filled(@groups.size, Group { full: 0, mixed: 0, first: 0 })
  Bitmap { columns: @columns, height: @height, groups, tiles: [] }
}

// Adds blank rows of pixels at the bottom.
pub fn Bitmap.heightened(take self, more: Size) -> Bitmap {
  @height += more
  @groups.grow_to(@stride() * @rows(), Group { full: 0, mixed: 0, first: @tiles.size })
  self
}

// Returns every pixel of those cells.
pub fn Bitmap.of_cells(cells: Mask, height: Size) -> Bitmap {
  groups = cells.words.map(full => Group { full, mixed: 0, first: 0 })
  Bitmap { columns: cells.width, height, groups, tiles: [] }
}

// Returns the pixels of those cells that pass the test.
pub fn Bitmap.drawn(cells: Mask, height: Size, has: fn(Int, Int) -> Bool) -> Bitmap {
  Bitmap.empty(cell_size * cells.width, height).with_tiles(cells, (column, row) => {
    masks.bitmask_x64(k => has(8 * column + k % 8, 8 * row + k / 8))
  })
}

// Adds to each of those cells the pixels that are given for its column and row.
inline fn Bitmap.with_tiles(self, cells: Mask, tile_at: fn(Int, Int) -> Tile) -> Bitmap {
  var result = @unbuilt(@tiles.size)
  stride = @stride()
  for row in 0..@rows() {
    for word in 0..stride {
      (group, wanted) = (@groups[row * stride + word], cells.words[row * stride + word])
      result.add_group(group.full, wanted | group.mixed, bit => {
        added = if (wanted & bit) != 0 { tile_at(64 * word + bit.trailing_zeros(), row) } else { 0 }
        @tile_in(group, bit) | added
      })
    }
  }

  result
}

// Adds a row of cells at the bottom, of which `height` rows of pixels are in the frame. `lines` has
// eight rows of pixels, with a byte for each cell. Each is padded with zeros to a multiple of 64.
pub simd fn Bitmap.add_strip(edit self, lines: [u8], height: Size) {
  require lines.size == 8 * 64 * @stride(), @height % cell_size == 0, height <= cell_size

  @height += height
  for word in 0..@stride() {
    var bytes = [[u8(0); 64]; 8], joined = [u8(0); 64]
    for y in 0..8 {
      part = lines.chunk(y * @stride() + word, 64)
      for k in 0..64 { bytes[y][k] = part[k] }
      for k in 0..64 { joined[k] |= part[k] }
    }

    @add_group(0, masks.bitmask_x64(k => joined[k] != 0), bit => {
      var tile: Tile = 0
      for y in 0..8 { tile |= u64(bytes[y][bit.trailing_zeros()]) << (8 * y) }
      tile
    })
  }
}

// One of the same size, whose groups have yet to be added.
inline fn Bitmap.unbuilt(self, room_for_tiles: Size) -> Bitmap {
  var result = Bitmap { columns: @columns, height: @height, groups: [], tiles: [] }
  result.groups.reserve(@groups.size)
  result.tiles.reserve(room_for_tiles)
  result
}

// Takes the cells that are known to be full, and the others that may have any pixels. `tile_at` is
// given the bit of each of those.
inline fn Bitmap.add_group(edit self, full: u64, others: u64, tile_at: fn(u64) -> Tile) {
  var group = Group { full, mixed: 0, first: @tiles.size }
  each_bit(others & ~full, bit => {
    tile = tile_at(bit)
    if tile == whole {
      group.full |= bit
    } else if tile != 0 {
      group.mixed |= bit
      @tiles.push(tile)
    }
  })

  @groups.push(group)
}

// Passes each bit that's set, as a word that has only that one.
inline fn each_bit(bits: u64, visit: fn(u64)) {
  var left = bits
  while left != 0 {
    rest = masks.clear_first_set_bit(left)
    visit(left ^ rest)
    left = rest
  }
}

pub fn Bitmap.fits(self, other: Bitmap) -> Bool { @groups.size == other.groups.size }

inline fn Bitmap.stride(self) -> Size { (@columns + 63) / 64 }

inline fn Bitmap.rows(self) -> Size { (@height + cell_size - 1) / cell_size }

// It reads a tile even if the cell has none, which is quicker than a branch that's hard to predict.
inline fn Bitmap.tile_in(self, group: Group, bit: u64) -> Tile {
  next = @tiles.get(group.first + (group.mixed & (bit -% 1)).count_ones()) else 0
  part = if (group.mixed & bit) != 0 { next } else { 0 }
  if (group.full & bit) != 0 { whole } else { part }
}

// A cell outside the frame is blank.
inline fn Bitmap.tile(self, column: Int, row: Int) -> Tile {
  if not (0 <= column < @columns and 0 <= row < @rows()) { return 0 }
  @tile_in(@groups[row * @stride() + column / 64], u64(1) << (column % 64))
}

pub fn Bitmap.has(self, x: Size, y: Size) -> Bool {
  ((@tile(x / 8, y / 8) >> (8 * (y % 8) + x % 8)) & 1) == 1
}

// Returns a row of pixels, with a byte for each cell. The lowest bit is the leftmost pixel.
pub simd fn Bitmap.row(self, y: Size) -> List<u8> {
  var bytes = List.filled(@columns, u8(0))
  @each_tile(y / 8, (column, tile) => { bytes[column] = u8.wrap(tile >> (8 * (y % 8))) })
  bytes
}

// Passes the column and the tile of each cell in the row that isn't blank.
inline fn Bitmap.each_tile(self, row: Size, visit: fn(Size, Tile)) {
  for word, group in @groups.chunk(row, @stride()) {
    each_bit(group.full | group.mixed, bit => {
      visit(64 * word + bit.trailing_zeros(), @tile_in(group, bit))
    })
  }
}

// Whether each pixel passes. None is tried after one has failed.
pub fn Bitmap.all(self, passes: fn(Int, Int) -> Bool) -> Bool {
  var has_passed = true
  for row in 0..@rows() {
    @each_tile(row, (column, tile) => each_bit(tile, bit => {
      k = bit.trailing_zeros()
      has_passed = has_passed and passes(8 * column + k % 8, 8 * row + k / 8)
    }))

    if not has_passed { break }
  }

  has_passed
}

pub fn Bitmap.is_empty(self) -> Bool { @tiles.is_empty() and @groups.all(group => group.full == 0) }

pub spec fn Bitmap.is_part_of(self, other: Bitmap) -> Bool { @is_within(other, other) }

// Whether each of its pixels is in `a` or in `b`.
pub spec fn Bitmap.is_within(self, a: Bitmap, b: Bitmap) -> Bool {
  @fits(a)
    and @fits(b)
    and every i in 0..64 * @groups.size { (@cell(i) & ~(a.cell(i) | b.cell(i))) == 0 }
}

// Counts the cells in reading order, along with the spare ones at the end of each row.
spec fn Bitmap.cell(self, i: Int) -> Tile { @tile_in(@groups[i / 64], u64(1) << (i % 64)) }

pub simd fn Bitmap.count(self) -> Int {
  64 * @groups.sum(group => group.full.count_ones()) + @tiles.sum(tile => tile.count_ones())
}

pub fn Bitmap.count_in(self, cells: Mask) -> Int { @inside(cells).count() }

// The cells that have at least `least` of its pixels.
pub simd fn Bitmap.cells_with(self, least: Int) -> Mask {
  require 1 <= least <= 64

  words = @groups.map(group => {
    if least == 1 { return group.full | group.mixed }
    var word = group.full, at = group.first
    each_bit(group.mixed, bit => {
      word |= if @tiles[at].count_ones() >= least { bit } else { 0 }
      at += 1
    })

    word
  })

  Mask { width: @columns, height: @rows(), words }
}

// Its pixels that are in those cells.
pub fn Bitmap.inside(self, cells: Mask) -> Bitmap { @intersection(Bitmap.of_cells(cells, @height)) }

pub simd fn Bitmap.union(self, other: Bitmap) -> Bitmap { @combined(other, (a, b) => a | b) }

pub simd fn Bitmap.intersection(self, other: Bitmap) -> Bitmap { @combined(other, (a, b) => a & b) }

pub simd fn Bitmap.without(self, other: Bitmap) -> Bitmap { @combined(other, (a, b) => a & ~b) }

// `f` works bit by bit.
inline fn Bitmap.combined(self, other: Bitmap, f: fn(u64, u64) -> u64) -> Bitmap {
  require @fits(other)

  var result = @unbuilt(max(@tiles.size, other.tiles.size))
  for i, a in @groups {
    b = other.groups[i]

    // A cell's tiles only matter if it makes a difference whether they're blank or whole.
    (any_a, any_b) = (a.full | a.mixed, b.full | b.mixed)
    (p, q, r, s) = (f(a.full, b.full), f(a.full, any_b), f(any_a, b.full), f(any_a, any_b))
    result.add_group(
      p & q & r & s,
      p | q | r | s,
      bit => f(@tile_in(a, bit), other.tile_in(b, bit)),
    )
  }

  result
}
