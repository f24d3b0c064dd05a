// A set of a frame's pixels. Most of a board is blank, so it only stores the cells that are partly
// in the set, and its operations take time in proportion to those.
import masks { Lane64 }
import cpu/simd512
import ./bits { rank }
import ./grid { Cell }
import ./mask { Mask, Run, Spot }

part bitmap_building
part bitmap_combining
part bitmap_joining
part bitmap_meaning
part bitmap_neighbors
part bitmap_vectors
part proofs/bitmap, proofs/counting, proofs/flooding, proofs/spreading

// A cell is a square of pixels. Figures are tracked by the cell, and strokes by the pixel.
pub const cell_size = 8

// How many of a cell's pixels it takes to be more than grain, to be a line of one pixel across it,
// and to be a line of three. The last is a third of the cell.
pub const a_few_pixels = 4
pub const thin_line = 8
pub const thick_line = 22

// A cell's pixels, with a byte for each row. The lowest bit is at the top left.
pub type Tile = u64

const whole: Tile = u64.max_value()

// 64 cells of a row, laid out like a word of a Mask. A `full` cell has all of its pixels, and a
// `mixed` one has only some. Each mixed cell has a tile, and those start at `first` in the bitmap's
// `list`.
data Group { full: u64, mixed: u64, list: u32, first: u16 }

const blank = Group { full: 0, mixed: 0, list: 0, first: 0 }

inline fn Group.is_blank(self) -> Bool { (@full | @mixed) == 0 }

inline fn Group.ends_by(self, end: Lane64) -> Bool { ((@full | @mixed) >> end) == 0 }

pub type Bitmap {
  pub readonly columns: Size,  // In cells.
  pub readonly height: Size,   // In pixels.
  groups: List<Group>,
  tiles: List<List<Tile>> = [],
} where groups.size == (columns + 63) / 64 * ((height + cell_size - 1) / cell_size)
  claim every list in @tiles { list.size >= no_tiles.size }
  claim every group in @groups { group.is_stored_in(list_at(@tiles, group.list)) }
  claim is_trimmed(@groups, @columns)
  claim has_no_stray_pixels(@groups, @tiles)

pub Bitmap is Equal

pub fn Bitmap.empty(width: Size, height: Size) -> Bitmap {
  claim result.columns == width.ceil_div(cell_size) and result.height == height
  claim result.is_blank()

  Bitmap.of_cells(Mask.empty(width.ceil_div(cell_size), height.ceil_div(cell_size)), height)
}

// An empty one of the same size.
pub fn Bitmap.cleared(self) -> Bitmap {
  claim result.fits(self) and result.is_blank()

  Bitmap { columns: @columns, height: @height, groups: List.filled(@groups.size, blank) }
}

// Adds blank rows of pixels at the bottom.
pub fn Bitmap.heightened(self, more: Size) -> Bitmap {
  var groups = copy @groups
  groups.grow_to(@stride() * (@height + more).ceil_div(cell_size), blank)
  proof full_cells_are_counted(@groups, groups, @tiles)
  Bitmap { columns: @columns, height: @height + more, groups, tiles: @tiles }
}

// Returns every pixel of those cells.
pub fn Bitmap.of_cells(cells: Mask, height: Size) -> Bitmap {
  require cells.height == (height + cell_size - 1) / cell_size
  claim result.columns == cells.width and result.height == height
  claim every pixel: Spot { result.holds(pixel) == cells.holds(cell_of(pixel)) }

  groups = cells.words.map(full => Group { ..blank, full })
  check_spare_cells(groups, cells.width)
  proof full_cells_are_counted([], groups, [])
  Bitmap { columns: cells.width, height, groups }
}

fn check_spare_cells(groups: [Group], columns: Size) {
  claim is_trimmed(groups, columns)

  if columns % 64 == 0 { return }
  stride = (columns + 63) / 64
  var last = stride - 1
  while last < groups.size {
    invariant last >= 0 and last % stride == stride - 1
    invariant every i in 0..min(last, groups.size) {
      i % stride != stride - 1 or groups[i].ends_by(columns % 64)
    }

    if not groups[last].ends_by(columns % 64) { panic("a cell past the frame's edge is blank") }
    last += stride
  }
}

// Returns the pixels of those cells that pass the test.
pub fn Bitmap.drawn(cells: Mask, height: Size, has: fn(Int, Int) -> Bool) -> Bitmap {
  Bitmap.empty(cell_size * cells.width, height).with_tiles(cells, (column, row) => {
    var tile: Tile = 0
    for k in 0..64 {
      if has(8 * column + k % 8, 8 * row + k / 8) { tile |= bit(k) }
    }

    tile
  })
}

// Takes a mask that has a bit for each pixel.
pub fn Bitmap.of_pixels(pixels: Mask) -> Bitmap {
  claim every pixel: Spot { not pixels.holds(pixel) or result.holds(pixel) }

  (columns, rows) = (pixels.width.ceil_div(cell_size), pixels.height.ceil_div(cell_size))
  stride = (columns + 63) / 64
  var built = Builder.new(stride * rows)
  for i in 0..stride * rows {
    invariant built.groups.size == i
    invariant every j in 0..i {
      every k in 0..64 {
        is_tile_of(pixels, Spot { x: 64 * (j % stride) + k, y: j / stride }, built.cell(j, k))
      }
    }

    built.add_group(0, whole, k => tile_from(pixels, 64 * (i % stride) + k, i / stride))
  }

  bitmap = built.finish(columns, pixels.height)
  prove every pixel: Spot {
    if pixels.holds(pixel) { bitmap.holds(pixel) }
  } by {
    spec cell = cell_of(pixel)
    prove cell.is_inside(columns, rows) and pixel_at(cell, place_of(pixel)) == pixel
    mask.has_a_word(cell, columns, rows)
    mask.column_of(cell.y, stride, cell.x / 64)
    prove cell.word(columns) / stride == cell.y
  }

  bitmap
}

fn tile_from(pixels: Mask, column: Size, row: Size) -> Tile {
  claim is_tile_of(pixels, Spot { x: column, y: row }, result)
  claim never panics

  var tile: Tile = 0
  for k in 0..64 {
    invariant every j in 0..64 {
      has_bit(tile, j) == (j < k and pixels.holds(pixel_at(Spot { x: column, y: row }, j)))
    }

    (x, y) = (8 * column + k % 8, 8 * row + k / 8)
    if x < pixels.width and y < pixels.height and pixels.has(Cell { x, y }) { tile |= bit(k) }
  }

  tile
}

// Takes a tile for each of those cells, in reading order.
pub simd fn Bitmap.of_tiles(cells: Mask, height: Size, tiles: [Tile]) -> Bitmap {
  var result = Builder.new(cells.words.size), first: Size = 0
  for word in cells.words {
    result.add_group(0, word, k => tiles[first + bits_below(word, k)])
    first += word.count_ones()
  }

  result.finish(cells.width, height)
}

// Returns the tile of each of those cells, in reading order.
pub simd fn Bitmap.tiles_in(self, cells: Mask) -> List<Tile> {
  var found = List.filled(cells.count(), Tile(0)), count: Size = 0
  for i, group in @groups {
    tiles = group.list_in(@tiles)
    each_bit(cells.words[i], k => {
      found[count] = group.tile(tiles, k)
      count += 1
    })
  }

  found
}

// Adds to each of those cells the pixels that are given for its column and row.
inline fn Bitmap.with_tiles(self, cells: Mask, tile_at: fn(Int, Int) -> Tile) -> Bitmap {
  var result = Builder.new(@groups.size)
  stride = @stride()
  for row in 0..@rows() {
    for word in 0..stride {
      i = row * stride + word
      (group, wanted) = (@groups[i], cells.words[i])
      result.add_group(group.full, (wanted | group.mixed) & ~group.full, k => {
        added = if (wanted & bit(k)) != 0 { tile_at(64 * word + k, row) } else { 0 }
        @tile_in(i, k) | added
      })
    }
  }

  result.finish(@columns, @height)
}

inline fn bit(k: Lane64) -> u64 { u64(1) << k }

// How many of the word's bits are set below that one.
inline fn bits_below(word: u64, k: Lane64) -> Size {
  claim result == rank(word, k) by { bits.rank_counts_ones(word, k) }

  (word & (bit(k) -% 1)).count_ones()
}

// Passes the place of each bit that's set.
pub inline fn each_bit(word: u64, visit: fn(Int)) {
  var left = word
  while left != 0 {
    visit(masks.first_set_bit(left))
    left = masks.clear_first_set_bit(left)
  }
}

pub fn Bitmap.fits(self, other: Bitmap) -> Bool {
  @columns == other.columns and @height == other.height
}

inline fn Bitmap.stride(self) -> Size { (@columns + 63) / 64 }

inline fn Bitmap.rows(self) -> Size { (@height + cell_size - 1) / cell_size }

// It reads a tile even if the cell has none, which is quicker than a branch that's hard to predict.
inline fn Group.tile(self, tiles: [Tile], k: Lane64) -> Tile {
  claim result == @cell(tiles, k)

  next = tiles.get(@position(k)) else 0
  part = if (@mixed & bit(k)) != 0 { next } else { 0 }
  if (@full & bit(k)) != 0 { whole } else { part }
}

inline fn Group.position(self, k: Lane64) -> Size { Int(@first) + bits_below(@mixed, k) }

inline fn Group.list_in(self, lists: [List<Tile>]) -> [Tile] {
  if @list < lists.size { lists[@list][..] } else { no_tiles }
}

// Each list ends with these, so that a vector can be read from anywhere in it.
const no_tiles: Vector = [0; 8]

inline fn Bitmap.tile_in(self, group: Size, k: Lane64) -> Tile {
  claim result == @cell(group, k)

  @groups[group].tile(@groups[group].list_in(@tiles), k)
}

// A cell outside the frame is blank.
pub inline fn Bitmap.tile(self, column: Int, row: Int) -> Tile {
  claim result == @tile_of(Spot { x: column, y: row })

  if not (0 <= column < @columns and 0 <= row < @rows()) { return 0 }
  @tile_in(row * @stride() + column / 64, column % 64)
}

pub fn Bitmap.has(self, x: Size, y: Size) -> Bool {
  claim result == @holds(Spot { x, y })

  ((@tile(x / 8, y / 8) >> (8 * (y % 8) + x % 8)) & 1) == 1
}

// Returns a row of pixels, with a byte for each cell. The lowest bit is the leftmost pixel.
pub simd fn Bitmap.row(self, y: Size) -> List<u8> {
  var bytes = List.filled(@columns, u8(0))
  @each_tile(y / 8, (column, tile) => { bytes[column] = u8.wrap(tile >> (8 * (y % 8))) })
  bytes
}

// Returns its runs of pixels, in reading order.
pub fn Bitmap.runs(self) -> List<Run> {
  var runs = List<Run>(), tiles = List<(Size, Tile)>()
  for row in 0..@rows() {
    tiles.clear()
    @each_tile(row, (column, tile) => tiles.push((column, tile)))
    for line in 0..cell_size {
      y = cell_size * row + line
      for (column, tile) in tiles {
        each_bit((tile >> (8 * line)) & 255, k => add_pixel(edit runs, cell_size * column + k, y))
      }
    }
  }

  runs
}

inline fn add_pixel(edit runs: List<Run>, x: Size, y: Size) {
  if edit runs.last() is some(last) and last.y == y and last.end == x {
    last.end += 1
  } else {
    runs.push(Run { y, start: x, end: x + 1 })
  }
}

// Passes the column and the tile of each cell in the row that isn't blank.
inline fn Bitmap.each_tile(self, row: Size, visit: fn(Size, Tile)) {
  for word in 0..@stride() {
    i = row * @stride() + word
    (group, tiles) = (@groups[i], @groups[i].list_in(@tiles))
    each_bit(group.full | group.mixed, k => visit(64 * word + k, group.tile(tiles, k)))
  }
}

// Whether each pixel passes. None is tried after one has failed.
pub fn Bitmap.all(self, passes: fn(Int, Int) -> Bool) -> Bool {
  var has_passed = true
  for row in 0..@rows() {
    @each_tile(row, (column, tile) => each_bit(tile, k => {
      has_passed = has_passed and passes(8 * column + k % 8, 8 * row + k / 8)
    }))

    if not has_passed { break }
  }

  has_passed
}

pub fn Bitmap.is_empty(self) -> Bool {
  claim result == @is_blank() by { blank_groups_have_no_pixels(self) }

  @groups.all(group => group.is_blank())
}

pub simd fn Bitmap.count(self) -> Int {
  claim result == @area()

  64 * @groups.sum(group => group.full.count_ones())
    + @tiles.sum(list => list.sum(tile => tile.count_ones()))
}

pub simd fn Bitmap.count_in(self, cells: Mask) -> Int {
  var count = 0
  for i, group in @groups {
    tiles = group.list_in(@tiles)
    each_bit((group.full | group.mixed) & cells.words[i], k => {
      count += group.tile(tiles, k).count_ones()
    })
  }

  count
}

// The cells that have any of its pixels.
pub simd fn Bitmap.cells(self) -> Mask {
  claim result.width == @columns and result.height == @rows()
  claim every pixel: Spot { not @holds(pixel) or result.holds(cell_of(pixel)) }

  words = List.filled_by(@groups.size, i => @groups[i].full | @groups[i].mixed)
  Mask { width: @columns, height: @rows(), words }
}

// The cells that have at least `least` of its pixels.
pub simd fn Bitmap.cells_with(self, least: Int) -> Mask {
  require 1 <= least <= 64

  words = List.filled_by(@groups.size, i => {
    group = @groups[i]
    tiles = @groups[i].list_in(@tiles)
    var word = group.full, at = Int(group.first)
    each_bit(group.mixed, k => {
      word |= if tiles[at].count_ones() >= least { bit(k) } else { 0 }
      at += 1
    })

    word
  })

  Mask { width: @columns, height: @rows(), words }
}
