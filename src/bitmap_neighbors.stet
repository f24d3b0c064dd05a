// What's beside a bitmap's pixels, or around them.
part of bitmap

// These move a tile's pixels by up to 8 places. Those that leave it are lost.
inline fn to_right(tile: Tile, places: Size) -> Tile {
  (tile & first_columns(8 - places)) <<% places
}

inline fn to_left(tile: Tile, places: Size) -> Tile { (tile >> places) & first_columns(8 - places) }

inline fn first_columns(count: Size) -> Tile { 0x0101_0101_0101_0101 * ((u64(1) << count) - 1) }

// A word can't be shifted by all 64 bits at once.
inline fn lowered(tile: Tile, places: Size) -> Tile { (tile <<% (4 * places)) <<% (4 * places) }

inline fn raised(tile: Tile, places: Size) -> Tile { (tile >> (4 * places)) >> (4 * places) }

// A tile's pixels and their eight neighbors, in three rows of three cells around its own.
inline fn spilled(tile: Tile) -> [[Tile; 3]; 3] {
  rows = spilled_down(tile)
  [spilled_across(rows[0]), spilled_across(rows[1]), spilled_across(rows[2])]
}

inline fn spilled_down(tile: Tile) -> [Tile; 3] {
  [lowered(tile, 7), raised(tile, 1) | tile | lowered(tile, 1), raised(tile, 7)]
}

inline fn spilled_across(tile: Tile) -> [Tile; 3] {
  [to_right(tile, 7), to_left(tile, 1) | tile | to_right(tile, 1), to_left(tile, 7)]
}

// Adds the eight neighbors of each pixel. It may add the spare pixels of a cell at the frame's
// edge.
pub simd fn Bitmap.spread(self) -> Bitmap {
  claim result.fits(self)
  claim every pixel: Spot { result.holds(pixel) == @touches(pixel) } by {
    spread_tile_has_neighbors(self, pixel)
  }

  simd512.enable()
  (near, stride) = (@nearby_cells(), @stride())
  var spread = Builder.new(@groups.size)

  // A row of cells that has been spread up and down, with a blank vector at either end.
  var tall = List.filled(64 * stride + 16, u64(0))
  for row in 0..@rows() {
    invariant spread.groups.size == row * stride and spread.has_spread(self, near)
    invariant tall.size == 64 * stride + 16 and tall[7] == 0 and tall[64 * stride + 8] == 0

    wanted = near.words.chunk(row, stride)
    if wanted.any(cells => cells != 0) { @spread_row(row, edit tall) }
    for word, cells in wanted {
      spec before = spread
      spread.add_widened(cells, tall[64 * word + 7..][..66])
      proof group_is_spread(self, near, row, word, tall, before, spread)
    }
  }

  spread.finish(@columns, @height)
}

// The cells that have any of its pixels, and those beside them.
fn Bitmap.nearby_cells(self) -> Mask {
  claim result.width == @columns and result.height == @rows()
  claim every pixel: Spot { not @touches(pixel) or result.holds(cell_of(pixel)) }

  @cells().grown(1)
}

inline fn Bitmap.spread_row(self, row: Size, edit tall: [Tile]) {
  proved require tall.size == 64 * @stride() + 16, tall[7] == 0, tall[64 * @stride() + 8] == 0
  claim @has_tall_row(row, tall)

  for word in 0..@stride() {
    invariant tall[64 * @stride() + 8] == 0
    invariant every i in 7..64 * word + 8 { tall[i] == @tall_tile(Spot { x: i - 8, y: row }) }

    @spread_up_and_down(row * @stride() + word, edit tall[64 * word + 8..64 * word + 72])
    proof group_is_tall(self, row, word)
  }
}

// Adds a group, given its tiles and one more at either end. Only `cells` may have any pixels.
inline fn Builder.add_widened(edit self, cells: u64, tiles: [Tile]) {
  require tiles.size == 66
  claim @follows(old self)
  claim every k in 0..64 {
    @last_cell(k) == if has_bit(cells, k) { wider(tiles[k], tiles[k + 1], tiles[k + 2]) } else { 0 }
  }

  if cells == 0 { return @add_full(0) }
  @add_vectors(cells, part => widened(tiles, part))
}

inline fn widened(tiles: [Tile], part: Part) -> Vector {
  require tiles.size == 66
  claim every k in 0..8 {
    result[k] == wider(tiles[8 * part + k], tiles[8 * part + k + 1], tiles[8 * part + k + 2])
  }

  vector_of(k => wider(tiles[8 * part + k], tiles[8 * part + k + 1], tiles[8 * part + k + 2]))
}

inline fn wider(left: Tile, own: Tile, right: Tile) -> Tile {
  spilled_across(left)[2] | spilled_across(own)[1] | spilled_across(right)[0]
}

inline fn taller(above: Tile, own: Tile, below: Tile) -> Tile {
  (above >> 56) | (own >> 8) | own | (own <<% 8) | (below <<% 56)
}

// Adds the neighbors of each pixel that are in the same cell.
pub inline fn spread_within(tile: Tile) -> Tile { wider(0, taller(0, tile, 0), 0) }

// A cell's pixels that are at or beside one of those that are given for each column and row.
pub inline fn spread_into(cell: Cell, tile_at: fn(Int, Int) -> Tile) -> Tile {
  var columns = [Tile(0); 3]
  for i in 0..3 {
    x = cell.x + i - 1
    columns[i] = taller(tile_at(x, cell.y - 1), tile_at(x, cell.y), tile_at(x, cell.y + 1))
  }

  wider(columns[0], columns[1], columns[2])
}

inline fn Bitmap.spread_up_and_down(self, group: Size, edit out: [Tile]) {
  require out.size == 64
  claim every k in 0..64 { out[k] == @tall_cell(group, k) }

  above = @groups.get(group - @stride()) else blank
  (own, below) = (@groups[group], @groups.get(group + @stride()) else blank)
  if above.is_blank() and own.is_blank() and below.is_blank() { return out.fill(0) }
  (upper, middle, lower) = (above.list_in(@tiles), own.list_in(@tiles), below.list_in(@tiles))
  for part in 0..8 {
    invariant every k in 0..8 * part { out[k] == @tall_cell(group, k) }

    (a, b, c) = (above.vector(upper, part), own.vector(middle, part), below.vector(lower, part))
    for k in 0..8 {
      invariant every j in 0..8 * part + k { out[j] == @tall_cell(group, j) }

      out[8 * part + k] = taller(a[k], b[k], c[k])
    }
  }
}

// Its pixels that aren't in `other` or beside it. Only what's close enough to matter is spread.
pub fn Bitmap.apart_from(self, other: Bitmap) -> Bitmap {
  claim result.fits(self) and result.fits(other)
  claim every pixel: Spot {
    result.holds(pixel) == (@holds(pixel) and not other.touches(pixel))
  }

  rest = @without(other)
  if rest.is_empty() or other.is_empty() { return rest }
  rest.without(other.inside(rest.nearby_cells()).spread())
}

// Adds every pixel that's within `reach` of one, across and down. Each step doubles how far that
// has got.
pub simd fn Bitmap.around(self, reach: Size) -> Bitmap {
  var around = copy self, reached = 0
  while reached < reach {
    step: Size = min(reached + 1, reach - reached)
    (cells, places) = (step / 8, step % 8)
    near = around.cells().grown(step.ceil_div(8))
    wide = around.with_tiles(near, (x, y) => {
      to_left(around.tile(x - cells - 1, y), 8 - places)
        | to_right(around.tile(x - cells, y), places)
        | to_left(around.tile(x + cells, y), places)
        | to_right(around.tile(x + cells + 1, y), 8 - places)
    })

    around = wide.with_tiles(near, (x, y) => {
      raised(wide.tile(x, y - cells - 1), 8 - places)
        | lowered(wide.tile(x, y - cells), places)
        | raised(wide.tile(x, y + cells), places)
        | lowered(wide.tile(x, y + cells + 1), 8 - places)
    })

    reached += step
  }

  around
}
