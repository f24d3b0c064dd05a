// What's beside a bitmap's pixels, or around them.
part of bitmap

// These move a tile's pixels by up to 8 places. Those that leave it are lost.
inline fn to_right(tile: Tile, places: Size) -> Tile {
  (tile & first_columns(8 - places)) <<% places
}

inline fn to_left(tile: Tile, places: Size) -> Tile { (tile >> places) & first_columns(8 - places) }

inline fn first_columns(count: Size) -> Tile { 0x0101_0101_0101_0101 * ((u64(1) << count) - 1) }

// A word can't be shifted by all 64 bits at once.
inline fn lowered(tile: Tile, places: Size) -> Tile { (tile <<% (4 * places)) <<% (4 * places) }

inline fn raised(tile: Tile, places: Size) -> Tile { (tile >> (4 * places)) >> (4 * places) }

// A tile's pixels and their eight neighbors, in three rows of three cells around its own.
inline fn spilled(tile: Tile) -> [[Tile; 3]; 3] {
  tall = raised(tile, 1) | tile | lowered(tile, 1)
  [spilled_across(lowered(tile, 7)), spilled_across(tall), spilled_across(raised(tile, 7))]
}

inline fn spilled_across(tile: Tile) -> [Tile; 3] {
  [to_right(tile, 7), to_left(tile, 1) | tile | to_right(tile, 1), to_left(tile, 7)]
}

// Adds the eight neighbors of each pixel. It may add the spare pixels of a cell at the frame's
// edge.
pub simd fn Bitmap.spread(self) -> Bitmap {
  claim result.fits(self)

  simd512.enable()
  (near, stride) = (@cells_with(1).grown(1), @stride())
  var spread = Builder.new(@groups.size)

  // A row of cells that has been spread up and down, with a blank vector at either end.
  var tall = List.filled(64 * stride + 16, u64(0))
  for row in 0..@rows() {
    wanted = near.words.chunk(row, stride)
    if wanted.any(cells => cells != 0) {
      for word in 0..stride {
        @spread_up_and_down(row * stride + word, edit tall[8..].chunk(word, 64))
      }
    }

    for word, cells in wanted {
      if cells == 0 {
        spread.add_full(0)
        continue
      }

      tiles = tall[64 * word + 7..][..66]
      spread.add_vectors(cells, part => vector_of(k => {
        x = 8 * part + k
        spilled_across(tiles[x])[2]
          | spilled_across(tiles[x + 1])[1]
          | spilled_across(tiles[x + 2])[0]
      }))
    }
  }

  spread.finish(@columns, @height)
}

inline fn Bitmap.spread_up_and_down(self, group: Size, edit out: [Tile]) {
  require out.size == 64

  above = @groups.get(group - @stride()) else blank
  (own, below) = (@groups[group], @groups.get(group + @stride()) else blank)
  if above.is_blank() and own.is_blank() and below.is_blank() { return out.fill(0) }
  (upper, middle, lower) = (above.list_in(@tiles), own.list_in(@tiles), below.list_in(@tiles))
  for part in 0..8 {
    (a, b, c) = (above.vector(upper, part), own.vector(middle, part), below.vector(lower, part))
    for k in 0..8 {
      out[8 * part + k] = (a[k] >> 56) | (b[k] >> 8) | b[k] | (b[k] <<% 8) | (c[k] <<% 56)
    }
  }
}

// Its pixels that aren't in `other` or beside it. Only what's close enough to matter is spread.
pub fn Bitmap.apart_from(self, other: Bitmap) -> Bitmap {
  rest = @without(other)
  if rest.is_empty() or other.is_empty() { return rest }
  rest.without(other.inside(rest.cells_with(1).grown(1)).spread())
}

// Adds every pixel that's within `reach` of one, across and down. Each step doubles how far that
// has got.
pub simd fn Bitmap.around(self, reach: Size) -> Bitmap {
  var around = copy self, reached = 0
  while reached < reach {
    step: Size = min(reached + 1, reach - reached)
    (cells, places) = (step / 8, step % 8)
    near = around.cells_with(1).grown(step.ceil_div(8))
    wide = around.with_tiles(near, (x, y) => {
      to_left(around.tile(x - cells - 1, y), 8 - places)
        | to_right(around.tile(x - cells, y), places)
        | to_left(around.tile(x + cells, y), places)
        | to_right(around.tile(x + cells + 1, y), 8 - places)
    })

    around = wide.with_tiles(near, (x, y) => {
      raised(wide.tile(x, y - cells - 1), 8 - places)
        | lowered(wide.tile(x, y - cells), places)
        | raised(wide.tile(x, y + cells), places)
        | lowered(wide.tile(x, y + cells + 1), 8 - places)
    })

    reached += step
  }

  around
}
