// What's beside a bitmap's pixels, around them or joined to them.
part of bitmap

// These move a tile's pixels by up to 8 places. Those that leave it are lost.
inline fn to_right(tile: Tile, places: Size) -> Tile {
  (tile & first_columns(8 - places)) <<% places
}

inline fn to_left(tile: Tile, places: Size) -> Tile { (tile >> places) & first_columns(8 - places) }

inline fn first_columns(count: Size) -> Tile { 0x0101_0101_0101_0101 * ((u64(1) << count) - 1) }

// A word can't be shifted by all 64 bits at once.
inline fn lowered(tile: Tile, places: Size) -> Tile { (tile <<% (4 * places)) <<% (4 * places) }

inline fn raised(tile: Tile, places: Size) -> Tile { (tile >> (4 * places)) >> (4 * places) }

// A tile's pixels and their eight neighbors, in three rows of three cells around its own.
inline fn spilled(tile: Tile) -> [[Tile; 3]; 3] {
  tall = raised(tile, 1) | tile | lowered(tile, 1)
  [spilled_across(lowered(tile, 7)), spilled_across(tall), spilled_across(raised(tile, 7))]
}

inline fn spilled_across(tile: Tile) -> [Tile; 3] {
  [to_right(tile, 7), to_left(tile, 1) | tile | to_right(tile, 1), to_left(tile, 7)]
}

// Adds the eight neighbors of each pixel. It may add the spare pixels of a cell at the frame's
// edge.
pub simd fn Bitmap.spread(self) -> Bitmap {
  (near, stride) = (@cells_with(1).grown(1), @stride())
  var spread = Builder.new(@groups.size)

  // These are three rows of cells, each with a spare one at either end.
  var above = List.filled(64 * stride + 2, u64(0)), middle = copy above, below = copy above
  for row in 0..=@rows() {
    if row < @rows() {
      @each_tile(row, (column, tile) => {
        parts = spilled(tile)
        for k in 0..3 {
          above[column + k] |= parts[0][k]
          middle[column + k] |= parts[1][k]
          below[column + k] |= parts[2][k]
        }
      })
    }

    if row == 0 {
      above.fill(0)
    } else {
      spread.move_in(edit above[1..], near.words.chunk(row - 1, stride))
    }

    swap(edit above, edit middle)
    swap(edit middle, edit below)
  }

  spread.finish(@columns, @height)
}

// Adds a row of cells, which are blank apart from those that are `wanted`, and clears their tiles.
inline fn Builder.move_in(edit self, edit tiles: [Tile], wanted: [u64]) {
  for word, cells in wanted {
    edit part = tiles.chunk(word, 64)
    used = if cells == 0 { 0 } else { cells & masks.bitmask_x64(k => part[k] != 0) }
    @add_group(0, used, bit => replace(edit part[bit.trailing_zeros()], 0))
  }
}

// Its pixels that aren't in `other` or beside it. Only what's close enough to matter is spread.
pub fn Bitmap.apart_from(self, other: Bitmap) -> Bitmap {
  rest = @without(other)
  if rest.is_empty() or other.is_empty() { return rest }
  rest.without(other.inside(rest.cells_with(1).grown(1)).spread())
}

// Adds every pixel that's within `reach` of one, across and down. Each step doubles how far that
// has got.
pub simd fn Bitmap.around(self, reach: Size) -> Bitmap {
  var around = copy self, reached = 0
  while reached < reach {
    step: Size = min(reached + 1, reach - reached)
    (cells, places) = (step / 8, step % 8)
    near = around.cells_with(1).grown(step.ceil_div(8))
    wide = around.with_tiles(near, (x, y) => {
      to_left(around.tile(x - cells - 1, y), 8 - places)
        | to_right(around.tile(x - cells, y), places)
        | to_left(around.tile(x + cells, y), places)
        | to_right(around.tile(x + cells + 1, y), 8 - places)
    })

    around = wide.with_tiles(near, (x, y) => {
      raised(wide.tile(x, y - cells - 1), 8 - places)
        | lowered(wide.tile(x, y - cells), places)
        | raised(wide.tile(x, y + cells), places)
        | lowered(wide.tile(x, y + cells + 1), 8 - places)
    })

    reached += step
  }

  around
}

// Returns its pixels that are in `seeds`, and all that are joined to those, side by side or corner
// to corner.
pub fn Bitmap.joined_to(self, seeds: Bitmap) -> Bitmap {
  tested claim result.is_part_of(self)

  (sown, rest) = (@intersection(seeds), @without(seeds))
  next = rest.without(rest.apart_from(sown))
  if next.is_empty() { sown } else { @without(rest.without_joined(next)) }
}

// Pixels of one cell that a flood has got to.
data Inflow { column: Int, row: Int, pixels: Tile }

// Floods its pixels from `starts`, a cell at a time, and returns those that stay dry.
simd fn Bitmap.without_joined(self, starts: Bitmap) -> Bitmap {
  var dry = @with_every_tile(), pending = Deque<Inflow>()
  for first_row in 0..@rows() {
    starts.each_tile(first_row, (column, pixels) => {
      pending.push_back(Inflow { column, row: first_row, pixels })
    })

    while pending.pop_front() is some(inflow) {
      for y, parts in spilled(dry.flood(inflow)) {
        for x, pixels in parts {
          (column, row) = (inflow.column + x - 1, inflow.row + y - 1)
          if pixels != 0 and (pixels & dry.tile(column, row)) != 0 {
            pending.push_back(Inflow { column, row, pixels })
          }
        }
      }
    }
  }

  @intersection(dry)
}

// A copy in which full cells count as mixed, so that any pixel can be removed in place.
inline fn Bitmap.with_every_tile(self) -> Bitmap {
  var result = Builder.new(@groups.size)
  for i, group in @groups {
    var count: Size = 0
    each_bit(group.full | group.mixed, bit => {
      result.tiles[result.count + count] = @tile_in(i, bit)
      count += 1
    })

    result.push(0, group.full | group.mixed, count)
  }

  result.finish(@columns, @height)
}

// Removes the pixels of that cell that the inflow reaches, and returns them.
inline fn Bitmap.flood(edit self, inflow: Inflow) -> Tile {
  i = inflow.row * @stride() + inflow.column / 64
  edit tile = @tiles[@groups[i].list][@groups[i].position(u64(1) << (inflow.column % 64))]
  var wet: Tile = 0, wetter = tile & inflow.pixels
  while wetter != wet { (wet, wetter) = (wetter, tile & spilled(wetter)[1][1]) }
  tile &= ~wet
  wet
}
