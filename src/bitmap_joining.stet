// Finds the pixels that are joined to others, by flooding them a cell at a time.
part of bitmap

// Returns its pixels that are in `seeds`, and all that are joined to those, side by side or corner
// to corner.
pub fn Bitmap.joined_to(self, seeds: Bitmap) -> Bitmap {
  claim result.is_part_of(self)

  // It has all of those. That it has no others is only tested.
  claim every pixel: Spot {
    if @holds(pixel) and seeds.holds(pixel) { result.holds(pixel) }
  }

  claim result.splits_no_stroke_of(self)

  (sown, rest) = (@intersection(seeds), @without(seeds))
  next = rest.without(rest.apart_from(sown))
  if next.is_empty() { sown } else { @without(rest.without_joined(next)) }
}

// Pixels of one cell that a flood has got to.
data Inflow { column: Int, row: Int, pixels: Tile }

// Floods its pixels from `starts`, a cell at a time, and returns those that stay dry.
simd fn Bitmap.without_joined(self, starts: Bitmap) -> Bitmap {
  require starts.fits(self)
  claim result.is_part_of(self) and not result.meets(starts) and result.splits_no_stroke_of(self)

  var dry = Dry.of(self), pending = Deque<Inflow>()
  spec at_first = dry
  for row in 0..@rows() {
    invariant dry.remains_of(at_first)
    invariant every pixel: Spot {
      not (starts.holds(pixel) and cell_of(pixel).y < row and dry.holds(pixel))
    }

    starts.pour_row(row, edit pending)
    dry.drain(edit pending)
  }

  dry.bitmap(@height)
}

// Adds an inflow for each cell in the row that isn't blank.
inline fn Bitmap.pour_row(self, row: Size, edit pending: Deque<Inflow>) {
  claim every pixel: Spot {
    if @holds(pixel) and cell_of(pixel).y == row { is_pending(pending, pixel) }
  }

  for word in 0..@stride() {
    invariant @is_poured(row, 64 * word, pending)

    i = row * @stride() + word
    used = @groups[i].full | @groups[i].mixed
    prove every k in 0..64 { has_bit(used, k) or @cell(i, k) == 0 }
    var left = used
    spec var from = 0
    while left != 0 {
      invariant 0 <= from <= 64 and @is_poured(row, 64 * word + from, pending)
      invariant every k in 0..64 { has_bit(left, k) == (k >= from and has_bit(used, k)) }

      next = masks.first_set_bit(left)
      pour(Inflow { column: 64 * word + next, row, pixels: @tile_in(i, next) }, edit pending)
      left = masks.clear_first_set_bit(left)
      spec from = next + 1
    }
  }
}

inline fn pour(inflow: Inflow, edit pending: Deque<Inflow>) {
  claim every pixel: Spot {
    is_pending(pending, pixel) == (is_pending(old pending, pixel) or inflow.holds(pixel))
  }

  pending.push_back(inflow)
}

// Follows each inflow, and those that it leads to, until there are none.
inline fn Dry.drain(edit self, edit pending: Deque<Inflow>) {
  claim @remains_of(old self)
  claim every pixel: Spot { not (@holds(pixel) and is_pending(old pending, pixel)) }

  loop {
    // No pixel dries again, and each dry one that an inflow or a wet neighbor reaches is pending.
    invariant every pixel: Spot { not @holds(pixel) or (old self).holds(pixel) }
    invariant every pixel: Spot {
      if @holds(pixel) and is_pending(old pending, pixel) { is_pending(pending, pixel) }
    }

    invariant every pixel: Spot {
      every near: Spot {
        if @holds(pixel) and near.touches(pixel) and (old self).holds(near) {
          @holds(near) or is_pending(pending, pixel)
        }
      }
    }

    inflow = next_inflow(edit pending) else return
    wet = Inflow { ..inflow, pixels: @flood(inflow) }
    @spill(wet, edit pending)
  }
}

inline fn next_inflow(edit pending: Deque<Inflow>) -> Inflow? {
  claim every pixel: Spot {
    if is_pending(old pending, pixel) {
      result is some(inflow) and (inflow.holds(pixel) or is_pending(pending, pixel))
    }
  }

  pending.pop_front()
}

// Adds inflows for the dry neighbors of the pixels that have just been flooded.
inline fn Dry.spill(self, wet: Inflow, edit pending: Deque<Inflow>) {
  claim every pixel: Spot {
    not is_pending(old pending, pixel) or is_pending(pending, pixel)
  }

  claim every pixel: Spot {
    every near: Spot {
      if @holds(pixel) and wet.holds(near) and near.touches(pixel) { is_pending(pending, pixel) }
    }
  } by {
    spill_has_neighbors(wet, near, pixel)
  }

  around = spilled(wet.pixels)
  for y in 0..3 {
    for x in 0..3 {
      invariant @has_spilled(wet, 3 * y + x, old pending, pending)

      @pour_if_dry(
        Inflow { column: wet.column + x - 1, row: wet.row + y - 1, pixels: around[y][x] },
        edit pending,
      )
    }
  }
}

inline fn Dry.pour_if_dry(self, inflow: Inflow, edit pending: Deque<Inflow>) {
  claim every pixel: Spot {
    if is_pending(old pending, pixel) or (@holds(pixel) and inflow.holds(pixel)) {
      is_pending(pending, pixel)
    }
  }

  if inflow.pixels != 0 and (inflow.pixels & @tile(inflow.column, inflow.row)) != 0 {
    pour(inflow, edit pending)
  }
}

// The pixels that a flood hasn't got to. Each of `cells` has a tile, even if it's full or has been
// emptied, so that any pixel can be removed in place. `firsts` has where each word's tiles start.
type Dry { cells: Mask, firsts: List<Size>, tiles: List<Tile> }
  claim @firsts.size == @cells.words.size and are_laid_out(@cells.words, @firsts, @tiles.size)

inline fn Dry.of(marks: Bitmap) -> Dry {
  claim result.cells.width == marks.columns and result.cells.height == marks.rows()
  claim every pixel: Spot { result.holds(pixel) == marks.holds(pixel) }

  cells = marks.cells()
  var firsts = List<Size>(), tiles = List<Tile>()
  firsts.reserve(cells.words.size)
  tiles.reserve(cells.count())
  for i, word in cells.words {
    invariant firsts.size == i and are_laid_out(cells.words, firsts, tiles.size)
    invariant every j in 0..i {
      every k in 0..64 {
        if has_bit(cells.words[j], k) {
          tiles.get(firsts[j] + rank(cells.words[j], k)) == marks.cell(j, k)
        }
      }
    }

    firsts.push(tiles.size)
    marks.copy_tiles(i, word, edit tiles)
  }

  Dry { cells, firsts, tiles }
}

inline fn Bitmap.copy_tiles(self, group: Size, cells: u64, edit tiles: List<Tile>) {
  claim tiles.size == (old tiles).size + rank(cells, 64) and (old tiles).is_prefix_of(tiles)
  claim every k in 0..64 {
    if has_bit(cells, k) {
      tiles.get((old tiles).size + rank(cells, k)) == @cell(group, k)
    }
  }

  var left = cells
  spec var from = 0
  while left != 0 {
    invariant 0 <= from <= 64
      and every k in 0..64 { has_bit(left, k) == (k >= from and has_bit(cells, k)) }
    invariant tiles.size == (old tiles).size + rank(cells, from) and (old tiles).is_prefix_of(tiles)
    invariant every k in 0..from {
      if has_bit(cells, k) {
        tiles.get((old tiles).size + rank(cells, k)) == @cell(group, k)
      }
    }

    next = masks.first_set_bit(left)
    proof bits.rank_stays(cells, from, next)
    tiles.push(@tile_in(group, next))
    left = masks.clear_first_set_bit(left)
    spec from = next + 1
  }

  proof bits.rank_stays(cells, from, 64)
}

// Where that cell's tile is, if it has one.
inline fn Dry.position(self, column: Int, row: Int) -> Size? {
  spec cell = Spot { x: column, y: row }
  claim if result is some(at) {
    @cells.holds(cell) and at == @index_of(cell)
  } else {
    not @cells.holds(cell)
  }

  if not (0 <= column < @cells.width and 0 <= row < @cells.height) { return none }
  (i, k) = (row * @cells.stride() + column / 64, column % 64)
  if (@cells.words[i] & bit(k)) == 0 { return none }
  @firsts[i] + bits_below(@cells.words[i], k)
}

inline fn Dry.tile(self, column: Int, row: Int) -> Tile {
  claim result == @tile_of(Spot { x: column, y: row })

  if @position(column, row) is some(at) { @tiles[at] } else { 0 }
}

inline fn Dry.bitmap(self, height: Size) -> Bitmap {
  require @cells.height == (height + cell_size - 1) / cell_size
  claim result.columns == @cells.width and result.height == height
  claim every pixel: Spot { result.holds(pixel) == @holds(pixel) }

  var built = Builder.new(@firsts.size)
  for i, word in @cells.words {
    invariant built.groups.size == i
    invariant every j in 0..i {
      every k in 0..64 { built.cell(j, k) == @cell(j, k) }
    }

    tiles = @tiles[@firsts[i]..][..word.count_ones()]
    built.add_in_order(0, word, k => tiles[k])
    prove every k in 0..64 { built.last_cell(k) == @cell(i, k) }
  }

  built.finish(@cells.width, height)
}

// Removes the pixels of that cell that the inflow reaches, and returns them.
inline fn Dry.flood(edit self, inflow: Inflow) -> Tile {
  claim @cells == old @cells
  claim every pixel: Spot {
    @holds(pixel)
      == ((old self).holds(pixel) and not Inflow { ..inflow, pixels: result }.holds(pixel))
  }

  claim every pixel: Spot { not (@holds(pixel) and inflow.holds(pixel)) }

  at = @position(inflow.column, inflow.row) else return 0
  tile = @tiles[at]
  var wet: Tile = 0, wetter = tile & inflow.pixels
  while wetter != wet {
    invariant (tile & inflow.pixels & ~wetter) == 0

    (wet, wetter) = (wetter, tile & spilled(wetter)[1][1])
  }

  // No other cell has this tile.
  prove every cell: Spot {
    if @cells.holds(cell) and @index_of(cell) == at { cell == inflow.cell() }
  }

  @tiles[at] = tile & ~wet
  prove every cell: Spot {
    @tile_of(cell) == if cell == inflow.cell() { tile & ~wet } else { (old self).tile_of(cell) }
  }

  wet
}
