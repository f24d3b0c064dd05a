// Why a flood leaves no dry pixel beside a wet one.
part of bitmap

spec fn Inflow.cell(self) -> Spot { Spot { x: @column, y: @row } }

spec fn Inflow.holds(self, pixel: Spot) -> Bool {
  cell_of(pixel) == @cell() and has_bit(@pixels, place_of(pixel))
}

spec fn is_pending(pending: Deque<Inflow>, pixel: Spot) -> Bool {
  opaque
  any inflow in pending.items() { inflow.holds(pixel) }
}

// Each word's tiles end before the next word's start.
spec fn are_laid_out(words: [u64], firsts: [Size], tiles: Int) -> Bool {
  firsts.size <= words.size
    and (every i, first in firsts { first + rank(words[i], 64) <= tiles })
    and every j, first in firsts {
      every i in 0..j { firsts[i] + rank(words[i], 64) <= first }
    }
}

spec fn Dry.index(self, i: Int, k: Int) -> Int {
  (@firsts.get(i) else 0) + rank(@cells.words.get(i) else 0, k)
}

spec fn Dry.index_of(self, cell: Spot) -> Int { @index(cell.word(@cells.width), cell.x % 64) }

spec fn Dry.cell(self, i: Int, k: Int) -> Tile {
  if has_bit(@cells.words.get(i) else 0, k) { @tiles.get(@index(i, k)) else 0 } else { 0 }
}

spec fn Dry.tile_of(self, cell: Spot) -> Tile {
  if cell.is_inside(@cells.width, @cells.height) {
    @cell(cell.word(@cells.width), cell.x % 64)
  } else {
    0
  }
}

spec fn Dry.holds(self, pixel: Spot) -> Bool {
  opaque
  has_bit(@tile_of(cell_of(pixel)), place_of(pixel))
}

// Only whole strokes have been flooded since.
spec fn Dry.remains_of(self, before: Dry) -> Bool {
  @cells == before.cells
    and (every pixel: Spot { not @holds(pixel) or before.holds(pixel) })
    and every pixel: Spot {
      every near: Spot {
        if @holds(pixel) and near.touches(pixel) and before.holds(near) { @holds(near) }
      }
    }
}

// Its pixels in the row's first `columns` are pending.
spec fn Bitmap.is_poured(self, row: Int, columns: Int, pending: Deque<Inflow>) -> Bool {
  every pixel: Spot {
    if @holds(pixel) and cell_of(pixel).y == row and cell_of(pixel).x < columns {
      is_pending(pending, pixel)
    }
  }
}

// Whether it spills to that pixel, in one of the first `cells` of the nine around it.
spec fn Inflow.spills_to(self, pixel: Spot, cells: Int) -> Bool {
  (x, y) = (cell_of(pixel).x - @column + 1, cell_of(pixel).y - @row + 1)
  0 <= x < 3
    and 0 <= y < 3
    and 3 * y + x < cells
    and has_bit(spilled(@pixels)[y][x], place_of(pixel))
}

spec fn Dry.has_spilled(
  self,
  wet: Inflow,
  cells: Int,
  before: Deque<Inflow>,
  after: Deque<Inflow>,
) -> Bool {
  every pixel: Spot {
    if is_pending(before, pixel) or (@holds(pixel) and wet.spills_to(pixel, cells)) {
      is_pending(after, pixel)
    }
  }
}

// `x` and `y` count pixels from the top left of the nine cells.
proof fn bit_is_spilled(tile: Tile, k: Int, x: Int, y: Int) {
  require has_bit(tile, k), 7 <= x - k % 8 <= 9, 7 <= y - k / 8 <= 9
  claim has_bit(spilled(tile)[y / 8][x / 8], 8 * (y % 8) + x % 8)

  // The pixel gets to its neighbor's row first, and then moves along that.
  bit_is_spilled_down(tile, k, y)
  bit_is_spilled_across(spilled_down(tile)[y / 8], 8 * (y % 8) + k % 8, x)
}

proof fn bit_is_spilled_down(tile: Tile, k: Int, y: Int) {
  require has_bit(tile, k), 7 <= y - k / 8 <= 9
  claim has_bit(spilled_down(tile)[y / 8], 8 * (y % 8) + k % 8) by { cases y / 8 }
}

proof fn bit_is_spilled_across(tile: Tile, k: Int, x: Int) {
  require has_bit(tile, k), 7 <= x - k % 8 <= 9
  claim has_bit(spilled_across(tile)[x / 8], 8 * (k / 8) + x % 8) by { cases x / 8 }
}

proof fn spill_has_neighbors(wet: Inflow, near: Spot, pixel: Spot) {
  require wet.holds(near), near.touches(pixel)
  claim wet.spills_to(pixel, 9)

  bit_is_spilled(
    wet.pixels,
    place_of(near),
    pixel.x - 8 * wet.column + 8,
    pixel.y - 8 * wet.row + 8,
  )
}
