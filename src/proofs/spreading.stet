// Why tiles that are spread up and down, and then across, have just their pixels' neighbors.
part of bitmap

spec fn Bitmap.tall_cell(self, i: Int, k: Int) -> Tile {
  taller(@cell(i - @stride(), k), @cell(i, k), @cell(i + @stride(), k))
}

spec fn Bitmap.tall_tile(self, cell: Spot) -> Tile {
  opaque
  taller(@tile_of(cell.moved(0, -1)), @tile_of(cell), @tile_of(cell.moved(0, 1)))
}

spec fn Bitmap.spread_tile(self, cell: Spot) -> Tile {
  opaque
  wider(@tall_tile(cell.moved(-1, 0)), @tall_tile(cell), @tall_tile(cell.moved(1, 0)))
}

spec fn Bitmap.has_tall_row(self, row: Int, tall: [Tile]) -> Bool {
  tall.size == 64 * @stride() + 16
    and every i in 7..64 * @stride() + 9 { tall[i] == @tall_tile(Spot { x: i - 8, y: row }) }
}

// Its groups so far have the bitmap's spread tiles, in the cells that are `near`.
spec fn Builder.has_spread(self, bitmap: Bitmap, near: Mask) -> Bool {
  every cell: Spot {
    if cell.is_inside(near.width, near.height) and cell.word(near.width) < @groups.size {
      @cell(cell.word(near.width), cell.x % 64)
        == if near.holds(cell) { bitmap.spread_tile(cell) } else { 0 }
    }
  }
}

proof fn group_is_tall(bitmap: Bitmap, row: Int, word: Int) {
  require 0 <= word < bitmap.stride()
  claim every k in 0..64 {
    bitmap.tall_cell(row * bitmap.stride() + word, k)
      == bitmap.tall_tile(Spot { x: 64 * word + k, y: row })
  } by {
    group_has_cell(bitmap, row - 1, word, k)
    group_has_cell(bitmap, row, word, k)
    group_has_cell(bitmap, row + 1, word, k)
  }
}

proof fn group_is_spread(
  bitmap: Bitmap,
  near: Mask,
  row: Int,
  word: Int,
  tall: [Tile],
  before: Builder,
  after: Builder,
) {
  spec i = row * bitmap.stride() + word

  require near.width == bitmap.columns, 0 <= word < bitmap.stride(), 0 <= i < near.words.size
  require before.groups.size == i, before.has_spread(bitmap, near), after.follows(before)
  require tall.size == 64 * bitmap.stride() + 16,
    near.words[i] == 0 or bitmap.has_tall_row(row, tall)
  require every k in 0..64 {
    x = 64 * word + k
    after.last_cell(k)
      == if has_bit(near.words[i], k) { wider(tall[x + 7], tall[x + 8], tall[x + 9]) } else { 0 }
  }

  claim after.has_spread(bitmap, near)

  prove every cell: Spot {
    if cell.is_inside(near.width, near.height) and cell.word(near.width) == i {
      after.last_cell(cell.x % 64) == if near.holds(cell) { bitmap.spread_tile(cell) } else { 0 }
    }
  }
}

spec fn Bitmap.is_tall_at(self, pixel: Spot) -> Bool {
  has_bit(@tall_tile(cell_of(pixel)), place_of(pixel))
}

proof fn bits_are_spread(a: Tile, b: Tile, c: Tile, k: Int) {
  require 0 <= k < 64
  claim has_bit(taller(a, b, c), k)
    == (has_bit(b, k)
      or (if k < 8 { has_bit(a, k + 56) } else { has_bit(b, k - 8) })
      or (if k >= 56 { has_bit(c, k - 56) } else { has_bit(b, k + 8) }))
  claim has_bit(wider(a, b, c), k)
    == (has_bit(b, k)
      or (if k % 8 == 0 { has_bit(a, k + 7) } else { has_bit(b, k - 1) })
      or (if k % 8 == 7 { has_bit(c, k - 7) } else { has_bit(b, k + 1) }))
}

proof fn tall_tile_has_neighbors(bitmap: Bitmap, pixel: Spot) {
  claim bitmap.is_tall_at(pixel)
    == (bitmap.holds(pixel.moved(0, -1)) or bitmap.holds(pixel) or bitmap.holds(pixel.moved(0, 1)))

  cell = cell_of(pixel)
  bits_are_spread(
    bitmap.tile_of(cell.moved(0, -1)),
    bitmap.tile_of(cell),
    bitmap.tile_of(cell.moved(0, 1)),
    place_of(pixel),
  )
}

proof fn spread_tile_has_neighbors(bitmap: Bitmap, pixel: Spot) {
  spec is_spread = has_bit(bitmap.spread_tile(cell_of(pixel)), place_of(pixel))
  claim bitmap.touches(pixel) == (bitmap.spans(pixel) and is_spread)

  (cell, left, right) = (cell_of(pixel), pixel.moved(-1, 0), pixel.moved(1, 0))
  prove is_spread
      == (bitmap.is_tall_at(left) or bitmap.is_tall_at(pixel) or bitmap.is_tall_at(right)) by {
    bits_are_spread(
      bitmap.tall_tile(cell.moved(-1, 0)),
      bitmap.tall_tile(cell),
      bitmap.tall_tile(cell.moved(1, 0)),
      place_of(pixel),
    )
  }

  tall_tile_has_neighbors(bitmap, left)
  tall_tile_has_neighbors(bitmap, pixel)
  tall_tile_has_neighbors(bitmap, right)
}
