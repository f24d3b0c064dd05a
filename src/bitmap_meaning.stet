// What a bitmap's groups and tiles stand for. Claims are written in these terms.
part of bitmap

pub spec fn Bitmap.holds(self, pixel: Spot) -> Bool {
  opaque

  claim if result { @spans(pixel) }

  has_bit(@tile_of(cell_of(pixel)), place_of(pixel))
}

// Whether the pixel is in one of the frame's cells. Those at its edge may have some to spare.
pub spec fn Bitmap.spans(self, pixel: Spot) -> Bool { pixel.is_inside(8 * @columns, 8 * @rows()) }

// Whether it has that pixel of the frame, or one of its eight neighbors.
pub spec fn Bitmap.touches(self, pixel: Spot) -> Bool {
  @spans(pixel) and any near: Spot { @holds(near) and near.touches(pixel) }
}

pub spec fn Bitmap.is_blank(self) -> Bool {
  every pixel: Spot { not @holds(pixel) }
}

pub spec fn Bitmap.meets(self, other: Bitmap) -> Bool {
  any pixel: Spot { @holds(pixel) and other.holds(pixel) }
}

pub spec fn Bitmap.is_part_of(self, other: Bitmap) -> Bool { @is_within(other, other) }

// Whether each of its pixels is in `a` or in `b`.
pub spec fn Bitmap.is_within(self, a: Bitmap, b: Bitmap) -> Bool {
  @fits(a)
    and @fits(b)
    and every pixel: Spot { not @holds(pixel) or a.holds(pixel) or b.holds(pixel) }
}

// A stroke is some marks that are joined side by side or corner to corner. This has all of each
// stroke, or none of it.
pub spec fn Bitmap.splits_no_stroke_of(self, marks: Bitmap) -> Bool {
  every a: Spot {
    every b: Spot {
      if marks.holds(a) and marks.holds(b) and a.touches(b) { @holds(a) == @holds(b) }
    }
  }
}

// However it's divided, the two parts touch.
pub spec fn Bitmap.is_in_one_piece(self) -> Bool {
  every part: Bitmap {
    if part.fits(self) and part.meets(self) and not @is_part_of(part) {
      not part.splits_no_stroke_of(self)
    }
  }
}

// How many pixels it has.
pub spec fn Bitmap.area(self) -> Int {
  opaque

  claim result >= 0

  area_of(@groups, @tiles)
}

pub spec fn cell_of(pixel: Spot) -> Spot { Spot { x: pixel.x >> 3, y: pixel.y >> 3 } }

// Which bit of its cell's tile.
spec fn place_of(pixel: Spot) -> Int { 8 * (pixel.y & 7) + (pixel.x & 7) }

spec fn pixel_at(cell: Spot, place: Int) -> Spot {
  Spot { x: 8 * cell.x + place % 8, y: 8 * cell.y + place / 8 }
}

// `pixels` has a bit for each pixel.
spec fn is_tile_of(pixels: Mask, cell: Spot, tile: Tile) -> Bool {
  every k in 0..64 { has_bit(tile, k) == pixels.holds(pixel_at(cell, k)) }
}

spec fn Bitmap.tile_of(self, cell: Spot) -> Tile {
  if cell.is_inside(@columns, @rows()) { @cell(cell.word(@columns), cell.x % 64) } else { 0 }
}

// The spare cells at the end of each row are blank.
spec fn is_trimmed(groups: [Group], columns: Size) -> Bool {
  opaque
  stride = (columns + 63) / 64
  columns % 64 == 0
    or every i, group in groups { i % stride != stride - 1 or group.ends_by(columns % 64) }
}

// The pixels of one of the group's cells, given its list of tiles.
spec fn Group.cell(self, tiles: [Tile], k: Int) -> Tile {
  if has_bit(@full, k) { return whole }
  if has_bit(@mixed, k) { tiles.get(@first + rank(@mixed, k)) else 0 } else { 0 }
}

// Each mixed cell has a tile in the list, and that isn't empty.
spec fn Group.is_stored_in(self, tiles: [Tile]) -> Bool {
  (@full & @mixed) == 0
    and @first + rank(@mixed, 64) + no_tiles.size <= tiles.size
    and every k in 0..64 { not has_bit(@mixed, k) or @cell(tiles, k) != 0 }
}

spec fn list_at(lists: [List<Tile>], list: Int) -> [Tile] {
  if 0 <= list < lists.size { lists[list] } else { no_tiles }
}

// The pixels of cell `k` in group `i`.
spec fn Bitmap.cell(self, i: Int, k: Int) -> Tile {
  if 0 <= i < @groups.size { @groups[i].cell(list_at(@tiles, @groups[i].list), k) } else { 0 }
}

// Whether that cell may have those pixels, going by the group alone.
spec fn Group.allows(self, k: Int, tile: Tile) -> Bool {
  if has_bit(@full, k) { tile == whole } else { has_bit(@mixed, k) or tile == 0 }
}

spec fn area_of(groups: [Group], lists: [List<Tile>]) -> Int {
  range_list(0, groups.size).sum(i => groups[i].area(list_at(lists, groups[i].list), 64))
}

// How many pixels its first `cells` have.
spec fn Group.area(self, tiles: [Tile], cells: Int) -> Int {
  claim result >= 0

  if cells <= 0 {
    0
  } else {
    @area(tiles, cells - 1) + @cell(tiles, cells - 1).count_ones()
  }
}

// The lists have no pixels but those of the mixed cells, so they can be counted without the groups.
spec fn has_no_stray_pixels(groups: [Group], lists: [List<Tile>]) -> Bool {
  opaque
  area_of(groups, lists)
    == 64 * groups.sum(group => group.full.count_ones()) + lists.sum(list => ones_in(list))
}

spec fn ones_in(tiles: [Tile]) -> Int { tiles.sum(tile => tile.count_ones()) }
