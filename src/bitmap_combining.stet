// Unions, intersections and differences of bitmaps.
part of bitmap

// Its pixels that are in those cells.
pub fn Bitmap.inside(self, cells: Mask) -> Bitmap {
  claim result.fits(self) and cells.width == @columns and cells.height == @rows()
  claim every pixel: Spot {
    result.holds(pixel) == (@holds(pixel) and cells.holds(cell_of(pixel)))
  }

  @intersection(Bitmap.of_cells(cells, @height))
}

pub simd fn Bitmap.union(self, other: Bitmap) -> Bitmap {
  require @fits(other)
  claim result.fits(self)
  claim every pixel: Spot { result.holds(pixel) == (@holds(pixel) or other.holds(pixel)) }

  if other.is_empty() { self } else { @combined(other, (a, b) => a | b) }
}

pub simd fn Bitmap.intersection(self, other: Bitmap) -> Bitmap {
  require @fits(other)
  claim result.fits(self)
  claim every pixel: Spot {
    result.holds(pixel) == (@holds(pixel) and other.holds(pixel))
  }

  if @is_empty() or other.is_empty() { @cleared() } else { @combined(other, (a, b) => a & b) }
}

pub simd fn Bitmap.without(self, other: Bitmap) -> Bitmap {
  require @fits(other)
  claim result.fits(self)
  claim every pixel: Spot {
    result.holds(pixel) == (@holds(pixel) and not other.holds(pixel))
  }

  if @is_empty() or other.is_empty() { self } else { @combined(other, (a, b) => a & ~b) }
}

// `f` works bit by bit.
inline fn Bitmap.combined(self, other: Bitmap, f: fn(u64, u64) -> u64) -> Bitmap {
  require @fits(other)
  proved require is_bitwise(f)
  claim result.fits(self)
  claim every cell: Spot {
    result.tile_of(cell) == f(@tile_of(cell), other.tile_of(cell))
  }

  simd512.enable()
  var built = Builder.new(@groups.size)
  for i in 0..@groups.size {
    invariant built.groups.size == i
    invariant every j in 0..i {
      every k in 0..64 { built.cell(j, k) == f(@cell(j, k), other.cell(j, k)) }
    }

    built.add_combined(self, other, i, f)
  }

  built.finish(@columns, @height)
}

inline fn Builder.add_combined(
  edit self,
  first: Bitmap,
  second: Bitmap,
  i: Size,
  f: fn(u64, u64) -> u64,
) {
  proved require is_bitwise(f)
  claim @follows(old self)
  claim every k in 0..64 { @last_cell(k) == f(first.cell(i, k), second.cell(i, k)) }

  (a, b) = (first.groups[i], second.groups[i])
  (full, open) = outcome(a, b, f)
  prove every k in 0..64 {
    a.allows(k, first.cell(i, k)) and b.allows(k, second.cell(i, k))
  }

  prove every k in 0..64 {
    has_bit(open, k) or f(first.cell(i, k), second.cell(i, k)) == filled_if(has_bit(full, k))
  }

  if open == 0 { return @add_full(full) }

  // Often the same cells have tiles on both sides. If not, only a few are worth finding singly.
  (tiles_a, tiles_b) = (a.list_in(first.tiles), b.list_in(second.tiles))
  prove every k in 0..64 {
    a.cell(tiles_a, k) == first.cell(i, k) and b.cell(tiles_b, k) == second.cell(i, k)
  }

  count = open.count_ones()
  if a.is_tiled_in(open) and b.is_tiled_in(open) {
    (own_a, own_b) = (a.own_tiles(tiles_a, count), b.own_tiles(tiles_b, count))
    @add_in_order(full, open, k => f(own_a[k], own_b[k]))
    prove every k in 0..64 { @last_cell(k) == f(first.cell(i, k), second.cell(i, k)) }
  } else if count > 10 {
    @add_vectors(whole, part => paired(a.vector(tiles_a, part), b.vector(tiles_b, part), f))
    prove every k in 0..64 { @last_cell(k) == f(first.cell(i, k), second.cell(i, k)) }
  } else {
    @add_group(full, open, k => f(a.tile(tiles_a, k), b.tile(tiles_b, k)))
    prove every k in 0..64 { @last_cell(k) == f(first.cell(i, k), second.cell(i, k)) }
  }
}

inline fn Group.own_tiles(self, tiles: [Tile], count: Size) -> [Tile] {
  proved require count == @mixed.count_ones() and (@full & @mixed) == 0
  claim result.size == count
  claim every k in 0..64 {
    not has_bit(@mixed, k) or result[rank(@mixed, k)] == @cell(tiles, k)
  }

  proof bits.last_rank_counts_all(@mixed)
  proof bits.are_apart(@full, @mixed)
  tiles[@first..][..count]
}

// Whether those are just the cells that have tiles.
inline fn Group.is_tiled_in(self, cells: u64) -> Bool { @mixed == cells and (@full & cells) == 0 }

// Returns the cells that `f` makes full whatever their tiles are, and those that depend on them.
inline fn outcome(a: Group, b: Group, f: fn(u64, u64) -> u64) -> (u64, u64) {
  proved require is_bitwise(f)
  claim (result.0 & result.1) == 0
  claim every k in 0..64 {
    every x: Tile {
      every y: Tile {
        if not has_bit(result.1, k) and a.allows(k, x) and b.allows(k, y) {
          f(x, y) == filled_if(has_bit(result.0, k))
        }
      }
    }
  }

  (any_a, any_b) = (a.full | a.mixed, b.full | b.mixed)
  (p, q, r, s) = (f(a.full, b.full), f(a.full, any_b), f(any_a, b.full), f(any_a, any_b))
  full = p & q & r & s
  (full, (p | q | r | s) & ~full)
}

spec fn is_bitwise(f: fn(u64, u64) -> u64) -> Bool {
  (every a: u64 {
    every b: u64 { f(a, b) == (a | b) }
  })
    or (every a: u64 {
      every b: u64 { f(a, b) == (a & b) }
    })
    or (every a: u64 {
      every b: u64 { f(a, b) == (a & ~b) }
    })
}
