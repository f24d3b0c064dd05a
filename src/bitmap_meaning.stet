// What a bitmap's groups and tiles stand for. Claims are written in these terms.
part of bitmap

// The pixels of one of the group's cells, given its list of tiles.
spec fn Group.cell(self, tiles: [Tile], k: Int) -> Tile {
  if has_bit(@full, k) { return whole }
  if has_bit(@mixed, k) { tiles.get(@first + rank(@mixed, k)) else 0 } else { 0 }
}

// Each mixed cell has a tile in the list, and that isn't empty.
spec fn Group.is_stored_in(self, tiles: [Tile]) -> Bool {
  (@full & @mixed) == 0
    and @first + rank(@mixed, 64) + no_tiles.size <= tiles.size
    and every k in 0..64 { not has_bit(@mixed, k) or @cell(tiles, k) != 0 }
}

spec fn list_at(lists: [List<Tile>], list: Int) -> [Tile] {
  if 0 <= list < lists.size { lists[list] } else { no_tiles }
}

// The pixels of cell `k` in group `i`.
spec fn Bitmap.cell(self, i: Int, k: Int) -> Tile {
  if 0 <= i < @groups.size { @groups[i].cell(list_at(@tiles, @groups[i].list), k) } else { 0 }
}

// Whether that cell may have those pixels, going by the group alone.
spec fn Group.allows(self, k: Int, tile: Tile) -> Bool {
  if has_bit(@full, k) { tile == whole } else { has_bit(@mixed, k) or tile == 0 }
}
