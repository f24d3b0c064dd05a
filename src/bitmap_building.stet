// Makes a bitmap from its groups, in reading order.
part of bitmap

// Every list has room for this many tiles, so that the heap can reuse any of them for any other.
const most_tiles = 512

pub type Builder {
  groups: List<Group> = [],
  lists: List<List<Tile>> = [],
  // The first `count` of these will be the next list.
  tiles: [Tile; most_tiles] = [0; most_tiles],
  count: u16 = 0,
}
  claim @count <= most_tiles
  claim every list in @lists { list.size >= no_tiles.size }
  claim every group in @groups { group.is_stored_in(@list(group.list)) }
  claim has_no_stray_pixels(@groups, @lists + [@tiles[..@count]])

// The tiles of that list so far.
spec fn Builder.list(self, list: Int) -> [Tile] {
  if list == @lists.size and @count <= most_tiles {
    @tiles[..@count] + no_tiles
  } else {
    list_at(@lists, list)
  }
}

// The pixels of cell `k` in group `i`.
spec fn Builder.cell(self, i: Int, k: Int) -> Tile {
  if 0 <= i < @groups.size { @groups[i].cell(@list(@groups[i].list), k) } else { 0 }
}

// It has one more group, and the rest are as they were.
spec fn Builder.follows(self, before: Builder) -> Bool {
  @groups.size == before.groups.size + 1 and every i in 0..before.groups.size {
    every k in 0..64 { @cell(i, k) == before.cell(i, k) }
  }
}

spec fn Builder.last_cell(self, k: Int) -> Tile { @cell(@groups.size - 1, k) }

spec fn filled_if(is_full: Bool) -> Tile {
  if is_full { whole } else { 0 }
}

// `groups` is how many to make room for.
pub inline fn Builder.new(groups: Size) -> Builder {
  var builder = Builder {}
  builder.groups.reserve(groups)
  builder
}

// Returns the bitmap, and starts another.
pub fn Builder.finish(edit self, columns: Size, height: Size) -> Bitmap {
  claim result.columns == columns and result.height == height
  claim every i in 0..result.groups.size {
    every k in 0..64 { result.cell(i, k) == (old self).cell(i, k) }
  }

  if @count > 0 { @end_list() }
  check_spare_cells(@groups, columns)
  proof blank_tiles_add_nothing(@groups, @lists + [@tiles[..@count]], @lists)
  Bitmap { columns, height, groups: replace(edit @groups, []), tiles: replace(edit @lists, []) }
}

// Adds a row of cells. `lines` has eight rows of pixels, with a byte for each cell. Each is padded
// with zeros to a multiple of 64.
pub simd fn Builder.add_strip(edit self, lines: [u8]) {
  require lines.size % (8 * 64) == 0

  simd512.enable()
  stride = lines.size / (8 * 64)
  var bytes = [u8(0); 8 * 64]
  for word in 0..stride {
    var joined = [u8(0); 64]
    for y in 0..8 {
      line = lines.chunk(y * stride + word, 64)
      for k in 0..64 { bytes[64 * y + k] = line[k] }
      for k in 0..64 { joined[k] |= line[k] }
    }

    if masks.bitmask_x64(k => joined[k] != 0) == 0 {
      @add_full(0)
      continue
    }

    @add_vectors(whole, part => {
      var vector = [u64(0); 8]
      for y in 0..8 {
        for k in 0..8 { vector[k] |= u64(bytes[64 * y + 8 * part + k]) << (8 * y) }
      }

      vector
    })
  }
}

// Takes the cells that are known to be full, and the others that may have any pixels. `tile_at` is
// given the place of each of those.
inline fn Builder.add_group(edit self, full: u64, open: u64, tile_at: fn(Lane64) -> Tile) {
  proved require (full & open) == 0
  claim @follows(old self)
  claim every k in 0..64 {
    @last_cell(k) == if has_bit(open, k) { tile_at(k) } else { filled_if(has_bit(full, k)) }
  }

  var filled = full, mixed: u64 = 0, end: Size = @count, left = open
  spec var from = 0
  proof bits.are_apart(full, open)
  while left != 0 {
    invariant 0 <= from <= 64
    invariant every k in 0..64 { has_bit(left, k) == (k >= from and has_bit(open, k)) }
    invariant every k in 0..64 {
      has_bit(mixed, k) == (k < from and has_bit(open, k) and is_mixed(tile_at(k)))
    }

    invariant every k in 0..64 {
      has_bit(filled, k)
        == (has_bit(full, k) or (k < from and has_bit(open, k) and tile_at(k) == whole))
    }

    invariant end == @count + rank(mixed, 64) <= most_tiles
    invariant @tiles[..@count] == (old @tiles)[..@count]
    invariant every k in 0..64 {
      not has_bit(mixed, k) or @tiles[@count + rank(mixed, k)] == tile_at(k)
    }

    next = masks.first_set_bit(left)
    tile = tile_at(next)
    @tiles[end] = tile
    if is_mixed(tile) {
      proof bits.highest_bit_is_added(mixed, next)
      mixed |= bit(next)
      end += 1
    } else {
      filled = with_bit_of(tile, next, filled)
    }

    left = masks.clear_first_set_bit(left)
    spec from = next + 1
  }

  proof bits.are_apart(filled, mixed)
  @push(filled, mixed, end - @count)
}

inline fn with_bit_of(tile: Tile, place: Lane64, word: u64) -> u64 {
  proved require not is_mixed(tile)
  claim every k in 0..64 {
    has_bit(result, k) == (has_bit(word, k) or (k == place and tile == whole))
  }

  word | (tile & bit(place))
}

// The same, but `nth_tile` is given a count of the open cells before each, so it can use vectors.
inline fn Builder.add_in_order(edit self, full: u64, open: u64, nth_tile: fn(Size) -> Tile) {
  proved require (full & open) == 0
  claim @follows(old self)
  claim every k in 0..64 {
    @last_cell(k)
      == if has_bit(open, k) { nth_tile(rank(open, k)) } else { filled_if(has_bit(full, k)) }
  }

  proof bits.last_rank_counts_all(open)
  count = open.count_ones()
  edit tiles = @tiles[@count..][..count]
  var in_any: Tile = 0, in_all = whole, kept = 0
  for k in 0..count {
    invariant 0 <= kept <= k
    invariant every j in 0..k { tiles[j] == nth_tile(j) }
    invariant every j in 0..k {
      (kept < k or tiles[j] != 0)
        and (in_any != 0 or tiles[j] == 0)
        and (in_all != whole or tiles[j] == whole)
    }

    invariant k == 0 or (in_all & ~in_any) == 0

    tile = nth_tile(k)
    tiles[k] = tile
    (in_any, in_all, kept) = (in_any | tile, in_all & tile, kept + Int(is_mixed(tile)))
  }

  if kept == count {
    @push(full, open, count)
  } else if in_any == 0 or in_all == whole {
    prove count > 0 and (in_all == 0 or in_all == whole)
    prove every j in 0..count { nth_tile(j) == in_all }
    prove every k in 0..64 { not has_bit(open, k) or nth_tile(rank(open, k)) == in_all }
    prove every k in 0..64 {
      has_bit(full | (open & in_all), k)
        == if has_bit(open, k) { in_all == whole } else { has_bit(full, k) }
    }

    @add_full(full | (open & in_all))
  } else {
    @add_group(full, open, k => nth_tile(bits_below(open, k)))
  }
}

inline fn is_mixed(tile: Tile) -> Bool { (tile +% 1) > 1 }

// Adds a group that has no tiles.
inline fn Builder.add_full(edit self, full: u64) {
  claim @follows(old self)
  claim every k in 0..64 { @last_cell(k) == filled_if(has_bit(full, k)) }

  proof group_is_counted(
    @groups,
    @lists,
    @tiles[..@count],
    Group { ..blank, full },
    @tiles[..@count],
  )
  @groups.push(Group { ..blank, full })
}

// Adds a group whose `count` tiles have just been put in place.
inline fn Builder.push(edit self, full: u64, mixed: u64, count: Size) {
  proved require (full & mixed) == 0 and count == rank(mixed, 64) <= most_tiles - @count
  proved require every k in 0..64 {
    not has_bit(mixed, k) or @tiles[@count + rank(mixed, k)] != 0
  }

  claim @follows(old self)
  claim every k in 0..64 {
    @last_cell(k)
      == if has_bit(mixed, k) {
        (old @tiles)[old @count + rank(mixed, k)]
      } else {
        filled_if(has_bit(full, k))
      }
  }

  if mixed == 0 { return @add_full(full) }
  group = Group { full, mixed, list: u32(@lists.size), first: @count }
  proof group_is_counted(@groups, @lists, @tiles[..@count], group, @tiles[..@count + count])
  @groups.push(group)
  @count += u16(count)
  if @count > most_tiles - 64 - no_tiles.size { @end_list() }
}

fn Builder.end_list(edit self) {
  claim @groups == old @groups and @count == 0
  claim every list: u32 { @list(list) == (old self).list(list) }

  claim every i in 0..@groups.size {
    every k in 0..64 { @cell(i, k) == (old self).cell(i, k) }
  }

  var list = List<Tile>()
  list.reserve(most_tiles)
  list.extend(@tiles[..@count])
  list.extend(no_tiles)
  proof blank_tiles_add_nothing(
    @groups,
    @lists + [@tiles[..@count]],
    @lists + [list] + [@tiles[..0]],
  )
  @lists.push(list)
  @count = 0
}
