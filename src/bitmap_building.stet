// Makes a bitmap from its groups, in reading order.
part of bitmap

// Every list has room for this many tiles, so that the heap can reuse any of them for any other.
const most_tiles = 512

pub type Builder {
  groups: List<Group> = [],
  lists: List<List<Tile>> = [],
  // The first `count` of these will be the next list.
  tiles: [Tile; most_tiles] = [0; most_tiles],
  count: u16 = 0,
}

// `groups` is how many to make room for.
pub inline fn Builder.new(groups: Size) -> Builder {
  var builder = Builder {}
  builder.groups.reserve(groups)
  builder
}

// Returns the bitmap, and starts another.
pub fn Builder.finish(edit self, columns: Size, height: Size) -> Bitmap {
  if @count > 0 { @end_list() }
  Bitmap { columns, height, groups: replace(edit @groups, []), tiles: replace(edit @lists, []) }
}

// Adds a row of cells. `lines` has eight rows of pixels, with a byte for each cell. Each is padded
// with zeros to a multiple of 64.
pub simd fn Builder.add_strip(edit self, lines: [u8]) {
  require lines.size % (8 * 64) == 0

  simd512.enable()
  stride = lines.size / (8 * 64)
  var bytes = [u8(0); 8 * 64]
  for word in 0..stride {
    var joined = [u8(0); 64]
    for y in 0..8 {
      line = lines.chunk(y * stride + word, 64)
      for k in 0..64 { bytes[64 * y + k] = line[k] }
      for k in 0..64 { joined[k] |= line[k] }
    }

    if masks.bitmask_x64(k => joined[k] != 0) == 0 {
      @push(0, 0, 0)
      continue
    }

    @add_vectors(whole, part => {
      var vector = [u64(0); 8]
      for y in 0..8 {
        for k in 0..8 { vector[k] |= u64(bytes[64 * y + 8 * part + k]) << (8 * y) }
      }

      vector
    })
  }
}

// Takes the cells that are known to be full, and the others that may have any pixels. `tile_at` is
// given the place of each of those.
inline fn Builder.add_group(edit self, full: u64, open: u64, tile_at: fn(Lane64) -> Tile) {
  var filled = full, mixed = open, end: Size = @count
  each_bit(open, k => {
    tile = tile_at(k)
    @tiles[end] = tile
    if is_mixed(tile) {
      end += 1
    } else {
      mixed ^= bit(k)
      filled |= tile & bit(k)
    }
  })

  @push(filled, mixed, end - @count)
}

// The same, but `nth_tile` is given a count of the open cells before each, so it can use vectors.
inline fn Builder.add_in_order(edit self, full: u64, open: u64, nth_tile: fn(Size) -> Tile) {
  count = open.count_ones()
  edit tiles = @tiles[@count..][..count]
  var in_any: Tile = 0, in_all = whole, kept = 0
  for k in 0..count {
    tile = nth_tile(k)
    tiles[k] = tile
    (in_any, in_all, kept) = (in_any | tile, in_all & tile, kept + Int(is_mixed(tile)))
  }

  if kept == count {
    @push(full, open, count)
  } else if in_any == 0 or in_all == whole {
    @push(full | (open & in_all), 0, 0)
  } else {
    @add_group(full, open, k => nth_tile(bits_below(open, k)))
  }
}

inline fn is_mixed(tile: Tile) -> Bool { (tile +% 1) > 1 }

// Adds a group whose `count` tiles have just been put in place.
inline fn Builder.push(edit self, full: u64, mixed: u64, count: Size) {
  if mixed == 0 { return @groups.push(Group { ..blank, full }) }
  @groups.push(Group { full, mixed, list: u32(@lists.size), first: @count })
  @count += u16(count)
  if @count > most_tiles - 64 - no_tiles.size { @end_list() }
}

fn Builder.end_list(edit self) {
  var list = List<Tile>()
  list.reserve(most_tiles)
  list.extend(@tiles[..@count])
  list.extend(no_tiles)
  @lists.push(list)
  @count = 0
}
