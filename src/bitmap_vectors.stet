// Unpacks and packs a group's tiles eight at a time, with a shuffle that's looked up by their bits.
part of bitmap

// The tiles of eight cells in a row.
type Vector = [Tile; 8]

// Which vector of a group.
type Part = Int where 0 <= it < 8

// For each byte, how many of its bits are set below each place.
const ranks: List<[u8; 8]> = List.filled_by(256, byte => {
  var counts = [u8(0); 8]
  for k in 0..8 { counts[k] = u8((byte % (1 << k)).count_ones()) }
  counts
})

// For each byte, the places of the bits that are set.
const set_places: List<[u8; 8]> = List.filled_by(256, byte => {
  var places = [u8(0); 8]
  for k in 0..8 { places[ranks[byte][k]] = u8(k) }
  places
})

inline fn vector_of(tile_at: fn(Part) -> Tile) -> Vector {
  claim every k in 0..8 { result[k] == tile_at(k) }

  var vector = [u64(0); 8]
  for k in 0..8 { vector[k] = tile_at(k) }
  vector
}

inline fn paired(a: Vector, b: Vector, f: fn(Tile, Tile) -> Tile) -> Vector {
  claim every k in 0..8 { result[k] == f(a[k], b[k]) }

  vector_of(k => f(a[k], b[k]))
}

proof fn tables_are_right(byte: u8, k: Part) {
  claim (ranks[byte][k] & 7) == rank(byte, k)
  claim if has_bit(byte, k) { (set_places[byte][rank(byte, k)] & 7) == k }

  bits.rank_counts_ones(byte, k)
}

inline fn byte_of(word: u64, part: Part) -> u8 {
  claim every k in 0..8 { has_bit(result, k) == has_bit(word, 8 * part + k) }

  u8.wrap(word >> (8 * part))
}

inline fn with_byte(word: u64, part: Part, byte: u8) -> u64 {
  claim every k in 0..64 {
    has_bit(result, k)
      == (has_bit(word, k) or (8 * part <= k < 8 * part + 8 and has_bit(byte, k - 8 * part)))
  }

  word | (u64(byte) << (8 * part))
}

// Deals the first tiles out to the places of the byte's bits.
inline fn expanded(packed: Vector, places: u8) -> Vector {
  claim every k in 0..8 { result[k] == packed[rank(places, k)] } by { tables_are_right(places, k) }

  vector_of(k => packed[ranks[places][k] & 7])
}

// Moves the tiles in the places of the byte's bits to the front.
inline fn compressed(vector: Vector, places: u8) -> Vector {
  claim every k in 0..8 {
    not has_bit(places, k) or result[rank(places, k)] == vector[k]
  } by {
    tables_are_right(places, k)
  }

  vector_of(k => vector[set_places[places][k] & 7])
}

inline fn byte_where(is_set: fn(Part) -> Bool) -> u8 {
  claim every k in 0..8 { has_bit(result, k) == is_set(k) }

  var byte: u8 = 0
  for k in 0..8 {
    byte |= if is_set(k) { u8(1) << k } else { 0 }
  }

  byte
}

// It may read up to a vector past the group's last tile.
inline fn Group.vector(self, tiles: [Tile], part: Part) -> Vector {
  proved require @is_stored_in(tiles)
  claim never panics
  claim every k in 0..8 { result[k] == @cell(tiles, 8 * part + k) }

  (mixed, full) = (byte_of(@mixed, part), byte_of(@full, part))
  proof bits.ranks_in_byte(@mixed, mixed, 8 * part, 8 * part + 8)
  start = @position(8 * part)
  next = tiles[start..start + 8]
  placed = expanded(vector_of(k => next[k]), mixed)
  own = vector_of(k => if ((mixed >> k) & 1) == 1 { placed[k] } else { 0 })
  vector_of(k => if ((full >> k) & 1) == 1 { whole } else { own[k] })
}

// Adds a group, given all of its tiles. Those that aren't in `cells` are taken to be blank.
inline fn Builder.add_vectors(edit self, cells: u64, vector_at: fn(Part) -> Vector) {
  claim @follows(old self)
  claim every k in 0..64 {
    @last_cell(k) == if has_bit(cells, k) { vector_at(k / 8)[k % 8] } else { 0 }
  }

  var full: u64 = 0, mixed: u64 = 0
  spec var given = List<Tile>()
  edit room = @tiles[@count..][..64 + 8]
  for part in 0..8 {
    invariant given.size == 8 * part
      and every k in 0..8 * part { given[k] == vector_at(k / 8)[k % 8] }
    invariant every k in 0..64 { has_bit(full, k) == (k < 8 * part and given[k] == whole) }
    invariant every k in 0..64 {
      has_bit(mixed, k) == (k < 8 * part and has_bit(cells, k) and is_mixed(given[k]))
    }

    invariant every k in 0..8 * part { not has_bit(mixed, k) or room[rank(mixed, k)] == given[k] }

    vector = vector_at(part)
    (are_whole, kept) = sort_tiles(vector, byte_of(cells, part))
    mixed = pack(vector, kept, part, mixed, edit room)
    full = with_byte(full, part, are_whole)
    spec given = given + vector
  }

  proof bits.bitwise(full, cells)
  proof bits.are_apart(full & cells, mixed)
  proof bits.last_rank_counts_all(mixed)
  @push(full & cells, mixed, mixed.count_ones())
}

// Returns a bit for each tile that's whole, and for each wanted one that's mixed.
inline fn sort_tiles(vector: Vector, wanted: u8) -> (u8, u8) {
  claim every k in 0..8 { has_bit(result.0, k) == (vector[k] == whole) }
  claim every k in 0..8 {
    has_bit(result.1, k) == (has_bit(wanted, k) and is_mixed(vector[k]))
  }

  (are_whole, are_used) = (byte_where(k => vector[k] == whole), byte_where(k => vector[k] != 0))
  (are_whole, (are_used ^ are_whole) & wanted)
}

// Puts the `kept` tiles of a group's part after those of its earlier `mixed` cells. Returns all the
// cells that now have one.
inline fn pack(vector: Vector, kept: u8, part: Part, mixed: u64, edit room: [Tile]) -> u64 {
  proved require room.size == 64 + 8, every k in 8 * part..64 { not has_bit(mixed, k) }
  claim result == with_byte(mixed, part, kept)
  claim every k in 0..8 * part {
    not has_bit(mixed, k) or room[rank(result, k)] == (old room)[rank(mixed, k)]
  }

  claim every k in 8 * part..8 * part + 8 {
    not has_bit(result, k) or room[rank(result, k)] == vector[k - 8 * part]
  }

  (packed, more) = (compressed(vector, kept), with_byte(mixed, part, kept))
  proof {
    bits.last_rank_counts_all(mixed)
    bits.ranks_agree(mixed, more, 8 * part)
    bits.ranks_in_byte(more, kept, 8 * part, 8 * part + 8)
    bits.rank_stays(mixed, 8 * part, 64)
  }

  start = mixed.count_ones()
  for k in 0..8 {
    invariant every j in 0..start + k {
      room[j] == if j < start { (old room)[j] } else { packed[j - start] }
    }

    room[start + k] = packed[k]
  }

  more
}
