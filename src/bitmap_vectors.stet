// Unpacks and packs a group's tiles eight at a time, with a shuffle that's looked up by their bits.
part of bitmap

// The tiles of eight cells in a row.
type Vector = [Tile; 8]

// Which vector of a group.
type Part = Int where 0 <= it < 8

// For each byte, how many of its bits are set below each place.
const ranks: List<[u8; 8]> = List.filled_by(256, byte => {
  var counts = [u8(0); 8]
  for k in 0..8 { counts[k] = u8((byte % (1 << k)).count_ones()) }
  counts
})

// For each byte, the places of the bits that are set.
const set_places: List<[u8; 8]> = List.filled_by(256, byte => {
  var places = [u8(0); 8]
  for k in 0..8 { places[ranks[byte][k]] = u8(k) }
  places
})

inline fn vector_of(tile_at: fn(Part) -> Tile) -> Vector {
  var vector = [u64(0); 8]
  for k in 0..8 { vector[k] = tile_at(k) }
  vector
}

// It may read up to a vector past the group's last tile.
inline fn Group.vector(self, tiles: [Tile], part: Part) -> Vector {
  (mixed, full) = (u8.wrap(@mixed >> (8 * part)), u8.wrap(@full >> (8 * part)))
  start = @position(8 * part)
  next = tiles[start..start + 8]
  packed = vector_of(k => next[k])
  placed = vector_of(k => packed[ranks[mixed][k] & 7])
  own = vector_of(k => if ((mixed >> k) & 1) == 1 { placed[k] } else { 0 })
  vector_of(k => if ((full >> k) & 1) == 1 { whole } else { own[k] })
}

// Adds a group, given all of its tiles. Those that aren't in `cells` are taken to be blank.
inline fn Builder.add_vectors(edit self, cells: u64, vector_at: fn(Part) -> Vector) {
  var full: u64 = 0, mixed: u64 = 0
  edit room = @tiles[@count..][..64 + 8]
  for part in 0..8 {
    vector = vector_at(part)
    var are_whole: u8 = 0, are_used: u8 = 0
    for k in 0..8 {
      are_whole |= if vector[k] == whole { u8(1) << k } else { 0 }
    }

    for k in 0..8 {
      are_used |= if vector[k] != 0 { u8(1) << k } else { 0 }
    }

    kept = (are_used ^ are_whole) & u8.wrap(cells >> (8 * part))
    packed = vector_of(k => vector[set_places[kept][k] & 7])
    for k in 0..8 { room[mixed.count_ones() + k] = packed[k] }
    full |= u64(are_whole) << (8 * part)
    mixed |= u64(kept) << (8 * part)
  }

  @push(full & cells, mixed, mixed.count_ones())
}
