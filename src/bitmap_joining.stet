// Finds the pixels that are joined to others, by flooding them a cell at a time.
part of bitmap

// Returns its pixels that are in `seeds`, and all that are joined to those, side by side or corner
// to corner.
pub fn Bitmap.joined_to(self, seeds: Bitmap) -> Bitmap {
  claim result.is_part_of(self)

  (sown, rest) = (@intersection(seeds), @without(seeds))
  next = rest.without(rest.apart_from(sown))
  if next.is_empty() { sown } else { @without(rest.without_joined(next)) }
}

// Pixels of one cell that a flood has got to.
data Inflow { column: Int, row: Int, pixels: Tile }

// Floods its pixels from `starts`, a cell at a time, and returns those that stay dry.
simd fn Bitmap.without_joined(self, starts: Bitmap) -> Bitmap {
  var dry = Dry.of(self), pending = Deque<Inflow>()
  for first_row in 0..@rows() {
    starts.each_tile(first_row, (column, pixels) => {
      pending.push_back(Inflow { column, row: first_row, pixels })
    })

    while pending.pop_front() is some(inflow) {
      for y, parts in spilled(dry.flood(inflow)) {
        for x, pixels in parts {
          (column, row) = (inflow.column + x - 1, inflow.row + y - 1)
          if pixels != 0 and (pixels & dry.tile(column, row)) != 0 {
            pending.push_back(Inflow { column, row, pixels })
          }
        }
      }
    }
  }

  dry.bitmap(@height)
}

// The pixels that a flood hasn't got to. Each of `cells` has a tile, even if it's full or has been
// emptied, so that any pixel can be removed in place. `firsts` has where each word's tiles start.
type Dry { cells: Mask, firsts: List<Size>, tiles: List<Tile> }

inline fn Dry.of(marks: Bitmap) -> Dry {
  cells = marks.cells()
  var firsts = List<Size>(), tiles = List<Tile>()
  firsts.reserve(cells.words.size)
  tiles.reserve(cells.count())
  for i, word in cells.words {
    firsts.push(tiles.size)
    each_bit(word, k => tiles.push(marks.tile_in(i, k)))
  }

  Dry { cells, firsts, tiles }
}

// Where that cell's tile is, if it has one.
inline fn Dry.position(self, column: Int, row: Int) -> Size? {
  if not (0 <= column < @cells.width and 0 <= row < @cells.height) { return none }
  (i, k) = (row * @cells.stride() + column / 64, column % 64)
  if (@cells.words[i] & bit(k)) == 0 { return none }
  @firsts[i] + bits_below(@cells.words[i], k)
}

inline fn Dry.tile(self, column: Int, row: Int) -> Tile {
  if @position(column, row) is some(at) { @tiles[at] } else { 0 }
}

inline fn Dry.bitmap(self, height: Size) -> Bitmap {
  var built = Builder.new(@firsts.size)
  for i, word in @cells.words { built.add_in_order(0, word, k => @tiles[@firsts[i] + k]) }
  built.finish(@cells.width, height)
}

// Removes the pixels of that cell that the inflow reaches, and returns them.
inline fn Dry.flood(edit self, inflow: Inflow) -> Tile {
  at = @position(inflow.column, inflow.row) else return 0
  edit tile = @tiles[at]
  var wet: Tile = 0, wetter = tile & inflow.pixels
  while wetter != wet { (wet, wetter) = (wetter, tile & spilled(wetter)[1][1]) }
  tile &= ~wet
  wet
}
