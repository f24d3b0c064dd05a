// A byte for each cell of a frame.
import cpu/simd512

// Rows are padded to a multiple of this, and what's in the padding doesn't matter.
pub const lanes = 64

pub inline fn padded(size: Size) -> Size { (size + lanes - 1) / lanes * lanes }

// Each row is a list of its own, since a thread's heap is slow to reuse blocks of 16 KB or more.
pub data Grid { width: Size, rows: List<List<u8>> = [] }

pub fn Grid.filled(width: Size, height: Size, value: u8) -> Grid {
  Grid { width, rows: List.filled(height, List.filled(padded(width), value)) }
}

pub fn Grid.height(self) -> Size { @rows.size }

// Gives each item the largest or the smallest of itself and its eight neighbors.
pub simd fn Grid.around(self, pick: fn(u8, u8) -> u8) -> Grid {
  simd512.enable()
  var around = copy self, line = List.filled(padded(@width) + 2 * lanes, u8(0))
  for y, row in @rows {
    (above, below) = (@rows[max(y - 1, 0)][..], @rows[min(y + 1, @rows.size - 1)][..])
    pick_of_three(above, row, below, edit line[lanes..lanes + row.size], pick)
    line[lanes - 1] = line[lanes]
    line[lanes + @width] = line[lanes + @width - 1]
    pick_of_three(line[lanes - 1..], line[lanes..], line[lanes + 1..], edit around.rows[y], pick)
  }

  around
}

inline fn pick_of_three(a: [u8], b: [u8], c: [u8], edit out: [u8], pick: fn(u8, u8) -> u8) {
  require a.size >= out.size, b.size >= out.size, c.size >= out.size

  for x in 0..out.size { out[x] = pick(a[x], pick(b[x], c[x])) }
}

// Combines two grids of the same size, item by item.
pub simd fn Grid.combined(take self, other: Grid, f: fn(u8, u8) -> u8) -> Grid {
  for y in 0..@rows.size {
    edit row = @rows[y][..]
    others = other.rows[y][..row.size]
    for x in 0..row.size { row[x] = f(row[x], others[x]) }
  }

  self
}

pub simd fn Grid.mapped(take self, f: fn(u8) -> u8) -> Grid {
  for edit row in @rows {
    for edit item in row { item = f(item) }
  }

  self
}
