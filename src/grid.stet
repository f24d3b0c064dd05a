// A rectangle of bytes, and the vector code that slides a small window over one.
import cpu/simd512

pub data Grid { width: Size, height: Size, items: List<u8> } where items.size == width * height

pub fn Grid.filled(width: Size, height: Size, value: u8) -> Grid {
  Grid { width, height, items: List.filled(width * height, value) }
}

pub fn Grid.row(self, y: Int) -> edit [u8] { @items[y * @width..(y + 1) * @width] }

// Gives each item the largest or the smallest of itself and its eight neighbors.
pub simd fn Grid.around(self, pick: fn(u8, u8) -> u8) -> Grid {
  simd512.enable()
  var down = List.filled(@items.size, u8(0)), around = Grid.filled(@width, @height, 0)
  pick_of_three(@items, @width, edit down, pick)

  // Going across treats the grid as one long row, so the ends of each real row are done again.
  pick_of_three(down, 1, edit around.items, pick)
  inward = min(1, @width - 1)
  for first in 0..down.size by @width {
    last = first + @width - 1
    around.items[first] = pick(down[first], down[first + inward])
    around.items[last] = pick(down[last], down[last - inward])
  }

  around
}

// Picks from each item and those that are `gap` before it and after it, where there are any.
inline fn pick_of_three(items: [u8], gap: Size, edit out: [u8], pick: fn(u8, u8) -> u8) {
  require out.size == items.size

  if items.size < 2 * gap { return out.copy_from(items) }
  end = items.size - gap
  for i in 0..gap { out[i] = pick(items[i], items[i + gap]) }
  for i in gap..end {
    out[i] = pick(items[i - gap], pick(items[i], items[i + gap]))
  }

  for i in end..items.size { out[i] = pick(items[i - gap], items[i]) }
}

// Combines two grids of the same size, item by item.
pub simd fn Grid.combined(take self, other: Grid, f: fn(u8, u8) -> u8) -> Grid {
  require other.items.size == @items.size

  for i in 0..@items.size { @items[i] = f(@items[i], other.items[i]) }
  self
}

pub simd fn Grid.mapped(take self, f: fn(u8) -> u8) -> Grid {
  for i in 0..@items.size { @items[i] = f(@items[i]) }
  self
}
