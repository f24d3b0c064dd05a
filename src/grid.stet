// A byte for each cell of a frame.

// Rows are padded to a multiple of this, and what's in the padding doesn't matter.
pub const lanes = 64

pub inline fn padded(size: Size) -> Size { (size + lanes - 1) / lanes * lanes }

pub data Cell { x: Size, y: Size }

pub data Grid { width: Size, height: Size, items: List<u8> }
  where items.size == (width + lanes - 1) / lanes * lanes * height

pub fn Grid.filled(width: Size, height: Size, value: u8) -> Grid {
  Grid { width, height, items: List.filled(padded(width) * height, value) }
}

// It includes the padding.
pub inline fn Grid.row(self, y: Size) -> edit [u8] { @items.chunk(y, padded(@width)) }

pub inline fn Grid.at(self, cell: Cell) -> edit u8 { @row(cell.y)[cell.x] }

pub simd fn Grid.mapped(take self, f: fn(u8) -> u8) -> Grid {
  for i in 0..@items.size { @items[i] = f(@items[i]) }
  self
}
