// Converts between the plain version's types and the program's, for the tests of other modules.
import ./bitmap { Bitmap, Builder }
import ./grid { Grid, padded }
import ./mask { Mask }
import ./plain/bitmap as plain
import ./plain/grid as plain_grid

pub fn packed(marks: plain.Bitmap) -> Bitmap {
  var bitmap = Builder.new(0)
  line = marks.columns.round_up(64)
  for top in 0..marks.height by 8 {
    rows = min(8, marks.height - top)
    var strip = List.filled(8 * line, u8(0))
    for y in 0..rows {
      strip.chunk(y, line)[..marks.columns].copy_from(marks.row(top + y))
    }

    bitmap.add_strip(strip)
  }

  bitmap.finish(marks.columns, marks.height)
}

pub fn unpacked(bitmap: Bitmap) -> plain.Bitmap {
  bytes = List.filled_by(bitmap.height, y => bitmap.row(y)).flatten()
  plain.Bitmap { columns: bitmap.columns, height: bitmap.height, bytes }
}

// The padding has both extremes, so that a test fails if it's used.
pub fn grid_of(items: [u8], width: Size) -> Grid {
  rows = List.filled_by(items.size / width, y => {
    items.chunk(y, width) + List.filled(padded(width) - width, u8(255 * ((y + 1) % 2)))
  })

  Grid { width, height: rows.size, items: rows.flatten() }
}

pub fn items_of(cells: Grid) -> List<u8> {
  List.filled_by(cells.height, y => copy cells.row(y)[..cells.width]).flatten()
}

pub fn mask_of(cells: plain_grid.Grid) -> Mask {
  Mask.of(grid_of(cells.items, cells.width), item => item > 0)
}
