// Tells hatching from the pattern on someone's clothes.
import ./bitmap { Bitmap, cell_size }
import ./grid { Grid, mask_if }
import ./levels { Levels }
import ./regions { regions_of }
import ./strokes { Layers }

// Returns a mask of the cells at or beside clothes.
pub fn dense_clothes(layers: Layers, radius: Size) -> Grid {
  dense = layers.dark.count_by_cell().mapped(count => mask_if(count > 21))
  var clothes = Grid.filled(dense.width, dense.height, 0)
  for region in regions_of(layers.extent.shrunk(dense, radius).window_max(radius + 1)) {
    var around = Grid.filled(dense.width, dense.height, 0)
    region.paint(edit around)
    if not is_hatching(layers.extent.shrunk(around, 1), layers) { region.paint(edit clothes) }
  }

  clothes
}

fn is_hatching(patch: Grid, layers: Layers) -> Bool {
  if patch.without(Levels.of(layers.backdrop, layers.extent).far_from_edges()).count() > 0 {
    return false
  }

  cells = Bitmap.of_cells(patch, layers.dark.height)
  if not cells.all((x, y) => [-8, 8].all(a => [-8, 8].all(b => layers.extent.has(x + a, y + b)))) {
    return false
  }

  var gaps = cells.without(cells)
  _ = cells.all((x, y) => {
    (left, top) = (x - x % cell_size, y - y % cell_size)
    in_cell = List.filled_by(64, k => layers.darkness.row(top + k / 8)[left + k % 8])
    is_bold = in_cell.all(other => layers.darkness.row(y)[x] >= other / 2)
    if not (layers.dark.has(x, y) and is_bold) { gaps.add(x, y) }
    true
  })

  open = gaps.joined_to(Bitmap.of_cells(patch.inverted(), gaps.height).spread())
  twelfths = if 4 * open.count() < 3 * gaps.count() { 2 } else { 5 }
  12 * gaps.count() >= twelfths * cells.count()
}
