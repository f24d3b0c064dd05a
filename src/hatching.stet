// Tells hatching from the pattern on someone's clothes. Both are wide patches of dense marks, while
// handwriting has larger gaps.
import masks { bitmask_x64 }
import ./bitmap { Bitmap, cell_size, thick_line }
import ./darkness { Darkness }
import ./mask { Mask }
import ./regions { regions_of }
import ./strokes { Layers }

// Returns the cells at or beside clothes. Every cell of those is a third dark, for `radius` around.
pub fn dense_clothes(layers: Layers, radius: Size) -> Mask {
  extent = layers.extent
  var clothes = extent.shrunk(layers.dark.cells_with(thick_line), radius).grown(radius + 1)
  for region in regions_of(clothes) {
    around = region.mask_in(extent)
    patch = extent.shrunk(around, 1)
    if has_board_around(patch, layers) and has_wide_gaps(patch, layers) {
      clothes = clothes.without(around)
    }
  }

  clothes
}

// The last stripe of a shirt can be as bright as the board, and then it has no outline.
pub fn beside_stripes(take pattern: Mask) -> Mask { pattern.grown(2) }

// A shirt runs up to a head or an outline, or off the board.
fn has_board_around(patch: Mask, layers: Layers) -> Bool {
  patch.without(layers.edges.far_from_plain).is_empty() and patch.runs().all(run => {
    (left, top, across) = (run.start - 1, run.y - 1, run.end - run.start + 2)
    layers.extent.has_all(cell_size * left, cell_size * top, cell_size * across, cell_size * 3)
  })
}

// Strokes that are no wider than their gaps cover half of a patch, or three quarters if they cross
// and close the gaps in. A 12th is added, since a patch can end partway between two strokes.
fn has_wide_gaps(patch: Mask, layers: Layers) -> Bool {
  strokes = without_blur(layers.dark.inside(patch), layers.darkness)
  (covered, area) = (strokes.count(), cell_size * cell_size * patch.count())
  if 12 * covered <= 7 * area { return true }
  if 12 * covered > 10 * area { return false }

  gaps = Bitmap.of_cells(patch, strokes.height).without(strokes)
  outside = Bitmap.of_cells(patch.grown(1).without(patch), strokes.height)
  4 * gaps.joined_to(outside.spread()).count() < 3 * gaps.count()
}

// Keeps the marks that are at least half as dark as the darkest in their cell.
fn without_blur(marks: Bitmap, darkness: Darkness) -> Bitmap {
  var tiles = marks.tiles_in(darkness.cells)
  for i, measured in darkness.by_cell {
    if tiles[i] == 0 { continue }
    darkest = measured.pixels.max() else panic("a cell has pixels")
    tiles[i] &= bitmask_x64(k => measured.pixels[k] >= darkest / 2)
  }

  Bitmap.of_tiles(darkness.cells, marks.height, tiles)
}
