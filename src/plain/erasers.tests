// Tells an eraser from a head, by its shape.
import ./bitmap { cell_size }
import ./grid { Grid }
import ./strokes { Layers }

// Takes a mask of a thing's cells, with those that have its outline.
pub fn is_eraser(cells: Grid, layers: Layers) -> Bool {
  rim = places_of(cells.window_max(1).without(cells)).filter(at => is_on_board(layers, at, 0))
  if rim.is_empty() { return false }
  board = rim.sum(at => mean_at(layers, at)) / rim.size
  all = places_of(cells)
    .filter(at => is_on_board(layers, at, 0))
    .map(at => (at, (board - mean_at(layers, at)).abs()))
  boldest = all.map(sample => sample.1).max() else 0
  if 8 * boldest <= board { return false }

  var rows = List.filled(cells.height, List<Int>()), columns = List.filled(cells.width, List<Int>())
  samples = all.filter(sample => 16 * sample.1 > boldest)
  for ((x, y), contrast) in samples {
    rows[y].push(contrast)
    columns[x].push(contrast)
  }

  is_cut_off = samples.any(((at, contrast)) => {
    columns[at.0].any(other => 2 * other >= boldest)
      and columns[at.0].all(other => 4 * contrast >= 3 * other)
      and not is_on_board(layers, at, cell_size)
  })

  not is_cut_off and size_of(rows, boldest) + 32 >= 2 * size_of(columns, boldest)
}

fn places_of(cells: Grid) -> List<(Int, Int)> {
  List
    .filled_by(cells.items.size, at => (at % cells.width, at / cells.width))
    .filter(((x, y)) => cells.row(y)[x] > 0)
}

fn mean_at(layers: Layers, at: (Int, Int)) -> Int {
  sums = List.filled_by(4, i => {
    [0, 1, 2, 3].sum(j => Int(layers.backdrop.row(4 * at.1 + j)[4 * at.0 + i]))
  })

  (sums.sum(sum => (sum + 2) / 4) + 2) / 4
}

fn is_on_board(layers: Layers, at: (Int, Int), margin: Int) -> Bool {
  [0, cell_size - 1].all(across => [-margin, cell_size - 1 + margin].all(down => {
    layers.extent.has(cell_size * at.0 + across, cell_size * at.1 + down)
  }))
}

// It's in 16ths of a pixel.
fn size_of(lines: [List<Int>], boldest: Int) -> Int {
  var most = 0
  for line in lines.filter(line => line.any(contrast => 2 * contrast >= boldest)) {
    var length = 0
    for i, contrast in line {
      next = line.get(if i == 0 { 1 } else if i == line.size - 1 { i - 1 } else { i }) else 0
      length += 128 * contrast / max(contrast, next)
    }

    most = max(most, length)
  }

  most
}
