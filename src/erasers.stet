// Tells an eraser from a head, by its shape. Whole cells are too coarse for that, so the mean
// brightness of those at its ends shows how far it reaches into them.
import ./bitmap { cell_size }
import ./extent { Extent }
import ./grid { Cell }
import ./mask { Mask }
import ./strokes { Layers }

// Lengths are in 16ths of a pixel.
const one_pixel = 16

// A cell of a thing, and how far it is from the board's brightness.
data Sample { cell: Cell, contrast: Int }

// Whether a thing is at least twice as wide as it's tall, to within two pixels. Takes its cells,
// with those that have its outline.
pub fn is_eraser(cells: Mask, layers: Layers) -> Bool {
  var light = 0, count = 0
  cells.grown(1).without(cells).each_cell((_, cell) => {
    if has_cell(layers.extent, cell, 0) {
      (light, count) = (light + layers.mean.at(cell), count + 1)
    }
  })

  if count == 0 { return false }
  var samples = List<Sample>(), boldest = 0
  cells.each_cell((_, cell) => {
    if not has_cell(layers.extent, cell, 0) { return }
    contrast = (light / count - layers.mean.at(cell)).abs()
    samples.push(Sample { cell, contrast })
    boldest = max(boldest, contrast)
  })

  if 8 * boldest <= light / count { return false }
  samples.retain(sample => 16 * sample.contrast > boldest)
  rows = lines_of(samples, boldest, cell => cell.y)
  columns = lines_of(samples, boldest, cell => cell.x)
  not columns.any(column => is_cut_off(column, layers.extent))
    and longest(rows) + 2 * one_pixel >= 2 * longest(columns)
}

// A line of cells that only grazes the thing is left out.
fn lines_of(samples: [Sample], boldest: Int, line_at: fn(Cell) -> Size) -> List<List<Sample>> {
  lines = samples.group_by(at => line_at(at.cell)).values()
  lines.filter(line => line.any(at => 2 * at.contrast >= boldest))
}

// The board has all of the cell, and `margin` pixels above and below it.
fn has_cell(extent: Extent, cell: Cell, margin: Size) -> Bool {
  extent.has_all(cell_size * cell.x, cell_size * cell.y - margin, cell_size, cell_size + 2 * margin)
}

// A thing that goes on past the board's top or bottom may be any height.
fn is_cut_off(column: [Sample], extent: Extent) -> Bool {
  column.any(at => {
    not has_cell(extent, at.cell, cell_size)
      and column.all(other => 4 * at.contrast >= 3 * other.contrast)
  })
}

fn longest(lines: [List<Sample>]) -> Int {
  lines.map(line => length_of(line)).max() else panic("the boldest cell is in a line")
}

// The cell at each end counts for its share of the next one's contrast.
fn length_of(line: [Sample]) -> Int {
  whole = cell_size * one_pixel
  if line.size == 1 { return whole }
  ends = [(line[0], line[1]), (line[line.size - 1], line[line.size - 2])]
  whole * (line.size - 2)
    + ends.sum(((end, next)) => whole * end.contrast / max(end.contrast, next.contrast))
}
