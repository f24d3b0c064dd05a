// Where a slanted board is in a picture at half size. It keeps what's off the board out of each
// mean and each window, so that they stop at the outline as they do at a frame's edge.
import ./extent { squares_in }
import ./grid { Cell }
import ./mask { Run }
import ./outline { Outline }

pub type Stencil { rows: List<Row> }

// `runs` are its items that have any of the board.
data Row { runs: List<Run> = [], halved: List<Blend> = [], blurred: List<Blend> = [] }

// An item that's the mean of a square of four, of which only some are on the board.
data Blend { x: Size, is_on: [Bool; 4] }

pub fn Stencil.of(outline: Outline) -> Stencil {
  (items, (width, _)) = (squares_in(outline, 2), outline.reach())
  var rows = List.filled(items.height, Row {})
  for run in items.runs() {
    edit row = rows[run.y]
    row.runs.push(run)
    spans = [outline.span(2 * run.y, width), outline.span(2 * run.y + 1, width)]
    for x in run.start..run.end {
      add_blend(edit row.halved, x, (right, down) => spans[down].0 <= 2 * x + right < spans[down].1)
      add_blend(edit row.blurred, x, (right, down) => items.has(Cell {
        x: x + right,
        y: run.y + down,
      }))
    }
  }

  Stencil { rows }
}

inline fn add_blend(edit blends: List<Blend>, x: Size, has: fn(Size, Size) -> Bool) {
  is_on = [has(0, 0), has(1, 0), has(0, 1), has(1, 1)]
  if is_on.has(false) { blends.push(Blend { x, is_on }) }
}

pub fn Stencil.height(self) -> Size { @rows.size }

pub fn Stencil.runs(self, y: Size) -> [Run] { @rows[y].runs }

// Gives that value to each item of the row that's off the board.
pub fn Stencil.fill_outside(self, y: Size, edit row: [u8], value: u8) {
  var start: Size = 0
  for run in @runs(y) {
    row[start..run.start].fill(value)
    start = run.end
  }

  row[start..].fill(value)
}

// These two mend a row that was made from `upper` and `lower`, and leave it black off the board.
pub fn Stencil.mend_halved(self, y: Size, upper: [u8], lower: [u8], edit row: [u8]) {
  for blend in @rows[y].halved { row[blend.x] = blend.mean(upper, lower, 2 * blend.x) }
  @fill_outside(y, edit row, 0)
}

pub fn Stencil.mend_blurred(self, y: Size, upper: [u8], lower: [u8], edit row: [u8]) {
  for blend in @rows[y].blurred { row[blend.x] = blend.mean(upper, lower, blend.x) }
  @fill_outside(y, edit row, 0)
}

fn Blend.mean(self, upper: [u8], lower: [u8], left: Size) -> u8 {
  var sum = 0, count = 0
  for i, item in [upper[left], upper[left + 1], lower[left], lower[left + 1]] {
    if @is_on[i] { (sum, count) = (sum + item, count + 1) }
  }

  u8((sum + count / 2) / count)
}
