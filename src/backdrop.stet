// A frame at half size with its thin marks filled in: the bare board, and any large figure. Only
// its last few rows are kept, and the levels of its cells.
import cpu/simd512
import ./closing { Closing }
import ./grid { lanes, padded }
import ./levels { Levels }
import ./stencil { Stencil }

// The backdrop is at half size, so a cell is 4 of its items wide.
const cell_items = 4

// Each cell takes in one more item on every side, so that an edge between two cells is in both.
const cell_span = cell_items + 2

pub type Backdrop {
  width: Size,
  height: Size,
  stencil: Frozen<Stencil>?,
  closing: Closing,
  pub readonly rows: Size = 0,  // How many of this frame's are finished.
  recent: List<u8>,             // The last `cell_span` of those, in a ring.
  // The darkest and the brightest down each column of a row of cells, after a neutral margin.
  low_line: List<u8>,
  high_line: List<u8>,
  pub readonly levels: Levels,
}

pub fn Backdrop.new(
  width: Size,
  height: Size,
  radius: Size,
  stencil: Frozen<Stencil>? = none,
) -> Backdrop {
  line_size = cell_items * padded(width.ceil_div(cell_items)) + 2 * lanes
  Backdrop {
    width,
    height,
    stencil,
    closing: Closing.new(width, height, radius, stencil),
    recent: List.filled(cell_span * padded(width), 0),
    low_line: List.filled(line_size, 255),
    high_line: List.filled(line_size, 0),
    levels: Levels.new(width.ceil_div(cell_items), height.ceil_div(cell_items)),
  }
}

// Takes the next padded row of the half-size frame, or none once there are no more. Returns whether
// that has finished another of the backdrop's.
pub fn Backdrop.step(edit self, row: [u8]?) -> Bool {
  if not @closing.step(row, edit @recent.chunk(@rows % cell_span, padded(@width))) { return false }
  y = @rows
  @rows += 1
  if y > 0 and y % cell_items == 0 { @measure(y / cell_items - 1) }
  if @is_finished() { @measure(y / cell_items) }
  true
}

pub fn Backdrop.is_finished(self) -> Bool { @rows == @height }

pub fn Backdrop.row(self, y: Size) -> [u8] {
  require @rows - cell_span <= y < @rows

  @recent.chunk(y % cell_span, padded(@width))
}

pub fn Backdrop.start_next_frame(edit self) { @rows = 0 }

// Sets the levels of a row of cells.
simd fn Backdrop.measure(edit self, row: Size) {
  simd512.enable()
  if @stencil is none { @pick_down(row) } else { @pick_down_in_stencil(row) }
  @levels.set_row(row, (edit lows, edit highs) => {
    pick_across(@low_line[lanes - 1..], edit lows, (a, b) => min(a, b))
    pick_across(@high_line[lanes - 1..], edit highs, (a, b) => max(a, b))
  })
}

inline fn Backdrop.pick_down(edit self, row: Size) {
  stride = padded(@width)
  var starts = [Size(0); cell_span]
  for i in 0..cell_span {
    starts[i] = (cell_items * row + i - 1).clamp(0, @rows - 1) % cell_span * stride
  }

  edit low = @low_line[lanes..lanes + stride]
  edit high = @high_line[lanes..lanes + stride]
  for vector in 0..stride / lanes {
    at = lanes * vector
    var least = [u8(255); lanes], most = [u8(0); lanes]
    for start in starts {
      items = @recent[start + at..start + at + lanes]
      for k in 0..lanes {
        (least[k], most[k]) = (min(least[k], items[k]), max(most[k], items[k]))
      }
    }

    for k in 0..lanes { (low[at + k], high[at + k]) = (least[k], most[k]) }
  }

  low[@width..].fill(255)
  high[@width..].fill(0)
}

inline fn Backdrop.pick_down_in_stencil(edit self, row: Size) {
  stencil = @stencil else panic("it's only called with one")
  @low_line.fill(255)
  @high_line.fill(0)
  for y in max(cell_items * row - 1, 0)..min(cell_items * row + cell_span - 1, @rows) {
    for run in stencil.runs(y) {
      items = @recent.chunk(y % cell_span, padded(@width))[run.start..run.end]
      edit low = @low_line[lanes + run.start..][..items.size]
      edit high = @high_line[lanes + run.start..][..items.size]
      for x, item in items { (low[x], high[x]) = (min(low[x], item), max(high[x], item)) }
    }
  }
}

inline fn pick_across(line: [u8], edit cells: [u8], pick: fn(u8, u8) -> u8) {
  require line.size >= cell_items * cells.size + 4

  for x in 0..cells.size {
    at = cell_items * x
    first_four = pick(pick(line[at], line[at + 1]), pick(line[at + 2], line[at + 3]))
    cells[x] = pick(first_four, pick(line[at + 4], line[at + 5]))
  }
}
