// Measures the backdrop's brightness in each cell, and finds the cells that have no edge near them.
// A figure has an outline, while shadows and uneven light change gradually.
import ./extent { Extent }
import ./grid { Grid, mask_if }

// The darkest and the brightest of the backdrop in each cell.
pub data Levels { low: Grid, high: Grid, on_board: Grid }

// The backdrop is at half size, so a cell is 4 of its items wide.
const cell_items = 4

pub fn Levels.of(backdrop: Grid, extent: Extent) -> Levels {
  Levels {
    low: by_cell(backdrop.union(extent.items.inverted()), 255, (a, b) => min(a, b)),
    high: by_cell(backdrop.intersection(extent.items), 0, (a, b) => max(a, b)),
    on_board: extent.cells,
  }
}

pub fn Levels.level(self) -> Grid { @high.intersection(@on_board) }

// Each cell takes in one more item on every side, so that an edge between two cells is in both.
fn by_cell(backdrop: Grid, neutral: u8, pick: fn(u8, u8) -> u8) -> Grid {
  columns = backdrop.width.ceil_div(cell_items)
  var cells = Grid.filled(columns, backdrop.height.ceil_div(cell_items), 0)
  var line = List.filled(cell_items * columns + 2, neutral)
  for y in 0..cells.height {
    line.fill(neutral)
    for source in max(cell_items * y - 1, 0)..min(cell_items * (y + 1) + 1, backdrop.height) {
      pick_down(backdrop.row(source), edit line[1..backdrop.width + 1], pick)
    }

    pick_across(line, edit cells.row(y), pick)
  }

  cells
}

inline fn pick_down(row: [u8], edit line: [u8], pick: fn(u8, u8) -> u8) {
  require line.size == row.size

  for x in 0..row.size { line[x] = pick(line[x], row[x]) }
}

inline fn pick_across(line: [u8], edit cells: [u8], pick: fn(u8, u8) -> u8) {
  require line.size == cell_items * cells.size + 2

  for x in 0..cells.size {
    at = cell_items * x
    first_four = pick(pick(line[at], line[at + 1]), pick(line[at + 2], line[at + 3]))
    cells[x] = pick(first_four, pick(line[at + 4], line[at + 5]))
  }
}

// The levels of each block of 3 by 3 cells.
fn Levels.widened(self) -> Levels {
  Levels { ..self, low: @low.window_min(1), high: @high.window_max(1) }
}

fn Levels.ranges(self) -> Grid {
  @high.combined(@low, (high, low) => high.saturating_sub(low))
}

// The cells with no plain edge in them or beside them. That's a change of an eighth within a cell,
// or of a quarter across three, as at the blurred edge of something that's moving.
pub fn Levels.far_from_edges(self) -> Grid {
  wide = @widened()
  edges = @ranges().combined(@high, (range, high) => mask_if(range > high / 8))
  gentle = wide.ranges().combined(wide.high, (range, high) => mask_if(range <= high / 4))
  gentle.without(edges.window_max(1)).intersection(@on_board)
}

// The cells at or beside a sudden change of even a 24th, such as the outline of a white shirt. A
// slope that's as steep doesn't count, and it goes on changing in the cells around.
pub fn Levels.near_faint_edges(self) -> Grid {
  @steep().intersection(@with_share_of(@widened(), sixths: 4)).window_max(1).intersection(@on_board)
}

// A line beside an outline is filled in with a level between the two sides, which splits the edge
// into two steps. These cells have a step of a change that's all within three cells.
pub fn Levels.split_edges(self) -> Grid {
  wide = @widened()
  wide.steep()
    .intersection(@with_share_of(wide, sixths: 2))
    .intersection(wide.with_share_of(wide.widened(), sixths: 5))
    .intersection(@on_board)
}

// The cells that change by more than a 24th.
pub fn Levels.steep(self) -> Grid {
  @ranges().combined(@high, (range, high) => mask_if(u16(range) * 24 > high))
}

// The cells that have at least that much of the change that's `around` them.
fn Levels.with_share_of(self, around: Levels, sixths: u8) -> Grid {
  @ranges().combined(around.ranges(), (own, all) => mask_if(u16(own) * 6 >= u16(all) * sixths))
}
