// The part of a picture that's the board. Its outline stands in for the frame's edge.
//
// A board that's filmed at a slant is followed as it was filmed, and only its pages are
// straightened. So a pen's width and a shake keep their sizes, and no pale stroke is blurred away.
import ./bitmap { cell_size }
import ./grid { Cell, Grid }
import ./mask { Mask, Run, change_items }
import ./outline { Outline }
import ./perspective { Perspective }

pub type Extent {
  pub readonly width: Size,
  pub readonly height: Size,
  // How many pixels are on the board.
  pub readonly area: Size,
  slant: Frozen<Slant>? = none,
}

// It's only there if the board doesn't fill the picture.
data Slant {
  outline: Outline,
  cells: Mask,
  cell_count: Size,
  // The size of the page in cells, and which of its pixels has the middle of each of the picture's.
  page_columns: Size,
  page_rows: Size,
  places: List<[u16; 2]>,
}

fn Slant.of(outline: Outline) -> Slant {
  (cells, page) = (squares_in(outline, cell_size), Perspective.of(outline))
  places = List.filled_by(cells.width * cells.height, i => {
    middle = page.on_page(cell_size * (i % cells.width) + 4, cell_size * (i / cells.width) + 4)
    [u16(middle.x), u16(middle.y)]
  })

  (page_columns, page_rows) = (page.width.ceil_div(cell_size), page.height.ceil_div(cell_size))
  Slant { outline, cells, cell_count: cells.count(), page_columns, page_rows, places }
}

inline fn Slant.page_cell(self, cell: Cell) -> Cell {
  place = @places[cell.y * @cells.width + cell.x]
  Cell { x: place[0] / cell_size, y: place[1] / cell_size }
}

pub fn Extent.whole(width: Size, height: Size) -> Extent {
  Extent { width, height, area: width * height }
}

// The picture ends at the outline's furthest corners.
pub fn Extent.of(outline: Outline) -> Extent {
  (width, height) = outline.reach()
  if outline == Outline.of_frame(width, height) { return Extent.whole(width, height) }
  spans = List.filled_by(height, y => outline.span(y, width))
  Extent {
    width,
    height,
    area: spans.sum(((start, end)) => end - start),
    slant: Frozen.of(Slant.of(outline)),
  }
}

// Cuts the picture into squares of that `side`, and returns those that have any of the board.
pub fn squares_in(outline: Outline, side: Size) -> Mask {
  (width, height) = outline.reach()
  var squares = Mask.empty(Int(width).ceil_div(side), Int(height).ceil_div(side))
  for y in 0..Int(height) {
    (start, end) = outline.span(y, width)
    squares.add(Run { y: y / side, start: start / side, end: end.ceil_div(side) })
  }

  squares
}

// It's none if the board fills the picture.
pub fn Extent.outline(self) -> Outline? { @slant?.outline }

pub fn Extent.has(self, x: Int, y: Int) -> Bool {
  match @slant {
    some(slant) => slant.outline.has(x, y)
    none => 0 <= x < @width and 0 <= y < @height
  }
}

// The board is convex, so it has all of a rectangle if it has the corners.
pub fn Extent.has_all(self, left: Int, top: Int, width: Size, height: Size) -> Bool {
  [top, top + height - 1].all(y => @has(left, y) and @has(left + width - 1, y))
}

// About as many pixels as one small letter has. Less than this is too little to act on.
pub fn Extent.letter_size(self) -> Int { max(@area / 8000, 8) }

pub fn Extent.columns(self) -> Size { @width.ceil_div(cell_size) }

pub fn Extent.rows(self) -> Size { @height.ceil_div(cell_size) }

pub fn Extent.cell_count(self) -> Size { @slant?.cell_count else (@columns() * @rows()) }

// The board's cells that aren't among those.
pub fn Extent.other_than(self, take cells: Mask) -> Mask { @inside(cells.inverted()) }

// Keeps the cells that have no gap within `radius` of them. What's off the board isn't a gap.
pub fn Extent.shrunk(self, take cells: Mask, radius: Size) -> Mask {
  @other_than(@other_than(cells).grown(radius))
}

// How many rows of cells the page has.
pub fn Extent.page_rows(self) -> Size { @slant?.page_rows else @rows() }

// Returns the first of those that some runs are in, and how many they span. Slanted cells stick out
// of a shape, so those only count from their middles. There has to be a run, and they're in order.
pub fn Extent.page_rows_of(self, runs: [Run]) -> (Size, Size) {
  slant = @slant else return (runs[0].y, runs[runs.size - 1].y - runs[0].y + 1)
  var top = u16.max_value(), bottom: u16 = 0
  for run in runs {
    for x in [run.start, run.end - 1] {
      y = slant.places[run.y * slant.cells.width + x][1]
      (top, bottom) = (min(top, y), max(bottom, y))
    }
  }

  (top / cell_size, Int(bottom - top) / cell_size)
}

// Adds what's near some of the board's cells, as they are on the page. Down is the board's own
// there.
pub fn Extent.as_on_page(self, take cells: Mask, change: fn(take Mask) -> Mask) -> Mask {
  slant = @slant else return change(cells)
  if cells.is_empty() { return cells }
  var straight = Mask.empty(slant.page_columns, slant.page_rows)
  cells.each_cell((_, cell) => straight.add_cell(slant.page_cell(cell)))
  changed = change(straight)
  var filmed = Mask.empty(cells.width, cells.height)
  slant.cells.each_cell((_, cell) => {
    if changed.has(slant.page_cell(cell)) { filmed.add_cell(cell) }
  })

  // The two kinds of cell don't line up, and it's safer to take too many.
  @inside(filmed.grown(1))
}

// Keeps the cells that have any of the board.
pub fn Extent.inside(self, take cells: Mask) -> Mask {
  if @slant is some(slant) { cells.intersection(slant.cells) } else { cells }
}

// Gives 0 to the cells that have none.
pub fn Extent.zero_outside(self, take grid: Grid) -> Grid {
  if @slant is some(slant) { change_items(edit grid, slant.cells.inverted(), _ => 0) }
  grid
}
