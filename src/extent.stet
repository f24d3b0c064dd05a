// The part of a picture that's the board. Its outline stands in for the frame's edge.
//
// A board that's filmed at a slant is followed as it was filmed, and only its pages are
// straightened. So a pen's width and a shake keep their sizes, and no pale stroke is blurred away.
import ./bitmap { cell_size }
import ./grid { Grid }
import ./mask { Mask, Run, change_items }
import ./outline { Outline }

pub type Extent {
  pub readonly width: Size,
  pub readonly height: Size,
  // How many pixels are on the board.
  pub readonly area: Size,
  slant: Frozen<Slant>? = none,
}

// It's only there if the board doesn't fill the picture.
data Slant { outline: Outline, cells: Mask }

pub fn Extent.whole(width: Size, height: Size) -> Extent {
  Extent { width, height, area: width * height }
}

// The picture ends at the outline's furthest corners.
pub fn Extent.of(outline: Outline) -> Extent {
  (width, height) = outline.reach()
  if outline == Outline.of_frame(width, height) { return Extent.whole(width, height) }
  spans = List.filled_by(height, y => outline.span(y, width))
  slant = Slant { outline, cells: squares_in(outline, cell_size) }
  Extent { width, height, area: spans.sum(((start, end)) => end - start), slant: Frozen.of(slant) }
}

// Cuts the picture into squares of that `side`, and returns those that have any of the board.
pub fn squares_in(outline: Outline, side: Size) -> Mask {
  (width, height) = outline.reach()
  var squares = Mask.empty(Int(width).ceil_div(side), Int(height).ceil_div(side))
  for y in 0..Int(height) {
    (start, end) = outline.span(y, width)
    squares.add(Run { y: y / side, start: start / side, end: end.ceil_div(side) })
  }

  squares
}

// It's none if the board fills the picture.
pub fn Extent.outline(self) -> Outline? { @slant?.outline }

pub fn Extent.has(self, x: Int, y: Int) -> Bool {
  match @slant {
    some(slant) => slant.outline.has(x, y)
    none => 0 <= x < @width and 0 <= y < @height
  }
}

// The board is convex, so it has all of a rectangle if it has the corners.
pub fn Extent.has_all(self, left: Int, top: Int, width: Size, height: Size) -> Bool {
  [top, top + height - 1].all(y => @has(left, y) and @has(left + width - 1, y))
}

// Keeps the cells that have any of the board.
pub fn Extent.inside(self, take cells: Mask) -> Mask {
  if @slant is some(slant) { cells.intersection(slant.cells) } else { cells }
}

// Gives 0 to the cells that have none.
pub fn Extent.zero_outside(self, take grid: Grid) -> Grid {
  if @slant is some(slant) { change_items(edit grid, slant.cells.inverted(), _ => 0) }
  grid
}
