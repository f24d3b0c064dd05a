// Goes between a board as it's filmed and its page, which is a rectangle.
import ./bitmap { Bitmap, cell_size }
import ./grid { Cell }
import ./mask { Mask, Spot }
import ./outline { Outline, Side }

// A pixel is a `Cell` here, since a page is drawn on a mask.
pub type Perspective {
  outline: Outline,
  pub readonly width: Size,
  pub readonly height: Size,
  // The nearer a corner is to the camera, the larger its bend.
  bends: [F64; 4],
}

pub fn Perspective.of(outline: Outline) -> Perspective {
  var bends = [0.0; 4]
  for corner in 0..4 { bends[corner] = F64(outline.bend(corner).abs()) }
  Perspective { outline, width: outline.page_width(), height: outline.page_height(), bends }
}

// The page's pixel that has the center of a filmed one. What's off the board goes to its edge.
pub fn Perspective.on_page(self, x: Int, y: Int) -> Cell {
  (top, right, bottom, left) = (@depth(0, x, y), @depth(1, x, y), @depth(2, x, y), @depth(3, x, y))
  Cell {
    x: (F64(@width) * left / (left + right)).to_int_clamped(0, @width - 1),
    y: (F64(@height) * top / (top + bottom)).to_int_clamped(0, @height - 1),
  }
}

// In these units, the depths from two opposite sides are in the same ratio as on the page.
fn Perspective.depth(self, side: Side, x: Int, y: Int) -> F64 {
  F64(max(@outline.depth(side, x, y), 0)) / (@bends[side] * @bends[(side + 1) % 4])
}

// The filmed pixel that has the center of one of the page's.
inline fn Perspective.in_film(self, x: Size, y: Size) -> Cell {
  (left, top) = (F64(x) + 0.5, F64(y) + 0.5)
  (right, bottom) = (F64(@width) - left, F64(@height) - top)
  var across = 0.0, down = 0.0, total = 0.0
  for i, nearness in [right * bottom, left * bottom, left * top, right * top] {
    (corner, weight) = (@outline.corners[i], nearness * @bends[(i + 2) % 4])
    across += weight * F64(corner.x)
    down += weight * F64(corner.y)
    total += weight
  }

  Cell { x: (across / total).to_int_clamped(0, 65535), y: (down / total).to_int_clamped(0, 65535) }
}

// Takes marks that are on the board, and returns them as they are on its page.
pub fn Perspective.straightened(self, marks: Bitmap) -> Bitmap {
  // No marked pixel is lost.
  claim every y in 0..marks.height {
    every x in 0..cell_size * marks.columns {
      not marks.holds(Spot { x, y }) or result.holds(@place_of(x, y))
    }
  }

  if marks.is_empty() { Bitmap.empty(@width, @height) } else { Bitmap.of_pixels(@drawn(marks)) }
}

spec fn Perspective.place_of(self, x: Int, y: Int) -> Spot {
  Spot { x: @on_page(x, y).x, y: @on_page(x, y).y }
}

fn Perspective.drawn(self, marks: Bitmap) -> Mask {
  claim every y in 0..marks.height {
    every x in 0..cell_size * marks.columns { @shows(result, marks, x, y) }
  }

  var page = Mask.empty(@width, @height)

  // Where the page is smaller than the film, sampling it would miss thin strokes. So each marked
  // pixel is put in its place, and is joined to its neighbors.
  for y in 0..marks.height {
    for x in 0..cell_size * marks.columns {
      invariant every row in 0..y {
        every column in 0..cell_size * marks.columns { @shows(page, marks, column, row) }
      }

      invariant every column in 0..x { @shows(page, marks, column, y) }

      if marks.has(x, y) { @draw_pixel(marks, x, y, edit page) }
    }
  }

  @fill_out(marks, edit page)
  page
}

spec fn Perspective.shows(self, page: Mask, marks: Bitmap, x: Int, y: Int) -> Bool {
  not marks.holds(Spot { x, y }) or page.holds(@place_of(x, y))
}

spec fn keeps_all_of(page: Mask, before: Mask) -> Bool {
  every pixel: Spot { not before.holds(pixel) or page.holds(pixel) }
}

// Where the page is larger, strokes have to be filled out. Nothing may be left as a speck.
fn Perspective.fill_out(self, marks: Bitmap, edit page: Mask) {
  claim keeps_all_of(page, old page)

  for y in 0..@height {
    for x in 0..@width {
      filmed = @in_film(x, y)
      if marks.has(filmed.x, filmed.y) {
        reach_out(edit page, Cell { x, y }, @on_page(filmed.x, filmed.y))
      }
    }
  }
}

fn Perspective.draw_pixel(self, marks: Bitmap, x: Size, y: Size, edit page: Mask) {
  claim keeps_all_of(page, old page) and @shows(page, marks, x, y)

  place = @on_page(x, y)
  for (across, down) in [(x + 1, y), (x - 1, y + 1), (x, y + 1), (x + 1, y + 1)] {
    if across < 0 or not marks.has(across, down) { continue }
    line = Line { from: place, to: @on_page(across, down) }
    for step in 1..line.length() { page.add_cell(line.at(step)) }
  }

  page.add_cell(place)
}

// Draws a line until it comes to something that's drawn already.
fn reach_out(edit page: Mask, from: Cell, to: Cell) {
  claim keeps_all_of(page, old page)

  line = Line { from, to }
  for step in 0..line.length() {
    if page.has(line.at(step)) { return }
    page.add_cell(line.at(step))
  }
}

data Line { from: Cell, to: Cell }

fn Line.length(self) -> Int { max((@to.x - @from.x).abs(), (@to.y - @from.y).abs()) }

fn Line.at(self, step: Int) -> Cell {
  rest = @length() - step
  Cell {
    x: (rest * @from.x + step * @to.x + @length() / 2) / @length(),
    y: (rest * @from.y + step * @to.y + @length() / 2) / @length(),
  }
}
