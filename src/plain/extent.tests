// The part of a picture that's the board, a pixel at a time.
import ./bitmap { cell_size }
import ./grid { Grid, mask_if }
import ../outline { Outline }
import ../perspective { Perspective }
import ./regions { Region }

// It has masks of the pixels, the items at half size and the cells that have any of the board.
pub data Extent {
  pixels: Grid,
  items: Grid,
  cells: Grid,
  cell_count: Int,
  // The page's cells, and which of those has the middle of each of the picture's.
  page: Grid,
  places: List<Int>,
}

// A pixel is on the board if no two sides have its center on opposite hands.
pub fn Extent.of(outline: Outline, width: Size, height: Size) -> Extent {
  items = List.filled_by(width * height, at => {
    (x, y) = (2 * (at % width) + 1, 2 * (at / width) + 1)
    var has_left = false, has_right = false
    for i, from in outline.corners {
      to = outline.corners[(i + 1) % 4]
      hand =
        (Int(to.x) - from.x) * (y - 2 * Int(from.y)) - (Int(to.y) - from.y) * (x - 2 * Int(from.x))
      (has_left, has_right) = (has_left or hand < 0, has_right or hand > 0)
    }

    mask_if(not (has_left and has_right))
  })

  pixels = Grid { width, height, items }
  (cells, perspective) = (squares_with_any(pixels, cell_size), Perspective.of(outline))
  page =
    Grid.filled(perspective.width.ceil_div(cell_size), perspective.height.ceil_div(cell_size), 0)
  places = List.filled_by(cells.items.size, at => {
    if outline == Outline.of_frame(u16(width), u16(height)) { return at }
    middle = perspective.on_page(at % cells.width * cell_size + 4, at / cells.width * cell_size + 4)
    middle.y / cell_size * page.width + middle.x / cell_size
  })

  cell_count = cells.items.count(item => item > 0)
  Extent { pixels, items: squares_with_any(pixels, 2), cells, cell_count, page, places }
}

pub fn Extent.whole(width: Size, height: Size) -> Extent {
  Extent.of(Outline.of_frame(u16(width), u16(height)), width, height)
}

fn squares_with_any(mask: Grid, side: Size) -> Grid {
  var squares = Grid.filled(mask.width.ceil_div(side), mask.height.ceil_div(side), 0)
  for y in 0..mask.height {
    for x, item in mask.row(y) { squares.row(y / side)[x / side] |= item }
  }

  squares
}

pub fn Extent.has(self, x: Int, y: Int) -> Bool {
  0 <= x < @pixels.width and 0 <= y < @pixels.height and @pixels.row(y)[x] > 0
}

pub fn Extent.letter_size(self) -> Int { max(@pixels.items.count(item => item > 0) / 8000, 8) }

pub fn Extent.shrunk(self, mask: Grid, radius: Size) -> Grid {
  mask.union(@cells.inverted()).window_min(radius).intersection(@cells)
}

// The first and the last of the page's rows of cells that the region is in.
pub fn Extent.page_rows_of(self, region: Region) -> (Int, Int) {
  var first = @page.height, last = 0
  for run in region.runs {
    for place in @places[run.start..run.end] {
      (first, last) = (min(first, place / @page.width), max(last, place / @page.width))
    }
  }

  (first, last)
}

// A body is at least a third as tall as the board.
pub fn Extent.is_as_tall_as_a_body(self, region: Region) -> Bool {
  (first, last) = @page_rows_of(region)
  3 * (last - first + 1) >= @page.height
}
