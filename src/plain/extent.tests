// The part of a picture that's the board, a pixel at a time.
import ./bitmap { cell_size }
import ./grid { Grid, mask_if }
import ../outline { Outline }
import ../perspective { Perspective }
import ./regions { Region }

// It has masks of the pixels, the items at half size and the cells that have any of the board.
pub data Extent {
  pixels: Grid,
  items: Grid,
  cells: Grid,
  cell_count: Int,
  is_slanted: Bool,
  // The page's cells, and which of those has the middle of each of the picture's.
  page: Grid,
  places: List<Int>,
  // How many of the page's pixels that middle is from the top.
  depths: List<Int>,
}

// A pixel is on the board if no two sides have its center on opposite hands.
pub fn Extent.of(outline: Outline, width: Size, height: Size) -> Extent {
  items = List.filled_by(width * height, at => {
    (x, y) = (2 * (at % width) + 1, 2 * (at / width) + 1)
    var has_left = false, has_right = false
    for i, from in outline.corners {
      to = outline.corners[(i + 1) % 4]
      hand =
        (Int(to.x) - from.x) * (y - 2 * Int(from.y)) - (Int(to.y) - from.y) * (x - 2 * Int(from.x))
      (has_left, has_right) = (has_left or hand < 0, has_right or hand > 0)
    }

    mask_if(not (has_left and has_right))
  })

  pixels = Grid { width, height, items }
  (cells, perspective) = (squares_with_any(pixels, cell_size), Perspective.of(outline))
  page =
    Grid.filled(perspective.width.ceil_div(cell_size), perspective.height.ceil_div(cell_size), 0)
  is_slanted = outline != Outline.of_frame(u16(width), u16(height))
  middles = List.filled_by(cells.items.size, at => {
    (x, y) = (at % cells.width * cell_size + 4, at / cells.width * cell_size + 4)
    if not is_slanted { return (x, y) }
    middle = perspective.on_page(x, y)
    (Int(middle.x), Int(middle.y))
  })

  places = middles.map(((x, y)) => y / cell_size * page.width + x / cell_size)
  depths = middles.map(((_, y)) => y)
  cell_count = cells.items.count(item => item > 0)
  Extent {
    pixels,
    items: squares_with_any(pixels, 2),
    cells,
    cell_count,
    is_slanted,
    page,
    places,
    depths,
  }
}

pub fn Extent.whole(width: Size, height: Size) -> Extent {
  Extent.of(Outline.of_frame(u16(width), u16(height)), width, height)
}

fn squares_with_any(mask: Grid, side: Size) -> Grid {
  var squares = Grid.filled(mask.width.ceil_div(side), mask.height.ceil_div(side), 0)
  for y in 0..mask.height {
    for x, item in mask.row(y) { squares.row(y / side)[x / side] |= item }
  }

  squares
}

pub fn Extent.has(self, x: Int, y: Int) -> Bool {
  0 <= x < @pixels.width and 0 <= y < @pixels.height and @pixels.row(y)[x] > 0
}

pub fn Extent.letter_size(self) -> Int { max(@pixels.items.count(item => item > 0) / 8000, 8) }

pub fn Extent.shrunk(self, mask: Grid, radius: Size) -> Grid {
  mask.union(@cells.inverted()).window_min(radius).intersection(@cells)
}

fn Extent.depths_of(self, region: Region) -> List<Int> {
  region.runs.flat_map(run => copy @depths[run.start..run.end]).sorted()
}

// It reaches the top quarter of the page.
pub fn Extent.is_high(self, region: Region) -> Bool {
  4 * (@depths_of(region)[0] / cell_size) < @page.height
}

// A body is at least a third as tall as the page.
pub fn Extent.is_as_tall_as_a_body(self, region: Region) -> Bool {
  depths = @depths_of(region)
  3 * ((depths[depths.size - 1] - depths[0]) / cell_size + Int(not @is_slanted)) >= @page.height
}
