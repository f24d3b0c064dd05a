// The part of a picture that's the board, a pixel at a time.
import ./bitmap { cell_size }
import ./grid { Grid, mask_if }
import ../outline { Outline }

// It has masks of the pixels, the items at half size and the cells that have any of the board.
pub data Extent { pixels: Grid, items: Grid, cells: Grid, outline: Outline }

// A pixel is on the board if no two sides have its center on opposite hands.
pub fn Extent.of(outline: Outline, width: Size, height: Size) -> Extent {
  items = List.filled_by(width * height, at => {
    (x, y) = (2 * (at % width) + 1, 2 * (at / width) + 1)
    var has_left = false, has_right = false
    for i, from in outline.corners {
      to = outline.corners[(i + 1) % 4]
      hand =
        (Int(to.x) - from.x) * (y - 2 * Int(from.y)) - (Int(to.y) - from.y) * (x - 2 * Int(from.x))
      (has_left, has_right) = (has_left or hand < 0, has_right or hand > 0)
    }

    mask_if(not (has_left and has_right))
  })

  pixels = Grid { width, height, items }
  Extent {
    pixels,
    items: squares_with_any(pixels, 2),
    cells: squares_with_any(pixels, cell_size),
    outline,
  }
}

pub fn Extent.whole(width: Size, height: Size) -> Extent {
  Extent.of(Outline.of_frame(u16(width), u16(height)), width, height)
}

fn squares_with_any(mask: Grid, side: Size) -> Grid {
  var squares = Grid.filled(mask.width.ceil_div(side), mask.height.ceil_div(side), 0)
  for y in 0..mask.height {
    for x, item in mask.row(y) { squares.row(y / side)[x / side] |= item }
  }

  squares
}
