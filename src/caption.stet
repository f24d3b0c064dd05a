// Puts a page's time in a strip below the board, since chat apps drop a picture's file name.
import ./bitmap { Bitmap, cell_size }
import ./mask { Mask, Run }

// Each glyph is five rows of three dots, with an octal digit for each row.
const digits: [u16; 10] = [
  0o75557, 0o26227, 0o71747, 0o71717, 0o55711, 0o74717, 0o74757, 0o71111, 0o75757, 0o75717,
]

const colon: u16 = 0o02020

// The strip has a border of two dots around its glyphs.
const strip_dots = 9

// Returns the board with the strip added. `time` has only digits and colons, and may be empty. It's
// cut off where a board is too narrow for it.
pub fn with_caption(board: Bitmap, time: Str) -> Bitmap {
  dot = max(board.height / 180, 1)
  (top, height) = (board.height + 2 * dot, board.height + strip_dots * dot)
  var strip = Mask.empty(board.columns, height.ceil_div(cell_size))
  end = min(((2 + 4 * time.size) * dot).ceil_div(cell_size), strip.width)
  for y in top / cell_size..strip.height { strip.add(Run { y, start: 0, end }) }
  caption = Bitmap.drawn(strip, height, (x, y) => {
    x >= 2 * dot and y >= top and has_dot(time, x / dot - 2, (y - top) / dot)
  })

  board.heightened(strip_dots * dot).union(caption)
}

// There's one dot between glyphs.
fn has_dot(time: Str, x: Size, y: Size) -> Bool {
  symbol = time.get(x / 4) else return false
  glyph = if symbol.to_digit(10) is some(digit) { digits[digit] } else { colon }
  x % 4 < 3 and y < 5 and ((glyph >> (14 - 3 * y - x % 4)) & 1) == 1
}
