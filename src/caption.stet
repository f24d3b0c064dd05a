// Puts a page's time in a strip below the board, since chat apps drop a picture's file name.
import ./bitmap { Bitmap }

// Each glyph is five rows of three dots, with an octal digit for each row.
const digits: [u16; 10] = [
  0o75557, 0o26227, 0o71747, 0o71717, 0o55711, 0o74717, 0o74757, 0o71111, 0o75757, 0o75717,
]

const colon: u16 = 0o02020

// The strip has a border of two dots around its glyphs.
const strip_dots = 9

// Returns the board with the strip added. `time` has only digits and colons, and may be empty. It's
// cut off where a board is too narrow for it.
pub fn with_caption(take board: Bitmap, time: Str) -> Bitmap {
  dot = max(board.height / 180, 1)
  (columns, top) = (board.columns, board.height)
  bytes = board.bytes + List.filled(columns * strip_dots * dot, u8(0))
  var page = Bitmap { columns, height: top + strip_dots * dot, bytes }
  for i, symbol in time.bytes {
    glyph = if symbol.to_digit(10) is some(digit) { digits[digit] } else { colon }
    left = (2 + 4 * i) * dot
    for y in 0..5 * dot {
      for x in 0..min(3 * dot, 8 * columns - left) {
        is_set = ((glyph >> (14 - 3 * (y / dot) - x / dot)) & 1) == 1
        if is_set { page.add(left + x, top + 2 * dot + y) }
      }
    }
  }

  page
}
