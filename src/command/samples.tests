// The films, writing and figures that several of the command's tests use.
import ../scenes { Patch, between, digits }
import ./films { Coat, Film, Saved, film, inked, saved }

// A film of 32 by 16 pixels. Each frame has a line at one of the `rows`, if that's on the board.
pub fn line_film(rows: [Int]) -> Film {
  board = Coat { level: 200, patches: [between(0, 0, 32, 16)] }
  lines = rows.map(row => Coat { level: 50, patches: [between(4, row, 28, row + 1)] })
  film(32, 16, lines.map(line => (1, [board, line])))
}

// A line stays for three frames, and is then replaced by another.
pub const two_boards: List<Int> = [4, 4, 4, 11, 11, 11]
pub const two_pages = "00:00:03 page-001-00.00.03.png\n00:00:06 page-002-00.00.06.png\n"
pub const one_page = "00:00:01 page-001-00.00.01.png\n"

// A board of 96 by 64 pixels has room for six words in a line. Each has 20 pixels, where a letter's
// worth is 8.
pub fn words(top: Int, first: Int = 0, end: Int = 6) -> List<Patch> {
  List.filled_by(end - first, i => Patch { left: 3 + 16 * (first + i), top, width: 10, height: 2 })
}

// They're 2 pixels thick.
pub fn three_lines(left: Int, top: Int, width: Int, spacing: Int = 12) -> List<Patch> {
  List.filled_by(3, i => Patch { left, top: top + spacing * i, width, height: 2 })
}

// Adds squares of 16 pixels, on a board of 96 by 64.
pub fn ruled(writing: [Patch]) -> List<Patch> {
  across = List.filled_by(4, i => Patch { left: 0, top: 16 * i, width: 96, height: 1 })
  down = List.filled_by(6, i => Patch { left: 16 * i, top: 0, width: 1, height: 64 })
  across + down + writing
}

pub const sums: List<Patch> =
  digits("238 569 8023", 4, 4) + digits("8906 53 2868", 4, 15) + digits("5082 6389 36", 4, 26)

pub const left_lines: List<Patch> = three_lines(12, 16, 30)

pub const crossed: List<Patch> =
  [between(20, 10, 22, 46)] + [22, 34, 58].map(top => between(12, top, 52, top + 2))

pub fn in_pale_shirt(head: Patch, shirt: Patch) -> List<Coat> {
  [Coat { level: 117, patches: [shirt] }, Coat { level: 40, patches: [head] }]
}

// Blurred strokes on a grainy board, which shakes by a pixel up and to the left every 4 frames.
pub const shaken_film: [u8] = embed "shaken.pgm"

// The corners of a board in a frame of 144 by 104 pixels.
pub const at_a_slant = "20,12,128,26,126,82,22,92"

// The board is blank for 3 seconds before each line of six words, which stays for 4.
pub fn two_lines_film(rate: Int = 1) -> Film {
  (blank, written) = (3 * rate, 4 * rate)
  film(96, 64, [(blank, []), (written, inked(words(3))), (blank, []), (written, inked(words(35)))])
}

pub fn two_lines_pages() -> List<Saved> { [saved(7, words(3)), saved(14, words(35))] }
