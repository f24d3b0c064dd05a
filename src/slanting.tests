// The rules in NOTES.md, tried on lessons that are filmed at a slant.
import math { tau }
import ./bitmap { Bitmap }
import ./cutting { Cutter, upright }
import ./extent { Extent }
import ./lesson { Lesson, Settings }
import ./mask { Mask }
import ./notebook { Page }
import ./outline { Corner, Outline }
import ./outlines { outline_of }
import ./perspective { Perspective }
import ./rate { Rate }
import ./scenes {
  Blending, Clothes, Paint, Patch, Scene, between, bitmap_of, dashes, digits, head_and_shirt,
  height, teacher_at, width,
}
import ./strokes { Separator }

const side = 240

type Degrees = Int where 0 <= it < 360
type Shrinking = Int where -20 <= it <= 20

// The board's right side is that many percent shorter than its middle.
data Camera { roll: Degrees, shrinking: Shrinking, is_mirrored: Bool }

fn Camera.outline(self) -> Outline {
  angle = tau * F64(@roll) / 360.0
  var corners = [Corner { x: 0, y: 0 }; 4]
  for i, (across, down) in [(-1, -1), (1, -1), (1, 1), (-1, 1)] {
    x = F64(across * width / 2 * if @is_mirrored { -1 } else { 1 })
    y = F64(down * height * (100 - across * @shrinking) / 200)
    corners[i] = Corner {
      x: u16(side / 2 + (x * angle.cos() - y * angle.sin()).to_int_clamped(-side, side)),
      y: u16(side / 2 + (x * angle.sin() + y * angle.cos()).to_int_clamped(-side, side)),
    }
  }

  Outline.of(corners)
}

// For each of the film's pixels, the one of a scene that it shows.
fn Camera.sources(self) -> List<Int> {
  page = Perspective.of(@outline())
  List.filled_by(side * side, i => {
    place = page.on_page(i % side, i / side)
    place.y * height / page.height * width + place.x * width / page.width
  })
}

// The pages are as they're filmed, though they're turned upright.
fn pages_within(outline: Outline, frames: [List<u8>]) -> List<Page> {
  extent = Extent.of(upright(outline))
  rate = Rate { frames: 1, seconds: 1 }
  settings = Settings { rate, settling_time: 2s, substantial: 15, pen: scenes.pen }
  var cutter = Cutter.new(outline, side, side), separator = Separator.new(extent, scenes.pen)
  var lesson = Lesson.new(extent, settings), pages = List<Page>()
  for frame, pixels in frames {
    expect cutter.add_rows(pixels)
    layers = separator.add_rows(cutter.picture) else panic("it isn't a whole frame")
    if lesson.look(frame, layers) is some(page) { pages.push(page) }
  }

  if lesson.finish(frames.size) is some(page) { pages.push(page) }
  pages
}

// Takes how many frames each scene lasts for, and each page's frame and strokes.
fn Camera.expect_pages(self, shown: [(Size, Scene)], pages: [(Size, List<Patch>)]) {
  (outline, sources) = (@outline(), @sources())
  frames = shown.flat_map(((count, scene)) => {
    pixels = scene.pixels()
    List.filled(count, sources.map(at => pixels[at]))
  })

  expect pages_within(outline, frames) == pages.map(((frame, strokes)) => {
    marks = bitmap_of(strokes)
    writing = marks_within(outline, sources.map(at => marks.has(at % width, at / width)))
    Page { frame, writing, corrected: writing.cleared() }
  })
}

fn marks_within(outline: Outline, is_marked: [Bool]) -> Bitmap {
  var cutter = Cutter.new(outline, side, side)
  _ = cutter.add_rows(is_marked.map(is_dark => u8(if is_dark { 0 } else { 255 })))
  board = Extent.of(upright(outline))
  cells = Mask.empty(board.columns(), board.rows()).inverted()
  Bitmap.drawn(
    cells,
    board.height,
    (x, y) => board.has(x, y) and cutter.picture[y * board.width + x] == 0,
  )
}

// LIMITS.md gives the limits for stripes, and for grain on the outline of a pale shirt.
test "a teacher erases nothing and is on no page, at a few slants" {
  set_time_limit(120s)
  (roll, shrinking, is_mirrored) = each((3, 20, false), (100, -10, true), (225, 0, false))
  camera = Camera { roll, shrinking, is_mirrored }
  clothes = each(Clothes.black, Clothes.gray, Clothes.pale, Clothes.white, Clothes.checked)
  written = Scene { strokes: dashes(40) }
  covered = Scene { ..written, teacher: teacher_at(64, clothes) }
  camera.expect_pages([(2, written), (4, covered)], [(6, dashes(40))])
}

test "a shirt with no outline erases nothing below its head, at any slant" (
  camera: Camera,
  percent: Blending,
) {
  set_time_limit(120s)
  writing = [60, 72, 84].map(top => between(80, top, 110, top + 3))
  covered = Scene { strokes: writing, in_front: head_and_shirt(76, 8, percent) }
  camera.expect_pages([(2, Scene { strokes: writing }), (4, covered)], [(6, writing)])
}

test "a leaf that's wiped gets its page, at any slant" (camera: Camera) {
  set_time_limit(120s)
  blank = Scene { background: [Paint { patch: between(64, 0, 84, height), percent: 50 }] }
  first = [24, 44, 64].map(top => between(8, top, 36, top + 3))
  second = scenes.shifted(first, 120, 4)
  camera.expect_pages(
    [
      (2, blank),
      (3, Scene { ..blank, strokes: first }),
      (2, blank),
      (2, Scene { ..blank, strokes: second }),
    ],
    [(5, first), (9, second)],
  )
}

test "ruling that runs into the outline is whole, and holds no page back" (camera: Camera) {
  set_time_limit(120s)
  lines = scenes.Ruling.boldly_squared.lines()
  (first, second) = (lines + dashes(10), lines + dashes(10, drop: 4))
  shown = [lines, first, lines, second].map(strokes => (Size(2), Scene { strokes }))
  camera.expect_pages(shown, [(4, first), (8, second)])
}

test "pale, thin strokes may shake by one of the film's pixels, where the page is far larger" {
  (across, down) = (each(-1, 0, 1), each(0, 1))
  outline = outline_of("0,0,200,80,200,130,0,220")
  still = digits("2468", 150, 96) + digits("1357", 20, 96)
  boards = [still, scenes.shifted(still, across, down)]
  filmed = boards.map(strokes => bitmap_of(strokes, side, side))
  frames = List.filled_by(8, frame => List.filled_by(side * side, i => {
    u8(if filmed[frame / 2 % 2].has(i % side, i / side) { 164 } else { 200 })
  }))

  writing = bitmap_of(boards[0] + boards[1], 200, 220)
  expect pages_within(outline, frames) == [Page { frame: 8, writing, corrected: writing.cleared() }]
}

test "a letter's worth comes from the board's own pixels" {
  expect Extent.of(outline_of("400,0,800,400,400,800,0,400")).letter_size() == 40
}
