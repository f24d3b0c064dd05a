// The rules in NOTES.md, tried on whole lessons on a board that a seam cuts in two.
import ./scenes {
  Blending, Clothes, Inset, Paint, Patch, Scene, Shirt, Teacher, between, bitmap_of, head_and_shirt,
  height, lasting, pages_of, standing, width,
}

// A leaf, the seam that cuts it off, and somewhere to write on the other side.
data Board { leaf: Patch, seam: List<Patch>, rest: Patch, background: List<Paint> }

type Cut = left | right | top | bottom | corner

// A seam of up to 8 pixels is a stroke. The next few widths are drawn, but still have edges. A
// bright one of a single pixel is just at the limit of an edge, so grain makes it come and go.
type Thickness = Int where 2 <= it <= 20

// Its brightness, as a percentage of the board's.
table Finish | percent: Int {
  black      | 15
  gray       | 50
  pale       | 89
  bright     | 115
}

// A leaf that's at an angle gets less light. The edges of a pale seam that's only just too wide to
// be filled in come and go too.
data Plan { cut: Cut, offset: Inset, thickness: Thickness, finish: Finish, is_dim: Bool }
  where finish is not :pale or thickness is not 10..=12

fn Plan.board(self) -> Board {
  (x, y) = (48 + @offset, 32 + @offset)
  (next_x, next_y) = (x + @thickness, y + @thickness)
  (leaf, seam, rest): (Patch, List<Patch>, Patch) = match @cut {
    :left =>
      (between(0, 0, x, height), [between(x, 0, next_x, height)], between(next_x, 0, width, height))
    :right => (
      between(width - x, 0, width, height),
      [between(width - next_x, 0, width - x, height)],
      between(0, 0, width - next_x, height),
    )
    :top =>
      (between(0, 0, width, y), [between(0, y, width, next_y)], between(0, next_y, width, height))
    :bottom => (
      between(0, height - y, width, height),
      [between(0, height - next_y, width, height - y)],
      between(0, 0, width, height - next_y),
    )
    :corner => (
      between(0, 0, x, x),
      [between(x, 0, next_x, next_x), between(0, x, next_x, next_x)],
      between(next_x, 0, width, height),
    )
  }

  background = [Paint { patch: leaf, percent: if @is_dim { 90 } else { 100 } }]
    + seam.map(patch => Paint { patch, percent: @finish.percent })
  Board { leaf, seam, rest, background }
}

// Lines that stop 12 pixels short of each side. They're at least ten letters' worth.
fn filling(part: Patch, drop: Int = 0) -> List<Patch> {
  var lines = List<Patch>()
  for top in part.top + 12..part.top + part.height - 16 by 12 {
    lines.push(Patch { left: part.left + 12, top: top + drop, width: part.width - 24, height: 2 })
  }

  lines
}

fn Board.with_writing(self, strokes: [Patch]) -> Scene {
  Scene { background: @background, strokes }
}

// Takes each page's time and writing. The seam may be drawn too.
fn Board.expect_pages(self, shown: [Scene], expected: [(Int, List<Patch>)]) {
  (pages, seam) = (pages_of(shown), bitmap_of(@seam))
  expect pages.map(page => page.frame) == expected.map(page => page.0)
  for i, page in pages {
    expect page.writing.without(seam) == bitmap_of(expected[i].1)
    expect page.corrected.is_empty()
  }
}

type Exposure = Int where 70 <= it <= 110

// Whether it's the leaf that's filled and wiped, and the exposure from just before the wipe.
type Turns = List<(Bool, Exposure)> where it.size <= 2

test "each wipe gives its page at once, on either side of any seam" (plan: Plan, turns: Turns) {
  set_time_limit(120s)
  board = plan.board()
  var scene = board.with_writing([]), shown = lasting(3, scene), pages = List<(Int, List<Patch>)>()
  for (is_on_leaf, exposure) in [(true, 100)] + turns {
    scene.strokes = filling(if is_on_leaf { board.leaf } else { board.rest }, pages.size % 2 * 4)
    shown += lasting(5, scene)
    scene.exposure = exposure
    shown.push(scene)
    pages.push((shown.size, scene.strokes))
    scene.strokes = []
    shown += lasting(3, scene)
  }

  scene.strokes = filling(board.rest)
  shown += lasting(3, scene)
  board.expect_pages(shown, pages + [(shown.size, scene.strokes)])
}

// At least 24 pixels of her are in view, since a still sliver of anything looks like a stroke.
type Left = Int where -16 <= it <= 168

// Nor does she keep still, or the strip of board between a white shirt and a bright seam is one
// too.
type Places = (Left, Left, Left) where (it.0 - it.1).abs() >= 16

// A side leaf.
type Upright = Plan where it.cut is :left | :right

test "a leaf's wipe gives its page at once if it's seen over a moving teacher's head" (
  plan: Upright,
  places: Places,
  clothes: Shirt,
) {
  set_time_limit(120s)
  board = plan.board()
  (first, second) = (filling(board.leaf).first_items(2), filling(board.rest))
  shown = lasting(3, board.with_writing([]))
    + lasting(5, board.with_writing(first))
    + [places.0, places.1, places.2].map(left => Scene {
      ..board.with_writing([]),
      teacher: standing(left, 56, clothes, girth: 40),
    })
    + lasting(3, board.with_writing(second))
  board.expect_pages(shown, [(8, first), (14, second)])
}

// How far she reaches past the leaf. Her outline may be lost in the seam, or beside it. She fills
// less than a third of the frame, since more than that can pass for the board even with no seam.
type Overlap = Int where -20 <= it <= 14

// A sliver of board above a white shirt looks like a stroke on it, with or without a seam.
type Top = Int where it == 0 or 16 <= it <= 40

// The second exposure can make her just as bright as the leaf was.
fn expect_only_covered(
  plan: Plan,
  overlap: Int,
  top: Int,
  clothes: Clothes,
  exposure: Int,
  is_rest_written: Bool,
) {
  board = Plan { ..plan, is_dim: false }.board()
  writing = filling(board.leaf) + if is_rest_written { filling(board.rest) } else { [] }
  (clear, reach) = (board.with_writing(writing), board.leaf.width + overlap)
  body = Patch {
    left: if plan.cut is :left { 0 } else { width - reach },
    top,
    width: reach,
    height,
  }

  covered = Scene { ..clear, teacher: Teacher { body, clothes } }
  var shown = lasting(5, clear) + lasting(3, covered)
  for percent in [exposure, min(10_000 / clothes.cloth, 120)] {
    shown += lasting(4, Scene { ..covered, exposure: percent })
  }

  shown += lasting(3, clear)
  board.expect_pages(shown, [(shown.size, writing)])
}

test "a teacher who covers a leaf hasn't wiped it, whatever the exposure does" (
  plan: Upright,
  overlap: Overlap,
  top: Top,
  clothes: Shirt,
  exposure: Exposure,
  is_rest_written: Bool,
) {
  set_time_limit(120s)

  // A thin line cuts nothing off, but a pale shirt beside one can pass for the board (LIMITS.md).
  if plan.finish is not :bright and plan.thickness <= 10 and clothes is :pale { return }
  expect_only_covered(plan, overlap, top, clothes, exposure, is_rest_written)
}

test "a covered leaf isn't wiped if the shirt and a pale seam make a third of the frame together" {
  plan = Plan { cut: :right, offset: 4, thickness: 20, finish: :pale, is_dim: false }
  expect_only_covered(plan, 0, 0, :pale, 70, false)
}

test "a covered leaf isn't wiped if just enough of its seam shows to look like a stroke" {
  plan = Plan { cut: :right, offset: 0, thickness: 15, finish: :black, is_dim: false }
  expect_only_covered(plan, 6, 0, :pale, 70, false)
}

test "a covered leaf isn't wiped if the teacher's outline is a little way past a thin seam" {
  plan = Plan { cut: :right, offset: 2, thickness: 2, finish: :bright, is_dim: false }
  expect_only_covered(plan, 12, 0, :white, 70, true)
}

test "a teacher hasn't wiped the part of a drawn seam that she hides" {
  plan = Plan { cut: :right, offset: 0, thickness: 11, finish: :gray, is_dim: false }
  board = plan.board()
  clear = board.with_writing(filling(board.rest))
  hiding = Scene {
    ..clear,
    teacher: Teacher { body: between(141 - each(0..4), 0, width, height), clothes: :pale },
  }

  board.expect_pages(lasting(5, clear) + lasting(4, hiding) + lasting(3, clear), [
    (12, clear.strokes),
  ])
}

// How far her right side is past the seam's left, in each of the places where she stops.
type Past = Int where 0 <= it <= 60
type Stops = List<Past> where 1 <= it.size <= 3

test "a teacher of whom only the head shows erases nothing, wherever she stands at a seam" (
  plan: Upright,
  stops: Stops,
  shirt: Blending,
  leaves: Bool,
) {
  set_time_limit(120s)
  board = Plan { ..plan, is_dim: false }.board()
  clear =
    board.with_writing(filling(board.leaf).first_items(1) + filling(board.rest).first_items(1))
  var shown = lasting(5, clear)
  for past in stops {
    teacher = head_and_shirt(board.seam[0].left + past - 40, 34, shirt)
    shown += lasting(4, Scene { ..clear, in_front: teacher })
  }

  if leaves { shown += lasting(3, clear) }
  board.expect_pages(shown, [(shown.size, clear.strokes)])
}

test "a teacher doesn't erase the writing beside a seam that her head touches or overlaps" {
  set_time_limit(120s)
  plan = Plan { cut: :left, offset: 6, thickness: each(12, 16), finish: :gray, is_dim: false }
  (board, left) = (plan.board(), each(14, 34, 42, 50, 66))
  clear = board.with_writing(filling(board.leaf) + filling(board.rest))
  in_front: List<Paint> = [
    Paint { patch: between(left, 26, left + 40, 46), percent: 30 },
    Paint { patch: between(left - 8, 46, left + 48, height), percent: 100 },
  ]

  shown = lasting(5, clear) + lasting(4, Scene { ..clear, in_front })
  board.expect_pages(shown, [(9, clear.strokes)])
}

// Any thinner is only a line, which cuts nothing off, and any paler is no mark.
type Bold = Plan where it.thickness >= 11 and it.finish is :black | :gray

// How much of a seam's thickness is hidden.
type Depths = List<Thickness> where 1 <= it.size <= 3

fn expect_seam_only_hidden(plan: Plan, depths: Depths, sleeve: Blending) {
  board = Plan { ..plan, is_dim: false }.board()
  (clear, seam) = (board.with_writing(filling(board.rest)), board.seam[0])
  var shown = lasting(5, clear)
  for depth in depths {
    patch = if plan.cut is :top | :bottom {
      Patch { ..seam, left: 70, width: 48, height: min(depth, seam.height) }
    } else {
      Patch { ..seam, top: 16, height: 28, width: min(depth, seam.width) }
    }

    shown += lasting(7, Scene { ..clear, in_front: [Paint { patch, percent: sleeve }] })
  }

  shown += lasting(3, clear)
  board.expect_pages(shown, [(shown.size, clear.strokes)])
}

test "a sleeve with no outline erases nothing, however much of a seam's width it hides" (
  plan: Bold,
  depths: Depths,
  sleeve: Blending,
) {
  set_time_limit(120s)
  expect_seam_only_hidden(plan, depths, sleeve)
}

test "a sleeve erases nothing if what it leaves of a seam has an edge that comes and goes" {
  plan = Plan { cut: :top, offset: 6, thickness: 19, finish: :black, is_dim: false }
  expect_seam_only_hidden(plan, [2, 10, 13], 98)
}

test "the board under a leaning seam isn't a gap in it because the teacher stood there at first" {
  seam = List.filled_by(height / 3, i => between(90 - i, 3 * i, 110 - i, 3 * i + 3))
  background = seam.map(patch => Paint { patch, percent: 15 })
  teacher = Teacher { body: between(72, 48, 112, height), clothes: :black }
  writing: List<Patch> = [between(96, 86, 130, 88)]
  shown =
    lasting(3, Scene { background, teacher }) + lasting(4, Scene { background, strokes: writing })
  expect bitmap_of(writing).without(pages_of(shown)[0].writing).is_empty()
}

test "a narrow teacher who stands beside a seam doesn't become part of it" {
  board = Plan { cut: :left, offset: 2, thickness: 12, finish: :black, is_dim: false }.board()
  clear = board.with_writing(filling(board.rest))
  hiding = Scene { ..clear, teacher: Teacher { body: between(57, 0, 87, height), clothes: :gray } }
  board.expect_pages(lasting(5, clear) + lasting(8, hiding) + lasting(3, clear), [
    (16, clear.strokes),
  ])
}

// Her shirt is just as bright as the board, and its right side is lost in the seam.
test "a teacher beside a seam has wiped nothing if only her far outline shows" {
  set_time_limit(120s)
  board = Plan { cut: :right, offset: 0, thickness: 20, finish: :black, is_dim: false }.board()
  writing = filling(between(72, 0, 124, height))
  outlined = [50, 55, 50, 55].map(left => board.with_writing([between(left, 0, left + 2, height)]))
  clear = lasting(5, board.with_writing(writing))
  board.expect_pages(clear + outlined + clear, [(14, writing)])
}

// Her shirt is as bright as the dim leaf, so she passes for more of it.
test "writing is seen beside a seam after a shirt has passed for the board in its place" {
  set_time_limit(120s)
  board = Plan { cut: :right, offset: 0, thickness: 15, finish: :black, is_dim: true }.board()
  (first, second) = (filling(board.leaf).first_items(2), filling(board.rest))
  written = board.with_writing(first)
  shown = lasting(5, written)
    + [Scene { ..written, teacher: standing(each(94, 102), 56, :pale, girth: 40) }]
    + lasting(2, written)
    + lasting(3, board.with_writing(first + second))
  board.expect_pages(shown, [(11, first + second)])
}

type Gap = Int where 1 <= it <= 12

// What's within 8 pixels of a seam that's wider than the pen may be left off its own page too.
test "writing that runs up to a seam is on no page after it's wiped" (plan: Plan, gap: Gap) {
  set_time_limit(120s)
  board = plan.board()
  (inner, second) = (filling(board.leaf), filling(board.rest))
  first = inner + reaching(board.leaf, gap)
  pages = pages_of(
    [List<Patch>(), first, [], second].flat_map(strokes => lasting(5, board.with_writing(strokes)))
  )
  expect pages.map(page => page.frame) == [10, 20]
  expect bitmap_of(inner).without(pages[0].writing).is_empty()
  expect pages[1].writing.without(bitmap_of(board.seam)) == bitmap_of(second)
  expect pages[1].corrected.is_empty()
}

// A line across the part and one down it, which stop `gap` pixels short of its sides.
fn reaching(part: Patch, gap: Int) -> List<Patch> {
  [
    Patch { left: part.left + gap, top: part.top + 18, width: part.width - 2 * gap, height: 2 },
    Patch { left: part.left + 18, top: part.top + gap, width: 2, height: part.height - 2 * gap },
  ]
}

test "a wipe of just what's beside a seam that's drawn gives its page" {
  board = Plan { cut: :left, offset: 6, thickness: 12, finish: :gray, is_dim: false }.board()
  (first, second) = (List.filled(1, between(48, 10, 50, 80)), filling(board.rest))
  shown =
    [List<Patch>(), first, [], second].flat_map(strokes => lasting(3, board.with_writing(strokes)))
  board.expect_pages(shown, [(6, first), (12, second)])
}

// A corner with these sides is just over a 20th of the frame, and the largest is a 9th.
type CornerSide = Int where 31 <= it <= 45

fn corner(side: Int, thickness: Int, finish: Finish) -> Board {
  far = side + thickness
  seam: List<Patch> = [between(side, 0, far, far), between(0, side, far, far)]
  background = seam.map(patch => Paint { patch, percent: finish.percent })
  Board { leaf: between(0, 0, side, side), seam, rest: between(far, 0, width, height), background }
}

const in_corner: List<Patch> = [between(1, 4, 21, 6), between(1, 14, 21, 16)]

test "ten letters' worth gets its page on a part that's only a 20th of the frame" (
  side: CornerSide,
  plan: Plan,
) {
  set_time_limit(120s)
  board = corner(side, plan.thickness, plan.finish)
  second = filling(board.rest)
  boards = [List<Patch>(), in_corner, [], second]
  shown = boards.flat_map(strokes => lasting(3, board.with_writing(strokes)))
  board.expect_pages(shown, [(6, in_corner), (12, second)])
}

test "a part that's well under a 20th of the frame counts as covered" {
  board = corner(22, 20, :black)
  writing = filling(board.rest)
  board.expect_pages(lasting(5, board.with_writing(writing + [between(1, 2, 9, 4)])), [
    (5, writing),
  ])
}

type Girth = Int where 24 <= it <= 228

fn expect_found_later(plan: Plan, at_start: (Int, Int), clothes: Clothes) {
  // If she has passed for the board, a dim leaf isn't found again until it has been written on.
  board = Plan { ..plan, is_dim: false }.board()
  (blank, first, second) = (board.with_writing([]), filling(board.leaf), filling(board.rest))

  // A pale shirt that fills a third of the first frames can't be told from a bare board. A pale
  // seam beside it can make up the third.
  is_pale = clothes is :pale | :white
  if is_pale and plan.finish is :pale { return }
  girth = if is_pale { min(at_start.1, 60) } else { at_start.1 }
  hiding = Teacher { body: Patch { left: at_start.0, top: 0, width: girth, height }, clothes }
  beside_wipe = standing(board.leaf.left + 6, 56, :gray, girth: 40)
  shown = lasting(2, Scene { ..blank, teacher: hiding })
    + lasting(3, blank)
    + lasting(6, board.with_writing(first))
    + lasting(3, Scene { ..blank, teacher: beside_wipe })
    + lasting(3, blank)
    + lasting(3, board.with_writing(second))
  board.expect_pages(shown, [(11, first), (20, second)])
}

// She may be so close to the camera that she's taken for the board.
test "a seam counts even if the teacher hid it at the start" (
  plan: Upright,
  at_start: (Left, Girth),
  clothes: Shirt,
) {
  set_time_limit(120s)
  expect_found_later(plan, at_start, clothes)
}

test "a seam's edge isn't taken for a head because a shirt passed for the board there" {
  plan = Plan { cut: :left, offset: 1, thickness: 18, finish: :black, is_dim: false }
  expect_found_later(plan, (21, 30), :white)
}

test "a leaf that the teacher hid at the start isn't part of the seams on its two sides" {
  seam = [40, 124].map(left => between(left, 0, left + 16, height))
  background = seam.map(patch => Paint { patch, percent: 50 })
  board = Board {
    leaf: between(56, 0, 124, height),
    seam,
    rest: between(140, 0, width, height),
    background,
  }

  (blank, first, second) = (board.with_writing([]), filling(board.leaf), filling(board.rest))
  hiding = Teacher { body: board.leaf, clothes: :black }
  shown = lasting(3, Scene { ..blank, teacher: hiding })
    + lasting(4, board.with_writing(first))
    + lasting(3, Scene { ..blank, exposure: 90 })
    + lasting(3, board.with_writing(second))
  board.expect_pages(shown, [(7, first), (13, second)])
}

test "a dim leaf's first writing is no print, though grain moves the edges of its seam" {
  board = Plan { cut: :bottom, offset: 1, thickness: 2, finish: :bright, is_dim: true }.board()
  boards = [[], filling(board.leaf) + reaching(board.leaf, 1), [], filling(board.rest)]
  pages = pages_of(boards.flat_map(strokes => lasting(5, board.with_writing(strokes))))
  expect pages.map(page => page.frame) == [10, 20]
}
