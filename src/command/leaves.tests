// Boards that have seams.
import server/scenarios
import ../scenes { Patch, between }
import ./films { Coat, Shot, film, inked, saved }
import ./samples { in_pale_shirt, three_lines }

const two_seams: List<Patch> = [48, 156].map(left => Patch { left, top: 0, width: 12, height: 64 })
const on_left_leaf: List<Patch> = three_lines(8, 14, 20)
const on_middle_leaf: List<Patch> = three_lines(84, 14, 44)
const on_right_leaf: List<Patch> = three_lines(186, 14, 20)

// The board is 216 by 64 pixels.
fn on_leaves(writing: [Patch]) -> List<Coat> {
  inked(writing) + [Coat { level: 60, patches: two_seams }]
}

test "a side leaf that's wiped gets its page, and isn't on the later ones" with scenarios {
  next = three_lines(84, 20, 44)
  shots: List<Shot> = [
    (1, on_leaves([])),
    (2, on_leaves(on_left_leaf)),
    (2, on_leaves([])),
    (2, on_leaves(on_middle_leaf)),
    (1, on_leaves([])),
    (2, on_leaves(next)),
  ]

  film(216, 64, shots).expect_pages("--settle 1s", [
    saved(3, two_seams + on_left_leaf),
    saved(7, two_seams + on_middle_leaf),
    saved(10, two_seams + next),
  ])
}

test "a wiped leaf's page doesn't wait for it to be written on again" with scenarios {
  (blank, next) = (on_leaves([]), three_lines(8, 20, 20))
  film(216, 64, [(1, blank), (2, on_leaves(on_left_leaf)), (4, blank), (2, on_leaves(next))])
    .expect_pages("--settle 1s", [saved(3, two_seams + on_left_leaf), saved(9, two_seams + next)])
}

test "a wiped side leaf gets its page while the middle leaf's writing stays" with scenarios {
  (first, second) = (on_middle_leaf + on_right_leaf, on_middle_leaf + on_left_leaf)
  staying = on_leaves(on_middle_leaf)
  film(216, 64, [(1, staying), (2, on_leaves(first)), (2, staying), (2, on_leaves(second))])
    .expect_pages("--settle 1s", [saved(3, two_seams + first), saved(7, two_seams + second)])
}

test "a wiped leaf gets its page if nothing is written afterward" with scenarios {
  film(216, 64, [(2, on_leaves(on_left_leaf)), (4, on_leaves([]))])
    .expect_pages("--settle 1s", [saved(2, two_seams + on_left_leaf)])
}

// She covers the left leaf's writing, and half of its seam.
test "a dark or pale figure in front of a side leaf hasn't wiped it" with scenarios {
  written = on_leaves(on_left_leaf)
  figure = Coat { level: each(u8(70), 114), patches: [between(4, 8, 54, 64)] }
  film(216, 64, [(1, on_leaves([])), (2, written), (3, written + [figure]), (2, written)])
    .expect_pages("--settle 1s", [saved(8, two_seams + on_left_leaf)])
}

test "a pale shirt that hides part of a seam gives no page" with scenarios {
  seam: List<Coat> = [Coat { level: 60, patches: [between(62, 0, 74, 112)] }]
  writing = [8, 16, 24].map(top => between(8, top, 28, top + 2))
  written = seam + inked(writing)
  teacher = in_pale_shirt(between(38, 34, 62, 56), between(28, 56, 72, 112))
  filmed = film(200, 112, [(1, seam), (2, written), (3, written + teacher), (2, written)])
  filmed.expect_pages("--settle 1s", [saved(8, seam[0].patches + writing)])
}
