// Boards that are partly in shade or in sun.
import server/scenarios
import ../scenes { Patch, between }
import ./films { Coat, Shot, film, inked, saved }
import ./samples { crossed, left_lines, three_lines }

fn in_shade(writing: [Patch]) -> List<Coat> {
  [Coat { level: 85, patches: [between(0, 0, 64, 80)] }, Coat { level: 33, patches: writing }]
}

test "a shaded part that began full gets pages for its later writing" with scenarios {
  full = left_lines + [50, 62, 70].map(top => between(12, top, 42, top + 2))
  shots: List<Shot> = [
    (3, in_shade(full)),
    (4, in_shade([])),
    (4, in_shade(crossed)),
    (4, in_shade([])),
    (4, in_shade(left_lines)),
  ]

  film(128, 80, shots).expect_pages("", [saved(11, crossed), saved(19, left_lines)])
}

test "a wipe in a new shadow or a patch of sun gets its page" with scenarios {
  (usual, level) = each((u8(122), u8(110)), (u8(106), u8(122)))
  blank: List<Coat> = [Coat { level: usual, patches: [between(0, 0, 160, 112)] }]
  patched = blank + [Coat { level, patches: [between(16, 24, 96, 88)] }]
  (first, second) = (three_lines(44, 46, 24, spacing: 10), three_lines(116, 20, 30, spacing: 10))
  filmed = film(160, 112, [
    (1, blank),
    (22, patched),
    (2, patched + inked(first)),
    (2, patched),
    (2, patched + inked(second)),
  ])

  pages = [saved(25, first), saved(29, second)]
  filmed.expect_pages("--settle 1s", pages)
}
