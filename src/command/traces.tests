// Wipes that leave traces, and writing that only fades.
import server/scenarios
import ../scenes { Patch, between }
import ./films { Coat, Shot, film, inked, saved }
import ./samples { crossed, left_lines, three_lines }

const right_lines: List<Patch> = three_lines(72, 16, 40)

// These are 11% darker than the board.
fn traced(wiped: [Patch]) -> List<Coat> { [Coat { level: 108, patches: wiped }] }

test "wipes that leave traces give their pages" with scenarios {
  (first, both) = (traced(left_lines), traced(left_lines + right_lines))
  boards = [[], inked(left_lines), first, first + inked(right_lines), both, both + inked(crossed)]
  film(128, 80, boards.map(coats => (3, coats)))
    .expect_pages("", [saved(6, left_lines), saved(12, right_lines), saved(18, crossed)])
}

test "what's written on its own trace is new" with scenarios {
  once: List<Shot> = [(3, inked(left_lines)), (3, traced(left_lines))]
  filmed = film(128, 80, [(3, inked([]))] + once + once)
  filmed.expect_pages("", [6, 12].map(second => saved(second, left_lines)))
}

test "a correction that leaves a trace is gray" with scenarios {
  rest = left_lines + right_lines
  slip: List<Patch> = [between(80, 60, 90, 62)]
  shots: List<Shot> = [
    (3, []),
    (3, inked(rest + slip)),
    (12, inked(rest) + traced(slip)),
    (3, traced(rest + slip)),
  ]
  film(128, 80, shots).expect_pages("", [saved(18, rest, gray: slip)])
}

test "a pale pen that fades a little hasn't been wiped" with scenarios {
  pale: List<Coat> = [Coat { level: 97, patches: left_lines }]
  filmed = film(128, 80, [(3, []), (3, pale), (4, traced(left_lines)), (3, pale)])
  filmed.expect_pages("", [saved(13, left_lines)])
}

test "writing hasn't been wiped when the light dims" with scenarios {
  dimmed: List<Coat> = [
    Coat { level: 36, patches: [between(0, 0, 128, 80)] },
    Coat { level: 14, patches: left_lines },
  ]
  shots: List<Shot> = [(3, []), (3, inked(left_lines)), (4, dimmed), (3, inked(left_lines))]
  film(128, 80, shots).expect_pages("", [saved(13, left_lines)])
}
