// The teacher, and other things that come in front of the board.
import server/scenarios
import ../scenes { Patch, between, shifted }
import ./films { Coat, Shot, film, inked, saved }
import ./samples { in_pale_shirt, three_lines }

// In the next four tests, something comes after 3 seconds, and stays for 24 settling times or more.
const explained: List<Patch> = [56, 64, 72].map(top => between(18, top, 38, top + 2))
const further_right: List<Patch> = three_lines(84, 14, 20)
const explaining: List<Coat> = in_pale_shirt(between(18, 2, 42, 22), between(4, 22, 54, 80))

test "a teacher in a pale shirt who stays gives no page, with or without a seam" with scenarios {
  seam = List.filled(each(0, 1), between(62, 0, 74, 80))
  blank: List<Coat> = [Coat { level: 60, patches: seam }]
  written = blank + inked(explained)
  filmed = film(112, 80, [(1, blank), (2, written), (24, written + explaining), (2, written)])
  filmed.expect_pages("--settle 1s", [saved(29, seam + explained)])
}

test "what's behind the teacher is on both pages if the other half is wiped" with scenarios {
  (first, second) = (explained + further_right, explained + three_lines(84, 20, 20))
  shots: List<Shot> = [
    (1, []),
    (2, inked(first)),
    (24, inked(first) + explaining),
    (2, explaining),
    (2, inked(second) + explaining),
  ]

  film(112, 80, shots).expect_pages("--settle 1s", [saved(27, first), saved(31, second)])
}

test "what has gone from behind the teacher gets its page when she leaves" with scenarios {
  shots: List<Shot> = [
    (1, []),
    (2, inked(explained)),
    (24, explaining),
    (2, []),
    (2, inked(further_right)),
  ]
  film(112, 80, shots).expect_pages("--settle 1s", [saved(27, explained), saved(31, further_right)])
}

test "writing that's wiped under a new shadow, or below a card, gets its page" with scenarios {
  shadow = Coat { level: 109, patches: [between(0, 0, 64, 80)] }
  card = Coat { level: 40, patches: [between(18, 2, 42, 22)] }
  (thing, level) = each((shadow, u8(43)), (card, u8(48)))
  shots: List<Shot> = [
    (1, []),
    (2, inked(explained)),
    (24, [thing, Coat { level, patches: explained }]),
    (2, [thing]),
    (2, inked(further_right) + [thing]),
  ]

  film(112, 80, shots).expect_pages("--settle 1s", [saved(27, explained), saved(31, further_right)])
}

test "a print isn't drawn from a shirt that's as dim as the wall beside it" with scenarios {
  wall: List<Coat> = [Coat { level: 70, patches: [between(0, 0, 128, 8), between(0, 0, 24, 80)] }]
  lines: List<Patch> = [24, 34, 44, 56].map(top => between(96, top, 116, top + 2))
  written = wall + inked(lines[..3])
  from_behind = written + [
    Coat { level: 70, patches: [between(24, 38, 56, 80)] },
    Coat { level: 30, patches: [between(26, 20, 50, 38)] },
  ]
  print = Coat { level: 24, patches: [48, 58, 68].map(top => between(30, top, 44, top + 2)) }
  shots: List<Shot> = [
    (3, wall),
    (3, written),
    (8, from_behind),
    (4, from_behind + [print]),
    (3, written),
    (3, wall + inked(lines)),
  ]

  film(128, 80, shots).expect_pages("", [saved(24, lines)])
}

fn in_stripes(bob: Int) -> List<Coat> {
  stripes = [65, 85, 105, 125].map(top => between(46, top, 130, top + 5))
  [
    Coat { level: 110, patches: [between(46, 51 + bob, 130, 144)] },
    Coat { level: 40, patches: shifted([between(74, 21, 102, 51)] + stripes, 0, bob) },
  ]
}

// The stripes are drawn too.
test "a pale striped shirt doesn't erase what it covers" with scenarios {
  lines: List<Patch> = [68, 80, 92].map(top => between(60, top, 116, top + 3))
  bobbing = [0, 1, 0, 1].map(bob => (2, in_stripes(bob)))
  filmed = film(176, 144, [(1, inked([])), (3, inked(lines))] + bobbing)
  stripes = [65, 85, 105, 125].map(top => between(46, top + 1, 130, top + 5))
  filmed.expect_pages("", [saved(12, lines + stripes)])
}

test "a head above a shirt with no outline still covers" with scenarios {
  lines = three_lines(24, 50, 20, spacing: 10)
  head: List<Coat> = [Coat { level: 40, patches: [between(22, 2, 46, 24)] }]
  filmed = film(128, 96, [(1, []), (2, inked(lines)), (4, head), (2, inked(lines))])
  filmed.expect_pages("--settle 1s", [saved(9, lines)])
}

test "an eraser that's left on the board doesn't join two boards" with scenarios {
  (first, second) = (three_lines(16, 50, 30, spacing: 10), three_lines(88, 20, 30, spacing: 10))
  eraser: List<Coat> = [Coat { level: 40, patches: [between(16, 8, 56, 24)] }]
  filmed = film(128, 96, [(1, []), (2, inked(first)), (2, eraser), (2, eraser + inked(second))])
  pages = [saved(3, first), saved(7, second)]
  filmed.expect_pages("--settle 1s", pages)
}
