// Which erasures get a page, and which are corrections.
import server/scenarios
import ../scenes { Patch, digits }
import ./films { each_for, film, saved }
import ./samples { ruled, sums, words }

test "a squared board is saved before it's wiped" with scenarios {
  (first, second) = (ruled(words(19)), ruled(words(23)))
  shots = each_for(4, [ruled([]), first, ruled([]), second])
  film(96, 64, shots).expect_pages("", [saved(8, first), saved(16, second)])
}

test "one short line in a dark frame is saved before it's wiped" with scenarios {
  frame: List<Patch> = [
    Patch { left: 1, top: 1, width: 94, height: 3 },
    Patch { left: 1, top: 60, width: 94, height: 3 },
    Patch { left: 1, top: 1, width: 3, height: 62 },
    Patch { left: 92, top: 1, width: 3, height: 62 },
  ]

  written = frame + words(19, 1, 5) + words(35, 2, 3)
  shots = each_for(1, [frame, written, frame, frame])
  film(96, 64, shots).expect_pages("--settle 1s", [saved(2, written)])
}

test "a word that's mended on a squared board is a correction" with scenarios {
  rest = ruled(words(19, 1) + words(35))
  (slip, mended) = (words(19, 0, 1), rest + words(23, 0, 1))
  boards = [ruled([]), rest + slip, rest, mended]
  film(96, 64, each_for(1, boards)).expect_pages("--settle 1s", [saved(4, mended, gray: slip)])
}

test "under ten letters' worth is a correction, on a board filled beforehand" with scenarios {
  rest = words(3, 3) + words(19) + words(35) + words(51)
  (slip, mended) = (words(3, 0, 3), rest + words(7, 0, 3))
  boards = [rest + slip, rest, mended]
  film(96, 64, each_for(1, boards)).expect_pages("--settle 1s", [saved(3, mended, gray: slip)])
}

test "ten letters' worth costs a page, on a board filled beforehand" with scenarios {
  rest = ruled(words(19, 4) + words(35))
  (first, second) = (rest + words(19, 0, 4), rest + words(23, 0, 4))
  pages = [saved(1, first), saved(3, second)]
  shots = each_for(1, [first, rest, second])
  film(96, 64, shots).expect_pages("--settle 1s", pages)
}

test "ten letters' worth is a correction if enough new marks remain" with scenarios {
  rest = ruled(words(3, 4) + words(19) + words(35))
  (slip, mended) = (words(3, 0, 4), rest + words(7, 0, 4))
  boards = [ruled([]), rest + slip, rest, mended]
  film(96, 64, each_for(1, boards))
    .expect_pages("--settle 1s --erasure 25", [saved(4, mended, gray: slip)])
}

test "answers that follow each other in one place get pages" with scenarios {
  exercise = words(3) + words(19)
  (upper, lower) = (exercise + words(51, 2, 3), exercise + words(55, 2, 3))
  boards = [[], exercise, upper, exercise, lower, exercise, upper, exercise, lower]
  film(96, 64, each_for(1, boards)).expect_pages("--settle 1s", [
    saved(5, lower, gray: words(51, 2, 3)),
    saved(7, upper),
    saved(9, lower),
  ])
}

test "corrections in two places get no page" with scenarios {
  rest = words(3, 1) + words(19) + words(35) + words(51, 0, 5)
  (first, second) = (words(3, 0, 1), words(51, 5))
  half_mended = rest + words(7, 0, 1)
  mended = half_mended + words(55, 5)
  boards = [[], rest + first + second, rest + second, half_mended + second, half_mended, mended]
  film(96, 64, each_for(1, boards))
    .expect_pages("--settle 1s", [saved(6, mended, gray: first + second)])
}

test "a wipe leaves no specks along the ruling" with scenarios {
  (lines, first, second) = (ruled([]), ruled(sums), ruled(digits("4197 0452", 10, 52)))
  shots = each_for(1, [lines, first, first, lines, lines, second, second])
  film(96, 64, shots).expect_pages("--settle 1s", [saved(3, first), saved(7, second)])
}

test "a board that's replaced between two frames leaves nothing on the next" with scenarios {
  next =
    digits("741 250 9367", 5, 5) + digits("35 4197 0452", 3, 16) + digits("947 12 70514", 5, 25)
  shots = each_for(1, [sums, sums, next, next])
  film(96, 64, shots).expect_pages("--settle 1s", [saved(2, sums), saved(4, next)])
}

test "a replaced board leaves nothing on the next, even under close lines" with scenarios {
  next = [5, 14, 23].flat_map(top => digits("238 569 8023", 5, top))
  shots = each_for(1, [sums, sums, next, next])
  film(96, 64, shots).expect_pages("--settle 1s", [saved(2, sums), saved(4, next)])
}

test "a correction is whole in gray where it crossed writing from the last page" with scenarios {
  (older, later) = (digits("7", 20, 44), digits("4", 20, 45))
  rest = sums.filter(mark => mark.top >= 15)
  shots = each_for(1, [sums + older, rest + older, rest + older + later, rest])
  film(96, 64, shots)
    .expect_pages("--settle 1s", [saved(1, sums + older), saved(4, rest, gray: older + later)])
}

// Each number is written straight over the one before it, and stays for two frames.
fn expect_answers(numbers: [(Str, Int, Int)]) {
  answers = numbers.map(((text, left, top)) => digits(text, left, top))
  boards = answers.map(answer => sums + answer)
  rest_of_first = answers[0].filter(mark => not answers[1].has(mark))
  film(96, 64, each_for(1, [[], sums]) + each_for(2, boards)).expect_pages("--settle 1s", [
    saved(6, boards[1], gray: rest_of_first),
    saved(8, boards[2]),
    saved(10, boards[3]),
  ])
}

test "an answer that lies along the one before it gets its page" with scenarios {
  expect_answers([("641", 21, 42), ("320", 19, 46), ("604", 21, 46), ("987", 19, 42)])
}

test "the last of four answers that lie on each other gets its page" with scenarios {
  expect_answers([("157", 22, 44), ("988", 18, 46), ("592", 18, 42), ("47", 20, 42)])
}

test "the second of four answers that lie on each other gets its page" with scenarios {
  expect_answers([("239", 18, 45), ("33", 19, 44), ("741", 18, 46), ("20", 21, 45)])
}

test "an answer gets its page even if it's all beside what it shares with the last" with scenarios {
  expect_answers([("28", 21, 43), ("39", 18, 45), ("394", 19, 43), ("31", 18, 43)])
}
