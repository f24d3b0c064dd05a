// What's drawn as writing, and what flicker and shakes do to it.
import server/scenarios { CommandResult, read_file_bytes, run_command }
import ../main { with_tool }
import ../scenes { Patch, between, dot, shifted }
import ./films { each_for, expect_files, film, inked, listing_of, refused, saved }
import ./samples { shaken_film, sums, three_lines, words }

test "hatching is on its page, and not on the next" with scenarios {
  hatching = List.filled_by(12, i => between(16 + 8 * i, 16, 19 + 8 * i, 96))
  later = three_lines(40, 40, 30, spacing: 10)
  filmed = film(128, 112, [(1, []), (3, inked(hatching)), (2, []), (2, inked(later))])
  pages = [saved(4, hatching), saved(8, later)]
  filmed.expect_pages("--settle 1s", pages)
}

// The pixels at the edges of `sums` that are dark in each of four frames, counted row by row.
const flickers: List<List<Int>> = [
  [
    394, 546, 678, 706, 801, 842, 870, 929, 938, 963, 1045, 1074, 1088, 1095, 1407, 1542, 1609,
    1637, 1698, 1840, 1894, 1903, 1933, 2046, 2075, 2126, 2176, 2446, 2482, 2536, 2554, 2737, 2768,
    2841, 2883, 2885, 2908, 3005, 3053, 3102,
  ],
  [
    444, 503, 525, 653, 657, 838, 840, 901, 1004, 1062, 1071, 1117, 1136, 1358, 1392, 1407, 1412,
    1419, 1505, 1541, 1579, 1694, 1897, 2041, 2187, 2462, 2520, 2646, 2666, 2667, 2700, 2709, 2730,
    2772, 2896, 2954, 2982, 3031, 3124, 3252,
  ],
  [
    320, 322, 363, 457, 521, 732, 748, 868, 915, 1032, 1039, 1040, 1124, 1131, 1371, 1372, 1405,
    1406, 1420, 1462, 1545, 1563, 1694, 1813, 1923, 2161, 2422, 2483, 2513, 2541, 2577, 2644, 2675,
    2751, 2770, 3034, 3052, 3056, 3122, 3175,
  ],
  [
    329, 359, 513, 582, 623, 655, 816, 836, 854, 867, 982, 1027, 1069, 1095, 1130, 1135, 1365, 1366,
    1548, 1620, 1655, 1675, 1732, 1769, 1770, 1795, 1808, 1904, 1935, 1944, 1958, 2118, 2449, 2807,
    2884, 2890, 2929, 3053, 3082, 3211,
  ],
]

test "strokes that flicker at their edges give one page" with scenarios {
  flickering = flickers.map(pixels => sums + pixels.map(at => dot(at % 96, at / 96)))
  boards = List.filled(2, sums) + flickering
  film(96, 64, each_for(1, boards)).expect_pages("--settle 1s", [saved(6, flickering.join([]))])
}

test "strokes that shake by one pixel give one page" with scenarios {
  shaken = shifted(sums, 1, 0)
  boards = [sums, sums, shaken, shaken, sums, sums]
  film(96, 64, each_for(1, boards)).expect_pages("--settle 1s", [saved(6, sums + shaken)])
}

test "a thin stroke that keeps shaking is on its page, a pixel thicker" with scenarios {
  bars: List<Patch> = [20, 32].map(top => between(20, top, 60, top + 1))
  later: List<Patch> = [between(20, 50, 50, 52)]
  boards = List.filled(3, List<Patch>())
    + List.filled_by(8, i => shifted(bars, 0, i % 2))
    + List.filled(4, List<Patch>())
    + List.filled(4, later)
  film(96, 64, each_for(1, boards))
    .expect_pages("", [saved(11, bars + shifted(bars, 0, 1)), saved(19, later)])
}

test "a diagonal shake in grainy film gives one page, with no gray" with scenarios {
  with_tool(() => {
    expect run_command("--out pages", input: shaken_film)
      == CommandResult { stdout: "00:00:23 page-001-00.00.23.png\n" }

    // It has one bit for each pixel.
    expect read_file_bytes("pages/page-001-00.00.23.png") is some(file) and file[24] == 1
  })
}

test "a line that lasts for less than the settling time is left off" with scenarios {
  film(96, 64, [(3, []), (2, inked(words(3))), (3, []), (4, inked(words(35)))])
    .expect_pages("", [saved(12, words(35))])
}

test "a wide bar is a stroke if --pen is as wide" with scenarios {
  bar: List<Patch> = [between(16, 20, 80, 36)]
  film(96, 64, [(3, []), (4, inked(bar)), (3, []), (4, inked(words(35)))])
    .expect_pages("--pen 16", [saved(7, bar), saved(14, words(35))])
}

test "a board with no writing gives a blank page, and a warning" with scenarios {
  pages = [saved(5, [])]
  with_tool(() => {
    expect run_command("--out pages", input: film(96, 64, [(5, [])]).pgm())
      == refused(0, "no writing was found", listing_of(pages))
    expect_files(96, 64, pages)
  })
}
