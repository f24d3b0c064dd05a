// These tests run the real main on a simulated machine.
import server/scenarios {
  CommandResult, check_concurrent, read_file_bytes, run_command, set_disk_fault, start_command,
  write_file,
}
import random
import tasks
import unix { SignalKind }
import ./command/films {
  Coat, Film, Saved, Shot, each_for, expect_same_pages, film, inked, line_film, one_page, refused,
  saved, three_lines, two_boards, two_pages, words,
}
import ./outline { Corner }
import ./outlines { any_outline, outline_of }
import ./png
import ./scenes { Patch, between, digits, dot, shifted }

pub fn with_tool(scene: fn()) { scenarios.run(main, autostart: false, scene) }

test "each board is saved with its time, from a file or from standard input" with scenarios {
  with_tool(() => {
    write_file("in", line_film(two_boards).pgm())
    expect run_command("in -o a") == CommandResult { stdout: two_pages }
    expect run_command("-o b/c", input: line_film(two_boards).pgm())
      == CommandResult { stdout: two_pages }
    first = read_file_bytes("a/page-001-00.00.03.png")
    expect first is some(file) and file[1..].starts_with("PNG")
    expect first == read_file_bytes("b/c/page-001-00.00.03.png")
    expect first != read_file_bytes("a/page-002-00.00.06.png")
  })
}

test "the options set the times, and what counts as a stroke" with scenarios {
  with_tool(() => {
    expect run_command("-o a --fps 0.05", input: line_film([4, 11]).pgm()).stdout
      == "00:00:20 page-001-00.00.20.png\n00:00:40 page-002-00.00.40.png\n"
    expect run_command("-o b --settle 4s", input: line_film(two_boards).pgm())
      == refused(0, "no writing was found", "00:00:06 page-001-00.00.06.png\n")
    for wrong in ["--fps 0", "--settle 0s", "--settle 25h", "--erasure 101", "--pen 0"] {
      expect run_command("-o c {wrong}", input: line_film([4]).pgm()).exit_code == 2
    }
  })
}

test "a yellow pen is seen in a PPM, whose header may have comments" with scenarios {
  colors = line_film([4]).frames[0].flat_map(level => List.filled(2, u8(200)) + [level])
  with_tool(() => {
    input = concat(["P6 # made by hand\n 32\t16#\n255\n", colors, "\n"])
    expect run_command("-o a", input: input) == CommandResult { stdout: one_page }
    expect run_command("-o b", input: line_film([4]).pgm()) == CommandResult { stdout: one_page }
    expect read_file_bytes("a/page-001-00.00.01.png") == read_file_bytes("b/page-001-00.00.01.png")
  })
}

table Colors | tag: Str     | size: Size {
  usual      | ""           | 256
  mono       | " Cmono"     | 0
  quarter    | " C420mpeg2" | 256
  half       | " C422"      | 512
  full       | " C444"      | 1024
}

test "a video gives the same pages, and has its own rate" with scenarios {
  colors = each(Colors.all)
  tags = " F1:3 Ip A1:1{colors.tag} XCOLORRANGE=FULL"
  video = line_film([4, 11]).y4m(tags, colors.size, frame_tags: " Ip")
  with_tool(() => {
    expect run_command("-o a", input: video) == CommandResult { stdout: two_pages }
    expect run_command("-o b", input: line_film(two_boards).pgm())
      == CommandResult { stdout: two_pages }
    expect read_file_bytes("a/page-001-00.00.03.png") == read_file_bytes("b/page-001-00.00.03.png")
    expect run_command("-o c --fps 0.1", input: video).stdout.starts_with("00:00:10")
  })
}

test "a video that doesn't give its rate has that of --fps, or else 1" with scenarios {
  video = line_film(two_boards).y4m(" Cmono{each("", " F0:0")}", color_size: 0)
  with_tool(() => {
    expect run_command("-o a", input: video) == CommandResult { stdout: two_pages }
    expect run_command("-o b --fps 0.1", input: video) == CommandResult {
      stdout: "00:00:30 page-001-00.00.30.png\n00:01:00 page-002-00.01.00.png\n",
    }
  })
}

test "the colors of a video with odd sides are rounded up" with scenarios {
  with_tool(() => {
    ran = run_command("-o a", input: "YUV4MPEG2 W3 H1 F1:1\nFRAME\nzzzuuvvFRAME\nzzzuuvv")
    expect (ran.exit_code, ran.stdout) == (0, "00:00:02 page-001-00.00.02.png\n")
  })
}

table Unusable | input: Str                       | message: Str {
  empty        | ""                               | "the input is empty"
  jpeg         | "JFIF"                           | "it isn't Y4M, or binary PGM or PPM"
  letters      | "P5 3x 1 255 abc"                | "its header is damaged"
  vast         | "P5 99999999999999999999 1 255"  | "its header is damaged"
  no_width     | "P5 0 1 255 "                    | "its width and height must be from 1 to 65535"
  deep         | "P5 1 1 65535 ab"                | "it must have 8 bits for each sample"
  no_height    | "YUV4MPEG2 W1 F1:1\nFRAME\nabc"  | "its header is damaged"
  bad_rate     | "YUV4MPEG2 W1 H1 F1:0\n"         | "its frame rate is damaged"
  ten_bits     | "YUV4MPEG2 W1 H1 F1:1 C420p10\n" | "its colors must be 8-bit mono, 420, 422 or 444"
  no_frames    | "YUV4MPEG2 W1 H1 F1:1\n"         | "it's cut short"
  out_of_step  | "YUV4MPEG2 W1 H1 F1:1\nabcFRAME" | "its header is damaged"
  no_pixels    | "P6 65535 65535 255 a"           | "it's cut short"
}

test "input with no usable frame is refused" with scenarios {
  unusable = each(Unusable.all)
  with_tool(() => {
    expect run_command("-o a", input: unusable.input) == refused(1, "frame 1: {unusable.message}")
  })
}

test "a recording that breaks off still gives its last page" with scenarios {
  with_tool(() => {
    expect run_command("-o a", input: line_film(two_boards).pgm() + line_film([4]).pgm()[..100])
      == refused(1, "frame 7: it's cut short", two_pages)
    expect run_command("-o b", input: concat([line_film([4]).pgm(), "P5 1 1 255 a"]))
      == refused(1, "frame 2: its size or format isn't the first frame's", one_page)
    expect run_command("x -o c") == refused(2, "\"x\": no such file or folder")
  })
}

test "a frame that's cut short doesn't count, even in its colors or if it's passed over"
    with scenarios {
  whole = line_film([4, 11]).y4m(" F1:1")
  video = whole[..whole.size - 1]
  options = each("in", "-") + " -o a --settle " + each("1s", "60s")
  with_tool(() => {
    write_file("in", video)
    expect run_command(options, input: video) == refused(1, "frame 2: it's cut short", one_page)
  })
}

// Sends the signal once the input has been read, and keeps the pipe open.
fn stopped(options: Str, input: [u8], signal: SignalKind) -> CommandResult {
  tool = start_command(options)
  tool.type_bytes(input)
  _ = tasks.sleep(1s)
  tool.signal(signal)
  exit_code = tool.wait_for_exit(1s) else panic("it waited for more input")
  CommandResult { exit_code, stdout: tool.stdout(), stderr: tool.stderr() }
}

test "Ctrl-C saves the last board" with scenarios {
  with_tool(() => {
    expect stopped("-o a", line_film(two_boards).pgm(), :int)
      == CommandResult { exit_code: 130, stdout: two_pages }
  })
}

type Row = Int where 0 <= it <= 16
type Rows = List<Row> where it.size <= 6

test "a signal at any byte gives the pages of an input that ends at the last whole frame" (
  rows: Rows,
  spare_bytes: u16,
  is_video: Bool,
  skips_frames: Bool,
) with scenarios {
  signal = each(SignalKind.int, SignalKind.term)
  complete = rows.flat_map(row => List.filled(3, row))
  [before, input] = [complete, complete + [4]].map(shown => {
    if is_video { line_film(shown).y4m() } else { line_film(shown).pgm() }
  }) else panic("there are two")

  whole = if rows.is_empty() { 0 } else { before.size }
  sent = input[..whole + spare_bytes % (input.size - whole)]
  options = if skips_frames { "--fps 3" } else { "--fps 1" }
  with_tool(() => {
    ended = if whole == 0 {
      CommandResult {}
    } else {
      run_command("-o a {options}", input: input[..whole])
    }

    expect stopped("-o b {options}", sent, signal)
      == CommandResult { ..ended, exit_code: signal.exit_code() }
    expect_same_pages(ended.stdout, "a", "b")
  })
}

test "another lesson's pages are left alone" with scenarios {
  with_tool(() => {
    write_file("a/page-001-00.00.01.png", "earlier")
    expect run_command("-o a", input: line_film([4]).pgm())
      == refused(3, "the folder already has pages, so choose another")
    expect read_file_bytes("a/page-001-00.00.01.png") == "earlier".bytes
  })
}

test "a full disk is reported, and no page is listed" with scenarios {
  with_tool(() => {
    write_file("a/readme", "")
    set_disk_fault(:full)
    ran = run_command("-o a", input: line_film(two_boards).pgm())
    expect (ran.exit_code, ran.stdout) == (3, "")
  })
}

test "two runs at once don't mix their pages" with scenarios {
  with_tool(() => {
    write_file("long", line_film(two_boards).pgm())
    write_file("short", line_film([4]).pgm())
    check_concurrent("long -o a", "short -o a", busy: ["busy"])
  })
}

type Tiny = Int where 1 <= it <= 40

test "a still frame of any size and contents gives one page" (
  width: Tiny,
  height: Tiny,
  levels: List<u8>,
) with scenarios {
  pixels = List.filled_by(width * height, i => levels.get(i % (levels.size + 1)) else 200)
  still = Film { width, height, frames: List.filled(5, pixels) }
  with_tool(() => {
    ran = run_command("-o a", input: still.pgm())
    expect (ran.exit_code, ran.stdout) == (0, "00:00:05 page-001-00.00.05.png\n")
  })
}

fn ruled(writing: [Patch]) -> List<Patch> {
  across = List.filled_by(4, i => Patch { left: 0, top: 16 * i, width: 96, height: 1 })
  down = List.filled_by(6, i => Patch { left: 16 * i, top: 0, width: 1, height: 64 })
  across + down + writing
}

test "a squared board is saved before it's wiped" with scenarios {
  (first, second) = (ruled(words(19)), ruled(words(23)))
  shots = each_for(4, [ruled([]), first, ruled([]), second])
  film(96, 64, shots).expect_pages("", [saved(8, first), saved(16, second)])
}

test "one short line in a dark frame is saved before it's wiped" with scenarios {
  frame: List<Patch> = [
    Patch { left: 1, top: 1, width: 94, height: 3 },
    Patch { left: 1, top: 60, width: 94, height: 3 },
    Patch { left: 1, top: 1, width: 3, height: 62 },
    Patch { left: 92, top: 1, width: 3, height: 62 },
  ]

  written = frame + words(19, 1, 5) + words(35, 2, 3)
  shots = each_for(1, [frame, written, frame, frame])
  film(96, 64, shots).expect_pages("--settle 1s", [saved(2, written)])
}

test "a word that's mended on a squared board is a correction" with scenarios {
  rest = ruled(words(19, 1) + words(35))
  (slip, mended) = (words(19, 0, 1), rest + words(23, 0, 1))
  boards = [ruled([]), rest + slip, rest, mended]
  film(96, 64, each_for(1, boards)).expect_pages("--settle 1s", [saved(4, mended, gray: slip)])
}

test "under ten letters' worth is a correction, on a board filled beforehand" with scenarios {
  rest = words(3, 3) + words(19) + words(35) + words(51)
  (slip, mended) = (words(3, 0, 3), rest + words(7, 0, 3))
  boards = [rest + slip, rest, mended]
  film(96, 64, each_for(1, boards)).expect_pages("--settle 1s", [saved(3, mended, gray: slip)])
}

test "ten letters' worth costs a page, on a board filled beforehand" with scenarios {
  rest = ruled(words(19, 4) + words(35))
  (first, second) = (rest + words(19, 0, 4), rest + words(23, 0, 4))
  pages = [saved(1, first), saved(3, second)]
  shots = each_for(1, [first, rest, second])
  film(96, 64, shots).expect_pages("--settle 1s", pages)
}

test "ten letters' worth is a correction if enough new marks remain" with scenarios {
  rest = ruled(words(3, 4) + words(19) + words(35))
  (slip, mended) = (words(3, 0, 4), rest + words(7, 0, 4))
  boards = [ruled([]), rest + slip, rest, mended]
  film(96, 64, each_for(1, boards))
    .expect_pages("--settle 1s --erasure 25", [saved(4, mended, gray: slip)])
}

test "answers that follow each other in one place get pages" with scenarios {
  exercise = words(3) + words(19)
  (upper, lower) = (exercise + words(51, 2, 3), exercise + words(55, 2, 3))
  boards = [[], exercise, upper, exercise, lower, exercise, upper, exercise, lower]
  film(96, 64, each_for(1, boards)).expect_pages("--settle 1s", [
    saved(5, lower, gray: words(51, 2, 3)),
    saved(7, upper),
    saved(9, lower),
  ])
}

test "corrections in two places get no page" with scenarios {
  rest = words(3, 1) + words(19) + words(35) + words(51, 0, 5)
  (first, second) = (words(3, 0, 1), words(51, 5))
  half_mended = rest + words(7, 0, 1)
  mended = half_mended + words(55, 5)
  boards = [[], rest + first + second, rest + second, half_mended + second, half_mended, mended]
  film(96, 64, each_for(1, boards))
    .expect_pages("--settle 1s", [saved(6, mended, gray: first + second)])
}

const sums: List<Patch> =
  digits("238 569 8023", 4, 4) + digits("8906 53 2868", 4, 15) + digits("5082 6389 36", 4, 26)

// The pixels at the edges of `sums` that are dark in each of four frames, counted row by row.
const flickers: List<List<Int>> = [
  [
    394, 546, 678, 706, 801, 842, 870, 929, 938, 963, 1045, 1074, 1088, 1095, 1407, 1542, 1609,
    1637, 1698, 1840, 1894, 1903, 1933, 2046, 2075, 2126, 2176, 2446, 2482, 2536, 2554, 2737, 2768,
    2841, 2883, 2885, 2908, 3005, 3053, 3102,
  ],
  [
    444, 503, 525, 653, 657, 838, 840, 901, 1004, 1062, 1071, 1117, 1136, 1358, 1392, 1407, 1412,
    1419, 1505, 1541, 1579, 1694, 1897, 2041, 2187, 2462, 2520, 2646, 2666, 2667, 2700, 2709, 2730,
    2772, 2896, 2954, 2982, 3031, 3124, 3252,
  ],
  [
    320, 322, 363, 457, 521, 732, 748, 868, 915, 1032, 1039, 1040, 1124, 1131, 1371, 1372, 1405,
    1406, 1420, 1462, 1545, 1563, 1694, 1813, 1923, 2161, 2422, 2483, 2513, 2541, 2577, 2644, 2675,
    2751, 2770, 3034, 3052, 3056, 3122, 3175,
  ],
  [
    329, 359, 513, 582, 623, 655, 816, 836, 854, 867, 982, 1027, 1069, 1095, 1130, 1135, 1365, 1366,
    1548, 1620, 1655, 1675, 1732, 1769, 1770, 1795, 1808, 1904, 1935, 1944, 1958, 2118, 2449, 2807,
    2884, 2890, 2929, 3053, 3082, 3211,
  ],
]

test "strokes that flicker at their edges give one page" with scenarios {
  flickering = flickers.map(pixels => sums + pixels.map(at => dot(at % 96, at / 96)))
  boards = List.filled(2, sums) + flickering
  film(96, 64, each_for(1, boards)).expect_pages("--settle 1s", [saved(6, flickering.join([]))])
}

test "strokes that shake by one pixel give one page" with scenarios {
  shaken = shifted(sums, 1, 0)
  boards = [sums, sums, shaken, shaken, sums, sums]
  film(96, 64, each_for(1, boards)).expect_pages("--settle 1s", [saved(6, sums + shaken)])
}

test "a wipe leaves no specks along the ruling" with scenarios {
  (lines, first, second) = (ruled([]), ruled(sums), ruled(digits("4197 0452", 10, 52)))
  shots = each_for(1, [lines, first, first, lines, lines, second, second])
  film(96, 64, shots).expect_pages("--settle 1s", [saved(3, first), saved(7, second)])
}

test "a board that's replaced between two frames leaves nothing on the next" with scenarios {
  next =
    digits("741 250 9367", 5, 5) + digits("35 4197 0452", 3, 16) + digits("947 12 70514", 5, 25)
  shots = each_for(1, [sums, sums, next, next])
  film(96, 64, shots).expect_pages("--settle 1s", [saved(2, sums), saved(4, next)])
}

test "a replaced board leaves nothing on the next, even under close lines" with scenarios {
  next = [5, 14, 23].flat_map(top => digits("238 569 8023", 5, top))
  shots = each_for(1, [sums, sums, next, next])
  film(96, 64, shots).expect_pages("--settle 1s", [saved(2, sums), saved(4, next)])
}

test "a correction is whole in gray where it crossed writing from the last page" with scenarios {
  (older, later) = (digits("7", 20, 44), digits("4", 20, 45))
  rest = sums.filter(mark => mark.top >= 15)
  shots = each_for(1, [sums + older, rest + older, rest + older + later, rest])
  film(96, 64, shots)
    .expect_pages("--settle 1s", [saved(1, sums + older), saved(4, rest, gray: older + later)])
}

// Each number is written straight over the one before it, and stays for two frames.
fn expect_answers(numbers: [(Str, Int, Int)]) {
  answers = numbers.map(((text, left, top)) => digits(text, left, top))
  boards = answers.map(answer => sums + answer)
  rest_of_first = answers[0].filter(mark => not answers[1].has(mark))
  film(96, 64, each_for(1, [[], sums]) + each_for(2, boards)).expect_pages("--settle 1s", [
    saved(6, boards[1], gray: rest_of_first),
    saved(8, boards[2]),
    saved(10, boards[3]),
  ])
}

test "an answer that lies along the one before it gets its page" with scenarios {
  expect_answers([("641", 21, 42), ("320", 19, 46), ("604", 21, 46), ("987", 19, 42)])
}

test "the last of four answers that lie on each other gets its page" with scenarios {
  expect_answers([("157", 22, 44), ("988", 18, 46), ("592", 18, 42), ("47", 20, 42)])
}

test "the second of four answers that lie on each other gets its page" with scenarios {
  expect_answers([("239", 18, 45), ("33", 19, 44), ("741", 18, 46), ("20", 21, 45)])
}

test "an answer gets its page even if it's all beside what it shares with the last" with scenarios {
  expect_answers([("28", 21, 43), ("39", 18, 45), ("394", 19, 43), ("31", 18, 43)])
}

const two_seams: List<Patch> = [48, 156].map(left => Patch { left, top: 0, width: 12, height: 64 })
const on_left_leaf: List<Patch> = three_lines(8, 14, 20)
const on_middle_leaf: List<Patch> = three_lines(84, 14, 44)
const on_right_leaf: List<Patch> = three_lines(186, 14, 20)

// The board is 216 by 64 pixels.
fn on_leaves(writing: [Patch]) -> List<Coat> {
  inked(writing) + [Coat { level: 60, patches: two_seams }]
}

test "a side leaf that's wiped gets its page, and isn't on the later ones" with scenarios {
  next = three_lines(84, 20, 44)
  shots: List<Shot> = [
    (1, on_leaves([])),
    (2, on_leaves(on_left_leaf)),
    (2, on_leaves([])),
    (2, on_leaves(on_middle_leaf)),
    (1, on_leaves([])),
    (2, on_leaves(next)),
  ]

  film(216, 64, shots).expect_pages("--settle 1s", [
    saved(3, two_seams + on_left_leaf),
    saved(7, two_seams + on_middle_leaf),
    saved(10, two_seams + next),
  ])
}

test "a wiped leaf's page doesn't wait for it to be written on again" with scenarios {
  (blank, next) = (on_leaves([]), three_lines(8, 20, 20))
  film(216, 64, [(1, blank), (2, on_leaves(on_left_leaf)), (4, blank), (2, on_leaves(next))])
    .expect_pages("--settle 1s", [saved(3, two_seams + on_left_leaf), saved(9, two_seams + next)])
}

test "a wiped side leaf gets its page while the middle leaf's writing stays" with scenarios {
  (first, second) = (on_middle_leaf + on_right_leaf, on_middle_leaf + on_left_leaf)
  staying = on_leaves(on_middle_leaf)
  film(216, 64, [(1, staying), (2, on_leaves(first)), (2, staying), (2, on_leaves(second))])
    .expect_pages("--settle 1s", [saved(3, two_seams + first), saved(7, two_seams + second)])
}

test "a wiped leaf gets its page if nothing is written afterward" with scenarios {
  film(216, 64, [(2, on_leaves(on_left_leaf)), (4, on_leaves([]))])
    .expect_pages("--settle 1s", [saved(2, two_seams + on_left_leaf)])
}

// She covers the left leaf's writing, and half of its seam.
test "a dark or pale figure in front of a side leaf hasn't wiped it" with scenarios {
  written = on_leaves(on_left_leaf)
  figure = Coat { level: each(u8(70), 114), patches: [between(4, 8, 54, 64)] }
  film(216, 64, [(1, on_leaves([])), (2, written), (3, written + [figure]), (2, written)])
    .expect_pages("--settle 1s", [saved(8, two_seams + on_left_leaf)])
}

fn in_pale_shirt(head: Patch, shirt: Patch) -> List<Coat> {
  [Coat { level: 117, patches: [shirt] }, Coat { level: 40, patches: [head] }]
}

test "a pale shirt that hides part of a seam gives no page" with scenarios {
  seam: List<Coat> = [Coat { level: 60, patches: [between(62, 0, 74, 112)] }]
  writing = [8, 16, 24].map(top => between(8, top, 28, top + 2))
  written = seam + inked(writing)
  teacher = in_pale_shirt(between(38, 34, 62, 56), between(28, 56, 72, 112))
  filmed = film(200, 112, [(1, seam), (2, written), (3, written + teacher), (2, written)])
  filmed.expect_pages("--settle 1s", [saved(8, seam[0].patches + writing)])
}

// In the films of these, something comes after 3 seconds, and stays for at least 24 settling times.
const explained: List<Patch> = [56, 64, 72].map(top => between(18, top, 38, top + 2))
const further_right: List<Patch> = three_lines(84, 14, 20)
const explaining: List<Coat> = in_pale_shirt(between(18, 2, 42, 22), between(4, 22, 54, 80))

test "a teacher in a pale shirt who stays gives no page, with or without a seam" with scenarios {
  seam = List.filled(each(0, 1), between(62, 0, 74, 80))
  blank: List<Coat> = [Coat { level: 60, patches: seam }]
  written = blank + inked(explained)
  filmed = film(112, 80, [(1, blank), (2, written), (24, written + explaining), (2, written)])
  filmed.expect_pages("--settle 1s", [saved(29, seam + explained)])
}

test "what's behind the teacher is on both pages if the other half is wiped" with scenarios {
  (first, second) = (explained + further_right, explained + three_lines(84, 20, 20))
  shots: List<Shot> = [
    (1, []),
    (2, inked(first)),
    (24, inked(first) + explaining),
    (2, explaining),
    (2, inked(second) + explaining),
  ]

  film(112, 80, shots).expect_pages("--settle 1s", [saved(27, first), saved(31, second)])
}

test "what has gone from behind the teacher gets its page when she leaves" with scenarios {
  shots: List<Shot> = [
    (1, []),
    (2, inked(explained)),
    (24, explaining),
    (2, []),
    (2, inked(further_right)),
  ]
  film(112, 80, shots).expect_pages("--settle 1s", [saved(27, explained), saved(31, further_right)])
}

test "writing that's wiped under a new shadow, or below a card, gets its page" with scenarios {
  shadow = Coat { level: 109, patches: [between(0, 0, 64, 80)] }
  card = Coat { level: 40, patches: [between(18, 2, 42, 22)] }
  (thing, level) = each((shadow, u8(43)), (card, u8(48)))
  shots: List<Shot> = [
    (1, []),
    (2, inked(explained)),
    (24, [thing, Coat { level, patches: explained }]),
    (2, [thing]),
    (2, inked(further_right) + [thing]),
  ]

  film(112, 80, shots).expect_pages("--settle 1s", [saved(27, explained), saved(31, further_right)])
}

test "a print isn't drawn from a shirt that's as dim as the wall beside it" with scenarios {
  wall: List<Coat> = [Coat { level: 70, patches: [between(0, 0, 128, 8), between(0, 0, 24, 80)] }]
  lines: List<Patch> = [24, 34, 44, 56].map(top => between(96, top, 116, top + 2))
  written = wall + inked(lines[..3])
  from_behind = written + [
    Coat { level: 70, patches: [between(24, 38, 56, 80)] },
    Coat { level: 30, patches: [between(26, 20, 50, 38)] },
  ]
  print = Coat { level: 24, patches: [48, 58, 68].map(top => between(30, top, 44, top + 2)) }
  shots: List<Shot> = [
    (3, wall),
    (3, written),
    (8, from_behind),
    (4, from_behind + [print]),
    (3, written),
    (3, wall + inked(lines)),
  ]

  film(128, 80, shots).expect_pages("", [saved(24, lines)])
}

const left_lines: List<Patch> = three_lines(12, 16, 30)

const crossed: List<Patch> =
  [between(20, 10, 22, 46)] + [22, 34, 58].map(top => between(12, top, 52, top + 2))

fn in_shade(writing: [Patch]) -> List<Coat> {
  [Coat { level: 85, patches: [between(0, 0, 64, 80)] }, Coat { level: 33, patches: writing }]
}

test "a shaded part that began full gets pages for its later writing" with scenarios {
  full = left_lines + [50, 62, 70].map(top => between(12, top, 42, top + 2))
  shots: List<Shot> = [
    (3, in_shade(full)),
    (4, in_shade([])),
    (4, in_shade(crossed)),
    (4, in_shade([])),
    (4, in_shade(left_lines)),
  ]

  film(128, 80, shots).expect_pages("", [saved(11, crossed), saved(19, left_lines)])
}

const right_lines: List<Patch> = three_lines(72, 16, 40)

// These are 11% darker than the board.
fn traced(wiped: [Patch]) -> List<Coat> { [Coat { level: 108, patches: wiped }] }

test "wipes that leave traces give their pages" with scenarios {
  (first, both) = (traced(left_lines), traced(left_lines + right_lines))
  boards = [[], inked(left_lines), first, first + inked(right_lines), both, both + inked(crossed)]
  film(128, 80, boards.map(coats => (3, coats)))
    .expect_pages("", [saved(6, left_lines), saved(12, right_lines), saved(18, crossed)])
}

test "what's written on its own trace is new" with scenarios {
  once: List<Shot> = [(3, inked(left_lines)), (3, traced(left_lines))]
  filmed = film(128, 80, [(3, inked([]))] + once + once)
  filmed.expect_pages("", [6, 12].map(second => saved(second, left_lines)))
}

test "a correction that leaves a trace is gray" with scenarios {
  rest = left_lines + right_lines
  slip: List<Patch> = [between(80, 60, 90, 62)]
  shots: List<Shot> = [
    (3, []),
    (3, inked(rest + slip)),
    (12, inked(rest) + traced(slip)),
    (3, traced(rest + slip)),
  ]
  film(128, 80, shots).expect_pages("", [saved(18, rest, gray: slip)])
}

test "a pale pen that fades a little hasn't been wiped" with scenarios {
  pale: List<Coat> = [Coat { level: 97, patches: left_lines }]
  filmed = film(128, 80, [(3, []), (3, pale), (4, traced(left_lines)), (3, pale)])
  filmed.expect_pages("", [saved(13, left_lines)])
}

test "writing hasn't been wiped when the light dims" with scenarios {
  dimmed: List<Coat> = [
    Coat { level: 36, patches: [between(0, 0, 128, 80)] },
    Coat { level: 14, patches: left_lines },
  ]
  shots: List<Shot> = [(3, []), (3, inked(left_lines)), (4, dimmed), (3, inked(left_lines))]
  film(128, 80, shots).expect_pages("", [saved(13, left_lines)])
}

// Blurred strokes on a grainy board, which shakes by a pixel up and to the left every 4 frames.
const shaken_film: [u8] = embed "films/shaken.pgm"

test "a diagonal shake in grainy film gives one page, with no gray" with scenarios {
  with_tool(() => {
    expect run_command("--out pages", input: shaken_film)
      == CommandResult { stdout: "00:00:23 page-001-00.00.23.png\n" }

    // It has one bit for each pixel.
    expect read_file_bytes("pages/page-001-00.00.23.png") is some(file) and file[24] == 1
  })
}

test "a diagonal shake in grainy film gives no second timed page" with scenarios {
  with_tool(() => {
    expect run_command("--out pages --every {each(2, 3, 6)}s", input: shaken_film)
      == CommandResult { stdout: "00:00:06 page-001-00.00.06.png\n" }
  })
}

// The rooms below are 144 by 104 pixels.
const at_a_slant = "20,12,128,26,126,82,22,92"
const first_board: List<Patch> = rows_of_dashes(40, [40, 52, 64], 4)
const second_board: List<Patch> = shifted(first_board, 4, 6)

fn rows_of_dashes(left: Int, tops: [Int], count: Size) -> List<Patch> {
  tops.flat_map(
    top => List.filled_by(count, i => between(left + 16 * i, top, left + 16 * i + 10, top + 2))
  )
}

// The pixels of the room that are off the board.
fn wall_around(corners: Str) -> List<Patch> {
  outline = outline_of(corners)
  List
    .filled_by(104, y => {
      (start, end) = outline.span(y, 144)
      [between(0, y, start, y + 1), between(end, y, 144, y + 1)]
    })
    .flat_map(pair => copy pair[..])
}

// Takes each page's second, and its marks as they're filmed.
fn expect_room(corners: Str, shots: [Shot], pages: [Saved], options: Str = "") {
  perspective = Perspective.of(outline_of(corners))
  on_pages = pages.map(page => Saved {
    ..page,
    black: straightened_dots(perspective, page.black),
    gray: straightened_dots(perspective, page.gray),
  })

  page_size = (perspective.width, perspective.height)
  film(144, 104, shots).expect_pages("--board {corners} {options}", on_pages, page_size)
}

fn straightened_dots(perspective: Perspective, filmed: [Patch]) -> List<Patch> {
  (marks, width) = (perspective.straightened(scenes.bitmap_of(filmed, 144, 104)), perspective.width)
  List
    .filled_by(width * marks.height, i => dot(i % width, i / width))
    .filter(pixel => marks.has(pixel.left, pixel.top))
}

test "notices and a time stamp are on no page, and give none" with scenarios {
  notice = rows_of_dashes(4, [40, 50, 60], 1)
  stretches: List<(Int, Int, List<Patch>)> = [
    (3, 3, []),
    (4, 8, first_board),
    (4, 13, first_board),
    (4, 3, []),
    (4, 8, second_board),
    (4, 13, second_board),
  ]

  shots = stretches.map(((frames, top, writing)) => {
    (frames, inked(notice + rows_of_dashes(4, [top], 8) + writing))
  })

  pages = [saved(11, shifted(first_board, -24, -24)), saved(23, shifted(second_board, -24, -24))]
  film(144, 104, shots).expect_pages("--board 24,24,120,88", pages, page_size: (96, 64))
}

test "a notice that's taken down beside a slanted board gives no page" with scenarios {
  notices = rows_of_dashes(3, List.filled_by(9, i => 20 + 8 * i), 1) + rows_of_dashes(30, [96], 7)
  boards = each_for(4, [notices + first_board, first_board, [], second_board])
  expect_room(at_a_slant, [(3, inked(notices))] + boards, [
    saved(11, first_board),
    saved(19, second_board),
  ])
}

test "a teacher who stands over a slanted board's outline hasn't erased it" with scenarios {
  blank: List<Coat> = [Coat { level: 80, patches: wall_around(at_a_slant) }]
  written = blank + inked(first_board)
  teacher = Coat { level: 35, patches: [between(58, 18, 78, 40), between(48, 40, 88, 104)] }
  expect_room(
    at_a_slant,
    [(3, blank), (4, written), (9, written + [teacher]), (4, written)],
    [saved(20, first_board)],
  )
}

test "a correction on a slanted board stays gray" with scenarios {
  boards = each_for(4, [[], first_board, first_board[1..]])
  expect_room(at_a_slant, boards, [saved(12, first_board[1..], gray: first_board[..1])])
}

test "a film that's on its side and mirrored comes out right" with scenarios {
  corners = "34,4,34,100,98,100,98,4"
  wall: List<Coat> = [Coat { level: 80, patches: wall_around(corners) }]
  (first, second) = (rows_of_dashes(12, [16, 28, 40], 4), rows_of_dashes(16, [22, 34, 46], 4))
  turned = [first, second].map(
    marks => wall + inked(marks.map(mark => {
      Patch { left: 34 + mark.top, top: 4 + mark.left, width: mark.height, height: mark.width }
    }))
  )

  filmed = film(144, 104, [(3, wall), (4, turned[0]), (3, wall), (4, turned[1])])
  pages = [saved(7, first), saved(14, second)]
  filmed.expect_pages("--board {corners}", pages, page_size: (96, 64))
}

test "wrong corners are refused, and nothing is made" with scenarios {
  (corners, message) = each(
    ("20,12,128,26,22,92,126,82", "its outline crosses itself"),
    ("24,24,150,88", "a corner is outside the frame, which is 144x104"),
    ("-1,24,120,88", "a corner is outside the frame, which is 144x104"),
    ("24,24,120", "it must be four or eight whole numbers, with commas between them"),
  )

  with_tool(() => {
    expect run_command("--out pages --board {corners}", input: film(144, 104, [(1, [])]).pgm())
      == refused(2, "--board: {message}")
    expect run_command("pages -o other").stderr.contains("no such file or folder")
  })
}

// Four grainy frames, whose strokes each last for two.
fn scribbles(width: Size, height: Size, edit rng: random.Rng) -> List<List<u8>> {
  strokes = List.filled_by(20, _ => {
    (left, top) = (rng.below(width), rng.below(height))
    (between(left, top, left + 1 + rng.below(20), top + 1 + rng.below(3)), rng.below(4))
  })

  List.filled_by(4, frame => {
    var pixels = List.filled_by(width * height, _ => u8(190 + rng.below(6)))
    for (stroke, first) in strokes {
      if frame - first is not 0 | 1 { continue }
      stroke.each_pixel(width, height, (_, at) => { pixels[at] = 60 })
    }

    pixels
  })
}

fn expect_same_files(options: Str, filmed: Film, other_options: Str, other: Film) {
  with_tool(() => {
    ran = run_command("-o a --settle 1s {options}".trim(), input: filmed.pgm())
    expect ran.exit_code == 0
    expect run_command("-o b --settle 1s {other_options}".trim(), input: other.pgm()) == ran
    expect_same_pages(ran.stdout, "a", "b")
  })
}

fn board_option(corners: [Corner]) -> Text {
  "--board " + corners.map(corner => "{corner.x},{corner.y}").join(",")
}

test "films that differ only off the board give the same files" (seed: u32) with scenarios {
  set_time_limit(120s)
  var rng = random.new(seed)
  (outline, frames) = (any_outline(70, 50, edit rng), scribbles(70, 50, edit rng))
  others = frames.map(pixels => List.filled_by(pixels.size, i => {
    if outline.has(i % 70, i / 70) { pixels[i] } else { u8(rng.below(256)) }
  }))

  option = board_option(outline.corners)
  filmed = Film { width: 70, height: 50, frames }
  expect_same_files(option, filmed, option, Film { ..filmed, frames: others })
}

type Quarters = Int where 0 <= it < 4

test "a rectangle gives the files of a film that was cut to it and turned" (
  first: Quarters,
  is_mirrored: Bool,
  seed: u32,
) with scenarios {
  set_time_limit(120s)
  var rng = random.new(seed)
  (left, top) = (rng.below(20), rng.below(20))
  (right, bottom) = (left + 1 + rng.below(70 - left), top + 1 + rng.below(50 - top))
  clockwise = outline_of("{left},{top},{right},{bottom}").corners
  corners = List.filled_by(4, i => clockwise[(first + if is_mirrored { 4 - i } else { i }) % 4])
  [across, down] = [corners[1], corners[3]].map(
    to => (Int(to.x) - corners[0].x, Int(to.y) - corners[0].y)
  ) else panic("there are two")
  (width, height) = ((across.0 + across.1).abs(), (down.0 + down.1).abs())

  frames = scribbles(70, 50, edit rng)
  cut = frames.map(pixels => List.filled_by(width * height, i => {
    // These are in half pixels, to reach each one's center.
    (x, y) = (2 * (i % width) + 1, 2 * (i / width) + 1)
    column = 2 * Int(corners[0].x) + x * across.0.sign() + y * down.0.sign()
    row = 2 * Int(corners[0].y) + x * across.1.sign() + y * down.1.sign()
    pixels[row / 2 * 70 + column / 2]
  }))

  filmed = Film { width: 70, height: 50, frames }
  expect_same_files(board_option(corners), filmed, "", Film { width, height, frames: cut })
}

fn gray_png(width: u16, pixels: [u8]) -> List<u8> {
  var picture = png.GrayPicture.new(width, u16(pixels.size / width))
  for row in pixels.chunks(width) { picture.add_row(row) }
  picture.finish()
}

test "a preview dims what's off the board, and prints a page's size" with scenarios {
  outline = outline_of(at_a_slant)
  pixels = List.filled_by(144 * 104, i => u8(i % 251))
  dimmed =
    List.filled_by(pixels.size, i => pixels[i] / if outline.has(i % 144, i / 144) { 1 } else { 2 })
  input = concat([Film { width: 144, height: 104, frames: [pixels] }.pgm(), "junk"])
  with_tool(() => {
    expect run_command("--preview look.png --board {at_a_slant}", input: input)
      == CommandResult { stdout: "109x81\n" }
    expect read_file_bytes("look.png") == gray_png(144, dimmed)
    expect run_command("--preview all.png", input: input) == CommandResult { stdout: "144x104\n" }
    expect read_file_bytes("all.png") == gray_png(144, pixels)
  })
}

test "a preview doesn't wait for a second frame" with scenarios {
  input = each("P5 1 1 255 z", "P6 1 1 255 ~z~", "YUV4MPEG2 W1 H1\nFRAME\nzuv")
  with_tool(() => {
    tool = start_command("--preview look.png")
    tool.type_bytes(input)
    expect tool.wait_for_exit(1s) == 0
    expect read_file_bytes("look.png") == gray_png(1, "z")
  })
}

test "a preview changes nothing if its file exists or can't be saved, or its frame isn't whole"
    with scenarios {
  with_tool(() => {
    write_file("taken", "earlier")
    for name in ["taken", "missing/look.png"] {
      ran = run_command("--preview {name}", input: line_film([4]).pgm())
      expect (ran.exit_code, ran.stdout) == (3, "")
    }

    expect read_file_bytes("taken") == "earlier".bytes
    expect run_command("--preview look.png", input: line_film([4]).pgm()[..99])
      == refused(1, "frame 1: it's cut short")
    expect read_file_bytes("look.png") is none
  })
}

test "either --out or --preview is needed, and not both" with scenarios {
  options = each("-", "--out pages --preview look.png")
  with_tool(() => {
    ran = run_command(options, input: line_film([4]).pgm())
    expect ran.exit_code == 2 and ran.stderr.contains("give either --out or --preview")
    expect read_file_bytes("look.png") is none
  })
}

fn full_lines(count: Size) -> List<Patch> {
  List.filled_by(count, line => words(3 + 16 * line)).flatten()
}

test "a board that's filled slowly is saved at each time" with scenarios {
  shots: List<Shot> = [
    (3, []),
    (9, inked(full_lines(1))),
    (10, inked(full_lines(2))),
    (4, inked(full_lines(3))),
  ]
  film(96, 64, shots).expect_pages("--every 10s", [
    saved(10, full_lines(1)),
    saved(20, full_lines(2)),
    saved(26, full_lines(3)),
  ])
}

test "a timed page has just what settled in the frames before it" with scenarios {
  shots: List<Shot> = [
    (3, []),
    (4, inked(full_lines(1))),
    (5, inked(full_lines(2))),
    (6, inked(full_lines(3))),
    (5, inked(full_lines(4))),
  ]
  film(96, 64, shots).expect_pages("--every 10s", [
    saved(10, full_lines(2)),
    saved(20, full_lines(3)),
    saved(23, full_lines(4)),
  ])
}

test "a wipe still gives its page, and doesn't move the times" with scenarios {
  last = words(35) + words(51)
  shots: List<Shot> = [
    (3, []),
    (10, inked(full_lines(1))),
    (4, inked(full_lines(2))),
    (3, []),
    (5, inked(words(35))),
    (4, inked(last)),
  ]
  film(96, 64, shots).expect_pages("--every 12s", [
    saved(12, full_lines(1)),
    saved(17, full_lines(2)),
    saved(24, words(35)),
    saved(29, last),
  ])
}

test "wiping a timed page's board gives no other, and nor does ending at its time" with scenarios {
  filmed = film(96, 64, [(3, []), (9, inked(words(3))), (3, []), (5, inked(words(35)))])
  filmed.expect_pages("--every 10s", [saved(10, words(3)), saved(20, words(35))])
}

test "a correction is gray on one timed page" with scenarios {
  shots: List<Shot> = [
    (3, []),
    (4, inked(full_lines(2))),
    (3, inked(full_lines(2)[1..])),
    (6, inked(full_lines(3)[1..])),
    (4, inked(full_lines(4)[1..])),
  ]

  film(96, 64, shots).expect_pages("--every 15s", [
    saved(15, full_lines(3)[1..], gray: words(3, 0, 1)),
    saved(20, full_lines(4)[1..]),
  ])
}

test "a time between two frames is the later one's" with scenarios {
  shots: List<Shot> = [
    (1, []),
    (3, inked(full_lines(1))),
    (2, inked(full_lines(2))),
    (1, inked(full_lines(3))),
  ]
  film(96, 64, shots).expect_pages("--every 1m --fps 1/25", [
    saved(75, full_lines(1)),
    saved(125, full_lines(2)),
    saved(175, full_lines(3)),
  ])
}

test "two times that share a frame give one page" with scenarios {
  filmed = film(96, 64, [(1, inked(full_lines(1))), (2, inked(full_lines(2)))])
  filmed.expect_pages("--every 10s --fps 1/25", [
    saved(25, full_lines(1)),
    saved(50, full_lines(2)),
  ])
}

test "a timed page is straightened" with scenarios {
  boards: List<(Int, Int)> = [(3, 0), (6, 4), (8, 8), (3, 12)]
  shots = boards.map(((frames, dashes)) => (frames, inked(first_board[..dashes])))
  pages = [saved(8, first_board[..4]), saved(16, first_board[..8]), saved(20, first_board)]

  expect_room(at_a_slant, shots, pages, "--every 8s")
}

test "a timed page is saved and listed before more is read, even after a frame that's passed over"
    with scenarios {
  rate = each(1, 5, 8)
  still = line_film(List.filled(4 * rate, 4))
  input = if each(false, true) { still.y4m() } else { still.pgm() }
  with_tool(() => {
    tool = start_command("-o a --every 4s --fps {rate}")
    tool.type_bytes(input[..input.size - 1])
    _ = tasks.sleep(1s)
    expect tool.stdout() == ""

    tool.type_bytes(input.last_items(1))
    _ = tasks.sleep(1s)
    expect tool.stdout() == "00:00:04 page-001-00.00.04.png\n"
    expect read_file_bytes("a/page-001-00.00.04.png") is not none

    tool.signal(:int)
    expect tool.wait_for_exit(1s) == 130
    expect tool.stdout().lines().size == 1
  })
}

test "a wrong time for --every is refused, and nothing is made" with scenarios {
  (time, flaw) = each(("0s", "at most 24h"), ("25h", "at most 24h"), ("5", "a length of time"))
  with_tool(() => {
    ran = run_command(
      "--out pages --every {time}",
      input: film(96, 64, each_for(1, [words(3)])).pgm(),
    )
    expect (ran.exit_code, ran.stdout) == (2, "")
    expect ran.stderr.contains("--every") and ran.stderr.contains(flaw)
    expect run_command("pages -o other").stderr.contains("no such file or folder")
  })
}

test "--every is in the help, and has no effect on a preview" with scenarios {
  with_tool(() => {
    expect run_command("--help").stdout.contains("--every TIME")
    expect run_command("--preview look.png --every 1s", input: line_film(two_boards).pgm())
      == CommandResult { stdout: "32x16\n" }
    expect read_file_bytes("look.png") == gray_png(32, line_film([4]).frames[0])
  })
}

test "a wipe in a new shadow or a patch of sun gets its page" with scenarios {
  (usual, level) = each((u8(122), u8(110)), (u8(106), u8(122)))
  blank: List<Coat> = [Coat { level: usual, patches: [between(0, 0, 160, 112)] }]
  patched = blank + [Coat { level, patches: [between(16, 24, 96, 88)] }]
  (first, second) = (three_lines(44, 46, 24, spacing: 10), three_lines(116, 20, 30, spacing: 10))
  filmed = film(160, 112, [
    (1, blank),
    (22, patched),
    (2, patched + inked(first)),
    (2, patched),
    (2, patched + inked(second)),
  ])

  pages = [saved(25, first), saved(29, second)]
  filmed.expect_pages("--settle 1s", pages)
}

fn in_stripes(bob: Int) -> List<Coat> {
  stripes = [65, 85, 105, 125].map(top => between(46, top, 130, top + 5))
  [
    Coat { level: 110, patches: [between(46, 51 + bob, 130, 144)] },
    Coat { level: 40, patches: shifted([between(74, 21, 102, 51)] + stripes, 0, bob) },
  ]
}

// The stripes are drawn too.
test "a pale striped shirt doesn't erase what it covers" with scenarios {
  lines: List<Patch> = [68, 80, 92].map(top => between(60, top, 116, top + 3))
  bobbing = [0, 1, 0, 1].map(bob => (2, in_stripes(bob)))
  filmed = film(176, 144, [(1, inked([])), (3, inked(lines))] + bobbing)
  stripes = [65, 85, 105, 125].map(top => between(46, top + 1, 130, top + 5))
  filmed.expect_pages("", [saved(12, lines + stripes)])
}

test "hatching is on its page, and not on the next" with scenarios {
  hatching = List.filled_by(12, i => between(16 + 8 * i, 16, 19 + 8 * i, 96))
  later = three_lines(40, 40, 30, spacing: 10)
  filmed = film(128, 112, [(1, []), (3, inked(hatching)), (2, []), (2, inked(later))])
  pages = [saved(4, hatching), saved(8, later)]
  filmed.expect_pages("--settle 1s", pages)
}

test "an eraser that's left on the board doesn't join two boards" with scenarios {
  (first, second) = (three_lines(16, 50, 30, spacing: 10), three_lines(88, 20, 30, spacing: 10))
  eraser: List<Coat> = [Coat { level: 40, patches: [between(16, 8, 56, 24)] }]
  filmed = film(128, 96, [(1, []), (2, inked(first)), (2, eraser), (2, eraser + inked(second))])
  pages = [saved(3, first), saved(7, second)]
  filmed.expect_pages("--settle 1s", pages)
}

test "a head above a shirt with no outline still covers" with scenarios {
  lines = three_lines(24, 50, 20, spacing: 10)
  head: List<Coat> = [Coat { level: 40, patches: [between(22, 2, 46, 24)] }]
  filmed = film(128, 96, [(1, []), (2, inked(lines)), (4, head), (2, inked(lines))])
  filmed.expect_pages("--settle 1s", [saved(9, lines)])
}

test "a thin stroke that keeps shaking is on its page, a pixel thicker" with scenarios {
  bars: List<Patch> = [20, 32].map(top => between(20, top, 60, top + 1))
  later: List<Patch> = [between(20, 50, 50, 52)]
  boards = List.filled(3, List<Patch>())
    + List.filled_by(8, i => shifted(bars, 0, i % 2))
    + List.filled(4, List<Patch>())
    + List.filled(4, later)
  film(96, 64, each_for(1, boards))
    .expect_pages("", [saved(11, bars + shifted(bars, 0, 1)), saved(19, later)])
}

// The ruling is 12% darker than the board, the axes 20%, and the noise has a deviation of 2%.
test "pale axes along faint ruling get a timed page, in grainy film" with scenarios {
  ruling = scenes.squares(24, first: 12).filter(line => line.top < 96 and line.left < 128)
  axes: List<Patch> = [between(36, 40, 38, 86), between(36, 84, 110, 86)]
  ruled: List<Coat> = [
    Coat { level: 114, patches: [between(0, 0, 128, 96)] },
    Coat { level: 100, patches: ruling },
    Coat { level: 48, patches: [20, 26].map(top => between(40, top, 100, top + 2)) },
  ]

  var rng = random.new(1)
  var filmed = film(128, 96, [(12, ruled), (8, ruled + [Coat { level: 91, patches: axes }])])
  for edit pixels in filmed.frames {
    for edit pixel in pixels {
      pixel = u8(Int(pixel) + List.filled_by(8, _ => rng.below(3) - 1).sum())
    }
  }

  with_tool(() => {
    expect run_command("--out pages --every 10s", input: filmed.pgm()) == CommandResult {
      stdout: "00:00:10 page-001-00.00.10.png\n00:00:20 page-002-00.00.20.png\n",
    }
  })
}
