// Picking out the board with --board. The rooms are 144 by 104 pixels.
import random
import server/scenarios { run_command }
import ../main { with_tool }
import ../outline { Corner }
import ../outlines { any_outline, outline_of }
import ../perspective { Perspective }
import ../scenes { Patch, between, bitmap_of, dot, shifted }
import ./films { Coat, Film, Saved, Shot, each_for, expect_same_pages, film, inked, refused, saved }
import ./samples { at_a_slant }

const first_board: List<Patch> = rows_of_dashes(40, [40, 52, 64], 4)
const second_board: List<Patch> = shifted(first_board, 4, 6)

fn rows_of_dashes(left: Int, tops: [Int], count: Size) -> List<Patch> {
  tops.flat_map(
    top => List.filled_by(count, i => between(left + 16 * i, top, left + 16 * i + 10, top + 2))
  )
}

// The pixels of the room that are off the board.
fn wall_around(corners: Str) -> List<Patch> {
  outline = outline_of(corners)
  List
    .filled_by(104, y => {
      (start, end) = outline.span(y, 144)
      [between(0, y, start, y + 1), between(end, y, 144, y + 1)]
    })
    .flat_map(pair => copy pair[..])
}

// Takes each page's second, and its marks as they're filmed.
fn expect_room(corners: Str, shots: [Shot], pages: [Saved], options: Str = "") {
  perspective = Perspective.of(outline_of(corners))
  on_pages = pages.map(page => Saved {
    ..page,
    black: straightened_dots(perspective, page.black),
    gray: straightened_dots(perspective, page.gray),
  })

  page_size = (perspective.width, perspective.height)
  film(144, 104, shots).expect_pages("--board {corners} {options}", on_pages, page_size)
}

fn straightened_dots(perspective: Perspective, filmed: [Patch]) -> List<Patch> {
  (marks, width) = (perspective.straightened(bitmap_of(filmed, 144, 104)), perspective.width)
  List
    .filled_by(width * marks.height, i => dot(i % width, i / width))
    .filter(pixel => marks.has(pixel.left, pixel.top))
}

test "notices and a time stamp are on no page, and give none" with scenarios {
  notice = rows_of_dashes(4, [40, 50, 60], 1)
  stretches: List<(Int, Int, List<Patch>)> = [
    (3, 3, []),
    (4, 8, first_board),
    (4, 13, first_board),
    (4, 3, []),
    (4, 8, second_board),
    (4, 13, second_board),
  ]

  shots = stretches.map(((frames, top, writing)) => {
    (frames, inked(notice + rows_of_dashes(4, [top], 8) + writing))
  })

  pages = [saved(11, shifted(first_board, -24, -24)), saved(23, shifted(second_board, -24, -24))]
  film(144, 104, shots).expect_pages("--board 24,24,120,88", pages, page_size: (96, 64))
}

test "a notice that's taken down beside a slanted board gives no page" with scenarios {
  notices = rows_of_dashes(3, List.filled_by(9, i => 20 + 8 * i), 1) + rows_of_dashes(30, [96], 7)
  boards = each_for(4, [notices + first_board, first_board, [], second_board])
  expect_room(at_a_slant, [(3, inked(notices))] + boards, [
    saved(11, first_board),
    saved(19, second_board),
  ])
}

test "a teacher who stands over a slanted board's outline hasn't erased it" with scenarios {
  blank: List<Coat> = [Coat { level: 80, patches: wall_around(at_a_slant) }]
  written = blank + inked(first_board)
  teacher = Coat { level: 35, patches: [between(58, 18, 78, 40), between(48, 40, 88, 104)] }
  expect_room(
    at_a_slant,
    [(3, blank), (4, written), (9, written + [teacher]), (4, written)],
    [saved(20, first_board)],
  )
}

test "a correction on a slanted board stays gray" with scenarios {
  boards = each_for(4, [[], first_board, first_board[1..]])
  expect_room(at_a_slant, boards, [saved(12, first_board[1..], gray: first_board[..1])])
}

test "a film that's on its side and mirrored comes out right" with scenarios {
  corners = "34,4,34,100,98,100,98,4"
  wall: List<Coat> = [Coat { level: 80, patches: wall_around(corners) }]
  (first, second) = (rows_of_dashes(12, [16, 28, 40], 4), rows_of_dashes(16, [22, 34, 46], 4))
  turned = [first, second].map(
    marks => wall + inked(marks.map(mark => {
      Patch { left: 34 + mark.top, top: 4 + mark.left, width: mark.height, height: mark.width }
    }))
  )

  filmed = film(144, 104, [(3, wall), (4, turned[0]), (3, wall), (4, turned[1])])
  pages = [saved(7, first), saved(14, second)]
  filmed.expect_pages("--board {corners}", pages, page_size: (96, 64))
}

test "a timed page is straightened" with scenarios {
  boards: List<(Int, Int)> = [(3, 0), (6, 4), (8, 8), (3, 12)]
  shots = boards.map(((frames, dashes)) => (frames, inked(first_board[..dashes])))
  pages = [saved(8, first_board[..4]), saved(16, first_board[..8]), saved(20, first_board)]

  expect_room(at_a_slant, shots, pages, "--every 8s")
}

test "wrong corners are refused, and nothing is made" with scenarios {
  (corners, message) = each(
    ("20,12,128,26,22,92,126,82", "its outline crosses itself"),
    ("24,24,150,88", "a corner is outside the frame, which is 144x104"),
    ("-1,24,120,88", "a corner is outside the frame, which is 144x104"),
    ("24,24,120", "it must be four or eight whole numbers, with commas between them"),
  )

  with_tool(() => {
    expect run_command("--out pages --board {corners}", input: film(144, 104, [(1, [])]).pgm())
      == refused(2, "--board: {message}")
    expect run_command("pages -o other").stderr.contains("no such file or folder")
  })
}

// Four grainy frames, whose strokes each last for two.
fn scribbles(width: Size, height: Size, edit rng: random.Rng) -> List<List<u8>> {
  strokes = List.filled_by(20, _ => {
    (left, top) = (rng.below(width), rng.below(height))
    (between(left, top, left + 1 + rng.below(20), top + 1 + rng.below(3)), rng.below(4))
  })

  List.filled_by(4, frame => {
    var pixels = List.filled_by(width * height, _ => u8(190 + rng.below(6)))
    for (stroke, first) in strokes {
      if frame - first is not 0 | 1 { continue }
      stroke.each_pixel(width, height, (_, at) => { pixels[at] = 60 })
    }

    pixels
  })
}

fn expect_same_files(options: Str, filmed: Film, other_options: Str, other: Film) {
  with_tool(() => {
    ran = run_command("-o a --settle 1s {options}".trim(), input: filmed.pgm())
    expect ran.exit_code == 0
    expect run_command("-o b --settle 1s {other_options}".trim(), input: other.pgm()) == ran
    expect_same_pages(ran.stdout, "a", "b")
  })
}

fn board_option(corners: [Corner]) -> Text {
  "--board " + corners.map(corner => "{corner.x},{corner.y}").join(",")
}

test "films that differ only off the board give the same files" (seed: u32) with scenarios {
  set_time_limit(120s)
  var rng = random.new(seed)
  (outline, frames) = (any_outline(70, 50, edit rng), scribbles(70, 50, edit rng))
  others = frames.map(pixels => List.filled_by(pixels.size, i => {
    if outline.has(i % 70, i / 70) { pixels[i] } else { u8(rng.below(256)) }
  }))

  option = board_option(outline.corners)
  filmed = Film { width: 70, height: 50, frames }
  expect_same_files(option, filmed, option, Film { ..filmed, frames: others })
}

type Quarters = Int where 0 <= it < 4

test "a rectangle gives the files of a film that was cut to it and turned" (
  first: Quarters,
  is_mirrored: Bool,
  seed: u32,
) with scenarios {
  set_time_limit(120s)
  var rng = random.new(seed)
  (left, top) = (rng.below(20), rng.below(20))
  (right, bottom) = (left + 1 + rng.below(70 - left), top + 1 + rng.below(50 - top))
  clockwise = outline_of("{left},{top},{right},{bottom}").corners
  corners = List.filled_by(4, i => clockwise[(first + if is_mirrored { 4 - i } else { i }) % 4])
  [across, down] = [corners[1], corners[3]].map(
    to => (Int(to.x) - corners[0].x, Int(to.y) - corners[0].y)
  ) else panic("there are two")
  (width, height) = ((across.0 + across.1).abs(), (down.0 + down.1).abs())

  frames = scribbles(70, 50, edit rng)
  cut = frames.map(pixels => List.filled_by(width * height, i => {
    // These are in half pixels, to reach each one's center.
    (x, y) = (2 * (i % width) + 1, 2 * (i / width) + 1)
    column = 2 * Int(corners[0].x) + x * across.0.sign() + y * down.0.sign()
    row = 2 * Int(corners[0].y) + x * across.1.sign() + y * down.1.sign()
    pixels[row / 2 * 70 + column / 2]
  }))

  filmed = Film { width: 70, height: 50, frames }
  expect_same_files(board_option(corners), filmed, "", Film { width, height, frames: cut })
}
