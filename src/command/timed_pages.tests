// Saving pages during the lesson with --every.
import random
import tasks
import server/scenarios { CommandResult, read_file_bytes, run_command, start_command }
import ../main { with_tool }
import ../scenes { Patch, between, squares }
import ./films { Coat, Shot, each_for, film, inked, saved }
import ./samples { line_film, shaken_film, words }

fn full_lines(count: Size) -> List<Patch> {
  List.filled_by(count, line => words(3 + 16 * line)).flatten()
}

test "a board that's filled slowly is saved at each time" with scenarios {
  shots: List<Shot> = [
    (3, []),
    (9, inked(full_lines(1))),
    (10, inked(full_lines(2))),
    (4, inked(full_lines(3))),
  ]
  film(96, 64, shots).expect_pages("--every 10s", [
    saved(10, full_lines(1)),
    saved(20, full_lines(2)),
    saved(26, full_lines(3)),
  ])
}

test "a timed page has just what settled in the frames before it" with scenarios {
  shots: List<Shot> = [
    (3, []),
    (4, inked(full_lines(1))),
    (5, inked(full_lines(2))),
    (6, inked(full_lines(3))),
    (5, inked(full_lines(4))),
  ]
  film(96, 64, shots).expect_pages("--every 10s", [
    saved(10, full_lines(2)),
    saved(20, full_lines(3)),
    saved(23, full_lines(4)),
  ])
}

test "a wipe still gives its page, and doesn't move the times" with scenarios {
  last = words(35) + words(51)
  shots: List<Shot> = [
    (3, []),
    (10, inked(full_lines(1))),
    (4, inked(full_lines(2))),
    (3, []),
    (5, inked(words(35))),
    (4, inked(last)),
  ]
  film(96, 64, shots).expect_pages("--every 12s", [
    saved(12, full_lines(1)),
    saved(17, full_lines(2)),
    saved(24, words(35)),
    saved(29, last),
  ])
}

test "wiping a timed page's board gives no other, and nor does ending at its time" with scenarios {
  filmed = film(96, 64, [(3, []), (9, inked(words(3))), (3, []), (5, inked(words(35)))])
  filmed.expect_pages("--every 10s", [saved(10, words(3)), saved(20, words(35))])
}

test "a correction is gray on one timed page" with scenarios {
  shots: List<Shot> = [
    (3, []),
    (4, inked(full_lines(2))),
    (3, inked(full_lines(2)[1..])),
    (6, inked(full_lines(3)[1..])),
    (4, inked(full_lines(4)[1..])),
  ]

  film(96, 64, shots).expect_pages("--every 15s", [
    saved(15, full_lines(3)[1..], gray: words(3, 0, 1)),
    saved(20, full_lines(4)[1..]),
  ])
}

test "a time between two frames is the later one's" with scenarios {
  shots: List<Shot> = [
    (1, []),
    (3, inked(full_lines(1))),
    (2, inked(full_lines(2))),
    (1, inked(full_lines(3))),
  ]
  film(96, 64, shots).expect_pages("--every 1m --fps 1/25", [
    saved(75, full_lines(1)),
    saved(125, full_lines(2)),
    saved(175, full_lines(3)),
  ])
}

test "two times that share a frame give one page" with scenarios {
  filmed = film(96, 64, [(1, inked(full_lines(1))), (2, inked(full_lines(2)))])
  filmed.expect_pages("--every 10s --fps 1/25", [
    saved(25, full_lines(1)),
    saved(50, full_lines(2)),
  ])
}

test "a timed page is saved and listed before more is read, even after a frame that's passed over"
    with scenarios {
  rate = each(1, 5, 8)
  still = line_film(List.filled(4 * rate, 4))
  input = if each(false, true) { still.y4m() } else { still.pgm() }
  with_tool(() => {
    tool = start_command("-o a --every 4s --fps {rate}")
    tool.type_bytes(input[..input.size - 1])
    _ = tasks.sleep(1s)
    expect tool.stdout() == ""

    tool.type_bytes(input.last_items(1))
    _ = tasks.sleep(1s)
    expect tool.stdout() == "00:00:04 page-001-00.00.04.png\n"
    expect read_file_bytes("a/page-001-00.00.04.png") is not none

    tool.signal(:int)
    expect tool.wait_for_exit(1s) == 130
    expect tool.stdout().lines().size == 1
  })
}

test "a wrong time for --every is refused, and nothing is made" with scenarios {
  (time, flaw) = each(("0s", "at most 24h"), ("25h", "at most 24h"), ("5", "a length of time"))
  with_tool(() => {
    ran = run_command(
      "--out pages --every {time}",
      input: film(96, 64, each_for(1, [words(3)])).pgm(),
    )
    expect (ran.exit_code, ran.stdout) == (2, "")
    expect ran.stderr.contains("--every") and ran.stderr.contains(flaw)
    expect run_command("pages -o other").stderr.contains("no such file or folder")
  })
}

test "a diagonal shake in grainy film gives no second timed page" with scenarios {
  with_tool(() => {
    expect run_command("--out pages --every {each(2, 3, 6)}s", input: shaken_film)
      == CommandResult { stdout: "00:00:06 page-001-00.00.06.png\n" }
  })
}

// The ruling is 12% darker than the board, the axes 20%, and the noise has a deviation of 2%.
test "pale axes along faint ruling get a timed page, in grainy film" with scenarios {
  ruling = squares(24, first: 12).filter(line => line.top < 96 and line.left < 128)
  axes: List<Patch> = [between(36, 40, 38, 86), between(36, 84, 110, 86)]
  written: List<Coat> = [
    Coat { level: 114, patches: [between(0, 0, 128, 96)] },
    Coat { level: 100, patches: ruling },
    Coat { level: 48, patches: [20, 26].map(top => between(40, top, 100, top + 2)) },
  ]

  var rng = random.new(1)
  var filmed = film(128, 96, [(12, written), (8, written + [Coat { level: 91, patches: axes }])])
  for edit pixels in filmed.frames {
    for edit pixel in pixels {
      pixel = u8(Int(pixel) + List.filled_by(8, _ => rng.below(3) - 1).sum())
    }
  }

  with_tool(() => {
    expect run_command("--out pages --every 10s", input: filmed.pgm()) == CommandResult {
      stdout: "00:00:10 page-001-00.00.10.png\n00:00:20 page-002-00.00.20.png\n",
    }
  })
}
