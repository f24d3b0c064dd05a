// These tests run the real main on a simulated machine. The rest are in command/, by subject.
import server/scenarios { CommandResult, read_file_bytes, run_command, write_file }
import ./command/films { Film, refused }
import ./command/samples { line_film, two_boards, two_pages }

pub fn with_tool(scene: fn()) { scenarios.run(main, autostart: false, scene) }

test "each board is saved with its time, from a file or from standard input" with scenarios {
  with_tool(() => {
    write_file("in", line_film(two_boards).pgm())
    expect run_command("in -o a") == CommandResult { stdout: two_pages }
    expect run_command("-o b/c", input: line_film(two_boards).pgm())
      == CommandResult { stdout: two_pages }
    first = read_file_bytes("a/page-001-00.00.03.png")
    expect first is some(file) and file[1..].starts_with("PNG")
    expect first == read_file_bytes("b/c/page-001-00.00.03.png")
    expect first != read_file_bytes("a/page-002-00.00.06.png")
  })
}

test "the options set the times, and what counts as a stroke" with scenarios {
  with_tool(() => {
    expect run_command("-o a --fps 0.05", input: line_film([4, 11]).pgm()).stdout
      == "00:00:20 page-001-00.00.20.png\n00:00:40 page-002-00.00.40.png\n"
    expect run_command("-o b --settle 4s", input: line_film(two_boards).pgm())
      == refused(0, "no writing was found", "00:00:06 page-001-00.00.06.png\n")
    for wrong in ["--fps 0", "--settle 0s", "--settle 25h", "--erasure 101", "--pen 0"] {
      expect run_command("-o c {wrong}", input: line_film([4]).pgm()).exit_code == 2
    }
  })
}

test "either --out or --preview is needed, and not both" with scenarios {
  options = each("-", "--out pages --preview look.png")
  with_tool(() => {
    ran = run_command(options, input: line_film([4]).pgm())
    expect ran.exit_code == 2 and ran.stderr.contains("give either --out or --preview")
    expect read_file_bytes("look.png") is none
  })
}

type Tiny = Int where 1 <= it <= 40

test "a still frame of any size and contents gives one page" (
  width: Tiny,
  height: Tiny,
  levels: List<u8>,
) with scenarios {
  pixels = List.filled_by(width * height, i => levels.get(i % (levels.size + 1)) else 200)
  still = Film { width, height, frames: List.filled(5, pixels) }
  with_tool(() => {
    ran = run_command("-o a", input: still.pgm())
    expect (ran.exit_code, ran.stdout) == (0, "00:00:05 page-001-00.00.05.png\n")
  })
}
