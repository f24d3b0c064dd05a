// These tests run the real main on a simulated machine.
import server/scenarios {
  CommandResult, check_concurrent, read_file_bytes, run_command, set_disk_fault, write_file,
}

fn with_tool(scene: fn()) { scenarios.run(main, autostart: false, scene) }

// Returns a board of 32 by 16 pixels, with a line across it at `row` if that's on the board.
fn board(row: Int) -> List<u8> {
  List.filled_by(512, i => if i / 32 == row and 4 <= i % 32 < 28 { 50 } else { 200 })
}

fn pgm(rows: [Int]) -> List<u8> {
  rows.flat_map(row => concat(["P5\n32 16\n255\n", board(row)]))
}

// A line stays for three frames, and is then replaced by another.
const two_boards: List<Int> = [4, 4, 4, 11, 11, 11]
const two_pages = "00:00:03 page-001-00.00.03.png\n00:00:06 page-002-00.00.06.png\n"
const one_page = "00:00:01 page-001-00.00.01.png\n"

fn refused(exit_code: Int, message: Str, stdout: Str = "") -> CommandResult {
  CommandResult { exit_code, stdout, stderr: "board-notes: {message}\n" }
}

test "each board is saved with its time, from a file or from standard input" with scenarios {
  with_tool(() => {
    write_file("in", pgm(two_boards))
    expect run_command("in -o a") == CommandResult { stdout: two_pages }
    expect run_command("-o b/c", input: pgm(two_boards)) == CommandResult { stdout: two_pages }
    first = read_file_bytes("a/page-001-00.00.03.png")
    expect first is some(file) and file[1..].starts_with("PNG")
    expect first == read_file_bytes("b/c/page-001-00.00.03.png")
    expect first != read_file_bytes("a/page-002-00.00.06.png")
  })
}

test "the options set the times, and what counts as a stroke" with scenarios {
  with_tool(() => {
    expect run_command("-o a --fps 0.05", input: pgm([4, 11])).stdout
      == "00:00:20 page-001-00.00.20.png\n00:00:40 page-002-00.00.40.png\n"
    expect run_command("-o b --settle 4s", input: pgm(two_boards))
      == refused(0, "no writing was found", "00:00:06 page-001-00.00.06.png\n")
    for wrong in ["--fps 0", "--settle 0s", "--settle 25h", "--erasure 101", "--pen 0"] {
      expect run_command("-o c {wrong}", input: pgm([4])).exit_code == 2
    }
  })
}

test "a yellow pen is seen in a PPM, whose header may have comments" with scenarios {
  colors = board(4).flat_map(level => List.filled(2, u8(200)) + [level])
  with_tool(() => {
    input = concat(["P6 # made by hand\n 32\t16#\n255\n", colors, "\n"])
    expect run_command("-o a", input: input) == CommandResult { stdout: one_page }
    expect run_command("-o b", input: pgm([4])) == CommandResult { stdout: one_page }
    expect read_file_bytes("a/page-001-00.00.01.png") == read_file_bytes("b/page-001-00.00.01.png")
  })
}

table Colors | tag: Str     | size: Size {
  usual      | ""           | 256
  mono       | " Cmono"     | 0
  quarter    | " C420mpeg2" | 256
  half       | " C422"      | 512
  full       | " C444"      | 1024
}

test "a video gives the same pages, and has its own rate" with scenarios {
  colors = each(Colors.all)
  frames = [4, 11].flat_map(row => concat(["FRAME Ip\n", board(row), List.filled(colors.size, 9)]))
  video = concat(["YUV4MPEG2 W32 H16 F1:3 Ip A1:1{colors.tag} XCOLORRANGE=FULL\n", frames])
  with_tool(() => {
    expect run_command("-o a", input: video) == CommandResult { stdout: two_pages }
    expect run_command("-o b", input: pgm(two_boards)) == CommandResult { stdout: two_pages }
    expect read_file_bytes("a/page-001-00.00.03.png") == read_file_bytes("b/page-001-00.00.03.png")
    expect run_command("-o c --fps 0.1", input: video).stdout.starts_with("00:00:10")
  })
}

test "the colors of a video with odd sides are rounded up" with scenarios {
  with_tool(() => {
    ran = run_command("-o a", input: "YUV4MPEG2 W3 H1 F1:1\nFRAME\nzzzuuvvFRAME\nzzzuuvv")
    expect (ran.exit_code, ran.stdout) == (0, "00:00:02 page-001-00.00.02.png\n")
  })
}

table Unusable | input: Str                       | message: Str {
  empty        | ""                               | "the input is empty"
  jpeg         | "JFIF"                           | "it isn't Y4M, or binary PGM or PPM"
  letters      | "P5 3x 1 255 abc"                | "its header is damaged"
  vast         | "P5 99999999999999999999 1 255"  | "its header is damaged"
  no_width     | "P5 0 1 255 "                    | "its width and height must be from 1 to 65535"
  deep         | "P5 1 1 65535 ab"                | "it must have 8 bits for each sample"
  no_height    | "YUV4MPEG2 W1 F1:1\nFRAME\nabc"  | "its header is damaged"
  no_rate      | "YUV4MPEG2 W1 H1 F0:0\n"         | "it has no frame rate"
  ten_bits     | "YUV4MPEG2 W1 H1 F1:1 C420p10\n" | "its colors must be 8-bit mono, 420, 422 or 444"
  no_frames    | "YUV4MPEG2 W1 H1 F1:1\n"         | "it's cut short"
  out_of_step  | "YUV4MPEG2 W1 H1 F1:1\nabcFRAME" | "its header is damaged"
  no_pixels    | "P6 65535 65535 255 a"           | "it's cut short"
}

test "input with no usable frame is refused" with scenarios {
  unusable = each(Unusable.all)
  with_tool(() => {
    expect run_command("-o a", input: unusable.input) == refused(1, "frame 1: {unusable.message}")
  })
}

test "a recording that breaks off still gives its last page" with scenarios {
  with_tool(() => {
    expect run_command("-o a", input: pgm(two_boards) + pgm([4])[..100])
      == refused(1, "frame 7: it's cut short", two_pages)
    expect run_command("-o b", input: concat([pgm([4]), "P5 1 1 255 a"]))
      == refused(1, "frame 2: its size or format isn't the first frame's", one_page)
    expect run_command("x -o c") == refused(2, "\"x\": no such file or folder")
  })
}

test "another lesson's pages are left alone" with scenarios {
  with_tool(() => {
    write_file("a/page-001-00.00.01.png", "earlier")
    expect run_command("-o a", input: pgm([4]))
      == refused(3, "the folder already has pages, so choose another")
    expect read_file_bytes("a/page-001-00.00.01.png") == "earlier".bytes
  })
}

test "a full disk is reported, and no page is listed" with scenarios {
  with_tool(() => {
    write_file("a/readme", "")
    set_disk_fault(:full)
    ran = run_command("-o a", input: pgm(two_boards))
    expect (ran.exit_code, ran.stdout) == (3, "")
  })
}

test "two runs at once don't mix their pages" with scenarios {
  with_tool(() => {
    write_file("long", pgm(two_boards))
    write_file("short", pgm([4]))
    check_concurrent("long -o a", "short -o a", busy: ["busy"])
  })
}

type Tiny = Int where 1 <= it <= 40

test "a still frame of any size and contents gives one page" (
  width: Tiny,
  height: Tiny,
  levels: List<u8>,
) with scenarios {
  pixels = List.filled_by(width * height, i => levels.get(i % (levels.size + 1)) else 200)
  frame = concat(["P5 {width} {height} 255\n", pixels])
  with_tool(() => {
    ran = run_command("-o a", input: List.filled(5, frame).join([]))
    expect (ran.exit_code, ran.stdout) == (0, "00:00:05 page-001-00.00.05.png\n")
  })
}
