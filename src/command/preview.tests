// Checking the corners with --preview.
import server/scenarios { CommandResult, read_file_bytes, run_command, start_command, write_file }
import ../main { with_tool }
import ../outlines { outline_of }
import ../png
import ./films { Film, refused }
import ./samples { at_a_slant, line_film, two_boards }

fn gray_png(width: u16, pixels: [u8]) -> List<u8> {
  var picture = png.GrayPicture.new(width, u16(pixels.size / width))
  for row in pixels.chunks(width) { picture.add_row(row) }
  picture.finish()
}

test "a preview dims what's off the board, and prints a page's size" with scenarios {
  outline = outline_of(at_a_slant)
  pixels = List.filled_by(144 * 104, i => u8(i % 251))
  dimmed =
    List.filled_by(pixels.size, i => pixels[i] / if outline.has(i % 144, i / 144) { 1 } else { 2 })
  input = concat([Film { width: 144, height: 104, frames: [pixels] }.pgm(), "junk"])
  with_tool(() => {
    expect run_command("--preview look.png --board {at_a_slant}", input: input)
      == CommandResult { stdout: "109x81\n" }
    expect read_file_bytes("look.png") == gray_png(144, dimmed)
    expect run_command("--preview all.png", input: input) == CommandResult { stdout: "144x104\n" }
    expect read_file_bytes("all.png") == gray_png(144, pixels)
  })
}

test "a preview doesn't wait for a second frame" with scenarios {
  input = each("P5 1 1 255 z", "P6 1 1 255 ~z~", "YUV4MPEG2 W1 H1\nFRAME\nzuv")
  with_tool(() => {
    tool = start_command("--preview look.png")
    tool.type_bytes(input)
    expect tool.wait_for_exit(1s) == 0
    expect read_file_bytes("look.png") == gray_png(1, "z")
  })
}

test "a preview changes nothing if its file exists or can't be saved, or its frame isn't whole"
    with scenarios {
  with_tool(() => {
    write_file("taken", "earlier")
    for name in ["taken", "missing/look.png"] {
      ran = run_command("--preview {name}", input: line_film([4]).pgm())
      expect (ran.exit_code, ran.stdout) == (3, "")
    }

    expect read_file_bytes("taken") == "earlier".bytes
    expect run_command("--preview look.png", input: line_film([4]).pgm()[..99])
      == refused(1, "frame 1: it's cut short")
    expect read_file_bytes("look.png") is none
  })
}

test "--every is in the help, and has no effect on a preview" with scenarios {
  with_tool(() => {
    expect run_command("--help").stdout.contains("--every TIME")
    expect run_command("--preview look.png --every 1s", input: line_film(two_boards).pgm())
      == CommandResult { stdout: "32x16\n" }
    expect read_file_bytes("look.png") == gray_png(32, line_film([4]).frames[0])
  })
}
