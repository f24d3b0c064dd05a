// Reading each format, and input that's damaged.
import server/scenarios { CommandResult, read_file_bytes, run_command, write_file }
import ../main { with_tool }
import ./films { each_for, expect_files, film, listing_of, refused }
import ./samples {
  line_film, one_page, two_boards, two_lines_film, two_lines_pages, two_pages, words,
}

// Only the blue of a PPM's pixels has the marks.
fn in_yellow(pixels: [u8]) -> List<u8> {
  board = pixels[0]
  pixels.flat_map(level => List.filled(2, board) + [level])
}

test "a yellow pen is seen in a PPM, whose header may have comments" with scenarios {
  colors = in_yellow(line_film([4]).frames[0])
  with_tool(() => {
    input = concat(["P6 # made by hand\n 32\t16#\n255\n", colors, "\n"])
    expect run_command("-o a", input: input) == CommandResult { stdout: one_page }
    expect run_command("-o b", input: line_film([4]).pgm()) == CommandResult { stdout: one_page }
    expect read_file_bytes("a/page-001-00.00.01.png") == read_file_bytes("b/page-001-00.00.01.png")
  })
}

table Colors | tag: Str     | size: Size {
  usual      | ""           | 256
  mono       | " Cmono"     | 0
  quarter    | " C420mpeg2" | 256
  half       | " C422"      | 512
  full       | " C444"      | 1024
}

test "a video gives the same pages, and has its own rate" with scenarios {
  colors = each(Colors.all)
  tags = " F1:3 Ip A1:1{colors.tag} XCOLORRANGE=FULL"
  video = line_film([4, 11]).y4m(tags, colors.size, frame_tags: " Ip")
  with_tool(() => {
    expect run_command("-o a", input: video) == CommandResult { stdout: two_pages }
    expect run_command("-o b", input: line_film(two_boards).pgm())
      == CommandResult { stdout: two_pages }
    expect read_file_bytes("a/page-001-00.00.03.png") == read_file_bytes("b/page-001-00.00.03.png")
    expect run_command("-o c --fps 0.1", input: video).stdout.starts_with("00:00:10")
  })
}

test "a video that doesn't give its rate has that of --fps, or else 1" with scenarios {
  video = line_film(two_boards).y4m(" Cmono{each("", " F0:0")}", color_size: 0)
  with_tool(() => {
    expect run_command("-o a", input: video) == CommandResult { stdout: two_pages }
    expect run_command("-o b --fps 0.1", input: video) == CommandResult {
      stdout: "00:00:30 page-001-00.00.30.png\n00:01:00 page-002-00.01.00.png\n",
    }
  })
}

test "the colors of a video with odd sides are rounded up" with scenarios {
  with_tool(() => {
    ran = run_command("-o a", input: "YUV4MPEG2 W3 H1 F1:1\nFRAME\nzzzuuvvFRAME\nzzzuuvv")
    expect (ran.exit_code, ran.stdout) == (0, "00:00:02 page-001-00.00.02.png\n")
  })
}

table Unusable | input: Str                       | message: Str {
  empty        | ""                               | "the input is empty"
  jpeg         | "JFIF"                           | "it isn't Y4M, or binary PGM or PPM"
  letters      | "P5 3x 1 255 abc"                | "its header is damaged"
  vast         | "P5 99999999999999999999 1 255"  | "its header is damaged"
  no_width     | "P5 0 1 255 "                    | "its width and height must be from 1 to 65535"
  deep         | "P5 1 1 65535 ab"                | "it must have 8 bits for each sample"
  no_height    | "YUV4MPEG2 W1 F1:1\nFRAME\nabc"  | "its header is damaged"
  bad_rate     | "YUV4MPEG2 W1 H1 F1:0\n"         | "its frame rate is damaged"
  ten_bits     | "YUV4MPEG2 W1 H1 F1:1 C420p10\n" | "its colors must be 8-bit mono, 420, 422 or 444"
  no_frames    | "YUV4MPEG2 W1 H1 F1:1\n"         | "it's cut short"
  out_of_step  | "YUV4MPEG2 W1 H1 F1:1\nabcFRAME" | "its header is damaged"
  no_pixels    | "P6 65535 65535 255 a"           | "it's cut short"
}

test "input with no usable frame is refused" with scenarios {
  unusable = each(Unusable.all)
  with_tool(() => {
    expect run_command("-o a", input: unusable.input) == refused(1, "frame 1: {unusable.message}")
  })
}

test "a recording that breaks off still gives its last page" with scenarios {
  with_tool(() => {
    expect run_command("-o a", input: line_film(two_boards).pgm() + line_film([4]).pgm()[..100])
      == refused(1, "frame 7: it's cut short", two_pages)
    expect run_command("-o b", input: concat([line_film([4]).pgm(), "P5 1 1 255 a"]))
      == refused(1, "frame 2: its size or format isn't the first frame's", one_page)
    expect run_command("x -o c") == refused(2, "\"x\": no such file or folder")
  })
}

test "a frame that's cut short doesn't count, even in its colors or if it's passed over"
    with scenarios {
  whole = line_film([4, 11]).y4m(" F1:1")
  video = whole[..whole.size - 1]
  options = each("in", "-") + " -o a --settle " + each("1s", "60s")
  with_tool(() => {
    write_file("in", video)
    expect run_command(options, input: video) == refused(1, "frame 2: it's cut short", one_page)
  })
}

test "a video file, a yellow pen and a recording that breaks off each give a page for each line"
    with scenarios {
  (pages, filmed) = (two_lines_pages(), two_lines_film())
  yellow = filmed.frames.flat_map(pixels => concat(["P6 96 64 255\n", in_yellow(pixels)]))
  broken = filmed.pgm() + film(96, 64, each_for(1, [words(19)])).pgm()[..3000]
  listed = CommandResult { stdout: listing_of(pages) }
  (options, input, expected) = each(
    ("lesson.y4m --out pages", List<u8>(), listed),
    ("--out pages", yellow, listed),
    ("--out pages", broken, refused(1, "frame 15: it's cut short", listed.stdout)),
  )

  with_tool(() => {
    write_file("lesson.y4m", two_lines_film(rate: 2).y4m(" F2:1 Ip C420jpeg"))
    expect run_command(options, input: input) == expected
    expect_files(96, 64, pages)
  })
}
