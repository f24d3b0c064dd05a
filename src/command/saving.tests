// Saving pages in a folder that's in use or full.
import server/scenarios {
  check_concurrent, read_file_bytes, run_command, set_disk_fault, write_file,
}
import ../main { with_tool }
import ./films { each_for, expect_files, film, refused }
import ./samples { line_film, two_boards, two_lines_film, two_lines_pages, words }

test "another lesson's pages are left alone" with scenarios {
  with_tool(() => {
    write_file("a/page-001-00.00.01.png", "earlier")
    expect run_command("-o a", input: line_film([4]).pgm())
      == refused(3, "the folder already has pages, so choose another")
    expect read_file_bytes("a/page-001-00.00.01.png") == "earlier".bytes
  })
}

test "a full disk is reported, and no page is listed" with scenarios {
  with_tool(() => {
    write_file("a/readme", "")
    set_disk_fault(:full)
    ran = run_command("-o a", input: line_film(two_boards).pgm())
    expect (ran.exit_code, ran.stdout) == (3, "")
  })
}

test "two runs at once don't mix their pages" with scenarios {
  with_tool(() => {
    write_file("long", line_film(two_boards).pgm())
    write_file("short", line_film([4]).pgm())
    check_concurrent("long -o a", "short -o a", busy: ["busy"])
  })
}

test "a second run into a folder leaves the first one's pages alone" with scenarios {
  with_tool(() => {
    expect run_command("--out pages", input: two_lines_film().pgm()).exit_code == 0
    expect run_command("--out pages", input: film(96, 64, each_for(4, [words(19)])).pgm())
      == refused(3, "the folder already has pages, so choose another")
    expect_files(96, 64, two_lines_pages())
  })
}
