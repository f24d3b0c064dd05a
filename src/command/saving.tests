// Saving pages in a folder that's in use or full.
import server/scenarios {
  check_concurrent, read_file_bytes, run_command, set_disk_fault, write_file,
}
import ../main { with_tool }
import ./films { refused }
import ./samples { line_film, two_boards }

test "another lesson's pages are left alone" with scenarios {
  with_tool(() => {
    write_file("a/page-001-00.00.01.png", "earlier")
    expect run_command("-o a", input: line_film([4]).pgm())
      == refused(3, "the folder already has pages, so choose another")
    expect read_file_bytes("a/page-001-00.00.01.png") == "earlier".bytes
  })
}

test "a full disk is reported, and no page is listed" with scenarios {
  with_tool(() => {
    write_file("a/readme", "")
    set_disk_fault(:full)
    ran = run_command("-o a", input: line_film(two_boards).pgm())
    expect (ran.exit_code, ran.stdout) == (3, "")
  })
}

test "two runs at once don't mix their pages" with scenarios {
  with_tool(() => {
    write_file("long", line_film(two_boards).pgm())
    write_file("short", line_film([4]).pgm())
    check_concurrent("long -o a", "short -o a", busy: ["busy"])
  })
}
