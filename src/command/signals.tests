// Ending a recording with Ctrl-C or SIGTERM.
import tasks
import unix { SignalKind }
import server/scenarios { CommandResult, run_command, start_command }
import ../main { with_tool }
import ./films { expect_same_pages }
import ./samples { line_film, two_boards, two_pages }

// Sends the signal once the input has been read, and keeps the pipe open.
fn stopped(options: Str, input: [u8], signal: SignalKind) -> CommandResult {
  tool = start_command(options)
  tool.type_bytes(input)
  _ = tasks.sleep(1s)
  tool.signal(signal)
  exit_code = tool.wait_for_exit(1s) else panic("it waited for more input")
  CommandResult { exit_code, stdout: tool.stdout(), stderr: tool.stderr() }
}

test "Ctrl-C saves the last board" with scenarios {
  with_tool(() => {
    expect stopped("-o a", line_film(two_boards).pgm(), :int)
      == CommandResult { exit_code: 130, stdout: two_pages }
  })
}

type Row = Int where 0 <= it <= 16
type Rows = List<Row> where it.size <= 6

test "a signal at any byte gives the pages of an input that ends at the last whole frame" (
  rows: Rows,
  spare_bytes: u16,
  is_video: Bool,
  skips_frames: Bool,
) with scenarios {
  signal = each(SignalKind.int, SignalKind.term)
  complete = rows.flat_map(row => List.filled(3, row))
  [before, input] = [complete, complete + [4]].map(shown => {
    if is_video { line_film(shown).y4m() } else { line_film(shown).pgm() }
  }) else panic("there are two")

  whole = if rows.is_empty() { 0 } else { before.size }
  sent = input[..whole + spare_bytes % (input.size - whole)]
  options = if skips_frames { "--fps 3" } else { "--fps 1" }
  with_tool(() => {
    ended = if whole == 0 {
      CommandResult {}
    } else {
      run_command("-o a {options}", input: input[..whole])
    }

    expect stopped("-o b {options}", sent, signal)
      == CommandResult { ..ended, exit_code: signal.exit_code() }
    expect_same_pages(ended.stdout, "a", "b")
  })
}
