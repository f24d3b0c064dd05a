// board-notes [FILE] [--board CORNERS] (--out FOLDER | --preview FILE)
import cli
import io
import sockets
import system
import tasks
import ./cutting { upright }
import ./folder { Folder, HasPages }
import ./frames { Frames }
import ./lesson { Settings }
import ./notebook { Page, Percent }
import ./outline { Choice, Outline }
import ./perspective { Perspective }
import ./pipeline { Failure, reading }
import ./preview { preview_of }
import ./rate { Rate, Span }
import ./strokes { Pen, usual_pen }

// Nothing is overwritten or removed, since `save_new` only takes a name that's free.
claim never uses files except [files.read, io.make_folders, io.lock, io.save_new]

// Turns frames of a filmed whiteboard into a few clean pages, without the teacher.
data Options {
  file: cli.FileOrDash?,  // a Y4M video, or binary PGM or PPM frames (default: standard input)
  out: cli.File?,         // the folder for the pages
  preview: cli.File?,     // or a PNG file for the first frame, with what's off the board dimmed
  board: Text?,           // LEFT,TOP,RIGHT,BOTTOM, or four X,Y from the board's top left clockwise
  fps: Rate?,             // frames in each second (default: the video's own, or else 1)
  settle: Span = 3s,      // how long a stroke has to stay in view
  interval: Span?,        // also save the board this often, such as 5m, if it has new writing
  erasure: Percent = 15,  // how much of the writing has to go for a page to be saved
  pen: Pen?,              // the widest stroke (default: a 48th of the shorter side, at least 8)
} where (out is none) != (preview is none), "give either --out or --preview"

Options is cli.Cli {
  file as "FILE",
  out as "-o --out FOLDER",
  preview as "--preview FILE",
  board as "--board CORNERS",
  fps as "--fps RATE",
  settle as "--settle TIME",
  interval as "--every TIME",
  erasure as "--erasure PERCENT",
  pen as "--pen PIXELS"
}

fn saving<T>(save: fn() -> T fails HasPages | io.Error) -> T fails Failure {
  save() catch e {
    match e {
      HasPages(_) => fail Failure.cannot_save("the folder already has pages, so choose another")
      io.Error(reason) => fail Failure.cannot_save("{reason}")
    }
  }
}

// Reads the recording's header, unless the corners are wrong for any frame.
fn open(options: Options) -> (Frames, Outline) {
  choice = if options.board is some(text) {
    Choice.read(text) catch flaw { fail Failure.bad_board(flaw.message) }
  } else {
    Choice.whole_frame
  }

  frames = reading(1, () => Frames.open(options.file?.path()))
  (width, height) = (frames.format.width, frames.format.height)
  board = choice.in_frame(width, height)
    else fail Failure.bad_board("a corner is outside the frame, which is {width}x{height}")
  (frames, board)
}

// `board` is where that is in the lesson's pictures.
fn straightened(page: Page, board: Outline) -> Page {
  (width, height) = board.reach()
  if board == Outline.of_frame(width, height) { return page }
  perspective = Perspective.of(board)
  writing = perspective.straightened(page.writing)
  Page { ..page, writing, corrected: perspective.straightened(page.corrected).without(writing) }
}

fn run(options: Options) {
  (frames, board) = open(options)
  if options.out is some(out) {
    save_pages(frames, board, options, out.path())
  } else if options.preview is some(file) {
    save_preview(frames, board, file.path())
  }
}

fn save_preview(take frames: Frames, board: Outline, path: Path) {
  picture = reading(1, () => preview_of(edit frames, board))
  saving(() => io.save_new(path, picture))
  Console.print("{board.page_width()}x{board.page_height()}")
}

fn save_pages(take frames: Frames, board: Outline, options: Options, out: Path) {
  (width, height) = (u16(board.page_width()), u16(board.page_height()))
  rate = options.fps else frames.format.rate else Rate { frames: 1, seconds: 1 }
  pen = options.pen else usual_pen(width, height)
  settings = Settings {
    rate,
    settling_time: options.settle,
    substantial: options.erasure,
    pen,
    interval: options.interval,
  }

  pipeline.follow<Folder>(frames, board, settings, (edit folder, take news) => {
    match news {
      :began => folder = saving(() => Folder.claim_empty(out))
      :page(page) | :last_page(page) => {
        edit claimed = folder else panic("a recording begins before its first page")
        saving(() => claimed.add(straightened(page, upright(board)), width, rate))
        if news is :last_page(_) and page.is_blank() {
          Log.line("board-notes: no writing was found")
        }
      }
      :damage(failure) => fail failure
    }
  })
}

fn report_error(exit_code: u8, message: Str) -> u8 {
  io.report(exit_code, "board-notes: {system.unquoted_line(message)}")
}

fn run_and_report(options: Options) -> u8 {
  run(options) catch failure {
    return match failure {
      // A signal breaks the recording off, and may also have stopped the program that wrote it.
      :bad_input(_) | :cannot_read(_) if tasks.is_canceled() => 0
      :bad_input(message) => report_error(1, message)
      :bad_board(message) => report_error(2, "--board: {message}")
      :cannot_read(message) => report_error(2, message)
      :cannot_save(message) => report_error(3, message)
    }
  }

  0
}

fn main() -> u8 {
  options = cli.read<Options>("board-notes") catch e { return cli.report(e) }
  (exit_code, received) =
    sockets.until_signal([:int, :term], forever, () => run_and_report(options))
  if received is some(signal) { Signals.exit_with_signal(signal) }
  exit_code
}
