// board-notes [FILE] --out FOLDER
import cli
import io
import sockets
import system
import tasks
import ./folder { Folder, HasPages }
import ./frames { Frames }
import ./lesson { Settings }
import ./notebook { Percent }
import ./pipeline { Failure, reading }
import ./rate { Rate, Span }
import ./strokes { Pen, usual_pen }

// Nothing is overwritten or removed, since `save_new` only takes a name that's free.
claim never uses files except [files.read, io.make_folders, io.lock, io.save_new]

// Turns frames of a filmed whiteboard into a few clean pages, without the teacher.
data Options {
  file: cli.FileOrDash?,  // a Y4M video, or binary PGM or PPM frames (default: standard input)
  out: cli.File,          // the folder for the pages
  fps: Rate?,             // frames in each second (default: the video's own, or else 1)
  settle: Span = 3s,      // how long a stroke has to stay in view
  erasure: Percent = 15,  // how much of the writing has to go for a page to be saved
  pen: Pen?,              // the widest stroke (default: a 48th of the shorter side, at least 8)
}

Options is cli.Cli {
  file as "FILE",
  out as "-o --out FOLDER",
  fps as "--fps RATE",
  settle as "--settle TIME",
  erasure as "--erasure PERCENT",
  pen as "--pen PIXELS"
}

fn saving<T>(save: fn() -> T fails HasPages | io.Error) -> T fails Failure {
  save() catch e {
    match e {
      HasPages(_) => fail Failure.cannot_save("the folder already has pages, so choose another")
      io.Error(reason) => fail Failure.cannot_save("{reason}")
    }
  }
}

fn run(options: Options) {
  frames = reading(1, () => Frames.open(options.file?.path()))
  (width, height) = (frames.format.width, frames.format.height)
  rate = options.fps else frames.format.rate else Rate { frames: 1, seconds: 1 }
  pen = options.pen else usual_pen(width, height)
  settings = Settings { rate, settling_time: options.settle, substantial: options.erasure, pen }
  out = options.out.path()
  pipeline.follow<Folder>(frames, settings, (edit folder, take news) => {
    match news {
      :began => folder = saving(() => Folder.claim_empty(out))
      :page(page) | :last_page(page) => {
        edit claimed = folder else panic("a recording begins before its first page")
        saving(() => claimed.add(page, width, rate))
        if news is :last_page(_) and page.is_blank() {
          Log.line("board-notes: no writing was found")
        }
      }
      :damage(failure) => fail failure
    }
  })
}

fn report_error(exit_code: u8, message: Str) -> u8 {
  io.report(exit_code, "board-notes: {system.unquoted_line(message)}")
}

fn run_and_report(options: Options) -> u8 {
  run(options) catch failure {
    return match failure {
      // A signal breaks the recording off, and may also have stopped the program that wrote it.
      :bad_input(_) | :cannot_read(_) if tasks.is_canceled() => 0
      :bad_input(message) => report_error(1, message)
      :cannot_read(message) => report_error(2, message)
      :cannot_save(message) => report_error(3, message)
    }
  }

  0
}

fn main() -> u8 {
  options = cli.read<Options>("board-notes") catch e { return cli.report(e) }
  (exit_code, received) =
    sockets.until_signal([:int, :term], forever, () => run_and_report(options))
  if received is some(signal) { Signals.exit_with_signal(signal) }
  exit_code
}
