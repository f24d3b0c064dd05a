// board-notes [FILE] --out FOLDER
import cli
import io
import system
import ./folder { Folder, HasPages }
import ./frames { Frames, Problem }
import ./lesson { Lesson, Settings }
import ./notebook { Percent }
import ./rate { Rate, Span }
import ./strokes { Layers, Pen, Separator, usual_pen }

// Nothing is overwritten or removed, since `save_new` only takes a name that's free.
claim never uses files except [files.read, io.make_folders, io.lock, io.save_new]

// Turns frames of a filmed whiteboard into a few clean pages, without the teacher.
data Options {
  file: cli.FileOrDash?,  // a Y4M video, or binary PGM or PPM frames (default: standard input)
  out: cli.File,          // the folder for the pages
  fps: Rate?,             // frames in each second (default: the video's own, or else 1)
  settle: Span = 3s,      // how long a stroke has to stay in view
  erasure: Percent = 15,  // how much of the writing has to go for a page to be saved
  pen: Pen?,              // the widest stroke (default: a 48th of the shorter side, at least 8)
}

Options is cli.Cli {
  file as "FILE",
  out as "-o --out FOLDER",
  fps as "--fps RATE",
  settle as "--settle TIME",
  erasure as "--erasure PERCENT",
  pen as "--pen PIXELS"
}

type Failure = bad_input(Text) | cannot_read(Text) | cannot_save(Text)

// `frame` counts from 1.
fn reading<T>(frame: Int, read: fn() -> T fails Problem | io.Error) -> T fails Failure {
  read() catch e {
    match e {
      Problem(problem) => fail Failure.bad_input("frame {frame}: {problem.message}")
      io.Error(reason) => fail Failure.cannot_read("{reason}")
    }
  }
}

fn saving<T>(save: fn() -> T fails HasPages | io.Error) -> T fails Failure {
  save() catch e {
    match e {
      HasPages(_) => fail Failure.cannot_save("the folder already has pages, so choose another")
      io.Error(reason) => fail Failure.cannot_save("{reason}")
    }
  }
}

fn read_layers(edit frames: Frames, edit separator: Separator) -> Layers {
  var band = List<u8>()
  loop {
    frames.read_band(edit band)
    layers = frames.format.with_pixels(band, pixels => separator.add_rows(pixels)) else continue
    frames.finish_frame()
    return layers
  }
}

fn run(options: Options) {
  var frames = reading(1, () => Frames.open(options.file?.path()))
  (width, height) = (frames.format.width, frames.format.height)
  rate = options.fps else frames.format.rate else Rate { frames: 1, seconds: 1 }
  pen = options.pen else usual_pen(width, height)
  settings = Settings { rate, settling_time: options.settle, substantial: options.erasure, pen }

  // Nothing large is allocated, and no folder is made, until there's a whole frame.
  var separator = Separator.new(width, height, pen)
  var look: Layers? = reading(1, () => read_layers(edit frames, edit separator))
  var folder = saving(() => Folder.claim_empty(options.out.path()))

  // If the recording breaks off, the board as it stood then is still saved.
  var lesson = Lesson.new(width, height, settings)
  var damage: Failure? = none
  var has_frame = true
  var count = 0
  while has_frame {
    if look.take() is some(layers) and lesson.look(count, layers) is some(page) {
      saving(() => folder.add(page, width, rate))
    }

    count += 1
    has_frame = reading(count + 1, () => {
      if not frames.advance() { return false }
      if settings.looks_at(count) {
        look = read_layers(edit frames, edit separator)
      } else {
        frames.finish_frame()
      }

      true
    }) catch failure {
      damage = failure
      false
    }
  }

  if lesson.finish(count) is some(page) {
    saving(() => folder.add(page, width, rate))
    if page.is_blank() { Log.line("board-notes: no writing was found") }
  }

  if damage is some(failure) { fail failure }
}

fn report_error(exit_code: u8, message: Str) -> u8 {
  io.report(exit_code, "board-notes: {system.unquoted_line(message)}")
}

fn main() -> u8 {
  options = cli.read<Options>("board-notes") catch e { return cli.report(e) }
  run(options) catch failure {
    return match failure {
      :bad_input(message) => report_error(1, message)
      :cannot_read(message) => report_error(2, message)
      :cannot_save(message) => report_error(3, message)
    }
  }

  0
}
