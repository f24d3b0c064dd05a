import system { FakeDisk, FakeStdin }
import ./rate { Rate }
import ./scenes { Patch, bitmap_of }

locked type Diary { lines: List<Text> = [] }

fn Diary.add(edit self, take line: Text) { @lines.push(line) }

fn Diary.all(self) -> List<Text> { @lines }

locked port Heard = Diary { add, all }

with Heard = Diary {}, Fs, Disk, FileInfo, FileControl = FakeDisk.new()

fn stroke(top: Int) -> Patch { Patch { left: 4, top, width: 24, height: 1 } }

// Each frame's stroke replaces the one before.
fn film(width: Size, height: Size, frames: Size) -> List<u8> {
  var bytes = List<u8>()
  for frame in 0..frames {
    var pixels = List.filled(width * height, u8(200))
    pixels.chunk(height - 2 - 3 * (frame % 4), width)[4..28].fill(50)
    bytes += concat(["P5 {width} {height} 255\n", pixels])
  }

  bytes
}

// Notes the news, and fails at the page for `last_frame`.
fn listen(has_threads: Bool, last_frame: Int = -1) {
  frames = Frames.open(none)
  (width, height) = (Int(frames.format.width), Int(frames.format.height))
  rate = Rate { frames: 1, seconds: 1 }
  source = Source {
    board: Outline.of_frame(frames.format.width, frames.format.height),
    frames,
    settings: Settings { rate, settling_time: 1s, substantial: 15, pen: 8 },
  }

  if has_threads {
    follow_on_threads<Int>(source, (edit _, take item) => note(item, width, height, last_frame))
  } else {
    follow_in_turn<Int>(source, (edit _, take item) => note(item, width, height, last_frame))
  }
}

fn note(item: News, width: Size, height: Size, last_frame: Int) {
  match item {
    :began => Heard.add("began")
    :page(page) | :last_page(page) => {
      if page.frame == last_frame { fail Failure.cannot_save("full") }
      expect page.writing
        == bitmap_of([stroke(height - 2 - 3 * ((page.frame - 1) % 4))], width, height)
      Heard.add("{page.frame}")
    }
    :damage(failure) => Heard.add(if failure is :bad_input(message) { message } else { "other" })
  }
}

test "pages and then damage come in order, however the stages take turns" {
  has_threads = each(false, true)
  with Stdin = FakeStdin.new(film(32, 16, 7) + film(32, 16, 1)[..99]) {
    simulate(only: [], () => listen(has_threads))
  }

  expect Heard.all().join(", ") == "began, 1, 2, 3, 4, 5, 6, 7, frame 8: it's cut short"
}

test "a frame may have more bands than there are lists for" {
  set_time_limit(120s)
  with Stdin = FakeStdin.new(film(1024, 1030, 1)) { listen(each(false, true)) }
  expect Heard.all().join(", ") == "began, 1"
}

test "a page that can't be saved stops every stage, even if the input stays open" {
  (has_threads, frames) = (each(false, true), each(3, 30))
  with Stdin = FakeStdin { input: film(32, 16, frames), stays_open: true } {
    simulate(only: [], () => {
      expect listen(has_threads, last_frame: 2) fails Failure.cannot_save(_)
    })
  }

  expect Heard.all().join(", ") == "began, 1"
}

// With a settling time of one second, these look at every frame, and at every 2nd, 3rd and 4th.
const rates: List<u32> = [3, 9, 17, 30]

type Lead = Int where 0 <= it <= 4

test "a stroke that lasts a settling time is kept at any rate, wherever the film ends" (
  before: Lead,
  after: Lead,
  is_cut_short: Bool,
  has_threads: Bool,
) {
  rate = Rate { frames: each(rates), seconds: 1 }
  blank = concat(["P5 32 16 255\n", List.filled(32 * 16, u8(200))])
  shown = List.filled(before, blank)
    + List.filled(rate.frames, film(32, 16, 1))
    + List.filled(after, blank)
  with Stdin = FakeStdin.new(shown.flatten() + blank[..if is_cut_short { 99 } else { 0 }]) {
    settings = Settings { rate, settling_time: 1s, substantial: 15, pen: 8 }
    source = Source { frames: Frames.open(none), board: Outline.of_frame(32, 16), settings }
    if has_threads {
      follow_on_threads<Int>(source, (edit _, take item) => note_writing(item))
    } else {
      follow_in_turn<Int>(source, (edit _, take item) => note_writing(item))
    }
  }

  ending = if is_cut_short { ", frame {shown.size + 1}: it's cut short" } else { "" }
  expect Heard.all().join(", ") == "began, the stroke{ending}"
}

fn note_writing(item: News) {
  match item {
    :page(page) | :last_page(page) => {
      Heard.add(
        if page.writing == bitmap_of([stroke(14)], 32, 16) { "the stroke" } else { "other" }
      )
    }
    else => note(item, 32, 16, last_frame: -1)
  }
}

test "timed pages come in order, even if far more are due between two looks than a queue holds" {
  set_time_limit(120s)
  has_threads = each(false, true)

  // Every 12th frame is looked at.
  rate = Rate { frames: 96, seconds: 1 }
  settings = Settings { rate, settling_time: 1s, substantial: 15, pen: 8, interval: 1ms }
  with Stdin = FakeStdin.new(List.filled(100, film(32, 16, 1)).flatten() + film(32, 16, 1)[..99]) {
    simulate(only: [], () => {
      source = Source { frames: Frames.open(none), board: Outline.of_frame(32, 16), settings }
      if has_threads {
        follow_on_threads<Int>(source, (edit _, take item) => note(item, 32, 16, last_frame: -1))
      } else {
        follow_in_turn<Int>(source, (edit _, take item) => note(item, 32, 16, last_frame: -1))
      }
    })
  }

  expect Heard.all().join(", ") == "began, 85, frame 101: it's cut short"
}
