// Compares the program with the plain version, frame by frame.
import random
import ./bitmap { Bitmap }
import ./conversions { mask_of, unpacked }
import ./extent { Extent }
import ./lesson { Lesson, Settings }
import ./notebook { Page }
import ./outline { Corner, Outline }
import ./plain/bitmap as plain_bitmap
import ./plain/extent as plain_extent
import ./plain/lesson as plain_lesson
import ./plain/notebook as plain_notebook
import ./rate { Rate }
import ./scenes { Clothes, Patch, Ruling, Scene, dashes, digits, teacher_at }
import ./strokes { Separator }

fn expect_same(fast: Bitmap, plain: plain_bitmap.Bitmap) { expect unpacked(fast) == plain }

fn expect_same_page(fast: Page?, plain: plain_notebook.Page?) {
  expect fast?.frame == plain?.frame
  if fast is some(a) and plain is some(b) {
    expect_same(a.writing, b.writing)
    expect_same(a.corrected, b.corrected)
  }
}

fn compare(width: Size, height: Size, settings: Settings, frames: [List<u8>]) {
  compare_within(Outline.of_frame(u16(width), u16(height)), settings, frames)
}

fn compare_within(outline: Outline, settings: Settings, frames: [List<u8>]) {
  extent = Extent.of(outline)
  plain_board = plain_extent.Extent.of(outline, extent.width, extent.height)
  Settings { rate, settling_time, substantial, pen, interval } = settings
  same_settings = plain_lesson.Settings { rate, settling_time, substantial, pen, interval }
  var fast = Lesson.new(extent, settings), separator = Separator.new(extent, pen)
  var plain = plain_lesson.Lesson.new(plain_board, same_settings)
  for frame, pixels in frames {
    picture = List.filled_by(pixels.size, i => pixels[i] | ~plain_board.pixels.items[i])
    layers = separator.add_rows(picture) else panic("it isn't a whole frame")
    dark = fast.cleaned(layers).dark
    page = if settings.looks_at(frame) { fast.look(frame, layers) } else { none }
    expect_same_page(page, plain.add_frame(pixels))
    timed = if settings.is_page_due(frame + 1) { fast.timed_page(frame + 1) } else { none }
    expect_same_page(timed, plain.timed_page())
    if not settings.looks_at(frame) { continue }
    (steady, plain_steady) = (fast.steady(dark), plain.steady())
    (sight, plain_sight) = (steady.sight, plain_steady.sight)
    expect steady.since == plain_steady.since
    expect_same(sight.marked, plain_sight.marked)
    expect_same(sight.bright, plain_sight.bright)
    expect_same(sight.bare, plain_sight.bare)
    expect sight.unsure == mask_of(plain_sight.unsure)
  }

  expect_same_page(fast.finish(frames.size), plain.finish())
}

test "the plain version agrees on a lesson with a correction and a wipe" {
  set_time_limit(120s)
  (lines, clothes) = (each(Ruling.plain, Ruling.squared).lines(), each(Clothes.all))
  frames = List.filled_by(30, i => {
    answer = digits(if i < 12 { "16" } else { "15" }, 20, 84)
    writing = if i < 22 { dashes(min(4 * i, 40)) + answer } else { dashes(i - 22, drop: 4) }
    teacher = teacher_at(37 * (i / 2) % 260 - 50, clothes)
    Scene { strokes: lines + writing, teacher, has_shadow: i > 15, noise_seed: i }.pixels()
  })

  rate = Rate { frames: 1, seconds: 1 }
  settings = Settings { rate, settling_time: 2s, substantial: 15, pen: scenes.pen }
  compare(scenes.width, scenes.height, settings, frames)
}

// Something that dims or brightens a part of the frame, for a while. It may leave a trace.
data Shape {
  patch: Patch,
  percent: Int,
  is_striped: Bool,
  first: Int,
  end: Int,
  speed: Int,
  percent_after: Int? = none,
}

fn any_shape(width: Size, height: Size, edit rng: random.Rng) -> Shape {
  is_figure = rng.below(5) == 0
  (across, down) = if is_figure {
    (20 + rng.below(width / 2 + 1), 20 + rng.below(height))
  } else if rng.below(2) == 0 {
    (1 + rng.below(90), 1 + rng.below(3))
  } else {
    (1 + rng.below(3), 1 + rng.below(40))
  }

  patch = Patch { left: rng.below(width), top: rng.below(height), width: across, height: down }
  first = rng.below(12) - 3
  Shape {
    patch,
    percent: if is_figure {
      [10, 65, 92, 108][rng.below(4)]
    } else {
      [35, 35, 74, 84][rng.below(4)]
    },
    is_striped: is_figure and rng.below(4) == 0,
    first,
    end: first + 1 + rng.below(12),
    speed: if rng.below(4) == 0 { rng.below(19) - 9 } else { 0 },
    percent_after: if is_figure or rng.below(2) == 0 { none } else { 84 + rng.below(10) },
  }
}

// It goes right across the frame or down it, and is there throughout.
fn any_seam(width: Size, height: Size, edit rng: random.Rng) -> Shape {
  thickness = 8 + rng.below(40)
  patch = if rng.below(3) == 0 {
    Patch { left: 0, top: rng.below(height), width, height: thickness }
  } else {
    Patch { left: rng.below(width), top: 0, width: thickness, height }
  }

  percent = [10, 50, 86, 115][rng.below(4)]
  Shape { patch, percent, is_striped: false, first: 0, end: 12, speed: 0 }
}

fn any_film(width: Size, height: Size, seams: Size, edit rng: random.Rng) -> List<List<u8>> {
  shapes = List.filled_by(seams, _ => any_seam(width, height, edit rng))
    + List.filled_by(rng.below(40), _ => any_shape(width, height, edit rng))
  (grain, shakes) = ([1, 7, 7, 17, 45][rng.below(5)], rng.below(4) == 0)
  List.filled_by(12, frame => {
    level = if rng.below(8) == 0 { 20 + rng.below(200) } else { 190 }
    shake = if shakes { rng.below(2) } else { 0 }
    var levels = List.filled(width * height, level)
    for shape in shapes {
      if frame < shape.first { continue }
      percent = if frame < shape.end { shape.percent } else { shape.percent_after else continue }
      left = shape.patch.left + shape.speed * (min(frame, shape.end - 1) - shape.first) + shake
      for y in shape.patch.top..min(shape.patch.top + shape.patch.height, height) {
        for x in max(left, 0)..min(left + shape.patch.width, width) {
          if shape.is_striped and (x - left) % 4 < 2 { continue }
          levels[y * width + x] = level * percent / 100
        }
      }
    }

    noise = List.filled_by(1009, _ => rng.below(grain))
    List.filled_by(levels.size, i => u8(min(levels[i] + noise[i % noise.size], 255)))
  })
}

// Some frames are wide enough to take more than one vector of cells, or just one.
table FrameShape | least_width: Int | widths: Int | heights: Int {
  tiny           | 1                | 20          | 20
  usual          | 60               | 140         | 130
  wide           | 500              | 30          | 70
  wider          | 1020             | 80          | 40
}

type SeamCount = Int where 0 <= it <= 3

type Pause = Int where 1 <= it < 12

test "the plain version agrees if a film stops until its shapes become fixtures" (
  pause: Pause,
  seams: SeamCount,
  seed: u32,
) {
  set_time_limit(120s)
  var rng = random.new(seed)
  (width, height) = (100 + rng.below(100), 80 + rng.below(80))
  film = any_film(width, height, seams, edit rng)
  rate = Rate { frames: 1, seconds: 1 }
  settings = Settings { rate, settling_time: 1s, substantial: 15, pen: scenes.pen }
  compare(width, height, settings, film[..pause] + List.filled(22, film[pause]) + film[pause..])
}

test "the plain version agrees on any film, of any size and with any settings" (
  shape: FrameShape,
  seams: SeamCount,
  seed: u32,
) {
  set_time_limit(120s)
  var rng = random.new(seed)
  width = shape.least_width + rng.below(shape.widths)
  height = 1 + rng.below(shape.heights)
  settings = Settings {
    rate: Rate { frames: [u32(1), 1, 2, 2, 3, 5, 8, 9][rng.below(8)], seconds: 1 },
    settling_time: 1s,
    substantial: 1 + rng.below(60),
    pen: 1 + rng.below(if rng.below(4) == 0 { 150 } else { 24 }),
  }

  compare(width, height, settings, any_film(width, height, seams, edit rng))
}

test "the plain version agrees on a board at any slant" (
  pause: Pause,
  seams: SeamCount,
  seed: u32,
) {
  set_time_limit(120s)
  var rng = random.new(seed)

  // Each corner is on its own side of the frame.
  (width, height) = (u16(100 + rng.below(100)), u16(80 + rng.below(80)))
  outline = Outline.of([
    Corner { x: u16(1 + rng.below(width / 2)), y: 0 },
    Corner { x: width, y: u16(1 + rng.below(height / 2)) },
    Corner { x: u16(width - 1 - rng.below(width / 2)), y: height },
    Corner { x: 0, y: u16(height - 1 - rng.below(height / 2)) },
  ])

  film = any_film(width, height, seams, edit rng)
  rate = Rate { frames: 1, seconds: 1 }
  settings = Settings { rate, settling_time: 1s, substantial: 15, pen: 1 + rng.below(16) }
  compare_within(outline, settings, film[..pause] + List.filled(22, film[pause]) + film[pause..])
}

test "the plain version agrees on timed pages" (seams: SeamCount, seed: u32) {
  set_time_limit(120s)
  var rng = random.new(seed)
  (width, height) = (60 + rng.below(100), 40 + rng.below(60))
  settings = Settings {
    rate: Rate { frames: [u32(1), 3, 4, 6, 18][rng.below(5)], seconds: 2 },
    settling_time: 1s,
    substantial: 1 + rng.below(60),
    pen: scenes.pen,
    interval: Duration.from_ms(100 + 100 * rng.below(40)),
  }

  compare(width, height, settings, any_film(width, height, seams, edit rng))
}
