// Draws small frames of a board, for the tests of other modules.
import random
import ./bitmap { Bitmap }
import ./conversions { packed }
import ./extent { Extent }
import ./lesson { Lesson, Settings }
import ./notebook { Page, Percent }
import ./plain/bitmap as plain
import ./rate { Rate, Span }
import ./strokes { Layers, Pen, Separator }

pub const width = 192
pub const height = 96
pub const pen = 8

pub data Patch { left: Int, top: Int, width: Int, height: Int }

pub fn Patch.has(self, x: Int, y: Int) -> Bool {
  @left <= x < @left + @width and @top <= y < @top + @height
}

// Passes the column and the position of each of its pixels that's in a frame of that size.
pub fn Patch.each_pixel(self, across: Size, down: Size, visit: fn(Int, Int)) {
  for y in max(@top, 0)..min(@top + @height, down) {
    for x in max(@left, 0)..min(@left + @width, across) { visit(x, y * across + x) }
  }
}

pub fn between(left: Int, top: Int, right: Int, bottom: Int) -> Patch {
  Patch { left, top, width: right - left, height: bottom - top }
}

// The board has six places for a stroke, in three columns.
pub type Place = Int where 0 <= it < 6

// Each stroke has 72 pixels.
pub fn stroke_at(place: Place) -> Patch {
  Patch { left: 19 + 64 * (place / 2), top: 26 + 40 * (place % 2), width: 24, height: 3 }
}

// A dash has 20 pixels, where a letter's worth is 8. There's room for 40, which touch no ruling.
pub fn dashes(count: Size, drop: Int = 0) -> List<Patch> {
  List.filled_by(count, i => {
    Patch { left: 19 + 16 * (i % 10), top: 19 + 16 * (i / 10) + drop, width: 10, height: 2 }
  })
}

// Each digit is seven rows of five pixels.
const font: List<Text> = [
  ".###. #...# #...# #...# #...# #...# .###.",
  "..#.. .##.. ..#.. ..#.. ..#.. ..#.. .###.",
  ".###. #...# ....# ...#. ..#.. .#... #####",
  "####. ....# ....# .###. ....# ....# ####.",
  "...#. ..##. .#.#. #..#. ##### ...#. ...#.",
  "##### #.... ####. ....# ....# #...# .###.",
  "..##. .#... #.... ####. #...# #...# .###.",
  "##### ....# ...#. ..#.. .#... .#... .#...",
  ".###. #...# #...# .###. #...# #...# .###.",
  ".###. #...# #...# .#### ....# ...#. .##..",
]

pub fn dot(left: Int, top: Int) -> Patch { Patch { left, top, width: 1, height: 1 } }

// Digits and spaces, 7 pixels apart, in strokes that are one pixel wide.
pub fn digits(text: Str, left: Int, top: Int) -> List<Patch> {
  var dots = List<Patch>()
  for i, symbol in text.bytes {
    digit = symbol.to_digit(10) else continue
    for at, mark in font[digit].bytes {
      if mark == '#' { dots.push(dot(left + 7 * i + at % 6, top + at / 6)) }
    }
  }

  dots
}

pub fn shifted(patches: [Patch], across: Int, down: Int) -> List<Patch> {
  patches.map(patch => Patch { ..patch, left: patch.left + across, top: patch.top + down })
}

// How far a shake moves the picture, across or down.
pub type Nudge = Int where -1 <= it <= 1

// How far into a cell something starts.
pub type Inset = Int where 0 <= it < 8

// Lines across the whole board, and down it.
pub fn squares(side: Int, first: Int = 0, thickness: Int = 1) -> List<Patch> {
  var lines = List<Patch>()
  for top in first..height - thickness by side {
    lines.push(Patch { left: 0, top, width, height: thickness })
  }

  for left in first..width - thickness by side {
    lines.push(Patch { left, top: 0, width: thickness, height })
  }

  lines
}

// What can be on a board before the lesson starts.
pub type Ruling = plain | squared | boldly_squared | lined | framed

pub fn Ruling.lines(self) -> List<Patch> {
  match self {
    :plain => []
    :squared => squares(16)
    :boldly_squared => squares(32, first: 14, thickness: 2)
    :lined => squares(16).filter(line => line.width == width)
    :framed => [
      Patch { left: 1, top: 1, width: width - 2, height: 3 },
      Patch { left: 1, top: height - 4, width: width - 2, height: 3 },
      Patch { left: 1, top: 1, width: 3, height: height - 2 },
      Patch { left: width - 4, top: 1, width: 3, height: height - 2 },
    ]
  }
}

pub fn bitmap_of(patches: [Patch], across: Size = width, down: Size = height) -> Bitmap {
  var marks = plain.Bitmap.empty(across, down)
  for patch in patches {
    for y in patch.top..patch.top + patch.height {
      for x in patch.left..patch.left + patch.width { marks.add(x, y) }
    }
  }

  packed(marks)
}

// Each has the brightness of its cloth and of its stripes, as a percentage of the board's.
pub table Clothes | cloth: Int | stripes: Int {
  black           | 10         | 10
  gray            | 65         | 65
  pale            | 92         | 92
  white           | 108        | 108
  checked         | 50         | 20
  sailor          | 100        | 25
}

// Stripes on cloth as bright as the board are writing, if they keep still.
pub type Shirt = Clothes where it is not :sailor

pub data Teacher { body: Patch, clothes: Clothes, has_button: Bool = false }

pub fn standing(left: Int, top: Int, clothes: Clothes, girth: Int = 60) -> Teacher {
  Teacher { body: between(left, top, left + girth, height), clothes }
}

// A teacher who is as tall as the frame, and covers a column of strokes if `left` is 64 times it.
pub fn teacher_at(left: Int, clothes: Clothes) -> Teacher { standing(left, 0, clothes) }

// A patch of one brightness, which is a percentage of the board's.
pub data Paint { patch: Patch, percent: Int }

// A darkness is a percentage of the board's brightness.
pub fn drawn(strokes: [Patch], darkness: Int) -> List<Paint> {
  if darkness == 0 {
    []
  } else {
    strokes.map(patch => Paint { patch, percent: 100 - darkness })
  }
}

// Each stroke has an edge of one pixel all round, whose darkness is `edge`.
pub fn blurred(strokes: [Patch], darkness: Int, edge: Int) -> List<Paint> {
  wider = strokes.map(mark => {
    between(mark.left - 1, mark.top - 1, mark.left + mark.width + 1, mark.top + mark.height + 1)
  })

  drawn(wider, edge) + drawn(strokes, darkness)
}

pub type Boldness = Int where 35 <= it <= 60
pub type EdgeDarkness = Int where 12 <= it <= 15

// A shirt with this percentage of the board's brightness has no outline.
pub type Blending = Int where 98 <= it <= 102

// A dark head over a shirt that's 40 pixels wide.
pub fn head_and_shirt(left: Int, top: Int, percent: Int) -> List<Paint> {
  [
    Paint { patch: between(left + 8, top, left + 32, top + 20), percent: 30 },
    Paint { patch: between(left, top + 20, left + 40, height), percent },
  ]
}

pub data Scene {
  // Seams, shade, and any marks that aren't as dark as the strokes.
  background: List<Paint> = [],
  strokes: List<Patch> = [],
  in_front: List<Paint> = [],
  teacher: Teacher? = none,
  exposure: Int = 100,       // A percentage.
  has_shadow: Bool = false,  // It dims the right half by 16%, and its edge is 24 pixels wide.
  grain: Size = 1,
  noise_seed: Int = 0,
}

pub fn Scene.shows(self, stroke: Patch) -> Bool {
  @strokes.has(stroke)
    and not (@teacher is some(teacher) and teacher.body.has(stroke.left, stroke.top))
}

// The board is lit from the right, and the camera adds noise of up to 3 levels, `grain` times
// over.
pub fn Scene.pixels(self) -> List<u8> {
  var percents = List.filled(width * height, 100)
  for behind in @background { paint(edit percents, behind.patch, _ => behind.percent) }
  for stroke in @strokes { paint(edit percents, stroke, _ => 35) }
  for thing in @in_front { paint(edit percents, thing.patch, _ => thing.percent) }
  if @teacher is some(teacher) {
    paint(edit percents, teacher.body, x => {
      if (x - teacher.body.left) % 8 < 4 { teacher.clothes.cloth } else { teacher.clothes.stripes }
    })

    button = Patch { left: teacher.body.left + 28, top: 44, width: 5, height: 5 }
    if teacher.has_button { paint(edit percents, button, _ => 5) }
  }

  var rng = random.new(@noise_seed)
  noise = List.filled_by(1009, _ => List.filled_by(@grain, _ => rng.below(7) - 3).sum())
  List.filled_by(width * height, i => {
    shade = if @has_shadow { (i % width - 84).clamp(0, 24) * 2 / 3 } else { 0 }
    level = (180 + i % width / 8) * percents[i] * @exposure * (100 - shade) / 1_000_000
    u8((level + noise[i % noise.size]).clamp(0, 255))
  })
}

fn paint(edit percents: [Int], patch: Patch, percent_at: fn(Int) -> Int) {
  patch.each_pixel(width, height, (x, at) => { percents[at] = percent_at(x) })
}

pub fn separate(pixels: [u8], across: Size, down: Size, widest: Pen) -> Layers {
  var separator = Separator.new(Extent.whole(across, down), widest)
  separator.add_rows(pixels) else panic("it isn't a whole frame")
}

pub fn lasting(frames: Size, scene: Scene) -> List<Scene> { List.filled(frames, scene) }

// A page with no gray.
pub fn page_showing(frame: Size, strokes: [Patch]) -> Page {
  Page { frame, writing: bitmap_of(strokes), corrected: bitmap_of([]) }
}

// Unless another rate or time is given, the settling time is three frames.
pub fn pages_of(
  shown: [Scene],
  frames_per_second: u32 = 1,
  substantial: Percent = 15,
  settling_time: Span = 3s,
  interval: Span? = none,
) -> List<Page> {
  rate = Rate { frames: frames_per_second, seconds: 1 }
  settings = Settings { rate, settling_time, substantial, pen: pen, interval }
  var lesson = Lesson.new(Extent.whole(width, height), settings), pages = List<Page>()
  for frame, scene in shown {
    if settings.looks_at(frame) {
      pixels = Scene { ..scene, noise_seed: frame }.pixels()
      layers = separate(pixels, width, height, pen)
      if lesson.look(frame, layers) is some(page) { pages.push(page) }
    }

    if settings.is_page_due(frame + 1) and lesson.timed_page(frame + 1) is some(page) {
      pages.push(page)
    }
  }

  if lesson.finish(shown.size) is some(page) { pages.push(page) }
  pages
}
