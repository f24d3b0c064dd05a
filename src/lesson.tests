// The rules in NOTES.md, tried on whole lessons.
import random
import ./scenes {
  Clothes, Nudge, Patch, Place, Ruling, Scene, Shirt, Teacher, bitmap_of, dashes, digits, lasting,
  page_showing, pages_of, shifted, squares, standing, stroke_at, teacher_at,
}

pub fn board(places: [Place]) -> Scene { Scene { strokes: places.map(place => stroke_at(place)) } }

pub fn page(frame: Size, places: [Place]) -> Page { page_showing(frame, board(places).strokes) }

test "an unchanging board gives one page, however short the recording" {
  frames = each(1, 2, 3, 9)
  expect pages_of(lasting(frames, board([0, 3]))) == [page(frames, [0, 3])]
  expect pages_of(lasting(frames, board([]))) == [page(frames, [])]
}

test "a teacher who stands in front of the writing for a long time hasn't erased it" {
  covered = Scene { ..board([0, 2, 3]), teacher: teacher_at(64, each(Clothes.all)) }
  expect pages_of(lasting(3, board([0, 2, 3])) + lasting(20, covered)) == [page(23, [0, 2, 3])]
}

test "a pale shirt whose outline runs beside a ruled line hasn't erased the ruling" {
  ruled = Scene { strokes: squares(16) }
  teacher = Teacher { body: Patch { left: 66, top: 20, width: 60, height: 76 }, clothes: :pale }
  shown = lasting(3, ruled) + lasting(3, Scene { ..ruled, teacher }) + lasting(3, ruled)
  expect pages_of(shown) == [page_showing(9, ruled.strokes)]
}

test "the soft edge of a shadow that stays doesn't keep what's wiped from it" {
  lines = Ruling.lined.lines()
  (first, second) = (lines + dashes(40), lines + dashes(40, drop: 4))
  shown = lasting(66, Scene { strokes: first, has_shadow: true })
    + lasting(3, Scene { strokes: second, has_shadow: true })
  expect pages_of(shown) == [page_showing(66, first), page_showing(69, second)]
}

test "a striped shirt hasn't erased the line behind its last pale stripe" {
  ruled = Scene { strokes: Ruling.boldly_squared.lines() }
  covered = Scene { ..ruled, teacher: standing(each(12..15), 11, :sailor) }
  shown = lasting(3, ruled) + lasting(3, covered) + lasting(each(0, 3), ruled)
  expect pages_of(shown, substantial: 1) == [page_showing(shown.size, ruled.strokes)]
}

test "what's wiped beside stripes that stay for 20 settling times is seen to go" {
  set_time_limit(120s)
  (line, poster) = (Patch { left: 52, top: 30, width: 2, height: 30 }, teacher_at(64, :sailor))
  shown = lasting(3, Scene { strokes: dashes(1) + [line] })
    + lasting(1, Scene { strokes: dashes(1) + [line], teacher: poster })
    + lasting(65, Scene { strokes: dashes(1), teacher: poster })
  expect pages_of(shown) == [page_showing(64, dashes(1) + [line])]
}

test "a teacher who is there from the first frame is on no page" {
  covered = Scene { ..board([0, 2]), teacher: teacher_at(64, each(Clothes.all)) }
  expect pages_of(lasting(5, covered) + lasting(3, board([0, 2]))) == [page(8, [0, 2])]
}

test "a teacher who walks across is on no page" {
  clothes = each(Clothes.all)
  walk =
    List.filled_by(20, i => Scene { ..board([0, 3]), teacher: teacher_at(13 * i - 50, clothes) })
  expect pages_of(walk) == [page(20, [0, 3])]
}

test "a board that's replaced behind the teacher's back isn't mixed with the next" {
  covered = Scene { teacher: teacher_at(64, :gray) }
  shown = lasting(3, board([2])) + lasting(4, covered) + lasting(3, board([3]))
  expect pages_of(shown) == [page(7, [2]), page(10, [3])]
}

test "the lights going off and on make no page" {
  lit = lasting(4, board([1, 4]))
  shown = lit + lasting(4, Scene { ..board([1, 4]), exposure: each(0, 10, 50) }) + lit
  expect pages_of(shown) == [page(12, [1, 4])]
}

test "a mark that doesn't last for the settling time is on no page" {
  shown = lasting(3, board([0])) + lasting(2, board([0, 4])) + lasting(3, board([0]))
  expect pages_of(shown) == [page(8, [0])]
}

test "a stroke that lasts for just the settling time is kept, even if frames are passed over" {
  before = lasting(each(0..3), board([]))
  shown = before + lasting(21, board([4])) + lasting(24, board([]))
  expect pages_of(shown, frames_per_second: 7).map(kept => kept.writing) == [page(0, [4]).writing]
}

type Column = Int where 0 <= it < 3
type Exposure = Int where 70 <= it <= 110
type Frames = Int where 1 <= it <= 4

// What changes between two stretches of a lesson.
type Change = flip(Place) | wipe_all | stand(Column, Clothes) | leave | expose(Exposure)
pub type Script = List<(Change, Frames)> where it.size <= 10

pub fn acted_out(script: Script) -> List<Scene> {
  var shown = lasting(3, board([0, 3, 4])), scene = board([0, 3, 4])
  for (change, frames) in script {
    match change {
      :flip(place) => match scene.strokes.find(stroke_at(place)) {
        some(at) => _ = scene.strokes.remove(at)
        none => scene.strokes.push(stroke_at(place))
      }
      :wipe_all => scene.strokes.clear()
      :stand(column, clothes) => scene.teacher = teacher_at(64 * column, clothes)
      :leave => scene.teacher = none
      :expose(percent) => scene.exposure = percent
    }

    shown.append(lasting(frames, scene))
  }

  shown
}

test "a change of exposure that makes a shirt as bright as the board was erases nothing" {
  shown = acted_out([(:stand(0, :pale), 1), (:expose(105), 3), (:stand(1, :black), 3)])
  expect pages_of(shown) == [page(10, [0, 3, 4])]
}

test "writing is kept on a corner of the board that was wiped as the exposure changed" {
  script: Script = [(:stand(1, :sailor), 1), (:wipe_all, 1), (:expose(105), 1), (:flip(5), 3)]
  pages = pages_of(acted_out(script))
  expect pages.any(kept => bitmap_of([stroke_at(5)]).without(kept.writing).is_empty())
}

test "any lesson keeps the rules" (script: Script) {
  set_time_limit(120s)
  shown = acted_out(script)
  pages = pages_of(shown)
  for i in 1..pages.size { expect pages[i - 1].frame < pages[i].frame }

  // Only an erasure ends a page early.
  is_erased = any i in 1..shown.size { shown[i - 1].strokes.size > shown[i].strokes.size }
  if not is_erased { expect pages.size == 1 }

  // Whatever is on a page was a stroke.
  written = bitmap_of(shown.flat_map(scene => copy scene.strokes))
  for kept in pages {
    expect kept.writing.union(kept.corrected).without(written).is_empty()
  }

  // Every stroke that settled is on a page.
  for last in 2..shown.size {
    for stroke in shown[last].strokes {
      if shown[last - 2..last + 1].all(scene => scene.shows(stroke)) {
        pixels = bitmap_of([stroke])
        expect pages.any(kept => pixels.without(kept.writing).without(kept.corrected).is_empty())
      }
    }
  }
}

// At least 24 pixels of her are in view, since a still sliver of anything looks like a stroke.
pub type Left = Int where -36 <= it <= 168
pub type Top = Int where 0 <= it <= 40

test "a board that doesn't change gives one page, ruled or not, wherever the teacher stands" (
  ruling: Ruling,
  left: Left,
  top: Top,
) {
  set_time_limit(120s)
  clear = Scene { strokes: ruling.lines() + board([0, 3, 4]).strokes }
  var shown = lasting(3, clear)
  for clothes in Clothes.all {
    shown += lasting(3, Scene { ..clear, teacher: standing(left, top, clothes) })
      + lasting(3, clear)
  }

  expect pages_of(shown) == [page_showing(shown.size, clear.strokes)]
}

// Four dashes are ten letters' worth.
type Written = Int where 4 <= it <= 12

type Girth = Int where 60 <= it <= 228

test "no ruling stops a wipe of all the writing from giving its page" (
  ruling: Ruling,
  at_start: (Left, Top, Girth)?,
  clothes: Shirt,
  written: Written,
  is_slow: Bool,
  substantial: Percent,
) {
  set_time_limit(120s)
  lines = ruling.lines()

  // A pale shirt that fills a third of the first frames can't be told from a bare board.
  teacher = at_start.map(((left, top, girth)) => {
    standing(left, top, clothes, if clothes is :pale | :white { 60 } else { girth })
  })

  (first, second) = (lines + dashes(written), lines + dashes(written, drop: 4))
  var shown = lasting(3, Scene { strokes: lines, teacher }) + lasting(3, Scene { strokes: lines })
  shown += lasting(3, Scene { strokes: first })
  if is_slow {
    for left in reverse 1..written { shown.push(Scene { strokes: lines + dashes(left) }) }
  }

  shown += lasting(3, Scene { strokes: lines }) + lasting(3, Scene { strokes: second })
  expect pages_of(shown, substantial: substantial)
    == [page_showing(9, first), page_showing(shown.size, second)]
}

test "ruling isn't new because the teacher hid it from close to the camera" {
  lines = squares(16)
  teacher = Teacher { body: Patch { left: 0, top: 0, width: 150, height: 96 }, clothes: :gray }
  (first, second) = (lines + dashes(4), lines + dashes(4, drop: 4))
  shown = lasting(3, Scene { strokes: lines, teacher })
    + [lines, first, lines, second].flat_map(strokes => lasting(3, Scene { strokes }))
  expect pages_of(shown) == [page_showing(9, first), page_showing(15, second)]
}

test "ruling isn't new because the teacher hid it in a shirt that's nearly as bright as the board" {
  (ruling, teacher) =
    each((Ruling.boldly_squared, standing(14, 7, :white)), (Ruling.squared, standing(50, 3, :pale)))

  lines = ruling.lines()
  (first, second) = (lines + dashes(4), lines + dashes(4, drop: 4))
  shown = lasting(3, Scene { strokes: lines, teacher })
    + [lines, first, lines, second].flat_map(strokes => lasting(3, Scene { strokes }))
  expect pages_of(shown, substantial: 30) == [page_showing(9, first), page_showing(15, second)]
}

test "writing is still new after the lights have been dimmed" {
  rest = dashes(40)[4..]
  shown = lasting(3, Scene {})
    + [100, 50, 100].flat_map(exposure => lasting(3, Scene { strokes: dashes(40), exposure }))
    + lasting(3, Scene { strokes: rest })
  expect pages_of(shown) == [Page { ..page_showing(15, rest), corrected: bitmap_of(dashes(4)) }]
}

type Dashes = Int where 0 <= it <= 20

test "an erasure is weighed against all the marks, and from ten letters against the new ones" (
  ruling: Ruling,
  before: Dashes,
  during: Dashes,
  skipped: Dashes,
  rubbed: Dashes,
  substantial: Percent,
) {
  set_time_limit(120s)
  lines = ruling.lines()
  written = dashes(before + during)
  gone = written.last_items(max(written.size - skipped, 0)).first_items(rubbed)
  kept = written.filter(dash => not gone.has(dash))
  shown =
    [dashes(before), written, kept].flat_map(marks => lasting(3, Scene { strokes: lines + marks }))

  lost = 20 * gone.size
  all_left = bitmap_of(lines + kept).count()
  new_left = 20 * kept.count(dash => not dashes(before).has(dash))
  is_substantial = (lost >= 8 and 100 * lost >= substantial * (lost + all_left))
    or (lost >= 80 and 100 * lost >= substantial * (lost + new_left))
  corrected = Page { ..page_showing(9, lines + kept), corrected: bitmap_of(gone) }
  expect pages_of(shown, substantial: substantial)
    == [if is_substantial { page_showing(6, lines + written) } else { corrected }]
}

type Length = Int where 8 <= it <= 12
type Rubbing = at_once | slowly | with_pauses | between_writing
type Answers = List<(Length, Rubbing)> where it.size <= 7

// Each answer has a row of pixels to itself, so that a page shows which ones it has.
pub fn answer(number: Int, length: Int) -> Patch {
  Patch { left: 18, top: 82 + number, width: length, height: 1 }
}

test "no page has more than two of the answers that follow each other in one place" (
  ruling: Ruling,
  answers: Answers,
) {
  set_time_limit(120s)
  var exercise = 19, shown = lasting(3, Scene { strokes: ruling.lines() })
  for number, (length, rubbing) in answers {
    // Unless it goes at once, it goes half a letter at a time.
    var left = length, frames = 3
    while left > 0 {
      strokes = ruling.lines() + dashes(exercise) + [answer(number, left)]
      shown += lasting(frames, Scene { strokes })
      left -= if rubbing is :at_once { length } else { 4 }
      frames = match rubbing {
        :slowly => 1
        :with_pauses => 11
        else => 3
      }

      if rubbing is :between_writing { exercise += 1 }
    }

    shown += lasting(3, Scene { strokes: ruling.lines() + dashes(exercise) })
  }

  drawn = pages_of(shown).map(kept => kept.writing.union(kept.corrected))
  written = List.filled_by(answers.size, number => bitmap_of([answer(number, answers[number].0)]))
  for marks in drawn {
    expect written.count(pixels => not pixels.intersection(marks).is_empty()) <= 2
  }

  for pixels in written { expect drawn.any(marks => pixels.without(marks).is_empty()) }
}

fn any_digits(count: Size, edit rng: random.Rng) -> Text {
  var text = ""
  for _ in 0..count { text.add_int(rng.below(10)) }
  text
}

// Digits are 7 pixels high. Lines that are any closer can merge into a filled shape.
type Spacing = Int where 10 <= it <= 24

// Three lines of 20 digits, which cross any ruling.
pub fn any_writing(edit rng: random.Rng, spacing: Spacing = 24) -> List<Patch> {
  top = 20 + rng.below(4)
  var writing = List<Patch>()
  for line in 0..3 {
    text = any_digits(20, edit rng)
    writing += digits(text, 2 + rng.below(7), top + spacing * line)
  }

  writing
}

pub type Wobble = shake(Nudge, Nudge) | flicker

// Films each board for a few frames, in about half of which it wobbles.
pub fn wobbling(boards: [List<Patch>], wobble: Wobble, edit rng: random.Rng) -> List<Scene> {
  var shown = List<Scene>()
  for strokes in boards {
    var seen = copy strokes
    if rng.below(2) == 0 {
      match wobble {
        :shake(across, down) => seen = shifted(strokes, across, down)
        :flicker => for stroke in strokes {
          if stroke.width * stroke.height == 1 and rng.below(12) == 0 {
            seen += shifted([stroke], rng.below(3) - 1, rng.below(3) - 1)
          }
        }
      }
    }

    shown += lasting(1 + rng.below(4), Scene { strokes: seen })
  }

  shown
}

test "a flicker or a shake is no erasure, and no new writing even during a wipe or after it" (
  wobble: Wobble,
  is_squared: Bool,
  is_wiped: Bool,
  seed: u32,
) {
  set_time_limit(120s)
  var rng = random.new(seed)
  lines = if is_squared { squares(16, first: 3) } else { List<Patch>() }
  writing = any_writing(edit rng)
  boards = [0, 0, 30, 60, 90, 90, 90].map(wiped_to => {
    lines + writing.filter(mark => not is_wiped or mark.left >= wiped_to)
  })

  shown = lasting(3, Scene { strokes: lines }) + lasting(3, Scene { strokes: lines + writing })
  [only] = pages_of(shown + wobbling(boards, wobble, edit rng)) else panic("it isn't one page")
  expect bitmap_of(lines + writing).without(only.writing).is_empty()
  expect only.corrected.is_empty()
}

type Wipe = unseen | at_once | slowly
type Wipes = List<Wipe> where it.size <= 3

// Each board has a stroke in a place of its own, so that at least 1% of it is seen to go.
fn bookmark(number: Int) -> List<Patch> {
  [Patch { left: 162, top: 20 + 16 * number, width: 24, height: 3 }]
}

test "each page has exactly the marks of its own board, whatever they touch" (
  ruling: Ruling,
  wipes: Wipes,
  spacing: Spacing,
  seed: u32,
) {
  set_time_limit(120s)
  lines = ruling.lines()
  var rng = random.new(seed), writing = any_writing(edit rng, spacing) + bookmark(0)
  var boards: List<List<Patch>> = [lines + writing]
  var shown = lasting(3, Scene { strokes: lines + writing })
  for wipe in wipes {
    if wipe is :slowly {
      for left in 20..160 by 20 {
        shown.push(Scene { strokes: lines + writing.filter(mark => mark.left >= left) })
      }
    }

    if wipe is not :unseen { shown += lasting(3, Scene { strokes: lines }) }
    writing = any_writing(edit rng, spacing) + bookmark(boards.size)
    boards.push(lines + writing)
    shown += lasting(3, Scene { strokes: lines + writing })
  }

  pages = pages_of(shown, substantial: 1)
  expect pages.map(kept => kept.writing) == boards.map(strokes => bitmap_of(strokes))
  expect pages.all(kept => kept.corrected.is_empty())
}

// Whether a letter's worth of one board is plainly seen to go, and the next has a pixel that can't
// be the edge of a mark that stayed.
fn is_plainly_replaced(before: Bitmap, after: Bitmap) -> Bool {
  before.without(after.spread()).count() >= 8
    and not after.without(before.intersection(after).spread()).is_empty()
}

test "answers that are written straight over each other are each whole on a page, with no blots" (
  ruling: Ruling,
  seed: u32,
) {
  set_time_limit(120s)
  exercise = ruling.lines() + dashes(30)
  var rng = random.new(seed), answers = List<List<Patch>>(), boards = List<Bitmap>()
  var shown =
    lasting(3, Scene { strokes: ruling.lines() }) + lasting(3, Scene { strokes: exercise })
  for _ in 0..12 {
    text = any_digits(1 + rng.below(3), edit rng)
    answer = digits(text, 18 + rng.below(5), 74 + rng.below(5))
    marks = bitmap_of(exercise + answer)
    if boards.last() is some(last) and not is_plainly_replaced(last, marks) { continue }
    shown += lasting(3, Scene { strokes: exercise + answer })
    answers.push(answer)
    boards.push(marks)
  }

  pages = pages_of(shown)
  for kept in pages { expect boards.has(kept.writing) }
  for answer in answers {
    pixels = bitmap_of(answer)
    expect pages.any(kept => pixels.without(kept.writing).without(kept.corrected).is_empty())
  }
}
