// Rule 1 in NOTES.md, tried on a teacher whose pale shirt has a pattern that passes for writing.
import ./scenes {
  Paint, Patch, Scene, between, bitmap_of, dashes, height, lasting, pages_of, shifted,
}

// Her shirt's brightness, as a percentage of the board's. At 100 it has no outline.
type Cloth = Int where it is 80 | 85 | 90 | 100 | 110 | 115
type Pattern = stripes | upright_stripes | checks | dots | print | tie
type Phase = Int where 0 <= it < 14

data Outfit { cloth: Cloth, pattern: Pattern, phase: Phase, shows_head: Bool }

// These are the marks on a shirt that's 56 pixels wide, and starts at the frame's top left.
fn Pattern.marks(self, phase: Phase) -> List<Patch> {
  steps = List.filled_by(8, i => phase + 14 * i)
  across = steps.map(top => between(0, top, 56, top + 3))
  down = steps.filter(left => 10 <= left < 44).map(left => between(left, 0, left + 2, height))
  match self {
    :stripes => across
    :upright_stripes => down
    :checks => across.map(line => Patch { ..line, height: 1 }) + down
    :dots => down.flat_map(line => steps.map(top => Patch { ..line, top, width: 3, height: 3 }))
    :print => [8, 18, 28].map(top => between(16, top + phase, 40, top + phase + 2))
    :tie => [between(18 + phase, 0, 24 + phase, 50)]
  }
}

// With no head in the frame, it takes an outline to show that she's there.
fn Outfit.at(self, left: Int, bob: Int) -> List<Paint> {
  has_head = @shows_head or @cloth == 100
  top = bob + if has_head { 21 } else { -2 }
  shirt = Paint { patch: between(left, top, left + 56, height), percent: @cloth }
  head = List.filled(Int(has_head), between(left + 8, top - 21, left + 48, top))
  marks = head + shifted(@pattern.marks(@phase), left, top)
  [shirt] + marks.map(patch => Paint { patch, percent: 25 })
}

type Settling = Int where 1 <= it <= 3
type Left = Int where 14 <= it <= 60
type Step = Int where -9 <= it <= 9
type Bob = Int where 0 <= it <= 1

// After 20 settling times, she's taken for a fixture.
type Wait = Int where it is 1 | 2 | 3 | 22
type Move = sway(Step, Bob) | stand(Left) | leave
type Moves = List<(Move, Wait)> where it.size <= 4

test "what the teacher only covers is black on every page, whatever pattern she wears" (
  outfit: Outfit,
  settling: Settling,
  first: Left,
  moves: Moves,
  is_timed: Bool,
) {
  set_time_limit(120s)
  clear = Scene { strokes: dashes(40).filter(dash => 30 < dash.left < 110 and dash.top > 30) }
  var left: Int = first, shown = lasting(settling, Scene {}) + lasting(settling, clear)
  shown += lasting(2 * settling, Scene { ..clear, in_front: outfit.at(left, 0) })
  for (move, wait) in moves {
    if move is :stand(place) { left = place }
    in_front = match move {
      :sway(step, bob) => outfit.at(left + step, bob)
      :stand(_) => outfit.at(left, 0)
      :leave => List<Paint>()
    }

    shown += lasting(wait * settling, Scene { ..clear, in_front })
  }

  settling_time = Duration.from_seconds(settling)
  interval = if is_timed { settling_time } else { none }
  for kept in pages_of(shown, settling_time: settling_time, interval: interval) {
    expect bitmap_of(clear.strokes).without(kept.writing).count() == 0
  }
}

type Stride = Int where 4 <= it <= 30

test "a patterned shirt erases nothing if it has been aside since the first frame, and then comes" (
  outfit: Outfit,
  settling: Settling,
  stride: Stride,
) {
  set_time_limit(120s)
  clear = Scene { strokes: dashes(40).filter(dash => 90 < dash.left and dash.top > 30) }
  dressed = Outfit {
    ..outfit,
    shows_head: true,
    cloth: if outfit.cloth == 100 { 90 } else { outfit.cloth },
  }

  var shown = List<Scene>()
  for steps in 0..5 {
    shown += lasting(2 * settling, Scene { ..clear, in_front: dressed.at(12 + steps * stride, 0) })
  }

  for kept in pages_of(shown, settling_time: Duration.from_seconds(settling)) {
    expect bitmap_of(clear.strokes).without(kept.writing).count() == 0
  }
}

test "a shirt with no outline erases nothing if its pattern makes the head as tall as a body" (
  pattern: Pattern,
  phase: Phase,
  left: Left,
) {
  set_time_limit(120s)
  clear = Scene { strokes: dashes(40).filter(dash => 30 < dash.left < 110 and dash.top > 60) }
  marks = [between(left + 8, 0, left + 48, 24), between(left + 22, 24, left + 34, 34)]
    + shifted(pattern.marks(phase), left, 24)
  in_front = [Paint { patch: between(left, 24, left + 56, height), percent: 100 }]
    + marks.map(patch => Paint { patch, percent: 25 })
  shown = lasting(3, Scene {}) + lasting(3, clear) + lasting(8, Scene { ..clear, in_front })
  for kept in pages_of(shown) {
    expect bitmap_of(clear.strokes).without(kept.writing).count() == 0
  }
}
