// The rules in NOTES.md, tried on whole lessons in which the picture never stops shaking.
import random
import ./bitmap { Bitmap }
import ./scenes { Patch, Scene, between, bitmap_of, digits, pages_of, shifted, squares }

// No two positions are more than a pixel apart, across or down.
type Shake = across | down | slantwise | any_way

fn Shake.position(self, frame: Int, edit rng: random.Rng) -> (Int, Int) {
  match self {
    :across => (frame % 2, 0)
    :down => (0, frame % 2)
    :slantwise => (frame % 2, 1 - frame % 2)
    :any_way => (rng.below(2), rng.below(2))
  }
}

type Thickness = Int where 1 <= it <= 3

// Thin digits and a dot, and a cross and a slope of that thickness.
fn any_writing(top: Int, thickness: Thickness, edit rng: random.Rng) -> List<Patch> {
  left = 12 + rng.below(8)
  digits("{rng.below(1_000_000_000)}", left, top)
    + [scenes.dot(left + 72, top + 4), between(100, top + 8, 124, top + 8 + thickness)]
    + [between(110, top, 110 + thickness, top + 20)]
    + List.filled_by(20, i => between(140 + i, top + i, 140 + i + thickness, top + i + 1))
}

const positions: [(Int, Int); 4] = [(0, 0), (1, 0), (0, 1), (1, 1)]

// The page has all of the digits in one of their positions, and the rest to within a pixel.
fn expect_whole(page: Bitmap, strokes: [Patch]) {
  thin = strokes.filter(stroke => stroke.top < strokes[0].top + 8 and stroke.left < 96)
  expect positions.any(((x, y)) => bitmap_of(shifted(thin, x, y)).without(page).is_empty())
  expect bitmap_of(strokes).apart_from(page).is_empty()
}

type Settling = Int where 2 <= it <= 8
type Spare = Int where 0 <= it <= 4

test "each board's strokes are whole on its own page, however thin they are" (
  shake: Shake,
  thickness: Thickness,
  settling: Settling,
  spare: Spare,
  seed: u32,
) {
  set_time_limit(120s)
  var rng = random.new(seed), shown = List<Scene>()
  boards = [16, 56].map(top => any_writing(top, thickness, edit rng))
  for strokes in [[], boards[0], [], boards[1]] {
    for _ in 0..settling + spare {
      (x, y) = shake.position(shown.size, edit rng)
      shown.push(Scene { strokes: shifted(strokes, x, y) })
    }
  }

  pages = pages_of(shown, settling_time: Duration.from_seconds(settling))
  expect pages.size == 2
  for i, kept in pages {
    expect_whole(kept.writing, boards[i])
    filmed = bitmap_of(positions.flat_map(((x, y)) => shifted(boards[i], x, y)))
    expect kept.writing.without(filmed).is_empty() and kept.corrected.is_empty()
  }
}

test "a board that doesn't change has all its shaken strokes on its one timed page" (
  shake: Shake,
  thickness: Thickness,
  is_squared: Bool,
  seed: u32,
) {
  set_time_limit(120s)
  var rng = random.new(seed)
  writing = any_writing(16, thickness, edit rng)
  strokes = writing + if is_squared { squares(16, first: 3) } else { [] }
  shown = List.filled_by(16, frame => {
    (x, y) = shake.position(frame, edit rng)
    Scene { strokes: shifted(strokes, x, y) }
  })

  [only] = pages_of(shown, interval: 3s) else panic("it isn't one page")
  expect_whole(only.writing, writing)
}

test "a mark doesn't settle any sooner for coming beside another" {
  (line, beside) = (between(20, 30, 60, 31), between(20, 31, 60, 32))
  boards: List<List<Patch>> = List.filled(3, [line]) + List.filled(2, [line, beside]) + [[line]]
  expect pages_of(boards.map(strokes => Scene { strokes })).map(kept => kept.writing)
    == [bitmap_of([line])]
}

test "a digit that comes just beside its last place as the board is rewritten isn't shaken" {
  boards = [0, 1].map(i => digits("7", 20 + i, 20) + [between(90, 20 + 30 * i, 130, 23 + 30 * i)])
  shown = boards.flat_map(strokes => scenes.lasting(3, Scene { strokes }))
  expect pages_of(shown)[0].writing == bitmap_of(boards[0])
}
