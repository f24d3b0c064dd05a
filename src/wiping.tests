// The rules in NOTES.md, tried on whole lessons on a board that doesn't wipe clean.
import random
import ./scenes {
  Boldness, Clothes, EdgeDarkness, Nudge, Paint, Patch, Ruling, Scene, between, bitmap_of, blurred,
  dashes, digits, drawn, height, lasting, page_showing, pages_of, shifted, teacher_at,
}

// Thin digits and thick lines, which cross each other's places and any ruling.
fn any_writing(edit rng: random.Rng) -> List<Patch> {
  (left, top) = (18 + rng.below(6), 18 + rng.below(6))
  digits("{rng.below(1_000_000_000)}", left, top)
    + [between(left, top + 24, left + 40, top + 27), between(left + 90, top, left + 92, top + 50)]
}

type Darkness = Int where 18 <= it <= 80
type Faintness = Int where 0 <= it <= 3
type Grain = Int where 0 <= it <= 1
type Exposure = Int where 80 <= it <= 110
type Wipe = unseen | at_once | from_the_left | in_two_passes | behind(Clothes)

// Its trace is `fainter` than the darkest that's allowed.
data Board {
  darkness: Darkness,
  fainter: Faintness,
  is_as_before: Bool,
  exposure: Exposure,
  wipe: Wipe,
}

type Boards = List<Board> where it.size <= 3

fn acted_out(boards: Boards, blank: Scene, seed: u32, leaves_traces: Bool) -> List<Scene> {
  var rng = random.new(seed), writing = List<Patch>()
  var shown = lasting(3, blank), wiped = copy blank
  for number, board in boards {
    // It has a stroke in a place of its own, so that grain can't decide whether enough has gone.
    bookmark = between(130, 19 + 16 * number, 180, 22 + 16 * number)
    if number == 0 or not board.is_as_before { writing = any_writing(edit rng) + [bookmark] }

    // Grain would leave chance gaps in a paler pen.
    darkness = max(board.darkness, 22 * blank.grain)
    trace = if leaves_traces { min(darkness / 3, 12) - board.fainter } else { 0 }
    earlier = copy wiped.background
    written = Scene { ..wiped, background: earlier + drawn(writing, darkness) }
    wiped = Scene { ..blank, background: earlier + drawn(writing, trace), exposure: board.exposure }
    shown += lasting(3, written) + [Scene { ..written, exposure: board.exposure }]
    match board.wipe {
      :unseen => continue
      :at_once => {}
      :from_the_left => for left in [40, 80] {
        rest = drawn(writing.filter(mark => mark.left >= left), darkness)
        shown.push(Scene { ..wiped, background: wiped.background + rest })
      }
      :in_two_passes => {
        shown += lasting(4, Scene {
          ..wiped,
          background: earlier + drawn(writing, min(darkness, 22)),
        })
      }
      :behind(clothes) => shown += lasting(4, Scene { ..wiped, teacher: teacher_at(8, clothes) })
    }

    shown += lasting(3, wiped)
  }

  shown
}

test "wipes that leave only traces give the pages of clean ones" (
  boards: Boards,
  ruling: Ruling,
  grain: Grain,
  seed: u32,
) {
  set_time_limit(120s)
  blank = Scene { strokes: ruling.lines(), grain }
  expect pages_of(acted_out(boards, blank, seed, leaves_traces: true))
    == pages_of(acted_out(boards, blank, seed, leaves_traces: false))
}

test "a trace is never drawn, even if it shakes, or coarse grain makes it as dark as a stroke" (
  across: Nudge,
  down: Nudge,
  seed: u32,
) {
  set_time_limit(120s)
  var rng = random.new(seed)
  (first, second) = (any_writing(edit rng), any_writing(edit rng))
  wiped = Scene { background: drawn(first, 12), grain: 2 }
  shaken = Scene { ..wiped, background: drawn(shifted(first, across, down), 12) }
  shown = lasting(3, Scene { strokes: first, grain: 2 })
    + List.filled(12, [wiped, shaken]).flat_map(pair => copy pair[..])
    + lasting(12, Scene { ..wiped, strokes: second })
  expect pages_of(shown) == [page_showing(3, first), page_showing(39, second)]
}

// What was in the stroke's place before it, or passed over it.
type Past = nothing | bold_stroke | bold_trace | pointer | stripes
type Half = Int where 12 <= it <= 30

test "a stroke that keeps half its darkness isn't wiped, whatever was darker in its place" (
  half: Half,
  down: Nudge,
  grain: Grain,
) {
  set_time_limit(120s)
  (past, writing) = (each(Past.all), dashes(4))
  earlier = if past is :bold_stroke | :bold_trace { dashes(4, down) } else { List<Patch>() }
  wiped = Scene { background: drawn(earlier, if past is :bold_trace { 12 } else { 0 }), grain }
  written = Scene { ..wiped, background: wiped.background + drawn(writing, 2 * half) }
  passing = match past {
    :pointer => lasting(2, Scene { ..written, strokes: writing })
    :stripes => lasting(5, Scene { ..written, teacher: teacher_at(16, :sailor) })
    else => List<Scene>()
  }

  shown = [Scene { strokes: earlier, grain }, wiped, written].flat_map(scene => lasting(3, scene))
    + passing
    + lasting(5, Scene { ..wiped, background: wiped.background + drawn(writing, half) })
  expect pages_of(shown)
    == List.filled(Int(not earlier.is_empty()), page_showing(3, earlier))
      + [page_showing(shown.size, writing)]
}

test "a pale pen is whole where it crosses a trace, and leaves nothing there" {
  (darkness, grain) = each((17, 0), (21, 1))
  uprights = [22, 39, 56].map(left => between(left, 8, left + 2, 40))
  wiped = Scene { background: drawn(dashes(4), 12), grain }
  crossed = Scene { ..wiped, background: wiped.background + drawn(uprights, darkness) }
  stretches = [
    Scene { strokes: dashes(4), grain },
    wiped,
    crossed,
    wiped,
    Scene { ..wiped, strokes: dashes(4, drop: 40) },
  ]
  expect pages_of(stretches.flat_map(scene => lasting(3, scene))) == [
    page_showing(3, dashes(4)),
    page_showing(9, uprights),
    page_showing(15, dashes(4, drop: 40)),
  ]
}

test "a pale stroke that has been gone over is measured by its new darkness" {
  shown =
    [20, 60, 12].flat_map(darkness => lasting(3, Scene { background: drawn(dashes(4), darkness) }))
  expect pages_of(shown) == [page_showing(6, dashes(4))]
}

test "the traces of a shade's first writing don't hold back the next" {
  shade: List<Paint> = [Paint { patch: between(0, 0, 104, height), percent: 70 }]
  (first, second) = (dashes(40).filter(dash => dash.left < 80), dashes(3))

  // 62 is 11% darker than 70.
  wiped = Scene { background: shade + first.map(patch => Paint { patch, percent: 62 }) }
  stretches = [
    Scene { background: shade, strokes: first },
    wiped,
    Scene { ..wiped, strokes: second },
  ]
  expect pages_of(stretches.flat_map(scene => lasting(4, scene))) == [page_showing(12, second)]
}

test "a shake doesn't make traces of blurred edges, even on a board that has some" (
  darkness: Boldness,
  edge: EdgeDarkness,
  across: Nudge,
  down: Nudge,
  has_traces: Bool,
) {
  set_time_limit(120s)
  (first, second) = (dashes(4), dashes(30, drop: 2))
  filmed = [(0, 0), (across, down)].map(((x, y)) => Scene {
    background: drawn(shifted(first, x, y), if has_traces { 10 } else { 0 })
      + blurred(shifted(second, x, y), darkness, edge),
    grain: 2,
  })

  shown = lasting(3, Scene { strokes: first, grain: 2 })
    + lasting(3, Scene { background: drawn(first, if has_traces { 10 } else { 0 }), grain: 2 })
    + List.filled_by(20, i => copy filmed[i / 4 % 2])
  pages = pages_of(shown)
  expect pages.map(kept => kept.frame) == [3, 26]
  expect bitmap_of(second).without(pages[1].writing).is_empty()
}

test "a line that's wiped from right beside another leaves the same page with a trace" {
  (gap, thickness) = each((0, 2), (1, 1), (1, 2))
  slip: List<Patch> = [between(19, 21 + gap, 29, 21 + gap + thickness)]
  films = [0, 12].map(trace => {
    lasting(3, Scene { strokes: dashes(20) + slip })
      + lasting(6, Scene { strokes: dashes(20), background: drawn(slip, trace) })
  })

  expect pages_of(films[1]) == pages_of(films[0])
}

test "a trace doesn't stay on the pages where it runs along the ruling" {
  (darkness, left) = (each(18, 30), each(109, 111, 112))
  ruled = Scene { strokes: Ruling.boldly_squared.lines() }
  line: List<Patch> = [between(left, 20, left + 2, 70)]
  films = [0, 10].map(trace => {
    earlier = drawn(line, trace)
    boards = [
      [],
      drawn(dashes(4) + line, 30),
      earlier,
      earlier + drawn(dashes(4) + line, darkness),
      earlier,
      earlier + drawn(dashes(4, drop: 4), 30),
    ]
    boards.flat_map(background => lasting(3, Scene { ..ruled, background }))
  })

  expect pages_of(films[1]) == pages_of(films[0])
}
