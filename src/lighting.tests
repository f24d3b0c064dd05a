// The rules in NOTES.md, tried on whole lessons on a board that's partly in deep shade.
import ./notebook { Page }
import ./scenes {
  Blending, Inset, Paint, Patch, Scene, between, bitmap_of, height, lasting, page_showing, pages_of,
  shifted, width,
}

const first: List<Patch> = [20, 32, 44].map(top => between(12, top, 44, top + 2))
const second: List<Patch> = shifted(first, 0, 30)

test "what's written on the shaded side of a sunlit board gets its pages" {
  background: List<Paint> = [Paint { patch: between(0, 0, 72, height), percent: 70 }]
  shown = [[], first, [], second].flat_map(strokes => lasting(4, Scene { background, strokes }))
  expect pages_of(shown) == [page_showing(8, first), page_showing(16, second)]
}

// These are percentages of the board's brightness. The edge of a shade of 88% comes and goes with
// the grain, like that of a poster that moves (LIMITS.md).
type Dimness = Int where 50 <= it <= 87
type Exposure = Int where 85 <= it <= 110

type Edge = Int where 64 <= it <= 150

// The shade ends at a line, at a seam, or all around the light of a projector.
type Border = sharp | seam | projected

data Shade { percent: Dimness, edge: Edge, border: Border }

fn Shade.with_writing(self, strokes: [Patch], exposure: Int = 100) -> Scene {
  dim = Paint { patch: between(0, 0, @edge, height), percent: @percent }
  background: List<Paint> = match @border {
    :sharp => [dim]
    :seam => [dim, Paint { patch: between(@edge, 0, @edge + 20, height), percent: 15 }]
    :projected => [
      Paint { ..dim, patch: between(0, 0, width, height) },
      Paint { patch: between(@edge, 0, width, 76), percent: 100 },
    ]
  }

  Scene { background, strokes, exposure }
}

test "each board that's written in any shade is alone on a page, even if the exposure changes" (
  shade: Shade,
  falls_later: Bool,
  exposure: Exposure,
) {
  set_time_limit(120s)
  var shown = if falls_later { lasting(3, Scene {}) } else { List<Scene>() }
  shown += lasting(3, shade.with_writing([]))

  // A shade that falls later may be a person, for 20 settling times after it comes or is wiped.
  wait = if falls_later { 63 } else { 3 }
  shown += lasting(wait, shade.with_writing(first))
  shown += lasting(3, shade.with_writing([])) + lasting(wait, shade.with_writing([], exposure))
  shown += lasting(3, shade.with_writing(second, exposure))
  expect pages_of(shown).map(kept => Page { ..kept, frame: 0 })
    == [page_showing(0, first), page_showing(0, second)]
}

type Lines = Int where 1 <= it <= 6
type Nudge = Int where 0 <= it <= 6
type Gap = Int where 3 <= it <= 10

test "once a shade's first writing has gone, it gives the pages of one that began blank" (
  shade: Shade,
  before: Lines,
  is_slow: Bool,
  gap: Gap,
  after: Lines,
  nudge: Nudge,
) {
  set_time_limit(120s)
  (lines, later) = (first + second, shifted(first + second, nudge, nudge))
  var boards: List<List<Patch>> = List.filled(4, lines[..before])
  if is_slow {
    for left in reverse 1..before { boards.push(lines[..left]) }
  }

  blank = shade.with_writing([])
  rest = lasting(gap, blank) + lasting(4, shade.with_writing(later[..after])) + lasting(4, blank)
  expected = pages_of(lasting(boards.size, blank) + rest)
  expect expected.map(kept => kept.writing) == [bitmap_of(later[..after])]

  // The first writing may have a page too.
  pages = pages_of(boards.map(strokes => shade.with_writing(strokes)) + rest)
  expect pages == expected or pages == [page_showing(4, lines[..before])] + expected
}

test "a shade counts as one that began blank if a pale sleeve has reached in to wipe it" {
  shade = Shade { percent: 70, edge: 88, border: :sharp }
  sleeve = Paint { patch: between(16, 16, 88, 40), percent: 100 }
  shown = lasting(4, shade.with_writing(second))
    + lasting(6, Scene { ..shade.with_writing(second), in_front: [sleeve] })
    + lasting(10, shade.with_writing([]))
    + lasting(4, shade.with_writing(second))
  expect pages_of(shown) == [page_showing(24, second)]
}

type Light = Int where 30 <= it <= 120

test "a board or a leaf that's wiped as the light changes is found again when it's written on" (
  light: Light,
  is_on_a_leaf: Bool,
) {
  set_time_limit(120s)
  seam = Paint { patch: between(64, 0, 84, height), percent: 15 }
  blank = Scene { background: List.filled(Int(is_on_a_leaf), seam) }
  wiped = Scene { ..blank, exposure: light }
  stretches = [blank, Scene { ..blank, strokes: first }, wiped, Scene { ..wiped, strokes: second }]
  pages = pages_of(stretches.flat_map(scene => lasting(4, scene)))
  expect pages.map(kept => Page { ..kept, frame: 0 })
    == [page_showing(0, first), page_showing(0, second)]
}

// A gray shirt with three lines printed on it.
fn printed_shirt(left: Int, top: Int = 0) -> List<Paint> {
  print = [40, 52, 64].map(y => between(left + 24, y, left + 40, y + 2))
  [Paint { patch: between(left, top, left + 64, height), percent: 60 }]
    + print.map(patch => Paint { patch, percent: 20 })
}

// How far she has moved by, and for how many frames.
type Sway = Int where -9 <= it <= 9
type Wait = Int where 1 <= it <= 66
type Sways = List<(Sway, Wait)> where it.size <= 3

test "the print on a shirt that's as dim as a shade is on no page, however long she stays" (
  is_there_first: Bool,
  hides_writing: Bool,
  sways: Sways,
) {
  set_time_limit(120s)
  clear = Scene { strokes: shifted(first, if hides_writing { 30 } else { 120 }, 0) }
  var shown = lasting(if is_there_first { 0 } else { 3 }, clear)
  for (sway, wait) in [(0, 66)] + sways {
    shown += lasting(wait, Scene { ..clear, in_front: printed_shirt(24 + sway) })
  }

  shown += lasting(3, clear)
  expect pages_of(shown) == [page_showing(shown.size, clear.strokes)]
}

test "a print that the teacher shows by turning around is on no page" {
  set_time_limit(120s)
  clear = Scene { strokes: shifted(first, 120, 0) }
  front = printed_shirt(24, top: 24)
  shown = lasting(each(0, 3), clear)
    + lasting(6, Scene { ..clear, in_front: front[..1] })
    + lasting(66, Scene { ..clear, in_front: front })
    + lasting(3, clear)
  expect pages_of(shown) == [page_showing(shown.size, clear.strokes)]
}

// What's as dim as her shirt, and touches it. A soft shade fades into the rest of the board.
type Neighbor = hair | wall | shade | shade_in_use | soft_shade

type Dusk = Int where 45 <= it <= 76
type Near = Int where 56 <= it <= 72
type Girth = Int where 40 <= it <= 56
type Pause = Int where 1 <= it <= 30

fn Neighbor.background(self, edge: Near, percent: Dusk) -> List<Paint> {
  side = Paint { patch: between(0, 0, edge, height), percent }
  match self {
    :hair => []
    :wall => [side, Paint { patch: between(0, 0, width, 8), percent }]
    :shade | :shade_in_use => [side]
    :soft_shade => List.filled_by(100 - percent, i => {
      Paint { patch: between(0, 0, edge + 99 - percent - i, height), percent: 99 - i }
    })
  }
}

test "where the board was seen brighter, a print waits 20 settling times, whatever it's next to" (
  edge: Near,
  percent: Dusk,
  girth: Girth,
  before_turning: Pause,
  after_turning: Pause,
  exposure: Exposure,
) {
  set_time_limit(120s)
  neighbor = each(Neighbor.all)
  blank = Scene { background: neighbor.background(edge, percent) }
  in_shade = if neighbor is :shade_in_use { first } else { List<Patch>() }
  clear = Scene { ..blank, strokes: shifted(first, 144, 0) + in_shade }

  // The board is never seen on a steep slope of light, so she has to reach past that.
  right = edge + girth + if neighbor is :soft_shade { (100 - percent) / 2 } else { 0 }
  shirt = Paint {
    patch: between(edge, if neighbor is :hair { 0 } else { 32 }, right, height),
    percent,
  }

  print =
    [52, 64, 76].map(y => Paint { patch: between(right - 32, y, right - 16, y + 2), percent: 15 })
  shown = lasting(3, blank)
    + lasting(5, clear)
    + lasting(before_turning, Scene { ..clear, in_front: [shirt] })
    + lasting(after_turning, Scene { ..clear, in_front: [shirt] + print, exposure })
    + lasting(3, clear)
  expect pages_of(shown) == [page_showing(shown.size, clear.strokes)]
}

test "a wall's marks aren't new once a shirt that's as dim has hidden them" (
  percent: Dusk,
  before: Pause,
  stay: Pause,
) {
  set_time_limit(120s)
  wall = Paint { patch: between(0, 0, 72, height), percent }
  clear = Scene {
    background: [wall] + second.map(patch => Paint { patch, percent: 15 }),
    strokes: shifted(first, 120, 0),
  }

  shown = lasting(before, clear)
    + lasting(stay, Scene { ..clear, in_front: scenes.head_and_shirt(8, 12, percent) })
    + lasting(6, clear)
  expect pages_of(shown) == [page_showing(shown.size, clear.strokes)]
}

test "the shadow beside the teacher isn't a dim thing, and a wipe there is seen at once" {
  // It's 20% at its deepest, on a side of the board that's dim already.
  side =
    List.filled_by(20, i => Paint { patch: between(0, 0, 180 - 4 * i, height), percent: 99 - i })
  shadow = List.filled_by(16, i => Paint {
    patch: between(0, 8 + 3 * i, 104 - 2 * i, height),
    percent: 79 - i,
  })

  teacher: List<Paint> = [Paint { patch: between(0, 0, 24, height), percent: 10 }]
  writing = shifted(second, 36, 10)
  shown = lasting(3, Scene { background: side, strokes: writing })
    + lasting(3, Scene { background: side + shadow, in_front: teacher })
  expect pages_of(shown) == [page_showing(3, writing)]
}

test "a shade that a pale shirt has reached into isn't a dim thing, so its writing doesn't wait" (
  percent: Dimness,
  shirt: Blending,
  stay: Gap,
) {
  set_time_limit(120s)
  shade = Shade { percent, edge: 88, border: :sharp }
  teacher: List<Paint> = [
    Paint { patch: between(36, 8, 68, 32), percent: 10 },
    Paint { patch: between(24, 32, 88, height), percent: shirt },
  ]

  (blank, writing) = (shade.with_writing([]), shifted(second, 24, 0))
  shown = lasting(3, blank)
    + lasting(stay, Scene { ..blank, in_front: teacher })
    + lasting(12, blank)
    + lasting(4, shade.with_writing(writing))
  expect pages_of(shown) == [page_showing(shown.size, writing)]
}

test "a shade that spreads over blank board takes writing after the same wait as a new one" {
  set_time_limit(120s)
  (narrow, wide) = (
    Shade { percent: 70, edge: 64, border: :sharp },
    Shade { percent: 70, edge: 136, border: :sharp },
  )
  both = first + shifted(second, 68, 0)
  (wait, expected) = each((60, first), (66, both))
  shown = lasting(3, narrow.with_writing([]))
    + lasting(4, narrow.with_writing(first))
    + lasting(wait, wide.with_writing(both))
  expect pages_of(shown) == [page_showing(shown.size, expected)]
}

// A shadow or a patch of sun, with its brightness as a percentage of the board's. A darker one is a
// deep shade on this side of the board, and grain makes the edges of those in between come and go.
type Tint = Int where 83 <= it <= 85 or 90 <= it <= 94 or 106 <= it <= 110 or 117 <= it <= 125
type Settling = Int where 1 <= it <= 2

// Whether the first board is written before the light changes, and how it goes.
type Start = before | after
type Going = at_once | slowly | behind_her_back

test "a shadow or a patch of sun that comes and stays makes no difference to the pages" (
  percent: Tint,
  inset: (Inset, Inset),
  settling: Settling,
  start: Start,
  going: Going,
) {
  set_time_limit(120s)
  patch = between(12 + inset.0, 12 + inset.1, 100 + inset.1, height)
  (inside, outside) = (shifted(first, 30, 24), shifted(first, 124, 0))
  teacher: List<Paint> = [Paint { patch: between(34, 36, 84, height), percent: 10 }]
  films = [100, Int(percent)].map(tint => {
    blank = Scene { background: [Paint { patch, percent: tint }] }
    early = if start is :before { inside } else { List<Patch>() }
    var shown =
      lasting(2, Scene { strokes: early }) + lasting(22, Scene { ..blank, strokes: early })
    shown += lasting(2, Scene { ..blank, strokes: inside })
    match going {
      :at_once => {}
      :slowly => shown += [1, 2].map(gone => Scene { ..blank, strokes: inside[gone..] })
      :behind_her_back => shown += lasting(2, Scene { ..blank, in_front: teacher })
    }

    shown += lasting(2, blank) + lasting(2, Scene { ..blank, strokes: outside })
    shown.flat_map(scene => lasting(settling, scene))
  })

  pages = films.map(shown => pages_of(shown, settling_time: Duration.from_seconds(settling)))
  expect pages[0].map(kept => kept.writing) == [bitmap_of(inside), bitmap_of(outside)]
  expect pages[1] == pages[0]
}

test "writing that comes with a shadow may be a print, but its wipe still gives a page" {
  blank = Scene { background: [Paint { patch: between(12, 12, 100, height), percent: 90 }] }
  (inside, outside) = (shifted(first, 30, 24), shifted(first, 124, 0))
  shown = lasting(3, Scene {})
    + [inside, [], outside].flat_map(strokes => lasting(4, Scene { ..blank, strokes }))
  expect pages_of(shown) == [page_showing(7, inside), page_showing(15, outside)]
}

test "an eraser doesn't hold back the wipe of a shade's first writing" {
  blank = Shade { percent: 70, edge: 104, border: :sharp }.with_writing([])
  in_front: List<Paint> = [Paint { patch: between(16, 10, 56, 26), percent: 15 }]
  shown = lasting(4, Scene { ..blank, strokes: second })
    + lasting(4, Scene { ..blank, in_front })
    + lasting(4, Scene { ..blank, in_front, strokes: second[1..] })
  expect pages_of(shown) == [page_showing(12, second[1..])]
}
