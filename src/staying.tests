// The rules in NOTES.md, tried on whole lessons in which something comes and stays.
import ./scenes {
  Blending, Clothes, Inset, Paint, Patch, Ruling, Scene, Teacher, between, bitmap_of, dashes,
  head_and_shirt, height, lasting, pages_of, shifted, teacher_at,
}

// How many frames the settling time has.
type Settling = Int where 1 <= it <= 3

// After 20 settling times, a thing is taken for a fixture.
const long = 24

const lines: List<Patch> = [56, 68, 80].map(top => between(34, top, 62, top + 2))
const far_off: List<Patch> = shifted(lines, 120, -40)

// Takes each scene and each page's writing, with times that are counted in settling times.
fn expect_pages(settling: Settling, stretches: [(Size, Scene)], expected: [(Int, List<Patch>)]) {
  shown = stretches.flat_map(((length, scene)) => lasting(length * settling, scene))
  pages = pages_of(shown, settling_time: Duration.from_seconds(settling))
  expect pages.map(page => page.frame) == expected.map(page => page.0 * settling)
  for i, page in pages {
    expect page.writing == bitmap_of(expected[i].1)
    expect page.corrected.is_empty()
  }
}

// The board is in view, and then `covered`. It has to give one page, with all that's on it.
fn expect_nothing_erased(settling: Settling, clear: Scene, covered: [(Size, Scene)], leaves: Bool) {
  var stretches: List<(Size, Scene)> = [(2, clear)]
  stretches.extend(covered)
  if leaves { stretches.push((1, clear)) }
  expect_pages(settling, stretches, [(stretches.sum(stretch => stretch.0), clear.strokes)])
}

type Left = Int where 16 <= it <= 116
type Top = Int where 16 <= it <= 40

test "a teacher of whom only the head shows erases nothing, however long she stays" (
  settling: Settling,
  ruling: Ruling,
  left: Left,
  shirt: Blending,
  leaves: Bool,
) {
  set_time_limit(120s)
  clear = Scene { strokes: ruling.lines() + dashes(40) }
  covered = Scene { ..clear, in_front: head_and_shirt(left, 0, shirt) }
  expect_nothing_erased(settling, clear, [(long, covered)], leaves)
}

// How far she has moved by, and for how many settling times.
type Sway = Int where -9 <= it <= 9
type Wait = Int where 1 <= it <= long
type Sways = List<(Sway, Wait)> where 1 <= it.size <= 3

test "a teacher of whom only the head shows erases nothing if she sways" (
  settling: Settling,
  left: Left,
  sways: Sways,
) {
  set_time_limit(120s)
  clear = Scene { strokes: dashes(40) }
  var covered: List<(Size, Scene)> = [
    (long, Scene { ..clear, in_front: head_and_shirt(left, 0, 100) }),
  ]
  for (sway, wait) in sways {
    covered.push((wait, Scene { ..clear, in_front: head_and_shirt(left + sway, 0, 100) }))
  }

  expect_nothing_erased(settling, clear, covered, false)
}

test "a still teacher erases nothing if someone else walks past her, in front or beside" {
  set_time_limit(120s)
  clear = Scene { strokes: lines }
  covered = Scene { ..clear, in_front: head_and_shirt(28, 0, 100) }
  passing = [100, 60, 20, -24].map(
    left => (Size(2), Scene { ..covered, teacher: teacher_at(left, :black) })
  )
  stay: List<(Size, Scene)> = [(long, covered)]
  expect_nothing_erased(each(1, 3), clear, stay + passing + stay, false)
}

test "a still teacher who has hidden nothing erases nothing by swaying over the ends of lines" {
  set_time_limit(120s)
  clear = Scene { strokes: shifted(lines, each(0..8), 0) }
  end = clear.strokes[0].left + clear.strokes[0].width
  covered = [0, 3].map(
    sway => (Size(long), Scene { ..clear, in_front: head_and_shirt(end - sway, 0, 100) })
  )
  expect_nothing_erased(1, clear, covered, false)
}

// Grain opens gaps in an outline that's any fainter, however short her stay (LIMITS.md).
test "an outlined shirt erases nothing, even if the exposure makes it as bright as the board was" (
  settling: Settling,
  at: (Left, Top),
  leaves: Bool,
) {
  set_time_limit(120s)
  clear = Scene { strokes: dashes(40) }
  shirt = Paint { patch: between(at.0, at.1, at.0 + 60, height), percent: each(65, 88, 114) }
  covered = Scene { ..clear, in_front: [shirt] }
  exposed = Scene { ..covered, exposure: min(10_000 / shirt.percent, 120) }
  expect_nothing_erased(settling, clear, [(1, covered), (long, exposed)], leaves)
}

test "a gap in a shirt's faint outline doesn't uncover what's below the head" {
  clear = Scene { strokes: dashes(40) }
  head = Paint { patch: between(51, 0, 91, 20), percent: 30 }
  teacher = Teacher { body: between(41, 20, 101, height), clothes: :white }
  covered = Scene { ..clear, teacher, in_front: [head] }
  expect_nothing_erased(1, clear, [(1, covered), (long, Scene { ..covered, exposure: 92 })], false)
}

test "a still teacher whose outline runs beside a ruled line erases nothing" {
  set_time_limit(120s)
  clear = Scene { strokes: Ruling.squared.lines() }
  teacher = Teacher { body: between(66, 20, 126, height), clothes: :pale }
  expect_nothing_erased(each(1, 3), clear, [(long, Scene { ..clear, teacher })], each(false, true))
}

test "a still teacher whose last stripe is as bright as the board erases nothing" {
  set_time_limit(120s)
  clear = Scene { strokes: dashes(1) + [between(52, 30, 54, 60)] }
  last_stripe = Paint { patch: between(52, 0, 64, height), percent: 100 }
  covered = Scene { ..clear, in_front: [last_stripe], teacher: teacher_at(64, :sailor) }
  expect_nothing_erased(each(1, 3), clear, [(long, covered)], each(false, true))
}

test "a still teacher who fills a leaf erases nothing" {
  set_time_limit(120s)
  clear = Scene {
    strokes: lines,
    background: [Paint { patch: between(70, 0, 90, height), percent: 15 }],
  }

  covered = Scene { ..clear, teacher: Teacher { body: between(0, 0, 70, height), clothes: :pale } }
  expect_nothing_erased(each(1, 3), clear, [(long, Scene { ..covered, exposure: 108 })], true)
}

// Her button is taken for writing.
test "a still teacher who is close to the camera erases nothing" {
  set_time_limit(120s)
  clear = Scene { strokes: shifted(lines, 40, 0) }
  teacher = Teacher { body: between(0, 0, 120, height), clothes: :white, has_button: true }
  expect_pages(
    each(1, 3),
    [(2, clear), (long, Scene { ..clear, teacher })],
    [(2 + long, clear.strokes + [between(28, 44, 33, 49)])],
  )
}

// Something that comes, and leaves `lines` in view.
type Fixture = card | shadow

fn Fixture.with_writing(self, strokes: [Patch]) -> Scene {
  match self {
    :card => Scene { strokes, in_front: [Paint { patch: between(36, 0, 60, 20), percent: 30 }] }
    :shadow => Scene {
      strokes,
      background: [Paint { patch: between(0, 0, 112, height), percent: 90 }],
    }
  }
}

test "what has been in view since a thing came is seen to be wiped, even behind someone's back" (
  settling: Settling,
  thing: Fixture,
  wait: Wait,
  is_hidden: Bool,
) {
  set_time_limit(120s)
  wiped = thing.with_writing([])
  teacher = Teacher { body: between(24, 40, 76, height), clothes: :black }
  in_view = 2 + wait + Int(is_hidden)

  // A card may be a head, until it's a fixture.
  seen = if thing is :card { max(in_view, 22) } else { in_view }
  expect_pages(
    settling,
    [
      (2, Scene { strokes: lines }),
      (wait, thing.with_writing(lines)),
      (1, if is_hidden { Scene { ..wiped, teacher } } else { wiped }),
      (long + 1 - wait, wiped),
      (1, thing.with_writing(far_off)),
    ],
    [(seen, lines), (long + 5, far_off)],
  )
}

test "what's wiped just as a thing comes is seen to have gone when the place is written on again" {
  set_time_limit(120s)
  (thing, next) = (each(Fixture.all), shifted(lines, 0, 4))
  expect_pages(
    each(1, 3),
    [(2, Scene { strokes: lines }), (long, thing.with_writing([])), (2, thing.with_writing(next))],
    [(2 + long, lines), (4 + long, next)],
  )
}

test "what stayed in view is seen to be wiped, beside what went just as a thing came" {
  set_time_limit(120s)
  thing = each(Fixture.all)
  expect_pages(
    each(1, 3),
    [
      (2, Scene { strokes: lines }),
      (long, thing.with_writing(lines[2..])),
      (2, thing.with_writing([])),
      (1, thing.with_writing(far_off)),
    ],
    [(2 + long, lines), (5 + long, lines[..2] + far_off)],
  )
}

test "writing that has only just replaced some other is covered like any" {
  set_time_limit(120s)
  mended = Scene { strokes: shifted(lines, 0, 3) }
  covered = Scene { ..mended, in_front: head_and_shirt(28, 0, 100) }
  expect_pages(
    each(1, 3),
    [(2, Scene { strokes: lines }), (1, mended), (long, covered)],
    [(2, lines), (3 + long, mended.strokes)],
  )
}

// Anything thinner may be a stroke.
type Depth = Int where 15 <= it <= 22
type Lead = Int where 0 <= it <= 4

// A thing above `lines`, which is `spare` pixels more than twice as wide as it's tall.
fn slab(depth: Depth, spare: Int, inset: (Int, Int), percent: Int) -> List<Paint> {
  patch = Patch { left: 24 + inset.0, top: 8 + inset.1, width: 2 * depth + spare, height: depth }
  [Paint { patch, percent }]
}

test "an eraser of any size makes no difference to the pages, whenever it's put down" (
  settling: Settling,
  depth: Depth,
  spare: Lead,
  inset: (Inset, Inset),
  lead: Lead,
) {
  set_time_limit(120s)
  in_front = slab(depth, spare * spare, inset, each(15, 60))
  expect_pages(
    settling,
    [
      (2, Scene { strokes: lines }),
      (lead, Scene { strokes: lines, in_front }),
      (2, Scene { in_front }),
      (2, Scene { strokes: far_off, in_front }),
    ],
    [(2 + lead, lines), (6 + lead, far_off)],
  )
}

test "a thing that's a little narrower than an eraser may be a head, as may one that's cut off" {
  across = each(0..8)
  in_front = each(slab(18, -5, (across, 0), 15), slab(16, 8, (across, -8), 15))
  clear = Scene { strokes: lines.map(line => Patch { ..line, width: 20 }) }
  expect_nothing_erased(1, clear, [(3, Scene { in_front })], true)
}

test "an eraser is no head once the hand that put it down has gone" {
  eraser = slab(16, 8, (0, 16), 15)
  hand: List<Paint> = [Paint { patch: between(32, 40, 56, 48), percent: 25 }]
  expect_pages(
    1,
    [
      (2, Scene { strokes: lines }),
      (2, Scene { in_front: eraser + hand }),
      (2, Scene { in_front: eraser }),
      (2, Scene { strokes: far_off, in_front: eraser }),
    ],
    [(4, lines), (8, far_off)],
  )
}

test "a pale eraser is no head, on a board that's lit unevenly" {
  in_front = slab(21, 16, (5, 0), 60)
  expect_pages(1, [(2, Scene { strokes: lines }), (2, Scene { in_front })], [(2, lines)])
}

test "an eraser that's as tall as a body is no head, though its blurred edges are marks" {
  in_front = slab(20, 0, (0, 3), 15)
  stretches: List<(Size, Scene)> = [
    (2, Scene { strokes: lines }),
    (2, Scene { in_front }),
    (2, Scene { strokes: far_off, in_front }),
  ]
  expect_pages(1, stretches, [(2, lines), (6, far_off)])
}
