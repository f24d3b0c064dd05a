// Tells grain from new writing with --every, on whole lessons.
import ./scenes {
  Boldness, EdgeDarkness, Nudge, Patch, Scene, between, bitmap_of, blurred, dashes, dot, drawn,
  lasting, page_showing, pages_of, shifted,
}

// Any ruling is as faint as the strokes' edges.
fn expect_one_timed_page(darkness: Int, edge: Int, across: Int, down: Int, is_ruled: Bool) {
  lines: List<Patch> = [between(8, 12, 184, 13), between(8, 76, 184, 77)]
  filmed = [(0, 0), (across, down)].map(((x, y)) => Scene {
    background: drawn(shifted(lines, x, y), if is_ruled { edge } else { 0 })
      + blurred(shifted(dashes(30), x, y), darkness, edge),
    grain: 2,
  })

  shown = List.filled_by(20, i => copy filmed[i / 4 % 2])
  expect pages_of(shown, interval: 4s).map(kept => kept.frame) == [4]
}

test "grain and a shake give no second timed page, from blurred edges or faint ruling" (
  darkness: Boldness,
  edge: EdgeDarkness,
  across: Nudge,
  down: Nudge,
  is_ruled: Bool,
) {
  set_time_limit(120s)
  expect_one_timed_page(darkness, edge, across, down, is_ruled)
}

test "a speck of ruling that's taken to be rubbed out in a shake gives no second timed page" {
  expect_one_timed_page(35, 13, 1, 1, true)
}

test "one pixel of a pale pen gets a timed page, as does a bold one that's close to a stroke" {
  (darkness, top) = each((22, 24), (40, 22))
  speck: List<Patch> = [dot(22, top)]
  shown = lasting(5, Scene { strokes: dashes(4) })
    + lasting(3, Scene { strokes: dashes(4), background: drawn(speck, darkness) })
    + lasting(1, Scene { strokes: dashes(4) })
  expect pages_of(shown, interval: 4s)
    == [page_showing(4, dashes(4)), page_showing(8, dashes(4) + speck)]
}

test "a pale stroke that crosses a timed page's writing is whole on the next" {
  upright: List<Patch> = [between(22, 10, 24, 30)]
  shown = lasting(5, Scene { strokes: dashes(4) })
    + lasting(3, Scene { strokes: dashes(4), background: drawn(upright, 22) })
  expect pages_of(shown, interval: 4s)
    == [page_showing(4, dashes(4)), page_showing(8, dashes(4) + upright)]
}

test "a pale pen that writes the same again after a wipe gets another timed page" {
  shown = [22, each(0, 7), 22].flat_map(darkness => lasting(4, Scene {
    background: drawn(dashes(4), darkness),
  }))

  expect pages_of(shown, interval: 4s) == [page_showing(4, dashes(4)), page_showing(12, dashes(4))]
}

type Paleness = Int where 22 <= it <= 30
type Ruled = Int where 10 <= it <= 13
type Width = Int where 1 <= it <= 3
type Offset = Int where -2 <= it <= 2

// The shortest still adds a letter's worth to the specks of the ruling.
type Length = Int where 24 <= it <= 120

test "an unbroken stroke along faint ruling is whole on a timed page, however pale" (
  darkness: Paleness,
  ruled: Ruled,
  width: Width,
  offset: Offset,
  length: Length,
) {
  set_time_limit(120s)
  blank = Scene {
    strokes: dashes(4),
    background: drawn([between(8, 60, 184, 61)], ruled),
    grain: 2,
  }

  stroke: List<Patch> = [Patch { left: 30, top: 60 + offset, width: length, height: width }]
  shown = lasting(5, blank)
    + lasting(7, Scene { ..blank, background: blank.background + drawn(stroke, darkness) })

  // Without timed pages, nothing is taken for grain.
  [whole] = pages_of(shown) else panic("it isn't one page")
  expect bitmap_of(stroke).without(whole.writing).is_empty()

  // If it's all beside specks that are on the first page, it passes for their flicker (rule 3).
  pages = pages_of(shown, interval: 4s)
  expect bitmap_of(stroke).apart_from(pages[0].writing).is_empty()
    or pages.any(kept => bitmap_of(stroke).without(kept.writing).is_empty())
}
