// The rules in NOTES.md, tried on whole lessons with --every. Those about grain are in haze.tests.
import random
import ./lesson { Left, Script, Top, Wobble, acted_out, answer, any_writing, board, page, wobbling }
import ./notebook { Page }
import ./scenes {
  Clothes, Patch, Ruling, Scene, bitmap_of, dashes, dot, lasting, page_showing, pages_of, squares,
  standing,
}

type Seconds = Int where 1 <= it <= 12

test "with timed pages, what has settled is on a page by the next time, and pages are in order" (
  script: Script,
  seconds: Seconds,
) {
  set_time_limit(120s)
  shown = acted_out(script)
  pages = pages_of(shown, interval: Duration.from_seconds(seconds))
  for i in 1..pages.size { expect pages[i - 1].frame < pages[i].frame <= shown.size }

  written = bitmap_of(shown.flat_map(scene => copy scene.strokes))
  for kept in pages {
    expect not kept.is_blank() and kept.writing.union(kept.corrected).without(written).is_empty()
  }

  for end in 3..=shown.size {
    sent = pages.filter(kept => kept.frame <= end.round_up(seconds))
    for stroke in shown[end - 1].strokes {
      if shown[end - 3..end].all(scene => scene.shows(stroke)) {
        pixels = bitmap_of([stroke])
        expect sent.any(kept => pixels.without(kept.writing).without(kept.corrected).is_empty())
      }
    }
  }
}

test "an unchanging board gives one timed page, at the first time after it has settled" (
  ruling: Ruling,
  left: Left,
  top: Top,
  clothes: Clothes,
  seconds: Seconds,
) {
  set_time_limit(120s)
  clear = Scene { strokes: ruling.lines() + board([0, 3, 4]).strokes }
  covered = Scene { ..clear, teacher: standing(left, top, clothes) }
  shown = lasting(3, clear) + lasting(6, covered) + lasting(4, clear)
  expect pages_of(shown, interval: Duration.from_seconds(seconds))
    == [page_showing(3.round_up(seconds), clear.strokes)]
}

test "a blank board gets no timed page, but a dot does" {
  expect pages_of(lasting(9, board([])), interval: 4s) == [page(9, [])]
  dotted = dashes(4) + [dot(100, 60)]
  shown = lasting(4, Scene { strokes: dashes(4) }) + lasting(9, Scene { strokes: dotted })
  expect pages_of(shown, interval: 4s) == [page_showing(4, dashes(4)), page_showing(8, dotted)]
}

test "a slow wipe gives one page of the whole board, wherever in it a time falls" {
  set_time_limit(120s)
  seconds = each(4..12)
  shown = lasting(4, Scene { strokes: dashes(20) })
    + List.filled_by(20, i => Scene { strokes: dashes(19 - i) })

  // Its third dash makes it substantial, and that's seen in the ninth frame.
  expect pages_of(shown, interval: Duration.from_seconds(seconds))
    == [page_showing(if seconds < 9 { seconds } else { 4 }, dashes(20))]
}

test "a correction that has just been made is gray on a timed page, and marks its place" {
  (slip, next) = ([answer(0, 10)], [answer(2, 10)])
  boards = [dashes(20) + slip, dashes(20), dashes(20) + next, dashes(20)]
  expect pages_of(boards.flat_map(strokes => lasting(3, Scene { strokes })), interval: 6s) == [
    Page { ..page_showing(6, dashes(20)), corrected: bitmap_of(slip) },
    page_showing(9, dashes(20) + next),
  ]
}

test "a wipe that began before a timed page gets no other, even if writing settles meanwhile" {
  shown = lasting(4, board([0])) + [board([0, 4])] + lasting(5, board([4]))
  expect pages_of(shown, interval: 6s) == [page(6, [0]), page(10, [4])]
}

test "a flicker or a shake gives no second timed page, even during a wipe" (
  wobble: Wobble,
  is_squared: Bool,
  is_wiped: Bool,
  seconds: Seconds,
  seed: u32,
) {
  set_time_limit(120s)
  var rng = random.new(seed)
  lines = if is_squared { squares(16, first: 3) } else { List<Patch>() }
  writing = any_writing(edit rng)
  boards = [0, 0, 30, 60, 90, 90, 90].map(wiped_to => {
    lines + writing.filter(mark => not is_wiped or mark.left >= wiped_to)
  })

  shown = lasting(3, Scene { strokes: lines + writing }) + wobbling(boards, wobble, edit rng)
  [only] = pages_of(shown, interval: Duration.from_seconds(seconds)) else panic("it isn't one page")
  expect bitmap_of(lines + writing).without(only.writing).without(only.corrected).is_empty()
}
