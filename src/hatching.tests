// The rules in NOTES.md, tried on whole lessons with a hatched area.
import ./scenes {
  Inset, Paint, Patch, Scene, between, bitmap_of, dashes, lasting, pages_of, shifted,
}

type Slope = upright | level | slanted | crossed
type Thickness = Int where 2 <= it <= 6
type Spare = Int where 0 <= it <= 3

// Its gaps are wider than its strokes by `spare`, and are at least 3 pixels wide.
data Hatching { slope: Slope, thickness: Thickness, spare: Spare, inset: (Inset, Inset) }

// Returns each stroke of an area that's 96 pixels by 60.
fn Hatching.strokes(self) -> List<List<Patch>> {
  (thickness, step) = (Int(@thickness), @thickness + max(@thickness + @spare, 3))
  down = List.filled_by(96 / step, i => between(step * i, 0, step * i + thickness, 60))
  across = List.filled_by(60 / step, i => between(0, step * i, 96, step * i + thickness))
  strokes: List<List<Patch>> = match @slope {
    :upright => down.map(line => List.filled(1, line))
    :level => across.map(line => List.filled(1, line))
    :crossed => (down + across).map(line => List.filled(1, line))
    :slanted => down.map(line => List.filled_by(60, y => {
      Patch { left: line.left + y / 4, top: y, width: thickness, height: 1 }
    }))
  }

  strokes.map(stroke => shifted(stroke, 16 + @inset.0, 16 + @inset.1))
}

test "any hatching is whole on its own board's page, however it's drawn" (
  hatching: Hatching,
  is_one_by_one: Bool,
  has_label: Bool,
) {
  set_time_limit(120s)
  label = List.filled(Int(has_label), between(136, 40, 170, 42))
  strokes = hatching.strokes()
  var shown = lasting(3, Scene { strokes: label })
  if is_one_by_one {
    for count in 1..strokes.size {
      shown.push(Scene { strokes: label + strokes[..count].flatten() })
    }
  }

  boards: List<List<Patch>> = [label + strokes.flatten(), [], dashes(4)]
  pages = pages_of(shown + boards.flat_map(board => lasting(3, Scene { strokes: board })))
  expect pages.map(kept => kept.writing) == [bitmap_of(boards[0]), bitmap_of(boards[2])]
  expect pages.all(kept => kept.corrected.is_empty())
}

test "stripes that run up to a head or off the board are clothes, and so are closer ones" {
  (thickness, bottom, has_head) = each((4, 80, true), (4, 96, false), (5, 80, false))
  stripes = List.filled_by(8, i => between(88 + 8 * i, 24, 88 + 8 * i + thickness, bottom))
  head = List.filled(Int(has_head), between(104, 2, 132, 24))
  clear = Scene { strokes: dashes(3) + [between(100, 50, 140, 52)] }
  cloth: List<Paint> = [Paint { patch: between(88, 24, 152, bottom), percent: 100 }]
  in_front = cloth + (stripes + head).map(patch => Paint { patch, percent: 25 })
  [only] = pages_of(lasting(3, clear) + lasting(6, Scene { ..clear, in_front })) else {
    panic("it isn't one page")
  }

  expect only.writing == bitmap_of(clear.strokes) and only.corrected.is_empty()
}
