// The rules in NOTES.md, tried on whole lessons on a board that's partly in deep shade.
import ./notebook { Page }
import ./scenes { Fitting, Patch, Scene, between, bitmap_of, height, lasting, pages_of, shifted }

const first: List<Patch> = [20, 32, 44].map(top => between(12, top, 44, top + 2))
const second: List<Patch> = shifted(first, 0, 30)

fn page(frame: Size, strokes: [Patch]) -> Page {
  Page { frame, writing: bitmap_of(strokes), corrected: bitmap_of([]) }
}

test "what's written on the shaded side of a sunlit board gets its pages" {
  fittings: List<Fitting> = [Fitting { patch: between(0, 0, 72, height), percent: 70 }]
  shown = [[], first, [], second].flat_map(strokes => lasting(3, Scene { fittings, strokes }))
  expect pages_of(shown) == [page(6, first), page(12, second)]
}
