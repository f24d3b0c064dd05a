import ./scenes {
  Clothes, Patch, Ruling, Scene, Teacher, between, bitmap_of, separate, stroke_at, teacher_at,
}

const writing: List<Patch> = [stroke_at(0), stroke_at(2), stroke_at(3), stroke_at(5)]

// Shows the scenes to a viewer that knows of `writing`, and returns what it makes of the last.
fn sight_of(shown: [Scene]) -> Sight {
  var viewer = Viewer.new(Extent.whole(scenes.width, scenes.height), scenes.pen, 3, 60)
  sights = ([Scene { strokes: writing }] + shown).map(scene => {
    layers = separate(scene.pixels(), scenes.width, scenes.height, scenes.pen)
    viewer.look(layers, bitmap_of(writing)).sight(layers.faint, layers.faint)
  })

  sights[shown.size]
}

fn Sight.erased(self) -> Bitmap { @bare.intersection(bitmap_of(writing)) }

test "writing is seen under any exposure" {
  sight = sight_of([Scene { strokes: writing, exposure: each(45, 100, 120) }])
  expect sight.marked == bitmap_of(writing)
  expect sight.erased().is_empty()
}

test "a wiped stroke is bare" {
  sight = sight_of([Scene { strokes: writing[1..], exposure: each(80, 100) }])
  expect sight.erased() == bitmap_of(writing[..1])
}

test "a board that's all wiped is bare" {
  expect sight_of([Scene {}]).erased() == bitmap_of(writing)
}

test "covered writing is not marked, bright or bare, on whichever side the rest is" {
  teacher = teacher_at(each(61, 64, 68), each(Clothes.all))
  sight = sight_of([Scene { strokes: writing, teacher }, Scene { strokes: writing, teacher }])
  expect sight.erased().is_empty()
  expect sight.bright.intersection(bitmap_of(writing)).is_empty()
  expect sight.marked.intersection(bitmap_of(writing[1..3])).is_empty()
  expect sight.marked.without(bitmap_of(writing)).is_empty()
  expect sight.marked.has(20, 26) and sight.marked.has(170, 66)
}

test "nothing is bare when the whole view is blocked, or the lights are off" {
  body = Patch { left: 0, top: 0, width: scenes.width, height: scenes.height }
  blocked = Scene { strokes: writing, teacher: Teacher { body, clothes: each(Clothes.all) } }
  expect sight_of([blocked, blocked]).bare.is_empty()
  expect sight_of([Scene { exposure: 3 }]).bare.is_empty()
}

test "the board is found again after a cut to other writing in other light" {
  sight = sight_of([Scene { strokes: [stroke_at(1)], exposure: 80 }])
  expect sight.marked == bitmap_of([stroke_at(1)])
  expect sight.erased() == bitmap_of(writing)
}

test "a pen in the teacher's hand isn't a mark" {
  held = Patch { left: 124, top: 45, width: 14, height: 3 }
  sight = sight_of([Scene { strokes: writing + [held], teacher: teacher_at(64, :gray) }])
  expect sight.marked.intersection(bitmap_of([held])).is_empty()
}

test "a figure that shows only as a moving outline covers the writing" {
  outlined = [60, 65].map(left => {
    sides = [left, left + 56].map(x => Patch { left: x, top: 0, width: 2, height: scenes.height })
    Scene { strokes: [stroke_at(0), stroke_at(5)] + sides }
  })

  expect sight_of(outlined).erased().is_empty()
}

test "a shirt that can't be told from the board hasn't erased what's below the head" {
  head = Teacher { body: Patch { left: 84, top: 0, width: 24, height: 20 }, clothes: :gray }
  expect sight_of([Scene { strokes: [stroke_at(0), stroke_at(5)], teacher: head }])
    .erased()
    .is_empty()
}

test "new writing below a head shows what it replaced to be erased" {
  head = Teacher { body: Patch { left: 84, top: 0, width: 24, height: 20 }, clothes: :gray }
  replacement = Patch { ..stroke_at(3), top: 72 }
  covered = Scene { strokes: [stroke_at(0), stroke_at(5)], teacher: head }
  written = Scene { ..covered, strokes: covered.strokes + [replacement] }
  expect sight_of([covered, written]).erased() == bitmap_of([stroke_at(3)])

  // If it comes with the head, it may be a print.
  expect sight_of([written]).erased().is_empty()
}

test "a stroke that's near the teacher, but doesn't touch her, is seen" {
  near = Patch { left: 138, top: 45, width: 14, height: 3 }
  sight = sight_of([Scene { strokes: writing + [near], teacher: teacher_at(64, :gray) }])
  expect bitmap_of([near]).without(sight.marked).is_empty()
}

// Her shirt has a button, which looks like new writing.
fn close_up(clothes: Clothes, width: Int) -> Scene {
  body = Patch { left: 0, top: 0, width, height: scenes.height }
  Scene { strokes: writing, teacher: Teacher { body, clothes, has_button: true } }
}

test "a teacher who fills half the frame isn't a new board" {
  expect sight_of(List.filled(4, close_up(each(Clothes.all), 120))).erased().is_empty()
}

test "a teacher who fills half of the first frame isn't the board" {
  var viewer = Viewer.new(Extent.whole(scenes.width, scenes.height), scenes.pen, 3, 60)
  layers = separate(close_up(:gray, 104).pixels(), scenes.width, scenes.height, scenes.pen)
  sight = viewer.look(layers, bitmap_of([])).sight(layers.faint, layers.faint)
  expect sight.marked == bitmap_of([stroke_at(5)])
  expect not sight.bare.has(50, 5)
}

// The cells at her outline are left out, since that's lost where it runs beside a line (LIMITS.md).
test "a pale shirt isn't bare board in the first frames, wherever she stands" {
  set_time_limit(120s)
  (ruling, clothes, top) = (each(Ruling.all), each(Clothes.pale, Clothes.white), each(0..=40))
  for left in top % 13..132 by 13 {
    teacher = Teacher { body: between(left, top, left + 60, scenes.height), clothes }
    middle = bitmap_of([between(left + 8, top + 8, left + 52, scenes.height)])
    var viewer = Viewer.new(Extent.whole(scenes.width, scenes.height), scenes.pen, 3, 60)
    for noise_seed in 0..3 {
      pixels = Scene { strokes: ruling.lines(), teacher, noise_seed }.pixels()
      layers = separate(pixels, scenes.width, scenes.height, scenes.pen)
      expect middle.inside(viewer.look(layers, middle.cleared()).surely_clear).is_empty()
    }
  }
}

test "a panel that was wiped as its light changed is found again where it's written on" {
  written = close_up(:white, 120)
  blank = Scene {
    ..written,
    teacher: written.teacher.map(her => Teacher { ..her, has_button: false }),
  }

  expect sight_of([blank] + List.filled(62, written)).erased() == bitmap_of(writing[..1])

  // If the mark comes with it, it may be a button.
  expect sight_of(List.filled(63, written)).erased().is_empty()
}
