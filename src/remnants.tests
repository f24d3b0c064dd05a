import ./mask { Mask }
import ./scenes { Patch, bitmap_of, digits, shifted }

// What's seen of a board with these marks, where all but `covered` is in clear view.
fn sight_of(marks: [Patch], covered: [Patch] = []) -> Sight {
  whole = Patch { left: 0, top: 0, width: scenes.width, height: scenes.height }
  (clear, marked) = (bitmap_of([whole]).without(bitmap_of(covered)), bitmap_of(marks))
  Sight {
    marked: clear.intersection(marked),
    bright: clear.without(marked),
    bare: clear.without(marked.spread()),
    unsure: Mask.empty(scenes.width / 8, scenes.height / 8),
  }
}

fn finder() -> Remnants {
  Remnants.new(Extent.whole(scenes.width, scenes.height), scenes.pen)
}

// A line of ruling, and a stroke that lies along it.
const line: List<Patch> = [Patch { left: 0, top: 40, width: scenes.width, height: 1 }]
const along: List<Patch> = [Patch { left: 40, top: 41, width: 8, height: 1 }]

test "a stroke along the ruling is a remnant if writing near it has gone or come" {
  left = each(50, 120)
  (none_yet, number) = (List<Patch>(), digits("7", left, 44))
  (before, after) = each((number, none_yet), (none_yet, number))
  var remnants = finder()
  expect remnants.find(bitmap_of(line + along + before), sight_of(line + after))
    == bitmap_of(if left == 50 { along } else { none_yet })
}

test "a stroke that's only uncovered later is a remnant, unless it was seen to be still there" {
  ink = bitmap_of(line + along)
  var remnants = finder()
  expect remnants.find(ink.union(bitmap_of(digits("7", 50, 44))), sight_of(line, along)).is_empty()
  was_seen = each(false, true)
  if was_seen { expect remnants.find(ink, sight_of(line + along)).is_empty() }
  expect remnants.find(ink, sight_of(line)).is_empty() == was_seen
}

test "a shake leaves no remnant, even beside an erasure" {
  (kept, wiped) = (digits("45", 30, 44), digits("7", 50, 44))
  shake = each(shakes)
  shaken = shifted(line, 0, shake.1) + shifted(kept, shake.0, shake.1)
  var remnants = finder()
  expect remnants.find(bitmap_of(line + kept + wiped), sight_of(shaken)).is_empty()
}
