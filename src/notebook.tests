import ./scenes { Patch, Place, bitmap_of, stroke_at }

fn strokes(places: [Place]) -> Bitmap { bitmap_of(places.map(place => stroke_at(place))) }

// With all six strokes on the board, wiping one is a correction, and wiping two is substantial.
fn notebook_with(places: [Place]) -> Notebook {
  var notebook = Notebook.new(Extent.whole(scenes.width, scenes.height), scenes.pen, 30, 10)
  notebook.write(strokes(places))
  notebook
}

fn page(frame: Size, writing: [Place], corrected: [Place] = []) -> Page {
  Page { frame, writing: strokes(writing), corrected: strokes(corrected) }
}

const all: List<Place> = [0, 1, 2, 3, 4, 5]

test "a slow wipe gives one page, of the board as it was when the wipe began" {
  var notebook = notebook_with(all)
  expect notebook.erase(strokes([0]), 20) is none
  expect notebook.erase(strokes([1]), 30) == page(20, all)
  for place in all { expect notebook.erase(strokes([place]), 31 + place) is none }
  expect notebook.finish(50) is none
}

test "a correction gets no page, and is on the next one" {
  var notebook = notebook_with(all)
  expect notebook.erase(strokes([0]), 20) is none
  expect notebook.finish(50) == page(50, all[1..], corrected: [0])
}

test "a pause parts a correction from the wipe after it" {
  var notebook = notebook_with(all)
  expect notebook.erase(strokes([0]), 20) is none
  expect notebook.erase(strokes([1]), 31) == page(31, all[1..], corrected: [0])
}

test "writing parts a correction from the wipe after it" {
  var notebook = notebook_with(all[..5])
  expect notebook.erase(strokes([0]), 20) is none
  notebook.write(strokes([5]))
  expect notebook.erase(strokes([1]), 22) == page(22, all[1..], corrected: [0])
}

test "what isn't wiped is on the next page too" {
  var notebook = notebook_with([0, 1])
  expect notebook.erase(strokes([0]), 5) == page(5, [0, 1])
  notebook.write(strokes([2]))
  expect notebook.finish(9) == page(9, [1, 2])
}

test "the end of a wipe that's only seen after new writing gets no page" {
  var notebook = notebook_with([0, 1])
  expect notebook.erase(strokes([0]), 5) == page(5, [0, 1])
  notebook.write(strokes([1]))
  notebook.write(strokes([2]))
  expect notebook.erase(strokes([1]), 8) is none
  expect notebook.finish(9) == page(9, [2])
}

test "old writing that was seen beside the new gets a page when it's wiped" {
  var notebook = notebook_with([0, 1])
  expect notebook.erase(strokes([0]), 5) == page(5, [0, 1])
  notebook.write(strokes([1, 2]))
  expect notebook.erase(strokes([1]), 8) == page(8, [1, 2])
}

test "the same stroke, written again, is a new page" {
  var notebook = notebook_with([0])
  expect notebook.erase(strokes([0]), 5) == page(5, [0])
  notebook.write(strokes([0]))
  expect notebook.finish(9) == page(9, [0])
}

test "the edge of a saved stroke isn't worth a page, but a dot beside it is" {
  var notebook = notebook_with([0, 1])
  expect notebook.erase(strokes([0]), 5) is not none
  notebook.write(bitmap_of([Patch { ..stroke_at(1), height: 4 }]))
  expect notebook.finish(9) is none
  notebook.write(bitmap_of([Patch { ..stroke_at(1), width: 1, height: 5 }]))
  expect notebook.finish(10) is not none
}

test "what has faded is on its own board's page, and on no later one unless it's back" {
  var notebook = notebook_with([0, 1])
  notebook.fade(strokes([1]))
  expect notebook.erase(strokes([0]), 5) == page(5, [0, 1])
  next: List<Place> = if each(false, true) { [1, 2] } else { [2] }
  notebook.write(strokes(next))
  expect notebook.finish(9) == page(9, next)
}

test "a stroke that's beside saved writing is new once that has gone" {
  edge = bitmap_of([Patch { ..stroke_at(1), top: stroke_at(1).top + 3, height: 1 }])
  var notebook = notebook_with([0, 1])
  expect notebook.erase(strokes([0]), 5) is not none
  notebook.write(strokes([1]).union(edge))
  expect notebook.erase(strokes([1]), 6) is none
  notebook.write(edge)
  expect notebook.finish(9) == Page { ..page(9, []), writing: edge }
}

test "a blank board gives one page" {
  var notebook = notebook_with([])
  expect notebook.finish(9) == page(9, [])
}

// A line of pixels between the strokes, where a letter's worth is 8.
fn line(top: Int, length: Int = 8, left: Int = 50) -> Bitmap {
  bitmap_of([Patch { left, top, width: length, height: 1 }])
}

// Writes it, and returns whether rubbing it out gives a page.
fn Notebook.pages_for(edit self, answer: Bitmap) -> Bool {
  @write(answer)
  @erase(answer, @next_frame) is not none
}

test "a correction's place reaches a pen's width" {
  (across, down) = (each(-9, -8, 0, 8, 9), each(-9, -8, 0, 8, 9))
  var notebook = notebook_with(all)
  expect not notebook.pages_for(line(46))
  expect notebook.pages_for(line(46 + down, left: 50 + across))
    == (across.abs() <= 8 and down.abs() <= 8)
}

test "less than a letter's worth marks no place, and gets no page in one, however often" {
  var notebook = notebook_with(all)
  for top in 43..46 { expect not notebook.pages_for(line(top, 7)) }
  expect not notebook.pages_for(line(46))
  for top in 47..50 { expect not notebook.pages_for(line(top, 7)) }
  expect notebook.pages_for(line(50))
}

test "two slips that are far apart don't add up to a place" {
  var notebook = notebook_with(all)
  notebook.write(line(46, 7).union(line(46, 7, left: 120)))
  expect notebook.erase(line(46, 7), 0) is none
  expect notebook.erase(line(46, 7, left: 120), 20) is none
  expect not notebook.pages_for(line(48, left: each(50, 120)))
}

test "writing that was beside a correction already isn't an answer" {
  var notebook = notebook_with(all)
  notebook.write(line(50))
  expect not notebook.pages_for(line(46))
  notebook.write(line(10))
  expect notebook.erase(line(50), 20) is none
}

test "a wipe marks no place, at its small start or at its end" {
  var notebook = notebook_with(all)
  notebook.write(line(46).union(line(10)))
  expect notebook.erase(line(46), 0) is none
  expect notebook.erase(strokes(all), 1) is not none
  expect notebook.erase(line(10), 2) is none
  notebook.write(strokes(all))
  expect not notebook.pages_for(line(each(46, 10)))
}

test "a correction's place outlasts a wipe that follows it after a pause" {
  var notebook = notebook_with(all)
  expect not notebook.pages_for(line(46))
  expect notebook.erase(strokes(all), 20) is not none
  notebook.write(strokes(all))
  expect notebook.pages_for(line(46))
}

test "an answer that's rubbed out slowly gives one page, from when that began" {
  var notebook = notebook_with(all)
  expect not notebook.pages_for(line(46))
  notebook.write(line(48, 16))
  expect notebook.erase(line(48, 4), 5) is none
  expect notebook.erase(line(48, 8), 6)
    == Page { frame: 5, writing: strokes(all).union(line(48, 16)), corrected: line(46) }
  expect notebook.erase(line(48, 16), 7) is none
  expect notebook.finish(9) is none
}

test "an answer counts in full, even where it lies on the one before" {
  var notebook = notebook_with(all)
  notebook.write(line(46, 12))
  expect notebook.erase(line(46, 8), 0) is none
  notebook.write(line(46, 10, left: 58))
  expect notebook.erase(line(46, 10, left: 58), 1) is not none
}

test "older writing that's rubbed out with a later dot doesn't count as an answer" {
  var notebook = notebook_with(all)
  notebook.write(line(50))
  expect not notebook.pages_for(line(46))
  notebook.write(line(46, 4))
  expect notebook.erase(line(50).union(line(46, 4)), 1) is none
}

test "the parts of an answer add up across a pause, but not across its page" {
  var notebook = notebook_with(all)
  expect not notebook.pages_for(line(46))
  notebook.write(line(48, 12))
  expect notebook.erase(line(48, 7), 5) is none
  expect notebook.erase(line(48, 8), 20) is not none
  notebook.write(line(10).union(line(48, 4, left: 58)))
  expect notebook.erase(line(48, 12), 21) is none
}

type Offset = Int where 0 <= it <= 8
type Reach = Int where 1 <= it <= 20
type Step = across(Offset, Offset, Reach) | down(Offset, Offset, Reach) | rub(Offset) | turn
type Steps = List<Step> where it.size <= 12

test "each stroke is whole on one page, whatever it lies on or beside" (steps: Steps) {
  var notebook = notebook_with(all), pages = List<Page>()
  var standing = List<Patch>(), expected = List<Patch>()

  // It starts with a line that's on a page already, and ends by rubbing out what's left.
  opening: List<Step> = [:across(0, 4, 20), :turn]
  for step in opening + steps + List.filled(steps.size + 1, Step.rub(0)) {
    before = bitmap_of(standing).union(strokes(all))
    match step {
      :across(x, y, width) => standing.push(Patch { left: 50 + x, top: 40 + y, width, height: 1 })
      :down(x, y, height) => standing.push(Patch { left: 50 + x, top: 40 + y, width: 1, height })
      :rub(at) => if at < standing.size { _ = standing.remove(at) }
      :turn => {}
    }

    // To turn the page, the six large strokes are wiped and written again.
    board = bitmap_of(standing).union(strokes(all))
    wiped = if step is :turn { strokes(all) } else { before.without(board) }
    if notebook.erase(wiped, notebook.next_frame) is some(made) { pages.push(made) }
    notebook.write(board)

    // A stroke that touches other marks all the way along may be just their edge.
    if not board.without(before.spread()).is_empty() { expected.push(standing[standing.size - 1]) }
  }

  if notebook.finish(notebook.next_frame) is some(made) { pages.push(made) }
  for stroke in expected {
    pixels = bitmap_of([stroke])
    expect pages.any(kept => pixels.without(kept.writing).without(kept.corrected).is_empty())
  }
}

test "a speck on the ruling doesn't put the rest of a wipe on the next page" {
  (ruling, speck) =
    (line(25, 192, left: 0), bitmap_of([Patch { left: 2, top: 22, width: 1, height: 3 }]))
  var notebook = notebook_with([0, 1, 3, 4])
  notebook.write(ruling)
  expect notebook.erase(strokes([0, 1, 3]), 5) is not none
  notebook.write(ruling.union(speck).union(strokes([4])))
  expect notebook.erase(strokes([4]), 6) is none
  expect notebook.finish(9) == Page { ..page(9, []), writing: ruling.union(speck) }
}

test "a remnant that turns bare by itself doesn't start the next erasure early" {
  var notebook = notebook_with(all)
  notebook.write(line(46))
  notebook.remove_remnants(line(46))
  expect notebook.erase(line(46), 15) is none
  expect notebook.erase(strokes(all), 20)
    == Page { frame: 20, writing: strokes(all), corrected: line(46) }
}

test "a speck beside writing that's still hidden doesn't part an answer in two" {
  var notebook = notebook_with(all)
  expect not notebook.pages_for(line(46))
  notebook.write(line(48, 12))
  expect notebook.erase(line(48, 4), 5) is none
  notebook.write(line(51, 2))
  expect notebook.erase(line(48, 12), 6) == Page {
    frame: 5,
    writing: strokes(all).union(line(48, 12)).union(line(51, 2)),
    corrected: line(46),
  }
}
