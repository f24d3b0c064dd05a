import ./scenes { Patch, Place, bitmap_of, stroke_at }

fn strokes(places: [Place]) -> Bitmap { bitmap_of(places.map(place => stroke_at(place))) }

// With all six strokes on the board, wiping one is a correction, and wiping two is substantial.
fn notebook_with(places: [Place]) -> Notebook {
  var notebook = Notebook.new(scenes.width, scenes.height, 30, 10)
  notebook.write(strokes(places))
  notebook
}

fn page(frame: Size, writing: [Place], corrected: [Place] = []) -> Page {
  Page { frame, writing: strokes(writing), corrected: strokes(corrected) }
}

const all: List<Place> = [0, 1, 2, 3, 4, 5]

test "a slow wipe gives one page, of the board as it was when the wipe began" {
  var notebook = notebook_with(all)
  expect notebook.erase(strokes([0]), 20) is none
  expect notebook.erase(strokes([1]), 30) == page(20, all)
  for place in all { expect notebook.erase(strokes([place]), 31 + place) is none }
  expect notebook.finish(50) is none
}

test "a correction gets no page, and is on the next one" {
  var notebook = notebook_with(all)
  expect notebook.erase(strokes([0]), 20) is none
  expect notebook.finish(50) == page(50, all[1..], corrected: [0])
}

test "a pause parts a correction from the wipe after it" {
  var notebook = notebook_with(all)
  expect notebook.erase(strokes([0]), 20) is none
  expect notebook.erase(strokes([1]), 31) == page(31, all[1..], corrected: [0])
}

test "so does writing" {
  var notebook = notebook_with(all[..5])
  expect notebook.erase(strokes([0]), 20) is none
  notebook.write(strokes([5]))
  expect notebook.erase(strokes([1]), 22) == page(22, all[1..], corrected: [0])
}

test "what isn't wiped is on the next page too" {
  var notebook = notebook_with([0, 1])
  expect notebook.erase(strokes([0]), 5) == page(5, [0, 1])
  notebook.write(strokes([2]))
  expect notebook.finish(9) == page(9, [1, 2])
}

test "the end of a wipe that's only seen after new writing gets no page" {
  var notebook = notebook_with([0, 1])
  expect notebook.erase(strokes([0]), 5) == page(5, [0, 1])
  notebook.write(strokes([1]))
  notebook.write(strokes([2]))
  expect notebook.erase(strokes([1]), 8) is none
  expect notebook.finish(9) == page(9, [2])
}

test "but old writing that was seen beside the new does" {
  var notebook = notebook_with([0, 1])
  expect notebook.erase(strokes([0]), 5) == page(5, [0, 1])
  notebook.write(strokes([1, 2]))
  expect notebook.erase(strokes([1]), 8) == page(8, [1, 2])
}

test "the same stroke, written again, is a new page" {
  var notebook = notebook_with([0])
  expect notebook.erase(strokes([0]), 5) == page(5, [0])
  notebook.write(strokes([0]))
  expect notebook.finish(9) == page(9, [0])
}

test "the edge of a saved stroke isn't worth a page, but a dot beside it is" {
  var notebook = notebook_with([0, 1])
  expect notebook.erase(strokes([0]), 5) is not none
  notebook.write(bitmap_of([Patch { ..stroke_at(1), height: 4 }]))
  expect notebook.finish(9) is none
  notebook.write(bitmap_of([Patch { ..stroke_at(1), width: 1, height: 5 }]))
  expect notebook.finish(10) is not none
}

test "a blank board gives one page" {
  var notebook = notebook_with([])
  expect notebook.finish(9) == page(9, [])
}
