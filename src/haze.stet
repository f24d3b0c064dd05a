// Tells grain from new writing, so that a board that hasn't changed gets no second timed page.
//
// Blurred edges, faint ruling and old stains are too pale to be writing. But now and then grain
// makes a pixel of one dark enough to settle, and a shake can move that clear of the known writing.
import ./bitmap { Bitmap, cell_size }
import ./extent { Extent }
import ./grid { Cell }
import ./mask { Mask }
import ./regions { Region, pieces_of }
import ./settling { Window }
import ./strokes { Layers }
import ./traces { plainly_dark }

// The marks that have lasted a settling time, however pale, and haven't gone since.
pub type Haze { marks: Bitmap, letter: Int }

pub fn Haze.new(extent: Extent) -> Haze {
  Haze { marks: Bitmap.empty(extent.width, extent.height), letter: extent.letter_size() }
}

// Takes the full window after each look.
pub fn Haze.follow(edit self, window: Window) {
  steady = window.steady().sight
  @marks = @marks.without(steady.bare).union(steady.marked)
}

// Returns the dark pixels that may be just grain, and aren't part of a stroke that's plainly new.
pub fn Haze.specks(self, layers: Layers, saved: Bitmap) -> Bitmap {
  added = layers.dark.without(saved)

  // One pixel is for a shake, and the other for the gaps that grain leaves in a pale mark.
  near = added.intersection(@marks.spread().spread())
  doubtful = near.without(plainly_dark(near, layers.darkness))
  if doubtful.is_empty() { return doubtful }
  specks = doubtful.without(added.joined_to(added.without(doubtful).apart_from(saved)))
  apart = specks.apart_from(saved)
  if apart.is_empty() { return specks }

  // A stroke that's drawn along the ruling runs through the specks of that which are on the page.
  // But the blurred edge of a bold stroke isn't another.
  bold = plainly_dark(layers.dark.intersection(saved.spread()), layers.darkness)
  pale = layers.dark.apart_from(bold)
  specks.without(@unbroken_strokes(pale.joined_to(apart), saved))
}

// Returns those pieces of the marks that each have a letter's worth that isn't `saved`.
fn Haze.unbroken_strokes(self, marks: Bitmap, saved: Bitmap) -> Bitmap {
  strokes = pieces_of(marks).filter(piece => count_without(piece, saved) >= @letter)
  if strokes.is_empty() { return marks.cleared() }
  var pixels = Mask.empty(cell_size * marks.columns, marks.height)
  for stroke in strokes { stroke.paint(edit pixels) }
  Bitmap.drawn(marks.cells(), marks.height, (x, y) => pixels.has(Cell { x, y }))
}

fn count_without(piece: Region, saved: Bitmap) -> Int {
  var count = 0
  for run in piece.runs {
    for x in run.start..run.end { count += Int(not saved.has(x, run.y)) }
  }

  count
}
