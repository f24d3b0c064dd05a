// Tells grain from new writing, so that a board that hasn't changed gets no second timed page.
//
// Blurred edges, faint ruling and old stains are too pale to be writing. But now and then grain
// makes a pixel of one dark enough to settle, and a shake can move that clear of the known writing.
import ./bitmap { Bitmap }
import ./extent { Extent }
import ./settling { Window }
import ./strokes { Layers }
import ./traces { plainly_dark }

// The marks that have lasted a settling time, however pale, and haven't gone since.
pub type Haze { marks: Bitmap, letter: Int }

pub fn Haze.new(extent: Extent) -> Haze {
  Haze { marks: Bitmap.empty(extent.width, extent.height), letter: extent.letter_size() }
}

// Takes the full window after each look.
pub fn Haze.follow(edit self, window: Window) {
  steady = window.steady().sight
  @marks = @marks.without(steady.bare).union(steady.marked)
}

// Returns the dark pixels that may be just grain, and aren't part of a stroke that's plainly new.
pub fn Haze.specks(self, layers: Layers, saved: Bitmap) -> Bitmap {
  added = layers.dark.without(saved)

  // One pixel is for a shake, and the other for the gaps that grain leaves in a pale mark.
  near = added.intersection(@marks.spread().spread())
  doubtful = near.without(plainly_dark(near, layers.darkness))
  if doubtful.is_empty() { return doubtful }
  specks = doubtful.without(added.joined_to(added.without(doubtful).apart_from(saved)))
  apart = specks.apart_from(saved)
  if apart.is_empty() { return specks }

  // A stroke that's drawn along the ruling runs through the specks of that which are on the page.
  // But the blurred edge of a bold stroke isn't another.
  bold = plainly_dark(layers.dark.intersection(saved.spread()), layers.darkness)
  pale = layers.dark.apart_from(bold)
  specks.without(@unbroken_strokes(pale.joined_to(apart), saved))
}

// Returns those pieces of the marks that each have a letter's worth that isn't `saved`.
fn Haze.unbroken_strokes(self, marks: Bitmap, saved: Bitmap) -> Bitmap {
  var met = Set<(Int, Int)>(), strokes = Set<(Int, Int)>()
  _ = marks.all((left, top) => {
    if met.has((left, top)) { return true }
    met.add((left, top))
    var piece: List<(Int, Int)> = [(left, top)], followed = 0
    while piece.get(followed) is some((x, y)) {
      followed += 1
      for down in max(y - 1, 0)..y + 2 {
        for across in max(x - 1, 0)..x + 2 {
          if not marks.has(across, down) or met.has((across, down)) { continue }
          met.add((across, down))
          piece.push((across, down))
        }
      }
    }

    if piece.count(((x, y)) => not saved.has(x, y)) >= @letter { strokes.extend(piece) }
    true
  })

  Bitmap.drawn(marks.cells(), marks.height, (x, y) => strokes.has((x, y)))
}
