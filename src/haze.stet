// Tells grain from new writing, so that a board that hasn't changed gets no second timed page.
//
// Blurred edges, faint ruling and old stains are too pale to be writing. But now and then grain
// makes a pixel of one dark enough to settle, and a shake can move that clear of the known writing.
import ./bitmap { Bitmap }
import ./settling { Window }
import ./strokes { Layers }
import ./traces { plainly_dark }

// The marks that have lasted a settling time, however pale, and haven't gone since.
pub type Haze { marks: Bitmap }

pub fn Haze.new(width: Size, height: Size) -> Haze { Haze { marks: Bitmap.empty(width, height) } }

// Takes the full window after each look.
pub fn Haze.follow(edit self, window: Window) {
  steady = window.steady().1
  @marks = @marks.without(steady.bare).union(steady.marked)
}

// Returns the dark pixels that may be just grain, and aren't joined to a stroke that's plainly new.
pub fn Haze.specks(self, layers: Layers, saved: Bitmap) -> Bitmap {
  added = layers.dark.without(saved)

  // One pixel is for a shake, and the other for the gaps that grain leaves in a pale mark.
  near = added.intersection(@marks.spread().spread())
  doubtful = near.without(plainly_dark(near, layers.darkness))
  if doubtful.is_empty() { return doubtful }
  doubtful.without(added.joined_to(added.without(doubtful).apart_from(saved)))
}
