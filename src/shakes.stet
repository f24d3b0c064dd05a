// Finds the thin strokes that a shake keeps from settling, since it moves them off their own
// pixels.
import ./bitmap { Bitmap, cell_size }
import ./mask { Spot }
import ./settling { Length, Window }
import ./strokes { Layers, Pen }

pub type Shakes {
  // The dark pixels of each of the window's looks, and the marks of the last.
  darks: Deque<Bitmap> = Deque(),
  faint: Bitmap,
  length: Length,
  pen: Pen,
}

pub fn Shakes.new(width: Size, height: Size, length: Length, pen: Pen) -> Shakes {
  Shakes { faint: Bitmap.empty(width, height), length, pen }
}

// Takes each look that the window does.
pub fn Shakes.follow(edit self, layers: Layers) {
  if @darks.size == @length { @darks.pop_front() }
  @darks.push_back(layers.dark)
  @faint = layers.faint
}

// Takes the last look's dark pixels that haven't been marked throughout the window. Returns those
// that belong to a stroke that has only moved by a pixel.
pub fn Shakes.find(self, unsteady: Bitmap, window: Window) -> Bitmap {
  claim result.fits(unsteady)
  claim every pixel: Spot {
    if result.holds(pixel) { unsteady.holds(pixel) and window.always_nearly_shows(pixel) }
  }

  wavering = window.nearly_steady(unsteady)
  if wavering.is_empty() { wavering } else { wavering.intersection(@moved(wavering, unsteady)) }
}

fn Shakes.moved(self, wavering: Bitmap, unsteady: Bitmap) -> Bitmap {
  near = wavering.cells().grown(@pen.ceil_div(cell_size))
  var moved = copy wavering, ever_dark = wavering.cleared()
  for dark in @darks {
    // Grain is often faint, but it's seldom dark.
    moved = moved.without(moved.apart_from(dark))
    ever_dark = dark.inside(near).union(ever_dark)
  }

  // A stroke that grows or flickers leaves no pixel, and one that's rewritten moves by more.
  left = ever_dark.without(@faint)
  changed = unsteady.inside(near).without(wavering).union(left.apart_from(@faint))
  moved.intersection(left.around(@pen)).without(changed.around(@pen))
}
