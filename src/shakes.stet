// Finds the thin strokes that a shake keeps from settling, since it moves them off their own
// pixels.
import ./bitmap { Bitmap, cell_size }
import ./extent { Extent }
import ./mask { Mask, Spot }
import ./settling { Length, Window }
import ./strokes { Layers, Pen }

pub type Shakes {
  // The dark pixels of each of the window's looks, and the marks and clear cells of the last.
  darks: Deque<Bitmap> = Deque(),
  faint: Bitmap,
  clear: Mask,
  // For how many more looks the window has a jump in it.
  jumpy_for: Size = 0,
  length: Length,
  pen: Pen,
  letter: Int,
}

pub fn Shakes.new(extent: Extent, length: Length, pen: Pen) -> Shakes {
  faint = Bitmap.empty(extent.width, extent.height)
  Shakes { faint, clear: faint.cells(), length, pen, letter: extent.letter_size() }
}

// Takes each look that the window does, its cells that are in `clear` view, and the known writing.
pub fn Shakes.follow(edit self, layers: Layers, clear: Mask, ink: Bitmap) {
  @jumpy_for = if @has_jump(layers, clear, ink) { @length - 1 } else { max(@jumpy_for - 1, 0) }
  if @darks.size == @length { @darks.pop_front() }
  @darks.push_back(layers.dark)
  @faint = layers.faint
  @clear = clear
}

// A thin stroke has left its pixels, and others within two of them have turned dark. Grain seldom
// does both at once. But new writing in the place of old does, and then more has plainly gone.
fn Shakes.has_jump(self, layers: Layers, clear: Mask, ink: Bitmap) -> Bool {
  last = @darks.last() else return false
  left = last.without(layers.faint).inside((copy clear).intersection(@clear))
  not left.spread().spread().intersection(layers.dark).without(@faint).is_empty()
    and left.intersection(ink).apart_from(layers.faint).count() < @letter
}

// Returns those of the last look's `dark` pixels that haven't been `steady` throughout the window,
// but belong to a stroke that has only moved by a pixel.
pub fn Shakes.find(self, dark: Bitmap, steady: Bitmap, window: Window) -> Bitmap {
  claim result.fits(dark)
  claim every pixel: Spot {
    if result.holds(pixel) { dark.holds(pixel) and window.always_nearly_shows(pixel) }
  }

  if @jumpy_for == 0 { return dark.cleared() }
  unsteady = dark.without(steady)
  wavering = window.nearly_steady(unsteady)
  if wavering.is_empty() { return wavering }
  shaken = wavering.intersection(@moved(wavering, unsteady))

  // Grain moves a few pixels at the edges of strokes that settle anyway.
  is_grain = shaken.count() < @letter and shaken.apart_from(steady).is_empty()
  if is_grain { shaken.cleared() } else { shaken }
}

fn Shakes.moved(self, wavering: Bitmap, unsteady: Bitmap) -> Bitmap {
  near = wavering.cells().grown(@pen.ceil_div(cell_size))
  var moved = copy wavering, ever_dark = wavering.cleared()
  for dark in @darks {
    // Grain is often faint, but it's seldom dark.
    moved = moved.without(moved.apart_from(dark))
    ever_dark = dark.inside(near).union(ever_dark)
  }

  // A stroke that grows or flickers leaves no pixel, and one that's rewritten moves by more.
  left = ever_dark.without(@faint)
  changed = unsteady.inside(near).without(wavering).union(left.apart_from(@faint))
  moved.intersection(left.around(@pen)).without(changed.around(@pen))
}
