// Finds what's left of rubbed-out writing where it touches other marks.
//
// Such a pixel is bright but never bare, and so is the edge of a stroke that flickers or shakes. So
// it's only a remnant if the writing near it has plainly changed.
import ./bitmap { Bitmap }
import ./extent { Extent }
import ./strokes { Pen, letter_span }
import ./visibility { Sight }

pub type Remnants {
  // The pixels that haven't settled since the writing near them changed.
  suspect: Bitmap,
  extent: Extent,
  pen: Pen,
  letter: Int,
}

pub fn Remnants.new(extent: Extent, pen: Pen) -> Remnants {
  Remnants {
    suspect: Bitmap.empty(extent.pixels.width, extent.pixels.height),
    extent,
    pen,
    letter: extent.letter_size(),
  }
}

// Takes the picture of the board, and what has been seen for the settling time. Returns the ink
// that isn't bare, but belonged to writing that has gone.
pub fn Remnants.find(edit self, ink: Bitmap, steady: Sight) -> Bitmap {
  require steady.marked.bytes.size == ink.bytes.size

  settled = steady.marked
  @suspect = @suspect.without(settled)
  faded = ink.intersection(steady.bright)
  if faded.is_empty() { return faded }

  changed = ink.intersection(steady.bare).union(settled.without(ink.spread()))
  if not changed.is_empty() {
    @suspect = changed.around(letter_span(@pen)).without(settled).union(@suspect)
  }

  // An unsure cell may be bare in a moment, and its writing then belongs to that erasure.
  unsure = Bitmap.of_cells(steady.unsure, ink.height)
  var rubbed = faded.without(steady.bare).without(unsure).intersection(@suspect)
  if not rubbed.is_empty() and has_shaken(settled, ink, @extent) { rubbed.bytes.fill(0) }
  if rubbed.is_empty() { rubbed } else { @with_shared_pixels(rubbed, ink, settled) }
}

const shakes: List<(Int, Int)> = [
  (-1, -1),
  (0, -1),
  (1, -1),
  (-1, 0),
  (1, 0),
  (-1, 1),
  (0, 1),
  (1, 1),
]

// Whether all that has settled is ink that has moved one pixel. Lines that would only have slid
// along themselves don't show that.
fn has_shaken(settled: Bitmap, ink: Bitmap, extent: Extent) -> Bool {
  shakes.any(
    shake => fits(settled, ink, shake, extent) and not fits(settled, settled, shake, extent)
  )
}

// A line is taken to go on past the board's edge.
fn fits(marks: Bitmap, onto: Bitmap, shake: (Int, Int), extent: Extent) -> Bool {
  (across, down) = shake
  marks.all((x, y) => {
    if extent.has(x + across, y + down) { return onto.has(x + across, y + down) }
    if extent.has(x + across, y) { return onto.has(x + across, y) }
    onto.has(x, if extent.has(x, y + down) { y + down } else { y })
  })
}

// Where a new stroke lies on the old, the pixels that they share would make the rest of it pass for
// their edge. So they go too, to be written again as part of it, if the marks around the remnants
// have grown by more than flicker would add.
fn Remnants.with_shared_pixels(self, rubbed: Bitmap, ink: Bitmap, settled: Bitmap) -> Bitmap {
  near = rubbed.around(2).intersection(settled)
  added = near.without(ink).count()
  if 2 * added < @letter or 3 * added <= near.count() { return rubbed }
  near.intersection(ink).union(rubbed)
}
