// Remembers where corrections were made, since a run of answers may follow there.
import ./bitmap { Bitmap }
import ./extent { Extent }
import ./strokes { Pen }

// A correction of less than a letter's worth may be just the first part of an answer. `rest` is the
// ink that it left beside it.
data Scrap { removed: Bitmap, rest: Bitmap }

pub type Places {
  // Within a pen's width of what a correction of a letter's worth removed.
  marked: Bitmap,
  // Where strokes have been written since their place was marked.
  answers: Bitmap,
  last_scrap: Scrap? = none,
  pen: Pen,
  letter: Int,
}

pub fn Places.new(extent: Extent, pen: Pen) -> Places {
  blank = Bitmap.empty(extent.pixels.width, extent.pixels.height)
  Places { marked: blank, answers: blank, pen, letter: extent.letter_size() }
}

// Takes what a correction left bare, all that it took out of the picture, and the ink that it left.
pub fn Places.add_correction(edit self, wiped: Bitmap, taken: Bitmap, ink: Bitmap) {
  removed = @with_earlier_parts(wiped)
  place = removed.union(taken).around(@pen)
  if removed.count() >= @letter {
    @marked = @marked.union(place)
    @last_scrap = none
  } else {
    @last_scrap = Scrap { removed, rest: place.intersection(ink) }
  }
}

pub fn Places.add_strokes(edit self, strokes: Bitmap) {
  @answers = strokes.intersection(@marked).union(@answers)
  if edit @last_scrap is some(scrap) { scrap.rest = scrap.rest.without(strokes) }
}

pub fn Places.forget_scrap(edit self) { @last_scrap = none }

// Whether a letter's worth of later writing has gone from the places.
pub fn Places.loses_an_answer(self, wiped: Bitmap) -> Bool {
  removed = @with_earlier_parts(wiped).intersection(@marked)
  if removed.count() < @letter { return false }

  // Where an answer lies on the one before it, the board was never seen bare, so no stroke was
  // added. Those pixels are found by following the strokes that lead into them.
  var answer = removed.intersection(@answers)
  for _ in 0..@pen {
    if answer.is_empty() or answer.count() >= @letter { break }
    answer = answer.spread().intersection(removed)
  }

  answer.count() >= @letter
}

// Answers that are rubbed out a part at a time mustn't pile up either.
fn Places.with_earlier_parts(self, wiped: Bitmap) -> Bitmap {
  match @last_scrap {
    some(scrap) if not wiped.intersection(scrap.rest).is_empty() => wiped.union(scrap.removed)
    else => wiped
  }
}
