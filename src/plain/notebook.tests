// Keeps the picture of the board, and decides when it becomes a page.
import ./bitmap { Bitmap }
import ./extent { Extent }
import ./places { Places }
import ./strokes { Pen, letter_span }

pub type Percent = Int where 1 <= it <= 100

pub data Page {
  // When the erasure began, the page was due or the recording ended, as a count of earlier frames.
  frame: Size,
  writing: Bitmap,
  // What small corrections removed since the last page, and so would otherwise be whole on none.
  corrected: Bitmap,
}

pub fn Page.is_blank(self) -> Bool { @writing.is_empty() and @corrected.is_empty() }

// A run of wiping, with no writing and no long pause in it.
data Erasure {
  began: Size,
  latest: Size,
  // What it left bare, which is all that counts toward a page.
  wiped: Bitmap,
  // What it took out of the picture, whether bare or beside another mark.
  removed: Bitmap,
}

pub type Notebook {
  // The picture of the board.
  pub readonly ink: Bitmap,
  // The part of `ink` that has been there since the last page.
  pub readonly saved: Bitmap,
  // The writing that has been added since the last page, whether or not it's still on the board.
  written: Bitmap,
  // The pixels that the next page has to show. That's the same, with whatever it was joined to.
  owed: Bitmap,
  // The ink that has been seen beside the new writing. The rest may have gone in the last wipe,
  // behind the teacher's back.
  current: Bitmap,
  // Where the board has been bare at some time. Ink there is new, and the rest may be ruling.
  once_bare: Bitmap,
  // Where the board has been bright since a mark last settled there. Ink stays there until it's
  // bare or is found to be a remnant, since it may be the edge of a stroke that flickers or shakes.
  faded: Bitmap,
  // Writing that has left the picture, but isn't counted as lost until it's bare.
  remnants: Bitmap,
  places: Places,
  erasure: Erasure? = none,
  last_page_frame: Size? = none,
  // No frame before this one may be passed in.
  next_frame: Size = 0,
  pen: Pen,
  letter: Int,
  substantial: Percent,
  pause_frames: Size,
}

pub fn Notebook.new(
  extent: Extent,
  pen: Pen,
  substantial: Percent,
  pause_frames: Size,
) -> Notebook {
  blank = Bitmap.empty(extent.pixels.width, extent.pixels.height)
  letter = extent.letter_size()
  Notebook {
    ink: blank,
    saved: blank,
    written: blank,
    owed: blank,
    current: blank,
    once_bare: blank,
    faded: blank,
    remnants: blank,
    places: Places.new(extent, pen),
    pen,
    letter,
    substantial,
    pause_frames,
  }
}

// Takes the pixels that have been bright for the settling time.
pub fn Notebook.fade(edit self, bright: Bitmap) { @faded = @faded.union(bright) }

// Takes the pixels that have been bare since `frame`. Returns a page if an erasure has just become
// substantial.
pub fn Notebook.erase(edit self, bare: Bitmap, frame: Size) -> Page? {
  require frame >= @next_frame

  @next_frame = frame + 1
  @once_bare = @once_bare.union(bare)
  if @erasure is some(open) and frame - open.latest > @pause_frames { @end_correction() }
  if @ink.intersection(bare).is_empty() { return none }
  gone = @current.union(@owed).intersection(@ink.union(@remnants)).intersection(bare)
  removed = gone.intersection(@ink)
  @ink = @ink.without(bare)
  @remnants = @remnants.without(bare)
  @saved = @saved.without(bare)

  // The rest of a wipe that already has its page doesn't start another.
  if removed.is_empty() or not @has_new_writing() { return none }

  erasure = match @erasure.take() {
    some(earlier) => Erasure {
      began: earlier.began,
      latest: frame,
      wiped: gone.union(earlier.wiped),
      removed: removed.union(earlier.removed),
    }
    none => Erasure { began: frame, latest: frame, wiped: gone, removed }
  }

  if not @is_substantial(erasure) {
    @erasure = erasure
    return none
  }

  @turn_page(erasure.began, erasure.removed.union(@ink))
}

// Takes ink that's left of writing that has gone. It's drawn with the rest of that writing.
pub fn Notebook.remove_remnants(edit self, remnants: Bitmap) {
  require remnants.bytes.size == @ink.bytes.size

  if remnants.is_empty() { return }
  @remnants = @remnants.union(remnants)
  @ink = @ink.without(remnants)
  @saved = @saved.without(remnants)
  if edit @erasure is some(open) { open.removed = open.removed.union(remnants) }
}

// An erasure is only known to be a correction once it has ended.
fn Notebook.end_correction(edit self) {
  if @erasure.take() is some(ended) { @places.add_correction(ended.wiped, ended.removed, @ink) }
}

fn Notebook.has_new_writing(self) -> Bool { @written.count() >= @letter }

// Earlier corrections count too, or enough of them would make the page unreadable. A large loss is
// weighed against just the new marks, since ruling can outweigh a whole board of writing.
fn Notebook.is_substantial(self, erasure: Erasure) -> Bool {
  lost = @written.without(@ink).without(@remnants).union(erasure.wiped).count()
  (lost >= @letter and @is_enough(lost, @ink))
    or (lost >= 10 * @letter and @is_enough(lost, @ink.intersection(@once_bare)))
    or @places.loses_an_answer(erasure.wiped)
}

fn Notebook.is_enough(self, lost: Int, remaining: Bitmap) -> Bool {
  100 * lost >= @substantial * (lost + remaining.count())
}

// Takes pixels that may only have been hidden when they seemed bare. Ink that's new stays new.
pub fn Notebook.doubt_was_bare(edit self, doubtful: Bitmap) {
  @once_bare = @once_bare.without(doubtful.without(@ink))
}

// Takes the pixels of the strokes that have settled.
pub fn Notebook.write(edit self, settled: Bitmap) {
  @faded = @faded.without(settled)
  @add(settled)
  @owe(settled)
  if @has_new_writing() { @current = @current.union(settled) }
}

fn Notebook.add(edit self, settled: Bitmap) {
  added = settled.without(@ink)
  if added.is_empty() { return }

  // A pixel that touches a stroke is only its blurred edge, and isn't new writing.
  strokes = added.without(@ink.spread())
  if not strokes.is_empty() {
    if @erasure is not none and not @is_early(strokes, settled) { @end_correction() }
    @places.add_strokes(added.joined_to(strokes))
  }

  @ink = added.union(@ink)
}

// As the teacher steps away, a speck of the next answer can settle while most of the last is still
// hidden. The rubbing out hasn't all been seen then, so the speck doesn't end it.
fn Notebook.is_early(self, strokes: Bitmap, settled: Bitmap) -> Bool {
  size = strokes.count()
  size < @letter and size < strokes.around(@pen).intersection(@ink).without(settled).count()
}

fn Notebook.owe(edit self, settled: Bitmap) {
  new = settled.without(@saved.spread())
  @written = @written.union(new)
  @owed = @owed.union(new)
  if not settled.without(@owed).is_empty() { @owe_joined_marks(new, settled) }
}

// A new stroke can't be told from the marks that it lies on or touches, so they're owed with it.
fn Notebook.owe_joined_marks(edit self, new: Bitmap, settled: Bitmap) {
  require settled.bytes.size == @ink.bytes.size

  // Until there's a letter's worth, what may be ruling is only followed a short way. Or else one
  // speck during a wipe would put the rest of that board on the next page.
  if not @has_new_writing() and not new.is_empty() {
    strokes = new.around(letter_span(@pen)).union(@once_bare).intersection(settled).joined_to(new)
    @owed = @owed.union(strokes)
    @written = strokes.without(@saved).union(@written)
  }

  if @has_new_writing() {
    @owed = settled.joined_to(settled.without(@saved).union(@owed)).union(@owed)
  }
}

pub fn Notebook.is_up_to_date(self) -> Bool { @last_page_frame is not none and @owed.count() == 0 }

// Takes the pixels that were bare in the last look. Returns a page if there's anything new.
pub fn Notebook.timed_page(edit self, frame: Size, just_bare: Bitmap) -> Page? {
  if @owed.is_empty() { return none }
  if @erasure is some(open) and @ink.intersection(just_bare).count() > 0 {
    return @turn_page(frame, open.removed.union(@ink))
  }

  @end_correction()
  @turn_page(frame, copy @ink)
}

// Returns the last page, unless it would show nothing new.
pub fn Notebook.finish(edit self, frame: Size) -> Page? {
  require frame >= @next_frame

  @next_frame = frame + 1
  if @last_page_frame is not none and @owed.is_empty() { return none }
  @turn_page(frame, copy @ink)
}

fn Notebook.turn_page(edit self, frame: Size, take board: Bitmap) -> Page {
  // What an earlier board left beside another mark isn't part of this one.
  stale = @faded.without(@owed).without(@current)
  writing = board.without(stale)
  corrected = @owed.without(writing)
  @written.bytes.fill(0)
  @owed.bytes.fill(0)
  @current.bytes.fill(0)
  @saved = @ink.without(stale)
  @erasure = none
  @places.forget_scrap()
  @last_page_frame = frame
  Page { frame, writing, corrected }
}
