// Keeps the picture of the board, and decides when it becomes a page.
import ./bitmap { Bitmap }
import ./extent { Extent }
import ./mask { Spot }
import ./places { Places }
import ./strokes { Pen, letter_span }

part notebook_rules

pub type Percent = Int where 1 <= it <= 100

pub data Page {
  // When the erasure began, the page was due or the recording ended, as a count of earlier frames.
  frame: Size,
  writing: Bitmap,
  // What small corrections removed since the last page, and so would otherwise be whole on none.
  corrected: Bitmap,
}

pub fn Page.is_blank(self) -> Bool { @writing.is_empty() and @corrected.is_empty() }

// A run of wiping, with no writing and no long pause in it.
data Erasure {
  began: Size,
  latest: Size,
  // What it left bare, which is all that counts toward a page.
  wiped: Bitmap,
  // What it took out of the picture, whether bare or beside another mark.
  removed: Bitmap,
}

pub type Notebook {
  // The picture of the board.
  pub readonly ink: Bitmap,
  // The part of `ink` that has been there since the last page.
  pub readonly saved: Bitmap,
  // The writing that has been added since the last page, whether or not it's still on the board.
  written: Bitmap,
  // The pixels that the next page has to show. That's the same, with whatever it was joined to.
  owed: Bitmap,
  // The ink that has been seen beside the new writing. The rest may have gone in the last wipe,
  // behind the teacher's back.
  current: Bitmap,
  // Where the board has been bare at some time. Ink there is new, and the rest may be ruling.
  once_bare: Bitmap,
  // Where the board has been bright since a mark last settled there. Ink stays there until it's
  // bare or is found to be a remnant, since it may be the edge of a stroke that flickers or shakes.
  faded: Bitmap,
  // Writing that has left the picture, but isn't counted as lost until it's bare.
  remnants: Bitmap,
  places: Places,
  erasure: Erasure? = none,
  last_page_frame: Size? = none,
  // No frame before this one may be passed in.
  next_frame: Size = 0,
  pen: Pen,
  letter: Size,
  pub readonly substantial: Percent,
  pause_frames: Size,
  // Each page that it has returned.
  pub readonly pages: ProofOnly<List<Page>> = proof_only([]),
}
  claim are_in_order(@pages)
  claim if @pages.last() is some(page) {
    @last_page_frame == page.frame
      and @saved.is_part_of(page.writing)
      and @saved.fits(page.corrected)
  } else {
    @last_page_frame is none and @saved.is_blank()
  }
  claim every pub method except [erase, timed_page, finish] { @pages == old @pages }
  claim every pub method { @keeps_all_of(old self) }
  claim @owed.fits(@ink) and @current.fits(@ink)
  claim @saved.is_part_of(@ink) and @written.is_part_of(@owed)
  claim if @erasure is some(open) { open.began < @next_frame }
  claim if @erasure is some(open) and @last_page_frame is some(last) { last < open.began }
  claim every method {
    @letter == old @letter and @substantial == old @substantial and @ink.fits(old @ink)
  }
  claim every method except [erase] { @once_bare.is_part_of(old @once_bare) }

pub fn Notebook.new(
  extent: Extent,
  pen: Pen,
  substantial: Percent,
  pause_frames: Size,
) -> Notebook {
  claim result.ink.is_blank() and result.saved.is_blank() and result.pages.is_empty()
  claim result.owed.is_blank() and result.current.is_blank() and result.once_bare.is_blank()
  claim result.letter == max(extent.area / 8000, 8) and result.substantial == substantial

  blank = Bitmap.empty(extent.width, extent.height)
  letter = extent.letter_size()
  Notebook {
    ink: blank,
    saved: blank,
    written: blank,
    owed: blank,
    current: blank,
    once_bare: blank,
    faded: blank,
    remnants: blank,
    places: Places.new(extent, pen),
    pen,
    letter,
    substantial,
    pause_frames,
  }
}

// Takes the pixels that have been bright for the settling time.
pub fn Notebook.fade(edit self, bright: Bitmap) {
  claim identical(self, Notebook { ..old self, faded: @faded }) and @is_as_ready_to_save(old self)
  claim bright.is_part_of(@faded) and (old @faded).is_part_of(@faded)
  claim @faded.is_within(old @faded, bright)

  @faded = @faded.union(bright)
}

// Takes the pixels that have been bare since `frame`. Returns a page if an erasure has just become
// substantial.
pub fn Notebook.erase(edit self, bare: Bitmap, frame: Size) -> Page? {
  require frame >= @next_frame
  proved require every pixel: Spot {
    if @is_unsent(pixel) and bare.holds(pixel) { @has_no_page_from(frame) }
  }

  claim is_in_order(result, old self, self) and @pages == with_page(old @pages, result)
  claim accounts_for(result, old self, self)

  // Only what was seen bare leaves the picture, and there's no page unless some has.
  claim (old @ink).is_within(@ink, bare) and @ink.is_part_of(old @ink)
  claim if result is not none { (old @ink).meets(bare) }
  claim not @ink.meets(bare) and @once_bare.is_within(old @once_bare, bare)

  // A substantial erasure gives a page, of the board as it was. An answer in the place of a
  // correction gives one too, but that's only tested.
  claim if (old self).has_to_save(bare) { result is not none }

  claim if result is some(page) { page.frame <= frame and page.is_as_before(old self) }
  claim if result is some(page) { page.has_what_is_intact(self) }

  // The rest of the wipe gives no other, since that takes a letter's worth of new writing.
  claim if result is not none { (old @written).area() >= @letter and @written.is_blank() }

  @next_frame = frame + 1
  @once_bare = @once_bare.union(bare)
  if @erasure is some(open) and frame - open.latest > @pause_frames { @end_correction() }
  if @ink.intersection(bare).is_empty() { return none }
  gone = @current.union(@owed).intersection(@ink.union(@remnants)).intersection(bare)
  removed = gone.intersection(@ink)
  @ink = @ink.without(bare)
  @remnants = @remnants.without(bare)
  @saved = @saved.without(bare)

  prove every lost: Bitmap {
    if (old self).loses(lost, bare) { not removed.is_blank() and lost.area() <= @written.area() }
  }

  prove every lost: Bitmap {
    every staying: Bitmap {
      if (old self).loses_enough(bare, lost, staying) { @has_lost_enough(lost, staying) }
    }
  }

  // The rest of a wipe that already has its page doesn't start another.
  if removed.is_empty() or not @has_new_writing() { return none }

  erasure = match @erasure.take() {
    some(earlier) => Erasure {
      began: earlier.began,
      latest: frame,
      wiped: gone.union(earlier.wiped),
      removed: removed.union(earlier.removed),
    }
    none => Erasure { began: frame, latest: frame, wiped: gone, removed }
  }

  if not @is_substantial(erasure) {
    @erasure = erasure
    return none
  }

  @turn_page(erasure.began, erasure.removed.union(@ink))
}

// Takes ink that's left of writing that has gone. It's drawn with the rest of that writing.
pub fn Notebook.remove_remnants(edit self, remnants: Bitmap) {
  require remnants.fits(@ink)
  claim @last_page_frame == old @last_page_frame
  claim @saved.is_part_of(old @saved)
  claim @owed == old @owed and @current == old @current and @faded == old @faded
  claim (old @ink).is_within(@ink, remnants) and @ink.is_part_of(old @ink)
  claim not remnants.meets(@ink)

  if remnants.is_empty() { return }
  @remnants = @remnants.union(remnants)
  @ink = @ink.without(remnants)
  @saved = @saved.without(remnants)
  if edit @erasure is some(open) { open.removed = open.removed.union(remnants) }
}

// An erasure is only known to be a correction once it has ended.
fn Notebook.end_correction(edit self) {
  claim identical(self, Notebook { ..old self, places: @places, erasure: none })

  if @erasure.take() is some(ended) { @places.add_correction(ended.wiped, ended.removed, @ink) }
}

fn Notebook.has_new_writing(self) -> Bool { @written.count() >= @letter }

// Earlier corrections count too, or enough of them would make the page unreadable. A large loss is
// weighed against just the new marks, since ruling can outweigh a whole board of writing.
fn Notebook.is_substantial(self, erasure: Erasure) -> Bool {
  claim every gone: Bitmap {
    every staying: Bitmap {
      if @has_lost_enough(gone, staying) { result }
    }
  }

  lost = @written.without(@ink).without(@remnants).union(erasure.wiped).count()
  (lost >= @letter and @is_enough(lost, @ink))
    or (lost >= 10 * @letter and @is_enough(lost, @ink.intersection(@once_bare)))
    or @places.loses_an_answer(erasure.wiped)
}

fn Notebook.is_enough(self, lost: Int, remaining: Bitmap) -> Bool {
  claim every gone: Bitmap {
    every staying: Bitmap {
      if gone.area() <= lost and remaining.is_part_of(staying) and @outweighs(gone, staying) {
        result
      }
    }
  }

  100 * lost >= @substantial * (lost + remaining.count())
}

// Takes pixels that may only have been hidden when they seemed bare. Ink that's new stays new.
pub fn Notebook.doubt_was_bare(edit self, doubtful: Bitmap) {
  claim identical(self, Notebook { ..old self, once_bare: @once_bare })
  claim @is_as_ready_to_save(old self)

  @once_bare = @once_bare.without(doubtful.without(@ink))
}

// Takes the pixels of the strokes that have settled.
pub fn Notebook.write(edit self, settled: Bitmap) {
  claim @last_page_frame == old @last_page_frame and @saved == old @saved
  claim settled.is_part_of(@ink) and (old @ink).is_part_of(@ink)
  claim @ink.is_within(old @ink, settled)
  claim (old @owed).is_part_of(@owed)

  // Each pixel is owed, unless it touches one that's on the last page and is still in the picture.
  claim every pixel: Spot {
    not settled.holds(pixel) or @owed.holds(pixel) or @saved.touches(pixel)
  }

  // It counts as new writing too, so that rubbing it out gives a page.
  claim every pixel: Spot { not settled.holds(pixel) or @is_new_or_touches_saved(pixel) }

  // Each stroke is kept whole. One that touches the last page's writing may be only its edge, until
  // there's a letter's worth of new writing.
  claim every stroke: Bitmap {
    if stroke.is_part_of(settled) and @tells_from_flicker(stroke) { @keeps_whole(stroke) }
  }

  // Only what has settled is put down for the next page, or stops being faded.
  claim @owed.is_within(old @owed, settled) and @current.is_within(old @current, settled)
  claim (old @faded).is_within(@faded, settled)
  claim @faded.is_part_of(old @faded) and not @faded.meets(settled)

  @faded = @faded.without(settled)
  @add(settled)
  @owe(settled)
  prove every stroke: Bitmap {
    if stroke.is_part_of(settled) and stroke.is_in_one_piece() and @owes_whole_strokes(settled) {
      stroke.is_part_of(@owed) or stroke.is_part_of(@saved)
    }
  }

  if @has_new_writing() { @current = @current.union(settled) }
}

fn Notebook.add(edit self, settled: Bitmap) {
  claim identical(self, Notebook { ..old self, ink: @ink, places: @places, erasure: @erasure })
  claim settled.is_part_of(@ink) and (old @ink).is_part_of(@ink)
  claim @ink.is_within(old @ink, settled)

  added = settled.without(@ink)
  if added.is_empty() { return }

  // A pixel that touches a stroke is only its blurred edge, and isn't new writing.
  strokes = added.apart_from(@ink)
  if not strokes.is_empty() {
    if @erasure is not none and not @is_early(strokes, settled) { @end_correction() }
    @places.add_strokes(added.joined_to(strokes))
  }

  @ink = added.union(@ink)
}

// As the teacher steps away, a speck of the next answer can settle while most of the last is still
// hidden. The rubbing out hasn't all been seen then, so the speck doesn't end it.
fn Notebook.is_early(self, strokes: Bitmap, settled: Bitmap) -> Bool {
  size = strokes.count()
  size < @letter and size < strokes.around(@pen).intersection(@ink).without(settled).count()
}

fn Notebook.owe(edit self, settled: Bitmap) {
  claim identical(self, Notebook { ..old self, written: @written, owed: @owed })
  claim (old @owed).is_part_of(@owed) and @owed.is_within(old @owed, settled)
  claim every pixel: Spot {
    not settled.holds(pixel) or @owed.holds(pixel) or @saved.touches(pixel)
  }

  claim if @written.area() >= @letter { @owes_whole_strokes(settled) }
  claim (old @written).is_part_of(@written)
  claim every pixel: Spot { not settled.holds(pixel) or @is_new_or_touches_saved(pixel) }

  new = settled.apart_from(@saved)
  @written = @written.union(new)
  @owed = @owed.union(new)
  if not settled.without(@owed).is_empty() { @owe_joined_marks(new, settled) }
}

// A new stroke can't be told from the marks that it lies on or touches, so they're owed with it.
fn Notebook.owe_joined_marks(edit self, new: Bitmap, settled: Bitmap) {
  require settled.fits(@ink)
  claim identical(self, Notebook { ..old self, written: @written, owed: @owed })
  claim (old @owed).is_part_of(@owed) and @owed.is_within(old @owed, settled)
  claim if @written.area() >= @letter { @owes_whole_strokes(settled) }
  claim (old @written).is_part_of(@written)

  // Until there's a letter's worth, what may be ruling is only followed a short way. Or else one
  // speck during a wipe would put the rest of that board on the next page.
  if not @has_new_writing() and not new.is_empty() {
    strokes = new.around(letter_span(@pen)).union(@once_bare).intersection(settled).joined_to(new)
    @owed = @owed.union(strokes)
    @written = strokes.without(@saved).union(@written)
  }

  if @has_new_writing() {
    @owed = settled.joined_to(settled.without(@saved).union(@owed)).union(@owed)
  }
}

// Whether there has been a page, and nothing new since.
pub fn Notebook.is_up_to_date(self) -> Bool { @last_page_frame is not none and @owed.is_empty() }

// Returns a timed page, unless it would show nothing new. `just_bare` is what was bare in the last
// look, whether or not it has been for the settling time.
pub fn Notebook.timed_page(edit self, frame: Size, just_bare: Bitmap) -> Page? {
  proved require @may_turn_at(frame)
  claim is_in_order(result, old self, self) and @pages == with_page(old @pages, result)
  claim accounts_for(result, old self, self) and @ink == old @ink
  claim @owed.is_blank() and (@pages.is_empty() or (old self).is_all_shown_on(@pages))
  claim (result is none) == (old self).owes_nothing()
  claim if result is some(page) { page.frame == frame and page.is_as_before(old self) }
  claim if result is some(page) { page.has_what_is_intact(old self) }

  if @owed.is_empty() { return none }

  // If more is going, this may be the only page of a wipe, so it shows the board as it was before.
  if @ink.intersection(just_bare).is_empty() { @end_correction() }
  board = if @erasure is some(open) { open.removed.union(@ink) } else { copy @ink }
  @turn_page(frame, board)
}

// Returns the last page, unless it would show nothing new.
pub fn Notebook.finish(edit self, frame: Size) -> Page? {
  require frame >= @next_frame
  proved require @may_turn_at(frame)
  claim is_in_order(result, old self, self) and @pages == with_page(old @pages, result)
  claim accounts_for(result, old self, self)
  claim @last_page_frame is not none and @owed.is_blank()
  claim (old self).is_all_shown_on(@pages)
  claim if result is some(page) { page.frame == frame and page.is_as_before(old self) }
  claim if result is some(page) { page.has_what_is_intact(old self) }

  @next_frame = frame + 1
  if @is_up_to_date() { return none }
  @turn_page(frame, copy @ink)
}

fn Notebook.turn_page(edit self, frame: Size, board: Bitmap) -> Page {
  proved require @ink.is_part_of(board)
  proved require if @last_page_frame is some(last) { last < frame }
  claim result.frame == frame and @last_page_frame == frame and @ink == old @ink
  claim accounts_for(result, old self, self) and @written.is_blank()
  claim @pages == old @pages + [result]
  claim every pixel: Spot {
    result.writing.holds(pixel) == (board.holds(pixel) and not (old self).is_stale(pixel))
  }

  claim result.corrected.is_part_of(old @owed) and not result.corrected.meets(result.writing)

  // What an earlier board left beside another mark isn't part of this one.
  stale = @faded.without(@owed).without(@current)
  writing = board.without(stale)
  corrected = @owed.without(writing)
  @written = @written.cleared()
  @owed = @owed.cleared()
  @current = @current.cleared()
  @saved = @ink.without(stale)
  @erasure = none
  @places.forget_scrap()
  @last_page_frame = frame
  page = Page { frame, writing, corrected }
  @pages = proof_only(@pages + [page])
  page
}
