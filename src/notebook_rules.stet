// The terms of the notebook's claims.
part of notebook

pub spec fn with_page(pages: [Page], page: Page?) -> [Page] {
  if page is some(made) { pages + [made] } else { pages }
}

pub spec fn are_in_order(pages: [Page]) -> Bool {
  every i in 1..pages.size { pages[i - 1].frame < pages[i].frame }
}

// One of the pages has all of it, in black or gray.
pub spec fn is_whole_on_one(pages: [Page], stroke: Bitmap) -> Bool {
  any page in pages { stroke.is_within(page.writing, page.corrected) }
}

// One of the pages has it, or has a black pixel beside it.
pub spec fn is_nearly_on_one(pages: [Page], pixel: Spot) -> Bool {
  any page in pages { page.writing.touches(pixel) or page.corrected.holds(pixel) }
}

// It's on a page already, or is owed to the next.
pub spec fn Notebook.keeps_whole(self, stroke: Bitmap) -> Bool {
  stroke.is_part_of(@owed) or is_whole_on_one(@pages, stroke)
}

pub spec fn Notebook.keeps_nearly(self, pixel: Spot) -> Bool {
  @owed.holds(pixel) or is_nearly_on_one(@pages, pixel)
}

pub spec fn Notebook.keeps_all_of(self, before: Notebook) -> Bool {
  (every stroke: Bitmap { not before.keeps_whole(stroke) or @keeps_whole(stroke) })
    and every pixel: Spot { not before.keeps_nearly(pixel) or @keeps_nearly(pixel) }
    and (@pages.size > before.pages.size or before.written.is_part_of(@written))
}

pub spec fn Notebook.is_new_or_touches_saved(self, pixel: Spot) -> Bool {
  @written.holds(pixel) or @saved.touches(pixel)
}

pub spec fn Notebook.is_all_shown_on(self, pages: [Page]) -> Bool {
  (every stroke: Bitmap { not @keeps_whole(stroke) or is_whole_on_one(pages, stroke) })
    and every pixel: Spot { not @keeps_nearly(pixel) or is_nearly_on_one(pages, pixel) }
}

// It touches none of the last page's writing that's still in the picture. Or else it's in one
// piece, and a letter's worth has been written since that page.
pub spec fn Notebook.tells_from_flicker(self, stroke: Bitmap) -> Bool {
  (every pixel: Spot { not (stroke.holds(pixel) and @saved.touches(pixel)) })
    or (stroke.is_in_one_piece() and @written.area() >= @letter)
}

// Each stroke is all owed, or all saved.
spec fn Notebook.owes_whole_strokes(self, settled: Bitmap) -> Bool {
  settled.is_within(@owed, @saved) and @owed.splits_no_stroke_of(settled)
}

pub spec fn Notebook.owes_nothing(self) -> Bool { @owed.is_blank() }

// It has settled since the last page, and has been put down for the next.
pub spec fn Notebook.is_unsent(self, pixel: Spot) -> Bool {
  @owed.holds(pixel) or @current.holds(pixel)
}

pub spec fn Notebook.has_no_page_from(self, frame: Int) -> Bool {
  if @last_page_frame is some(last) { last < frame }
}

pub spec fn Notebook.has_last_page_of(self, before: Notebook) -> Bool {
  @last_page_frame == before.last_page_frame
}

// If there's a page to be saved, it can have that frame.
spec fn Notebook.may_turn_at(self, frame: Int) -> Bool {
  @owes_nothing() or @has_no_page_from(frame)
}

// A page comes after the one before it.
spec fn is_in_order(page: Page?, before: Notebook, after: Notebook) -> Bool {
  if page is some(made) {
    (if before.last_page_frame is some(last) { last < made.frame })
      and after.last_page_frame == made.frame
  } else {
    after.last_page_frame == before.last_page_frame
  }
}

// A page shows all that was owed. Without one, nothing is lost.
spec fn accounts_for(page: Page?, before: Notebook, after: Notebook) -> Bool {
  if page is some(made) {
    before.owed.is_within(made.writing, made.corrected)
      and after.saved.is_part_of(made.writing)
      and starts_afresh(made, before, after)
  } else {
    after.owed == before.owed
      and after.current == before.current
      and after.faded == before.faded
      and after.saved.is_part_of(before.saved)
  }
}

// What has faded is only black on a page if it has settled since the page before.
spec fn starts_afresh(page: Page, before: Notebook, after: Notebook) -> Bool {
  (every pixel: Spot {
    if page.writing.holds(pixel) and before.faded.holds(pixel) {
      before.owed.holds(pixel) or before.current.holds(pixel)
    }
  })
    and after.faded == before.faded
    and after.owed.is_blank()
    and after.current.is_blank()
}

// Whether rubbing out `bare` has to give a page.
pub spec fn Notebook.has_to_save(self, bare: Bitmap) -> Bool {
  opaque
  any lost: Bitmap {
    any staying: Bitmap { @loses_enough(bare, lost, staying) }
  }
}

spec fn Notebook.is_as_ready_to_save(self, before: Notebook) -> Bool {
  every bare: Bitmap { not before.has_to_save(bare) or @has_to_save(bare) }
}

pub proof fn only_pixels_matter(book: Notebook, a: Bitmap, b: Bitmap) {
  require book.has_to_save(a),
    b.fits(book.ink),
    every pixel: Spot { a.holds(pixel) == b.holds(pixel) }
  claim book.has_to_save(b)

  prove every lost: Bitmap {
    every staying: Bitmap {
      if book.loses_enough(a, lost, staying) { book.loses_enough(b, lost, staying) }
    }
  }
}

// Ruling only counts against a loss of less than ten letters' worth.
spec fn Notebook.loses_enough(self, bare: Bitmap, lost: Bitmap, staying: Bitmap) -> Bool {
  least = if @ink.is_within(staying, bare) { @letter } else { 10 * @letter }
  @loses(lost, bare)
    and @leaves_only_ruling_and(staying, bare)
    and lost.area() >= least
    and @outweighs(lost, staying)
}

// The same, once what's bare has left the picture.
spec fn Notebook.has_lost_enough(self, lost: Bitmap, staying: Bitmap) -> Bool {
  least = if @ink.is_part_of(staying) { @letter } else { 10 * @letter }
  lost.is_part_of(@written)
    and not lost.meets(@ink)
    and not lost.meets(@remnants)
    and @leaves_only_ruling_and(staying, staying)
    and lost.area() >= least
    and @outweighs(lost, staying)
}

spec fn Notebook.outweighs(self, lost: Bitmap, staying: Bitmap) -> Bool {
  100 * lost.area() >= @substantial * (lost.area() + staying.area())
}

// All of it was written since the last page. Some goes now, and the rest has gone already.
spec fn Notebook.loses(self, lost: Bitmap, bare: Bitmap) -> Bool {
  lost.is_part_of(@written) and lost.meets(@ink) and every pixel: Spot {
    if lost.holds(pixel) and (@ink.holds(pixel) or @remnants.holds(pixel)) { bare.holds(pixel) }
  }
}

// A mark may be ruling if its spot has never been seen bare.
spec fn Notebook.leaves_only_ruling_and(self, staying: Bitmap, bare: Bitmap) -> Bool {
  staying.fits(@ink) and every pixel: Spot {
    if @ink.holds(pixel) and @once_bare.holds(pixel) { staying.holds(pixel) or bare.holds(pixel) }
  }
}

// The new writing that was on the board is black, and nothing is but that board's own ink. Only
// what was owed and had left the picture is gray.
pub spec fn Page.is_as_before(self, before: Notebook) -> Bool {
  (every pixel: Spot {
    if before.ink.holds(pixel) and (before.owed.holds(pixel) or before.current.holds(pixel)) {
      @writing.holds(pixel)
    }
  })
    and (every pixel: Spot {
      if @corrected.holds(pixel) { before.owed.holds(pixel) and not before.ink.holds(pixel) }
    })
    and if before.erasure is some(open) {
      every pixel: Spot {
        not @writing.holds(pixel) or before.ink.holds(pixel) or open.removed.holds(pixel)
      }
    } else {
      @writing.is_part_of(before.ink)
    }
}

// It's in the picture, and hasn't been seen bright since it last settled.
pub spec fn Notebook.is_intact(self, pixel: Spot) -> Bool {
  @ink.holds(pixel) and not @faded.holds(pixel)
}

pub spec fn Page.has_what_is_intact(self, book: Notebook) -> Bool {
  every pixel: Spot { not book.is_intact(pixel) or @writing.holds(pixel) }
}

pub spec fn Notebook.is_stale(self, pixel: Spot) -> Bool {
  @faded.holds(pixel) and not @owed.holds(pixel) and not @current.holds(pixel)
}

// What has been bright stays faded. It's stale once there has been a page, and is then black on
// none.
pub spec fn Notebook.goes_on_fading(
  self,
  pixel: Spot,
  before: Notebook,
  is_bright: Bool,
  page: Page?,
) -> Bool {
  (if is_bright or before.faded.holds(pixel) {
    @faded.holds(pixel) and (page is none or @is_stale(pixel))
  })
    and if before.is_stale(pixel) {
      @is_stale(pixel) and not (page is some(made) and made.writing.holds(pixel))
    }
}

// A pixel only fades by being bright, until it settles again. It's only owed once it has settled.
pub spec fn Notebook.marks_down_only(
  self,
  pixel: Spot,
  before: Notebook,
  is_bright: Bool,
  settles: Bool,
) -> Bool {
  (if @faded.holds(pixel) { not settles and (is_bright or before.faded.holds(pixel)) })
    and if @owed.holds(pixel) { settles or before.owed.holds(pixel) }
}
