// The terms of a lesson's claims. A look is a frame that was looked at, with what was in view.
part of lesson

spec fn Lesson.has_just_seen(self, before: Lesson, frame: Size, layers: Layers) -> Bool {
  @window.history.last() is some(look)
    and @window.history == before.window.history + [look]
    and look.frame == frame
    and look.faint == layers.faint
    and (@window.is_full() or @dark == layers.dark)
}

// What's put down for the next page was marked in a look that the last page doesn't come after. So
// it can only be bare from a later frame, and a wipe never gets a page from before a timed one.
spec fn has_seen_all_unsent(window: Window, book: Notebook) -> Bool {
  opaque
  every pixel: Spot {
    if book.is_unsent(pixel) {
      any i in 0..window.history.size {
        look = window.history[i]
        look.shows(pixel, :marked) and book.has_no_page_from(look.frame + 1)
      }
    }
  }
}

proof fn still_seen_after_a_look(
  earlier: Window,
  before: Notebook,
  window: Window,
  book: Notebook,
) {
  require has_seen_all_unsent(earlier, before)
  require window.history.last() is some(look) and window.history == earlier.history + [look]
  require book.has_last_page_of(before)
  require every pixel: Spot { book.is_unsent(pixel) == before.is_unsent(pixel) }
  claim has_seen_all_unsent(window, book)
}

proof fn what_settles_is_seen(window: Window, before: Notebook, book: Notebook) {
  require has_seen_all_unsent(window, before)
  require window.history.last() is some(look) and book.has_no_page_from(look.frame + 1)
  require every pixel: Spot {
    if book.is_unsent(pixel) {
      window.always_nearly_shows(pixel)
        or (before.is_unsent(pixel) and book.has_last_page_of(before))
    }
  }

  claim has_seen_all_unsent(window, book)
}

proof fn unsent_is_only_bare_later(window: Window, book: Notebook, frames_per_look: Size) {
  require has_seen_all_unsent(window, book), window.is_full(), frames_per_look >= 1
  require every i, look in window.history { look.frame == i * frames_per_look }
  claim every pixel: Spot {
    if book.is_unsent(pixel) and window.always_shows(pixel, :bare) {
      book.has_no_page_from(window.history[window.start()].frame)
    }
  }

  prove every i in 0..window.start() {
    window.history[i].frame < window.history[window.start()].frame
  }
}

spec fn Lesson.last_view_is(self, view: View) -> Bool {
  @window.history.last() is some(look) and look.view == view
}

// A settling time from frame `start` has no looks left, and all of them showed the pixel marked.
spec fn Lesson.has_lasted(self, pixel: Spot, start: Size) -> Bool {
  start + @settings.settling_frames() <= @next_look
    and every look in @window.history { look.frame < start or look.shows(pixel, :marked) }
}

proof fn window_fits(lesson: Lesson, start: Size) {
  spec window = lesson.window
  claim if start + lesson.settings.settling_frames() <= lesson.next_look {
    window.is_full()
      and every i in window.start()..window.history.size { window.history[i].frame >= start }
  }
}

spec fn Lesson.settles(self, pixel: Spot, dark: Bitmap) -> Bool {
  @window.is_full() and @window.always_shows(pixel, :marked) and dark.holds(pixel)
}

// It settles, or it would have if a shake of one pixel had left it alone.
spec fn Lesson.may_settle(self, pixel: Spot, dark: Bitmap) -> Bool {
  @window.is_full() and @window.always_nearly_shows(pixel) and dark.holds(pixel)
}

spec fn Lesson.keeps_what_settles(self, dark: Bitmap) -> Bool {
  (every pixel: Spot {
    if @settles(pixel, dark) {
      @notebook.ink.holds(pixel)
        and @notebook.keeps_nearly(pixel)
        and @notebook.is_new_or_touches_saved(pixel)
    }
  })
    and every stroke: Bitmap {
      if @settles_whole(stroke, dark) and @notebook.tells_from_flicker(stroke) {
        @notebook.keeps_whole(stroke)
      }
    }
}

spec fn Lesson.settles_whole(self, stroke: Bitmap, dark: Bitmap) -> Bool {
  @window.is_full() and @always_shows(stroke, dark)
}

// It has been there throughout a recording that's shorter than the settling time.
spec fn Lesson.is_too_short_for(self, stroke: Bitmap) -> Bool {
  not @window.is_full() and @always_shows(stroke, @dark)
}

spec fn Lesson.always_shows(self, stroke: Bitmap, dark: Bitmap) -> Bool {
  stroke.is_part_of(dark) and every pixel: Spot {
    not stroke.holds(pixel) or @window.always_shows(pixel, :marked)
  }
}

// In one of the window's looks, it was out of view or was still marked.
spec fn Lesson.may_be_there(self, pixel: Spot) -> Bool {
  any i in @window.start()..@window.history.size {
    look = @window.history[i]
    not look.view.clear.holds(cell_of(pixel)) or look.faint.holds(pixel)
  }
}

proof fn what_is_bright_is_not_there(lesson: Lesson) {
  claim every pixel: Spot {
    if lesson.may_be_there(pixel) {
      not lesson.window.always_shows(pixel, :bright)
        and not lesson.window.always_shows(pixel, :bare)
    }
  }
}

spec fn Lesson.only_changes_what_it_sees(self, before: Notebook, dark: Bitmap) -> Bool {
  every pixel: Spot {
    if before.ink.holds(pixel) {
      @notebook.ink.holds(pixel) or (@window.is_full() and not @may_be_there(pixel))
    } else {
      not @notebook.ink.holds(pixel) or @may_settle(pixel, dark)
    }
  }
}

spec fn Lesson.sees_bare_ink(self, before: Notebook) -> Bool {
  @window.is_full() and any pixel: Spot {
    before.ink.holds(pixel) and @window.always_shows(pixel, :bare)
  }
}

spec fn Lesson.sees_a_substantial_erasure(self, before: Notebook) -> Bool {
  @window.is_full() and any bare: Bitmap { @finds_bare(bare) and before.has_to_save(bare) }
}

spec fn Lesson.finds_bare(self, bare: Bitmap) -> Bool {
  every pixel: Spot { bare.holds(pixel) == @window.always_shows(pixel, :bare) }
}

spec fn Lesson.leaves_off_what_has_faded(
  self,
  before: Notebook,
  dark: Bitmap,
  page: Page?,
) -> Bool {
  every pixel: Spot {
    is_bright = @window.is_full() and @window.always_shows(pixel, :bright)
    @may_settle(pixel, dark) or @notebook.goes_on_fading(pixel, before, is_bright, page)
  }
}

spec fn Lesson.marks_down_only_what_it_sees(self, before: Notebook, dark: Bitmap) -> Bool {
  every pixel: Spot {
    is_bright = @window.is_full() and @window.always_shows(pixel, :bright)
    @notebook.marks_down_only(pixel, before, is_bright, @settles(pixel, dark))
      or (@may_settle(pixel, dark) and @notebook.marks_down_only(pixel, before, is_bright, true))
  }
}

spec fn Lesson.draws_what_may_be_there(self, before: Notebook, page: Page) -> Bool {
  every pixel: Spot {
    if before.is_intact(pixel) and @may_be_there(pixel) { page.writing.holds(pixel) }
  }
}
