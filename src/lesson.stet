// Takes the layers of a recording's frames one at a time, and gives back pages.
import ./bitmap { Bitmap, cell_of }
import ./extent { Extent }
import ./haze { Haze }
import ./mask { Spot }
import ./notebook { Notebook, Page, Percent, are_in_order, is_whole_on_one, with_page }
import ./rate { Rate, Span }
import ./remnants { Remnants }
import ./settling { Steady, Window }
import ./shakes { Shakes }
import ./strokes { Layers, Pen }
import ./traces { Traces }
import ./visibility { Sight, View, Viewer }

part lesson_rules

pub data Settings {
  rate: Rate,
  settling_time: Span,
  substantial: Percent,
  pen: Pen,
  // The time between timed pages, if there are any.
  interval: Span? = none,
}

// More frames than this in a settling time would show nothing new, so only every few are looked at.
const most_looks = 8

// Wiping that starts again after this long is another erasure.
const longest_pause = 10s

// Whatever hides part of the board for this many settling times is taken for a fixture.
const patience = 20

fn Settings.settling_frames(self) -> Size { max(@rate.frames_in(@settling_time), 1) }

fn Settings.frames_per_look(self) -> Size { @settling_frames().ceil_div(most_looks) }

// This rounds down, so that a settling time holds a whole window wherever it starts.
fn Settings.window_length(self) -> Size {
  claim 1 <= result <= most_looks
  claim 0 <= @settling_frames() - result * @frames_per_look() < @frames_per_look()

  @settling_frames() / @frames_per_look()
}

// `frame` counts from 0.
pub fn Settings.looks_at(self, frame: Size) -> Bool { frame % @frames_per_look() == 0 }

// Whether it's time for a page once this many frames have been read.
pub fn Settings.is_page_due(self, frames: Size) -> Bool {
  @interval is some(span) and @rate.reaches_multiple(frames, span)
}

// The frames that are looked at are just those that a lesson expects.
pub proof fn looks_are_evenly_spaced(settings: Settings, looks: Size, frame: Size) {
  spec latest = looks * settings.frames_per_look()

  require latest <= frame < latest + settings.frames_per_look()

  claim settings.looks_at(frame) == (frame == latest)
}

pub type Lesson {
  // The dark pixels of the last frame that was looked at, until the window is full.
  dark: Bitmap,
  traces: Traces,
  // There's none without timed pages.
  haze: Haze?,
  viewer: Viewer,
  window: Window,
  shakes: Shakes,
  remnants: Remnants,
  notebook: Notebook,
  settings: Settings,
  // The next frame to look at.
  next_look: Size = 0,
}
  claim @window.length == @settings.window_length()
  claim @next_look == @window.history.size * @settings.frames_per_look()
  claim every i, look in @window.history { look.frame == i * @settings.frames_per_look() }
  claim @window.is_full() or (@notebook.pages.is_empty() and @notebook.owes_nothing())
  claim @notebook.has_no_page_from(@next_look + 1) and has_seen_all_unsent(@window, @notebook)
  claim (@haze is none) == (@settings.interval is none)

pub fn Lesson.new(extent: Extent, settings: Settings) -> Lesson {
  claim result.settings == settings and result.window.history.is_empty()
  claim result.notebook.ink.is_blank() and result.notebook.pages.is_empty()
  claim result.notebook.substantial == settings.substantial

  (frames_per_look, looks) = (settings.frames_per_look(), settings.window_length())
  pause_frames = max(settings.rate.frames_in(longest_pause), frames_per_look)
  Lesson {
    dark: Bitmap.empty(extent.width, extent.height),
    traces: Traces.new(extent.width, extent.height, u8(looks)),
    haze: settings.interval.map(_ => Haze.new(extent)),
    viewer: Viewer.new(extent, settings.pen, u8(looks), u8(patience * looks)),
    window: Window.new(looks),
    shakes: Shakes.new(extent, looks, settings.pen),
    remnants: Remnants.new(extent, settings.pen),
    notebook: Notebook.new(extent, settings.pen, settings.substantial, pause_frames),
    settings,
  }
}

// Returns the layers of the next frame, as they'd be if the board wiped clean. With timed pages,
// specks of grain aren't dark while they'd be all that's new.
pub fn Lesson.cleaned(self, filmed: Layers) -> Layers {
  claim if @settings.interval is none { Haze.specks never called }

  var layers = filmed.without(@traces.find(filmed, @notebook.ink))
  if @haze is some(known) and @notebook.is_up_to_date() {
    layers.dark = layers.dark.without(known.specks(layers, @notebook.saved))
  }

  layers
}

// Takes each frame that the settings say to look at.
pub fn Lesson.look(edit self, frame: Size, filmed: Layers) -> Page? {
  require frame == @next_look
  spec layers = (old self).cleaned(filmed)
  claim @settings == old @settings and @notebook.pages == with_page(old @notebook.pages, result)
  claim @has_just_seen(old self, frame, layers)
  claim any Viewer.look(layers: seen) returned view { seen == layers and @last_view_is(view) }

  // What stays in clear view for the settling time settles, wherever that time starts.
  claim every start: Size {
    every pixel: Spot {
      if @has_lasted(pixel, start) and layers.dark.holds(pixel) { @settles(pixel, layers.dark) }
    }
  } by {
    window_fits(self, start)
  }

  // What settles is kept for a page, and nothing that's kept is lost.
  claim @keeps_what_settles(layers.dark) and @notebook.keeps_all_of(old @notebook)

  // Only what settles or shakes comes into the picture, and what's covered stays there.
  claim @only_changes_what_it_sees(old @notebook, layers.dark)

  // What's covered doesn't fade either, so it's black on every page.
  claim @marks_down_only_what_it_sees(old @notebook, layers.dark)
  claim if result is some(page) { @draws_what_may_be_there(old @notebook, page) }

  // A page needs ink that has been bare throughout the window, and enough of that always gives one.
  claim if result is not none { @sees_bare_ink(old @notebook) }
  claim if @sees_a_substantial_erasure(old @notebook) { result is not none }
  claim if result is some(page) { page.is_as_before(old @notebook) }
  claim @leaves_off_what_has_faded(old @notebook, layers.dark, result)

  clean = @cleaned(filmed)
  view = @viewer.look(clean, @notebook.ink)
  @traces.follow(filmed.faint, clean.faint, view)
  @shakes.follow(clean, view.clear, @notebook.ink)
  @window.push(frame, clean.faint, view)
  @next_look += @settings.frames_per_look()
  if not @viewer.uncovered.is_empty() {
    @notebook.doubt_was_bare(Bitmap.of_cells(@viewer.uncovered, clean.dark.height))
  }

  prove has_seen_all_unsent(@window, @notebook) by {
    still_seen_after_a_look(old @window, old @notebook, @window, @notebook)
  }

  if not @window.is_full() {
    @traces.measure(filmed, clean.dark.cleared(), @notebook.ink)
    @dark = clean.dark
    return none
  }

  if edit @haze is some(known) { known.follow(@window) }
  Steady { since, sight: steady } = @steady(clean.dark)
  @traces.measure(filmed, steady.marked, @notebook.ink)
  remnants = @remnants.find(@notebook.ink, steady)
  prove every bare: Bitmap {
    if @notebook.has_to_save(bare) and @finds_bare(bare) and steady.bare.fits(@notebook.ink) {
      @notebook.has_to_save(steady.bare)
    }
  } by {
    notebook.only_pixels_matter(@notebook, bare, steady.bare)
  }

  prove every pixel: Spot {
    steady.marked.holds(pixel) or not @settles(pixel, layers.dark)
  }

  prove every pixel: Spot {
    not steady.marked.holds(pixel) or @may_settle(pixel, layers.dark)
  }

  prove every stroke: Bitmap {
    if @settles_whole(stroke, layers.dark) { stroke.is_part_of(steady.marked) }
  }

  prove every pixel: Spot {
    if @may_be_there(pixel) {
      not steady.bright.holds(pixel) and not steady.bare.holds(pixel)
    }
  } by {
    what_is_bright_is_not_there(self)
  }

  proof unsent_is_only_bare_later(@window, @notebook, @settings.frames_per_look())
  prove since <= frame and @notebook.has_no_page_from(frame + 1)
  spec before = @notebook
  page = record(edit @notebook, steady, since, remnants)
  prove has_seen_all_unsent(@window, @notebook) by {
    what_settles_is_seen(@window, before, @notebook)
  }

  page
}

// Erasing comes first, so that what was written in a stroke's place isn't on the same page.
fn record(edit book: Notebook, steady: Sight, since: Size, remnants: Bitmap) -> Page? {
  proved require every pixel: Spot {
    if book.is_unsent(pixel) and steady.bare.holds(pixel) { book.has_no_page_from(since) }
  }

  claim if result is none {
    book.has_last_page_of(old book)
  } else {
    book.has_no_page_from(since + 1)
  }

  claim every pixel: Spot {
    if book.is_unsent(pixel) {
      steady.marked.holds(pixel) or (result is none and (old book).is_unsent(pixel))
    }
  }

  claim book.pages == with_page(old book.pages, result) and book.keeps_all_of(old book)
  claim every pixel: Spot {
    book.ink.holds(pixel)
      == (steady.marked.holds(pixel)
        or ((old book.ink).holds(pixel)
          and not steady.bare.holds(pixel)
          and not remnants.holds(pixel)))
  }

  claim every pixel: Spot {
    not steady.marked.holds(pixel)
      or (book.keeps_nearly(pixel) and book.is_new_or_touches_saved(pixel))
  }

  claim book.ink.fits(steady.marked) and book.ink.fits(steady.bare) and book.ink.fits(old book.ink)
  claim every stroke: Bitmap {
    if stroke.is_part_of(steady.marked) and book.tells_from_flicker(stroke) {
      book.keeps_whole(stroke)
    }
  }

  claim if result is some(page) {
    (old book.ink).meets(steady.bare) and page.is_as_before(old book)
  }

  claim if result is some(page) {
    every pixel: Spot {
      if (old book).is_intact(pixel) {
        page.writing.holds(pixel) or steady.bright.holds(pixel) or steady.bare.holds(pixel)
      }
    }
  }

  claim if (old book).has_to_save(steady.bare) { result is not none }

  claim every pixel: Spot {
    steady.marked.holds(pixel)
      or book.goes_on_fading(pixel, old book, steady.bright.holds(pixel), result)
  }

  claim every pixel: Spot {
    book.marks_down_only(pixel, old book, steady.bright.holds(pixel), steady.marked.holds(pixel))
  }

  book.fade(steady.bright)
  page = book.erase(steady.bare, since)
  book.remove_remnants(remnants)
  book.write(steady.marked)
  page
}

// Takes how many frames there have been. Returns a page, unless it would show nothing new.
pub fn Lesson.timed_page(edit self, frames: Size) -> Page? {
  require @next_look - @settings.frames_per_look() < frames <= @next_look
  claim @settings == old @settings and @notebook.pages == with_page(old @notebook.pages, result)
  claim @window.history == old @window.history and @notebook.ink == old @notebook.ink

  // All that has settled is on a page by now, and there's only a page if some of it wasn't.
  claim @notebook.keeps_all_of(old @notebook) and @notebook.owes_nothing()
  claim @notebook.pages.is_empty() or (old @notebook).is_all_shown_on(@notebook.pages)
  claim (result is none) == (old @notebook).owes_nothing()
  claim if result is some(page) { page.frame == frames and page.is_as_before(old @notebook) }

  // What's covered is black on it, and what was left of an earlier board isn't.
  claim if result is some(page) { page.has_what_is_intact(old @notebook) }
  claim every pixel: Spot {
    @notebook.goes_on_fading(pixel, old @notebook, false, result)
      and @notebook.marks_down_only(pixel, old @notebook, false, false)
  }

  @notebook.timed_page(frames, @window.latest().bare)
}

// Takes how many frames there were. Returns the last page, unless it would show nothing new.
pub fn Lesson.finish(take self, frames: Size) -> Page? {
  require @next_look - @settings.frames_per_look() < frames <= @next_look
  spec pages = with_page((old @notebook).pages, result)
  claim not pages.is_empty() and are_in_order(pages) and @notebook.is_all_shown_on(pages)
  claim every stroke: Bitmap {
    if frames > 0 and @is_too_short_for(stroke) { is_whole_on_one(pages, stroke) }
  }

  claim if result is some(page) { page.frame == frames }
  claim if not @notebook.pages.is_empty() and @notebook.owes_nothing() { result is none }
  claim if @window.is_full() and result is some(page) { page.is_as_before(@notebook) }
  claim if result is some(page) { page.has_what_is_intact(@notebook) }

  // What was left of an earlier board isn't black on the last page either.
  claim if @window.is_full() and result is some(page) {
    every pixel: Spot {
      not (@notebook.is_stale(pixel) and page.writing.holds(pixel))
    }
  }

  // If the recording is shorter than the settling time, a stroke only has to last through it.
  if frames > 0 and not @window.is_full() { @notebook.write(@steady(@dark).sight.marked) }
  @notebook.finish(frames)
}

// A stroke has to be marked throughout the window, but only has to be dark at its end. So noise
// can't keep off one that's only just dark enough. A thin one may have been shaken by a pixel.
pub fn Lesson.steady(self, dark: Bitmap) -> Steady {
  claim result.since == @window.history[@window.start()].frame and result.sight.marked.fits(dark)
  claim every pixel: Spot {
    if result.sight.marked.holds(pixel) {
      @window.always_nearly_shows(pixel) and dark.holds(pixel)
    } else {
      not (@window.always_shows(pixel, :marked) and dark.holds(pixel))
    }
  }

  claim every pixel: Spot {
    result.sight.bright.holds(pixel) == @window.always_shows(pixel, :bright)
      and result.sight.bare.holds(pixel) == @window.always_shows(pixel, :bare)
  }

  var steady = @window.steady()
  shaken = @shakes.find(dark, steady.sight.marked, @window)
  steady.sight.marked = steady.sight.marked.intersection(dark)
  if not shaken.is_empty() { steady.sight.marked = steady.sight.marked.union(shaken) }
  steady
}
