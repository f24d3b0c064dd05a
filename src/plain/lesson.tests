// This folder is a plain version of the program, for src/agreement.tests to compare it with. It
// works on whole frames, with a bit for each pixel and a byte for each cell.
//
// Takes a recording's frames one at a time, and gives back pages.
import ./bitmap { Bitmap }
import ./extent { Extent }
import ./notebook { Notebook, Page, Percent }
import ../rate { Rate, Span }
import ./remnants { Remnants }
import ./settling { Steady, Window }
import ./strokes { Layers, Pen, separate }
import ./traces { Traces, plainly_dark }
import ./visibility { Viewer }

pub data Settings {
  rate: Rate,
  settling_time: Span,
  substantial: Percent,
  pen: Pen,
  interval: Span?,
}

// More frames than this in a settling time would show nothing new, so only every few are looked at.
const most_looks = 8

// Wiping that starts again after this long is another erasure.
const longest_pause = 10s

// Whatever hides part of the board for this many settling times is taken for a fixture.
const patience = 20

pub type Lesson {
  width: Size,
  height: Size,
  extent: Extent,
  pen: Pen,
  frames_per_look: Int where it >= 1,
  pub readonly frames: Size = 0,
  // The dark pixels of the last frame that was looked at.
  dark: Bitmap,
  just_bare: Bitmap,
  // The dark pixels of each look in the window, its marks, the pixels that were in clear view, and
  // the writing that was known.
  recent: List<(Bitmap, Bitmap, Bitmap, Bitmap)> = [],
  looks: Size,
  // The marks that have lasted a settling time, however pale, and haven't gone since.
  haze: Bitmap,
  settings: Settings,
  // How many multiples of the interval have passed.
  times: Int = 0,
  traces: Traces,
  viewer: Viewer,
  window: Window,
  remnants: Remnants,
  notebook: Notebook,
}

pub fn Lesson.new(extent: Extent, settings: Settings) -> Lesson {
  (width, height) = (extent.pixels.width, extent.pixels.height)
  settling_frames = max(settings.rate.frames_in(settings.settling_time), 1)
  frames_per_look = settling_frames.ceil_div(most_looks)

  // This rounds down, so that a settling time holds a whole window wherever it starts.
  looks = settling_frames / frames_per_look
  pause_frames = max(settings.rate.frames_in(longest_pause), frames_per_look)
  Lesson {
    width,
    height,
    extent,
    pen: settings.pen,
    frames_per_look,
    looks,
    dark: Bitmap.empty(width, height),
    just_bare: Bitmap.empty(width, height),
    haze: Bitmap.empty(width, height),
    settings,
    traces: Traces.new(width, height, looks),
    viewer: Viewer.new(extent, settings.pen, looks, u8(patience * looks)),
    window: Window.new(looks),
    remnants: Remnants.new(extent, settings.pen),
    notebook: Notebook.new(extent, settings.pen, settings.substantial, pause_frames),
  }
}

// `pixels` has a byte of brightness for each pixel, row by row.
pub fn Lesson.add_frame(edit self, pixels: [u8]) -> Page? {
  frame = @frames
  @frames += 1
  if frame % @frames_per_look != 0 { return none }

  filmed = separate(pixels, @extent, @pen)
  found = @traces.find(filmed, @notebook.ink)
  var layers = Layers {
    ..filmed,
    dark: filmed.dark.without(found),
    faint: filmed.faint.without(found),
  }

  if @settings.interval is not none and @notebook.is_up_to_date() {
    added = (copy layers.dark).without(@notebook.saved)
    doubtful = @haze.around(2).intersection(added).without(plainly_dark(filmed))
    var strokes = added.joined_to((copy added).without(doubtful).without(@notebook.saved.spread()))
    bold = plainly_dark(filmed).intersection(layers.dark).intersection(@notebook.saved.spread())
    pale = layers.dark.without(bold.spread())
    _ = doubtful.without(strokes).without(@notebook.saved.spread()).all((x, y) => {
      var speck = Bitmap.empty(@width, @height)
      speck.add(x, y)
      piece = pale.joined_to(speck)
      if piece.intersection(added).count() >= @extent.letter_size() {
        strokes = strokes.union(piece)
      }

      true
    })

    layers.dark = layers.dark.without(doubtful).union(strokes)
  }

  sight = @viewer.look(layers, @notebook.ink)
  @just_bare = sight.bare
  @window.push(frame, sight)
  @traces.follow(filmed, found, @viewer.last_view.0, @viewer.last_view.1)
  if @viewer.uncovered.items.has(255) {
    @notebook.doubt_was_bare(Bitmap.of_cells(@viewer.uncovered, @height))
  }

  in_view = Bitmap.of_cells(@viewer.last_view.0, @height)
  @recent.push((layers.dark, layers.faint, in_view, @notebook.ink))
  if @recent.size > @looks { _ = @recent.remove(0) }
  @dark = take layers.dark
  Steady { since, sight: steady } = @steady()
  settled = if @window.is_full() { copy steady.marked } else { Bitmap.empty(@width, @height) }
  @traces.measure(filmed, settled, @notebook.ink)
  if not @window.is_full() { return none }

  @haze = @window.steady().sight.marked.union(@haze).without(steady.bare)

  // Erasing comes first, so that what was written in a stroke's place isn't on the same page.
  remnants = @remnants.find(@notebook.ink, steady)
  @notebook.fade(steady.bright)
  page = @notebook.erase(steady.bare, since)
  @notebook.remove_remnants(remnants)
  @notebook.write(steady.marked)
  page
}

// It's called after each frame. Returns a page if a time has come, and there's anything new.
pub fn Lesson.timed_page(edit self) -> Page? {
  (interval, rate, before) = (try @settings.interval, @settings.rate, @times)
  while (@times + 1) * interval.micros() * rate.frames <= @frames * 1_000_000 * rate.seconds {
    @times += 1
  }

  if @times > before { @notebook.timed_page(@frames, @just_bare) } else { none }
}

// Returns the last page, unless it would show nothing new.
pub fn Lesson.finish(take self) -> Page? {
  // If the recording is shorter than the settling time, a stroke only has to last through it.
  if @frames > 0 and not @window.is_full() { @notebook.write(@steady().sight.marked) }
  @notebook.finish(@frames)
}

// A stroke has to be marked throughout the window, but only has to be dark at its end. So noise
// can't keep off one that's only just dark enough.
pub fn Lesson.steady(self) -> Steady {
  var steady = @window.steady()
  steady.sight.marked = steady.sight.marked.intersection(@dark).union(@shaken(steady.sight.marked))
  steady
}

// The strokes that have only moved by a pixel, with no other change near them.
fn Lesson.shaken(self, steady: Bitmap) -> Bitmap {
  (_, now, _, _) = @recent[@recent.size - 1]
  has_jump = any i in 1..@recent.size {
    ((was_dark, was_faint, was_clear, _), (dark, faint, clear, ink)) = (@recent[i - 1], @recent[i])
    gone = was_dark.without(faint).intersection(was_clear).intersection(clear)
    not dark.without(was_faint).intersection(gone.around(2)).is_empty()
      and gone.intersection(ink).without(faint.spread()).count() < @extent.letter_size()
  }

  if not has_jump { return now.without(now) }
  unsteady = @dark.without(steady)
  var wavering = copy unsteady, moved = copy unsteady, left = now.without(now)
  for (dark, faint, clear, _) in @recent {
    wavering = wavering.intersection(clear).intersection(faint.spread())
    moved = moved.intersection(dark.spread())
    left = left.union(dark.without(now))
  }

  changed = unsteady.without(wavering).union(left.without(now.spread()))
  shaken =
    moved.intersection(wavering).intersection(left.around(@pen)).without(changed.around(@pen))
  is_grain = shaken.count() < @extent.letter_size() and shaken.without(steady.spread()).is_empty()
  if is_grain { now.without(now) } else { shaken }
}
