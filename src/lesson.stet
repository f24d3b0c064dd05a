// Takes the layers of a recording's frames one at a time, and gives back pages.
import ./bitmap { Bitmap }
import ./notebook { Notebook, Page, Percent }
import ./rate { Rate, Span }
import ./remnants { Remnants }
import ./settling { Window }
import ./strokes { Layers, Pen }
import ./visibility { Sight, Viewer }

pub data Settings { rate: Rate, settling_time: Span, substantial: Percent, pen: Pen }

// More frames than this in a settling time would show nothing new, so only every few are looked at.
const most_looks = 8

// Wiping that starts again after this long is another erasure.
const longest_pause = 10s

// Whatever hides part of the board for this many settling times is taken for a fixture.
const patience = 20

fn Settings.settling_frames(self) -> Size { max(@rate.frames_in(@settling_time), 1) }

fn Settings.frames_per_look(self) -> Size { @settling_frames().ceil_div(most_looks) }

// `frame` counts from 0.
pub fn Settings.looks_at(self, frame: Size) -> Bool { frame % @frames_per_look() == 0 }

pub type Lesson {
  // The dark pixels of the last frame that was looked at, until the window is full.
  dark: Bitmap,
  viewer: Viewer,
  window: Window,
  remnants: Remnants,
  notebook: Notebook,
}

pub fn Lesson.new(width: Size, height: Size, settings: Settings) -> Lesson {
  frames_per_look = settings.frames_per_look()

  // This rounds down, so that a settling time holds a whole window wherever it starts.
  looks = settings.settling_frames() / frames_per_look
  pause_frames = max(settings.rate.frames_in(longest_pause), frames_per_look)
  Lesson {
    dark: Bitmap.empty(width, height),
    viewer: Viewer.new(width, height, settings.pen, u8(patience * looks)),
    window: Window.new(looks),
    remnants: Remnants.new(width, height, settings.pen),
    notebook: Notebook.new(width, height, settings.pen, settings.substantial, pause_frames),
  }
}

// Takes each frame that the settings say to look at.
pub fn Lesson.look(edit self, frame: Size, layers: Layers) -> Page? {
  view = @viewer.look(layers, @notebook.ink)
  @window.push(frame, layers.faint, view)
  if not @viewer.uncovered.is_empty() {
    @notebook.doubt_was_bare(Bitmap.of_cells(@viewer.uncovered, layers.dark.height))
  }

  if not @window.is_full() {
    @dark = layers.dark
    return none
  }

  // Erasing comes first, so that what was written in a stroke's place isn't on the same page.
  (since, steady) = @steady(layers.dark)
  remnants = @remnants.find(@notebook.ink, steady)
  @notebook.fade(steady.bright)
  page = @notebook.erase(steady.bare, since)
  @notebook.remove_remnants(remnants)
  @notebook.write(steady.marked)
  page
}

// Takes how many frames there were. Returns the last page, unless it would show nothing new.
pub fn Lesson.finish(take self, frames: Size) -> Page? {
  // If the recording is shorter than the settling time, a stroke only has to last through it.
  if frames > 0 and not @window.is_full() { @notebook.write(@steady(@dark).1.marked) }
  @notebook.finish(frames)
}

// A stroke has to be marked throughout the window, but only has to be dark at its end. So noise
// can't keep off one that's only just dark enough.
pub fn Lesson.steady(self, dark: Bitmap) -> (Size, Sight) {
  var steady = @window.steady()
  steady.1.marked = steady.1.marked.intersection(dark)
  steady
}
