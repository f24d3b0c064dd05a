// A window across time, which passes on only what the last few frames all agree about.
import ./bitmap { Bitmap, cell_of }
import ./mask { Spot }
import ./visibility { Sight, View }

pub type Length = Int where it >= 1

// `frame` counts from the start of the recording.
pub data Entry { frame: Size, faint: Bitmap, view: View }

// How a pixel can look. One that's covered is none of these.
pub spec type Appearance = marked | bright | bare

pub spec fn Entry.shows(self, pixel: Spot, appearance: Appearance) -> Bool {
  match appearance {
    :marked => @view.clear.holds(cell_of(pixel)) and @faint.holds(pixel)
    :bright => @view.legible.holds(cell_of(pixel)) and not @faint.holds(pixel)
    :bare => @view.surely_clear.holds(cell_of(pixel)) and not @faint.touches(pixel)
  }
}

// It's in view, with a mark on it or beside it.
pub spec fn Entry.nearly_shows(self, pixel: Spot) -> Bool {
  @view.clear.holds(cell_of(pixel)) and @faint.touches(pixel)
}

spec fn Entry.stands_for(self, whole: Entry) -> Bool {
  opaque
  @frame == whole.frame and every pixel: Spot {
    @nearly_shows(pixel) == whole.nearly_shows(pixel) and every appearance: Appearance {
      @shows(pixel, appearance) == whole.shows(pixel, appearance)
    }
  }
}

pub type Window {
  pub readonly length: Length,
  entries: Deque<Entry>,
  // Every frame that has been pushed, as it was given.
  pub readonly history: ProofOnly<List<Entry>> = proof_only([]),
}
  claim @entries.size == min(@history.size, @length)
  claim every i, entry in @entries.items() { entry.stands_for(@history[@start() + i]) }
  claim every entry in @history { entry.view.is_nested() }

// Where the window starts in its history.
pub spec fn Window.start(self) -> Int { max(@history.size - @length, 0) }

pub spec fn Window.always_shows(self, pixel: Spot, appearance: Appearance) -> Bool {
  every i in @start()..@history.size { @history[i].shows(pixel, appearance) }
}

// It's marked in the last frame, and has been within a pixel of a mark in each.
pub spec fn Window.always_nearly_shows(self, pixel: Spot) -> Bool {
  @history.last() is some(last)
    and last.shows(pixel, :marked)
    and every i in @start()..@history.size { @history[i].nearly_shows(pixel) }
}

pub fn Window.new(length: Length) -> Window { Window { length, entries: Deque() } }

pub fn Window.push(edit self, frame: Size, faint: Bitmap, take view: View) {
  proved require view.is_nested()
  claim @history == old @history + [Entry { frame, faint, view }] and @length == old @length

  // What's out of view is often most of what's faint, and only matters beside what's in view.
  entry = Entry { frame, faint: faint.inside(view.clear.grown(1)), view }
  spec whole = Entry { ..entry, faint }
  prove entry.stands_for(whole)
  if @is_full() { @entries.pop_front() }
  @entries.push_back(entry)
  @history = proof_only(@history + [whole])
}

pub fn Window.is_full(self) -> Bool {
  claim result == (@history.size >= @length)

  @entries.size >= @length
}

// What every frame has shown, `since` the window's first.
pub data Steady { since: Size, sight: Sight }

pub fn Window.steady(self) -> Steady {
  claim result.since == @history[@start()].frame
  claim every pixel: Spot {
    result.sight.marked.holds(pixel) == @always_shows(pixel, :marked)
      and result.sight.bright.holds(pixel) == @always_shows(pixel, :bright)
      and result.sight.bare.holds(pixel) == @always_shows(pixel, :bare)
  }

  first = @entries.first() else panic("a frame is pushed before the window is read")
  var common = Common { view: first.view, always_faint: first.faint, ever_faint: first.faint }
  for i in 1..@entries.size {
    invariant every pixel: Spot {
      every appearance: Appearance {
        common.shows(pixel, appearance)
          == every j in @start()..@start() + i { @history[j].shows(pixel, appearance) }
      }
    }

    prove @entries.items()[i].stands_for(@history[@start() + i])
    common = common.followed_by(@entries[i])
  }

  Common { view, always_faint, ever_faint } = take common
  Steady { since: first.frame, sight: view.sight(always_faint, ever_faint) }
}

// Returns those of some pixels that are marked, and have been in view and near a mark throughout.
pub fn Window.nearly_steady(self, pixels: Bitmap) -> Bitmap {
  claim result.fits(pixels)
  claim every pixel: Spot {
    result.holds(pixel) == (pixels.holds(pixel) and @always_nearly_shows(pixel))
  }

  last = @entries.last() else panic("a frame is pushed before the window is read")
  prove last.stands_for(@history[@history.size - 1])
  var found = pixels.inside(last.view.clear).intersection(last.faint)
  for i in 0..@entries.size {
    invariant every pixel: Spot {
      found.holds(pixel)
        == (pixels.holds(pixel)
          and last.shows(pixel, :marked)
          and every j in @start()..@start() + i { @history[j].nearly_shows(pixel) })
    }

    if found.is_empty() { break }
    prove @entries.items()[i].stands_for(@history[@start() + i])
    found = found.inside(@entries[i].view.clear).without(found.apart_from(@entries[i].faint))
  }

  found
}

// What the last frame shows, by itself.
pub fn Window.latest(self) -> Sight {
  last = @entries.last() else panic("a frame is pushed before the window is read")
  (copy last.view).sight(last.faint, last.faint)
}

// What several frames have in common.
data Common { view: View, always_faint: Bitmap, ever_faint: Bitmap }

spec fn Common.shows(self, pixel: Spot, appearance: Appearance) -> Bool {
  faint = if appearance is :marked { @always_faint } else { @ever_faint }
  Entry { frame: 0, faint, view: @view }.shows(pixel, appearance)
}

fn Common.followed_by(take self, later: Entry) -> Common {
  claim every pixel: Spot {
    every appearance: Appearance {
      result.shows(pixel, appearance)
        == (@shows(pixel, appearance) and later.shows(pixel, appearance))
    }
  }

  Common {
    view: @view.followed_by(later.view),
    always_faint: @always_faint.intersection(later.faint),
    ever_faint: @ever_faint.union(later.faint),
  }
}
