// A window across time, which passes on only what the last few frames all agree about.
import ./bitmap { Bitmap }
import ./visibility { Sight, View }

pub type Length = Int where it >= 1

// `frame` counts from the start of the recording.
data Entry { frame: Size, faint: Bitmap, view: View }

pub type Window { length: Length, entries: Deque<Entry> }

pub fn Window.new(length: Length) -> Window { Window { length, entries: Deque() } }

pub fn Window.push(edit self, frame: Size, faint: Bitmap, take view: View) {
  if @is_full() { @entries.pop_front() }

  // What's out of view is often most of what's faint, and only matters beside what's in view.
  @entries.push_back(Entry { frame, faint: faint.inside(view.clear.grown(1)), view })
}

pub fn Window.is_full(self) -> Bool { @entries.size >= @length }

// Returns the window's first frame, and what every frame since then has shown.
pub fn Window.steady(self) -> (Size, Sight) {
  first = @entries.first() else panic("a frame is pushed before the window is read")
  var view = copy first.view, always_faint = copy first.faint, ever_faint = copy first.faint
  for i in 1..@entries.size {
    view = view.followed_by(@entries[i].view)
    always_faint = always_faint.intersection(@entries[i].faint)
    ever_faint = ever_faint.union(@entries[i].faint)
  }

  (first.frame, view.sight(always_faint, ever_faint))
}
