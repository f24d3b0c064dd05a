// A window across time, which passes on only what the last few sights all agree about.
import ./visibility { Sight }

pub type Length = Int where it >= 1

// `frame` counts from the start of the recording.
data Entry { frame: Size, sight: Sight }

pub type Window { length: Length, entries: Deque<Entry> }

pub fn Window.new(length: Length) -> Window { Window { length, entries: Deque() } }

pub fn Window.push(edit self, frame: Size, take sight: Sight) {
  if @is_full() { @entries.pop_front() }
  @entries.push_back(Entry { frame, sight })
}

pub fn Window.is_full(self) -> Bool { @entries.size >= @length }

// Returns the window's first frame, and what every sight since then has shown.
pub fn Window.steady(self) -> (Size, Sight) {
  first = @entries.first() else panic("a sight is pushed before the window is read")
  var marked = copy first.sight.marked, bare = copy first.sight.bare
  for i in 1..@entries.size {
    marked = marked.intersection(@entries[i].sight.marked)
    bare = bare.intersection(@entries[i].sight.bare)
  }

  (first.frame, Sight { marked, bare })
}
