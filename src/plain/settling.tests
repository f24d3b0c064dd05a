// A window across time, which passes on only what the last few sights all agree about.
import ./visibility { Sight }

pub type Length = Int where it >= 1

// `frame` counts from the start of the recording.
data Entry { frame: Size, sight: Sight }

pub type Window { length: Length, entries: Deque<Entry> }

pub fn Window.new(length: Length) -> Window { Window { length, entries: Deque() } }

pub fn Window.push(edit self, frame: Size, take sight: Sight) {
  if @is_full() { @entries.pop_front() }
  @entries.push_back(Entry { frame, sight })
}

pub fn Window.is_full(self) -> Bool { @entries.size >= @length }

// What every sight has shown, `since` the window's first frame.
pub data Steady { since: Size, sight: Sight }

pub fn Window.steady(self) -> Steady {
  first = @entries.first() else panic("a sight is pushed before the window is read")
  var steady = copy first.sight
  for i in 1..@entries.size {
    sight = @entries[i].sight
    steady.marked = steady.marked.intersection(sight.marked)
    steady.bright = steady.bright.intersection(sight.bright)
    steady.bare = steady.bare.intersection(sight.bare)
    steady.unsure = steady.unsure.union(sight.unsure)
  }

  Steady { since: first.frame, sight: steady }
}
