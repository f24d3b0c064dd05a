// A set of cells that changes with each look, and the look since which each has been in it.
import ./grid { Cell }
import ./mask { Mask }

pub type Onsets { pub readonly cells: Mask, since: List<Size>, looks: Size = 0 }

pub fn Onsets.new(columns: Size, rows: Size) -> Onsets {
  Onsets { cells: Mask.empty(columns, rows), since: List.filled(columns * rows, 0) }
}

pub fn Onsets.follow(edit self, take cells: Mask) {
  @looks += 1
  for run in cells.without(@cells).runs() {
    @since.chunk(run.y, cells.width)[run.start..run.end].fill(@looks)
  }

  @cells = cells
}

pub fn Onsets.remove(edit self, cells: Mask) { @cells = @cells.without(cells) }

// Takes some of its cells. Returns the look in which the last came, or 0 if there are none.
pub fn Onsets.latest(self, among: Mask) -> Size {
  var latest: Size = 0
  for run in among.runs() {
    for look in @since.chunk(run.y, among.width)[run.start..run.end] { latest = max(latest, look) }
  }

  latest
}

// The same, for the first to come.
pub fn Onsets.earliest(self, among: Mask) -> Size? {
  among.runs().filter_map(run => @since.chunk(run.y, among.width)[run.start..run.end].min()).min()
}

// Takes some of its cells, and returns those that came no later than `look`.
pub fn Onsets.begun_by(self, look: Size, among: Mask) -> Mask {
  var found = Mask.empty(among.width, among.height)
  for run in among.runs() {
    for x in run.start..run.end {
      if @since[run.y * among.width + x] <= look { found.add_cell(Cell { x, y: run.y }) }
    }
  }

  found
}
