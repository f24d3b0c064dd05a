// Finds the connected regions of a mask. It works on runs, so most of the time goes on vector
// searches of whole rows.
import ./grid { Grid }

// A stretch of one row, as positions in the grid's items.
pub data Run { start: Size, end: Size }

pub data Region { runs: List<Run> }

pub fn Region.size(self) -> Int { @runs.sum(run => run.end - run.start) }

// Returns how many rows it spans, in a grid of that width. Its runs are in order.
pub fn Region.height(self, width: Size) -> Int {
  @runs[@runs.size - 1].start / width - @runs[0].start / width + 1
}

// Adds up the items of `values` that are in this region.
pub fn Region.total(self, values: Grid) -> Int {
  var total = 0
  for run in @runs {
    var part: u32 = 0  // A row is far too short for this to wrap.
    for value in values.items[run.start..run.end] { part = part +% u32(value) }
    total += part
  }

  total
}

// Sets this region's items to 255.
pub fn Region.paint(self, edit mask: Grid) {
  for run in @runs { mask.items[run.start..run.end].fill(255) }
}

// Returns the regions of items that are 255, in a mask whose other items are 0. Items that touch
// only at a corner aren't connected.
pub fn regions_of(mask: Grid) -> List<Region> {
  runs = runs_of(mask)

  // Each run points to an earlier run of its region, apart from the first, which points to itself.
  var parents = List.filled_by(runs.size, i => i), above = 0
  for i, run in runs {
    while runs[above].end + mask.width <= run.start { above += 1 }
    var other = above
    while runs[other].start + mask.width < run.end {
      (a, b) = (root(edit parents, other), root(edit parents, i))
      parents[max(a, b)] = min(a, b)
      other += 1
    }
  }

  var regions = List<Region>(), region_at = List.filled(runs.size, 0)
  for i, run in runs {
    first = root(edit parents, i)
    if first == i {
      region_at[i] = regions.size
      regions.push(Region { runs: [] })
    }

    regions[region_at[first]].runs.push(run)
  }

  regions
}

fn runs_of(mask: Grid) -> List<Run> {
  var runs = List<Run>()
  for y in 0..mask.height {
    row_end = (y + 1) * mask.width
    var at = y * mask.width
    while mask.items[at..row_end].find(255) is some(gap) {
      start = at + gap
      at = start + mask.items[start..row_end].find_or_end(0)
      runs.push(Run { start, end: at })
    }
  }

  runs
}

fn root(edit parents: [Int], run: Int) -> Int {
  var at = run
  while parents[at] != at {
    parents[at] = parents[parents[at]]
    at = parents[at]
  }

  at
}
