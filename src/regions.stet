// Finds the connected regions of a mask. It works on runs, of which there are few.
import ./grid { Grid }
import ./mask { Mask, Run }

pub data Region { runs: List<Run> }

pub fn Region.size(self) -> Int { @runs.sum(run => run.end - run.start) }

// Returns how many rows it spans. Its runs are in order.
pub fn Region.height(self) -> Int { @runs[@runs.size - 1].y - @runs[0].y + 1 }

// Adds up the items of `values` that are in this region.
pub simd fn Region.total(self, values: Grid) -> Int {
  var total = 0
  for run in @runs {
    var part: u32 = 0  // A row is far too short for this to wrap.
    for value in values.row(run.y)[run.start..run.end] { part = part +% u32(value) }
    total += part
  }

  total
}

pub fn Region.paint(self, edit mask: Mask) {
  for run in @runs { mask.add(run) }
}

// Cells that touch only at a corner aren't connected.
pub fn regions_of(mask: Mask) -> List<Region> {
  runs = mask.runs()

  // Each run points to an earlier run of its region, apart from the first, which points to itself.
  var parents = List.filled_by(runs.size, i => i), above = 0
  for i, run in runs {
    while (runs[above].y + 1, runs[above].end) <= (run.y, run.start) { above += 1 }
    var other = above
    while runs[other].y < run.y and runs[other].start < run.end {
      (a, b) = (root(edit parents, other), root(edit parents, i))
      parents[max(a, b)] = min(a, b)
      other += 1
    }
  }

  var regions = List<Region>(), region_at = List.filled(runs.size, 0)
  for i, run in runs {
    first = root(edit parents, i)
    if first == i {
      region_at[i] = regions.size
      regions.push(Region { runs: [] })
    }

    regions[region_at[first]].runs.push(run)
  }

  regions
}

fn root(edit parents: [Int], run: Int) -> Int {
  var at = run
  while parents[at] != at {
    parents[at] = parents[parents[at]]
    at = parents[at]
  }

  at
}
