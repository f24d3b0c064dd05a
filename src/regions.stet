// Finds the connected regions of a mask or a bitmap. It works on runs, of which there are few.
import ./bitmap { Bitmap }
import ./extent { Extent }
import ./grid { Cell, Grid }
import ./mask { Mask, Run, total_in }

pub data Region { runs: List<Run> }

pub fn Region.size(self) -> Int { @runs.sum(run => run.end - run.start) }

pub fn Region.first_cell(self) -> Cell { Cell { x: @runs[0].start, y: @runs[0].y } }

// Returns how many rows it spans. Its runs are in order.
pub fn Region.height(self) -> Int { @runs[@runs.size - 1].y - @runs[0].y + 1 }

// Adds up the items of `values` that are in this region.
pub fn Region.total(self, values: Grid) -> Int { total_in(@runs, values) }

pub fn Region.paint(self, edit mask: Mask) {
  for run in @runs { mask.add(run) }
}

pub fn Region.mask_in(self, extent: Extent) -> Mask {
  var mask = Mask.empty(extent.columns(), extent.rows())
  @paint(edit mask)
  mask
}

// Cells that touch only at a corner aren't connected.
pub fn regions_of(mask: Mask) -> List<Region> { connected(mask.runs(), 0) }

// Pixels that touch only at a corner are, as in a slanted stroke. A flood from each piece would
// take a pass over the whole frame, and grain can make thousands.
pub fn pieces_of(marks: Bitmap) -> List<Region> { connected(marks.runs(), 1) }

// Takes runs in reading order. Each reaches that far past its ends into the next row.
inline fn connected(runs: [Run], reach: Size) -> List<Region> {
  // Each run points to an earlier run of its region, apart from the first, which points to itself.
  var parents = List.filled_by(runs.size, i => i), above = 0
  for i, run in runs {
    while (runs[above].y + 1, runs[above].end + reach) <= (run.y, run.start) { above += 1 }
    var other = above
    while runs[other].y < run.y and runs[other].start < run.end + reach {
      (a, b) = (root(edit parents, other), root(edit parents, i))
      parents[max(a, b)] = min(a, b)
      other += 1
    }
  }

  var regions = List<Region>(), region_at = List.filled(runs.size, 0)
  for i, run in runs {
    first = root(edit parents, i)
    if first == i {
      region_at[i] = regions.size
      regions.push(Region { runs: [] })
    }

    regions[region_at[first]].runs.push(run)
  }

  regions
}

// Makes one region of each pair, which is given by positions in `regions`.
pub fn joined(take regions: List<Region>, pairs: [[Size; 2]]) -> List<Region> {
  if pairs.is_empty() { return regions }
  var parents = List.filled_by(regions.size, i => i)
  for pair in pairs {
    (a, b) = (root(edit parents, pair[0]), root(edit parents, pair[1]))
    parents[max(a, b)] = min(a, b)
  }

  var groups = List.filled(regions.size, Region { runs: [] })
  for i, region in regions { groups[root(edit parents, i)].runs.extend(region.runs) }
  groups.retain(group => not group.runs.is_empty())
  for edit group in groups { group.runs.sort_by(run => (run.y, run.start)) }
  groups
}

fn root(edit parents: [Int], run: Int) -> Int {
  var at = run
  while parents[at] != at {
    parents[at] = parents[parents[at]]
    at = parents[at]
  }

  at
}
