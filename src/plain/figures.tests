// Follows the large things that hide the board, and works out what else they may be hiding.
import ./erasers { is_eraser }
import ./extent { Extent }
import ./grid { Grid, mask_if }
import ./bitmap { cell_size }
import ./regions { Region, regions_of }
import ./strokes { Layers, Pen }

pub type Figures {
  extent: Extent,
  // For each cell, how many looks in a row it has been hidden for, even by something faint.
  hidden_for: Grid,
  // After this many, it's a poster or a filled shape, and not a person.
  patience: u8,
  // How many cells a pen or a finger may stick out by.
  reach: Size,
}

pub fn Figures.new(extent: Extent, pen: Pen, patience: u8) -> Figures {
  Figures {
    extent,
    hidden_for: extent.cells.mapped(_ => 0),
    patience,
    reach: (2 * pen).ceil_div(cell_size),
  }
}

// The cells that have been hidden for too long for it to be by a person.
pub fn Figures.fixtures(self) -> Grid { @hidden_for.mapped(looks => mask_if(looks > @patience)) }

// These are masks of cells.
pub data Cover {
  // Each figure, and the marks that lead up to it, which may be its fingers, pen or hair.
  attached: Grid,
  // What's near or below a head or a hand that has no body. Its shirt must be just as bright as
  // the board.
  shirts: Grid,
  // The middle of each such head, however long it has been there.
  bodiless: Grid,
  // The same, with those that have bodies.
  with_bodies: Grid,
  erasers: Grid,
}

// `hidden` is the cells that were once seen to be board, and plainly aren't now. `doubtful` also
// has those behind a faint edge, and may have `seams`. Those are `blocked` where
// they don't have the board on both sides. `marks` counts each cell's dark pixels.
pub fn Figures.follow(
  edit self,
  hidden: Grid,
  doubtful: Grid,
  seams: Grid,
  blocked: Grid,
  marks: Grid,
  layers: Layers,
) -> Cover {
  @hidden_for = @hidden_for.mapped(looks => looks.saturating_add(1)).intersection(doubtful)

  // A figure is at least 3 cells across, which leaves out a magnet.
  recent = @hidden_for.mapped(looks => mask_if(0 < looks <= @patience))
  cores = @extent.shrunk(hidden, 1).intersection(recent)

  leads = marks.combined(hidden, (count, is_hidden) => mask_if(count > 0) | is_hidden)
  var attached = copy cores
  for _ in 0..=@reach { attached = attached.window_max(1).intersection(leads) }

  // A head that reaches a seam is taken to go on in front of it, for up to 4 cells.
  over_seams = blocked.intersection(doubtful).intersection(hidden.window_max(4))
  heads = @extent.shrunk(hidden.union(over_seams), 1).intersection(doubtful)
  things = heads.without(bodies(doubtful, seams, @extent))
  var erasers = heads.without(heads)
  for region in regions_of(things) {
    thing = grown(region, @extent)
    if thing.intersection(seams).count() == 0 and is_eraser(thing, layers) {
      erasers = erasers.union(thing)
    }
  }

  bodiless = things.without(erasers)
  Cover {
    attached,
    shirts: under_heads(bodiless.intersection(recent), @extent),
    bodiless,
    with_bodies: heads.without(erasers),
    erasers,
  }
}

// Returns a mask of a region and the cells beside it.
pub fn grown(region: Region, extent: Extent) -> Grid {
  var mask = extent.cells.without(extent.cells)
  region.paint(edit mask)
  mask.window_max(1).intersection(extent.cells)
}

// Shoulders reach about a twelfth of the board's width past the head.
pub fn under_heads(heads: Grid, extent: Extent, is_from_chin: Bool = false) -> Grid {
  var page = copy extent.page
  for at, place in extent.places { page.items[place] |= heads.items[at] }
  var shirts = extended_down(page).window_max(extent.page.width.ceil_div(12))
  if is_from_chin and page.items.find_last(255) is some(chin) {
    shirts.items[..chin - chin % page.width].fill(0)
  }

  Grid { ..heads, items: extent.places.map(place => shirts.items[place]) }.intersection(
    extent.cells
  )
    .window_max(Int(extent.is_slanted))
    .intersection(extent.cells)
}

// A body is measured without any of the `seams` that it touches.
fn bodies(doubtful: Grid, seams: Grid, extent: Extent) -> Grid {
  var found = Grid.filled(doubtful.width, doubtful.height, 0)
  for region in regions_of(extent.shrunk(doubtful, 1)) {
    own = Region { runs: region.runs.filter(run => seams.items[run.start..run.end].has(0)) }
    if own.size() > 0 and extent.is_as_tall_as_a_body(own) { region.paint(edit found) }
  }

  found
}

fn extended_down(take mask: Grid) -> Grid {
  for y in 1..mask.height {
    at = y * mask.width
    add_row(mask.items[at - mask.width..at], edit mask.items[at..at + mask.width])
  }

  mask
}

inline fn add_row(above: [u8], edit row: [u8]) {
  require above.size == row.size

  for x in 0..row.size { row[x] |= above[x] }
}
