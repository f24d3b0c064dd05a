// Follows the large things that hide the board, and works out what else they may be hiding.
import ./extent { Extent }
import ./grid { Grid }
import ./bitmap { cell_size }
import ./mask { Mask }
import ./regions { Region, regions_of }
import ./strokes { Pen }

pub type Figures {
  extent: Extent,
  // For each cell, how many looks in a row it has been hidden for, even by something faint.
  hidden_for: Grid,
  // After this many, it's a poster or a filled shape, and not a person.
  patience: u8,
  // How many cells a pen or a finger may stick out by.
  reach: Size,
}

pub fn Figures.new(extent: Extent, pen: Pen, patience: u8) -> Figures {
  Figures {
    extent,
    hidden_for: Grid.filled(extent.columns(), extent.rows(), 0),
    patience,
    reach: (2 * pen).ceil_div(cell_size),
  }
}

// The cells that have been hidden for too long for it to be by a person.
pub fn Figures.fixtures(self) -> Mask { Mask.of(@hidden_for, looks => looks > @patience) }

pub data Cover {
  // Each figure, and the marks that lead up to it, which may be its fingers, pen or hair.
  attached: Mask,
  // What's near or below a head or a hand that has no body. Its shirt must be just as bright as
  // the board.
  shade: Mask,
  // The middle of each such head, even if it has become a fixture and casts no shade.
  heads: Mask,
  // The same, with those that have bodies.
  figures: Mask,
  // The things with no body that are too wide to be heads.
  erasers: Mask,
}

// The parts of the board that can be in doubt with nobody in front of them, such as its seams.
pub data Fittings {
  cells: Mask,
  // The parts of the seams that don't have the board on both sides.
  blocked: Mask,
}

// `hidden` is the cells that were once seen to be board, and plainly aren't now. `doubtful` also
// has those behind a faint edge. `marked` is those with any dark pixel.
pub fn Figures.follow(
  edit self,
  hidden: Mask,
  doubtful: Mask,
  fittings: Fittings,
  marked: Mask,
  is_eraser: fn(Mask) -> Bool,
) -> Cover {
  @hidden_for = @hidden_for.mapped(looks => looks.saturating_add(1))
  for run in doubtful.inverted().runs() { @hidden_for.row(run.y)[run.start..run.end].fill(0) }

  // A figure is at least 3 cells across, which leaves out a magnet.
  recent = Mask.of(@hidden_for, looks => looks <= @patience).intersection(doubtful)
  cores = @extent.shrunk(hidden, 1).intersection(recent)

  leads = marked.union(hidden)
  var attached = copy cores
  for _ in 0..=@reach { attached = attached.grown(1).intersection(leads) }

  // A head that reaches a seam is taken to go on in front of it, for up to 4 cells.
  over_seams = hidden.grown(4).intersection(fittings.blocked).intersection(doubtful)
  heads = @extent.shrunk(over_seams.union(hidden), 1).intersection(doubtful)
  var bodiless = heads.without(bodies(doubtful, fittings.cells, @extent))

  // What touches a seam can't be measured.
  var erasers = Mask.empty(heads.width, heads.height)
  for middle in regions_of(bodiless) {
    thing = @extent.inside(middle.mask_like(heads).grown(1))
    if thing.intersection(fittings.cells).is_empty() and is_eraser(thing) {
      erasers = erasers.union(thing)
    }
  }

  bodiless = bodiless.without(erasers)
  Cover {
    attached,
    shade: under_heads(recent.intersection(bodiless), @extent),
    heads: bodiless,
    figures: heads.without(erasers),
    erasers,
  }
}

// Shoulders reach about a twelfth of the board's width past the head.
pub fn under_heads(take heads: Mask, extent: Extent) -> Mask {
  extent.as_on_page(heads, (take cells) => {
    shoulder = cells.width.ceil_div(12)
    cells.extended_down().grown(shoulder)
  })
}

// The part of that which isn't beside the head or above it.
pub fn below_head(take head: Mask, extent: Extent) -> Mask {
  extent.as_on_page(head, (take cells) => {
    (chin, shoulder) = (cells.runs().last()?.y else 0, cells.width.ceil_div(12))
    var below = cells.extended_down().grown(shoulder)
    below.words[..chin * below.stride()].fill(0)
    below
  })
}

// The last stripe of a shirt can be as bright as the board, and then it has no outline.
pub fn beside_stripes(take pattern: Mask) -> Mask { pattern.grown(2) }

pub fn is_as_tall_as_a_body(region: Region, extent: Extent) -> Bool {
  3 * extent.page_rows_of(region.runs).1 >= extent.page_rows()
}

// A body is measured without any of the `fittings` that it touches.
fn bodies(doubtful: Mask, fittings: Mask, extent: Extent) -> Mask {
  var found = Mask.empty(doubtful.width, doubtful.height)
  for region in regions_of(extent.shrunk(doubtful, 1)) {
    own = Region { runs: region.runs.filter(run => not fittings.has_all(run)) }
    if own.size() > 0 and is_as_tall_as_a_body(own, extent) { region.paint(edit found) }
  }

  found
}
