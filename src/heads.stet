// Decides what may be a head, and where the shirt below it may be.
//
// A shirt that's just as bright as the board has no outline, so only the head shows that someone is
// there. Any thing with no body may be such a head, unless it has the shape of an eraser.
import ./erasers { is_eraser }
import ./extent { Extent }
import ./mask { Mask }
import ./regions { Region, regions_of }
import ./strokes { Layers }

// The seams, and any other cells that can be in doubt with nobody in front of them.
pub data SeamCells {
  all: Mask,
  // The parts of the seams that don't have the board on both sides.
  blocked: Mask,
}

// The things that are plainly in front of the board in a frame, however long they've been there.
pub data Heads {
  // The middles of those that have no body, and aren't erasers.
  bodiless: Mask,
  // The same, and the middles of those that are as tall as a body.
  with_bodies: Mask,
  erasers: Mask,
}

// `hidden` is the cells that were once seen to be board, and plainly aren't now. `doubtful` also
// has those behind a faint edge.
pub fn Heads.find(hidden: Mask, doubtful: Mask, seams: SeamCells, layers: Layers) -> Heads {
  extent = layers.extent

  // A head that reaches a seam is taken to go on in front of it, for up to 4 cells.
  over_seams = hidden.grown(4).intersection(seams.blocked).intersection(doubtful)
  middles = extent.shrunk(over_seams.union(hidden), 1).intersection(doubtful)
  bodiless = middles.without(bodies(doubtful, seams.all, extent))

  var erasers = Mask.empty(middles.width, middles.height)
  for middle in regions_of(bodiless) {
    if eraser_around(middle, seams.all, layers) is some(cells) { erasers = erasers.union(cells) }
  }

  Heads { bodiless: bodiless.without(erasers), with_bodies: middles.without(erasers), erasers }
}

// Finds heads even where the board has never been seen, as in deep shade, by the cells that they
// have `dimmed`. Where something pale has left, the cells are dimmed too, but that has no outline.
pub fn heads_among(dimmed: Mask, layers: Layers) -> Mask {
  no_seams = Mask.empty(dimmed.width, dimmed.height)
  outlined = layers.edges.far_from_plain.without(dimmed).grown(1).inverted()
  var heads = copy no_seams
  for region in regions_of(dimmed) {
    has_an_outline = 2 * region.runs.count(run => outlined.has_all(run)) > region.runs.size
    if not has_an_outline or is_as_tall_as_a_body(region, layers.extent) { continue }
    if eraser_around(region, no_seams, layers) is none { region.paint(edit heads) }
  }

  heads
}

// Takes the middle of a thing with no body, and returns all of its cells if it's an eraser. What
// touches a seam can't be measured.
fn eraser_around(middle: Region, seams: Mask, layers: Layers) -> Mask? {
  thing = layers.extent.inside(middle.mask_in(layers.extent).grown(1))
  if thing.intersection(seams).is_empty() and is_eraser(thing, layers) { thing } else { none }
}

// A body is measured without any of the seams that it touches.
fn bodies(doubtful: Mask, seams: Mask, extent: Extent) -> Mask {
  var found = Mask.empty(doubtful.width, doubtful.height)
  for region in regions_of(extent.shrunk(doubtful, 1)) {
    own = Region { runs: region.runs.filter(run => not seams.has_all(run)) }
    if own.size() > 0 and is_as_tall_as_a_body(own, extent) { region.paint(edit found) }
  }

  found
}

fn is_as_tall_as_a_body(region: Region, extent: Extent) -> Bool {
  (_, rows) = extent.page_rows_of(region.runs)
  3 * rows >= extent.page_rows()
}

// The cells that may be behind a shirt with no outline. A head that's among the `fixtures` is more
// likely a card.
pub fn Heads.shirts(self, fixtures: Mask, extent: Extent) -> Mask {
  under_heads(@bodiless.without(fixtures), extent)
}

// Takes the heads that were found earlier. They stay heads while they're `hidden`, even if a body
// comes beside them. Returns what's left of them, with those that have no body now.
pub fn Heads.including(self, earlier: Mask, hidden: Mask) -> Mask {
  earlier.intersection(hidden).without(@erasers).union(@bodiless)
}

// A thing that may have a printed shirt below it, and the two places where that could be.
pub data Head {
  middle: Mask,
  // The cells below its chin that are in doubt, or are under a head with no body.
  chest: Mask,
  // The board that's well below it.
  trunk: Mask,
}

// Passes each thing that a print below it would show to be a head, and each of those that were
// found `earlier`. It makes one at a time, since a frame can have thousands.
pub fn Heads.each_head(
  self,
  earlier: Mask,
  known: Mask,
  doubtful: Mask,
  extent: Extent,
  visit: fn(Head),
) {
  bodiless = earlier.union(@bodiless)
  in_doubt = under_heads(bodiless, extent).union(doubtful)
  for region in regions_of(bodiless.union(@with_bodies)) {
    middle = region.mask_in(extent)
    below = below_chin(middle, extent)
    trunk = pale_trunk(middle, below.intersection(known), doubtful, extent)
    visit(Head { middle, chest: below.intersection(in_doubt), trunk })
  }
}

// The cells that the shirts of those heads may be hiding.
pub fn under_heads(take heads: Mask, extent: Extent) -> Mask {
  extent.as_on_page(heads, (take cells) => with_shoulders(cells))
}

// The part of that which isn't beside the head or above it.
fn below_chin(take head: Mask, extent: Extent) -> Mask {
  extent.as_on_page(head, (take cells) => {
    chin = cells.runs().last()?.y else 0
    with_shoulders(cells).without_rows_above(chin)
  })
}

// Shoulders reach about a twelfth of the board's width past the head.
fn with_shoulders(take heads: Mask) -> Mask {
  shoulder = heads.width.ceil_div(12)
  heads.extended_down().grown(shoulder)
}

// A pattern can make a head as tall as a body. Takes the `known` board below such a figure's chin,
// and returns the part that's well below it. That may be a shirt with no outline, unless the figure
// goes on into it through `doubtful` cells.
fn pale_trunk(figure: Mask, known: Mask, doubtful: Mask, extent: Extent) -> Mask {
  around = (copy figure).grown(3)
  trunk = below_chin(around, extent).intersection(known)
  goes_on = not around.intersection(trunk).intersection(doubtful).is_empty()
  if goes_on { Mask.empty(trunk.width, trunk.height) } else { trunk }
}
