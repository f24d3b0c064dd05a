// Decides which parts of the board are clearly visible in a frame.
//
// Edges cut the backdrop into regions, and each large region is judged to be the board or not. That
// is done twice. To accept new writing, only plain edges count, since a missed stroke is the worse
// mistake. To accept an erasure, faint edges count too, since they may be someone in white. The
// regions on the two sides of a seam are then judged as one.
import ./bitmap { Bitmap, cell_of, cell_size }
import ./extent { Extent }
import ./figures { Figures }
import ./grid { Grid }
import ./hatching { beside_stripes, dense_clothes }
import ./heads { Heads, SeamCells, heads_among, under_heads }
import ./hiding { Hiding, Things }
import ./levels { Edges }
import ./mask { Mask, Spot, change_items, copy_items }
import ./prints { Prints }
import ./regions { Region, joined, regions_of }
import ./seams { Link, Margins, Seams, Sides }
import ./strokes { Layers, Pen }
import ./surfaces { Surfaces, is_about, is_darker }

part visibility_dimming, visibility_leaves, visibility_patches, visibility_regions

// What some frames all show for certain. A pixel that's covered is in none of these.
pub data Sight {
  marked: Bitmap,
  // As bright as the board.
  bright: Bitmap,
  // Bright, and far enough from any mark not to be the edge of one that flickers or shakes.
  bare: Bitmap,
  // The cells that are only taken to be in view for the writing around them. None of them is bare.
  unsure: Mask,
}

// The cells that are in view in a frame, or throughout several.
pub data View {
  // Writing is accepted here.
  clear: Mask,
  // What's no longer there shows here.
  legible: Mask,
  // An erasure is accepted here.
  surely_clear: Mask,
  // These have been legible, but not surely clear.
  unsure: Mask,
}

// An erasure is only accepted where what has gone shows, and that's only where writing is accepted.
pub spec fn View.is_nested(self) -> Bool {
  every cell: Spot {
    (not @surely_clear.holds(cell) or @legible.holds(cell))
      and (not @legible.holds(cell) or @clear.holds(cell))
  }
}

pub fn View.followed_by(take self, later: View) -> View {
  claim every cell: Spot {
    result.clear.holds(cell) == (@clear.holds(cell) and later.clear.holds(cell))
      and result.legible.holds(cell) == (@legible.holds(cell) and later.legible.holds(cell))
      and result.surely_clear.holds(cell)
        == (@surely_clear.holds(cell) and later.surely_clear.holds(cell))
  }

  View {
    clear: @clear.intersection(later.clear),
    legible: @legible.intersection(later.legible),
    surely_clear: @surely_clear.intersection(later.surely_clear),
    unsure: @unsure.union(later.unsure),
  }
}

// Takes the pixels that were faint in all of the view's frames, and those that were in any.
pub fn View.sight(take self, always_faint: Bitmap, ever_faint: Bitmap) -> Sight {
  claim result.marked.fits(always_faint) and result.bare.fits(ever_faint)
  claim every pixel: Spot {
    cell = cell_of(pixel)
    result.marked.holds(pixel) == (@clear.holds(cell) and always_faint.holds(pixel))
      and result.bright.holds(pixel) == (@legible.holds(cell) and not ever_faint.holds(pixel))
      and result.bare.holds(pixel) == (@surely_clear.holds(cell) and not ever_faint.touches(pixel))
  }

  height = ever_faint.height
  Sight {
    marked: always_faint.inside(@clear),
    bright: Bitmap.of_cells(@legible, height).without(ever_faint),
    bare: Bitmap.of_cells(@surely_clear, height).without(ever_faint.spread()),
    unsure: @unsure,
  }
}

pub type Viewer {
  extent: Extent,
  // The brightness of each cell when it was last seen to be board, or 0 if it never has been.
  remembered: Grid,
  // The cells that were far brighter in the last frame than they were remembered. What was taken
  // for the board there may have been someone close to the camera.
  pub readonly uncovered: Mask,
  // The dark pixels that were in clear view in the last frame.
  last_marks: Bitmap,
  // Those of them that hadn't settled yet.
  new_marks: Bitmap,
  // The dim things that were in front of the board in the last frame.
  dim_things: Mask,
  // The cells whose remembered brightness may be a pale shirt's.
  pale_shirts: Mask,
  figures: Figures,
  hiding: Hiding,
  prints: Prints,
  seams: Seams,
  surfaces: Surfaces,
  // About how many cells a letter reaches from its middle.
  letter_radius: Size,
  letter: Int,
}

// A settling time has `settling` looks. Whatever hides a cell for more than `patience` is taken for
// a fixture.
pub fn Viewer.new(extent: Extent, pen: Pen, settling: u8, patience: u8) -> Viewer {
  (width, height) = (extent.width, extent.height)
  (columns, rows) = (extent.columns(), extent.rows())
  Viewer {
    extent,
    remembered: Grid.filled(columns, rows, 0),
    uncovered: Mask.empty(columns, rows),
    last_marks: Bitmap.empty(width, height),
    new_marks: Bitmap.empty(width, height),
    dim_things: Mask.empty(columns, rows),
    pale_shirts: Mask.empty(columns, rows),
    figures: Figures.new(extent, pen, patience),
    hiding: Hiding.new(extent),
    prints: Prints.new(extent),
    seams: Seams.new(extent, pen, patience),
    surfaces: Surfaces.new(extent, settling, patience),
    letter_radius: (2 * pen).ceil_div(cell_size),
    letter: extent.letter_size(),
  }
}

// `ink` is the writing that's known to be on the board.
pub fn Viewer.look(edit self, layers: Layers, ink: Bitmap) -> View {
  claim result.is_nested()

  (level, edges) = (layers.level, layers.edges)
  moving = @near_movement(layers.faint, ink)
  cells = @cell_facts(layers, moving, ink)
  marked = layers.dark.cells()
  beside_marks = marked.grown(1)

  patterned = dense_clothes(layers, @letter_radius)
  even = edges.far_from_plain.without(moving).without(patterned)
  dim_things = @find_dim_things(even, cells)
  open = even.without(dim_things.grown(1))
  split = split_outlines(edges, beside_marks, cells)
  surely_open = without_faint_edges(open, split, cells)
  leaves = @leaves_in(surely_open, cells)
  sure_regions = board_in(leaves.regions, cells, facts => {
    facts.is_board(@letter, leaves) and not facts.area.is_mostly(@prints.printed_shirts)
  })

  sure_board = sure_regions.grown(1)
  screens = @screens_like_board(open, beside_marks, cells)
  doubted = @doubted_patches(leaves.regions, sure_regions, moving.union(patterned), cells)

  // What's joined to the board across a seam needn't be large by itself.
  accepted = board_in(regions_of(open), cells, facts => facts.accepts_writing(@letter, leaves))
    .union(sure_regions.intersection(leaves.spanning))
  board = @extent.inside(accepted.grown(1))
  unsettled = layers.dark.without(ink)
  fresh = unsettled.apart_from(@last_marks).cells()
  shirts = @possible_shirts(accepted, fresh, leaves, cells)

  // A shirt on one side of a seam can put the blank leaf on the other in doubt.
  familiar = copy cells.familiar
  unchanged_leaves = leaves.out_of_step.grown(1).intersection(familiar)

  // A shirt may have been taken for the board in a seam's place. The seam isn't hiding anything.
  seams = @seams.follow(sure_regions, cells.lines, leaves.links)
  change_items(edit @remembered, seams.without(board).without(patterned), _ => 0)

  known = Mask.of(@remembered, was => was > 0)
  hidden = known.without(board)
  stripes = patterned.intersection(hidden)
  clothes = beside_stripes(stripes.without(@figures.fixtures()))

  all_seams = @seams.known().without(known)
  seam_cells = SeamCells {
    all: unchanged_leaves.union(all_seams),
    blocked: all_seams.without(seams),
  }

  // An arm that reaches across a seam is still joined to its body.
  doubtful = split.union(known).union(seam_cells.blocked).without(sure_board)
  attached = @figures.follow(hidden, doubtful, marked)
  heads = Heads.find(hidden, doubtful, seam_cells, layers)
  covered_seams = @seams.covered(board, ink, layers.faint)
  clear = board.without(attached).without(covered_seams)
  @follow_marks(layers.dark.inside(clear), unsettled.inside(clear), ink)

  // A fixture casts no shade, but what went out of sight as it came is still behind it.
  things = Things {
    hidden,
    doubtful,
    fixtures: @figures.fixtures(),
    outlines: edges.near_any().union(leaves.out_of_step),
    blank: surely_open.intersection(board),
    known,
    familiar,
    heads,
    stripes,
  }

  behind = @hiding.follow(ink, layers.faint, things)
  wiped = @hiding.wiped(doubted, things)
  printed = @prints.follow(shirts, fresh, marked, things, @hiding)
  if not @prints.reach.is_empty() { @new_marks = @new_marks.inside(@prints.reach.inverted()) }

  shade = heads.shirts(things.fixtures, @extent)
    .union(behind)
    .without(@place_of(@new_marks))
    .union(clothes)
    .union(printed)
  seen = wiped.grown(1).union(sure_board).intersection(clear).without(shade)
  brighter = Mask.of_pairs(level, @remembered, (now, was) => 4 * u16(was) < 3 * u16(now))
  @uncovered = brighter.intersection(known).intersection(clear)
  @doubt_dim_cells(@uncovered.intersection(seen), layers)
  copy_items(edit @remembered, seen, level)
  @follow_pale_shirts(seen, brighter, layers)

  margins = Margins.of(leaves.links, sure_regions, @extent.other_than(edges.near_steep).grown(1))
  surely_clear = margins.level.union(screens).intersection(clear).without(shade).union(seen)

  // Close writing has faint edges in the smooth backdrop, so no erasure is accepted under it. But
  // it has none in the plain one, as a shirt would, and shows well enough what's no longer there.
  // So does the rest of a seam's margin.
  readable = beside_marks.without(edges.near_steep).union(margins.in_view.without(surely_open))
  unsure = readable.intersection(clear).without(shade).without(surely_clear)
  @dim_things = dim_things
  @surfaces.follow(layers, open, seen, ink)
  legible = unsure.union(surely_clear)
  @prints.confirm(legible, @hiding)
  View { clear, legible, surely_clear, unsure }
}

// A pale fixture with writing behind it never becomes the board. But it may be a poster or a
// shadow, from which other writing can be wiped. Returns what would be the board if it hid nothing.
fn Viewer.screens_like_board(self, open: Mask, beside_marks: Mask, cells: CellFacts) -> Mask {
  if @hiding.screens.is_empty() { return @hiding.screens }
  no_ink = cells.ink.cleared()
  unwritten = CellFacts { ..cells, ink: no_ink, fixtures: @figures.fixtures() }
  split = split_outlines(cells.layers.edges, beside_marks, unwritten)
  leaves = @leaves_in(without_faint_edges(open, split, unwritten), unwritten)
  board_in(leaves.regions, unwritten, facts => facts.is_board(@letter, leaves))
    .grown(1)
    .intersection(@hiding.screens)
}

// Takes board that has just been uncovered. What's remembered as far darker may have hidden a seam.
fn Viewer.doubt_dim_cells(edit self, uncovered: Mask, layers: Layers) {
  if uncovered.is_empty() { return }
  board_level = Area.of(Region { runs: uncovered.runs() }, layers).mean_level()
  @seams.doubt(Mask.of(@remembered, was => 4 * Int(was) < 3 * board_level))
}

// A mark that goes before it has settled wasn't writing, but a crease or a stripe that moved.
fn Viewer.near_movement(self, faint: Bitmap, ink: Bitmap) -> Mask {
  gone = @last_marks.without(ink).apart_from(faint)
  gone.cells_with(4).grown(1)
}

// Takes a frame's dark pixels that are in clear view, and those of them that aren't `ink`.
fn Viewer.follow_marks(edit self, take marks: Bitmap, take new_marks: Bitmap, ink: Bitmap) {
  @hiding.write_over(@place_of(@new_marks.intersection(ink)), ink)
  @new_marks = new_marks
  @last_marks = marks
}

// New writing shows that the board is in view there. So what it replaced is seen to be erased by
// the time that it settles, and the two don't end up on top of each other.
fn Viewer.place_of(self, new_marks: Bitmap) -> Mask {
  new_marks.cells_with(8).grown(@letter_radius)
}

// What's added up over a region's cells to judge it.
data CellFacts {
  layers: read Layers,
  ink: read Bitmap,
  remembered_level: read Grid,
  surfaces: read Surfaces,
  familiar: Mask,  // The level is within a 24th of the remembered one.
  moving: Mask,
  fixtures: Mask,
  known_seams: Mask,
  near_known_seams: Mask,
  near_never_board: Mask,
  lines: Mask,  // It's at or beside a line that's 3 pixels thick.
}

fn Viewer.cell_facts(self, layers: Layers, moving: Mask, ink: Bitmap) -> CellFacts {
  known_seams = @seams.known()
  CellFacts {
    layers,
    ink,
    remembered_level: @remembered,
    surfaces: @surfaces,
    familiar: Mask.of_pairs(layers.level, @remembered, (now, was) => {
      u16(max(now, was) -% min(now, was)) * 24 < was
    }),
    moving,
    fixtures: @figures.fixtures().without(@hiding.screens),
    near_never_board: @extent.inside(Mask.of(@remembered, was => was == 0)).grown(1),
    lines: layers.faint.cells_with(22).grown(1),
    known_seams,
    near_known_seams: known_seams.grown(1),
  }
}

// The faint outlines that run beside a line. A shadow's edge looks the same, and one that stays
// mustn't keep wiped writing for good. So the light there has to have changed lately.
fn split_outlines(edges: Edges, beside_marks: Mask, cells: CellFacts) -> Mask {
  near_change = cells.layers.extent.other_than(cells.familiar).grown(1)
  near_change.intersection(edges.split).intersection(beside_marks).without(cells.fixtures)
}

// Beside the strong edge of a seam, a faint outline passes for part of a slope.
fn without_faint_edges(take open: Mask, split: Mask, cells: CellFacts) -> Mask {
  outshone = cells.near_known_seams.intersection(cells.layers.edges.uneven)
  open.without(cells.layers.edges.near_faint).without(split.grown(1)).without(outshone)
}
