// Decides which parts of the board are clearly visible in a frame.
//
// Edges cut the backdrop into regions, and each large region is judged to be the board or not. That
// is done twice. To accept new writing, only plain edges count, since a missed stroke is the worse
// mistake. To accept an erasure, faint edges count too, since they may be someone in white. The
// regions on the two sides of a seam are then judged as one.
import ./bitmap { Bitmap, a_few_pixels, cell_of, cell_size, thick_line, thin_line }
import ./brightness {
  is_a_quarter_darker, is_an_eighth_darker, is_within_a_24th, is_within_an_eighth,
}
import ./extent { Extent }
import ./figures { Figures }
import ./grid { Grid }
import ./hatching { beside_stripes, dense_clothes }
import ./heads { Heads, SeamCells, heads_among, under_heads }
import ./hiding { Hiding, Things }
import ./levels { Edges }
import ./mask { Mask, Spot, change_items, copy_items }
import ./prints { Prints }
import ./regions { Region, joined, regions_of }
import ./seams { Link, Margins, Seams, Sides }
import ./strokes { Layers, Pen }
import ./surfaces { Surfaces }

part visibility_survey, visibility_cover
part visibility_dimming, visibility_leaves, visibility_patches, visibility_regions

// What some frames all show for certain. A pixel that's covered is in none of these.
pub data Sight {
  marked: Bitmap,
  // As bright as the board.
  bright: Bitmap,
  // Bright, and far enough from any mark not to be the edge of one that flickers or shakes.
  bare: Bitmap,
  // The cells that are only taken to be in view for the writing around them. None of them is bare.
  unsure: Mask,
}

// The cells that are in view in a frame, or throughout several.
pub data View {
  // Writing is accepted here.
  clear: Mask,
  // What's no longer there shows here.
  legible: Mask,
  // An erasure is accepted here.
  surely_clear: Mask,
  // These have been legible, but not surely clear.
  unsure: Mask,
}

// An erasure is only accepted where what has gone shows, and that's only where writing is accepted.
pub spec fn View.is_nested(self) -> Bool {
  every cell: Spot {
    (not @surely_clear.holds(cell) or @legible.holds(cell))
      and (not @legible.holds(cell) or @clear.holds(cell))
  }
}

pub fn View.followed_by(take self, later: View) -> View {
  claim every cell: Spot {
    result.clear.holds(cell) == (@clear.holds(cell) and later.clear.holds(cell))
      and result.legible.holds(cell) == (@legible.holds(cell) and later.legible.holds(cell))
      and result.surely_clear.holds(cell)
        == (@surely_clear.holds(cell) and later.surely_clear.holds(cell))
  }

  View {
    clear: @clear.intersection(later.clear),
    legible: @legible.intersection(later.legible),
    surely_clear: @surely_clear.intersection(later.surely_clear),
    unsure: @unsure.union(later.unsure),
  }
}

// Takes the pixels that were faint in all of the view's frames, and those that were in any.
pub fn View.sight(take self, always_faint: Bitmap, ever_faint: Bitmap) -> Sight {
  claim result.marked.fits(always_faint) and result.bare.fits(ever_faint)
  claim every pixel: Spot {
    cell = cell_of(pixel)
    result.marked.holds(pixel) == (@clear.holds(cell) and always_faint.holds(pixel))
      and result.bright.holds(pixel) == (@legible.holds(cell) and not ever_faint.holds(pixel))
      and result.bare.holds(pixel) == (@surely_clear.holds(cell) and not ever_faint.touches(pixel))
  }

  height = ever_faint.height
  Sight {
    marked: always_faint.inside(@clear),
    bright: Bitmap.of_cells(@legible, height).without(ever_faint),
    bare: Bitmap.of_cells(@surely_clear, height).without(ever_faint.spread()),
    unsure: @unsure,
  }
}

pub type Viewer {
  extent: Extent,
  // The brightness of each cell when it was last seen to be board, or 0 if it never has been.
  remembered: Grid,
  // The cells that were far brighter in the last frame than they were remembered. What was taken
  // for the board there may have been someone close to the camera.
  pub readonly uncovered: Mask,
  // The dark pixels that were in clear view in the last frame.
  last_marks: Bitmap,
  // Those of them that hadn't settled yet.
  new_marks: Bitmap,
  // The dim things that were in front of the board in the last frame.
  dim_things: Mask,
  // The cells whose remembered brightness may be a pale shirt's.
  pale_shirts: Mask,
  figures: Figures,
  hiding: Hiding,
  prints: Prints,
  seams: Seams,
  surfaces: Surfaces,
  // About how many cells a letter reaches from its middle.
  letter_radius: Size,
  letter: Int,
}

// A settling time has `settling` looks. Whatever hides a cell for more than `patience` is taken for
// a fixture.
pub fn Viewer.new(extent: Extent, pen: Pen, settling: u8, patience: u8) -> Viewer {
  (width, height) = (extent.width, extent.height)
  (columns, rows) = (extent.columns(), extent.rows())
  Viewer {
    extent,
    remembered: Grid.filled(columns, rows, 0),
    uncovered: Mask.empty(columns, rows),
    last_marks: Bitmap.empty(width, height),
    new_marks: Bitmap.empty(width, height),
    dim_things: Mask.empty(columns, rows),
    pale_shirts: Mask.empty(columns, rows),
    figures: Figures.new(extent, pen, patience),
    hiding: Hiding.new(extent),
    prints: Prints.new(extent),
    seams: Seams.new(extent, pen, patience),
    surfaces: Surfaces.new(extent, settling, patience),
    letter_radius: (2 * pen).ceil_div(cell_size),
    letter: extent.letter_size(),
  }
}

// Finds the board in a frame, then what's in front of it, and then what else that may be covering.
// What's left is in view, and is remembered. `ink` is the writing that's known to be on the board.
pub fn Viewer.look(edit self, layers: Layers, ink: Bitmap) -> View {
  claim result.is_nested()

  survey = @survey(layers, ink)
  front = @follow_foreground(survey, layers, ink)
  cover = @follow_cover(survey, front, layers, ink)
  seen =
    cover.wiped.grown(1).union(survey.board.sure).intersection(front.clear).without(cover.cells)
  view = view_of(survey, front.clear, cover.cells, seen, layers)
  @remember_light(seen, front, layers)
  @dim_things = survey.openings.dim_things
  @surfaces.follow(layers, survey.openings.open, seen, ink)
  @prints.confirm(view.legible, @hiding)
  view
}

// Takes the cells where writing is accepted, those that may be covered all the same, and those that
// have been `seen` to be the board.
fn view_of(survey: Survey, clear: Mask, covered: Mask, seen: Mask, layers: Layers) -> View {
  claim result.is_nested()

  (board, near_steep) = (survey.board, layers.edges.near_steep)
  flat = layers.extent.other_than(near_steep).grown(1)
  margins = Margins.of(board.leaves.links, board.sure_regions, flat)
  in_view = clear.without(covered)
  surely_clear = margins.level.union(survey.screens).union(seen).intersection(in_view)

  // Close writing has faint edges in the smooth backdrop, so no erasure is accepted under it. But
  // it has none in the plain one, as a shirt would, and shows well enough what's no longer there.
  // So does the rest of a seam's margin.
  in_margins = margins.in_view.without(survey.openings.surely_open)
  readable = survey.marks.beside.without(near_steep).union(in_margins)
  unsure = readable.intersection(in_view).without(surely_clear)
  View { clear, legible: unsure.union(surely_clear), surely_clear, unsure }
}

// Keeps the brightness of the cells that have been `seen` to be the board.
fn Viewer.remember_light(edit self, seen: Mask, front: Foreground, layers: Layers) {
  brighter = Mask.of_pairs(layers.level, @remembered, (now, was) => is_a_quarter_darker(was, now))
  @uncovered = brighter.intersection(front.things.known).intersection(front.clear)
  @doubt_dim_cells(@uncovered.intersection(seen), layers)
  copy_items(edit @remembered, seen, layers.level)
  @follow_pale_shirts(seen, brighter, layers)
}

// Takes board that has just been uncovered. What's remembered as far darker may have hidden a seam.
fn Viewer.doubt_dim_cells(edit self, uncovered: Mask, layers: Layers) {
  if uncovered.is_empty() { return }
  board_level = uncovered.mean(layers.level)
  @seams.doubt(Mask.of(@remembered, was => is_a_quarter_darker(was, board_level)))
}
