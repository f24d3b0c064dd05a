// The first step of a look, which finds the board in a frame and changes nothing.
part of visibility

data Survey {
  marks: Marks,
  openings: Openings,
  board: Board,
  // The pale fixtures that would be the board if they had no writing behind them.
  screens: Mask,
  // The regions that may be only a shadow or a patch of sun, and those that may be printed shirts.
  patches: List<Mask>,
  shirts: List<Mask>,
  // These are as in CellFacts.
  familiar: Mask,
  lines: Mask,
}

fn Viewer.survey(self, layers: Layers, ink: Bitmap) -> Survey {
  cells = @cell_facts(layers, ink)
  marks = @find_marks(layers.dark, ink)
  openings = @find_openings(marks, cells)
  board = @find_board(openings, cells)
  screens = @screens_like_board(openings.open, marks.beside, cells)
  patches = @doubted_patches(board, cells.moving.union(openings.patterned), cells)
  shirts = @possible_shirts(board, marks.fresh, cells)
  CellFacts { familiar, lines, .. } = take cells
  Survey { marks, openings, board, screens, patches, shirts, familiar, lines }
}

// What's added up over a region's cells to judge it.
data CellFacts {
  layers: read Layers,
  ink: read Bitmap,
  remembered_level: read Grid,
  surfaces: read Surfaces,
  familiar: Mask,  // The level is within a 24th of the remembered one.
  moving: Mask,
  fixtures: Mask,
  known_seams: Mask,
  near_known_seams: Mask,
  near_never_board: Mask,
  lines: Mask,  // It's at or beside a line that's 3 pixels thick.
}

fn Viewer.cell_facts(self, layers: Layers, ink: Bitmap) -> CellFacts {
  known_seams = @seams.known()
  CellFacts {
    layers,
    ink,
    remembered_level: @remembered,
    surfaces: @surfaces,
    familiar: Mask.of_pairs(layers.level, @remembered, is_within_a_24th),
    moving: @near_movement(layers.faint, ink),
    fixtures: @figures.fixtures().without(@hiding.screens),
    near_never_board: @extent.inside(Mask.of(@remembered, was => was == 0)).grown(1),
    lines: layers.faint.cells_with(thick_line).grown(1),
    known_seams,
    near_known_seams: known_seams.grown(1),
  }
}

// A mark that goes before it has settled wasn't writing, but a crease or a stripe that moved.
fn Viewer.near_movement(self, faint: Bitmap, ink: Bitmap) -> Mask {
  gone = @last_marks.without(ink).apart_from(faint)
  gone.cells_with(a_few_pixels).grown(1)
}

data Marks {
  // The cells with any dark pixel, and those at or beside them.
  cells: Mask,
  beside: Mask,
  // The dark pixels that aren't known writing, and the cells in which some have just come.
  unsettled: Bitmap,
  fresh: Mask,
}

fn Viewer.find_marks(self, dark: Bitmap, ink: Bitmap) -> Marks {
  (cells, unsettled) = (dark.cells(), dark.without(ink))
  (beside, fresh) = (cells.grown(1), unsettled.apart_from(@last_marks).cells())
  Marks { cells, beside, unsettled, fresh }
}

// The cells that regions are made of, and some of what cuts them apart.
data Openings {
  // The cells with no plain edge, movement, pattern or dim thing near them.
  open: Mask,
  // Those of them with no faint edge either.
  surely_open: Mask,
  patterned: Mask,
  dim_things: Mask,
  split: Mask,
}

fn Viewer.find_openings(self, marks: Marks, cells: CellFacts) -> Openings {
  edges = cells.layers.edges
  patterned = dense_clothes(cells.layers, @letter_radius)
  even = edges.far_from_plain.without(cells.moving).without(patterned)
  dim_things = @find_dim_things(even, cells)
  open = even.without(dim_things.grown(1))
  split = split_outlines(edges, marks.beside, cells)
  surely_open = without_faint_edges(open, split, cells)
  Openings { open, surely_open, patterned, dim_things, split }
}

// The faint outlines that run beside a line. A shadow's edge looks the same, and one that stays
// mustn't keep wiped writing for good. So the light there has to have changed lately.
fn split_outlines(edges: Edges, beside_marks: Mask, cells: CellFacts) -> Mask {
  near_change = cells.layers.extent.other_than(cells.familiar).grown(1)
  near_change.intersection(edges.split).intersection(beside_marks).without(cells.fixtures)
}

// Beside the strong edge of a seam, a faint outline passes for part of a slope.
fn without_faint_edges(take open: Mask, split: Mask, cells: CellFacts) -> Mask {
  outshone = cells.near_known_seams.intersection(cells.layers.edges.uneven)
  open.without(cells.layers.edges.near_faint).without(split.grown(1)).without(outshone)
}

data Board {
  leaves: Leaves,
  // The regions that are surely the board, and those that writing is accepted on.
  sure_regions: Mask,
  accepted_regions: Mask,
  // The same, out to their edges.
  sure: Mask,
  accepted: Mask,
}

fn Viewer.find_board(self, openings: Openings, cells: CellFacts) -> Board {
  leaves = @leaves_in(openings.surely_open, cells)
  sure_regions = board_in(leaves.regions, cells, facts => {
    facts.is_board(@letter, leaves) and not facts.area.is_mostly(@prints.printed_shirts)
  })

  // What's joined to the board across a seam needn't be large by itself.
  accepted_regions = board_in(
    regions_of(openings.open),
    cells,
    facts => facts.accepts_writing(@letter, leaves),
  ).union(sure_regions.intersection(leaves.spanning))
  (sure, accepted) = (sure_regions.grown(1), @extent.inside(accepted_regions.grown(1)))
  Board { leaves, sure_regions, accepted_regions, sure, accepted }
}
