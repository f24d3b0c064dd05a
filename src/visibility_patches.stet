// Finds the regions that may be either a shirt, or a shadow or a patch of sun. One frame can't tell
// which, so they're left to the order of events.
part of visibility

// Returns the regions that weren't found to be the board, and have writing and an outline. There's
// no telling when an outline came if it's made of `restless` marks.
fn Viewer.doubted_patches(self, board: Board, take restless: Mask, cells: CellFacts) -> List<Mask> {
  beside_restless = restless.grown(1)
  others = board.leaves.regions.filter(region => not board.sure_regions.has(region.first_cell()))
  large_areas(others, cells)
    .filter(area => {
      cells.ink.count_in(area.mask) >= @letter
        and area.has_own_outline(cells)
        and not area.meets(beside_restless)
    })
    .map(area => area.mask)
}

// Returns the outlined regions that may be shirts, whatever their own marks make them seem. Takes
// the cells with marks that have just come.
fn Viewer.possible_shirts(self, board: Board, fresh: Mask, cells: CellFacts) -> List<Mask> {
  (accepted, leaves) = (board.accepted_regions, board.leaves)
  var shirts = List<Mask>()
  unconfirmed = @prints.unconfirmed.cells.union(fresh)
  if unconfirmed.is_empty() { return shirts }

  // A pattern makes edges of its own, but not in the plain backdrop.
  edges = cells.layers.edges
  outlines = edges.near_any().intersection(edges.near_steep)
  (others, near_unconfirmed) = (unconfirmed.inverted(), unconfirmed.grown(1))
  for region in regions_of(@extent.other_than(outlines)) {
    if region.runs.all(run => others.has_all(run)) { continue }
    area = Area.of(region, cells.layers)
    is_alone = area.is_vast() and 4 * area.size >= 3 * accepted.count()
    if is_alone or not area.meets(accepted) or area.meets(leaves.spanning) { continue }

    // A shirt that has been there from the first frame has no outline of its own.
    stands_out = area.has_own_outline(cells) or not area.is_high() or area.meets(leaves.out_of_step)
    is_board = area.is_mostly(cells.familiar) or (area.is_vast() and area.shows_its_ink(cells))

    // Writing that lies behind a stripe seems to be in sight.
    trusted = Area { ..area, mask: area.mask.without(unconfirmed) }
    shows_writing = cells.ink.count_in(area.mask.without(near_unconfirmed)) >= @letter
      and trusted.shows_its_ink(cells)
    if stands_out
        and not shows_writing
        and (not is_board or area.is_mostly(@prints.printed_shirts)) {
      shirts.push(area.mask)
    }
  }

  shirts
}

// A pale fixture with writing behind it never becomes the board. But it may be a poster or a
// shadow, from which other writing can be wiped. Returns what would be the board if it hid nothing.
fn Viewer.screens_like_board(self, open: Mask, beside_marks: Mask, cells: CellFacts) -> Mask {
  if @hiding.screens.is_empty() { return @hiding.screens }
  no_ink = cells.ink.cleared()
  unwritten = CellFacts { ..cells, ink: no_ink, fixtures: @figures.fixtures() }
  split = split_outlines(cells.layers.edges, beside_marks, unwritten)
  leaves = @leaves_in(without_faint_edges(open, split, unwritten), unwritten)
  board_in(leaves.regions, unwritten, facts => facts.is_board(@letter, leaves))
    .grown(1)
    .intersection(@hiding.screens)
}
