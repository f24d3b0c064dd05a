// The steps of a look that follow what's in front of the board, and what that may be covering.
part of visibility

data Foreground {
  things: Things,
  // The board's cells that nothing is plainly in front of.
  clear: Mask,
  // The cells at or beside a pattern that has lately come.
  clothes: Mask,
}

fn Viewer.follow_foreground(edit self, survey: Survey, layers: Layers, ink: Bitmap) -> Foreground {
  (board, openings) = (survey.board, survey.openings)

  // A shirt may have been taken for the board in a seam's place. The seam isn't hiding anything.
  seams = @seams.follow(board.sure_regions, survey.lines, board.leaves.links)
  change_items(edit @remembered, seams.without(board.accepted).without(openings.patterned), _ => 0)

  known = Mask.of(@remembered, was => was > 0)
  hidden = known.without(board.accepted)
  stripes = openings.patterned.intersection(hidden)
  clothes = beside_stripes(stripes.without(@figures.fixtures()))

  // An arm that reaches across a seam is still joined to its body.
  seam_cells = @seam_cells(survey, seams, known)
  doubtful = openings.split.union(known).union(seam_cells.blocked).without(board.sure)
  attached = @figures.follow(hidden, doubtful, survey.marks.cells)
  clear =
    board.accepted.without(attached).without(@seams.covered(board.accepted, ink, layers.faint))
  heads = Heads.find(hidden, doubtful, seam_cells, layers)
  things = Things {
    hidden,
    doubtful,
    fixtures: @figures.fixtures(),
    outlines: layers.edges.near_any().union(board.leaves.out_of_step),
    blank: openings.surely_open.intersection(board.accepted),
    known,
    familiar: survey.familiar,
    heads,
    stripes,
  }

  Foreground { things, clear, clothes }
}

// Takes the seams that have the board on both sides, and the cells that are `known` to be board.
fn Viewer.seam_cells(self, survey: Survey, in_view: Mask, known: Mask) -> SeamCells {
  // A shirt on one side of a seam can put the blank leaf on the other in doubt.
  unchanged_leaves = survey.board.leaves.out_of_step.grown(1).intersection(survey.familiar)
  seams = @seams.known().without(known)
  SeamCells { all: unchanged_leaves.union(seams), blocked: seams.without(in_view) }
}

data Cover {
  // No erasure is accepted here, even where it looks like the board.
  cells: Mask,
  // The patches that have turned out to be only light, since their writing was seen to be wiped.
  wiped: Mask,
}

fn Viewer.follow_cover(
  edit self,
  survey: Survey,
  front: Foreground,
  layers: Layers,
  ink: Bitmap,
) -> Cover {
  // A print is told by when the things around it came, so that has to be up to date.
  claim before Prints.follow(_, _, _, _, _, _) { Hiding.follow called }

  (marks, things) = (survey.marks, front.things)
  just_written = @place_of(@new_marks.intersection(ink))
  missing = @hiding.follow(ink, layers.faint, just_written, survey.patches, things)
  printed = @prints.follow(survey.shirts, marks.fresh, marks.cells, things, @hiding)
  @last_marks = layers.dark.inside(front.clear)
  @new_marks = marks.unsettled.inside(front.clear.without(@prints.reach))

  // A fixture has no shirt, but what went out of sight as it came is still behind it.
  behind = things.heads.shirts(things.fixtures, @extent).union(missing.behind)
  cells = behind.without(@place_of(@new_marks)).union(front.clothes).union(printed)
  Cover { cells, wiped: missing.wiped }
}

// New writing shows that the board is in view there. So what it replaced is seen to be erased by
// the time that it settles, and the two don't end up on top of each other.
fn Viewer.place_of(self, new_marks: Bitmap) -> Mask {
  new_marks.cells_with(thin_line).grown(@letter_radius)
}
