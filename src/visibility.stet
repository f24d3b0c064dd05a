// Decides which parts of the board are clearly visible in a frame.
//
// Edges cut the backdrop into regions, and each large region is judged to be the board or not. That
// is done twice. To accept new writing, only plain edges count, since a missed stroke is the worse
// mistake. To accept an erasure, faint edges count too, since they may be someone in white. The
// regions on the two sides of a seam are then judged as one.
import ./bitmap { Bitmap, cell_of, cell_size }
import ./figures { Figures }
import ./grid { Grid }
import ./levels { Edges }
import ./mask { Mask, Spot, change_items }
import ./regions { Region, joined, regions_of }
import ./seams { Link, Margins, Seams, Sides }
import ./strokes { Layers, Pen, letter_size }

// What some frames all show for certain. A pixel that's covered is in none of these.
pub data Sight {
  marked: Bitmap,
  // As bright as the board.
  bright: Bitmap,
  // Bright, and far enough from any mark not to be the edge of one that flickers or shakes.
  bare: Bitmap,
  // The cells that are only taken to be in view for the writing around them. None of them is bare.
  unsure: Mask,
}

// The cells that are in view in a frame, or throughout several.
pub data View {
  // Writing is accepted here.
  clear: Mask,
  // What's no longer there shows here.
  legible: Mask,
  // An erasure is accepted here.
  surely_clear: Mask,
  // These have been legible, but not surely clear.
  unsure: Mask,
}

// An erasure is only accepted where what has gone shows, and that's only where writing is accepted.
pub spec fn View.is_nested(self) -> Bool {
  every cell: Spot {
    (not @surely_clear.holds(cell) or @legible.holds(cell))
      and (not @legible.holds(cell) or @clear.holds(cell))
  }
}

pub fn View.followed_by(take self, later: View) -> View {
  claim every cell: Spot {
    result.clear.holds(cell) == (@clear.holds(cell) and later.clear.holds(cell))
      and result.legible.holds(cell) == (@legible.holds(cell) and later.legible.holds(cell))
      and result.surely_clear.holds(cell)
        == (@surely_clear.holds(cell) and later.surely_clear.holds(cell))
  }

  View {
    clear: @clear.intersection(later.clear),
    legible: @legible.intersection(later.legible),
    surely_clear: @surely_clear.intersection(later.surely_clear),
    unsure: @unsure.union(later.unsure),
  }
}

// Takes the pixels that were faint in all of the view's frames, and those that were in any.
pub fn View.sight(take self, always_faint: Bitmap, ever_faint: Bitmap) -> Sight {
  claim result.marked.fits(always_faint) and result.bare.fits(ever_faint)
  claim every pixel: Spot {
    cell = cell_of(pixel)
    result.marked.holds(pixel) == (@clear.holds(cell) and always_faint.holds(pixel))
      and result.bright.holds(pixel) == (@legible.holds(cell) and not ever_faint.holds(pixel))
      and result.bare.holds(pixel) == (@surely_clear.holds(cell) and not ever_faint.touches(pixel))
  }

  height = ever_faint.height
  Sight {
    marked: always_faint.inside(@clear),
    bright: Bitmap.of_cells(@legible, height).without(ever_faint),
    bare: Bitmap.of_cells(@surely_clear, height).without(ever_faint.spread()),
    unsure: @unsure,
  }
}

pub type Viewer {
  // The brightness of each cell when it was last seen to be board, or 0 if it never has been.
  remembered: Grid,
  // The cells that were far brighter in the last frame than they were remembered. What was taken
  // for the board there may have been someone close to the camera.
  pub readonly uncovered: Mask,
  // The dark pixels that were in clear view in the last frame.
  last_marks: Bitmap,
  figures: Figures,
  seams: Seams,
  // About how many cells a letter reaches from its middle.
  letter_radius: Size,
  letter: Int,
}

// Whatever hides a cell for more than `patience` looks is taken for a fixture.
pub fn Viewer.new(width: Size, height: Size, pen: Pen, patience: u8) -> Viewer {
  (columns, rows) = (width.ceil_div(cell_size), height.ceil_div(cell_size))
  Viewer {
    remembered: Grid.filled(columns, rows, 0),
    uncovered: Mask.empty(columns, rows),
    last_marks: Bitmap.empty(width, height),
    figures: Figures.new(columns, rows, pen, patience),
    seams: Seams.new(columns, rows, patience),
    letter_radius: (2 * pen).ceil_div(cell_size),
    letter: letter_size(width, height),
  }
}

// `ink` is the writing that's known to be on the board.
pub fn Viewer.look(edit self, layers: Layers, ink: Bitmap) -> View {
  claim result.is_nested()

  (level, edges) = (layers.level, layers.edges)
  moving = @near_movement(layers.faint, ink)
  cells = @cell_facts(layers, moving, ink)
  marked = layers.dark.cells()
  beside_marks = marked.grown(1)

  patterned = @patterned(layers.dark)
  open = edges.far_from_plain.without(moving).without(patterned)
  split = split_outlines(edges, beside_marks, cells)

  // Beside the strong edge of a seam, a faint outline passes for part of a slope.
  outshone = cells.near_known_seams.intersection(edges.uneven)
  surely_open = open.without(edges.near_faint).without(split.grown(1)).without(outshone)
  leaves = @leaves_in(surely_open, cells)
  sure_regions = board_in(leaves.regions, cells, facts => facts.is_board(@letter, leaves))
  sure_board = sure_regions.grown(1)

  // What's joined to the board across a seam needn't be large by itself.
  board = board_in(regions_of(open), cells, facts => facts.accepts_writing(@letter, leaves))
    .union(sure_regions.intersection(leaves.spanning))
    .grown(1)

  // A shirt may have been taken for the board in a seam's place. The seam isn't hiding anything.
  seams = @seams.follow(sure_regions, cells.lines, leaves.links)
  change_items(edit @remembered, seams.without(board).without(patterned), _ => 0)

  known = Mask.of(@remembered, was => was > 0)
  clothes = with_outer_stripes(patterned.intersection(known).without(board), @figures.fixtures())

  // An arm that reaches across a seam is still joined to its body.
  doubtful = @seams.known().without(seams).union(known).union(split).without(sure_board)
  cover = @figures.follow(known.without(board), doubtful, marked)
  clear = board.without(cover.attached)
  @last_marks = layers.dark.inside(clear)
  shade = cover.shade.without(@near_new_marks(ink)).union(clothes)
  seen = sure_board.intersection(clear).without(shade)
  brighter = Mask.of_pairs(level, @remembered, (now, was) => 4 * u16(was) < 3 * u16(now))
  @uncovered = brighter.intersection(known).intersection(clear)
  @doubt_dim_cells(@uncovered.intersection(seen), level)
  for run in seen.runs() {
    @remembered.row(run.y)[run.start..run.end].copy_from(level.row(run.y)[run.start..run.end])
  }

  margins = Margins.of(leaves.links, sure_regions, edges.near_steep.inverted().grown(1))
  surely_clear = margins.level.intersection(clear).without(shade).union(seen)

  // Close writing has faint edges in the smooth backdrop, so no erasure is accepted under it. But
  // it has none in the plain one, as a shirt would, and shows well enough what's no longer there.
  // So does the rest of a seam's margin.
  readable = beside_marks.without(edges.near_steep).union(margins.in_view.without(surely_open))
  unsure = readable.intersection(clear).without(shade).without(surely_clear)
  View { clear, legible: unsure.union(surely_clear), surely_clear, unsure }
}

// Takes board that has just been uncovered. What's remembered as far darker may have hidden a seam.
fn Viewer.doubt_dim_cells(edit self, uncovered: Mask, level: Grid) {
  if uncovered.is_empty() { return }
  board_level = Area.of(Region { runs: uncovered.runs() }, level).mean_level()
  @seams.doubt(Mask.of(@remembered, was => 4 * Int(was) < 3 * board_level))
}

// A mark that goes before it has settled wasn't writing, but a crease or a stripe that moved.
fn Viewer.near_movement(self, faint: Bitmap, ink: Bitmap) -> Mask {
  gone = @last_marks.without(ink).apart_from(faint)
  gone.cells_with(4).grown(1)
}

// Handwriting has gaps, so a wide patch in which every cell is a third dark is someone's clothes.
fn Viewer.patterned(self, dark: Bitmap) -> Mask {
  dark.cells_with(22).shrunk(@letter_radius).grown(@letter_radius + 1)
}

// The last stripe of a shirt can be as bright as the board, and then it has no outline. So nothing
// is taken for gone beside a pattern that hides the board, until that's found to be a fixture.
fn with_outer_stripes(take pattern: Mask, fixtures: Mask) -> Mask {
  pattern.without(fixtures).grown(2)
}

// New writing shows that the board is in view there. So what it replaced is seen to be erased by
// the time that it settles, and the two don't end up on top of each other.
fn Viewer.near_new_marks(self, ink: Bitmap) -> Mask {
  @last_marks.without(ink).cells_with(8).grown(@letter_radius)
}

// What's added up over a region's cells to judge it.
data CellFacts {
  layers: read Layers,
  ink: read Bitmap,
  remembered_level: read Grid,
  familiar: Mask,  // The level is within a 24th of the remembered one.
  moving: Mask,
  fixtures: Mask,
  known_seams: Mask,
  near_known_seams: Mask,
  near_never_board: Mask,
  lines: Mask,  // It's at or beside a line that's 3 pixels thick.
}

fn Viewer.cell_facts(self, layers: Layers, moving: Mask, ink: Bitmap) -> CellFacts {
  known_seams = @seams.known()
  CellFacts {
    layers,
    ink,
    remembered_level: @remembered,
    familiar: Mask.of_pairs(layers.level, @remembered, (now, was) => {
      u16(max(now, was) -% min(now, was)) * 24 < was
    }),
    moving,
    fixtures: @figures.fixtures(),
    near_never_board: Mask.of(@remembered, was => was == 0).grown(1),
    lines: layers.faint.cells_with(22).grown(1),
    known_seams,
    near_known_seams: known_seams.grown(1),
  }
}

// The faint outlines that run beside a line. A shadow's edge looks the same, and one that stays
// mustn't keep wiped writing for good. So the light there has to have changed lately.
fn split_outlines(edges: Edges, beside_marks: Mask, cells: CellFacts) -> Mask {
  near_change = cells.familiar.inverted().grown(1)
  near_change.intersection(edges.split).intersection(beside_marks).without(cells.fixtures)
}

// What the seams show about a frame's regions.
data Leaves {
  // Those that have only a seam between them are one region here.
  regions: List<Region>,
  links: List<Link>,
  // The cells of those that were joined by a seam that has had the board on both sides.
  spanning: Mask,
  // The cells of those whose light has changed, while that of the leaf beside them hasn't.
  out_of_step: Mask,
}

fn Viewer.leaves_in(self, open: Mask, cells: CellFacts) -> Leaves {
  regions = regions_of(open)
  bright = board_in(regions, cells, facts => facts.may_be_a_leaf(@letter))
  sides = Sides { level: cells.layers.level, open, leaves: bright, lines: cells.lines }

  links = @seams.links(regions, sides)
  var pairs = List<[Size; 2]>(), spanning = Mask.empty(open.width, open.height)
  var out_of_step = copy spanning
  for link in links {
    (a, b) = (regions[link.regions[0]], regions[link.regions[1]])
    if link.is_seam() and may_join(a, link, cells) and may_join(b, link, cells) {
      pairs.push(link.regions)
      if link.is_known() {
        a.paint(edit spanning)
        b.paint(edit spanning)
      }
    } else if link.is_out_of_step() {
      // Either of them may be the one that has changed, but a vast one only yields to a larger.
      for (one, other) in [(a, b), (b, a)] {
        is_small = 3 * one.size() < open.width * open.height or one.size() < other.size()
        if is_small and bright.has(other.first_cell()) { one.paint(edit out_of_step) }
      }
    }
  }

  Leaves { regions: joined(regions, pairs), links, spanning, out_of_step }
}

// A shirt that's as bright as the board can have one side of its outline lost in a seam. So if a
// region's writing has gone, it takes a known seam to join it, and no outline that moves along
// most of its side. What moves at the seam may only be the part of it that someone leaves in view.
fn may_join(region: Region, link: Link, cells: CellFacts) -> Bool {
  area = Area.of(region, cells.layers.level)
  if area.is_vast() { return true }
  beside_movement = cells.moving.without(cells.near_known_seams).grown(1).intersection(area.mask)
  is_outlined = regions_of(beside_movement).any(side => 3 * side.height() >= 2 * region.height())
  (link.is_known() and not is_outlined) or area.shows_its_ink(cells)
}

// Returns the cells of the large regions that `is_accepted`. Those stop a cell short of any edge,
// which keeps a gap in an outline from joining two regions. The caller puts that cell back.
fn board_in(regions: [Region], cells: CellFacts, is_accepted: fn(RegionFacts) -> Bool) -> Mask {
  level = cells.layers.level
  var board = Mask.empty(level.width, level.height), areas = List<Area>()
  for region in regions {
    // Most are far too small, even with 7 by 7 cells for each of theirs.
    if 20 * 49 * region.size() < level.width * level.height { continue }
    area = Area.of(region, level)
    if area.is_large(cells) { areas.push(area) }
  }

  largest = areas.max_by(area => area.size) else return board

  // The largest region may be the teacher, and a small one may be a window.
  var usual_level = largest.mean_level()
  for area in areas {
    if area.is_vast() { usual_level = max(usual_level, area.mean_level()) }
  }

  open_size = areas.sum(area => area.size)
  for area in areas {
    if is_accepted(RegionFacts { area, cells, usual_level, open_size }) {
      board = board.union(area.mask)
    }
  }

  board
}

// A region's cells. `light` is the sum of their levels.
data Area { mask: Mask, size: Int, light: Int }

fn Area.of(region: Region, level: Grid) -> Area {
  var mask = Mask.empty(level.width, level.height)
  region.paint(edit mask)
  Area { mask, size: region.size(), light: region.total(level) }
}

fn Area.mean_level(self) -> Int { @light / @size }

fn Area.is_a_20th(self) -> Bool { 20 * @size >= @mask.width * @mask.height }

// It's a third of the frame.
fn Area.is_vast(self) -> Bool { 3 * @size >= @mask.width * @mask.height }

fn Area.is_mostly(self, cells: Mask) -> Bool { 2 * @mask.intersection(cells).count() > @size }

fn Area.meets(self, cells: Mask) -> Bool { not @mask.intersection(cells).is_empty() }

// It has an edge where the board has been seen, and not just beside a seam or a wall. A region's
// edges are two cells out from it.
fn Area.has_own_outline(self, cells: CellFacts) -> Bool {
  inside = @mask.grown(1)
  not inside.grown(1).without(inside).without(cells.near_never_board).is_empty()
}

// It's a 20th of the frame. A leaf is measured out to its seams, which start up to two and a half
// cells away.
fn Area.is_large(self, cells: CellFacts) -> Bool {
  if @is_a_20th() { return true }
  frame = @mask.width * @mask.height
  10 * (@mask.grown(2).count() + @mask.grown(3).count()) >= frame and not @has_own_outline(cells)
}

// Three quarters of the writing that's known to be there is in sight.
fn Area.shows_its_ink(self, cells: CellFacts) -> Bool {
  ink = cells.ink.inside(@mask)
  4 * ink.intersection(cells.layers.faint).count() >= 3 * ink.count()
}

// Most regions are judged by a few of these facts, so each is only worked out when it's asked for.
data RegionFacts { area: read Area, cells: read CellFacts, usual_level: Int, open_size: Int }

// It isn't nearly black, as in a fade or with the lights off.
fn RegionFacts.is_lit(self) -> Bool { @area.light >= 40 * @area.size }

// It's about as bright as the board seems to be.
fn RegionFacts.is_bright(self) -> Bool { 4 * @area.light >= 3 * @usual_level * @area.size }

// It's three quarters of all the large regions.
fn RegionFacts.is_alone(self) -> Bool { 4 * @area.size >= 3 * @open_size }

// Most of it has been hidden for too long for it to be a person.
fn RegionFacts.is_fixed(self) -> Bool { @area.is_mostly(@cells.fixtures) }

// Most of it is as bright as it was.
fn RegionFacts.is_familiar(self) -> Bool { @area.is_mostly(@cells.familiar) }

// It's less than half as bright as it was.
fn RegionFacts.has_dimmed(self) -> Bool {
  2 * @area.light < Region { runs: @area.mask.runs() }.total(@cells.remembered_level)
}

fn RegionFacts.touches_movement(self) -> Bool { @area.meets(@cells.moving.grown(1)) }

fn RegionFacts.marks(self) -> Int { @cells.layers.dark.count_in(@area.mask) }

fn RegionFacts.ink(self) -> Int { @cells.ink.count_in(@area.mask) }

// What's left in view of a seam can be thin enough for a mark.
fn RegionFacts.marks_off_seams(self) -> Int {
  @cells.layers.dark.count_in(@area.mask.without(@cells.near_known_seams))
}

// The middle of a wide, pale seam isn't one. A leaf that the teacher hid at the start is in a known
// seam too, but it's larger, or has been written on.
fn RegionFacts.may_be_a_leaf(self, letter: Int) -> Bool {
  @is_lit()
    and @is_bright()
    and (@area.is_a_20th() or not @area.is_mostly(@cells.known_seams) or @ink() >= letter)
}

fn RegionFacts.is_board(self, letter: Int, leaves: Leaves) -> Bool {
  if not @is_lit() { return false }
  if @is_familiar() and not @may_be_a_shirt(letter, leaves) { return true }
  if @ink() < letter {
    return (@area.is_vast() and @is_bright()) or @is_leaf_in_use(letter, leaves)
  }

  // The light has changed, but the writing is still there, or a seam is.
  if @area.meets(leaves.spanning) or @area.shows_its_ink(@cells) { return true }

  // The light and the writing have both changed, as after a cut in the recording.
  @area.is_vast()
    and @is_bright()
    and not @has_dimmed()
    and @marks() >= letter
    and (@is_alone() or @is_fixed())
}

// All of a narrow leaf's writing may be in the cells around its region. So may the part of a drawn
// seam that a shirt leaves in view.
fn RegionFacts.is_leaf_in_use(self, letter: Int, leaves: Leaves) -> Bool {
  if @area.meets(leaves.out_of_step) { return false }
  in_sight = @cells.ink.inside(@area.mask.grown(1)).intersection(@cells.layers.faint)
  in_sight.count() >= letter and not @area.has_own_outline(@cells)
}

// A shirt can be just as bright as the board was, above all once the exposure has changed. What
// gives it away is an outline that moves, or any outline around a blank where there used to be
// writing. If it fills a leaf it has no outline, but it's out of step with the next leaf.
fn RegionFacts.may_be_a_shirt(self, letter: Int, leaves: Leaves) -> Bool {
  if @area.meets(leaves.out_of_step) and @marks_off_seams() < letter and not @is_fixed() {
    return true
  }

  if @area.is_vast() { return false }
  @touches_movement()
    or (@marks() < letter <= @ink() and not @is_fixed() and @area.has_own_outline(@cells))
}

// Any bright region may be written on, though it may only be a pale shirt. What's on a shirt seldom
// keeps still for long enough to settle.
fn RegionFacts.accepts_writing(self, letter: Int, leaves: Leaves) -> Bool {
  @is_board(letter, leaves) or (@is_lit() and (@is_bright() or @is_familiar()))
}
