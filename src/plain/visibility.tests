// Decides which parts of the board are clearly visible in a frame.
//
// Edges cut the backdrop into regions, and each large region is judged to be the board or not. That
// is done twice. To accept new writing, only plain edges count, since a missed stroke is the worse
// mistake. To accept an erasure, faint edges count too, since they may be someone in white. The
// regions on the two sides of a seam are then judged as one.
import ./bitmap { Bitmap, cell_size }
import ./extent { Extent }
import ./figures { Figures }
import ./grid { Grid, mask_if }
import ./hatching { dense_clothes }
import ./hiding { Hiding, Things }
import ./levels { Levels }
import ./regions { Region, regions_of }
import ./seams { Link, Seams, links_between, margins }
import ./strokes { Layers, Pen }
import ./surfaces { Surfaces, shirts_below }

// What one frame shows for certain. A pixel that's covered is in none of these.
pub data Sight {
  marked: Bitmap,
  // As bright as the board.
  bright: Bitmap,
  // Bright, and far enough from any mark not to be the edge of one that flickers or shakes.
  bare: Bitmap,
  // The cells that are only taken to be in view for the writing around them. None of them is bare.
  unsure: Grid,
}

pub type Viewer {
  extent: Extent,
  // The brightness of each cell when it was last seen to be board, or 0 if it never has been.
  remembered: Grid,
  // The cells that were far brighter in the last frame than they were remembered. What was taken
  // for the board there may have been someone close to the camera.
  pub readonly uncovered: Grid,
  // The dark pixels that were in clear view in the last frame.
  last_marks: Bitmap,
  new_marks: Bitmap,
  // Where writing was accepted in the last frame, and where an erasure was.
  pub readonly last_view: (Grid, Grid),
  dim_things: Grid,
  pale_shirts: Grid,
  figures: Figures,
  hiding: Hiding,
  seams: Seams,
  surfaces: Surfaces,
  // About how many cells a letter reaches from its middle.
  letter_radius: Size,
  letter: Int,
}

// Whatever hides a cell for more than `patience` looks is taken for a fixture.
pub fn Viewer.new(extent: Extent, pen: Pen, settling: Int, patience: u8) -> Viewer {
  (width, height) = (extent.pixels.width, extent.pixels.height)
  (columns, rows) = (width.ceil_div(cell_size), height.ceil_div(cell_size))
  Viewer {
    extent,
    remembered: Grid.filled(columns, rows, 0),
    uncovered: Grid.filled(columns, rows, 0),
    last_marks: Bitmap.empty(width, height),
    new_marks: Bitmap.empty(width, height),
    last_view: (Grid.filled(columns, rows, 0), Grid.filled(columns, rows, 0)),
    dim_things: Grid.filled(columns, rows, 0),
    pale_shirts: Grid.filled(columns, rows, 0),
    figures: Figures.new(extent, pen, patience),
    hiding: Hiding.new(extent),
    seams: Seams.new(extent, pen, patience),
    surfaces: Surfaces.new(extent, settling, patience),
    letter_radius: (2 * pen).ceil_div(cell_size),
    letter: extent.letter_size(),
  }
}

// `ink` is the writing that's known to be on the board.
pub fn Viewer.look(edit self, layers: Layers, ink: Bitmap) -> Sight {
  near_marks = layers.faint.spread()
  (plain, smooth) =
    (Levels.of(layers.backdrop, layers.extent), Levels.of(layers.smooth_backdrop, layers.extent))
  moving = @near_movement(near_marks, ink)
  var cells = @cell_facts(layers, smooth.level(), moving, ink)

  patterned = dense_clothes(layers, @letter_radius)
  even = plain.far_from_edges().without(moving).without(patterned)
  @dim_things = @find_dim_things(even, cells)
  open = even.without(@dim_things.window_max(1))
  split = split_outlines(smooth, cells)
  without_edges = open
    .without(smooth.near_faint_edges())
    .without(@seams.known().window_max(1).intersection(smooth.steep()))
  surely_open = without_edges.without(split.window_max(1))

  // A pale fixture that hides some writing can still have other writing wiped from it.
  var unwritten = @cell_facts(layers, smooth.level(), moving, ink.without(ink))
  unwritten.fixtures = @figures.fixtures()
  lapsed = without_edges.without(split_outlines(smooth, unwritten).window_max(1))
  (surfaces, _) = @join(lapsed, edit unwritten)
  screens = board_in(surfaces, unwritten, facts => facts.is_board(@letter))
    .window_max(1)
    .intersection(@hiding.screens)

  (joined, links) = @join(surely_open, edit cells)
  var sure_regions = board_in(joined, cells, facts => facts.is_board(@letter))
  for region in joined {
    if 2 * region.total(@hiding.printed_shirts) > 255 * region.size() {
      sure_regions = sure_regions.without(mask_of(region, cells))
    }
  }

  sure_board = sure_regions.window_max(1)
  accepted = board_in(regions_of(open), cells, facts => facts.accepts_writing(@letter))
    .union(sure_regions.intersection(cells.spanning))
  board = accepted.window_max(1).intersection(@extent.cells)
  edges =
    plain.far_from_edges().inverted().union(smooth.near_faint_edges()).union(smooth.split_edges())
  fresh = layers.dark
    .without(ink)
    .without(@last_marks.spread())
    .count_by_cell()
    .mapped(count => mask_if(count > 0))
  outlined = regions_of(@extent.cells.without(edges.intersection(plain.steep().window_max(1))))
    .filter(region => @may_be_a_shirt(region, accepted, fresh, cells))
    .map(region => mask_of(region, cells))

  seams = @seams.follow(sure_regions, cells.lines, links)
  @remembered = @remembered.without(seams.without(board).without(patterned))

  known = @remembered.mapped(level => mask_if(level > 0))
  clothes = patterned.intersection(known).without(board).without(@figures.fixtures())
  doubtful = known.union(split).union(@seams.known().without(seams)).without(sure_board)
  familiar = cells.familiar.mapped(is_familiar => mask_if(is_familiar > 0))
  unchanged_leaves = cells.out_of_step.window_max(1).intersection(familiar)
  seam_cells = @seams.known().without(known).union(unchanged_leaves)
  blocked = @seams.known().without(known).without(seams)
  cover = @figures.follow(known.without(board), doubtful, seam_cells, blocked, cells.marks, layers)
  clear = board.without(cover.attached).without(@seams.covered(board, ink, near_marks))
  settled = @place_of(@new_marks.intersection(ink))
  things = Things {
    hidden: known.without(board),
    doubtful,
    fixtures: @figures.fixtures(),
    outlines: edges.union(cells.out_of_step),
    blank: surely_open.intersection(board),
    known,
    familiar,
    with_bodies: cover.with_bodies,
    erasers: cover.erasers,
    bodiless: cover.bodiless,
    stripes: patterned.intersection(known).without(board),
  }

  behind = @hiding.follow(ink, layers.faint, settled, things)
  restless = moving.union(patterned).window_max(1)
  var wiped = Grid.filled(board.width, board.height, 0)
  for region in joined {
    if is_large(region, cells)
        and region.total(sure_regions.union(restless)) == 0
        and region.total(cells.ink) >= @letter
        and has_own_outline(mask_of(region, cells), cells)
        and @hiding.is_wiped(mask_of(region, cells), things) {
      region.paint(edit wiped)
    }
  }

  (print_reach, printed) =
    @hiding.find_prints(outlined, fresh, cells.marks.mapped(count => mask_if(count > 0)), things)
  @new_marks =
    layers.dark.without(ink).intersection(Bitmap.of_cells(clear.without(print_reach), ink.height))
  covered = cover.shirts.union(behind)
    .without(@place_of(@new_marks))
    .union(clothes.window_max(2))
    .union(printed)
  seen = wiped.window_max(1).union(sure_board).intersection(clear).without(covered)
  flat = @extent.cells.without(plain.steep().window_max(1)).window_max(1)
  (seams_in_view, level_margins) = margins(links, sure_regions, flat)
  surely_clear = seen.union(level_margins).union(screens).intersection(clear).without(covered)
  brighter =
    smooth.level().combined(@remembered, (now, was) => mask_if(4 * u16(was) < 3 * u16(now)))
  @uncovered = brighter.intersection(known).intersection(clear)
  found = @uncovered.intersection(seen)
  if found.items.has(255) {
    light = smooth.level().intersection(found).items.sum(level => Int(level))
    board_level = light / found.items.count(item => item > 0)
    @seams.doubt(@remembered.mapped(was => mask_if(4 * Int(was) < 3 * board_level)))
  }

  @remembered =
    @remembered.without(seen).combined(smooth.level().intersection(seen), (kept, now) => kept | now)

  shirts = shirts_below(@surfaces.dimmed(smooth.level()), layers)
  @pale_shirts = seen.intersection(brighter).union(@pale_shirts).without(seen.without(shirts))
  @surfaces.follow(smooth.level(), layers, open, seen, ink)
  @last_view = (clear, surely_clear)
  in_view = Bitmap.of_cells(clear, ink.height)
  @last_marks = layers.dark.intersection(in_view)

  written_over = among_writing(plain, cells)
    .union(seams_in_view.without(surely_open))
    .intersection(clear)
    .without(covered)
  @hiding.trust(surely_clear.union(written_over))
  Sight {
    marked: in_view.intersection(layers.faint),
    bright: Bitmap.of_cells(surely_clear.union(written_over), ink.height).without(layers.faint),
    bare: Bitmap.of_cells(surely_clear, ink.height).without(near_marks),
    unsure: written_over.without(surely_clear),
  }
}

// Its own marks don't count toward its being the board.
fn Viewer.may_be_a_shirt(
  self,
  region: Region,
  accepted: Grid,
  fresh: Grid,
  cells: CellFacts,
) -> Bool {
  (mask, size) = (mask_of(region, cells), region.size())
  if region.total(accepted) == 0 or region.total(cells.spanning) > 0 { return false }
  if is_vast(region, cells) and 4 * size >= 3 * accepted.count() { return false }
  unconfirmed = @hiding.unconfirmed().union(fresh)
  if region.total(cells.ink.without(unconfirmed.window_max(1))) >= @letter
      and 4 * region.total(cells.ink_in_sight.without(unconfirmed))
        >= 3 * region.total(cells.ink.without(unconfirmed)) {
    return false
  }

  is_board = 2 * region.total(cells.familiar) > size
    or (is_vast(region, cells)
      and 4 * region.total(cells.ink_in_sight) >= 3 * region.total(cells.ink))
  (has_own_outline(mask, cells)
      or not @extent.is_high(region)
      or region.total(cells.out_of_step) > 0)
    and (not is_board or 2 * region.total(@hiding.printed_shirts) > 255 * size)
}

// These have come where the board was seen brighter, and aren't fixtures yet.
fn Viewer.find_dim_things(self, open: Grid, cells: CellFacts) -> Grid {
  var things = Grid.filled(open.width, open.height, 0)
  large = regions_of(open).filter(region => is_large(region, cells))
  brightest = large.map(region => lit_level(region, cells)).max() else return things
  dim = cells.level.combined(
    @remembered,
    (now, was) => mask_if(4 * Int(now) < 3 * max(Int(was), brightest)),
  )
  darker = cells.level.combined(@remembered, (now, was) => mask_if(8 * Int(now) < 7 * Int(was)))
  on_board = dim.union(@dim_things).intersection(darker).without(@pale_shirts)
  as_before =
    cells.level.combined(@remembered, (now, was) => mask_if((Int(now) - was).abs() < was / 8))
  dimmed = @surfaces.dimmed(cells.level)
    .intersection(@remembered.mapped(was => mask_if(was == 0)))
    .union(on_board)
    .intersection(open)
    .without(@figures.fixtures())
  for is_known in [false, true] {
    for region in regions_of(
      if is_known { dimmed.intersection(@dim_things) } else { copy dimmed }
    ) {
      (mask, ink) = (mask_of(region, cells), region.total(cells.ink))
      merged = mask.window_max(1).without(mask).intersection(open)
      if region.total(on_board) == 0 or (is_vast(region, cells) and not merged.items.has(255)) {
        continue
      }

      if ink >= @letter and 4 * region.total(cells.ink_in_sight) >= 3 * ink { continue }
      var outline = mask.window_max(3)
        .without(open)
        .without(cells.near_never_board)
        .without(cells.fixtures.window_max(1))
      mean = mean_level(region, cells)
      outline = outline.intersection(cells.level.mapped(now => mask_if(8 * mean < 7 * Int(now))))
      if not is_known { outline = outline.intersection(as_before) }
      if 2 * outline.items.count(item => item > 0) > merged.items.count(item => item > 0) {
        region.paint(edit things)
      }
    }
  }

  things
}

// A mark that goes before it has settled wasn't writing, but a crease or a stripe that moved.
fn Viewer.near_movement(self, near_marks: Bitmap, ink: Bitmap) -> Grid {
  gone = @last_marks.without(near_marks).without(ink)
  gone.count_by_cell().mapped(count => mask_if(count >= 4)).window_max(1)
}

// New writing shows that the board is in view there. So what it replaced is seen to be erased by
// the time that it settles, and the two don't end up on top of each other.
fn Viewer.place_of(self, new_marks: Bitmap) -> Grid {
  new_marks.count_by_cell().mapped(count => mask_if(count >= 8)).window_max(@letter_radius)
}

// A number for each cell, which is added up to judge a region.
data CellFacts {
  extent: Extent,
  level: Grid,
  remembered_level: Grid,
  familiar: Grid,  // 1 if the level is within a 24th of the remembered one.
  beside_movement: Grid,
  fixtures: Grid,
  marks: Grid,
  marks_off_seams: Grid,
  ink: Grid,
  ink_in_sight: Grid,
  gains: List<Int>,
  // The rest are masks. The last two are filled in as regions are joined.
  near_never_board: Grid,
  known_seams: Grid,
  lines: Grid,
  beside_own_movement: Grid,
  spanning: Grid,
  out_of_step: Grid,
}

fn Viewer.cell_facts(self, layers: Layers, level: Grid, moving: Grid, ink: Bitmap) -> CellFacts {
  CellFacts {
    extent: layers.extent,
    level,
    remembered_level: @remembered,
    familiar: level.combined(@remembered, (now, was) => {
      if u16(max(now, was) -% min(now, was)) * 24 < was { 1 } else { 0 }
    }),
    beside_movement: moving.window_max(1),
    fixtures: @figures.fixtures().without(@hiding.screens),
    marks: layers.dark.count_by_cell(),
    marks_off_seams: layers.dark.count_by_cell().without(@seams.known().window_max(1)),
    ink: ink.count_by_cell(),
    ink_in_sight: ink.intersection(layers.faint).count_by_cell(),
    gains: @surfaces.gains(level, layers, ink),
    lines: layers.faint.count_by_cell().mapped(count => mask_if(count > 21)).window_max(1),
    known_seams: @seams.known(),
    near_never_board: @remembered
      .mapped(was => mask_if(was == 0))
      .intersection(@extent.cells)
      .window_max(1),
    beside_own_movement: moving.without(@seams.known().window_max(1)).window_max(1),
    spanning: Grid.filled(level.width, level.height, 0),
    out_of_step: Grid.filled(level.width, level.height, 0),
  }
}

// Returns the regions of `open`, with those that have only a seam between them as one.
fn Viewer.join(self, open: Grid, edit cells: CellFacts) -> (List<Region>, List<Link>) {
  regions = regions_of(open)
  bright = board_in(
    regions,
    cells,
    facts => facts.is_lit
      and facts.is_bright
      and (not facts.is_small_and_in_a_seam or facts.ink >= @letter),
  )
  links = links_between(regions, @seams.crossings(cells.level, open, bright, cells.lines))
  var groups = List.filled_by(regions.size, i => i)
  for link in links {
    (a, b) = (regions[link.a], regions[link.b])
    if link.is_seam() and may_join(a, link, cells) and may_join(b, link, cells) {
      (kept, merged) = (min(groups[link.a], groups[link.b]), max(groups[link.a], groups[link.b]))
      groups = groups.map(group => if group == merged { kept } else { group })
      if link.is_known() {
        a.paint(edit cells.spanning)
        b.paint(edit cells.spanning)
      }
    } else if link.is_out_of_step() {
      if b.total(bright) > 0 and (not is_vast(a, cells) or a.size() < b.size()) {
        a.paint(edit cells.out_of_step)
      }

      if a.total(bright) > 0 and (not is_vast(b, cells) or b.size() < a.size()) {
        b.paint(edit cells.out_of_step)
      }
    }
  }

  var joined = List.filled(regions.size, Region { runs: [] })
  for i, group in groups { joined[group].runs.extend(regions[i].runs) }
  (joined.filter(region => region.size() > 0), links)
}

fn may_join(region: Region, link: Link, cells: CellFacts) -> Bool {
  has_lost_ink = 4 * region.total(cells.ink_in_sight) < 3 * region.total(cells.ink)
  if is_vast(region, cells) or not has_lost_ink { return true }
  width = cells.level.width
  sides = regions_of(mask_of(region, cells).intersection(cells.beside_own_movement))
  link.is_known() and sides.all(side => 3 * side.height(width) < 2 * region.height(width))
}

// Close writing has faint edges in the smooth backdrop, so no erasure is accepted under it. But it
// has none in the `plain` one, as a shirt would, and shows well enough what's no longer there.
fn among_writing(plain: Levels, cells: CellFacts) -> Grid {
  cells.near_marks().without(plain.steep().window_max(1))
}

fn CellFacts.near_marks(self) -> Grid { @marks.mapped(count => mask_if(count > 0)).window_max(1) }

// The faint outlines that run beside a line. A shadow's edge looks the same, and one that stays
// mustn't keep wiped writing for good. So the light there has to have changed lately.
fn split_outlines(smooth: Levels, cells: CellFacts) -> Grid {
  near_change = cells.familiar
    .mapped(familiar => mask_if(familiar == 0))
    .intersection(cells.extent.cells)
    .window_max(1)
  smooth.split_edges()
    .intersection(cells.near_marks())
    .intersection(near_change)
    .without(cells.fixtures)
}

// Returns the cells of the large regions that `is_accepted`. Those stop a cell short of any edge,
// which keeps a gap in an outline from joining two regions. The caller puts that cell back.
fn board_in(all: [Region], cells: CellFacts, is_accepted: fn(RegionFacts) -> Bool) -> Grid {
  var board = Grid.filled(cells.level.width, cells.level.height, 0)
  regions = all.filter(region => is_large(region, cells))
  largest = regions.max_by(region => region.size()) else return board

  // The largest region may be the teacher, and a small one may be a window.
  var usual_level = mean_level(largest, cells)
  for region in regions {
    if is_vast(region, cells) { usual_level = max(usual_level, mean_level(region, cells)) }
  }

  open_size = regions.sum(region => region.size())
  for region in regions {
    facts = RegionFacts.of(region, cells, usual_level, open_size)
    if is_accepted(facts) { region.paint(edit board) }
  }

  board
}

fn mask_of(region: Region, cells: CellFacts) -> Grid {
  var mask = Grid.filled(cells.level.width, cells.level.height, 0)
  region.paint(edit mask)
  mask
}

fn has_own_outline(mask: Grid, cells: CellFacts) -> Bool {
  mask.window_max(2)
    .intersection(cells.extent.cells)
    .without(mask.window_max(1))
    .without(cells.near_never_board).items
    .has(255)
}

// A leaf is measured out to its seams.
fn is_large(region: Region, cells: CellFacts) -> Bool {
  mask = mask_of(region, cells)
  radii = if has_own_outline(mask, cells) { [0, 0] } else { [2, 3] }
  twice = radii.sum(
    radius => mask.window_max(radius).intersection(cells.extent.cells).items.count(item => item > 0)
  )
  20 * twice >= 2 * cells.extent.cell_count
}

fn mean_level(region: Region, cells: CellFacts) -> Int { region.total(cells.level) / region.size() }

fn lit_level(region: Region, cells: CellFacts) -> Int {
  mean = mean_level(region, cells)
  lit = region.runs.flat_map(
    run => cells.level.items[run.start..run.end].filter(now => now >= mean)
  )
  lit.sum(now => Int(now)) / lit.size
}

fn is_vast(region: Region, cells: CellFacts) -> Bool {
  3 * region.size() >= cells.extent.cell_count
}

data RegionFacts {
  is_lit: Bool,       // It isn't nearly black, as in a fade or with the lights off.
  is_bright: Bool,    // It's about as bright as the board seems to be.
  is_vast: Bool,      // It's a third of the board.
  is_high: Bool,      // It reaches the top quarter.
  is_alone: Bool,     // It's three quarters of all the large regions.
  is_fixed: Bool,     // Most of it has been hidden for too long for it to be a person.
  is_familiar: Bool,  // Most of it is as bright as it was.
  has_dimmed: Bool,   // It's less than half as bright as it was.
  is_shaded: Bool,    // Most of it has lost a quarter of its brightness.
  touches_movement: Bool,
  has_own_outline: Bool,
  is_small_and_in_a_seam: Bool,
  spans_a_seam: Bool,
  is_out_of_step: Bool,
  gain: Int,
  marks: Int,
  marks_off_seams: Int,
  ink: Int,
  ink_in_sight: Int,
  ink_in_sight_around: Int,  // This takes in the cells around it too.
}

fn RegionFacts.of(
  region: Region,
  cells: CellFacts,
  usual_level: Int,
  open_size: Int,
) -> RegionFacts {
  size = region.size()
  light = region.total(cells.level)
  mask = mask_of(region, cells)
  dimmer =
    cells.level.combined(cells.remembered_level, (now, was) => u8(4 * Int(now) < 3 * Int(was)))
  RegionFacts {
    is_lit: light >= 40 * size,
    is_bright: 4 * light >= 3 * usual_level * size,
    is_vast: is_vast(region, cells),
    is_high: cells.extent.is_high(region),
    is_alone: 4 * size >= 3 * open_size,
    is_fixed: 2 * region.total(cells.fixtures) > 255 * size,
    is_familiar: 2 * region.total(cells.familiar) > size,
    has_dimmed: 2 * light < region.total(cells.remembered_level),
    is_shaded: 2 * region.total(dimmer) > size,
    touches_movement: region.total(cells.beside_movement) > 0,
    has_own_outline: has_own_outline(mask, cells),
    is_small_and_in_a_seam: 20 * size < cells.extent.cell_count
      and 2 * region.total(cells.known_seams) > 255 * size,
    spans_a_seam: region.total(cells.spanning) > 0,
    is_out_of_step: region.total(cells.out_of_step) > 0,
    gain: region.runs.sum(run => cells.gains[run.start..run.end].sum()),
    marks: region.total(cells.marks),
    marks_off_seams: region.total(cells.marks_off_seams),
    ink: region.total(cells.ink),
    ink_in_sight: region.total(cells.ink_in_sight),
    ink_in_sight_around: mask.window_max(1)
      .intersection(cells.ink_in_sight).items
      .sum(count => Int(count)),
  }
}

fn RegionFacts.is_board(self, letter: Int) -> Bool {
  if not @is_lit { return false }
  if @is_familiar and not @may_be_a_shirt(letter) { return true }
  if @ink < letter {
    is_leaf_in_use = @ink_in_sight_around >= letter and not @has_own_outline and not @is_out_of_step
    return (@is_vast and @is_bright) or is_leaf_in_use
  }

  // The light has changed, but the writing is still there, or a seam is.
  if @spans_a_seam or 4 * @ink_in_sight >= 3 * @ink { return true }

  // The light and the writing have both changed, as after a cut in the recording.
  may_be_someone = @has_own_outline and (not @is_fixed or @is_shaded)
  if @marks_off_seams >= letter and not may_be_someone and @gain >= 4 * letter { return true }
  @is_vast
    and @is_bright
    and (not @has_dimmed or @gain >= 4 * letter)
    and @marks >= letter
    and (@is_alone or @is_fixed)
}

// A shirt can be just as bright as the board was, above all once the exposure has changed. What
// gives it away is an outline that moves, or any outline around a blank where there used to be
// writing. If it fills a leaf it has no outline, but it's out of step with the next leaf.
fn RegionFacts.may_be_a_shirt(self, letter: Int) -> Bool {
  if @is_out_of_step and @marks_off_seams < letter and not @is_fixed { return true }
  has_lost_its_writing = @marks < letter <= @ink and not @is_fixed
  not @is_vast and (@touches_movement or (has_lost_its_writing and @has_own_outline))
}

// Any bright region may be written on, though it may only be a pale shirt. What's on a shirt seldom
// keeps still for long enough to settle.
fn RegionFacts.accepts_writing(self, letter: Int) -> Bool {
  may_be_shade = not @is_shaded or (@is_fixed and 4 * @ink_in_sight >= 3 * @ink)
  is_dim_board = (@is_high or @is_vast) and may_be_shade and @gain >= 4 * letter
  @is_board(letter) or (@is_lit and (@is_bright or @is_familiar or is_dim_board))
}
