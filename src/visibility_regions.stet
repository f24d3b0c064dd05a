// Judges whether each large region is the board, or something in front of it.
part of visibility

// Returns the cells of the large regions that `is_accepted`. Those stop a cell short of any edge,
// which keeps a gap in an outline from joining two regions. The caller puts that cell back.
fn board_in(regions: [Region], cells: CellFacts, is_accepted: fn(RegionFacts) -> Bool) -> Mask {
  level = cells.layers.level
  var board = Mask.empty(level.width, level.height)
  areas = large_areas(regions, cells)
  largest = areas.max_by(area => area.size) else return board

  // The largest region may be the teacher, and a small one may be a window.
  var usual_level = largest.mean_level()
  for area in areas {
    if area.is_vast() { usual_level = max(usual_level, area.mean_level()) }
  }

  open_size = areas.sum(area => area.size)
  for area in areas {
    if is_accepted(RegionFacts { area, cells, usual_level, open_size }) {
      board = board.union(area.mask)
    }
  }

  board
}

fn large_areas(regions: [Region], cells: CellFacts) -> List<Area> {
  var areas = List<Area>()
  for region in regions {
    // Most are far too small, even with 7 by 7 cells for each of theirs.
    if 20 * 49 * region.size() < cells.layers.extent.cell_count() { continue }
    area = Area.of(region, cells.layers)
    if area.is_large(cells) { areas.push(area) }
  }

  areas
}

// A region's cells. `light` is the sum of their levels.
data Area { mask: Mask, size: Int, light: Int, extent: Extent }

fn Area.of(region: Region, layers: Layers) -> Area {
  extent = layers.extent
  Area {
    mask: region.mask_in(extent),
    size: region.size(),
    light: region.total(layers.level),
    extent,
  }
}

fn Area.mean_level(self) -> Int { @light / @size }

fn Area.is_a_20th(self) -> Bool { 20 * @size >= @extent.cell_count() }

// It's a third of the board.
fn Area.is_vast(self) -> Bool { 3 * @size >= @extent.cell_count() }

// It reaches the top quarter of the board.
fn Area.is_high(self) -> Bool {
  4 * @extent.page_rows_of(@mask.runs()).0 < @extent.page_rows()
}

fn Area.is_mostly(self, cells: Mask) -> Bool { 2 * @mask.intersection(cells).count() > @size }

fn Area.meets(self, cells: Mask) -> Bool { not @mask.intersection(cells).is_empty() }

// It has an edge where the board has been seen, and not just beside a seam or a wall. A region's
// edges are two cells out from it.
fn Area.has_own_outline(self, cells: CellFacts) -> Bool {
  not @extent.inside(rim_of(@mask.grown(1))).without(cells.near_never_board).is_empty()
}

// It's a 20th of the board. A leaf is measured out to its seams, which start up to two and a half
// cells away.
fn Area.is_large(self, cells: CellFacts) -> Bool {
  if @is_a_20th() { return true }
  twice = @extent.inside(@mask.grown(2)).count() + @extent.inside(@mask.grown(3)).count()
  10 * twice >= @extent.cell_count() and not @has_own_outline(cells)
}

// Three quarters of the writing that's known to be there is in sight.
fn Area.shows_its_ink(self, cells: CellFacts) -> Bool {
  ink = cells.ink.inside(@mask)
  4 * ink.intersection(cells.layers.faint).count() >= 3 * ink.count()
}

// Most regions are judged by a few of these facts, so each is only worked out when it's asked for.
data RegionFacts { area: read Area, cells: read CellFacts, usual_level: Int, open_size: Int }

// It isn't nearly black, as in a fade or with the lights off.
fn RegionFacts.is_lit(self) -> Bool { @area.light >= 40 * @area.size }

// It's about as bright as the board seems to be.
fn RegionFacts.is_bright(self) -> Bool {
  not is_a_quarter_darker(@area.light, @usual_level * @area.size)
}

// It's three quarters of all the large regions.
fn RegionFacts.is_alone(self) -> Bool { 4 * @area.size >= 3 * @open_size }

// Most of it has been hidden for too long for it to be a person.
fn RegionFacts.is_fixed(self) -> Bool { @area.is_mostly(@cells.fixtures) }

// Most of it is as bright as it was.
fn RegionFacts.is_familiar(self) -> Bool { @area.is_mostly(@cells.familiar) }

// It's less than half as bright as it was.
fn RegionFacts.has_dimmed(self) -> Bool {
  2 * @area.light < @area.mask.total(@cells.remembered_level)
}

// Most of it has lost a quarter of its brightness.
fn RegionFacts.is_shaded(self) -> Bool {
  (level, remembered) = (@cells.layers.level, @cells.remembered_level)
  @area.is_mostly(Mask.of_pairs(level, remembered, (now, was) => is_a_quarter_darker(now, was)))
}

// It has gained more marks than a pen that's held in front of it would add.
fn RegionFacts.is_written_on(self, letter: Int) -> Bool {
  @cells.surfaces.gain(@area.mask, @cells.layers, @cells.ink) >= 4 * letter
}

fn RegionFacts.touches_movement(self) -> Bool { @area.meets(@cells.moving.grown(1)) }

fn RegionFacts.marks(self) -> Int { @cells.layers.dark.count_in(@area.mask) }

fn RegionFacts.ink(self) -> Int { @cells.ink.count_in(@area.mask) }

// What's left in view of a seam can be thin enough for a mark.
fn RegionFacts.marks_off_seams(self) -> Int {
  @cells.layers.dark.count_in(@area.mask.without(@cells.near_known_seams))
}

// The middle of a wide, pale seam isn't one. A leaf that the teacher hid at the start is in a known
// seam too, but it's larger, or has been written on.
fn RegionFacts.may_be_a_leaf(self, letter: Int) -> Bool {
  @is_lit()
    and @is_bright()
    and (@area.is_a_20th() or not @area.is_mostly(@cells.known_seams) or @ink() >= letter)
}

fn RegionFacts.is_board(self, letter: Int, leaves: Leaves) -> Bool {
  if not @is_lit() { return false }
  if @is_familiar() and not @may_be_a_shirt(letter, leaves) { return true }
  if @ink() < letter {
    return (@area.is_vast() and @is_bright()) or @is_leaf_in_use(letter, leaves)
  }

  // The light has changed, but the writing is still there, or a seam is.
  if @area.meets(leaves.spanning) or @area.shows_its_ink(@cells) { return true }

  // The light and the writing have both changed, as after a cut in the recording.
  if @is_rewritten(letter) { return true }
  @area.is_vast()
    and @is_bright()
    and (not @has_dimmed() or @is_written_on(letter))
    and @marks() >= letter
    and (@is_alone() or @is_fixed())
}

// All of a narrow leaf's writing may be in the cells around its region. So may the part of a drawn
// seam that a shirt leaves in view.
fn RegionFacts.is_leaf_in_use(self, letter: Int, leaves: Leaves) -> Bool {
  if @area.meets(leaves.out_of_step) { return false }
  in_sight = @cells.ink.inside(@area.mask.grown(1)).intersection(@cells.layers.faint)
  in_sight.count() >= letter and not @area.has_own_outline(@cells)
}

// It has been written on since its light changed. An outline of its own may be someone's, unless
// it's a fixture that's about as bright as the board was there.
fn RegionFacts.is_rewritten(self, letter: Int) -> Bool {
  @marks_off_seams() >= letter
    and (not @area.has_own_outline(@cells) or (@is_fixed() and not @is_shaded()))
    and @is_written_on(letter)
}

// A shirt can be just as bright as the board was, above all once the exposure has changed. What
// gives it away is an outline that moves, or any outline around a blank where there used to be
// writing. If it fills a leaf it has no outline, but it's out of step with the next leaf.
fn RegionFacts.may_be_a_shirt(self, letter: Int, leaves: Leaves) -> Bool {
  if @area.meets(leaves.out_of_step) and @marks_off_seams() < letter and not @is_fixed() {
    return true
  }

  if @area.is_vast() { return false }
  @touches_movement()
    or (@marks() < letter <= @ink() and not @is_fixed() and @area.has_own_outline(@cells))
}

// Any bright region may be written on, though it may only be a pale shirt. What's on a shirt seldom
// keeps still for long enough to settle.
fn RegionFacts.accepts_writing(self, letter: Int, leaves: Leaves) -> Bool {
  @is_board(letter, leaves)
    or (@is_lit() and (@is_bright() or @is_familiar() or @is_dim_board(letter)))
}

// A teacher who turns around may show a print. So a dim region also has to be too high or too large
// for a shirt. If the board was brighter there, it has to be a fixture with no writing behind it.
fn RegionFacts.is_dim_board(self, letter: Int) -> Bool {
  (@area.is_high() or @area.is_vast())
    and (not @is_shaded() or (@is_fixed() and @area.shows_its_ink(@cells)))
    and @is_written_on(letter)
}
