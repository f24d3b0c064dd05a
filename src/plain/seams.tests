// Follows what has divided the board from the start, a cell at a time.
import ./bitmap { Bitmap }
import ./extent { Extent }
import ./grid { Grid, mask_if }
import ./regions { Region }

pub type Seams {
  extent: Extent,
  // A mask of where the board has never been seen.
  cells: Grid,
  // A mask of where there has only ever been a thick line.
  lines: Grid,
  // A mask of where writing has never been accepted.
  solid: Grid,
  // The looks that each cell has been part of a seam for, less those with the board in it.
  standing: Grid,
  looks: Int = 0,
  patience: u8,
  pen: Size,
  // The last step over each cell with the board on both sides, across and then down, or else 0.
  steps: [Grid; 2],
}

pub fn Seams.new(extent: Extent, pen: Size, patience: u8) -> Seams {
  unknown = extent.cells.mapped(_ => 0)
  Seams {
    extent,
    cells: extent.cells,
    lines: extent.cells,
    solid: extent.cells,
    standing: unknown,
    patience,
    pen,
    steps: [unknown, unknown],
  }
}

pub fn Seams.known(self) -> Grid { @standing.mapped(looks => mask_if(looks > 0)) }

pub fn Seams.doubt(edit self, cells: Grid) {
  @cells = @cells.union(cells).intersection(@extent.cells)
}

// `path` has the positions of its cells, with the open one at each end.
pub data Crossing { path: List<Int>, way: Int, step: Int, usual_step: Int, is_direct: Bool }

pub fn Crossing.end(self) -> Int { @path[@path.size - 1] }

pub fn Crossing.gap(self) -> [Int] { @path[1..@path.size - 1] }

fn Crossing.is_within(self, board: Grid) -> Bool {
  board.items[@path[0]] > 0 and board.items[@end()] > 0
}

pub fn Crossing.is_in_step(self) -> Bool {
  if @usual_step == 0 { return 24 * (@step - 128).abs() <= 128 }
  48 * (@step - @usual_step).abs() <= @usual_step
}

pub fn Seams.crossings(self, level: Grid, open: Grid, leaves: Grid, lines: Grid) -> List<Crossing> {
  core = @cells.union(@lines.intersection(lines))
  direct = core.window_max(1).union(@known())
  near = @cells.window_max(3).union(direct)
  seen = @cells.union(@known()).mapped(is_seam => ~is_seam)
  var found = List<Crossing>()
  for start in 0..open.items.size {
    if open.items[start] == 0 or (seen.items[start] == 0 and leaves.items[start] == 0) { continue }
    row_end = start - start % open.width + open.width
    for way, (stride, limit) in [(1, row_end), (open.width, open.items.size)] {
      var path: List<Int> = [start]
      for at in start + stride..limit by stride {
        path.push(at)
        if open.items[at] > 0 {
          if path.size == 2 { break }
          step = 128 * (Int(level.items[at]) + 1) / (Int(level.items[start]) + 1)
          stepped = path[1..path.size - 1].filter(
            cell => @standing.items[cell] > 0 and @steps[way].items[cell] > 0
          )
          longest_standing = stepped.sorted_by(cell => -Int(@standing.items[cell])).first()
          crossing = Crossing {
            path,
            way,
            step: step.clamp(1, 255),
            usual_step: longest_standing.map(cell => @steps[way].items[cell]) else 0,
            is_direct: path[1..path.size - 1].all(cell => direct.items[cell] > 0),
          }

          is_new = open.items[at - stride] == 0
          is_newly_seen = seen.items[at] > 0 and (is_new or seen.items[at - stride] == 0)
          is_new_leaf = is_new and leaves.items[at] > 0
          if is_newly_seen or is_new_leaf {
            found.push(crossing)
            if crossing.is_in_step() { break }
          }
        }

        if near.items[at] == 0 or path[1..].count(cell => core.items[cell] == 0) > 6 { break }
      }
    }
  }

  found
}

// All the crossings between the regions at positions `a` and `b`.
pub data Link { a: Int, b: Int, crossings: List<Crossing> }

pub fn links_between(regions: [Region], crossings: [Crossing]) -> List<Link> {
  var links = List<Link>()
  for crossing in crossings {
    (from, to) = (region_of(regions, crossing.path[0]), region_of(regions, crossing.end()))
    if from == to { continue }
    (a, b) = (min(from, to), max(from, to))
    match links.find_where(link => link.a == a and link.b == b) {
      some(i) => links[i].crossings.push(crossing)
      none => links.push(Link { a, b, crossings: [crossing] })
    }
  }

  links
}

fn region_of(regions: [Region], cell: Int) -> Int {
  regions.find_where(region => region.runs.any(run => run.start <= cell < run.end))
    else panic("a crossing's ends are open")
}

pub fn Link.is_known(self) -> Bool { @crossings.any(crossing => crossing.usual_step > 0) }

fn is_a_quarter_in_step(crossings: [Crossing]) -> Bool {
  not crossings.is_empty()
    and 4 * crossings.count(crossing => crossing.is_in_step()) >= crossings.size
}

pub fn Link.is_seam(self) -> Bool {
  direct = @crossings.filter(crossing => crossing.is_direct)
  is_a_quarter_in_step(direct)
    and (@is_known() or 2 * direct.count(crossing => crossing.is_in_step()) >= direct.size)
}

pub fn Link.is_out_of_step(self) -> Bool { @is_known() and not is_a_quarter_in_step(@crossings) }

// Returns masks of the seams that are in plain view, and of their `flat` cells that adjoin the
// board.
pub fn margins(links: [Link], board: Grid, flat: Grid) -> (Grid, Grid) {
  var in_view = Grid.filled(board.width, board.height, 0), level = copy in_view
  for crossing in links.flat_map(link => copy link.crossings) {
    if not (crossing.is_within(board) and crossing.is_direct and crossing.is_in_step()) { continue }
    gap = crossing.gap()
    for i, cell in gap {
      in_view.items[cell] = 255
      if gap[..i + 1].all(at => flat.items[at] > 0) or gap[i..].all(at => flat.items[at] > 0) {
        level.items[cell] = 255
      }
    }
  }

  (in_view, level)
}

// Returns a mask of the seams that have the board on both sides.
pub fn Seams.follow(edit self, board: Grid, lines: Grid, links: [Link]) -> Grid {
  var between = Grid.filled(board.width, board.height, 0)
  for crossing in links.flat_map(link => copy link.crossings) {
    if not crossing.is_within(board) { continue }
    for cell in crossing.gap() {
      @steps[crossing.way].items[cell] = u8(crossing.step)
      between.items[cell] = 255
    }
  }

  @looks = min(@looks + 1, @patience)
  seams = between.intersection(@cells).without(board.window_max(1))
  gone = @extent.shrunk(board, 1).without(lines).without(@gaps(board.window_max(1)))
  for cell in 0..board.items.size {
    change = if between.items[cell] > 0 { 1 } else if gone.items[cell] > 0 { -1 } else { 0 }
    @standing.items[cell] = u8((change + @standing.items[cell]).clamp(0, @looks))
    if seams.items[cell] > 0 { @standing.items[cell] = u8(@looks) }
  }

  @cells = @cells.without(board.window_max(1).without(@known().without(between)))
  @lines = @lines.without(board.window_max(1).without(lines))
  seams
}

// Returns a mask of the seams' cells that look like `board`, where the seam shows further along it
// but not to either side.
fn Seams.gaps(self, board: Grid) -> Grid {
  known = @known()
  shown = @cells.without(board)
  var gaps = known.intersection(board)
  for cell in 0..gaps.items.size {
    if gaps.items[cell] == 0 { continue }
    in_row = [-1, 1].any(across => leads_to(shown, known, cell, across, 0))
    in_column = [-1, 1].any(down => leads_to(shown, known, cell, 0, down))
    is_upright = @steps[0].items[cell] > 0
    gaps.items[cell] = mask_if(in_column == is_upright and in_row != is_upright)
  }

  gaps
}

fn leads_to(goal: Grid, through: Grid, start: Int, across: Int, down: Int) -> Bool {
  var x = start % goal.width, y = start / goal.width
  while 0 <= x < goal.width and 0 <= y < goal.height and through.row(y)[x] > 0 {
    if goal.row(y)[x] > 0 { return true }
    (x, y) = (x + across, y + down)
  }

  false
}

// Returns a mask of the cells of `board` in which a shirt hides some of a seam.
pub fn Seams.covered(edit self, board: Grid, ink: Bitmap, near_marks: Bitmap) -> Grid {
  narrowed = @gaps(board).intersection(@solid)
  @solid = @solid.without(board.without(narrowed))
  drawn = ink.intersection(Bitmap.of_cells(@known(), ink.height))
  missing = wider_than(@pen, drawn).without(near_marks)
  missing.count_by_cell().mapped(count => mask_if(count > 0)).intersection(board).union(narrowed)
}

// The spare pixels that fill out the last cells count as unmarked.
fn wider_than(pen: Size, marks: Bitmap) -> Bitmap {
  (radius, size) = (pen.ceil_div(2), marks.bytes.size)
  var whole = Bitmap.empty(8 * marks.columns, marks.height.round_up(8))
  whole.bytes[..size].copy_from(marks.bytes)
  rest = Bitmap { ..whole, bytes: whole.bytes.map(byte => ~byte) }
  wide = whole.without(rest.around(radius)).around(radius)
  Bitmap { ..marks, bytes: wide.bytes[..size] }
}
