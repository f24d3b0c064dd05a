// Follows what has divided the board from the start, such as the seams between its leaves.
//
// A seam cuts off a region just as a person's outline does. But the board has never been seen in
// its place, and the light on one side of it keeps in step with the light on the other.
import ./bitmap { Bitmap }
import ./extent { Extent }
import ./grid { Cell, Grid }
import ./mask { Mask, change_items }
import ./regions { Region }
import ./strokes { Pen }

pub type Seams {
  extent: Extent,
  // Where the board has never been seen. A wall is in this too, and a teacher who hasn't moved yet.
  cells: Mask,
  // Where there has only ever been a thick line. One that's nearly too thick for a stroke is an
  // edge in some frames and not in others.
  lines: Mask,
  // Where writing has never been accepted, as in a seam that's too wide to be drawn.
  solid: Mask,
  // For each cell, the looks that it has been part of a seam for, less those with the board in it.
  // So a seam outlasts a shirt that passes for the board, and a teacher is soon forgotten.
  standing: Grid,
  // How many looks there have been. Both counts stop at `patience`.
  looks: u8 = 0,
  patience: u8,
  pen: Pen,
  // The step over each cell when the board was last seen on both sides, or 0 if it never has been.
  // The first grid has those from left to right, and the second those from top to bottom.
  steps: [Grid; 2],
}

// A seam is given up once the board has been seen in its place for `patience` looks, at most.
pub fn Seams.new(extent: Extent, pen: Pen, patience: u8) -> Seams {
  zeros = Grid.filled(extent.columns(), extent.rows(), 0)
  board = extent.other_than(Mask.empty(zeros.width, zeros.height))
  Seams {
    extent,
    cells: board,
    lines: board,
    solid: board,
    standing: zeros,
    patience,
    pen,
    steps: [zeros, zeros],
  }
}

// The cells that have had the board on both sides, and haven't been given up.
pub fn Seams.known(self) -> Mask { Mask.of(@standing, looks => looks > 0) }

// Takes cells where what passed for the board may have been someone who hid a seam.
pub fn Seams.doubt(edit self, cells: Mask) { @cells = @extent.inside(@cells.union(cells)) }

// A straight path over a seam, from an open cell to one that's `length` to its right or below it.
pub data Crossing {
  start: Cell,
  is_down: Bool,
  length: Size = 0,
  // The level at its end, in 128ths of that at its start.
  step: u8 = 0,
  usual_step: u8 = 0,
  // No other edge runs beside the seam here.
  is_direct: Bool = true,
}

pub fn Crossing.cell(self, along: Size) -> Cell {
  if @is_down {
    Cell { ..@start, y: @start.y + along }
  } else {
    Cell { ..@start, x: @start.x + along }
  }
}

pub fn Crossing.end(self) -> Cell { @cell(@length) }

// The board has been seen on both sides at once.
fn Crossing.is_known(self) -> Bool { @usual_step > 0 }

// Its step is the usual one, to within half of what makes a faint edge. If that isn't known yet, it
// has to be too small for an edge.
fn Crossing.is_in_step(self) -> Bool {
  (usual, parts) = if @is_known() { (Int(@usual_step), 48) } else { (128, 24) }
  parts * (usual - @step).abs() <= usual
}

// Nothing seems to be in front of the seam here.
fn Crossing.is_clear(self) -> Bool { @is_direct and @is_in_step() }

// What a frame shows on the two sides of the seams.
pub data Sides {
  level: read Grid,
  open: read Mask,
  // The open cells that could be the board, even if it has never been seen there.
  leaves: read Mask,
  // The cells at or beside a thick line.
  lines: read Mask,
}

// Returns them in the reading order of their starts.
fn Seams.crossings(self, sides: Sides) -> List<Crossing> {
  // Open cells stop one short of an edge, and one that shook or was half hidden can turn out to be
  // a little further out.
  lines = @lines.intersection(sides.lines)
  (core, known) = (lines.union(@cells), @known())
  direct = core.grown(1).union(known)
  near = @cells.grown(3).union(direct)
  zone = Zone { core, direct, near, seen: @cells.union(known).inverted() }

  ends = zone.seen.intersection(sides.open).union(sides.leaves)
  var found = List<Crossing>()
  for run in zone.near.without(sides.open).grown(1).intersection(ends).runs() {
    for x in run.start..run.end {
      for is_down in [false, true] {
        @cross(Crossing { start: Cell { x, y: run.y }, is_down }, zone, sides, edit found)
      }
    }
  }

  found
}

data Zone {
  core: Mask,    // What may be a seam.
  direct: Mask,  // What a direct crossing can pass over.
  near: Mask,    // What any can.
  seen: Mask,    // What has been the board, and isn't part of a known seam.
}

// A crossing has up to three cells on each side of a seam. With more, it only runs alongside one.
const most_beside = 6

// A wide seam has open cells of its own, which a shirt may even have got taken for the board. So a
// path goes on over those that are out of step, and can give another crossing on the far side.
fn Seams.cross(self, take path: Crossing, zone: Zone, sides: Sides, edit found: List<Crossing>) {
  if sides.open.has(path.cell(1)) { return }
  var was_open = true, was_seen = false, beside = 0, longest_standing: u8 = 0
  loop {
    path.length += 1
    end = path.end()
    is_open = sides.open.has(end)
    is_seen = is_open and zone.seen.has(end)
    if (is_open and not was_open) or (is_seen and not was_seen) {
      path.step = step_between(sides.level.at(path.start), sides.level.at(end))
      if is_seen or sides.leaves.has(end) {
        found.push(path)
        if path.is_in_step() { return }
      }
    }

    if not zone.core.has(end) { beside += 1 }
    if beside > most_beside or not zone.near.has(end) { return }
    if not zone.direct.has(end) { path.is_direct = false }

    // Someone who stood beside the seam may have left another step at its side.
    step = @steps[Int(path.is_down)].at(end)
    if step > 0 and @standing.at(end) > longest_standing {
      (path.usual_step, longest_standing) = (step, @standing.at(end))
    }

    (was_open, was_seen) = (is_open, is_seen)
  }
}

// It stops at about double, which is far more than two leaves differ by.
fn step_between(from: u8, to: u8) -> u8 {
  u8((128 * (Int(to) + 1) / (Int(from) + 1)).clamp(1, 255))
}

// All the crossings between two regions, which are given by their positions.
pub data Link { regions: [Size; 2], crossings: List<Crossing> }

// Takes the regions of the open cells.
pub fn Seams.links(self, regions: [Region], sides: Sides) -> List<Link> {
  (crossings, columns, rows) = (@crossings(sides), @cells.width, @cells.height)
  if crossings.is_empty() { return [] }
  var labels = List.filled(columns * rows, u32(0)), links = Map<(u32, u32), Link>()
  for i, region in regions {
    for run in region.runs {
      labels.chunk(run.y, columns)[run.start..run.end].fill(u32(i))
    }
  }

  for path in crossings {
    (start, end) = (path.start, path.end())
    (a, b) = (labels[start.y * columns + start.x], labels[end.y * columns + end.x])
    if a == b { continue }
    link = Link { regions: [Size(a), Size(b)], crossings: [] }
    links.get_or_insert((min(a, b), max(a, b)), link).crossings.push(path)
  }

  links.values()
}

// `board` is made of whole regions.
fn Link.is_within(self, board: Mask) -> Bool {
  board.has(@crossings[0].start) and board.has(@crossings[0].end())
}

pub fn Link.is_known(self) -> Bool { @crossings.any(path => path.is_known()) }

// A seam is all that's between the two. A shadow can put much of it out of step, and grain can put
// a little of a shirt in step. So a quarter has to be in step, or half if it isn't known yet.
pub fn Link.is_seam(self) -> Bool {
  in_step = @crossings.count(path => path.is_clear())
  parts = if @is_known() { 4 } else { 2 }
  in_step > 0 and parts * in_step >= @crossings.count(path => path.is_direct)
}

// One side has turned darker or brighter than the other, so it may be someone's clothes.
pub fn Link.is_out_of_step(self) -> Bool {
  @is_known() and 4 * @crossings.count(path => path.is_in_step()) < @crossings.size
}

// Writing can run right up to a seam, into the cells that have its edges.
pub data Margins {
  // The cells of the seams that have the board on both sides, and nothing in front of them.
  in_view: Mask,
  // Those that the board goes on into from either side, with no step in the plain backdrop.
  level: Mask,
}

// `board` is the open cells that were found to be the board. `flat` is the cells with no step.
pub fn Margins.of(links: [Link], board: Mask, flat: Mask) -> Margins {
  var in_view = Mask.empty(board.width, board.height), level = copy in_view
  for link in links {
    if not link.is_within(board) { continue }
    for path in link.crossings {
      if not path.is_clear() { continue }
      for along in 1..path.length { in_view.add_cell(path.cell(along)) }
      for is_backward in [false, true] {
        for i in 1..path.length {
          cell = path.cell(if is_backward { path.length - i } else { i })
          if not flat.has(cell) { break }
          level.add_cell(cell)
        }
      }
    }
  }

  Margins { in_view, level }
}

// Takes the open cells that were found to be the board, and those at or beside a thick line.
// Returns the cells of the seams that have the board on both sides.
pub fn Seams.follow(edit self, board: Mask, lines: Mask, links: [Link]) -> Mask {
  var between = Mask.empty(board.width, board.height)
  for link in links {
    if not link.is_within(board) { continue }
    for path in link.crossings {
      for along in 1..path.length {
        @steps[Int(path.is_down)].at(path.cell(along)) = path.step
        between.add_cell(path.cell(along))
      }
    }
  }

  // An edge that flickers leaves a cell open now and then, so only those further in count.
  gone = @known().intersection(@extent.shrunk(board, 1)).without(lines).without(between)
  if @looks < @patience { @looks += 1 }
  (seen, so_far) = (board.grown(1), @looks)
  change_items(edit @standing, gone.without(@gaps(seen)), looks => looks - 1)
  seams = between.intersection(@cells).without(seen)
  change_items(edit @standing, between, looks => if looks < so_far { looks + 1 } else { so_far })
  change_items(edit @standing, seams, _ => so_far)

  // A seam that has the board on both sides shows just which cells it takes up.
  @cells = @cells.without(seen.without(@known().without(between)))
  @lines = @lines.without(seen.without(lines))
  seams
}

// Takes the cells that look like the board. Returns the stretches where a seam has gone from side
// to side, but still shows further along. A teacher who was taken for a seam leaves none as she
// goes.
fn Seams.gaps(self, board: Mask) -> Mask {
  known = @known()
  if known.is_empty() { return known }
  shown = known.intersection(@cells).without(board)
  (in_rows, in_columns) = (known.rows_through(shown), known.columns_through(shown))
  upright = Mask.of(@steps[0], step => step > 0)
  in_upright = in_columns.without(in_rows).intersection(upright)
  in_rows.without(in_columns).without(upright).union(in_upright).intersection(board)
}

// Takes the cells that could be written on. Returns those in which a shirt hides some of a seam.
// What it hides hasn't been erased, and what it leaves in view isn't a stroke, however thin.
pub fn Seams.covered(edit self, board: Mask, ink: Bitmap, faint: Bitmap) -> Mask {
  narrowed = @gaps(board).intersection(@solid)
  @solid = @solid.without(board).union(narrowed)
  drawn = ink.inside(@known())
  missing = drawn.inside(board).apart_from(faint)
  if missing.is_empty() { return narrowed }
  wider_than(@pen, drawn).intersection(missing).cells().union(narrowed)
}

// This tells a seam that's drawn from the writing that runs up to it.
fn wider_than(pen: Pen, marks: Bitmap) -> Bitmap {
  radius = pen.ceil_div(2)
  outline = marks.spread().without(marks)
  marks.without(outline.around(radius)).around(radius)
}
