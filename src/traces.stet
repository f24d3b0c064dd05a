// Finds the faint traces that wiping leaves among a frame's marks. They're taken out, so that
// they're bare board to all that comes after.
//
// A trace can be just as dark as a pale stroke, so each pixel is compared with how dark it was.
import masks { Lane64, bitmask_x64 }
import cpu/simd512
import ./bitmap { Bitmap, a_few_pixels, Tile, cell_size, each_bit, spread_into, spread_within }
import ./darkness { Darkness, Pixels }
import ./grid { Cell }
import ./mask { Mask }
import ./strokes { Layers }
import ./visibility { View }

// These are darknesses. A trace is at most 12%, and new writing is at least about 16%.
const darkest_trace: u8 = 36
const palest_stroke: u8 = 40
const palest_bold_stroke: u8 = 64

// What's remembered of a cell.
data Past {
  // The darkness of the strokes that are there or last were, less the grain.
  strokes: Pixels = [0; 64],
  // The traces that have been found in clear view, and haven't been seen to go.
  traces: Tile = 0,
  // How many looks in a row have shown some of its writing to be darker than `strokes`.
  darker_for: u8 = 0,
}

pub type Traces {
  // Where each cell's past is. Those that have never had a stroke or a trace share the first.
  positions: List<u32>,
  pasts: List<Past> = [Past {}],
  // The cells that may have traces.
  traced: Mask,
  settling: u8,
}

// A settling time has `settling` looks.
pub fn Traces.new(width: Size, height: Size, settling: u8) -> Traces {
  (columns, rows) = (width.ceil_div(cell_size), height.ceil_div(cell_size))
  Traces { positions: List.filled(columns * rows, 0), traced: Mask.empty(columns, rows), settling }
}

inline fn Traces.position(self, cell: Cell) -> edit u32 {
  @positions[cell.y * @traced.width + cell.x]
}

inline fn Traces.past(self, cell: Cell) -> read Past { @pasts[@position(cell)] }

inline fn Traces.change_past(edit self, cell: Cell, change: fn(edit Past)) {
  if @position(cell) == 0 {
    @position(cell) = u32(@pasts.size)
    @pasts.push(Past {})
  }

  change(edit @pasts[@position(cell)])
}

// The rest of a frame's work pushes the pasts out of the processor's cache.
fn Traces.prefetch(self, cells: Mask) {
  cells.each_cell((_, cell) => @pasts.prefetch(@position(cell)))
}

// A cell outside the frame has none.
inline fn Traces.tile(self, x: Int, y: Int) -> Tile {
  if x >= 0 and y >= 0 and @traced.has(Cell { x, y }) { @past(Cell { x, y }).traces } else { 0 }
}

// Returns those of a frame's marks that are traces. `ink` is the writing that's known.
pub simd fn Traces.find(self, layers: Layers, ink: Bitmap) -> Bitmap {
  simd512.enable()
  darkness = layers.darkness
  var tiles = layers.faint.tiles_in(darkness.cells)
  inked = ink.tiles_in(darkness.cells)
  missing = ink.without(layers.faint)
  wiped = missing.cells_with(a_few_pixels).grown(1)
  suspects = missing.cells().union(@traced).grown(1)

  @prefetch(darkness.cells)
  darkness.cells.each_cell((i, cell) => {
    (past, measured) = (@past(cell), darkness.by_cell[i])
    marks = Marks {
      cell,
      darkness: measured.pixels,
      grain: darkness.grains[measured.backdrop],
      faint: tiles[i],
      ink: inked[i],
    }

    faded = marks.faded_since(past)
    tiles[i] = if faded != 0 or suspects.has(cell) {
      @traces_among(marks, faded, layers.dark, ink, wiped)
    } else {
      0
    }
  })

  found = Bitmap.of_tiles(darkness.cells, ink.height, tiles)
  if found.is_empty() { found } else { found.without(@shaken_edges(found, layers, ink)) }
}

// A shake puts a stroke's blurred edge where its middle was, and that looks just like a trace.
// Returns those of the `faded` marks that may be such an edge, with no sign of a wipe near them.
simd fn Traces.shaken_edges(self, faded: Bitmap, layers: Layers, ink: Bitmap) -> Bitmap {
  simd512.enable()
  near = faded.cells().grown(1)
  strokes = @intact_strokes(layers.dark.inside(near).without(faded), layers.darkness)
  if strokes.is_empty() { return strokes }
  rest = layers.faint.inside(near.grown(2)).without(faded)

  // Where strokes are blurred, some of their other edges show too.
  blurred = rest.without(layers.dark).cells().grown(3)
  edges = faded.inside(blurred).intersection(strokes.spread().spread())
  if edges.is_empty() { return edges }

  // A shake can only leave ink with no mark beside it if that's pale, and is beside such an edge.
  lost = ink.inside(near).apart_from(rest)
  wiped = @bold_part(lost).union(lost.apart_from(edges)).cells_with(a_few_pixels).grown(1)

  // Among old traces, it has to be ink, or all that's left beside some.
  old_traces = edges.inside(@traced.grown(1)).without(ink).apart_from(lost)
  edges.without(old_traces).inside(wiped.inverted())
}

// Those of some marks that have three quarters of the darkness that was there.
inline fn Traces.intact_strokes(self, marks: Bitmap, darkness: Darkness) -> Bitmap {
  cells = marks.cells()
  var tiles = marks.tiles_in(cells), count = 0
  if tiles.is_empty() { return marks }
  darkness.cells.each_cell((i, cell) => {
    if not cells.has(cell) { return }
    (now, was) = (darkness.by_cell[i].pixels, @past(cell).strokes)
    tiles[count] &= bitmask_x64(k => now[k] >= was[k] - was[k] / 4)
    count += 1
  })

  Bitmap.of_tiles(cells, marks.height, tiles)
}

// Those of a frame's marks that are as dark as a stroke, whatever grain has added. That allows
// twice the usual slack, since one pixel in a whole lesson is enough to cost a page.
pub fn plainly_dark(marks: Bitmap, darkness: Darkness) -> Bitmap {
  var tiles = marks.tiles_in(darkness.cells)
  for i, measured in darkness.by_cell {
    if tiles[i] == 0 { continue }
    grain = darkness.grains[measured.backdrop]
    least = Int(palest_stroke) + grain + 2 * Int(slack_for(grain))
    tiles[i] &= bitmask_x64(k => measured.pixels[k] >= least)
  }

  Bitmap.of_tiles(darkness.cells, marks.height, tiles)
}

inline fn Traces.bold_part(self, ink: Bitmap) -> Bitmap {
  cells = ink.cells()
  var tiles = ink.tiles_in(cells)
  cells.each_cell((i, cell) => {
    was = @past(cell).strokes
    tiles[i] &= bitmask_x64(k => was[k] >= palest_bold_stroke)
  })

  Bitmap.of_tiles(cells, ink.height, tiles)
}

// One cell of a frame.
data Marks { cell: Cell, darkness: read Pixels, grain: u8, faint: Tile, ink: Tile }

// How far grain may put one pixel out.
inline fn slack_for(grain: u8) -> u8 { u8(min(3 * u16(grain), 255)) }

// The most that a trace may keep of a stroke's darkness. It's between a third and a half.
inline fn share_of(stroke: u8) -> u8 { stroke / 2 - stroke / 16 }

inline fn has_bit(tile: Tile, k: Lane64) -> Bool { ((tile >> k) & 1) != 0 }

inline fn total(darkness: Pixels, tile: Tile) -> Int {
  var sum: u16 = 0
  for k in 0..64 {
    sum += if has_bit(tile, k) { darkness[k] } else { 0 }
  }

  sum
}

// Those that have lost most of their own darkness. Each pixel is allowed for the grain, so the ink
// then has to pass as a whole, and so does the rest.
inline fn Marks.faded_since(self, past: Past) -> Tile {
  slack = slack_for(@grain)
  var limits = [u8(0); 64], faded: Tile = 0
  for k in 0..64 {
    limits[k] = min(share_of(past.strokes[k]), darkest_trace).saturating_add(@grain)
  }

  near = bitmask_x64(k => past.strokes[k] > 0)
    & bitmask_x64(k => @darkness[k].saturating_sub(slack) <= limits[k])
  for pixels in [near & @ink, near & @faint & ~@ink] {
    if (pixels & @faint) != 0 and total(@darkness, pixels) <= total(limits, pixels) + slack {
      faded |= pixels & @faint
    }
  }

  faded
}

// Grain makes a little of a trace dark. But if that's joined to a pale stroke, it's part of it.
inline fn Marks.strokes(self, dark: Tile, faded: Tile) -> Tile {
  var pale =
    dark & ~faded & bitmask_x64(k => @darkness[k].saturating_sub(@grain) < palest_bold_stroke)
  while (spread_within(pale) & dark & faded & ~pale) != 0 {
    pale |= spread_within(pale) & dark & faded
  }

  pale | (dark & ~faded)
}

// `wiped` is the cells near ink that has gone.
inline fn Traces.traces_among(
  self,
  marks: Marks,
  faded: Tile,
  dark: Bitmap,
  ink: Bitmap,
  wiped: Mask,
) -> Tile {
  (cell, known) = (marks.cell, @past(marks.cell).traces)
  strokes = marks.strokes(dark.tile(cell.x, cell.y), faded)

  // What's beside a stroke may be its blurred edge, unless it was a trace or far darker before.
  was = @past(cell).strokes
  far_darker = bitmask_x64(k => marks.darkness[k].saturating_sub(marks.grain) <= share_of(was[k]))
  var found = faded & ~strokes & (far_darker | known)
  var apart = marks.faint & ~found & ~spread_within(strokes)
  if apart != 0 {
    apart &= ~spread_into(cell, (x, y) => if x == cell.x and y == cell.y {
      0
    } else {
      dark.tile(x, y)
    })
  }

  found |= apart & (faded | (known & ~marks.ink))

  // Near a wipe, any ink that has faded was wiped too. An old trace shows again there, however pale
  // the stroke that was written across it.
  if wiped.has(cell) {
    found |= ((known & marks.faint) | (faded & marks.ink)) & ~strokes
  }

  if (apart & ~found) == 0 { return found }

  // A trace may be smeared or shaken by a pixel.
  each_bit(apart & ~found & spread_into(cell, (x, y) => ink.tile(x, y) | @tile(x, y)), k => {
    stroke =
      @darkest_beside(cell_size * cell.x + k % cell_size, cell_size * cell.y + k / cell_size, ink)
    limit = min(Int(stroke) * 3 / 8, Int(darkest_trace) + slack_for(marks.grain))
    if stroke > 0 and marks.darkness[k] <= limit + marks.grain { found |= u64(1) << k }
  })

  found
}

// The darkest stroke that's at or beside the pixel, or left a trace there. Ink is only compared
// with ink, and not with what it replaced.
fn Traces.darkest_beside(self, x: Size, y: Size, ink: Bitmap) -> u8 {
  var darkest: u8 = 0
  is_ink = ink.has(x, y)
  for down in max(y - 1, 0)..min(y + 2, cell_size * @traced.height) {
    for across in max(x - 1, 0)..min(x + 2, cell_size * @traced.width) {
      past = @past(Cell { x: across / cell_size, y: down / cell_size })
      k = down % cell_size * cell_size + across % cell_size
      if past.strokes[k] > darkest
          and (ink.has(across, down) or (not is_ink and has_bit(past.traces, k))) {
        darkest = past.strokes[k]
      }
    }
  }

  darkest
}

// Takes each frame's marks, with its traces and without, and what was in view.
pub fn Traces.follow(edit self, filmed: Bitmap, clean: Bitmap, view: View) {
  found = filmed.without(clean)
  changing = found.cells().union(@traced).intersection(view.clear)
  @traced = @traced.without(changing)
  changing.each_cell((_, cell) => {
    var traces = @past(cell).traces | found.tile(cell.x, cell.y)
    if view.surely_clear.has(cell) and (traces & ~spread_within(filmed.tile(cell.x, cell.y))) != 0 {
      traces &= spread_into(cell, (x, y) => filmed.tile(x, y))
    }

    if traces != 0 { @traced.add_cell(cell) }
    @change_past(cell, (edit past) => { past.traces = traces })
  })
}

// Notes how dark a frame's strokes are. `settled` is those that have lasted the settling time, and
// `ink` is those that had before.
pub simd fn Traces.measure(edit self, layers: Layers, settled: Bitmap, ink: Bitmap) {
  simd512.enable()
  (darkness, settling) = (layers.darkness, @settling)
  (steady, inked) = (settled.tiles_in(darkness.cells), ink.tiles_in(darkness.cells))

  // A figure's outline can look like a thin stroke.
  even = layers.edges.far_from_plain.grown(1)
  @prefetch(darkness.cells)
  darkness.cells.each_cell((i, cell) => {
    past = @past(cell)
    measured = darkness.by_cell[i]
    grain = darkness.grains[measured.backdrop]
    var now = [u8(0); 64], least = [u8(0); 64]
    for k in 0..64 { now[k] = measured.pixels[k].saturating_sub(grain) }
    for k in 0..64 { least[k] = now[k].saturating_sub(slack_for(grain)) }

    // Until a mark has settled, it may be wiped at any time, or be something in front of a trace.
    // What only just settles on a trace may be its grain.
    plain = bitmask_x64(k => least[k] >= palest_stroke)
    unsettled = if even.has(cell) { plain & bitmask_x64(k => now[k] > past.strokes[k]) } else { 0 }
    var changed = (unsettled | (steady[i] & (plain | ~past.traces))) & ~inked[i]

    // Writing has only been gone over if it stays darker.
    darker = inked[i] & bitmask_x64(k => least[k] > past.strokes[k])
    darker_for = if darker == 0 { 0 } else { min(past.darker_for + 1, settling) }
    if darker_for == settling { changed |= darker & steady[i] }
    if changed == 0 and darker_for == past.darker_for { return }
    @change_past(cell, (edit kept) => {
      kept.darker_for = darker_for
      for k in 0..64 {
        kept.strokes[k] = if has_bit(changed, k) { now[k] } else { kept.strokes[k] }
      }
    })
  })
}
