// Splits each frame into what's thin and dark, such as pen strokes, and what's behind it.
import masks
import cpu/simd512
import ./backdrop { Backdrop }
import ./bitmap { Bitmap, Builder, cell_size }
import ./closing
import ./darkness { CellDarkness, Darkness }
import ./extent { Extent }
import ./grid { Grid, lanes, padded }
import ./levels { Edges }
import ./stencil { Stencil }

// The widest line, in pixels, that counts as a stroke.
pub type Pen = Int where 1 <= it <= 2000

pub fn usual_pen(width: u16, height: u16) -> Pen { max(Int(min(width, height)) / 48, 8) }

pub data Layers {
  extent: Extent,
  // The brightest of the smooth backdrop in each cell, or 0 off the board.
  level: Grid,
  // The mean of the plain backdrop in each cell. It only means anything in those that are whole.
  mean: Grid,
  edges: Edges,
  // The pixels that are dark enough to start a stroke.
  dark: Bitmap,
  // Those, and the ones that are dark enough to keep a stroke that's already known. The gap between
  // the two stops noise from turning a pixel on and off.
  faint: Bitmap,
  darkness: Frozen<Darkness>,
}

pub fn Layers.without(self, marks: Bitmap) -> Layers {
  Layers { ..self, dark: @dark.without(marks), faint: @faint.without(marks) }
}

// These are 32nds of the backdrop's brightness, so that they hold in a dim corner too.
pub const dark_level = 27
const faint_level = 29

// Takes frames a few rows at a time, and never holds a whole one.
pub type Separator {
  width: Size,
  height: Size,
  extent: Extent,
  stencil: Frozen<Stencil>?,
  rows: Size = 0,  // How many of this frame's have been added.
  // The rows whose cells aren't finished, in a ring. They're padded with white.
  waiting: List<u8> = [],
  most_waiting: Size,
  // The last two rows at half size, and the first of those blurred.
  upper: List<u8>,
  lower: List<u8>,
  blurred: List<u8>,
  plain: Backdrop,
  // This has less noise, and not the bright rims that cameras put around strokes. But close
  // hatching shows in it as a dark patch.
  smooth: Backdrop,
  dark: Marks,
  faint: Marks,
  // The darkness of the cells so far that have marks, and the noise in some of the others.
  measured: List<CellDarkness> = [],
  noises: List<Int> = [],
  // The padded rows of `Layers.mean` so far.
  means: List<u8> = [],
}

// The bitmap so far, and the row of cells that's being filled in, as `add_strip` takes it.
data Marks { bitmap: Builder, strip: List<u8> }

pub fn Separator.new(extent: Extent, pen: Pen) -> Separator {
  (width, height) = (extent.width, extent.height)
  stencil = extent.outline().map(outline => Frozen.of(Stencil.of(outline)))

  // Halving and blurring smear a stroke by up to 3 pixels, and the window has to span that.
  radius = (pen + 6) / 4
  backdrop = Backdrop.new(width.ceil_div(2), height.ceil_div(2), radius, stencil)
  row = List.filled(padded(width.ceil_div(2)), u8(0))
  strip = List.filled(cell_size * padded(width.ceil_div(cell_size)), u8(0))
  marks = Marks { bitmap: Builder.new(0), strip }
  Separator {
    width,
    height,
    extent,
    stencil,
    most_waiting: 2 * closing.lag(radius) + cell_size,
    upper: row + [0],
    lower: row + [0],
    blurred: row,
    plain: backdrop,
    smooth: backdrop,
    dark: marks,
    faint: marks,
  }
}

// Takes whole rows of one frame, with a byte of brightness for each pixel. Any that are off
// the board have to be white. Returns the frame's layers if these are its last.
pub simd fn Separator.add_rows(edit self, pixels: [u8]) -> Layers? {
  require pixels.size % @width == 0, @rows + pixels.size / @width <= @height

  simd512.enable()
  stride = 2 * @blurred.size
  for row in pixels.chunks(@width) {
    slot = @rows % @most_waiting
    if @waiting.size == slot * stride { @waiting.grow_by(2 * stride, 255) }
    @waiting.chunk(slot, stride)[..@width].copy_from(row)
    @rows += 1
    if @rows % 2 == 1 and @rows < @height { continue }

    swap(edit @upper, edit @lower)
    (first, second) = (@waiting.chunk(slot - slot % 2, stride), @waiting.chunk(slot, stride))
    y = (@rows - 1) / 2
    halve(first, second, @width, edit @lower)
    if @stencil is some(stencil) { stencil.mend_halved(y, first, second, edit @lower) }
    if @plain.step(@lower[..@blurred.size]) { @mark_rows() }
    if @rows > 2 {
      blur(@upper, @lower, edit @blurred)
      if @stencil is some(stencil) { stencil.mend_blurred(y - 1, @upper, @lower, edit @blurred) }
      _ = @smooth.step(@blurred)
    }
  }

  if @rows == @height { @finish_frame() } else { none }
}

simd fn Separator.finish_frame(edit self) -> Layers {
  while not @plain.is_finished() {
    if @plain.step(none) { @mark_rows() }
  }

  blur(@lower, @lower, edit @blurred)
  if @stencil is some(stencil) {
    stencil.mend_blurred(stencil.height() - 1, @lower, @lower, edit @blurred)
  }

  _ = @smooth.step(@blurred)
  while not @smooth.is_finished() { _ = @smooth.step(none) }

  @rows = 0
  @plain.start_next_frame()
  @smooth.start_next_frame()
  faint = @faint.bitmap.finish(@width.ceil_div(cell_size), @height)
  darkness = Darkness.new(faint.cells(), replace(edit @measured, []), @noises)
  @measured.reserve(darkness.by_cell.size.round_up(2048) + 2048)
  @noises.clear()
  Layers {
    extent: @extent,
    level: @extent.zero_outside(@smooth.levels.highs()),
    mean: Grid {
      width: @extent.columns(),
      height: @extent.rows(),
      items: replace(edit @means, []),
    },
    edges: Edges.of(@plain.levels, @smooth.levels).inside(@extent),
    dark: @dark.bitmap.finish(@width.ceil_div(cell_size), @height),
    faint,
    darkness: Frozen.of(darkness),
  }
}

// Gives each item the mean of four pixels, and repeats the last item once.
inline fn halve(upper: [u8], lower: [u8], width: Size, edit out: [u8]) {
  require lower.size == upper.size, 2 * out.size > upper.size

  for vector in 0..upper.size / (2 * lanes) {
    for k in 0..lanes {
      x = lanes * vector + k
      out[x] = u8((u16(upper[2 * x]) + upper[2 * x + 1] + lower[2 * x] + lower[2 * x + 1] + 2) >> 2)
    }
  }

  last = (width - 1) / 2
  if width % 2 == 1 { out[last] = mean_of_two(upper[width - 1], lower[width - 1]) }
  out[last + 1] = out[last]
}

// Gives each item the mean of itself and its neighbors to the right and below.
inline fn blur(upper: [u8], lower: [u8], edit out: [u8]) {
  require lower.size == upper.size, out.size < upper.size

  for vector in 0..out.size / lanes {
    for k in 0..lanes {
      x = lanes * vector + k
      out[x] = mean_of_four(upper[x], upper[x + 1], lower[x], lower[x + 1])
    }
  }
}

inline fn mean_of_two(a: u8, b: u8) -> u8 { u8((u16(a) + b + 1) >> 1) }

// This keeps to lanes of one byte. Rounding up twice can give 1 too many, which is taken off again.
inline fn mean_of_four(a: u8, b: u8, c: u8, d: u8) -> u8 {
  claim result == (Int(a) + b + c + d + 2) / 4

  (first, second) = (mean_of_two(a, b), mean_of_two(c, d))
  mean_of_two(first, second) -% (((a ^ b) | (c ^ d)) & (first ^ second) & 1)
}

// Finds the marks in the two rows of pixels whose backdrop has just been finished.
simd fn Separator.mark_rows(edit self) {
  simd512.enable()
  (top, stride) = (2 * (@plain.rows - 1), 2 * @blurred.size)
  (count, line) = (min(2, @height - top), @dark.strip.size / cell_size)
  edit pixels = @waiting.chunk(top % @most_waiting / 2, 2 * stride)
  if count == 1 { pixels[stride..].fill(255) }
  pair = top % cell_size / 2
  mark(
    @plain.row(top / 2),
    pixels,
    edit @dark.strip.chunk(pair, 2 * line),
    edit @faint.strip.chunk(pair, 2 * line),
  )

  lines = top % cell_size + count
  if lines == cell_size or top + count == @height {
    @dark.end_strip(lines)
    @faint.end_strip(lines)
    @measure_darkness(top / cell_size, lines)
  }
}

// About this many cells of a frame are tried for its noise.
const noise_samples = 128

// Measures the darkness in a row of cells that has just been marked, and has that many `lines`.
simd fn Separator.measure_darkness(edit self, row: Size, lines: Size) {
  simd512.enable()
  (columns, stride) = (@width.ceil_div(cell_size), 2 * @blurred.size)
  var starts = [Size(0); cell_size]
  for y in 0..cell_size {
    starts[y] = (cell_size * row + min(y, lines - 1)) % @most_waiting * stride
  }

  (first, last) = (4 * row, @plain.rows - 1)
  behind = [
    @plain.row(first),
    @plain.row(min(first + 1, last)),
    @plain.row(min(first + 2, last)),
    @plain.row(last),
  ]

  start = @means.size
  @means.grow_by(padded(columns), 0)
  average_cells(behind, edit @means[start..])

  cells = if @stencil is none { columns * @height / cell_size } else { @extent.area / 64 }
  spacing = (cells / noise_samples) | 1
  var sample = (-row * columns).floor_mod(spacing)
  words = @faint.strip.size / cell_size / lanes
  for word in 0..words {
    var joined = [u8(0); lanes]
    for y in 0..cell_size {
      line = @faint.strip.chunk(y * words + word, lanes)
      for k in 0..lanes { joined[k] |= line[k] }
    }

    marked = masks.bitmask_x64(k => joined[k] != 0)
    bitmap.each_bit(
      marked,
      k => @measured.push(darkness_at(lanes * word + k, @waiting, starts, behind)),
    )
    while sample < min(lanes * (word + 1), @width / cell_size) {
      is_blank = ((marked >> (sample % lanes)) & 1) == 0
      if is_blank and @extent.has_all(cell_size * sample, cell_size * row, cell_size, lines) {
        @noises.push(darkness_at(sample, @waiting, starts, behind).noise())
      }

      sample += spacing
    }
  }
}

// Takes the four padded rows of the backdrop that a row of cells has.
inline fn average_cells(rows: [[u8]; 4], edit means: [u8]) {
  for vector in 0..rows[0].size / lanes {
    (a, b) = (rows[0].chunk(vector, lanes), rows[1].chunk(vector, lanes))
    (c, d) = (rows[2].chunk(vector, lanes), rows[3].chunk(vector, lanes))
    var line = [u8(0); lanes]
    for k in 0..lanes { line[k] = mean_of_four(a[k], b[k], c[k], d[k]) }
    edit out = means.chunk(vector, lanes / 4)
    for k in 0..lanes / 4 {
      out[k] = mean_of_four(line[4 * k], line[4 * k + 1], line[4 * k + 2], line[4 * k + 3])
    }
  }
}

// `starts` are where a row of cells has its lines in `pixels`.
inline fn darkness_at(
  column: Size,
  pixels: [u8],
  starts: [Size; 8],
  behind: [[u8]; 4],
) -> CellDarkness {
  var brightness = [u8(0); 64], backdrop = [u8(0); 16]
  for y in 0..8 {
    brightness.chunk(y, 8).copy_from(pixels[starts[y]..].chunk(column, 8))
  }

  for y in 0..4 { backdrop.chunk(y, 4).copy_from(behind[y].chunk(column, 4)) }
  CellDarkness.of(brightness, backdrop)
}

fn Marks.end_strip(edit self, lines: Size) {
  @strip[lines * (@strip.size / cell_size)..].fill(0)
  @bitmap.add_strip(@strip)
}

// Each item of the backdrop sets the limits of four pixels. The other arguments each have two rows.
inline fn mark(backdrop: [u8], pixels: [u8], edit dark: [u8], edit faint: [u8]) {
  require pixels.size == 4 * backdrop.size,
    faint.size == dark.size,
    backdrop.size <= 4 * (dark.size / 2)

  for block in 0..backdrop.size / 32 {
    var dark_limits = [u8(0); 32], faint_limits = [u8(0); 32]
    for k in 0..32 {
      behind = u16(backdrop[32 * block + k])
      dark_limits[k] = u8((behind * dark_level) >> 5)
      faint_limits[k] = u8((behind * faint_level) >> 5)
    }

    for (from, to) in [
      (64 * block, 8 * block),
      (2 * backdrop.size + 64 * block, dark.size / 2 + 8 * block),
    ] {
      row = pixels[from..from + 64]
      dark.store_le64(to, masks.bitmask_x64(k => row[k] < dark_limits[k / 2]))
      faint.store_le64(to, masks.bitmask_x64(k => row[k] < faint_limits[k / 2]))
    }
  }
}

// About as many pixels as a large letter is high, or a short number is long.
pub fn letter_span(pen: Pen) -> Size { 4 * pen }
