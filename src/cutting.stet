// Cuts the board out of each frame, and turns or mirrors it to be as near upright as that can get.
// No pixel is resampled, and none that's off the board gets any further.
import ./outline { Corner, Outline, Side }

// The smallest rectangle that has the board, and how it's turned. The flips come last.
data Cut {
  left: u16,
  top: u16,
  across: u16,
  down: u16,
  swaps_axes: Bool,
  flips_across: Bool,
  flips_down: Bool,
}

fn Cut.of(outline: Outline) -> Cut {
  (right, bottom) = outline.reach()
  var left = right, top = bottom
  for corner in outline.corners { (left, top) = (min(left, corner.x), min(top, corner.y)) }

  // These are the ways that the board's rows and columns run, in the film.
  (rows, columns) = (direction(outline, 0, 2), direction(outline, 1, 3))
  swaps_axes = (rows.0 * columns.1).abs() < (rows.1 * columns.0).abs()
  Cut {
    left,
    top,
    across: right - left,
    down: bottom - top,
    swaps_axes,
    flips_across: (if swaps_axes { rows.1 } else { rows.0 }) < 0,
    flips_down: (if swaps_axes { columns.0 } else { columns.1 }) < 0,
  }
}

fn direction(outline: Outline, side: Side, opposite: Side) -> (Int, Int) {
  (forth, back) = (outline.step(side), outline.step(opposite))
  (forth.0 - back.0, forth.1 - back.1)
}

fn Cut.turned(self, corner: Corner) -> Corner {
  var x = corner.x - @left, y = corner.y - @top, width = @across, height = @down
  if @swaps_axes { (x, y, width, height) = (y, x, height, width) }
  Corner {
    x: if @flips_across { width - x } else { x },
    y: if @flips_down { height - y } else { y },
  }
}

// Returns where the board is in the pictures that are cut from the frames.
pub fn upright(filmed: Outline) -> Outline {
  cut = Cut.of(filmed)
  var corners = filmed.corners
  for edit corner in corners { corner = cut.turned(corner) }
  Outline.of(corners) catch _ { panic("a turn keeps an outline's shape") }
}

pub const white: u8 = 255

pub type Cutter {
  outline: Outline,
  cut: Cut,
  frame_width: Size,
  frame_height: Size,
  rows: Size = 0,  // How many of this frame's have been added.
  // It grows as the first rows come, so that a damaged header can't cost much memory.
  pub readonly picture: List<u8> = [],
  spare: List<u8> = [],
}

pub fn Cutter.new(outline: Outline, frame_width: Size, frame_height: Size) -> Cutter {
  Cutter { outline, cut: Cut.of(outline), frame_width, frame_height }
}

// Takes whole rows of one frame, with a byte of brightness for each pixel. Returns whether they're
// its last, and so the picture is ready.
pub fn Cutter.add_rows(edit self, pixels: [u8]) -> Bool {
  if @rows == 0 { @picture.clear() }
  for row in pixels.chunks(@frame_width) {
    if 0 <= @rows - @cut.top < @cut.down { add_row(@outline, @cut, @rows, row, edit @picture) }
    @rows += 1
  }

  if @rows < @frame_height { return false }
  @rows = 0
  @turn()
  true
}

fn add_row(outline: Outline, cut: Cut, y: Size, row: [u8], edit picture: List<u8>) {
  require Int(cut.left) + cut.across <= row.size
  claim picture.size == (old picture).size + cut.across and picture.starts_with(old picture)

  // What's on the board is kept, and nothing else about the row makes any difference.
  claim every x in Int(cut.left)..Int(cut.left) + cut.across {
    picture[(old picture).size + x - cut.left] == if outline.holds(x, y) { row[x] } else { white }
  }

  (start, end) = outline.span(y, row.size)
  first = picture.size
  picture.grow_by(cut.across, white)
  if start < end {
    picture[first..][start - cut.left..end - cut.left].copy_from(row[start..end])
  }
}

simd fn Cutter.turn(edit self) {
  var width = Int(@cut.across)
  if @cut.swaps_axes {
    @spare.grow_to(@picture.size, white)
    transpose(@picture, width, edit @spare)
    swap(edit @picture, edit @spare)
    width = @cut.down
  }

  // Reversing all of it flips it both ways.
  if @cut.flips_down { @picture.reverse() }
  if @cut.flips_across != @cut.flips_down {
    for y in 0..@picture.size / width { @picture.chunk(y, width).reverse() }
  }
}

// It takes a few rows at a time, so that they stay in the processor's cache.
fn transpose(pixels: [u8], width: Size, edit out: [u8]) {
  height = pixels.size / width
  for top in 0..height by 64 {
    for x in 0..width {
      edit column = out.chunk(x, height)
      for y in top..min(top + 64, height) { column[y] = pixels[y * width + x] }
    }
  }
}
