// Finds the traces of wiped strokes, a pixel at a time.
import ./bitmap { Bitmap, cell_size }
import ./grid { Grid, mask_if }
import ./levels { Levels }
import ./strokes { Layers }

// A darkness is in 256ths of the backdrop's brightness.
const darkest_trace = 36
const palest_stroke = 40
const palest_bold_stroke = 64

// `at` and `cell` count in reading order.
data Pixel { x: Int, y: Int, at: Int, cell: Int, darkness: Int, grain: Int }

fn Pixel.is_in(self, marks: Bitmap) -> Bool { marks.has(@x, @y) }

fn Pixel.touches(self, other: Pixel) -> Bool {
  (@x - other.x).abs() <= 1 and (@y - other.y).abs() <= 1
}

// Returns the pixels of each cell that has marks.
fn marked_cells(layers: Layers) -> List<List<Pixel>> {
  (darkness, marks) = (layers.darkness, layers.faint.count_by_cell())
  on_board = layers.extent.pixels
  area = if on_board.items.has(0) {
    on_board.items.count(item => item > 0)
  } else {
    marks.width * cell_size * darkness.height
  }

  spacing = (area / 64 / 128) | 1
  var noises = List<Int>(), cells = List<List<Pixel>>()
  for cell in 0..marks.items.size by spacing {
    (left, top) = (cell % marks.width * cell_size, cell / marks.width * cell_size)
    if marks.items[cell] > 0 or left + cell_size > darkness.width { continue }
    rows = List.filled_by(cell_size, y => min(top + y, darkness.height - 1))
    if rows.any(y => on_board.row(y)[left..left + cell_size].has(0)) { continue }
    total = rows.sum(y => darkness.row(y)[left..left + cell_size].sum(item => Int(item)))
    noises.push(total * layers.backdrop.row(top / 2)[left / 2])
  }

  noise = noises.sorted().get(noises.size / 2) else 0
  for cell, count in marks.items {
    if count == 0 { continue }
    (left, top) = (cell % marks.width * cell_size, cell / marks.width * cell_size)
    level = Int(layers.backdrop.row(top / 2)[left / 2])
    grain = if level == 0 { 0 } else { min(noise.ceil_div(64 * level), 255) }
    var pixels = List<Pixel>()
    for y in top..min(top + cell_size, darkness.height) {
      for x in left..min(left + cell_size, darkness.width) {
        pixels.push(Pixel {
          x,
          y,
          at: y * darkness.width + x,
          cell,
          darkness: darkness.row(y)[x],
          grain,
        })
      }
    }

    cells.push(pixels)
  }

  cells
}

pub fn plainly_dark(layers: Layers) -> Bitmap {
  var found = Bitmap.empty(layers.darkness.width, layers.darkness.height)
  for pixel in marked_cells(layers).flatten() {
    if pixel.darkness - 7 * pixel.grain >= palest_stroke { found.add(pixel.x, pixel.y) }
  }

  found
}

pub type Traces {
  // The darkness of the stroke that's at each pixel, or last was.
  strokes: Grid,
  known: Bitmap,
  darker_for: List<Int>,
  settling: Int,
}

pub fn Traces.new(width: Size, height: Size, settling: Int) -> Traces {
  darker_for = List.filled(width.ceil_div(cell_size) * height.ceil_div(cell_size), 0)
  Traces {
    strokes: Grid.filled(width, height, 0),
    known: Bitmap.empty(width, height),
    darker_for,
    settling,
  }
}

fn Traces.share(self, pixel: Pixel) -> Int {
  @strokes.items[pixel.at] / 2 - @strokes.items[pixel.at] / 16
}

// By how much it's too dark for a trace.
fn Traces.excess(self, pixel: Pixel) -> Int {
  pixel.darkness - min(pixel.grain + min(@share(pixel), darkest_trace), 255)
}

pub fn Traces.find(self, layers: Layers, ink: Bitmap) -> Bitmap {
  (faint, missing) = (layers.faint, ink.without(layers.faint))
  wiped = missing.count_by_cell().mapped(count => mask_if(count >= 4)).window_max(1)
  suspects = missing.union(@known).count_by_cell().window_max(1)
  var found = ink.without(ink)
  for pixels in marked_cells(layers) {
    (cell, slack) = (pixels[0].cell, min(3 * pixels[0].grain, 255))
    near = pixels.filter(pixel => @strokes.items[pixel.at] > 0 and @excess(pixel) <= slack)
    faded = [
      near.filter(pixel => pixel.is_in(ink)),
      near.filter(pixel => pixel.is_in(faint) and not pixel.is_in(ink)),
    ]
      .filter(group => group.sum(pixel => @excess(pixel)) <= slack)
      .flatten()
      .filter(pixel => pixel.is_in(faint))
    if faded.is_empty() and suspects.items[cell] == 0 { continue }

    strokes = strokes_among(pixels.filter(pixel => pixel.is_in(layers.dark)), faded)
    for pixel in pixels {
      if not pixel.is_in(faint) or strokes.has(pixel) { continue }
      (is_ink, is_known, is_wiped) = (pixel.is_in(ink), pixel.is_in(@known), wiped.items[cell] > 0)
      var is_apart = not strokes.any(other => other.touches(pixel)), darkest = 0
      for y in max(pixel.y - 1, 0)..min(pixel.y + 2, @strokes.height) {
        for x in max(pixel.x - 1, 0)..min(pixel.x + 2, @strokes.width) {
          is_in_another_cell =
            (x / cell_size, y / cell_size) != (pixel.x / cell_size, pixel.y / cell_size)
          if is_in_another_cell and layers.dark.has(x, y) { is_apart = false }
          if ink.has(x, y) or (@known.has(x, y) and not is_ink) {
            darkest = max(darkest, Int(@strokes.row(y)[x]))
          }
        }
      }

      darkness = pixel.darkness - pixel.grain
      is_its_own = faded.has(pixel)
        and (is_apart or is_known or darkness <= @share(pixel) or (is_ink and is_wiped))
      is_an_old_one = is_known and (is_wiped or (is_apart and not is_ink))
      is_a_neighbors =
        is_apart and darkest > 0 and darkness <= min(darkest * 3 / 8, darkest_trace + slack)
      if is_its_own or is_an_old_one or is_a_neighbors { found.add(pixel.x, pixel.y) }
    }
  }

  found.without(@shaken_edges(found, layers, ink))
}

// What's within two pixels of a blurred stroke may be its edge, unless there's a wipe near it.
fn Traces.shaken_edges(self, found: Bitmap, layers: Layers, ink: Bitmap) -> Bitmap {
  var intact = ink.without(ink), bold = copy intact
  for at, was in @strokes.items {
    (x, y) = (at % @strokes.width, at / @strokes.width)
    if layers.darkness.items[at] >= was - was / 4 { intact.add(x, y) }
    if was >= palest_bold_stroke { bold.add(x, y) }
  }

  fringe = layers.faint.without(found).without(layers.dark)
  blurred = fringe.count_by_cell().mapped(count => mask_if(count > 0)).window_max(3)
  near_strokes = intact.intersection(layers.dark).without(found).around(2)
  edges = near_strokes.intersection(found).intersection(Bitmap.of_cells(blurred, ink.height))
  lost = ink.without(layers.faint.without(found).spread())
  unexplained = lost.without(edges.spread().without(bold))
  wiped = unexplained.count_by_cell().mapped(count => mask_if(count >= 4)).window_max(1)
  traced = @known.count_by_cell().mapped(count => mask_if(count > 0)).window_max(1)
  old_traces = Bitmap.of_cells(traced, ink.height).without(ink).without(lost.spread())
  edges.without(old_traces).without(Bitmap.of_cells(wiped, ink.height))
}

// What has faded is still part of a pale stroke that it's joined to.
fn strokes_among(dark: [Pixel], faded: [Pixel]) -> List<Pixel> {
  plain = dark.filter(pixel => not faded.has(pixel))
  var pale = plain.filter(pixel => pixel.darkness - pixel.grain < palest_bold_stroke)
  while dark.first_where(pixel => {
    faded.has(pixel) and not pale.has(pixel) and pale.any(other => other.touches(pixel))
  }) is some(joined) {
    pale.push(joined)
  }

  plain + pale
}

pub fn Traces.follow(edit self, layers: Layers, found: Bitmap, clear: Grid, surely_clear: Grid) {
  gone = Bitmap.of_cells(surely_clear, found.height).without(layers.faint.spread())
  @known = Bitmap.of_cells(clear, found.height).intersection(found).union(@known).without(gone)
}

pub fn Traces.measure(edit self, layers: Layers, settled: Bitmap, ink: Bitmap) {
  even = Levels.of(layers.backdrop, layers.extent).far_from_edges().window_max(1)
  for pixels in marked_cells(layers) {
    (cell, grain) = (pixels[0].cell, pixels[0].grain)
    darker = pixels.filter(
      pixel => pixel.is_in(ink) and pixel.darkness - 4 * grain > @strokes.items[pixel.at]
    )
    @darker_for[cell] = if darker.is_empty() { 0 } else { @darker_for[cell] + 1 }
    for pixel in pixels {
      (now, is_plain) =
        (max(pixel.darkness - grain, 0), pixel.darkness - 4 * grain >= palest_stroke)
      is_measured = if pixel.is_in(ink) {
        pixel.is_in(settled) and darker.has(pixel) and @darker_for[cell] >= @settling
      } else if pixel.is_in(settled) {
        is_plain or not pixel.is_in(@known)
      } else {
        is_plain and even.items[cell] > 0 and now > @strokes.items[pixel.at]
      }

      if is_measured { @strokes.items[pixel.at] = u8(now) }
    }
  }
}
