import random
import ./conversions { items_of, mask_of, packed }
import ./outline { Outline }
import ./outlines { any_outline }
import ./plain/extent as plain_extent
import ./plain/levels as plain_levels { Levels }
import ./plain/strokes as plain
import ./scenes { separate }

type Width = Int where 1 <= it <= 75
type Height = Int where 1 <= it <= 9
type TestPen = Int where 1 <= it <= 20
type Offset = Int where 0 <= it <= 3

test "marks agree with a plain comparison of each pixel" (width: Width, height: Height, seed: u32) {
  var rng = random.new(seed)
  pixels = List.filled_by(width * height, _ => u8(120 + rng.below(136)))
  layers = separate(pixels, width, height, 3)
  backdrop = plain.separate(pixels, plain_extent.Extent.whole(width, height), 3).backdrop
  for y in 0..height {
    for x in 0..width {
      behind = Int(backdrop.row(y / 2)[x / 2])
      expect layers.dark.has(x, y) == (pixels[y * width + x] < behind * 27 / 32)
      expect layers.faint.has(x, y) == (pixels[y * width + x] < behind * 29 / 32)
    }
  }
}

test "layers agree with the plain version's, however the frames are cut into rows" (seed: u32) {
  var rng = random.new(seed)
  (across, down) =
    (1 + rng.below([9, 140, 600][rng.below(3)]), 1 + rng.below([9, 70][rng.below(2)]))
  pen = 1 + rng.below([10, 40, 2000][rng.below(3)])
  outline = if each(false, true) {
    any_outline(across, down, edit rng)
  } else {
    Outline.of_frame(u16(across), u16(down))
  }

  extent = Extent.of(outline)
  (width, height) = (extent.width, extent.height)
  plain_board = plain_extent.Extent.of(outline, width, height)
  var separator = Separator.new(extent, pen)
  for contrast in [16, 128] {
    patches = List.filled_by(64, _ => rng.below(contrast))
    pixels = List.filled_by(width * height, i => {
      if not outline.has(i % width, i / width) { return u8(255) }
      u8(255 - patches[i % width / 29 + i / width / 27 * 21] - rng.below(contrast) / 2)
    })

    cut = width * rng.below(height)
    expect separator.add_rows(pixels[..cut]) is none
    layers = separator.add_rows(pixels[cut..]) else panic("the frame didn't end")
    whole = plain.separate(pixels, plain_board, pen)
    (levels, smooth) =
      (Levels.of(whole.backdrop, plain_board), Levels.of(whole.smooth_backdrop, plain_board))
    expect (layers.dark, layers.faint) == (packed(whole.dark), packed(whole.faint))
    expect items_of(layers.level) == smooth.level().items
    expect layers.edges == Edges {
      far_from_plain: mask_of(levels.far_from_edges()),
      near_steep: mask_of(levels.steep().window_max(1).intersection(plain_board.cells)),
      uneven: mask_of(smooth.steep().intersection(plain_board.cells)),
      near_faint: mask_of(smooth.near_faint_edges()),
      split: mask_of(smooth.split_edges()),
    }
  }
}

// Returns a frame of 80 by 2 pixels, with one dark upright bar.
fn bar(left: Int, width: Int) -> List<u8> {
  List.filled_by(160, i => if left <= i % 80 < left + width { 60 } else { 200 })
}

test "a line as wide as the pen is a stroke, and leaves the backdrop" (
  pen: TestPen,
  offset: Offset,
) {
  layers = separate(bar(20 + offset, pen), 80, 2, pen)
  expect layers.dark.count() == 2 * pen
  blank = separate(bar(0, 0), 80, 2, pen)
  expect (layers.level, layers.edges) == (blank.level, blank.edges)
  expect items_of(layers.level).all(level => level == 200)
}

test "a wide shape stays in the backdrop, and isn't a stroke" {
  layers = separate(bar(20, 30), 80, 2, 8)
  expect layers.faint.is_empty()
  expect items_of(layers.level) == [200, 200, 200, 60, 60, 130, 200, 200, 200, 200]
}

test "a board that's lit unevenly has no marks" {
  expect separate(List.filled_by(160, i => u8(120 + i % 80)), 80, 2, 8).faint.is_empty()
}

test "an outline makes no mark and no edge, and hides no dot beside it" (seed: u32) {
  var rng = random.new(seed)
  extent = Extent.of(any_outline(100, 70, edit rng))
  (width, height) = (extent.width, extent.height)
  is_dot = List.filled_by(width * height, i => {
    (x, y) = (i % width, i / width)

    // Each has some bare board near it, to be darker than.
    extent.has(x, y)
      and (x + 3 * y) % 11 == 0
      and [-4, 1].any(across => [-4, 1].any(down => extent.has_all(x + across, y + down, 4, 4)))
  })

  var separator = Separator.new(extent, 8)
  layers = separator.add_rows(List.filled_by(width * height, i => {
    if is_dot[i] { 60 } else if extent.has(i % width, i / width) { 120 } else { 255 }
  })) else panic("the frame didn't end")

  for i in 0..is_dot.size { expect layers.faint.has(i % width, i / width) == is_dot[i] }
  expect extent.inside(layers.edges.far_from_plain.inverted()).is_empty()
}
