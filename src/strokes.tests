import random

type Width = Int where 1 <= it <= 75
type Height = Int where 1 <= it <= 9
type TestPen = Int where 1 <= it <= 20
type Offset = Int where 0 <= it <= 3

test "marks agree with a plain comparison of each pixel" (width: Width, height: Height, seed: u32) {
  var rng = random.new(seed)
  pixels = List.filled_by(width * height, _ => u8(120 + rng.below(136)))
  layers = separate(pixels, width, height, 3)
  for y in 0..height {
    for x in 0..width {
      behind = Int(layers.backdrop.row(y / 2)[x / 2])
      expect layers.dark.has(x, y) == (pixels[y * width + x] < behind * 27 / 32)
      expect layers.faint.has(x, y) == (pixels[y * width + x] < behind * 29 / 32)
    }
  }
}

// Returns a frame of 80 by 2 pixels, with one dark upright bar.
fn bar(left: Int, width: Int) -> List<u8> {
  List.filled_by(160, i => if left <= i % 80 < left + width { 60 } else { 200 })
}

test "a line as wide as the pen is a stroke, and leaves the backdrop" (
  pen: TestPen,
  offset: Offset,
) {
  layers = separate(bar(20 + offset, pen), 80, 2, pen)
  expect layers.dark.count() == 2 * pen
  expect layers.backdrop.items.all(level => level == 200)
  expect layers.smooth_backdrop.items.all(level => level == 200)
}

test "a wide shape stays in the backdrop, and isn't a stroke" {
  layers = separate(bar(20, 30), 80, 2, 8)
  expect layers.faint.is_empty()
  expect layers.backdrop.items.count(level => level == 60) == 15
}

test "a board that's lit unevenly has no marks" {
  expect separate(List.filled_by(160, i => u8(120 + i % 80)), 80, 2, 8).faint.is_empty()
}
