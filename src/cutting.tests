import random
import ./outlines { any_outline, outline_of }

fn picture_of(outline: Outline, width: Size, pixels: [u8], first_rows: Size) -> List<u8> {
  var cutter = Cutter.new(outline, width, pixels.size / width)
  for frame in [List.filled(pixels.size, u8(0)), copy pixels] {
    expect not cutter.add_rows(frame[..width * first_rows])
    expect cutter.add_rows(frame[width * first_rows..])
  }

  cutter.picture
}

test "a rectangle is cut out and turned upright, whichever way round it's filmed" {
  (corners, picture, width) = each(
    ("1,1,4,1,4,3,1,3", "abcdef", 3),
    ("4,1,1,1,1,3,4,3", "cbafed", 3),
    ("1,3,4,3,4,1,1,1", "defabc", 3),
    ("4,3,1,3,1,1,4,1", "fedcba", 3),
    ("1,1,1,3,4,3,4,1", "adbecf", 2),
    ("1,3,1,1,4,1,4,3", "daebfc", 2),
    ("4,1,4,3,1,3,1,1", "cfbead", 2),
    ("4,3,4,1,1,1,1,3", "fcebda", 2),
  )

  outline = outline_of(corners)
  expect picture_of(outline, 5, "......abc..def......", 2) == picture.bytes
  expect upright(outline) == Outline.of_frame(u16(width), u16(6 / width))
}

test "any board keeps each of its pixels in its place, and all else is white" (seed: u32) {
  var rng = random.new(seed)
  (width, height) = (4 + rng.below(12), 4 + rng.below(12))
  outline = any_outline(width, height, edit rng)
  picture =
    picture_of(outline, width, List.filled_by(width * height, i => u8(i)), rng.below(height))
  (turned, (across, down)) = (upright(outline), upright(outline).reach())
  expect picture.size == Int(across) * down
  for i, pixel in picture {
    expect (pixel != white) == turned.has(i % across, i / across)
    if pixel == white { continue }
    for side in 0..4 {
      expect turned.depth(side, i % across, i / across)
        == outline.depth(side, pixel % width, pixel / width)
    }
  }
}
