import random
import ./plain/grid as plain { Grid }

type Width = Int where 1 <= it <= 200
type Height = Int where 1 <= it <= 30
type Radius = Int where 0 <= it <= 140

fn Closing.of(edit self, picture: Grid) -> List<u8> {
  var closed = List<u8>(), out = List.filled(padded(picture.width), u8(0)), y = 0
  while closed.size < picture.items.size {
    has_row = if y < picture.height {
      @step(picture.row(y) + List.filled(out.size - picture.width, u8(255 * (y % 2))), edit out)
    } else {
      @step(none, edit out)
    }

    if has_row { closed.extend(out[..picture.width]) }
    y += 1
  }

  closed
}

test "each of a run of pictures is closed as the plain version closes it" (
  width: Width,
  height: Height,
  largest: Radius,
  seed: u32,
) {
  var rng = random.new(seed)
  for radius in [largest % 8, largest] {
    var closing = Closing.new(width, height, radius)
    for rarity in [1, 100, 10] {
      items = List.filled_by(
        width * height,
        _ => u8(rng.below(if rng.below(rarity) == 0 { 256 } else { 9 })),
      )
      picture = Grid { width, height, items }
      expect closing.of(picture) == picture.closed(radius).items
    }
  }
}

test "a closing removes a narrow dip and keeps a wide one" {
  var closing = Closing.new(10, 1, 1)
  grid = Grid { width: 10, height: 1, items: [9, 9, 1, 1, 9, 2, 2, 2, 9, 9] }
  expect closing.of(grid) == [9, 9, 9, 9, 9, 2, 2, 2, 9, 9]
}
