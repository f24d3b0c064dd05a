import random
import ./plain/grid as plain

type Width = Int where 1 <= it <= 300
type Height = Int where 1 <= it <= 10

test "levels agree with a look at every item in and around the cell" (
  width: Width,
  height: Height,
  seed: u32,
) {
  var rng = random.new(seed)
  backdrop = plain.Grid {
    width,
    height,
    items: List.filled_by(width * height, _ => u8(rng.below(256))),
  }

  var measured = Backdrop.new(width, height, 0)
  for y in 0..height {
    expect measured.step(backdrop.row(y) + List.filled(padded(width) - width, u8(rng.below(256))))
  }

  levels = measured.take_levels()
  for row in 0..height.ceil_div(4) {
    for column in 0..width.ceil_div(4) {
      var near = List<u8>()
      for y in max(4 * row - 1, 0)..min(4 * row + 5, height) {
        near.extend(backdrop.row(y)[max(4 * column - 1, 0)..min(4 * column + 5, width)])
      }

      expect levels.low.rows[row][column] == near.min()
      expect levels.high.rows[row][column] == near.max()
    }
  }
}
