import random
import ./conversions { grid_of }

type Width = Int where 1 <= it <= 80
type Height = Int where 1 <= it <= 12

fn random_grid(width: Size, height: Size, seed: u32) -> Grid {
  var rng = random.new(seed)
  grid_of(List.filled_by(width * height, _ => u8(rng.below(256))), width)
}

fn Grid.at(self, x: Int, y: Int) -> Int { @rows[y][x] }

test "windows agree with a look at every item in them" (width: Width, height: Height, seed: u32) {
  grid = random_grid(width, height, seed)
  highs = grid.around((a, b) => max(a, b))
  lows = grid.around((a, b) => min(a, b))
  for y in 0..height {
    for x in 0..width {
      var high = 0, low = 255
      for near_y in max(y - 1, 0)..min(y + 2, height) {
        for near_x in max(x - 1, 0)..min(x + 2, width) {
          high = max(high, grid.at(near_x, near_y))
          low = min(low, grid.at(near_x, near_y))
        }
      }

      expect (lows.at(x, y), highs.at(x, y)) == (low, high)
    }
  }
}
