import random

type Width = Int where 1 <= it <= 80
type Height = Int where 1 <= it <= 12
type Radius = Int where 0 <= it <= 10

fn random_grid(width: Size, height: Size, seed: u32) -> Grid {
  var rng = random.new(seed)
  Grid { width, height, items: List.filled_by(width * height, _ => u8(rng.below(256))) }
}

// Past an edge, this repeats the item at that edge.
fn Grid.at(self, x: Int, y: Int) -> Int {
  @items[y.clamp(0, @height - 1) * @width + x.clamp(0, @width - 1)]
}

fn Grid.plain_mean(self, x: Int, y: Int) -> Int {
  (@at(x, y) + @at(x + 1, y) + @at(x, y + 1) + @at(x + 1, y + 1) + 2) / 4
}

test "windows agree with a look at every item in them" (
  width: Width,
  height: Height,
  radius: Radius,
  seed: u32,
) {
  grid = random_grid(width, height, seed)
  highs = grid.window_max(radius)
  lows = grid.window_min(radius)
  for y in 0..height {
    for x in 0..width {
      var high = 0, low = 255
      for near_y in max(y - radius, 0)..min(y + radius + 1, height) {
        for near_x in max(x - radius, 0)..min(x + radius + 1, width) {
          high = max(high, grid.at(near_x, near_y))
          low = min(low, grid.at(near_x, near_y))
        }
      }

      expect (lows.at(x, y), highs.at(x, y)) == (low, high)
    }
  }
}

test "halving and blurring agree with plain means" (width: Width, height: Height, seed: u32) {
  grid = random_grid(width, height, seed)
  half = halved(grid.items, width, height)
  blurred = grid.blurred()
  for y in 0..height {
    for x in 0..width {
      expect half.at(x / 2, y / 2) == grid.plain_mean(x - x % 2, y - y % 2)
      expect blurred.at(x, y) == grid.plain_mean(x, y)
    }
  }
}

test "a closing removes a narrow dip and keeps a wide one" {
  grid = Grid { width: 10, height: 1, items: [9, 9, 1, 1, 9, 2, 2, 2, 9, 9] }
  expect grid.closed(1).items == [9, 9, 9, 9, 9, 2, 2, 2, 9, 9]
}
