// From the backdrop's brightness in each cell, finds the cells that have no edge near them.
// A figure has an outline, while shadows and uneven light change gradually.
import masks
import cpu/simd512
import ./extent { Extent }
import ./grid { Grid, lanes, padded }
import ./mask { Mask }

// The darkest and the brightest of the backdrop in each cell.
pub type Levels { width: Size, height: Size, low: List<u8> = [], high: List<u8> = [] }

// The lists have this many neutral rows above and below, and a vector of neutral items between
// rows.
const border = 2

pub fn Levels.new(width: Size, height: Size) -> Levels { Levels { width, height } }

inline fn Levels.stride(self) -> Size { padded(@width) + lanes }

inline fn Levels.start_of(self, y: Int) -> Size { (y + border) * @stride() + lanes }

// Has `measure` fill in the lows and the highs of a padded row.
pub inline fn Levels.set_row(edit self, y: Size, measure: fn(edit [u8], edit [u8])) {
  (start, size) = (@start_of(y), @start_of(y + border + 1))
  if @low.size < size {
    @low.grow_to(size, 255)
    @high.grow_to(size, 0)
  }

  edit low = @low[start..start + padded(@width)]
  edit high = @high[start..start + padded(@width)]
  measure(edit low, edit high)
  low[@width..].fill(255)
  high[@width..].fill(0)
}

pub fn Levels.highs(self) -> Grid {
  var items = List<u8>()
  items.reserve(padded(@width) * @height)
  for y in 0..@height { items.extend(@high[@start_of(y)..][..padded(@width)]) }
  Grid { width: @width, height: @height, items }
}

// For a vector of cells, how much the backdrop changes around each, and its brightest there.
data Changes { range: [u8; lanes], high: [u8; lanes] }

// Takes in a square of cells that has that `side`.
inline fn Levels.changes<side>(self, left: Size, y: Size) -> Changes {
  var low = [u8(255); lanes], high = [u8(0); lanes]
  for down in 0..side {
    start = @start_of(y + down - side / 2) + left - side / 2
    (lows, highs) = (@low[start..][..lanes + side], @high[start..][..lanes + side])
    for x in 0..side {
      for k in 0..lanes {
        (low[k], high[k]) = (min(low[k], lows[x + k]), max(high[k], highs[x + k]))
      }
    }
  }

  var range = [u8(0); lanes]
  for k in 0..lanes { range[k] = high[k].saturating_sub(low[k]) }
  Changes { range, high }
}

// The cells that change by more than a 24th.
inline fn Changes.steep(self) -> u64 { masks.bitmask_x64(k => u16(@range[k]) * 24 > @high[k]) }

// The cells that have at least that much of the change that's `around` them.
inline fn Changes.with_share_of(self, around: Changes, sixths: u8) -> u64 {
  masks.bitmask_x64(k => u16(@range[k]) * 6 >= u16(around.range[k]) * sixths)
}

pub data Edges {
  // The cells with no plain edge in them or beside them. That's a change of an eighth within a
  // cell, or of a quarter across three, as at the blurred edge of something that's moving.
  far_from_plain: Mask,
  // The cells at or beside a change of a 24th in the plain backdrop.
  near_steep: Mask,
  // The cells with a change of a 24th in the smooth backdrop, whether or not it's sudden.
  uneven: Mask,
  // The cells at or beside a sudden change of even a 24th, such as the outline of a white shirt. A
  // slope that's as steep doesn't count, and it goes on changing in the cells around.
  near_faint: Mask,
  // A line beside an outline is filled in with a level between the two sides, which splits the edge
  // into two steps. These cells have a step of a change that's all within three cells.
  split: Mask,
}

// The cells at or beside an edge of any kind.
pub fn Edges.near_any(self) -> Mask { @far_from_plain.inverted().union(@near_faint).union(@split) }

// A cell that's off the board is in none of them.
pub fn Edges.inside(take self, extent: Extent) -> Edges {
  Edges { far_from_plain, near_steep, uneven, near_faint, split } = take self
  Edges {
    far_from_plain: extent.inside(far_from_plain),
    near_steep: extent.inside(near_steep),
    uneven: extent.inside(uneven),
    near_faint: extent.inside(near_faint),
    split: extent.inside(split),
  }
}

// Faint and split edges are looked for in the `smooth` backdrop.
pub simd fn Edges.of(plain: Levels, smooth: Levels) -> Edges {
  simd512.enable()
  (width, height, stride) = (plain.width, plain.height, padded(plain.width) / lanes)
  var sharp = List.filled(stride * height, u64(0))
  var gentle = copy sharp, steep = copy sharp, uneven = copy sharp
  var faint = copy sharp, split = copy sharp
  for y in 0..height {
    for word in 0..stride {
      (left, at) = (lanes * word, y * stride + word)
      (own, near) = (plain.changes<1>(left, y), plain.changes<3>(left, y))
      sharp[at] = masks.bitmask_x64(k => own.range[k] > own.high[k] / 8)
      gentle[at] = masks.bitmask_x64(k => near.range[k] <= near.high[k] / 4)
      steep[at] = own.steep()

      (in_one, in_three) = (smooth.changes<1>(left, y), smooth.changes<3>(left, y))
      uneven[at] = in_one.steep()
      faint[at] = uneven[at] & in_one.with_share_of(in_three, sixths: 4)
      steps = in_three.steep() & in_one.with_share_of(in_three, sixths: 2)
      if steps != 0 {
        split[at] = steps & in_three.with_share_of(smooth.changes<5>(left, y), sixths: 5)
      }
    }
  }

  near_sharp = Mask.of_words(width, height, sharp).grown(1)
  Edges {
    far_from_plain: Mask.of_words(width, height, gentle).without(near_sharp),
    near_steep: Mask.of_words(width, height, steep).grown(1),
    uneven: Mask.of_words(width, height, uneven),
    near_faint: Mask.of_words(width, height, faint).grown(1),
    split: Mask.of_words(width, height, split),
  }
}
