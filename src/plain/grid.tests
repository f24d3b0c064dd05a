// A rectangle of bytes, and the vector code that slides a square window over one.

pub data Grid { width: Size, height: Size, items: List<u8> } where items.size == width * height

const lanes = 32

pub fn Grid.filled(width: Size, height: Size, value: u8) -> Grid {
  Grid { width, height, items: List.filled(width * height, value) }
}

pub fn Grid.row(self, y: Int) -> edit [u8] { @items[y * @width..(y + 1) * @width] }

// Gives each item the largest value within `radius` of it. Windows stop at the grid's edges.
pub fn Grid.window_max(self, radius: Size) -> Grid { @slide(radius, 0, (a, b) => max(a, b)) }

// Gives each item the smallest value within `radius` of it.
pub fn Grid.window_min(self, radius: Size) -> Grid { @slide(radius, 255, (a, b) => min(a, b)) }

// Fills in whatever is dark and narrower than the window, and leaves larger shapes as they are.
// This is a morphological closing.
pub fn Grid.closed(self, radius: Size) -> Grid { @window_max(radius).window_min(radius) }

// The same, but only what's in the mask is in any window.
pub fn Grid.closed_in(self, mask: Grid, radius: Size) -> Grid {
  @intersection(mask).window_max(radius).union(mask.inverted()).window_min(radius)
}

// With a border of `neutral` around it, the grid can be treated as one long row, in which the item
// below another is `stride` further on. So the same loop slides both across and down.
fn Grid.slide(self, radius: Size, neutral: u8, pick: fn(u8, u8) -> u8) -> Grid {
  stride = @width + 2 * radius
  var padded = List.filled(stride * (@height + 2 * radius) + lanes, neutral)
  for y in 0..@height {
    start = (y + radius) * stride + radius
    padded[start..start + @width].copy_from(@row(y))
  }

  widen(edit padded, 1, 2 * radius + 1, pick)
  widen(edit padded, stride, 2 * radius + 1, pick)

  var items = List<u8>()
  items.reserve(@items.size)
  for y in 0..@height { items.extend(padded[y * stride..y * stride + @width]) }
  Grid { width: @width, height: @height, items }
}

// Makes each item stand for `window` items, `step` apart, of which it's the first. A pass joins
// four spans, which may overlap, so two passes make a window of up to 16 and three make one of 64.
fn widen(edit items: [u8], step: Size, window: Size, pick: fn(u8, u8) -> u8) {
  var span = 1
  while span < window {
    last = min(3 * span, window - span)
    join_spans(edit items, min(span, last) * step, min(2 * span, last) * step, last * step, pick)
    span += last
  }
}

// This works in place, since it only reads ahead of what it has written. It stops short of the end
// by less than a vector, which the caller leaves spare.
fn join_spans(edit items: [u8], b: Size, c: Size, d: Size, pick: fn(u8, u8) -> u8) {
  require b <= c <= d

  var at: Size = 0
  while at + d + lanes <= items.size {
    var joined = [u8(0); lanes]
    for k in 0..lanes {
      joined[k] =
        pick(pick(items[at + k], items[at + b + k]), pick(items[at + c + k], items[at + d + k]))
    }

    for k in 0..lanes { items[at + k] = joined[k] }
    at += lanes
  }
}

// Gives each item of a grid with that `shape` the mean of four, which start `step` times as far in.
// Only those in `mask` count, and it's 0 if none of them is.
pub fn Grid.means(self, mask: Grid, shape: Grid, step: Size) -> Grid {
  var means = Grid.filled(shape.width, shape.height, 0)
  for at in 0..means.items.size {
    (left, top) = (step * (at % shape.width), step * (at / shape.width))
    var sum = 0, count = 0
    for y in top..min(top + 2, @height) {
      for from in y * @width + left..y * @width + min(left + 2, @width) {
        if mask.items[from] > 0 { (sum, count) = (sum + @items[from], count + 1) }
      }
    }

    if count > 0 { means.items[at] = u8((sum + count / 2) / count) }
  }

  means
}

// Combines two grids of the same size, item by item.
pub fn Grid.combined(take self, other: Grid, f: fn(u8, u8) -> u8) -> Grid {
  require other.items.size == @items.size

  for i in 0..@items.size { @items[i] = f(@items[i], other.items[i]) }
  self
}

pub fn Grid.mapped(take self, f: fn(u8) -> u8) -> Grid {
  for i in 0..@items.size { @items[i] = f(@items[i]) }
  self
}

// In a mask, 255 is yes and 0 is no. So `window_max` grows a mask, and `window_min` shrinks it.
pub inline fn mask_if(condition: Bool) -> u8 {
  if condition { 255 } else { 0 }
}

pub fn Grid.count(self) -> Int { @items.count(item => item > 0) }

pub fn Grid.inverted(take self) -> Grid { @mapped(item => ~item) }

pub fn Grid.union(take self, mask: Grid) -> Grid { @combined(mask, (a, b) => a | b) }

pub fn Grid.intersection(take self, mask: Grid) -> Grid { @combined(mask, (a, b) => a & b) }

pub fn Grid.without(take self, mask: Grid) -> Grid { @combined(mask, (a, b) => a & ~b) }
