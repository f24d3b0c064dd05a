// A rectangle of bytes, and the vector code that slides a square window over one.

pub data Grid { width: Size, height: Size, items: List<u8> } where items.size == width * height

const lanes = 32

pub fn Grid.filled(width: Size, height: Size, value: u8) -> Grid {
  Grid { width, height, items: List.filled(width * height, value) }
}

pub fn Grid.row(self, y: Int) -> edit [u8] { @items[y * @width..(y + 1) * @width] }

// Gives each item the largest value within `radius` of it. Windows stop at the grid's edges.
pub fn Grid.window_max(self, radius: Size) -> Grid { @slide(radius, 0, (a, b) => max(a, b)) }

// Gives each item the smallest value within `radius` of it.
pub fn Grid.window_min(self, radius: Size) -> Grid { @slide(radius, 255, (a, b) => min(a, b)) }

// Fills in whatever is dark and narrower than the window, and leaves larger shapes as they are.
// This is a morphological closing.
pub fn Grid.closed(self, radius: Size) -> Grid { @window_max(radius).window_min(radius) }

// With a border of `neutral` around it, the grid can be treated as one long row, in which the item
// below another is `stride` further on. So the same loop slides both across and down.
fn Grid.slide(self, radius: Size, neutral: u8, pick: fn(u8, u8) -> u8) -> Grid {
  stride = @width + 2 * radius
  var padded = List.filled(stride * (@height + 2 * radius) + lanes, neutral)
  for y in 0..@height {
    start = (y + radius) * stride + radius
    padded[start..start + @width].copy_from(@row(y))
  }

  widen(edit padded, 1, 2 * radius + 1, pick)
  widen(edit padded, stride, 2 * radius + 1, pick)

  var items = List<u8>()
  items.reserve(@items.size)
  for y in 0..@height { items.extend(padded[y * stride..y * stride + @width]) }
  Grid { width: @width, height: @height, items }
}

// Makes each item stand for `window` items, `step` apart, of which it's the first. A pass joins
// four spans, which may overlap, so two passes make a window of up to 16 and three make one of 64.
fn widen(edit items: [u8], step: Size, window: Size, pick: fn(u8, u8) -> u8) {
  var span = 1
  while span < window {
    last = min(3 * span, window - span)
    join_spans(edit items, min(span, last) * step, min(2 * span, last) * step, last * step, pick)
    span += last
  }
}

// This works in place, since it only reads ahead of what it has written. It stops short of the end
// by less than a vector, which the caller leaves spare.
simd fn join_spans(edit items: [u8], b: Size, c: Size, d: Size, pick: fn(u8, u8) -> u8) {
  require b <= c <= d

  var at: Size = 0
  while at + d + lanes <= items.size {
    var joined = [u8(0); lanes]
    for k in 0..lanes {
      joined[k] =
        pick(pick(items[at + k], items[at + b + k]), pick(items[at + c + k], items[at + d + k]))
    }

    for k in 0..lanes { items[at + k] = joined[k] }
    at += lanes
  }
}

// Returns a grid of half the width and height, rounded up, in which each item is the mean of four.
pub fn halved(items: [u8], width: Size, height: Size) -> Grid {
  require items.size == width * height

  var half = Grid.filled(width.ceil_div(2), height.ceil_div(2), 0)
  for y in 0..half.height {
    upper = 2 * y * width
    lower = min(2 * y + 1, height - 1) * width
    halve_rows(items[upper..upper + width], items[lower..lower + width], edit half.row(y))
  }

  half
}

simd fn halve_rows(upper: [u8], lower: [u8], edit out: [u8]) {
  require lower.size == upper.size, out.size == (upper.size + 1) / 2

  for x in 0..upper.size / 2 {
    out[x] = mean(upper[2 * x], upper[2 * x + 1], lower[2 * x], lower[2 * x + 1])
  }

  if upper.size % 2 == 1 {
    last = upper.size - 1
    out[last / 2] = mean(upper[last], upper[last], lower[last], lower[last])
  }
}

// Gives each item the mean of itself and its neighbors to the right and below.
pub fn Grid.blurred(self) -> Grid {
  var blurred = Grid.filled(@width, @height, 0)
  for y in 0..@height {
    blur_rows(@row(y), @row(min(y + 1, @height - 1)), edit blurred.row(y))
  }

  blurred
}

simd fn blur_rows(upper: [u8], lower: [u8], edit out: [u8]) {
  require lower.size == upper.size, out.size == upper.size

  if out.is_empty() { return }
  last = out.size - 1
  for x in 0..last {
    out[x] = mean(upper[x], upper[x + 1], lower[x], lower[x + 1])
  }

  out[last] = mean(upper[last], upper[last], lower[last], lower[last])
}

inline fn mean(a: u8, b: u8, c: u8, d: u8) -> u8 { u8((u16(a) + b + c + d + 2) >> 2) }

// Combines two grids of the same size, item by item.
pub simd fn Grid.combined(take self, other: Grid, f: fn(u8, u8) -> u8) -> Grid {
  require other.items.size == @items.size

  for i in 0..@items.size { @items[i] = f(@items[i], other.items[i]) }
  self
}

pub simd fn Grid.mapped(take self, f: fn(u8) -> u8) -> Grid {
  for i in 0..@items.size { @items[i] = f(@items[i]) }
  self
}
