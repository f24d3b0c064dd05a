// Fills in whatever is dark and narrower than a square window, and leaves larger shapes as they
// are. This is a morphological closing. It takes a row at a time, and keeps only what the window
// spans, so its work stays in the processor's cache.
import cpu/simd512
import ./grid { lanes, padded }
import ./stencil { Stencil }

pub type Closing {
  maximum: Slider,
  minimum: Slider,
  between: List<u8>,
  stencil: Frozen<Stencil>?,
  next_between: Size = 0,  // Which of the stencil's rows that will be.
}

// The most rows that the result can lag behind by.
pub fn lag(radius: Size) -> Size { 2 * (radius + 1) }

// It takes any number of pictures of that size, one after another. They have to be black outside
// any stencil.
pub fn Closing.new(
  width: Size,
  height: Size,
  radius: Size,
  take stencil: Frozen<Stencil>? = none,
) -> Closing {
  Closing {
    maximum: Slider.new(width, height, radius, 0),
    minimum: Slider.new(width, height, radius, 255),
    between: List.filled(padded(width), 0),
    stencil,
  }
}

// Takes the picture's next row, or none once there are no more. The result lags behind, and this
// returns whether it has put that one's next row in `out`. After its last, a new picture begins.
pub simd fn Closing.step(edit self, row: [u8]?, edit out: [u8]) -> Bool {
  simd512.enable()
  has_row = @maximum.step(row, edit @between, (a, b) => max(a, b))
  if row is not none and not has_row { return false }
  if has_row and @stencil is some(stencil) {
    stencil.fill_outside(@next_between, edit @between, 255)
    @next_between = (@next_between + 1) % stencil.height()
  }

  next: [u8]? = if has_row { @between[..] } else { none }
  @minimum.step(next, edit out, (a, b) => min(a, b))
}

// Gives each item the largest or the smallest within a radius of it. Windows stop at the edges.
//
// Going down, it cuts the rows into blocks as tall as the window, which is then the end of one
// block and the start of the next. So that takes three steps, whatever the radius (van Herk's
// method).
type Slider {
  width: Size,
  across: Size,  // The radius in each direction.
  down: Size,
  neutral: u8,  // What's never picked over another value.
  // The first `position` rows are this block's. Each of the others stands for all of the last block
  // from there on. A neutral row follows. It grows as the first rows come, so that a damaged header
  // can't cost much memory.
  block: List<u8> = [],
  position: Size = 0,
  so_far: List<u8>,   // This stands for all of this block's rows.
  waiting: Size = 0,  // How many rows have been taken, and have no line yet.
  line: List<u8>,     // The result of going down, between neutral margins.
  has_line: Bool = false,
  spans: List<u8>,  // Scratch space for going across.
  longer_spans: List<u8>,
}

fn Slider.new(width: Size, height: Size, radius: Size, neutral: u8) -> Slider {
  (across, down, stride) = (min(radius, width - 1), min(radius, height - 1), padded(width))
  line = List.filled(stride + 2 * padded(across) + lanes, neutral)
  Slider {
    width,
    across,
    down,
    neutral,
    so_far: List.filled(stride, neutral),
    line,
    spans: line,
    longer_spans: line,
  }
}

// A line is only crossed in the step after it was made, since reading between vectors that have
// just been stored stalls the processor. The neutral rows that end one picture also lie above the
// next.
inline fn Slider.step(edit self, row: [u8]?, edit out: [u8], pick: fn(u8, u8) -> u8) -> Bool {
  had_line = @has_line
  if had_line { @go_across(edit out, pick) }
  if row is some(items) {
    @go_down(items, pick)
    @has_line = @waiting == @down
    if not @has_line { @waiting += 1 }
  } else {
    @has_line = @waiting > 0
    if @has_line {
      @waiting -= 1
      @go_down(List.filled(out.size, @neutral), pick)
    }
  }

  had_line
}

inline fn Slider.go_down(edit self, row: [u8], pick: fn(u8, u8) -> u8) {
  (stride, margin) = (@so_far.size, padded(@across))
  at = (@position + 1) * stride
  if @block.size < at + stride { @block.grow_to(at + stride, @neutral) }
  edit line = @line[margin..margin + stride]
  add_row(row, edit @block[at - stride..at], @block[at..at + stride], edit @so_far, edit line, pick)
  if @width < stride { line[@width..].fill(@neutral) }

  @position += 1
  if @position <= 2 * @down { return }
  @position = 0
  @so_far.fill(@neutral)
  for y in reverse 2..2 * @down + 1 {
    start = y * stride
    pick_into(@block[start..start + stride], edit @block[start - stride..start], pick)
  }
}

inline fn add_row(
  row: [u8],
  edit kept: [u8],
  last_block: [u8],
  edit so_far: [u8],
  edit out: [u8],
  pick: fn(u8, u8) -> u8,
) {
  require kept.size == row.size, last_block.size == row.size
  require so_far.size == row.size, out.size == row.size

  for vector in 0..row.size / lanes {
    for k in 0..lanes {
      x = lanes * vector + k
      (item, best) = (row[x], pick(so_far[x], row[x]))
      kept[x] = item
      so_far[x] = best
      out[x] = pick(best, last_block[x])
    }
  }
}

inline fn pick_into(row: [u8], edit out: [u8], pick: fn(u8, u8) -> u8) {
  require out.size == row.size

  for vector in 0..row.size / lanes {
    at = lanes * vector
    for k in 0..lanes { out[at + k] = pick(out[at + k], row[at + k]) }
  }
}

// Each item comes to stand for a span of which it's the first. A pass joins four spans, which may
// overlap, so two passes make a window of up to 16 and three make one of 64.
inline fn Slider.go_across(edit self, edit out: [u8], pick: fn(u8, u8) -> u8) {
  window = 2 * @across + 1
  line = @line[padded(@across) - @across..]
  if window <= 4 { return join_spans(line, 1, window, edit out, pick) }

  join_spans(line, 1, 4, edit @spans[..padded(out.size + window - 4)], pick)
  var span: Size = 4
  while 4 * span < window {
    size = padded(out.size + window - 4 * span)
    join_spans(@spans, span, 4 * span, edit @longer_spans[..size], pick)
    swap(edit @spans, edit @longer_spans)
    span *= 4
  }

  join_spans(@spans, span, window, edit out, pick)
}

inline fn join_spans(
  items: [u8],
  span: Size,
  joined: Size,
  edit out: [u8],
  pick: fn(u8, u8) -> u8,
) {
  require span <= joined, out.size + joined - span <= items.size

  last = joined - span
  (b, c, d) = (items[min(span, last)..], items[min(2 * span, last)..], items[last..])
  for vector in 0..out.size / lanes {
    for k in 0..lanes {
      x = lanes * vector + k
      out[x] = pick(pick(items[x], b[x]), pick(c[x], d[x]))
    }
  }
}
