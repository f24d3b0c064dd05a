// A set of a frame's cells, with a bit for each. The lowest bit of a word is its leftmost cell.
import masks
import cpu/simd512
import ./grid { Grid }

// Each row starts a new word. The spare bits at the end of a row are always 0.
pub data Mask { width: Size, height: Size, words: List<u64> }
  where words.size == (width + 63) / 64 * height

// A stretch of one row.
pub data Run { y: Size, start: Size, end: Size }

pub fn Mask.empty(width: Size, height: Size) -> Mask {
  Mask { width, height, words: List.filled(width.ceil_div(64) * height, 0) }
}

// The cells whose items pass the test.
pub fn Mask.of(grid: Grid, passes: fn(u8) -> Bool) -> Mask {
  Mask.of_pairs(grid, grid, (item, _) => passes(item))
}

pub simd fn Mask.of_pairs(a: Grid, b: Grid, passes: fn(u8, u8) -> Bool) -> Mask {
  simd512.enable()
  words = List.filled_by(a.items.size / 64, word => {
    (some_a, some_b) = (a.items.chunk(word, 64), b.items.chunk(word, 64))
    masks.bitmask_x64(k => passes(some_a[k], some_b[k]))
  })

  Mask.of_words(a.width, a.height, words)
}

// The words' spare bits may be set.
pub fn Mask.of_words(width: Size, height: Size, take words: List<u64>) -> Mask {
  var mask = Mask { width, height, words }
  mask.clear_spare_bits()
  mask
}

// A word whose lowest `count` bits are set, or all of them if that's over 64.
inline fn low_bits(count: Size) -> u64 {
  if count >= 64 { u64.max_value() } else { (u64(1) << count) - 1 }
}

pub fn Mask.fits(self, other: Mask) -> Bool { @width == other.width and @height == other.height }

// The number of words in a row.
pub inline fn Mask.stride(self) -> Size { (@width + 63) / 64 }

pub fn Mask.add(edit self, run: Run) {
  for word in run.start / 64..run.end.ceil_div(64) {
    bits = low_bits(run.end - 64 * word) & ~low_bits(max(run.start - 64 * word, 0))
    @words[run.y * @stride() + word] |= bits
  }
}

pub fn Mask.is_empty(self) -> Bool { @words.all(word => word == 0) }

pub simd fn Mask.count(self) -> Int { @words.sum(word => word.count_ones()) }

// Returns its runs in reading order.
pub simd fn Mask.runs(self) -> List<Run> {
  var runs = List<Run>()
  for y in 0..@height {
    var start: Size = 0, is_inside = false
    for word, bits in @words.chunk(y, @stride()) {
      var changes = bits ^ ((bits <<% 1) | u64(is_inside))
      while changes != 0 {
        x = 64 * word + masks.first_set_bit(changes)
        if is_inside { runs.push(Run { y, start, end: x }) }
        (start, is_inside) = (x, not is_inside)
        changes = masks.clear_first_set_bit(changes)
      }
    }

    if is_inside { runs.push(Run { y, start, end: @width }) }
  }

  runs
}

pub fn Mask.union(take self, other: Mask) -> Mask { @combined(other, (a, b) => a | b) }

pub fn Mask.intersection(take self, other: Mask) -> Mask { @combined(other, (a, b) => a & b) }

pub fn Mask.without(take self, other: Mask) -> Mask { @combined(other, (a, b) => a & ~b) }

simd fn Mask.combined(take self, other: Mask, f: fn(u64, u64) -> u64) -> Mask {
  require @fits(other)

  for i in 0..@words.size { @words[i] = f(@words[i], other.words[i]) }
  self
}

pub simd fn Mask.inverted(take self) -> Mask {
  for edit word in @words { word = ~word }
  @clear_spare_bits()
  self
}

fn Mask.clear_spare_bits(edit self) {
  if @width % 64 == 0 { return }
  for y in 0..@height { @words[(y + 1) * @stride() - 1] &= low_bits(@width % 64) }
}

// Adds every cell that's within `radius` of one, across and down. Each step doubles how far that
// has got.
pub simd fn Mask.grown(take self, radius: Size) -> Mask {
  if @is_empty() { return self }
  var wider = List.filled(@words.size, u64(0)), reached: Size = 0
  while reached < radius {
    step = min(min(reached + 1, radius - reached), 63)
    spread_across(@words, @stride(), step, edit wider)
    spread_down(wider, min(step, @height) * @stride(), edit @words)
    reached += step
  }

  @clear_spare_bits()
  self
}

inline fn spread_across(words: [u64], stride: Size, step: Size, edit out: [u64]) {
  require out.size == words.size, 1 <= step <= 63, stride > 0

  for i in 0..words.size { out[i] = words[i] | (words[i] <<% step) | (words[i] >> step) }
  for first in 1..stride {
    for i in first..words.size by stride {
      out[i - 1] |= words[i] <<% (64 - step)
      out[i] |= words[i - 1] >> (64 - step)
    }
  }
}

inline fn spread_down(words: [u64], gap: Size, edit out: [u64]) {
  require out.size == words.size, gap <= words.size

  out.copy_from(words)
  add_words(words[gap..], edit out[..words.size - gap])
  add_words(words[..words.size - gap], edit out[gap..])
}

inline fn add_words(words: [u64], edit out: [u64]) {
  require out.size == words.size

  for i in 0..words.size { out[i] |= words[i] }
}

// Keeps the cells that have no gap within `radius` of them. The frame's edge isn't a gap.
pub fn Mask.shrunk(take self, radius: Size) -> Mask { @inverted().grown(radius).inverted() }

// Adds all that's below each cell.
pub fn Mask.extended_down(take self) -> Mask {
  stride = @stride()
  for i in stride..@words.size { @words[i] |= @words[i - stride] }
  self
}
