// Why a mask that has been spread across and then down has each cell's neighbors.
part of mask

spec fn is_spread_in(word: u64, step: Int, out: u64) -> Bool {
  step != 1 or every k in 0..64 {
    if has_bit(word, k - 1) or has_bit(word, k) or has_bit(word, k + 1) { has_bit(out, k) }
  }
}

spec fn is_carried(words: [u64], i: Int, step: Int, out: [u64]) -> Bool {
  require 0 < i < words.size, out.size == words.size

  step != 1
    or ((not has_bit(words[i], 0) or has_bit(out[i - 1], 63))
      and (not has_bit(words[i - 1], 63) or has_bit(out[i], 0)))
}

spec fn is_spread_across(words: [u64], stride: Int, step: Int, out: [u64]) -> Bool {
  out.size == words.size
    and stride > 0
    and (every i in 0..words.size { is_spread_in(words[i], step, out[i]) })
    and every i in 1..words.size { i % stride == 0 or is_carried(words, i, step, out) }
}

spec fn is_spread_down(words: [u64], gap: Int, out: [u64]) -> Bool {
  out.size == words.size and every i in 0..words.size {
    out[i] == (words[i] | (words.get(i + gap) else 0) | (words.get(i - gap) else 0))
  }
}

proof fn next_in_column(i: Int, stride: Int) {
  require i >= 0, stride > 0
  claim (i + stride) % stride == i % stride
  claim every j in i + 1..i + stride { j % stride != i % stride }
}

pub proof fn column_of(row: Int, stride: Int, column: Int) {
  require row >= 0, 0 <= column < stride
  claim (row * stride + column) % stride == column
}

proof fn spread_surrounds(start: Mask, wider: [u64], end: Mask) {
  require end.fits(start),
    is_spread_across(start.words, start.stride(), 1, wider),
    is_spread_down(wider, min(1, start.height) * start.stride(), end.words)
  claim end.surrounds(start)

  prove every cell: Spot {
    every near: Spot {
      if start.holds(cell) and near.touches(cell) and near.is_inside(end.width, end.height) {
        end.holds(near)
      }
    }
  } by {
    spread_reaches(start, wider, end, cell, near)
  }
}

proof fn spread_reaches(start: Mask, wider: [u64], end: Mask, cell: Spot, near: Spot) {
  require end.fits(start),
    is_spread_across(start.words, start.stride(), 1, wider),
    is_spread_down(wider, start.stride(), end.words)
  require start.holds(cell), near.touches(cell), near.is_inside(end.width, end.height)
  claim end.holds(near)

  (width, beside) = (start.width, Spot { x: near.x, y: cell.y })
  has_a_word(cell, width, start.height)
  has_a_word(beside, width, start.height)
}
