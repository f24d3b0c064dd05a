// Facts about the bits of a word, for the proofs about masks and bitmaps.

// How many of the word's lowest `end` bits are set.
pub spec fn rank(word: u64, end: Int) -> Int {
  claim 0 <= result <= max(end, 0)

  if end <= 0 { 0 } else { rank(word, end - 1) + Int(has_bit(word, end - 1)) }
}

pub proof fn rank_grows(word: u64, low: Int, high: Int) {
  about rank(word, low), rank(word, high)
  claim if 0 <= low < high {
    rank(word, low) + Int(has_bit(word, low)) <= rank(word, high)
  }
}

spec fn ones_below(word: u64, k: Int) -> Int {
  require 0 <= k < 64

  (word & ((u64(1) << k) -% 1)).count_ones()
}

proof fn one_more_bit(word: u64, k: Int) {
  require 0 <= k < 63
  claim ones_below(word, k + 1) == ones_below(word, k) + Int(has_bit(word, k))
}

pub proof fn rank_counts_ones(word: u64, k: Int) {
  require 0 <= k < 64
  claim rank(word, k) == ones_below(word, k)

  if k > 0 {
    rank_counts_ones(word, k - 1)
    one_more_bit(word, k - 1)
  }
}

pub proof fn last_rank_counts_all(word: u64) { claim rank(word, 64) == word.count_ones() }

pub proof fn ranks_agree(a: u64, b: u64, end: Int) {
  require every k in 0..end { has_bit(a, k) == has_bit(b, k) }
  claim every k in 0..=end { rank(a, k) == rank(b, k) }
}

pub proof fn highest_bit_is_added(word: u64, k: Int) {
  require 0 <= k < 64, every j in k..64 { not has_bit(word, j) }

  spec more = word | (u64(1) << k)
  claim every j in 0..64 { has_bit(more, j) == (has_bit(word, j) or j == k) }
  claim every j in 0..k { rank(more, j) == rank(word, j) }
  claim rank(more, k) == rank(word, 64) and rank(more, 64) == rank(word, 64) + 1

  ranks_agree(word, more, k)
  prove every j in k + 1..65 {
    rank(word, j) == rank(word, k) and rank(more, j) == rank(word, k) + 1
  }
}

pub proof fn are_apart(a: u64, b: u64) {
  claim ((a & b) == 0) == every k in 0..64 { not (has_bit(a, k) and has_bit(b, k)) }
}

// A byte's ranks go on from those of the bits below it.
pub proof fn ranks_in_byte(word: u64, byte: u8, start: Int, end: Int) {
  require 0 <= start <= end, every k in start..end { has_bit(word, k) == has_bit(byte, k - start) }
  decreases end - start
  claim every k in start..=end { rank(word, k) == rank(word, start) + rank(byte, k - start) }

  if start < end { ranks_in_byte(word, byte, start, end - 1) }
}

pub proof fn rank_stays(word: u64, start: Int, end: Int) {
  require 0 <= start <= end, every k in start..end { not has_bit(word, k) }
  claim every k in start..=end { rank(word, k) == rank(word, start) }
}

pub proof fn bitwise(a: u64, b: u64) {
  claim every k in 0..64 { has_bit(a | b, k) == (has_bit(a, k) or has_bit(b, k)) }
  claim every k in 0..64 { has_bit(a & b, k) == (has_bit(a, k) and has_bit(b, k)) }
  claim every k in 0..64 { has_bit(a & ~b, k) == (has_bit(a, k) and not has_bit(b, k)) }
}
