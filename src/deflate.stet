// Compresses the rows of a picture as a zlib stream (RFC 1950 and 1951).
//
// A page is mostly runs of white, and strokes that go on from the row above. So those are the only
// two kinds of match that are looked for.
import cursor/low_bits

pub type RowSize = Int where 1 <= it <= 32_768

const shortest_match = 4
const longest_match = 258
const longest_code = 15
const end_of_block = 256

// A match repeats the byte before or the row above, and holds how far it goes past the shortest.
type Token = literal(u8) | run(u8) | above(u8)

fn Token.distance(self, row_size: RowSize) -> Int {
  if self is :above(_) { row_size } else { 1 }
}

// It keeps only the bytes that a match could still use, and not the whole picture.
pub type Compressor {
  row_size: RowSize,
  recent: List<u8> = [],
  at: Size = 0,  // The first of those that no token stands for.
  tokens: List<Token> = [],
  checksum: u32 = 1,
}

pub fn Compressor.new(row_size: RowSize) -> Compressor { Compressor { row_size } }

pub fn Compressor.add(edit self, bytes: [u8]) {
  @checksum = adler32(@checksum, bytes)
  @recent.extend(bytes)
  @add_tokens(@recent.size - longest_match)
  if @at > @row_size {
    @recent.remove_range(0, @at - @row_size)
    @at = @row_size
  }
}

pub fn Compressor.finish(take self) -> List<u8> {
  @add_tokens(@recent.size)
  tokens = @tokens
  var literal_counts = List.filled(286, 0), distance_counts = List.filled(30, 0)
  literal_counts[end_of_block] = 1
  for token in tokens {
    match token {
      :literal(byte) => literal_counts[byte] += 1
      :run(more) | :above(more) => {
        literal_counts[length_symbol(shortest_match + Int(more)).number] += 1
        distance_counts[distance_symbol(token.distance(@row_size)).number] += 1
      }
    }
  }

  (literals, distances) = (Code.of(literal_counts), Code.of(distance_counts))
  var out = low_bits.Writer.append_to([0x78, 0x01])
  write_block_header(edit out, literals, distances)
  for token in tokens {
    match token {
      :literal(byte) => literals.write(edit out, Symbol { number: byte })
      :run(more) | :above(more) => {
        literals.write(edit out, length_symbol(shortest_match + Int(more)))
        distances.write(edit out, distance_symbol(token.distance(@row_size)))
      }
    }
  }

  literals.write(edit out, Symbol { number: end_of_block })
  var stream = out.finish()
  stream.put_be32(@checksum)
  stream
}

// Adds the tokens that start before `end`.
fn Compressor.add_tokens(edit self, end: Int) {
  while @at < end {
    (run, above) = (match_length(@recent, @at, 1), match_length(@recent, @at, @row_size))
    length = max(run, above)
    if length >= shortest_match {
      more = u8(length - shortest_match)
      @tokens.push(if run == length { :run(more) } else { :above(more) })
      @at += length
    } else {
      @tokens.push(:literal(@recent[@at]))
      @at += 1
    }
  }
}

fn match_length(bytes: [u8], at: Int, distance: Int) -> Int {
  if distance > at { return 0 }
  bytes[at..].first_items(longest_match).common_prefix(bytes[at - distance..]).size
}

// A symbol may stand for a range of values, and then `extra` says which.
data Symbol { number: Int, extra: Int = 0, extra_bits: Int = 0 }

fn length_symbol(length: Int) -> Symbol {
  if length == longest_match { Symbol { number: 285 } } else { ranged_symbol(length - 3, 257, 2) }
}

fn distance_symbol(distance: Int) -> Symbol { ranged_symbol(distance - 1, 0, 1) }

// The symbol gives the position of the value's top bit, and the `kept_bits` bits below that.
fn ranged_symbol(value: Int, first: Int, kept_bits: Int) -> Symbol {
  extra_bits = max(value.bit_width() - kept_bits - 1, 0)
  number = first + (extra_bits << kept_bits) + (value >> extra_bits)
  Symbol { number, extra: value % (1 << extra_bits), extra_bits }
}

// A canonical Huffman code. Each word's bits are reversed, which is the order they're written in.
data Code { lengths: List<Int>, words: List<Int> }

fn Code.of(counts: [Int]) -> Code {
  lengths = code_lengths(counts)
  var words = List.filled(lengths.size, 0), next = 0
  for length in 1..=longest_code {
    for symbol in 0..lengths.size {
      if lengths[symbol] != length { continue }
      words[symbol] = u16(next).reverse_bits() >> (16 - length)
      next += 1
    }

    next *= 2
  }

  Code { lengths, words }
}

fn Code.write(self, edit out: low_bits.Writer, symbol: Symbol) {
  out.put(@words[symbol.number], @lengths[symbol.number])
  out.put(symbol.extra, symbol.extra_bits)
}

// Evens out the counts until no word is too long.
fn code_lengths(counts: [Int]) -> List<Int> {
  // Decoders want a complete code, which takes two words.
  var weights = copy counts
  for symbol in 0..2 { weights[symbol] = max(weights[symbol], 1) }
  loop {
    lengths = huffman_lengths(weights)
    if lengths.all(length => length <= longest_code) { return lengths }
    for edit weight in weights { weight = weight.ceil_div(2) }
  }
}

data Subtree { weight: Int, symbols: List<Int> }

fn huffman_lengths(weights: [Int]) -> List<Int> {
  var lengths = List.filled(weights.size, 0), trees = Heap<Subtree>()
  for symbol, weight in weights {
    if weight > 0 {
      trees.push(Subtree { weight, symbols: [symbol] }, is_lighter)
    }
  }

  while trees.pop(is_lighter) is some(a) and trees.pop(is_lighter) is some(b) {
    symbols = a.symbols + b.symbols
    for symbol in symbols { lengths[symbol] += 1 }
    trees.push(Subtree { weight: a.weight + b.weight, symbols }, is_lighter)
  }

  lengths
}

fn is_lighter(a: Subtree, b: Subtree) -> Bool { a.weight < b.weight }

// The codes' lengths are written in a third code, in which 0 to 15 each take four bits.
fn write_block_header(edit out: low_bits.Writer, literals: Code, distances: Code) {
  out.put(1, 1)  // This is the last block,
  out.put(2, 2)  // and it has its own codes.
  out.put(literals.lengths.size - 257, 5)
  out.put(distances.lengths.size - 1, 5)
  out.put(19 - 4, 4)

  // The third code's first three symbols are for runs of lengths, and aren't used.
  for position in 0..19 {
    out.put(if position < 3 { 0 } else { 4 }, 3)
  }

  for length in literals.lengths + distances.lengths { out.put(u8(length).reverse_bits() >> 4, 4) }
}

// Carries on from the checksum of the bytes before, which is 1 if there are none.
fn adler32(earlier: u32, bytes: [u8]) -> u32 {
  var low: u32 = earlier & 0xffff, high: u32 = earlier >> 16
  for chunk in bytes.chunks(5552) {  // This is the most that can't overflow the sums.
    for byte in chunk {
      low += byte
      high += low
    }

    (low, high) = (low % 65_521, high % 65_521)
  }

  (high << 16) | low
}
