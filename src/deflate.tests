type Shade = u8 where it <= 1
type ShortRow = Int where 1 <= it <= 6

fn tokens_of(bytes: [u8], row_size: RowSize, at_once: Size) -> List<Token> {
  var compressor = Compressor.new(row_size)
  for piece in bytes.chunks(at_once) { compressor.add(piece) }
  compressor.add_tokens(compressor.recent.size)
  expect compressor.checksum == adler32(1, bytes)
  compressor.tokens
}

test "tokens stand for the bytes they were made from" (shades: List<Shade>, row_size: ShortRow) {
  bytes = shades.map(shade => u8(shade)) + List.filled(300, u8(1))
  var expanded = List<u8>()
  tokens = tokens_of(bytes, row_size, row_size)
  expect tokens == tokens_of(bytes, row_size, bytes.size)
  for token in tokens {
    match token {
      :literal(byte) => expanded.push(byte)
      :run(more) | :above(more) => {
        (length, distance) = (shortest_match + Int(more), token.distance(row_size))
        expect 3 <= length <= 258
        for _ in 0..length { expanded.push(expanded[expanded.size - distance]) }
      }
    }
  }

  expect expanded == bytes
}

test "symbols match the tables in RFC 1951" {
  expect length_symbol(10) == Symbol { number: 264 }
  expect length_symbol(12) == Symbol { number: 265, extra: 1, extra_bits: 1 }
  expect length_symbol(257) == Symbol { number: 284, extra: 30, extra_bits: 5 }
  expect distance_symbol(1) == Symbol { number: 0 }
  expect distance_symbol(161) == Symbol { number: 14, extra: 32, extra_bits: 6 }
  expect distance_symbol(32_768) == Symbol { number: 29, extra: 8191, extra_bits: 13 }
}

fn is_complete(lengths: [Int]) -> Bool {
  lengths.all(length => length <= 15)
    and lengths.sum(length => if length > 0 { 1 << (15 - length) } else { 0 }) == 1 << 15
}

test "a code is complete, and has a word for each symbol that's used" (more: List<u16>) {
  counts = [0, 0] + more.map(count => Int(count))
  lengths = code_lengths(counts)
  expect is_complete(lengths)
  for symbol, count in counts {
    if count > 0 { expect lengths[symbol] > 0 }
  }
}

test "very uneven counts still give short enough words" {
  expect is_complete(code_lengths(List.filled_by(30, i => 1 << i)))
}

expect adler32(1, "Wikipedia") == 0x11e6_0398
expect adler32(1, List.filled(12_000, u8(255))) == 0x9b1b3d3
