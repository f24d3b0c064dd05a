import ./scenes { bitmap_of, dot }

test "each pixel has its place in a row" (black: u8, gray: u8) {
  one_bit = packed_row([black], [0], 1)
  two_bits = packed_row([black], [gray], 2)
  for x in 0..8 {
    (is_black, is_gray) = (((black >> x) & 1) == 1, ((gray >> x) & 1) == 1)
    expect ((one_bit[0] >> (7 - x)) & 1) == Int(is_black)
    color = (two_bits[x / 4] >> (6 - 2 * (x % 4))) & 3
    expect color == if is_black { 1 } else if is_gray { 2 } else { 0 }
  }
}

test "a file has its size, its depth and the usual ending" {
  black = Bitmap.empty(300, 2)
  expect encode(300, black, black)[16..26] == [0, 0, 1, 44, 0, 0, 0, 2, 1, 3]
  gray = bitmap_of([dot(5, 1)], 300, 2)
  file = encode(300, black, gray)
  expect file[24] == 2
  expect file.ends_with([0, 0, 0, 0, 'I', 'E', 'N', 'D', 0xae, 0x42, 0x60, 0x82])
}
