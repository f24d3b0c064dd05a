import random
import ./outlines { any_outline, outline_of }

test "four numbers are short for an upright rectangle" {
  expect outline_of("1,2,30,40").corners == outline_of("1,2,30,2,30,40,1,40").corners
}

table Wrong   | text: Str                 | flaw: Flaw {
  nothing     | ""                        | :not_numbers
  three       | "0,0,9"                   | :not_numbers
  six         | "0,0,9,0,9,9"             | :not_numbers
  spare_comma | "0,0,9,9,"                | :not_numbers
  fraction    | "0,0,9.5,9"               | :not_numbers
  spaces      | "0, 0, 9, 9"              | :not_numbers
  sign        | "0,-,9,9"                 | :not_numbers
  no_width    | "9,0,9,9"                 | :inside_out
  upside_down | "0,9,9,0"                 | :inside_out
  triangle    | "0,0,4,0,9,0,0,9"         | :in_line
  repeated    | "0,0,9,0,9,0,0,9"         | :in_line
  bow_tie     | "0,0,9,0,0,9,9,9"         | :crossed
  dart        | "0,0,9,0,3,3,0,9"         | :dented
  mirror_dart | "0,0,0,9,3,3,9,0"         | :dented
  wide        | "0,0,65535,1,65535,9,0,9" | :too_large
  tall        | "0,0,9,0,9,65535,1,65535" | :too_large
}

test "each flaw is named" {
  wrong = each(Wrong.all)
  _ = Choice.read(wrong.text) catch flaw {
    expect flaw == wrong.flaw
    return
  }

  panic("it was accepted")
}

test "a corner may be on the frame's edge, and no further out" {
  expect Choice.read("0,0,65535,65535").in_frame(65535, 65535) is not none
  text = each("0,0,21,10", "0,0,20,11", "-1,0,20,10", "0,0,65536,10", "0,0,99999999999999999999,10")
  expect Choice.read(text).in_frame(20, 10) is none
}

test "a page has the longer of each two sides, rounded up" {
  (text, size) = each(
    ("20,12,128,26,126,82,22,92", (109, 81)),
    ("34,4,34,100,98,100,98,4", (96, 64)),
    ("4,0,8,3,5,7,1,4", (5, 5)),
  )

  expect (outline_of(text).page_width(), outline_of(text).page_height()) == size
}

test "a pixel whose center is on the outline is on the board, whichever way round that goes" {
  diamond = outline_of(each("2,0,4,2,2,4,0,2", "2,0,0,2,2,4,4,2"))
  expect List.filled_by(5, y => diamond.span(y, 9)) == [(1, 3), (0, 4), (0, 4), (1, 3), (0, 0)]
}

test "a row's span has just its pixels that are on the board" (seed: u32) {
  var rng = random.new(seed)
  outline = any_outline(20, 12, edit rng)
  for y in 0..12 {
    (start, end) = outline.span(y, 20)
    for x in 0..20 { expect outline.has(x, y) == (start <= x < end) }
  }
}
