import ./scenes { bitmap_of }

test "the time is drawn below the board, as far as it fits" {
  board = bitmap_of([scenes.dot(0, 0)], 16, 1)
  page = with_caption(board, "4:27")
  rows = List.filled_by(page.height, y => {
    List.filled_by(16, x => if page.has(x, y) { "#" } else { "." }).join("")
  })

  expect rows == [
    "#...............",
    "................",
    "................",
    "..#.#.....###.##",
    "..#.#..#....#...",
    "..###.....###...",
    "....#..#..#.....",
    "....#.....###...",
    "................",
    "................",
  ]
}
