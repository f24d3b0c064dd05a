test "the time is drawn below the board, as far as it fits" {
  var board = Bitmap.empty(16, 1)
  board.add(0, 0)
  page = with_caption(board, "4:27")
  rows = List.filled_by(page.height, y => {
    List.filled_by(16, x => if page.has(x, y) { "#" } else { "." }).join("")
  })

  expect rows == [
    "#...............",
    "................",
    "................",
    "..#.#.....###.##",
    "..#.#..#....#...",
    "..###.....###...",
    "....#..#..#.....",
    "....#.....###...",
    "................",
    "................",
  ]
}
