import ./conversions { grid_of }

fn mask_of(rows: [Str], symbol: u8) -> Mask {
  items = rows.flat_map(row => copy row.bytes)
  Mask.of(grid_of(items, rows[0].size), item => item == symbol)
}

// A hand holds a pen, with a word further left and a magnet on the right.
const picture: [Str; 7] = [
  "............",
  "............",
  "............",
  "-.--###...#.",
  "....###.....",
  "....###.....",
  "............",
]

const no_seams = Fittings { cells: Mask.empty(12, 7), blocked: Mask.empty(12, 7) }

fn cover_after(looks: Int) -> Cover {
  var figures = Figures.new(Extent.whole(96, 56), 16, 5)
  hidden = mask_of(picture, '#')
  covers = List.filled_by(
    looks,
    _ => figures.follow(hidden, hidden, no_seams, mask_of(picture, '-'), _ => false),
  )
  covers[looks - 1]
}

test "a figure takes in the marks that touch it, and shades what's below it" {
  cover = cover_after(5)
  expect cover.attached.words[3] == mask_of(["..#####....."], '#').words[0]
  expect cover.shade.words[2] == 0
  expect cover.shade.words[6] == mask_of(["....###....."], '#').words[0]
}

test "a figure whose body shows, even faintly, shades nothing" {
  var figures = Figures.new(Extent.whole(96, 56), 16, 5)
  body = mask_of(List.filled(7, "....###....."), '#')
  cover = figures.follow(mask_of(picture, '#'), body, no_seams, mask_of(picture, '-'), _ => false)
  expect cover.shade.is_empty()
}

test "but a seam that it touches isn't its body" {
  var figures = Figures.new(Extent.whole(96, 96), 16, 5)
  rows = List.filled_by(12, y => if 2 <= y < 5 { "..###|||...." } else { ".....|||...." })
  (head, seam) = (mask_of(rows, '#'), mask_of(rows, '|'))
  cover = figures.follow(
    head,
    head.union(seam),
    Fittings { cells: seam, blocked: seam },
    mask_of(rows, '-'),
    _ => false,
  )
  expect cover.shade.words[11] == mask_of(["..######...."], '#').words[0]
}

test "what has hidden the same cells for a long time isn't a figure" {
  cover = cover_after(each(6, 300))
  expect cover.attached.is_empty()
  expect cover.shade.is_empty()
}
