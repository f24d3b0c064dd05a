import ./conversions { grid_of }
import ./heads { Heads, SeamCells }
import ./scenes { separate }

fn mask_of(rows: [Str], symbol: u8) -> Mask {
  items = rows.flat_map(row => copy row.bytes)
  Mask.of(grid_of(items, rows[0].size), item => item == symbol)
}

// A hand holds a pen, with a word further left and a magnet on the right.
const picture: [Str; 7] = [
  "............",
  "............",
  "............",
  "-.--###...#.",
  "....###.....",
  "....###.....",
  "............",
]

const no_seams = SeamCells { all: Mask.empty(12, 7), blocked: Mask.empty(12, 7) }

data Cover { attached: Mask, shirts: Mask }

// The frame is all of one brightness, so nothing has the shape of an eraser.
fn cover_after(looks: Int, rows: [Str], doubtful: Mask, seams: SeamCells = no_seams) -> Cover {
  (width, height) = (cell_size * rows[0].size, cell_size * rows.size)
  layers = separate(List.filled(width * height, u8(200)), width, height, 16)
  (hidden, marked) = (mask_of(rows, '#'), mask_of(rows, '-'))
  var figures = Figures.new(layers.extent, 16, 5)
  attached = List.filled_by(looks, _ => figures.follow(hidden, doubtful, marked))
  heads = Heads.find(hidden, doubtful, seams, layers)
  Cover { attached: attached[looks - 1], shirts: heads.shirts(figures.fixtures(), layers.extent) }
}

test "a figure takes in the marks that touch it, and may have a shirt below it" {
  cover = cover_after(5, picture, mask_of(picture, '#'))
  expect cover.attached.words[3] == mask_of(["..#####....."], '#').words[0]
  expect cover.shirts.words[2] == 0
  expect cover.shirts.words[6] == mask_of(["....###....."], '#').words[0]
}

test "a figure whose body shows, even faintly, has no unseen shirt" {
  body = mask_of(List.filled(7, "....###....."), '#')
  expect cover_after(1, picture, body).shirts.is_empty()
}

test "a seam that a head touches isn't its body" {
  rows = List.filled_by(12, y => if 2 <= y < 5 { "..###|||...." } else { ".....|||...." })
  (head, seam) = (mask_of(rows, '#'), mask_of(rows, '|'))
  cover = cover_after(1, rows, head.union(seam), SeamCells { all: seam, blocked: seam })
  expect cover.shirts.words[11] == mask_of(["..######...."], '#').words[0]
}

test "what has hidden the same cells for a long time isn't a figure" {
  cover = cover_after(each(6, 300), picture, mask_of(picture, '#'))
  expect cover.attached.is_empty()
  expect cover.shirts.is_empty()
}
