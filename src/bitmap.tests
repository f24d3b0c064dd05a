import random
import ./plain/bitmap as plain_bitmap
import ./conversions { packed, unpacked }

type Width = Int where 1 <= it <= 40
type Height = Int where 1 <= it <= 20
type Rarity = Int where 1 <= it <= 20

fn random_bitmap(width: Size, height: Size, rarity: Size, seed: Int) -> Bitmap {
  var rng = random.new(seed), bitmap = plain_bitmap.Bitmap.empty(width, height)
  for y in 0..height {
    for x in 0..width {
      if rng.below(rarity) == 0 { bitmap.add(x, y) }
    }
  }

  packed(bitmap)
}

fn Bitmap.plain_count(self, left: Int, top: Int, side: Int) -> Int {
  var count = 0
  for y in max(top, 0)..min(top + side, @height) {
    for x in max(left, 0)..min(left + side, @columns * 8) { count += Int(@has(x, y)) }
  }

  count
}

fn Bitmap.count_of_cell(self, column: Int, row: Int) -> Int {
  List.filled_by(64, i => Int((@cells_with(i + 1).words[row] >> column) & 1)).sum()
}

test "each operation agrees with a look at single pixels" (
  width: Width,
  height: Height,
  rarity: Rarity,
  seed: u32,
) {
  a = random_bitmap(width, height, rarity, seed)
  b = random_bitmap(width, height, 2, Int(seed) + 1)
  (either, both, only_a) = (a.union(b), a.intersection(b), a.without(b))
  spread = a.spread()
  expect a.count() == a.plain_count(0, 0, 40)
  for y in 0..height {
    for x in 0..width {
      expect either.has(x, y) == (a.has(x, y) or b.has(x, y))
      expect both.has(x, y) == (a.has(x, y) and b.has(x, y))
      expect only_a.has(x, y) == (a.has(x, y) and not b.has(x, y))
      expect spread.has(x, y) == (a.plain_count(x - 1, y - 1, 3) > 0)
      if x % 8 == 0 and y % 8 == 0 {
        expect a.count_of_cell(x / 8, y / 8) == a.plain_count(x, y, 8)
      }
    }
  }
}

type Reach = Int where 0 <= it <= 45

test "the pixels around one are a square, which stops at the edges" (
  width: Width,
  height: Height,
  reach: Reach,
  seed: u32,
) {
  sparse = random_bitmap(width, height, width * height, seed)
  around = sparse.around(reach)
  for y in 0..height {
    for x in 0..width {
      expect around.has(x, y) == (sparse.plain_count(x - reach, y - reach, 2 * reach + 1) > 0)
    }
  }
}

test "the pixels that are joined to seeds are those that repeated spreading reaches" (
  width: Width,
  height: Height,
  rarity: Rarity,
  seed: u32,
) {
  marks = random_bitmap(width, height, 1 + rarity % 4, seed)
  seeds = random_bitmap(width, height, 5 * rarity, Int(seed) + 1)
  var reached = seeds.intersection(marks)
  for _ in 0..marks.count() { reached = reached.spread().intersection(marks) }
  expect marks.joined_to(seeds) == reached
  expect marks.all((x, y) => reached.has(x, y)) == (reached == marks)
}

test "a cell stands for its pixels" {
  bitmap = Bitmap.of_cells(Mask { width: 2, height: 2, words: [0b10, 0b01] }, 11)
  expect unpacked(bitmap).count_by_cell().items == [0, 64, 24, 0]
}

// Specks, blots that fill whole cells, or all but those.
fn any_marks(width: Size, height: Size, edit rng: random.Rng) -> plain_bitmap.Bitmap {
  var marks = plain_bitmap.Bitmap.empty(width, height)
  for _ in 0..rng.below([6, 60, 3000][rng.below(3)]) {
    marks.add(rng.below(width), rng.below(height))
  }

  marks = marks.around([0, 0, 1, 9][rng.below(4)])
  if rng.below(4) == 0 {
    for edit byte in marks.bytes { byte = ~byte }
  }

  marks
}

test "each operation agrees with the plain version, across groups of cells" (seed: u32) {
  var rng = random.new(seed)
  (width, height) = (8 * [1, 63, 64, 65, 128, 140][rng.below(6)], 8 + 8 * rng.below(4))
  (plain_a, plain_b) = (any_marks(width, height, edit rng), any_marks(width, height, edit rng))
  (a, b, reach) = (packed(plain_a), packed(plain_b), rng.below([20, 1200][rng.below(2)]))
  expect unpacked(a) == plain_a
  expect (a.count(), a.is_empty()) == (plain_a.count(), plain_a.is_empty())
  expect a.union(b) == packed(plain_a.union(plain_b))
  expect a.intersection(b) == packed(plain_a.intersection(plain_b))
  expect a.without(b) == packed(plain_a.without(plain_b))
  expect a.spread() == packed(plain_a.spread())
  expect a.spread().without(a) == packed(plain_a.spread().without(plain_a))
  expect a.apart_from(b) == packed(plain_a.without(plain_b.spread()))
  expect a.around(reach) == packed(plain_a.around(reach))
  expect a.joined_to(b) == packed(plain_a.joined_to(plain_b))
}

// These have no claims, and each finds the tiles in its own way.
test "rows, cells and counts are right for a bitmap that has several lists of tiles" (seed: u32) {
  set_time_limit(120s)
  var rng = random.new(seed)
  (columns, rows) = ([63, 64, 65, 130][rng.below(4)], 16)
  specks = random_bitmap(8 * columns, 8 * rows, 20, seed)
  blots = random_bitmap(8 * columns, 8 * rows, 9000, Int(seed) + 1).around(9)
  (marks, least) = (specks.union(blots), 1 + rng.below(6))
  expect marks.tiles.size > 1

  var busy = Mask.empty(columns, rows), in_busy = 0
  for y in 0..rows {
    for x in 0..columns {
      count = marks.plain_count(8 * x, 8 * y, 8)
      if count < least { continue }
      busy.add(mask.Run { y, start: x, end: x + 1 })
      in_busy += count
    }
  }

  expect marks.cells_with(least) == busy and marks.count_in(busy) == in_busy
  expect packed(unpacked(marks)) == marks
  expect unpacked(marks.heightened(9)).bytes
    == unpacked(marks).bytes + List.filled(9 * columns, u8(0))
  expect marks.all((x, y) => marks.has(x, y))
  expect not marks.all((_, y) => y < 8 * rows - 1)
}
