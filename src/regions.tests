import random
import ./conversions { grid_of, mask_of }
import ./plain/grid as plain
import ./scenes { between, bitmap_of, dot }

type Side = Int where 1 <= it <= 10

// Labels each item with the first position in its region, by passing labels on until none changes.
fn plain_labels(mask: plain.Grid) -> List<Int?> {
  size = mask.items.size
  var labels = List.filled_by(size, i => i)
  for _ in 0..size {
    for i in 0..size {
      left = if i % mask.width > 0 { i - 1 } else { i }
      for other in [left, i - mask.width] {
        if other >= 0 and mask.items[i] == 255 and mask.items[other] == 255 {
          labels[i] = min(labels[i], labels[other])
          labels[other] = labels[i]
        }
      }
    }
  }

  List.filled_by(size, i => if mask.items[i] == 255 { labels[i] } else { none })
}

test "regions agree with labels that are passed from item to item" (
  width: Side,
  height: Side,
  seed: u32,
) {
  var rng = random.new(seed)
  items = List.filled_by(width * height, _ => if rng.below(5) < 3 { u8(255) } else { 0 })
  cells = plain.Grid { width, height, items }
  mask = mask_of(cells)

  var labels = List<Int?>(), painted = Mask.empty(width, height)
  labels.grow_to(items.size, none)
  for region in regions_of(mask) {
    expect region.total(grid_of(items, width)) == 255 * region.size()
    region.paint(edit painted)
    first = region.runs[0]
    for run in region.runs {
      for x in run.start..run.end { labels[run.y * width + x] = first.y * width + first.start }
    }
  }

  expect labels == plain_labels(cells)
  expect painted == mask
  expect mask.total(grid_of(items, width)) == 255 * mask.count()
}

test "each piece of a bitmap is what a flood from its first pixel reaches" (
  width: Side,
  height: Side,
  seed: u32,
) {
  var rng = random.new(seed)
  (across, down) = (4 * width, 2 * height)
  dots = List.filled_by(rng.below(across * down), _ => dot(rng.below(across), rng.below(down)))
  marks = bitmap_of(dots, across, down)
  pieces = pieces_of(marks)
  expect pieces.sum(piece => piece.size()) == marks.count()
  for piece in pieces {
    lines = piece.runs.map(run => between(run.start, run.y, run.end, run.y + 1))
    first = bitmap_of([dot(lines[0].left, lines[0].top)], across, down)
    expect bitmap_of(lines, across, down) == marks.joined_to(first)
  }
}
