import random
import ./backdrop { Backdrop }
import ./plain/grid as plain

type Width = Int where 1 <= it <= 300
type Height = Int where 1 <= it <= 10

test "levels agree with a look at every item in and around the cell" (
  width: Width,
  height: Height,
  seed: u32,
) {
  var rng = random.new(seed)
  backdrop = plain.Grid {
    width,
    height,
    items: List.filled_by(width * height, _ => u8(rng.below(256))),
  }

  var measured = Backdrop.new(width, height, 0)
  for y in 0..height {
    _ = measured.step(backdrop.row(y) + List.filled(padded(width) - width, u8(rng.below(256))))
  }

  while not measured.is_finished() { _ = measured.step(none) }
  levels = measured.levels
  for row in 0..height.ceil_div(4) {
    for column in 0..width.ceil_div(4) {
      var near = List<u8>()
      for y in max(4 * row - 1, 0)..min(4 * row + 5, height) {
        near.extend(backdrop.row(y)[max(4 * column - 1, 0)..min(4 * column + 5, width)])
      }

      expect levels.low[levels.start_of(row) + column] == near.min()
      expect levels.high[levels.start_of(row) + column] == near.max()
    }
  }
}

// Returns the edges in one row of 8 cells.
fn edges_of(level_at: fn(Int) -> Int) -> Edges {
  var backdrop = Backdrop.new(32, 1, 0)
  _ = backdrop.step(List.filled_by(64, x => u8(level_at(x))))
  while not backdrop.is_finished() { _ = backdrop.step(none) }
  levels = backdrop.levels
  Edges.of(levels, levels)
}

fn drawn(mask: Mask) -> Text {
  List.filled_by(8, x => if ((mask.words[0] >> x) & 1) == 1 { "#" } else { "." }).join("")
}

test "a dark coat has a plain edge" {
  expect drawn(edges_of(x => if x < 14 { 200 } else { 70 }).far_from_plain) == "##...###"
}

test "a white shirt has only a faint edge, even if that's between two cells" {
  edges = edges_of(x => if x < 16 { 200 } else { 212 })
  expect drawn(edges.far_from_plain) == "########"
  expect drawn(edges.near_faint) == "..####.."
}

test "a soft shadow has no edge" {
  edges = edges_of(x => 200 - 2 * x)
  expect drawn(edges.far_from_plain) == "########"
  expect drawn(edges.near_faint) == "........"
  expect drawn(edges.split) == "........"
}

test "two steps close together are a split edge" {
  edges = edges_of(x => if x < 14 { 200 } else if x < 18 { 192 } else { 184 })
  expect drawn(edges.near_faint) == "........"
  expect drawn(edges.split) == "...##..."
}
