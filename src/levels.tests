import ./backdrop { Backdrop }

// Returns the edges in one row of 8 cells.
fn edges_of(level_at: fn(Int) -> Int) -> Edges {
  var backdrop = Backdrop.new(32, 1, 0)
  expect backdrop.step(List.filled_by(64, x => u8(level_at(x))))
  levels = backdrop.take_levels()
  Edges.of(levels, levels)
}

fn drawn(mask: Mask) -> Text {
  List.filled_by(8, x => if ((mask.words[0] >> x) & 1) == 1 { "#" } else { "." }).join("")
}

test "a dark coat has a plain edge" {
  expect drawn(edges_of(x => if x < 14 { 200 } else { 70 }).far_from_plain) == "##...###"
}

test "a white shirt has only a faint edge, even if that's between two cells" {
  edges = edges_of(x => if x < 16 { 200 } else { 212 })
  expect drawn(edges.far_from_plain) == "########"
  expect drawn(edges.near_faint) == "..####.."
}

test "a soft shadow has no edge" {
  edges = edges_of(x => 200 - 2 * x)
  expect drawn(edges.far_from_plain) == "########"
  expect drawn(edges.near_faint) == "........"
  expect drawn(edges.split) == "........"
}

test "two steps close together are a split edge" {
  edges = edges_of(x => if x < 14 { 200 } else if x < 18 { 192 } else { 184 })
  expect drawn(edges.near_faint) == "........"
  expect drawn(edges.split) == "...##..."
}
