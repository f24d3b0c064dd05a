// From the backdrop's brightness in each cell, finds the cells that have no edge near them.
// A figure has an outline, while shadows and uneven light change gradually.
import ./grid { Grid }
import ./mask { Mask }

// The darkest and the brightest of the backdrop in each cell.
pub data Levels { low: Grid, high: Grid }

// The levels of each block of 3 by 3 cells.
fn Levels.widened(self) -> Levels {
  Levels { low: @low.around((a, b) => min(a, b)), high: @high.around((a, b) => max(a, b)) }
}

// How much the backdrop changes in each cell, and its brightest there.
data Changes { range: Grid, high: Grid }

fn Levels.changes(take self) -> Changes {
  range = @low.combined(@high, (low, high) => high.saturating_sub(low))
  Changes { range, high: @high }
}

// The cells that change by more than a 24th.
fn Changes.steep(self) -> Mask {
  Mask.of_pairs(@range, @high, (range, high) => u16(range) * 24 > high)
}

// The cells that have at least that much of the change that's `around` them.
fn Changes.with_share_of(self, around: Changes, sixths: u8) -> Mask {
  Mask.of_pairs(@range, around.range, (own, all) => u16(own) * 6 >= u16(all) * sixths)
}

pub data Edges {
  // The cells with no plain edge in them or beside them. That's a change of an eighth within a
  // cell, or of a quarter across three, as at the blurred edge of something that's moving.
  far_from_plain: Mask,
  // The cells at or beside a change of a 24th in the plain backdrop.
  near_steep: Mask,
  // The cells at or beside a sudden change of even a 24th, such as the outline of a white shirt. A
  // slope that's as steep doesn't count, and it goes on changing in the cells around.
  near_faint: Mask,
  // A line beside an outline is filled in with a level between the two sides, which splits the edge
  // into two steps. These cells have a step of a change that's all within three cells.
  split: Mask,
}

// Faint and split edges are looked for in the `smooth` backdrop.
pub fn Edges.of(take plain: Levels, take smooth: Levels) -> Edges {
  (far_from_plain, near_steep) = plain_edges(plain)
  wide = smooth.widened()
  in_five = wide.widened().changes()
  (in_one, in_three) = (smooth.changes(), wide.changes())
  Edges {
    far_from_plain,
    near_steep,
    near_faint: in_one.steep().intersection(in_one.with_share_of(in_three, sixths: 4)).grown(1),
    split: in_three.steep()
      .intersection(in_one.with_share_of(in_three, sixths: 2))
      .intersection(in_three.with_share_of(in_five, sixths: 5)),
  }
}

fn plain_edges(take levels: Levels) -> (Mask, Mask) {
  in_three = levels.widened().changes()
  in_one = levels.changes()
  edges = Mask.of_pairs(in_one.range, in_one.high, (range, high) => range > high / 8)
  gentle = Mask.of_pairs(in_three.range, in_three.high, (range, high) => range <= high / 4)
  (gentle.without(edges.grown(1)), in_one.steep().grown(1))
}
