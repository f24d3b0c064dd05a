import random
import ./conversions { mask_of }
import ./extent { Extent }
import ./plain/grid as plain

type Width = Int where 1 <= it <= 200
type Height = Int where 1 <= it <= 12
type Radius = Int where 0 <= it <= 150

test "each operation agrees with a grid that has a byte for each cell" (
  width: Width,
  height: Height,
  radius: Radius,
  seed: u32,
) {
  var rng = random.new(seed)
  rarity = [2, 20, width * height][rng.below(3)]
  items = List.filled_by(width * height, _ => plain.mask_if(rng.below(rarity) == 0))
  cells = plain.Grid { width, height, items }
  (mask, gaps) = (mask_of(cells), cells.mapped(item => ~item))
  expect mask.count() == items.count(item => item == 255)
  expect mask.is_empty() == not items.has(255)
  expect mask.inverted() == mask_of(gaps)
  for reach in [radius % 4, radius] {
    expect mask.grown(reach) == mask_of(cells.window_max(reach))
    expect Extent.whole(8 * gaps.width, 8 * gaps.height).shrunk(mask_of(gaps), reach)
      == mask_of(gaps.window_min(reach))
  }

  var painted = plain.Grid.filled(width, height, 0), added = Mask.empty(width, height)
  for run in mask_of(gaps).runs() {
    painted.row(run.y)[run.start..run.end].fill(255)
    added.add(run)
  }

  expect painted == gaps and added == mask_of(gaps)
}
