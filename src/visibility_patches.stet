// Finds the regions that may be either a shirt, or a shadow or a patch of sun. One frame can't tell
// which, so they're left to the order of events.
part of visibility

// Returns the regions that weren't found to be the board, and have writing and an outline. There's
// no telling when an outline came if it's made of `restless` marks.
fn Viewer.doubted_patches(
  self,
  regions: [Region],
  board: Mask,
  take restless: Mask,
  cells: CellFacts,
) -> List<Mask> {
  beside_restless = restless.grown(1)
  large_areas(regions.filter(region => not board.has(region.first_cell())), cells)
    .filter(area => {
      cells.ink.count_in(area.mask) >= @letter
        and area.has_own_outline(cells)
        and not area.meets(beside_restless)
    })
    .map(area => area.mask)
}
