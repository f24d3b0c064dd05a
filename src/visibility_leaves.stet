// Joins the regions that have only a seam between them, so that they're judged as one.
part of visibility

// What the seams show about a frame's regions.
data Leaves {
  // Those that have only a seam between them are one region here.
  regions: List<Region>,
  links: List<Link>,
  // The cells of those that were joined by a seam that has had the board on both sides.
  spanning: Mask,
  // The cells of those whose light has changed, while that of the leaf beside them hasn't.
  out_of_step: Mask,
}

fn Viewer.leaves_in(self, open: Mask, cells: CellFacts) -> Leaves {
  regions = regions_of(open)
  bright = board_in(regions, cells, facts => facts.may_be_a_leaf(@letter))
  sides = Sides { level: cells.layers.level, open, leaves: bright, lines: cells.lines }

  links = @seams.links(regions, sides)
  var pairs = List<[Size; 2]>(), spanning = Mask.empty(open.width, open.height)
  var out_of_step = copy spanning
  for link in links {
    (a, b) = (regions[link.regions[0]], regions[link.regions[1]])
    if link.is_seam() and may_join(a, link, cells) and may_join(b, link, cells) {
      pairs.push(link.regions)
      if link.is_known() {
        a.paint(edit spanning)
        b.paint(edit spanning)
      }
    } else if link.is_out_of_step() {
      // Either of them may be the one that has changed, but a vast one only yields to a larger.
      for (one, other) in [(a, b), (b, a)] {
        is_small = 3 * one.size() < @extent.cell_count() or one.size() < other.size()
        if is_small and bright.has(other.first_cell()) { one.paint(edit out_of_step) }
      }
    }
  }

  Leaves { regions: joined(regions, pairs), links, spanning, out_of_step }
}

// A shirt that's as bright as the board can have one side of its outline lost in a seam. So if a
// region's writing has gone, it takes a known seam to join it, and no outline that moves along
// most of its side. What moves at the seam may only be the part of it that someone leaves in view.
fn may_join(region: Region, link: Link, cells: CellFacts) -> Bool {
  area = Area.of(region, cells.layers)
  if area.is_vast() { return true }
  beside_movement = cells.moving.without(cells.near_known_seams).grown(1).intersection(area.mask)
  is_outlined = regions_of(beside_movement).any(side => 3 * side.height() >= 2 * region.height())
  (link.is_known() and not is_outlined) or area.shows_its_ink(cells)
}
