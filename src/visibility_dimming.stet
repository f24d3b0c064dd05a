// Finds the dim things that have come in front of the board, even where they merge with a wall or a
// shade that's as dim.
part of visibility

// Returns their open cells. Each may be a shirt or a new shade, until it's a fixture.
fn Viewer.find_dim_things(self, open: Mask, cells: CellFacts) -> Mask {
  level = cells.layers.level
  recent = open.without(@figures.fixtures())
  darker = Mask.of_pairs(level, @remembered, is_an_eighth_darker)
    .intersection(recent)
    .without(@pale_shirts)
  var things = Mask.empty(open.width, open.height)
  if darker.is_empty() { return things }

  areas = large_areas(regions_of(open), cells)
  brightest = u8(areas.map(area => area.lit_level(cells.layers)).max() else return things)
  dim = Mask.of_pairs(
    level,
    @remembered,
    (now, was) => is_a_quarter_darker(now, max(was, brightest)),
  )
  on_board = dim.union(@dim_things).intersection(darker)

  // A thing can go on where the board has never been seen, as over the edge of a shade.
  off_board = Mask.of(@remembered, was => was == 0).intersection(recent)
  dimmed = @surfaces.dimmed(level).intersection(off_board).union(on_board)

  // Unlike a soft shadow or a change of exposure, a thing comes with an outline against board
  // that's as bright as it was. From then on, any outline will do.
  outlines = open.union(cells.near_never_board).union(cells.fixtures.grown(1)).inverted()
  against_board = Mask.of_pairs(level, @remembered, is_within_an_eighth).intersection(outlines)
  for (patches, edges) in [(dimmed, against_board), (dimmed.intersection(@dim_things), outlines)] {
    for region in regions_of(patches) {
      patch = Area.of(region, cells.layers)

      // A vast region may be all of the board in another light, so it's judged like any other.
      is_only_light = (patch.is_vast() and rim_of(patch.mask).intersection(open).is_empty())
        or (cells.ink.count_in(patch.mask) >= @letter and patch.shows_its_ink(cells))
      if patch.meets(on_board) and not is_only_light and patch.is_outlined(edges, open, level) {
        region.paint(edit things)
      }
    }
  }

  things
}

// A pale shirt can pass for more of the board where it reaches into a shade. The shade mustn't seem
// to be a dim thing when she leaves. `brighter` is the cells that are far brighter than they were
// remembered, or never were.
fn Viewer.follow_pale_shirts(edit self, seen: Mask, brighter: Mask, layers: Layers) {
  var shirts = brighter.union(@pale_shirts).intersection(seen)
  if not shirts.is_empty() {
    heads = heads_among(@surfaces.dimmed(layers.level), layers)
    shirts = shirts.intersection(under_heads(heads, @extent))
  }

  @pale_shirts = @pale_shirts.without(seen).union(shirts)
}

// The mean level of its brighter cells, which leaves out any soft shade.
fn Area.lit_level(self, layers: Layers) -> Int {
  mean = u8(@mean_level())
  Mask.of(layers.level, now => now >= mean).intersection(@mask).mean(layers.level)
}

// A good part of its border is at those edges, which are a few cells thick. It has to be their
// darker side, and not just the shadow beside someone.
fn Area.is_outlined(self, edges: Mask, open: Mask, level: Grid) -> Bool {
  mean = u8(@mean_level())
  outline = Mask.of(level, beyond => is_an_eighth_darker(mean, beyond)).intersection(edges)
  2 * @mask.grown(3).intersection(outline).count() > rim_of(@mask).intersection(open).count()
}

fn rim_of(cells: Mask) -> Mask { cells.grown(1).without(cells) }
