// Keeps writing covered if it has been out of sight for as long as a thing near it has been there.
import ./bitmap { Bitmap }
import ./extent { Extent }
import ./figures { under_heads }
import ./grid { Grid, mask_if }
import ./regions { regions_of }

pub type Hiding {
  extent: Extent,
  gone: Bitmap? = none,
  // For each cell, how many looks in a row it has had writing missing, been hidden, or had an edge.
  missing_for: List<Int>,
  hidden_for: List<Int>,
  outlined_for: List<Int>,
  // The same, for marks that haven't been seen to be on the board.
  unconfirmed_for: List<Int>,
  // The rest are masks.
  written_over: Grid,
  slivers: Grid,
  covering_heads: Grid,
  pub readonly screens: Grid,
  pub readonly printed_shirts: Grid,
  print_reach: Grid,
}

pub fn Hiding.new(extent: Extent) -> Hiding {
  (columns, rows) = (extent.cells.width, extent.cells.height)
  (zeros, empty) = (List.filled(columns * rows, 0), Grid.filled(columns, rows, 0))
  Hiding {
    extent,
    missing_for: zeros,
    hidden_for: zeros,
    outlined_for: zeros,
    unconfirmed_for: zeros,
    written_over: empty,
    slivers: empty,
    covering_heads: empty,
    screens: empty,
    printed_shirts: empty,
    print_reach: empty,
  }
}

pub data Things {
  hidden: Grid,
  doubtful: Grid,
  fixtures: Grid,
  outlines: Grid,
  blank: Grid,
  known: Grid,
  familiar: Grid,
  with_bodies: Grid,
  erasers: Grid,
  bodiless: Grid,
  stripes: Grid,
}

fn cells_of(marks: Bitmap) -> Grid { marks.count_by_cell().mapped(count => mask_if(count > 0)) }

fn Hiding.missing(self) -> Grid {
  Grid { ..@covering_heads, items: @missing_for.map(looks => mask_if(looks > 0)) }
}

// A count starts in `cells`, and also goes on where it can't be told whether it should.
fn count_look(edit counts: [Int], cells: Grid, unknown: Grid) {
  for i, edit looks in counts {
    looks = if cells.items[i] > 0 or (looks > 0 and unknown.items[i] > 0) { looks + 1 } else { 0 }
  }
}

// `settled` is a mask of the cells around writing that has just settled. Returns a mask of those
// whose writing is behind something.
pub fn Hiding.follow(edit self, ink: Bitmap, faint: Bitmap, settled: Grid, things: Things) -> Grid {
  if @gone is some(before) {
    @written_over = @written_over.union(settled).intersection(cells_of(before.intersection(ink)))
  }

  plainly_gone = @missing().without(@slivers)
  gone = ink.without(faint.spread())
  @gone = gone
  count_look(edit @missing_for, cells_of(gone), things.hidden)
  count_look(edit @hidden_for, things.hidden, things.doubtful)
  count_look(edit @outlined_for, things.outlines, things.doubtful.window_max(2))

  all_heads =
    things.bodiless.union(@covering_heads.intersection(things.hidden).without(things.erasers))
  (behind_heads, suspects, heads) = @blame(all_heads, things, cells => under_heads(cells, @extent))
  (behind_stripes, _, stripes) = @blame(things.stripes, things, cells => cells.window_max(2))
  (behind_pale, _, pale) =
    @blame(things.doubtful.without(things.hidden), things, cells => copy cells)
  @covering_heads = heads.union(suspects.without(things.bodiless))
  @screens = pale.intersection(things.fixtures)
  behind = behind_heads.union(behind_stripes).union(behind_pale.intersection(@screens))

  by_shirts = under_heads(@covering_heads, @extent).union(stripes.window_max(2)).union(@screens)
  deep = cells_of(gone.without(faint.around(4)))
  var slivers = Grid.filled(behind.width, behind.height, 0)
  for patch in regions_of(
    @missing().without(@written_over).without(behind).without(things.hidden)
  ) {
    signs = [
      patch.runs.all(run => run.end - run.start <= 2),
      patch.total(deep) == 0,
      patch.total(by_shirts) == 255 * patch.size(),
    ]

    if signs.count(sign => sign) >= 2 { patch.paint(edit slivers) }
  }

  @slivers =
    slivers.intersection(by_shirts.union(under_heads(all_heads, @extent).without(plainly_gone)))
  behind.union(@slivers)
}

// Returns masks of the writing that's behind the regions of `cells`, of the regions that have any,
// and of those that have some in blank cells.
fn Hiding.blame(self, cells: Grid, things: Things, reach: fn(Grid) -> Grid) -> (Grid, Grid, Grid) {
  var behind = Grid.filled(cells.width, cells.height, 0)
  var suspects = copy behind
  var hiders = copy behind
  for region in regions_of(cells) {
    var thing = Grid.filled(cells.width, cells.height, 0)
    region.paint(edit thing)
    still_for = @still_for(thing, things)
    for i, is_reached in reach(thing).without(@written_over).items {
      if is_reached == 0 or @missing_for[i] < still_for { continue }
      behind.items[i] = 255
      region.paint(edit suspects)
      if things.blank.items[i] > 0 { region.paint(edit hiders) }
    }
  }

  (behind, suspects, hiders)
}

// Whether all that's missing from a patch has been in sight since its outline came.
pub fn Hiding.is_wiped(self, patch: Grid, things: Things) -> Bool {
  missing = @missing().intersection(patch).without(@written_over)
  longest = List.filled_by(patch.items.size, i => @missing_for[i] * missing.items[i] / 255).max()
  outline = patch.window_max(3).intersection(things.outlines)
  older = Grid { ..patch, items: @outlined_for.map(looks => mask_if(looks > (longest else 0))) }
  newer = outline.without(older.intersection(outline).window_max(1))
  is_familiar = not missing.without(things.familiar).items.has(255)
  missing.items.has(255) and newer.count() <= if is_familiar { outline.count() / 4 } else { 0 }
}

fn Hiding.still_for(self, thing: Grid, things: Things) -> Int {
  var looks = Int.max_value()
  for i, is_near in thing.window_max(1).items {
    if (is_near & things.hidden.items[i]) > 0 { looks = min(looks, @hidden_for[i]) }
    if (is_near & things.outlines.items[i]) > 0 { looks = min(looks, @outlined_for[i]) }
  }

  looks
}

pub fn Hiding.unconfirmed(self, least: Int = 1) -> Grid {
  Grid { ..@covering_heads, items: @unconfirmed_for.map(looks => mask_if(looks >= least)) }
}

// Returns masks of the cells in which a mark may be a print, and of those that a print covers.
pub fn Hiding.find_prints(
  edit self,
  shirts: [Grid],
  fresh: Grid,
  marked: Grid,
  things: Things,
) -> (Grid, Grid) {
  count_look(edit @unconfirmed_for, fresh, marked.union(@missing()).union(@print_reach))
  @printed_shirts = fresh.without(fresh)
  for shirt in shirts {
    var still_for = @still_for(shirt.window_max(2), things)
    if shirt.intersection(things.known).count() == 0 {
      for i, is_outline in shirt.window_max(3).intersection(things.outlines).items {
        if is_outline > 0 { still_for = max(still_for, @outlined_for[i]) }
      }
    }

    if @prints_in(shirt, still_for, marked).count() > 0 {
      @printed_shirts = @printed_shirts.union(shirt)
    }
  }

  var covered = @printed_shirts.window_max(2), reach = copy covered
  bodiless = @covering_heads.union(things.bodiless)
  for region in regions_of(bodiless.union(things.with_bodies)) {
    var head = fresh.without(fresh)
    region.paint(edit head)
    (still_for, around) = (@still_for(head, things), head.window_max(3))
    below = under_heads(head, @extent, is_from_chin: true)
    var trunk = under_heads(around, @extent, is_from_chin: true)
      .intersection(below)
      .intersection(things.known)
    if trunk.intersection(around).intersection(things.doubtful).count() > 0 {
      trunk = trunk.without(trunk)
    }

    place = below.intersection(under_heads(bodiless, @extent).union(things.doubtful))
    lower = @prints_in(trunk, still_for, marked)
    prints = @prints_in(place, still_for, marked).union(lower)
    covered = covered.union(prints.window_max(2))
    if prints.count() == 0 { continue }
    reach = reach.union(under_heads(head, @extent))
    lost = Grid { ..head, items: @missing_for.map(looks => mask_if(looks >= still_for)) }
    if region.total(@covering_heads) > 0
        or (lower.count() > 0 and lost.intersection(trunk).count() > 0) {
      covered = covered.union(under_heads(head, @extent))
    }
  }

  @print_reach = reach.union(covered)
  (@print_reach, covered)
}

fn Hiding.prints_in(self, place: Grid, still_for: Int, marked: Grid) -> Grid {
  early = @unconfirmed(still_for).intersection(place)
  early.window_max(2).intersection(@unconfirmed()).intersection(place).intersection(marked)
}

pub fn Hiding.trust(edit self, legible: Grid) {
  for i, is_trusted in legible.without(@missing()).items {
    if is_trusted > 0 { @unconfirmed_for[i] = 0 }
  }
}
