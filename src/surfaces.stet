// Finds the surfaces that are seen to be written on.
//
// A board in deep shade is as dim as a wall or a shirt. But those come with their marks, while the
// board gains marks as it stays where it is.
import ./bitmap { Bitmap }
import ./brightness { is_an_eighth_darker, is_within_an_eighth }
import ./extent { Extent }
import ./grid { Grid }
import ./heads { heads_among, under_heads }
import ./mask { Mask, change_items, copy_items }
import ./regions { regions_of }
import ./strokes { Layers }

// What a look showed on the surfaces: their marks, and which of their first marks had gone.
data Glimpse { marks: Bitmap, missing: Bitmap }

pub type Surfaces {
  // The brightness of each cell's surface, when that was last in view.
  levels: Grid,
  // The looks that it has been in view for, less those with something else in its place. So it
  // outlasts someone who passes in front. The count stops at `patience`.
  standing: Grid,
  // The marks that it came with, which are those that it had after `settling` looks, or when it
  // was last wiped.
  first_marks: Bitmap,
  // The last looks in a row that had some of those missing. There are at most `settling`.
  glimpses: Deque<Glimpse> = Deque(),
  last_marks: Bitmap,
  last_level: Grid,
  last_dimmed: Mask,
  letter: Int,
  settling: u8,
  patience: u8,
}

pub fn Surfaces.new(extent: Extent, settling: u8, patience: u8) -> Surfaces {
  zeros = Grid.filled(extent.columns(), extent.rows(), 0)
  blank = Bitmap.empty(extent.width, extent.height)
  Surfaces {
    levels: zeros,
    standing: zeros,
    first_marks: blank,
    last_marks: blank,
    last_level: zeros,
    last_dimmed: Mask.empty(zeros.width, zeros.height),
    letter: extent.letter_size(),
    settling,
    patience,
  }
}

// Takes each frame after it has been judged. It starts afresh where that has shown the `board`, and
// everywhere if the light has changed. The `open` cells are those with no edge near them.
pub fn Surfaces.follow(edit self, layers: Layers, open: Mask, board: Mask, ink: Bitmap) {
  unchanged = @unchanged(layers.level)
  is_relit = 2 * unchanged.count() < layers.extent.cell_count()
  new = if is_relit {
    Mask.empty(board.width, board.height).inverted()
  } else {
    Mask.of(@standing, looks => looks <= 1).without(unchanged).union(board)
  }

  if not is_relit { @last_dimmed = @dimmed(layers.level).without(board) }
  @last_level = layers.level

  (same, patience) = (unchanged.without(new), @patience)
  in_view = same.union(new)
  change_items(edit @standing, in_view.inverted(), looks => looks - 1)
  change_items(edit @standing, same, looks => if looks < patience { looks + 1 } else { looks })
  change_items(edit @standing, new, _ => 1)
  copy_items(edit @levels, in_view, layers.level)

  young = Mask.of(@standing, looks => looks <= @settling).intersection(in_view)
  behind_shirts = under_heads(heads_among(@last_dimmed, layers), layers.extent).intersection(same)
  kept = young.inverted().union(behind_shirts)
  @first_marks = @first_marks.inside(kept).union(layers.dark.inside(young))
  @last_marks = layers.dark
  @forget_wiped_marks(layers, open, same.intersection(open).without(behind_shirts), ink)
}

// A region has been wiped if it lost a letter's worth more than it gained, and that has stayed gone
// for the settling time. What it had gained by then may be the same marks in another place.
fn Surfaces.forget_wiped_marks(edit self, layers: Layers, open: Mask, in_view: Mask, ink: Bitmap) {
  missing = @first_marks.inside(in_view).without(ink).apart_from(layers.faint)
  if missing.count() < @letter { return @glimpses.clear() }
  if @glimpses.size == @settling { @glimpses.pop_front() }
  @glimpses.push_back(Glimpse { marks: layers.dark, missing })
  if @glimpses.size < @settling { return }

  var gone = copy missing
  for glimpse in @glimpses { gone = gone.intersection(glimpse.missing) }
  if gone.count() < @letter { return }

  (added, intact) = (@glimpses[0].marks.apart_from(@first_marks), gone.cells().inverted())
  var wiped = Mask.empty(open.width, open.height)
  for region in regions_of(open) {
    if region.runs.all(run => intact.has_all(run)) { continue }
    cells = region.mask_in(layers.extent)
    if gone.count_in(cells) - added.count_in(cells) >= @letter { region.paint(edit wiped) }
  }

  @first_marks = @first_marks.without(gone.inside(wiped)).union(added.inside(wiped))
}

// How many more pixels those cells have marked than their surfaces came with. What has moved adds
// none, and nor does grain, since most of that has gone again by the next look. `ink` is the
// known writing, which may have been wiped to make room.
pub fn Surfaces.gain(self, cells: Mask, layers: Layers, ink: Bitmap) -> Int {
  settled = Mask.of(@standing, looks => looks >= @settling)
  steady = @unchanged(layers.level).intersection(settled).intersection(cells)
  added = layers.dark.inside(steady).apart_from(@first_marks)
  lost = @first_marks.inside(cells).without(ink).apart_from(layers.faint)
  fleeting = @last_marks.inside(steady).without(layers.dark)
  added.count() - lost.count() - 2 * fleeting.count()
}

// The cells with something darker in front of their surface or in its place, until that's old.
pub fn Surfaces.dimmed(self, level: Grid) -> Mask {
  lasting = Mask.of(@standing, looks => looks == @patience).intersection(@unchanged(level))
  Mask.of_pairs(level, @last_level, is_within_an_eighth)
    .intersection(@last_dimmed)
    .union(Mask.of_pairs(level, @levels, is_an_eighth_darker))
    .without(lasting)
}

// The cells that have about their surface's brightness.
fn Surfaces.unchanged(self, level: Grid) -> Mask {
  Mask.of_pairs(level, @levels, is_within_an_eighth)
}
