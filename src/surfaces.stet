// Finds the surfaces that are seen to be written on.
//
// A board in deep shade is as dim as a wall or a shirt. But those come with their marks, while the
// board gains marks as it stays where it is.
import ./bitmap { Bitmap, cell_size }
import ./grid { Grid }
import ./mask { Mask, change_items, copy_items }
import ./strokes { Layers }

pub type Surfaces {
  // The brightness of each cell's surface, when that was last in view.
  levels: Grid,
  // The looks that it has been in view for, less those with something else in its place. So it
  // outlasts someone who passes in front. The count stops at `patience`.
  standing: Grid,
  // The marks that it came with, which are those that it had after `settling` looks.
  first_marks: Bitmap,
  last_marks: Bitmap,
  last_level: Grid,
  last_dimmed: Mask,
  settling: u8,
  patience: u8,
}

pub fn Surfaces.new(width: Size, height: Size, settling: u8, patience: u8) -> Surfaces {
  zeros = Grid.filled(width.ceil_div(cell_size), height.ceil_div(cell_size), 0)
  blank = Bitmap.empty(width, height)
  Surfaces {
    levels: zeros,
    standing: zeros,
    first_marks: blank,
    last_marks: blank,
    last_level: zeros,
    last_dimmed: Mask.empty(zeros.width, zeros.height),
    settling,
    patience,
  }
}

// Takes each frame after it has been judged. It starts afresh where that has shown the `board`, and
// everywhere if the light has changed.
pub fn Surfaces.follow(edit self, layers: Layers, board: Mask) {
  unchanged = @unchanged(layers.level)
  is_relit = 2 * unchanged.count() < board.width * board.height
  new = if is_relit {
    Mask.empty(board.width, board.height).inverted()
  } else {
    Mask.of(@standing, looks => looks <= 1).without(unchanged).union(board)
  }

  if not is_relit { @last_dimmed = @dimmed(layers.level).without(board) }
  @last_level = layers.level

  (same, patience) = (unchanged.without(new), @patience)
  in_view = same.union(new)
  change_items(edit @standing, in_view.inverted(), looks => looks - 1)
  change_items(edit @standing, same, looks => if looks < patience { looks + 1 } else { looks })
  change_items(edit @standing, new, _ => 1)
  copy_items(edit @levels, in_view, layers.level)

  young = Mask.of(@standing, looks => looks <= @settling).intersection(in_view)
  @first_marks = @first_marks.inside(young.inverted()).union(layers.dark.inside(young))
  @last_marks = layers.dark
}

// How many more pixels those cells have marked than their surfaces came with. What has moved adds
// none, and nor does grain, since most of that has gone again by the next look. `ink` is the
// known writing, which may have been wiped to make room.
pub fn Surfaces.gain(self, cells: Mask, layers: Layers, ink: Bitmap) -> Int {
  settled = Mask.of(@standing, looks => looks >= @settling)
  steady = @unchanged(layers.level).intersection(settled).intersection(cells)
  added = layers.dark.inside(steady).apart_from(@first_marks)
  lost = @first_marks.inside(cells).without(ink).apart_from(layers.faint)
  fleeting = @last_marks.inside(steady).without(layers.dark)
  added.count() - lost.count() - 2 * fleeting.count()
}

// The cells with something darker in front of their surface or in its place, until that's old.
pub fn Surfaces.dimmed(self, level: Grid) -> Mask {
  lasting = Mask.of(@standing, looks => looks == @patience).intersection(@unchanged(level))
  Mask.of_pairs(level, @last_level, is_about)
    .intersection(@last_dimmed)
    .union(Mask.of_pairs(level, @levels, is_darker))
    .without(lasting)
}

// The cells that have about their surface's brightness.
fn Surfaces.unchanged(self, level: Grid) -> Mask {
  Mask.of_pairs(level, @levels, (now, was) => is_about(now, was))
}

// It has lost more than an eighth.
pub inline fn is_darker(now: u8, was: u8) -> Bool { 8 * u16(now) < 7 * u16(was) }

// It's within an eighth.
pub inline fn is_about(now: u8, was: u8) -> Bool { max(now, was) -% min(now, was) < was / 8 }
