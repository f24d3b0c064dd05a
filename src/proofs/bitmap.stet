// Lemmas that lead from a bitmap's groups and tiles to its pixels.
part of bitmap

// The cell that's at `k` in group `i`.
spec fn Bitmap.spot_of(self, i: Int, k: Int) -> Spot {
  require @columns > 0

  Spot { x: 64 * (i % @stride()) + k, y: i / @stride() }
}

// Each bit of a tile is one of the frame's pixels.
proof fn bit_is_a_pixel(bitmap: Bitmap, i: Int, k: Int, place: Int) {
  require 0 <= k < 64, has_bit(bitmap.cell(i, k), place)
  claim bitmap.columns > 0

  spec cell = bitmap.spot_of(i, k)
  claim cell.is_inside(bitmap.columns, bitmap.rows())
    and cell.word(bitmap.columns) == i
    and cell.x % 64 == k
  claim cell_of(pixel_at(cell, place)) == cell and place_of(pixel_at(cell, place)) == place
  claim bitmap.holds(pixel_at(cell, place))
}

proof fn blank_groups_have_no_pixels(bitmap: Bitmap) {
  claim bitmap.is_blank() == bitmap.groups.all(group => group.is_blank())

  if bitmap.groups.find_where(group => not group.is_blank()) is some(i) {
    k = masks.first_set_bit(bitmap.groups[i].full | bitmap.groups[i].mixed)
    bit_is_a_pixel(bitmap, i, k, masks.first_set_bit(bitmap.cell(i, k)))
  }
}

// A group has 64 cells of one row, even if some of them are outside the frame.
proof fn group_has_cell(bitmap: Bitmap, row: Int, word: Int, k: Int) {
  require 0 <= word < bitmap.stride(), 0 <= k < 64

  spec i = row * bitmap.stride() + word
  claim bitmap.cell(i, k) == bitmap.tile_of(Spot { x: 64 * word + k, y: row })

  if bitmap.cell(i, k) != 0 { mask.column_of(row, bitmap.stride(), word) }
}

// Whatever a pen draws without lifting is in one piece, so the claims about such strokes apply to
// it.
pub proof fn pen_draws_one_piece(before: Bitmap, after: Bitmap, tip: Spot) {
  require after.fits(before),
    every pixel: Spot { after.holds(pixel) == (before.holds(pixel) or pixel == tip) }
  require before.is_blank() or (before.is_in_one_piece() and before.touches(tip))
  claim after.is_in_one_piece()

  prove every part: Bitmap {
    if part.fits(after) and part.meets(after) and part.splits_no_stroke_of(after) {
      after.is_part_of(part)
    }
  }
}
