// Splits one frame into what's thin and dark, such as pen strokes, and what's behind it.
import masks
import ./bitmap { Bitmap }
import ./extent { Extent }
import ./grid { Grid }

// The widest line, in pixels, that counts as a stroke.
pub type Pen = Int where 1 <= it <= 2000

pub fn usual_pen(width: u16, height: u16) -> Pen { max(Int(min(width, height)) / 48, 8) }

pub data Layers {
  extent: Extent,
  // The frame at half size with its thin marks filled in: the bare board, and any large figure.
  backdrop: Grid,
  // The same with less noise, and without the bright rims that cameras put around strokes. But
  // close hatching shows in it as a dark patch.
  smooth_backdrop: Grid,
  // The pixels that are dark enough to start a stroke.
  dark: Bitmap,
  // Those, and the ones that are dark enough to keep a stroke that's already known. The gap between
  // the two stops noise from turning a pixel on and off.
  faint: Bitmap,
  // How far below the backdrop each pixel is, in 256ths of that.
  darkness: Grid,
}

// These are 32nds of the backdrop's brightness, so that they hold in a dim corner too.
const dark_level = 27
const faint_level = 29

// `pixels` has a byte of brightness for each pixel, row by row.
pub fn separate(filmed: [u8], extent: Extent, pen: Pen) -> Layers {
  (width, height) = (extent.pixels.width, extent.pixels.height)
  picture = Grid { width, height, items: copy filmed }.union(extent.pixels.inverted())
  pixels = picture.items

  // Halving and blurring smear a stroke by up to 3 pixels, and the window has to span that.
  radius = (pen + 6) / 4
  half = picture.means(extent.pixels, extent.items, 2)
  backdrop = half.closed_in(extent.items, radius)

  var dark = Bitmap.empty(width, height), faint = Bitmap.empty(width, height)
  var dark_limits = List.filled(2 * half.width, u8(0)), faint_limits = copy dark_limits
  for y in 0..height {
    if y % 2 == 0 {
      set_limits(backdrop.row(y / 2), edit dark_limits, edit faint_limits)
    }

    row = pixels[y * width..(y + 1) * width]
    mark_below(row, dark_limits, edit dark.row(y))
    mark_below(row, faint_limits, edit faint.row(y))
  }

  var darkness = Grid.filled(width, height, 0)
  for y in 0..height {
    for x in 0..width {
      (behind, level) = (Int(backdrop.row(y / 2)[x / 2]), Int(pixels[y * width + x]))
      if level < behind {
        darkness.row(y)[x] = u8((behind - level) * (65535 / behind) / 256)
      }
    }
  }

  smooth_backdrop = half.means(extent.items, half, 1).closed_in(extent.items, radius)
  Layers { extent, backdrop, smooth_backdrop, dark, faint, darkness }
}

// Each item of the backdrop sets the limits of two pixels.
fn set_limits(backdrop: [u8], edit dark: [u8], edit faint: [u8]) {
  require dark.size == 2 * backdrop.size, faint.size == 2 * backdrop.size

  for x in 0..backdrop.size {
    dark_limit = u8((u16(backdrop[x]) * dark_level) >> 5)
    faint_limit = u8((u16(backdrop[x]) * faint_level) >> 5)
    dark[2 * x] = dark_limit
    dark[2 * x + 1] = dark_limit
    faint[2 * x] = faint_limit
    faint[2 * x + 1] = faint_limit
  }
}

// Sets the bit of each pixel that's below its limit. The bits start out clear.
fn mark_below(row: [u8], limits: [u8], edit bits: [u8]) {
  require row.size <= limits.size, row.size <= 8 * bits.size

  blocks = row.size / 32
  for block in 0..blocks {
    at = 32 * block
    bits.store_le32(4 * block, masks.bitmask_x32(k => row[at + k] < limits[at + k]))
  }

  for x in 32 * blocks..row.size {
    if row[x] < limits[x] { bits[x / 8] |= u8(1) << (x % 8) }
  }
}

// About as many pixels as a large letter is high, or a short number is long.
pub fn letter_span(pen: Pen) -> Size { 4 * pen }
