// How much darker than the backdrop each pixel is, in the cells that have marks.
import ./mask { Mask }

// Each of a cell's pixels, in reading order. A darkness is in 256ths of the backdrop's brightness.
pub type Pixels = [u8; 64]

pub data CellDarkness { pixels: Pixels, backdrop: u8 }

pub data Darkness {
  cells: Mask,
  // One for each of those, in reading order.
  by_cell: List<CellDarkness>,
  // The backdrop follows the brightest of the noise, so even bare board has a darkness. That's its
  // grain, which is also about the noise's deviation. There's one for each level of the backdrop.
  grains: [u8; 256],
}

// `noises` are those of some blank cells.
pub fn Darkness.new(take cells: Mask, take by_cell: List<CellDarkness>, noises: [Int]) -> Darkness {
  var grains = [u8(0); 256]
  if noises.sorted().get(noises.size / 2) is some(usual) {
    for level in 1..256 { grains[level] = u8(min(usual.ceil_div(64 * level), 255)) }
  }

  Darkness { cells, by_cell, grains }
}

const reciprocals: [u16; 256] = reciprocal_table()

fn reciprocal_table() -> [u16; 256] {
  var items = [u16(0); 256]
  for level in 1..256 { items[level] = u16(65535 / level) }
  items
}

// Takes the brightness of a cell's pixels, and of its backdrop at half size.
pub inline fn CellDarkness.of(brightness: [u8; 64], backdrop: [u8; 16]) -> CellDarkness {
  var scales = [u16(0); 16], pixels = [u8(0); 64]
  for k in 0..16 { scales[k] = reciprocals[backdrop[k]] }
  for k in 0..64 {
    behind = k / 16 * 4 + k % 8 / 2
    drop = u16(backdrop[behind].saturating_sub(brightness[k]))
    pixels[k] = u8((drop *% scales[behind]) >> 8)  // The drop is too small for this to wrap.
  }

  CellDarkness { pixels, backdrop: backdrop[0] }
}

// The noise is taken to be as many levels in a dim cell as in a bright one.
pub inline fn CellDarkness.noise(self) -> Int { @pixels.sum(darkness => Int(darkness)) * @backdrop }
