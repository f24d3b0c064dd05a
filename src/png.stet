// Writes PNG files: a page in black, pale gray and white, or a frame in all its grays.
import crc
import ./bitmap { Bitmap }
import ./deflate

// White, black and pale gray.
const palette: [u8; 9] = [255, 255, 255, 0, 0, 0, 190, 190, 190]

// Black wins where a pixel is in both. A picture with no gray takes only one bit for each pixel.
pub fn encode(width: u16, black: Bitmap, gray: Bitmap) -> List<u8> {
  depth = if gray.is_empty() { 1 } else { 2 }
  row_size = (Int(width) * depth).ceil_div(8)
  var rows = deflate.Compressor.new(row_size + 1)
  for y in 0..black.height {
    rows.add([0])  // The row has no filter.
    rows.add(packed_row(black.row(y), gray.row(y), depth)[..row_size])
  }

  file_of(width, u32(black.height), u8(depth), palette[..3 * (depth + 1)], rows.finish())
}

// It has a byte of brightness for each pixel.
pub type GrayPicture { width: u16, height: u16, rows: deflate.Compressor }

pub fn GrayPicture.new(width: u16, height: u16) -> GrayPicture {
  // A match can't reach the row above if that's too far back, and any other distance is as good.
  GrayPicture {
    width,
    height,
    rows: deflate.Compressor.new(deflate.RowSize.of(Int(width) + 1) else 1),
  }
}

pub fn GrayPicture.add_row(edit self, row: [u8]) {
  @rows.add([0])  // The row has no filter.
  @rows.add(row)
}

pub fn GrayPicture.finish(take self) -> List<u8> { file_of(@width, @height, 8, [], @rows.finish()) }

const longest_chunk = 0x7fff_ffff

// With no `colors`, each pixel is its own brightness.
fn file_of(width: u16, height: u32, depth: u8, colors: [u8], compressed: [u8]) -> List<u8> {
  var header = List<u8>()
  header.put_be32(width)
  header.put_be32(height)
  header.extend([depth, if colors.is_empty() { 0 } else { 3 }, 0, 0, 0])  // It isn't interlaced.

  var file: List<u8> = [0x89, 'P', 'N', 'G', '\r', '\n', 0x1a, '\n']
  add_chunk(edit file, "IHDR", header)
  if not colors.is_empty() { add_chunk(edit file, "PLTE", colors) }
  for part in compressed.chunks(longest_chunk) { add_chunk(edit file, "IDAT", part) }
  add_chunk(edit file, "IEND", [])
  file
}

// PNG has the leftmost pixel in a byte's highest bits.
fn packed_row(black: [u8], gray: [u8], depth: Int) -> List<u8> {
  if depth == 1 { return black.map(byte => byte.reverse_bits()) }
  var row = List<u8>()
  for x, byte in black { row.put_be16(spaced(byte) | (spaced(gray[x] & ~byte) << 1)) }
  row
}

// Moves bit 0 to bit 14, bit 1 to bit 12, and so on.
fn spaced(byte: u8) -> u16 {
  var bits = u16(byte.reverse_bits())
  bits = (bits | (bits << 4)) & 0x0f0f
  bits = (bits | (bits << 2)) & 0x3333
  (bits | (bits << 1)) & 0x5555
}

fn add_chunk(edit file: List<u8>, kind: Str, contents: [u8]) {
  file.put_be32(u32(contents.size))
  start = file.size
  file.extend(kind)
  file.extend(contents)
  file.put_be32(crc.crc32(0, file[start..]))
}
