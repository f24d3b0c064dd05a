// Writes a picture in black, pale gray and white as a PNG file.
import crc
import ./bitmap { Bitmap }
import ./deflate

// White, black and pale gray.
const palette: [u8; 9] = [255, 255, 255, 0, 0, 0, 190, 190, 190]

// Black wins where a pixel is in both. A picture with no gray takes only one bit for each pixel.
pub fn encode(width: u16, black: Bitmap, gray: Bitmap) -> List<u8> {
  depth = if gray.is_empty() { 1 } else { 2 }
  var header = List<u8>()
  header.put_be32(width)
  header.put_be32(u32(black.height))
  header.extend([u8(depth), 3, 0, 0, 0])  // It has a palette, and isn't interlaced.

  row_size = (Int(width) * depth).ceil_div(8)
  var rows = deflate.Compressor.new(row_size + 1)
  for y in 0..black.height {
    rows.add([0])  // The row has no filter.
    rows.add(packed_row(black.row(y), gray.row(y), depth)[..row_size])
  }

  var file: List<u8> = [0x89, 'P', 'N', 'G', '\r', '\n', 0x1a, '\n']
  add_chunk(edit file, "IHDR", header)
  add_chunk(edit file, "PLTE", palette[..3 * (depth + 1)])
  add_chunk(edit file, "IDAT", rows.finish())
  add_chunk(edit file, "IEND", [])
  file
}

// PNG has the leftmost pixel in a byte's highest bits.
fn packed_row(black: [u8], gray: [u8], depth: Int) -> List<u8> {
  if depth == 1 { return black.map(byte => byte.reverse_bits()) }
  var row = List<u8>()
  for x, byte in black { row.put_be16(spaced(byte) | (spaced(gray[x] & ~byte) << 1)) }
  row
}

// Moves bit 0 to bit 14, bit 1 to bit 12, and so on.
fn spaced(byte: u8) -> u16 {
  var bits = u16(byte.reverse_bits())
  bits = (bits | (bits << 4)) & 0x0f0f
  bits = (bits | (bits << 2)) & 0x3333
  (bits | (bits << 1)) & 0x5555
}

fn add_chunk(edit file: List<u8>, kind: Str, contents: [u8]) {
  file.put_be32(u32(contents.size))
  start = file.size
  file.extend(kind)
  file.extend(contents)
  file.put_be32(crc.crc32(0, file[start..]))
}
