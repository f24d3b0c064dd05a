// Reads a recording, which is binary PGM or PPM pictures, one straight after another.
import io

pub table Problem | message: Str {
  empty           | "the input is empty"
  unknown_format  | "it isn't binary PGM or PPM"
  bad_header      | "its header is damaged"
  bad_size        | "its width and height must be from 1 to 65535"
  not_8_bit       | "it must have 8 bits for each sample"
  changed_format  | "its size or format isn't the first frame's"
  cut_short       | "it's cut short"
}

type Side = u16 where it >= 1

// How a frame's bytes are laid out.
type Samples = gray | red_green_blue

pub data Format { width: Side, height: Side, samples: Samples }

fn Format.pixel_count(self) -> Size { Int(@width) * @height }

fn Format.frame_size(self) -> Size {
  match @samples {
    :gray => @pixel_count()
    :red_green_blue => 3 * @pixel_count()
  }
}

// There's always a current frame, whose bytes are at the front of the reader's buffer.
pub type Frames { reader: io.Reader, pub readonly format: Format }

// This reads the whole first frame, so a header alone can't make anyone allocate for its size.
pub fn Frames.open(take reader: io.Reader) -> Frames {
  format = read_picture_header(edit reader) else fail Problem.empty
  fill_frame(edit reader, format)
  Frames { reader, format }
}

// Moves to the next frame, or returns false at the end of the recording.
pub fn Frames.advance(edit self) -> Bool {
  @reader.skip(@format.frame_size())
  format = read_picture_header(edit @reader) else return false
  if format != @format { fail Problem.changed_format }
  fill_frame(edit @reader, @format)
  true
}

// Calls `f` with a byte of brightness for each pixel of the current frame.
pub fn Frames.with_pixels<T: Owned>(self, f: fn([u8]) -> T) -> T {
  bytes = @reader.buffered()[..@format.frame_size()]
  if @format.samples is :red_green_blue { f(darkest_channels(bytes)) } else { f(bytes) }
}

// A pen of any color is dark in at least one channel.
simd fn darkest_channels(colors: [u8]) -> List<u8> {
  var pixels = List.filled(colors.size / 3, u8(0))
  for i in 0..pixels.size {
    pixels[i] = min(colors[3 * i], min(colors[3 * i + 1], colors[3 * i + 2]))
  }

  pixels
}

fn fill_frame(edit reader: io.Reader, format: Format) {
  if reader.fill(format.frame_size()) < format.frame_size() { fail Problem.cut_short }
}

// Returns none at the end of the input.
fn read_picture_header(edit reader: io.Reader) -> Format? {
  while peek(edit reader) is some(byte) and byte.is_space() { reader.skip(1) }
  if peek(edit reader) is none { return none }
  samples: Samples = match [next_byte(edit reader), next_byte(edit reader)] {
    ['P', '5'] => :gray
    ['P', '6'] => :red_green_blue
    else => fail Problem.unknown_format
  }

  width = Side.of(read_number(edit reader)) else fail Problem.bad_size
  height = Side.of(read_number(edit reader)) else fail Problem.bad_size
  if read_number(edit reader) != 255 { fail Problem.not_8_bit }
  Format { width, height, samples }
}

// Reads a number, and the one space that ends it.
fn read_number(edit reader: io.Reader) -> Int {
  var byte = next_header_byte(edit reader), number = 0
  while byte.is_space() { byte = next_header_byte(edit reader) }
  while not byte.is_space() {
    digit = byte.to_digit(10) else fail Problem.bad_header
    number = number.checked_mul(10)?.checked_add(digit) else fail Problem.bad_header
    byte = next_header_byte(edit reader)
  }

  number
}

// A comment counts as the newline that ends it.
fn next_header_byte(edit reader: io.Reader) -> u8 {
  var byte = next_byte(edit reader)
  if byte == '#' {
    while byte is not '\n' | '\r' { byte = next_byte(edit reader) }
  }

  byte
}

fn next_byte(edit reader: io.Reader) -> u8 {
  byte = peek(edit reader) else fail Problem.cut_short
  reader.skip(1)
  byte
}

fn peek(edit reader: io.Reader) -> u8? {
  if reader.fill(1) > 0 { reader.buffered()[0] } else { none }
}
