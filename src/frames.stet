// Reads a recording. It's a Y4M video, or binary PGM or PPM pictures, one straight after another.
import io
import ./rate { Rate }

pub table Problem | message: Str {
  empty           | "the input is empty"
  unknown_format  | "it isn't Y4M, or binary PGM or PPM"
  bad_header      | "its header is damaged"
  bad_size        | "its width and height must be from 1 to 65535"
  bad_colors      | "its colors must be 8-bit mono, 420, 422 or 444"
  bad_rate        | "its frame rate is damaged"
  not_8_bit       | "it must have 8 bits for each sample"
  changed_format  | "its size or format isn't the first frame's"
  cut_short       | "it's cut short"
}

type Side = u16 where it >= 1

// How a frame's bytes are laid out. A video has its colors after its brightness, and they're
// unused.
type Samples = gray | red_green_blue | video(color_bytes: Size)

// Only a video can have a rate.
pub data Format { width: Side, height: Side, samples: Samples, rate: Rate? = none }

fn Format.row_size(self) -> Size {
  Int(@width) * if @samples is :red_green_blue { 3 } else { 1 }
}

fn Format.color_size(self) -> Size {
  if @samples is :video(color_bytes) { color_bytes } else { 0 }
}

// A frame is read in bands of whole rows, of about this many bytes.
const band_size = 256 * 1024

// There's always a current frame, whose header has been read.
pub type Frames {
  reader: io.Reader,
  is_piped_in: Bool,  // The reader is standard input, and that isn't a file.
  pub readonly format: Format,
  pub readonly rows_left: Size,
}

// It reads standard input if there's no path.
pub fn Frames.open(path: Path?) -> Frames {
  var reader = io.reader_or_stdin(path)
  is_video = reader.fill(video_start.size) > 0 and reader.buffered().starts_with(video_start)
  format = if is_video {
    video = video_format(read_line(edit reader))
    skip_frame_header(edit reader)
    video
  } else {
    read_picture_header(edit reader) else fail Problem.empty
  }

  is_piped_in = path is none and reader.size() is none
  Frames { reader, is_piped_in, format, rows_left: format.height }
}

// Replaces `band` with the current frame's next rows.
pub fn Frames.read_band(edit self, edit band: List<u8>) {
  rows = min(band_size.ceil_div(@format.row_size()), @rows_left)
  size = rows * @format.row_size()
  if band.size < size { band.grow_to(size, 0) } else { band.truncate(size) }
  var filled = 0
  while filled < size { filled += @read_some(edit band[filled..]) }
  @rows_left -= rows
}

// Going around the reader's buffer saves a copy, on the thread that sets the pace.
fn Frames.read_some(edit self, edit into: [u8]) -> Size {
  if @is_piped_in and @reader.buffered().is_empty() {
    return match Stdin.read_into(edit into) {
      :ok(count) => count
      :closed => fail Problem.cut_short
      :failed(reason) => fail io.Error { path: @reader.name, reason }
      :canceled => fail io.Error { path: @reader.name, reason: :canceled }
      else => fail io.Error { path: @reader.name, reason: :busy }
    }
  }

  count = min(@reader.fill(1), into.size)
  if count == 0 { fail Problem.cut_short }
  into[..count].copy_from(@reader.buffered()[..count])
  @reader.skip(count)
  count
}

// Passes over the rest of the current frame. A frame only counts once this has found it whole.
pub fn Frames.finish_frame(edit self) {
  rest = @rows_left * @format.row_size() + @format.color_size()
  if not @reader.seek(@reader.position() + rest) { fail Problem.cut_short }
}

// Moves on from a finished frame, or returns false at the end of the recording.
pub fn Frames.advance(edit self) -> Bool {
  if @format.samples is :video(_) {
    if peek(edit @reader) is none { return false }
    skip_frame_header(edit @reader)
  } else {
    format = read_picture_header(edit @reader) else return false
    if format != @format { fail Problem.changed_format }
  }

  @rows_left = @format.height
  true
}

// Calls `f` with a byte of brightness for each pixel of a band.
pub fn Format.with_pixels<T: Owned>(self, band: [u8], f: fn([u8]) -> T) -> T {
  if @samples is :red_green_blue { f(darkest_channels(band)) } else { f(band) }
}

// A pen of any color is dark in at least one channel.
simd fn darkest_channels(colors: [u8]) -> List<u8> {
  var pixels = List.filled(colors.size / 3, u8(0))
  for i in 0..pixels.size {
    pixels[i] = min(colors[3 * i], min(colors[3 * i + 1], colors[3 * i + 2]))
  }

  pixels
}

const video_start = "YUV4MPEG2 "

// Reads a header such as "YUV4MPEG2 W1280 H720 F25:1 Ip C420jpeg".
fn video_format(header: [u8]) -> Format {
  width = video_side(header, "W")
  height = video_side(header, "H")
  rate = video_rate(header)
  (half_width, half_height) = (Int(width).ceil_div(2), Int(height).ceil_div(2))
  colors = (field(header, "C") else "420".bytes).utf8() else fail Problem.bad_colors
  plane_size = match colors {
    "mono" => 0
    "420" | "420jpeg" | "420mpeg2" | "420paldv" => half_width * half_height
    "422" => half_width * height
    "444" => Int(width) * height
    else => fail Problem.bad_colors
  }

  Format { width, height, samples: :video(2 * plane_size), rate }
}

// 0:0 stands for a rate that's unknown.
fn video_rate(header: [u8]) -> Rate? {
  ratio = try field(header, "F")
  if ratio == "0:0".bytes { return none }
  (frames, some(seconds)) = ratio.cut(':') else fail Problem.bad_rate
  Rate.of_digits(frames, seconds) else fail Problem.bad_rate
}

fn video_side(header: [u8], letter: Str) -> Side {
  number = field(header, letter)?.parse_digits(10) else fail Problem.bad_header
  Side.of(number) else fail Problem.bad_size
}

fn field(header: [u8], letter: Str) -> [u8]? {
  (try header.words().first_where(word => word.starts_with(letter)))[1..]
}

fn skip_frame_header(edit reader: io.Reader) {
  for expected in "FRAME".bytes {
    if next_byte(edit reader) != expected { fail Problem.bad_header }
  }

  _ = read_line(edit reader)
}

fn read_line(edit reader: io.Reader) -> List<u8> {
  reader.read_until('\n') else fail Problem.cut_short
}

// Returns none at the end of the input.
fn read_picture_header(edit reader: io.Reader) -> Format? {
  while peek(edit reader) is some(byte) and byte.is_space() { reader.skip(1) }
  if peek(edit reader) is none { return none }
  samples: Samples = match [next_byte(edit reader), next_byte(edit reader)] {
    ['P', '5'] => :gray
    ['P', '6'] => :red_green_blue
    else => fail Problem.unknown_format
  }

  width = Side.of(read_number(edit reader)) else fail Problem.bad_size
  height = Side.of(read_number(edit reader)) else fail Problem.bad_size
  if read_number(edit reader) != 255 { fail Problem.not_8_bit }
  Format { width, height, samples }
}

// Reads a number, and the one space that ends it.
fn read_number(edit reader: io.Reader) -> Int {
  var byte = next_header_byte(edit reader), number = 0
  while byte.is_space() { byte = next_header_byte(edit reader) }
  while not byte.is_space() {
    digit = byte.to_digit(10) else fail Problem.bad_header
    number = number.checked_mul(10)?.checked_add(digit) else fail Problem.bad_header
    byte = next_header_byte(edit reader)
  }

  number
}

// A comment counts as the newline that ends it.
fn next_header_byte(edit reader: io.Reader) -> u8 {
  var byte = next_byte(edit reader)
  if byte == '#' {
    while byte is not '\n' | '\r' { byte = next_byte(edit reader) }
  }

  byte
}

fn next_byte(edit reader: io.Reader) -> u8 {
  byte = peek(edit reader) else fail Problem.cut_short
  reader.skip(1)
  byte
}

fn peek(edit reader: io.Reader) -> u8? {
  if reader.fill(1) > 0 { reader.buffered()[0] } else { none }
}
