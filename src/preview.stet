// Shows which part of a frame is the board, so that its corners can be checked.
import ./frames { Frames }
import ./outline { Outline }
import ./png { GrayPicture }

// Reads the current frame and no more. Returns it as a PNG file, with what's off the board dimmed.
pub fn preview_of(edit frames: Frames, board: Outline) -> List<u8> {
  format = copy frames.format
  var picture = GrayPicture.new(format.width, format.height), band = List<u8>(), y = 0
  while frames.rows_left > 0 {
    frames.read_band(edit band)
    format.with_pixels(
      band,
      pixels => for row in pixels.chunks(format.width) {
        (start, end) = board.span(y, row.size)
        picture.add_row(List.filled_by(row.size, x => if start <= x < end {
          row[x]
        } else {
          row[x] / 2
        }))

        y += 1
      },
    )
  }

  frames.finish_frame()
  picture.finish()
}
