// Makes outlines, for the tests of other modules.
import random
import ./outline { Choice, Corner, Outline }

pub fn outline_of(text: Str) -> Outline {
  :part(outline) = Choice.read(text) else panic("it's beyond any frame")
  outline
}

// It has any shape, and is any way round.
pub fn any_outline(width: Size, height: Size, edit rng: random.Rng) -> Outline {
  loop {
    var corners = [Corner { x: 0, y: 0 }; 4]
    for edit corner in corners {
      corner = Corner { x: u16(rng.below(width + 1)), y: u16(rng.below(height + 1)) }
    }

    return Outline.of(corners) catch _ { continue }
  }
}

// Where a point of the board is filmed, given how far across and down it is, from 0 to 1. This is
// Heckbert's formula, which the program doesn't use.
pub fn filmed_at(outline: Outline, across: F64, down: F64) -> (F64, F64) {
  (x, y) = (outline.corners.map(at => F64(at.x)), outline.corners.map(at => F64(at.y)))
  (skew_x, skew_y) = (x[0] - x[1] + x[2] - x[3], y[0] - y[1] + y[2] - y[3])
  area = (x[1] - x[2]) * (y[3] - y[2]) - (x[3] - x[2]) * (y[1] - y[2])
  g = (skew_x * (y[3] - y[2]) - (x[3] - x[2]) * skew_y) / area
  h = ((x[1] - x[2]) * skew_y - skew_x * (y[1] - y[2])) / area
  scale = g * across + h * down + 1.0
  (
    ((x[1] - x[0] + g * x[1]) * across + (x[3] - x[0] + h * x[3]) * down + x[0]) / scale,
    ((y[1] - y[0] + g * y[1]) * across + (y[3] - y[0] + h * y[3]) * down + y[0]) / scale,
  )
}
