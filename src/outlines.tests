// Makes outlines, for the tests of other modules.
import random
import ./outline { Choice, Corner, Outline }

pub fn outline_of(text: Str) -> Outline {
  :part(outline) = Choice.read(text) else panic("it's beyond any frame")
  outline
}

// It has any shape, and is any way round.
pub fn any_outline(width: Size, height: Size, edit rng: random.Rng) -> Outline {
  loop {
    var corners = [Corner { x: 0, y: 0 }; 4]
    for edit corner in corners {
      corner = Corner { x: u16(rng.below(width + 1)), y: u16(rng.below(height + 1)) }
    }

    return Outline.of(corners) catch _ { continue }
  }
}
