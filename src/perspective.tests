import random
import ./outlines { any_outline, filmed_at, outline_of }
import ./scenes { Patch, between, bitmap_of, digits, dot }

// It's one pixel wide, and stays on the board.
fn any_stroke(outline: Outline, edit rng: random.Rng) -> List<Patch> {
  var x = 0, y = 0, dots = List<Patch>()
  while not outline.has(x, y) { (x, y) = (rng.below(60), rng.below(40)) }
  for _ in 0..=rng.below(30) {
    dots.push(dot(x, y))
    (across, down) = (x + rng.below(3) - 1, y + rng.below(3) - 1)
    if outline.has(across, down) { (x, y) = (across, down) }
  }

  dots
}

// Whether a point of the film is in the part of it that the page has within a `margin` of a pixel.
fn is_near(outline: Outline, pixel: Cell, margin: F64, points: [(F64, F64)]) -> Bool {
  (width, height) = (F64(outline.page_width()), F64(outline.page_height()))
  corners = [(-1.0, -1.0), (1.0, -1.0), (1.0, 1.0), (-1.0, 1.0)].map(
    ((across, down)) => filmed_at(
      outline,
      ((F64(pixel.x) + 0.5 + across * margin) / width).clamp(0.0, 1.0),
      ((F64(pixel.y) + 0.5 + down * margin) / height).clamp(0.0, 1.0),
    )
  )

  // Two convex shapes meet unless a side of one of them parts them. A center that's on the outline
  // can be rounded to either side.
  [(corners[..], points), (points, corners[..])].all(((one, other)) => every i in 0..one.size {
    (a, b, c) = (one[i], one[(i + 1) % one.size], one[(i + 2) % one.size])
    one.size == 1 or other.any(point => hand(a, b, point) * hand(a, b, c) > -0.000000001)
  })
}

fn hand(a: (F64, F64), b: (F64, F64), point: (F64, F64)) -> F64 {
  (b.0 - a.0) * (point.1 - a.1) - (b.1 - a.1) * (point.0 - a.0)
}

fn square_of(mark: Patch) -> List<(F64, F64)> {
  (x, y) = (F64(mark.left), F64(mark.top))
  [(x, y), (x + 1.0, y), (x + 1.0, y + 1.0), (x, y + 1.0)]
}

test "any stroke is straightened unbroken, with none of it lost or out of place" (seed: u32) {
  set_time_limit(120s)
  var rng = random.new(seed)
  outline = any_outline(60, 40, edit rng)
  (perspective, stroke) = (Perspective.of(outline), any_stroke(outline, edit rng))
  page = perspective.straightened(bitmap_of(stroke, 60, 40))
  for mark in stroke {
    place = perspective.on_page(mark.left, mark.top)
    expect is_near(outline, place, 0.501, [(F64(mark.left) + 0.5, F64(mark.top) + 0.5)])
    expect page.joined_to(bitmap_of([dot(place.x, place.y)], perspective.width, page.height))
      == page
  }

  expect page.all(
    (x, y) => stroke.any(mark => is_near(outline, Cell { x, y }, 1.25, square_of(mark)))
  )
}

test "a board that's only been moved keeps its marks as they are" {
  marks = digits("2468", 3, 4) + [between(0, 20, 40, 23)]
  filmed = bitmap_of(scenes.shifted(marks, 7, 2), 50, 30)
  expect Perspective.of(outline_of("7,2,47,30")).straightened(filmed) == bitmap_of(marks, 40, 28)
}

test "a stroke at the far side is widened, with no holes" {
  page = Perspective.of(outline_of("0,0,90,30,90,60,0,90"))
    .straightened(bitmap_of([between(80, 40, 84, 50)], 90, 90))
  expect bitmap_of([between(70, 34, 77, 56)], 95, 90).without(page).is_empty()
}
