// Finds the surfaces that are seen to be written on, a cell at a time.
import ./bitmap { Bitmap, cell_size }
import ./erasers { is_eraser }
import ./extent { Extent }
import ./figures { grown, under_heads }
import ./grid { Grid, mask_if }
import ./levels { Levels }
import ./regions { regions_of }
import ./strokes { Layers }

// `standing` is the looks that it has been in view for, less those that it hasn't.
data Surface { level: Int = 0, standing: Int = 0 }

fn Surface.is_like(self, level: Int) -> Bool { (level - @level).abs() < @level / 8 }

pub type Surfaces {
  cells: List<Surface>,
  first_marks: Bitmap,
  last_marks: Bitmap,
  // The last frame's level where it was dimmed, and 0 elsewhere.
  dimmed_to: Grid,
  // Each look's dark pixels, and the first marks that it showed to be missing.
  history: List<(Bitmap, Bitmap)> = [],
  letter: Int,
  settling: Int,
  patience: Int,
}

pub fn Surfaces.new(extent: Extent, settling: Int, patience: Int) -> Surfaces {
  (width, height) = (extent.pixels.width, extent.pixels.height)
  cells = List.filled(width.ceil_div(cell_size) * height.ceil_div(cell_size), Surface {})
  blank = Bitmap.empty(width, height)
  dimmed_to = Grid.filled(width.ceil_div(cell_size), height.ceil_div(cell_size), 0)
  Surfaces {
    cells,
    first_marks: blank,
    last_marks: blank,
    dimmed_to,
    letter: extent.letter_size(),
    settling,
    patience,
  }
}

pub fn Surfaces.follow(
  edit self,
  level: Grid,
  layers: Layers,
  open: Grid,
  board: Grid,
  ink: Bitmap,
) {
  dark = layers.dark
  var young = Grid.filled(level.width, level.height, 0), same = copy young, unchanged = 0
  for i, surface in @cells { unchanged += Int(surface.is_like(level.items[i])) }
  is_relit = 2 * unchanged < layers.extent.cell_count
  was_dimmed = @dimmed_to.mapped(was => mask_if(was > 0))
  @dimmed_to = level
    .mapped(now => max(now, 1))
    .intersection(if is_relit { was_dimmed } else { @dimmed(level).without(board) })
  for i, now in level.items {
    edit surface = @cells[i]
    is_same = surface.is_like(now)
    if is_relit or board.items[i] > 0 or (not is_same and surface.standing <= 1) {
      surface = Surface { level: now, standing: 1 }
    } else if is_same {
      same.items[i] = 255
      surface = Surface { level: now, standing: min(surface.standing + 1, @patience) }
    } else {
      surface.standing -= 1
      continue
    }

    young.items[i] = mask_if(surface.standing <= @settling)
  }

  shirts = shirts_below(@dimmed_to.mapped(now => mask_if(now > 0)), layers)
  hidden = Bitmap.of_cells(shirts.intersection(same), dark.height)
  pixels = Bitmap.of_cells(young, dark.height)
  @first_marks = @first_marks.without(pixels.without(hidden)).union(pixels.intersection(dark))
  @last_marks = dark

  in_view = Bitmap.of_cells(same.intersection(open), dark.height).without(hidden)
  @history.push(
    (dark, @first_marks.intersection(in_view).without(ink).without(layers.faint.spread()))
  )
  if @history.size >= @settling { @forget_wiped_marks(open) }
}

pub fn shirts_below(dimmed: Grid, layers: Layers) -> Grid {
  merging = Levels.of(layers.backdrop, layers.extent).far_from_edges().without(dimmed).window_max(1)
  var heads = Grid.filled(dimmed.width, dimmed.height, 0)
  for region in regions_of(dimmed) {
    outlined = region.runs.count(run => not merging.items[run.start..run.end].has(255))
    if 2 * outlined > region.runs.size
        and not layers.extent.is_as_tall_as_a_body(region)
        and not is_eraser(grown(region, layers.extent), layers) {
      region.paint(edit heads)
    }
  }

  under_heads(heads, layers.extent)
}

fn Surfaces.forget_wiped_marks(edit self, open: Grid) {
  window = @history.last_items(@settling)
  var gone = copy window[0].1
  for (_, missing) in window { gone = gone.intersection(missing) }
  added = window[0].0.without(@first_marks.spread())
  (losses, gains) = (gone.count_by_cell(), added.count_by_cell())
  var wiped = Grid.filled(open.width, open.height, 0)
  for region in regions_of(open) {
    if region.total(losses) >= region.total(gains) + @letter { region.paint(edit wiped) }
  }

  pixels = Bitmap.of_cells(wiped, gone.height)
  @first_marks = @first_marks.without(gone.intersection(pixels)).union(added.intersection(pixels))
}

pub fn Surfaces.dimmed(self, level: Grid) -> Grid {
  var dimmed = copy level
  for i, surface in @cells {
    now = Int(level.items[i])
    is_old = surface.is_like(now) and surface.standing == @patience
    has_stayed = Surface { level: @dimmed_to.items[i] }.is_like(now)
    dimmed.items[i] = mask_if(8 * now < 7 * surface.level or (has_stayed and not is_old))
  }

  dimmed
}

// Returns how many more pixels each cell has marked than its surface came with.
pub fn Surfaces.gains(self, level: Grid, layers: Layers, ink: Bitmap) -> List<Int> {
  added = layers.dark.without(@first_marks.spread()).count_by_cell().items
  lost = @first_marks.without(ink).without(layers.faint.spread()).count_by_cell().items
  fleeting = @last_marks.without(layers.dark).count_by_cell().items
  List.filled_by(@cells.size, i => {
    is_steady = @cells[i].is_like(level.items[i]) and @cells[i].standing >= @settling
    (if is_steady { Int(added[i]) - 2 * Int(fleeting[i]) } else { 0 }) - lost[i]
  })
}
