// Follows the large things that hide the board, and tells people from fixtures.
import ./extent { Extent }
import ./grid { Grid }
import ./bitmap { cell_size }
import ./mask { Mask }
import ./strokes { Pen }

pub type Figures {
  extent: Extent,
  // For each cell, how many looks in a row it has been hidden for, even by something faint.
  hidden_for: Grid,
  // After this many, it's a poster or a filled shape, and not a person.
  patience: u8,
  // How many cells a pen or a finger may stick out by.
  reach: Size,
}

pub fn Figures.new(extent: Extent, pen: Pen, patience: u8) -> Figures {
  Figures {
    extent,
    hidden_for: Grid.filled(extent.columns(), extent.rows(), 0),
    patience,
    reach: (2 * pen).ceil_div(cell_size),
  }
}

// The cells that have been hidden for too long for it to be by a person.
pub fn Figures.fixtures(self) -> Mask { Mask.of(@hidden_for, looks => looks > @patience) }

// `hidden` is the cells that were once seen to be board, and plainly aren't now. `doubtful` also
// has those behind a faint edge. `marked` is those with any dark pixel. Returns each figure, and
// the marks that lead up to it, which may be its fingers, pen or hair.
pub fn Figures.follow(edit self, hidden: Mask, doubtful: Mask, marked: Mask) -> Mask {
  @hidden_for = @hidden_for.mapped(looks => looks.saturating_add(1))
  for run in doubtful.inverted().runs() { @hidden_for.row(run.y)[run.start..run.end].fill(0) }

  // A figure is at least 3 cells across, which leaves out a magnet.
  recent = Mask.of(@hidden_for, looks => looks <= @patience).intersection(doubtful)
  var attached = @extent.shrunk(hidden, 1).intersection(recent)
  leads = marked.union(hidden)
  for _ in 0..=@reach { attached = attached.grown(1).intersection(leads) }
  attached
}
