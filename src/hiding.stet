// Keeps writing covered for as long as the thing that hid it stays.
//
// A still teacher can't be told from a poster, so it's the order of events that counts. Writing
// isn't behind a thing if it has been in sight since that thing came, or last moved.
import ./bitmap { Bitmap, cell_size }
import ./extent { Extent }
import ./hatching { beside_stripes }
import ./heads { Heads, under_heads }
import ./mask { Mask }
import ./onsets { Onsets }
import ./regions { regions_of }

pub type Hiding {
  extent: Extent,
  // The writing that's out of sight, and its cells.
  gone: Bitmap,
  pub readonly missing: Onsets,
  // Those of them where new writing has settled since.
  written_over: Mask,
  // Those that someone may have swayed in front of.
  slivers: Mask,
  hidden: Onsets,
  outlines: Onsets,
  // The heads that have writing behind their shirts.
  pub readonly covering_heads: Mask,
  // The pale fixtures that have writing behind them. They mustn't be taken for the board.
  pub readonly screens: Mask,
}

pub fn Hiding.new(extent: Extent) -> Hiding {
  (columns, rows) = (extent.columns(), extent.rows())
  empty = Mask.empty(columns, rows)
  Hiding {
    extent,
    gone: Bitmap.empty(extent.width, extent.height),
    missing: Onsets.new(columns, rows),
    written_over: empty,
    slivers: empty,
    hidden: Onsets.new(columns, rows),
    outlines: Onsets.new(columns, rows),
    covering_heads: empty,
    screens: empty,
  }
}

// What a frame shows in front of the board.
pub data Things {
  // The cells that plainly aren't the board, and those that may not be.
  hidden: Mask,
  doubtful: Mask,
  fixtures: Mask,
  // The cells at any edge, however faint, or on a leaf that's out of step with the next.
  outlines: Mask,
  // The cells that are about as pale as the board, with no edge near them.
  blank: Mask,
  // The cells that have been seen to be board, and those that are as bright as when they last were.
  known: Mask,
  familiar: Mask,
  heads: Heads,
  // These may be part of a shirt whose outline doesn't show.
  stripes: Mask,
}

// The pale things are only worth looking into once some of them is a fixture.
fn Things.possible_screens(self) -> Mask {
  pale = @doubtful.without(@hidden)
  fixed = pale.intersection(@fixtures)
  if fixed.is_empty() { fixed } else { pale }
}

// What has become of the writing that's out of sight.
pub data Missing {
  // The cells whose writing is behind one of the things.
  behind: Mask,
  // The patches whose writing isn't behind them.
  wiped: Mask,
}

// Takes the writing that's known, a frame's marks, and the cells around the writing that has
// settled since the last frame. Each of the `patches` may be a thing, or only light.
pub fn Hiding.follow(
  edit self,
  ink: Bitmap,
  faint: Bitmap,
  just_written: Mask,
  patches: [Mask],
  things: Things,
) -> Missing {
  // Once the old writing has been erased, the new can be covered in its turn.
  @written_over = @gone.inside(@written_over.union(just_written)).intersection(ink).cells()
  @gone = ink.apart_from(faint)
  plainly_gone = @missing.cells.without(@slivers)
  @follow_onsets(things)
  behind = @follow_blame(faint, plainly_gone, things)
  Missing { behind, wiped: @wiped(patches, things) }
}

fn Hiding.follow_onsets(edit self, things: Things) {
  // The grain on dark clothes can pass for the writing that's behind them.
  @missing.follow(@missing.cells.intersection(things.hidden).union(@gone.cells()))

  // A poster or a shadow doesn't come anew each time that someone walks past it. Her outline drowns
  // fainter ones for two cells around.
  @hidden.follow(@hidden.cells.intersection(things.doubtful).union(things.hidden))
  @outlines.follow(things.doubtful.grown(2).intersection(@outlines.cells).union(things.outlines))
}

// Returns the cells whose writing is behind one of the things. What was `plainly_gone` in the last
// frame was missing, and was more than a sliver.
fn Hiding.follow_blame(edit self, faint: Bitmap, plainly_gone: Mask, things: Things) -> Mask {
  all_heads = things.heads.including(@covering_heads, things.hidden)
  heads = @blame(all_heads, things, cells => under_heads(cells, @extent))
  stripes = @blame(things.stripes, things, cells => beside_stripes(cells))
  pale = @blame(things.possible_screens(), things, cells => copy cells)
  @screens = pale.hiders.intersection(things.fixtures)

  // Whoever has joined a head may be in front of all that its shirt hides.
  @covering_heads = heads.suspects.without(things.heads.bodiless).union(heads.hiders)
  behind = pale.behind.intersection(@screens).union(heads.behind).union(stripes.behind)

  // What's left of a larger patch isn't a sliver, unless a shirt is known to be there.
  by_shirts =
    under_heads(@covering_heads, @extent).union(beside_stripes(stripes.hiders)).union(@screens)
  rest = @missing.cells.without(@written_over).without(behind).without(things.hidden)
  @slivers =
    under_heads(all_heads, @extent).without(plainly_gone).union(by_shirts).intersection(rest)
  if not @slivers.is_empty() {
    @slivers = slivers_of(@gone.inside(rest), faint, by_shirts).intersection(@slivers)
  }

  behind.union(@slivers)
}

// Returns the patches that have lost writing, all of which has been in sight since their outlines
// came or last moved. So they're only light, and aren't in front of it.
fn Hiding.wiped(self, patches: [Mask], things: Things) -> Mask {
  var wiped = Mask.empty(@screens.width, @screens.height)
  for patch in patches {
    missing = (copy patch).intersection(@missing.cells).without(@written_over)
    first_gone = @missing.earliest(missing) else continue

    // Grain makes an outline a cell thicker here and there, now and then.
    outline = (copy patch).grown(3).intersection(things.outlines)
    newer = outline.without(@outlines.begun_by(first_gone - 1, outline).grown(1))

    // Some of it may be the teacher's, if the patch is as bright as when the writing was seen.
    leeway = if missing.without(things.familiar).is_empty() { outline.count() / 4 } else { 0 }
    if newer.count() <= leeway { wiped = wiped.union(patch) }
  }

  wiped
}

// A teacher can sway by half a cell without being seen to move. That hides a narrow patch of
// writing, or one that's all close to marks that are still in sight. It has to be both, unless it's
// by a shirt that's known to be there, since it may just be a correction below a poster.
fn slivers_of(gone: Bitmap, faint: Bitmap, by_shirts: Mask) -> Mask {
  cells = gone.cells()
  near_marks = faint.inside(cells.grown(1)).around(cell_size / 2)
  shallow = cells.without(gone.without(near_marks).cells())
  var slivers = Mask.empty(cells.width, cells.height)
  for patch in regions_of(cells) {
    is_narrow = patch.runs.all(run => run.end - run.start <= 2)
    is_shallow = patch.runs.all(run => shallow.has_all(run))
    is_by_a_shirt = patch.runs.all(run => by_shirts.has_all(run))
    is_sliver = if is_by_a_shirt { is_narrow or is_shallow } else { is_narrow and is_shallow }
    if is_sliver { patch.paint(edit slivers) }
  }

  slivers
}

data Blame {
  // The cells whose writing hasn't been in sight since a thing that can reach them came.
  behind: Mask,
  // The things that reach such writing.
  suspects: Mask,
  // Those for which some of it is in blank cells, and not just at their own edges.
  hiders: Mask,
}

// Each region of `cells` is a thing, and `reach` gives the cells that it may be hiding.
fn Hiding.blame(self, cells: Mask, things: Things, reach: fn(Mask) -> Mask) -> Blame {
  missing = reach(cells).intersection(@missing.cells).without(@written_over)
  var behind = Mask.empty(cells.width, cells.height), suspects = copy behind, hiders = copy behind
  if missing.is_empty() { return Blame { behind, suspects, hiders } }
  for region in regions_of(cells) {
    thing = region.mask_in(@extent)
    in_reach = reach(thing).intersection(missing)
    writing = @missing.begun_by(@last_move(thing, things), in_reach)
    if writing.is_empty() { continue }
    behind = behind.union(writing)
    region.paint(edit suspects)
    if not writing.intersection(things.blank).is_empty() { region.paint(edit hiders) }
  }

  Blame { behind, suspects, hiders }
}

// Returns the look in which the newest part of the thing, or of its outline, came.
pub fn Hiding.last_move(self, take thing: Mask, things: Things) -> Size {
  around = thing.grown(1)
  max(
    @hidden.latest(around.intersection(things.hidden)),
    @outlines.latest(around.intersection(things.outlines)),
  )
}

// Returns the look in which an outlined region came. What hides no known board has always been
// there, however grain moves its outline.
pub fn Hiding.arrival_of(self, region: Mask, things: Things) -> Size {
  if region.intersection(things.known).is_empty() {
    @outlines.earliest((copy region).grown(3).intersection(things.outlines)) else 0
  } else {
    @last_move((copy region).grown(2), things)
  }
}
