// Tells the pattern on a pale shirt from writing. Both are drawn, but only writing shows that the
// board is in view.
//
// A thing's print comes with it, while writing comes after its outline or its head last moved.
import ./extent { Extent }
import ./heads { under_heads }
import ./hiding { Hiding, Things }
import ./mask { Mask }
import ./onsets { Onsets }

pub type Prints {
  extent: Extent,
  // The cells whose marks haven't been seen to be on the board. Each may be writing or a print.
  pub readonly unconfirmed: Onsets,
  // The outlined regions in which some of those marks came with the outline, and so are a print.
  pub readonly printed_shirts: Mask,
  // All the cells in which a mark may be a print: in or beside those regions, and under any head
  // that has a print below it.
  pub readonly reach: Mask,
}

pub fn Prints.new(extent: Extent) -> Prints {
  (columns, rows) = (extent.columns(), extent.rows())
  empty = Mask.empty(columns, rows)
  Prints { extent, unconfirmed: Onsets.new(columns, rows), printed_shirts: empty, reach: empty }
}

// Takes the regions that may be shirts, the cells with marks that have just come, and those with
// any. `hiding` has to have followed this frame. Returns the cells in which a print shows that the
// board isn't in view.
pub fn Prints.follow(
  edit self,
  shirts: [Mask],
  fresh: Mask,
  marked: Mask,
  things: Things,
  hiding: Hiding,
) -> Mask {
  // A print that has gone may come back before it has been erased.
  kept = marked.union(hiding.missing.cells).union(@reach)
  @unconfirmed.follow(kept.intersection(@unconfirmed.cells).union(fresh))

  var printed = Mask.empty(fresh.width, fresh.height)
  for shirt in shirts {
    prints = @prints_in(shirt, hiding.arrival_of(shirt, things), marked)
    if not prints.is_empty() { printed = printed.union(shirt) }
  }

  (near_heads, behind_heads) = @below_heads(marked, things, hiding)
  covered = printed.grown(2).union(behind_heads)
  @printed_shirts = printed
  @reach = near_heads.union(covered)
  covered
}

// Looks for the prints of shirts that have no outline. Returns the cells in which a mark may be
// one, and those that the shirts cover.
fn Prints.below_heads(self, marked: Mask, things: Things, hiding: Hiding) -> (Mask, Mask) {
  var reach = Mask.empty(marked.width, marked.height), covered = copy reach
  things.heads.each_head(hiding.covering_heads, things.known, things.doubtful, @extent, head => {
    came = hiding.last_move(head.middle, things)
    lower = @prints_in(head.trunk, came, marked)
    prints = @prints_in(head.chest, came, marked).union(lower)
    if prints.is_empty() { return }
    shirt = under_heads(head.middle, @extent)
    reach = reach.union(shirt)
    covered = covered.union(prints.grown(2))

    // A card mustn't hold back all that's below it for good, unless writing went as it came.
    lost = hiding.missing.begun_by(came, head.trunk.intersection(hiding.missing.cells))
    is_covering = not head.middle.intersection(hiding.covering_heads).is_empty()
    if is_covering or not (lower.is_empty() or lost.is_empty()) { covered = covered.union(shirt) }
  })

  (reach, covered)
}

// Returns the cells of a `place` whose marks came by that `look`, or may have swayed from there.
fn Prints.prints_in(self, place: Mask, look: Size, marked: Mask) -> Mask {
  cells = @unconfirmed.cells.intersection(place)
  @unconfirmed.begun_by(look, cells).grown(2).intersection(cells).intersection(marked)
}

// Takes the cells that have shown the board. Their marks are writing.
pub fn Prints.confirm(edit self, legible: Mask, hiding: Hiding) {
  @unconfirmed.remove(legible.without(hiding.missing.cells))
}
