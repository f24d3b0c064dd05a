// Tells the pattern on a pale shirt from writing. Both are drawn, but only writing shows that the
// board is in view.
//
// A thing's print comes with it, while writing comes after its outline or its head last moved.
part of hiding

pub data Clothes {
  // The cells in which a mark may be a print.
  reach: Mask,
  // Those in which a print shows that the board isn't in view.
  covered: Mask,
}

// It's called after `follow`. Takes the regions that may be shirts, the cells with marks that have
// just come, and those with any.
pub fn Hiding.find_prints(
  edit self,
  shirts: [Mask],
  fresh: Mask,
  marked: Mask,
  things: Things,
) -> Clothes {
  // A print that has gone may come back before it has been erased.
  kept = marked.union(@missing.cells).union(@dressed)
  @strays.follow(kept.intersection(@strays.cells).union(fresh))

  var worn = Mask.empty(fresh.width, fresh.height), reach = copy worn, covered = copy worn
  for shirt in shirts {
    // What hides no known board has always been there, however grain moves its outline.
    came = if shirt.intersection(things.known).is_empty() {
      @outlines.earliest((copy shirt).grown(3).intersection(things.outlines)) else 0
    } else {
      @last_move((copy shirt).grown(2), things)
    }

    if not @prints_in(shirt, came, marked).is_empty() { worn = worn.union(shirt) }
  }

  // A card mustn't hold back all that's below it for good, unless writing went as it came.
  bodiless = @covering_heads.union(things.heads.bodiless)
  in_doubt = under_heads(bodiless, @extent).union(things.doubtful)
  for region in regions_of(bodiless.union(things.heads.with_bodies)) {
    head = region.mask_like(fresh)
    (below, came) = (below_chin(head, @extent), @last_move(head, things))
    trunk = pale_trunk(head, below.intersection(things.known), things.doubtful, @extent)
    lower = @prints_in(trunk, came, marked)
    prints = @prints_in(below.intersection(in_doubt), came, marked).union(lower)
    if prints.is_empty() { continue }
    shirt = under_heads(head, @extent)
    reach = reach.union(shirt)
    covered = covered.union(prints.grown(2))
    lost = @missing.begun_by(came, trunk.intersection(@missing.cells))
    if not head.intersection(@covering_heads).is_empty()
        or not (lower.is_empty() or lost.is_empty()) {
      covered = covered.union(shirt)
    }
  }

  @worn = worn
  covered = worn.grown(2).union(covered)
  @dressed = reach.union(covered)
  Clothes { reach: @dressed, covered }
}

// Returns the cells of a `place` whose marks came by that `look`, or may have swayed from there.
fn Hiding.prints_in(self, place: Mask, look: Size, marked: Mask) -> Mask {
  strays = @strays.cells.intersection(place)
  @strays.begun_by(look, strays).grown(2).intersection(strays).intersection(marked)
}

// Takes the cells that have shown the board. Their marks are writing.
pub fn Hiding.trust(edit self, legible: Mask) {
  @strays.cells = @strays.cells.without(legible.without(@missing.cells))
}

// The cells whose marks haven't been seen to be on the board.
pub fn Hiding.stray_cells(self) -> read Mask { @strays.cells }
