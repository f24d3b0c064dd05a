// Why a bitmap's pixels can be counted from its lists, and a part has no more than the whole.
part of bitmap

pub proof fn part_is_no_larger(part: Bitmap, all: Bitmap) {
  about part.area(), all.area()
  claim if part.is_part_of(all) { part.area() <= all.area() }

  if not part.is_part_of(all) { return }
  prove every i in 0..part.groups.size {
    every k in 0..64 { part.cell(i, k).count_ones() <= all.cell(i, k).count_ones() }
  } by {
    cell_is_no_larger(part, all, i, k)
  }

  areas_compare(part.groups, part.tiles, all.groups, all.tiles)
}

proof fn cell_is_no_larger(part: Bitmap, all: Bitmap, i: Int, k: Int) {
  require part.is_part_of(all), 0 <= k < 64
  claim part.cell(i, k).count_ones() <= all.cell(i, k).count_ones()

  prove every place in 0..64 {
    if has_bit(part.cell(i, k), place) { has_bit(all.cell(i, k), place) }
  } by {
    bit_is_a_pixel(part, i, k, place)
  }

  bits.last_rank_counts_all(part.cell(i, k))
}

spec fn Group.ones_at(self, lists: [List<Tile>], k: Int) -> Int {
  @cell(list_at(lists, @list), k).count_ones()
}

proof fn areas_compare(a: [Group], lists_a: [List<Tile>], b: [Group], lists_b: [List<Tile>]) {
  require a.size == b.size
  require every i in 0..a.size {
    every k in 0..64 { a[i].ones_at(lists_a, k) <= b[i].ones_at(lists_b, k) }
  }

  claim area_of(a, lists_a) <= area_of(b, lists_b)

  prove every i in 0..a.size {
    a[i].area(list_at(lists_a, a[i].list), 64) <= b[i].area(list_at(lists_b, b[i].list), 64)
  }
}

proof fn group_has_its_tiles(group: Group, tiles: [Tile], cells: Int) {
  spec end = group.first + rank(group.mixed, cells)

  require 0 <= cells <= 64, (group.full & group.mixed) == 0, end <= tiles.size

  claim group.area(tiles, cells)
    == 64 * rank(group.full, cells) + ones_in(tiles[..end]) - ones_in(tiles[..group.first])

  bits.are_apart(group.full, group.mixed)
  if cells > 0 { group_has_its_tiles(group, tiles, cells - 1) }
}

// The last list goes from `before` to `after` as the group's tiles are added.
proof fn group_is_counted(
  groups: [Group],
  lists: [List<Tile>],
  before: [Tile],
  group: Group,
  after: [Tile],
) {
  require has_no_stray_pixels(groups, lists + [before]), (group.full & group.mixed) == 0
  require every earlier in groups {
    earlier.list != lists.size or earlier.first + rank(earlier.mixed, 64) <= before.size
  }

  require before.is_prefix_of(after), after.size == before.size + rank(group.mixed, 64)
  require if group.mixed == 0 {
    group.first == 0
  } else {
    group.list == lists.size and group.first == before.size
  }

  claim has_no_stray_pixels(groups + [group], lists + [after])

  areas_compare(groups, lists + [before], groups, lists + [after])
  areas_compare(groups, lists + [after], groups, lists + [before])
  tiles = list_at(lists + [after], group.list)
  bits.last_rank_counts_all(group.full)
  group_has_its_tiles(group, tiles, 64)
  prove group.area(tiles, 64) == 64 * group.full.count_ones() + ones_in(after) - ones_in(before)
  prove area_of(groups + [group], lists + [after])
    == area_of(groups, lists + [after]) + group.area(tiles, 64)
}

proof fn blank_tiles_add_nothing(groups: [Group], before: [List<Tile>], after: [List<Tile>]) {
  require has_no_stray_pixels(groups, before)
  require before.sum(list => ones_in(list)) == after.sum(list => ones_in(list))
  require every list: u32 {
    every at: Size {
      (list_at(before, list).get(at) else 0) == (list_at(after, list).get(at) else 0)
    }
  }

  claim has_no_stray_pixels(groups, after)

  areas_compare(groups, before, groups, after)
  areas_compare(groups, after, groups, before)
}

proof fn full_cells_are_counted(before: [Group], after: [Group], lists: [List<Tile>]) {
  require has_no_stray_pixels(before, lists), before.is_prefix_of(after)
  require every i in before.size..after.size { after[i].mixed == 0 and after[i].first == 0 }
  decreases after.size
  claim has_no_stray_pixels(after, lists)

  if after.size > before.size {
    (rest, last) = (after[..after.size - 1], after[after.size - 1])
    full_cells_are_counted(before, rest, lists)
    bits.last_rank_counts_all(last.full)
    bits.last_rank_counts_all(0)
    group_has_its_tiles(last, list_at(lists, last.list), 64)
    prove area_of(after, lists) == area_of(rest, lists) + 64 * last.full.count_ones()
  } else {
    prove after == before
  }
}
