part of catalog

proof fn a_part_has_no_more(onsets: [Onset], from: Int, part_from: Int, part_end: Int, end: Int) {
  require 0 <= from <= part_from <= part_end <= end <= onsets.size
  claim stations_of(onsets[part_from..part_end]).size() <= stations_of(onsets[from..end]).size()
}

// The triggers that made `one`'s event are free in `other` too, so they're enough there as well.
proof fn declares_no_later(one: Catalog, other: Catalog, count: Int, index: Int) {
  require begin_alike(one, other, count), carries_over(one, other, count, index - 1)
  require 0 <= index < one.groups.size, one.groups[index].deciding < count
  claim index < other.groups.size
    and other.groups[index].first <= one.groups[index].first
    and other.groups[index].deciding <= one.groups[index].deciding

  group = one.groups[index]
  prove other.onsets[group.deciding].time - other.onsets[group.first].time <= other.window
  prove any it in other.groups { it.first <= group.first < it.end }
  theirs = other.groups[index]
  if theirs.deciding > group.deciding {
    a_part_has_no_more(other.onsets, theirs.first, group.first, group.deciding + 1, theirs.deciding)
  }
}
