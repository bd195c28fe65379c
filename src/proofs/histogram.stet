// Why adding up the tally's groups gives each bin the right cycles.
part of histogram

// The hundredth at which a bin starts.
spec fn edge(bin: Int, width: Width) -> Int { bin * (width.units / hundredth.units) }

// `counts` adds up the groups that are in the bins from `first` up to `end`.
spec fn adds_up(counts: Counts, groups: [Group], first: Int, end: Int, width: Width) -> Bool {
  (counts.full, counts.half) == tally.groups_between(groups, edge(first, width), edge(end, width))
}

// Each group is added to the one bin or total that it belongs in.
spec fn share_out(
  groups: [Group],
  below: Counts,
  bins: [Counts],
  above: Counts,
  width: Width,
  first: Int,
  count: Int,
) -> Bool {
  end = first + bins.size
  (every at, bin in bins { adds_up(bin, groups, first + at, first + at + 1, width) })
    and adds_up(below, groups, 0, first, width)
    and adds_up(above, groups, end, count, width)
    and cycles_in(below, bins, above) == groups.sum(group => group.counts.full + group.counts.half)
    and (first > 0 or cycles_of(below) == 0)
    and (end < count or cycles_of(above) == 0)
}

// A bin is a whole number of hundredths, so a group is never split between two.
proof fn groups_fill_bins(found: Survey, counts: Counts, first: Int, end: Int, width: Width) {
  require 0 <= edge(first, width) <= edge(end, width) <= Int.max_value()
  require adds_up(counts, found.tally.groups, first, end, width)
  claim counts_bins(counts, found.listed, first, end, width)
}

proof fn groups_stand_for_cycles(
  found: Survey,
  below: Counts,
  bins: [Counts],
  above: Counts,
  width: Width,
  first: Size,
  count: Size,
) {
  require first + bins.size <= count and edge(count, width) <= Int.max_value()
  require every item in found.listed { item.cycle.swing.units < count * width.units }
  require share_out(found.tally.groups, below, bins, above, width, first, count)
  claim counts_bins(below, found.listed, 0, first, width)
  claim counts_bins(above, found.listed, first + bins.size, Int.max_value(), width)
  claim every at, bin in bins {
    counts_bins(bin, found.listed, first + at, first + at + 1, width)
  } by {
    groups_fill_bins(found, bin, first + at, first + at + 1, width)
  }

  groups_fill_bins(found, below, 0, first, width)
  groups_fill_bins(found, above, first + bins.size, count, width)
}
