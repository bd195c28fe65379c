// Counts cycles by the size of their swing.
part proofs/histogram

import ./degrees { Degrees, Swing, hundredth }
import ./ranking { Rated }
import ./survey { Survey }
import ./tally { Counts, Group }

// Bin number n has the swings from n times `width` up to, but not including, the next bin's.
pub data Histogram {
  width: Width,
  // The number of the first bin that's in view.
  first: Size,
  bins: List<Counts>,
  // The totals of the bins that are out of view on each side, if there are any.
  below: Counts?,
  above: Counts?,
}

pub type Width = Degrees where it > 0 and it.units % hundredth.units == 0
pub type RowCount = Size where it >= 1

pub fn bin_of(swing: Swing, width: Width) -> Size { swing.units / width.units }

fn bin_of_group(group: Group, width: Width) -> Size {
  group.hundredths / (width.units / hundredth.units)
}

// `counts` has just the listed cycles that are in the bins from `first` up to `end`.
spec fn counts_bins(counts: Counts, listed: [Rated], first: Int, end: Int, width: Width) -> Bool {
  (counts.full, counts.half) == tally.cycles_between(listed, first * width.units, end * width.units)
}

// Each bin and each total has just the listed cycles of its sizes. A total above has no upper
// bound.
spec fn counts_by_size(shown: Histogram, listed: [Rated]) -> Bool {
  (first, end, width) = (shown.first, shown.first + shown.bins.size, shown.width)
  (every at, bin in shown.bins { counts_bins(bin, listed, first + at, first + at + 1, width) })
    and (if shown.below is some(total) { counts_bins(total, listed, 0, first, width) })
    and (if shown.above is some(total) { counts_bins(total, listed, end, Int.max_value(), width) })
}

spec fn cycles_in(below: Counts?, bins: [Counts], above: Counts?) -> Int {
  cycles_of(below) + bins.sum(bin => bin.full + bin.half) + cycles_of(above)
}

spec fn cycles_of(total: Counts?) -> Int {
  if total is some(counts) { counts.full + counts.half } else { 0 }
}

spec fn rows_for(total: Counts?) -> Int {
  if total is none { 0 } else { 1 }
}

// If no width is chosen, it uses the narrowest round one for which all the bins fit. If they don't
// fit, those in view are around the bin of the `selected` swing.
pub fn of(
  found: Survey,
  max_rows: RowCount,
  chosen: Width? = none,
  selected: Swing = 0,
) -> Histogram {
  claim counts_by_size(result, found.listed)

  // No cycle falls outside the rows, and no row falls off the screen.
  claim cycles_in(result.below, result.bins, result.above) == found.listed.size
  claim if chosen is none or max_rows >= 3 {
    rows_for(result.below) + result.bins.size + rows_for(result.above) <= max_rows
  }

  // A chosen width is kept, whatever the record and the room. Any other leaves no bin out of view.
  claim if chosen is some(given) {
    result.width == given
  } else {
    result.first == 0 and result.below is none and result.above is none
  }

  claim if found.listed.any(item => item.cycle.swing == selected) {
    result.first <= selected.units / result.width.units < result.first + result.bins.size
  }

  width = chosen else Width.units(round_above(found.tally.largest.units / max_rows))
  count = if found.listed.is_empty() { 0 } else { bin_of(found.tally.largest, width) + 1 }
  (first, end) = in_view(count, max_rows, bin_of(selected, width))
  (below, bins, above) = add_up(found.tally.groups, width, first, end, count)
  proof groups_stand_for_cycles(found, below, bins, above, width, first, count)
  Histogram {
    width,
    first,
    bins,
    below: if first > 0 { below } else { none },
    above: if end < count { above } else { none },
  }
}

// Of `count` bins, returns the total of those before `first`, each from there up to `end`, and the
// total of the rest.
fn add_up(
  groups: [Group],
  width: Width,
  first: Size,
  end: Size,
  count: Size,
) -> (Counts, List<Counts>, Counts) {
  proved require first <= end <= count
  proved require every group in groups { group.hundredths < edge(count, width) }
  claim result.1.size == end - first
  claim share_out(groups, result.0, result.1, result.2, width, first, count)

  var bins = List.filled(end - first, Counts {}), below = Counts {}, above = Counts {}
  for done, group in groups {
    invariant bins.size == end - first
    invariant share_out(groups[..done], below, bins, above, width, first, count)

    at = bin_of_group(group, width)
    if at < first {
      below.add(group.counts)
    } else if at < end {
      bins[at - first].add(group.counts)
    } else {
      above.add(group.counts)
    }
  }

  (below, bins, above)
}

// Of `count` bins, returns the first that's in view and the one after the last. The rest take a row
// on each side that has any.
fn in_view(count: Size, rows: RowCount, selected: Size) -> (Size, Size) {
  claim result.0 <= result.1 <= count
  claim if selected < count { result.0 <= selected < result.1 }

  if count <= rows { return (0, count) }
  between = max(rows - 2, 1)
  first = selected - between / 2

  // A total is never of just one bin, since that bin could have its row.
  if first <= 1 { return (0, between + 1) }
  if first + between >= count - 1 { return (count - between - 1, count) }
  (first, first + between)
}

// Returns the number of cycles in the fullest bin, even if that's out of view.
pub fn Histogram.tallest(self, found: Survey) -> Int? {
  if @below is none and @above is none { return @bins.map(bin => bin.cycles()).max() }

  // There may be a hundred million bins, so the empty ones aren't kept.
  var cycles = Map<Size, Int>()
  for group in found.tally.groups {
    cycles.get_or_insert(bin_of_group(group, @width), 0) += group.counts.cycles()
  }

  cycles.values().max()
}

// Returns the first round number of hundredths that's greater than `limit`. Both are in units.
fn round_above(limit: Int) -> Int {
  claim result > limit and result > 0 and result % hundredth.units == 0

  var scale = 1
  loop {
    for step in [10, 15, 20, 25, 30, 40, 50, 60, 80] {
      width = step * scale
      if width > limit and width % hundredth.units == 0 { return width }
    }

    scale *= 10
  }
}
