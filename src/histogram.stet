// Counts cycles by the size of their swing.
import ./degrees { Degrees, Swing, hundredth }
import ./ranking { Rated }
import ./survey { Survey }
import ./tally { Bin, Group }

// Bin number n has the swings from n times `width` up to, but not including, the next bin's.
pub data Histogram {
  width: Width,
  // The number of the first bin that's in view.
  first: Size,
  bins: List<Bin>,
  // The totals of the bins that are out of view on each side, if there are any.
  below: Bin?,
  above: Bin?,
}

pub type Width = Degrees where it > 0 and it.units % hundredth.units == 0
pub type RowCount = Size where it >= 1

pub fn bin_of(swing: Swing, width: Width) -> Size { swing.units / width.units }

fn bin_of_group(group: Group, width: Width) -> Size {
  group.hundredths / (width.units / hundredth.units)
}

// The hundredth at which a bin starts.
spec fn edge(bin: Int, width: Width) -> Int { bin * (width.units / hundredth.units) }

// `total` adds up the groups that are in the bins from `first` up to `end`.
spec fn adds_up(total: Bin, groups: [Group], first: Int, end: Int, width: Width) -> Bool {
  total.full == tally.full_in(groups, edge(first, width), edge(end, width))
    and total.half == tally.half_in(groups, edge(first, width), edge(end, width))
}

// A bin is a whole number of hundredths, so a group is never split between two.
proof fn groups_fill_bins(found: Survey, total: Bin, first: Int, end: Int, width: Width) {
  require 0 <= edge(first, width) <= edge(end, width) <= Int.max_value()
  require adds_up(total, found.tally.groups, first, end, width)
  claim total.full == found.listed.count(
    item => item.cycle.closes_at is not none
      and not is_below(item, first, width)
      and is_below(item, end, width)
  )
  claim total.half == found.listed.count(
    item => item.cycle.closes_at is none
      and not is_below(item, first, width)
      and is_below(item, end, width)
  )

  prove edge(first, width) * hundredth.units == first * width.units
  prove edge(end, width) * hundredth.units == end * width.units

  prove tally.agree(found.tally.groups, found.listed, edge(first, width), edge(end, width))
}

spec fn is_in_bin(item: Rated, bin: Int, width: Width) -> Bool {
  bin * width.units <= item.cycle.swing.units < (bin + 1) * width.units
}

spec fn is_below(item: Rated, bin: Int, width: Width) -> Bool {
  item.cycle.swing.units < bin * width.units
}

spec fn totals_below(total: Bin, listed: [Rated], bin: Int, width: Width) -> Bool {
  total.full
      == listed.count(item => item.cycle.closes_at is not none and is_below(item, bin, width))
    and total.half
      == listed.count(item => item.cycle.closes_at is none and is_below(item, bin, width))
}

spec fn totals_above(total: Bin, listed: [Rated], bin: Int, width: Width) -> Bool {
  total.full
      == listed.count(item => item.cycle.closes_at is not none and not is_below(item, bin, width))
    and total.half
      == listed.count(item => item.cycle.closes_at is none and not is_below(item, bin, width))
}

spec fn cycles_in(total: Bin?) -> Int {
  if total is some(bin) { bin.full + bin.half } else { 0 }
}

spec fn rows_for(total: Bin?) -> Int {
  if total is none { 0 } else { 1 }
}

// If no width is chosen, it uses the narrowest round one for which all the bins fit. If they don't
// fit, those in view are around the bin of the `selected` swing.
pub fn of(
  found: Survey,
  max_rows: RowCount,
  chosen: Width? = none,
  selected: Swing = 0,
) -> Histogram {
  claim every at, bin in result.bins {
    bin.full == found.listed.count(
      item => item.cycle.closes_at is not none and is_in_bin(item, result.first + at, result.width)
    )
      and bin.half == found.listed.count(
        item => item.cycle.closes_at is none and is_in_bin(item, result.first + at, result.width)
      )
  }

  claim if result.below is some(total) {
    totals_below(total, found.listed, result.first, result.width)
  }

  claim if result.above is some(total) {
    totals_above(total, found.listed, result.first + result.bins.size, result.width)
  }

  // No cycle falls outside the rows, and no row falls off the screen.
  claim cycles_in(result.below)
      + result.bins.sum(bin => bin.full + bin.half)
      + cycles_in(result.above)
    == found.listed.size
  claim if chosen is none or max_rows >= 3 {
    rows_for(result.below) + result.bins.size + rows_for(result.above) <= max_rows
  }

  // A chosen width is kept, whatever the record and the room. Any other leaves no bin out of view.
  claim if chosen is some(given) {
    result.width == given
  } else {
    result.first == 0 and result.below is none and result.above is none
  }

  claim if found.listed.any(item => item.cycle.swing == selected) {
    result.first <= selected.units / result.width.units < result.first + result.bins.size
  }

  (groups, largest) = (found.tally.groups[..], found.tally.largest)
  width = chosen else Width.units(round_above(largest.units / max_rows))
  count = if found.listed.is_empty() { 0 } else { bin_of(largest, width) + 1 }
  (first, end) = in_view(count, max_rows, bin_of(selected, width))

  var bins = List.filled(end - first, Bin {}), below = Bin {}, above = Bin {}
  prove every item in found.listed { is_below(item, count, width) }
  prove every group in groups { group.hundredths < edge(count, width) }
  for done, group in groups {
    invariant bins.size == end - first
    invariant every at, bin in bins {
      adds_up(bin, groups[..done], first + at, first + at + 1, width)
    }

    invariant adds_up(below, groups[..done], 0, first, width)
    invariant adds_up(above, groups[..done], end, count, width)
    invariant cycles_in(below) + bins.sum(bin => bin.full + bin.half) + cycles_in(above)
      == groups[..done].sum(seen => seen.counts.full + seen.counts.half)
    invariant (first > 0 or cycles_in(below) == 0) and (end < count or cycles_in(above) == 0)

    at = bin_of_group(group, width)
    if at < first {
      below.add(group.counts)
    } else if at < end {
      bins[at - first].add(group.counts)
    } else {
      above.add(group.counts)
    }
  }

  proof groups_fill_bins(found, below, 0, first, width)
  proof groups_fill_bins(found, above, end, count, width)
  prove every at, bin in bins {
    bin.full == found.listed.count(
      item => item.cycle.closes_at is not none and is_in_bin(item, first + at, width)
    )
      and bin.half == found.listed.count(
        item => item.cycle.closes_at is none and is_in_bin(item, first + at, width)
      )
  } by {
    groups_fill_bins(found, bin, first + at, first + at + 1, width)
  }

  Histogram {
    width,
    first,
    bins,
    below: if first > 0 { below } else { none },
    above: if end < count { above } else { none },
  }
}

// Of `count` bins, returns the first that's in view and the one after the last. The rest take a row
// on each side that has any.
fn in_view(count: Size, rows: RowCount, selected: Size) -> (Size, Size) {
  claim result.0 <= result.1 <= count
  claim if selected < count { result.0 <= selected < result.1 }

  if count <= rows { return (0, count) }
  between = max(rows - 2, 1)
  first = selected - between / 2

  // A total is never of just one bin, since that bin could have its row.
  if first <= 1 { return (0, between + 1) }
  if first + between >= count - 1 { return (count - between - 1, count) }
  (first, first + between)
}

// Returns the number of cycles in the fullest bin, even if that's out of view.
pub fn Histogram.tallest(self, found: Survey) -> Int? {
  if @below is none and @above is none { return @bins.map(bin => bin.cycles()).max() }

  // There may be a hundred million bins, so the empty ones aren't kept.
  var counts = Map<Size, Int>()
  for group in found.tally.groups {
    counts.get_or_insert(bin_of_group(group, @width), 0) += group.counts.cycles()
  }

  counts.values().max()
}

// Returns the first round number of hundredths that's greater than `limit`. Both are in units.
fn round_above(limit: Int) -> Int {
  claim result > limit and result > 0 and result % hundredth.units == 0

  var scale = 1
  loop {
    for step in [10, 15, 20, 25, 30, 40, 50, 60, 80] {
      width = step * scale
      if width > limit and width % hundredth.units == 0 { return width }
    }

    scale *= 10
  }
}
