// Adds up the listed cycles for each hundredth of a degree. No bin is narrower, so any histogram
// can be made from these few totals.
import ./degrees { Swing, hundredth }
import ./ranking { Rated }

pub data Bin { full: Size = 0, half: Size = 0, wear: F64 = 0.0 }

pub fn Bin.cycles(self) -> Int { @full + @half }

pub fn Bin.add(edit self, other: Bin) {
  @full += other.full
  @half += other.half
  @wear += other.wear
}

// The cycles whose swings round down to this many hundredths.
pub data Group { hundredths: Size, counts: Bin = Bin {} }

pub data Tally { groups: List<Group>, largest: Swing }

pub spec fn full_in(groups: [Group], low: Int, high: Int) -> Int {
  groups.sum(group => if low <= group.hundredths < high { group.counts.full } else { 0 })
}

pub spec fn half_in(groups: [Group], low: Int, high: Int) -> Int {
  groups.sum(group => if low <= group.hundredths < high { group.counts.half } else { 0 })
}

pub spec fn is_within(item: Rated, low: Int, high: Int) -> Bool {
  low * hundredth.units <= item.cycle.swing.units < high * hundredth.units
}

// The groups from `low` up to `high` count just the listed cycles of those sizes.
pub spec fn agree(groups: [Group], listed: [Rated], low: Int, high: Int) -> Bool {
  full_in(groups, low, high)
      == listed.count(item => item.cycle.closes_at is not none and is_within(item, low, high))
    and half_in(groups, low, high)
      == listed.count(item => item.cycle.closes_at is none and is_within(item, low, high))
}

pub spec fn is_tally_of(tally: Tally, listed: [Rated]) -> Bool {
  (every low: Int {
    every high: Int { agree(tally.groups, listed, low, high) }
  })
    and tally.groups.sum(group => group.counts.full + group.counts.half) == listed.size
    and listed.all(item => item.cycle.swing <= tally.largest)
    and tally.groups.all(group => group.hundredths * hundredth.units <= tally.largest.units)
    and (tally.groups.size == 0) == (listed.size == 0)
}

pub fn of(listed: [Rated]) -> Tally {
  claim is_tally_of(result, listed)

  var groups = List<Group>(), places = Map<Size, Size>(), largest: Swing = 0
  for done, item in listed {
    invariant every hundredths, at in places {
      at < groups.size and groups[at].hundredths == hundredths
    }

    invariant is_tally_of(Tally { groups, largest }, listed[..done])

    hundredths = item.cycle.swing.units / hundredth.units
    at = places.get_or_insert(hundredths, groups.size)
    if at == groups.size { groups.push(Group { hundredths }) }
    (full, half) = if item.cycle.is_full() { (1, 0) } else { (0, 1) }
    groups[at].counts.add(Bin { full, half, wear: item.wear })
    largest = max(largest, item.cycle.swing)
  }

  Tally { groups, largest }
}
