// Adds up the listed cycles for each hundredth of a degree. No bin is narrower, so any histogram
// can be made from these few totals.
import ./degrees { Swing, hundredth }
import ./ranking { Rated }

// How many cycles there are in some range of sizes, and their wear.
pub data Counts { full: Size = 0, half: Size = 0, wear: F64 = 0.0 }

pub fn Counts.cycles(self) -> Int { @full + @half }

pub fn Counts.add(edit self, other: Counts) {
  @full += other.full
  @half += other.half
  @wear += other.wear
}

// The cycles whose swings round down to this many hundredths.
pub data Group { hundredths: Size, counts: Counts = Counts {} }

pub data Tally { groups: List<Group>, largest: Swing }

// The numbers of full and of half cycles whose swing is at least `low` and less than `high`, which
// are in a Swing's units. Every claim about a group, a bin or a total is in these terms.
pub spec fn cycles_between(listed: [Rated], low: Int, high: Int) -> (Int, Int) {
  (
    listed.count(item => low <= item.cycle.swing.units < high and item.cycle.closes_at is not none),
    listed.count(item => low <= item.cycle.swing.units < high and item.cycle.closes_at is none),
  )
}

// The same two numbers as the groups give them, where `low` and `high` are in hundredths.
pub spec fn groups_between(groups: [Group], low: Int, high: Int) -> (Int, Int) {
  (
    groups.sum(group => if low <= group.hundredths < high { group.counts.full } else { 0 }),
    groups.sum(group => if low <= group.hundredths < high { group.counts.half } else { 0 }),
  )
}

pub spec fn is_tally_of(tally: Tally, listed: [Rated]) -> Bool {
  (every low: Int {
    every high: Int {
      groups_between(tally.groups, low, high)
        == cycles_between(listed, low * hundredth.units, high * hundredth.units)
    }
  })
    and tally.groups.sum(group => group.counts.full + group.counts.half) == listed.size
    and listed.all(item => item.cycle.swing <= tally.largest)
    and tally.groups.all(group => group.hundredths * hundredth.units <= tally.largest.units)
    and (tally.groups.size == 0) == (listed.size == 0)
}

pub fn of(listed: [Rated]) -> Tally {
  claim is_tally_of(result, listed)

  var groups = List<Group>(), places = Map<Size, Size>(), largest: Swing = 0
  for done, item in listed {
    invariant every hundredths, at in places {
      at < groups.size and groups[at].hundredths == hundredths
    }

    invariant is_tally_of(Tally { groups, largest }, listed[..done])

    hundredths = item.cycle.swing.units / hundredth.units
    at = places.get_or_insert(hundredths, groups.size)
    if at == groups.size { groups.push(Group { hundredths }) }
    (full, half) = if item.cycle.is_full() { (1, 0) } else { (0, 1) }
    groups[at].counts.add(Counts { full, half, wear: item.wear })
    largest = max(largest, item.cycle.swing)
  }

  Tally { groups, largest }
}
