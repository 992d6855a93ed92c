// The terms and lemmas that only the proofs in wiring.stet use.
part of wiring

spec fn Wiring.connects(self, slots: [Slot], first_counts: [Size], neighbors: [Size]) -> Bool {
  first_counts.size == slots.size and every other, slot in slots {
    every own in 0..slot.options.bands.size {
      @reaches(first_counts[other] + own, slot, own, neighbors.count(neighbor => neighbor == other))
    }
  }
}

spec fn are_positions(position_of: [u32?], bands: [Groups]) -> Bool {
  every band, found in position_of {
    if found is some(position) { position < bands.size and bands[position].band == band }
  }
}

// Whether a wiring has gained a listener for each of a neighbor's first few bands, and has lost
// nothing.
spec fn adds_listeners(
  before: Wiring,
  after: Wiring,
  neighbor: Slot,
  first: Int,
  count: Int,
) -> Bool {
  0 <= count
    and after.listeners.size == before.listeners.size + count
    and after.listeners[..before.listeners.size] == before.listeners
    and (every own, listener in after.listeners[before.listeners.size..] {
      listener.counts == first + own and listener.serves(after.bands, neighbor, own)
    })
    and only_grows(before.bands, after.bands)
}

spec fn only_grows(before: [Groups], after: [Groups]) -> Bool {
  before.size <= after.size and every i, wanted in before {
    after[i].band == wanted.band and every k in 0..band_groups {
      if has_bit(wanted.groups, k) { has_bit(after[i].groups, k) }
    }
  }
}

proof fn counts_once(listeners: [Listener], first: Int, at: Int) {
  require every own, listener in listeners { listener.counts == first + own }
  claim listeners.count(listener => listener.counts == at)
    == Int(first <= at < first + listeners.size)

  if listeners.size > 0 { counts_once(listeners[..listeners.size - 1], first, at) }
}

proof fn adding_reaches(
  before: Wiring,
  after: Wiring,
  neighbor: Slot,
  first: Int,
  at: Int,
  slot: Slot,
  own: Int,
  times: Int,
) {
  spec is_added = first <= at < first + neighbor.options.bands.size

  require adds_listeners(before, after, neighbor, first, neighbor.options.bands.size)
  require before.reaches(at, slot, own, times)
  require if is_added {
    own == at - first
      and slot.options.bands == neighbor.options.bands
      and slot.options.members == neighbor.options.members
  }

  claim after.reaches(at, slot, own, times + Int(is_added))

  spec added = after.listeners[before.listeners.size..]
  counts_once(added, first, at)
}

spec fn is_difference(changed: Bits, told: Bits, groups: u32, row: Bits, was_told: Bits) -> Bool {
  every spot: Spot {
    bits.has(told, spot) == bits.has(row, spot)
      and bits.has(changed, spot) == (bits.has(row, spot) != bits.has(was_told, spot))
      and (has_bit(groups, spot.group) or not bits.has(changed, spot))
  }
}

spec fn Listener.is_affected(self, changed_groups: [u32]) -> Bool {
  (changed_groups.get(@band) else 0) & @groups != 0
}
