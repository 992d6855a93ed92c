// Which of the board's counts a slot's move affects, and how they're told of it.
import parallel
import ./bits {
  Bits, Groups, Spot, band_groups, both, groups_in, has_in, only_one, whole_groups, without,
}
import ./board { Slot }
import ./counts { Counts, is_stepped, step_of }
import ./judge { Judge }

part proofs/wiring

// What a slot's moves affect.
pub data Wiring {
  first_counts: Size,   // Where its own bands start in the board's counts.
  first_told: Size,     // Where its part of the board's `told` starts.
  bands: List<Groups>,  // The table's groups that hold an option of a neighbor.
  listeners: List<Listener>,
  work: Int,  // What it counts for to tell the neighbors of a move.
}

// One of a wiring's bands, a neighbor's groups in it, and where its counts for that band are.
pub data Listener { band: u32, groups: u32, counts: u32 }

// Whether runs of these sizes, from these starts, come one after another.
pub spec fn are_in_a_row(starts: [Size], sizes: [Int]) -> Bool {
  starts.size == sizes.size
    and (every i, start in starts { start + sizes[i] <= 1 << 56 })
    and every j in 0..starts.size {
      every i in 0..j { starts[i] + sizes[i] <= starts[j] }
    }
}

fn starts_of(sizes: [Int]) -> List<Size> {
  proved require every size in sizes { size >= 0 }
  claim are_in_a_row(result, sizes)

  var starts = List<Size>(), end: Size = 0
  for done, size in sizes {
    invariant are_in_a_row(starts, sizes[..done])
      and every i in 0..done { starts[i] + sizes[i] <= end }

    starts.push(end)
    end += size
  }

  starts
}

// Whether a listener hears of all the groups in which a slot's band has options.
pub spec fn Listener.serves(self, bands: [Groups], slot: Slot, own: Int) -> Bool {
  0 <= own < slot.options.bands.size
    and @groups == groups_in(slot.options.members[own])
    and bands.get(@band) is some(wanted)
    and wanted.band == slot.options.bands[own]
    and every k in 0..band_groups {
      if has_bit(@groups, k) { has_bit(wanted.groups, k) }
    }
}

// Whether the counts at `at`, which are for one band of a slot, have this many listeners, and they
// all serve it.
pub spec fn Wiring.reaches(self, at: Int, slot: Slot, own: Int, times: Int) -> Bool {
  @listeners.count(listener => listener.counts == at) == times and every listener in @listeners {
    if listener.counts == at { listener.serves(@bands, slot, own) }
  }
}

// Whether no two slots share any counts or any of `told`, and each reaches just its neighbors'
// counts.
pub spec fn are_wired(wirings: [Wiring], slots: [Slot]) -> Bool {
  wirings.size == slots.size
    and (every i, wiring in wirings {
      wiring.first_counts + slots[i].options.bands.size <= 1 << 56
    })
    and (every j in 0..slots.size {
      every i in 0..j {
        wirings[i].first_counts + slots[i].options.bands.size <= wirings[j].first_counts
          and wirings[i].first_told + wirings[i].bands.size <= wirings[j].first_told
      }
    })
    and every i, wiring in wirings {
      wiring.connects(slots, wirings.map(each => each.first_counts), slots[i].neighbors)
    }
}

pub fn wirings_of(judge: Judge, slots: [Slot]) -> List<Wiring> {
  claim are_wired(result, slots)

  first_counts = starts_of(slots.map(slot => Int(slot.options.bands.size)))
  var wirings = parallel.filled_by(slots.size, slot => wiring_of(judge, slots, first_counts, slot))
  first_told = starts_of(wirings.map(wiring => Int(wiring.bands.size)))
  spec unplaced = wirings
  for slot, edit wiring in wirings {
    invariant every i, each in wirings {
      each == Wiring { ..unplaced[i], first_told: each.first_told }
    }

    invariant every done in 0..slot { wirings[done].first_told == first_told[done] }

    wiring.first_told = first_told[slot]
  }

  prove wirings.map(each => each.first_counts) == first_counts
  wirings
}

// An essential neighbor counts for this much more, since it's told by itself.
const essential_work = 128

fn work_of(judge: Judge, slots: [Slot], slot: Size) -> Int {
  claim result >= 0

  var work = 0
  for neighbor in slots[slot].neighbors {
    work += 32 + slots[neighbor].options.count()
    if judge.standing(slots[slot].role, slots[neighbor].role) is not :ordinary {
      work += essential_work
    }
  }

  work
}

fn wiring_of(judge: Judge, slots: [Slot], first_counts: [Size], slot: Size) -> Wiring {
  proved require are_in_a_row(first_counts, slots.map(each => Int(each.options.bands.size)))
  claim slot < slots.size and result.first_counts == first_counts[slot]
  claim result.connects(slots, first_counts, slots[slot].neighbors)

  var wiring = Wiring {
    first_counts: first_counts[slot],
    first_told: 0,
    bands: [],
    listeners: [],
    work: work_of(judge, slots, slot),
  }

  var position_of = List<u32?>.filled(judge.table.band_count, none)
  for done, neighbor in slots[slot].neighbors {
    invariant wiring.connects(slots, first_counts, slots[slot].neighbors[..done])

    spec before = wiring
    wiring.add(slots[neighbor], first_counts[neighbor], edit position_of)
    prove every other, each in slots {
      every own in 0..each.options.bands.size {
        wiring.reaches(
          first_counts[other] + own,
          each,
          own,
          slots[slot].neighbors[..done + 1].count(n => n == other),
        )
      }
    } by {
      spec times = slots[slot].neighbors[..done].count(n => n == other)
      adding_reaches(
        before,
        wiring,
        slots[neighbor],
        first_counts[neighbor],
        first_counts[other] + own,
        each,
        own,
        times,
      )
    }
  }

  wiring
}

// Adds a listener for each of a neighbor's bands.
fn Wiring.add(edit self, neighbor: Slot, first_counts: Size, edit position_of: [u32?]) {
  proved require are_positions(position_of, @bands)
  claim are_positions(position_of, @bands)
  claim adds_listeners(old self, self, neighbor, first_counts, neighbor.options.bands.size)

  for own, band in neighbor.options.bands {
    groups = neighbor.options.groups_in_band(own)
    position = want(edit @bands, Groups { band, groups }, edit position_of)
    @listeners.push(Listener { band: position, groups, counts: u32(first_counts + own) })
  }
}

// Adds some groups to the bands, and returns their band's position.
inline fn want(edit bands: List<Groups>, wanted: Groups, edit position_of: [u32?]) -> u32 {
  proved require are_positions(position_of, bands)
  claim are_positions(position_of, bands), only_grows(old bands, bands)
  claim result < bands.size and bands[result].band == wanted.band
  claim every k in 0..band_groups {
    if has_bit(wanted.groups, k) { has_bit(bands[result].groups, k) }
  }

  position = position_of[wanted.band] else u32(bands.size)
  if position == bands.size { bands.push(Groups { band: wanted.band, groups: 0 }) }
  bands[position].groups |= wanted.groups
  position_of[wanted.band] = position
  position
}

// How a listener's count at a spot changes, when it hears `row` in place of `told`.
pub spec fn Listener.effect(self, row: [Bits], told: [Bits], spot: Spot) -> Int {
  if not has_bit(@groups, spot.group) { return 0 }
  Int(has_in(row, @band, spot)) - Int(has_in(told, @band, spot))
}

// How many listeners step the count at a band and a spot this way.
pub spec fn steppers(
  listeners: [Listener],
  row: [Bits],
  told: [Bits],
  band: Int,
  spot: Spot,
  step: Int,
) -> Int {
  listeners.count(listener => listener.counts == band and listener.effect(row, told, spot) == step)
}

// Whether a count took all of its listeners' steps. That only fails if they'd take it below 0.
pub spec fn is_told(
  before: Counts,
  after: Counts,
  listeners: [Listener],
  row: [Bits],
  told: [Bits],
  band: Int,
  spot: Spot,
) -> Bool {
  falls = steppers(listeners, row, told, band, spot, -1)
  before.value(band, spot) < falls
    or after.value(band, spot)
      == before.value(band, spot) + steppers(listeners, row, told, band, spot, 1) - falls
}

// Room for telling of one move.
pub data Room { changed_groups: List<u32>, affected: List<u32> }

// Steps the listeners' counts by the difference between a row and what they were last told. It
// leaves that difference in the row.
pub simd fn tell(
  listeners: [Listener],
  edit row: [Bits],
  edit told: [Bits],
  edit counts: Counts,
  edit room: Room,
) {
  require told.size == row.size
  claim every band in 0..row.size {
    every spot: Spot { has_in(told, band, spot) == has_in(old row, band, spot) }
  }

  claim every band: Size {
    every spot: Spot {
      is_told(old counts, counts, listeners, old row, old told, band, spot)
    }
  }

  edit changed_groups = room.changed_groups[..row.size]
  take_difference(edit row, edit told, edit changed_groups)
  count = pick_affected(listeners, changed_groups, edit room.affected[..listeners.size])
  spec affected = listeners.filter(listener => listener.is_affected(changed_groups))
  for done, i in room.affected[..count] {
    invariant every band: Size {
      every spot: Spot {
        is_told(old counts, counts, affected[..done], old row, old told, band, spot)
      }
    }

    listener = listeners[i]
    changed = both(row[listener.band], whole_groups(listener.groups))
    falling = without(changed, told[listener.band])
    prove every spot: Spot {
      step_of(changed, falling, spot) == listener.effect(old row, old told, spot)
    }

    counts.step(listener.counts, changed, falling)
  }

  prove every band: Size {
    every spot: Spot {
      is_told(old counts, counts, listeners, old row, old told, band, spot)
    }
  } by {
    prove is_told(old counts, counts, affected, old row, old told, band, spot)
    prove every listener in listeners {
      listener.is_affected(changed_groups) or listener.effect(old row, old told, spot) == 0
    }
  }
}

inline fn take_difference(edit row: [Bits], edit told: [Bits], edit changed_groups: [u32]) {
  require told.size == row.size, changed_groups.size == row.size
  claim every band in 0..row.size {
    is_difference(row[band], told[band], changed_groups[band], (old row)[band], (old told)[band])
  }

  for band in 0..row.size {
    changed = only_one(row[band], told[band])
    told[band] = only_one(told[band], changed)
    row[band] = changed
    changed_groups[band] = groups_in(changed)
  }
}

// Lists the listeners that have a changed group, and returns how many there are. Picking these out
// first takes no branch that's hard to predict.
inline fn pick_affected(
  listeners: [Listener],
  changed_groups: [u32],
  edit affected: [u32],
) -> Size {
  spec wanted = listeners.filter(listener => listener.is_affected(changed_groups))
  claim result == wanted.size and result <= affected.size
  claim every k in 0..result { listeners.get(affected[k]) == wanted[k] }

  var count: Size = 0
  for i, listener in listeners {
    spec so_far = listeners[..i].filter(each => each.is_affected(changed_groups))

    invariant count == so_far.size and count <= affected.size

    affected[count] = u32(i)
    count += Int(changed_groups[listener.band] & listener.groups != 0)
  }

  count
}
