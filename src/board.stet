// The state of a search: which option each color has been given so far, and what each of its other
// options would cost.
import parallel
import ./bits { Bits, Groups, both, whole_groups, without, groups_in, no_bits, only_one }
import ./clashes { Candidate, Clashes }
import ./costs { Problem }
import ./counts { Counts }
import ./options { Options }

// One color to choose.
pub data Slot {
  options: read Options,
  fixed: List<Candidate>,  // The colors that it must be told apart from, and that can't change.
  neighbors: List<Size>,   // The other slots that it must be told apart from.
}

// An option for each slot, and the cost of them all.
pub data Solution { picks: List<Size>, cost: Int }

// What a slot's moves affect.
type Wiring {
  first_counts: Size,   // Where its own bands start in the board's counts.
  first_told: Size,     // Where its part of the board's `told` starts.
  bands: List<Groups>,  // The table's groups that hold an option of a neighbor.
  listeners: List<Listener>,
  work: Int,  // What it counts for to tell the neighbors of a move.
}

// One of a wiring's bands, a neighbor's groups in it, and where its counts for that band are.
data Listener { band: u32, groups: u32, counts: u32 }

pub type Board {
  pub readonly table: read Clashes,
  pub readonly slots: [Slot],
  wirings: Frozen<List<Wiring>>,

  // The cost of one clash. It's more than all changes together, so fewer clashes always cost less.
  pub readonly penalty: Int,
  pub readonly picks: List<Size?>,

  // For each option of each slot, how many fixed or placed neighbors it clashes with.
  clash_counts: Counts,

  // What each slot's pick clashes with in its wiring's bands, as the neighbors were last told.
  told: List<Bits>,

  // The changes of the placed slots, and the penalties for their clashes.
  pub readonly cost: Int = 0,

  // How many options a plain search would have looked at by now, roughly. A search is limited by
  // this and not by the clock, so that it gives the same answer on every machine.
  pub readonly work: Int = 0,
  unfinished: Move? = none,
  scratch: Scratch,
}

// A move that the neighbors haven't been told of, and how many of its bands are still to be read.
data Move { slot: Size, candidate: Candidate, pending_count: Size }

// Room for one move. Each list is long enough for any slot.
type Scratch {
  row: List<Bits>,
  pending: List<u32>,
  changed_groups: List<u32>,
  affected: List<u32>,
  least: List<Bits>,
}

pub spec fn Board.problem(self) -> Problem { Problem { table: @table, slots: @slots } }

// Returns a board on which no slot is placed.
pub simd fn Board.new(table: read Clashes, slots: [Slot]) -> Board {
  var first_counts = List<Size>(), band_count: Size = 0, told_count: Size = 0
  for slot in slots {
    first_counts.push(band_count)
    band_count += slot.options.bands.size
  }

  var wirings = parallel.filled_by(slots.size, slot => wiring_of(table, slots, first_counts, slot))
  var most_bands = 0, most_listeners = 0, most_own = 0
  var clash_counts = Counts(band_count)
  for slot, edit wiring in wirings {
    wiring.first_told = told_count
    told_count += wiring.bands.size
    most_bands = max(most_bands, wiring.bands.size)
    most_listeners = max(most_listeners, wiring.listeners.size)
    most_own = max(most_own, slots[slot].options.bands.size)
    for fixed in slots[slot].fixed {
      for own, band in slots[slot].options.bands {
        clash_counts.step(wiring.first_counts + own, table.against(fixed, band), no_bits)
      }
    }
  }

  Board {
    table,
    slots,
    wirings: Frozen.of(wirings),
    penalty: 1 + slots.sum(slot => slot.options.largest_change()),
    picks: slots.map(_ => none),
    clash_counts,
    told: List.filled(told_count, no_bits),
    scratch: Scratch {
      row: List.filled(most_bands, no_bits),
      pending: List.filled(most_bands, u32(0)),
      changed_groups: List.filled(most_bands, u32(0)),
      affected: List.filled(most_listeners, u32(0)),
      least: List.filled(most_own, no_bits),
    },
  }
}

fn wiring_of(table: Clashes, slots: [Slot], first_counts: [Size], slot: Size) -> Wiring {
  var wiring = Wiring {
    first_counts: first_counts[slot],
    first_told: 0,
    bands: [],
    listeners: [],
    work: 0,
  }

  var position_of = List<u32?>.filled(table.band_count, none)
  for neighbor in slots[slot].neighbors {
    wiring.work += 32 + slots[neighbor].options.count()
    for own, band in slots[neighbor].options.bands {
      position = position_of[band] else u32(wiring.bands.size)
      if position == wiring.bands.size { wiring.bands.push(Groups { band, groups: 0 }) }
      groups = slots[neighbor].options.groups_in_band(own)
      wiring.bands[position].groups |= groups
      position_of[band] = position
      wiring.listeners.push(Listener {
        band: position,
        groups,
        counts: u32(first_counts[neighbor] + own),
      })
    }
  }

  wiring
}

// How many fixed or placed neighbors an option clashes with.
pub inline fn Board.clash_count(self, slot: Size, option: Size) -> Int {
  @clash_counts.at(@wirings[slot].first_counts, @slots[slot].options.positions[option])
}

// What an option adds to the board's cost, given the other slots that are placed.
pub fn Board.cost_of(self, slot: Size, option: Size) -> Int {
  @clash_count(slot, option) * @penalty + @slots[slot].options.changes[option]
}

// Takes some of a slot's options, keeps those with the fewest clashes, and returns how many that
// is.
pub inline fn Board.keep_least(self, slot: Size, edit sets: [Bits]) -> Int {
  @clash_counts.keep_least(@wirings[slot].first_counts, edit sets)
}

// Returns the first of the options that cost least.
pub simd fn Board.cheapest(edit self, slot: Size) -> Size {
  if @clash_count(slot, 0) == 0 { return 0 }
  options = @slots[slot].options
  edit least = @scratch.least[..options.members.size]
  least.copy_from(options.members)
  _ = @clash_counts.keep_least(@wirings[slot].first_counts, edit least)
  options.first_from(0, least)
}

pub fn Board.cheapest_first(edit self, slot: Size) -> List<Size> {
  counts = List.filled_by(@slots[slot].options.count(), option => @clash_count(slot, option))
  var options = List<Size>.filled_by(counts.size, option => option)
  options.sort_by_int(option => counts[option])
  @add_work(options.size * 8)
  options
}

pub fn Board.add_work(edit self, steps: Int) { @work += steps }

// Gives a slot an option, in place of any that it had.
pub fn Board.place(edit self, slot: Size, option: Size) {
  @start_move(slot, option)
  @finish_move()
}

// Does the first half of `place`, so that the caller can work while the table is fetched. The
// neighbors' counts are out of date until the move is finished, as it is when another starts.
pub simd fn Board.start_move(edit self, slot: Size, option: Size) {
  @finish_move()
  wiring = @wirings[slot]
  candidate = @slots[slot].options.candidate(option)
  edit row = @scratch.row[..wiring.bands.size]
  pending_count = @table.start_row(candidate, wiring.bands, edit row, edit @scratch.pending)
  @unfinished = Move { slot, candidate, pending_count }
  @forget_pick(slot)
  @picks[slot] = option
  @cost += @cost_of(slot, option)
  @work += @wirings[slot].work
}

pub simd fn Board.finish_move(edit self) {
  move = @unfinished.take() else return
  pending = @scratch.pending[..move.pending_count]
  @table.finish_row(move.candidate, @wirings[move.slot].bands, edit @scratch.row, pending)
  @tell_neighbors(move.slot)
}

pub fn Board.lift(edit self, slot: Size) {
  @finish_move()
  if @picks[slot] is none { return }
  @forget_pick(slot)
  @scratch.row[..@wirings[slot].bands.size].fill(no_bits)
  @tell_neighbors(slot)
}

fn Board.forget_pick(edit self, slot: Size) {
  option = @picks[slot].take() else return
  @cost -= @cost_of(slot, option)
  @work += @wirings[slot].work
}

// Steps the neighbors' counts by the difference between the scratch row and what they were last
// told.
simd fn Board.tell_neighbors(edit self, slot: Size) {
  wiring = @wirings[slot]
  edit row = @scratch.row[..wiring.bands.size]
  edit told = @told[wiring.first_told..][..row.size]
  edit changed_groups = @scratch.changed_groups[..row.size]
  for band in 0..row.size {
    changed = only_one(row[band], told[band])
    told[band] = only_one(told[band], changed)
    row[band] = changed
    changed_groups[band] = groups_in(changed)
  }

  // Picking these out first takes no branch that's hard to predict.
  edit affected = @scratch.affected[..wiring.listeners.size]
  var count: Size = 0
  for i, listener in wiring.listeners {
    affected[count] = u32(i)
    count += Int(changed_groups[listener.band] & listener.groups != 0)
  }

  for i in affected[..count] {
    listener = wiring.listeners[i]
    changed = both(row[listener.band], whole_groups(listener.groups))
    @clash_counts.step(listener.counts, changed, without(changed, told[listener.band]))
  }
}

pub fn Board.place_all(edit self, picks: [Size]) {
  for slot, option in picks {
    if @picks[slot] != option { @place(slot, option) }
  }
}

// Moves slots of a full board to their cheapest options, until each has its cheapest. It looks
// at a slot again only when a neighbor has moved.
pub fn Board.settle(edit self) {
  var waiting = Set.of(List<Size>.filled_by(@slots.size, slot => slot))
  while not waiting.is_empty() {
    round = replace(edit waiting, Set<Size>())
    for slot in round {
      option = @cheapest(slot)
      if @picks[slot] == option { continue }
      @place(slot, option)
      waiting.extend(@slots[slot].neighbors)
    }
  }
}

pub fn Board.solution(self) -> Solution {
  Solution { picks: @picks.map(pick => pick else panic("the board is full")), cost: @cost }
}
