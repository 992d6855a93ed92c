// The state of a search: which option each color has been given so far, and what each of its other
// options would cost.
import ./bits { Bits, no_bits }
import ./clashes { Candidate, Clashes }
import ./costs { Problem }
import ./counts { Counts }
import ./options { Options }
import ./wiring { Room, Wiring, tell, wirings_of }

// One color to choose.
pub data Slot {
  options: read Options,
  fixed: List<Candidate>,  // The colors that it must be told apart from, and that can't change.
  neighbors: List<Size>,   // The other slots that it must be told apart from.
}

// An option for each slot, and the cost of them all.
pub data Solution { picks: List<Size>, cost: Int }

pub type Board {
  pub readonly table: read Clashes,
  pub readonly slots: [Slot],
  wirings: Frozen<List<Wiring>>,

  // The cost of one clash. It's more than all changes together, so fewer clashes always cost less.
  pub readonly penalty: Int,
  pub readonly picks: List<Size?>,

  // For each option of each slot, how many fixed or placed neighbors it clashes with.
  clash_counts: Counts,

  // What each slot's pick clashes with in its wiring's bands, as the neighbors were last told.
  told: List<Bits>,

  // The changes of the placed slots, and the penalties for their clashes.
  pub readonly cost: Int = 0,

  // How many options a plain search would have looked at by now, roughly. A search is limited by
  // this and not by the clock, so that it gives the same answer on every machine.
  pub readonly work: Int = 0,
  unfinished: Move? = none,
  scratch: Scratch,
}

// A move that the neighbors haven't been told of, and how many of its bands are still to be read.
data Move { slot: Size, candidate: Candidate, pending_count: Size }

// Room for one move. Each list is long enough for any slot.
type Scratch { row: List<Bits>, pending: List<u32>, room: Room, least: List<Bits> }

pub spec fn Board.problem(self) -> Problem { Problem { table: @table, slots: @slots } }

// Returns a board on which no slot is placed.
pub simd fn Board.new(table: read Clashes, slots: [Slot]) -> Board {
  wirings = wirings_of(slots, table.band_count)
  var most_bands = 0, most_listeners = 0, most_own = 0, told_count = 0
  var clash_counts = Counts(slots.sum(slot => slot.options.bands.size))
  for slot, wiring in wirings {
    told_count += wiring.bands.size
    most_bands = max(most_bands, wiring.bands.size)
    most_listeners = max(most_listeners, wiring.listeners.size)
    most_own = max(most_own, slots[slot].options.bands.size)
    for fixed in slots[slot].fixed {
      for own, band in slots[slot].options.bands {
        clash_counts.step(wiring.first_counts + own, table.against(fixed, band), no_bits)
      }
    }
  }

  Board {
    table,
    slots,
    wirings: Frozen.of(wirings),
    penalty: 1 + slots.sum(slot => slot.options.largest_change()),
    picks: slots.map(_ => none),
    clash_counts,
    told: List.filled(told_count, no_bits),
    scratch: Scratch {
      row: List.filled(most_bands, no_bits),
      pending: List.filled(most_bands, u32(0)),
      room: Room {
        changed_groups: List.filled(most_bands, u32(0)),
        affected: List.filled(most_listeners, u32(0)),
      },
      least: List.filled(most_own, no_bits),
    },
  }
}

// How many fixed or placed neighbors an option clashes with.
pub inline fn Board.clash_count(self, slot: Size, option: Size) -> Int {
  @clash_counts.at(@wirings[slot].first_counts, @slots[slot].options.positions[option])
}

// What an option adds to the board's cost, given the other slots that are placed.
pub fn Board.cost_of(self, slot: Size, option: Size) -> Int {
  @clash_count(slot, option) * @penalty + @slots[slot].options.changes[option]
}

// Takes some of a slot's options, keeps those with the fewest clashes, and returns how many that
// is.
pub inline fn Board.keep_least(self, slot: Size, edit sets: [Bits]) -> Int {
  @clash_counts.keep_least(@wirings[slot].first_counts, edit sets)
}

// Returns the first of the options that cost least.
pub simd fn Board.cheapest(edit self, slot: Size) -> Size {
  if @clash_count(slot, 0) == 0 { return 0 }
  options = @slots[slot].options
  edit least = @scratch.least[..options.members.size]
  least.copy_from(options.members)
  _ = @clash_counts.keep_least(@wirings[slot].first_counts, edit least)
  options.first_from(0, least)
}

pub fn Board.cheapest_first(edit self, slot: Size) -> List<Size> {
  counts = List.filled_by(@slots[slot].options.count(), option => @clash_count(slot, option))
  var options = List<Size>.filled_by(counts.size, option => option)
  options.sort_by_int(option => counts[option])
  @add_work(options.size * 8)
  options
}

pub fn Board.add_work(edit self, steps: Int) { @work += steps }

// Gives a slot an option, in place of any that it had.
pub fn Board.place(edit self, slot: Size, option: Size) {
  @start_move(slot, option)
  @finish_move()
}

// Does the first half of `place`, so that the caller can work while the table is fetched. The
// neighbors' counts are out of date until the move is finished, as it is when another starts.
pub simd fn Board.start_move(edit self, slot: Size, option: Size) {
  @finish_move()
  wiring = @wirings[slot]
  candidate = @slots[slot].options.candidate(option)
  edit row = @scratch.row[..wiring.bands.size]
  pending_count = @table.start_row(candidate, wiring.bands, edit row, edit @scratch.pending)
  @unfinished = Move { slot, candidate, pending_count }
  @forget_pick(slot)
  @picks[slot] = option
  @cost += @cost_of(slot, option)
  @work += @wirings[slot].work
}

pub simd fn Board.finish_move(edit self) {
  move = @unfinished.take() else return
  pending = @scratch.pending[..move.pending_count]
  @table.finish_row(move.candidate, @wirings[move.slot].bands, edit @scratch.row, pending)
  @tell_neighbors(move.slot)
}

pub fn Board.lift(edit self, slot: Size) {
  @finish_move()
  if @picks[slot] is none { return }
  @forget_pick(slot)
  @scratch.row[..@wirings[slot].bands.size].fill(no_bits)
  @tell_neighbors(slot)
}

fn Board.forget_pick(edit self, slot: Size) {
  option = @picks[slot].take() else return
  @cost -= @cost_of(slot, option)
  @work += @wirings[slot].work
}

// Steps the neighbors' counts by the difference between the scratch row and what they were last
// told.
inline fn Board.tell_neighbors(edit self, slot: Size) {
  wiring = @wirings[slot]
  edit row = @scratch.row[..wiring.bands.size]
  edit told = @told[wiring.first_told..][..row.size]
  tell(wiring.listeners, edit row, edit told, edit @clash_counts, edit @scratch.room)
}

pub fn Board.place_all(edit self, picks: [Size]) {
  for slot, option in picks {
    if @picks[slot] != option { @place(slot, option) }
  }
}

// Moves slots of a full board to their cheapest options, until each has its cheapest. It looks
// at a slot again only when a neighbor has moved.
pub fn Board.settle(edit self) {
  var waiting = Set.of(List<Size>.filled_by(@slots.size, slot => slot))
  while not waiting.is_empty() {
    round = replace(edit waiting, Set<Size>())
    for slot in round {
      option = @cheapest(slot)
      if @picks[slot] == option { continue }
      @place(slot, option)
      waiting.extend(@slots[slot].neighbors)
    }
  }
}

pub fn Board.solution(self) -> Solution {
  Solution { picks: @picks.map(pick => pick else panic("the board is full")), cost: @cost }
}
