// The state of a search: which option each color has been given so far, and what each of its other
// options would cost.
import ./clashes { Candidate, Clashes }

// One color to choose. Its options are in order of their change, and option 0 keeps it as it is.
pub data Slot {
  candidates: List<Candidate>,
  changes: List<Int>,
  // How many of the neighbors that can't change each option clashes with.
  fixed_clashes: List<i32>,
  neighbors: List<Size>,  // The other slots that this one must be told apart from.
} where candidates.size > 0, changes.size == candidates.size, fixed_clashes.size == candidates.size

pub fn Slot.largest_change(self) -> Int { @changes[@changes.size - 1] }

// An option for each slot, and the cost of them all.
pub data Solution { picks: List<Size>, cost: Int }

pub type Board {
  table: read Clashes,
  pub readonly slots: [Slot],

  // The cost of one clash. It's more than all changes together, so fewer clashes always cost less.
  pub readonly penalty: Int,
  pub readonly picks: List<Size?>,

  // For each option of each slot, how many fixed or placed neighbors it clashes with.
  pub readonly clash_counts: List<List<i32>>,

  // The changes of the placed slots, and the penalties for their clashes.
  pub readonly cost: Int = 0,

  // Roughly how many options have been looked at. A search is limited by this and not by the clock,
  // so that it gives the same answer on every machine.
  pub readonly work: Int = 0,
}

// Returns a board on which no slot is placed.
pub fn Board.new(table: read Clashes, slots: [Slot]) -> Board {
  Board {
    table,
    slots,
    penalty: 1 + slots.sum(slot => slot.largest_change()),
    picks: slots.map(_ => none),
    clash_counts: slots.map(slot => slot.fixed_clashes),
  }
}

// What an option adds to the board's cost, given the other slots that are placed.
pub fn Board.cost_of(self, slot: Size, option: Size) -> Int {
  @clash_counts[slot][option] * @penalty + @slots[slot].changes[option]
}

// Returns the first of the options that cost least.
pub fn Board.cheapest(self, slot: Size) -> Size { first_least(@clash_counts[slot]) }

pub fn Board.cheapest_first(edit self, slot: Size) -> List<Size> {
  var options = List<Size>.filled_by(@clash_counts[slot].size, option => option)
  options.sort_by_int(option => @clash_counts[slot][option])
  @add_work(options.size * 8)
  options
}

// Whether an option of one slot clashes with an option of another.
pub inline fn Board.clash(self, first: Size, option: Size, second: Size, other: Size) -> Bool {
  @table.has(@slots[first].candidates[option], @slots[second].candidates[other])
}

pub fn Board.add_work(edit self, steps: Int) { @work += steps }

simd fn first_least(counts: [i32]) -> Size {
  if counts[0] == 0 { return 0 }
  var least = i32.max_value()
  for count in counts { least = min(least, count) }
  counts.find(least) else panic("the least count is one of them")
}

// Gives a slot an option, in place of any that it had.
pub fn Board.place(edit self, slot: Size, option: Size) {
  @lift(slot)
  @picks[slot] = option
  @cost += @cost_of(slot, option)
  @tell_neighbors(slot, option, 1)
}

pub fn Board.lift(edit self, slot: Size) {
  option = @picks[slot].take() else return
  @cost -= @cost_of(slot, option)
  @tell_neighbors(slot, option, -1)
}

fn Board.tell_neighbors(edit self, slot: Size, option: Size, step: i32) {
  row = @table.row(@slots[slot].candidates[option])
  for neighbor in @slots[slot].neighbors {
    clashes.tally(row, @slots[neighbor].candidates, step, edit @clash_counts[neighbor])
    @work += 32 + @clash_counts[neighbor].size
  }
}

pub fn Board.place_all(edit self, picks: [Size]) {
  for slot, option in picks {
    if @picks[slot] != option { @place(slot, option) }
  }
}

// Moves slots of a full board to their cheapest options, until each has its cheapest. It looks
// at a slot again only when a neighbor has moved.
pub fn Board.settle(edit self) {
  var waiting = Set.of(List<Size>.filled_by(@slots.size, slot => slot))
  while not waiting.is_empty() {
    round = replace(edit waiting, Set<Size>())
    for slot in round {
      option = @cheapest(slot)
      if @picks[slot] == option { continue }
      @place(slot, option)
      waiting.extend(@slots[slot].neighbors)
    }
  }
}

pub fn Board.solution(self) -> Solution {
  Solution { picks: @picks.map(pick => pick else panic("the board is full")), cost: @cost }
}
