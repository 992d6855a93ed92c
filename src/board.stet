// The state of a search: which option each color has been given so far, and what each of its other
// options would cost.
import ./bits { Bits, Groups, Spot, band_of, has_in, no_bits, only_one, spot_of }
import ./clashes { Candidate }
import ./costs { Problem, Tally, is_full, is_wish }
import ./counts { Counts, has_any, is_kept, is_stepped }
import ./judge { Fault, Judge, Painted, Standing }
import ./options { Options, has_some_option }
import ./wiring { Listener, Room, Wiring, are_wired, is_told, steppers, tell, wirings_of }

part faults, proofs/board, proofs/faults

// One color to choose.
pub data Slot {
  role: Size,
  options: read Options,
  fixed: List<Painted>,   // The colors that it must be told apart from, and that can't change.
  neighbors: List<Size>,  // The other slots that it must be told apart from.
}

// A severity times the penalty can be too large for an Int.
pub type Cost = i128

// An option for each slot, and the cost of them all.
pub data Solution { picks: List<Size>, cost: Cost }

pub spec fn placed(picks: [Size]) -> [Size?] { picks.map(pick => some(pick)) }

// Whether it has an option for each slot, and states their cost truly.
pub spec fn Solution.solves(self, problem: Problem) -> Bool {
  problem.allows(placed(@picks)) and @cost == problem.cost(placed(@picks))
}

pub type Board {
  pub readonly judge: read Judge,
  pub readonly slots: [Slot],
  wirings: Frozen<List<Wiring>>,

  // The cost of one clash. It's more than all changes together, so a lower severity always
  // costs less.
  pub readonly penalty: Int,

  // In a severity, a fault counts as this many of the next lesser kind, which is more than there
  // can be.
  pub readonly base: Int,
  pub readonly picks: List<Size?>,

  // For each option of each slot, how many fixed or placed neighbors it has each fault with. The
  // last two are empty if no pair is essential.
  clash_counts: Counts,
  essential_counts: Counts,
  harm_counts: Counts,

  // What each slot's pick clashes with in its wiring's bands, as the neighbors were last told.
  told: List<Bits>,

  // The changes of the placed slots, and the penalties for their faults.
  pub readonly cost: Cost = 0,

  // How many options a plain search would have looked at by now, roughly. A search is limited by
  // this and not by the clock, so that it gives the same answer on every machine.
  pub readonly work: Int = 0,
  unfinished: Move? = none,
  scratch: Scratch,

  // The picks as the neighbors were last told. Only an unfinished move's is out of date.
  heard: ProofOnly<List<Size?>>,
}
  // The cost is that of the picks.
  claim Problem { judge: @judge, slots: @slots }.is_valid()
  claim Problem { judge: @judge, slots: @slots }.allows(@picks)
  claim @penalty == Problem { judge: @judge, slots: @slots }.penalty()
  claim @base == Problem { judge: @judge, slots: @slots }.base()
  claim @cost == Problem { judge: @judge, slots: @slots }.cost(@picks)

  // The counts are those of what the neighbors have heard.
  claim are_wired(@wirings, @slots)
  claim are_counted(
    Problem { judge: @judge, slots: @slots },
    :clash,
    @wirings,
    @clash_counts,
    @heard,
  )
  claim are_counted(
    Problem { judge: @judge, slots: @slots },
    :essential_clash,
    @wirings,
    @essential_counts,
    @heard,
  )
  claim are_counted(Problem { judge: @judge, slots: @slots }, :harm, @wirings, @harm_counts, @heard)
  claim are_told(Problem { judge: @judge, slots: @slots }, @wirings, @told, @heard)
  claim match @unfinished {
    none => @heard == @picks
    some(move) => is_under_way(
      Problem { judge: @judge, slots: @slots },
      @wirings,
      move,
      @scratch.row,
      @scratch.pending,
      @heard,
      @picks,
    )
  }

// A move that the neighbors haven't been told of, and how many of its bands are still to be read.
// It has no candidate if the slot was lifted, and `was` is the pick that the slot had.
type Move { slot: Size, was: Size?, candidate: Candidate?, pending_count: Size }

// Room for one move. Each list is long enough for any slot.
type Scratch { row: List<Bits>, pending: List<u32>, room: Room, least: List<Bits> }

pub spec fn Board.problem(self) -> Problem { Problem { judge: @judge, slots: @slots } }

pub spec fn Board.is_up_to_date(self) -> Bool { @unfinished is none }

pub spec fn Board.is_empty(self) -> Bool {
  @is_up_to_date() and every pick in @picks { pick is none }
}

pub spec fn Board.severities(self, slot: Int) -> [Int] { @problem().severities(@picks, slot) }

// Returns a board on which no slot is placed.
pub simd fn Board.new(judge: read Judge, slots: [Slot]) -> Board {
  spec problem = Problem { judge, slots }
  proved require problem.is_valid()
  claim identical(result.problem(), problem), result.is_empty()

  wirings = wirings_of(judge, slots)
  picks = List<Size?>.filled(slots.size, none)
  most_bands = wirings.map(wiring => wiring.bands.size).max() else 0
  most_listeners = wirings.map(wiring => wiring.listeners.size).max() else 0
  most_own = slots.map(slot => slot.options.bands.size).max() else 0
  proof costs.empty_costs_nothing(problem, picks, slots.size)
  Board {
    judge,
    slots,
    penalty: penalty_of(judge, slots),
    base: base_of(judge, slots),
    clash_counts: fixed_counts(judge, :clash, slots, wirings, proof_only(picks)),
    essential_counts: fixed_counts(judge, :essential_clash, slots, wirings, proof_only(picks)),
    harm_counts: fixed_counts(judge, :harm, slots, wirings, proof_only(picks)),
    told: List.filled(wirings.sum(wiring => wiring.bands.size), no_bits),
    wirings: Frozen.of(wirings),
    heard: proof_only(picks),
    picks,
    scratch: Scratch {
      row: List.filled(most_bands, no_bits),
      pending: List.filled(most_bands, u32(0)),
      room: Room {
        changed_groups: List.filled(most_bands, u32(0)),
        affected: List.filled(most_listeners, u32(0)),
      },
      least: List.filled(most_own, no_bits),
    },
  }
}

fn penalty_of(judge: read Judge, slots: [Slot]) -> Int {
  claim result == Problem { judge, slots }.penalty()

  var total = 1
  for slot in slots { total += slot.options.largest_change() }

  total
}

fn base_of(judge: read Judge, slots: [Slot]) -> Int {
  claim result == Problem { judge, slots }.base()

  var total = 1
  for slot in slots { total += slot.fixed.size + slot.neighbors.size }

  total
}

// What an option adds to the board's cost, given the other slots that are placed.
pub fn Board.cost_of(self, slot: Size, option: Size) -> Cost {
  claim option < @problem().option_count(slot)
  claim if @is_up_to_date() { result == @problem().cost_of(@picks, slot, option) }

  @severity(slot, option) * @penalty + @slots[slot].options.changes[option]
}

// Returns the first of the options that cost least.
pub simd fn Board.cheapest(edit self, slot: Size) -> Size {
  proved require @is_up_to_date()
  claim is_wish(@severities(slot), result)

  if @severity(slot, 0) == 0 { return 0 }
  options = @slots[slot].options
  var room = replace(edit @scratch.least, [])
  edit least = room[..options.members.size]
  least.copy_from(options.members)
  _ = @keep_least_severe(slot, edit least)
  prove every option in 0..@severities(slot).size { options.is_in(options.members, option) }
  wish = options.first_from(0, least)
  @scratch.least = room
  wish
}

pub fn Board.cheapest_first(edit self, slot: Size) -> List<Size> {
  proved require @is_up_to_date()
  claim every option in 0..@severities(slot).size {
    any listed in result { listed == option }
  }

  claim every option in result { option < @severities(slot).size }
  claim every j in 0..result.size {
    every i in 0..j { comes_first(@severities(slot), result[i], result[j]) }
  }

  severities = List.filled_by(@slots[slot].options.count(), option => @severity(slot, option))
  options = in_order_of(severities)
  @add_work(options.size * 8)
  options
}

pub spec fn comes_first(severities: [Int], first: Int, second: Int) -> Bool {
  severities.get(first) is some(own)
    and severities.get(second) is some(other)
    and (own < other or (own == other and first <= second))
}

fn in_order_of(severities: [Int]) -> List<Size> {
  claim every option in 0..severities.size {
    any listed in result { listed == option }
  }

  claim every option in result { option < severities.size }
  claim every j in 0..result.size {
    every i in 0..j { comes_first(severities, result[i], result[j]) }
  }

  var options = List<Size>.filled_by(severities.size, option => option)
  options.sort_by_int(option => severities[option])
  options
}

pub fn Board.add_work(edit self, steps: Int) { @work += steps }

// Gives a slot an option, in place of any that it had.
pub fn Board.place(edit self, slot: Size, option: Size) {
  claim slot < @picks.size and @picks == (old @picks).with_item_at(slot, option), @is_up_to_date()

  @start_move(slot, option)
  @finish_move()
}

// Does the first half of `place`, so that the caller can work while the table is fetched. The
// neighbors' counts are out of date until the move is finished, as it is when another starts.
pub simd fn Board.start_move(edit self, slot: Size, option: Size) {
  claim slot < @picks.size and @picks == (old @picks).with_item_at(slot, option)

  @finish_move()
  wiring = @wirings[slot]
  candidate = @slots[slot].options.candidate(option)
  edit row = @scratch.row[..wiring.bands.size]
  pending_count = @judge.table.start_row(candidate, wiring.bands, edit row, edit @scratch.pending)
  @begin(Move { slot, was: @picks[slot], candidate, pending_count }, option)
}

pub fn Board.lift(edit self, slot: Size) {
  claim slot < @picks.size and @picks == (old @picks).with_item_at(slot, none), @is_up_to_date()

  @finish_move()
  if @picks[slot] is none { return }
  @scratch.row[..@wirings[slot].bands.size].fill(no_bits)
  @begin(Move { slot, was: @picks[slot], candidate: none, pending_count: 0 }, none)
  @finish_move()
}

// Makes a move's change to the picks, the cost and the work.
inline fn Board.begin(edit self, move: Move, pick: Size?) {
  proved require @is_up_to_date(), move.slot < @picks.size
  proved require is_under_way(
    @problem(),
    @wirings,
    move,
    @scratch.row,
    @scratch.pending,
    @picks,
    @picks.with_item_at(move.slot, pick),
  )
  claim @picks == (old @picks).with_item_at(move.slot, pick)

  proof costs.move_changes_cost(@problem(), @picks, move.slot, pick)
  var cost = @cost, work = @work
  if @picks[move.slot] is some(option) {
    cost -= @cost_of(move.slot, option)
    work += @wirings[move.slot].work
  }

  if pick is some(option) {
    cost += @cost_of(move.slot, option)
    work += @wirings[move.slot].work
  }

  (@picks[move.slot], @cost, @work, @unfinished) = (pick, cost, work, move)
}

pub simd fn Board.finish_move(edit self) {
  claim @is_up_to_date()

  spec (problem, was_told, was_counted) = (@problem(), @told, @clash_counts)
  move = @unfinished.take() else return
  wiring = @wirings[move.slot]
  edit row = @scratch.row[..wiring.bands.size]
  if move.candidate is some(candidate) {
    @judge.table.finish_row(
      candidate,
      wiring.bands,
      edit row,
      @scratch.pending[..move.pending_count],
    )
  }

  spec new_row = row
  edit told = @told[wiring.first_told..][..row.size]
  spec old_row = told
  tell(wiring.listeners, edit row, edit told, edit @clash_counts, edit @scratch.room)
  proof counts_follow_move(
    problem,
    @wirings,
    was_counted,
    @clash_counts,
    @heard,
    move.slot,
    @picks[move.slot],
    new_row,
    old_row,
  )
  proof told_follows_move(
    problem,
    @wirings,
    was_told,
    @told,
    @heard,
    move.slot,
    @picks[move.slot],
    new_row,
  )
  if @judge.has_essentials() {
    shift = Shift { slot: move.slot, from: move.was, to: @picks[move.slot] }
    follow(@judge, :essential_clash, @slots, @wirings, shift, edit @essential_counts, @heard)
    follow(@judge, :harm, @slots, @wirings, shift, edit @harm_counts, @heard)
  }

  @heard = proof_only(@picks)
}

pub fn Board.place_all(edit self, picks: [Size]) {
  proved require @is_up_to_date(), picks.size == @picks.size
  claim @picks == placed(picks), @is_up_to_date()

  for slot, option in picks {
    invariant @is_up_to_date() and every done in 0..slot { @picks[done] == picks[done] }

    if @picks[slot] != option { @place(slot, option) }
  }
}

// Whether a slot has the first of its cheapest options.
pub spec fn has_wish(problem: Problem, picks: [Size?], slot: Int) -> Bool {
  picks.get(slot) is some(some(option)) and is_wish(problem.severities(picks, slot), option)
}

// Moves slots of a full board to their cheapest options, until each has its cheapest. It looks
// at a slot again only when a neighbor has moved.
pub fn Board.settle(edit self) {
  proved require @is_up_to_date(), is_full(@picks)
  claim @is_up_to_date(), @cost <= old @cost
  claim every slot in 0..@slots.size { has_wish(@problem(), @picks, slot) }

  all = List<Size>.filled_by(@slots.size, slot => slot)
  var waiting = Set.of(all)
  while not waiting.is_empty() {
    invariant every slot in 0..@slots.size {
      waiting.has(slot) or has_wish(@problem(), @picks, slot)
    }

    round = replace(edit waiting, Set<Size>())
    for slot in round {
      invariant every other in 0..@slots.size {
        _rest.has(other) or waiting.has(other) or has_wish(@problem(), @picks, other)
      }

      if @grant_wish(slot) { waiting.extend(@slots[slot].neighbors) }
    }
  }
}

// Returns whether that moved the slot.
fn Board.grant_wish(edit self, slot: Size) -> Bool {
  proved require @is_up_to_date(), is_full(@picks)
  claim @is_up_to_date(), is_full(@picks), @cost <= old @cost
  claim has_wish(@problem(), @picks, slot)
  claim every other in 0..@slots.size {
    if has_wish(@problem(), old @picks, other) {
      has_wish(@problem(), @picks, other) or (result and @slots[slot].neighbors.has(other))
    }
  }

  option = @cheapest(slot)
  if @picks[slot] == option { return false }
  spec before = @picks
  proof costs.wish_is_cheapest(@problem(), @picks, slot, option, @picks[slot] else 0)
  proof costs.move_changes_cost(@problem(), @picks, slot, option)
  @place(slot, option)
  prove every other in 0..@slots.size {
    if not @slots[slot].neighbors.has(other) {
      @severities(other) == @problem().severities(before, other)
    }
  } by {
    costs.move_keeps_severities(@problem(), before, slot, option, other)
  }

  true
}

pub fn Board.solution(self) -> Solution {
  claim placed(result.picks) == @picks, result.cost == @cost, result.solves(@problem())

  Solution { picks: @picks.map(pick => pick else panic("the board is full")), cost: @cost }
}
