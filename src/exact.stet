// A branch-and-bound search, which finds the best solution if it's allowed the work to finish.
import ./board { Board, Solution }

// The search gives up here, rather than run out of stack in a cluster of many thousands of colors.
const deepest = 2_000

pub data Outcome { solution: Solution, is_best: Bool }

type Search { board: Board, best: Solution, work_limit: Int, gave_up: Bool = false }

// Looks for a solution that costs less than `known`. The board has to be empty.
pub fn search(take board: Board, known: Solution, work_limit: Int) -> Outcome {
  var state = Search { board, best: known, work_limit }
  state.explore(0)
  Outcome { solution: state.best, is_best: not state.gave_up }
}

// Tries every way to fill the rest of the board that could beat the best solution.
fn Search.explore(edit self, depth: Size) {
  branch = @next_branch() else return
  for option in @board.cheapest_first(branch.slot) {
    if max(branch.bound, branch.others + @board.cost_of(branch.slot, option)) >= @best.cost {
      break
    }

    if @is_out_of_work() or depth == deepest { @gave_up = true }
    if @gave_up { break }
    @board.place(branch.slot, option)
    @explore(depth + 1)
  }

  @board.lift(branch.slot)
}

fn Search.is_out_of_work(self) -> Bool { @board.work > @work_limit }

// The slot to place next. No way to fill the board costs less than `bound`, or less than `others`
// plus the cost of this slot's option.
data Branch { slot: Size, bound: Int, others: Int }

// Returns none if there's nothing left to try from this board. If that's because the best way to
// fill it is plain, it records that solution.
fn Search.next_branch(edit self) -> Branch? {
  // Each open slot wishes for its cheapest option.
  var wishes = List<Size>(), bound = @board.cost
  for slot in 0..@board.slots.size {
    wishes.push(@board.picks[slot] else @board.cheapest(slot))
    if @board.picks[slot] is none { bound += @board.cost_of(slot, wishes[slot]) }
  }

  @board.add_work(64 * wishes.size)
  if bound >= @best.cost { return none }
  disputes = @disputes(wishes)
  if disputes.is_empty() {
    @best = Solution { picks: wishes, cost: bound }
    return none
  }

  // Disputes that share no slot are paid for separately, so their prices add up.
  var counted_price = List<Int?>.filled(wishes.size, none)
  for dispute in disputes {
    if counted_price[dispute.first] is none and counted_price[dispute.second] is none {
      counted_price[dispute.first] = dispute.price
      counted_price[dispute.second] = dispute.price
      bound += dispute.price
    }
  }

  if bound >= @best.cost { return none }
  slot = most_disputed(disputes, wishes.size)
  own_part = @board.cost_of(slot, wishes[slot]) + (counted_price[slot] else 0)
  Branch { slot, bound, others: bound - own_part }
}

// Two open slots whose wishes clash, and the least that this adds to their costs.
data Dispute { first: Size, second: Size, price: Int }

// Returns the highest prices first.
fn Search.disputes(edit self, wishes: [Size]) -> List<Dispute> {
  var found = List<Dispute>()
  for first in 0..wishes.size {
    if @board.picks[first] is not none { continue }
    neighbors = @board.slots[first].neighbors
    @board.add_work(4 * neighbors.size)
    for second in neighbors {
      if second < first or @board.picks[second] is not none { continue }
      if @board.clash(first, wishes[first], second, wishes[second]) {
        found.push(Dispute { first, second, price: @price(first, second, wishes) })
      }
    }
  }

  found.sort_by(dispute => -dispute.price)
  found
}

// The two slots either pay the penalty, or move to options that don't clash. If the work runs out,
// this returns 0, which is too low and so rules nothing out.
fn Search.price(edit self, first: Size, second: Size, wishes: [Size]) -> Int {
  first_least = @board.cost_of(first, wishes[first])
  second_least = @board.cost_of(second, wishes[second])
  first_changes = @board.slots[first].options.changes
  second_changes = @board.slots[second].options.changes

  // No option has fewer clashes than the wish, so each costs at least its extra change. Options are
  // in order of change, so both loops can stop early.
  var price = @board.penalty
  for option, change in first_changes {
    if Int(change) - first_changes[wishes[first]] >= price { break }
    if @is_out_of_work() { return 0 }
    paid = @board.cost_of(first, option) - first_least
    var steps = 1
    for other, other_change in second_changes {
      if paid + max(Int(other_change) - second_changes[wishes[second]], 0) >= price { break }
      steps += 1
      if not @board.clash(first, option, second, other) {
        price = min(price, paid + @board.cost_of(second, other) - second_least)
      }
    }

    @board.add_work(4 * steps)
  }

  price
}

// Placing this slot first tends to raise the bound soonest.
fn most_disputed(disputes: [Dispute], slot_count: Size) -> Size {
  var stakes = List.filled(slot_count, 0)
  for dispute in disputes {
    // The 1 makes a slot whose disputes are free still count for more than one with none.
    stakes[dispute.first] += dispute.price + 1
    stakes[dispute.second] += dispute.price + 1
  }

  stakes.find_max_by(stake => stake) else panic("a dispute has slots")
}
