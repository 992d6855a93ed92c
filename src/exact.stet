// A branch-and-bound search, which finds the best solution if it's allowed the work to finish.
import parallel
import ./board { Board, Solution }
import ./bounds
import ./prices { Contenders, Quote }

// The search gives up here, rather than run out of stack in a cluster of many thousands of colors.
const deepest = 2_000

pub data Outcome { solution: Solution, is_best: Bool }

type Search {
  board: Board,
  best: Solution,
  work_limit: Int,
  gave_up: Bool = false,

  // Each placement gets a higher number, and a slot's *stamp* is the highest among its placed
  // neighbors. Slots are lifted in reverse order, so the same stamp always means the same counts.
  placements: Int = 0,
  stamps: List<Int>,

  // What was last worked out for each slot, and for it with each of its neighbors.
  outlooks: List<Outlook?>,
  quotes: List<List<Remembered?>>,
}

data Outlook { stamp: Int, wish: Size, cost: Int, contenders: Contenders? = none }

// `stamp` is the higher of the two slots'.
data Remembered { stamp: Int, quote: Quote }

// Looks for a solution that costs less than `known`. The board has to be empty.
pub fn search(take board: Board, known: Solution, work_limit: Int) -> Outcome {
  slots = board.slots
  var state = Search {
    board,
    best: known,
    work_limit,
    stamps: slots.map(_ => 0),
    outlooks: slots.map(_ => none),
    quotes: slots.map(_ => []),
  }

  state.explore(0)
  Outcome { solution: state.best, is_best: not state.gave_up }
}

// Tries every way to fill the rest of the board that could beat the best solution.
fn Search.explore(edit self, depth: Size) {
  branch = @next_branch() else return
  neighbors = @board.slots[branch.slot].neighbors
  earlier_stamps = neighbors.map(neighbor => @stamps[neighbor])
  for option in @board.cheapest_first(branch.slot) {
    if max(branch.bound, branch.others + @board.cost_of(branch.slot, option)) >= @best.cost {
      break
    }

    if @is_out_of_work() or depth == deepest { @gave_up = true }
    if @gave_up { break }
    @board.place(branch.slot, option)
    @placements += 1
    for neighbor in neighbors { @stamps[neighbor] = @placements }
    @explore(depth + 1)
  }

  @board.lift(branch.slot)
  for i, neighbor in neighbors { @stamps[neighbor] = earlier_stamps[i] }
}

fn Search.is_out_of_work(self) -> Bool { @board.work > @work_limit }

// The slot to place next. No way to fill the board costs less than `bound`, or less than `others`
// plus the cost of this slot's option.
data Branch { slot: Size, bound: Int, others: Int }

// Returns none if there's nothing left to try from this board. If that's because the best way to
// fill it is plain, it records that solution.
fn Search.next_branch(edit self) -> Branch? {
  // Each open slot wishes for its cheapest option.
  var wishes = List<Size>(), bound = @board.cost
  for slot in 0..@board.slots.size {
    if @board.picks[slot] is some(pick) {
      wishes.push(pick)
      continue
    }

    (wish, cost) = @wish_and_cost(slot)
    wishes.push(wish)
    bound += cost
  }

  @board.add_work(64 * wishes.size)
  if bound >= @best.cost { return none }
  disputes = @disputes(wishes)
  if disputes.is_empty() {
    @best = Solution { picks: wishes, cost: bound }
    return none
  }

  // Disputes that share no slot are paid for separately, so their prices add up.
  var counted_price = List<Int?>.filled(wishes.size, none)
  for dispute in disputes {
    if counted_price[dispute.first] is none and counted_price[dispute.second] is none {
      counted_price[dispute.first] = dispute.price
      counted_price[dispute.second] = dispute.price
      bound += dispute.price
    }
  }

  if bound >= @best.cost { return none }
  slot = most_disputed(disputes, wishes.size)
  own_part = @board.cost_of(slot, wishes[slot]) + (counted_price[slot] else 0)
  Branch { slot, bound, others: bound - own_part }
}

fn Search.wish_and_cost(edit self, slot: Size) -> (Size, Int) {
  if @outlooks[slot] is some(outlook) and outlook.stamp == @stamps[slot] {
    return (outlook.wish, outlook.cost)
  }

  wish = @board.cheapest(slot)
  cost = @board.cost_of(slot, wish)
  @outlooks[slot] = Outlook { stamp: @stamps[slot], wish, cost }
  (wish, cost)
}

// Two open slots whose wishes clash, and the least that this adds to their costs.
data Dispute {
  first: Size,
  second: Size,
  place: Size,        // Where the second is among the first's neighbors.
  work_to_find: Int,  // Since the dispute before.
  price: Int = 0,
}

// Returns the highest prices first. Once the work runs out a price is 0, which is too low and so
// rules nothing out.
fn Search.disputes(edit self, wishes: [Size]) -> List<Dispute> {
  candidates =
    List.filled_by(wishes.size, slot => @board.slots[slot].options.candidate(wishes[slot]))
  var found = List<Dispute>(), work = 0
  for first in 0..wishes.size {
    if @board.picks[first] is not none { continue }
    neighbors = @board.slots[first].neighbors
    work += 4 * neighbors.size
    for place, second in neighbors {
      if second < first or @board.picks[second] is not none { continue }
      if @board.table.has(candidates[first], candidates[second]) {
        found.push(Dispute { first, second, place, work_to_find: replace(edit work, 0) })
      }
    }
  }

  for i in 0..found.size {
    @board.add_work(found[i].work_to_find)
    if @is_out_of_work() { break }
    if @known_quote(found[i]) is none { @get_quotes(found[i..].first_items(batch_size)) }
    quote = @known_quote(found[i]) else panic("it was in the batch")
    if @board.work + 4 * (quote.steps - quote.last_options_steps) <= @work_limit {
      found[i].price = quote.price
    }

    @board.add_work(4 * quote.steps)
  }

  @board.add_work(work)
  found.sort_by_int(dispute => -dispute.price)
  found
}

fn Search.stamp_of(self, dispute: Dispute) -> Int {
  max(@stamps[dispute.first], @stamps[dispute.second])
}

fn Search.known_quote(self, dispute: Dispute) -> Quote? {
  remembered = try try @quotes[dispute.first].get(dispute.place)
  if remembered.stamp == @stamp_of(dispute) { remembered.quote } else { none }
}

// This many disputes are priced at once, though the work may run out before all are needed.
const batch_size = 64

// Disputes are only shared between cores if they have this many options in all, and this many each.
const least_to_share = 8_000
const least_for_each = 500

fn Search.get_quotes(edit self, batch: [Dispute]) {
  disputes = batch.filter(dispute => @known_quote(dispute) is none)
  var slots = List<Size>(), option_count = 0
  for dispute in disputes {
    for slot in [dispute.first, dispute.second] {
      option_count += @board.slots[slot].options.count()
      if @outlook(slot).contenders is none { slots.push_unique(slot) }
    }
  }

  is_large = option_count >= max(least_to_share, least_for_each * disputes.size)
  found = map_on_cores(slots, is_large, slot => Contenders(@board, slot, @outlook(slot).wish))
  for i, contenders in take found { @outlook(slots[i]).contenders = contenders }

  quotes = map_on_cores(disputes, is_large, dispute => {
    prices.quote(@board, @contenders(dispute.first), @contenders(dispute.second))
  })

  for i, dispute in disputes {
    @quotes[dispute.first].grow_to(dispute.place + 1, none)
    @quotes[dispute.first][dispute.place] = Remembered {
      stamp: @stamp_of(dispute),
      quote: quotes[i],
    }
  }
}

fn Search.outlook(self, slot: Size) -> edit Outlook {
  @outlooks[slot] else panic("an open slot has made its wish")
}

fn Search.contenders(self, slot: Size) -> read Contenders {
  @outlook(slot).contenders else panic("they were found for the batch")
}

fn map_on_cores<T, U: Owned>(items: [T], is_large: Bool, f: pure fn(T) -> U) -> List<U> {
  if is_large { parallel.map(items, f) } else { items.map(f) }
}

// Placing this slot first tends to raise the bound soonest.
fn most_disputed(disputes: [Dispute], slot_count: Size) -> Size {
  var stakes = List.filled(slot_count, 0)
  for dispute in disputes {
    // The 1 makes a slot whose disputes are free still count for more than one with none.
    stakes[dispute.first] += dispute.price + 1
    stakes[dispute.second] += dispute.price + 1
  }

  stakes.find_max_by(stake => stake) else panic("a dispute has slots")
}
