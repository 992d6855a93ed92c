// A branch-and-bound search, which finds the best solution if it's allowed the work to finish.
import parallel
import ./board { Board, Cost, Solution, comes_first }
import ./bounds {
  Toll, are_separate, are_wishes, floor_of, is_at_peace, is_bound, is_bound_after, is_open,
  price_at, wished,
}
import ./costs { Problem, is_wish }
import ./prices { Contenders, Quote }

part proofs/exact

// The search gives up here, rather than run out of stack in a cluster of many thousands of colors.
const deepest = 2_000

pub data Outcome { solution: Solution, is_best: Bool }

type Search {
  board: Board,
  best: Solution,
  work_limit: Int,
  gave_up: Bool = false,

  // Each placement gets a higher number, and a slot's *stamp* is the highest among its placed
  // neighbors. Slots are lifted in reverse order, so the same stamp always means the same
  // severities.
  placements: Int = 0,
  stamps: List<Int>,

  // What was last worked out for each slot, and for it with each of its neighbors.
  outlooks: List<Outlook?>,
  quotes: List<List<Remembered?>>,

  // The picks at the start, and just after each placement.
  history: ProofOnly<List<List<Size?>>>,
}
  claim @best.solves(@board.problem()), @board.is_up_to_date()

  // What's remembered was true at its stamp.
  claim @history.size == @placements + 1
  claim are_outlooks(@board.problem(), @history, @outlooks)
  claim are_quotes(@board.problem(), @history, @quotes)

data Outlook { stamp: Int, wish: Size, cost: Cost, contenders: Contenders? = none }

// `stamp` is the higher of the two slots'.
data Remembered { stamp: Int, quote: Quote }

// Looks for a solution that costs less than `known`. The board has to be empty.
pub fn search(take board: Board, known: Solution, work_limit: Int) -> Outcome {
  spec problem = old board.problem()
  spec empty = old board.picks
  proved require board.is_empty(), known.solves(board.problem())
  claim result.solution.solves(problem), result.solution.cost <= known.cost

  // It says that a solution is the best only if no other costs less.
  claim if result.is_best { is_bound(problem, empty, result.solution.cost) }

  slots = board.slots
  var state = Search {
    history: proof_only([board.picks]),
    board,
    best: known,
    work_limit,
    stamps: slots.map(_ => 0),
    outlooks: slots.map(_ => none),
    quotes: slots.map(_ => []),
  }

  state.explore(0)
  Outcome { solution: state.best, is_best: not state.gave_up }
}

// Tries every way to fill the rest of the board that could beat the best solution.
fn Search.explore(edit self, depth: Size) {
  spec problem = old @board.problem()
  spec picks = old @board.picks
  proved require @is_stamped()
  claim identical(@board.problem(), problem), @board.picks == picks, @stamps == old @stamps
  claim (old @history).is_prefix_of(@history), @best.cost <= old @best.cost
  claim @gave_up or (not old @gave_up and is_bound(problem, picks, @best.cost))

  branch = @next_branch() else return
  neighbors = @board.slots[branch.slot].neighbors
  earlier_stamps = neighbors.map(neighbor => @stamps[neighbor])
  options = @board.cheapest_first(branch.slot)
  for done, option in options {
    invariant identical(@board.problem(), problem) and @has_left(picks, old @stamps, branch.slot)
    invariant @gave_up or every tried in options[..done] {
      is_bound_after(problem, picks, branch.slot, tried, @best.cost)
    }

    proof costs.move_keeps_severities(
      problem,
      picks,
      branch.slot,
      @board.picks[branch.slot],
      branch.slot,
    )
    if max(branch.bound, branch.others + @board.cost_of(branch.slot, option)) >= @best.cost {
      prove every later in options[done..] {
        is_bound_after(problem, picks, branch.slot, later, @best.cost)
      } by {
        rules_out_later(problem, picks, branch, option, later, @best.cost)
      }

      break
    }

    if @is_out_of_work() or depth == deepest { @gave_up = true }
    if @gave_up { break }
    @place(branch.slot, option, proof_only(picks), proof_only(old @stamps))
    @explore(depth + 1)

    // Nothing with this option beats the best solution now.
    proof if not @gave_up {
      bounds.placing_gives_bound(problem, picks, branch.slot, option, @best.cost)
    }
  }

  proof if not @gave_up {
    bounds.branches_give_bound(problem, picks, branch.slot, @best.cost)
  }

  @board.lift(branch.slot)
  for i, neighbor in neighbors {
    invariant every slot, stamp in @stamps {
      stamp == (old @stamps)[slot] or neighbors[i..].has(slot)
    }

    @stamps[neighbor] = earlier_stamps[i]
  }
}

// Places a slot that's open in `picks`, or moves it, and stamps its neighbors.
fn Search.place(
  edit self,
  slot: Size,
  option: Size,
  picks: ProofOnly<List<Size?>>,
  stamps: ProofOnly<List<Int>>,
) {
  proved require @has_left(picks, stamps, slot),
    are_stamps(@board.problem(), @history, stamps, picks)
  claim @board.picks == picks.with_item_at(slot, option),
    @has_left(picks, stamps, slot),
    @is_stamped()
  claim (old @history).is_prefix_of(@history)

  @board.place(slot, option)
  spec earlier = @history
  @placements += 1
  @history = proof_only(@history + [@board.picks])
  proof memory_outlasts(@board.problem(), earlier, @history, @outlooks, @quotes)
  neighbors = @board.slots[slot].neighbors
  for done, neighbor in neighbors {
    invariant @stamps.size == stamps.size
    invariant every other, stamp in @stamps {
      (neighbors.has(other) or stamp == stamps[other])
        and (not neighbors[..done].has(other) or stamp == @placements)
    }

    @stamps[neighbor] = @placements
  }

  proof placing_keeps_stamps(@board.problem(), @history, stamps, @stamps, picks, slot, option)
}

fn Search.is_out_of_work(self) -> Bool { @board.work > @work_limit }

// The slot to place next. No way to fill the board costs less than `bound`, or less than `others`
// plus the cost of this slot's option.
data Branch { slot: Size, bound: Cost, others: Cost }

// Returns none if there's nothing left to try from this board. If that's because the best way to
// fill it is plain, it records that solution.
fn Search.next_branch(edit self) -> Branch? {
  spec problem = old @board.problem()
  spec picks = old @board.picks
  proved require @is_stamped()
  claim @is_as_before(old self), @best.cost <= old @best.cost
  claim if result is some(branch) {
    branch.is_sound(problem, picks)
  } else {
    is_bound(problem, picks, @best.cost)
  }

  (wishes, floor) = @wishes()
  @board.add_work(64 * wishes.size)
  proof bounds.tolls_give_bound(problem, picks, wishes, [])
  if floor >= @best.cost { return none }
  disputes = @disputes(wishes)
  if disputes.is_empty() {
    proof bounds.peace_costs_floor(problem, picks, wishes, picks, picks.size)
    @best = Solution { picks: wishes, cost: floor }
    return none
  }

  counted = count_prices(disputes, wishes.size)
  prove are_separate(problem, picks, counted.tolls)
  bound = floor + counted.total
  if bound >= @best.cost { return none }
  slot = most_disputed(disputes, wishes.size)
  others = bound - @board.cost_of(slot, wishes[slot]) - (counted.by_slot[slot] else 0)
  prove every option in 0..problem.option_count(slot) {
    is_bound_after(problem, picks, slot, option, others + problem.cost_of(picks, slot, option))
  } by {
    bounds.tolls_bound_branch(problem, picks, wishes, counted.tolls, slot, option)
  }

  Branch { slot, bound, others }
}

// Each open slot wishes for its cheapest option. This also returns the cost if none of those clash.
fn Search.wishes(edit self) -> (List<Size>, Cost) {
  spec problem = old @board.problem()
  spec picks = old @board.picks
  proved require @is_stamped()
  claim @is_as_before(old self), @has_outlooks(picks.size)
  claim result.0.size == picks.size,
    are_wishes(problem, picks, result.0),
    result.1 == floor_of(problem, picks, picks)

  var wishes = List<Size>(), floor = @board.cost
  for slot in 0..@board.slots.size {
    invariant wishes.size == slot and are_wishes(problem, picks, wishes)
    invariant floor == problem.cost(picks) + wished(problem, picks, picks, slot)

    if @board.picks[slot] is some(pick) {
      wishes.push(pick)
      continue
    }

    (wish, cost) = @wish_and_cost(slot)
    wishes.push(wish)
    floor += cost
  }

  (wishes, floor)
}

fn Search.wish_and_cost(edit self, slot: Size) -> (Size, Cost) {
  proved require @is_stamped(), @has_outlooks(slot), slot < @board.slots.size
  claim @is_as_before(old self), @has_outlooks(slot + 1)
  claim is_wish(@board.severities(slot), result.0),
    result.1 == @board.problem().cost_of(@board.picks, slot, result.0)

  if @outlooks[slot] is some(outlook) and outlook.stamp == @stamps[slot] {
    return (outlook.wish, outlook.cost)
  }

  wish = @board.cheapest(slot)
  cost = @board.cost_of(slot, wish)
  @outlooks[slot] = Outlook { stamp: @stamps[slot], wish, cost }
  (wish, cost)
}

// The prices that count toward a bound: in all, and for each slot.
data Counted { total: Cost, by_slot: List<Int?>, tolls: ProofOnly<List<Toll>> }

// Disputes that share no slot are paid for separately, so their prices add up.
fn count_prices(disputes: [Dispute], slot_count: Size) -> Counted {
  proved require every dispute in disputes { dispute.first != dispute.second }
  claim result.by_slot.size == slot_count, result.is_from(disputes)

  var counted = Counted { total: 0, by_slot: List.filled(slot_count, none), tolls: proof_only([]) }
  for dispute in disputes {
    if counted.by_slot[dispute.first] is none and counted.by_slot[dispute.second] is none {
      counted.by_slot[dispute.first] = dispute.price
      counted.by_slot[dispute.second] = dispute.price
      counted.total += dispute.price
      counted.tolls = proof_only(counted.tolls + [dispute.toll()])
    }
  }

  counted
}

// Two open slots whose wishes clash, and the least that this adds to their costs.
data Dispute {
  first: Size,
  second: Size,
  place: Size,        // Where the second is among the first's neighbors.
  work_to_find: Int,  // Since the dispute before.
  price: Int = 0,
}

// Returns the highest prices first. Once the work runs out a price is 0, which is too low and so
// rules nothing out.
fn Search.disputes(edit self, wishes: [Size]) -> List<Dispute> {
  spec problem = old @board.problem()
  spec picks = old @board.picks
  proved require @is_stamped(),
    @has_outlooks(picks.size),
    wishes.size == picks.size,
    are_wishes(problem, picks, wishes)
  claim @is_as_before(old self)
  claim every dispute in result { dispute.is_priced(problem, picks) }
  claim if result.is_empty() {
    every slot, own in problem.slots { is_at_peace(problem, picks, wishes, slot, own.neighbors) }
  }

  (unpriced, work) = find_disputes(@board, wishes)
  prove every dispute in unpriced { dispute.is_priced(problem, picks) } by {
    zero_is_a_price(problem, picks, wishes, dispute)
  }

  var found = unpriced
  for i in 0..found.size {
    @board.add_work(found[i].work_to_find)
    if @is_out_of_work() { break }
    if @known_quote(found[i]) is none { @get_quotes(found[i..].first_items(batch_size)) }
    quote = @known_quote(found[i]) else panic("it was in the batch")
    if @board.work + 4 * (quote.steps - quote.last_options_steps) <= @work_limit {
      found[i].price = quote.price
    }

    @board.add_work(4 * quote.steps)
  }

  @board.add_work(work)
  found.sort_by_int(dispute => -dispute.price)
  found
}

// Also returns the work since the last one.
fn find_disputes(board: Board, wishes: [Size]) -> (List<Dispute>, Int) {
  spec problem = board.problem()
  spec picks = board.picks
  proved require wishes.size == picks.size
  claim every dispute in result.0 { dispute.is_open(problem, picks) and dispute.price == 0 }
  claim if result.0.is_empty() {
    every slot, own in problem.slots { is_at_peace(problem, picks, wishes, slot, own.neighbors) }
  }

  candidates =
    List.filled_by(wishes.size, slot => board.slots[slot].options.candidate(wishes[slot]))
  var found = List<Dispute>(), work = 0
  for first in 0..wishes.size {
    invariant every dispute in found { dispute.is_open(problem, picks) and dispute.price == 0 }
    invariant if found.is_empty() {
      every slot in 0..first {
        is_at_peace(problem, picks, wishes, slot, problem.slots[slot].neighbors)
      }
    }

    if board.picks[first] is not none { continue }
    neighbors = board.slots[first].neighbors
    work += 4 * neighbors.size
    spec was_empty = found.is_empty()
    for place, second in neighbors {
      invariant if found.is_empty() {
        was_empty and is_at_peace(problem, picks, wishes, first, neighbors[..place])
      }

      if second < first or board.picks[second] is not none { continue }
      if board.judge.table.has(candidates[first], candidates[second]) {
        found.push(Dispute { first, second, place, work_to_find: replace(edit work, 0) })
      }
    }
  }

  (found, work)
}

fn Search.stamp_of(self, dispute: Dispute) -> Int {
  max(@stamps[dispute.first], @stamps[dispute.second])
}

fn Search.known_quote(self, dispute: Dispute) -> Quote? {
  proved require @is_stamped(), dispute.is_open(@board.problem(), @board.picks)
  claim if result is some(quote) {
    dispute.has_price(@board.problem(), @board.picks, quote.price)
  }

  remembered = try try @quotes[dispute.first].get(dispute.place)
  if remembered.stamp == @stamp_of(dispute) { remembered.quote } else { none }
}

// This many disputes are priced at once, though the work may run out before all are needed.
const batch_size = 64

// Disputes are only shared between cores if they have this many options in all, and this many each.
const least_to_share = 8_000
const least_for_each = 500

fn Search.get_quotes(edit self, batch: [Dispute]) {
  spec problem = old @board.problem()
  spec picks = old @board.picks
  proved require @is_stamped(),
    @has_outlooks(picks.size),
    every dispute in batch { dispute.is_open(problem, picks) }
  claim @is_as_before(old self), @has_outlooks(picks.size)

  disputes = batch.filter(dispute => @known_quote(dispute) is none)
  prove every dispute in disputes { dispute.is_open(problem, picks) }
  var slots = List<Size>(), option_count = 0
  for dispute in disputes {
    option_count += @board.slots[dispute.first].options.count()
      + @board.slots[dispute.second].options.count()
    @note_if_unlisted(dispute.first, edit slots)
    @note_if_unlisted(dispute.second, edit slots)
  }

  is_large = option_count >= max(least_to_share, least_for_each * disputes.size)
  @find_contenders(slots, is_large)
  quotes = map_on_cores(disputes, is_large, dispute => @quote(dispute))
  for i, dispute in disputes { @remember(dispute, quotes[i]) }
}

fn Search.note_if_unlisted(self, slot: Size, edit slots: List<Size>) {
  claim slots == old slots or slots == old slots + [slot]

  if @outlook(slot).contenders is none and not slots.has(slot) { slots.push(slot) }
}

fn Search.find_contenders(edit self, slots: [Size], is_large: Bool) {
  spec picks = old @board.picks
  proved require @is_stamped(),
    @has_outlooks(picks.size),
    every slot in slots { is_open(picks, slot) }
  claim @is_as_before(old self), @has_outlooks(picks.size)

  found = map_on_cores(slots, is_large, slot => @new_contenders(slot))
  for i, contenders in take found {
    invariant @is_as_before(old self) and @has_outlooks(picks.size)

    @keep_contenders(slots[i], contenders)
  }
}

fn Search.new_contenders(self, slot: Size) -> Contenders {
  proved require @is_stamped(), @has_outlooks(@board.picks.size), is_open(@board.picks, slot)
  claim result.slot == slot, result.are_on(@board)

  Contenders(@board, slot, @outlook(slot).wish)
}

fn Search.keep_contenders(edit self, slot: Size, take contenders: Contenders) {
  proved require @is_stamped(), @has_outlooks(@board.picks.size), is_open(@board.picks, slot)
  proved require contenders.slot == slot, contenders.are_on(@board)
  claim @is_as_before(old self), @has_outlooks(@board.picks.size)

  edit outlook = @outlooks[slot] else panic("an open slot has made its wish")
  outlook.contenders = contenders
}

fn Search.quote(self, dispute: Dispute) -> Quote {
  proved require @is_stamped(),
    @has_outlooks(@board.picks.size),
    dispute.is_open(@board.problem(), @board.picks)
  claim dispute.has_price(@board.problem(), @board.picks, result.price)

  prices.quote(@board, @contenders(dispute.first), @contenders(dispute.second))
}

fn Search.remember(edit self, dispute: Dispute, quote: Quote) {
  proved require @is_stamped(), dispute.is_open(@board.problem(), @board.picks)
  proved require dispute.has_price(@board.problem(), @board.picks, quote.price)

  remembered = Remembered { stamp: @stamp_of(dispute), quote }
  @quotes[dispute.first].grow_to(dispute.place + 1, none)
  @quotes[dispute.first][dispute.place] = remembered
}

fn Search.outlook(self, slot: Size) -> read Outlook {
  @outlooks[slot] else panic("an open slot has made its wish")
}

fn Search.contenders(self, slot: Size) -> read Contenders {
  @outlook(slot).contenders else panic("they were found for the batch")
}

fn map_on_cores<T, U: Owned>(items: [T], is_large: Bool, f: pure fn(T) -> U) -> List<U> {
  if is_large { parallel.map(items, f) } else { items.map(f) }
}

// Placing this slot first tends to raise the bound soonest.
fn most_disputed(disputes: [Dispute], slot_count: Size) -> Size {
  proved require disputes.size > 0, every dispute in disputes { dispute.price >= 0 }
  claim any dispute in disputes { dispute.toll().has(result) }

  var stakes = List<Cost>.filled(slot_count, 0)
  for dispute in disputes {
    invariant every slot, stake in stakes {
      stake == 0 or (stake > 0 and any each in disputes { each.toll().has(slot) })
    }

    // The 1 makes a slot whose disputes are free still count for more than one with none.
    stakes[dispute.first] += dispute.price + 1
    stakes[dispute.second] += dispute.price + 1
  }

  stakes.find_max_by(stake => stake) else panic("a dispute has slots")
}
