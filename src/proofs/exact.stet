// The terms and lemmas that only the proofs in exact.stet use.
part of exact

spec fn severities_at(problem: Problem, history: [List<Size?>], stamp: Int, slot: Int) -> [Int] {
  problem.severities(history.get(stamp) else [], slot)
}

spec fn Outlook.was_true(self, problem: Problem, slot: Int, severities: [Int]) -> Bool {
  0 <= slot < problem.slots.size
    and is_wish(severities, @wish)
    and @cost == severities[@wish] * problem.penalty() + problem.change(slot, @wish)
    and if @contenders is some(found) {
      found.slot == slot and found.are_for(problem.slots[slot].options, severities)
    }
}

spec fn are_outlooks(problem: Problem, history: [List<Size?>], outlooks: [Outlook?]) -> Bool {
  every slot, known in outlooks {
    if known is some(outlook) {
      0 <= outlook.stamp < history.size
        and outlook.was_true(problem, slot, severities_at(problem, history, outlook.stamp, slot))
    }
  }
}

spec fn Remembered.was_true(
  self,
  problem: Problem,
  history: [List<Size?>],
  first: Int,
  place: Int,
) -> Bool {
  own = problem.slots.get(first) else return false
  second = own.neighbors.get(place) else return false
  0 <= @stamp < history.size
    and @quote.price >= 0
    and problem.is_price(
      first,
      severities_at(problem, history, @stamp, first),
      second,
      severities_at(problem, history, @stamp, second),
      @quote.price,
    )
}

spec fn are_quotes(problem: Problem, history: [List<Size?>], quotes: [List<Remembered?>]) -> Bool {
  every first, row in quotes {
    every place, known in row {
      if known is some(remembered) { remembered.was_true(problem, history, first, place) }
    }
  }
}

proof fn memory_outlasts(
  problem: Problem,
  earlier: [List<Size?>],
  history: [List<Size?>],
  outlooks: [Outlook?],
  quotes: [List<Remembered?>],
) {
  require earlier.is_prefix_of(history),
    are_outlooks(problem, earlier, outlooks),
    are_quotes(problem, earlier, quotes)
  claim are_outlooks(problem, history, outlooks), are_quotes(problem, history, quotes)
}

// Whether each slot's severities are as they were at its stamp, and at any other slot's that's
// higher.
spec fn are_stamps(
  problem: Problem,
  history: [List<Size?>],
  stamps: [Int],
  picks: [Size?],
) -> Bool {
  stamps.size == problem.slots.size and every slot, own in stamps {
    0 <= own < history.size
      and problem.severities(picks, slot) == severities_at(problem, history, own, slot)
      and every other in stamps {
        other < own
          or problem.severities(picks, slot) == severities_at(problem, history, other, slot)
      }
  }
}

spec fn Search.is_stamped(self) -> Bool {
  are_stamps(@board.problem(), @history, @stamps, @board.picks)
}

proof fn placing_keeps_stamps(
  problem: Problem,
  history: [List<Size?>],
  before: [Int],
  stamps: [Int],
  picks: [Size?],
  moved: Int,
  option: Size,
) {
  require problem.is_valid(),
    0 <= moved < picks.size,
    picks.size == problem.slots.size == stamps.size,
    are_stamps(problem, history, before, picks)

  spec after = picks.with_item_at(moved, option)
  spec newest = history.size - 1

  require history[newest] == after
  require every slot, stamp in stamps {
    stamp == if problem.slots[moved].neighbors.has(slot) { newest } else { before[slot] }
  }

  claim are_stamps(problem, history, stamps, after)

  prove every slot in 0..stamps.size {
    problem.slots[moved].neighbors.has(slot)
      or problem.severities(after, slot) == problem.severities(picks, slot)
  } by {
    if not problem.slots[moved].neighbors.has(slot) {
      costs.move_keeps_severities(problem, picks, moved, option, slot)
    }
  }
}

// Whether only one slot has moved from these picks, and only its neighbors from these stamps.
spec fn Search.has_left(self, picks: [Size?], stamps: [Int], slot: Int) -> Bool {
  0 <= slot < picks.size
    and picks.size == @board.picks.size == @board.slots.size
    and @board.picks == picks.with_item_at(slot, @board.picks[slot])
    and @stamps.size == stamps.size
    and every other, stamp in @stamps {
      stamp == stamps[other] or @board.slots[slot].neighbors.has(other)
    }
}

// Whether the search is at the same place. It may know more.
spec fn Search.is_as_before(self, before: Search) -> Bool {
  identical(@board.problem(), before.board.problem())
    and @board.picks == before.board.picks
    and @stamps == before.stamps
    and @history == before.history
}

// Whether each open slot before `end` has an outlook that's up to date.
spec fn Search.has_outlooks(self, end: Int) -> Bool {
  every slot in 0..end {
    if is_open(@board.picks, slot) {
      @outlooks.get(slot) is some(some(outlook)) and @stamps.get(slot) == outlook.stamp
    }
  }
}

spec fn Branch.is_sound(self, problem: Problem, picks: [Size?]) -> Bool {
  is_open(picks, @slot)
    and is_bound(problem, picks, @bound)
    and every option in 0..problem.option_count(@slot) {
      is_bound_after(problem, picks, @slot, option, @others + problem.cost_of(picks, @slot, option))
    }
}

// An option that comes later costs no less, so it's ruled out too.
proof fn rules_out_later(
  problem: Problem,
  picks: [Size?],
  branch: Branch,
  option: Int,
  later: Int,
  best: Int,
) {
  spec severities = problem.severities(picks, branch.slot)

  require branch.is_sound(problem, picks), comes_first(severities, option, later)
  require max(branch.bound, branch.others + problem.cost_of(picks, branch.slot, option)) >= best

  claim is_bound_after(problem, picks, branch.slot, later, best)
}

spec fn Dispute.toll(self) -> Toll { Toll { first: @first, second: @second, price: @price } }

spec fn Dispute.is_open(self, problem: Problem, picks: [Size?]) -> Bool {
  is_open(picks, @first)
    and is_open(picks, @second)
    and @first != @second
    and problem.slots.get(@first) is some(own)
    and own.neighbors.get(@place) == @second
}

spec fn Dispute.has_price(self, problem: Problem, picks: [Size?], price: Int) -> Bool {
  price >= 0
    and problem.is_price(
      @first,
      problem.severities(picks, @first),
      @second,
      problem.severities(picks, @second),
      price,
    )
}

spec fn Dispute.is_priced(self, problem: Problem, picks: [Size?]) -> Bool {
  @is_open(problem, picks) and @has_price(problem, picks, @price)
}

proof fn zero_is_a_price(problem: Problem, picks: [Size?], wishes: [Size], dispute: Dispute) {
  require wishes.size == picks.size,
    are_wishes(problem, picks, wishes),
    dispute.is_open(problem, picks)
  claim dispute.has_price(problem, picks, 0)

  no_regret_is_negative(problem, picks, dispute.first, wishes[dispute.first])
}

proof fn no_regret_is_negative(problem: Problem, picks: [Size?], slot: Int, wish: Int) {
  spec severities = problem.severities(picks, slot)

  require is_wish(severities, wish)

  claim every option in 0..severities.size { problem.regret(slot, severities, option) >= 0 }
}

// Whether the tolls are those of some disputes that share no slot, and the prices are theirs.
spec fn Counted.is_from(self, disputes: [Dispute]) -> Bool {
  @total == @tolls.sum(toll => toll.price)
    and (every slot, price in @by_slot {
      (price else 0) == price_at(@tolls, slot)
        and (price is not none or every toll in @tolls { not toll.has(slot) })
    })
    and every j, toll in @tolls {
      (any dispute in disputes { dispute.toll() == toll }) and every i in 0..j {
        not @tolls[i].has(toll.first) and not @tolls[i].has(toll.second)
      }
    }
}
