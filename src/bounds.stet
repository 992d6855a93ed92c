// Why the exact search may rule out the rest of a board. Nothing here runs.
import ./board { placed }
import ./costs { Problem, Tally, is_full, is_wish, wish_of }
import ./judge { Fault, Painted }

// Whether `later` has each pick that `earlier` has.
pub spec fn keeps_picks(earlier: [Size?], later: [Size?]) -> Bool {
  later.size == earlier.size and every slot, pick in earlier { pick is none or later[slot] == pick }
}

pub spec fn is_way_to_fill(problem: Problem, picks: [Size?], full: [Size?]) -> Bool {
  problem.allows(full) and is_full(full) and keeps_picks(picks, full)
}

// Whether no way to fill the board costs less than this.
pub spec fn is_bound(problem: Problem, picks: [Size?], bound: Int) -> Bool {
  every full: List<Size?> {
    if is_way_to_fill(problem, picks, full) { problem.cost(full) >= bound }
  }
}

// The same, once an open slot has this option.
pub spec fn is_bound_after(
  problem: Problem,
  picks: [Size?],
  slot: Int,
  option: Int,
  bound: Int,
) -> Bool {
  every full: List<Size?> {
    if is_way_to_fill(problem, picks, full)
        and full.get(slot) is some(some(pick))
        and pick == option {
      problem.cost(full) >= bound
    }
  }
}

pub spec fn is_open(picks: [Size?], slot: Int) -> Bool {
  0 <= slot < picks.size and picks[slot] is none
}

// Whether there's the wish of each open slot, and the pick of each other.
pub spec fn are_wishes(problem: Problem, picks: [Size?], wishes: [Size]) -> Bool {
  wishes.size <= picks.size and every slot, wish in wishes {
    if picks[slot] is none {
      is_wish(problem.severities(picks, slot), wish)
    } else {
      picks[slot] == wish
    }
  }
}

spec fn is_start(problem: Problem, start: [Size?], wishes: [Size]) -> Bool {
  problem.is_valid()
    and problem.allows(start)
    and wishes.size == start.size
    and are_wishes(problem, start, wishes)
}

// What the slots before `end` that are open in `picks` wished to pay at the start.
pub spec fn wished(problem: Problem, start: [Size?], picks: [Size?], end: Int) -> Int {
  decreases end

  if end <= 0 { return 0 }
  wished(problem, start, picks, end - 1)
    + if is_open(picks, end - 1) {
      problem.cost_of(start, end - 1, wish_of(problem.severities(start, end - 1)))
    } else {
      0
    }
}

// The cost so far, and those wishes. It never falls as the board is filled, and ends as the cost.
pub spec fn floor_of(problem: Problem, start: [Size?], picks: [Size?]) -> Int {
  problem.cost(picks) + wished(problem, start, picks, picks.size)
}

// What two open neighbors pay at least, over their wishes.
pub spec data Toll { first: Int, second: Int, price: Int }

pub spec fn Toll.is_due(self, problem: Problem, picks: [Size?]) -> Bool {
  is_open(picks, @first)
    and is_open(picks, @second)
    and problem.links(@first, @second) > 0
    and problem.is_price(
      @first,
      problem.severities(picks, @first),
      @second,
      problem.severities(picks, @second),
      @price,
    )
}

pub spec fn Toll.has(self, slot: Int) -> Bool { @first == slot or @second == slot }

// Whether each is due, and no two share a slot.
pub spec fn are_separate(problem: Problem, picks: [Size?], tolls: [Toll]) -> Bool {
  every j, toll in tolls {
    toll.is_due(problem, picks) and every i in 0..j {
      not tolls[i].has(toll.first) and not tolls[i].has(toll.second)
    }
  }
}

spec fn unpaid(picks: [Size?], tolls: [Toll]) -> Int {
  tolls.sum(toll => if is_open(picks, toll.first) and is_open(picks, toll.second) {
    toll.price
  } else {
    0
  })
}

pub spec fn price_at(tolls: [Toll], slot: Int) -> Int {
  tolls.sum(toll => if toll.has(slot) { toll.price } else { 0 })
}

proof fn placing_takes_wish(
  problem: Problem,
  start: [Size?],
  picks: [Size?],
  slot: Int,
  option: Size,
  end: Int,
) {
  require is_open(picks, slot)
  decreases end
  claim wished(problem, start, picks.with_item_at(slot, option), end)
    == wished(problem, start, picks, end)
      - if slot < end {
        problem.cost_of(start, slot, wish_of(problem.severities(start, slot)))
      } else {
        0
      }

  if end > 0 {
    placing_takes_wish(problem, start, picks, slot, option, end - 1)
  }
}

// How many of a slot's neighbors that were open at the start now have a fault with an option.
spec fn new_faults(
  problem: Problem,
  fault: Fault,
  start: [Size?],
  picks: [Size?],
  slot: Int,
  option: Int,
) -> Int {
  own = problem.slots.get(slot) else return 0
  own.neighbors.count(
    other => is_open(start, other)
      and problem.hits(fault, picks, other, problem.painted(slot, option))
  )
}

spec fn new_tally(
  problem: Problem,
  start: [Size?],
  picks: [Size?],
  slot: Int,
  option: Int,
) -> Tally {
  Tally {
    harms: new_faults(problem, :harm, start, picks, slot, option),
    essential: new_faults(problem, :essential_clash, start, picks, slot, option),
    all: new_faults(problem, :clash, start, picks, slot, option),
  }
}

spec fn new_severity(
  problem: Problem,
  start: [Size?],
  picks: [Size?],
  slot: Int,
  option: Int,
) -> Int {
  new_tally(problem, start, picks, slot, option).weighed(problem.base())
}

proof fn placing_raises_floor(
  problem: Problem,
  start: [Size?],
  wishes: [Size],
  picks: [Size?],
  slot: Int,
  option: Size,
) {
  require is_start(problem, start, wishes),
    keeps_picks(start, picks),
    is_open(picks, slot),
    option < problem.option_count(slot)

  spec regret = problem.regret(slot, problem.severities(start, slot), option)
  claim regret >= 0, if option == wishes[slot] { regret == 0 }
  claim floor_of(problem, start, picks.with_item_at(slot, option))
    == floor_of(problem, start, picks)
      + regret
      + new_severity(problem, start, picks, slot, option) * problem.penalty()

  prove is_wish(problem.severities(start, slot), wishes[slot])
  prove regret == problem.cost_of(start, slot, option) - problem.cost_of(start, slot, wishes[slot])
  costs.move_changes_cost(problem, picks, slot, option)
  placing_takes_wish(problem, start, picks, slot, option, picks.size)
  prove every fault: Fault {
    problem.faults(fault, picks, slot, option)
      == problem.faults(fault, start, slot, option)
        + new_faults(problem, fault, start, picks, slot, option)
  } by {
    hits_add_up(
      problem,
      fault,
      start,
      picks,
      problem.slots[slot].neighbors,
      problem.painted(slot, option),
    )
  }

  costs.weights_add_up(
    problem.base(),
    problem.tally(start, slot, option),
    new_tally(problem, start, picks, slot, option),
  )
  prove problem.severity(picks, slot, option)
    == problem.severity(start, slot, option) + new_severity(problem, start, picks, slot, option)
}

proof fn hits_add_up(
  problem: Problem,
  fault: Fault,
  start: [Size?],
  picks: [Size?],
  neighbors: [Size],
  painted: Painted,
) {
  require keeps_picks(start, picks), start.size == problem.slots.size
  claim neighbors.count(
    other => other < problem.slots.size and problem.hits(fault, picks, other, painted)
  )
    == neighbors.count(
      other => other < problem.slots.size and problem.hits(fault, start, other, painted)
    )
      + neighbors.count(
        other => is_open(start, other) and problem.hits(fault, picks, other, painted)
      )
}

proof fn floor_is_bound(
  problem: Problem,
  start: [Size?],
  wishes: [Size],
  picks: [Size?],
  full: [Size?],
  end: Int,
) {
  require is_start(problem, start, wishes),
    keeps_picks(start, picks),
    is_way_to_fill(problem, picks, full)
  require 0 <= end <= picks.size, every slot in end..picks.size { picks[slot] is not none }
  decreases end
  claim problem.cost(full) >= floor_of(problem, start, picks)

  if end == 0 { return }
  if picks[end - 1] is not none {
    floor_is_bound(problem, start, wishes, picks, full, end - 1)
  } else {
    spec option = full[end - 1] else 0
    placing_raises_floor(problem, start, wishes, picks, end - 1, option)
    floor_is_bound(problem, start, wishes, picks.with_item_at(end - 1, option), full, end - 1)
  }
}

proof fn toll_is_paid(
  problem: Problem,
  start: [Size?],
  wishes: [Size],
  picks: [Size?],
  toll: Toll,
  own: Size,
  other: Size,
) {
  require is_start(problem, start, wishes), keeps_picks(start, picks), toll.is_due(problem, start)
  require is_open(picks, toll.first), is_open(picks, toll.second)
  require own < problem.option_count(toll.first), other < problem.option_count(toll.second)

  spec half = picks.with_item_at(toll.first, own)
  claim toll.first != toll.second
  claim floor_of(problem, start, half.with_item_at(toll.second, other))
    >= floor_of(problem, start, picks) + toll.price

  prove problem.links(toll.first, toll.first) == 0 and problem.links(toll.second, toll.first) > 0
  placing_raises_floor(problem, start, wishes, picks, toll.first, own)
  placing_raises_floor(problem, start, wishes, half, toll.second, other)
  spec clash = problem.judge.table.says(
    problem.candidate(toll.first, own),
    problem.candidate(toll.second, other),
  )
  prove problem.hits(:clash, half, toll.first, problem.painted(toll.second, other)) == clash
  prove new_faults(problem, :clash, start, half, toll.second, other) >= Int(clash)
  prove new_severity(problem, start, half, toll.second, other) >= Int(clash)
  prove new_severity(problem, start, half, toll.second, other) * problem.penalty()
    >= if clash { problem.penalty() } else { 0 }
  prove new_severity(problem, start, picks, toll.first, own) * problem.penalty() >= 0
}

proof fn tolls_add_up(
  problem: Problem,
  start: [Size?],
  wishes: [Size],
  picks: [Size?],
  full: [Size?],
  tolls: [Toll],
) {
  require is_start(problem, start, wishes),
    keeps_picks(start, picks),
    is_way_to_fill(problem, picks, full),
    are_separate(problem, start, tolls)
  decreases tolls.size
  claim problem.cost(full) >= floor_of(problem, start, picks) + unpaid(picks, tolls)

  if tolls.size == 0 {
    floor_is_bound(problem, start, wishes, picks, full, picks.size)
    return
  }

  spec (toll, rest) = (tolls[tolls.size - 1], tolls[..tolls.size - 1])
  if is_open(picks, toll.first) and is_open(picks, toll.second) {
    spec (own, other) = (full[toll.first] else 0, full[toll.second] else 0)
    spec paid = picks.with_item_at(toll.first, own).with_item_at(toll.second, other)
    toll_is_paid(problem, start, wishes, picks, toll, own, other)
    tolls_add_up(problem, start, wishes, paid, full, rest)
  } else {
    tolls_add_up(problem, start, wishes, picks, full, rest)
  }
}

// The wishes and the tolls together are a bound.
pub proof fn tolls_give_bound(problem: Problem, picks: [Size?], wishes: [Size], tolls: [Toll]) {
  require is_start(problem, picks, wishes), are_separate(problem, picks, tolls)

  spec bound = floor_of(problem, picks, picks) + tolls.sum(toll => toll.price)
  claim is_bound(problem, picks, bound)

  prove every full: List<Size?> {
    if is_way_to_fill(problem, picks, full) { problem.cost(full) >= bound }
  } by {
    tolls_add_up(problem, picks, wishes, picks, full, tolls)
  }
}

// Once a slot is placed, what its option costs takes the place of its wish and its toll.
pub proof fn tolls_bound_branch(
  problem: Problem,
  picks: [Size?],
  wishes: [Size],
  tolls: [Toll],
  slot: Int,
  option: Size,
) {
  require is_start(problem, picks, wishes),
    are_separate(problem, picks, tolls),
    is_open(picks, slot),
    option < problem.option_count(slot)

  spec after = picks.with_item_at(slot, option)
  spec bound = floor_of(problem, picks, picks)
    + tolls.sum(toll => toll.price)
    - price_at(tolls, slot)
    - problem.cost_of(picks, slot, wishes[slot])
    + problem.cost_of(picks, slot, option)
  claim is_bound_after(problem, picks, slot, option, bound)

  prove unpaid(after, tolls) == tolls.sum(toll => toll.price) - price_at(tolls, slot)
  costs.move_changes_cost(problem, picks, slot, option)
  placing_takes_wish(problem, picks, picks, slot, option, picks.size)
  prove every full: List<Size?> {
    if is_way_to_fill(problem, after, full) { problem.cost(full) >= bound }
  } by {
    tolls_add_up(problem, picks, wishes, after, full, tolls)
  }
}

pub proof fn placing_gives_bound(
  problem: Problem,
  picks: [Size?],
  slot: Int,
  option: Size,
  bound: Int,
) {
  require is_open(picks, slot), is_bound(problem, picks.with_item_at(slot, option), bound)
  claim is_bound_after(problem, picks, slot, option, bound)
}

// A bound on each of a slot's options is a bound.
pub proof fn branches_give_bound(problem: Problem, picks: [Size?], slot: Int, bound: Int) {
  require is_open(picks, slot)
  require every option in 0..problem.option_count(slot) {
    is_bound_after(problem, picks, slot, option, bound)
  }

  claim is_bound(problem, picks, bound)

  prove every full: List<Size?> {
    if is_way_to_fill(problem, picks, full) { problem.cost(full) >= bound }
  } by {
    prove is_bound_after(problem, picks, slot, full[slot] else 0, bound)
  }
}

// Whether an open slot's wish clashes with that of none of these others that are open and come
// later.
pub spec fn is_at_peace(
  problem: Problem,
  picks: [Size?],
  wishes: [Size],
  slot: Int,
  others: [Size],
) -> Bool {
  every other in others {
    other < slot
      or not is_open(picks, slot)
      or not is_open(picks, other)
      or not problem.judge.table.says(
        problem.candidate(slot, wishes.get(slot) else 0),
        problem.candidate(other, wishes.get(other) else 0),
      )
  }
}

// If no two wishes clash, to grant them all costs just the floor.
pub proof fn peace_costs_floor(
  problem: Problem,
  start: [Size?],
  wishes: [Size],
  picks: [Size?],
  end: Int,
) {
  require is_start(problem, start, wishes), picks.size == start.size, 0 <= end <= picks.size
  require every slot, own in problem.slots {
    is_at_peace(problem, start, wishes, slot, own.neighbors)
  }

  require every slot, pick in picks {
    pick == if slot < end { start[slot] } else { wishes[slot] }
  }

  decreases end
  claim problem.cost(placed(wishes)) == floor_of(problem, start, picks)

  spec last = end - 1
  if end == 0 { return }
  if picks[last] is not none {
    peace_costs_floor(problem, start, wishes, picks, last)
  } else {
    spec (own, painted) = (problem.slots[last], problem.painted(last, wishes[last]))
    prove every other in own.neighbors {
      not (is_open(start, other) and problem.hits(:clash, picks, other, painted))
    } by {
      problem.judge.is_mutual(painted, problem.painted(other, wishes.get(other) else 0))
    }

    prove new_severity(problem, start, picks, last, wishes[last]) == 0
    placing_raises_floor(problem, start, wishes, picks, last, wishes[last])
    peace_costs_floor(problem, start, wishes, picks.with_item_at(last, wishes[last]), last)
  }
}
