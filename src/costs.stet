// What the search's choices cost, said plainly. Nothing here runs. The board and the searches are
// proved against it.
import ./board { Slot }
import ./clashes { Candidate }
import ./judge { Fault, Judge, Painted }

// A cluster of colors to choose. Its *picks* are an option for each slot that's placed.
pub data Problem { judge: read Judge, slots: [Slot] }

// Whether to be a neighbor is mutual, and no slot is its own.
pub spec fn Problem.is_valid(self) -> Bool {
  every a, slot in @slots {
    (every b in slot.neighbors { b < @slots.size and b != a })
      and every b in 0..@slots.size { @links(a, b) == @links(b, a) }
  }
}

pub spec fn Problem.links(self, slot: Int, other: Int) -> Int {
  own = @slots.get(slot) else return 0
  own.neighbors.count(neighbor => neighbor == other)
}

pub spec fn Problem.option_count(self, slot: Int) -> Int {
  own = @slots.get(slot) else return 0
  own.options.changes.size
}

pub spec fn Problem.candidate(self, slot: Int, option: Int) -> Candidate {
  own = @slots.get(slot) else return 0
  own.options.given(option)
}

pub spec fn Problem.change(self, slot: Int, option: Int) -> Int {
  own = @slots.get(slot) else return 0
  own.options.changes.get(option) else 0
}

// Whether there's an item for each slot, and each pick is one of its slot's options.
pub spec fn Problem.allows(self, picks: [Size?]) -> Bool {
  picks.size == @slots.size and every slot, pick in picks {
    if pick is some(option) { option < @option_count(slot) }
  }
}

pub spec fn is_full(picks: [Size?]) -> Bool {
  every pick in picks { pick is not none }
}

pub spec fn Problem.painted(self, slot: Int, option: Int) -> Painted {
  Painted { role: @slots.get(slot)?.role else 0, candidate: @candidate(slot, option) }
}

// Whether a slot is placed, and has a fault with another role's candidate.
pub spec fn Problem.hits(self, fault: Fault, picks: [Size?], slot: Int, other: Painted) -> Bool {
  picks.get(slot) is some(some(option)) and @judge.finds(fault, @painted(slot, option), other)
}

// How many of a slot's fixed colors and placed neighbors before `end` have a fault with one of its
// options.
pub spec fn Problem.faults_before(
  self,
  fault: Fault,
  picks: [Size?],
  slot: Int,
  option: Int,
  end: Int,
) -> Int {
  claim 0 <= result <= @pair_count(slot)

  own = @slots.get(slot) else return 0
  painted = @painted(slot, option)
  own.fixed.count(other => @judge.finds(fault, other, painted))
    + own.neighbors.count(other => other < end and @hits(fault, picks, other, painted))
}

pub spec fn Problem.faults(self, fault: Fault, picks: [Size?], slot: Int, option: Int) -> Int {
  opaque

  claim 0 <= result <= @pair_count(slot)
  claim if fault is not :clash and not @judge.has_essentials() { result == 0 }

  @faults_before(fault, picks, slot, option, @slots.size)
}

pub spec fn Problem.fault_counts(self, fault: Fault, picks: [Size?], slot: Int) -> [Int] {
  opaque

  claim result.size == @option_count(slot)
  claim every option, count in result { count == @faults(fault, picks, slot, option) }

  range_list(0, @option_count(slot)).map(option => @faults(fault, picks, slot, option))
}

pub spec fn Problem.pair_count(self, slot: Int) -> Int {
  own = @slots.get(slot) else return 0
  own.fixed.size + own.neighbors.size
}

pub spec fn Problem.most_faults(self, end: Int) -> Int {
  decreases end
  claim result >= 0
  claim every slot in 0..end { @pair_count(slot) <= result }

  if end <= 0 { 0 } else { @most_faults(end - 1) + @pair_count(end - 1) }
}

// No count of faults reaches this.
pub spec fn Problem.base(self) -> Int { 1 + @most_faults(@slots.size) }

// A count of each fault.
pub spec data Tally { harms: Int, essential: Int, all: Int }

pub spec fn Tally.plus(self, other: Tally) -> Tally {
  Tally {
    harms: @harms + other.harms,
    essential: @essential + other.essential,
    all: @all + other.all,
  }
}

pub spec fn Tally.is_below(self, other: Tally) -> Bool {
  if @harms != other.harms { return @harms < other.harms }
  if @essential != other.essential { return @essential < other.essential }
  @all < other.all
}

// The counts as the digits of one number, which is their *severity*.
pub spec fn Tally.weighed(self, base: Int) -> Int {
  opaque

  claim if @harms == 0 and @essential == 0 { result == @all }
  claim if @harms >= 0 and @essential >= 0 and base >= 0 { result >= @all }

  (@harms * base + @essential) * base + @all
}

// One more of a graver fault outweighs all of the lesser ones.
pub proof fn weights_keep_order(base: Int, first: Tally, second: Tally) {
  require 0 <= first.essential < base, 0 <= first.all < base, 0 <= second.essential, 0 <= second.all
  claim if first.is_below(second) { first.weighed(base) < second.weighed(base) }
}

pub proof fn weights_add_up(base: Int, first: Tally, second: Tally) {
  claim first.plus(second).weighed(base) == first.weighed(base) + second.weighed(base)
}

pub spec fn Problem.tally(self, picks: [Size?], slot: Int, option: Int) -> Tally {
  Tally {
    harms: @faults(:harm, picks, slot, option),
    essential: @faults(:essential_clash, picks, slot, option),
    all: @faults(:clash, picks, slot, option),
  }
}

pub spec fn Problem.severity(self, picks: [Size?], slot: Int, option: Int) -> Int {
  opaque

  claim result >= 0
  claim if not @judge.has_essentials() { result == @faults(:clash, picks, slot, option) }

  @tally(picks, slot, option).weighed(@base())
}

pub spec fn Problem.severities(self, picks: [Size?], slot: Int) -> [Int] {
  opaque

  claim result.size == @option_count(slot)
  claim every option, severity in result { severity == @severity(picks, slot, option) }

  range_list(0, @option_count(slot)).map(option => @severity(picks, slot, option))
}

// Whether an option is the first of those that are least severe.
pub spec fn is_wish(severities: [Int], wish: Int) -> Bool {
  0 <= wish < severities.size and every option, severity in severities {
    if option < wish { severity > severities[wish] } else { severity >= severities[wish] }
  }
}

// The faults and the changes of the placed slots before `end`. Each fault is counted once.
pub spec fn Problem.total_faults(self, fault: Fault, picks: [Size?], end: Int) -> Int {
  decreases end
  claim 0 <= result <= @most_faults(end)

  if end <= 0 { return 0 }
  @total_faults(fault, picks, end - 1)
    + if picks.get(end - 1) is some(some(option)) {
      @faults_before(fault, picks, end - 1, option, end - 1)
    } else {
      0
    }
}

pub spec fn Problem.total_tally(self, picks: [Size?]) -> Tally {
  Tally {
    harms: @total_faults(:harm, picks, @slots.size),
    essential: @total_faults(:essential_clash, picks, @slots.size),
    all: @total_faults(:clash, picks, @slots.size),
  }
}

pub spec fn Problem.total_severity(self, picks: [Size?]) -> Int {
  @total_tally(picks).weighed(@base())
}

pub spec fn Problem.total_change(self, picks: [Size?], end: Int) -> Int {
  decreases end
  claim 0 <= result <= @most_change(end)

  if end <= 0 { return 0 }
  @total_change(picks, end - 1)
    + if picks.get(end - 1) is some(some(option)) { @change(end - 1, option) } else { 0 }
}

pub spec fn Problem.most_change(self, end: Int) -> Int {
  decreases end
  claim result >= 0
  claim every slot in 0..end { @change(slot, @option_count(slot) - 1) <= result }

  if end <= 0 {
    0
  } else {
    @most_change(end - 1) + @change(end - 1, @option_count(end - 1) - 1)
  }
}

// One clash costs more than all changes together.
pub spec fn Problem.penalty(self) -> Int { 1 + @most_change(@slots.size) }

pub spec fn Problem.cost(self, picks: [Size?]) -> Int {
  opaque

  @total_severity(picks) * @penalty() + @total_change(picks, @slots.size)
}

// What an option adds to the cost, given the other slots that are placed.
pub spec fn Problem.cost_of(self, picks: [Size?], slot: Int, option: Int) -> Int {
  @severity(picks, slot, option) * @penalty() + @change(slot, option)
}

pub spec fn Problem.cost_of_pick(self, picks: [Size?], slot: Int, pick: Size?) -> Int {
  if pick is some(option) { @cost_of(picks, slot, option) } else { 0 }
}

pub spec fn Problem.faults_of_pick(
  self,
  fault: Fault,
  picks: [Size?],
  slot: Int,
  pick: Size?,
  end: Int,
) -> Int {
  if pick is some(option) { @faults_before(fault, picks, slot, option, end) } else { 0 }
}

spec fn Problem.tally_of_pick(self, picks: [Size?], slot: Int, pick: Size?) -> Tally {
  if pick is some(option) {
    @tally(picks, slot, option)
  } else {
    Tally { harms: 0, essential: 0, all: 0 }
  }
}

spec fn Problem.severity_of_pick(self, picks: [Size?], slot: Int, pick: Size?) -> Int {
  if pick is some(option) { @severity(picks, slot, option) } else { 0 }
}

pub spec fn Problem.change_of_pick(self, slot: Int, pick: Size?) -> Int {
  if pick is some(option) { @change(slot, option) } else { 0 }
}

// How moving one slot changes another's faults.
pub proof fn move_changes_faults(
  problem: Problem,
  fault: Fault,
  picks: [Size?],
  moved: Int,
  pick: Size?,
  slot: Int,
  option: Int,
  end: Int,
) {
  require 0 <= moved < picks.size

  spec after = picks.with_item_at(moved, pick)
  spec painted = problem.painted(slot, option)
  spec links = if moved < end { problem.links(slot, moved) } else { 0 }
  spec was = if problem.hits(fault, picks, moved, painted) { links } else { 0 }
  spec is_now = if problem.hits(fault, after, moved, painted) { links } else { 0 }
  claim problem.faults_before(fault, after, slot, option, end)
    == problem.faults_before(fault, picks, slot, option, end) - was + is_now
  claim problem.faults_before(fault, picks, slot, option, end) >= was
}

// A slot's severities only depend on its neighbors.
pub proof fn move_keeps_severities(
  problem: Problem,
  picks: [Size?],
  moved: Int,
  pick: Size?,
  slot: Int,
) {
  require 0 <= moved < picks.size, problem.links(slot, moved) == 0

  spec after = picks.with_item_at(moved, pick)
  claim problem.severities(after, slot) == problem.severities(picks, slot)

  prove every option in 0..problem.option_count(slot) {
    problem.severity(after, slot, option) == problem.severity(picks, slot, option)
  } by {
    prove every fault: Fault {
      problem.faults(fault, after, slot, option) == problem.faults(fault, picks, slot, option)
    } by {
      move_changes_faults(problem, fault, picks, moved, pick, slot, option, problem.slots.size)
    }
  }
}

proof fn next_neighbor(
  problem: Problem,
  fault: Fault,
  picks: [Size?],
  slot: Int,
  option: Int,
  end: Int,
) {
  claim problem.faults_before(fault, picks, slot, option, end + 1)
    == problem.faults_before(fault, picks, slot, option, end)
      + if problem.hits(fault, picks, end, problem.painted(slot, option)) {
        problem.links(slot, end)
      } else {
        0
      }
}

pub proof fn move_changes_total(
  problem: Problem,
  fault: Fault,
  picks: [Size?],
  moved: Int,
  pick: Size?,
  end: Int,
) {
  require problem.is_valid(),
    picks.size == problem.slots.size,
    0 <= moved < picks.size,
    0 <= end <= picks.size
  decreases end

  spec after = picks.with_item_at(moved, pick)
  claim problem.total_faults(fault, after, end)
    == problem.total_faults(fault, picks, end)
      + if moved < end {
        problem.faults_of_pick(fault, picks, moved, pick, end)
          - problem.faults_of_pick(fault, picks, moved, picks[moved], end)
      } else {
        0
      }

  if end == 0 { return }
  spec last = end - 1
  move_changes_total(problem, fault, picks, moved, pick, last)
  prove problem.links(moved, moved) == 0
    and problem.links(moved, last) == problem.links(last, moved)
  if after[last] is some(option) {
    move_changes_faults(problem, fault, picks, moved, pick, last, option, last)
  }

  if pick is some(option) {
    next_neighbor(problem, fault, picks, moved, option, last)
    problem.judge.is_mutual(
      problem.painted(moved, option),
      problem.painted(last, picks[last] else 0),
    )
  }

  if picks[moved] is some(option) {
    next_neighbor(problem, fault, picks, moved, option, last)
    problem.judge.is_mutual(
      problem.painted(moved, option),
      problem.painted(last, picks[last] else 0),
    )
  }
}

pub proof fn move_changes_change(
  problem: Problem,
  picks: [Size?],
  moved: Int,
  pick: Size?,
  end: Int,
) {
  require 0 <= moved < picks.size
  decreases end
  claim problem.total_change(picks.with_item_at(moved, pick), end)
    == problem.total_change(picks, end)
      + if moved < end {
        problem.change_of_pick(moved, pick) - problem.change_of_pick(moved, picks[moved])
      } else {
        0
      }

  if end > 0 { move_changes_change(problem, picks, moved, pick, end - 1) }
}

proof fn move_changes_severity(problem: Problem, picks: [Size?], moved: Int, pick: Size?) {
  require problem.is_valid(), picks.size == problem.slots.size, 0 <= moved < picks.size

  spec after = picks.with_item_at(moved, pick)
  claim problem.total_severity(after) + problem.severity_of_pick(picks, moved, picks[moved])
    == problem.total_severity(picks) + problem.severity_of_pick(picks, moved, pick)

  spec (size, base) = (picks.size, problem.base())
  spec (was, now) =
    (problem.tally_of_pick(picks, moved, picks[moved]), problem.tally_of_pick(picks, moved, pick))
  move_changes_total(problem, :clash, picks, moved, pick, size)
  move_changes_total(problem, :essential_clash, picks, moved, pick, size)
  move_changes_total(problem, :harm, picks, moved, pick, size)
  prove problem.total_tally(after).plus(was) == problem.total_tally(picks).plus(now)
  weights_add_up(base, problem.total_tally(after), was)
  weights_add_up(base, problem.total_tally(picks), now)
}

// To move a slot takes off what its old pick cost, and adds what its new one does.
pub proof fn move_changes_cost(problem: Problem, picks: [Size?], moved: Int, pick: Size?) {
  require problem.is_valid(), picks.size == problem.slots.size, 0 <= moved < picks.size
  claim problem.cost(picks.with_item_at(moved, pick))
    == problem.cost(picks)
      + problem.cost_of_pick(picks, moved, pick)
      - problem.cost_of_pick(picks, moved, picks[moved])

  move_changes_change(problem, picks, moved, pick, picks.size)
  move_changes_severity(problem, picks, moved, pick)
}

// Picks that cost no more have no graver faults, and if they have the same, no more change.
pub proof fn cost_keeps_order(problem: Problem, picks: [Size?], rival: [Size?]) {
  require problem.cost(picks) <= problem.cost(rival)

  spec (own, other) = (problem.total_tally(picks), problem.total_tally(rival))
  claim not other.is_below(own)
  claim if own == other {
    problem.total_change(picks, problem.slots.size)
      <= problem.total_change(rival, problem.slots.size)
  }

  weights_keep_order(problem.base(), other, own)
  prove problem.total_severity(picks) <= problem.total_severity(rival)
}

// A lower severity always costs less, so a slot's wish is its cheapest option.
pub proof fn wish_is_cheapest(problem: Problem, picks: [Size?], slot: Int, wish: Int, option: Int) {
  require is_wish(problem.severities(picks, slot), wish), 0 <= option < problem.option_count(slot)
  claim problem.cost_of(picks, slot, wish) <= problem.cost_of(picks, slot, option)
}

pub proof fn empty_costs_nothing(problem: Problem, picks: [Size?], end: Int) {
  require every pick in picks { pick is none }
  decreases end
  claim every fault: Fault { problem.total_faults(fault, picks, end) == 0 }
  claim problem.total_change(picks, end) == 0

  if end > 0 { empty_costs_nothing(problem, picks, end - 1) }
}

pub spec fn wish_of(severities: [Int]) -> Int {
  opaque

  claim every wish in 0..severities.size {
    if is_wish(severities, wish) { result == wish }
  }

  range_list(0, severities.size).find_where(option => is_wish(severities, option)) else 0
}

// How much more an option costs than its slot's wish.
pub spec fn Problem.regret(self, slot: Int, severities: [Int], option: Int) -> Int {
  wish = wish_of(severities)
  ((severities.get(option) else 0) - (severities.get(wish) else 0)) * @penalty()
    + @change(slot, option)
    - @change(slot, wish)
}

// Whether two slots with these severities pay at least this much over their wishes, whatever they
// pick.
pub spec fn Problem.is_price(
  self,
  first: Int,
  first_severities: [Int],
  second: Int,
  second_severities: [Int],
  price: Int,
) -> Bool {
  opaque

  every own in 0..@option_count(first) {
    every other in 0..@option_count(second) {
      price
        <= @regret(first, first_severities, own)
          + @regret(second, second_severities, other)
          + if @judge.table.says(@candidate(first, own), @candidate(second, other)) {
            @penalty()
          } else {
            0
          }
    }
  }
}
