// The plain version of `plan.propose`, which compares one pair of colors at a time. A search is
// limited by a count of its work, so a fast one has to count as this does to give its answers.
import random
import ./color { Look, Rgb, distance }
import ./design { Design, Pair }

// The position of each role's new paint, if it has one, and whether no choice is better.
pub data Answer { paints: List<Size?>, is_best: Bool }

data Option { paint: Size?, change: Int, looks: List<Look> }

data Slot {
  options: List<Option>,
  fixed: List<(Option, Int?)> = [],  // Each with its pair's floor.
  neighbors: List<Size> = [],
  floors: List<Int?> = [],  // One for each neighbor.
}

data Solution { picks: List<Size>, cost: Int }

// If this leaves a pair unresolved, but none would be with no pair essential, it takes those
// paints.
pub fn propose(design: Design, range: [Rgb], work_limit: Int) -> Answer {
  (answer, resolves_all) = searched(design, range, work_limit)
  if resolves_all or design.essential.is_empty() { return answer }
  (relaxed, does_better) = searched(Design { ..design, essential: Set() }, range, work_limit)
  if does_better { relaxed } else { answer }
}

// Also returns whether the answer resolves every pair.
fn searched(design: Design, range: [Rgb], work_limit: Int) -> (Answer, Bool) {
  options = List.filled_by(design.roles.size, role => options_of(design, role, range))
  clusters = clusters_of(design, options)
  slot_count = clusters.sum(((roles, _)) => roles.size)
  var picks = List<Size>.filled(options.size, 0), all_are_best = true
  for (roles, slots) in clusters {
    board = Board(slots, design.threshold.units)
    (solution, is_best) = solve(board, work_limit / slot_count * slots.size)
    for slot, role in roles { picks[role] = solution.picks[slot] }
    if not is_best { all_are_best = false }
  }

  loop {
    before = picks
    for role in 0..picks.size { picks = without_spare(design, options, picks, role) }
    if picks == before { break }
  }

  answer = Answer {
    paints: List.filled_by(picks.size, role => options[role][picks[role]].paint),
    is_best: all_are_best,
  }

  (answer, fates(design, options, picks).all(each_fate => each_fate is :passes))
}

// Undoes a role's change if the pairs then fare no worse in all, or if undoing others too leaves no
// pair faring worse.
fn without_spare(design: Design, options: [List<Option>], picks: [Size], role: Size) -> List<Size> {
  if picks[role] == 0 { return copy picks }
  known = fates(design, options, picks)
  var fewer = copy picks
  fewer[role] = 0
  if tally(fates(design, options, fewer)) <= tally(known) { return fewer }
  loop {
    now = fates(design, options, fewer)
    at = List<Size>.filled_by(now.size, i => i).first_where(i => Int(now[i]) > Int(known[i]))
      else return fewer
    broken = design.pairs[at]
    if fewer[broken.first] == 0 and fewer[broken.second] == 0 { return copy picks }
    (fewer[broken.first], fewer[broken.second]) = (0, 0)
  }
}

// How a pair fares, from the best to the worst.
type Fate = passes | unresolved | essential_unresolved | essential_made_worse

fn fates(design: Design, options: [List<Option>], picks: [Size]) -> List<Fate> {
  design.pairs.map(
    pair => fate(
      options[pair.first][picks[pair.first]],
      options[pair.second][picks[pair.second]],
      design.threshold.units,
      floor_of(design, options, pair),
    )
  )
}

fn tally(all: [Fate]) -> (Int, Int, Int) {
  (
    all.count(each_fate => each_fate is :essential_made_worse),
    all.count(each_fate => each_fate is :essential_made_worse | :essential_unresolved),
    all.count(each_fate => each_fate is not :passes),
  )
}

// An essential pair's *floor* is its distance as designed. Other pairs have none.
fn floor_of(design: Design, options: [List<Option>], pair: Pair) -> Int? {
  if not design.essential.has(pair) { return none }
  apart(options[pair.first][0], options[pair.second][0])
}

fn fate(first: Option, second: Option, threshold: Int, floor: Int?) -> Fate {
  if not clash(first, second, threshold) { return :passes }
  as_designed = floor else return :unresolved
  if apart(first, second) < as_designed { :essential_made_worse } else { :essential_unresolved }
}

fn apart(first: Option, second: Option) -> Int {
  var least = Int.max_value()
  for condition, look in first.looks {
    least = min(least, distance(look, second.looks[condition]).units)
  }

  least
}

fn options_of(design: Design, position: Size, range: [Rgb]) -> List<Option> {
  role = design.roles[position]
  var options = List<Option>()
  options.push(Option { paint: none, change: 0, looks: looks_of(design, role.color) })
  for paint, paint_color in range {
    change = distance(role.color.look(), paint_color.look())
    if not role.locked and change <= design.max_change {
      options.push(Option { paint, change: change.units, looks: looks_of(design, paint_color) })
    }
  }

  options.sorted_by(option => option.change)
}

fn looks_of(design: Design, seen: Rgb) -> List<Look> {
  design.conditions.map(condition => condition.look(seen))
}

fn clash(first: Option, second: Option, threshold: Int) -> Bool {
  for condition, look in first.looks {
    if distance(look, second.looks[condition]).units < threshold { return true }
  }

  false
}

// Returns the roles and the slots of each cluster.
fn clusters_of(design: Design, options: [List<Option>]) -> List<(List<Size>, List<Slot>)> {
  var clusters = List<(List<Size>, List<Slot>)>()
  for first in 0..options.size {
    if design.pairs.all(pair => pair.first != first and pair.second != first) { continue }
    if options[first].size == 1 or clusters.any(((members, _)) => members.has(first)) { continue }
    var roles: List<Size> = [first], slots = List<Slot>()
    while slots.size < roles.size {
      role = roles[slots.size]
      var slot = Slot { options: options[role] }
      for pair in design.pairs {
        if pair.first != role and pair.second != role { continue }
        other = if pair.first == role { pair.second } else { pair.first }
        if options[other].size > 1 {
          roles.push_unique(other)
          slot.neighbors.push(roles.find(other) else panic("it was just added"))
          slot.floors.push(floor_of(design, options, pair))
        } else {
          slot.fixed.push((options[other][0], floor_of(design, options, pair)))
        }
      }

      slots.push(slot)
    }

    clusters.push((roles, slots))
  }

  clusters
}

fn solve(empty: Board, work_limit: Int) -> (Solution, Bool) {
  start = settled(empty, empty.slots.map(_ => 0))
  var search = Search { board: empty, best: start, work_limit: work_limit / 20 }
  search.explore(0)
  if search.gave_up {
    runs = List.filled_by(8, run => {
      anneal(empty, search.best, run, if run < 4 { 3 } else { 10 }, work_limit / 4)
    })

    annealed = runs.min_by(solution => solution.cost) else panic("there are runs")
    search = Search { board: empty, best: annealed, work_limit: work_limit / 2 }
    search.explore(0)
  }

  (settled(empty, search.best.picks), not search.gave_up)
}

fn settled(take board: Board, picks: [Size]) -> Solution {
  for slot, option in picks { board.place(slot, option) }
  board.settle()
  board.solution()
}

type Board {
  slots: [Slot],
  threshold: Int,
  penalty: Int,
  base: Int,
  picks: List<Size?>,
  clash_counts: List<List<Int>>,
  cost: Int = 0,
  work: Int = 0,
}

fn Slot.largest_change(self) -> Int { @options[@options.size - 1].change }

fn Board.new(slots: [Slot], threshold: Int) -> Board {
  base = 1 + slots.sum(slot => slot.fixed.size + slot.neighbors.size)
  Board {
    slots,
    threshold,
    base,
    penalty: 1 + slots.sum(slot => slot.largest_change()),
    picks: slots.map(_ => none),
    clash_counts: slots.map(slot => slot.options.map(option => {
      slot.fixed.sum(((other, floor)) => weight(fate(option, other, threshold, floor), base))
    })),
  }
}

// How many clashes a pair counts as.
fn weight(of: Fate, base: Int) -> Int {
  match of {
    :passes => 0
    :unresolved => 1
    :essential_unresolved => 1 + base
    :essential_made_worse => 1 + base + base * base
  }
}

fn Board.change(self, slot: Size, option: Size) -> Int { @slots[slot].options[option].change }

fn Board.cost_of(self, slot: Size, option: Size) -> Int {
  @clash_counts[slot][option] * @penalty + @change(slot, option)
}

fn Board.cheapest(self, slot: Size) -> Size {
  @clash_counts[slot].find_min_by(count => count) else panic("a slot has options")
}

fn Board.clash(self, first: Size, option: Size, second: Size, other: Size) -> Bool {
  clash(@slots[first].options[option], @slots[second].options[other], @threshold)
}

fn Board.place(edit self, slot: Size, option: Size) {
  @lift(slot)
  @picks[slot] = option
  @cost += @cost_of(slot, option)
  @tell_neighbors(slot, option, 1)
}

fn Board.lift(edit self, slot: Size) {
  option = @picks[slot].take() else return
  @cost -= @cost_of(slot, option)
  @tell_neighbors(slot, option, -1)
}

fn Board.tell_neighbors(edit self, slot: Size, option: Size, step: Int) {
  own = @slots[slot]
  for i, neighbor in own.neighbors {
    for k, other in @slots[neighbor].options {
      found = fate(own.options[option], other, @threshold, own.floors[i])
      @clash_counts[neighbor][k] += step * weight(found, @base)
    }

    @work += 32 + @slots[neighbor].options.size
    if own.floors[i] is not none { @work += 128 }
  }
}

fn Board.settle(edit self) {
  var waiting = Set.of(List<Size>.filled_by(@slots.size, slot => slot))
  while not waiting.is_empty() {
    round = replace(edit waiting, Set<Size>())
    for slot in round {
      option = @cheapest(slot)
      if @picks[slot] == option { continue }
      @place(slot, option)
      waiting.extend(@slots[slot].neighbors)
    }
  }
}

fn Board.solution(self) -> Solution {
  Solution { picks: @picks.map(pick => pick else panic("the board is full")), cost: @cost }
}

fn anneal(take board: Board, start: Solution, seed: Int, weight: Int, limit: Int) -> Solution {
  largest_change = board.slots.map(slot => slot.largest_change()).max() else return start
  most_options = board.slots.map(slot => slot.options.size).max() else return start
  clash_size = F32(weight * (largest_change + 1))
  var rng = random.new(seed), best = start
  noise = List.filled_by(4_096 + most_options, _ => {
    F32((-((F64(rng.below(1 << 32)) + 0.5) / F64(1 << 32)).ln()).ln())
  })

  for slot, option in start.picks { board.place(slot, option) }
  while board.work < limit {
    heat = F32(0.35 * (F64(0.01) / 0.35).pow(F64(board.work) / F64(limit)))
    for slot in 0..board.slots.size {
      stretch = noise[rng.below(4_096)..]
      energies = List.filled_by(board.slots[slot].options.size, k => {
        F32(board.clash_counts[slot][k])
          + F32(board.change(slot, k)) / clash_size
          + heat * stretch[k]
      })

      option = energies.find_min_by(energy => energy) else panic("a slot has options")
      board.work += 32 + energies.size
      if board.picks[slot] != option { board.place(slot, option) }
    }

    if board.cost < best.cost { best = board.solution() }
  }

  board.settle()
  if board.cost < best.cost { board.solution() } else { best }
}

type Search { board: Board, best: Solution, work_limit: Int, gave_up: Bool = false }
data Branch { slot: Size, bound: Int, others: Int }
data Dispute { first: Size, second: Size, price: Int }

fn Search.explore(edit self, depth: Size) {
  branch = @next_branch() else return
  var options = List<Size>.filled_by(@board.clash_counts[branch.slot].size, option => option)
  options.sort_by(option => @board.clash_counts[branch.slot][option])
  @board.work += options.size * 8
  for option in options {
    if max(branch.bound, branch.others + @board.cost_of(branch.slot, option)) >= @best.cost {
      break
    }

    if @board.work > @work_limit or depth == 2_000 { @gave_up = true }
    if @gave_up { break }
    @board.place(branch.slot, option)
    @explore(depth + 1)
  }

  @board.lift(branch.slot)
}

fn Search.next_branch(edit self) -> Branch? {
  var wishes = List<Size>(), bound = @board.cost
  for slot in 0..@board.slots.size {
    wishes.push(@board.picks[slot] else @board.cheapest(slot))
    if @board.picks[slot] is none { bound += @board.cost_of(slot, wishes[slot]) }
  }

  @board.work += 64 * wishes.size
  if bound >= @best.cost { return none }
  disputes = @disputes(wishes)
  if disputes.is_empty() {
    @best = Solution { picks: wishes, cost: bound }
    return none
  }

  var counted_price = List<Int?>.filled(wishes.size, none), stakes = wishes.map(_ => 0)
  for dispute in disputes {
    stakes[dispute.first] += dispute.price + 1
    stakes[dispute.second] += dispute.price + 1
    if counted_price[dispute.first] is none and counted_price[dispute.second] is none {
      counted_price[dispute.first] = dispute.price
      counted_price[dispute.second] = dispute.price
      bound += dispute.price
    }
  }

  if bound >= @best.cost { return none }
  slot = stakes.find_max_by(stake => stake) else panic("a dispute has slots")
  own_part = @board.cost_of(slot, wishes[slot]) + (counted_price[slot] else 0)
  Branch { slot, bound, others: bound - own_part }
}

fn Search.disputes(edit self, wishes: [Size]) -> List<Dispute> {
  var found = List<Dispute>()
  for first in 0..wishes.size {
    if @board.picks[first] is not none { continue }
    neighbors = @board.slots[first].neighbors
    @board.work += 4 * neighbors.size
    for second in neighbors {
      if second < first or @board.picks[second] is not none { continue }
      if @board.clash(first, wishes[first], second, wishes[second]) {
        found.push(Dispute { first, second, price: @price(first, second, wishes) })
      }
    }
  }

  found.sorted_by(dispute => -dispute.price)
}

fn Search.price(edit self, first: Size, second: Size, wishes: [Size]) -> Int {
  first_least = @board.cost_of(first, wishes[first])
  second_least = @board.cost_of(second, wishes[second])
  var price = @board.penalty
  for option in 0..@board.slots[first].options.size {
    if @board.change(first, option) - @board.change(first, wishes[first]) >= price { break }
    if @board.work > @work_limit { return 0 }
    paid = @board.cost_of(first, option) - first_least
    @board.work += 4
    for other in 0..@board.slots[second].options.size {
      extra_change = @board.change(second, other) - @board.change(second, wishes[second])
      if paid + max(extra_change, 0) >= price { break }
      @board.work += 4
      if not @board.clash(first, option, second, other) {
        price = min(price, paid + @board.cost_of(second, other) - second_least)
      }
    }
  }

  price
}
