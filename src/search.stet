// Chooses an option for each color, so that no essential pair is harmed, the fewest of them clash,
// then the fewest pairs in all, and then the total change is least.
import parallel
import ./anneal
import ./board { Board, Slot, Solution, has_wish, placed }
import ./bounds { is_bound }
import ./clashes { Candidate }
import ./costs { Problem }
import ./design { Pair }
import ./exact { Outcome }
import ./judge { Fault, Judge, Painted }
import ./options { Options }

part spares, proofs/search, proofs/scores, proofs/spares

// Roles that may change, and that are linked by pairs. No choice in one cluster affects another.
data Cluster { roles: List<Size>, slots: List<Slot> }

// A role that's in no pair has nothing to search for, and mustn't take work from the others.
fn Cluster.shares_of_work(self) -> Size {
  @slots.count(slot => not (slot.fixed.is_empty() and slot.neighbors.is_empty()))
}

// The position of one option for each role, and whether the search showed that none are better.
pub data Choice { picks: List<Size>, is_best: Bool }

// How many pairs have each fault, and the total change. Each matters more than the next.
pub spec data Score { harms: Int, essential: Int, failures: Int, change: Int }

pub spec fn Score.has_worse_faults_than(self, other: Score) -> Bool {
  if @harms != other.harms { return @harms > other.harms }
  if @essential != other.essential { return @essential > other.essential }
  @failures > other.failures
}

pub spec fn Score.is_no_worse_than(self, other: Score) -> Bool {
  other.has_worse_faults_than(self)
    or (not @has_worse_faults_than(other) and @change <= other.change)
}

// Whether there's one of its options for each role.
pub spec fn are_picks(options: [Options], picks: [Size]) -> Bool {
  picks.size == options.size and every role, pick in picks { pick < options[role].changes.size }
}

pub spec fn is_unchanged(picks: [Size]) -> Bool {
  every pick in picks { pick == 0 }
}

// Whether each of `fewer` is the same as in `picks`, or else the role's own color.
pub spec fn only_undoes(picks: [Size], fewer: [Size]) -> Bool {
  fewer.size == picks.size and every role, pick in picks { fewer[role] == pick or fewer[role] == 0 }
}

pub spec fn candidate_of(options: [Options], role: Int, option: Int) -> Candidate {
  own = options.get(role) else return 0
  own.given(option)
}

pub spec fn change_of(options: [Options], role: Int, option: Int) -> Int {
  own = options.get(role) else return 0
  own.changes.get(option) else 0
}

pub spec fn painted_as(options: [Options], role: Size, option: Int) -> Painted {
  Painted { role, candidate: candidate_of(options, role, option) }
}

pub spec fn has_fault(
  judge: Judge,
  fault: Fault,
  options: [Options],
  picks: [Size],
  pair: Pair,
) -> Bool {
  judge.finds(
    fault,
    painted_as(options, pair.first, picks.get(pair.first) else 0),
    painted_as(options, pair.second, picks.get(pair.second) else 0),
  )
}

// Whether a pair has a fault with the later picks that it doesn't have with the earlier.
pub spec fn gains_fault(
  judge: Judge,
  options: [Options],
  earlier: [Size],
  later: [Size],
  pair: Pair,
) -> Bool {
  any fault: Fault {
    has_fault(judge, fault, options, later, pair)
      and not has_fault(judge, fault, options, earlier, pair)
  }
}

pub spec fn fault_count(
  judge: Judge,
  fault: Fault,
  options: [Options],
  pairs: [Pair],
  picks: [Size],
) -> Int {
  pairs.count(pair => has_fault(judge, fault, options, picks, pair))
}

pub spec fn score_of(judge: Judge, options: [Options], pairs: [Pair], picks: [Size]) -> Score {
  Score {
    harms: fault_count(judge, :harm, options, pairs, picks),
    essential: fault_count(judge, :essential_clash, options, pairs, picks),
    failures: fault_count(judge, :clash, options, pairs, picks),
    change: range_list(0, options.size)
      .sum(role => change_of(options, role, picks.get(role) else 0)),
  }
}

// The clusters share `work_limit` by their sizes.
pub fn choose(judge: Judge, options: [Options], pairs: [Pair], work_limit: Size) -> Choice {
  spec score = score_of(judge, options, pairs, result.picks)
  claim are_picks(options, result.picks)

  // It's no worse than to change nothing. If it's called the best, it's no worse than any other.
  claim every rival: List<Size> {
    if are_picks(options, rival) and (result.is_best or is_unchanged(rival)) {
      score.is_no_worse_than(score_of(judge, options, pairs, rival))
    }
  }

  // To undo any one change would leave worse faults.
  claim every role, pick in result.picks {
    pick == 0
      or score_of(judge, options, pairs, result.picks.with_item_at(role, 0))
        .has_worse_faults_than(score)
  }

  // To undo any number of them would give some pair a new fault.
  claim every fewer: List<Size> {
    if only_undoes(result.picks, fewer) and fewer != result.picks {
      any pair in pairs { gains_fault(judge, options, result.picks, fewer, pair) }
    }
  }

  clusters = clusters_of(options, pairs)
  prove every cluster in clusters { Problem { judge, slots: cluster.slots }.is_valid() } by {
    cluster_is_valid(judge, cluster, options, pairs)
  }

  all_shares = clusters.sum(cluster => cluster.shares_of_work())
  work_per_share = if all_shares == 0 { 0 } else { work_limit / all_shares }
  outcomes = parallel.map(clusters, cluster => {
    solve(Board(judge, cluster.slots), work_per_share * cluster.shares_of_work())
  })

  prove are_solved(judge, clusters, outcomes)
  var picks = gathered(clusters, outcomes, options.size)
  is_best = outcomes.all(outcome => outcome.is_best)
  proof gathering_gives_picks(judge, options, pairs, clusters, outcomes, picks)
  prove every rival: List<Size> {
    if are_picks(options, rival) and (is_best or is_unchanged(rival)) {
      score_of(judge, options, pairs, picks)
        .is_no_worse_than(score_of(judge, options, pairs, rival))
    }
  } by {
    outcomes_beat_rival(judge, options, pairs, clusters, outcomes, picks, rival)
  }

  network = Network(judge, options, pairs)
  network.undo_spares(edit picks)
  proof every_group_is_needed(network, picks)
  Choice { picks, is_best }
}

// Returns each role's pick. One that's in no cluster keeps its color.
fn gathered(clusters: [Cluster], outcomes: [Outcome], role_count: Size) -> List<Size> {
  proved require are_apart(clusters), every cluster in clusters { cluster.has_no_repeats() }
  claim result.size == role_count, are_gathered(result, clusters, outcomes)

  var picks = List<Size>.filled(role_count, 0)
  for index, cluster in clusters {
    spec before = picks
    for slot, role in cluster.roles {
      invariant picks.size == role_count
        and every other, pick in picks { cluster.has(other) or pick == before[other] }

      picks[role] = outcomes[index].solution.picks[slot]
    }
  }

  picks
}

fn solve(empty: Board, work_limit: Int) -> Outcome {
  proved require empty.is_empty()
  claim is_solved(empty.problem(), result)

  as_designed = List<Size>.filled(empty.slots.size, 0)
  start = settled(empty, as_designed)
  var outcome = exact.search(empty, start, work_limit / 20)
  if not outcome.is_best {
    // The better the solution that it starts from, the more the exact search can rule out.
    annealed = best_annealed(empty, outcome.solution, work_limit / 4)
    outcome = exact.search(empty, annealed, work_limit / 2)
  }

  prove every rival: List<Size> {
    if empty.problem().allows(placed(rival)) {
      bounds.is_way_to_fill(empty.problem(), empty.picks, placed(rival))
        and if is_unchanged(rival) { rival == as_designed }
    }
  }

  // A search that was cut short may have left a change that's no longer needed.
  Outcome { ..outcome, solution: settled(empty, outcome.solution.picks) }
}

// Light clashes let the colors move past each other, and heavy ones find the tightest fits. Neither
// wins on all designs.
const clash_weights = [3, 3, 3, 3, 10, 10, 10, 10]

fn best_annealed(empty: Board, start: Solution, work_per_run: Int) -> Solution {
  proved require empty.is_empty(), start.solves(empty.problem())
  claim result.solves(empty.problem()), result.cost <= start.cost

  runs = parallel.filled_by(clash_weights.size, run => {
    anneal.search(empty, start, u64(run), clash_weights[run], work_per_run)
  })

  runs.min_by(solution => solution.cost) else panic("there are runs")
}

fn settled(take board: Board, picks: [Size]) -> Solution {
  spec problem = old board.problem()
  proved require board.is_empty(), picks.size == board.slots.size
  claim result.solves(problem), result.cost <= problem.cost(placed(picks))
  claim every slot in 0..picks.size { has_wish(problem, placed(result.picks), slot) }

  board.place_all(picks)
  board.settle()
  board.solution()
}

fn clusters_of(options: [Options], pairs: [Pair]) -> List<Cluster> {
  claim are_clusters(result, options, pairs)

  neighbors = neighbors_of(options.size, pairs)
  var clusters = List<Cluster>(), slot_of = List<Size?>.filled(options.size, none)
  for first in 0..options.size {
    invariant is_closed(slot_of, options, pairs) and are_apart(clusters)
    invariant every role in 0..options.size {
      (slot_of[role] is not none) == is_in_any(clusters, role)
    }

    invariant every role in 0..first { is_fixed(options, role) or slot_of[role] is not none }

    if options[first].count() == 1 or slot_of[first] is not none { continue }
    clusters.push(cluster_from(first, options, neighbors, edit slot_of, proof_only(pairs)))
  }

  clusters
}

fn neighbors_of(role_count: Size, pairs: [Pair]) -> List<List<Size>> {
  claim result.size == role_count, are_neighbors(result, pairs)

  var neighbors = List.filled(role_count, List<Size>())
  for pair in pairs {
    neighbors[pair.first].push(pair.second)
    neighbors[pair.second].push(pair.first)
  }

  neighbors
}

// Gathers the roles that are linked to the first, and notes each one's slot.
fn cluster_from(
  first: Size,
  options: [Options],
  neighbors: [List<Size>],
  edit slot_of: [Size?],
  pairs: ProofOnly<List<Pair>>,
) -> Cluster {
  proved require neighbors.size == options.size,
    are_neighbors(neighbors, pairs),
    is_closed(slot_of, options, pairs)
  proved require first < options.size, not is_fixed(options, first), slot_of[first] is none
  claim result.is_whole(options, pairs), result.roles.has(first), is_closed(slot_of, options, pairs)
  claim are_noted(result.roles, old slot_of, slot_of, options)

  var roles: List<Size> = [first], slots = List<Slot>()
  slot_of[first] = 0
  while slots.size < roles.size {
    invariant every i, slot in slots {
      is_slot(slot, roles[i], others_of(pairs, roles[i]), roles, options)
    }

    role = roles[slots.size]
    slot =
      slot_for(role, neighbors[role], options, edit roles, edit slot_of, proof_only(old slot_of))

    slots.push(slot)
  }

  cluster = Cluster { roles, slots }
  proof stays_closed(cluster, old slot_of, slot_of, options, pairs)
  cluster
}

// Makes a role's slot, and adds those of its neighbors that are new to the cluster.
fn slot_for(
  role: Size,
  others: [Size],
  options: [Options],
  edit roles: List<Size>,
  edit slot_of: [Size?],
  taken: ProofOnly<List<Size?>>,
) -> Slot {
  proved require are_noted(roles, taken, slot_of, options)
  proved require every other in others { other < taken.size and taken[other] is none }
  claim are_noted(roles, taken, slot_of, options), (old roles).is_prefix_of(roles)
  claim is_slot(result, role, others, roles, options)

  var fixed = List<Painted>(), linked = List<Size>()
  for done, other in others {
    invariant fixed == fixed_among(others[..done], options)
    invariant linked.size == free_among(others[..done], options).size

    if options[other].count() == 1 {
      fixed.push(Painted { role: other, candidate: options[other].candidate(0) })
    } else if slot_of[other] is some(position) {
      linked.push(position)
    } else {
      slot_of[other] = roles.size
      linked.push(roles.size)
      roles.push(other)
    }
  }

  Slot { role, options: options[role], fixed, neighbors: linked }
}
