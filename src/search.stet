// Chooses an option for each color, so that the fewest pairs clash and then the total change is
// least.
import parallel
import ./anneal
import ./board { Board, Slot, Solution }
import ./clashes { Clashes }
import ./design { Pair }
import ./exact { Outcome }
import ./options { Options }

// Roles that may change, and that are linked by pairs. No choice in one cluster affects another.
data Cluster { roles: List<Size>, slots: List<Slot> }

// The position of one option for each role, and whether the search showed that none are better.
pub data Choice { picks: List<Size>, is_best: Bool }

// The clusters share `work_limit` by their sizes.
pub fn choose(table: Clashes, options: [Options], pairs: [Pair], work_limit: Size) -> Choice {
  clusters = clusters_of(options, pairs)
  slot_count = clusters.sum(cluster => cluster.slots.size)
  outcomes = parallel.map(clusters, cluster => {
    solve(Board(table, cluster.slots), work_limit / slot_count * cluster.slots.size)
  })

  var picks = List<Size>.filled(options.size, 0)
  for index, cluster in clusters {
    for slot, role in cluster.roles { picks[role] = outcomes[index].solution.picks[slot] }
  }

  Choice { picks, is_best: outcomes.all(outcome => outcome.is_best) }
}

fn solve(empty: Board, work_limit: Int) -> Outcome {
  start = settled(empty, empty.slots.map(_ => 0))
  var outcome = exact.search(empty, start, work_limit / 20)
  if not outcome.is_best {
    // The better the solution that it starts from, the more the exact search can rule out.
    annealed = best_annealed(empty, outcome.solution, work_limit / 4)
    outcome = exact.search(empty, annealed, work_limit / 2)
  }

  // A search that was cut short may have left a change that's no longer needed.
  Outcome { ..outcome, solution: settled(empty, outcome.solution.picks) }
}

// Light clashes let the colors move past each other, and heavy ones find the tightest fits. Neither
// wins on all designs.
const clash_weights = [3, 3, 3, 3, 10, 10, 10, 10]

fn best_annealed(empty: Board, start: Solution, work_per_run: Int) -> Solution {
  runs = parallel.filled_by(clash_weights.size, run => {
    anneal.search(empty, start, u64(run), clash_weights[run], work_per_run)
  })

  runs.min_by(solution => solution.cost) else panic("there are runs")
}

fn settled(take board: Board, picks: [Size]) -> Solution {
  board.place_all(picks)
  board.settle()
  board.solution()
}

fn clusters_of(options: [Options], pairs: [Pair]) -> List<Cluster> {
  var neighbors = List.filled(options.size, List<Size>())
  for pair in pairs {
    neighbors[pair.first].push(pair.second)
    neighbors[pair.second].push(pair.first)
  }

  var clusters = List<Cluster>(), slot_of = List<Size?>.filled(options.size, none)
  for first in 0..options.size {
    if options[first].count() == 1 or slot_of[first] is not none { continue }
    var cluster = Cluster { roles: [first], slots: [] }
    slot_of[first] = 0
    while cluster.slots.size < cluster.roles.size {
      role = cluster.roles[cluster.slots.size]
      var slot = Slot { options: options[role], fixed: [], neighbors: [] }
      for other in neighbors[role] {
        if options[other].count() == 1 {
          slot.fixed.push(options[other].candidate(0))
        } else if slot_of[other] is some(position) {
          slot.neighbors.push(position)
        } else {
          slot_of[other] = cluster.roles.size
          slot.neighbors.push(cluster.roles.size)
          cluster.roles.push(other)
        }
      }

      cluster.slots.push(slot)
    }

    clusters.push(cluster)
  }

  clusters
}
