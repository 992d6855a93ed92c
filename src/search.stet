// Chooses an option for each color, so that the fewest pairs clash and then the total change is
// least.
import parallel
import ./anneal
import ./board { Board, Slot, Solution }
import ./clashes { Candidate, Clashes }
import ./design { Pair }
import ./exact { Outcome }

// What a role may become, in order of change. The first option is its own color.
pub data Options { candidates: List<Candidate>, changes: List<Int> }
  where candidates.size > 0, changes.size == candidates.size

// Roles that may change, and that are linked by pairs. No choice in one cluster affects another.
data Cluster { roles: List<Size>, slots: List<Slot> }

// The position of one option for each role, and whether the search showed that none are better.
pub data Choice { picks: List<Size>, is_best: Bool }

// The clusters share `work_limit` by their sizes.
pub fn choose(table: Clashes, options: [Options], pairs: [Pair], work_limit: Size) -> Choice {
  clusters = clusters_of(table, options, pairs)
  slot_count = clusters.sum(cluster => cluster.slots.size)
  outcomes = parallel.map(clusters, cluster => {
    solve(table, cluster.slots, work_limit / slot_count * cluster.slots.size)
  })

  var picks = List<Size>.filled(options.size, 0)
  for index, cluster in clusters {
    for slot, role in cluster.roles { picks[role] = outcomes[index].solution.picks[slot] }
  }

  Choice { picks, is_best: outcomes.all(outcome => outcome.is_best) }
}

fn solve(table: Clashes, slots: [Slot], work_limit: Int) -> Outcome {
  start = settled(table, slots, slots.map(_ => 0))
  var outcome = exact.search(Board(table, slots), start, work_limit / 20)
  if not outcome.is_best {
    // The better the solution that it starts from, the more the exact search can rule out.
    annealed = best_annealed(table, slots, outcome.solution, work_limit / 4)
    outcome = exact.search(Board(table, slots), annealed, work_limit / 2)
  }

  // A search that was cut short may have left a change that's no longer needed.
  Outcome { ..outcome, solution: settled(table, slots, outcome.solution.picks) }
}

// Light clashes let the colors move past each other, and heavy ones find the tightest fits. Neither
// wins on all designs.
const clash_weights = [3, 3, 3, 3, 10, 10, 10, 10]

fn best_annealed(table: Clashes, slots: [Slot], start: Solution, work_per_run: Int) -> Solution {
  runs = parallel.filled_by(clash_weights.size, run => {
    anneal.search(Board(table, slots), start, u64(run), clash_weights[run], work_per_run)
  })

  runs.min_by(solution => solution.cost) else panic("there are runs")
}

fn settled(table: Clashes, slots: [Slot], picks: [Size]) -> Solution {
  var board = Board(table, slots)
  board.place_all(picks)
  board.settle()
  board.solution()
}

fn Options.is_fixed(self) -> Bool { @candidates.size == 1 }

fn clusters_of(table: Clashes, options: [Options], pairs: [Pair]) -> List<Cluster> {
  var neighbors = List.filled(options.size, List<Size>())
  for pair in pairs {
    neighbors[pair.first].push(pair.second)
    neighbors[pair.second].push(pair.first)
  }

  var clusters = List<Cluster>(), slot_of = List<Size?>.filled(options.size, none)
  for first in 0..options.size {
    if options[first].is_fixed() or slot_of[first] is not none { continue }
    var cluster = Cluster { roles: [first], slots: [] }
    slot_of[first] = 0
    while cluster.slots.size < cluster.roles.size {
      role = cluster.roles[cluster.slots.size]
      var slot = slot_without_neighbors(options[role])
      for other in neighbors[role] {
        if options[other].is_fixed() {
          row = table.row(options[other].candidates[0])
          clashes.tally(row, slot.candidates, 1, edit slot.fixed_clashes)
        } else if slot_of[other] is some(position) {
          slot.neighbors.push(position)
        } else {
          slot_of[other] = cluster.roles.size
          slot.neighbors.push(cluster.roles.size)
          cluster.roles.push(other)
        }
      }

      cluster.slots.push(slot)
    }

    clusters.push(cluster)
  }

  clusters
}

fn slot_without_neighbors(options: Options) -> Slot {
  Slot {
    candidates: options.candidates,
    changes: options.changes,
    fixed_clashes: options.changes.map(_ => 0),
    neighbors: [],
  }
}
