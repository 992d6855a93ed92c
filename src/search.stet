// Chooses an option for each color, so that the fewest pairs clash and then the total change is
// least.
import parallel
import ./board { Board, Slot }
import ./clashes { Candidate, Clashes }
import ./design { Pair }

// What a role may become, in order of change. The first option is its own color.
pub data Options { candidates: List<Candidate>, changes: List<Int> }
  where candidates.size > 0, changes.size == candidates.size

// Roles that may change, and that are linked by pairs. No choice in one cluster affects another.
data Cluster { roles: List<Size>, slots: List<Slot> }

// Returns the position of one option for each role.
pub fn choose(table: Clashes, options: [Options], pairs: [Pair]) -> List<Size> {
  clusters = clusters_of(table, options, pairs)
  solutions = parallel.map(clusters, cluster => solve(table, cluster.slots))
  var picks = List<Size>.filled(options.size, 0)
  for index, cluster in clusters {
    for slot, role in cluster.roles { picks[role] = solutions[index][slot] }
  }

  picks
}

fn solve(table: Clashes, slots: [Slot]) -> List<Size> {
  var board = Board(table, slots)
  board.place_all(slots.map(_ => 0))
  board.settle(List<Size>.filled_by(slots.size, slot => slot))
  board.solution().picks
}

fn Options.is_fixed(self) -> Bool { @candidates.size == 1 }

fn clusters_of(table: Clashes, options: [Options], pairs: [Pair]) -> List<Cluster> {
  var neighbors = List.filled(options.size, List<Size>())
  for pair in pairs {
    neighbors[pair.first].push(pair.second)
    neighbors[pair.second].push(pair.first)
  }

  var clusters = List<Cluster>(), slot_of = List<Size?>.filled(options.size, none)
  for first in 0..options.size {
    if options[first].is_fixed() or slot_of[first] is not none { continue }
    var cluster = Cluster { roles: [first], slots: [] }
    slot_of[first] = 0
    while cluster.slots.size < cluster.roles.size {
      role = cluster.roles[cluster.slots.size]
      var slot = slot_without_neighbors(options[role])
      for other in neighbors[role] {
        if options[other].is_fixed() {
          table.tally(options[other].candidates[0], slot.candidates, 1, edit slot.fixed_clashes)
        } else if slot_of[other] is some(position) {
          slot.neighbors.push(position)
        } else {
          slot_of[other] = cluster.roles.size
          slot.neighbors.push(cluster.roles.size)
          cluster.roles.push(other)
        }
      }

      cluster.slots.push(slot)
    }

    clusters.push(cluster)
  }

  clusters
}

fn slot_without_neighbors(options: Options) -> Slot {
  Slot {
    candidates: options.candidates,
    changes: options.changes,
    fixed_clashes: options.changes.map(_ => 0),
    neighbors: [],
  }
}
