// Simulated annealing, for a cluster that's too tangled to search in full. Each slot in turn takes
// the option that's cheapest once noise is added, and the noise fades as the work is spent.
import random
import ./board { Board, Solution }

// How much noise there is at the start and at the end, where a clash weighs 1.
const hottest = 0.35
const coldest = 0.01

// Each turn reads a stretch of one table of noise, and this is how many places it can start at.
const noise_starts = 4_096

// Returns the best solution that it passes through, which may be `start`. While it searches, a
// clash weighs as much as `clash_weight` of the largest changes.
pub fn search(
  take board: Board,
  start: Solution,
  seed: u64,
  clash_weight: Int,
  work_limit: Int,
) -> Solution {
  largest_change = board.slots.map(slot => slot.largest_change()).max() else return start
  most_options = board.slots.map(slot => slot.changes.size).max() else return start
  clash_size = F32(clash_weight * (largest_change + 1))
  change_weights = board.slots.map(slot => slot.changes.map(change => F32(change) / clash_size))

  var rng = random.new(seed), best = start
  noise = List.filled_by(noise_starts + most_options, _ => gumbel(edit rng))
  var energies = List.filled(most_options, F32(0))
  board.place_all(start.picks)
  while board.work < work_limit {
    heat = F32(hottest * (coldest / hottest).pow(F64(board.work) / F64(work_limit)))
    for slot, weights in change_weights {
      stretch = noise[rng.below(noise_starts)..][..weights.size]
      option = lowest_energy(
        board.clash_counts[slot],
        weights,
        stretch,
        heat,
        edit energies[..weights.size],
      )
      board.add_work(32 + weights.size)
      if board.picks[slot] != option { board.place(slot, option) }
    }

    if board.cost < best.cost { best = board.solution() }
  }

  board.settle()
  if board.cost < best.cost { board.solution() } else { best }
}

// With this noise, an option is picked with a chance that's in proportion to exp(-energy / heat).
fn gumbel(edit rng: random.Rng) -> F32 {
  inside_0_and_1 = (F64(rng.below(1 << 32)) + 0.5) / F64(1 << 32)
  F32((-inside_0_and_1.ln()).ln())
}

// Returns the option with the lowest energy. `energies` is scratch space.
simd fn lowest_energy(
  clashes: [i32],
  weights: [F32],
  noise: [F32],
  heat: F32,
  edit energies: [F32],
) -> Size {
  require weights.size == clashes.size, noise.size == clashes.size, energies.size == clashes.size
  require clashes.size <= u32.max_value()

  var lowest = F32.infinity()
  for k in 0..clashes.size {
    energies[k] = F32(clashes[k]) + weights[k] + heat * noise[k]
    lowest = lowest.min_ignoring_nan(energies[k])
  }

  var position = u32.max_value()
  for k in 0..clashes.size {
    position = min(position, if energies[k] == lowest { u32(k) } else { u32.max_value() })
  }

  position
}
