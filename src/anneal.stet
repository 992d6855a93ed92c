// Simulated annealing, for a cluster that's too tangled to search in full. Each slot in turn takes
// the option that's cheapest once noise is added, and the noise fades as the work is spent.
import masks
import random
import cpu/simd
import ./bits { Bits, group_size, groups_in, no_bits }
import ./board { Board, Slot, Solution }
import ./costs { is_full }
import ./options { Options }

// How much noise there is at the start and at the end, where a clash weighs 1.
const hottest = 0.35
const coldest = 0.01

// Each turn reads a stretch of one table of noise, and this is how many places it can start at.
const noise_starts = 4_096

// Returns the best solution that it passes through, which may be `start`. While it searches, a
// clash weighs as much as `clash_weight` of the largest changes.
pub fn search(
  take board: Board,
  start: Solution,
  seed: u64,
  clash_weight: Int,
  work_limit: Int,
) -> Solution {
  spec problem = old board.problem()
  proved require board.is_empty(), start.solves(board.problem())
  claim result.solves(problem), result.cost <= start.cost

  largest_change = board.slots.map(slot => slot.options.largest_change()).max() else return start
  most_options = board.slots.map(slot => slot.options.count()).max() else return start
  clash_size = F32(clash_weight * (largest_change + 1))

  var rng = random.new(seed), best = start
  noise = gumbel_noise(edit rng, noise_starts + most_options)
  least_noise = noise.min() else panic("there is noise")
  var scratch = List.filled(board.judge.table.band_count, no_bits)
  steps = schedule(board.slots)
  var offsets = steps.map(_ => 0)
  board.place_all(start.picks)
  while board.work < work_limit {
    invariant best.solves(problem) and best.cost <= start.cost

    heat = F32(hottest * (coldest / hottest).pow(F64(board.work) / F64(work_limit)))
    for edit offset in offsets { offset = rng.below(noise_starts) }
    for step in steps {
      invariant is_full(board.picks)

      if step.follows_neighbor { board.finish_move() }
      turn = Turn { clash_size, heat, noise: noise[offsets[step.slot]..], least_noise }
      option = lowest_energy(board, step.slot, turn, edit scratch)
      board.add_work(32 + board.slots[step.slot].options.count())
      if board.picks[step.slot] != option {
        board.start_move(step.slot, option)
      } else {
        board.finish_move()
      }
    }

    board.finish_move()
    if board.cost < best.cost { best = board.solution() }
  }

  board.settle()
  if board.cost < best.cost { board.solution() } else { best }
}

data Step { slot: Size, follows_neighbor: Bool }

// Turns only affect neighbors, so any order that keeps each two neighbors in order has the same
// result. In this one a slot seldom follows a neighbor, so its turn can overlap the last one's
// move.
fn schedule(slots: [Slot]) -> List<Step> {
  var depths = List.filled(slots.size, 0)
  for i, slot in slots {
    for neighbor in slot.neighbors {
      if neighbor < i { depths[i] = max(depths[i], depths[neighbor] + 1) }
    }
  }

  var order = List<Size>.filled_by(slots.size, slot => slot)
  order.sort_by_int(slot => depths[slot])
  List.filled_by(order.size, i => Step {
    slot: order[i],
    follows_neighbor: i > 0 and slots[order[i]].neighbors.has(order[i - 1]),
  })
}

// With this noise, an option is picked with a chance that's in proportion to exp(-energy / heat).
// It ends with a block of zeros, so that a whole block can be read from anywhere.
simd fn gumbel_noise(edit rng: random.Rng, count: Size) -> List<F32> {
  draws = List.filled_by(count, _ => F64(rng.below(1 << 32)))
  var noise = List.filled(count + block_size, F32(0))
  for k, draw in draws { noise[k] = F32((-((draw + 0.5) / F64(1 << 32)).ln()).ln()) }
  noise
}

// What decides the energies in one slot's turn. `noise` has an item for each option.
type Turn { clash_size: F32, heat: F32, noise: [F32], least_noise: F32 }

// This never falls as an argument rises, even by rounding. So lower bounds on those give one on it.
inline fn Turn.energy(self, severity: F32, change: u16, noise: F32) -> F32 {
  severity + F32(change) / @clash_size + @heat * noise
}

// An energy and an option in one number, which is in order of energy and then of option.
type Ranked = u64

inline fn ranked(energy: F32, option: u32) -> Ranked {
  (u64(energy.ordered_bits()) << 32) | u64(option)
}

inline fn energy_of(found: Ranked) -> F32 { F32.from_ordered_bits(u32(found >> 32)) }

// Scanning this many options takes about as long as working out the energies of one group.
const options_per_group = 16

// Returns the first option with the lowest energy. `scratch` has room for the slot's bands.
simd fn lowest_energy(board: Board, slot: Size, turn: Turn, edit scratch: [Bits]) -> Size {
  simd.enable_gathers()

  options = board.slots[slot].options
  edit least = scratch[..options.members.size]
  least.copy_from(options.members)
  mildest = board.keep_least_severe(slot, edit least)
  var group_count = 0
  for set in least { group_count += groups_in(set).count_ones() }

  // The winner nearly always has the least severity. If many options do, a scan soon meets one.
  if group_count * options_per_group > options.count() {
    return scan(board, slot, turn, mildest, ranked(F32.infinity(), 0))
  }

  scan(board, slot, turn, mildest + 1, lowest_among(options, least, mildest, turn))
}

// Finds the lowest of some options that all have the same severity.
inline fn lowest_among(options: Options, sets: [Bits], severity: Int, turn: Turn) -> Ranked {
  var energies = [F32.infinity(); group_size], picks = [u32.max_value(); group_size]
  options.each_group(sets, (group, lanes) => {
    var noise = [F32(0); group_size]
    for k in 0..group_size { noise[k] = turn.noise[Int(group.options[k])] }
    for k in 0..group_size {
      energy = turn.energy(F32(severity), group.changes[k], noise[k])
      is_lower = (energy < energies[k]) | ((energy == energies[k]) & (group.options[k] < picks[k]))
      is_taken = is_lower & ((lanes >> k) & 1 == 1)
      picks[k] = if is_taken { group.options[k] } else { picks[k] }
      energies[k] = if is_taken { energy } else { energies[k] }
    }
  })

  var energy = F32.infinity(), option = u32.max_value()
  for k in 0..group_size { energy = energy.min_ignoring_nan(energies[k]) }
  for k in 0..group_size {
    option = min(option, if energies[k] == energy { picks[k] } else { u32.max_value() })
  }

  ranked(energy, option)
}

const block_size = 64

// Returns the lowest of `known` and the options that are at least this severe. It only looks
// up an option's severity if its noise is low enough for it to win.
inline fn scan(board: Board, slot: Size, turn: Turn, severity: Int, known: Ranked) -> Size {
  changes = board.slots[slot].options.changes
  var lowest = known
  for start in 0..changes.size by block_size {
    (change, bar) = (changes[start], energy_of(lowest))
    if turn.energy(F32(severity), change, turn.least_noise) > bar { break }
    noise = turn.noise[start..][..block_size]
    var left = u64(0)
    for part in 0..block_size / group_size {
      found = masks.bitmask_x16(
        k => turn.energy(F32(severity), change, noise[part * group_size + k]) <= bar
      )
      left |= u64(found) << (part * group_size)
    }

    while left != 0 {
      option = start + masks.first_set_bit(left)
      left = masks.clear_first_set_bit(left)
      if option >= changes.size { break }
      energy = turn.energy(F32(board.severity(slot, option)), changes[option], turn.noise[option])
      lowest = min(lowest, ranked(energy, u32(option)))
    }
  }

  u32.wrap(lowest)
}
