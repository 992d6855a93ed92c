// Compares every candidate color with every other under all conditions, using SIMD. Two candidates
// *clash* if any condition brings them closer than the threshold.
import masks
import parallel
import cpu/simd
import ./color { Rgb }
import ./design { Threshold }
import ./vision { Condition }

// A candidate's position in the list that the table was built from.
pub type Candidate = u32

const lanes = 32

// One bit for each two candidates, in a row of whole words for each candidate.
pub type Clashes { row_words: Size, words: List<u32> }

// The looks of 32 candidates under one condition. Coordinates are stored two to a 32-bit lane,
// because one instruction squares two neighboring 16-bit numbers and adds them.
type Block { lightness_and_a: [i16; 2 * lanes], b_and_zero: [i16; 2 * lanes] }

// No two looks are this many hundredths apart, so any higher threshold gives the same table. Its
// square fits in a lane.
const beyond_all_looks = 20_000

pub fn Clashes.new(candidates: [Rgb], conditions: [Condition], threshold: Threshold) -> Clashes {
  require conditions.size > 0

  row_words = candidates.size.ceil_div(lanes)
  var words = List.filled(candidates.size * row_words, u32(0))
  if candidates.is_empty() { return Clashes { row_words, words } }

  // A group is the 32 candidates that share a word, and has one block for each condition.
  groups = parallel.filled_by(row_words, word => {
    members = candidates[word * lanes..].first_items(lanes)
    conditions.map(condition => block_of(members, condition))
  })

  limit = i32(min(threshold.units, beyond_all_looks).pow(2))
  words.parallel_chunks(lanes * row_words, (start, edit rows) => {
    compare_group(groups[start / (lanes * row_words)], groups, limit, edit rows)
  })

  Clashes { row_words, words }
}

// The last group may have spare lanes. Their bits stand for no candidate, and are never read.
fn block_of(members: [Rgb], condition: Condition) -> Block {
  var block = Block { lightness_and_a: [0; 2 * lanes], b_and_zero: [0; 2 * lanes] }
  for lane, member in members {
    look = condition.look(member)
    block.lightness_and_a[2 * lane] = look.lightness
    block.lightness_and_a[2 * lane + 1] = look.a
    block.b_and_zero[2 * lane] = look.b
  }

  block
}

// Fills the rows of one group's candidates. Each other group is compared with all of them while
// it's in the nearest cache.
simd fn compare_group(own: [Block], groups: [List<Block>], limit: i32, edit rows: [u32]) {
  require groups.size > 0, rows.size <= lanes * groups.size

  for word, other in groups {
    for lane in 0..rows.size / groups.size {
      rows[lane * groups.size + word] = clash_mask(own, lane, other, limit)
    }
  }
}

// Returns a bit for each of the other group's candidates that clashes with the one in this lane.
// The ranges of a Look's coordinates keep all of this arithmetic from wrapping.
inline fn clash_mask(own: [Block], lane: Size, other: [Block], limit: i32) -> u32 {
  require lane < lanes, own.size == other.size

  var least = [i32.max_value(); lanes]
  for condition, block in other {
    first = gaps(block.lightness_and_a, own[condition].lightness_and_a, lane)
    second = gaps(block.b_and_zero, own[condition].b_and_zero, lane)
    for k in 0..lanes {
      least[k] = min(least[k], two_squares(first, k) +% two_squares(second, k))
    }
  }

  masks.bitmask_x32(k => least[k] < limit)
}

// Subtracts the two coordinates in one lane of `own` from every lane of `others`.
inline fn gaps(others: [i16; 2 * lanes], own: [i16; 2 * lanes], lane: Size) -> [i16; 2 * lanes] {
  require lane < lanes

  (even, odd) = (own[2 * lane], own[2 * lane + 1])
  var result = [i16(0); 2 * lanes]
  for k in 0..2 * lanes {
    result[k] = others[k] -% (if k % 2 == 0 { even } else { odd })
  }

  result
}

inline fn two_squares(row: [i16; 2 * lanes], lane: Size) -> i32 {
  require lane < lanes

  (even, odd) = (i32(row[2 * lane]), i32(row[2 * lane + 1]))
  even *% even +% odd *% odd
}

pub fn Clashes.has(self, first: Candidate, second: Candidate) -> Bool {
  bit(@row(first), second) == 1
}

// Adds `step` to the count of each of `others` that clashes with the candidate.
pub fn Clashes.tally(
  self,
  candidate: Candidate,
  others: [Candidate],
  step: i32,
  edit counts: [i32],
) {
  tally_row(@row(candidate), others, step, edit counts)
}

simd fn tally_row(row: [u32], others: [Candidate], step: i32, edit counts: [i32]) {
  require others.size == counts.size

  simd.enable_gathers()

  // A count is at most a color's number of neighbors, so it never wraps.
  for k in 0..others.size { counts[k] +%= i32.wrap(bit(row, others[k])) *% step }
}

fn Clashes.row(self, candidate: Candidate) -> [u32] {
  @words[Int(candidate) * @row_words..][..@row_words]
}

inline fn bit(row: [u32], candidate: Candidate) -> u32 {
  (row[Int(candidate / lanes)] >> (candidate % lanes)) & 1
}
