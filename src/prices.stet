// The price of a dispute. Two open slots whose wishes clash either pay the penalty, or move to
// options that don't clash, and the price is the least that this adds to their costs.
import ./bits { Bits, band_of, bit_at, either, flip, groups_in, no_bits, without }
import ./board { Board }
import ./options { Options }

// An open slot's wish, and its *contenders*, which are the options that cost less than a penalty
// more. They come cheapest first: those with no more clashes than the wish, starting with the wish,
// and then those with one more clash but less change.
pub type Contenders {
  slot: Size,
  wish: Size,
  options: List<u32>,
  equal_count: Size,

  // The same options as sets, and the bands that hold any, in order of their cheapest.
  sets: List<Bits>,
  bands: List<Entry>,
}

// One of a slot's bands, and how many contenders come before the first that it holds.
data Entry { band: Size, after: Size }

pub simd fn Contenders.new(board: Board, slot: Size, wish: Size) -> Contenders {
  options = board.slots[slot].options
  var least = copy options.members
  fewest = board.keep_least(slot, edit least)
  var found = List.filled(options.count(), u32(0))
  equal_count = pick_out(options, least, wish, options.count(), edit found)

  var count = equal_count
  nearer = options.changes.partition_point(change => change < options.changes[wish])
  if nearer > 0 {
    for band, edit set in least { set = without(options.members[band], set) }
    if board.keep_least(slot, edit least) == fewest + 1 {
      count += pick_out(options, least, 0, nearer, edit found[count..])
    }
  }

  var sets = List.filled(least.size, no_bits), bands = List<Entry>()
  var is_entered = List.filled(least.size, false)
  for after, option in found[..count] {
    position = options.positions[option]
    flip(edit sets[band_of(position)], position)
    if not replace(edit is_entered[band_of(position)], true) {
      bands.push(Entry { band: band_of(position), after })
    }
  }

  Contenders { slot, wish, options: copy found[..count], equal_count, sets, bands }
}

// Writes the options from `start` up to `end` that are in the sets, and returns how many there are.
fn pick_out(options: Options, sets: [Bits], start: Size, end: Size, edit found: [u32]) -> Size {
  var count: Size = 0
  for i, position in options.positions[start..end] {
    found[count] = u32(start + i)
    count += bit_at(sets[band_of(position)], position)
  }

  count
}

// One side of a dispute.
type Side { options: read Options, wish: Size, wish_change: Int, penalty: Int }

inline fn Side.new(board: read Board, contenders: read Contenders) -> Side {
  options = board.slots[contenders.slot].options
  Side {
    options,
    wish: contenders.wish,
    wish_change: options.changes[contenders.wish],
    penalty: board.penalty,
  }
}

inline fn Side.extra_change(self, option: Size) -> Int { @options.changes[option] - @wish_change }

// How much more a contender costs than the wish.
inline fn Side.extra_cost(self, option: Size) -> Int {
  @extra_change(option) + (if option < @wish { @penalty } else { 0 })
}

// The second slot's options that are within a budget.
type Affordable {
  budget: Int = 0,
  near_count: Size = 0,  // How many options add less change than the budget.

  // The contenders that cost less than the budget: how many, and as sets.
  count: Size = 0,
  sets: List<Bits>,
}

inline fn Affordable.fit(edit self, side: Side, all: Contenders, budget: Int) {
  if budget == @budget { return }
  @budget = budget
  @near_count = if budget == 0 {
    0
  } else {
    boundary(side.options.count(), @near_count, option => side.extra_change(option) < budget)
  }

  count = boundary(all.options.size, @count, i => side.extra_cost(all.options[i]) < budget)
  if count == all.options.size and @count < count {
    @sets.copy_from(all.sets)
    @count = count
  } else if count < @count - count {
    @sets.fill(no_bits)
    @count = 0
  }

  for option in all.options[min(count, @count)..max(count, @count)] {
    position = side.options.positions[option]
    flip(edit @sets[band_of(position)], position)
  }

  @count = count
}

// Returns how many of `0..size` pass a test, given that those come first. It's quickest if that's
// `guess` or a little less, as it is while the budget falls.
inline fn boundary(size: Size, guess: Size, passes: fn(Size) -> Bool) -> Size {
  var low = guess, high = size
  if guess == size or not passes(guess) {
    var stride = 1
    high = guess
    while low > 0 and not passes(low - 1) {
      (low, high, stride) = (max(low - stride, 0), low - 1, 2 * stride)
    }
  }

  while low < high {
    middle = (low + high) / 2
    (low, high) = if passes(middle) { (middle + 1, high) } else { (low, middle) }
  }

  low
}

// A price, and the steps that the plain search takes to find it. For each option of the first slot
// in turn, that takes a step, and one for each option of the second that it tries. Both of its
// loops stop at the first option whose change alone would cost the price so far.
pub data Quote { price: Int, steps: Int, last_options_steps: Int }

pub simd fn quote(board: Board, first: Contenders, second: Contenders) -> Quote {
  (own, other) = (Side(board, first), Side(board, second))
  band_count = other.options.bands.size
  var affordable = Affordable { sets: List.filled(band_count, no_bits) }
  var free = List.filled(band_count, no_bits)
  var price = board.penalty, tries = 0, visited = 0, last_option = -1, last_tries = 0

  // This is in order of change, and each part is also in order of cost.
  for part in [first.options[first.equal_count..], first.options[..first.equal_count]] {
    for option in part {
      paid = own.extra_cost(option)
      if paid >= price { break }
      affordable.fit(other, second, price - paid)
      (last_option, last_tries) = (Int(option), affordable.near_count)

      candidate = own.options.candidate(option)
      var any_free = no_bits
      for entry in second.bands {
        if entry.after >= affordable.count { break }
        band = other.options.bands[entry.band]
        free[entry.band] = board.table.free_of(candidate, band, affordable.sets[entry.band])
        any_free = either(any_free, free[entry.band])
      }

      if groups_in(any_free) != 0 {
        best = other.options.first_from(other.wish, free)
        free.fill(no_bits)
        price = paid + other.extra_cost(best)
        affordable.fit(other, second, price - paid)
        (visited, last_tries) = (Int(option) + 1, max(best + 1, affordable.near_count))
      }

      tries += last_tries
    }
  }

  visited =
    max(visited, own.options.changes.partition_point(change => change - own.wish_change < price))
  Quote {
    price,
    steps: visited + tries,
    last_options_steps: 1 + (if last_option == visited - 1 { last_tries } else { 0 }),
  }
}
