// The price of a dispute. Two open slots whose wishes clash either pay the penalty, or move to
// options that don't clash, and the price is the least that this adds to their costs.
import ./bits { Bits, Spot, band_of, bit_at, either, has, has_in, is_empty, no_bits, without }
import ./board { Board }
import ./clashes { Candidate, Clashes }
import ./costs { Problem, is_wish }
import ./options { Options, has_some_option, turn_of }

part proofs/prices

// An open slot's wish, and its *contenders*, which are the options that cost less than a penalty
// more. They come cheapest first: those that are no more severe than the wish, starting with the
// wish, and then those whose severity is one more, but whose change is less.
pub type Contenders {
  pub readonly slot: Size,
  wish: Size,
  options: List<u32>,
  equal_count: Size,

  // The same options as sets, and the bands that hold any, in order of their cheapest.
  sets: List<Bits>,
  bands: List<Entry>,
}

// One of a slot's bands, and how many contenders come before the first that it holds.
data Entry { band: Size, after: Size }

// Whether these are the contenders of a slot with these options and severities.
pub spec fn Contenders.are_for(self, all: Options, severities: [Int]) -> Bool {
  severities.size == all.changes.size
    and is_wish(severities, @wish)
    and are_in_turn(@options, @wish, severities.size)
    and (every option in 0..severities.size {
      if is_contender(all, severities, @wish, option) { is_listed(@options, option) }
    })
    and holds_first(all, @options, @sets, @options.size)
    and are_entries(all, @options, @bands, @options.size)
}

pub simd fn Contenders.new(board: Board, slot: Size, wish: Size) -> Contenders {
  claim result.slot == slot
  claim if board.is_up_to_date() and is_wish(board.severities(slot), wish) {
    result.are_for(board.slots[slot].options, board.severities(slot))
  }

  options = board.slots[slot].options
  (found, equal_count) = list_contenders(board, slot, wish)
  (sets, bands) = sets_of(options, found)
  Contenders { slot, wish, options: found, equal_count, sets, bands }
}

// Also returns how many are no more severe than the wish.
inline fn list_contenders(board: Board, slot: Size, wish: Size) -> (List<u32>, Size) {
  spec severities = board.severities(slot)
  spec is_fair = board.is_up_to_date() and is_wish(severities, wish)
  claim slot < board.slots.size and are_in_turn(result.0, wish, severities.size)
  claim every option in 0..severities.size {
    if is_fair and is_contender(board.slots[slot].options, severities, wish, option) {
      is_listed(result.0, option)
    }
  }

  options = board.slots[slot].options
  var least = copy options.members
  mildest = board.keep_least_severe(slot, edit least)
  prove if is_fair {
    options.is_in(options.members, wish) and mildest == severities[wish]
  }

  spec equal = least
  var found = List.filled(options.count(), u32(0))
  equal_count = pick_out(options, least, wish, options.count(), edit found)
  spec first_part = found[..equal_count]

  var count = equal_count
  nearer = count_nearer(options, wish)
  if nearer > 0 {
    invert(options, edit least)
    spec others = least
    prove every option, severity in severities {
      if is_fair { options.is_in(others, option) == (severity > mildest) }
    }

    next = board.keep_least_severe(slot, edit least)
    prove every option, severity in severities {
      if is_fair and options.is_in(least, option) { next > mildest and severity == next }
    }

    prove every option in 0..severities.size {
      if is_fair and severities[option] == mildest + 1 {
        options.is_in(others, option) and next == mildest + 1 and options.is_in(least, option)
      }
    }

    if next == mildest + 1 {
      count += pick_out(options, least, 0, nearer, edit found[count..])
    }
  }

  prove found[..count] == first_part + found[equal_count..count]
  prove every option in 0..severities.size {
    if is_fair and is_contender(options, severities, wish, option) {
      is_listed(first_part, option) or is_listed(found[equal_count..count], option)
    }
  }

  (copy found[..count], equal_count)
}

// Returns how many options change less than this one.
inline fn count_nearer(options: Options, option: Size) -> Size {
  claim result <= option < options.changes.size
  claim every i, change in options.changes { (i < result) == (change < options.changes[option]) }

  limit = options.changes[option]
  nearer = options.changes.partition_point(change => change < limit)
  nearer
}

// Leaves the sets with the options that they didn't hold.
inline fn invert(options: Options, edit sets: [Bits]) {
  require sets.size == options.members.size
  claim options.covers(sets)
  claim every option in 0..options.count() {
    options.is_in(sets, option) != options.is_in(old sets, option)
  }

  for band, edit set in sets {
    invariant every done in 0..band {
      every spot: Spot {
        has_in(sets, done, spot)
          == (has_in(options.members, done, spot) and not has_in(old sets, done, spot))
      }
    }

    set = without(options.members[band], set)
  }
}

// Writes the options from `start` up to `end` that are in the sets, and returns how many there are.
fn pick_out(options: Options, sets: [Bits], start: Size, end: Size, edit found: [u32]) -> Size {
  claim result <= found.size and rise_within(found[..result], start, end)
  claim every option in start..end {
    if options.is_in(sets, option) { is_listed(found[..result], option) }
  }

  var count: Size = 0
  for i, position in options.positions[start..end] {
    invariant count <= found.size and rise_within(found[..count], start, start + i)

    found[count] = u32(start + i)
    count += bit_at(sets[band_of(position)], position)
  }

  count
}

inline fn sets_of(options: Options, listed: [u32]) -> (List<Bits>, List<Entry>) {
  proved require every j, option in listed {
    option < options.count() and every i in 0..j { listed[i] != option }
  }

  claim holds_first(options, listed, result.0, listed.size),
    are_entries(options, listed, result.1, listed.size)

  var sets = List.filled(options.members.size, no_bits), bands = List<Entry>()
  var is_entered = List.filled(sets.size, false)
  for after, option in listed {
    invariant holds_first(options, listed, sets, after)
      and are_entries(options, listed, bands, after)
    invariant every entry in bands { entry.after < after }
    invariant every band, is_in in is_entered {
      if is_in {
        any entry in bands { entry.band == band }
      }
    }

    options.toggle(edit sets, option)
    band = band_of(options.positions[option])
    if not replace(edit is_entered[band], true) { bands.push(Entry { band, after }) }
  }

  (sets, bands)
}

// One side of a dispute.
type Side { options: read Options, wish: Size, wish_change: Int, penalty: Int }

inline fn Side.new(board: read Board, contenders: read Contenders) -> Side {
  options = board.slots[contenders.slot].options
  Side {
    options,
    wish: contenders.wish,
    wish_change: options.changes[contenders.wish],
    penalty: board.penalty,
  }
}

inline fn Side.extra_change(self, option: Size) -> Int { @options.changes[option] - @wish_change }

// How much more a contender costs than the wish.
inline fn Side.extra_cost(self, option: Size) -> Int {
  claim result == @extra(option)

  @extra_change(option) + (if option < @wish { @penalty } else { 0 })
}

// The second slot's options that are within a budget.
type Affordable {
  budget: Int = 0,
  near_count: Size = 0,  // How many options add less change than the budget.

  // The contenders that cost less than the budget: how many, and as sets.
  count: Size = 0,
  sets: List<Bits>,
}

inline fn Affordable.fit(edit self, side: Side, all: Contenders, budget: Int) {
  proved require side.suits(all), @are_within_budget(side, all)
  claim @budget == budget, @are_within_budget(side, all)

  if budget == @budget { return }
  @budget = budget
  @near_count = if budget == 0 {
    0
  } else {
    boundary(side.options.count(), @near_count, option => side.extra_change(option) < budget)
  }

  proof extras_rise(side, all)
  count = boundary(all.options.size, @count, i => side.extra_cost(all.options[i]) < budget)
  if count == all.options.size and @count < count {
    @sets.copy_from(all.sets)
    @count = count
  } else if count < @count - count {
    @sets.fill(no_bits)
    @count = 0
  }

  recount(side.options, all.options, @count, count, edit @sets)
  @count = count
}

// Changes sets that hold the first `from` of some options to hold the first `to`.
inline fn recount(options: Options, listed: [u32], from: Size, to: Size, edit sets: [Bits]) {
  proved require every j, option in listed {
    option < options.count() and every i in 0..j { listed[i] != option }
  }

  proved require holds_first(options, listed, sets, from)
  claim holds_first(options, listed, sets, to)

  start = min(from, to)
  for done, option in listed[start..max(from, to)] {
    invariant every k, each in listed {
      options.is_in(sets, each) == ((k < from) != (start <= k < start + done))
    }

    options.toggle(edit sets, option)
  }
}

// Returns how many of `0..size` pass a test, given that those come first. It's quickest if that's
// `guess` or a little less, as it is while the budget falls.
inline fn boundary(size: Size, guess: Size, passes: pure fn(Size) -> Bool) -> Size {
  require guess <= size
  claim result <= size
  claim result == 0 or passes(result - 1)
  claim result == size or not passes(result)

  var low = guess + 1, high = size
  if guess == size or not passes(guess) {
    var stride = 1
    (low, high) = (guess, guess)
    while low > 0 and not passes(low - 1) {
      invariant stride >= 1 and low <= high <= size and (high == size or not passes(high))

      (low, high, stride) = (max(low - stride, 0), low - 1, 2 * stride)
    }
  }

  while low < high {
    invariant low <= high <= size
      and (low == 0 or passes(low - 1))
      and (high == size or not passes(high))

    middle = (low + high) / 2
    (low, high) = if passes(middle) { (middle + 1, high) } else { (low, middle) }
  }

  low
}

// A price, and the steps that the plain search takes to find it. For each option of the first slot
// in turn, that takes a step, and one for each option of the second that it tries. Both of its
// loops stop at the first option whose change alone would cost the price so far.
pub data Quote { price: Int, steps: Int, last_options_steps: Int }

// A quote as it's worked out.
type Pricing {
  price: Int,
  tries: Int = 0,
  visited: Int = 0,
  last_option: Int = -1,
  last_tries: Int = 0,
  affordable: Affordable,
  free: List<Bits>,  // Scratch space, which is left empty.
}

pub spec fn Contenders.are_on(self, board: Board) -> Bool {
  @slot < board.slots.size and @are_for(board.slots[@slot].options, board.severities(@slot))
}

pub simd fn quote(board: Board, first: Contenders, second: Contenders) -> Quote {
  proved require first.are_on(board), second.are_on(board)

  // The price is never too high, so it rules out no solution that could be the best.
  claim board.problem().is_price(
    first.slot,
    board.severities(first.slot),
    second.slot,
    board.severities(second.slot),
    result.price,
  )

  claim result.price >= 0

  (own, other) = (Side(board, first), Side(board, second))
  prove own.suits(first) and other.suits(second)
  none_yet = List.filled(other.options.bands.size, no_bits)
  var pricing = Pricing {
    price: board.penalty,
    affordable: Affordable { sets: none_yet },
    free: none_yet,
  }

  // This is in order of change, and each part is also in order of cost.
  pricing.try_each(first.options[first.equal_count..], board.judge.table, own, other, second)
  pricing.try_each(first.options[..first.equal_count], board.judge.table, own, other, second)
  price = pricing.price

  proof contenders_set_price(
    board.problem(),
    own,
    first,
    board.severities(first.slot),
    other,
    second,
    board.severities(second.slot),
    price,
  )

  visited = max(
    pricing.visited,
    own.options.changes.partition_point(change => change - own.wish_change < price),
  )

  Quote {
    price,
    steps: visited + pricing.tries,
    last_options_steps: 1
      + (if pricing.last_option == visited - 1 { pricing.last_tries } else { 0 }),
  }
}

// Lowers the price to what each of some options would pay, with the cheapest that it doesn't clash
// with.
inline fn Pricing.try_each(
  edit self,
  part: [u32],
  table: Clashes,
  own: Side,
  other: Side,
  second: Contenders,
) {
  proved require other.suits(second), @is_ready(other, second)
  proved require every j in 0..part.size {
    every i in 0..j { own.extra(part[i]) <= own.extra(part[j]) }
  }

  proved require every option in part { own.extra(option) >= 0 }
  claim @is_ready(other, second), @price <= old @price
  claim every option in part { is_enough(@price, table, own, option, other, second) }

  for option in part {
    paid = own.extra_cost(option)
    if paid >= @price { break }
    @affordable.fit(other, second, @price - paid)
    (@last_option, @last_tries) = (Int(option), @affordable.near_count)
    candidate = own.options.candidate(option)
    if first_free(table, candidate, other.options, second, @affordable, edit @free) is some(best) {
      @price = paid + other.extra_cost(best)
      @affordable.fit(other, second, @price - paid)
      (@visited, @last_tries) = (Int(option) + 1, max(best + 1, @affordable.near_count))
    }

    @tries += @last_tries
  }
}

// Returns the first affordable contender that doesn't clash with a candidate.
inline fn first_free(
  table: Clashes,
  candidate: Candidate,
  options: Options,
  all: Contenders,
  affordable: Affordable,
  edit free: [Bits],
) -> Size? {
  proved require holds_first(options, all.options, affordable.sets, affordable.count),
    are_entries(options, all.options, all.bands, all.options.size)
  proved require is_blank(free, options.members.size)
  claim is_blank(free, options.members.size)
  claim if result is some(best) {
    any k, option in all.options { k < affordable.count and option == best }
  }

  claim every k, option in all.options {
    if k < affordable.count and not table.says(candidate, options.given(option)) {
      result is some(best) and turn_of(best, all.wish) <= turn_of(option, all.wish)
    }
  }

  var any_free = no_bits
  spec var entered = 0
  for done, entry in all.bands {
    invariant entered == done and free.size == options.members.size
    invariant every spot: Spot {
      has(any_free, spot) == any band in 0..free.size { has_in(free, band, spot) }
    }

    invariant every band in 0..free.size {
      is_unwritten(free, band) or is_free(table, candidate, options, affordable.sets, free, band)
    }

    invariant every earlier in all.bands[..done] {
      is_free(table, candidate, options, affordable.sets, free, earlier.band)
    }

    if entry.after >= affordable.count { break }
    band = options.bands[entry.band]
    free[entry.band] = table.free_of(candidate, band, affordable.sets[entry.band])
    any_free = either(any_free, free[entry.band])
    spec entered += 1
  }

  prove every k, option in all.options {
    if k < affordable.count and not table.says(candidate, options.given(option)) {
      options.is_in(free, option)
    }
  }

  if is_empty(any_free) { return none }
  proof has_some_option(options, free)
  best = options.first_from(all.wish, free)
  prove options.is_in(free, best) and options.is_in(affordable.sets, best)
  free.fill(no_bits)
  best
}
