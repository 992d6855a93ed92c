// The terms and lemmas that only the proofs in prices.stet use.
part of prices

spec fn is_contender(options: Options, severities: [Int], wish: Int, option: Int) -> Bool {
  if not (0 <= wish < severities.size and 0 <= option < severities.size == options.changes.size) {
    return false
  }

  severities[option] == severities[wish]
    or (severities[option] == severities[wish] + 1
      and options.changes[option] < options.changes[wish])
}

spec fn is_listed(listed: [u32], option: Int) -> Bool {
  any each in listed { each == option }
}

// Whether options come in order from the wish, going round to 0 after the last.
spec fn are_in_turn(listed: [u32], wish: Int, option_count: Int) -> Bool {
  every j, option in listed {
    option < option_count and every i in 0..j { turn_of(listed[i], wish) < turn_of(option, wish) }
  }
}

spec fn rise_within(listed: [u32], start: Int, end: Int) -> Bool {
  every j, option in listed {
    start <= option < end and every i in 0..j { listed[i] < option }
  }
}

spec fn holds_only(options: Options, listed: [u32], sets: [Bits]) -> Bool {
  options.covers(sets) and every option in 0..options.changes.size {
    if options.is_in(sets, option) { is_listed(listed, option) }
  }
}

// Whether the sets hold the first few of the listed options, and no others.
spec fn holds_first(options: Options, listed: [u32], sets: [Bits], count: Int) -> Bool {
  holds_only(options, listed, sets)
    and every k, option in listed { options.is_in(sets, option) == (k < count) }
}

// Whether the entries are in order, and each of the first few options has its band entered in time.
spec fn are_entries(options: Options, listed: [u32], entries: [Entry], count: Int) -> Bool {
  (every j, entry in entries {
    every i in 0..j { entries[i].after <= entry.after }
  })
    and every k, option in listed {
      k >= count
        or (options.positions.get(option) is some(position)
          and any entry in entries { entry.band == band_of(position) and entry.after <= k })
    }
}

spec fn Side.extra(self, option: Int) -> Int {
  (@options.changes.get(option) else 0) - @wish_change + if option < @wish { @penalty } else { 0 }
}

spec fn Side.suits(self, all: Contenders) -> Bool {
  @wish == all.wish
    and @wish < @options.changes.size
    and @wish_change == @options.changes[@wish]
    and @options.changes[@options.changes.size - 1] < @penalty
    and are_in_turn(all.options, @wish, @options.changes.size)
    and holds_first(@options, all.options, all.sets, all.options.size)
    and are_entries(@options, all.options, all.bands, all.options.size)
}

// Contenders that come later cost no less.
proof fn extras_rise(side: Side, all: Contenders) {
  require side.suits(all)
  claim every j, option in all.options {
    side.extra(option) >= 0 and every i in 0..j {
      all.options[i] != option and side.extra(all.options[i]) <= side.extra(option)
    }
  }
}

spec fn Affordable.are_within_budget(self, side: Side, all: Contenders) -> Bool {
  holds_first(side.options, all.options, @sets, @count)
    and every k, option in all.options { (k < @count) == (side.extra(option) < @budget) }
}

spec fn is_blank(sets: [Bits], size: Int) -> Bool {
  sets.size == size and every band in 0..size { is_unwritten(sets, band) }
}

spec fn is_unwritten(sets: [Bits], band: Int) -> Bool {
  every spot: Spot { not has_in(sets, band, spot) }
}

// Whether one band of `free` has those of `sets` that don't clash with the candidate.
spec fn is_free(
  table: Clashes,
  candidate: Candidate,
  options: Options,
  sets: [Bits],
  free: [Bits],
  band: Int,
) -> Bool {
  every spot: Spot {
    has_in(free, band, spot)
      == (has_in(sets, band, spot)
        and not has_bit(
          table.word(candidate, options.bands.get(band) else 0, spot.group),
          spot.lane,
        ))
  }
}

spec fn Pricing.is_ready(self, other: Side, second: Contenders) -> Bool {
  @price >= 0
    and @affordable.are_within_budget(other, second)
    and is_blank(@free, other.options.members.size)
}

// Whether the price is no more than an option pays with any contender that it doesn't clash with.
spec fn is_enough(
  price: Int,
  table: Clashes,
  own: Side,
  option: Int,
  other: Side,
  second: Contenders,
) -> Bool {
  every each in second.options {
    table.says(own.options.given(option), other.options.given(each))
      or price <= own.extra(option) + other.extra(each)
  }
}

spec fn Side.is_of(self, problem: Problem, all: Contenders, severities: [Int]) -> Bool {
  @suits(all)
    and all.slot < problem.slots.size
    and identical(@options, problem.slots[all.slot].options)
    and @penalty == problem.penalty()
    and all.are_for(@options, severities)
}

proof fn regret_of(problem: Problem, side: Side, all: Contenders, severities: [Int], option: Int) {
  require side.is_of(problem, all, severities), 0 <= option < severities.size

  spec regret = problem.regret(all.slot, severities, option)
  claim regret >= side.extra(option) >= 0
  claim regret >= problem.penalty() or is_listed(all.options, option)
}

// Any other option costs a whole penalty, so only the contenders have to be tried.
proof fn contenders_set_price(
  problem: Problem,
  own: Side,
  first: Contenders,
  own_severities: [Int],
  other: Side,
  second: Contenders,
  other_severities: [Int],
  price: Int,
) {
  require own.is_of(problem, first, own_severities),
    other.is_of(problem, second, other_severities),
    price <= problem.penalty()
  require every option in first.options {
    is_enough(price, problem.judge.table, own, option, other, second)
  }

  claim problem.is_price(first.slot, own_severities, second.slot, other_severities, price)

  prove every a in 0..problem.option_count(first.slot) {
    every b in 0..problem.option_count(second.slot) {
      price
        <= problem.regret(first.slot, own_severities, a)
          + problem.regret(second.slot, other_severities, b)
          + if problem.judge.table.says(
            problem.candidate(first.slot, a),
            problem.candidate(second.slot, b),
          ) {
            problem.penalty()
          } else {
            0
          }
    }
  } by {
    regret_of(problem, own, first, own_severities, a)
    regret_of(problem, other, second, other_severities, b)
  }
}
