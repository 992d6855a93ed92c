// The board's count of each fault, and the severity that the three add up to. The functions that
// end in `with_essentials` aren't inline, so that they don't slow a search with no essential pair.
part of board

// An option's faults with its fixed and placed neighbors, as one number in which a graver fault
// outweighs all of the lesser ones. If no pair is essential, it's just the count of clashes.
pub inline fn Board.severity(self, slot: Size, option: Size) -> Int {
  claim if @is_up_to_date() {
    option < @severities(slot).size and result == @severities(slot)[option]
  }

  if @judge.has_essentials() { return @severity_with_essentials(slot, option) }
  @fault_count(:clash, slot, option)
}

fn Board.severity_with_essentials(self, slot: Size, option: Size) -> Int {
  claim option < @problem().option_count(slot)
  claim if @is_up_to_date() { result == @problem().severity(@picks, slot, option) }

  harms = @fault_count(:harm, slot, option)
  essential = @fault_count(:essential_clash, slot, option)
  @weigh(harms, essential, @fault_count(:clash, slot, option))
}

inline fn Board.weigh(self, harms: Int, essential: Int, all: Int) -> Int {
  claim result == Tally { harms, essential, all }.weighed(@base)

  (harms * @base + essential) * @base + all
}

inline fn Board.fault_count(self, fault: Fault, slot: Size, option: Size) -> Int {
  claim option < @problem().option_count(slot)
  claim if @is_up_to_date() { result == @problem().faults(fault, @picks, slot, option) }

  @counts_of(fault).at(@wirings[slot].first_counts, @slots[slot].options.positions[option])
}

inline fn Board.counts_of(self, fault: Fault) -> read Counts {
  match fault {
    :clash => @clash_counts
    :essential_clash => @essential_counts
    :harm => @harm_counts
  }
}

// Whether some sets have kept just those of their options whose count is least.
pub spec fn keeps_least(
  options: Options,
  counts: [Int],
  before: [Bits],
  after: [Bits],
  least: Int,
) -> Bool {
  options.covers(after)
    and (every option, count in counts {
      is_kept(options.is_in(before, option), options.is_in(after, option), count, least)
    })
    and every option in 0..counts.size {
      if options.is_in(before, option) {
        any kept in 0..counts.size { options.is_in(after, kept) }
      }
    }
}

// Takes some of a slot's options, keeps those whose severity is least, and returns that severity.
pub inline fn Board.keep_least_severe(self, slot: Size, edit sets: [Bits]) -> Int {
  claim slot < @slots.size
  claim if @is_up_to_date() and @slots[slot].options.covers(old sets) {
    keeps_least(@slots[slot].options, @severities(slot), old sets, sets, result)
  }

  if @judge.has_essentials() { return @keep_least_severe_with_essentials(slot, edit sets) }
  @keep_fewest_of(:clash, slot, edit sets)
}

simd fn Board.keep_least_severe_with_essentials(self, slot: Size, edit sets: [Bits]) -> Int {
  claim slot < @slots.size
  claim if @is_up_to_date() and @slots[slot].options.covers(old sets) {
    keeps_least(@slots[slot].options, @severities(slot), old sets, sets, result)
  }

  harms = @keep_fewest_of(:harm, slot, edit sets)
  spec harmless = sets
  essential = @keep_fewest_of(:essential_clash, slot, edit sets)
  spec mended = sets
  all = @keep_fewest_of(:clash, slot, edit sets)
  proof if @is_up_to_date() and @slots[slot].options.covers(old sets) {
    kept_in_turn(@problem(), @picks, slot, old sets, harmless, mended, sets, Tally {
      harms,
      essential,
      all,
    })
  }

  @weigh(harms, essential, all)
}

// Keeps the options that have the fewest of one fault, and returns how many that is.
inline fn Board.keep_fewest_of(self, fault: Fault, slot: Size, edit sets: [Bits]) -> Int {
  spec counts = @problem().fault_counts(fault, @picks, slot)
  claim slot < @slots.size
  claim if @is_up_to_date() and @slots[slot].options.covers(old sets) {
    keeps_least(@slots[slot].options, counts, old sets, sets, result)
  }

  first = @wirings[slot].first_counts
  least = @counts_of(fault).keep_least(first, edit sets)
  proof if @is_up_to_date() and @slots[slot].options.covers(old sets) {
    kept_options(@slots[slot].options, counts, @counts_of(fault), first, old sets, sets, least)
  }

  least
}

// Counts each option's faults with the colors that can't change.
inline fn fixed_counts(
  judge: read Judge,
  fault: Fault,
  slots: [Slot],
  wirings: [Wiring],
  picks: ProofOnly<List<Size?>>,
) -> Counts {
  proved require are_wired(wirings, slots), every pick in picks { pick is none }
  claim are_counted(Problem { judge, slots }, fault, wirings, result, picks)

  if fault is not :clash and not judge.has_essentials() { return Counts(0) }
  var counts = Counts(slots.sum(slot => slot.options.bands.size))
  for i, slot in slots {
    invariant every other, own in slots {
      every option in 0..own.options.count() {
        count_at(counts, wirings[other].first_counts, own, option)
          == if other < i { fixed_with(judge, fault, own.fixed, own, option) } else { 0 }
      }
    }

    add_fixed_faults(judge, fault, slot, wirings[i].first_counts, edit counts)
  }

  prove every i, slot in slots {
    every option in 0..slot.options.count() {
      fixed_with(judge, fault, slot.fixed, slot, option)
        == Problem { judge, slots }.faults(fault, picks, i, option)
    }
  }

  counts
}

inline fn add_fixed_faults(
  judge: Judge,
  fault: Fault,
  slot: Slot,
  first: Size,
  edit counts: Counts,
) {
  proved require first + slot.options.bands.size <= 1 << 56
  claim keeps_others(old counts, counts, first, first + slot.options.bands.size)
  claim every option in 0..slot.options.count() {
    count_at(counts, first, slot, option)
      == count_at(old counts, first, slot, option)
        + fixed_with(judge, fault, slot.fixed, slot, option)
  }

  for done, fixed in slot.fixed {
    invariant every option in 0..slot.options.count() {
      count_at(counts, first, slot, option)
        == count_at(old counts, first, slot, option)
          + fixed_with(judge, fault, slot.fixed[..done], slot, option)
    }

    recount(judge, fault, none, fixed, slot, first, edit counts)
  }
}

// A slot's pick before and after a move.
data Shift { slot: Size, from: Size?, to: Size? }

// Brings the neighbors' counts of a fault up to date with a move from these picks. This is for the
// faults that only an essential pair can have. They depend on the pair, so each neighbor is told by
// itself, and not through the wiring.
inline fn follow(
  judge: read Judge,
  fault: Fault,
  slots: [Slot],
  wirings: [Wiring],
  shift: Shift,
  edit counts: Counts,
  picks: ProofOnly<List<Size?>>,
) {
  spec problem = Problem { judge, slots }
  proved require problem.is_valid(), are_wired(wirings, slots), picks.size == slots.size
  proved require fault is not :clash, shift.slot < picks.size, picks[shift.slot] == shift.from
  proved require are_counted(problem, fault, wirings, counts, picks)
  claim are_counted(problem, fault, wirings, counts, picks.with_item_at(shift.slot, shift.to))

  moved = slots[shift.slot]
  (was, now) = (moved.painted(shift.from), moved.painted(shift.to))
  for done, neighbor in moved.neighbors {
    // Just the neighbors so far have heard of the move.
    invariant have_heard(problem, fault, wirings, counts, picks, was, now, moved.neighbors[..done])

    spec before = counts
    recount(judge, fault, was, now, slots[neighbor], wirings[neighbor].first_counts, edit counts)
    proof one_more_hears(problem, fault, wirings, before, counts, picks, shift, was, now, done)
  }

  proof all_have_heard(problem, fault, wirings, counts, picks, shift, was, now)
}

fn Slot.painted(self, pick: Size?) -> Painted? {
  claim result == @painted_as(pick)

  Painted { role: @role, candidate: @options.candidate(try pick) }
}

// Takes a slot's faults with `was` off its counts, which start at `first`, and adds those with
// `now`. This and its callers are inline, so that each copy is compiled for just one fault.
inline fn recount(
  judge: Judge,
  fault: Fault,
  was: Painted?,
  now: Painted?,
  slot: Slot,
  first: Size,
  edit counts: Counts,
) {
  proved require first + slot.options.bands.size <= 1 << 56
  proved require was is none or now is none or was?.role == now?.role
  claim keeps_others(old counts, counts, first, first + slot.options.bands.size)
  claim every option in 0..slot.options.count() {
    is_recounted(judge, fault, was, now, slot, first, old counts, counts, option)
  }

  other = (was else now) else return
  standing = judge.standing(other.role, slot.role)
  prove every option in 0..slot.options.count() {
    faults_by(judge, fault, was, slot, option)
        == says_by(judge, fault, standing, was, slot.options.given(option))
      and faults_by(judge, fault, now, slot, option)
        == says_by(judge, fault, standing, now, slot.options.given(option))
  } by {
    spec own = Painted { role: slot.role, candidate: slot.options.given(option) }
    judge.goes_by_standing(fault, other, own)
  }

  if fault is not :clash and standing is :ordinary { return }
  for own, band in slot.options.bands {
    invariant keeps_others(old counts, counts, first, first + own)
    invariant every option, position in slot.options.positions {
      band_of(position) >= own
        or is_recounted(judge, fault, was, now, slot, first, old counts, counts, option)
    }

    members = slot.options.members[own]
    before = faults_with(judge, fault, standing, was, band, members)
    after = faults_with(judge, fault, standing, now, band, members)
    prove every option, position in slot.options.positions {
      if band_of(position) == own {
        bits.has(before, spot_of(position)) == faults_by(judge, fault, was, slot, option)
          and bits.has(after, spot_of(position)) == faults_by(judge, fault, now, slot, option)
      }
    }

    counts.step(first + own, only_one(before, after), before)
  }
}

inline fn faults_with(
  judge: Judge,
  fault: Fault,
  standing: Standing,
  other: Painted?,
  band: Size,
  set: Bits,
) -> Bits {
  claim every candidate: Candidate {
    if band_of(candidate) == band {
      bits.has(result, spot_of(candidate))
        == (bits.has(set, spot_of(candidate)) and says_by(judge, fault, standing, other, candidate))
    }
  }

  painted = other else return no_bits
  judge.among(fault, standing, painted.candidate, band, set)
}
