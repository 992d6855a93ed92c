// Keeps the board's counts of the faults that only an essential pair can have. These depend on the
// pair, so each neighbor is told by itself, and not through the wiring.
part of board

// These two are `clash_count` and `keep_least` where some pair is essential. They aren't inline, so
// that they don't slow the search where none is.
fn Board.weighed_count(self, slot: Size, option: Size) -> Int {
  claim option < @problem().option_count(slot)
  claim if @is_up_to_date() { result == @problem().clashes(@picks, slot, option) }

  harms = @fault_count(:harm, slot, option)
  essential = @fault_count(:essential_clash, slot, option)
  (harms * @base + essential) * @base + @fault_count(:clash, slot, option)
}

simd fn Board.keep_least_grave(self, slot: Size, edit sets: [Bits]) -> Int {
  claim slot < @slots.size
  claim if @is_up_to_date() and @slots[slot].options.covers(old sets) {
    keeps_least(@slots[slot].options, @counts(slot), old sets, sets, result)
  }

  harms = @keep_fewest(:harm, slot, edit sets)
  essential = @keep_fewest(:essential_clash, slot, edit sets)
  all = @keep_fewest(:clash, slot, edit sets)
  (harms * @base + essential) * @base + all
}

// Counts each option's faults with the colors that can't change.
fn fixed_faults(
  judge: read Judge,
  fault: Fault,
  slots: [Slot],
  wirings: [Wiring],
  picks: ProofOnly<List<Size?>>,
) -> Counts {
  proved require fault is not :clash,
    are_wired(wirings, slots),
    every pick in picks { pick is none }
  claim are_counted(Problem { judge, slots }, fault, wirings, result, picks)

  if not judge.has_essentials() { return Counts(0) }
  var counts = Counts(slots.sum(slot => slot.options.bands.size))
  for i, slot in slots {
    for fixed in slot.fixed {
      recount(judge, fault, none, fixed, slot, wirings[i].first_counts, edit counts)
    }
  }

  counts
}

// A slot's pick before and after a move.
data Shift { slot: Size, from: Size?, to: Size? }

// Brings the neighbors' counts of a fault up to date with a move from these picks.
fn follow(
  judge: read Judge,
  fault: Fault,
  slots: [Slot],
  wirings: [Wiring],
  shift: Shift,
  edit counts: Counts,
  picks: ProofOnly<List<Size?>>,
) {
  spec problem = Problem { judge, slots }
  proved require problem.is_valid(), are_wired(wirings, slots), picks.size == slots.size
  proved require shift.slot < picks.size, picks[shift.slot] == shift.from
  proved require are_counted(problem, fault, wirings, counts, picks)
  claim are_counted(problem, fault, wirings, counts, picks.with_item_at(shift.slot, shift.to))

  moved = slots[shift.slot]
  (was, now) = (moved.painted(shift.from), moved.painted(shift.to))
  for neighbor in moved.neighbors {
    recount(judge, fault, was, now, slots[neighbor], wirings[neighbor].first_counts, edit counts)
  }
}

fn Slot.painted(self, pick: Size?) -> Painted? {
  Painted { role: @role, candidate: @options.candidate(try pick) }
}

// Takes a slot's faults with `was` off its counts, which start at `first`, and adds those with
// `now`.
simd fn recount(
  judge: Judge,
  fault: Fault,
  was: Painted?,
  now: Painted?,
  slot: Slot,
  first: Size,
  edit counts: Counts,
) {
  other = (was else now) else return
  standing = judge.standing(other.role, slot.role)
  if standing is :ordinary { return }
  for own, band in slot.options.bands {
    members = slot.options.members[own]
    before = faults_with(judge, fault, standing, was, band, members)
    after = faults_with(judge, fault, standing, now, band, members)
    counts.step(first + own, only_one(before, after), before)
  }
}

inline fn faults_with(
  judge: Judge,
  fault: Fault,
  standing: Standing,
  other: Painted?,
  band: Size,
  set: Bits,
) -> Bits {
  painted = other else return no_bits
  judge.among(fault, standing, painted.candidate, band, set)
}
