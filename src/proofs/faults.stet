// The terms and lemmas that only the proofs in faults.stet use.
part of board

// Says of a slot's options what `Counts.keep_least` says of their spots.
proof fn kept_options(
  options: Options,
  counts: [Int],
  all: Counts,
  first: Int,
  before: [Bits],
  after: [Bits],
  least: Int,
) {
  require options.covers(before), after.size == before.size, counts.size == options.positions.size
  require every option, position in options.positions {
    all.value(first + band_of(position), spot_of(position)) == counts[option]
  }

  require every band in 0..after.size {
    every spot: Spot {
      is_kept(
        has_in(before, band, spot),
        has_in(after, band, spot),
        all.value(first + band, spot),
        least,
      )
    }
  }

  require has_any(after) == has_any(before)
  claim keeps_least(options, counts, before, after, least)

  prove options.covers(after)
}

// To keep the fewest of each fault in turn, the gravest first, is to keep the least severe.
proof fn kept_in_turn(
  problem: Problem,
  picks: [Size?],
  slot: Int,
  before: [Bits],
  harmless: [Bits],
  mended: [Bits],
  after: [Bits],
  least: Tally,
) {
  require 0 <= slot < problem.slots.size

  spec options = problem.slots[slot].options

  require keeps_least(
    options,
    problem.fault_counts(:harm, picks, slot),
    before,
    harmless,
    least.harms,
  )
  require keeps_least(
    options,
    problem.fault_counts(:essential_clash, picks, slot),
    harmless,
    mended,
    least.essential,
  )
  require keeps_least(options, problem.fault_counts(:clash, picks, slot), mended, after, least.all)

  claim keeps_least(
    options,
    problem.severities(picks, slot),
    before,
    after,
    least.weighed(problem.base()),
  )

  prove every option in 0..options.count() {
    options.is_in(after, option)
        == (options.is_in(before, option) and problem.tally(picks, slot, option) == least)
      and if options.is_in(before, option) {
        not problem.tally(picks, slot, option).is_below(least)
      }
  }

  prove every option in 0..options.count() {
    if options.is_in(before, option) and not options.is_in(after, option) {
      least.weighed(problem.base()) < problem.severity(picks, slot, option)
    }
  } by {
    costs.weights_keep_order(problem.base(), least, problem.tally(picks, slot, option))
  }
}

// An option's count, where its slot's start at `first`.
spec fn count_at(counts: Counts, first: Int, slot: Slot, option: Int) -> Int {
  position = slot.options.positions.get(option) else return 0
  counts.value(first + band_of(position), spot_of(position))
}

spec fn Slot.painted_as(self, pick: Size?) -> Painted? {
  option = pick else return none
  Painted { role: @role, candidate: @options.given(option) }
}

spec fn fixed_with(judge: Judge, fault: Fault, fixed: [Painted], slot: Slot, option: Int) -> Int {
  fixed.count(other => judge.finds(fault, other, Painted {
    role: slot.role,
    candidate: slot.options.given(option),
  }))
}

spec fn faults_by(judge: Judge, fault: Fault, other: Painted?, slot: Slot, option: Int) -> Bool {
  other is some(painted) and judge.finds(fault, painted, Painted {
    role: slot.role,
    candidate: slot.options.given(option),
  })
}

spec fn says_by(
  judge: Judge,
  fault: Fault,
  standing: Standing,
  other: Painted?,
  candidate: Candidate,
) -> Bool {
  other is some(painted) and judge.says(fault, standing, painted.candidate, candidate)
}

spec fn is_recounted(
  judge: Judge,
  fault: Fault,
  was: Painted?,
  now: Painted?,
  slot: Slot,
  first: Int,
  before: Counts,
  after: Counts,
  option: Int,
) -> Bool {
  is_stepped(
    count_at(before, first, slot, option),
    Int(faults_by(judge, fault, now, slot, option))
      - Int(faults_by(judge, fault, was, slot, option)),
    count_at(after, first, slot, option),
  )
}

// Whether the counts are those of the picks, but that these neighbors have heard of a move.
spec fn have_heard(
  problem: Problem,
  fault: Fault,
  wirings: [Wiring],
  counts: Counts,
  picks: [Size?],
  was: Painted?,
  now: Painted?,
  neighbors: [Size],
) -> Bool {
  wirings.size == problem.slots.size and every i, slot in problem.slots {
    every option in 0..slot.options.count() {
      count_at(counts, wirings[i].first_counts, slot, option)
        == problem.faults(fault, picks, i, option)
          + (if faults_by(problem.judge, fault, now, slot, option) {
            neighbors.count(n => n == i)
          } else {
            0
          })
          - (if faults_by(problem.judge, fault, was, slot, option) {
            neighbors.count(n => n == i)
          } else {
            0
          })
    }
  }
}

spec fn Shift.is_from(
  self,
  problem: Problem,
  picks: [Size?],
  was: Painted?,
  now: Painted?,
) -> Bool {
  problem.is_valid()
    and @slot < picks.size == problem.slots.size
    and picks[@slot] == @from
    and was == problem.slots[@slot].painted_as(@from)
    and now == problem.slots[@slot].painted_as(@to)
}

proof fn shift_changes_faults(
  problem: Problem,
  fault: Fault,
  picks: [Size?],
  shift: Shift,
  was: Painted?,
  now: Painted?,
  slot: Int,
  option: Int,
) {
  require shift.is_from(problem, picks, was, now), 0 <= slot < problem.slots.size

  spec (own, links) = (problem.slots[slot], problem.links(shift.slot, slot))
  spec lost = if faults_by(problem.judge, fault, was, own, option) { links } else { 0 }
  spec gained = if faults_by(problem.judge, fault, now, own, option) { links } else { 0 }
  claim problem.faults(fault, picks, slot, option) >= lost
  claim problem.faults(fault, picks.with_item_at(shift.slot, shift.to), slot, option)
    == problem.faults(fault, picks, slot, option) - lost + gained

  costs.move_changes_faults(problem, fault, picks, shift.slot, shift.to, slot, option, picks.size)
}

proof fn one_more_hears(
  problem: Problem,
  fault: Fault,
  wirings: [Wiring],
  before: Counts,
  after: Counts,
  picks: [Size?],
  shift: Shift,
  was: Painted?,
  now: Painted?,
  done: Int,
) {
  require shift.is_from(problem, picks, was, now), are_wired(wirings, problem.slots)

  spec neighbors = problem.slots[shift.slot].neighbors

  require 0 <= done < neighbors.size

  spec (next, first) = (problem.slots[neighbors[done]], wirings[neighbors[done]].first_counts)

  require have_heard(problem, fault, wirings, before, picks, was, now, neighbors[..done])
  require keeps_others(before, after, first, first + next.options.bands.size)
  require every option in 0..next.options.count() {
    is_recounted(problem.judge, fault, was, now, next, first, before, after, option)
  }

  claim have_heard(problem, fault, wirings, after, picks, was, now, neighbors[..done + 1])

  prove every option in 0..next.options.count() {
    count_at(before, first, next, option) >= Int(faults_by(problem.judge, fault, was, next, option))
  } by {
    shift_changes_faults(problem, fault, picks, shift, was, now, neighbors[done], option)
  }
}

proof fn all_have_heard(
  problem: Problem,
  fault: Fault,
  wirings: [Wiring],
  counts: Counts,
  picks: [Size?],
  shift: Shift,
  was: Painted?,
  now: Painted?,
) {
  require shift.is_from(problem, picks, was, now)
  require have_heard(
    problem,
    fault,
    wirings,
    counts,
    picks,
    was,
    now,
    problem.slots[shift.slot].neighbors,
  )

  spec next = picks.with_item_at(shift.slot, shift.to)
  claim are_counted(problem, fault, wirings, counts, next)

  prove every i, slot in problem.slots {
    every option in 0..slot.options.count() {
      count_at(counts, wirings[i].first_counts, slot, option)
        == problem.faults(fault, next, i, option)
    }
  } by {
    shift_changes_faults(problem, fault, picks, shift, was, now, i, option)
  }
}
