// The terms and lemmas that only the proofs in board.stet use.
part of board

// Whether each option's count is how often it has a fault with these picks.
spec fn are_counted(
  problem: Problem,
  fault: Fault,
  wirings: [Wiring],
  counts: Counts,
  picks: [Size?],
) -> Bool {
  wirings.size == problem.slots.size and every i, slot in problem.slots {
    every option, position in slot.options.positions {
      counts.value(wirings[i].first_counts + band_of(position), spot_of(position))
        == problem.faults(fault, picks, i, option)
    }
  }
}

// Whether a slot is placed, and clashes with the candidate at this spot of a band.
spec fn hits_spot(problem: Problem, picks: [Size?], slot: Int, band: Int, spot: Spot) -> Bool {
  picks.get(slot) is some(some(option))
    and has_bit(
      problem.judge.table.word(problem.candidate(slot, option), band, spot.group),
      spot.lane,
    )
}

// Whether the sets from `start` on have a slot's clashes, in the groups that are wanted.
spec fn is_row(
  problem: Problem,
  picks: [Size?],
  slot: Int,
  wanted: [Groups],
  sets: [Bits],
  start: Int,
) -> Bool {
  every i, part in wanted {
    every spot: Spot {
      if has_bit(part.groups, spot.group) {
        has_in(sets, start + i, spot) == hits_spot(problem, picks, slot, part.band, spot)
      }
    }
  }
}

spec fn are_told(problem: Problem, wirings: [Wiring], told: [Bits], picks: [Size?]) -> Bool {
  every slot, wiring in wirings {
    is_row(problem, picks, slot, wiring.bands, told, wiring.first_told)
  }
}

// Whether a move takes `heard` to `picks`, and its row is read but for the bands that are pending.
spec fn is_under_way(
  problem: Problem,
  wirings: [Wiring],
  move: Move,
  row: [Bits],
  pending: [u32],
  heard: [Size?],
  picks: [Size?],
) -> Bool {
  if not (move.slot < heard.size and heard.size == picks.size and move.slot < wirings.size) {
    return false
  }

  wanted = wirings[move.slot].bands
  picks == heard.with_item_at(move.slot, picks[move.slot])
    and heard[move.slot] == move.was
    and wanted.size <= row.size
    and move.pending_count <= pending.size
    and match move.candidate {
      none => picks[move.slot] is none and every i in 0..wanted.size { row[i] == no_bits }
      some(candidate) => picks[move.slot] is some(option)
        and candidate == problem.candidate(move.slot, option)
        and every i, part in wanted {
          problem.judge.table.has_wanted(candidate, part, row[i])
            or any left in pending[..move.pending_count] { left == i }
        }
    }
}

spec fn keeps_others(before: Counts, after: Counts, start: Int, end: Int) -> Bool {
  every band: Size {
    every spot: Spot {
      start <= band < end or after.value(band, spot) == before.value(band, spot)
    }
  }
}

proof fn counts_follow_move(
  problem: Problem,
  wirings: [Wiring],
  before: Counts,
  after: Counts,
  picks: [Size?],
  moved: Int,
  pick: Size?,
  row: [Bits],
  told: [Bits],
) {
  require problem.is_valid(),
    are_wired(wirings, problem.slots),
    picks.size == wirings.size,
    0 <= moved < picks.size

  spec next = picks.with_item_at(moved, pick)

  require are_counted(problem, :clash, wirings, before, picks)
  require is_row(problem, next, moved, wirings[moved].bands, row, 0),
    is_row(problem, picks, moved, wirings[moved].bands, told, 0)
  require every band: Size {
    every spot: Spot {
      is_told(before, after, wirings[moved].listeners, row, told, band, spot)
    }
  }

  claim are_counted(problem, :clash, wirings, after, next)

  prove every i, slot in problem.slots {
    every option, position in slot.options.positions {
      after.value(wirings[i].first_counts + band_of(position), spot_of(position))
        == problem.faults(:clash, next, i, option)
    }
  } by {
    spec (at, spot, painted) =
      (wirings[i].first_counts + band_of(position), spot_of(position), problem.painted(i, option))
    spec listeners = wirings[moved].listeners
    spec step = Int(problem.hits(:clash, next, moved, painted))
      - Int(problem.hits(:clash, picks, moved, painted))
    prove wirings[moved].reaches(at, slot, band_of(position), problem.links(moved, i))
    prove has_bit(bits.groups_in(slot.options.members[band_of(position)]), spot.group)

    all_step_alike(listeners, row, told, at, spot, step, 1)
    all_step_alike(listeners, row, told, at, spot, step, -1)
    prove is_told(before, after, listeners, row, told, at, spot)
    prove problem.links(moved, i) == problem.links(i, moved)
    costs.move_changes_faults(problem, :clash, picks, moved, pick, i, option, problem.slots.size)
  }
}

proof fn all_step_alike(
  listeners: [Listener],
  row: [Bits],
  told: [Bits],
  at: Int,
  spot: Spot,
  step: Int,
  asked: Int,
) {
  require every listener in listeners {
    if listener.counts == at { listener.effect(row, told, spot) == step }
  }

  claim steppers(listeners, row, told, at, spot, asked)
    == if step == asked { listeners.count(listener => listener.counts == at) } else { 0 }
}

proof fn told_follows_move(
  problem: Problem,
  wirings: [Wiring],
  before: [Bits],
  after: [Bits],
  picks: [Size?],
  moved: Int,
  pick: Size?,
  row: [Bits],
) {
  require are_wired(wirings, problem.slots), picks.size == wirings.size, 0 <= moved < picks.size

  spec next = picks.with_item_at(moved, pick)
  spec (start, size) = (wirings[moved].first_told, wirings[moved].bands.size)

  require are_told(problem, wirings, before, picks),
    is_row(problem, next, moved, wirings[moved].bands, row, 0)
  require after.size == before.size,
    every at in 0..after.size { start <= at < start + size or after[at] == before[at] }
  require every i in 0..size {
    every spot: Spot { has_in(after, start + i, spot) == has_in(row, i, spot) }
  }

  claim are_told(problem, wirings, after, next)
}
