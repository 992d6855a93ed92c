// The terms and lemmas that only the proofs in candidates.stet use.
part of candidates

spec fn has_own_place(ids: [u32], positions: [Candidate], id: Int) -> Bool {
  positions.get(id) is some(position) and ids.get(position) is some(found) and found == id
}

spec fn has_id(points: [Point], id: Int) -> Bool {
  any point in points { point.id == id }
}

// Whether they come nearest first, and no paint comes twice.
spec fn are_in_order(paints: [Near]) -> Bool {
  every j in 0..paints.size {
    every i in 0..j {
      paints[i].change <= paints[j].change and paints[i].paint != paints[j].paint
    }
  }
}

proof fn is_under_limit(own: Look, paint: Look, max_change: Distance) {
  spec reach = min(max_change.units, beyond_all_looks) + 1
  claim (squared_distance(paint, own) < reach * reach) == (distance(own, paint) <= max_change)
}

// Whether these are the paints before `end` whose squared distance is below the limit, and those
// squares.
spec fn are_closer(
  paints: [u32],
  squares: [i32],
  limit: Int,
  own: Look,
  paint_looks: [Batch],
  end: Int,
) -> Bool {
  0 <= end <= paint_looks.size * batch_size
    and squares.size == paints.size
    and are_distinct(paints)
    and (every i, paint in paints {
      paint < end
        and squares[i] < limit
        and squares[i] == squared_distance(look_at(paint_looks, paint), own)
    })
    and every paint in 0..end {
      if squared_distance(look_at(paint_looks, paint), own) < limit {
        any found in paints { found == paint }
      }
    }
}
