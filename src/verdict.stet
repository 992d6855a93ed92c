// Decides which pairs pass. Everything that the user is told about a pair comes from here, and not
// from the vector code or the search.
import ./color { Distance, Look, Rgb, distance, squared_distance }
import ./design { Design, Pair, Threshold }
import ./vision { Condition }

part proofs/verdict

// The condition under which two colors look most alike, by its position, and how far apart they
// are under it.
pub data Closest { condition: Size, distance: Distance }

pub data Unresolved {
  pair: Pair,
  closest: Closest,
  as_designed: Distance,  // The least distance between the design's own two colors.
}

pub fn Unresolved.is_worse(self) -> Bool { @closest.distance < @as_designed }

pub fn Unresolved.is_newly_failing(self, threshold: Threshold) -> Bool { @as_designed >= threshold }

// This compares squares, so it doesn't depend on how a distance is rounded.
pub spec fn meets(threshold: Threshold, first: Look, second: Look) -> Bool {
  squared_distance(first, second) >= threshold.units * threshold.units
}

// Two colors *clash* if some condition brings them closer than the threshold.
pub spec fn clash(conditions: [Condition], threshold: Threshold, first: Rgb, second: Rgb) -> Bool {
  any condition in conditions {
    not meets(threshold, condition.appearance(first), condition.appearance(second))
  }
}

// Whether what's said to be closest agrees with how far apart two colors are under one condition.
spec fn is_closest(worst: Closest, condition: Int, apart: Distance) -> Bool {
  if condition < worst.condition { return worst.distance < apart }
  if condition == worst.condition { worst.distance == apart } else { worst.distance <= apart }
}

// If several conditions tie, this names the first.
pub fn closest(first: Rgb, second: Rgb, conditions: [Condition]) -> Closest {
  require conditions.size > 0
  claim result.condition < conditions.size
  claim result.distance == distance(
    conditions[result.condition].appearance(first),
    conditions[result.condition].appearance(second),
  )
  claim every condition in conditions {
    result.distance <= distance(condition.appearance(first), condition.appearance(second))
  }

  closest_of(looks_of(first, conditions), looks_of(second, conditions))
}

fn looks_of(seen: Rgb, conditions: [Condition]) -> List<Look> {
  claim result == conditions.map(condition => condition.appearance(seen))

  conditions.map(condition => condition.look(seen))
}

// Does the same, given each color's look under each condition.
fn closest_of(first: [Look], second: [Look]) -> Closest {
  require first.size > 0, second.size == first.size
  claim result.condition < first.size
  claim result.distance == distance(first[result.condition], second[result.condition])
  claim every k in 0..first.size { is_closest(result, k, distance(first[k], second[k])) }

  distances = List.filled_by(first.size, k => distance(first[k], second[k]))
  position = distances.find_min_by(apart => apart) else panic("there is a condition")
  Closest { condition: position, distance: distances[position] }
}

// Returns what defeats two colors, or none if they pass. `unresolved` is proved to agree with this,
// though it works out each color's looks only once.
fn defeat(design: Design, first: Rgb, second: Rgb) -> Closest? {
  // They pass only if they meet the threshold under every condition.
  claim if result is none {
    every condition in design.conditions {
      meets(design.threshold, condition.appearance(first), condition.appearance(second))
    }
  }

  // They fail just when the search's table says that they do.
  claim (result is not none) == clash(design.conditions, design.threshold, first, second)

  // The condition that's named really defeats them.
  claim if result is some(worst) {
    worst.condition < design.conditions.size
      and not meets(
        design.threshold,
        design.conditions[worst.condition].appearance(first),
        design.conditions[worst.condition].appearance(second),
      )
  }

  // It's the one that brings them closest, or the first of a tie, and the distance is theirs.
  claim if result is some(worst) {
    every k, condition in design.conditions {
      is_closest(worst, k, distance(condition.appearance(first), condition.appearance(second)))
    }
  }

  defeat_of(
    design.threshold,
    looks_of(first, design.conditions),
    looks_of(second, design.conditions),
  )
}

fn defeat_of(threshold: Threshold, first: [Look], second: [Look]) -> Closest? {
  require first.size > 0, second.size == first.size

  worst = closest_of(first, second)
  if worst.distance < threshold { worst } else { none }
}

pub spec fn pair_fails(design: Design, colors: [Rgb], pair: Pair) -> Bool {
  colors.get(pair.first) is some(first)
    and colors.get(pair.second) is some(second)
    and clash(design.conditions, design.threshold, first, second)
}

pub spec fn failure_count(design: Design, colors: [Rgb]) -> Int {
  design.pairs.count(pair => pair_fails(design, colors, pair))
}

// Whether two colors are this far apart under some condition, and no closer under any.
spec fn is_least(conditions: [Condition], first: Rgb, second: Rgb, apart: Distance) -> Bool {
  (any condition in conditions {
    apart == distance(condition.appearance(first), condition.appearance(second))
  })
    and every condition in conditions {
      apart <= distance(condition.appearance(first), condition.appearance(second))
    }
}

pub spec fn is_apart(design: Design, colors: [Rgb], pair: Pair, apart: Distance) -> Bool {
  colors.get(pair.first) is some(first)
    and colors.get(pair.second) is some(second)
    and is_least(design.conditions, first, second, apart)
}

pub spec fn has_true_distances(design: Design, colors: [Rgb], listed: Unresolved) -> Bool {
  is_apart(design, colors, listed.pair, listed.closest.distance)
    and is_apart(design, design.colors(), listed.pair, listed.as_designed)
}

// Whether some condition brings two colors closer than any brings the design's own for this pair.
pub spec fn is_closer_than_designed(design: Design, pair: Pair, first: Rgb, second: Rgb) -> Bool {
  own = design.roles.get(pair.first) else return false
  other = design.roles.get(pair.second) else return false
  any now in design.conditions {
    every before in design.conditions {
      distance(now.appearance(first), now.appearance(second))
        < distance(before.appearance(own.color), before.appearance(other.color))
    }
  }
}

pub spec fn essential_failure_count(design: Design, colors: [Rgb]) -> Int {
  design.pairs.count(pair => design.essential.has(pair) and pair_fails(design, colors, pair))
}

// Whether a pair is essential, and these colors make it worse.
pub spec fn is_harmed(design: Design, colors: [Rgb], pair: Pair) -> Bool {
  design.essential.has(pair)
    and pair_fails(design, colors, pair)
    and colors.get(pair.first) is some(first)
    and colors.get(pair.second) is some(second)
    and is_closer_than_designed(design, pair, first, second)
}

// Returns each essential pair's least distance as designed.
pub fn essential_distances(design: Design) -> Map<Pair, Distance> {
  claim every pair: Pair { result.has(pair) == design.essential.has(pair) }
  claim every pair, apart in result { is_apart(design, design.colors(), pair, apart) }

  designed = design.roles.map(role => looks_of(role.color, design.conditions))
  var distances = Map<Pair, Distance>()
  for pair in design.essential {
    distances[pair] = closest_of(designed[pair.first], designed[pair.second]).distance
  }

  distances
}

// Returns the pairs that fail when each of the design's roles has the color at its position. The
// essential ones come first, and each kind is in the design's order.
pub fn unresolved(design: Design, colors: [Rgb]) -> List<Unresolved> {
  require colors.size == design.roles.size

  // A pair is left out only if it passes.
  claim every pair in design.pairs {
    defeat(design, colors[pair.first], colors[pair.second]) is none
      or result.any(listed => listed.pair == pair)
  }

  // What's listed is one of the design's pairs, with what defeats it.
  claim every listed in result {
    design.pairs.has(listed.pair)
      and defeat(design, colors[listed.pair.first], colors[listed.pair.second]) == listed.closest
  }

  // Its distances are the least under any condition, with these colors and with the design's own.
  claim every listed in result { has_true_distances(design, colors, listed) }

  // Nothing more is listed.
  claim result.size == failure_count(design, colors)

  looks = colors.map(seen => looks_of(seen, design.conditions))
  designed = design.roles.map(role => looks_of(role.color, design.conditions))
  prove every pair in design.pairs {
    (defeat_of(design.threshold, looks[pair.first], looks[pair.second]) is not none)
      == pair_fails(design, colors, pair)
  } by {
    prove defeat_of(design.threshold, looks[pair.first], looks[pair.second])
      == defeat(design, colors[pair.first], colors[pair.second])
  }

  prove every pair in design.pairs {
    is_apart(design, colors, pair, closest_of(looks[pair.first], looks[pair.second]).distance)
      and is_apart(
        design,
        design.colors(),
        pair,
        closest_of(designed[pair.first], designed[pair.second]).distance,
      )
  }

  failing = design.pairs.filter_map(pair => Unresolved {
    pair,
    closest: try defeat_of(design.threshold, looks[pair.first], looks[pair.second]),
    as_designed: closest_of(designed[pair.first], designed[pair.second]).distance,
  })

  if design.essential.is_empty() { return failing }
  failing.sorted_by(listed => not design.essential.has(listed.pair))
}

// Returns the pairs that are closer than as designed. Those that are newly failing come first, and
// each kind keeps its order.
pub fn made_worse(threshold: Threshold, failing: [Unresolved]) -> List<Unresolved> {
  claim every listed: Unresolved {
    result.has(listed) == (failing.has(listed) and listed.closest.distance < listed.as_designed)
  }

  // None is listed twice.
  claim result.size == failing.count(listed => listed.closest.distance < listed.as_designed)

  worse = failing.filter(listed => listed.is_worse())
  worse.filter(listed => listed.is_newly_failing(threshold))
    + worse.filter(listed => not listed.is_newly_failing(threshold))
}

// What the report lists as worse, whatever colors are proposed.
pub proof fn worse_pairs_are_listed(
  design: Design,
  colors: [Rgb],
  failing: List<Unresolved>,
  worse: List<Unresolved>,
) {
  require colors.size == design.roles.size
  require failing == unresolved(design, colors), worse == made_worse(design.threshold, failing)

  // Every pair that fails and is closer than as designed is listed.
  claim every pair in design.pairs {
    every now: Distance {
      every before: Distance {
        if is_apart(design, colors, pair, now)
            and is_apart(design, design.colors(), pair, before)
            and now < before
            and pair_fails(design, colors, pair) {
          worse.any(listed => listed.pair == pair)
        }
      }
    }
  }

  // No other pair is, and the distances are true.
  claim every listed in worse {
    design.pairs.has(listed.pair)
      and pair_fails(design, colors, listed.pair)
      and has_true_distances(design, colors, listed)
      and listed.closest.distance < listed.as_designed
  }

  // It's called newly failing just if it passed as designed.
  claim every listed in worse {
    listed.is_newly_failing(design.threshold) != pair_fails(design, design.colors(), listed.pair)
  }

  // No pair is given up silently.
  claim every pair in design.pairs {
    if pair_fails(design, colors, pair) and not pair_fails(design, design.colors(), pair) {
      worse.any(listed => listed.pair == pair and listed.is_newly_failing(design.threshold))
    }
  }

  prove every pair in design.pairs {
    if pair_fails(design, colors, pair) { failing.any(listed => listed.pair == pair) }
  }

  prove every listed in failing {
    every now: Distance {
      if is_apart(design, colors, listed.pair, now) { now == listed.closest.distance }
    }
  }

  prove every listed in failing {
    (every before: Distance {
      if is_apart(design, design.colors(), listed.pair, before) { before == listed.as_designed }
    })
      and pair_fails(design, design.colors(), listed.pair)
        == (listed.as_designed < design.threshold)
  } by {
    least_decides(design, design.colors(), listed.pair, listed.as_designed)
  }

  prove every listed in failing {
    listed.closest.distance < design.threshold
      and if listed.closest.distance < listed.as_designed { worse.has(listed) }
  }
}
