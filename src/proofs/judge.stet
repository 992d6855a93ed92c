// The terms and lemmas that only the proofs in judge.stet use.
part of judge

pub spec fn Judge.standing_of(self, role: Size, other: Size) -> Standing {
  if role == other { return :ordinary }
  @standings.get(Pair { first: min(role, other), second: max(role, other) }) else :ordinary
}

spec fn Judge.look(self, candidate: Candidate, condition: Int) -> Look {
  band = @bands.get(band_of(candidate)) else return Look { lightness: 0, a: 0, b: 0 }
  band.look(condition, group_of(candidate), lane_of(candidate))
}

spec fn Judge.is_near(
  self,
  first: Candidate,
  second: Candidate,
  limit: Int,
  condition: Int,
) -> Bool {
  squared_distance(@look(second, condition), @look(first, condition)) < limit
}

spec fn Judge.are_nearer(self, first: Candidate, second: Candidate, limit: Int) -> Bool {
  any condition in 0..@condition_count { @is_near(first, second, limit, condition) }
}

// Whether this is the standing of an essential pair that's so far apart as designed.
spec fn Standing.is_for(self, apart: Distance, threshold: Threshold) -> Bool {
  match self {
    :ordinary => false
    :passing => apart >= threshold
    :failing(limit) => limit == apart.units * apart.units
  }
}

spec fn are_standings(standings: Map<Pair, Standing>, design: Design) -> Bool {
  (every pair: Pair { standings.has(pair) == design.essential.has(pair) })
    and every pair, standing in standings {
      any apart: Distance {
        is_apart(design, design.colors(), pair, apart) and standing.is_for(apart, design.threshold)
      }
    }
}

// Whether the judge has the verdict on two candidates, and how they look.
spec fn Judge.knows(
  self,
  design: Design,
  first: Candidate,
  second: Candidate,
  own: Rgb,
  other: Rgb,
) -> Bool {
  @table.says(first, second) == clash(design.conditions, design.threshold, own, other)
    and @condition_count == design.conditions.size
    and every k, condition in design.conditions {
      @look(first, k) == condition.appearance(own)
        and @look(second, k) == condition.appearance(other)
    }
}

proof fn square_is_below(first: Look, second: Look, apart: Distance) {
  claim (squared_distance(second, first) < apart.units * apart.units)
    == (distance(first, second) < apart)
}

proof fn harm_is_true(
  judge: Judge,
  design: Design,
  pair: Pair,
  standing: Standing,
  apart: Distance,
  first: Candidate,
  second: Candidate,
  own: Rgb,
  other: Rgb,
) {
  require judge.knows(design, first, second, own, other), judge.table.says(first, second)
  require is_apart(design, design.colors(), pair, apart), standing.is_for(apart, design.threshold)
  claim judge.says(:harm, standing, first, second)
    == is_closer_than_designed(design, pair, own, other)

  prove is_closer_than_designed(design, pair, own, other) == any condition in design.conditions {
    distance(condition.appearance(own), condition.appearance(other)) < apart
  }

  prove every k, condition in design.conditions {
    judge.is_near(first, second, apart.units * apart.units, k)
      == (distance(condition.appearance(own), condition.appearance(other)) < apart)
  } by {
    square_is_below(condition.appearance(own), condition.appearance(other), apart)
  }

  prove any condition in design.conditions {
    distance(condition.appearance(own), condition.appearance(other)) < design.threshold
  }
}

proof fn fault_is_true(
  judge: Judge,
  design: Design,
  fault: Fault,
  first: Painted,
  second: Painted,
  own: Rgb,
  other: Rgb,
) {
  require first.role < second.role, are_standings(judge.standings, design)
  require judge.knows(design, first.candidate, second.candidate, own, other)

  spec pair = Pair { first: first.role, second: second.role }
  claim judge.finds(fault, first, second) == is_at_fault(design, fault, pair, own, other)

  spec standing = judge.standing_of(first.role, second.role)
  judge.goes_by_standing(fault, first, second)
  prove if design.essential.has(pair) {
    judge.standings.get(pair) == standing and any apart: Distance {
      is_apart(design, design.colors(), pair, apart) and standing.is_for(apart, design.threshold)
    }
  } else {
    standing is :ordinary
  }

  prove every apart: Distance {
    if is_apart(design, design.colors(), pair, apart)
        and standing.is_for(apart, design.threshold)
        and judge.table.says(first.candidate, second.candidate) {
      judge.says(:harm, standing, first.candidate, second.candidate)
        == is_closer_than_designed(design, pair, own, other)
    }
  } by {
    harm_is_true(
      judge, design, pair, standing, apart, first.candidate, second.candidate, own, other,
    )
  }
}

proof fn knowing_is_enough(judge: Judge, design: Design, candidates: [Rgb]) {
  require are_standings(judge.standings, design)
  require every first: Candidate {
    every second: Candidate {
      if first < candidates.size and second < candidates.size {
        judge.knows(design, first, second, candidates[first], candidates[second])
      }
    }
  }

  claim judge.is_true_to(design, candidates)

  prove every fault: Fault {
    every first: Painted {
      every second: Painted {
        if first.role < second.role < design.roles.size
            and first.candidate < candidates.size
            and second.candidate < candidates.size {
          judge.finds(fault, first, second) == is_at_fault(
            design,
            fault,
            Pair { first: first.role, second: second.role },
            candidates[first.candidate],
            candidates[second.candidate],
          )
        }
      }
    }
  } by {
    fault_is_true(
      judge,
      design,
      fault,
      first,
      second,
      candidates[first.candidate],
      candidates[second.candidate],
    )
  }
}
