// Says what's wrong with a pair once its roles are given two candidates. The table knows if they
// clash, but what that costs depends on the pair.
import ./bits {
  Bits, band_of, bit_at, both, flip, group_of, has, is_empty, lane_of, no_bits, spot_of, without,
}
import ./clashes { Candidate, Clashes }
import ./color { Distance, Look, Rgb, distance, squared_distance }
import ./design { Design, Pair, Threshold }
import ./tiles { Band }
import ./verdict { clash, is_apart, is_closer_than_designed }

part proofs/judge

// Each of these is graver than the one before, and a pair that has it has that one too.
pub type Fault =
  | clash            // The pair fails.
  | essential_clash  // It's essential.
  | harm             // It's closer than as designed, which no proposal may allow.

// A role, and the candidate that it's given.
pub data Painted { role: Size, candidate: Candidate }

// Whether a pair is essential, and if so, how it does as designed.
pub type Standing =
  | ordinary
  | passing
  | failing(i32)  // The square of its least distance.

pub type Judge {
  pub readonly table: Clashes,
  standings: Map<Pair, Standing>,  // Just those of the essential pairs.

  // How the candidates look, if any pair is essential. Each pair that fails as designed has a limit
  // of its own, so no table could keep those answers.
  bands: List<Band>,
  condition_count: Size,
}

// Whether a pair of the design would have a fault in these two colors.
pub spec fn is_at_fault(design: Design, fault: Fault, pair: Pair, first: Rgb, second: Rgb) -> Bool {
  clash(design.conditions, design.threshold, first, second) and match fault {
    :clash => true
    :essential_clash => design.essential.has(pair)
    :harm => design.essential.has(pair) and is_closer_than_designed(design, pair, first, second)
  }
}

// Whether the judge is right about each of a design's pairs, with any two of the candidates.
pub spec fn Judge.is_true_to(self, design: Design, candidates: [Rgb]) -> Bool {
  every fault: Fault {
    every first: Painted {
      every second: Painted {
        if first.role < second.role < design.roles.size
            and first.candidate < candidates.size
            and second.candidate < candidates.size {
          @finds(fault, first, second) == is_at_fault(
            design,
            fault,
            Pair { first: first.role, second: second.role },
            candidates[first.candidate],
            candidates[second.candidate],
          )
        }
      }
    }
  }
}

pub fn Judge.new(design: Design, candidates: [Rgb]) -> Judge {
  claim result.is_true_to(design, candidates)

  table = Clashes(candidates, design.conditions, design.threshold)
  if design.essential.is_empty() { return Judge.plain(table) }
  bands = clashes.bands_of(candidates, design.conditions)
  judge = Judge {
    table,
    standings: standings_of(design),
    bands,
    condition_count: design.conditions.size,
  }

  proof knowing_is_enough(judge, design, candidates)
  judge
}

fn standings_of(design: Design) -> Map<Pair, Standing> {
  claim are_standings(result, design)

  distances = verdict.essential_distances(design)
  var standings = Map<Pair, Standing>()
  for pair, apart in distances {
    invariant every other: Pair {
      standings.has(other) == (distances.has(other) and not _rest.has(other))
    }

    invariant every other, standing in standings {
      distances.get(other) is some(known) and standing.is_for(known, design.threshold)
    }

    standings[pair] = if apart < design.threshold {
      :failing(i32(apart.units * apart.units))
    } else {
      :passing
    }
  }

  standings
}

// Returns a judge to whom no pair is essential.
pub fn Judge.plain(take table: Clashes) -> Judge {
  Judge { table, standings: Map(), bands: [], condition_count: 0 }
}

pub inline fn Judge.has_essentials(self) -> Bool { not @standings.is_empty() }

pub fn Judge.standing(self, role: Size, other: Size) -> Standing {
  claim result == @standing_of(role, other)

  if role == other { return :ordinary }
  @standings.get(Pair { first: min(role, other), second: max(role, other) }) else :ordinary
}

pub spec fn Judge.finds(self, fault: Fault, first: Painted, second: Painted) -> Bool {
  opaque

  claim if fault is :clash {
    result == @table.says(first.candidate, second.candidate)
  } else if result {
    @table.says(first.candidate, second.candidate) and @has_essentials()
  }

  @says(fault, @standing_of(first.role, second.role), first.candidate, second.candidate)
}

pub proof fn Judge.goes_by_standing(self, fault: Fault, first: Painted, second: Painted) {
  claim @finds(fault, first, second)
      == @says(fault, @standing_of(first.role, second.role), first.candidate, second.candidate) by {
    unfold @finds(fault, first, second)
  }
}

pub proof fn Judge.is_mutual(self, first: Painted, second: Painted) {
  claim every fault: Fault { @finds(fault, first, second) == @finds(fault, second, first) }

  clashes.is_mutual(@table, first.candidate, second.candidate)
}

// Whether there's a fault in any pair of this standing.
pub spec fn Judge.says(
  self,
  fault: Fault,
  standing: Standing,
  first: Candidate,
  second: Candidate,
) -> Bool {
  @table.says(first, second)
    and (fault is :clash or match standing {
      :ordinary => false
      :passing => true
      :failing(limit) => fault is :essential_clash or @are_nearer(first, second, limit)
    })
}

pub inline fn Judge.has(self, fault: Fault, first: Painted, second: Painted) -> Bool {
  claim result == @finds(fault, first, second)

  if fault is :clash { return @table.has(first.candidate, second.candidate) }
  @has_essentials()
    and @table.has(first.candidate, second.candidate)
    and @has_by_set(fault, first, second)
}

simd fn Judge.has_by_set(self, fault: Fault, first: Painted, second: Painted) -> Bool {
  claim result == @finds(fault, first, second)

  proof @goes_by_standing(fault, first, second)
  var set = no_bits
  flip(edit set, second.candidate)
  standing = @standing(first.role, second.role)
  found = @among(fault, standing, first.candidate, band_of(second.candidate), set)
  bit_at(found, second.candidate) == 1
}

// Returns those of a band's set that have a fault with the candidate, in a pair of this standing.
pub inline fn Judge.among(
  self,
  fault: Fault,
  standing: Standing,
  candidate: Candidate,
  band: Size,
  set: Bits,
) -> Bits {
  claim every other: Candidate {
    if band_of(other) == band {
      has(result, spot_of(other))
        == (has(set, spot_of(other)) and @says(fault, standing, candidate, other))
    }
  }

  clashing = both(set, @table.against(candidate, band))
  match (fault, standing) {
    (:clash, _) => clashing
    (_, :ordinary) => no_bits
    (:harm, :failing(limit)) if not is_empty(clashing) => @nearer(candidate, band, clashing, limit)
    else => clashing
  }
}

// Returns those of a band's set whose squared distance from the candidate is ever below the limit.
simd fn Judge.nearer(self, candidate: Candidate, band: Size, set: Bits, limit: i32) -> Bits {
  claim every other: Candidate {
    if band_of(other) == band {
      has(result, spot_of(other))
        == (has(set, spot_of(other)) and @are_nearer(candidate, other, limit))
    }
  }

  var left = set
  for condition in 0..@condition_count {
    invariant every other: Candidate {
      if band_of(other) == band {
        has(left, spot_of(other))
          == (has(set, spot_of(other))
            and every done in 0..condition { not @is_near(candidate, other, limit, done) })
      }
    }

    own = @bands[band_of(candidate)].lane(condition, group_of(candidate), lane_of(candidate))
    left = @bands[band].far_from(own, condition, left, limit)
  }

  without(set, left)
}
