// The terms in the claims of `propose`, and the rule that compares two proposals. None of it runs.
part of plan

// If every pair is resolved with none essential, then every pair is resolved whichever are.
pub proof fn essentials_lose_no_solution(
  design: Design,
  range: Range,
  work_limit: Size,
  plan: Plan,
  relaxed: Plan,
) {
  require plan == propose(design, range, work_limit)
  require relaxed == propose(design.with_no_essential_pairs(), range, work_limit)
  claim if relaxed.unresolved.is_empty() { plan.unresolved.is_empty() }

  // If the search finished, it would have found the paints that resolve every pair. If it didn't,
  // `propose` takes them from its second search.
  spec ordinary = design.with_no_essential_pairs()
  if not design.essential.is_empty() and relaxed.unresolved.is_empty() {
    essentials_are_moot(design, ordinary, range.colors, relaxed.colors, plan.colors)
    prove is_allowed(design, range.colors, relaxed.colors)
    prove if plan.is_best { is_as_good(design, plan.colors, relaxed.colors) }
    prove if plan.is_best { failure_count(design, plan.colors) == 0 }
  }
}

spec fn Plan.fits(self, design: Design) -> Bool {
  @replacements.size == design.roles.size and @colors.size == design.roles.size
}

spec fn Plan.keeps_locks(self, design: Design) -> Bool {
  @fits(design) and every i, role in design.roles {
    if role.locked { @replacements[i] is none and @colors[i] == role.color }
  }
}

spec fn Plan.names_its_paints(self, design: Design, range: Range) -> Bool {
  @fits(design) and every i, role in design.roles {
    match @replacements[i] {
      none => @colors[i] == role.color
      some(replacement) => is_near(replacement, role.color.appearance(), range, design.max_change)
        and @colors[i] == range.paints[replacement.paint].color
    }
  }
}

// Whether each essential pair that's left unresolved was failing as designed, and is at least as
// far apart now.
spec fn Plan.lists_no_harm(self, design: Design) -> Bool {
  every listed in @unresolved {
    if design.essential.has(listed.pair) {
      pair_fails(design, design.colors(), listed.pair)
        and listed.closest.distance >= listed.as_designed
    }
  }
}

// Whether, without any one replacement, an essential pair would be made worse, or more would fail.
spec fn Plan.needs_each_replacement(self, design: Design) -> Bool {
  @fits(design) and every i, role in design.roles {
    @replacements[i] is none
      or does_harm(design, @colors.with_item_at(i, role.color))
      or fails_more(design, @colors.with_item_at(i, role.color), @colors)
  }
}

// Whether, without any group of the replacements, an essential pair would be made worse, or a pair
// that passes would fail.
spec fn needs_each_group(design: Design, colors: [Rgb]) -> Bool {
  every fewer: List<Rgb> {
    if has_some_undone(design, colors, fewer) {
      does_harm(design, fewer) or breaks_a_pair(design, colors, fewer)
    }
  }
}

spec fn is_unbeaten(design: Design, range: [Rgb], colors: [Rgb]) -> Bool {
  every rival: List<Rgb> {
    if is_allowed(design, range, rival) and not does_harm(design, rival) {
      is_as_good(design, colors, rival)
    }
  }
}

// Whether a replacement has the name of a paint in the range, states that paint's change truly, and
// stays within the limit.
spec fn is_near(
  replacement: Replacement,
  original: Look,
  range: Range,
  max_change: Distance,
) -> Bool {
  replacement.paint < range.paints.size
    and replacement.name == range.paints[replacement.paint].name
    and replacement.change == distance(original, range.paints[replacement.paint].color.appearance())
    and replacement.change <= max_change
}

// Whether each color is the design's own, or a paint in the range that it may take.
spec fn is_allowed(design: Design, range: [Rgb], colors: [Rgb]) -> Bool {
  colors.size == design.roles.size and every i, role in design.roles {
    colors[i] == role.color
      or (range.has(colors[i]) and may_take(role, colors[i].appearance(), design.max_change))
  }
}

spec fn change_at(design: Design, colors: [Rgb], position: Int) -> Int {
  role = design.roles.get(position) else return 0
  chosen = colors.get(position) else return 0
  distance(role.color.appearance(), chosen.appearance()).units
}

spec fn total_change(design: Design, colors: [Rgb]) -> Int {
  range_list(0, design.roles.size).sum(i => change_at(design, colors, i))
}

// Whether `fewer` is what's left of a proposal's colors when one or more go back to the design's.
spec fn has_some_undone(design: Design, proposed: [Rgb], fewer: [Rgb]) -> Bool {
  fewer != proposed
    and fewer.size == design.roles.size
    and every i, role in design.roles { fewer[i] == proposed.get(i) or fewer[i] == role.color }
}

spec fn does_harm(design: Design, colors: [Rgb]) -> Bool {
  any pair in design.pairs { is_harmed(design, colors, pair) }
}

// Whether `first` leaves more essential pairs failing than `second`, or as many and more in all.
spec fn fails_more(design: Design, first: [Rgb], second: [Rgb]) -> Bool {
  extra = essential_failure_count(design, first) - essential_failure_count(design, second)
  extra > 0 or (extra == 0 and failure_count(design, first) > failure_count(design, second))
}

// Whether a rival leaves more failing than these colors, or as many with no less change.
spec fn is_as_good(design: Design, colors: [Rgb], rival: [Rgb]) -> Bool {
  fails_more(design, rival, colors)
    or (not fails_more(design, colors, rival)
      and total_change(design, colors) <= total_change(design, rival))
}

spec fn breaks_a_pair(design: Design, before: [Rgb], after: [Rgb]) -> Bool {
  any pair in design.pairs {
    pair_fails(design, after, pair) and not pair_fails(design, before, pair)
  }
}
