// Proposes replacements. The claims of `propose` are the rules that a user relies on.
import ./candidates { Candidates, Offer, are_all_near, may_take }
import ./color { Distance, Look, Rgb, distance }
import ./design { Design, Pair, Role }
import ./judge { Fault, Judge }
import ./options { Options }
import ./paints { Range }
import ./search { Choice, Score, are_picks, change_of, is_unchanged, has_fault, score_of }
import ./verdict {
  Unresolved, essential_failure_count, failure_count, is_apart, is_harmed, pair_fails,
}

part proofs/plan

// A paint, by its position in the range and its name, and how far it is from the color that it
// replaces.
pub data Replacement { paint: Size, name: Text, change: Distance }

// Whether a replacement has the name of a paint in the range, states that paint's change truly, and
// stays within the limit.
spec fn is_near(
  replacement: Replacement,
  original: Look,
  range: Range,
  max_change: Distance,
) -> Bool {
  replacement.paint < range.paints.size
    and replacement.name == range.paints[replacement.paint].name
    and replacement.change == distance(original, range.paints[replacement.paint].color.appearance())
    and replacement.change <= max_change
}

// Whether each color is the design's own, or a paint in the range that it may take.
spec fn is_allowed(design: Design, range: [Rgb], colors: [Rgb]) -> Bool {
  colors.size == design.roles.size and every i, role in design.roles {
    colors[i] == role.color
      or (range.has(colors[i]) and may_take(role, colors[i].appearance(), design.max_change))
  }
}

spec fn change_at(design: Design, colors: [Rgb], position: Int) -> Int {
  role = design.roles.get(position) else return 0
  chosen = colors.get(position) else return 0
  distance(role.color.appearance(), chosen.appearance()).units
}

spec fn total_change(design: Design, colors: [Rgb]) -> Int {
  range_list(0, design.roles.size).sum(i => change_at(design, colors, i))
}

// Whether `fewer` is what's left of a proposal's colors when one or more go back to the design's.
spec fn has_some_undone(design: Design, proposed: [Rgb], fewer: [Rgb]) -> Bool {
  fewer != proposed
    and fewer.size == design.roles.size
    and every i, role in design.roles { fewer[i] == proposed.get(i) or fewer[i] == role.color }
}

spec fn does_harm(design: Design, colors: [Rgb]) -> Bool {
  any pair in design.pairs { is_harmed(design, colors, pair) }
}

// Whether `first` leaves more essential pairs failing than `second`, or as many and more in all.
spec fn fails_more(design: Design, first: [Rgb], second: [Rgb]) -> Bool {
  extra = essential_failure_count(design, first) - essential_failure_count(design, second)
  extra > 0 or (extra == 0 and failure_count(design, first) > failure_count(design, second))
}

// Whether a rival leaves more failing than these colors, or as many with no less change.
spec fn is_as_good(design: Design, colors: [Rgb], rival: [Rgb]) -> Bool {
  fails_more(design, rival, colors)
    or (not fails_more(design, colors, rival)
      and total_change(design, colors) <= total_change(design, rival))
}

spec fn breaks_a_pair(design: Design, before: [Rgb], after: [Rgb]) -> Bool {
  any pair in design.pairs {
    pair_fails(design, after, pair) and not pair_fails(design, before, pair)
  }
}

pub data Plan {
  // These two have an item for each of the design's roles.
  replacements: List<Replacement?>,
  colors: List<Rgb>,
  unresolved: List<Unresolved>,

  // Whether it's known that no plan is better, with essential pairs put first.
  is_best: Bool = false,
}

pub fn unchanged(design: Design) -> Plan {
  claim result.colors == design.colors(),
    result.replacements.all(replacement => replacement is none)
  claim result.unresolved == verdict.unresolved(design, result.colors)

  colors = design.colors()
  Plan {
    replacements: colors.map(_ => none),
    colors,
    unresolved: verdict.unresolved(design, colors),
  }
}

pub fn propose(design: Design, range: Range, work_limit: Size) -> Plan {
  claim result.replacements.size == design.roles.size, result.colors.size == design.roles.size

  // Locked colors never change.
  claim every i, role in design.roles {
    if role.locked {
      result.replacements[i] is none and result.colors[i] == role.color
    }
  }

  // Every color is the design's own, or exactly that of the nearby paint that it names.
  claim every i, role in design.roles {
    match result.replacements[i] {
      none => result.colors[i] == role.color
      some(replacement) => is_near(replacement, role.color.appearance(), range, design.max_change)
        and result.colors[i] == range.paints[replacement.paint].color
    }
  }

  claim is_allowed(design, range.colors, result.colors)

  // The pairs are judged by the colors that are proposed.
  claim result.unresolved == verdict.unresolved(design, result.colors)
  claim result.unresolved.size == failure_count(design, result.colors)

  // No essential pair is made worse, however little work the search is allowed.
  claim not does_harm(design, result.colors)

  // So one that's left unresolved was failing as designed, and is at least as far apart now.
  claim every listed in result.unresolved {
    if design.essential.has(listed.pair) {
      pair_fails(design, design.colors(), listed.pair)
        and listed.closest.distance >= listed.as_designed
    }
  }

  // This is the half of `marks_lose_no_solution` that's about a search that was cut short.
  claim if not result.is_best
      and not design.essential.is_empty()
      and not result.unresolved.is_empty() {
    not propose(design.with_no_essential_pairs(), range, work_limit).unresolved.is_empty()
  }

  // No more essential pairs fail than as designed. If as many do, no more fail in all.
  claim not fails_more(design, result.colors, design.colors())

  // No color is repainted in vain: without any one replacement, an essential pair would be made
  // worse, or more would fail.
  claim every i, role in design.roles {
    result.replacements[i] is none
      or does_harm(design, result.colors.with_item_at(i, role.color))
      or fails_more(design, result.colors.with_item_at(i, role.color), result.colors)
  }

  // Nor is a group of them: without any of the replacements, an essential pair would be made worse,
  // or a pair that passes would fail.
  claim every fewer: List<Rgb> {
    if has_some_undone(design, result.colors, fewer) {
      does_harm(design, fewer) or breaks_a_pair(design, result.colors, fewer)
    }
  }

  // It's called the best only if it's as good as any other choice that does no harm.
  claim if result.is_best {
    every rival: List<Rgb> {
      if is_allowed(design, range.colors, rival) and not does_harm(design, rival) {
        is_as_good(design, result.colors, rival)
      }
    }
  }

  candidates = Candidates(design, range.colors)
  judge = Judge(design, candidates.colors)
  Choice { picks, is_best } = search.choose(judge, candidates.options, design.pairs, work_limit)
  replacements = List.filled_by(design.roles.size, i => {
    candidates.paint(i, picks[i]).map(paint => replacement_for(design.roles[i], range, paint))
  })

  colors = List.filled_by(design.roles.size, i => {
    if replacements[i] is some(replacement) {
      range.colors[replacement.paint]
    } else {
      design.roles[i].color
    }
  })

  // The search had every allowed paint and the true verdicts, so its scores are those of the
  // colors.
  prove is_set_up(design, range.colors, candidates, judge)
  prove stand_for(candidates, picks, colors) by {
    prove every i, pick in picks { color_of(candidates, i, pick) == colors[i] } by {
      option_is_true(design, range.colors, candidates, judge, i, pick)
    }
  }

  proof scores_agree(design, range.colors, candidates, judge, picks, colors)
  proof rival_is_offered(design, range.colors, candidates, judge, design.colors())
  proof design_does_no_harm(design)
  prove score_with(design, colors).is_no_worse_than(score_with(design, design.colors()))
  prove score_with(design, colors).harms == 0
  prove not does_harm(design, colors)
  prove every i, role in design.roles {
    score_with(design, colors.with_item_at(i, role.color))
      == score_of(judge, candidates.options, design.pairs, picks.with_item_at(i, 0))
  } by {
    option_is_true(design, range.colors, candidates, judge, i, 0)
    scores_agree(
      design,
      range.colors,
      candidates,
      judge,
      picks.with_item_at(i, 0),
      colors.with_item_at(i, role.color),
    )
  }

  prove every fewer: List<Rgb> {
    if has_some_undone(design, colors, fewer) {
      does_harm(design, fewer) or breaks_a_pair(design, colors, fewer)
    }
  } by {
    undoing_agrees(design, range.colors, candidates, judge, picks, colors, fewer)
  }

  prove every rival: List<Rgb> {
    if is_best and is_allowed(design, range.colors, rival) and not does_harm(design, rival) {
      is_as_good(design, colors, rival)
    }
  } by {
    rival_is_offered(design, range.colors, candidates, judge, rival)
    prove score_with(design, rival).harms == 0
  }

  unresolved = verdict.unresolved(design, colors)
  prove every listed in unresolved {
    if design.essential.has(listed.pair) {
      pair_fails(design, design.colors(), listed.pair)
        and listed.closest.distance >= listed.as_designed
    }
  } by {
    verdict.unharmed_is_no_closer(design, colors, listed)
  }

  plan = Plan { replacements, colors, unresolved, is_best }
  if is_best or unresolved.is_empty() or design.essential.is_empty() { return plan }

  // Essential pairs hem the search in, so it may get further without them. Paints that resolve
  // every pair make none worse. The first table goes first, since it's most of the memory.
  drop(judge)
  unmarked = propose(design.with_no_essential_pairs(), range, work_limit)
  if not unmarked.unresolved.is_empty() { return plan }
  spec ordinary = design.with_no_essential_pairs()
  prove every other: List<Rgb> {
    are_marks_moot(design, ordinary, range.colors, unmarked.colors, other)
  } by {
    marks_are_moot(design, ordinary, range.colors, unmarked.colors, other)
  }

  unmarked
}

// If every pair is resolved with none essential, then every pair is resolved whichever are.
pub proof fn marks_lose_no_solution(
  design: Design,
  range: Range,
  work_limit: Size,
  marked: Plan,
  unmarked: Plan,
) {
  require marked == propose(design, range, work_limit)
  require unmarked == propose(design.with_no_essential_pairs(), range, work_limit)
  claim if unmarked.unresolved.is_empty() { marked.unresolved.is_empty() }

  // If the search finished, it would have found the paints that resolve every pair.
  spec ordinary = design.with_no_essential_pairs()
  if not design.essential.is_empty() and unmarked.unresolved.is_empty() {
    marks_are_moot(design, ordinary, range.colors, unmarked.colors, marked.colors)
    prove is_allowed(design, range.colors, unmarked.colors)
    prove if marked.is_best { is_as_good(design, marked.colors, unmarked.colors) }
    prove if marked.is_best { failure_count(design, marked.colors) == 0 }
  }
}

fn replacement_for(role: Role, range: Range, paint: Size) -> Replacement {
  change = distance(role.color.look(), range.colors[paint].look())
  Replacement { paint, name: range.name(paint), change }
}
