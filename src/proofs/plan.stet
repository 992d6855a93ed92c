// Why what's proved of the search's options and table holds of the paints themselves.
part of plan

// The claims of `propose` in one, so that each search can be said to keep them.
spec fn Plan.keeps_rules(self, design: Design, range: Range) -> Bool {
  @keeps_locks(design)
    and @names_its_paints(design, range)
    and is_allowed(design, range.colors, @colors)
    and @unresolved.size == failure_count(design, @colors)
    and not does_harm(design, @colors)
    and @lists_no_harm(design)
    and not fails_more(design, @colors, design.colors())
    and @needs_each_replacement(design)
    and needs_each_group(design, @colors)
    and if @is_best { is_unbeaten(design, range.colors, @colors) }
}

// The search had every allowed paint and the true verdicts, so its scores are those of the colors.
proof fn search_keeps_rules(
  design: Design,
  range: Range,
  work_limit: Size,
  candidates: Candidates,
  judge: Judge,
  picks: List<Size>,
  plan: Plan,
) {
  spec colors = plan.colors

  require is_set_up(design, range.colors, candidates, judge), plan.fits(design)
  require search.choose(judge, candidates.options, design.pairs, work_limit)
    == Choice { picks, is_best: plan.is_best }
  require plan.unresolved == verdict.unresolved(design, colors)
  require stand_for(candidates, picks, colors)
  require every i, pick in picks { (plan.replacements[i] is none) == (pick == 0) }
  require plan.keeps_locks(design), plan.names_its_paints(design, range)

  claim plan.keeps_rules(design, range)

  prove is_allowed(design, range.colors, colors)
  scores_agree(design, range.colors, candidates, judge, picks, colors)
  rival_is_offered(design, range.colors, candidates, judge, design.colors())
  design_does_no_harm(design)
  prove score_with(design, colors).is_no_worse_than(score_with(design, design.colors()))
  prove score_with(design, colors).harms == 0
  prove not does_harm(design, colors)
  prove every i, role in design.roles {
    score_with(design, colors.with_item_at(i, role.color))
      == score_of(judge, candidates.options, design.pairs, picks.with_item_at(i, 0))
  } by {
    option_is_true(design, range.colors, candidates, judge, i, 0)
    scores_agree(
      design,
      range.colors,
      candidates,
      judge,
      picks.with_item_at(i, 0),
      colors.with_item_at(i, role.color),
    )
  }

  prove every fewer: List<Rgb> {
    if has_some_undone(design, colors, fewer) {
      does_harm(design, fewer) or breaks_a_pair(design, colors, fewer)
    }
  } by {
    undoing_agrees(design, range.colors, candidates, judge, picks, colors, fewer)
  }

  prove every rival: List<Rgb> {
    if plan.is_best and is_allowed(design, range.colors, rival) and not does_harm(design, rival) {
      is_as_good(design, colors, rival)
    }
  } by {
    rival_is_offered(design, range.colors, candidates, judge, rival)
    prove score_with(design, rival).harms == 0
  }

  prove every listed in plan.unresolved {
    if design.essential.has(listed.pair) {
      pair_fails(design, design.colors(), listed.pair)
        and listed.closest.distance >= listed.as_designed
    }
  } by {
    verdict.unharmed_is_no_closer(design, colors, listed)
  }
}

spec fn offers_all(
  candidates: Candidates,
  role: Role,
  i: Int,
  range: [Rgb],
  max_change: Distance,
) -> Bool {
  own = candidates.options.get(i) else return false
  candidates.offers(own)[0] == Offer { id: range.size + i, color: role.color, change: 0 }
    and are_all_near(candidates.offers(own)[1..], role, range, max_change)
}

spec fn is_set_up(design: Design, range: [Rgb], candidates: Candidates, judge: Judge) -> Bool {
  candidates.options.size == design.roles.size
    and (every i, role in design.roles {
      offers_all(candidates, role, i, range, design.max_change)
    })
    and judge.is_true_to(design, candidates.colors)
}

spec fn score_with(design: Design, colors: [Rgb]) -> Score {
  Score {
    harms: design.pairs.count(pair => is_harmed(design, colors, pair)),
    essential: essential_failure_count(design, colors),
    failures: failure_count(design, colors),
    change: total_change(design, colors),
  }
}

spec fn color_of(candidates: Candidates, role: Int, option: Int) -> Rgb? {
  candidates.colors.get(search.candidate_of(candidates.options, role, option))
}

// Whether the picks give each role these colors.
spec fn stand_for(candidates: Candidates, picks: [Size], colors: [Rgb]) -> Bool {
  are_picks(candidates.options, picks)
    and colors.size == picks.size
    and every i, pick in picks { color_of(candidates, i, pick) == colors[i] }
}

proof fn option_is_true(
  design: Design,
  range: [Rgb],
  candidates: Candidates,
  judge: Judge,
  i: Int,
  option: Int,
) {
  require is_set_up(design, range, candidates, judge), 0 <= i < design.roles.size
  require 0 <= option < candidates.options[i].changes.size

  spec role = design.roles[i]
  spec offer = candidates.offers(candidates.options[i])[option]
  claim color_of(candidates, i, option) == offer.color
  claim offer.color == if option == 0 { role.color } else { range.get(offer.id) }
  claim offer.color is some(chosen)
    and change_of(candidates.options, i, option)
      == distance(role.color.appearance(), chosen.appearance()).units
}

// Whether the judge finds the faults in some picks that a pair has in these colors.
spec fn faults_agree(
  design: Design,
  candidates: Candidates,
  judge: Judge,
  picks: [Size],
  colors: [Rgb],
  pair: Pair,
) -> Bool {
  has_fault(judge, :clash, candidates.options, picks, pair) == pair_fails(design, colors, pair)
    and has_fault(judge, :essential_clash, candidates.options, picks, pair)
      == (design.essential.has(pair) and pair_fails(design, colors, pair))
    and has_fault(judge, :harm, candidates.options, picks, pair) == is_harmed(design, colors, pair)
}

proof fn scores_agree(
  design: Design,
  range: [Rgb],
  candidates: Candidates,
  judge: Judge,
  picks: [Size],
  colors: [Rgb],
) {
  require is_set_up(design, range, candidates, judge), stand_for(candidates, picks, colors)
  claim score_of(judge, candidates.options, design.pairs, picks) == score_with(design, colors)

  prove every pair in design.pairs { faults_agree(design, candidates, judge, picks, colors, pair) }

  prove every i in 0..picks.size {
    change_of(candidates.options, i, picks.get(i) else 0) == change_at(design, colors, i)
  } by {
    option_is_true(design, range, candidates, judge, i, picks[i])
  }
}

proof fn design_does_no_harm(design: Design) {
  claim score_with(design, design.colors()).harms == 0
}

// The first option of a role that has this color.
spec fn option_for(candidates: Candidates, i: Int, chosen: Rgb) -> Size {
  own = candidates.options.get(i) else return 0
  candidates.offers(own).find_where(offer => offer.color == chosen) else 0
}

spec fn picks_for(candidates: Candidates, colors: [Rgb]) -> [Size] {
  opaque

  claim result.size == colors.size,
    every i, chosen in colors { result[i] == option_for(candidates, i, chosen) }

  range_list(0, colors.size)
    .map(i => if colors.get(i) is some(chosen) { option_for(candidates, i, chosen) } else { 0 })
}

// The search could have picked any colors that are allowed.
proof fn rival_is_offered(
  design: Design,
  range: [Rgb],
  candidates: Candidates,
  judge: Judge,
  rival: [Rgb],
) {
  require is_set_up(design, range, candidates, judge), is_allowed(design, range, rival)

  spec picks = picks_for(candidates, rival)
  claim are_picks(candidates.options, picks)
  claim score_of(judge, candidates.options, design.pairs, picks) == score_with(design, rival)
  claim every i, role in design.roles {
    if rival[i] == role.color { picks[i] == 0 }
  }

  prove every i, role in design.roles {
    picks[i] < candidates.options[i].changes.size
      and color_of(candidates, i, picks[i]) == rival[i]
      and if rival[i] == role.color { picks[i] == 0 }
  } by {
    option_is_true(design, range, candidates, judge, i, picks[i])
  }

  scores_agree(design, range, candidates, judge, picks, rival)
}

// The picks that are left when some colors go back to the design's.
spec fn picks_left(picks: [Size], colors: [Rgb], fewer: [Rgb]) -> [Size] {
  opaque

  claim result.size == picks.size
  claim every i, pick in picks {
    result[i] == if fewer.get(i) == colors.get(i) { pick } else { 0 }
  }

  range_list(0, picks.size)
    .map(i => if fewer.get(i) == colors.get(i) { picks.get(i) else 0 } else { 0 })
}

// To undo some colors is to undo their picks, and the same pairs break.
proof fn undoing_agrees(
  design: Design,
  range: [Rgb],
  candidates: Candidates,
  judge: Judge,
  picks: [Size],
  colors: [Rgb],
  fewer: [Rgb],
) {
  require is_set_up(design, range, candidates, judge), stand_for(candidates, picks, colors)
  require has_some_undone(design, colors, fewer)

  spec left = picks_left(picks, colors, fewer)
  claim search.only_undoes(picks, left), left != picks
  claim every pair in design.pairs {
    faults_agree(design, candidates, judge, picks, colors, pair)
      and faults_agree(design, candidates, judge, left, fewer, pair)
  }

  prove every i, pick in left { color_of(candidates, i, pick) == fewer[i] } by {
    option_is_true(design, range, candidates, judge, i, 0)
  }
}

// Whether colors that resolve every pair compare with others as they would with none essential.
spec fn are_essentials_moot(
  design: Design,
  ordinary: Design,
  range: [Rgb],
  solved: [Rgb],
  other: [Rgb],
) -> Bool {
  failure_count(design, solved) == 0
    and not does_harm(design, solved)
    and not does_harm(ordinary, other)
    and not fails_more(design, solved, other)
    and fails_more(design, other, solved) == (failure_count(design, other) > 0)
    and fails_more(ordinary, other, solved) == (failure_count(design, other) > 0)
    and breaks_a_pair(design, solved, other) == breaks_a_pair(ordinary, solved, other)
    and total_change(design, solved) == total_change(ordinary, solved)
    and total_change(design, other) == total_change(ordinary, other)
    and is_allowed(design, range, solved) == is_allowed(ordinary, range, solved)
    and is_allowed(design, range, other) == is_allowed(ordinary, range, other)
}

proof fn essentials_are_moot(
  design: Design,
  ordinary: Design,
  range: [Rgb],
  solved: [Rgb],
  other: [Rgb],
) {
  require identical(ordinary, design.with_no_essential_pairs())
  require failure_count(ordinary, solved) == 0
  claim are_essentials_moot(design, ordinary, range, solved, other)

  prove every pair in design.pairs {
    pair_fails(design, solved, pair) == pair_fails(ordinary, solved, pair)
      and pair_fails(design, other, pair) == pair_fails(ordinary, other, pair)
  }

  prove essential_failure_count(ordinary, solved) == 0
  prove essential_failure_count(ordinary, other) == 0
  prove essential_failure_count(design, solved) == 0
  prove essential_failure_count(design, other) <= failure_count(design, other)
}

// A plan that resolves every pair with none essential keeps the rules whichever are.
proof fn full_solution_keeps_rules(design: Design, ordinary: Design, range: Range, plan: Plan) {
  require identical(ordinary, design.with_no_essential_pairs())
  require plan.keeps_rules(ordinary, range), plan.unresolved.is_empty()
  claim plan.keeps_rules(design, range)

  prove every other: List<Rgb> {
    are_essentials_moot(design, ordinary, range.colors, plan.colors, other)
  } by {
    essentials_are_moot(design, ordinary, range.colors, plan.colors, other)
  }
}
