// Proposes replacements. The claims of `propose` are the rules that a user relies on, and
// rules.stet says exactly what each means.
import ./candidates { Candidates, Offer, are_all_near, may_take }
import ./color { Distance, Look, Rgb, distance }
import ./design { Design, Pair, Role }
import ./judge { Fault, Judge }
import ./options { Options }
import ./paints { Range }
import ./search { Choice, Score, are_picks, change_of, is_unchanged, has_fault, score_of }
import ./verdict {
  Unresolved, essential_failure_count, failure_count, is_apart, is_harmed, pair_fails,
}

part rules, proofs/plan

// A paint, by its position in the range and its name, and how far it is from the color that it
// replaces.
pub data Replacement { paint: Size, name: Text, change: Distance }

pub data Plan {
  // These two have an item for each of the design's roles.
  replacements: List<Replacement?>,
  colors: List<Rgb>,
  unresolved: List<Unresolved>,

  // Whether it's known that no plan is better, with essential pairs put first.
  is_best: Bool = false,
}

pub fn unchanged(design: Design) -> Plan {
  claim result.colors == design.colors(),
    result.replacements.all(replacement => replacement is none)
  claim result.unresolved == verdict.unresolved(design, result.colors)

  colors = design.colors()
  Plan {
    replacements: colors.map(_ => none),
    colors,
    unresolved: verdict.unresolved(design, colors),
  }
}

pub fn propose(design: Design, range: Range, work_limit: Size) -> Plan {
  claim result.fits(design)

  // Locked colors never change.
  claim result.keeps_locks(design)

  // Every color is the design's own, or exactly that of the nearby paint that it names.
  claim result.names_its_paints(design, range), is_allowed(design, range.colors, result.colors)

  // The pairs are judged by the colors that are proposed.
  claim result.unresolved == verdict.unresolved(design, result.colors)
  claim result.unresolved.size == failure_count(design, result.colors)

  // No essential pair is made worse, however little work the search is allowed.
  claim not does_harm(design, result.colors), result.lists_no_harm(design)

  // No more essential pairs fail than as designed. If as many do, no more fail in all.
  claim not fails_more(design, result.colors, design.colors())

  // No color is repainted in vain, and nor is any group of them.
  claim result.needs_each_replacement(design), needs_each_group(design, result.colors)

  // It's called the best only if it's as good as any other choice that does no harm.
  claim if result.is_best { is_unbeaten(design, range.colors, result.colors) }

  plan = search_once(design, range, work_limit)
  if plan.is_best or plan.unresolved.is_empty() or design.essential.is_empty() { return plan }

  // Essential pairs hem the search in, so it may get further without them. Paints that resolve
  // every pair make none worse.
  relaxed = search_once(design.with_no_essential_pairs(), range, work_limit)
  if not relaxed.unresolved.is_empty() { return plan }
  proof full_solution_keeps_rules(design, design.with_no_essential_pairs(), range, relaxed)
  relaxed
}

// The judge's table is most of the program's memory, so it mustn't outlive its own search.
fn search_once(design: Design, range: Range, work_limit: Size) -> Plan {
  claim result.keeps_rules(design, range)
  claim result.unresolved == verdict.unresolved(design, result.colors)

  candidates = Candidates(design, range.colors)
  judge = Judge(design, candidates.colors)
  Choice { picks, is_best } = search.choose(judge, candidates.options, design.pairs, work_limit)
  replacements = List.filled_by(design.roles.size, i => {
    candidates.paint(i, picks[i]).map(paint => replacement_for(design.roles[i], range, paint))
  })

  colors = List.filled_by(design.roles.size, i => {
    if replacements[i] is some(replacement) {
      range.colors[replacement.paint]
    } else {
      design.roles[i].color
    }
  })

  plan = Plan { replacements, colors, unresolved: verdict.unresolved(design, colors), is_best }
  proof search_keeps_rules(design, range, work_limit, candidates, judge, picks, plan)
  plan
}

fn replacement_for(role: Role, range: Range, paint: Size) -> Replacement {
  change = distance(role.color.look(), range.colors[paint].look())
  Replacement { paint, name: range.name(paint), change }
}
