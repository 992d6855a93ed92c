// Proposes replacements. The search can only pick among options that are within the design's
// limits, and the pairs are judged again afterward, so a mistake in it can't break the claims here.
import ./candidates { Candidates }
import ./clashes { Clashes }
import ./color { Distance, Look, Rgb, distance }
import ./design { Design, Role }
import ./paints { Range }
import ./search { Choice }
import ./verdict { Unresolved }

// A paint, by its position in the range and its name, and how far it is from the color that it
// replaces.
pub data Replacement { paint: Size, name: Text, change: Distance }

// Whether a replacement has the name of a paint in the range, states that paint's change truly, and
// stays within the limit.
spec fn is_near(
  replacement: Replacement,
  original: Look,
  range: Range,
  max_change: Distance,
) -> Bool {
  replacement.paint < range.paints.size
    and replacement.name == range.paints[replacement.paint].name
    and replacement.change == distance(original, range.paints[replacement.paint].color.look())
    and replacement.change <= max_change
}

pub data Plan {
  // These two have an item for each of the design's roles.
  replacements: List<Replacement?>,
  colors: List<Rgb>,
  unresolved: List<Unresolved>,

  // Whether it's known that no plan leaves fewer pairs unresolved, or as few with less change.
  is_best: Bool = false,
}

pub fn unchanged(design: Design) -> Plan {
  claim result.colors == design.colors(),
    result.replacements.all(replacement => replacement is none)
  claim result.unresolved == verdict.unresolved(design, result.colors)

  colors = design.colors()
  Plan {
    replacements: colors.map(_ => none),
    colors,
    unresolved: verdict.unresolved(design, colors),
  }
}

pub fn propose(design: Design, range: Range, work_limit: Size) -> Plan {
  claim result.replacements.size == design.roles.size, result.colors.size == design.roles.size

  // Locked colors never change.
  claim every i, role in design.roles {
    if role.locked {
      result.replacements[i] is none and result.colors[i] == role.color
    }
  }

  // Every color is the design's own, or exactly that of the nearby paint that it names.
  claim every i, role in design.roles {
    match result.replacements[i] {
      none => result.colors[i] == role.color
      some(replacement) => is_near(replacement, role.color.look(), range, design.max_change)
        and result.colors[i] == range.paints[replacement.paint].color
    }
  }

  // The pairs are judged by the colors that are proposed.
  claim result.unresolved == verdict.unresolved(design, result.colors)

  candidates = Candidates(design, range.colors)
  table = Clashes(candidates.colors, design.conditions, design.threshold)
  Choice { picks, is_best } = search.choose(table, candidates.options, design.pairs, work_limit)
  replacements = List.filled_by(design.roles.size, i => {
    candidates.paint(i, picks[i]).map(paint => replacement_for(design.roles[i], range, paint))
  })

  colors = List.filled_by(design.roles.size, i => {
    if replacements[i] is some(replacement) {
      range.colors[replacement.paint]
    } else {
      design.roles[i].color
    }
  })

  Plan { replacements, colors, unresolved: verdict.unresolved(design, colors), is_best }
}

fn replacement_for(role: Role, range: Range, paint: Size) -> Replacement {
  change = distance(role.color.look(), range.colors[paint].look())
  Replacement { paint, name: range.name(paint), change }
}
