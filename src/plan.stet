// Proposes replacements. The search only picks among the paints that each role is allowed, and the
// pairs are judged again afterward, so a mistake in the search can't break the claims here.
import parallel
import ./clashes { Candidate, Clashes }
import ./color { Rgb }
import ./design { Design }
import ./layout { Point }
import ./bits { band_size, group_size }
import ./paints { Paint, Replacement, is_near, nearby }
import ./options { Options }
import ./search { Choice }
import ./verdict { Unresolved }

pub data Plan {
  // These two have an item for each of the design's roles.
  replacements: List<Replacement?>,
  colors: List<Rgb>,
  unresolved: List<Unresolved>,

  // Whether it's known that no plan leaves fewer pairs unresolved, or as few with less change.
  is_best: Bool = false,
}

pub fn unchanged(design: Design) -> Plan {
  claim result.colors == design.colors(),
    result.replacements.all(replacement => replacement is none)
  claim result.unresolved == verdict.unresolved(design, result.colors)

  colors = design.colors()
  Plan {
    replacements: colors.map(_ => none),
    colors,
    unresolved: verdict.unresolved(design, colors),
  }
}

pub fn propose(design: Design, range: [Paint], work_limit: Size) -> Plan {
  claim result.replacements.size == design.roles.size, result.colors.size == design.roles.size

  // Locked colors never change.
  claim every i, role in design.roles {
    if role.locked {
      result.replacements[i] is none and result.colors[i] == role.color
    }
  }

  // Every color is the design's own, or exactly that of a nearby paint in the range.
  claim every i, role in design.roles {
    match result.replacements[i] {
      none => result.colors[i] == role.color
      some(replacement) => is_near(replacement, role.color.look(), range, design.max_change)
        and result.colors[i] == range[replacement.paint].color
    }
  }

  // The pairs are judged by the colors that are proposed.
  claim result.unresolved == verdict.unresolved(design, result.colors)

  allowed = parallel.map(design.roles, role => nearby(role, range, design.max_change))
  Choice { picks, is_best } = pick_options(design, range, allowed, work_limit)
  replacements = List<Replacement?>.filled_by(design.roles.size, i => {
    if picks[i] == 0 { none } else { allowed[i][picks[i] - 1] }
  })

  colors = List.filled_by(design.roles.size, i => {
    if replacements[i] is some(replacement) {
      range[replacement.paint].color
    } else {
      design.roles[i].color
    }
  })

  Plan { replacements, colors, unresolved: verdict.unresolved(design, colors), is_best }
}

// Picks 0 for a role that keeps its color, and n for one that takes its nth allowed replacement.
fn pick_options(
  design: Design,
  range: [Paint],
  allowed: [List<Replacement>],
  work_limit: Size,
) -> Choice {
  // The candidates are each paint that could replace a color, and then the design's colors.
  var is_used = List.filled(range.size, false)
  for replacements in allowed {
    for replacement in replacements { is_used[replacement.paint] = true }
  }

  var points = List<Point>()
  for i, paint in range {
    if is_used[i] { points.push(Point { look: paint.look, id: u32(i) }) }
  }

  // Colors that outnumber the paints are kept apart, or they'd scatter each role's options.
  apart = if design.roles.size > points.size { points.size.round_up(band_size) } else { 0 }
  for i, role in design.roles {
    points.push(Point { look: role.color.look(), id: u32(range.size + i) })
  }

  split = min(apart, points.size)
  layout.arrange(edit points[..split], group_size)
  layout.arrange(edit points[split..], group_size)
  var candidate_of = List<Candidate>.filled(range.size + design.roles.size, 0)
  for position, point in points { candidate_of[point.id] = u32(position) }

  choices = parallel.filled_by(
    design.roles.size,
    i => Options(
      [candidate_of[range.size + i]] + allowed[i].map(near => candidate_of[near.paint]),
      [u16(0)] + allowed[i].map(near => u16(near.change.units)),
    ),
  )

  colors = points.map(point => {
    if point.id < range.size {
      range[point.id].color
    } else {
      design.roles[point.id - range.size].color
    }
  })

  table = Clashes(colors, design.conditions, design.threshold)
  search.choose(table, choices, design.pairs, work_limit)
}
